// What the server saves. Rows are held in memory, and each change is synced to a log on disk before
// the reply is sent. Every change has to pass the checks in rules.stet and invariants.stet.
import server/members
import server/private_rows { Private }
import server/saved_state
import server/store
import ../share/roles { Age, parent_rank }
import ../share/room_kind { RoomKind }
import ../share/words { Label }
import ./invariants
import ./job { Job }
import ./rules
import ./schedule { Schedule }
import ./valid

pub data Room {
  name: Label,
  kind: RoomKind,
  floor_id: Text? = none,         // one of its surfaces
  reached_through: Text? = none,  // another room's id
}

// Something in a room that gets cleaned or dirtied, such as its floor. The time that it will be dry
// is kept here and not with a job, since removing the job wouldn't dry it.
pub data Surface {
  room_id: Text,
  name: Label,

  // At most one of these is set, by `drying.save_time`. A time that runs out moves to the second,
  // for as long as anyone may say that it's still wet. One that a parent ends doesn't.
  dry_at: Moment? = none,
  ran_out_at: Moment? = none,
}

// How long after its time has run out anyone may say that a surface is still wet.
pub const still_wet_window = 30m

// When its drying time ends, or lately ended.
pub fn Surface.drying_end(self) -> Moment? { @dry_at else @ran_out_at }

pub data SurfaceIndexes { room: store.Index<Text>, dries: store.Due }

pub SurfaceIndexes is store.Indexes<Text, Surface> {
  fn add_keys(edit self, _id: Text, surface: Surface) {
    @room.add(surface.room_id)
    @dries.add(surface.dry_at else surface.ran_out_at.map(at => at + still_wet_window))
  }
}

// The index is unique, so a person holds one job at a time.
pub data JobIndexes { holder: store.Index<Text> }

pub JobIndexes is store.Indexes<Text, Job> {
  fn add_keys(edit self, _id: Text, job: Job) {
    if job.progress is :held(turn) { @holder.add_unique(turn.person_id) }
  }
}

// One server is one home, so the whole family owns each private row.
pub const whole_family = "family"

// Each table is keyed by an id. A new id sorts after the earlier ones, so rows come in the order
// that they were listed.
pub type State {
  pub names: store.Table<Text, Private<Text>> = store.Table(),
  pub ages: store.Table<Text, Age> = store.Table(),
  pub rooms: store.Table<Text, Room> = store.Table(),
  pub surfaces: store.Table<Text, Surface, store.InMemory, SurfaceIndexes> = store.Table(),
  pub jobs: store.Table<Text, Job, store.InMemory, JobIndexes> = store.Table(),

  // When a parent last ended each person's password. Their account then looks like a new one.
  pub password_resets: store.Table<Text, Moment> = store.Table(),

  // The id of whoever handed out each person's latest link, which may have been used since.
  pub link_givers: store.Table<Text, Text> = store.Table(),
}

pub State is store.Tables

pub State is saved_state.Stored {
  keeps_members = true
  staff_role = parent_rank  // So an export that takes `Staff` is for parents.

  fn rules(before: State, after: State, edit tx: saved_state.Tx) {
    // A new table won't compile until it's listed here, as a reminder to give it a rule.
    State {
      names: _,
      ages: _,
      rooms: _,
      surfaces: _,
      jobs: _,
      password_resets: _,
      link_givers: _,
    } = after

    rules.check_visitors(before, after, edit tx)
    rules.check_parents_only(before, after, edit tx)
    rules.check_names(before, after, edit tx)
    rules.check_turns(before, after, edit tx)
    rules.check_taking(before, after, edit tx)
    rules.check_closed_rooms(before, after, edit tx)
    rules.check_hand_backs(before, after, edit tx)
    rules.check_drying(before, after, edit tx)
    rules.check_undoing(before, after, edit tx)
    rules.check_revisions(before, after, edit tx)

    // Together, those leave no way to shut anyone in. Without a `proved require` of its own, this
    // function couldn't pass theirs on to each change, and nor could `invariants`.
    if not tx.skips_proof {
      proved require if valid.has_every_place(before) and valid.has_nobody_shut_in(before, tx.now) {
        valid.has_nobody_shut_in(after, tx.now)
      }
    }
  }

  // A new release also tests these on the rows that it starts with.
  fn invariants(before: State, after: State, edit checks: saved_state.Checks) {
    invariants.check_places(before, after, edit checks)
    invariants.check_floors(before, after, edit checks)
    invariants.check_doors(before, after, edit checks)
    invariants.check_loops(before, after, edit checks)
    invariants.check_children(before, after, edit checks)
    proved require if checks.have_passed() and valid.is_valid(before) { valid.is_valid(after) }
  }
}

pub const database = saved_state.Database<State>.new()

// People sign in with their name, since children have no email. Their session is in a cookie.
pub const store_options: saved_state.Options = saved_state.Options {
  members: members.Options {
    token_transport: :cookie,
    names: :words,
    top_role: parent_rank,  // One parent can then change another's role, but never their own.
  },
}

// Someone whose age isn't known counts as a child.
pub fn State.age_of(self, person_id: Str) -> Age { @ages.get(person_id) else :child }

pub fn State.surfaces_in(self, room_id: Str) -> Map<Text, Surface> {
  claim every id: Text {
    identical(
      result.get(id),
      if @surfaces.row(id)?.room_id == room_id { @surfaces.row(id) } else { none },
    )
  }

  @surfaces.all_with_key(it => it.room, room_id).to_map()
}

pub fn State.all_jobs(self) -> Map<Text, Job> {
  // The rules and the mutations both call this, so only this claim would notice a mistake in it.
  claim every id: Text { result.get(id) == @jobs.row(id) }

  @jobs.all().to_map()
}

pub fn State.schedule(self, now: Moment) -> Schedule {
  // As with `all_jobs`, the rules would share a mistake in this.
  claim result.now == now and identical(result.rooms, @rooms)
  claim every id: Text {
    identical(result.jobs.get(id), @jobs.row(id))
      and identical(result.surfaces.get(id), @surfaces.row(id))
  }

  Schedule(@all_jobs(), @surfaces.all().to_map(), copy @rooms, now)
}

// The job that this person has in hand, and its id.
pub fn State.job_held_by(self, person_id: Str) -> (Text, Job)? {
  claim every id: Text {
    if @jobs.row(id) is some(job) and job.progress is :held(turn) and turn.person_id == person_id {
      result?.0 == id
    }
  }

  claim if result is some((id, job)) {
    identical(@jobs.row(id), some(job))
      and job.progress is :held(turn)
      and turn.person_id == person_id
  }

  @jobs.find(it => it.holder, person_id)
}

// Every change to a job is saved by this, so that each one is a new revision.
pub fn State.save_job(edit self, id: Str, take job: Job) {
  job.revision += 1
  @jobs.put(id, job)
}
