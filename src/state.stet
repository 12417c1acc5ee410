// What the server saves. Rows are held in memory, and each change is synced to a log on disk before
// the reply is sent. rules.stet has the rules that every change has to follow.
import server/members
import server/private_rows { Private }
import server/saved_state
import server/store
import ../share/roles { Age, parent_rank }
import ../share/room_kind { RoomKind }
import ../share/words { Label }
import ./invariants
import ./job { Job }
import ./rules
import ./schedule { Schedule }
import ./valid

pub data Room {
  name: Label,
  kind: RoomKind,
  floor_id: Text? = none,         // one of its surfaces
  reached_through: Text? = none,  // another room's id
}

// Something in a room that gets cleaned or dirtied, such as its floor. The time that it will be dry
// is kept here and not with a job, since removing the job wouldn't dry it.
pub data Surface {
  room_id: Text,
  name: Label,

  // At most one of these is set, by `drying.save_time`. A time that runs out moves to the second,
  // for as long as anyone may say that it's still wet. One that a parent ends doesn't.
  dry_at: Moment? = none,
  ran_out_at: Moment? = none,
}

// How long after its time has run out anyone may say that a surface is still wet.
pub const still_wet_window = 30m

// When its drying time ends, or lately ended.
pub fn Surface.drying_end(self) -> Moment? { @dry_at else @ran_out_at }

pub data SurfaceIndexes { room: store.Index<Text>, dries: store.Due }

pub SurfaceIndexes is store.Indexes<Text, Surface> {
  fn add_keys(edit self, _id: Text, surface: Surface) {
    @room.add(surface.room_id)
    @dries.add(surface.dry_at else surface.ran_out_at.map(at => at + still_wet_window))
  }
}

// The index is unique, so a person holds one job at a time.
pub data JobIndexes { holder: store.Index<Text> }

pub JobIndexes is store.Indexes<Text, Job> {
  fn add_keys(edit self, _id: Text, job: Job) {
    if job.progress is :held(turn) { @holder.add_unique(turn.person_id) }
  }
}

// One server is one home, so the whole family owns each private row.
pub const whole_family = "family"

// Each table is keyed by an id. A new id sorts after the earlier ones, so rows come in the order
// that they were listed.
pub type State {
  pub names: store.Table<Text, Private<Text>> = store.Table(),
  pub ages: store.Table<Text, Age> = store.Table(),
  pub rooms: store.Table<Text, Room> = store.Table(),
  pub surfaces: store.Table<Text, Surface, store.InMemory, SurfaceIndexes> = store.Table(),
  pub jobs: store.Table<Text, Job, store.InMemory, JobIndexes> = store.Table(),

  // When a parent last ended each person's password. Their account then looks like a new one.
  pub password_resets: store.Table<Text, Moment> = store.Table(),

  // The id of whoever handed out each person's latest link, which may have been used since.
  pub link_givers: store.Table<Text, Text> = store.Table(),
}

pub State is store.Tables

pub State is saved_state.Stored {
  keeps_members = true
  staff_role = parent_rank  // So an export that takes `Staff` is for parents.

  fn rules(before: State, after: State, edit tx: saved_state.Tx) {
    // A new table won't compile until it's listed here, as a reminder to give it a rule.
    State {
      names: _,
      ages: _,
      rooms: _,
      surfaces: _,
      jobs: _,
      password_resets: _,
      link_givers: _,
    } = after

    is_parent = tx.role >= parent_rank

    // A visitor's change has no user, and nor does the one that ends a drying time. This is only
    // checked, since a proof doesn't know that a signed-in user's id is never empty.
    tx.guard_rule(
      "nobody outside the family changes anything",
      tx.user_id != "" or rules.leaves_all_but_drying_alone(before, after),
    )

    // The two rules about names are only checked as well.
    tx.guard_rule("a new title or name can be seen", rules.has_no_new_blanks(before, after))
    tx.guard_rule(
      "no room, or surface of a room, is given a name that another has",
      rules.has_no_new_twins(before, after),
    )

    kept_family = tx.keeps_rule(
      "only a parent changes the family or the rooms",
      is_parent or rules.leaves_household_alone(before, after),
    )
    proved require kept_family

    kept_plan = tx.keeps_rule(
      "only a parent changes the plan, apart from discoveries",
      is_parent or rules.leaves_plan_alone(before, after, tx.user_id),
    )
    proved require kept_plan

    kept_turns = tx.keeps_rule(
      "people take and finish jobs for themselves, one holder at a time",
      rules.takes_turns(before, after, tx.user_id, is_parent),
    )
    proved require kept_turns

    kept_finished = tx.keeps_rule(
      "a finished job is only undone by its finisher, by a parent or by new dirt",
      is_parent or rules.leaves_finished_work_alone(before, after, tx.user_id),
    )
    proved require kept_finished

    kept_hand_backs = tx.keeps_rule(
      "a hand-back stays until its job is finished or the next year starts",
      rules.keeps_hand_backs(before, after, is_parent),
    )
    proved require kept_hand_backs

    kept_waiting = tx.keeps_rule(
      "a job is only taken once its surface is dry and will stay clean",
      rules.waits_for_its_surface(before, after, tx.now),
    )
    proved require kept_waiting

    kept_readiness = tx.keeps_rule(
      "only a job that's ready is taken",
      rules.takes_only_ready_jobs(before, after, tx.now),
    )
    proved require kept_readiness

    kept_way_out = tx.keeps_rule(
      "a change of layout, or a floor that's still wet, leaves nobody in a closed room",
      (rules.leaves_layout_alone(before, after) and not rules.is_a_press(before, after))
        or after.schedule(tx.now).shut_in().is_empty(),
    )
    proved require kept_way_out

    kept_drying = tx.keeps_rule(
      "a surface dries as long as its job says, unless it's still wet or a parent says it's dry",
      rules.starts_drying(before, after, tx.now)
        and rules.dries_no_longer(before, after, tx.now)
        and (is_parent or rules.goes_on_drying(before, after, tx.now)),
    )
    proved require kept_drying

    kept_dry = tx.keeps_rule(
      "only a drying time that ran out by itself can be started again",
      rules.keeps_only_times_that_ran_out(before, after, tx.now),
    )
    proved require kept_dry

    kept_dirt = tx.keeps_rule(
      "what a job dirties is no longer done",
      rules.undoes_what_it_dirties(before, after),
    )
    proved require kept_dirt

    kept_revisions = tx.keeps_rule(
      "a job starts at revision 0, and each change to it is a later one",
      rules.counts_revisions(before, after),
    )
    proved require kept_revisions

    // The rules above only stop a job from being taken, a layout from being changed, and a press of
    // "Still wet". This says that nothing else can shut anyone in.
    if not tx.skips_proof {
      proved require if valid.has_every_place(before) and valid.has_nobody_shut_in(before, tx.now) {
        valid.has_nobody_shut_in(after, tx.now)
      }
    }
  }

  // A new release also tests these on the rows that it starts with.
  fn invariants(before: State, after: State, edit checks: saved_state.Checks) {
    invariants.check_places(before, after, edit checks)
    invariants.check_floors(before, after, edit checks)
    invariants.check_doors(before, after, edit checks)
    invariants.check_loops(before, after, edit checks)
    invariants.check_children(before, after, edit checks)
    proved require true  // This passes those functions' proofs on to each change.
  }
}

pub const database = saved_state.Database<State>.new()

// People sign in with their name, since children have no email. Their session is in a cookie.
pub const store_options: saved_state.Options = saved_state.Options {
  members: members.Options {
    token_transport: :cookie,
    names: :words,
    top_role: parent_rank,  // One parent can then change another's role, but never their own.
  },
}

// Someone whose age isn't known counts as a child.
pub fn State.age_of(self, person_id: Str) -> Age { @ages.get(person_id) else :child }

pub fn State.surfaces_in(self, room_id: Str) -> Map<Text, Surface> {
  claim every id: Text {
    identical(
      result.get(id),
      if @surfaces.row(id)?.room_id == room_id { @surfaces.row(id) } else { none },
    )
  }

  @surfaces.all_with_key(it => it.room, room_id).to_map()
}

pub fn State.all_jobs(self) -> Map<Text, Job> {
  // The rules and the mutations both call this, so only this claim would notice a mistake in it.
  claim every id: Text { result.get(id) == @jobs.row(id) }

  @jobs.all().to_map()
}

pub fn State.schedule(self, now: Moment) -> Schedule {
  // As with `all_jobs`, the rules would share a mistake in this.
  claim result.now == now and identical(result.rooms, @rooms)
  claim every id: Text {
    identical(result.jobs.get(id), @jobs.row(id))
      and identical(result.surfaces.get(id), @surfaces.row(id))
  }

  Schedule(@all_jobs(), @surfaces.all().to_map(), copy @rooms, now)
}

// The job that this person has in hand, and its id.
pub fn State.job_held_by(self, person_id: Str) -> (Text, Job)? {
  claim every id: Text {
    if @jobs.row(id) is some(job) and job.progress is :held(turn) and turn.person_id == person_id {
      result?.0 == id
    }
  }

  claim if result is some((id, job)) {
    identical(@jobs.row(id), some(job))
      and job.progress is :held(turn)
      and turn.person_id == person_id
  }

  @jobs.find(it => it.holder, person_id)
}

// Every change to a job is saved by this, so that each one is a new revision.
pub fn State.save_job(edit self, id: Str, take job: Job) {
  job.revision += 1
  @jobs.put(id, job)
}
