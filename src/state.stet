// What the server saves. Rows are held in memory, and each change is synced to a log on disk before
// the reply is sent. rules.stet has the rules that every change has to follow.
import server/members
import server/private_rows { Private }
import server/saved_state
import server/store
import ../share/roles { Age, parent_rank }
import ../share/room_kind { RoomKind }
import ../share/words { Label }
import ./job { Job }
import ./order
import ./rules

pub data Room { name: Label, kind: RoomKind }

// Something in a room that gets cleaned or dirtied, such as its floor. The time that it
// will be dry is kept here and not with a job, since removing the job wouldn't dry it.
pub data Surface { room_id: Text, name: Label, dry_at: Moment? = none }

pub data SurfaceIndexes { room: store.Index<Text> }

pub SurfaceIndexes is store.Indexes<Text, Surface> {
  fn add_keys(edit self, _id: Text, surface: Surface) { @room.add(surface.room_id) }
}

// One server is one home, so the whole family owns each private row.
pub const whole_family = "family"

// Each table is keyed by an id. A new id sorts after the earlier ones, so rows come in the order
// that they were listed.
pub type State {
  pub names: store.Table<Text, Private<Text>> = store.Table(),
  pub ages: store.Table<Text, Age> = store.Table(),
  pub rooms: store.Table<Text, Room> = store.Table(),
  pub surfaces: store.Table<Text, Surface, store.InMemory, SurfaceIndexes> = store.Table(),
  pub jobs: store.Table<Text, Job> = store.Table(),
}

pub State is store.Tables

pub State is saved_state.Stored {
  keeps_members = true
  staff_role = parent_rank  // So an export that takes `Staff` is for parents.

  fn rules(before: State, after: State, edit tx: saved_state.Tx) {
    // A new table won't compile until it's listed here, as a reminder to give it a rule.
    State { names: _, ages: _, rooms: _, surfaces: _, jobs: _ } = after

    kept_family = tx.keeps_rule(
      "only a parent changes the family or the rooms",
      tx.role >= parent_rank or rules.leaves_household_alone(before, after),
    )
    proved require kept_family

    kept_plan = tx.keeps_rule(
      "only a parent changes the plan",
      tx.role >= parent_rank or rules.leaves_plan_alone(before, after),
    )
    proved require kept_plan
  }

  // A new release also tests these on the rows that it starts with.
  fn invariants(before: State, after: State, edit checks: saved_state.Checks) {
    kept_order = checks.keeps_rule(
      "no jobs wait on each other forever",
      rules.has_no_new_dirt(before, after) or not order.has_loop(after.all_jobs()),
    )
    proved require kept_order

    checks.guard_rule(
      "a job's surfaces, and their rooms, exist",
      rules.has_no_loose_ends(before, after),
    )
  }
}

pub const database = saved_state.Database<State>.new()

// People sign in with their name, since children have no email. Their session is in a cookie.
pub const store_options: saved_state.Options = saved_state.Options {
  members: members.Options {
    token_transport: :cookie,
    names: :words,
    top_role: parent_rank,  // One parent can then change another's role, but never their own.
  },
}

// Someone whose age isn't known counts as a child.
pub fn State.is_adult(self, person_id: Str) -> Bool {
  claim result == (@ages.row(person_id) == some(Age.adult))

  @ages.get(person_id) is some(:adult)
}

pub fn State.surfaces_in(self, room_id: Str) -> Map<Text, Surface> {
  @surfaces.all_with_key(it => it.room, room_id).to_map()
}

pub fn State.all_jobs(self) -> Map<Text, Job> { @jobs.all().to_map() }

// Every change to a job is saved by this, so that each one is a new revision.
pub fn State.save_job(edit self, id: Str, take job: Job) {
  job.revision += 1
  @jobs.put(id, job)
}
