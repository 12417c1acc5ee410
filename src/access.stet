// Who may see and do what. Only a parent can make an account, so everyone who is signed in is
// family, and may see the whole home. An export that's only for parents takes `Staff`.
import calls { Seen }
import server/backend { User }
import server/private_rows { Reader }
import ../share/roles { Age, parent_rank, Role, role_of }
import ./job { Job, Version }
import ./state { Room, State, Surface, whole_family }

// A member of the family. Only this module can make one, so a query can't ask as someone else.
pub check Viewer {
  pub readonly id: Text,
  pub readonly role: Role,
  pub readonly age: Age,
  reader: Reader,
}

pub fn viewer_for(db: State, user: User) -> Viewer {
  claim result.id == user.id
  claim (result.age is :adult) == (db.ages.row(user.id) is some(:adult))
  claim (result.role is :parent) == (user.role >= parent_rank)

  age = db.age_of(user.id)
  Viewer {
    id: user.id,
    role: role_of(age, user.role),
    age,
    reader: private_rows.read_as(whole_family),
  }
}

pub fn name_of(db: State, viewer: Viewer, person_id: Str) -> Text {
  stored = db.names.get(person_id) else return "Someone"
  stored.read(viewer.reader) else panic("every name belongs to the whole family")
}

pub fn room(db: State, id: Str) -> Room {
  db.rooms.get(id) else fail calls.not_found("That room has been removed.")
}

pub fn surface(db: State, id: Str) -> Surface {
  db.surfaces.get(id) else fail calls.not_found("That surface has been removed.")
}

pub fn job(db: State, id: Str) -> Job {
  db.jobs.get(id) else fail calls.not_found("That job has been removed.")
}

pub type Action = start | finish | hand_back | take_back | reopen | change | remove

// Returns the job if the viewer may do this to it, and it's as they saw it.
pub fn job_to(action: Action, db: State, viewer: Viewer, seen: Seen<Version>) -> Job {
  saved = job(db, seen.value.id)
  permit(action, db, viewer, saved)
  seen.check_unchanged(
    Version { id: seen.value.id, revision: saved.revision },
    "That job has changed since you saw it. Have another look.",
  )
  saved
}

pub fn permit(action: Action, db: State, viewer: Viewer, saved: Job) {
  if refusal(action, db, viewer, saved) is some(reason) { fail calls.forbidden(reason) }
}

// Returns why the viewer may not do this to the job, or none if they may.
pub fn refusal(action: Action, db: State, viewer: Viewer, saved: Job) -> Text? {
  if may(viewer, action, saved) { return none }

  match (action, saved.progress) {
    (:start, :open) => "That job needs an adult."
    (:remove, :open) => "Only a parent can remove that job."
    (:change, :held(_)) => "A job can't be changed while someone has it. Take it back first."
    (:change, :done(_)) => "A job that's done can't be changed. Mark it as not done first."
    (_, :open) => "Nobody has that job now. It's back on the list."
    (_, :held(turn)) if turn.person_id == viewer.id => "You have that job in hand."
    (_, :held(turn)) => "{name_of(db, viewer, turn.person_id)} is doing that job."
    (_, :done(turn)) => "{name_of(db, viewer, turn.person_id)} has already done that job."
  }
}

// The screens ask this too, so they offer only what the server would allow. Whether a job is ready
// to start is the same for everyone, and is up to schedule.stet.
pub fn may(viewer: Viewer, action: Action, saved: Job) -> Bool {
  // The table in NOTES.md, a row at a time.
  spec is_free = saved.progress is :open
  spec is_holder = saved.progress is :held(turn) and turn.person_id == viewer.id
  spec is_held = saved.progress is :held(_)
  spec is_finisher = saved.progress is :done(turn) and turn.person_id == viewer.id
  spec is_fresh_find = is_free and saved.found_by == viewer.id and saved.revision == 0
  spec by_parent = viewer.role is :parent
  claim result == match action {
    :start => is_free and (viewer.age is :adult or not saved.details.needs_adult)
    :finish | :hand_back => is_holder
    :take_back => by_parent and is_held and not is_holder
    :reopen => is_finisher or (by_parent and saved.progress is :done(_))
    :change => by_parent and is_free
    :remove => is_fresh_find or (by_parent and not is_held)
  }

  is_parent = viewer.role is :parent
  match (action, saved.progress) {
    (:start, :open) => saved.suits(viewer.age)
    (:finish | :hand_back, :held(turn)) => turn.person_id == viewer.id
    (:take_back, :held(turn)) => is_parent and turn.person_id != viewer.id
    (:reopen, :done(turn)) => is_parent or turn.person_id == viewer.id
    (:change, :open) | (:remove, :done(_)) => is_parent
    (:remove, :open) => is_parent or (saved.found_by == viewer.id and saved.revision == 0)
    else => false
  }
}
