// Taking a job, finishing it and handing it back, and the drying that follows.
import calls { Seen }
import server/backend { Staff, Tx, User }
import server/jobs
import ../share/words { Note }
import ./access
import ./job { Details, HandBack, Job, Turn, Version }
import ./layout
import ./offers
import ./redo
import ./rooms
import ./schedule { Schedule }
import ./state { database, State, time_to_notice }
import ./valid

export mutation start(user: User, edit db: State, edit tx: Tx, seen: Seen<Version>) {
  // A server that refused everyone would keep every rule, so this says that an offer is honored.
  claim if is_current(old db, seen) and (old db).schedule(old tx.now) returns at_now {
    succeeds == offers.may_take(old db, at_now, user.id, seen.value.id)
  }

  claim if succeeds { holds(db, user.id, seen.value.id) }

  var job = access.job_to(:start, db, access.viewer_for(db, user), seen)
  if db.job_held_by(user.id) is some((_, in_hand)) {
    fail calls.invalid("Finish “{in_hand.details.title}” first, or hand it back.")
  }

  schedule = db.schedule(tx.now)
  if not schedule.is_ready(job) { fail calls.invalid(why_not_ready(db, schedule, job)) }

  job.progress = :held(Turn { person_id: user.id, at: tx.now })
  db.save_job(seen.value.id, job)
}

fn why_not_ready(db: State, schedule: Schedule, job: Job) -> Text {
  if schedule.spoilers(job).first() is some(id) {
    return "That job has to wait for “{schedule.jobs[id].details.title}”, which would dirty it again."
  }

  if schedule.wet_surfaces(job).first() is some(id) {
    return "That job has to wait for {rooms.place_of(db, id).surface} to dry."
  }

  if schedule.wet_floors(job).first() is some(id) {
    return "That job has to wait for {rooms.place_of(db, id).room}'s floor to dry."
  }

  for id in schedule.in_the_way(job) {
    other = schedule.jobs[id]
    if schedule.closes_off(other, job) or schedule.closes_off(job, other) {
      room = rooms.place_of(db, other.details.cleans).room
      return "That job has to wait, since someone is doing “{other.details.title}” in {room}."
    }
  }

  "That job has to wait, since someone is cleaning there."
}

// Returns the finished job, so that a slip of the finger can be undone.
export mutation finish(user: User, edit db: State, edit tx: Tx, seen: Seen<Version>) -> Version {
  claim if is_current(old db, seen) and holds(old db, user.id, seen.value.id) { succeeds }
  claim if succeeds {
    db.jobs.row(seen.value.id)?.progress is some(:done(turn)) and turn.person_id == user.id
  }

  var job = access.job_to(:finish, db, access.viewer_for(db, user), seen)
  start_drying(edit db, job.details, tx.now)
  job.progress = :done(Turn { person_id: user.id, at: tx.now })
  job.hand_backs = []
  db.save_job(seen.value.id, job)
  redo.reopen_spoiled_by(edit db, job)
  Version { id: seen.value.id, revision: access.job(db, seen.value.id).revision }
}

fn start_drying(edit db: State, details: Details, now: Moment) {
  if details.drying_minutes == 0 { return }

  dry_at = now + 1m * details.drying_minutes
  var surface = db.surfaces.get(details.cleans) else panic("a job's surfaces exist")
  surface.dry_at = max(dry_at, surface.dry_at else dry_at)
  surface.ran_out_at = none
  db.surfaces.put(details.cleans, surface)
}

// `is_wet` says whether the job's surface is. It's none if they weren't asked.
export mutation hand_back(
  user: User,
  edit db: State,
  edit tx: Tx,
  seen: Seen<Version>,
  note: Note,
  is_wet: Bool?,
) {
  claim if is_current(old db, seen) and holds(old db, user.id, seen.value.id) {
    succeeds == is_answered(old db, seen.value.id, is_wet)
  }

  claim if succeeds { is_put_back(old db, db, seen.value.id, is_wet, old tx.now) }
  claim if succeeds {
    hand_backs_of(db, seen.value.id)
      == hand_backs_of(old db, seen.value.id) + [HandBack { person_id: user.id, note }]
  }

  var job = access.job_to(:hand_back, db, access.viewer_for(db, user), seen)
  start_drying_if_wet(edit db, job.details, is_wet, tx.now)
  job.progress = :open
  job.hand_backs.push(HandBack { person_id: user.id, note })
  db.save_job(seen.value.id, job)
}

// For a job whose holder has wandered off.
export mutation take_back(
  parent: Staff,
  edit db: State,
  edit tx: Tx,
  seen: Seen<Version>,
  is_wet: Bool?,
) {
  claim if succeeds { is_answered(old db, seen.value.id, is_wet) }
  claim if succeeds { is_put_back(old db, db, seen.value.id, is_wet, old tx.now) }
  claim hand_backs_of(db, seen.value.id) == hand_backs_of(old db, seen.value.id)

  job = access.job_to(:take_back, db, access.viewer_for(db, User.of_staff(parent)), seen)
  start_drying_if_wet(edit db, job.details, is_wet, tx.now)
  db.save_job(seen.value.id, Job { ..job, progress: :open })
}

fn start_drying_if_wet(edit db: State, details: Details, is_wet: Bool?, now: Moment) {
  if details.drying_minutes > 0 and is_wet is none {
    fail calls.invalid("Say whether it's wet.", field: "is_wet")
  }

  if is_wet == true { start_drying(edit db, details, now) }
}

// For a job that isn't done after all. Its surface may really be wet, so that goes on drying.
export mutation reopen(user: User, edit db: State, seen: Seen<Version>) {
  job = access.job_to(:reopen, db, access.viewer_for(db, user), seen)
  db.save_job(seen.value.id, Job { ..job, progress: :open })
}

// Puts back whatever job this person has. Nobody is asked whether it's wet, so it counts as not
// begun.
pub fn free_hands(edit db: State, person_id: Str) {
  (id, job) = db.job_held_by(person_id) else return
  db.save_job(id, Job { ..job, progress: :open })
}

spec fn is_current(db: State, seen: Seen<Version>) -> Bool {
  db.jobs.row(seen.value.id)?.revision == seen.value.revision
}

spec fn holds(db: State, person_id: Text, job_id: Text) -> Bool {
  db.jobs.row(job_id)?.progress is some(:held(turn)) and turn.person_id == person_id
}

spec fn hand_backs_of(db: State, job_id: Text) -> [HandBack] {
  db.jobs.row(job_id)?.hand_backs else []
}

spec fn is_answered(db: State, job_id: Text, is_wet: Bool?) -> Bool {
  is_wet is not none or db.jobs.row(job_id)?.details.drying_minutes == 0
}

// The job is still to do, scores nothing and undoes no other. If it dries and was left wet, its
// surface gets the whole time. No other surface changes.
spec fn is_put_back(before: State, after: State, job_id: Text, is_wet: Bool?, now: Moment) -> Bool {
  before.jobs.row(job_id) is some(was)
    and after.jobs.row(job_id) is some(job)
    and job.progress is :open
    and job.done_before_by == was.done_before_by
    and after.jobs.differs_only_at(before.jobs, job_id)
    and if is_wet == true and was.details.drying_minutes > 0 {
      after.surfaces.differs_only_at(before.surfaces, was.details.cleans)
        and after.surfaces.row(was.details.cleans)?.dry_at is some(dry_at)
        and dry_at >= now + 1m * was.details.drying_minutes
    } else {
      identical(after.surfaces, before.surfaces)
    }
}

// ## Drying

const time_per_press = 15m
const longest_drying = 24h

pub data Drying { surface_id: Text, until: Moment }

// Returns the time that "Still wet" would go by, or none if the surface has no such button.
pub fn time_to_lengthen(db: State, surface_id: Str, now: Moment) -> Drying? {
  claim is_button_right(db, surface_id, now, result)

  until = try db.surfaces.get(surface_id)?.drying_end()
  if now < until + time_to_notice { Drying { surface_id, until } } else { none }
}

pub spec fn is_button_right(db: State, surface_id: Text, now: Moment, button: Drying?) -> Bool {
  match saved_time(db, surface_id) {
    some(until) if now < until + 30m => button == Drying { surface_id, until }
    else => button is none
  }
}

spec fn saved_time(db: State, surface_id: Text) -> Moment? {
  db.surfaces.row(surface_id)?.dry_at else db.surfaces.row(surface_id)?.ran_out_at
}

export mutation mark_still_wet(user: User, edit db: State, edit tx: Tx, seen: Seen<Drying>) {
  spec id = seen.value.surface_id
  spec now = old tx.now
  spec new_end = if now < ((old db).surfaces.row(id)?.dry_at else now) {
    seen.value.until + 15m
  } else {
    now + 15m
  }

  spec is_fair = saved_time(old db, id) == seen.value.until
    and now < seen.value.until + 30m
    and new_end <= now + 24h

  claim if succeeds { is_fair and db.surfaces.row(id)?.dry_at == new_end }
  claim if is_fair and valid.has_nobody_shut_in(old db, now) {
    succeeds == not is_someone_past(old db, id)
  }

  // No job changes, and so no score does.
  claim if succeeds {
    identical(db, State { ..old db, surfaces: db.surfaces })
      and db.surfaces.differs_only_at((old db).surfaces, id)
  }

  surface_id = seen.value.surface_id
  var surface = access.surface(db, surface_id)
  drying = time_to_lengthen(db, surface_id, tx.now)
    else fail calls.invalid(why_no_button(seen.value, tx.now))
  seen.check_unchanged(drying, "That drying time has changed since you saw it. Have another look.")

  dry_at = max(surface.dry_at else tx.now, tx.now) + time_per_press
  if dry_at > tx.now + longest_drying {
    fail calls.invalid("A drying time can't end more than 24 hours from now. Try again later.")
  }

  surface.dry_at = dry_at
  surface.ran_out_at = none
  db.surfaces.put(surface_id, surface)

  // Once a floor's time has run out, someone may have taken a job on it or behind it.
  rooms.refuse_shutting_in(db, user, tx.now)
}

// It's a floor, and someone has a job in its room or behind it.
spec fn is_someone_past(db: State, floor_id: Text) -> Bool {
  any id: Text {
    db.jobs.row(id) is some(job)
      and job.progress is :held(_)
      and db.surfaces.row(job.details.cleans) is some(surface)
      and layout.is_floor_on_way(db.rooms, floor_id, surface.room_id)
  }
}

fn why_no_button(seen: Drying, now: Moment) -> Text {
  if now < seen.until + time_to_notice {
    "That drying time has changed since you saw it. A parent has said that it's dry already."
  } else {
    "That drying time ran out 30 minutes ago or more, so it's too late to add to it."
  }
}

// This is final even if the time ran out while it was on its way.
export mutation mark_dry(_: Staff, edit db: State, seen: Seen<Drying>) {
  claim if succeeds { saved_time(db, seen.value.surface_id) is none }

  surface_id = seen.value.surface_id
  until = db.surfaces.get(surface_id)?.drying_end() else return
  seen.check_unchanged(
    Drying { surface_id, until },
    "That surface has been wetted again, or found still wet, since you saw it.",
  )
  _ = db.surfaces.update(surface_id, surface => {
    surface.dry_at = none
    surface.ran_out_at = none
  })
}

// The schedule and the button go by the clock, and don't depend on this. Saving the end of each
// drying time, and then of its button, is what makes everyone's screen show it.
pub fn watch_drying() {
  jobs.when_due(database, db => db.surfaces.times(it => it.dries), end_drying)
}

fn end_drying(edit db: State, edit tx: Tx, surface_id: Str) {
  // A time that has only run out hasn't changed, and keeps its button.
  claim if saved_time(old db, surface_id) is some(until) and old tx.now < until + 30m {
    saved_time(db, surface_id) == until
  }

  var surface = db.surfaces.get(surface_id) else return
  if surface.drying_end() is some(until) and until <= tx.now {
    surface.dry_at = none
    surface.ran_out_at = if tx.now < until + time_to_notice { until } else { none }
    db.surfaces.put(surface_id, surface)
  }
}
