// Taking a job, finishing it and handing it back.
import calls { Seen }
import server/backend { Staff, Tx, User }
import ../share/words { Note }
import ./access
import ./drying { Drying }
import ./job { HandBack, Job, Turn, Version }
import ./offers
import ./place { place_of }
import ./redo
import ./schedule { Schedule }
import ./state { State }

export mutation start(user: User, edit db: State, edit tx: Tx, seen: Seen<Version>) {
  // A server that refused everyone would keep every rule, so this says that an offer is honored.
  claim if is_current(old db, seen) and (old db).schedule(old tx.now) returns at_now {
    succeeds == offers.may_take(old db, at_now, user.id, seen.value.id)
  }

  claim if succeeds { holds(db, user.id, seen.value.id) }

  var job = access.job_to(:start, db, access.viewer_for(db, user), seen)
  if db.job_held_by(user.id) is some((_, in_hand)) {
    fail calls.invalid("Finish “{in_hand.details.title}” first, or hand it back.")
  }

  schedule = db.schedule(tx.now)
  if not schedule.is_ready(job) { fail calls.invalid(why_not_ready(db, schedule, job)) }

  job.progress = :held(Turn { person_id: user.id, at: tx.now })
  db.save_job(seen.value.id, job)
}

fn why_not_ready(db: State, schedule: Schedule, job: Job) -> Text {
  if schedule.spoilers(job).first() is some(id) {
    return "That job has to wait for “{schedule.jobs[id].details.title}”, which would dirty it again."
  }

  if schedule.wet_surfaces(job).first() is some(id) {
    return "That job has to wait for {place_of(db, id).surface} to dry."
  }

  if schedule.wet_floors(job).first() is some(id) {
    return "That job has to wait for {place_of(db, id).room}'s floor to dry."
  }

  for id in schedule.in_the_way(job) {
    other = schedule.jobs[id]
    if schedule.wets_way_to(other, job) or schedule.wets_way_to(job, other) {
      room = place_of(db, other.details.cleans).room
      return "That job has to wait, since someone is doing “{other.details.title}” in {room}."
    }
  }

  "That job has to wait, since someone is cleaning there."
}

// Returns the finished job, so that a slip of the finger can be undone.
export mutation finish(user: User, edit db: State, edit tx: Tx, seen: Seen<Version>) -> Version {
  claim if is_current(old db, seen) and holds(old db, user.id, seen.value.id) { succeeds }
  claim if succeeds {
    db.jobs.row(seen.value.id)?.progress is some(:done(turn)) and turn.person_id == user.id
  }

  var job = access.job_to(:finish, db, access.viewer_for(db, user), seen)
  drying.start(edit db, job.details, tx.now)
  job.progress = :done(Turn { person_id: user.id, at: tx.now })
  job.hand_backs = []
  db.save_job(seen.value.id, job)
  redo.reopen_spoiled_by(edit db, job)
  Version { id: seen.value.id, revision: access.job(db, seen.value.id).revision }
}

// `is_wet` says whether the job's surface is. It's none if they weren't asked.
export mutation hand_back(
  user: User,
  edit db: State,
  edit tx: Tx,
  seen: Seen<Version>,
  note: Note,
  is_wet: Bool?,
) {
  claim if is_current(old db, seen) and holds(old db, user.id, seen.value.id) {
    succeeds == is_answered(old db, seen.value.id, is_wet)
  }

  claim if succeeds { is_put_back(old db, db, seen.value.id, is_wet, old tx.now) }
  claim if succeeds {
    hand_backs_of(db, seen.value.id)
      == hand_backs_of(old db, seen.value.id) + [HandBack { person_id: user.id, note }]
  }

  var job = access.job_to(:hand_back, db, access.viewer_for(db, user), seen)
  drying.start_if_wet(edit db, job.details, is_wet, tx.now)
  job.progress = :open
  job.hand_backs.push(HandBack { person_id: user.id, note })
  db.save_job(seen.value.id, job)
}

// For a job whose holder has wandered off.
export mutation take_back(
  parent: Staff,
  edit db: State,
  edit tx: Tx,
  seen: Seen<Version>,
  is_wet: Bool?,
) {
  claim if succeeds { is_answered(old db, seen.value.id, is_wet) }
  claim if succeeds { is_put_back(old db, db, seen.value.id, is_wet, old tx.now) }
  claim hand_backs_of(db, seen.value.id) == hand_backs_of(old db, seen.value.id)

  job = access.job_to(:take_back, db, access.viewer_for(db, User.of_staff(parent)), seen)
  drying.start_if_wet(edit db, job.details, is_wet, tx.now)
  db.save_job(seen.value.id, Job { ..job, progress: :open })
}

// For a job that isn't done after all. Its surface may really be wet, so that goes on drying.
export mutation reopen(user: User, edit db: State, seen: Seen<Version>) {
  job = access.job_to(:reopen, db, access.viewer_for(db, user), seen)
  db.save_job(seen.value.id, Job { ..job, progress: :open })
}

// Puts back whatever job this person has. Nobody is asked whether it's wet, so it counts as not
// begun.
pub fn free_hands(edit db: State, person_id: Str) {
  (id, job) = db.job_held_by(person_id) else return
  db.save_job(id, Job { ..job, progress: :open })
}

// These two belong to drying.stet. A call's address has its file's name, so they're exported here,
// where pages that are already open expect them.
export mutation mark_still_wet(user: User, edit db: State, edit tx: Tx, seen: Seen<Drying>) {
  drying.mark_still_wet(user, edit db, edit tx, seen)
}

export mutation mark_dry(_: Staff, edit db: State, seen: Seen<Drying>) {
  drying.mark_dry(edit db, seen)
}

spec fn is_current(db: State, seen: Seen<Version>) -> Bool {
  db.jobs.row(seen.value.id)?.revision == seen.value.revision
}

spec fn holds(db: State, person_id: Text, job_id: Text) -> Bool {
  db.jobs.row(job_id)?.progress is some(:held(turn)) and turn.person_id == person_id
}

spec fn hand_backs_of(db: State, job_id: Text) -> [HandBack] {
  db.jobs.row(job_id)?.hand_backs else []
}

spec fn is_answered(db: State, job_id: Text, is_wet: Bool?) -> Bool {
  is_wet is not none or db.jobs.row(job_id)?.details.drying_minutes == 0
}

// The job is still to do, scores nothing and undoes no other. If it dries and was left wet, its
// surface gets the whole time. No other surface changes.
spec fn is_put_back(before: State, after: State, job_id: Text, is_wet: Bool?, now: Moment) -> Bool {
  before.jobs.row(job_id) is some(was)
    and after.jobs.row(job_id) is some(job)
    and job.progress is :open
    and job.done_before_by == was.done_before_by
    and after.jobs.differs_only_at(before.jobs, job_id)
    and if is_wet == true and was.details.drying_minutes > 0 {
      after.surfaces.differs_only_at(before.surfaces, was.details.cleans)
        and after.surfaces.row(was.details.cleans)?.dry_at is some(dry_at)
        and dry_at >= now + 1m * was.details.drying_minutes
    } else {
      identical(after.surfaces, before.surfaces)
    }
}
