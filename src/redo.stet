// Undoing the jobs whose surfaces have just been dirtied.
import ./job { Job }
import ./state { State }

// There's only something to reopen if `finished` was added or reopened after those jobs began.
pub fn reopen_spoiled_by(edit db: State, finished: Job) {
  claim identical(db, State { ..old db, jobs: db.jobs })
  claim every id: Text {
    is_reopened_if_spoiled(finished, (old db).jobs.row(id), db.jobs.row(id))
  }

  claim every _, other in db.all_jobs() {
    other.progress is not :done(_) or not finished.spoils(other)
  }

  spec before = db
  ids = db.jobs.all().keys()
  for done, id in ids {
    invariant identical(db, State { ..before, jobs: db.jobs })
    invariant every other_id: Text {
      (was, now) = (before.jobs.row(other_id), db.jobs.row(other_id))
      if ids[..done].has(other_id) {
        is_reopened_if_spoiled(finished, was, now)
      } else {
        identical(was, now)
      }
    }

    var other = db.jobs.get(id) else continue
    if finished.spoils(other) and other.progress is :done(turn) {
      other.done_before_by.push(turn.person_id)
      other.progress = :open
      db.save_job(id, other)
    }
  }
}

spec fn is_reopened_if_spoiled(finished: Job, was: Job?, now: Job?) -> Bool {
  if was is some(job) and finished.spoils(job) and job.progress is :done(turn) {
    now is some(reopened)
      and reopened.progress is :open
      and identical(reopened.details, job.details)
      and reopened.found_by == job.found_by
      and reopened.hand_backs == job.hand_backs
      and reopened.done_before_by == job.done_before_by + [turn.person_id]
      and reopened.revision > job.revision
  } else {
    identical(was, now)
  }
}
