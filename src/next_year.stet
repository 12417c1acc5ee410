// Using the same plan again next December.
import calls { Seen }
import server/backend { Staff }
import ./job { Job, Version }
import ./state { State }

// Makes every listed job undone, and drops this year's discoveries.
export mutation start(_: Staff, edit db: State, seen: Seen<List<Version>>) {
  jobs = db.all_jobs()
  seen.check_unchanged(
    jobs.map((id, job) => Version { id, revision: job.revision }),
    "The jobs have changed since you saw them. Have another look.",
  )

  if jobs.values().first_where(job => job.progress is :held(_)) is some(job) {
    fail calls.invalid("Someone is still doing “{job.details.title}”. Take it back first.")
  }

  start_over(edit db)
}

fn start_over(edit db: State) {
  claim identical(db, State { ..old db, jobs: db.jobs })
  claim every id: Text { is_fresh_or_gone((old db).jobs.row(id), db.jobs.row(id)) }

  spec before = db
  ids = db.jobs.all().keys()
  for done, id in ids {
    invariant identical(db, State { ..before, jobs: db.jobs })
    invariant every other_id: Text {
      (was, now) = (before.jobs.row(other_id), db.jobs.row(other_id))
      if ids[..done].has(other_id) { is_fresh_or_gone(was, now) } else { identical(was, now) }
    }

    job = db.jobs.get(id) else continue
    if job.found_by is none {
      db.save_job(id, Job { details: job.details, revision: job.revision })
    } else {
      db.jobs.remove(id)
    }
  }
}

spec fn is_fresh_or_gone(was: Job?, now: Job?) -> Bool {
  if now is some(fresh) {
    was is some(job)
      and fresh.progress is :open
      and fresh.found_by is none
      and fresh.hand_backs.is_empty()
      and fresh.done_before_by.is_empty()
      and identical(fresh.details, job.details)
      and fresh.revision > job.revision
  }
}
