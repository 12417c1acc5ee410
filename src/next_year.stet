// Using the same plan again next December.
import calls { Seen }
import server/backend { Staff }
import ./job { Job, Version }
import ./state { State }

// Makes every listed job undone, and drops this year's discoveries.
export mutation start(_: Staff, edit db: State, seen: Seen<List<Version>>) {
  jobs = db.all_jobs()
  seen.check_unchanged(
    jobs.map((id, job) => Version { id, revision: job.revision }),
    "The jobs have changed since you saw them. Have another look.",
  )

  for id in jobs.keys() {
    job = db.jobs.get(id) else continue
    if job.progress is :held(_) {
      fail calls.invalid("Someone is still doing “{job.details.title}”. Take it back first.")
    }

    if job.found_by is none {
      db.save_job(id, Job { details: job.details, revision: job.revision })
    } else {
      db.jobs.remove(id)
    }
  }
}
