// Which of the jobs that are ready a person should do next.
import ../share/roles { Age }
import ./job { Job }
import ./schedule { Schedule }
import ./state { State }

// For claims about what a person is sent. It goes by their saved age, and not one that's passed in.
pub spec fn may_take(db: State, schedule: Schedule, person_id: Text, job_id: Text) -> Bool {
  schedule.jobs.get(job_id) is some(job)
    and schedule.is_ready(job)
    and (db.ages.row(person_id) is some(:adult) or not job.details.needs_adult)
    and db.job_held_by(person_id) is none
}

// This person has handed the job back since it was last finished, whoever else has too.
pub spec fn gave_up(schedule: Schedule, person_id: Text, job_id: Text) -> Bool {
  schedule.jobs.get(job_id) is some(job) and any it in job.hand_backs { it.person_id == person_id }
}

// Returns the ids of the jobs that this person may take, with the best first.
pub fn for_person(schedule: Schedule, person_id: Str, age: Age) -> List<Text> {
  claim every id: Text {
    result.has(id)
      == (schedule.jobs.get(id) is some(job)
        and schedule.is_ready(job)
        and (age is :adult or not job.details.needs_adult))
  }

  claim every i in 0..result.size {
    every j in i..result.size {
      if gave_up(schedule, person_id, result[i]) { gave_up(schedule, person_id, result[j]) }
    }
  }

  suitable = schedule.jobs.keys()
    .filter(id => schedule.is_ready(schedule.jobs[id]) and schedule.jobs[id].suits(age))
  ranks = Map.of(suitable, id => (id, rank(schedule, id, person_id)))
  suitable.sorted_by(id => ranks[id])
}

// The lowest goes first, and ties go in the order that they were listed.
fn rank(schedule: Schedule, id: Str, person_id: Str) -> (Bool, Int, Bool, Bool, Int, Int) {
  job = schedule.jobs[id]
  (
    job.hand_backs.any(it => it.person_id == person_id),
    closed_off_by(schedule, id),  // The family works its way out.
    would_wet_other_work(schedule, job),
    not job.details.needs_adult,  // An adult leaves the children the jobs that they can do.
    -held_up_by(schedule, job),
    -job.details.drying_minutes,  // It can dry while the rest is done.
  )
}

// How many other unfinished jobs are in the rooms that this one would close.
fn closed_off_by(schedule: Schedule, id: Str) -> Int {
  job = schedule.jobs[id]
  schedule.jobs.count((other_id, other) => {
    schedule.wets_way_to(job, other) and other_id != id and not schedule.is_finished(other)
  })
}

// A floor is vacuumed before it's waxed.
fn would_wet_other_work(schedule: Schedule, job: Job) -> Bool {
  schedule.jobs.any((_, other) => {
    other.progress is :open
      and other.details.cleans == job.details.cleans
      and other.details.drying_minutes < job.details.drying_minutes
  })
}

// How many jobs are waiting for this one.
pub fn held_up_by(schedule: Schedule, job: Job) -> Size {
  schedule.jobs.count((_, other) => job.spoils(other))
}
