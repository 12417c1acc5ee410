// Which of the jobs that are ready a person should do next.
import ../share/roles { Age }
import ./job { Job }
import ./schedule { Schedule }

// Returns the ids of the jobs that this person may take, with the best first.
pub fn for_person(schedule: Schedule, person_id: Str, age: Age) -> List<Text> {
  claim every id: Text {
    result.has(id)
      == (schedule.jobs.get(id) is some(job)
        and schedule.is_ready(job)
        and (age is :adult or not job.details.needs_adult))
  }

  suitable = schedule.jobs.keys()
    .filter(id => schedule.is_ready(schedule.jobs[id]) and schedule.jobs[id].suits(age))
  ranks = Map.of(suitable, id => (id, rank(schedule, schedule.jobs[id], person_id)))
  suitable.sorted_by(id => ranks[id])
}

// The lowest goes first, and ties go in the order that they were listed.
fn rank(schedule: Schedule, job: Job, person_id: Str) -> (Bool, Bool, Int, Int) {
  (
    job.handed_back?.person_id == person_id,
    not job.details.needs_adult,  // An adult leaves the children the jobs that they can do.
    -held_up_by(schedule, job),
    -head_start(schedule, job),
  )
}

// How many jobs are waiting for this one.
pub fn held_up_by(schedule: Schedule, job: Job) -> Size {
  schedule.jobs.count((_, other) => job.spoils(other))
}

// A job that leaves its surface wet is best started early, unless the surface has other work left.
// A floor is vacuumed before it's waxed.
fn head_start(schedule: Schedule, job: Job) -> Int {
  left_here = schedule.jobs.count(
    (_, other) => other.details.cleans == job.details.cleans and other.progress is :open
  )
  if left_here > 1 { -job.details.drying_minutes } else { job.details.drying_minutes }
}
