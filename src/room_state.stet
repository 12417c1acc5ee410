// Whether a room is finished.
import ./job { Job }
import ./schedule { Schedule }

// With `dirt_coming`, the room's own jobs are finished, but work elsewhere would dirty it.
pub type RoomState = no_jobs | work_left | dirt_coming | drying(until: Moment) | finished

pub fn of(schedule: Schedule, room_id: Str) -> RoomState {
  // A finished room has no work left, and no unfinished job would dirty it.
  claim every _, job in schedule.jobs {
    if result is :finished and not (job.progress is :done(_) and schedule.is_finished(job)) {
      not is_in(schedule, job.details.cleans, room_id)
        and every id in job.details.dirties { not is_in(schedule, id, room_id) }
    }
  }

  // Nothing in it is wet.
  claim every _, surface in schedule.surfaces {
    if result is :finished and surface.room_id == room_id and surface.dry_at is some(dry_at) {
      dry_at <= schedule.now
    }
  }

  surface_ids = schedule.surfaces.keys().filter(id => is_in(schedule, id, room_id))
  jobs = jobs_in(schedule, room_id)
  if not jobs.all(job => schedule.is_finished(job)) { return :work_left }
  if surface_ids.any(id => schedule.will_be_dirtied(id)) { return :dirt_coming }
  if surface_ids.filter_map(id => schedule.drying_until(id)).max() is some(until) {
    return :drying(until)
  }

  if jobs.is_empty() { :no_jobs } else { :finished }
}

pub fn jobs_in(schedule: Schedule, room_id: Str) -> List<Job> {
  schedule.jobs.values().filter(job => is_in(schedule, job.details.cleans, room_id))
}

fn is_in(schedule: Schedule, surface_id: Str, room_id: Str) -> Bool {
  claim result
    == (schedule.surfaces.get(surface_id) is some(surface) and surface.room_id == room_id)

  schedule.surfaces.get(surface_id)?.room_id == room_id
}
