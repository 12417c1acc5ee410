// Whether a room is finished.
import ./job { Job }
import ./order
import ./schedule { all_done_is_all_finished, Schedule }

// With `dirt_coming`, the room's own jobs are finished, but work elsewhere would dirty it.
pub type RoomState = no_jobs | work_left | dirt_coming | drying(until: Moment) | finished

pub fn of(schedule: Schedule, room_id: Str) -> RoomState {
  claim is_state_of(schedule, room_id, result)

  // A finished room has no work left, and no unfinished job would dirty it.
  claim every _, job in schedule.jobs {
    if result is :finished and not (job.progress is :done(_) and schedule.is_finished(job)) {
      not is_in(schedule, job.details.cleans, room_id)
        and every id in job.details.dirties { not is_in(schedule, id, room_id) }
    }
  }

  // Nothing in it is wet.
  claim every _, surface in schedule.surfaces {
    if result is :finished and surface.room_id == room_id and surface.dry_at is some(dry_at) {
      dry_at <= schedule.now
    }
  }

  surface_ids = schedule.surfaces.keys().filter(id => is_in(schedule, id, room_id))
  jobs = jobs_in(schedule, room_id)
  if not jobs.all(job => schedule.is_finished(job)) { return :work_left }
  if surface_ids.any(id => schedule.will_be_dirtied(id)) { return :dirt_coming }
  if surface_ids.filter_map(id => schedule.drying_until(id)).max() is some(until) {
    return :drying(until)
  }

  if jobs.is_empty() { :no_jobs } else { :finished }
}

// Only one state fits a room, so one that has nothing left to wait for has to be called finished.
pub spec fn is_state_of(schedule: Schedule, room_id: Text, state: RoomState) -> Bool {
  has_jobs = any _, job in schedule.jobs { is_in(schedule, job.details.cleans, room_id) }
  has_work_left = any _, job in schedule.jobs {
    is_in(schedule, job.details.cleans, room_id) and schedule.has_work_left(job)
  }

  is_dirt_coming = any id, surface in schedule.surfaces {
    surface.room_id == room_id and any _, job in schedule.jobs { schedule.would_dirty(job, id) }
  }

  is_dry = is_dry_by(schedule, room_id, schedule.now)
  match state {
    :work_left => has_work_left
    :dirt_coming => not has_work_left and is_dirt_coming
    :drying(until) => not has_work_left
      and not is_dirt_coming
      and not is_dry
      and is_dry_by(schedule, room_id, until)
      and any _, surface in schedule.surfaces {
        surface.room_id == room_id and surface.dry_at == until
      }
    :finished => has_jobs and not has_work_left and not is_dirt_coming and is_dry
    :no_jobs => not has_jobs and not is_dirt_coming and is_dry
  }
}

spec fn is_dry_by(schedule: Schedule, room_id: Text, time: Moment) -> Bool {
  every _, surface in schedule.surfaces {
    if surface.room_id == room_id and surface.dry_at is some(dry_at) { dry_at <= time }
  }
}

// The cleaning can be brought to an end: when all is done and dry, each room with a job is
// finished.
pub proof fn all_done_is_finished(schedule: Schedule, room_id: Text) {
  require not order.has_loop(schedule.jobs)
  require every _, job in schedule.jobs { job.progress is :done(_) }
  require every id: Text { not schedule.is_wet(id) }
  require any _, job in schedule.jobs { is_in(schedule, job.details.cleans, room_id) }
  claim of(schedule, room_id) is :finished

  all_done_is_all_finished(schedule)
}

pub fn jobs_in(schedule: Schedule, room_id: Str) -> List<Job> {
  schedule.jobs.values().filter(job => is_in(schedule, job.details.cleans, room_id))
}

fn is_in(schedule: Schedule, surface_id: Str, room_id: Str) -> Bool {
  claim result
    == (schedule.surfaces.get(surface_id) is some(surface) and surface.room_id == room_id)

  schedule.surfaces.get(surface_id)?.room_id == room_id
}
