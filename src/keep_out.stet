// The sign on a closed room, and the refusal of a change that would leave someone in one.
import calls
import server/backend { User }
import ./access
import ./cards { OtherJob, Outlook }
import ./layout
import ./place { place_of }
import ./schedule { Schedule }
import ./state { State }
import ./valid
import ./waits

// Who is wetting a floor on the way in, or else when the last such floor will be dry.
pub type KeepOut = being_wetted(OtherJob) | drying(until: Moment)

// Returns none if the room is open.
pub fn of(outlook: Outlook, room_id: Str) -> KeepOut? {
  claim is_right(outlook.db, outlook.schedule, room_id, result)

  schedule = outlook.schedule
  wetting = schedule.jobs.keys().first_where(
    id => schedule.jobs[id].progress is :held(_)
      and schedule.would_close_room(schedule.jobs[id], room_id)
  )
  if wetting is some(id) { return :being_wetted(outlook.other_job(id)) }

  :drying(try schedule.floors_to(room_id).filter_map(id => schedule.drying_until(id)).max())
}

pub spec fn is_right(db: State, schedule: Schedule, room_id: Text, sign: KeepOut?) -> Bool {
  opaque

  is_being_wetted = any _, job in schedule.jobs {
    job.progress is :held(_) and schedule.would_close_room_spec(job, room_id)
  }

  match sign {
    none => not is_being_wetted and is_way_dry_by(schedule, room_id, schedule.now)
    some(:being_wetted(shown)) => any _, job in schedule.jobs {
      job.progress is :held(_)
        and schedule.would_close_room_spec(job, room_id)
        and waits.is_job(db, shown, job)
    }
    some(:drying(until)) => not is_being_wetted
      and schedule.now < until
      and is_way_dry_by(schedule, room_id, until)
      and any id: Text {
        layout.is_floor_on_way(schedule.rooms, id, room_id)
          and schedule.surfaces.get(id)?.dry_at == until
      }
  }
}

spec fn is_way_dry_by(schedule: Schedule, room_id: Text, time: Moment) -> Bool {
  every id: Text {
    if layout.is_floor_on_way(schedule.rooms, id, room_id)
        and schedule.surfaces.get(id)?.dry_at is some(dry_at) {
      dry_at <= time
    }
  }
}

// Call this once a layout or a drying time has been changed. Failing undoes the whole change.
pub fn refuse_shutting_in(db: State, user: User, now: Moment) {
  claim succeeds == valid.has_nobody_shut_in(db, now)

  schedule = db.schedule(now)
  ids = schedule.shut_in()
  if ids.is_empty() { return }

  proof valid.someone_is_shut_in(db, schedule, ids[0])
  viewer = access.viewer_for(db, user)
  sentences = ids.map(id => {
    job = schedule.jobs[id]
    name = access.name_of(db, viewer, job.holder_id() else panic("someone has this job"))
    "{name} is doing “{job.details.title}” in {place_of(db, job.details.cleans).room}."
  })

  fail calls.invalid("That would leave someone in a closed room. {sentences.join(" ")}")
}
