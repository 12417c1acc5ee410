// What a card has to say about why its job can't be started, and what it closes. Only claims use
// this.
import ./cards { JobCard, OtherJob, Wait, WetSurface }
import ./job { Job }
import ./place { Place }
import ./schedule { Schedule }
import ./state { State }

// The card lists all that its job waits for, and nothing else. If it says "waiting" or "to redo",
// that's at least one thing.
pub spec fn are_explained(db: State, schedule: Schedule, card: JobCard) -> Bool {
  opaque

  schedule.jobs.get(card.id) is some(job)
    and are_all_shown(db, schedule, job, card.waits)
    and (every wait in card.waits { is_real(db, schedule, job, wait) })
    and match card.status {
      :ready => schedule.is_ready(job) and card.waits.is_empty()
      :waiting => job.progress is :open and not card.waits.is_empty()
      :held(_) => job.progress is :held(_)
      :done(_) => schedule.is_finished(job) and card.waits.is_empty()
      :to_redo(_) =>
        job.progress is :done(_) and not schedule.is_finished(job) and not card.waits.is_empty()
    }
}

// Once a job has been started, only new dirt matters to it.
pub spec fn are_all_shown(db: State, schedule: Schedule, job: Job, waits: [Wait]) -> Bool {
  shows_all_dirt(db, schedule, job, waits)
    and (job.progress is not :open
      or (shows_all_wet(db, schedule, job, waits) and shows_all_workers(db, schedule, job, waits)))
}

pub spec fn shows_all_dirt(db: State, schedule: Schedule, job: Job, waits: [Wait]) -> Bool {
  every _, other in schedule.jobs {
    if schedule.would_dirty(other, job.details.cleans) {
      any wait in waits { wait is :dirt(shown) and is_job(db, shown, other) }
    }
  }
}

pub spec fn shows_all_wet(db: State, schedule: Schedule, job: Job, waits: [Wait]) -> Bool {
  every surface_id: Text {
    if schedule.has_to_be_dry(job, surface_id) and schedule.is_wet(surface_id) {
      any wait in waits { wait is :wet(shown, _) and is_surface(db, shown, surface_id) }
    }
  }
}

pub spec fn shows_all_workers(db: State, schedule: Schedule, job: Job, waits: [Wait]) -> Bool {
  every _, other in schedule.jobs {
    if schedule.is_in_the_way_spec(other, job) {
      any wait in waits { wait is :worker(shown, _) and is_job(db, shown, other) }
    }
  }
}

pub spec fn is_real(db: State, schedule: Schedule, job: Job, wait: Wait) -> Bool {
  match wait {
    :dirt(shown) => any _, other in schedule.jobs {
      schedule.would_dirty(other, job.details.cleans) and is_job(db, shown, other)
    }
    :wet(shown, closes_room) => schedule.has_to_be_dry(job, shown.drying.surface_id)
      and closes_room == schedule.is_floor_under_spec(job, shown.drying.surface_id)
      and schedule.is_wet(shown.drying.surface_id)
      and is_surface(db, shown, shown.drying.surface_id)
    :worker(shown, clash) => any _, other in schedule.jobs {
      schedule.is_in_the_way_spec(other, job)
        and is_job(db, shown, other)
        and (clash is :same_surface)
          == not (schedule.wets_way_to_spec(other, job) or schedule.wets_way_to_spec(job, other))
        and (clash is :closes_room) == schedule.wets_way_to_spec(other, job)
    }
  }
}

// These name every room that the job would close, and no other.
pub spec fn are_closed_by(schedule: Schedule, job: Job, names: [Text]) -> Bool {
  (every id: Text {
    if schedule.rooms.row(id) is some(room) and schedule.would_close_room_spec(job, id) {
      names.has(room.name)
    }
  })
    and every name in names {
      any id: Text {
        schedule.rooms.row(id)?.name == name and schedule.would_close_room_spec(job, id)
      }
    }
}

pub spec fn is_job(db: State, shown: OtherJob, job: Job) -> Bool {
  shown.title == job.details.title and is_place(db, shown.place, job.details.cleans)
}

pub spec fn is_surface(db: State, shown: WetSurface, surface_id: Text) -> Bool {
  shown.drying.surface_id == surface_id
    and db.surfaces.row(surface_id)?.dry_at == shown.drying.until
    and is_place(db, shown.place, surface_id)
}

pub spec fn is_place(db: State, place: Place, surface_id: Text) -> Bool {
  db.surfaces.row(surface_id) is some(surface)
    and place.surface == surface.name
    and place.room_id == surface.room_id
    and db.rooms.row(surface.room_id)?.name == place.room
}
