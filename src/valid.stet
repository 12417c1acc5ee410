// What's true of all the saved rows. invariants.stet proves that each change keeps it so, and a
// start counts as a change from an empty home.
import ./layout
import ./order
import ./place { place_of }
import ./schedule { Schedule }
import ./state { State }

pub spec fn is_valid(db: State) -> Bool {
  has_every_place(db)
    and has_own_floors(db)
    and layout.has_every_door(db.rooms)
    and has_children_safe(db)
}

pub spec fn has_every_place(db: State) -> Bool {
  (every id: Text {
    if db.jobs.row(id) is some(job) {
      db.surfaces.has(job.details.cleans)
        and every it in job.details.dirties { db.surfaces.has(it) }
    }
  })
    and every id: Text {
      if db.surfaces.row(id) is some(surface) { db.rooms.has(surface.room_id) }
    }
}

pub spec fn has_own_floors(db: State) -> Bool {
  every id: Text {
    if db.rooms.row(id)?.floor_id is some(floor_id) { db.surfaces.row(floor_id)?.room_id == id }
  }
}

pub spec fn has_children_safe(db: State) -> Bool {
  every id: Text {
    if db.jobs.row(id) is some(job) and job.details.needs_adult and job.progress is :held(turn) {
      db.ages.row(turn.person_id) is some(:adult)
    }
  }
}

pub spec fn has_nobody_shut_in(db: State, now: Moment) -> Bool {
  every id: Text {
    if db.jobs.row(id)?.progress is some(:held(_)) { has_dry_way_to(db, id, now) }
  }
}

// No floor on the way to this job is drying, or being wetted by another.
pub spec fn has_dry_way_to(db: State, job_id: Text, now: Moment) -> Bool {
  every floor_id: Text {
    if db.jobs.row(job_id) is some(job)
        and db.surfaces.row(job.details.cleans) is some(surface)
        and layout.is_floor_on_way(db.rooms, floor_id, surface.room_id) {
      (db.surfaces.row(floor_id)?.dry_at else now) <= now
        and every other_id: Text { other_id == job_id or not is_wetting(db, other_id, floor_id) }
    }
  }
}

spec fn is_wetting(db: State, job_id: Text, surface_id: Text) -> Bool {
  db.jobs.row(job_id) is some(job)
    and job.progress is :held(_)
    and job.details.cleans == surface_id
    and job.details.drying_minutes > 0
}

pub proof fn someone_is_shut_in(db: State, schedule: Schedule, job_id: Text) {
  require identical(schedule.rooms, db.rooms) and schedule.is_shut_in_spec(job_id)
  require every id: Text {
    identical(schedule.jobs.get(id), db.jobs.row(id))
      and identical(schedule.surfaces.get(id), db.surfaces.row(id))
  }

  claim not has_nobody_shut_in(db, schedule.now)

  prove not has_dry_way_to(db, job_id, schedule.now)
}

// So it's true of a new home, and of one from before there were floors.
pub proof fn no_floors_shut_nobody_in(db: State, now: Moment) {
  require every id: Text { db.rooms.row(id)?.floor_id is none }
  claim has_nobody_shut_in(db, now)
}

pub proof fn waiting_shuts_nobody_in(db: State, now: Moment, later: Moment) {
  require has_nobody_shut_in(db, now) and now <= later
  claim has_nobody_shut_in(db, later)
}

pub proof fn empty_home_is_valid() {
  claim layout.has_every_door(State {}.rooms) and not layout.has_loop(State {}.rooms)
  claim has_every_place(State {}) and has_own_floors(State {}) and has_children_safe(State {})
}

pub spec fn has_only_old_dirt(before: State, after: State) -> Bool {
  every id: Text {
    if after.jobs.row(id) is some(job) {
      before.jobs.row(id) is some(was)
        and was.details.cleans == job.details.cleans
        and was.details.dirties == job.details.dirties
    }
  }
}

// This is why most changes needn't look for a loop.
pub proof fn old_dirt_makes_no_loop(before: State, after: State) {
  require has_only_old_dirt(before, after) and not order.has_loop(before.all_jobs())
  claim not order.has_loop(after.all_jobs())

  // Of the jobs that could never start, the one that used to come first waits for none of the rest.
  (was, now) = (before.all_jobs(), after.all_jobs())
  (old_steps, new_steps) = (order.steps(was), order.steps(now))
  prove every id, job in now {
    was.get(id) is some(it)
      and it.details.cleans == job.details.cleans
      and it.details.dirties == job.details.dirties
  }

  stuck = now.keys().filter(id => not new_steps.has(id))
  prove every id, _ in now { new_steps.has(id) or stuck.has(id) }
  if stuck.min_by(id => old_steps.get(id) else 0) is some(first) {
    prove every id in stuck { old_steps.has(id) and old_steps[first] <= old_steps[id] }
    prove every id in stuck { not was[id].spoils(was[first]) }
    prove every id in stuck { not now[id].spoils(now[first]) }
    prove every id, other in now { new_steps.has(id) or not other.spoils(now[first]) }
  }
}

// The screens panic if they can't find where a job is. With valid rows, they always can.
pub proof fn a_jobs_places_are_found(db: State, job_id: Text, surface_id: Text) {
  require has_every_place(db)
  require db.jobs.row(job_id) is some(job) and job.touches(surface_id)
  claim place_of(db, surface_id) returns _
}
