// The rules that are true of all the saved rows. `State.invariants` calls each `check_` function
// after every change, and on the rows that a new release starts with. The numbers are NOTES.md's.
//
// Each test only looks at the rows that changed. The last lines of its `check_` function say what
// that proves of every row, in the terms of valid.stet.
import server/saved_state { Checks }
import ./layout
import ./order
import ./state { State }
import ./valid

// ## Rule 4: a job's places exist

pub fn check_places(before: State, after: State, edit checks: Checks) {
  do_places_exist = has_no_missing_places(before, after)
  kept_places = checks.keeps_rule("a job's surfaces, and their rooms, exist", do_places_exist)
  proved require kept_places

  proved require if checks.have_passed() and do_places_exist and valid.has_every_place(before) {
    valid.has_every_place(after)
  }
}

// A reference can be broken from either end, so each takes two tests.
fn has_no_missing_places(before: State, after: State) -> Bool {
  State { rooms, surfaces, jobs, .. } = after
  jobs.all_new_values(
    before.jobs,
    job => job.details,
    details => surfaces.has(details.cleans) and details.dirties.all(id => surfaces.has(id)),
  )
    and surfaces.all_changes(
      before.surfaces,
      (id, _, now) => now is not none or is_unused(after, id),
    )
    and surfaces.all_new_values(before.surfaces, surface => surface.room_id, id => rooms.has(id))
    and rooms.all_changes(
      before.rooms,
      (id, _, now) => now is not none or has_no_surfaces(after, id),
    )
}

fn is_unused(db: State, surface_id: Text) -> Bool {
  claim result == every id: Text {
    if db.jobs.row(id) is some(job) { not job.touches(surface_id) }
  }

  not db.jobs.all().values().any(job => job.touches(surface_id))
}

fn has_no_surfaces(db: State, room_id: Text) -> Bool {
  claim result == every id: Text { db.surfaces.row(id)?.room_id != room_id }

  db.surfaces_in(room_id).is_empty()
}

// ## Rule 5: the layout

pub fn check_floors(before: State, after: State, edit checks: Checks) {
  are_floors_own = has_no_stray_floor(before, after)
  kept_floors = checks.keeps_rule("a room's floor is one of its surfaces", are_floors_own)
  proved require kept_floors

  proved require if checks.have_passed() and are_floors_own and valid.has_own_floors(before) {
    valid.has_own_floors(after)
  }
}

fn has_no_stray_floor(before: State, after: State) -> Bool {
  after.rooms.all_changes(before.rooms, (id, _, now) => {
    floor_id = now?.floor_id else return true
    after.surfaces.get(floor_id)?.room_id == id
  })
    and after.surfaces.all_changes(before.surfaces, (id, was, now) => {
      room_id = was?.room_id else return true
      now?.room_id == room_id or after.rooms.get(room_id)?.floor_id != id
    })
}

pub fn check_doors(before: State, after: State, edit checks: Checks) {
  are_doors_as_before = has_no_new_doors(before, after)
  do_doors_lead_in = has_no_door_to_missing_room(before, after)
  kept_doors = checks.keeps_rule(
    "no room is behind itself, or behind one that doesn't exist",
    do_doors_lead_in and (are_doors_as_before or not layout.has_loop(after.rooms)),
  )
  proved require kept_doors

  proved require if checks.have_passed()
      and do_doors_lead_in
      and layout.has_every_door(before.rooms) {
    layout.has_every_door(after.rooms)
  }

  proved require if checks.have_passed() and are_doors_as_before {
    layout.has_only_old_doors(before.rooms, after.rooms)
  }
}

// Only a room that's reached in a new way can close a loop.
fn has_no_new_doors(before: State, after: State) -> Bool {
  after.rooms.all_new_values(before.rooms, room => room.reached_through, id => id is none)
}

fn has_no_door_to_missing_room(before: State, after: State) -> Bool {
  after.rooms.all_new_values(
    before.rooms,
    room => room.reached_through,
    door => if door is some(id) { after.rooms.has(id) } else { true },
  )
    and after.rooms.all_changes(
      before.rooms,
      (id, _, now) => now is not none or leads_nowhere(after, id),
    )
}

fn leads_nowhere(db: State, room_id: Text) -> Bool {
  claim result == every id: Text { db.rooms.row(id)?.reached_through != room_id }

  db.rooms.all().values().all(it => it.reached_through != room_id)
}

// ## Rule 6: no jobs wait on each other forever

pub fn check_loops(before: State, after: State, edit checks: Checks) {
  is_dirt_as_before = has_no_new_dirt(before, after)
  kept_order = checks.keeps_rule(
    "no jobs wait on each other forever",
    is_dirt_as_before or not order.has_loop(after.all_jobs()),
  )
  proved require kept_order

  proved require if checks.have_passed() and is_dirt_as_before {
    valid.has_only_old_dirt(before, after) or not order.has_loop(after.all_jobs())
  }
}

// Only a job that's new, or that cleans or dirties something new, can close a loop.
fn has_no_new_dirt(before: State, after: State) -> Bool {
  after.jobs.all_new_values(
    before.jobs,
    job => (job.details.cleans, job.details.dirties),
    _ => false,
  )
}

// ## Rule 8: a child never holds an adult's job

pub fn check_children(before: State, after: State, edit checks: Checks) {
  are_children_safe = keeps_children_safe(before, after)
  kept_children_safe = checks.keeps_rule("a child never holds an adult's job", are_children_safe)
  proved require kept_children_safe

  proved require if checks.have_passed() and are_children_safe and valid.has_children_safe(before) {
    valid.has_children_safe(after)
  }
}

// This can be broken by giving someone a job, or by making its holder a child.
fn keeps_children_safe(before: State, after: State) -> Bool {
  after.jobs.all_changes(before.jobs, (_, _, changed) => {
    job = changed else return true
    :held(turn) = job.progress else return true
    not job.details.needs_adult or after.ages.get(turn.person_id) is some(:adult)
  })
    and after.ages.all_changes(before.ages, (id, _, age) => {
      age is some(:adult) or after.job_held_by(id)?.1.details.needs_adult != true
    })
}
