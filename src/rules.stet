// The tests behind `State.rules`, each of which compares the State before a change and after it.
// They share no code with the mutations, so that one slip can't get into both.
import ./state { State }

pub fn leaves_household_alone(before: State, after: State) -> Bool {
  after.names.all_changes(before.names, (_, _, _) => false)
    and after.ages.all_changes(before.ages, (_, _, _) => false)
    and after.rooms.all_changes(before.rooms, (_, _, _) => false)
    and after.surfaces.all_changes(before.surfaces, (_, _, _) => false)
}

pub fn leaves_plan_alone(before: State, after: State) -> Bool {
  after.jobs.all_changes(before.jobs, (_, was, now) => was?.details == now?.details)
}

// Only a job that's new, or that cleans or dirties something new, can close a loop.
pub fn has_no_new_dirt(before: State, after: State) -> Bool {
  after.jobs.all_new_values(
    before.jobs,
    job => (job.details.cleans, job.details.dirties),
    _ => false,
  )
}

// A reference can be broken from either end, so each takes two tests.
pub fn has_no_loose_ends(before: State, after: State) -> Bool {
  State { rooms, surfaces, jobs, .. } = after
  jobs.all_new_values(
    before.jobs,
    job => job.details,
    details => surfaces.has(details.cleans) and details.dirties.all(id => surfaces.has(id)),
  )
    and surfaces.all_changes(
      before.surfaces,
      (id, _, now) => now is not none or not jobs.all().values().any(job => job.touches(id)),
    )
    and surfaces.all_new_values(before.surfaces, surface => surface.room_id, id => rooms.has(id))
    and rooms.all_changes(
      before.rooms,
      (id, _, now) => now is not none or after.surfaces_in(id).is_empty(),
    )
}
