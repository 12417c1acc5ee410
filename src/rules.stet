// The tests behind `State.rules`, each of which compares the State before a change and after it.
// They share no code with the mutations, so that one slip can't get into both.
import ./state { State }

pub fn leaves_household_alone(before: State, after: State) -> Bool {
  after.names.all_changes(before.names, (_, _, _) => false)
    and after.ages.all_changes(before.ages, (_, _, _) => false)
    and after.rooms.all_changes(before.rooms, (_, _, _) => false)
    and after.surfaces.all_changes(before.surfaces, (_, _, _) => false)
}
