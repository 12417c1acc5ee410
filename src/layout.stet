// Which rooms are behind which.
import server/store
import ./state { Room }

pub type Rooms = store.Table<Text, Room>

// ## As NOTES.md says it

// A room is behind the one that it's reached through, and every room which that one is behind.
pub spec fn is_behind(rooms: Rooms, id: Text, outer_id: Text) -> Bool {
  opaque

  claim if result { rooms.has(id) }

  any doors: Count { is_behind_by(rooms, id, outer_id, doors.count) }
}

// It's this room's floor, or that of one which this room is behind. If it's wet, the room is
// closed.
pub spec fn is_floor_on_way(rooms: Rooms, floor_id: Text, id: Text) -> Bool {
  opaque

  claim if result { rooms.has(id) }

  any outer_id: Text {
    rooms.row(outer_id)?.floor_id == floor_id and (outer_id == id or is_behind(rooms, id, outer_id))
  }
}

spec data Count { count: Int }

// There are just this many doors between them.
spec fn is_behind_by(rooms: Rooms, id: Text, outer_id: Text, doors: Int) -> Bool {
  decreases max(doors, 0)

  doors > 0
    and rooms.row(id)?.reached_through is some(next)
    and if doors == 1 { next == outer_id } else { is_behind_by(rooms, next, outer_id, doors - 1) }
}

// ## Working it out

// The ids of the rooms that this one is behind, with the nearest first. If it's in a loop, the last
// is its own.
pub fn way_out(rooms: Rooms, id: Str) -> List<Text> {
  claim every outer_id: Text { result.has(outer_id) == is_behind(rooms, id, outer_id) }

  var way = List<Text>(), here: Text = id
  loop {
    invariant here == id or way.has(here)
    invariant every it in way { is_behind(rooms, id, it) }
    invariant here == id or leads_into(rooms, id, way)
    invariant every it in way { it == here or leads_into(rooms, it, way) }

    next = rooms.get(here)?.reached_through else break
    if way.has(next) { break }
    proof one_door_further(rooms, id, here, next)
    way.push(next)
    here = next
  }

  proof nothing_is_further(rooms, id, way)
  way
}

// Gives each room, by id, the floors that are crossed to work in it, with its own first.
pub fn floors_on_ways(rooms: Rooms) -> Map<Text, List<Text>> {
  claim every id: Text {
    every floor_id: Text {
      (result.get(id) is some(floors) and floors.has(floor_id))
        == is_floor_on_way(rooms, floor_id, id)
    }
  }

  var found = Map<Text, List<Text>>()
  ids = rooms.all().keys()
  for done, id in ids {
    invariant every it: Text { found.has(it) == ids[..done].has(it) }
    invariant every it, on_way in found {
      every floor_id: Text { on_way.has(floor_id) == is_floor_on_way(rooms, floor_id, it) }
    }

    found[id] = floors_on_way(rooms, id)
  }

  found
}

fn floors_on_way(rooms: Rooms, id: Text) -> List<Text> {
  claim every floor_id: Text { result.has(floor_id) == is_floor_on_way(rooms, floor_id, id) }

  ([id] + way_out(rooms, id)).filter_map(it => rooms.get(it)?.floor_id)
}

pub fn has_loop(rooms: Rooms) -> Bool {
  claim result == any id: Text { is_behind(rooms, id, id) }

  rooms.all().keys().any(id => way_out(rooms, id).has(id))
}

// ## What invariants.stet rests on

pub spec fn has_every_door(rooms: Rooms) -> Bool {
  every id: Text {
    if rooms.row(id)?.reached_through is some(outer_id) { rooms.has(outer_id) }
  }
}

pub proof fn outer_rooms_exist(rooms: Rooms, id: Text, outer_id: Text) {
  require has_every_door(rooms) and is_behind(rooms, id, outer_id)
  claim rooms.has(outer_id)

  prove every doors: Count {
    if is_behind_by(rooms, id, outer_id, doors.count) { rooms.has(outer_id) }
  } by {
    ends_in_a_room(rooms, id, outer_id, doors.count)
  }
}

pub spec fn has_only_old_doors(before: Rooms, after: Rooms) -> Bool {
  every id: Text {
    if after.row(id)?.reached_through is some(outer_id) {
      before.row(id)?.reached_through == outer_id
    }
  }
}

// This is why most changes needn't look for a loop.
pub proof fn old_doors_lead_nowhere_new(before: Rooms, after: Rooms, id: Text, outer_id: Text) {
  require has_only_old_doors(before, after) and is_behind(after, id, outer_id)
  claim is_behind(before, id, outer_id)

  prove every doors: Count {
    if is_behind_by(after, id, outer_id, doors.count) {
      is_behind_by(before, id, outer_id, doors.count)
    }
  } by {
    has_same_way(before, after, id, outer_id, doors.count)
  }
}

// This is why adding or removing a room shuts nobody in.
pub proof fn old_doors_cross_no_more_floors(before: Rooms, after: Rooms) {
  require has_only_old_doors(before, after)
  claim every id: Text {
    every floor_id: Text {
      if is_floor_on_way(after, floor_id, id) {
        is_floor_on_way(before, floor_id, id) or any new_id: Text {
          after.row(new_id)?.floor_id == floor_id and before.row(new_id)?.floor_id != floor_id
        }
      }
    }
  }

  prove every id: Text {
    every outer_id: Text {
      if is_behind(after, id, outer_id) { is_behind(before, id, outer_id) }
    }
  } by {
    old_doors_lead_nowhere_new(before, after, id, outer_id)
  }
}

// ## Following the doors one at a time

spec fn leads_into(rooms: Rooms, id: Text, way: [Text]) -> Bool {
  if rooms.row(id)?.reached_through is some(next) { way.has(next) }
}

proof fn one_door_further(rooms: Rooms, id: Text, here: Text, next: Text) {
  require (here == id or is_behind(rooms, id, here)) and rooms.row(here)?.reached_through == next
  claim is_behind(rooms, id, next)

  if here == id {
    counts_as_behind(rooms, id, next, Count { count: 1 })
  } else {
    prove every doors: Count {
      if is_behind_by(rooms, id, here, doors.count) { is_behind(rooms, id, next) }
    } by {
      adds_a_door(rooms, id, here, next, doors.count)
      counts_as_behind(rooms, id, next, Count { count: doors.count + 1 })
    }
  }
}

proof fn counts_as_behind(rooms: Rooms, id: Text, outer_id: Text, doors: Count) {
  require is_behind_by(rooms, id, outer_id, doors.count)
  claim is_behind(rooms, id, outer_id)
}

proof fn adds_a_door(rooms: Rooms, id: Text, here: Text, next: Text, doors: Int) {
  require is_behind_by(rooms, id, here, doors) and rooms.row(here)?.reached_through == next
  claim is_behind_by(rooms, id, next, doors + 1)
  decreases doors

  if doors > 1 and rooms.row(id)?.reached_through is some(it) {
    adds_a_door(rooms, it, here, next, doors - 1)
  }
}

proof fn nothing_is_further(rooms: Rooms, id: Text, way: [Text]) {
  require leads_into(rooms, id, way) and every it in way { leads_into(rooms, it, way) }
  claim every outer_id: Text {
    if is_behind(rooms, id, outer_id) { way.has(outer_id) }
  }

  prove every outer_id: Text {
    every doors: Count {
      if is_behind_by(rooms, id, outer_id, doors.count) { way.has(outer_id) }
    }
  } by {
    stays_on_way(rooms, id, outer_id, way, doors.count)
  }
}

proof fn stays_on_way(rooms: Rooms, id: Text, outer_id: Text, way: [Text], doors: Int) {
  require leads_into(rooms, id, way) and every it in way { leads_into(rooms, it, way) }
  require is_behind_by(rooms, id, outer_id, doors)
  claim way.has(outer_id)
  decreases doors

  if doors > 1 and rooms.row(id)?.reached_through is some(it) {
    stays_on_way(rooms, it, outer_id, way, doors - 1)
  }
}

proof fn ends_in_a_room(rooms: Rooms, id: Text, outer_id: Text, doors: Int) {
  require has_every_door(rooms) and is_behind_by(rooms, id, outer_id, doors)
  claim rooms.has(outer_id)
  decreases doors

  if doors > 1 and rooms.row(id)?.reached_through is some(it) {
    ends_in_a_room(rooms, it, outer_id, doors - 1)
  }
}

proof fn has_same_way(before: Rooms, after: Rooms, id: Text, outer_id: Text, doors: Int) {
  require has_only_old_doors(before, after) and is_behind_by(after, id, outer_id, doors)
  claim is_behind_by(before, id, outer_id, doors)
  decreases doors

  if doors > 1 and after.row(id)?.reached_through is some(it) {
    has_same_way(before, after, it, outer_id, doors - 1)
  }
}
