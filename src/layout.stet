// Which rooms are behind which.
import server/store
import ./state { Room }

pub type Rooms = store.Table<Text, Room>

// ## As NOTES.md says it

// A room is behind the one that it's reached through, and every room which that one is behind.
pub spec fn is_behind(rooms: Rooms, id: Text, outer_id: Text) -> Bool {
  opaque

  any doors: Count { is_behind_by(rooms, id, outer_id, doors.count) }
}

// It's this room's floor, or that of one which this room is behind. If it's wet, the room is
// closed.
pub spec fn is_floor_on_way(rooms: Rooms, floor_id: Text, id: Text) -> Bool {
  opaque

  any outer_id: Text {
    rooms.row(outer_id)?.floor_id == floor_id and (outer_id == id or is_behind(rooms, id, outer_id))
  }
}

spec data Count { count: Int }

// There are just this many doors between them.
spec fn is_behind_by(rooms: Rooms, id: Text, outer_id: Text, doors: Int) -> Bool {
  decreases max(doors, 0)

  doors > 0
    and rooms.row(id)?.reached_through is some(next)
    and if doors == 1 { next == outer_id } else { is_behind_by(rooms, next, outer_id, doors - 1) }
}

// ## Working it out

// The ids of the rooms that this one is behind, with the nearest first. If it's in a loop, the last
// is its own.
pub fn way_out(rooms: Rooms, id: Str) -> List<Text> {
  claim every outer_id: Text { result.has(outer_id) == is_behind(rooms, id, outer_id) }

  var way = List<Text>(), here: Text = id
  loop {
    next = rooms.get(here)?.reached_through else break
    if way.has(next) { break }
    way.push(next)
    here = next
  }

  way
}

// Gives each room, by id, the floors that are crossed to work in it, with its own first.
pub fn floors_on_ways(rooms: Rooms) -> Map<Text, List<Text>> {
  claim every id: Text {
    every floor_id: Text {
      (result.get(id) is some(floors) and floors.has(floor_id))
        == is_floor_on_way(rooms, floor_id, id)
    }
  }

  Map.of(rooms.all().keys(), id => (id, floors_on_way(rooms, id)))
}

fn floors_on_way(rooms: Rooms, id: Text) -> List<Text> {
  claim every floor_id: Text { result.has(floor_id) == is_floor_on_way(rooms, floor_id, id) }

  ([id] + way_out(rooms, id)).filter_map(it => rooms.get(it)?.floor_id)
}

pub fn has_loop(rooms: Rooms) -> Bool {
  claim result == any id: Text { is_behind(rooms, id, id) }

  rooms.all().keys().any(id => way_out(rooms, id).has(id))
}
