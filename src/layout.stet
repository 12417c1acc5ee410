// Which rooms are behind which.
import server/store
import ./state { Room }

pub type Rooms = store.Table<Text, Room>

// ## As NOTES.md says it

// A room is behind the one that it's reached through, and every room which that one is behind.
pub spec fn is_behind(rooms: Rooms, id: Text, outer_id: Text) -> Bool {
  opaque

  any doors: Count { is_behind_by(rooms, id, outer_id, doors.count) }
}

spec data Count { count: Int }

// There are just this many doors between them.
spec fn is_behind_by(rooms: Rooms, id: Text, outer_id: Text, doors: Int) -> Bool {
  decreases max(doors, 0)

  doors > 0
    and rooms.row(id)?.reached_through is some(next)
    and if doors == 1 { next == outer_id } else { is_behind_by(rooms, next, outer_id, doors - 1) }
}

// ## Working it out

// The ids of the rooms that this one is behind, with the nearest first. If it's in a loop, the last
// is its own.
pub fn way_out(rooms: Rooms, id: Str) -> List<Text> {
  claim every outer_id: Text { result.has(outer_id) == is_behind(rooms, id, outer_id) }

  var way = List<Text>(), here: Text = id
  loop {
    next = rooms.get(here)?.reached_through else break
    if way.has(next) { break }
    way.push(next)
    here = next
  }

  way
}

pub fn has_loop(rooms: Rooms) -> Bool {
  claim result == any id: Text { is_behind(rooms, id, id) }

  rooms.all().keys().any(id => way_out(rooms, id).has(id))
}
