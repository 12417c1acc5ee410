// Adding a surface to a room, removing one, and finding one by its name.
import calls
import unicode
import server/backend { Tx }
import ../share/words { Label, place_key }
import ./access
import ./place { place_of }
import ./state { State, Surface }

// This is far more than a room has. It keeps every screen quick.
const max_surfaces_in_room = 30

pub fn add_surface(edit db: State, edit tx: Tx, room_id: Str, name: Label) -> Text {
  if db.surfaces.count_by(it => it.room, room_id) >= max_surfaces_in_room {
    fail calls.invalid("A room can have up to {max_surfaces_in_room} surfaces.")
  }

  id = tx.new_id()
  db.surfaces.insert(id, Surface { room_id, name })
  id
}

pub fn remove_surface(edit db: State, id: Str) {
  if db.jobs.all().values().first_where(job => job.touches(id)) is some(job) {
    surface = place_of(db, id).surface
    fail calls.invalid(
      "{surface} is part of the job “{job.details.title}”. Change or remove that first."
    )
  }

  db.surfaces.remove(id)
}

// Returns the id of the room's surface that has this name, and adds one if there's none.
pub fn find_or_add_surface(edit db: State, edit tx: Tx, room_id: Str, name: Label) -> Text {
  claim if succeeds { is_named(old db, db, result, room_id, name) }

  _ = access.room(db, room_id)
  (surfaces, key) = (db.surfaces_in(room_id), place_key(name))
  ids = surfaces.keys().filter(id => place_key(surfaces[id].name) == key)

  // If the room has this name in two spellings, it means the one that was typed.
  found = ids.first_where(id => surfaces[id].name == name)
    else ids.first_where(id => unicode.name_key(surfaces[id].name) == unicode.name_key(name))
    else ids.first()
  found else add_surface(edit db, edit tx, room_id, name)
}

// This is the room's surface of that name. It's only new if there was none, since a job on a second
// "Floor" wouldn't wait for the dirt on the first. One that's spelled just so comes before any
// other.
pub spec fn is_named(before: State, after: State, id: Text, room_id: Text, name: Text) -> Bool {
  has_name(after, id, room_id, name)
    and (has_name(before, id, room_id, name)
      or every other: Text { not has_name(before, other, room_id, name) })
    and every other: Text {
      if before.surfaces.row(other) is some(it) and it.room_id == room_id and it.name == name {
        after.surfaces.row(id)?.name == name
      }
    }
}

spec fn has_name(db: State, id: Text, room_id: Text, name: Text) -> Bool {
  db.surfaces.row(id) is some(surface)
    and surface.room_id == room_id
    and place_key(surface.name) == place_key(name)
}
