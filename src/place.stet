// Where a job is, or what it dirties, with names in place of ids.
import ../share/room_kind { RoomKind }
import ../share/words { Label }
import ./state { State }

pub data Place { room_id: Text, room: Text, room_kind: RoomKind, surface: Label }

pub fn place_of(db: State, surface_id: Str) -> Place {
  surface = db.surfaces.get(surface_id) else panic("a job's surfaces exist")
  room = db.rooms.get(surface.room_id) else panic("a surface's room exists")
  Place { room_id: surface.room_id, room: room.name, room_kind: room.kind, surface: surface.name }
}
