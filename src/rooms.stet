// The rooms of the home.
import calls
import server/backend { Staff, Tx, User }
import ../share/room_kind { RoomKind }
import ../share/words { Label, is_same_name }
import ./state { Room, State }

pub data ListedRoom { key id: Text, name: Text, kind: RoomKind }

export query list(_user: User, db: State) -> List<ListedRoom> {
  db.rooms.all().to_list().map(((id, room)) => ListedRoom { id, name: room.name, kind: room.kind })
}

export mutation add(_: Staff, edit db: State, edit tx: Tx, name: Label, kind: RoomKind) {
  if db.rooms.all().values().any(room => is_same_name(room.name, name)) {
    fail calls.invalid("There's already a room with that name.", field: "name")
  }

  db.rooms.insert(tx.new_id(), Room { name, kind })
}
