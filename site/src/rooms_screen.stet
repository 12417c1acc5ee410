// The rooms of the home.
import ../../src/rooms
import ./layout { Shell }

view RoomsScreen() at "/rooms" in Shell { <RoomList/> }

view RoomList() {
  live all_rooms = Server.rooms.list()

  <main class="flow">
    <header><h1>"Rooms"</h1><a class="button" href="/rooms/new">"Add a room"</a></header>
    <ul class="list">
      for room in @all_rooms else [] {
        <li><a href="/rooms/{room.id}/edit">{room.form.name}</a></li>
      }
    </ul>
  </main>
}
