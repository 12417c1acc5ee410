// The rooms of the home, and a form to add one.
import ../../share/room_kind { RoomKind }
import ../../src/rooms
import ./layout { Field, Shell }

view RoomsScreen() at "/" in Shell {
  live all_rooms = await Server.rooms.list()

  <main class="flow">
    <header>
      <h1>"Rooms"</h1>
    </header>
    <ul class="list">
      for room in @all_rooms { <li>{room.name}</li> }
    </ul>
    <form
      on.submit={
        await Server.rooms.add(form)
        form.reset()
      }
    >
      <Field label="Name" name="name" required/>
      <label>
        "Kind of room"
        <select name="kind">
          for kind in RoomKind.all { <option value={kind.name}>{kind.label}</option> }
        </select>
      </label>
      <button class="primary">"Add room"</button>
    </form>
  </main>
}
