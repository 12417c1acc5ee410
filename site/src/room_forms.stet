// The screens where a parent adds a room, and changes one.
import calls
import editing { Draft }
import icons { Icon }
import router
import widgets/dialog
import ../../share/room_kind { RoomKind }
import ../../src/rooms { ListedRoom, RoomForm, RoomToEdit }
import ./layout { Field, Shell }

view NewRoom() at "/rooms/new" in Shell {
  <title>"Add a room"</title>
  <main class="flow form-page">
    <h1>"Add a room"</h1>
    <form
      class="card"
      on.submit={
        id = await Server.rooms.add(form)
        router.replace("/rooms/{id}/edit")
      }
    >
      <Field label="Name" name="name" placeholder="Hana's room" required autofocus/>
      <label>"Kind of room" <select name="kind"><KindOptions/></select></label>
      <p class="muted">
        "It starts with the usual surfaces for its kind, which you can change next."
      </p>
      <footer>
        <button class="primary">"Add room"</button>
        <button type="button" on.click={router.return_to("/rooms")}>"Cancel"</button>
      </footer>
    </form>
  </main>
}

view EditRoom(id: Text) at "/rooms/{id}/edit" in Shell {
  live room = await Server.rooms.one(id)
  live home = await Server.rooms.list()
  var draft = Draft.of(@room.form)

  <title>"Edit a room"</title>
  <main class="flow form-page">
    <header><h1>{@room.form.name}</h1><RemoveRoomButton room={@room}/></header>
    <form
      class="card"
      edits={edit @draft}
      key={id}
      on.submit={
        await Server.rooms.update(id, form)
        router.return_to("/rooms/{id}")
      }
    >
      <Field label="Name" value={edit @draft.name} required/>
      <label>"Kind of room" <select value={edit @draft.kind}><KindOptions/></select></label>
      <SurfaceFields room={edit @draft}/>
      <FloorField room={edit @draft}/>
      <DoorField room={edit @draft} others={@home.filter(it => it.id != id)}/>
      <footer>
        <button class="primary">"Save"</button>
        <button type="button" on.click={router.return_to("/rooms/{id}")}>"Cancel"</button>
      </footer>
    </form>
  </main>
}

view KindOptions() {
  for kind in RoomKind.all { <option value={kind.name}>{kind.label}</option> }
}

view SurfaceFields(edit room: Draft<RoomForm>) {
  fn remove(at: Int) {
    removed = @room.surfaces.remove(at)
    if @room.floor_id.text() == removed.id.text() { @room.floor_id.set(none) }
  }

  <fieldset>
    <legend>"Surfaces that get cleaned or dirtied"</legend>
    for i, surface in @room.surfaces {
      <div class="surface-field">
        <div>
          <input aria-label="Surface {i + 1}" value={edit @room.surfaces[i].name} required/>
        </div>
        <button
          type="button"
          class="ghost icon"
          aria-label="Remove {surface.name.text()}"
          on.click={remove(i)}
        >
          <Icon name={icons.x}/>
        </button>
      </div>
    }
    <div>
      <button type="button" on.click={@room.surfaces.add().id.set("new-{Random.below(1 << 50)}")}>
        <Icon name={icons.plus}/>"Add a surface"
      </button>
    </div>
  </fieldset>
}

view FloorField(edit room: Draft<RoomForm>) {
  <div class="field">
    <label for="floor">"Its floor"</label>
    <select id="floor" value={edit @room.floor_id}>
      <option value="">"None"</option>
      for surface in @room.surfaces {
        <option value={surface.id.text()}>{surface.name.text()}</option>
      }
    </select>
    <small class="muted">"While this is wet, everyone keeps out of the room."</small>
  </div>
}

view DoorField(edit room: Draft<RoomForm>, others: [ListedRoom]) {
  <div class="field">
    <label for="door">"Reached through"</label>
    <select id="door" value={edit @room.reached_through}>
      <option value="">"None"</option>
      for other in others { <option value={other.id}>{other.form.name}</option> }
    </select>
    <small class="muted">"Whenever that room is closed, so is this one."</small>
  </div>
}

view RemoveRoomButton(room: RoomToEdit) {
  live decision = calls.deciding_on(room)

  <button
    class="ghost"
    on.click={
      detail = if room.jobs.is_empty() {
        ""
      } else {
        "Its {room.jobs.size.with_noun("job", "jobs")} will be removed too."
      }
      if await dialog.confirm(
        "Remove {room.form.name}?",
        detail,
        accept: "Remove",
        is_destructive: true,
      ) {
        await Server.rooms.remove(@decision.seen)
        router.replace("/rooms")
      }
    }
  >
    <Icon name={icons.trash_2}/>"Remove room"
  </button>
}
