import test_tabs { css }
import server/scenarios
import ./kit { empty_home, Home, lounge }
import ./main { play }

test "a parent adds a room, and changes its surfaces" with scenarios, test_tabs {
  play(() => {
    home = empty_home()
    tab = home.yuki.open_tab("/rooms")
    tab.click("Add a room")
    tab.type("Name", "Kitchen")
    tab.type("Kind of room", "kitchen")
    tab.click("Add room")
    tab.type("Surface 2", "Hob")
    tab.click("Remove Sink")
    tab.click("Add a surface")
    tab.type("Surface 4", "floor")
    tab.click("Save")
    expect tab.is_visible("“floor” is listed twice.")

    tab.type("Surface 4", "Fridge")
    tab.click("Save")
    expect home.surface_names("Kitchen") == ["Range hood", "Hob", "Floor", "Fridge"]
  })
}

test "a parent removes a room, and its jobs go too" with scenarios, test_tabs {
  play(() => {
    home = lounge()
    home.list_job("Dust", "Lounge", "Ceiling", ["Floor"])
    home.do_job(home.yuki, "Dust")
    home.list_job("Mop", "Lounge", "Floor")
    tab = home.yuki.open_tab("/rooms/{home.room_id("Lounge")}/edit")
    tab.click("Remove room")
    expect tab.is_visible("Its 2 jobs will be removed too.")
    tab.click(css("dialog button", text: "Remove"))
    expect tab.address() == "/rooms" and home.yuki.send(Server.rooms.list()).is_empty()
    expect home.cards().is_empty()
  })
}

test "a room stays if someone is working in it, or another room's job dirties it" with scenarios {
  play(() => {
    home = lounge()
    home.add_room("Porch", :outside)
    home.list_job("Dust", "Lounge", "Ceiling")
    home.list_job("Hose", "Porch", "Railing", ["Lounge · Windows"])
    home.start(home.yuki, "Hose")
    expect home.remove_room("Lounge") fails e
      and e.message.contains("Windows is part of the job “Hose”")
    expect home.remove_room("Porch") fails e and e.message.contains("still doing “Hose”")
    expect home.cards().size == 2
  })
}

test "two rooms can't share a name, and a home has up to 40" with scenarios {
  play(() => {
    home = empty_home()
    for number in 1..40 { home.add_room("Room {number}", :other) }
    expect home.add_room("room 7", :bath) fails e
      and e.message == "There's already a room with that name."
    home.add_room("Room 40", :other)
    expect home.add_room("Attic", :other) fails e and e.message == "A home can have up to 40 rooms."
  })
}

test "a room has up to 30 surfaces, even when a discovery would add one" with scenarios {
  play(() => {
    home = lounge()
    for number in 5..=30 { home.list_job("Wipe", "Lounge", "Shelf {number}") }
    expect home.discover(home.yuki, "Mold", "Lounge", "Nook") fails e
      and e.message == "A room can have up to 30 surfaces."
    _ = home.discover(home.yuki, "Mold", "Lounge", "Shelf 30")
    expect home.surface_names("Lounge").size == 30
  })
}

test "a form that's out of date doesn't undo another parent's edit" with scenarios {
  play(() => {
    home = empty_home()
    id = home.yuki.send(Server.rooms.add("Toilet", :toilet))
    seen = home.yuki.send(Server.rooms.one(id))
    _ = home.yuki.send(home.editing_room("Toilet", form => { form.name = "WC" }))

    emptied = Edit.of(seen.form, RoomForm { ..seen.form, surfaces: [] })
    expect home.yuki.send(Server.rooms.update(id, emptied)) fails e
      and e.code == "changed_elsewhere"
    expect home.yuki.send(Server.rooms.remove(Seen.of(seen))) fails e
      and e.code == "changed_elsewhere"
    expect home.surface_names("WC") == ["Walls", "Bowl", "Floor"]
  })
}

fn floor_name(home: Home, room: Str) -> Text? {
  form = home.room_form(room)
  form.surfaces.first_where(it => form.floor_id == it.id).map(it => Text(it.name))
}

test "a new room's floor is the Floor, Tatami or Ground that it starts with" with scenarios {
  play(() => {
    home = empty_home()
    for kind in RoomKind.all {
      expected = match kind {
        :tatami => "Tatami"
        :outside => "Ground"
        else => "Floor"
      }

      home.add_room(kind.label, kind)
      expect floor_name(home, kind.label) == expected
    }
  })
}

test "a floor can be renamed, removed, added and unchosen, and Plan names a room that has none"
    with scenarios, test_tabs {
  play(() => {
    home = lounge()
    room_id = home.room_id("Lounge")
    tab = home.yuki.open_tab("/rooms/{room_id}/edit")
    tab.type("Surface 4", "床")
    tab.click("Save")
    expect floor_name(home, "Lounge") == "床"
    tab.click("Plan")
    expect tab.count(css(".no-floor")) == 0

    tab.visit("/rooms/{room_id}/edit")
    tab.click("Remove 床")
    tab.click("Save")
    tab.click("Plan")
    expect tab.texts(css(".no-floor"))[0].starts_with("Lounge has no floor.")

    tab.visit("/rooms/{room_id}/edit")
    tab.click("Add a surface")
    tab.type("Surface 4", "Rug")
    tab.type("Its floor", "Rug")
    tab.click("Save")
    expect floor_name(home, "Lounge") == "Rug"

    tab.click("Edit room")
    tab.type("Its floor", "None")
    tab.click("Save")
    expect floor_name(home, "Lounge") is none and home.surface_names("Lounge").has("Rug")
  })
}

test "another room's surface isn't a floor, and nor is one that the same edit removes"
    with scenarios {
  play(() => {
    home = lounge()
    home.add_room("Porch", :outside)
    form = home.room_form("Lounge")
    stray = Edit.of(form, RoomForm { ..form, floor_id: home.surface_id("Porch", "Ground") })
    expect home.yuki.send(Server.rooms.update(home.room_id("Lounge"), stray)) fails e
      and e.message == "Choose one of this room's surfaces."

    removed = Edit.of(form, RoomForm { ..form, surfaces: form.surfaces[..3] })
    expect home.yuki.send(Server.rooms.update(home.room_id("Lounge"), removed)).floor_id is none
  })
}
