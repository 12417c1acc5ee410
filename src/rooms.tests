import test_tabs { css }
import server/scenarios { TestClient }
import ./account { signed_in }
import ./helpers { Home, new_home }
import ./main { play }
import ./plan
import ./discoveries

fn surface_names(parent: TestClient, room_id: Str) -> List<Text> {
  parent.send(Server.rooms.one(room_id)).form.surfaces.map(surface => Text(surface.name))
}

test "a parent adds a room, and changes its surfaces" with scenarios, test_tabs {
  play(() => {
    yuki = signed_in("Yuki")
    tab = yuki.open_tab("/rooms")
    tab.click("Add a room")
    tab.type("Name", "Kitchen")
    tab.type("Kind of room", "kitchen")
    tab.click("Add room")
    tab.type("Surface 2", "Hob")
    tab.click("Remove Sink")
    tab.click("Add a surface")
    tab.type("Surface 4", "floor")
    tab.click("Save")
    expect tab.is_visible("“floor” is listed twice.")

    tab.type("Surface 4", "Fridge")
    tab.click("Save")
    id = yuki.send(Server.rooms.list())[0].id
    expect surface_names(yuki, id) == ["Range hood", "Hob", "Floor", "Fridge"]
  })
}

test "a parent removes a room, and its jobs go too" with scenarios, test_tabs {
  play(() => {
    home = new_home()
    home.do_job(home.yuki, home.list_job("Dust", "Ceiling", ["Floor"]))
    _ = home.list_job("Mop", "Floor")
    tab = home.yuki.open_tab("/rooms/{home.room_id}/edit")
    tab.click("Remove room")
    expect tab.is_visible("Its 2 jobs will be removed too.")
    tab.click(css("dialog button", text: "Remove"))
    expect tab.address() == "/rooms" and home.yuki.send(Server.rooms.list()).is_empty()
    expect home.yuki.send(Server.plan.overview()).jobs.is_empty()
  })
}

test "a room stays if someone is working in it, or another room's job dirties it" with scenarios {
  play(() => {
    home = new_home()
    porch = Home { ..home, room_id: home.yuki.send(Server.rooms.add("Porch", :outside)) }
    _ = home.list_job("Dust", "Ceiling")
    home.start(home.yuki, porch.list_job("Hose", "Railing", ["Windows"]))
    for (id, reason) in [
      (home.room_id, "Windows is part of the job “Hose”"),
      (porch.room_id, "still doing “Hose”"),
    ] {
      seen = Seen.of(home.yuki.send(Server.rooms.one(id)))
      expect home.yuki.send(Server.rooms.remove(seen)) fails e and e.message.contains(reason)
    }

    expect home.yuki.send(Server.plan.overview()).jobs.size == 2
  })
}

test "two rooms can't share a name, and a home has up to 40" with scenarios {
  play(() => {
    yuki = signed_in("Yuki")
    for number in 1..40 { _ = yuki.send(Server.rooms.add("Room {number}", :other)) }
    expect yuki.send(Server.rooms.add("room 7", :bath)) fails e
      and e.message == "There's already a room with that name."
    _ = yuki.send(Server.rooms.add("Room 40", :other))
    expect yuki.send(Server.rooms.add("Attic", :other)) fails e
      and e.message == "A home can have up to 40 rooms."
  })
}

test "a room has up to 30 surfaces, even when a discovery would add one" with scenarios {
  play(() => {
    home = new_home()
    for number in 5..=30 { _ = home.list_job("Wipe", "Shelf {number}") }
    expect home.yuki.send(Server.discoveries.add(home.form("Mold", "Nook"))) fails e
      and e.message == "A room can have up to 30 surfaces."
    _ = home.yuki.send(Server.discoveries.add(home.form("Mold", "Shelf 30")))
    expect surface_names(home.yuki, home.room_id).size == 30
  })
}

test "a form that's out of date doesn't undo another parent's edit" with scenarios {
  play(() => {
    yuki = signed_in("Yuki")
    id = yuki.send(Server.rooms.add("Toilet", :toilet))
    seen = yuki.send(Server.rooms.one(id))
    _ = yuki.send(Server.rooms.update(id, Edit.of(seen.form, RoomForm { ..seen.form, name: "WC" })))

    emptied = Edit.of(seen.form, RoomForm { ..seen.form, surfaces: [] })
    expect yuki.send(Server.rooms.update(id, emptied)) fails e and e.code == "changed_elsewhere"
    expect yuki.send(Server.rooms.remove(Seen.of(seen))) fails e and e.code == "changed_elsewhere"
    expect surface_names(yuki, id) == ["Walls", "Bowl", "Floor"]
  })
}
