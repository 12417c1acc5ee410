import tasks
import test_tabs { css }
import server/scenarios { stored_rows }
import ./family { added }
import ./helpers { new_home }
import ./kit { offered_to, pick_dirtied }
import ./main { play }
import ./rooms { RoomForm }

test "a loop is refused, by name, and leaves nothing behind" with scenarios {
  play(() => {
    home = new_home()
    _ = home.list_job("Dust", "Ceiling", ["Shelves"])
    _ = home.list_job("Wipe", "Shelves", ["Floor"])
    expect home.list_job("Sweep", "Floor", ["Ceiling"]) fails e
      and e.message
        == "These jobs would wait on each other forever: “Sweep” would wait for “Wipe”, which waits for “Dust”, which waits for “Sweep”. Change what one of them dirties."
    expect home.list_job("Sweep", "floor", ["Floor"]) fails e
      and e.message.contains("would wait for itself")
    expect home.list_job("Wash", "Windows", ["Floor", "Floor"]) fails e
      and e.message == "Choose each surface only once."
    expect stored_rows("jobs").size == 2
  })
}

test "an edit can't close a loop either" with scenarios {
  play(() => {
    home = new_home()
    _ = home.list_job("Dust", "Ceiling", ["Floor"])
    sweep = home.list_job("Sweep", "Floor")
    change = Edit.of(home.form("Sweep", "Floor"), home.form("Sweep", "Floor", ["Ceiling"]))
    expect home.yuki.send(Server.plan.update(sweep, change)) fails e
      and e.message.contains("forever")
    expect home.yuki.send(Server.plan.one(sweep)).form.dirties.is_empty()
  })
}

test "of two parents who each add half of a loop at once, one is refused" with scenarios {
  play(() => {
    home = new_home()
    parents = [copy home.yuki, added("Ken", :parent)]
    halves = [home.form("Dust", "Ceiling", ["Floor"]), home.form("Sweep", "Floor", ["Ceiling"])]
    replies = tasks.map_index(2, i => parents[i].post_call(Server.plan.add(halves[i])))
    expect replies.count(reply => reply.status() == 200) == 1
    expect replies.count(reply => reply.contains("forever")) == 1
  })
}

test "a job's new surface joins its room, and can't be removed before the job is" with scenarios {
  play(() => {
    home = new_home()
    id = home.list_job("Beat", "Rug")
    room = home.yuki.send(Server.rooms.one(home.room_id))
    expect room.form.surfaces.last()?.name == "Rug"

    without_rug = RoomForm { ..room.form, surfaces: room.form.surfaces[..4] }
    removal = Server.rooms.update(room.id, Edit.of(room.form, without_rug))
    expect home.yuki.send(removal) fails e
      and e.message == "Rug is part of the job “Beat”. Change or remove that first."
    home.yuki.send(Server.plan.remove(home.seen(id)))
    expect home.yuki.send(removal) == without_rug
  })
}

test "a form that names a removed room or surface is refused" with scenarios {
  play(() => {
    home = new_home()
    form = home.form("Dust", "Ceiling", ["Floor"])
    home.yuki.send(Server.rooms.remove(Seen.of(home.yuki.send(Server.rooms.one(home.room_id)))))
    expect home.yuki.send(Server.plan.add(form)) fails e
      and e.message == "That room has been removed."

    moved = JobForm { ..form, room_id: home.yuki.send(Server.rooms.add("Bath", :bath)) }
    expect home.yuki.send(Server.plan.add(moved)) fails e
      and e.message.contains("Choose them again")
  })
}

test "the table has each job at its step, and says what nothing cleans" with scenarios, test_tabs {
  play(() => {
    home = new_home()
    _ = home.yuki.send(Server.rooms.add("Porch", :outside))
    _ = home.list_job("Wax", "Floor", ["Ground"], drying_minutes: 90, needs_adult: true)
    _ = home.list_job("Wipe", "Shelves", ["Floor"])
    home.do_job(home.yuki, home.list_job("Dust", "Ceiling", ["Shelves", "Floor"]))
    tab = home.yuki.open_tab("/plan")
    expect tab.texts(css("tbody tr > *")).chunks(8).map(cells => cells.join("|")) == [
      "Dust|1|Lounge|Ceiling|Shelves, Floor||Anyone|Done",
      "Wipe|2|Lounge|Shelves|Floor||Anyone|Ready",
      "Wax|3|Lounge|Floor|Ground (Porch)|1 h 30 min|Adult|Waiting",
    ]
    expect tab.texts(css(".alert"))
      == ["No job cleans Porch · Ground, which other jobs will dirty."]
  })
}

test "a parent lists jobs one after another, and is told of a loop" with scenarios, test_tabs {
  play(() => {
    home = new_home()
    porch_id = home.yuki.send(Server.rooms.add("Porch", :outside))
    tab = home.yuki.open_tab("/plan")
    tab.click("Add a job")
    tab.type("Job", "Hose")
    tab.type("Room", porch_id)
    tab.type("Surface it cleans", "Railing")
    pick_dirtied(tab, "Porch · Ground")
    pick_dirtied(tab, "Lounge · Windows")
    tab.type("Minutes to dry afterward", "45")
    tab.click("Needs an adult")
    tab.click("Add job")
    hose = copy home.yuki.send(Server.plan.overview()).jobs[0].card
    expect hose.place.room == "Porch" and hose.place.surface == "Railing"
    expect hose.dirties.map(it => Text(it.surface)) == ["Ground", "Windows"]
      and hose.drying_minutes == 45
      and hose.needs_adult
    expect tab.value("Job") == "" and tab.value("Room") == porch_id and tab.count(css(".chip")) == 0

    tab.type("Job", "Sweep")
    tab.click("Add job")
    expect tab.count(css(".field-error")) == 1
    tab.type("Surface it cleans", "Ground")
    pick_dirtied(tab, "Porch · Railing")
    tab.click("Add job")
    expect tab.has_text(
      css(".form-error"),
      "“Sweep” would wait for “Hose”, which waits for “Sweep”",
    )
    expect tab.value("Job") == "Sweep"
  })
}

test "a parent edits a job, and then removes it" with scenarios, test_tabs {
  play(() => {
    home = new_home()
    id = home.list_job("Dust", "Ceiling", ["Floor"])
    tab = home.yuki.open_tab("/plan")
    tab.click("Dust")
    tab.type("Minutes to dry afterward", "2000")
    tab.click("Save")
    expect tab.is_visible("Enter from 0 to 1,440 minutes, which is a day.")
    tab.type("Minutes to dry afterward", "5")
    tab.type("Surface it cleans", "Lamp")
    tab.click("Save")
    expect home.yuki.send(Server.plan.one(id)).form
      == home.form("Dust", "Lamp", ["Floor"], drying_minutes: 5)

    tab.click("Dust")
    tab.click("Remove job")
    tab.click(css("dialog button", text: "Remove"))
    expect tab.address() == "/plan" and tab.is_visible("There are no jobs yet.")
  })
}

test "a job isn't saved while a surface that it dirties is typed but not chosen"
    with scenarios, test_tabs {
  play(() => {
    home = new_home()
    _ = home.list_job("Mop", "Floor")
    tab = home.yuki.open_tab("/plan/new")
    tab.type("Job", "Dust")
    tab.type("Surface it cleans", "Ceiling")
    tab.type("Surfaces it dirties", "Floor")
    tab.click("Add job")
    expect stored_rows("jobs").size == 1
    expect tab.texts(css(".field-error")) == ["Choose “Floor” from the list, or clear it."]

    pick_dirtied(tab, "Lounge · Floor")
    tab.click("Add job")
    expect offered_to(home.yuki) == ["Dust"]
  })
}

test "a job isn't saved without the 21st surface that it dirties" with scenarios, test_tabs {
  set_time_limit(2m)
  play(() => {
    home = new_home()
    shelves = List.filled_by(20, i => "Shelf {i}")
    for shelf in shelves { _ = home.list_job("Wipe", shelf) }
    tab = home.yuki.open_tab("/plan/jobs/{home.list_job("Dust", "Ceiling", shelves)}")
    pick_dirtied(tab, "Lounge · Floor")
    tab.click("Save")
    expect tab.texts(css(".field-error")) == ["Choose up to 20 surfaces."]

    tab.click("Remove: Lounge · Shelf 7")
    tab.click("Save")
    dust = home.yuki.send(Server.plan.overview()).jobs[20].card
    expect dust.dirties.size == 20 and dust.dirties.last()?.surface == "Floor"
  })
}
