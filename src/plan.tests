import tasks
import test_tabs { css }
import server/scenarios { stored_rows }
import ./family { added }
import ./kit { lounge, pick_dirtied, race }
import ./main { play }
import ./rooms { RoomForm }

test "a loop is refused, by name, and leaves nothing behind" with scenarios {
  play(() => {
    home = lounge()
    home.list_job("Dust", "Lounge", "Ceiling", ["Shelves"])
    home.list_job("Wipe", "Lounge", "Shelves", ["Floor"])
    expect home.list_job("Sweep", "Lounge", "Floor", ["Ceiling"]) fails e
      and e.message
        == "These jobs would wait on each other forever: “Sweep” would wait for “Wipe”, which waits for “Dust”, which waits for “Sweep”. Change what one of them dirties."
    expect home.list_job("Sweep", "Lounge", "floor", ["Floor"]) fails e
      and e.message.contains("would wait for itself")
    expect home.list_job("Wash", "Lounge", "Windows", ["Floor", "Floor"]) fails e
      and e.message == "Choose each surface only once."
    expect stored_rows("jobs").size == 2
  })
}

test "an edit can't close a loop either" with scenarios {
  play(() => {
    home = lounge()
    home.list_job("Dust", "Lounge", "Ceiling", ["Floor"])
    home.list_job("Sweep", "Lounge", "Floor")
    ceiling = home.surface_id("Lounge", "Ceiling")
    expect home.yuki.send(home.editing_job("Sweep", form => form.dirties.push(ceiling))) fails e
      and e.message.contains("forever")
    expect home.saved_job("Sweep").dirties.is_empty()
  })
}

test "of two parents who each add half of a loop at once, one is refused" with scenarios {
  play(() => {
    home = lounge()
    mei = added("Mei", :parent)
    dust = home.job_form("Dust", "Lounge", "Ceiling", ["Floor"])
    sweep = home.job_form("Sweep", "Lounge", "Floor", ["Ceiling"])
    replies = race(home.yuki, Server.plan.add(dust), mei, Server.plan.add(sweep))
    expect replies.count(reply => reply.status() == 200) == 1
    expect replies.count(reply => reply.contains("forever")) == 1
  })
}

test "a job's new surface joins its room, and can't be removed before the job is" with scenarios {
  play(() => {
    home = lounge()
    home.list_job("Beat", "Lounge", "Rug")
    room = home.yuki.send(Server.rooms.one(home.room_id("Lounge")))
    expect room.form.surfaces.last()?.name == "Rug"

    without_rug = RoomForm { ..room.form, surfaces: room.form.surfaces[..4] }
    removal = Server.rooms.update(room.id, Edit.of(room.form, without_rug))
    expect home.yuki.send(removal) fails e
      and e.message == "Rug is part of the job “Beat”. Change or remove that first."
    home.yuki.send(Server.plan.remove(home.seen("Beat")))
    expect home.yuki.send(removal) == without_rug
  })
}

test "a form that names a removed room or surface is refused" with scenarios {
  play(() => {
    home = lounge()
    form = home.job_form("Dust", "Lounge", "Ceiling", ["Floor"])
    home.remove_room("Lounge")
    expect home.yuki.send(Server.plan.add(form)) fails e
      and e.message == "That room has been removed."

    moved = JobForm { ..form, room_id: home.yuki.send(Server.rooms.add("Bath", :bath)) }
    expect home.yuki.send(Server.plan.add(moved)) fails e
      and e.message.contains("Choose them again")
  })
}

test "the table has each job at its step, and says what nothing cleans" with scenarios, test_tabs {
  play(() => {
    home = lounge()
    home.add_room("Porch", :outside)
    home.list_job(
      "Wax",
      "Lounge",
      "Floor",
      ["Porch · Ground"],
      drying_minutes: 90,
      needs_adult: true,
    )
    home.list_job("Wipe", "Lounge", "Shelves", ["Floor"])
    home.list_job("Dust", "Lounge", "Ceiling", ["Shelves", "Floor"])
    home.do_job(home.yuki, "Dust")
    tab = home.yuki.open_tab("/plan")
    expect tab.texts(css("tbody tr > *")).chunks(8).map(cells => cells.join("|")) == [
      "Dust|1|Lounge|Ceiling|Shelves, Floor||Anyone|Done",
      "Wipe|2|Lounge|Shelves|Floor||Anyone|Ready",
      "Wax|3|Lounge|Floor|Ground (Porch)|1 h 30 min|Adult|Waiting",
    ]
    expect tab.texts(css(".alert"))
      == ["No job cleans Porch · Ground, which other jobs will dirty."]
  })
}

test "a parent lists jobs one after another, and is told of a loop" with scenarios, test_tabs {
  play(() => {
    home = lounge()
    porch_id = home.yuki.send(Server.rooms.add("Porch", :outside))
    tab = home.yuki.open_tab("/plan")
    tab.click("Add a job")
    tab.type("Job", "Hose")
    tab.type("Room", porch_id)
    tab.type("Surface it cleans", "Railing")
    pick_dirtied(tab, "Porch · Ground")
    pick_dirtied(tab, "Lounge · Windows")
    tab.type("Minutes to dry afterward", "45")
    tab.click("Needs an adult")
    tab.click("Add job")
    hose = home.card("Hose")
    expect hose.place.room == "Porch" and hose.place.surface == "Railing"
    expect hose.dirties.map(it => Text(it.surface)) == ["Ground", "Windows"]
      and hose.drying_minutes == 45
      and hose.needs_adult
    expect tab.value("Job") == "" and tab.value("Room") == porch_id and tab.count(css(".chip")) == 0

    tab.type("Job", "Sweep")
    tab.click("Add job")
    expect tab.count(css(".field-error")) == 1
    tab.type("Surface it cleans", "Ground")
    pick_dirtied(tab, "Porch · Railing")
    tab.click("Add job")
    expect tab.has_text(
      css(".form-error"),
      "“Sweep” would wait for “Hose”, which waits for “Sweep”",
    )
    expect tab.value("Job") == "Sweep"
  })
}

test "a parent edits a job, and then removes it" with scenarios, test_tabs {
  play(() => {
    home = lounge()
    home.list_job("Dust", "Lounge", "Ceiling", ["Floor"])
    tab = home.yuki.open_tab("/plan")
    tab.click("Dust")
    tab.type("Minutes to dry afterward", "2000")
    tab.click("Save")
    expect tab.is_visible("Enter from 0 to 1,440 minutes, which is a day.")
    tab.type("Minutes to dry afterward", "5")
    tab.type("Surface it cleans", "Lamp")
    tab.click("Save")
    expect home.saved_job("Dust")
      == home.job_form("Dust", "Lounge", "Lamp", ["Floor"], drying_minutes: 5)

    tab.click("Dust")
    tab.click("Remove job")
    tab.click(css("dialog button", text: "Remove"))
    expect tab.address() == "/plan" and tab.is_visible("There are no jobs yet.")
  })
}
