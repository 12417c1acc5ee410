import tasks
import test_tabs { css }
import server/scenarios { stored_rows }
import ./family { added }
import ./helpers { new_home }
import ./main { play }

test "a loop is refused, by name, and leaves nothing behind" with scenarios {
  play(() => {
    home = new_home()
    _ = home.list_job("Dust", "Ceiling", ["Shelves"])
    _ = home.list_job("Wipe", "Shelves", ["Floor"])
    expect home.list_job("Sweep", "Floor", ["Ceiling"]) fails e
      and e.message
        == "These jobs would wait on each other forever: “Sweep” would wait for “Wipe”, which waits for “Dust”, which waits for “Sweep”. Change what one of them dirties."
    expect home.list_job("Sweep", "floor", ["Floor"]) fails e
      and e.message.contains("would wait for itself")
    expect stored_rows("jobs").size == 2
  })
}

test "an edit can't close a loop either" with scenarios {
  play(() => {
    home = new_home()
    _ = home.list_job("Dust", "Ceiling", ["Floor"])
    sweep = home.list_job("Sweep", "Floor")
    change = Edit.of(home.form("Sweep", "Floor"), home.form("Sweep", "Floor", ["Ceiling"]))
    expect home.yuki.send(Server.plan.update(sweep, change)) fails e
      and e.message.contains("forever")
    expect home.yuki.send(Server.plan.one(sweep)).form.dirties.is_empty()
  })
}

test "of two parents who each add half of a loop at once, one is refused" with scenarios {
  play(() => {
    home = new_home()
    parents = [copy home.yuki, added("Ken", :parent)]
    halves = [home.form("Dust", "Ceiling", ["Floor"]), home.form("Sweep", "Floor", ["Ceiling"])]
    replies = tasks.map_index(2, i => parents[i].post_call(Server.plan.add(halves[i])))
    expect replies.count(reply => reply.status() == 200) == 1
    expect replies.count(reply => reply.contains("forever")) == 1
  })
}

test "a job's new surface joins its room, and can't be removed before the job is" with scenarios {
  play(() => {
    home = new_home()
    id = home.list_job("Beat", "Rug")
    room = home.yuki.send(Server.rooms.one(home.room_id))
    expect room.form.surfaces.last()?.name == "Rug"

    removal = Server.rooms.remove(Seen.of(room))
    expect home.yuki.send(removal) fails e
      and e.message == "Rug is part of the job “Beat”. Change or remove that first."
    home.yuki.send(Server.plan.remove(Seen.of(home.yuki.send(Server.plan.one(id)).version)))
    home.yuki.send(removal)
  })
}

test "a form that names a removed room or surface is refused" with scenarios {
  play(() => {
    home = new_home()
    form = home.form("Dust", "Ceiling", ["Floor"])
    home.yuki.send(Server.rooms.remove(Seen.of(home.yuki.send(Server.rooms.one(home.room_id)))))
    expect home.yuki.send(Server.plan.add(form)) fails e
      and e.message == "That room has been removed."

    moved = JobForm { ..form, room_id: home.yuki.send(Server.rooms.add("Bath", :bath)) }
    expect home.yuki.send(Server.plan.add(moved)) fails e
      and e.message.contains("Choose them again")
  })
}

test "the table has each job at its step, and says what nothing cleans" with scenarios, test_tabs {
  play(() => {
    home = new_home()
    _ = home.yuki.send(Server.rooms.add("Porch", :outside))
    _ = home.list_job("Wax", "Floor", ["Ground"], drying_minutes: 90, needs_adult: true)
    _ = home.list_job("Wipe", "Shelves", ["Floor"])
    home.do_job(home.yuki, home.list_job("Dust", "Ceiling", ["Shelves", "Floor"]))
    tab = home.yuki.open_tab("/plan")
    expect tab.texts(css("tbody tr > *")).chunks(8).map(cells => cells.join("|")) == [
      "Dust|1|Lounge|Ceiling|Shelves, Floor||Anyone|Done",
      "Wipe|2|Lounge|Shelves|Floor||Anyone|Ready",
      "Wax|3|Lounge|Floor|Ground (Porch)|1 h 30 min|Adult|Waiting",
    ]
    expect tab.texts(css(".alert"))
      == ["No job cleans Porch · Ground, which other jobs will dirty."]
  })
}
