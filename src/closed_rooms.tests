// Nobody is sent onto a wet floor, or across one, and nobody is shut in behind one.
import tasks
import test_tabs { css }
import server/scenarios { becomes_true, wait }
import ./kit { each_with, four_rooms, offered_to, race, signs, statuses, waiting }
import ./main { play }
import ./next_year
import ./work

test "a job on a floor that doesn't wet it closes nothing" with scenarios, test_tabs {
  play(() => {
    home = four_rooms()
    home.list_job("Sweep", "Hall", "Floor")
    home.start(home.aki, "Sweep")
    expect waiting(home) == ["Wax: Aki is doing “Sweep” in Hall, and would be shut in."]
    expect signs(home).is_empty()
  })
}

test "a floor closes its room and those behind it, while it's waxed and while it dries"
    with scenarios, test_tabs {
  set_time_limit(2m)
  play(() => {
    home = four_rooms()
    home.start(home.yuki, "Wax")
    expect offered_to(home.ken) == ["Tub"]
    expect waiting(home) == each_with(
      ["Door", "Mop", "Sink", "Jars"],
      "Yuki is doing “Wax” in Hall, which closes this room.",
    )
    expect signs(home)
      == each_with(["Hall", "Kitchen", "Pantry"], "Keep out while Yuki is doing “Wax” in Hall")
    expect home.start(home.ken, "Jars") fails e
      and e.message == "That job has to wait, since someone is doing “Wax” in Hall."

    wait(10m)
    home.finish(home.yuki, "Wax")
    _ = home.discover(home.ken, "Mold", "Pantry", "Ceiling")
    expect waiting(home) == each_with(
      ["Door", "Mop", "Sink", "Jars", "Mold"],
      "Hall's floor is drying until Mon 10:10 AM.",
    )
    expect home.start(home.ken, "Jars") fails e
      and e.message == "That job has to wait for Hall's floor to dry."

    expect signs(home) == each_with(["Hall", "Kitchen", "Pantry"], "Keep out until Mon 10:10 AM")

    wait(59m)
    house = home.ken.open_tab("/rooms")
    expect offered_to(home.ken) == ["Tub"] and house.count(css(".keep-out")) == 3
    wait(1m)
    expect becomes_true(5s, () => house.count(css(".keep-out")) == 0)
    expect offered_to(home.ken) == ["Tub", "Door", "Sink", "Jars", "Mop"]
  })
}

test "a floor isn't wetted while someone is behind it" with scenarios, test_tabs {
  play(() => {
    home = four_rooms()
    older = home.seen("Wax")
    home.start(home.aki, "Jars")
    expect offered_to(home.ken) == ["Tub", "Door", "Sink"]
    expect waiting(home)
      == each_with(["Wax", "Mop"], "Aki is doing “Jars” in Pantry, and would be shut in.")
    expect home.yuki.send(Server.work.start(older)) fails e
      and e.message == "That job has to wait, since someone is doing “Jars” in Pantry."

    home.finish(home.aki, "Jars")
    expect home.card("Wax").status is :ready and home.card("Mop").status is :ready
  })
}

test "if one person reaches for a floor as another reaches past it, just one gets a job"
    with scenarios {
  play(() => {
    home = four_rooms()
    (wax, sink) = (home.seen("Wax"), home.seen("Sink"))
    simulate(only: [], () => {
      replies = race(home.yuki, Server.work.start(wax), home.ken, Server.work.start(sink))
      expect statuses(replies).sorted() == [200, 400]
      expect ["Wax", "Sink"].count(title => home.card(title).status is :held(_)) == 1
    })
  })
}

test "a floor that's put back wet keeps its rooms closed, and each wet floor is listed once"
    with scenarios, test_tabs {
  set_time_limit(2m)
  play(() => {
    home = four_rooms()
    home.do_job(home.aki, "Jars")
    is_taken_back = each(false, true)
    home.start(if is_taken_back { home.aki } else { home.yuki }, "Mop")
    wait(5m)
    mop = home.seen("Mop")
    home.yuki.send(
      if is_taken_back {
        Server.work.take_back(mop, true)
      } else {
        Server.work.hand_back(mop, "", true)
      }
    )
    kitchen = "Kitchen's floor is drying until Mon 9:25 AM."
    expect offered_to(home.ken) == ["Tub", "Door", "Wax"]
    expect waiting(home) == each_with(["Mop", "Sink"], kitchen)
    expect signs(home) == each_with(["Kitchen", "Pantry"], "Keep out until Mon 9:25 AM")
    expect home.ken.open_tab("/rooms").texts(css(".room.finished.closed h2")) == ["Pantry"]

    home.start(home.aki, "Wax")
    expect signs(home).last() == "Pantry: Keep out while Aki is doing “Wax” in Hall"
    wait(5m)
    home.finish(home.aki, "Wax")
    expect signs(home).last() == "Pantry: Keep out until Mon 10:10 AM"
    expect waiting(home).filter(it => it.starts_with("Sink"))
      == ["Sink: {kitchen}", "Sink: Hall's floor is drying until Mon 10:10 AM."]

    wait(5m)
    home.open_room(home.yuki, "Hall").click("Floor is dry already")
    expect offered_to(home.ken) == ["Tub", "Door"]
    expect signs(home) == each_with(["Kitchen", "Pantry"], "Keep out until Mon 9:25 AM")
  })
}

test "a change of layout shuts nobody in, and any other takes effect at once"
    with scenarios, test_tabs {
  play(() => {
    home = four_rooms()
    home.start(home.yuki, "Wax")
    home.start(home.ken, "Tub")
    refusal = "That would leave someone in a closed room. Ken is doing “Tub” in Bath."
    tab = home.yuki.open_tab("/rooms/{home.room_id("Bath")}/edit")
    tab.type("Reached through", "Hall")
    tab.click("Save")
    expect tab.is_visible(refusal) and home.room_form("Bath").reached_through is none

    wait(10m)
    home.finish(home.yuki, "Wax")
    expect home.reach("Bath", "Hall") fails e and e.message == refusal
    wait(10m)
    home.finish(home.ken, "Tub")
    home.reach("Bath", "Hall")
    expect signs(home).last() == "Bath: Keep out until Mon 10:10 AM"

    home.reach("Kitchen", none)
    expect offered_to(home.ken) == ["Sink", "Jars", "Mop"]
    expect waiting(home) == ["Door: Hall's floor is drying until Mon 10:10 AM."]
  })
}

test "a surface goes on drying while it isn't the floor, and closes its rooms once it is again"
    with scenarios, test_tabs {
  play(() => {
    home = four_rooms()
    home.do_job(home.aki, "Wax")
    home.set_floor("Hall", false)
    expect signs(home).is_empty()
    expect offered_to(home.ken) == ["Tub", "Door", "Sink", "Jars", "Mop"]

    tab = home.open_room(home.ken, "Hall")
    expect tab.texts(css(".surfaces small")).last() == "Keep off: drying until Mon 10:00 AM"
    tab.click("Floor is still wet")
    home.set_floor("Hall", true)
    expect signs(home) == each_with(["Hall", "Kitchen", "Pantry"], "Keep out until Mon 10:15 AM")
  })
}

test "a refused change of layout names everyone whom it would shut in" with scenarios {
  play(() => {
    home = four_rooms()
    home.reach("Kitchen", none)
    for (who, title) in [(home.yuki, "Wax"), (home.aki, "Sink"), (home.ken, "Jars")] {
      home.start(who, title)
    }

    expect home.reach("Kitchen", "Hall") fails e
      and e.message.ends_with(
        "room. Aki is doing “Sink” in Kitchen. Ken is doing “Jars” in Pantry."
      )
  })
}

test "someone who takes a job as its room is put behind a wet floor isn't shut in" with scenarios {
  play(() => {
    home = four_rooms()
    home.start(home.aki, "Wax")
    (change, taking) = (home.reaching("Bath", "Hall"), Server.work.start(home.seen("Tub")))
    simulate(only: [], () => {
      replies = race(home.yuki, change, home.ken, taking)
      expect statuses(replies).sorted() == [200, 400]
    })
  })
}

test "rooms with neither choice made work as they did, until a floor is chosen"
    with scenarios, test_tabs {
  play(() => {
    // This is how the rooms that an earlier release saved are read.
    home = four_rooms()
    for room in ["Hall", "Kitchen", "Pantry", "Bath"] {
      home.reach(room, none)
      home.set_floor(room, false)
    }

    home.start(home.yuki, "Wax")
    home.start(home.ken, "Door")
    expect offered_to(home.aki) == ["Tub", "Mop", "Sink", "Jars"] and signs(home).is_empty()
    expect home.yuki.open_tab("/plan")
      .texts(css(".no-floor"))[0]
      .starts_with("Hall, Kitchen, Pantry, and Bath have no floor.")
    expect home.set_floor("Hall", true) fails e
      and e.message == "That would leave someone in a closed room. Ken is doing “Door” in Hall."

    home.finish(home.ken, "Door")
    home.set_floor("Hall", true)
    expect signs(home) == ["Hall: Keep out while Yuki is doing “Wax” in Hall"]
  })
}

test "the family works its way out, unless it's a job that this person handed back" with scenarios {
  play(() => {
    home = four_rooms()
    expect offered_to(home.ken) == ["Tub", "Door", "Sink", "Jars", "Mop", "Wax"]
    home.start(home.ken, "Door")
    home.ken.send(Server.work.hand_back(home.seen("Door"), "", none))
    expect offered_to(home.ken) == ["Tub", "Sink", "Jars", "Mop", "Wax", "Door"]
  })
}

test "a floor counts the jobs that it would close off, if they're to be done or redone"
    with scenarios {
  play(() => {
    home = four_rooms()
    for title in ["Sink", "Jars"] { home.do_job(home.aki, title) }

    // Mop closes off no other job now, so it goes by how long it dries.
    expect offered_to(home.ken) == ["Tub", "Mop", "Door", "Wax"]

    home.list_job("Brush", "Bath", "Walls", ["Kitchen · Sink"])
    expect offered_to(home.ken) == ["Brush", "Tub", "Door", "Mop", "Wax"]
  })
}

test "a job that wets a floor names the rooms that it closes, when offered and while held"
    with scenarios, test_tabs {
  play(() => {
    home = four_rooms()
    (by_mop, by_wax) = ("Closes Kitchen and Pantry.", "Closes Hall, Kitchen, and Pantry.")
    tab = home.ken.open_tab("/")
    tab.click("Show 1 more")
    expect tab.texts(css(".ticket h1")) == ["Tub"] and tab.texts(css(".closes")) == [by_mop, by_wax]
    tab.click("Take Wax")
    expect tab.texts(css(".in-hand .closes")) == [by_wax]
    tab.click("Hand it back")
    expect tab.screen().contains("Everyone keeps out of Hall, Kitchen, and Pantry until then.")
    tab.click("No")
    tab.click("Hand back")

    tab.visit("/rooms/{home.room_id("Kitchen")}")
    expect tab.is_visible("Take Mop") and tab.texts(css(".closes")) == [by_mop]
    home.reach("Hall", "Bath")
    home.list_job("Rinse", "Bath", "Floor", drying_minutes: 5)
    expect home.card("Rinse").closes == ["Bath", "Hall", "Kitchen", "Pantry"]
  })
}

test "the layout outlasts a floor's name, and the year" with scenarios, test_tabs {
  play(() => {
    home = four_rooms()
    _ = home.yuki.send(home.editing_room("Hall", form => { form.surfaces[2].name = "床" }))
    home.yuki.send(Server.next_year.start(home.seen_plan()))
    wax = home.card("Wax")
    expect wax.place.surface == "床" and wax.closes == ["Hall", "Kitchen", "Pantry"]

    _ = home.yuki.send(
      home.editing_room("Bath", form => form.surfaces.retain(it => it.name != "Floor"))
    )
    expect home.yuki.open_tab("/plan").texts(css(".no-floor"))[0].starts_with("Bath has no floor.")
  })
}
