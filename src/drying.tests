// How a surface dries, and the two buttons that change its time.
import calls { ExportCall, Seen }
import tasks
import test_tabs { BrowserTab, css }
import server/scenarios { anonymous, becomes_true, kill, move_clock, wait }
import ./board
import ./kit { each_with, four_rooms, Home, lounge, offered_to, race, signs, statuses, waiting }
import ./main { play }
import ./my_job
import ./work
import ./plan

const changed = "That drying time has changed since you saw it. Have another look."

// What a press would send from the room's page as it is now, for the first surface with a button.
fn shown(home: Home, room: Str) -> Seen<Drying> {
  surfaces = home.ken.send(Server.board.inside(home.room_id(room))).surfaces
  Seen.of(surfaces.filter_map(it => it.still_wet_time).first() else panic("no button"))
}

fn press(seen: Seen<Drying>) -> ExportCall<()> { Server.work.mark_still_wet(seen) }

fn buttons(tab: BrowserTab) -> List<Text> { tab.texts(css(".surfaces button")) }

fn is_drying_until(tab: BrowserTab, time: Str) -> Bool {
  becomes_true(5s, () => tab.is_visible("Keep off: drying until {time}"))
}

// ## Drying by itself

test "a job waits for dirt and then for drying, through a restart and a removal" with scenarios {
  play(() => {
    home = lounge()
    home.list_job("Dust", "Lounge", "Ceiling", ["Floor"])
    home.list_job("Wax", "Lounge", "Floor", drying_minutes: 60)
    home.list_job("Buff", "Lounge", "Floor")
    expect home.start(home.yuki, "Wax") fails e
      and e.message == "That job has to wait for “Dust”, which would dirty it again."
    home.do_job(home.yuki, "Dust")
    home.do_job(home.yuki, "Wax")
    home.yuki.send(Server.plan.remove(home.seen("Wax")))
    kill()
    scenarios.start([])

    wait(59m)
    expect home.start(home.yuki, "Buff") fails e
      and e.message == "That job has to wait for Floor to dry."
    wait(1m)
    home.start(home.yuki, "Buff")
  })
}

test "a drying time that ends while the server is down is over" with scenarios {
  play(() => {
    home = lounge()
    home.list_job("Wax", "Lounge", "Floor", drying_minutes: 60)
    home.list_job("Buff", "Lounge", "Floor")
    home.do_job(home.yuki, "Wax")
    kill()
    move_clock(2h)
    scenarios.start([])
    expect offered_to(home.yuki) == ["Buff"]
    home.start(home.yuki, "Buff")
  })
}

test "a surface goes on drying when its job is marked as not done" with scenarios {
  play(() => {
    home = lounge()
    home.list_job("Wax", "Lounge", "Floor", drying_minutes: 60)
    home.do_job(home.yuki, "Wax")
    home.yuki.send(Server.work.reopen(home.seen("Wax")))
    wait(59m)
    expect offered_to(home.yuki).is_empty()
    wait(1m)
    expect offered_to(home.yuki) == ["Wax"]
  })
}

test "a floor that dries until tomorrow doesn't seem to have dried this morning"
    with scenarios, test_tabs {
  play(() => {
    home = lounge()
    home.list_job("Wax", "Lounge", "Floor", drying_minutes: 1_440)
    home.do_job(home.yuki, "Wax")
    wait(10m)
    tab = home.open_room(home.yuki, "Lounge")
    expect tab.texts(css(".surfaces small")).last() == "Keep off: drying until Tue 9:00 AM"
  })
}

// ## "Still wet", while the surface is drying

test "each press of Still wet adds 15 minutes, for everyone, and undoes no job"
    with scenarios, test_tabs {
  set_time_limit(2m)
  play(() => {
    home = four_rooms()
    home.do_job(home.yuki, "Wax", taking: 10m)
    wait(50m)
    (ken, house) = (home.open_room(home.ken, "Hall"), home.aki.open_tab("/rooms"))
    expect buttons(ken) == ["Still wet"]
    ken.click("Floor is still wet")
    sign = "Keep out until Mon 10:25 AM"
    expect becomes_true(5s, () => house.texts(css(".keep-out")) == [sign, sign, sign])
    expect signs(home) == each_with(["Hall", "Kitchen", "Pantry"], sign)
    expect waiting(home)
      == each_with(["Door", "Mop", "Sink", "Jars"], "Hall's floor is drying until Mon 10:25 AM.")

    wait(5m)
    ken.click("Floor is still wet")
    expect is_drying_until(ken, "Mon 10:40 AM")
    wait(34m)
    expect offered_to(home.ken) == ["Tub"] and home.card("Wax").status is :done(_)
    wait(1m)
    expect offered_to(home.ken) == ["Tub", "Door", "Sink", "Jars", "Mop"]
    expect home.card("Wax").status is :done(_)
    expect home.ken.send(Server.my_job.get()).helpers.map(it => "{it.name} {it.done_count}")
      == ["Yuki 1"]
  })
}

test "two people who press Still wet together add 15 minutes once" with scenarios {
  play(() => {
    home = four_rooms()
    home.do_job(home.yuki, "Wax", taking: 10m)
    wait(50m)
    seen = shown(home, "Hall")
    simulate(only: [], () => {
      replies = race(home.aki, press(seen), home.ken, press(seen))
      expect replies.count(reply => reply.status() == 200) == 1
      expect replies.count(reply => reply.contains(changed)) == 1
      expect shown(home, "Hall").value.until == seen.value.until + 15m
    })
  })
}

test "of Still wet and a parent's Dry already that cross, the later is refused" with scenarios {
  play(() => {
    home = four_rooms()
    home.do_job(home.yuki, "Wax")
    seen = shown(home, "Hall")
    simulate(only: [], () => {
      replies = race(home.yuki, Server.work.mark_dry(seen), home.ken, press(seen))
      expect replies.count(reply => reply.status() == 200) == 1
      expect home.ken.send(Server.my_job.get()).all_dry_at
        == if replies[0].status() == 200 { none } else { some(seen.value.until + 15m) }
    })
  })
}

test "a press of Still wet counts once, even if the server crashes or its disk fails"
    with scenarios {
  play(() => {
    home = four_rooms()
    home.do_job(home.yuki, "Wax")
    (same_call, seen) = (home.ken.with_header("idempotency-key", "pressing"), shown(home, "Hall"))
    _ = simulate(() => same_call.post_call(press(seen)))
    same_call.send(press(seen))
    expect shown(home, "Hall").value.until == seen.value.until + 15m
  })
}

test "no press of Still wet puts the end over a day away, and a visitor's is refused"
    with scenarios, test_tabs {
  play(() => {
    home = four_rooms()
    _ = home.yuki.send(home.editing_job("Tub", form => { form.drying_minutes = 1_440 }))
    home.do_job(home.aki, "Tub")
    ken = home.open_room(home.ken, "Bath")
    wait(14m)
    ken.click("Tub is still wet")
    expect ken.is_visible("A drying time can't end more than 24 hours from now. Try again later.")
    wait(1m)
    expect anonymous().post_call(press(shown(home, "Bath"))).status() == 401
    expect is_drying_until(ken, "Tue 9:00 AM")
    ken.click("Tub is still wet")
    expect is_drying_until(ken, "Tue 9:15 AM")
  })
}

test "a surface that no job has wetted has no Still wet button, and a press is refused"
    with scenarios, test_tabs {
  play(() => {
    home = four_rooms()
    home.do_job(home.ken, "Door")
    expect buttons(home.open_room(home.ken, "Hall")).is_empty()

    door = Drying { surface_id: home.surface_id("Hall", "Door"), until: Moment.epoch() }
    expect home.ken.send(press(Seen.of(door))) fails e and e.kind is :invalid
    expect home.ken.send(press(Seen.of(Drying { ..door, surface_id: "gone" }))) fails e
      and e.message == "That surface has been removed."
  })
}

test "on a phone, Still wet and Dry already fit beside or under the time"
    with scenarios, test_tabs {
  play(() => {
    home = four_rooms()
    home.do_job(home.aki, "Tub")
    (tab, width) = (home.open_room(home.yuki, "Bath"), each(320, 390))
    tab.resize(width, 800)
    expect buttons(tab) == ["Still wet", "Dry already"]
    time = tab.bounding_box(css(".surfaces li:has(button) small"))
    (wet, dry) = (tab.bounding_box("Tub is still wet"), tab.bounding_box("Tub is dry already"))
    expect not wet.overlaps(dry) and not tab.overflows_horizontally(css(".surfaces"))
    for button in [wet, dry] {
      expect not button.overlaps(time) and button.x >= 0 and button.x + button.width <= F64(width)
    }
  })
}

// ## "Still wet", after the time has run out

const too_late = "That drying time ran out 30 minutes ago or more, so it's too late to add to it."

fn standing(tab: BrowserTab) -> Text { tab.texts(css("main hgroup p")).join("") }

test "Still wet starts a surface drying again, and the button goes 30 minutes after that ends"
    with scenarios, test_tabs {
  set_time_limit(3m)
  play(() => {
    home = four_rooms()
    home.do_job(home.aki, "Tub")
    (ken, yuki) = (home.open_room(home.ken, "Bath"), home.open_room(home.yuki, "Bath"))
    wait(30m)
    expect becomes_true(5s, () => standing(ken) == "Finished" and buttons(yuki) == ["Still wet"])

    wait(10m)
    ken.click("Tub is still wet")
    expect is_drying_until(yuki, "Mon 9:55 AM") and standing(ken) == "Drying until Mon 9:55 AM"
    expect home.ken.send(Server.board.home()).all(room => room.keep_out is none)
    older = shown(home, "Bath")
    wait(15m)
    expect becomes_true(5s, () => standing(ken) == "Finished")

    wait(29m)
    expect buttons(ken) == ["Still wet"]
    wait(1m)
    expect home.ken.send(press(older)) fails e and e.message == too_late
    expect becomes_true(5s, () => buttons(ken).is_empty() and buttons(yuki).is_empty())
  })
}

test "a floor that's wet again closes the rooms behind it, and not those before it"
    with scenarios, test_tabs {
  play(() => {
    home = four_rooms()
    home.do_job(home.aki, "Mop")
    home.start(home.aki, "Door")
    wait(30m)
    home.open_room(home.ken, "Kitchen").click("Floor is still wet")
    expect waiting(home).filter(it => not it.starts_with("Wax"))
      == each_with(["Sink", "Jars"], "Kitchen's floor is drying until Mon 9:45 AM.")
    expect offered_to(home.ken) == ["Tub"]
    wait(5m)
    home.finish(home.aki, "Door")
    expect offered_to(home.ken) == ["Tub", "Wax"]
  })
}

test "a press of Still wet that would shut someone in is refused until they've left"
    with scenarios, test_tabs {
  play(() => {
    home = four_rooms()
    home.list_job("Buff", "Hall", "Floor", drying_minutes: 5)
    home.do_job(home.yuki, "Wax")
    wait(61m)
    (title, room) = each(("Door", "Hall"), ("Jars", "Pantry"), ("Buff", "Hall"))
    home.start(home.aki, title)
    (ken, seen) = (home.open_room(home.ken, "Hall"), shown(home, "Hall"))
    ken.click("Floor is still wet")
    expect ken.is_visible(
      "That would leave someone in a closed room. Aki is doing “{title}” in {room}."
    )
    expect shown(home, "Hall").value == seen.value and home.card(title).status is :held(_)

    home.aki.send(Server.work.hand_back(home.seen(title), "", false))
    ken.click("Floor is still wet")
    expect is_drying_until(ken, "Mon 10:16 AM")
  })
}

test "of Still wet and someone who reaches past that floor, just one succeeds" with scenarios {
  play(() => {
    home = four_rooms()
    home.do_job(home.yuki, "Wax")
    wait(61m)
    (pressing, taking) = (press(shown(home, "Hall")), Server.work.start(home.seen("Jars")))
    simulate(only: [], () => {
      replies = race(home.ken, pressing, home.aki, taking)
      expect statuses(replies).sorted() == [200, 400]
    })
  })
}

test "Still wet leaves someone their job on a tub, and finishing that doesn't shorten the time"
    with scenarios {
  play(() => {
    home = four_rooms()
    home.list_job("Rinse", "Bath", "Tub", drying_minutes: 5)
    home.do_job(home.aki, "Tub")
    wait(31m)
    home.start(home.aki, "Rinse")
    home.ken.send(press(shown(home, "Bath")))
    pressed = shown(home, "Bath").value
    home.finish(home.aki, "Rinse")
    expect shown(home, "Bath").value == pressed
  })
}

fn stop_for(time: Duration) {
  kill()
  move_clock(time)
  scenarios.start([])
}

test "the Still wet button's 30 minutes go by the drying time, whenever the server was down"
    with scenarios, test_tabs {
  play(() => {
    home = four_rooms()
    home.do_job(home.aki, "Tub")
    wait(10m)
    stop_for(5m)
    home.ken.send(press(shown(home, "Bath")))
    expect is_drying_until(home.open_room(home.ken, "Bath"), "Mon 9:45 AM")

    wait(25m)
    stop_for(20m)
    expect buttons(home.open_room(home.ken, "Bath")) == ["Still wet"]
    stop_for(14m)
    (ken, seen) = (home.open_room(home.ken, "Bath"), shown(home, "Bath"))
    if each(true, false) {
      ken.click("Tub is still wet")
      expect is_drying_until(ken, "Mon 10:29 AM")
    } else {
      wait(1m)
      expect home.ken.send(press(seen)) fails e and e.message == too_late
      expect becomes_true(5s, () => buttons(ken).is_empty())
    }
  })
}

test "the Still wet button outlasts a change of the surface's name" with scenarios, test_tabs {
  play(() => {
    home = four_rooms()
    home.do_job(home.aki, "Tub")
    wait(31m)
    _ = home.yuki.send(home.editing_room("Bath", form => { form.surfaces[2].name = "浴槽" }))
    ken = home.open_room(home.ken, "Bath")
    ken.click("浴槽 is still wet")
    expect is_drying_until(ken, "Mon 9:46 AM")
  })
}

// ## "Dry already"

const said_dry =
  "That drying time has changed since you saw it. A parent has said that it's dry already."

test "a parent says that a surface has dried early" with scenarios, test_tabs {
  play(() => {
    home = lounge()
    home.list_job("Wax", "Lounge", "Floor", drying_minutes: 600)
    home.do_job(home.yuki, "Wax")
    home.list_job("Buff", "Lounge", "Floor")
    expect not home.open_room(home.aki, "Lounge").is_visible("Floor is dry already")

    long_ago = Drying { surface_id: home.surface_id("Lounge", "Floor"), until: Moment.epoch() }
    expect home.yuki.send(Server.work.mark_dry(Seen.of(long_ago))) fails e
      and e.code == "changed_elsewhere"
    tab = home.open_room(home.yuki, "Lounge")
    expect tab.is_visible("Keep off: drying until Mon 7:00 PM") and not tab.is_visible("Take Buff")
    tab.click("Floor is dry already")
    expect tab.is_visible("Take Buff")
  })
}

test "Dry already is final, until a job wets the surface again" with scenarios, test_tabs {
  play(() => {
    home = four_rooms()
    home.do_job(home.yuki, "Wax", taking: 10m)
    wait(20m)
    ken = home.open_room(home.ken, "Hall")
    ken.click("Floor is still wet")
    expect is_drying_until(ken, "Mon 10:25 AM")
    older = shown(home, "Hall")

    wait(10m)
    home.open_room(home.yuki, "Hall").click("Floor is dry already")
    for later in [0s, 50m] {
      wait(later)
      expect becomes_true(5s, () => buttons(ken).is_empty())
      expect home.ken.send(press(older)) fails e and e.message == said_dry
    }

    wait(5m)
    home.yuki.send(Server.work.reopen(home.seen("Wax")))
    home.start(home.yuki, "Wax")
    expect buttons(home.open_room(home.ken, "Hall")).is_empty()
    home.yuki.send(Server.work.hand_back(home.seen("Wax"), "", true))
    expect home.ken.send(press(older)) fails e and e.message == changed
    expect is_drying_until(ken, "Mon 11:35 AM")
    ken.click("Floor is still wet")
    expect is_drying_until(ken, "Mon 11:50 AM")
  })
}

test "Dry already is final even if it arrives after the time has run out" with scenarios {
  play(() => {
    home = four_rooms()
    home.do_job(home.aki, "Tub")
    seen = shown(home, "Bath")
    wait(31m)
    older = Seen.of(Drying { ..seen.value, until: seen.value.until - 15m })
    expect home.yuki.send(Server.work.mark_dry(older)) fails e and e.code == "changed_elsewhere"
    home.yuki.send(Server.work.mark_dry(seen))
    expect home.ken.send(press(seen)) fails e and e.message == said_dry
  })
}

// ## Screens that change as people look at them

test "of two who press Still wet together one is told, and a press that's only late is accepted"
    with scenarios, test_tabs {
  set_time_limit(2m)
  play(() => {
    home = four_rooms()
    home.do_job(home.yuki, "Wax", taking: 10m)
    wait(50m)
    (aki, ken) = (home.open_room(home.aki, "Hall"), home.open_room(home.ken, "Hall"))

    // Their presses may cross, or Aki's may reach Ken's screen while his finger is on its way down.
    if each(true, false) {
      ken.set_network(:late_request(1s), only: "/_calls/work/mark_still_wet")
      ken.click("Floor is still wet")
      aki.click("Floor is still wet")
      wait(2s)
    } else {
      aki.click("Floor is still wet")
      wait(2s)
      ken.click("Floor is still wet")
    }

    expect ken.is_visible(changed) and not aki.is_visible(changed)
    expect is_drying_until(aki, "Mon 10:25 AM") and is_drying_until(ken, "Mon 10:25 AM")

    // Now that he's been told, he can press again at once, or just as the time is running out.
    if each(true, false) {
      wait(24m + 50s)
      ken.set_network(:late_request(20s), only: "/_calls/work/mark_still_wet")
    }

    ken.click("Floor is still wet")
    wait(30s)
    expect is_drying_until(ken, "Mon 10:40 AM")
  })
}

test "a press of Still wet that arrives two minutes after the end counts from then" with scenarios {
  play(() => {
    home = four_rooms()
    home.do_job(home.yuki, "Wax", taking: 10m)
    home.aki.send(press(shown(home, "Hall")))
    seen = shown(home, "Hall")
    wait(77m)
    home.ken.send(press(seen))
    expect "{shown(home, "Hall").value.until}".starts_with("2027-03-01T10:42:0")
  })
}

test "a time that someone else gave a while ago stops neither Still wet nor Dry already"
    with scenarios, test_tabs {
  play(() => {
    home = four_rooms()
    home.do_job(home.yuki, "Wax", taking: 10m)
    (yuki, ken) = (home.open_room(home.yuki, "Hall"), home.open_room(home.ken, "Hall"))
    ken.click("Floor is still wet")
    wait(10s)
    yuki.click("Floor is still wet")
    expect is_drying_until(yuki, "Mon 10:40 AM")
    yuki.click("Floor is still wet")
    expect is_drying_until(yuki, "Mon 10:55 AM")

    wait(10s)
    ken.click("Floor is still wet")
    expect is_drying_until(yuki, "Mon 11:10 AM")
    wait(10s)
    yuki.click("Floor is dry already")
    expect buttons(yuki).is_empty()
  })
}

test "a time that runs out just before Still wet is pressed hasn't changed"
    with scenarios, test_tabs {
  play(() => {
    home = four_rooms()
    home.do_job(home.yuki, "Wax")
    ken = home.open_room(home.ken, "Hall")
    wait(60m + 1s)
    expect ken.count(css(".keep-out")) == 0
    ken.click("Floor is still wet")
    expect is_drying_until(ken, "Mon 10:15 AM")
  })
}

test "someone whose Still wet is overtaken by Dry already is told, though the button has gone"
    with scenarios, test_tabs {
  play(() => {
    home = four_rooms()
    home.do_job(home.yuki, "Wax")
    ken = home.open_room(home.ken, "Hall")
    ken.set_network(:late_request(1s), only: "/_calls/work/mark_still_wet")
    ken.click("Floor is still wet")
    home.yuki.send(Server.work.mark_dry(shown(home, "Hall")))
    wait(2s)
    expect buttons(ken).is_empty() and ken.is_visible(said_dry)
  })
}
