// Handing a job back, having it taken back, and losing it.
import tasks
import test_tabs { BrowserTab, css }
import server/scenarios { becomes_true, kill, start, wait }
import ./family { id_of }
import ./kit { four_rooms, hall, Home, lounge, offered_to, race, statuses }
import ./main { play }
import ./my_job { heading }
import ./next_year
import ./work

// ## Notes, and who is offered it next

fn notes(tab: BrowserTab) -> List<Text> { tab.texts(css(".note")) }

test "a job that's handed back goes to someone else, with its note" with scenarios, test_tabs {
  play(() => {
    home = lounge()
    home.list_job("Dust", "Lounge", "Ceiling")
    home.list_job("Wash", "Lounge", "Windows")
    (ken, yuki) = (home.ken.open_tab("/"), home.yuki.open_tab("/"))
    ken.click("I'll do it")
    expect becomes_true(5s, () => heading(yuki) == "Wash")

    ken.click("Hand it back")
    ken.type("A note for the next person (optional)", "Too high")
    ken.click("Hand back")
    expect heading(ken) == "Wash" and ken.texts(css(".other-offers li span")) == ["Dust"]
    expect becomes_true(5s, () => yuki.is_visible("Ken handed this back: “Too high”"))
  })
}

test "every note stays until the job is finished" with scenarios, test_tabs {
  play(() => {
    home = four_rooms()
    home.give_up(home.ken, "Tub", "I poured bleach in")
    home.give_up(home.aki, "Tub")
    home.give_up(home.ken, "Tub", "Rinsed once")
    home.give_up(home.aki, "Tub")
    home.give_up(home.ken, "Tub")
    expected: List<Text> = [
      "Ken handed this back: “I poured bleach in”",
      "Aki handed this back.",
      "Ken handed this back: “Rinsed once”",
    ]

    (tab, bath) = (home.yuki.open_tab("/"), "/rooms/{home.room_id("Bath")}")
    expect tab.texts(css(".ticket h1")) == ["Tub"] and notes(tab) == expected
    tab.visit(bath)
    expect notes(tab) == expected

    kill()
    start([])
    tab.reload()
    expect notes(tab) == expected
    tab.click("Take Tub")
    tab.visit("/")
    expect tab.is_visible("You're doing") and notes(tab) == expected

    home.finish(home.yuki, "Tub")
    home.yuki.send(Server.work.reopen(home.seen("Tub")))
    tab.visit(bath)
    expect tab.texts(css(".job .standing")) == ["Waiting"] and notes(tab) == []
  })
}

test "a note with nothing visible counts as none" with scenarios, test_tabs {
  play(() => {
    home = four_rooms()
    for note in ["\u{200b}", "\u{3000}", ""] { home.give_up(home.ken, "Tub", note) }
    expect notes(home.yuki.open_tab("/")) == ["Ken handed this back."]
  })
}

test "a job goes last for everyone who handed it back, until the next year"
    with scenarios, test_tabs {
  play(() => {
    home = four_rooms()
    home.give_up(home.ken, "Tub", "Too slippery")
    home.give_up(home.aki, "Tub")
    for who in [home.ken, home.aki] {
      expect offered_to(who) == ["Door", "Sink", "Jars", "Mop", "Wax", "Tub"]
    }

    home.start(home.ken, "Door")
    home.yuki.send(Server.work.take_back(home.seen("Door"), none))
    expect offered_to(home.ken)[0] == "Door"

    home.yuki.send(Server.next_year.start(home.seen_plan()))
    for who in [home.yuki, home.aki, home.ken] {
      tab = who.open_tab("/")
      expect tab.texts(css(".ticket h1")) == ["Tub"] and notes(tab) == []
    }
  })
}

test "a hand-back outlasts a new title, a take-back and its writer's lock-out"
    with scenarios, test_tabs {
  play(() => {
    (home, title) = (four_rooms(), "Scrub the tub")
    home.give_up(home.ken, "Tub", "I poured bleach in")
    _ = home.yuki.send(home.editing_job("Tub", form => { form.title = title }))
    home.start(home.aki, title)
    home.yuki.send(Server.work.take_back(home.seen(title), false))
    expect offered_to(home.ken).last() == title and offered_to(home.aki).first() == title

    home.yuki.send(Server.family.set_locked_out(id_of("Ken"), true))
    expect notes(home.aki.open_tab("/")) == ["Ken handed this back: “I poured bleach in”"]
  })
}

test "a hand-back's note has up to 300 characters, in any script" with scenarios, test_tabs {
  play(() => {
    home = four_rooms()
    home.start(home.ken, "Door")
    (tab, field) = (home.ken.open_tab("/"), "A note for the next person (optional)")
    tab.click("Hand it back")
    tab.type(field, "a".repeat(301))
    tab.click("Hand back")
    expect tab.texts(css(".field-error")) == ["Keep the note to 300 characters."]
      and tab.attribute(field, "aria-invalid") == "true"
    expect home.ken.send(Server.my_job.get()).in_hand?.title == "Door"

    note = "床".repeat(300)
    tab.type(field, note)
    tab.click("Hand back")
    expect home.card("Door").status is :ready
    expect notes(home.open_room(home.ken, "Hall")) == ["Ken handed this back: “{note}”"]
  })
}

// ## A job that's half done may have left its surface wet

// Wax dries for an hour, Buff doesn't, and both clean the hall's floor.
fn hall_to_wax() -> Home {
  home = hall()
  home.list_job("Wax", "Hall", "Floor", drying_minutes: 60)
  home.list_job("Buff", "Hall", "Floor")
  home
}

fn waits(tab: BrowserTab) -> List<Text> { tab.texts(css(".waits li")) }

test "a floor that's handed back wet dries for the job's whole time" with scenarios, test_tabs {
  play(() => {
    home = hall_to_wax()
    home.start(home.yuki, "Wax")
    wait(10m)
    tab = home.yuki.open_tab("/")
    tab.click("Hand it back")
    tab.click("Yes")
    tab.type("A note for the next person (optional)", "half done")
    tab.click("Hand back")
    expect offered_to(home.ken).is_empty()
    expect home.yuki.send(Server.my_job.get()).helpers.all(it => it.done_count == 0)
    expect waits(home.ken.open_tab("/waiting"))
      == List.filled(2, "Hall's floor is drying until Mon 10:10 AM.")

    wait(59m)
    expect offered_to(home.ken).is_empty()
    wait(1m)
    expect offered_to(home.ken) == ["Buff", "Wax"]
    expect home.ken.send(Server.my_job.get()).offers[1].card.remarks.map(it => it.note)
      == ["half done"]
  })
}

test "a job that dries isn't handed back without an answer, and No starts nothing"
    with scenarios, test_tabs {
  play(() => {
    home = hall_to_wax()
    home.start(home.yuki, "Wax")
    tab = home.yuki.open_tab("/")
    tab.click("Hand it back")
    tab.click("Hand back")
    expect offered_to(home.ken) == []
    expect tab.is_visible("Is Floor wet?") and tab.count(css("dialog .field-error")) == 1

    tab.click("No")
    tab.click("Hand back")
    expect offered_to(home.ken) == ["Buff", "Wax"]

    home.start(home.yuki, "Buff")
    tab.reload()
    tab.click("Hand it back")
    expect tab.count(css("dialog input")) == 1
    tab.click("Hand back")
    expect offered_to(home.ken) == ["Buff", "Wax"]
  })
}

test "a parent takes a job back wet, and later says that it has dried" with scenarios, test_tabs {
  play(() => {
    home = hall_to_wax()
    home.start(home.ken, "Wax")
    wait(30m)
    tab = home.open_room(home.yuki, "Hall")
    tab.click("More for Wax")
    tab.click("Take it back")
    expect home.ken.send(Server.my_job.get()).in_hand?.title == "Wax"
    tab.click("Take back")
    expect home.ken.send(Server.my_job.get()).in_hand?.title == "Wax"
    expect tab.is_visible("Is Floor wet?") and tab.count(css("dialog .field-error")) == 1

    tab.click("Yes")
    tab.click("Take back")
    expect tab.is_visible("Keep off: drying until Mon 10:30 AM") and tab.count(css("dialog")) == 0
    expect offered_to(home.ken).is_empty()

    wait(15m)
    tab.click("Floor is dry already")
    expect tab.texts(css(".job .standing")) == ["Ready", "Ready"]
  })
}

test "only a job that dries, and is put back wet, keeps others off its surface" with scenarios {
  play(() => {
    home = hall_to_wax()
    (title, is_wet) = (each("Wax", "Buff"), each(none, some(false), some(true)))
    home.start(home.ken, title)
    reply = if each(true, false) {
      home.ken.post_call(Server.work.hand_back(home.seen(title), "", is_wet))
    } else {
      home.yuki.post_call(Server.work.take_back(home.seen(title), is_wet))
    }

    is_refused = title == "Wax" and is_wet is none
    expect reply.status() == if is_refused { 400 } else { 200 }
    expect (home.ken.send(Server.my_job.get()).in_hand is not none) == is_refused
    expect home.yuki.post_call(Server.work.start(home.seen("Buff"))).status()
      == if title == "Wax" and is_wet != false { 400 } else { 200 }
  })
}

test "someone who reaches for a floor as it's handed back wet doesn't get it" with scenarios {
  play(() => {
    home = hall_to_wax()
    home.start(home.yuki, "Wax")
    (handing_back, taking) =
      (Server.work.hand_back(home.seen("Wax"), "", true), Server.work.start(home.seen("Buff")))
    simulate(only: [], () => {
      replies = race(home.yuki, handing_back, home.ken, taking)
      expect statuses(replies) == [200, 400]
    })
  })
}

test "a parent isn't left to answer for a job that has since gone to someone else"
    with scenarios, test_tabs {
  play(() => {
    home = hall_to_wax()
    home.start(home.ken, "Wax")
    tab = home.open_room(home.yuki, "Hall")
    tab.click("More for Wax")
    tab.click("Take it back")
    tab.click("No")
    home.ken.send(Server.work.hand_back(home.seen("Wax"), "", false))
    home.start(home.aki, "Wax")
    wait(5s)
    tab.click("Take back")
    expect home.aki.send(Server.my_job.get()).in_hand?.title == "Wax"
    expect tab.count(css("dialog .form-error")) == 1
  })
}

// ## Losing a job

test "a job that's lost by a lock-out or a change of role counts as not begun" with scenarios {
  play(() => {
    home = hall()
    home.list_job("Wax", "Hall", "Floor", drying_minutes: 60, needs_adult: true)
    home.start(home.aki, "Wax")
    home.yuki.send(
      each(
        Server.family.set_role(id_of("Aki"), :child),
        Server.family.set_locked_out(id_of("Aki"), true),
      )
    )
    expect offered_to(home.yuki) == ["Wax"]
  })
}

test "a job that a child may do stays with someone who is made a child" with scenarios {
  play(() => {
    home = lounge()
    home.list_job("Dust", "Lounge", "Ceiling")
    home.start(home.aki, "Dust")
    home.yuki.send(Server.family.set_role(id_of("Aki"), :child))
    expect home.aki.send(Server.my_job.get()).in_hand?.title == "Dust"
  })
}
