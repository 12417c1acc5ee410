// A job may be handed back many times, by several people, before anyone finishes it.
import test_tabs { BrowserTab, css }
import server/scenarios { kill, start }
import ./kit { four_rooms, offered_to }
import ./main { play }
import ./next_year
import ./work

fn notes(tab: BrowserTab) -> List<Text> { tab.texts(css(".note")) }

test "every note stays until the job is finished" with scenarios, test_tabs {
  play(() => {
    home = four_rooms()
    home.give_up(home.ken, "Tub", "I poured bleach in")
    home.give_up(home.aki, "Tub")
    home.give_up(home.ken, "Tub", "Rinsed once")
    home.give_up(home.aki, "Tub")
    home.give_up(home.ken, "Tub")
    expected: List<Text> = [
      "Ken handed this back: “I poured bleach in”",
      "Aki handed this back.",
      "Ken handed this back: “Rinsed once”",
    ]

    (tab, bath) = (home.yuki.open_tab("/"), "/rooms/{home.room_id("Bath")}")
    expect tab.texts(css(".ticket h1")) == ["Tub"] and notes(tab) == expected
    tab.visit(bath)
    expect notes(tab) == expected

    kill()
    start([])
    tab.reload()
    expect notes(tab) == expected
    tab.click("Take Tub")
    tab.visit("/")
    expect tab.is_visible("You're doing") and notes(tab) == expected

    home.finish(home.yuki, "Tub")
    home.yuki.send(Server.work.reopen(home.seen("Tub")))
    tab.visit(bath)
    expect tab.texts(css(".job .standing")) == ["Waiting"] and notes(tab) == []
  })
}

test "a note with nothing visible counts as none" with scenarios, test_tabs {
  play(() => {
    home = four_rooms()
    for note in ["\u{200b}", "\u{3000}", ""] { home.give_up(home.ken, "Tub", note) }
    expect notes(home.yuki.open_tab("/")) == ["Ken handed this back."]
  })
}

test "a job goes last for everyone who handed it back, until the next year"
    with scenarios, test_tabs {
  play(() => {
    home = four_rooms()
    home.give_up(home.ken, "Tub", "Too slippery")
    home.give_up(home.aki, "Tub")
    for who in [home.ken, home.aki] {
      expect offered_to(who) == ["Door", "Sink", "Jars", "Mop", "Wax", "Tub"]
    }

    home.start(home.ken, "Door")
    home.yuki.send(Server.work.take_back(home.seen("Door"), none))
    expect offered_to(home.ken)[0] == "Door"

    home.yuki.send(Server.next_year.start(home.seen_plan()))
    for who in [home.yuki, home.aki, home.ken] {
      tab = who.open_tab("/")
      expect tab.texts(css(".ticket h1")) == ["Tub"] and notes(tab) == []
    }
  })
}
