import test_tabs { BrowserTab, css }
import server/scenarios { becomes_true, wait }
import ./family { added }
import ./kit { lounge }
import ./main { play }

fn summaries(tab: BrowserTab) -> List<Text> { tab.texts(css(".room small")) }

test "a room is finished only once it's done and dry, and nothing would dirty it"
    with scenarios, test_tabs {
  play(() => {
    home = lounge()
    home.add_room("Porch", :outside)
    home.add_room("Attic", :other)
    home.list_job("Dust", "Lounge", "Ceiling")
    home.list_job("Wax", "Lounge", "Floor", drying_minutes: 10)
    home.list_job("Hose", "Porch", "Railing", ["Lounge · Windows"])
    home.do_job(home.yuki, "Dust")
    tab = home.ken.open_tab("/rooms")
    expect summaries(tab) == ["1 of 2 done", "0 of 1 done", "No jobs"]
    expect tab.count(css(".marks .is-done")) == 1 and tab.count(css(".marks .is-ready")) == 2
    expect tab.is_visible("0 of 2 rooms finished") and not tab.is_visible("Add a room")

    home.do_job(home.yuki, "Wax")
    expect becomes_true(5s, () => summaries(tab)[0] == "Work elsewhere will dirty it")
    home.do_job(home.yuki, "Hose")
    expect becomes_true(
      5s,
      () => summaries(tab) == ["Drying until Mon 9:10 AM", "Finished", "No jobs"],
    )
    expect tab.is_visible("1 of 2 rooms finished") and tab.count(css(".hanko")) == 1
    wait(10m)
    expect becomes_true(5s, () => tab.is_visible("2 of 2 rooms finished"))
  })
}

test "each waiting job says what it's waiting for" with scenarios, test_tabs {
  play(() => {
    home = lounge()
    home.list_job("Mop", "Lounge", "Floor")
    home.list_job("Buff", "Lounge", "Windows")
    home.list_job("Wash", "Lounge", "Windows", drying_minutes: 30)
    home.do_job(home.ken, "Wash")
    home.list_job("Sort", "Lounge", "Shelves", ["Floor"])
    home.start(home.ken, "Sort")
    home.list_job("Oil", "Lounge", "Shelves")
    home.list_job("Dust", "Lounge", "Ceiling", ["Floor"])
    tab = home.ken.open_tab("/waiting")
    expect tab.texts(css(".job h3")) == ["Buff", "Oil", "Mop"]
      and tab.is_visible("3 jobs can't be started yet.")
    expect tab.texts(css(".waits li")) == [
      "Windows is drying until Mon 9:30 AM.",
      "Ken is cleaning Shelves.",
      "Sort would dirty it. Ken is on it.",
      "Dust would dirty it.",
    ]
  })
}

test "a room lists its jobs in order, with the buttons that suit each person"
    with scenarios, test_tabs {
  play(() => {
    home = lounge()
    home.list_job("Mop", "Lounge", "Floor")
    home.list_job("Dust", "Lounge", "Ceiling", ["Floor"], needs_adult: true)
    home.list_job("Wash", "Lounge", "Windows")
    home.do_job(home.yuki, "Wash")
    home.list_job("Sort", "Lounge", "Toy box")
    tab = home.open_room(home.ken, "Lounge")
    expect tab.texts(css(".job h3")) == ["Dust", "Wash", "Sort", "Mop"]
    expect tab.texts(css(".job .standing")) == ["Ready", "Done by Yuki", "Ready", "Waiting"]
    expect tab.texts(css(".surfaces small"))
      == ["To be cleaned", "Clean", "No job cleans it", "More dirt is on its way", "To be cleaned"]
    expect tab.count(css("main button")) == 1
    tab.click("Take Sort")
    expect tab.is_visible("Ken is on it, since Mon 9:00 AM") and tab.count(css("main button")) == 0

    parent = home.open_room(home.yuki, "Lounge")
    parent.click("More for Sort")
    parent.click("Take it back")
    parent.click("More for Wash")
    parent.click("Mark as not done")
    expect parent.texts(css(".job .standing")) == ["Ready", "Ready", "Ready", "Waiting"]
  })
}

test "an empty home says so on each screen" with scenarios, test_tabs {
  play(() => {
    tab = added("Hana", :child).open_tab("/")
    expect tab.is_visible("No jobs yet") and not tab.is_visible("Plan the cleaning")
    tab.click("Rooms")
    expect tab.is_visible("The rooms will be here once a parent has added them.")
    tab.click("Waiting")
    expect tab.is_visible("No job is waiting for anything.")
  })
}

test "a room isn't dry, and nor is the home, until its last surface is" with scenarios, test_tabs {
  play(() => {
    home = lounge()
    home.list_job("Wash", "Lounge", "Windows", drying_minutes: 10)
    home.do_job(home.yuki, "Wash")
    home.list_job("Wax", "Lounge", "Floor", drying_minutes: 40)
    home.do_job(home.yuki, "Wax")
    tab = home.yuki.open_tab("/")
    expect tab.is_visible("Everything will be dry by Mon 9:40 AM.")
    tab.click("Rooms")
    expect summaries(tab) == ["Drying until Mon 9:40 AM"]
  })
}

test "a job in hand isn't counted as done, and its holder is offered no other"
    with scenarios, test_tabs {
  play(() => {
    home = lounge()
    home.list_job("Mop", "Lounge", "Floor")
    home.list_job("Wash", "Lounge", "Windows")
    home.list_job("Dust", "Lounge", "Ceiling", ["Floor"])
    home.start(home.yuki, "Dust")
    home.list_job("Sort", "Lounge", "Shelves")
    home.do_job(home.ken, "Sort")
    tab = home.yuki.open_tab("/rooms")
    expect summaries(tab) == ["1 of 4 done"]
    for at, color in ["is-done", "is-held", "is-ready", "is-waiting"] {
      expect tab.count(css(".marks span:nth-child({at + 1}).{color}")) == 1
    }

    tab.visit("/rooms/{home.room_id("Lounge")}")
    expect tab.is_visible("Your job") and not tab.is_visible("Take Wash")
  })
}

test "a job that will be redone is waiting too, and names the other room"
    with scenarios, test_tabs {
  play(() => {
    home = lounge()
    home.add_room("Porch", :outside)
    home.list_job("Polish", "Lounge", "Windows")
    home.do_job(home.yuki, "Polish")
    home.list_job("Hose", "Porch", "Railing", ["Lounge · Windows"])
    tab = home.yuki.open_tab("/waiting")
    expect tab.texts(css(".job h3")) == ["Polish"]
    expect tab.texts(css(".waits li")) == ["Hose (Porch) would dirty it."]
  })
}
