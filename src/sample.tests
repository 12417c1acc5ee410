import calls { Seen }
import test_tabs { css, open_tab }
import server/scenarios { wait }
import ./account { sign_in_by_form, signed_in }
import ./board
import ./family { added }
import ./kit { offered_to }
import ./main { play }
import ./my_job { heading }
import ./plan
import ./rooms
import ./work

test "a parent loads the sample once, and a child has plenty to start on"
    with scenarios, test_tabs {
  play(() => {
    yuki = signed_in("Yuki")
    tab = yuki.open_tab("/")
    tab.click("Plan the cleaning")
    tab.click("Use the sample home")
    overview = yuki.send(Server.plan.overview())
    expect overview.jobs.size == 26 and overview.never_cleaned.is_empty()
    expect offered_to(added("Hana", :child)).size == 7
    expect yuki.send(Server.sample.load()) fails e and e.message.contains("no rooms yet")
  })
}

test "the sample has its floors and doors, and one parent can work through it" with scenarios {
  play(() => {
    yuki = signed_in("Yuki")
    yuki.send(Server.sample.load())
    for room in yuki.send(Server.rooms.list()) {
      floor = room.form.surfaces.first_where(it => room.form.floor_id == it.id)
      expect floor?.name == if room.form.kind is :tatami { "Tatami" } else { "Floor" }
    }

    overview = yuki.send(Server.plan.overview())
    expect overview.rooms_without_floor.is_empty()
    expect overview.jobs.first_where(it => it.card.title == "Wax the floor")?.card.closes
      == ["Living room", "Tatami room", "Balcony", "Kitchen"]

    var done_count = 0
    loop {
      mine = yuki.send(Server.my_job.get())
      if mine.offers.first() is some(offer) {
        yuki.send(Server.work.start(Seen.of(offer.card.version)))
        in_hand = yuki.send(Server.my_job.get()).in_hand else panic("they took a job")
        _ = yuki.send(Server.work.finish(Seen.of(in_hand.version)))
        done_count += 1
      } else {
        if mine.all_dry_at is none { break }
        wait(15m)
      }
    }

    expect done_count == 26
      and yuki.send(Server.board.home()).count(it => it.state is :finished) == 8
  })
}

test "README.md's first job goes as it says" with scenarios, test_tabs {
  play(() => {
    tab = open_tab("/")
    sign_in_by_form(tab, "Yuki", "a-password")
    tab.click("Plan")
    tab.click("Use the sample home")
    tab.click("Family")
    tab.type("Their name", "Ken")
    tab.click("Add to the family")
    tab.click("Copy the link")

    link = "/welcome{(tab.copied() else "").cut_text("/welcome").1 else ""}"
    ken = open_tab(link, browser: "private")
    ken.type("Choose a password", "a-password")
    ken.click("Start cleaning")
    expect heading(ken) == "Hose down the window screens"
    ken.click("I'll do it")
    wait(1s)
    ken.click("It's done")
    expect ken.is_visible("1 of 26 jobs done") and heading(ken) == "Beat and air the futons"
  })
}
