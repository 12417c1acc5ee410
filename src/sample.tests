import calls { Seen }
import test_tabs
import server/scenarios { wait }
import ./account { signed_in }
import ./board
import ./family { added }
import ./kit { offered_to }
import ./main { play }
import ./my_job
import ./plan
import ./rooms
import ./work

test "a parent loads the sample once, and a child has plenty to start on"
    with scenarios, test_tabs {
  play(() => {
    yuki = signed_in("Yuki")
    tab = yuki.open_tab("/")
    tab.click("Plan the cleaning")
    tab.click("Use the sample home")
    overview = yuki.send(Server.plan.overview())
    expect overview.jobs.size == 26 and overview.never_cleaned.is_empty()
    expect offered_to(added("Hana", :child)).size == 7
    expect yuki.send(Server.sample.load()) fails e and e.message.contains("no rooms yet")
  })
}

test "the sample has its floors and doors, and one parent can work through it" with scenarios {
  play(() => {
    yuki = signed_in("Yuki")
    yuki.send(Server.sample.load())
    for room in yuki.send(Server.rooms.list()) {
      floor = room.form.surfaces.first_where(it => room.form.floor_id == it.id)
      expect floor?.name == if room.form.kind is :tatami { "Tatami" } else { "Floor" }
    }

    overview = yuki.send(Server.plan.overview())
    expect overview.rooms_without_floor.is_empty()
    expect overview.jobs.first_where(it => it.card.title == "Wax the floor")?.card.closes
      == ["Living room", "Tatami room", "Balcony", "Kitchen"]

    var done_count = 0
    loop {
      mine = yuki.send(Server.my_job.get())
      if mine.offers.first() is some(offer) {
        yuki.send(Server.work.start(Seen.of(offer.card.version)))
        in_hand = yuki.send(Server.my_job.get()).in_hand else panic("they took a job")
        _ = yuki.send(Server.work.finish(Seen.of(in_hand.version)))
        done_count += 1
      } else {
        if mine.all_dry_at is none { break }
        wait(15m)
      }
    }

    expect done_count == 26
      and yuki.send(Server.board.home()).count(it => it.state is :finished) == 8
  })
}
