import calls { Edit }
import test_tabs { css }
import server/scenarios { becomes_true, wait }
import ./board
import ./kit { four_rooms, lounge, offered_to, pick_dirtied }
import ./main { play }
import ./my_job
import ./work

test "a child finds mold, which an adult removes, and the floor is mopped again"
    with scenarios, test_tabs {
  play(() => {
    home = lounge()
    home.list_job("Mop", "Lounge", "Floor")
    home.do_job(home.ken, "Mop")
    tab = home.ken.open_tab("/")
    expect tab.is_visible("Ready for the New Year")
    tab.click("I found something")
    tab.type("What did you find?", "Mold")
    tab.type("Where exactly?", "Behind the cabinet")
    pick_dirtied(tab, "Lounge · Floor")
    tab.click("Add it")
    expect tab.is_visible("Well spotted! 1 finished job will need doing again after it.")
    expect tab.texts(css(".job .standing")) == ["Ready", "Done by Ken, but will need doing again"]
    expect tab.texts(css(".job .badge")) == ["Found by Ken", "Needs an adult"]
      and tab.is_visible("0 of 2 done")
    expect offered_to(home.ken).is_empty()

    tab.click("My job")
    expect tab.texts(css(".discoveries a")) == ["Mold"]
    home.do_job(home.yuki, offered_to(home.yuki)[0])
    expect becomes_true(5s, () => tab.is_visible("Dirtied again"))
      and offered_to(home.ken) == ["Mop"]
    expect tab.count(css(".discoveries")) == 0
    tab.click("I'll do it")
    wait(1s)
    tab.click("It's done")
    expect tab.texts(css(".helpers .badge")) == ["2 done", "1 done"]
  })
}

test "removing a discovery makes what it would have dirtied finished again" with scenarios {
  play(() => {
    home = lounge()
    home.list_job("Wipe", "Lounge", "Shelves", ["Floor"])
    home.do_job(home.aki, "Wipe")
    home.list_job("Mop", "Lounge", "Floor")
    home.do_job(home.aki, "Mop")
    found = home.discover(home.ken, "Cobweb", "Lounge", "Ceiling", ["Shelves"])
    expect found.redo_count == 2 and home.ken.send(Server.board.home())[0].state is :work_left

    removal = Server.plan.remove(home.seen("Cobweb"))
    expect home.aki.send(removal) fails e and e.message == "Only a parent can remove that job."
    home.ken.send(removal)
    expect home.ken.send(Server.board.home())[0].state is :finished
  })
}

test "removing a discovery gives back what it dirties, unless it was ever finished"
    with scenarios, test_tabs {
  play(() => {
    home = four_rooms()
    home.do_job(home.ken, "Door")
    _ = home.discover(home.aki, "Cobwebs", "Hall", "Lamp", ["Door"])
    tab = home.open_room(home.ken, "Hall")
    door = css(".job:last-child .standing")
    expect tab.texts(css(".job h3")).last() == "Door"
    expect tab.texts(door) == ["Done by Ken, but will need doing again"]

    home.give_up(home.aki, "Cobwebs")
    home.yuki.send(Server.plan.remove(home.seen("Cobwebs")))
    expect becomes_true(5s, () => tab.texts(door) == ["Done by Ken"])

    _ = home.discover(home.aki, "Cobwebs", "Hall", "Lamp", ["Door"])
    home.do_job(home.aki, "Cobwebs")
    home.aki.send(Server.work.reopen(home.seen("Cobwebs")))
    home.yuki.send(Server.plan.remove(home.seen("Cobwebs")))
    tab.reload()
    expect tab.texts(css(".job h3")) == ["Wax", "Door"] and tab.texts(door) == ["Ready"]
    expect tab.texts(css(".job:last-child .badge")) == ["Dirtied again"]
    expect home.ken.send(Server.my_job.get()).helpers.map(it => "{it.name} {it.done_count}")
      == ["Ken 1"]
    expect home.surface_names("Hall").has("Lamp")
  })
}

test "once a parent has changed a child's discovery, the child may take it but not remove it"
    with scenarios {
  play(() => {
    home = lounge()
    form = home.job_form("Crumbs", "Lounge", "Sofa")
    _ = home.ken.send(Server.discoveries.add(form))
    expect home.start(home.ken, "Crumbs") fails e and e.message == "That job needs an adult."
    expect home.saved_job("Crumbs") == JobForm { ..form, needs_adult: true }
    _ = home.yuki.send(home.editing_job("Crumbs", it => { it.needs_adult = false }))
    expect home.ken.send(Server.plan.remove(home.seen("Crumbs"))) fails e and e.kind is :forbidden
    expect offered_to(home.ken) == ["Crumbs"]
  })
}

test "a discovery that was taken and handed back can't be removed by its finder" with scenarios {
  play(() => {
    home = lounge()
    _ = home.discover(home.aki, "Mold", "Lounge", "Wall")
    home.give_up(home.aki, "Mold")
    expect home.aki.send(Server.plan.remove(home.seen("Mold"))) fails e
      and e.message == "Only a parent can remove that job."
  })
}

test "a finder removes their discovery from its menu, which nobody else but a parent has"
    with scenarios, test_tabs {
  play(() => {
    home = lounge()
    _ = home.discover(home.ken, "Mold", "Lounge", "Wall")
    expect not home.open_room(home.aki, "Lounge").is_visible("More for Mold")

    tab = home.open_room(home.ken, "Lounge")
    tab.click("More for Mold")
    expect not tab.is_visible("Edit")
    tab.click("Remove")
    tab.click(css("dialog button", text: "Remove"))
    expect home.cards().is_empty()
  })
}

test "nobody but a parent removes a job that was listed" with scenarios {
  play(() => {
    home = lounge()
    home.list_job("Mop", "Lounge", "Floor")
    removal = Server.plan.remove(home.seen("Mop"))
    expect home.aki.send(removal) fails e and e.kind is :forbidden
  })
}

test "someone is warned if a discovery would dirty what they're cleaning"
    with scenarios, test_tabs {
  play(() => {
    home = lounge()
    home.list_job("Mop", "Lounge", "Floor")
    home.start(home.ken, "Mop")
    tab = home.ken.open_tab("/")
    _ = home.discover(home.yuki, "Cobweb", "Lounge", "Ceiling", ["Floor"])
    expect becomes_true(5s, () => tab.texts(css(".alert .waits li")) == ["Cobweb would dirty it."])
    expect home.start(home.yuki, "Cobweb") fails e
      and e.message.contains("someone is cleaning there")

    tab.click("Hand it back")
    tab.click("Hand back")
    expect offered_to(home.yuki) == ["Cobweb"]
  })
}

test "a discovery that would loop through a finished job is refused" with scenarios {
  play(() => {
    home = lounge()
    home.list_job("Dust", "Lounge", "Ceiling", ["Floor"])
    home.do_job(home.yuki, "Dust")
    expect home.discover(home.aki, "Stain", "Lounge", "Floor", ["Ceiling"]) fails e
      and e.message.contains("forever")
  })
}

test "the form for a discovery starts in the room where its finder is working"
    with scenarios, test_tabs {
  play(() => {
    home = lounge()
    home.add_room("Porch", :outside)
    home.list_job("Hose", "Porch", "Railing")
    home.start(home.yuki, "Hose")
    tab = home.yuki.open_tab("/")
    tab.click("I found something")
    expect tab.value("Room") == home.room_id("Porch")
  })
}
