import calls { Edit }
import test_tabs { css }
import server/scenarios { becomes_true, wait }
import ./board
import ./family { added }
import ./helpers { new_home }
import ./kit { offered_to, pick_dirtied }
import ./main { play }
import ./my_job
import ./rooms
import ./work

test "a child finds mold, which an adult removes, and the floor is mopped again"
    with scenarios, test_tabs {
  play(() => {
    (home, hana) = (new_home(), added("Hana", :child))
    home.do_job(hana, home.list_job("Mop", "Floor"))
    tab = hana.open_tab("/")
    expect tab.is_visible("Ready for the New Year")
    tab.click("I found something")
    tab.type("What did you find?", "Mold")
    tab.type("Where exactly?", "Behind the cabinet")
    pick_dirtied(tab, "Lounge · Floor")
    tab.click("Add it")
    expect tab.is_visible("Well spotted! 1 finished job will need doing again after it.")
    expect tab.texts(css(".job .standing")) == ["Ready", "Done by Hana, but will need doing again"]
    expect tab.texts(css(".job .badge")) == ["Found by Hana", "Needs an adult"]
      and tab.is_visible("0 of 2 done")
    expect offered_to(hana).is_empty()

    tab.click("My job")
    expect tab.texts(css(".discoveries a")) == ["Mold"]
    home.do_job(home.yuki, home.yuki.send(Server.my_job.get()).offers[0].card.id)
    expect becomes_true(5s, () => tab.is_visible("Dirtied again")) and offered_to(hana) == ["Mop"]
    expect tab.count(css(".discoveries")) == 0
    tab.click("I'll do it")
    wait(1s)
    tab.click("It's done")
    expect tab.texts(css(".helpers .badge")) == ["2 done", "1 done"]
  })
}

test "removing a discovery makes what it would have dirtied finished again" with scenarios {
  play(() => {
    (home, hana, ken) = (new_home(), added("Hana", :child), added("Ken", :adult))
    home.do_job(ken, home.list_job("Wipe", "Shelves", ["Floor"]))
    home.do_job(ken, home.list_job("Mop", "Floor"))
    found = hana.send(Server.discoveries.add(home.form("Cobweb", "Ceiling", ["Shelves"])))
    expect found.redo_count == 2 and hana.send(Server.board.home())[0].state is :work_left

    removal = Server.plan.remove(home.seen(found.id))
    expect ken.send(removal) fails e and e.message == "Only a parent can remove that job."
    hana.send(removal)
    expect hana.send(Server.board.home())[0].state is :finished
  })
}

test "once a parent has changed a child's discovery, the child may take it but not remove it"
    with scenarios {
  play(() => {
    (home, hana) = (new_home(), added("Hana", :child))
    form = home.form("Crumbs", "Sofa")
    id = hana.send(Server.discoveries.add(form)).id
    expect home.start(hana, id) fails e and e.message == "That job needs an adult."
    _ = home.yuki.send(Server.plan.update(id, Edit.of(JobForm { ..form, needs_adult: true }, form)))
    expect hana.send(Server.plan.remove(home.seen(id))) fails e and e.kind is :forbidden
    expect offered_to(hana) == ["Crumbs"]
  })
}

test "a discovery that was taken and handed back can't be removed by its finder" with scenarios {
  play(() => {
    (home, ken) = (new_home(), added("Ken", :adult))
    id = ken.send(Server.discoveries.add(home.form("Mold", "Wall"))).id
    home.start(ken, id)
    ken.send(Server.work.hand_back(home.seen(id), "", none))
    expect ken.send(Server.plan.remove(home.seen(id))) fails e
      and e.message == "Only a parent can remove that job."
  })
}

test "a finder removes their discovery from its menu, which nobody else but a parent has"
    with scenarios, test_tabs {
  play(() => {
    (home, hana) = (new_home(), added("Hana", :child))
    _ = hana.send(Server.discoveries.add(home.form("Mold", "Wall")))
    expect not added("Ken", :adult).open_tab("/rooms/{home.room_id}").is_visible("More for Mold")

    tab = hana.open_tab("/rooms/{home.room_id}")
    tab.click("More for Mold")
    expect not tab.is_visible("Edit")
    tab.click("Remove")
    tab.click(css("dialog button", text: "Remove"))
    expect home.yuki.send(Server.plan.overview()).jobs.is_empty()
  })
}

test "nobody but a parent removes a job that was listed" with scenarios {
  play(() => {
    (home, ken) = (new_home(), added("Ken", :adult))
    removal = Server.plan.remove(home.seen(home.list_job("Mop", "Floor")))
    expect ken.send(removal) fails e and e.kind is :forbidden
  })
}

test "someone is warned if a discovery would dirty what they're cleaning"
    with scenarios, test_tabs {
  play(() => {
    (home, hana) = (new_home(), added("Hana", :child))
    home.start(hana, home.list_job("Mop", "Floor"))
    tab = hana.open_tab("/")
    id = home.yuki.send(Server.discoveries.add(home.form("Cobweb", "Ceiling", ["Floor"]))).id
    expect becomes_true(5s, () => tab.texts(css(".alert .waits li")) == ["Cobweb would dirty it."])
    expect home.start(home.yuki, id) fails e and e.message.contains("someone is cleaning there")

    tab.click("Hand it back")
    tab.click("Hand back")
    expect offered_to(home.yuki) == ["Cobweb"]
  })
}

test "a discovery that would loop through a finished job is refused" with scenarios {
  play(() => {
    home = new_home()
    home.do_job(home.yuki, home.list_job("Dust", "Ceiling", ["Floor"]))
    finding = Server.discoveries.add(home.form("Stain", "Floor", ["Ceiling"]))
    expect added("Ken", :adult).send(finding) fails e and e.message.contains("forever")
  })
}

test "the form for a discovery starts in the room where its finder is working"
    with scenarios, test_tabs {
  play(() => {
    home = new_home()
    porch = helpers.Home { ..home, room_id: home.yuki.send(Server.rooms.add("Porch", :outside)) }
    home.start(home.yuki, porch.list_job("Hose", "Railing"))
    tab = home.yuki.open_tab("/")
    tab.click("I found something")
    expect tab.value("Room") == porch.room_id
  })
}
