import test_tabs { css }
import server/scenarios
import ./kit { lounge, offered_to }
import ./main { play }
import ./my_job

test "the next year has the listed jobs, with none done and no discoveries"
    with scenarios, test_tabs {
  play(() => {
    home = lounge()
    home.list_job("Dust", "Lounge", "Ceiling", ["Floor"])
    home.do_job(home.ken, "Dust")
    home.list_job("Mop", "Lounge", "Floor")
    home.do_job(home.ken, "Mop")
    _ = home.discover(home.ken, "Mold", "Lounge", "Wall", ["Floor"])
    home.do_job(home.yuki, "Mold")
    tab = home.yuki.open_tab("/plan")
    tab.click("Start the next year")
    tab.click("Start again")
    expect tab.texts(css("tbody a")) == ["Dust", "Mop"]
      and not tab.is_visible("Start the next year")
    expect offered_to(home.ken) == ["Dust"]
      and home.ken.send(Server.my_job.get()).helpers.is_empty()
  })
}

test "the year doesn't end under someone who is working, or has worked since" with scenarios {
  play(() => {
    home = lounge()
    home.list_job("Dust", "Lounge", "Ceiling")
    home.do_job(home.ken, "Dust")
    home.list_job("Mop", "Lounge", "Floor")
    earlier = home.seen_plan()
    home.start(home.ken, "Mop")
    expect home.yuki.send(Server.next_year.start(earlier)) fails e and e.code == "changed_elsewhere"
    expect home.yuki.send(Server.next_year.start(home.seen_plan())) fails e
      and e.message.contains("still doing “Mop”")
    expect home.ken.send(Server.my_job.get()).finished_count == 1
  })
}
