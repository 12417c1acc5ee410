import test_tabs { css }
import server/scenarios
import ./discoveries
import ./family { added }
import ./helpers { Home, new_home }
import ./kit { offered_to }
import ./main { play }
import ./my_job
import ./plan

fn seen_plan(home: Home) -> Seen<List<Version>> {
  Seen.of(home.yuki.send(Server.plan.overview()).jobs.map(it => it.card.version))
}

test "the next year has the listed jobs, with none done and no discoveries"
    with scenarios, test_tabs {
  play(() => {
    (home, hana) = (new_home(), added("Hana", :child))
    home.do_job(hana, home.list_job("Dust", "Ceiling", ["Floor"]))
    home.do_job(hana, home.list_job("Mop", "Floor"))
    home.do_job(
      home.yuki,
      hana.send(Server.discoveries.add(home.form("Mold", "Wall", ["Floor"]))).id,
    )
    tab = home.yuki.open_tab("/plan")
    tab.click("Start the next year")
    tab.click("Start again")
    expect tab.texts(css("tbody a")) == ["Dust", "Mop"]
      and not tab.is_visible("Start the next year")
    expect offered_to(hana) == ["Dust"] and hana.send(Server.my_job.get()).helpers.is_empty()
  })
}

test "the year doesn't end under someone who is working, or has worked since" with scenarios {
  play(() => {
    (home, hana) = (new_home(), added("Hana", :child))
    home.do_job(hana, home.list_job("Dust", "Ceiling"))
    mop = home.list_job("Mop", "Floor")
    earlier = seen_plan(home)
    home.start(hana, mop)
    expect home.yuki.send(Server.next_year.start(earlier)) fails e and e.code == "changed_elsewhere"
    expect home.yuki.send(Server.next_year.start(seen_plan(home))) fails e
      and e.message.contains("still doing “Mop”")
    expect hana.send(Server.my_job.get()).finished_count == 1
  })
}
