import test_tabs { BrowserTab, css }
import server/scenarios { becomes_true, kill, start, wait }
import ../share/roles { Role }
import ./account { signed_in }
import ./family { added }
import ./kit { lounge, offered_to }
import ./main { play }
import ./plan
import ./sample

pub fn heading(tab: BrowserTab) -> Text { tab.texts(css("h1")).join(" | ") }

test "a child works down from the ceiling, and is never shown the adult's job"
    with scenarios, test_tabs {
  play(() => {
    home = lounge()
    home.list_job("Mop", "Lounge", "Floor")
    home.list_job("Wipe", "Lounge", "Shelves", ["Floor"])
    home.list_job("Dust", "Lounge", "Ceiling", ["Shelves", "Floor"])
    home.list_job("Wash outside", "Lounge", "Windows", needs_adult: true)
    tab = home.ken.open_tab("/")
    expect tab.is_visible("2 jobs are waiting for this one.")
      and tab.is_visible("Fine to dirty: Shelves and Floor")
    for done, title in ["Dust", "Wipe", "Mop"] {
      expect heading(tab) == title and tab.is_visible("{done} of 4 jobs done")
      expect tab.attribute(css(".sun"), "cy") == ["112", "93", "73"][done]
      expect tab.attribute(css("progress"), "value") == "{done}"
      expect not tab.screen().contains("Wash outside")
      tab.click("I'll do it")
      expect tab.texts(css(".helpers small")) == [title] and tab.is_disabled("It's done")
      wait(1s)
      tab.click("It's done")
    }

    expect tab.screen().contains("Everything that's ready needs an adult.")
    expect tab.texts(css(".helpers .badge")) == ["3 done"]
  })
}

test "the slower of two people is told who got the job, and is offered another"
    with scenarios, test_tabs {
  play(() => {
    home = lounge()
    home.list_job("Dust", "Lounge", "Ceiling")
    home.list_job("Wash", "Lounge", "Windows")
    (ken, sora) = (home.ken.open_tab("/"), added("Sora", :child).open_tab("/"))
    sora.set_network(:late_request(2s))
    sora.click("I'll do it")
    ken.click("I'll do it")
    expect becomes_true(10s, () => sora.screen().contains("Ken is doing that job."))
    expect becomes_true(10s, () => heading(sora) == "Wash") and sora.is_visible("Next for you")
  })
}

test "the next job appears by itself once its surface is dry" with scenarios, test_tabs {
  play(() => {
    home = lounge()
    home.list_job("Wax", "Lounge", "Floor", drying_minutes: 20)
    home.list_job("Wax again", "Lounge", "Floor", drying_minutes: 10)
    home.do_job(home.yuki, "Wax")
    tab = home.yuki.open_tab("/")
    wait(19m)
    expect heading(tab) == "Time for a cup of tea"
    expect tab.screen().contains("Every job that's left is taken or waiting.")
    expect becomes_true(70s, () => heading(tab) == "Wax again")
      and tab.is_visible("Dries for 10 min")

    home.do_job(home.yuki, "Wax again")
    expect becomes_true(5s, () => tab.screen().contains("Everything will be dry by Mon 9:30"))
    wait(601s)
    expect heading(tab) == "Ready for the New Year"
  })
}

test "a job is finished once, whatever the network does, and a slip can be undone"
    with scenarios, test_tabs {
  play(() => {
    home = lounge()
    home.list_job("Dust", "Lounge", "Ceiling")
    home.start(home.yuki, "Dust")
    tab = home.yuki.open_tab("/")
    wait(1s)
    tab.set_network(each(:lost_request(1), :lost_reply(1)))
    tab.click("It's done")
    expect becomes_true(45s, () => tab.is_visible("Not done yet"))
    expect tab.texts(css(".helpers .badge")) == ["1 done"]
    tab.click("Not done yet")
    expect becomes_true(5s, () => heading(tab) == "Dust") and tab.is_visible("0 of 1 job done")
  })
}

test "a long list of other jobs starts folded" with scenarios, test_tabs {
  play(() => {
    home = lounge()
    for number in 1..=7 { home.list_job("Job {number}", "Lounge", "Shelf {number}") }
    tab = home.yuki.open_tab("/")
    expect tab.texts(css(".other-offers li span")) == ["Job 2", "Job 3", "Job 4", "Job 5"]
    tab.click("Show 2 more")
    tab.click("Take Job 7")
    expect heading(tab) == "Job 7"
      and tab.is_visible("You're doing")
      and tab.count(css(".other-offers")) == 0
  })
}

test "a job stays in hand through a restart, and an outage is explained" with scenarios, test_tabs {
  play(() => {
    home = lounge()
    home.list_job("Dust", "Lounge", "Ceiling")
    home.start(home.yuki, "Dust")
    tab = home.yuki.open_tab("/")
    wait(1s)
    kill()
    tab.click("It's done")
    wait(1m)
    expect tab.screen().contains("your change may not have been saved")
      and tab.is_visible("You're doing")

    start([])
    expect becomes_true(1m, () => tab.screen().contains("wasn't saved"))
    tab.click("It's done")
    expect becomes_true(30s, () => heading(tab) == "Ready for the New Year")
  })
}

test "only a parent is shown the way to the plan and the family" with scenarios, test_tabs {
  play(() => {
    who = each(Role.child, Role.adult, Role.parent)
    tab = added("Ken", who).open_tab("/")
    extra: List<Text> = if who is :parent { ["Plan", "Family"] } else { [] }
    expect tab.texts(css("nav a")) == ["My job", "Rooms", "Waiting"] + extra
    tab.visit("/plan")
    expect (heading(tab) == "You don't have permission to do that.") == (who is not :parent)
  })
}

test "a child who presses things at random breaks nothing" with scenarios, test_tabs {
  set_time_limit(3m)
  play(() => {
    signed_in("Yuki").send(Server.sample.load())
    hana = added("Hana", :child)
    hana.open_tab("/").run_random_steps(60)
    expect signed_in("Yuki").send(Server.my_job.get()).job_count >= 26
  })
}

test "Not done yet outlasts its screen, is for the latest job, and says if it's too late"
    with scenarios, test_tabs {
  play(() => {
    home = lounge()
    home.list_job("Dust", "Lounge", "Ceiling")
    home.list_job("Wash", "Lounge", "Windows")
    tab = home.ken.open_tab("/")
    for press in ["I'll do it", "It's done", "I'll do it", "It's done", "Rooms"] {
      tab.click(press)
      wait(1s)
    }

    expect tab.is_visible("“Wash” is done. Thank you!") and not tab.screen().contains("“Dust”")
    is_too_late = each(false, true)
    if is_too_late { home.yuki.send(Server.plan.remove(home.seen("Wash"))) }
    tab.click("Not done yet")
    expect tab.screen().contains("That job has been removed.") == is_too_late
    expect offered_to(home.yuki) == if is_too_late { [] } else { ["Wash"] }
  })
}
