// After a reload, the page warns of a change only if its reply hadn't come.
import test_tabs { BrowserTab }
import server/scenarios { wait }
import ./kit { hall }
import ./main { play }

fn is_warned(tab: BrowserTab) -> Bool { tab.screen().contains("may not have been saved") }

test "a reload during the thank-you casts no doubt on the job" with scenarios, test_tabs {
  play(() => {
    home = hall()
    home.list_job("Buff", "Hall", "Floor")
    home.start(home.ken, "Buff")
    tab = home.ken.open_tab("/")
    wait(1s)
    tab.click("It's done")
    wait(2s)
    expect tab.is_visible("“Buff” is done. Thank you!")
    tab.reload()
    expect tab.is_visible("1 of 1 job done") and not is_warned(tab)
    expect tab.browser_messages().is_empty()
  })
}

// The presses that take each from start to end, many of them by way of a question or a notice.
table Errand    | presses: [Str] {
  finishing     | ["My job", "It's done", "Not done yet", "I'll do it"]
  handing_back  | ["My job", "Hand it back", "Yes", "Hand back"]
  taking_back   | ["More for Oil", "Take it back", "Yes", "Take back", "Door is dry already"]
  removing_job  | ["More for Dust", "Remove", "Remove"]
  editing_job   | ["More for Dust", "Edit", "Remove job", "Remove"]
  removing_room | ["Edit room", "Remove room", "Remove"]
  next_year     | ["Plan", "Start the next year", "Start again"]
  new_link      | ["Family", "Change Ken", "New sign-in link", "Make a link", "Copy the link"]
  locking_out   | ["Family", "Change Ken", "Lock out"]
}

test "wherever someone stops and reloads, there's no warning if every reply has come"
    with scenarios, test_tabs {
  set_time_limit(2m)
  errand = each(Errand.all)
  count = each(1..=errand.presses.size)
  play(() => {
    home = hall()
    home.list_job("Sort", "Hall", "Shoe cupboard")
    home.do_job(home.ken, "Sort")
    home.list_job("Oil", "Hall", "Door", drying_minutes: 60)
    home.start(home.ken, "Oil")
    home.list_job("Wax", "Hall", "Bench", drying_minutes: 60)
    home.start(home.yuki, "Wax")
    home.list_job("Dust", "Hall", "Lamp")
    tab = home.open_room(home.yuki, "Hall")
    for press in errand.presses[..count] {
      tab.click(press)
      wait(1s)
    }

    tab.reload()
    expect not is_warned(tab) and tab.browser_messages().is_empty()
  })
}

test "a reload does warn of a change whose reply hadn't come" with scenarios, test_tabs {
  play(() => {
    home = hall()
    home.list_job("Buff", "Hall", "Floor")
    home.start(home.yuki, "Buff")
    tab = home.yuki.open_tab("/")
    wait(1s)
    unanswered = each("It's done", "Not done yet")
    if unanswered == "Not done yet" { tab.click("It's done") }
    wait(1s)
    tab.set_network(:late_request(5s))
    tab.click(unanswered)
    tab.reload()
    expect tab.browser_messages() == ["Leave site?"]
    expect is_warned(tab)
    wait(5s)  // for the late request
  })
}
