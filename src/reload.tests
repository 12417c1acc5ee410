// After a reload, the page warns of a change only if its reply hadn't come.
import test_tabs { BrowserTab, css }
import server/scenarios { wait }
import ./family { added }
import ./helpers { new_hall }
import ./main { play }

fn is_warned(tab: BrowserTab) -> Bool { tab.screen().contains("may not have been saved") }

test "a reload during the thank-you casts no doubt on the job" with scenarios, test_tabs {
  play(() => {
    (home, ken) = (new_hall(), added("Ken", :child))
    home.start(ken, home.list_job("Buff", "Floor"))
    tab = ken.open_tab("/")
    wait(1s)
    tab.click("It's done")
    wait(2s)
    expect tab.is_visible("“Buff” is done. Thank you!")
    tab.reload()
    expect tab.is_visible("1 of 1 job done") and not is_warned(tab)
    expect tab.browser_messages().is_empty()
  })
}
