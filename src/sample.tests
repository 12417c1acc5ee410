import test_tabs
import server/scenarios
import ./family { added }
import ./account { signed_in }
import ./helpers { offered_to }
import ./main { play }
import ./plan

test "a parent loads the sample once, and a child has plenty to start on"
    with scenarios, test_tabs {
  play(() => {
    yuki = signed_in("Yuki")
    tab = yuki.open_tab("/")
    tab.click("Plan the cleaning")
    tab.click("Use the sample home")
    overview = yuki.send(Server.plan.overview())
    expect overview.jobs.size == 26 and overview.never_cleaned.is_empty()
    expect offered_to(added("Hana", :child)).size == 7
    expect yuki.send(Server.sample.load()) fails e and e.message.contains("no rooms yet")
  })
}
