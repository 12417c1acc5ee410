import test_tabs { css }
import server/scenarios
import ./account { signed_in }
import ./main { play }

test "a parent adds rooms, but not two with one name" with scenarios, test_tabs {
  play(() => {
    tab = signed_in("Yuki").open_tab("/")
    for name in ["Kitchen", "Bath", "kitchen"] {
      tab.type("Name", name)
      tab.click("Add room")
    }

    expect tab.texts(css("main li")) == ["Kitchen", "Bath"]
    expect tab.is_visible("There's already a room with that name.")
  })
}
