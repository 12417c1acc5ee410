import test_tabs { BrowserTab, css, open_tab }
import server/scenarios { anonymous, as_user, becomes_true, TestClient }
import ./family { id_of }
import ./kit { four_rooms, offered_to }
import ./main { play }

pub fn signed_in(name: Str) -> TestClient {
  as_user(name).with_login(anonymous().post_call(Server.account.sign_in(name, "a-password")))
}

pub fn sign_in_by_form(tab: BrowserTab, name: Str, password: Str) {
  tab.type("Name", name)
  tab.type("Password", password)
  tab.click("Sign in")
}

test "signing in takes the right password, which its owner can change" with scenarios, test_tabs {
  play(() => {
    tab = open_tab("/")
    expect not tab.screen().contains("ADMIN_NAME")
    sign_in_by_form(tab, "Yuki", "a-wrong-one")
    expect tab.is_visible("Those details don't match an account.")
    sign_in_by_form(tab, "yuki ", "a-password")
    tab.visit("/account")
    tab.type("Current password", "a-password")
    tab.type("New password", "another-password")
    tab.click("Change password")
    expect tab.is_visible("Your password has been changed.")

    tab.click("Sign out")
    sign_in_by_form(tab, "Yuki", "another-password")
    expect tab.is_visible("Your account")
  })
}

test "a server with no settings starts, and says how to add a parent" with scenarios, test_tabs {
  scenarios.run(main.main, () => { expect open_tab("/").has_text(css(".alert"), "ADMIN_NAME") })
}

test "wherever a visitor lands, the form for signing in is there or one link away"
    with scenarios, test_tabs {
  play(() => {
    tab = open_tab(
      each(
        "/",
        "/account",
        "/family",
        "/found",
        "/waiting",
        "/nowhere",
        "/plan",
        "/plan/new",
        "/plan/jobs/gone",
        "/rooms",
        "/rooms/new",
        "/rooms/gone",
        "/rooms/gone/edit",
        "/welcome",
        "/welcome?name=Hana#abcd-efgh-jkmn-pqrs",
      )
    )

    if not tab.is_visible("Welcome home") { tab.click(css("main a")) }
    sign_in_by_form(tab, "Yuki", "a-password")
    tab.visit("/")
    expect tab.is_visible("No jobs yet")
  })
}

test "a lock-out hides what someone was typing, which is back once they can sign in again"
    with scenarios, test_tabs {
  play(() => {
    home = four_rooms()
    home.start(home.ken, "Door")
    (tab, field) = (home.ken.open_tab("/"), "What did you find?")
    tab.click("I found something")
    tab.type(field, "Mold")
    home.yuki.send(Server.family.set_locked_out(id_of("Ken"), true))
    expect becomes_true(5s, () => tab.is_visible("Your session has ended."))
    expect not tab.is_visible(field)

    home.yuki.send(Server.family.set_locked_out(id_of("Ken"), false))
    sign_in_by_form(tab, "Ken", "a-password")
    expect tab.is_visible(field) and tab.value(field) == "Mold"
    expect not tab.is_visible("Your session has ended.")
    for who in [home.yuki, home.aki, signed_in("Ken")] { expect offered_to(who).has("Door") }
  })
}
