// The family works from phones, and any text may be one long word, such as a web address.
import test_tabs { BrowserTab, css, role }
import server/scenarios { wait }
import ../share/words { Label, Title }
import ./discoveries
import ./family { added }
import ./kit { four_rooms, Home, pick_dirtied }
import ./main { play }
import ./plan { JobForm }

// Each is one word that's as long as it may be, and is told from the others by its last letter.
fn word(size: Int, last: Str) -> Text { "{"W".repeat(size - 1)}{last}" }

const outer: Label = word(40, "A")
const inner: Label = word(40, "B")
const floor: Label = word(40, "C")
const wax: Title = word(80, "D")
const wipe: Title = word(80, "E")

// `wax` wets the outer room's floor and dirties the inner room, whose floor `wipe` cleans. There's
// also a discovery, a room with no floor, and dirt that no job cleans.
fn crammed_home() -> Home {
  home = Home {
    yuki: added(word(20, "F"), :parent),
    aki: added(word(20, "G"), :adult),
    ken: added(word(20, "H"), :child),
  }

  (bare, ledge, wall, note) = (word(40, "I"), word(40, "J"), word(40, "K"), word(300, "W"))
  for room in [Text(outer), Text(inner), bare] {
    home.add_room(room, :other)
    _ = home.yuki.send(home.editing_room(room, form => {
      for at, name in [ledge, wall, Text(floor)] { form.surfaces[at].name = name }
      if room == bare { form.floor_id = none }
    }))
  }

  home.reach(inner, outer)
  dirties = [ledge, wall, Text(floor)].map(name => "{inner} · {name}")
  for form in [
    home.job_form(wax, outer, floor, dirties, drying_minutes: 1_439),
    home.job_form(wipe, inner, floor),
    home.job_form(word(80, "L"), outer, ledge),
  ] {
    _ = home.yuki.send(Server.plan.add(JobForm { ..form, note }))
  }

  found = home.job_form(word(80, "M"), outer, wall)
  _ = home.ken.send(Server.discoveries.add(JobForm { ..found, note }))
  home.give_up(home.aki, wax, note)
  home.give_up(home.ken, wax)
  home
}

// At each width, the page doesn't scroll sideways, and nothing on it is off the screen, spills out
// of its box or is cut off. That leaves out Plan's table, what's typed in a field of one line, and
// what's only for screen readers.
fn expect_to_fit(tab: BrowserTab) {
  tags = "a, button, h1, h2, h3, label, legend, li, nav, p, small, span, strong, ul"
  boxes = "dialog, fieldset, form, header, main, .card, .row, .stack, [role]"
  parts = css(":is({tags}, {boxes}):not(table *, :has(> table), input, .sr-only, .sr-only *)")
  for width in [320, 390, 660, 900, 1280] {
    tab.resize(width, 800)
    expect not tab.overflows_horizontally(css("html")) and not tab.overflows_horizontally(parts)
    for box in tab.bounding_boxes(parts) { expect box.x >= 0 and box.x + box.width <= F64(width) }
  }
}

fn pages(home: Home, is_parent: Bool) -> List<Text> {
  room = home.room_id(outer)
  var all: List<Text> = ["/", "/rooms", "/waiting", "/account", "/found?room={room}"]
  all += ["/rooms/{room}", "/rooms/{home.room_id(inner)}"]
  if is_parent {
    all += ["/plan", "/plan/new?room={room}", "/plan/jobs/{home.card(wax).id}"]
    all += ["/rooms/new", "/rooms/{room}/edit", "/family"]
  }

  all
}

type Stage = handed_back | in_hand | drying

test "any text within its limit fits each screen, from 320 px up" with scenarios, test_tabs {
  set_time_limit(2m)
  (stage, is_parent) = (each(Stage.all), each(false, true))
  play(() => {
    home = crammed_home()
    if stage is not :handed_back { home.start(home.aki, wax) }
    if stage is :drying { home.finish(home.aki, wax) }
    tab = if is_parent { home.yuki.open_tab("/") } else { home.ken.open_tab("/") }
    for page in pages(home, is_parent) {
      tab.visit(page)
      expect_to_fit(tab)
    }
  })
}

test "a web address in one job's title pushes no other job's button off a phone"
    with scenarios, test_tabs {
  play(() => {
    home = four_rooms()
    title = "Clean the fan, see https://www.example.com/manuals/fan/cleaning_instructions.pdf"
    home.list_job("Scrub the floor", "Bath", "Floor")
    home.list_job(title, "Bath", "Fan", ["Floor"])
    for who in [home.ken, home.yuki] { expect_to_fit(home.open_room(who, "Bath")) }
  })
}

test "the longest text fits as a job is taken back, handed back and finished"
    with scenarios, test_tabs {
  set_time_limit(2m)
  play(() => {
    home = crammed_home()
    home.start(home.aki, wax)
    (tab, phone) = (home.open_room(home.yuki, outer), home.aki.open_tab("/"))
    for button in ["More for {wax}", "Take it back"] {
      tab.click(button)
      expect_to_fit(tab)
    }

    wait(1s)
    for button in ["Hand it back", "Keep it", "It's done"] {
      phone.click(button)
      expect_to_fit(phone)
    }

    expect phone.is_visible("Not done yet")
  })
}

test "the longest text fits a job's form, with its suggestions and its refusals"
    with scenarios, test_tabs {
  set_time_limit(2m)
  play(() => {
    home = crammed_home()
    (tab, dirt) = (home.yuki.open_tab("/plan/new?room={home.room_id(inner)}"), "{outer} · {floor}")
    tab.type("Job", wipe)
    tab.type("Surface it cleans", "W")
    expect_to_fit(tab)
    tab.type("Surface it cleans", floor)
    tab.type("Surfaces it dirties", dirt)
    expect_to_fit(tab)
    tab.press("escape")
    tab.click("Add job")
    expect tab.has_text(css(".field-error"), dirt)
    expect_to_fit(tab)

    pick_dirtied(tab, dirt)
    tab.press("escape")
    tab.click("Add job")
    expect tab.has_text(css(".form-error"), "forever")
    expect_to_fit(tab)
    tab.click("Remove: {dirt}")
    tab.press("escape")
    tab.click("Add job")
    expect_to_fit(tab)

    tab.visit("/plan/jobs/{home.card(wax).id}")
    tab.click("Remove job")
    expect_to_fit(tab)
    tab.visit("/found")
    expect_to_fit(tab)
  })
}

test "the longest text fits a room's form, with a refusal and with someone else's change"
    with scenarios, test_tabs {
  set_time_limit(2m)
  play(() => {
    home = crammed_home()
    tab = home.yuki.open_tab("/rooms/{home.room_id(outer)}/edit")
    tab.click("Remove room")
    expect_to_fit(tab)
    tab.click(css("dialog button", text: "Remove"))
    expect tab.has_text(css("#notices"), "Change that first.")
    expect_to_fit(tab)

    tab.visit("/rooms/{home.room_id(inner)}/edit")
    tab.type("Name", word(40, "N"))
    _ = home.yuki.send(home.editing_room(inner, form => { form.name = word(40, "O") }))
    wait(5s)
    tab.click("Save")
    expect tab.is_visible("Keep mine")
    expect_to_fit(tab)
  })
}

test "the longest text fits Plan's filter, and the screens for accounts" with scenarios, test_tabs {
  set_time_limit(2m)
  play(() => {
    (tab, name) = (crammed_home().yuki.open_tab("/plan"), word(20, "P"))
    tab.click(css("button:not(table *)", text: "Room"))
    expect_to_fit(tab)

    tab.visit("/family")
    tab.type("Their name", name)
    for button in [
      "Add to the family",
      "Close",
      "Change {name}",
      role(:menuitem, "New sign-in link"),
    ] {
      tab.click(button)
      expect_to_fit(tab)
    }

    for page in ["/account", "/welcome?name={name}"] {
      tab.visit(page)
      expect_to_fit(tab)
    }
  })
}
