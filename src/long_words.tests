// The family works from phones, and any text may be one long word, such as a web address.
import test_tabs { BrowserTab, css, role }
import server/scenarios { TestClient, wait }
import ../share/words { Label, Title }
import ./discoveries
import ./family { added }
import ./kit { four_rooms, Home, pick_dirtied }
import ./main { play }
import ./plan { JobForm }
import ./rooms

fn long(size: Int) -> Text { "W".repeat(size) }

// Returns the adult who handed the long job back.
fn add_long_words(home: Home) -> TestClient {
  home.list_job("Scrub the floor", "Bath", "Floor")
  _ = home.yuki.send(Server.plan.add(JobForm {
    title: "Clean the fan, see https://www.example.com/manuals/fan/cleaning_instructions.pdf",
    room_id: home.room_id("Bath"),
    surface: "Fan",
    dirties: [home.room_form("Bath").floor_id else panic("Bath has a floor")],
    needs_adult: false,
  }))

  room_id = home.yuki.send(Server.rooms.add(long(40), :other))
  home.reach(long(40), "Hall")
  _ = home.yuki.send(home.editing_room(long(40), form => { form.surfaces[2].name = long(40) }))
  _ = home.yuki.send(Server.plan.add(JobForm {
    title: long(80),
    note: long(300),
    room_id,
    surface: long(40),
    drying_minutes: 1,
    needs_adult: false,
  }))

  adult = added(long(20), :adult)
  home.give_up(adult, long(80), long(300))
  adult
}

fn expect_to_fit(tab: BrowserTab, width: Int) {
  tab.resize(width, 800)
  expect not tab.overflows_horizontally(css("html"))
  for button in tab.bounding_boxes(css(":is(button, .button, nav a):not(table *)")) {
    expect button.x >= 0 and button.x + button.width <= F64(width)
  }
}

fn pages(home: Home, is_parent: Bool) -> List<Text> {
  (bath, room) = (home.room_id("Bath"), home.room_id(long(40)))
  var all: List<Text> = [
    "/rooms/{bath}",
    "/rooms/{room}",
    "/",
    "/rooms",
    "/waiting",
    "/found?room={room}",
    "/account",
  ]
  if is_parent {
    all += ["/plan", "/plan/new?room={room}", "/plan/jobs/{home.card(long(80)).id}"]
    all += ["/rooms/new", "/rooms/{room}/edit", "/family"]
  }

  all
}

type Stage = handed_back | in_hand | drying

test "long words push no button off a phone" with scenarios, test_tabs {
  set_time_limit(2m)
  stage = each(Stage.all)
  play(() => {
    home = four_rooms()
    adult = add_long_words(home)
    if stage is not :handed_back { home.start(adult, long(80)) }
    if stage is :drying { home.finish(adult, long(80)) }
    for (who, is_parent) in [(home.ken, false), (home.yuki, true)] {
      tab = who.open_tab("/")
      for page in pages(home, is_parent) {
        tab.visit(page)
        for width in [320, 390] { expect_to_fit(tab, width) }
      }
    }
  })
}

// ## Every text at its limit

// Each is one word that's as long as it may be, and is told from the others by its last letter.
fn word(size: Int, last: Str) -> Text { "{long(size - 1)}{last}" }

const outer: Label = word(40, "A")
const inner: Label = word(40, "B")
const floor: Label = word(40, "C")
const wax: Title = word(80, "D")
const wipe: Title = word(80, "E")

// `wax` wets the outer room's floor and dirties the inner room, whose floor `wipe` cleans. There's
// also a discovery, a room with no floor, and dirt that no job cleans.
fn crammed_home() -> Home {
  home = Home {
    yuki: added(word(20, "F"), :parent),
    aki: added(word(20, "G"), :adult),
    ken: added(word(20, "H"), :child),
  }

  (bare, ledge, wall, note) = (word(40, "I"), word(40, "J"), word(40, "K"), long(300))
  for room in [Text(outer), Text(inner), bare] {
    _ = home.yuki.send(Server.rooms.add(room, :other))
    _ = home.yuki.send(home.editing_room(room, form => {
      for at, name in [ledge, wall, Text(floor)] { form.surfaces[at].name = name }
      if room == bare { form.floor_id = none }
    }))
  }

  home.reach(inner, outer)
  dirties = home.room_form(inner).surfaces.map(it => it.id)
  form = JobForm {
    title: wax,
    note,
    room_id: home.room_id(outer),
    surface: floor,
    needs_adult: false,
  }

  _ = home.yuki.send(Server.plan.add(JobForm { ..form, drying_minutes: 1_439, dirties }))
  _ = home.yuki.send(Server.plan.add(JobForm { ..form, title: wipe, room_id: home.room_id(inner) }))
  _ = home.yuki.send(Server.plan.add(JobForm { ..form, title: word(80, "L"), surface: ledge }))
  _ = home.ken.send(Server.discoveries.add(JobForm { ..form, title: word(80, "M"), surface: wall }))
  home.give_up(home.aki, wax, note)
  home.give_up(home.ken, wax)
  home
}

// At each width, the page doesn't scroll sideways, and nothing on it is off the screen, spills out
// of its box or is cut off. That leaves out Plan's table, what's typed in a field of one line, and
// what's only for screen readers.
fn expect_all_to_fit(tab: BrowserTab) {
  tags = "a, button, h1, h2, h3, label, legend, li, nav, p, small, span, strong, ul"
  boxes = "dialog, fieldset, form, header, main, .card, .row, .stack, [role]"
  parts = css(":is({tags}, {boxes}):not(table *, :has(> table), input, .sr-only, .sr-only *)")
  for width in [320, 390, 660, 900, 1280] {
    tab.resize(width, 800)
    expect not tab.overflows_horizontally(css("html")) and not tab.overflows_horizontally(parts)
    for box in tab.bounding_boxes(parts) { expect box.x >= 0 and box.x + box.width <= F64(width) }
  }
}

test "any text within its limit fits each screen, from 320 px up" with scenarios, test_tabs {
  set_time_limit(2m)
  stage = each(Stage.all)
  play(() => {
    home = crammed_home()
    if stage is not :handed_back { home.start(home.aki, wax) }
    if stage is :drying { home.finish(home.aki, wax) }
    tab = home.yuki.open_tab("/")
    rooms = [outer, inner].map(name => "/rooms/{home.room_id(name)}")
    for page in rooms + ["/", "/rooms", "/waiting", "/plan"] {
      tab.visit(page)
      expect_all_to_fit(tab)
    }
  })
}

test "it fits as a job is taken back, handed back and finished" with scenarios, test_tabs {
  set_time_limit(2m)
  play(() => {
    home = crammed_home()
    home.start(home.aki, wax)
    (tab, phone) = (home.open_room(home.yuki, outer), home.aki.open_tab("/"))
    for button in ["More for {wax}", "Take it back"] {
      tab.click(button)
      expect_all_to_fit(tab)
    }

    wait(1s)
    for button in ["Hand it back", "Keep it", "It's done"] {
      phone.click(button)
      expect_all_to_fit(phone)
    }

    expect phone.is_visible("Not done yet")
  })
}

test "it fits a job's form, with its suggestions and its refusals" with scenarios, test_tabs {
  set_time_limit(2m)
  play(() => {
    home = crammed_home()
    (tab, dirt) = (home.yuki.open_tab("/plan/new?room={home.room_id(inner)}"), "{outer} · {floor}")
    tab.type("Job", wipe)
    tab.type("Surface it cleans", "W")
    expect_all_to_fit(tab)
    tab.type("Surface it cleans", floor)
    tab.type("Surfaces it dirties", dirt)
    expect_all_to_fit(tab)
    tab.press("escape")
    tab.click("Add job")
    expect tab.has_text(css(".field-error"), dirt)
    expect_all_to_fit(tab)

    pick_dirtied(tab, dirt)
    tab.press("escape")
    tab.click("Add job")
    expect tab.has_text(css(".form-error"), "forever")
    expect_all_to_fit(tab)
    tab.click("Remove: {dirt}")
    tab.press("escape")
    tab.click("Add job")
    expect_all_to_fit(tab)

    tab.visit("/plan/jobs/{home.card(wax).id}")
    tab.click("Remove job")
    expect_all_to_fit(tab)
    tab.visit("/found")
    expect_all_to_fit(tab)
  })
}

test "it fits a room's form, with a refusal and with someone else's change"
    with scenarios, test_tabs {
  set_time_limit(2m)
  play(() => {
    home = crammed_home()
    tab = home.yuki.open_tab("/rooms/{home.room_id(outer)}/edit")
    tab.click("Remove room")
    expect_all_to_fit(tab)
    tab.click(css("dialog button", text: "Remove"))
    expect tab.has_text(css("#notices"), "Change that first.")
    expect_all_to_fit(tab)

    tab.visit("/rooms/{home.room_id(inner)}/edit")
    tab.type("Name", word(40, "N"))
    _ = home.yuki.send(home.editing_room(inner, form => { form.name = word(40, "O") }))
    wait(5s)
    tab.click("Save")
    expect tab.is_visible("Keep mine")
    expect_all_to_fit(tab)
  })
}

test "it fits Plan's filter, and the screens for accounts" with scenarios, test_tabs {
  set_time_limit(2m)
  play(() => {
    (tab, name) = (crammed_home().yuki.open_tab("/plan"), word(20, "P"))
    tab.click(css("button:not(table *)", text: "Room"))
    expect_all_to_fit(tab)

    tab.visit("/family")
    tab.type("Their name", name)
    for button in [
      "Add to the family",
      "Close",
      "Change {name}",
      role(:menuitem, "New sign-in link"),
    ] {
      tab.click(button)
      expect_all_to_fit(tab)
    }

    for page in ["/account", "/welcome?name={name}"] {
      tab.visit(page)
      expect_all_to_fit(tab)
    }
  })
}
