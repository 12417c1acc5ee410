// The family works from phones, and any text may be one long word, such as a web address.
import test_tabs { BrowserTab, css }
import server/scenarios { TestClient }
import ./family { added }
import ./four_rooms { four_rooms, FourRooms }
import ./main { play }
import ./plan { JobForm }
import ./rooms

fn long(size: Int) -> Text { "W".repeat(size) }

// Returns the adult who handed the long job back.
fn add_long_words(home: FourRooms) -> TestClient {
  home.list_job("Scrub the floor", "Bath", "Floor")
  _ = home.yuki.send(Server.plan.add(JobForm {
    title: "Clean the fan, see https://www.example.com/manuals/fan/cleaning_instructions.pdf",
    room_id: home.room_id("Bath"),
    surface: "Fan",
    dirties: [home.form("Bath").floor_id else panic("Bath has a floor")],
    needs_adult: false,
  }))

  room_id = home.yuki.send(Server.rooms.add(long(40), :other))
  home.reach(long(40), "Hall")
  _ = home.yuki.send(home.editing(long(40), form => { form.surfaces[2].name = long(40) }))
  _ = home.yuki.send(Server.plan.add(JobForm {
    title: long(80),
    note: long(300),
    room_id,
    surface: long(40),
    drying_minutes: 1,
    needs_adult: false,
  }))

  adult = added(long(20), :adult)
  home.give_up(adult, long(80), long(300))
  adult
}

fn expect_to_fit(tab: BrowserTab, width: Int) {
  expect not tab.overflows_horizontally(css("html"))
  for button in tab.bounding_boxes(css(":is(button, .button, nav a):not(table *)")) {
    expect button.x >= 0 and button.x + button.width <= F64(width)
  }
}

fn pages(home: FourRooms, is_parent: Bool) -> List<Text> {
  (bath, room) = (home.room_id("Bath"), home.room_id(long(40)))
  var all: List<Text> = [
    "/rooms/{bath}",
    "/rooms/{room}",
    "/",
    "/rooms",
    "/waiting",
    "/found?room={room}",
    "/account",
  ]
  if is_parent {
    all += ["/plan", "/plan/new?room={room}", "/plan/jobs/{home.card(long(80)).id}"]
    all += ["/rooms/new", "/rooms/{room}/edit", "/family"]
  }

  all
}

type Stage = handed_back | in_hand | drying

test "long words push no button off a phone" with scenarios, test_tabs {
  set_time_limit(2m)
  (stage, width) = (each(Stage.all), each(320, 390))
  play(() => {
    home = four_rooms()
    adult = add_long_words(home)
    if stage is not :handed_back { home.start(adult, long(80)) }
    if stage is :drying { home.finish(adult, long(80)) }
    for (who, is_parent) in [(home.ken, false), (home.yuki, true), (adult, false)] {
      tab = who.open_tab("/")
      tab.resize(width, 800)
      for page in pages(home, is_parent) {
        tab.visit(page)
        expect_to_fit(tab, width)
      }
    }
  })
}
