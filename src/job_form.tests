// The fields of a job's form, on each of the three screens that have one.
import random
import test_tabs { BrowserTab, css }
import server/scenarios { becomes_true, stored_rows, TestClient }
import ./kit { four_rooms, Home, lounge, offered_to, pick_dirtied }
import ./main { play }
import ./rooms { NamedSurface }
import ./work

table Screen | title_label: Str     | surface_label: Str  | button: Str {
  adding     | "Job"                | "Surface it cleans" | "Add job"
  editing    | "Job"                | "Surface it cleans" | "Save"
  finding    | "What did you find?" | "Where exactly?"    | "Add it"
}

// Opens the form for a new job in that room, or else for editing the job with that title.
fn Screen.open(self, home: Home, who: TestClient, room: Str, title: Str) -> BrowserTab {
  who.open_tab(match self {
    :adding => "/plan/new?room={home.room_id(room)}"
    :editing => "/plan/jobs/{home.card(title).id}"
    :finding => "/found?room={home.room_id(room)}"
  })
}

test "a job's form can't be saved while the job is in hand or done, and says why"
    with scenarios, test_tabs {
  play(() => {
    home = four_rooms()
    home.start(home.aki, "Door")
    (tab, warning) = (Screen.editing.open(home, home.yuki, "Hall", "Door"), css(".alert.warning"))
    expect tab.has_text(warning, "A job can't be changed while someone has it. Take it back first.")
    expect tab.is_disabled("Save")

    home.finish(home.aki, "Door")
    is_done = "A job that's done can't be changed. Mark it as not done first."
    expect becomes_true(5s, () => tab.has_text(warning, is_done)) and tab.is_disabled("Save")

    home.aki.send(Server.work.reopen(home.seen("Door")))
    expect becomes_true(5s, () => tab.count(warning) == 0) and not tab.is_disabled("Save")
  })
}

// ## The surface that it cleans
//
// A job on a half-typed surface waits for no dirt, and its drying closes no room. So Enter mustn't
// save one while the field is suggesting the whole name.

// The surface of each job that has this title.
fn saved_on(home: Home, title: Str) -> List<Text> {
  home.cards().filter(it => it.title == title).map(it => Text(it.place.surface))
}

fn type_and_enter(tab: BrowserTab, text: Str, label: Str = "Surface it cleans") {
  tab.type(label, text)
  tab.press("enter")
}

test "Enter picks Floor for Flo, and a second one saves the job" with scenarios, test_tabs {
  play(() => {
    home = four_rooms()
    hall = home.room_id("Hall")
    tab = home.yuki.open_tab("/plan/new?room={hall}")
    tab.type("Job", "Polish")
    tab.type("Minutes to dry afterward", "60")
    type_and_enter(tab, "Flo")
    expect saved_on(home, "Polish") == [] and tab.value("Surface it cleans") == "Floor"
    tab.press("enter")
    expect saved_on(home, "Polish") == ["Floor"]

    home.do_job(home.aki, "Polish")
    expect offered_to(home.ken) == ["Tub"]

    phone = home.ken.open_tab("/found?room={hall}")
    phone.type("What did you find?", "Stain")
    type_and_enter(phone, "flo", "Where exactly?")
    expect saved_on(home, "Stain") == [] and phone.value("Where exactly?") == "Floor"

    tab.visit("/plan/jobs/{home.card("Door").id}")
    type_and_enter(tab, "flo")
    expect saved_on(home, "Door") == ["Door"] and tab.value("Surface it cleans") == "Floor"
    expect home.surface_names("Hall") == ["Door", "Shoe cupboard", "Floor"]
  })
}

fn with_mirrors() -> Home {
  home = four_rooms()
  _ = home.yuki.send(home.editing_room("Bath", form => {
    form.surfaces.push(NamedSurface { id: "frame", name: "Mirror frame" })
    form.surfaces.push(NamedSurface { id: "mirror", name: "Mirror" })
  }))

  home
}

test "Enter saves a whole name or a new one, and the button saves anything"
    with scenarios, test_tabs {
  play(() => {
    home = with_mirrors()
    tab = home.yuki.open_tab("/plan/new?room={home.room_id("Bath")}")
    tab.type("Job", "Wipe")
    type_and_enter(tab, "mirror")
    expect saved_on(home, "Wipe") == ["Mirror"]

    tab.type("Job", "Wipe")
    type_and_enter(tab, "Mir")
    expect saved_on(home, "Wipe") == ["Mirror"] and tab.value("Surface it cleans") == "Mirror frame"
    tab.press("enter")

    tab.type("Job", "Wipe")
    type_and_enter(tab, "Fan")
    tab.type("Job", "Wipe")
    tab.type("Surface it cleans", "Mir")
    tab.click("Add job")
    expect saved_on(home, "Wipe") == ["Mirror", "Mirror frame", "Fan", "Mir"]
    expect home.surface_names("Bath")[4..] == ["Mirror frame", "Mirror", "Fan", "Mir"]
  })
}

test "Enter completes a name that has lost a letter, unless Escape has closed the list"
    with scenarios, test_tabs {
  play(() => {
    (home, is_closed) = (four_rooms(), each(false, true))
    tab = home.yuki.open_tab("/plan/jobs/{home.card("Wax").id}")
    tab.type("Surface it cleans", "Door")
    tab.press("backspace")
    if is_closed { tab.press("escape") }
    tab.press("enter")
    expect saved_on(home, "Wax") == if is_closed { ["Doo"] } else { ["Floor"] }
    expect is_closed or tab.value("Surface it cleans") == "Door"
  })
}

type Spelling = lower | upper | wide | pasted

fn Spelling.of(self, lower: Str) -> Text {
  match self {
    :lower => lower
    :upper => Text(lower.upper_ascii())
    :pasted => "{lower.replace(" ", "  ").replace("o", "o\u{ad}")}\u{200b}"
    :wide => lower.bytes
      .map(c => if c == ' ' {
        "\u{3000}"
      } else {
        "{Char.of(Int(c) + 0xfee0) else panic("a wide letter")}"
      })
      .join("")
  }
}

// Any stretch of one of the names, which is often all of it, and now and then with a slip after it.
fn random_part(edit rng: random.Rng, names: [Text]) -> Text {
  name = names[rng.below(names.size)].lower_ascii()
  from = rng.below(2) * rng.below(name.size)
  to = name.size - rng.below(2) * rng.below(name.size - from)
  "{name[from..to].trim()}{if rng.below(6) == 0 { "z" } else { "" }}"
}

test "on any form, Enter picks a suggestion for part of a name, and otherwise saves"
    with scenarios, test_tabs {
  set_time_limit(2m)
  var rng = random.new(each(1..=40))
  screen = Screen.all[rng.below(Screen.all.size)]
  play(() => {
    home = with_mirrors()
    names = home.surface_names("Bath")
    part = random_part(edit rng, names)
    typed = Spelling.all[rng.below(Spelling.all.size)].of(part)
    whole = names.first_where(it => it.lower_ascii() == part)
    suggested = names.filter(it => part != "" and it.lower_ascii().contains(part))

    tab = screen.open(home, if screen is :finding { home.ken } else { home.yuki }, "Bath", "Tub")
    tab.type(screen.title_label, "Wipe")
    tab.type(screen.surface_label, typed)
    if whole is none and not suggested.is_empty() {
      expect tab.texts(css("[role=option]")) == suggested
      chosen = rng.below(suggested.size)
      for _ in 0..chosen { tab.press("down") }
      tab.press("enter")
      expect saved_on(home, "Wipe") == [] and tab.value(screen.surface_label) == suggested[chosen]
      expect home.surface_names("Bath") == names
    } else {
      tab.press("enter")
      expect saved_on(home, "Wipe") == if part == "" { [] } else { [whole else typed] }
    }
  })
}

// ## The surfaces that it dirties
//
// The order of the work is only as good as the dirt that's saved. So whatever someone does in the
// field for it, on any form, the job is saved with all that they named, or they're told why not.

test "a job isn't saved while a surface that it dirties is typed but not chosen"
    with scenarios, test_tabs {
  play(() => {
    home = lounge()
    home.list_job("Mop", "Lounge", "Floor")
    tab = home.yuki.open_tab("/plan/new")
    tab.type("Job", "Dust")
    tab.type("Surface it cleans", "Ceiling")
    tab.type("Surfaces it dirties", "Floor")
    tab.click("Add job")
    expect stored_rows("jobs").size == 1
    expect tab.texts(css(".field-error")) == ["Choose “Floor” from the list, or clear it."]

    pick_dirtied(tab, "Lounge · Floor")
    tab.click("Add job")
    expect offered_to(home.yuki) == ["Dust"]
  })
}

test "a job isn't saved without the 21st surface that it dirties" with scenarios, test_tabs {
  set_time_limit(2m)
  play(() => {
    home = lounge()
    shelves = List.filled_by(20, i => "Shelf {i}")
    for shelf in shelves { home.list_job("Wipe", "Lounge", shelf) }
    home.list_job("Dust", "Lounge", "Ceiling", shelves)
    tab = home.yuki.open_tab("/plan/jobs/{home.card("Dust").id}")
    pick_dirtied(tab, "Lounge · Floor")
    tab.click("Save")
    expect tab.texts(css(".field-error")) == ["Choose up to 20 surfaces."]

    tab.click("Remove: Lounge · Shelf 7")
    tab.click("Save")
    dust = home.card("Dust")
    expect dust.dirties.size == 20 and dust.dirties.last()?.surface == "Floor"
  })
}

test "a job isn't saved while a surface that it dirties has been removed"
    with scenarios, test_tabs {
  play(() => {
    home = four_rooms()
    tab = home.yuki.open_tab("/plan/new?room={home.room_id("Bath")}")
    tab.type("Job", "Fan")
    tab.type("Surface it cleans", "Ceiling")
    pick_dirtied(tab, "Bath · Walls")

    other = home.yuki.open_tab("/rooms/{home.room_id("Bath")}/edit")
    other.click("Remove Walls")
    other.click("Save")
    expect becomes_true(5s, () => tab.texts(css(".chip")) == ["A removed surface ×"])
    tab.click("Add job")
    expect tab.texts(css(".form-error"))
      == ["One of the surfaces that it dirties has been removed. Choose them again."]
    expect home.cards().size == 6

    tab.click("Remove: A removed surface")
    tab.click("Add job")
    expect home.saved_job("Fan") == home.job_form("Fan", "Bath", "Ceiling")
  })
}

type Spot = Int where 0 <= it <= 2

// `write` only types, and `write_and_enter` ends with a key that picks the best match.
type Entry = pick(Spot) | write(Spot) | write_and_enter(Spot) | write_unknown | clear | remove_last
type Entries = List<Entry> where it.size <= 6

const spots: List<Text> = ["Windows", "Shelves", "Floor"]

// What the person has said so far.
data Named { chosen: List<Text>, written: Text = "" }

fn Named.enter(edit self, tab: BrowserTab, entry: Entry) {
  match entry {
    :pick(spot) | :write_and_enter(spot) => {
      if @chosen.has(spots[spot]) { return }
      if entry is :pick(_) {
        pick_dirtied(tab, "Lounge · {spots[spot]}")
      } else {
        @write(tab, spots[spot])
        tab.press("enter")
      }

      @chosen.push(spots[spot])
      @written = ""
    }
    :write(spot) => @write(tab, spots[spot])
    :write_unknown => @write(tab, "Rug")
    :clear => @write(tab, "")
    :remove_last => if @chosen.pop() is some(name) { tab.click("Remove: Lounge · {name}") }
  }
}

fn Named.write(edit self, tab: BrowserTab, text: Str) {
  tab.type("Surfaces it dirties", text)
  @written = text
}

// `dirtied` is how many surfaces are chosen when the form opens.
table Opening | screen: Screen | dirtied: Size {
  adding      | :adding        | 0
  finding     | :finding       | 0
  editing     | :editing       | 1
  nearly_full | :editing       | 19
}

test "a job is saved with all the dirt that was named, or the form says what's wrong" (
  opening: Opening,
  entries: Entries,
) with scenarios, test_tabs {
  set_time_limit(2m)
  play(() => {
    home = lounge()
    var named = Named { chosen: List.filled_by(opening.dirtied, i => "Peg {i}") }
    for name in named.chosen { home.list_job("Wipe", "Lounge", name) }
    screen = opening.screen
    if screen is :editing {
      home.list_job("Unchanged", "Lounge", "Ceiling", named.chosen)
    }

    tab = screen.open(home, home.yuki, "Lounge", "Unchanged")
    tab.type(screen.title_label, "Dust")
    tab.type(screen.surface_label, "Ceiling")
    for entry in entries { named.enter(tab, entry) }
    tab.click(screen.button)

    saved = home.cards().first_where(it => it.title == "Dust")
    if named.written == "" and named.chosen.size <= 20 {
      expect saved?.dirties.map(place => Text(place.surface)) == named.chosen
    } else {
      expect saved is none and tab.count(css(".field-error")) == 1
    }
  })
}
