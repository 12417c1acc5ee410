// A job on a half-typed surface waits for no dirt, and its drying closes no room. So Enter mustn't
// save one while the field is suggesting the whole name.
import random
import test_tabs { BrowserTab, css }
import server/scenarios
import ./kit { four_rooms, Home, offered_to }
import ./main { play }
import ./rooms { NamedSurface }

// The surface of each job that has this title.
fn saved_on(home: Home, title: Str) -> List<Text> {
  home.cards().filter(it => it.title == title).map(it => Text(it.place.surface))
}

fn type_and_enter(tab: BrowserTab, text: Str, label: Str = "Surface it cleans") {
  tab.type(label, text)
  tab.press("enter")
}

test "Enter picks Floor for Flo, and a second one saves the job" with scenarios, test_tabs {
  play(() => {
    home = four_rooms()
    hall = home.room_id("Hall")
    tab = home.yuki.open_tab("/plan/new?room={hall}")
    tab.type("Job", "Polish")
    tab.type("Minutes to dry afterward", "60")
    type_and_enter(tab, "Flo")
    expect saved_on(home, "Polish") == [] and tab.value("Surface it cleans") == "Floor"
    tab.press("enter")
    expect saved_on(home, "Polish") == ["Floor"]

    home.do_job(home.aki, "Polish")
    expect offered_to(home.ken) == ["Tub"]

    phone = home.ken.open_tab("/found?room={hall}")
    phone.type("What did you find?", "Stain")
    type_and_enter(phone, "flo", "Where exactly?")
    expect saved_on(home, "Stain") == [] and phone.value("Where exactly?") == "Floor"

    tab.visit("/plan/jobs/{home.card("Door").id}")
    type_and_enter(tab, "flo")
    expect saved_on(home, "Door") == ["Door"] and tab.value("Surface it cleans") == "Floor"
    expect home.surface_names("Hall") == ["Door", "Shoe cupboard", "Floor"]
  })
}

fn with_mirrors() -> Home {
  home = four_rooms()
  _ = home.yuki.send(home.editing_room("Bath", form => {
    form.surfaces.push(NamedSurface { id: "frame", name: "Mirror frame" })
    form.surfaces.push(NamedSurface { id: "mirror", name: "Mirror" })
  }))

  home
}

test "Enter saves a whole name or a new one, and the button saves anything"
    with scenarios, test_tabs {
  play(() => {
    home = with_mirrors()
    tab = home.yuki.open_tab("/plan/new?room={home.room_id("Bath")}")
    tab.type("Job", "Wipe")
    type_and_enter(tab, "mirror")
    expect saved_on(home, "Wipe") == ["Mirror"]

    tab.type("Job", "Wipe")
    type_and_enter(tab, "Mir")
    expect saved_on(home, "Wipe") == ["Mirror"] and tab.value("Surface it cleans") == "Mirror frame"
    tab.press("enter")

    tab.type("Job", "Wipe")
    type_and_enter(tab, "Fan")
    tab.type("Job", "Wipe")
    tab.type("Surface it cleans", "Mir")
    tab.click("Add job")
    expect saved_on(home, "Wipe") == ["Mirror", "Mirror frame", "Fan", "Mir"]
    expect home.surface_names("Bath")[4..] == ["Mirror frame", "Mirror", "Fan", "Mir"]
  })
}

test "Enter completes a name that has lost a letter, unless Escape has closed the list"
    with scenarios, test_tabs {
  play(() => {
    (home, is_closed) = (four_rooms(), each(false, true))
    tab = home.yuki.open_tab("/plan/jobs/{home.card("Wax").id}")
    tab.type("Surface it cleans", "Door")
    tab.press("backspace")
    if is_closed { tab.press("escape") }
    tab.press("enter")
    expect saved_on(home, "Wax") == if is_closed { ["Doo"] } else { ["Floor"] }
    expect is_closed or tab.value("Surface it cleans") == "Door"
  })
}

table Form | title_label: Str     | surface_label: Str {
  listing  | "Job"                | "Surface it cleans"
  editing  | "Job"                | "Surface it cleans"
  finding  | "What did you find?" | "Where exactly?"
}

// Opens the form for a job in Bath.
fn Form.open(self, home: Home) -> BrowserTab {
  match self {
    :listing => home.yuki.open_tab("/plan/new?room={home.room_id("Bath")}")
    :editing => home.yuki.open_tab("/plan/jobs/{home.card("Tub").id}")
    :finding => home.ken.open_tab("/found?room={home.room_id("Bath")}")
  }
}

type Spelling = lower | upper | wide | pasted

fn Spelling.of(self, lower: Str) -> Text {
  match self {
    :lower => lower
    :upper => Text(lower.upper_ascii())
    :pasted => "{lower.replace(" ", "  ").replace("o", "o\u{ad}")}\u{200b}"
    :wide => lower.bytes
      .map(c => if c == ' ' {
        "\u{3000}"
      } else {
        "{Char.of(Int(c) + 0xfee0) else panic("a wide letter")}"
      })
      .join("")
  }
}

// Any stretch of one of the names, which is often all of it, and now and then with a slip after it.
fn random_part(edit rng: random.Rng, names: [Text]) -> Text {
  name = names[rng.below(names.size)].lower_ascii()
  from = rng.below(2) * rng.below(name.size)
  to = name.size - rng.below(2) * rng.below(name.size - from)
  "{name[from..to].trim()}{if rng.below(6) == 0 { "z" } else { "" }}"
}

test "on any form, Enter picks a suggestion for part of a name, and otherwise saves"
    with scenarios, test_tabs {
  set_time_limit(2m)
  var rng = random.new(each(1..=40))
  form = Form.all[rng.below(Form.all.size)]
  play(() => {
    home = with_mirrors()
    names = home.surface_names("Bath")
    part = random_part(edit rng, names)
    typed = Spelling.all[rng.below(Spelling.all.size)].of(part)
    whole = names.first_where(it => it.lower_ascii() == part)
    suggested = names.filter(it => part != "" and it.lower_ascii().contains(part))

    tab = form.open(home)
    tab.type(form.title_label, "Wipe")
    tab.type(form.surface_label, typed)
    if whole is none and not suggested.is_empty() {
      expect tab.texts(css("[role=option]")) == suggested
      chosen = rng.below(suggested.size)
      for _ in 0..chosen { tab.press("down") }
      tab.press("enter")
      expect saved_on(home, "Wipe") == [] and tab.value(form.surface_label) == suggested[chosen]
      expect home.surface_names("Bath") == names
    } else {
      tab.press("enter")
      expect saved_on(home, "Wipe") == if part == "" { [] } else { [whole else typed] }
    }
  })
}
