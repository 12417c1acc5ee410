// A job on a second "Floor" wouldn't wait for the dirt on the first. So however a room's or a
// surface's name is typed, it has to mean the same place.
import calls { Edit }
import test_tabs { css, role }
import server/saved_state
import server/scenarios
import ../share/words { Label, Title }
import ./discoveries
import ./kit { empty_home, four_rooms, hall, Home, offered_to }
import ./main { play }
import ./plan
import ./rooms { NamedSurface }
import ./state { Room, Surface }
import ./surfaces { find_or_add_surface }

test "a job on a surface that's typed in wide letters waits for its dirt"
    with scenarios, test_tabs {
  play(() => {
    home = hall()
    home.list_job("Dust the lamp", "Hall", "Lamp", ["Floor"])
    home.list_job("Mop", "Hall", "Ｆｌｏｏｒ")
    _ = home.discover(home.ken, "Stain", "Hall", "ｆｌｏｏｒ")
    expect offered_to(home.yuki) == ["Dust the lamp"] and home.surface_names("Hall").size == 4
    expect home.ken.open_tab("/waiting").texts(css(".waits li"))
      == List.filled(2, "Dust the lamp would dirty it.")

    home.list_job("Sweep", "Hall", "床")
    expect offered_to(home.yuki) == ["Dust the lamp", "Sweep"]
      and home.surface_names("Hall").size == 5
  })
}

test "a room's name is taken in any width" with scenarios {
  play(() => {
    home = hall()
    home.add_room("トイレ2", :toilet)
    for name in ["ﾄｲﾚ２", "Ｈａｌｌ"] {
      expect home.add_room(name, :other) fails e
        and e.message == "There's already a room with that name."
    }

    home.add_room("トイレ3", :toilet)
  })
}

test "a job's form finds a surface that's spelled another way" with scenarios, test_tabs {
  play(() => {
    home = hall()
    home.list_job("Wash", "Hall", "ガラス")
    tab = home.yuki.open_tab("/plan/new")
    (typed, name) = each(
      ("ｶﾞﾗｽ", "ガラス"),
      ("ｆｌｏｏｒ", "Floor"),
      ("Flo\u{ad}or\u{200b}", "Floor"),
      ("Shoe  cupboard", "Shoe cupboard"),
    )
    tab.type("Surface it cleans", typed)
    expect tab.texts(css("[role=option]")) == [name]
      and not tab.is_visible("This will be added to the room.")
    tab.type("Surfaces it dirties", typed)
    expect tab.texts(css("[role=option]")) == ["Hall · {name}"]
  })
}

test "a title or a name of one zero-width space is refused at its field" with scenarios, test_tabs {
  play(() => {
    home = four_rooms()
    (hall, wax) = (home.room_id("Hall"), home.card("Wax").id)
    (title, name) =
      ("Say what the job is, in up to 80 characters.", "Enter a name of up to 40 characters.")
    (page, field, button, message) = each(
      ("/plan/new", "Job", "Add job", title),
      ("/plan/new", "Surface it cleans", "Add job", name),
      ("/plan/jobs/{wax}", "Job", "Save", title),
      ("/plan/jobs/{wax}", "Surface it cleans", "Save", name),
      ("/found", "What did you find?", "Add it", title),
      ("/found", "Where exactly?", "Add it", name),
      ("/rooms/new", "Name", "Add room", name),
      ("/rooms/{hall}/edit", "Name", "Save", name),
      ("/rooms/{hall}/edit", "Surface 2", "Save", name),
    )
    before = (home.yuki.send(Server.plan.overview()), home.yuki.send(Server.rooms.list()))

    tab = home.yuki.open_tab(page)
    for other in ["Job", "Surface it cleans", "What did you find?", "Where exactly?"] {
      if tab.count(role(:field, other)) > 0 { tab.type(other, "Nook") }
    }

    tab.type(field, "\u{200b}")
    tab.click(button)
    expect tab.texts(css(".field-error")) == [message]
      and tab.attribute(role(:field, field), "aria-invalid") == "true"
    expect (home.yuki.send(Server.plan.overview()), home.yuki.send(Server.rooms.list())) == before
  })
}

test "invisible characters and more spaces make no new place" with scenarios, test_tabs {
  play(() => {
    home = four_rooms()
    expect home.add_room("Hall\u{200b}", :other) fails e
      and e.message == "There's already a room with that name."

    for typed in ["Floor\u{200b}", "Flo\u{ad}or", "Sink top", "Sink  top", "Sinktop"] {
      home.list_job(typed, "Hall", typed)
    }

    expect home.cards()[6..].map(it => Text(it.place.surface))
      == ["Floor", "Floor", "Sink top", "Sink top", "Sinktop"]
    expect home.room_form("Hall").surfaces.size == 5
  })
}

test "emoji and rare kanji are accepted, and shown as typed" with scenarios, test_tabs {
  play(() => {
    home = hall()
    (title, surface) = each(("👨\u{200d}👩\u{200d}👧", "❤\u{fe0f}"), ("𠮷", "葛\u{e0100}"))
    home.list_job(title, "Hall", surface)
    tab = home.yuki.open_tab("/")
    expect tab.texts(css(".ticket h1")) == [title] and tab.is_visible("Hall · {surface}")
  })
}

// Each row is one letter, in the ways that it can be typed. No two rows are the same letter, though
// some look alike.
table Letter | spellings: [Str] {
  f          | ["f", "F", "ｆ", "Ｆ"]
  one        | ["1", "１"]
  circled    | ["①"]
  space      | [" ", "\u{3000}", "  ", "\u{a0}", " \u{3000}", "\t"]
  ka         | ["カ", "ｶ"]
  ga         | ["ガ", "ｶﾞ", "カ\u{3099}"]
  hiragana   | ["か"]
  small_ka   | ["ヵ"]
  long_vowel | ["ー", "ｰ"]
  yen        | ["¥", "￥"]
  floor      | ["床"]
}

// Characters that come along with pasted text, and that nobody can see.
table Unseen           | text: Str {
  zero_width_space     | "\u{200b}"
  soft_hyphen          | "\u{ad}"
  joiner               | "\u{200d}"
  word_joiner          | "\u{2060}"
  byte_order_mark      | "\u{feff}"
  direction_mark       | "\u{200e}"
  direction_isolate    | "\u{2066}"
  emoji_selector       | "\u{fe0f}"
  kanji_selector       | "\u{e0100}"
  tag                  | "\u{e0061}"
  hangul_filler        | "\u{3164}"
  narrow_hangul_filler | "\u{ffa0}"
  control              | "\u{1}"
  delete               | "\u{7f}"
  annotation_anchor    | "\u{fff9}"
  lost_picture         | "\u{fffc}"
}

// A way of spelling a letter, and what's pasted after it.
data Way { spelling: u8, unseen: Unseen? }
data Keystroke { letter: Letter, first_way: Way, second_way: Way }
type Keystrokes = List<Keystroke> where it.size <= 6

fn Letter.spelled(self, way: u8) -> Text { @spellings[way % @spellings.size] }
fn Letter.typed(self, way: Way) -> Text { "{@spelled(way.spelling)}{way.unseen?.text else ""}" }

// Every way of giving a room or a surface its name.
type Naming = listing | editing | finding | new_surface | renamed_surface | new_room | renamed_room

// Gives the name in the room that's called after `naming`. Returns whether that made a second place
// beside the room or the surface that's there.
fn is_second_place(home: Home, naming: Naming, name: Text) -> Bool {
  room = naming.name
  count = home.surface_names(room).size
  match naming {
    :listing => home.list_job("Mop", room, name)
    :finding => _ = home.discover(home.yuki, "Mop", room, name)
    :editing => {
      home.list_job("Sweep", room, "Floor")
      _ = home.yuki.send(home.editing_job("Sweep", form => { form.surface = name }))
    }
    :new_room => return home.yuki.post_call(Server.rooms.add(name, :other)).status() == 200
    :new_surface | :renamed_surface | :renamed_room => {
      change = home.editing_room(room, form => match naming {
        :new_surface => form.surfaces.push(NamedSurface { id: "new", name })
        :renamed_surface => form.surfaces[0].name = name
        else => form.name = name
      })

      return home.yuki.post_call(change).status() == 200
    }
  }

  home.surface_names(room).size > count
}

test "two names are one place just if they differ only in width, case, spacing or what's unseen" (
  keystrokes: Keystrokes,
  first_end: Letter,
  other_end: Letter?,
) with scenarios {
  set_time_limit(2m)
  second_end = other_end else first_end
  first = "({keystrokes.map(it => it.letter.typed(it.first_way)).join("")}{first_end.spelled(0)})"
  second =
    "({keystrokes.map(it => it.letter.typed(it.second_way)).join("")}{second_end.spelled(1)})"
  play(() => {
    home = empty_home()
    for naming in Naming.all {
      home.add_room(naming.name, :other)
      home.list_job("Wipe", naming.name, "{naming.name} {first}")
      home.add_room("{naming.name} {first}", :other)
      expect is_second_place(home, naming, "{naming.name} {second}") == (first_end != second_end)
    }
  })
}

type Gap = space | wide_space | empty_braille_cell | unseen(Unseen)
type Gaps = List<Gap> where 1 <= it.size <= 4

table Gap.text(self) -> Str {
  :space              => " "
  :wide_space         => "\u{3000}"
  :empty_braille_cell => "\u{2800}"
  :unseen(it)         => it.text
}

test "a title or a name is accepted just if some of it can be seen, wherever it's given" (
  gaps: Gaps,
  is_seen: Bool,
) with scenarios {
  set_time_limit(2m)
  blank = gaps.map(it => Text(it.text())).join("")
  text = if is_seen { "{blank}床{blank}" } else { blank }

  // Plain spaces don't even fit the types.
  (title, name) = (Title.of(text) else return, Label.of(text) else return)
  play(() => {
    home = hall()
    (yuki, mop) = (home.yuki, home.job_form("Mop", "Hall", "Floor"))
    status = if is_seen { 200 } else { 400 }
    for form in [home.job_form(title, "Hall", "Floor"), home.job_form("Mop", "Hall", name)] {
      change = Server.plan.update(yuki.send(Server.plan.add(mop)), Edit.of(mop, form))
      expect yuki.post_call(change).status() == status
      expect yuki.post_call(Server.plan.add(form)).status() == status
      expect yuki.post_call(Server.discoveries.add(form)).status() == status
    }

    for naming in [Naming.new_surface, :renamed_surface, :new_room, :renamed_room] {
      home.add_room(naming.name, :other)
      expect is_second_place(home, naming, if is_seen { "{text}{Int(naming)}" } else { text })
        == is_seen
    }
  })
}

// ## Pairs that an earlier release saved

// As an earlier release could have saved it. Each row's id is its name.
fn home_with_pairs() -> State {
  var db = State {}
  for name in ["トイレ", "ﾄｲﾚ"] { db.rooms.put(name, Room { name, kind: :toilet }) }
  for name in ["Floor", "Ｆｌｏｏｒ"] { db.surfaces.put(name, Surface { room_id: "トイレ", name }) }
  db
}

test "a name that a room has in two widths means the one that it's typed in" {
  var db = home_with_pairs(), tx = saved_state.fake_tx("yuki", Moment.epoch())
  typed: List<Label> = ["Floor", "Ｆｌｏｏｒ", "floor", "ｆｌｏｏｒ", "Ｆloor"]
  expect typed.map(name => find_or_add_surface(edit db, edit tx, "トイレ", name))
    == ["Floor", "Ｆｌｏｏｒ", "Floor", "Ｆｌｏｏｒ", "Floor"]
}

test "a pair of names from an earlier release can be kept, but not added to or made alike" {
  db = home_with_pairs()
  for name in ["トイレ", "ﾄｲﾚ"] { check_room(db, name, name) }
  expect check_room(db, "ﾄｲﾚ", "トイレ") fails _
  expect check_room(db, "new", each("トイレ", "ﾄイレ")) fails _

  saved = db.surfaces_in("トイレ").map((id, it) => NamedSurface { id, name: it.name })
  check_surfaces(saved + [NamedSurface { id: "new", name: "Bowl" }], saved)
  expect check_surfaces(saved + [NamedSurface { id: "new", name: "Ｆｌｏｏｒ" }], saved) fails _
  expect check_surfaces([copy saved[0], NamedSurface { ..saved[1], name: "Floor" }], saved) fails _
}
