// This release starts on what an earlier one saved. That one kept only a job's last hand-back, and
// took invisible characters for letters. test/earlier_home/ is its data folder after a scene in
// which, starting from `four_rooms`:
// - Yuki listed a job on Bath's Walls whose title is a zero-width space.
// - She listed Polish in Hall, on "Floor" followed by one.
// - She added a room named by one, and another named "Bath" followed by one.
// - She listed Nook in the first of those, on a surface named by one.
// - Ken handed Tub back with "I poured bleach in".
import calls { Edit }
import test_tabs { css }
import server/scenarios { wait }
import ./account { signed_in }
import ./kit { Home, offered_to }
import ./main
import ./plan { JobForm }
import ./rooms { NamedSurface }

const state_0: [u8] = embed "../test/earlier_home/state.0"
const state_1: [u8] = embed "../test/earlier_home/state.1"
const state_end: [u8] = embed "../test/earlier_home/state.end"
const state_repeats: [u8] = embed "../test/earlier_home/state.repeats"

fn play_in_earlier_home(scene: fn(Home)) {
  files = [
    ("data/state.0", state_0),
    ("data/state.1", state_1),
    ("data/state.end", state_end),
    ("data/state.repeats", state_repeats),
  ]
  scenarios.run(main.main, files: files, () => {
    // Every scene numbers its calls alike, so until it forgets those, the server takes ours for
    // repeats.
    wait(48h)
    scene(Home { yuki: signed_in("Yuki"), aki: signed_in("Aki"), ken: signed_in("Ken") })
  })
}

test "a hand-back from an earlier release still counts when another is added"
    with scenarios, test_tabs {
  play_in_earlier_home(home => {
    home.give_up(home.aki, "Tub", "It smells")
    expect home.open_room(home.yuki, "Bath").texts(css(".note"))
      == ["Ken handed this back: “I poured bleach in”", "Aki handed this back: “It smells”"]
    expect offered_to(home.ken).last() == "Tub"
  })
}

test "a blank job, and one on a twin surface, can still be done" with scenarios {
  play_in_earlier_home(home => {
    for title in ["\u{200b}", "Polish", "Nook"] {
      home.do_job(home.ken, title)
      expect home.card(title).status is :done(_)
    }
  })
}

test "a twin is meant by its own spelling, in either case, and any other means the older"
    with scenarios {
  play_in_earlier_home(home => {
    (typed, like) = each(
      ("Floor", "Wax"),
      ("Floor\u{200b}", "Polish"),
      ("FLOOR\u{200b}", "Polish"),
      ("Flo\u{ad}or", "Wax"),
      ("Floor\u{200b}\u{200b}", "Wax"),
    )
    home.list_job("Buff", "Hall", typed)
    expect home.card("Buff").place == home.card(like).place
    expect home.surface_names("Hall") == ["Door", "Shoe cupboard", "Floor", "Floor\u{200b}"]
  })
}

test "blanks and twins are kept through an edit, but not added to" with scenarios {
  play_in_earlier_home(home => {
    for room in ["Hall", "\u{200b}", "Bath\u{200b}"] {
      was = home.room_form(room)
      now = home.yuki.send(home.editing_room(room, form => { form.kind = :living }))
      expect now.name == room and now.surfaces == was.surfaces
    }

    for title in ["\u{200b}", "Polish", "Nook"] {
      (id, was) = (home.card(title).id, home.yuki.send(Server.plan.one(home.card(title).id)).form)
      noted = JobForm { ..was, note: "Gently" }
      expect home.yuki.send(Server.plan.update(id, Edit.of(was, noted))) == noted
      if title != "Polish" {
        expect home.yuki.post_call(Server.plan.add(was)).status() == 400
      }
    }

    third = NamedSurface { id: "new", name: "Flo\u{ad}or" }
    expect home.yuki.post_call(home.editing_room("Hall", form => form.surfaces.push(third)))
        .status()
      == 400
  })
}
