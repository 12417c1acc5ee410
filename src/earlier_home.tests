// This release starts on what an earlier one saved. That one kept only a job's last hand-back, and
// took invisible characters for letters. test/earlier_home/ is its data folder after a scene in
// which, starting from `four_rooms`:
// - Yuki listed a job on Bath's Walls whose title is a zero-width space.
// - She listed Polish in Hall, on "Floor" followed by one.
// - She added a room named by one, and another named "Bath" followed by one.
// - She listed Nook in the first of those, on a surface named by one.
// - Ken handed Tub back with "I poured bleach in".
import test_tabs { css }
import server/scenarios
import ./account { signed_in }
import ./four_rooms { FourRooms }
import ./helpers { offered_to }
import ./main

const state_0: [u8] = embed "../test/earlier_home/state.0"
const state_1: [u8] = embed "../test/earlier_home/state.1"
const state_end: [u8] = embed "../test/earlier_home/state.end"
const state_repeats: [u8] = embed "../test/earlier_home/state.repeats"

fn play_in_earlier_home(scene: fn(FourRooms)) {
  files = [
    ("data/state.0", state_0),
    ("data/state.1", state_1),
    ("data/state.end", state_end),
    ("data/state.repeats", state_repeats),
  ]
  scenarios.run(main.main, files: files, () => {
    scene(FourRooms { yuki: signed_in("Yuki"), aki: signed_in("Aki"), ken: signed_in("Ken") })
  })
}

test "a hand-back from an earlier release still counts when another is added"
    with scenarios, test_tabs {
  play_in_earlier_home(home => {
    home.give_up(home.aki, "Tub", "It smells")
    expect home.yuki.open_tab("/rooms/{home.room_id("Bath")}").texts(css(".note"))
      == ["Ken handed this back: “I poured bleach in”", "Aki handed this back: “It smells”"]
    expect offered_to(home.ken).last() == "Tub"
  })
}
