import calls { Edit, Seen }
import tasks
import test_tabs { css }
import server/scenarios
import ./family { added }
import ./kit { four_rooms, race, statuses }
import ./main { play }
import ./rooms { RoomForm }

test "a room is behind each one on its way out, and only a ring of doors is a loop" {
  // Each of three rooms is reached through any of them, or through none.
  ids: List<Text> = ["0", "1", "2"]
  doors = [each(0..4), each(0..4), each(0..4)]
  var rooms = Rooms()
  for at, id in ids {
    rooms.put(id, Room { name: "Any", kind: :other, reached_through: ids.get(doors[at]) })
  }

  var is_any_behind_itself = false
  for at, id in ids {
    var expected = List<Text>(), here = at
    for _ in ids {
      here = doors[here]
      if here == 3 { break }
      if not expected.has(ids[here]) { expected.push(ids[here]) }
    }

    expect way_out(rooms, id) == expected
    if expected.has(id) { is_any_behind_itself = true }
  }

  expect has_loop(rooms) == is_any_behind_itself
}

test "a choice that would put a room behind itself is refused, with the rest of that edit"
    with scenarios, test_tabs {
  play(() => {
    home = four_rooms()
    before = home.room_form("Hall")
    tab = home.yuki.open_tab("/rooms/{home.room_id("Hall")}/edit")
    expect tab.texts(css("#door option")) == ["None", "Kitchen", "Pantry", "Bath"]
    tab.type("Name", "Lobby")
    tab.type("Surface 2", "Umbrella stand")
    tab.type("Reached through", "Pantry")
    tab.click("Save")
    expect tab.texts(css(".field-error")) == [
      "Hall would be behind itself. It would be reached through Pantry, which is reached through Kitchen, which is reached through Hall.",
    ]
    expect home.room_form("Hall") == before
    expect home.reach("Hall", "Hall") fails e
      and e.message.starts_with("Hall would be behind itself.")

    tab.type("Reached through", "Bath")
    tab.click("Save")
    expect home.room_form("Lobby").reached_through == home.room_id("Bath")
    tab.click("Edit room")
    tab.type("Reached through", "None")
    tab.click("Save")
    expect home.room_form("Lobby").reached_through is none
  })
}

test "a room with another behind it isn't removed, and one that's removed leads nowhere"
    with scenarios {
  play(() => {
    home = four_rooms()
    expect home.remove_room("Kitchen") fails e
      and e.message == "Pantry is reached through Kitchen. Change that first."

    (bath, pantry_id) = (home.room_form("Bath"), home.room_id("Pantry"))
    home.remove_room("Pantry")
    home.remove_room("Kitchen")
    late = Edit.of(bath, RoomForm { ..bath, reached_through: pantry_id })
    expect home.yuki.send(Server.rooms.update(home.room_id("Bath"), late)) fails e
      and e.message == "That room has been removed. Choose another."
  })
}

test "only a parent changes the layout" with scenarios {
  play(() => {
    home = four_rooms()
    expect home.aki.send(home.reaching("Bath", "Hall")) fails e and e.kind is :forbidden
    expect home.room_form("Bath").reached_through is none
  })
}

test "of two changes at once that would make a loop, or lead to no room, one is refused"
    with scenarios {
  play(() => {
    (home, mei) = (four_rooms(), added("Mei", :parent))
    (first, second) = (home.reaching("Hall", "Bath"), home.reaching("Bath", "Pantry"))
    removal = Server.rooms.remove(Seen.of(home.yuki.send(Server.rooms.one(home.room_id("Bath")))))
    is_removal = each(false, true)
    simulate(only: [], () => {
      replies = if is_removal {
        race(home.yuki, first, mei, removal)
      } else {
        race(home.yuki, first, mei, second)
      }

      expect statuses(replies).sorted() == [200, 400]
    })
  })
}
