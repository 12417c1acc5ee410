import calls { Seen }
import server/access_test { Customer }
import server/scenarios { anonymous }
import server/two_worlds
import ../share/room_kind { RoomKind }
import ./account { signed_in }
import ./family { added, id_of }
import ./job { Version }
import ./kit { Home, lounge }
import ./main { play }
import ./next_year
import ./plan
import ./sample

// The family shares one home, so what this tests is their roles. It finds each export by itself,
// and fails if one lets in someone who isn't listed for it below.
test "each route is refused to those who may not use it" with scenarios {
  set_time_limit(5m)
  access_test.run(play, set_up_family, [:shared("/*")])
}

// This plays a scene twice, changing only a name, and fails if any route then sends a visitor
// something different.
test "a visitor can't tell who is in the family" with scenarios {
  set_time_limit(5m)
  two_worlds.run(play, worlds => {
    yuki = signed_in("Yuki")
    _ = worlds.secretly_either(
      owner: yuki,
      outsiders: [anonymous()],
      () => yuki.post_call(Server.family.add("Hana", :child)),
      () => yuki.post_call(Server.family.add("Sora", :child)),
    )
  })
}

test "a visitor, or someone who is locked out, can't tell what the family is doing" with scenarios {
  set_time_limit(5m)
  two_worlds.run(play, worlds => {
    (home, leaver) = (lounge(), added("Mei", :parent))
    home.yuki.send(Server.family.set_locked_out(id_of("Mei"), true))
    mold = home.job_form("Mold", "Lounge", "Wall", ["Floor"])
    _ = worlds.secretly(
      owner: home.yuki,
      outsiders: [anonymous(), copy leaver],
      () => home.yuki.post_call(Server.plan.add(mold)),
    )

    // The test can't make up a working call of these by itself.
    for outsider in [anonymous(), copy leaver] {
      expect outsider.post_call(Server.family.withdraw(id_of("Mei"))).status() == 401
      expect outsider.post_call(Server.family.new_link(id_of("Aki"))).status() == 401
      expect outsider.post_call(Server.next_year.start(Seen.of(List<Version>()))).status() == 401
      expect outsider.post_call(Server.sample.load()).status() == 401
    }
  })
}

// These list what's allowed after `except`, so that a route that's added later is refused too.
const only_for_parents = """
  /_calls/* except /_calls/account/* /_calls/session /_calls/sign_out /_calls/rooms/list
  /_calls/my_job/get /_calls/board/home /_calls/board/inside /_calls/board/waiting
  /_calls/work/start /_calls/work/finish /_calls/work/hand_back /_calls/work/reopen
  /_calls/work/mark_still_wet /_calls/discoveries/add /_calls/plan/remove
  """

const only_for_family = """
  /_calls/* except /_calls/account/sign_in /_calls/account/choose_password
  /_calls/account/is_home_empty /_calls/session /_calls/sign_out
  """

fn set_up_family(name: Str) -> Customer {
  yuki = signed_in("Yuki")
  (adult, child, leaver) =
    (added(name, :adult), added("little-{name}", :child), added("left-{name}", :parent))
  yuki.send(Server.family.set_locked_out(id_of("left-{name}"), true))
  (home, room) = (Home { yuki: copy yuki, aki: copy adult, ken: copy child }, "Room of {name}")
  home.add_room(room, :living)
  home.add_room("Porch of {name}", :outside)
  home.reach("Porch of {name}", room)
  for kind in RoomKind.all {
    _ = yuki.send(home.editing_room("Porch of {name}", form => { form.kind = kind }))
  }

  home.list_job("Dust for {name}", room, "Ceiling", ["Shelves", "Floor"])
  _ = home.discover(child, "Mold of {name}", room, "Wall", ["Shelves", "Floor"])
  Customer {
    people: [yuki, copy adult, copy child],
    refused: [(adult, only_for_parents), (child, only_for_parents), (leaver, only_for_family)],
  }
}
