// A job on a second "Floor" wouldn't wait for the dirt on the first. So however a room's or a
// surface's name is typed, it has to mean the same place.
import test_tabs { css }
import server/scenarios
import ./family { added }
import ./helpers { Home, new_hall, offered_to }
import ./main { play }
import ./discoveries
import ./plan
import ./rooms

fn surface_count(home: Home) -> Int {
  home.yuki.send(Server.rooms.one(home.room_id)).form.surfaces.size
}

test "a job on a surface that's typed in wide letters waits for its dirt"
    with scenarios, test_tabs {
  play(() => {
    (home, ken) = (new_hall(), added("Ken", :child))
    _ = home.list_job("Dust the lamp", "Lamp", ["Floor"])
    _ = home.list_job("Mop", "Ｆｌｏｏｒ")
    _ = ken.send(Server.discoveries.add(home.form("Stain", "ｆｌｏｏｒ")))
    expect offered_to(home.yuki) == ["Dust the lamp"] and surface_count(home) == 4
    expect ken.open_tab("/waiting").texts(css(".waits li"))
      == List.filled(2, "Dust the lamp would dirty it.")

    _ = home.list_job("Sweep", "床")
    expect offered_to(home.yuki) == ["Dust the lamp", "Sweep"] and surface_count(home) == 5
  })
}

test "a room's name is taken in any width" with scenarios {
  play(() => {
    yuki = new_hall().yuki
    _ = yuki.send(Server.rooms.add("トイレ2", :toilet))
    for name in ["ﾄｲﾚ２", "Ｈａｌｌ"] {
      expect yuki.send(Server.rooms.add(name, :other)) fails e
        and e.message == "There's already a room with that name."
    }

    _ = yuki.send(Server.rooms.add("トイレ3", :toilet))
  })
}

test "a job's form finds a surface that's typed in another width" with scenarios, test_tabs {
  play(() => {
    home = new_hall()
    _ = home.list_job("Wash", "ガラス")
    tab = home.yuki.open_tab("/plan/new")
    (typed, name) = each(("ｶﾞﾗｽ", "ガラス"), ("ｆｌｏｏｒ", "Floor"))
    tab.type("Surface it cleans", typed)
    expect tab.texts(css("[role=option]")) == [name]
      and not tab.is_visible("This will be added to the room.")
    tab.type("Surfaces it dirties", typed)
    expect tab.texts(css("[role=option]")) == ["Hall · {name}"]
  })
}
