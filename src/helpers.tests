// What the scenes share.
import calls { Seen }
import server/scenarios { TestClient }
import ../share/words { Label, Title }
import ./account { signed_in }
import ./job { DryingMinutes, Version }
import ./plan { JobForm }
import ./rooms
import ./work

// A home with one room, whose surfaces are Ceiling, Windows, Shelves and Floor.
pub data Home { yuki: TestClient, room_id: Text }

pub fn new_home() -> Home {
  yuki = signed_in("Yuki")
  Home { room_id: yuki.send(Server.rooms.add("Lounge", :living)), yuki }
}

// A home with one room, whose surfaces are Door, Shoe cupboard and Floor.
pub fn new_hall() -> Home {
  yuki = signed_in("Yuki")
  Home { room_id: yuki.send(Server.rooms.add("Hall", :entrance)), yuki }
}

// Finds a surface of the first room that has one by that name.
pub fn Home.surface_id(self, name: Str) -> Text {
  surfaces = @yuki.send(Server.rooms.list()).flat_map(room => room.form.surfaces)
  copy (surfaces.first_where(it => it.name == name) else panic("no such surface")).id
}

pub fn Home.form(
  self,
  title: Title,
  surface: Label,
  dirties: [Text] = [],
  drying_minutes: DryingMinutes = 0,
  needs_adult: Bool = false,
) -> JobForm {
  ids = dirties.map(name => @surface_id(name))
  JobForm { title, room_id: @room_id, surface, dirties: ids, drying_minutes, needs_adult }
}

// Has Yuki list a job, and returns its id.
pub fn Home.list_job(
  self,
  title: Title,
  surface: Label,
  dirties: [Text] = [],
  drying_minutes: DryingMinutes = 0,
  needs_adult: Bool = false,
) -> Text {
  @yuki.send(Server.plan.add(@form(title, surface, dirties, drying_minutes, needs_adult)))
}

// The job as it stands now, as a screen that's up to date would send it.
pub fn Home.seen(self, id: Str) -> Seen<Version> {
  Seen.of(@yuki.send(Server.plan.one(id)).version)
}

pub fn Home.start(self, who: TestClient, id: Str) { who.send(Server.work.start(@seen(id))) }

pub fn Home.do_job(self, who: TestClient, id: Str) {
  @start(who, id)
  _ = who.send(Server.work.finish(@seen(id)))
}
