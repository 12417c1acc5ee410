// A home for the tests of the layout and of closed rooms. Kitchen is reached through Hall, and
// Pantry through Kitchen. Bath is behind nothing. Rooms and jobs go by their names here.
import calls { Edit, ExportCall, Seen }
import server/scenarios { TestClient }
import ../share/room_kind { RoomKind }
import ../share/words { Label, Title }
import ./account { signed_in }
import ./cards { JobCard }
import ./family { added }
import ./job { DryingMinutes, Version }
import ./plan { JobForm }
import ./rooms { RoomForm }
import ./work

// Yuki is a parent, Aki an adult and Ken a child.
pub data FourRooms { yuki: TestClient, aki: TestClient, ken: TestClient }

pub fn four_rooms() -> FourRooms {
  home = FourRooms { yuki: signed_in("Yuki"), aki: added("Aki", :adult), ken: added("Ken", :child) }
  kinds: List<(Label, RoomKind)> = [
    ("Hall", :entrance), ("Kitchen", :kitchen), ("Pantry", :other), ("Bath", :bath),
  ]
  for (name, kind) in kinds { _ = home.yuki.send(Server.rooms.add(name, kind)) }
  home.reach("Kitchen", "Hall")
  home.reach("Pantry", "Kitchen")
  home.list_job("Wax", "Hall", "Floor", 60)
  home.list_job("Door", "Hall", "Door")
  home.list_job("Mop", "Kitchen", "Floor", 20)
  home.list_job("Sink", "Kitchen", "Sink")
  home.list_job("Jars", "Pantry", "Walls")
  home.list_job("Tub", "Bath", "Tub", 30)
  home
}

pub fn FourRooms.room_id(self, name: Str) -> Text {
  rooms = @yuki.send(Server.rooms.list())
  copy (rooms.first_where(it => it.form.name == name) else panic("no such room")).id
}

pub fn FourRooms.form(self, room: Str) -> RoomForm {
  @yuki.send(Server.rooms.one(@room_id(room))).form
}

pub fn FourRooms.editing(self, room: Str, change: fn(edit RoomForm)) -> ExportCall<RoomForm> {
  was = @form(room)
  var form = copy was
  change(edit form)
  Server.rooms.update(@room_id(room), Edit.of(was, form))
}

pub fn FourRooms.reaching(self, room: Str, through: Text?) -> ExportCall<RoomForm> {
  through_id = through.map(name => @room_id(name))
  @editing(room, form => { form.reached_through = through_id })
}

pub fn FourRooms.reach(self, room: Str, through: Text?) { _ = @yuki.send(@reaching(room, through)) }

pub fn FourRooms.remove(self, room: Str) {
  @yuki.send(Server.rooms.remove(Seen.of(@yuki.send(Server.rooms.one(@room_id(room))))))
}

pub fn FourRooms.list_job(
  self,
  title: Title,
  room: Str,
  surface: Label,
  drying_minutes: DryingMinutes = 0,
) {
  form = JobForm { title, room_id: @room_id(room), surface, drying_minutes, needs_adult: false }
  _ = @yuki.send(Server.plan.add(form))
}

pub fn FourRooms.card(self, title: Str) -> JobCard {
  jobs = @yuki.send(Server.plan.overview()).jobs
  copy (jobs.first_where(it => it.card.title == title) else panic("no such job")).card
}

pub fn FourRooms.seen(self, title: Str) -> Seen<Version> { Seen.of(@card(title).version) }

pub fn FourRooms.start(self, who: TestClient, title: Str) {
  who.send(Server.work.start(@seen(title)))
}

pub fn FourRooms.finish(self, who: TestClient, title: Str) {
  _ = who.send(Server.work.finish(@seen(title)))
}

// Has Yuki make the room's Floor its floor, or leave it with none.
pub fn FourRooms.set_floor(self, room: Str, has_floor: Bool) {
  _ = @yuki.send(@editing(room, form => {
    form.floor_id = form.surfaces.first_where(it => has_floor and it.name == "Floor")?.id
  }))
}
