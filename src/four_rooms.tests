// A home for the tests of the layout and of closed rooms. Kitchen is reached through Hall, and
// Pantry through Kitchen. Bath is behind nothing. Rooms and jobs go by their names here.
import calls { Edit, ExportCall, Seen }
import test_tabs { css }
import server/scenarios { TestClient }
import ../share/room_kind { RoomKind }
import ../share/words { Label, Note, Title }
import ./account { signed_in }
import ./cards { JobCard }
import ./family { added }
import ./job { DryingMinutes, Version }
import ./plan { JobForm }
import ./rooms { RoomForm }
import ./work

// Yuki is a parent, Aki an adult and Ken a child.
pub data FourRooms { yuki: TestClient, aki: TestClient, ken: TestClient }

pub fn four_rooms() -> FourRooms {
  home = FourRooms { yuki: signed_in("Yuki"), aki: added("Aki", :adult), ken: added("Ken", :child) }
  kinds: List<(Label, RoomKind)> = [
    ("Hall", :entrance), ("Kitchen", :kitchen), ("Pantry", :other), ("Bath", :bath),
  ]
  for (name, kind) in kinds { _ = home.yuki.send(Server.rooms.add(name, kind)) }
  home.reach("Kitchen", "Hall")
  home.reach("Pantry", "Kitchen")
  home.list_job("Wax", "Hall", "Floor", 60)
  home.list_job("Door", "Hall", "Door")
  home.list_job("Mop", "Kitchen", "Floor", 20)
  home.list_job("Sink", "Kitchen", "Sink")
  home.list_job("Jars", "Pantry", "Walls")
  home.list_job("Tub", "Bath", "Tub", 30)
  home
}

pub fn FourRooms.room_id(self, name: Str) -> Text {
  rooms = @yuki.send(Server.rooms.list())
  copy (rooms.first_where(it => it.form.name == name) else panic("no such room")).id
}

pub fn FourRooms.form(self, room: Str) -> RoomForm {
  @yuki.send(Server.rooms.one(@room_id(room))).form
}

pub fn FourRooms.editing(self, room: Str, change: fn(edit RoomForm)) -> ExportCall<RoomForm> {
  was = @form(room)
  var form = copy was
  change(edit form)
  Server.rooms.update(@room_id(room), Edit.of(was, form))
}

pub fn FourRooms.reaching(self, room: Str, through: Text?) -> ExportCall<RoomForm> {
  through_id = through.map(name => @room_id(name))
  @editing(room, form => { form.reached_through = through_id })
}

pub fn FourRooms.reach(self, room: Str, through: Text?) { _ = @yuki.send(@reaching(room, through)) }

pub fn FourRooms.remove(self, room: Str) {
  @yuki.send(Server.rooms.remove(Seen.of(@yuki.send(Server.rooms.one(@room_id(room))))))
}

pub fn FourRooms.list_job(
  self,
  title: Title,
  room: Str,
  surface: Label,
  drying_minutes: DryingMinutes = 0,
) {
  form = JobForm { title, room_id: @room_id(room), surface, drying_minutes, needs_adult: false }
  _ = @yuki.send(Server.plan.add(form))
}

pub fn FourRooms.card(self, title: Str) -> JobCard {
  jobs = @yuki.send(Server.plan.overview()).jobs
  copy (jobs.first_where(it => it.card.title == title) else panic("no such job")).card
}

pub fn FourRooms.seen(self, title: Str) -> Seen<Version> { Seen.of(@card(title).version) }

pub fn FourRooms.start(self, who: TestClient, title: Str) {
  who.send(Server.work.start(@seen(title)))
}

pub fn FourRooms.finish(self, who: TestClient, title: Str) {
  _ = who.send(Server.work.finish(@seen(title)))
}

// Has them take the job, and hand it back dry.
pub fn FourRooms.give_up(self, who: TestClient, title: Str, note: Note = "") {
  @start(who, title)
  who.send(Server.work.hand_back(@seen(title), note, false))
}

// Has Yuki make the room's Floor its floor, or leave it with none.
pub fn FourRooms.set_floor(self, room: Str, has_floor: Bool) {
  _ = @yuki.send(@editing(room, form => {
    form.floor_id = form.surfaces.first_where(it => has_floor and it.name == "Floor")?.id
  }))
}

// Each line of the Waiting screen, after the title of the job that it's under.
pub fn waiting(home: FourRooms) -> List<Text> {
  tab = home.ken.open_tab("/waiting")
  var lines = List<Text>()
  for at, title in tab.texts(css(".job h3")) {
    for reason in tab.texts(css(".job:nth-child({at + 1}) .waits li")) {
      lines.push("{title}: {reason}")
    }
  }

  tab.close()
  lines
}

// Each closed room's sign, which has to be the same on the house and on the room's own page.
pub fn signs(home: FourRooms) -> List<Text> {
  tab = home.ken.open_tab("/rooms")
  names = tab.texts(css(".room.closed h2"))
  on_house = tab.texts(css(".room .keep-out"))
  var on_pages = List<Text>()
  for name in tab.texts(css(".room h2")) {
    tab.visit("/rooms/{home.room_id(name)}")
    on_pages.append(tab.texts(css(".keep-out")).map(sign => "{name}: {sign}"))
  }

  tab.close()
  expect on_pages.size == names.size
  for at, name in names { expect on_pages[at] == "{name}: {on_house[at]}" }
  on_pages
}

pub fn each_with(names: [Str], line: Str) -> List<Text> { names.map(name => "{name}: {line}") }
