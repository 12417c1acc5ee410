// What the scenes share. Rooms and surfaces go by their names here, and jobs by their titles.
import calls { Edit, ExportCall, Seen }
import tasks
import test_tabs { BrowserTab, css, role }
import server/scenarios { Reply, TestClient, wait }
import ../share/room_kind { RoomKind }
import ../share/words { Label, Note, Title }
import ./account { signed_in }
import ./cards { JobCard }
import ./discoveries { Added }
import ./family { added_by }
import ./job { DryingMinutes, Version }
import ./my_job
import ./plan { JobForm }
import ./rooms { RoomForm }
import ./work

// ## Homes to start from

// Yuki is a parent, Aki an adult and Ken a child.
pub data Home { yuki: TestClient, aki: TestClient, ken: TestClient }

pub fn empty_home() -> Home {
  yuki = signed_in("Yuki")
  Home { aki: added_by(yuki, "Aki", :adult), ken: added_by(yuki, "Ken", :child), yuki }
}

// The one room's surfaces are Ceiling, Windows, Shelves and Floor.
pub fn lounge() -> Home {
  home = empty_home()
  home.add_room("Lounge", :living)
  home
}

// The one room's surfaces are Door, Shoe cupboard and Floor.
pub fn hall() -> Home {
  home = empty_home()
  home.add_room("Hall", :entrance)
  home
}

// Kitchen is reached through Hall, and Pantry through Kitchen. Bath is behind nothing.
pub fn four_rooms() -> Home {
  home = empty_home()
  home.add_room("Hall", :entrance)
  home.add_room("Kitchen", :kitchen)
  home.add_room("Pantry", :other)
  home.add_room("Bath", :bath)
  home.reach("Kitchen", "Hall")
  home.reach("Pantry", "Kitchen")
  home.list_job("Wax", "Hall", "Floor", drying_minutes: 60)
  home.list_job("Door", "Hall", "Door")
  home.list_job("Mop", "Kitchen", "Floor", drying_minutes: 20)
  home.list_job("Sink", "Kitchen", "Sink")
  home.list_job("Jars", "Pantry", "Walls")
  home.list_job("Tub", "Bath", "Tub", drying_minutes: 30)
  home
}

// ## Rooms, which Yuki changes

pub fn Home.add_room(self, name: Label, kind: RoomKind) {
  _ = @yuki.send(Server.rooms.add(name, kind))
}

pub fn Home.room_id(self, name: Str) -> Text {
  rooms = @yuki.send(Server.rooms.list())
  copy (rooms.first_where(it => it.form.name == name) else panic("no such room")).id
}

pub fn Home.room_form(self, room: Str) -> RoomForm {
  @yuki.send(Server.rooms.one(@room_id(room))).form
}

pub fn Home.surface_names(self, room: Str) -> List<Text> {
  @room_form(room).surfaces.map(it => Text(it.name))
}

pub fn Home.surface_id(self, room: Str, name: Str) -> Text {
  surfaces = @room_form(room).surfaces
  copy (surfaces.first_where(it => it.name == name) else panic("no such surface")).id
}

// The call that would make this change to a room.
pub fn Home.editing_room(self, room: Str, change: fn(edit RoomForm)) -> ExportCall<RoomForm> {
  was = @room_form(room)
  var form = copy was
  change(edit form)
  Server.rooms.update(@room_id(room), Edit.of(was, form))
}

pub fn Home.reaching(self, room: Str, through: Text?) -> ExportCall<RoomForm> {
  through_id = through.map(name => @room_id(name))
  @editing_room(room, form => { form.reached_through = through_id })
}

pub fn Home.reach(self, room: Str, through: Text?) { _ = @yuki.send(@reaching(room, through)) }

// Makes the room's Floor its floor, or leaves it with none.
pub fn Home.set_floor(self, room: Str, has_floor: Bool) {
  _ = @yuki.send(@editing_room(room, form => {
    form.floor_id = form.surfaces.first_where(it => has_floor and it.name == "Floor")?.id
  }))
}

pub fn Home.remove_room(self, room: Str) {
  @yuki.send(Server.rooms.remove(Seen.of(@yuki.send(Server.rooms.one(@room_id(room))))))
}

// ## Jobs

// Each of `dirties` is a surface of the job's own room, or is written as "Porch · Ground".
pub fn Home.job_form(
  self,
  title: Title,
  room: Str,
  surface: Label,
  dirties: [Text] = [],
  drying_minutes: DryingMinutes = 0,
  needs_adult: Bool = false,
) -> JobForm {
  ids = dirties.map(place => match place.cut_text(" · ") {
    (other_room, some(name)) => @surface_id(other_room, name)
    (name, none) => @surface_id(room, name)
  })

  JobForm { title, room_id: @room_id(room), surface, dirties: ids, drying_minutes, needs_adult }
}

pub fn Home.list_job(
  self,
  title: Title,
  room: Str,
  surface: Label,
  dirties: [Text] = [],
  drying_minutes: DryingMinutes = 0,
  needs_adult: Bool = false,
) {
  form = @job_form(title, room, surface, dirties, drying_minutes, needs_adult)
  _ = @yuki.send(Server.plan.add(form))
}

pub fn Home.discover(
  self,
  who: TestClient,
  title: Title,
  room: Str,
  surface: Label,
  dirties: [Text] = [],
) -> Added {
  who.send(Server.discoveries.add(@job_form(title, room, surface, dirties)))
}

// Every job, in the order that they were listed.
pub fn Home.cards(self) -> List<JobCard> {
  @yuki.send(Server.plan.overview()).jobs.map(it => it.card)
}

pub fn Home.card(self, title: Str) -> JobCard {
  [card] = @cards().filter(it => it.title == title) else panic("just one job has that title")
  card
}

pub fn Home.saved_job(self, title: Str) -> JobForm {
  @yuki.send(Server.plan.one(@card(title).id)).form
}

// The call that would make this change to a job.
pub fn Home.editing_job(self, title: Str, change: fn(edit JobForm)) -> ExportCall<JobForm> {
  was = @saved_job(title)
  var form = copy was
  change(edit form)
  Server.plan.update(@card(title).id, Edit.of(was, form))
}

// The job as it stands now, as a screen that's up to date would send it.
pub fn Home.seen(self, title: Str) -> Seen<Version> { Seen.of(@card(title).version) }

pub fn Home.seen_plan(self) -> Seen<List<Version>> { Seen.of(@cards().map(it => it.version)) }

pub fn Home.start(self, who: TestClient, title: Str) { who.send(Server.work.start(@seen(title))) }

pub fn Home.finish(self, who: TestClient, title: Str) {
  _ = who.send(Server.work.finish(@seen(title)))
}

pub fn Home.do_job(self, who: TestClient, title: Str, taking: Duration = 0s) {
  @start(who, title)
  wait(taking)
  @finish(who, title)
}

// Has them take the job, and hand it back dry.
pub fn Home.give_up(self, who: TestClient, title: Str, note: Note = "") {
  @start(who, title)
  who.send(Server.work.hand_back(@seen(title), note, false))
}

pub fn offered_to(who: TestClient) -> List<Text> {
  who.send(Server.my_job.get()).offers.map(offer => offer.card.title)
}

// ## Races

// Sends two calls at once, and returns their replies in that order. Call it inside `simulate`,
// which tries the ways that they could cross.
pub fn race<A: Owned, B: Owned>(
  one: TestClient,
  call: ExportCall<A>,
  other: TestClient,
  other_call: ExportCall<B>,
) -> List<Reply> {
  tasks.map_index(2, i => if i == 0 { one.post_call(call) } else { other.post_call(other_call) })
}

pub fn statuses(replies: [Reply]) -> List<Int> { replies.map(reply => reply.status()) }

// ## Screens

pub fn Home.open_room(self, who: TestClient, room: Str) -> BrowserTab {
  who.open_tab("/rooms/{@room_id(room)}")
}

// Adds a surface to those that the job in the form dirties.
pub fn pick_dirtied(tab: BrowserTab, label: Str) {
  tab.type("Surfaces it dirties", label)
  tab.click(role(:option, label))
}

// Each line of the Waiting screen, after the title of the job that it's under.
pub fn waiting(home: Home) -> List<Text> {
  tab = home.ken.open_tab("/waiting")
  var lines = List<Text>()
  for at, title in tab.texts(css(".job h3")) {
    for reason in tab.texts(css(".job:nth-child({at + 1}) .waits li")) {
      lines.push("{title}: {reason}")
    }
  }

  tab.close()
  lines
}

// Each closed room's sign, which has to be the same on the house and on the room's own page.
pub fn signs(home: Home) -> List<Text> {
  tab = home.ken.open_tab("/rooms")
  names = tab.texts(css(".room.closed h2"))
  on_house = tab.texts(css(".room .keep-out"))
  var on_pages = List<Text>()
  for name in tab.texts(css(".room h2")) {
    tab.visit("/rooms/{home.room_id(name)}")
    on_pages.append(tab.texts(css(".keep-out")).map(sign => "{name}: {sign}"))
  }

  tab.close()
  expect on_pages.size == names.size
  for at, name in names { expect on_pages[at] == "{name}: {on_house[at]}" }
  on_pages
}

pub fn each_with(names: [Str], line: Str) -> List<Text> { names.map(name => "{name}: {line}") }
