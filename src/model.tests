// A family does things at random, and after each one the server has to agree with a slow, plain
// model that's written from NOTES.md. At the end they finish whatever is left.
import calls { Edit, ExportCall, Seen }
import random
import time
import server/scenarios { TestClient, wait }
import ../share/room_kind { RoomKind }
import ../share/words { Label, Note }
import ./board
import ./discoveries
import ./drying { Drying }
import ./kit { Home, lounge }
import ./main { play }
import ./my_job
import ./plan
import ./rooms { RoomForm }
import ./work

// Surfaces go by their names, and rooms by their place in `Model.rooms`.
data ModelRoom { id: Text, name: Text, surfaces: List<Text>, floor: Text?, through: Int? = none }

// People go by their place in `Game.people`.
const names: List<Text> = ["Yuki", "Aki", "Ken"]
const parent = 0
const child = 2

data ModelJob {
  id: Text,
  title: Text,
  cleans: Text,
  dirties: List<Text>,
  dries: Bool,
  needs_adult: Bool,
  holder: Int? = none,
  is_done: Bool = false,
  finishers: List<Int> = [],           // If it's done, the last of these did it.
  may_be_removed_by: Int? = none,      // its finder, until it's been taken
  hand_backs: List<(Int, Text)> = [],  // who, and their note
}

// Every job's drying time is an hour. Times are in minutes, and only pass when the family rests.
data Model {
  rooms: List<ModelRoom>,
  jobs: List<ModelJob> = [],
  now: Int = 0,
  ends: Map<Text, Int> = Map(),  // each surface's last drying time, unless a parent ended it
}

fn Model.job(self, id: Str) -> ModelJob {
  @jobs.first_where(it => it.id == id) else panic("no such job")
}

fn Model.wet(self) -> List<Text> { @ends.keys().filter(surface => @now < @ends[surface]) }

fn Model.has_button(self, surface: Str) -> Bool {
  @ends.get(surface) is some(end) and @now < end + 30
}

fn Model.start_drying(edit self, surface: Str) {
  @ends[surface] = max(@ends.get(surface) else 0, @now + 60)
}

fn Model.room_of(self, job: ModelJob) -> Int {
  @rooms.find_where(room => room.surfaces.has(job.cleans)) else panic("no such surface")
}

fn Model.room_with(self, surface: Str) -> Text {
  @rooms.first_where(room => room.surfaces.has(surface))?.name else panic("no such surface")
}

fn Model.is_in_or_behind(self, room: Int, outer: Int) -> Bool {
  room == outer or (@rooms[room].through is some(next) and @is_in_or_behind(next, outer))
}

fn Model.wets_a_floor(self, job: ModelJob) -> Bool {
  job.dries and @rooms[@room_of(job)].floor == job.cleans
}

fn Model.would_close(self, job: ModelJob, room: Int) -> Bool {
  @wets_a_floor(job) and @is_in_or_behind(room, @room_of(job))
}

fn Model.closes_by_drying(self, surface: Str, room: Int) -> Bool {
  @wet().has(surface)
    and @rooms.find_where(it => it.floor == surface) is some(outer)
    and @is_in_or_behind(room, outer)
}

fn Model.is_being_wetted(self, room: Int) -> Bool {
  @jobs.any(job => job.holder is not none and @would_close(job, room))
}

fn Model.is_closed(self, room: Int) -> Bool {
  @is_being_wetted(room) or @wet().any(surface => @closes_by_drying(surface, room))
}

// Leaves out what the job itself closes.
fn Model.is_in_closed_room(self, job: ModelJob) -> Bool {
  @wet().any(surface => @closes_by_drying(surface, @room_of(job)))
    or @jobs.any(
      other => other.id != job.id
        and other.holder is not none
        and @would_close(other, @room_of(job))
    )
}

fn Model.would_shut_in(self, job: ModelJob, other: ModelJob) -> Bool {
  other.holder is not none and @would_close(job, @room_of(other))
}

fn Model.is_unfinished(self, job: ModelJob) -> Bool {
  not job.is_done or @will_be_dirtied(job.cleans)
}

fn Model.will_be_dirtied(self, surface: Str) -> Bool {
  @jobs.any(job => job.dirties.has(surface) and @is_unfinished(job))
}

fn Model.is_finished(self, room: Int) -> Bool {
  jobs = @jobs.filter(job => @room_of(job) == room)
  not jobs.is_empty()
    and not jobs.any(job => @is_unfinished(job))
    and not @rooms[room].surfaces.any(it => @wet().has(it) or @will_be_dirtied(it))
}

fn Model.leads_to(self, from: Str, to: Str) -> Bool {
  from == to
    or @jobs.any(job => job.cleans == from and job.dirties.any(next => @leads_to(next, to)))
}

fn Model.may_take(self, person: Int, job: ModelJob) -> Bool {
  touched = job.dirties + [job.cleans]
  not job.is_done
    and job.holder is none
    and not (person == child and job.needs_adult)
    and not @will_be_dirtied(job.cleans)
    and not touched.any(surface => @wet().has(surface))
    and not @is_in_closed_room(job)
    and not @jobs.any(other => @would_shut_in(job, other))
    and not @jobs.any(
      other => other.holder == person or (other.holder is not none and touched.has(other.cleans))
    )
}

fn Model.count_waits(self, job: ModelJob) -> Int {
  dirt = @jobs.count(other => other.dirties.has(job.cleans) and @is_unfinished(other))
  if job.is_done or job.holder is not none { return dirt }

  touched = job.dirties + [job.cleans]
  dirt
    + @wet().count(surface => touched.has(surface) or @closes_by_drying(surface, @room_of(job)))
    + @jobs.count(other => {
      other.holder is not none
        and (touched.has(other.cleans)
          or @would_close(other, @room_of(job))
          or @would_shut_in(job, other))
    })
}

fn Model.count_closed_off(self, id: Str) -> Int {
  job = @job(id)
  @jobs.count(
    other => other.id != id and @is_unfinished(other) and @would_close(job, @room_of(other))
  )
}

// Each name that the job shows, with its note.
fn ModelJob.remarks(self) -> List<(Text, Text?)> {
  var shown = List<(Text, Text?)>()
  for (person, note) in @hand_backs {
    if note != "" {
      shown.push((names[person], note))
    } else if @hand_backs.all(it => it.0 != person or it.1 == "")
        and not shown.has((names[person], none)) {
      shown.push((names[person], none))
    }
  }

  shown
}

fn Model.finish(edit self, person: Int, at: Int) {
  finished = copy @jobs[at]
  for edit other in @jobs {
    if finished.dirties.has(other.cleans) { other.is_done = false }
  }

  @jobs[at] = ModelJob {
    ..finished,
    holder: none,
    is_done: true,
    finishers: finished.finishers + [person],
    hand_backs: [],
  }

  if finished.dries { @start_drying(finished.cleans) }
}

// Returns false if that takes an answer, and there's none.
fn Model.put_back(edit self, at: Int, is_wet: Bool?) -> Bool {
  if @jobs[at].dries {
    answer = is_wet else return false
    if answer { @start_drying(@jobs[at].cleans) }
  }

  @jobs[at].holder = none
  true
}

// Returns false if the press is refused.
fn Model.say_still_wet(edit self, surface: Str, seen_end: Int) -> Bool {
  if not @has_button(surface) or @ends[surface] != seen_end { return false }

  var pressed = copy self
  pressed.ends[surface] = if @now < seen_end { seen_end + 15 } else { @now + 15 }
  if pressed.ends[surface] > @now + 24 * 60
      or pressed.jobs.any(job => job.holder is not none and pressed.is_in_closed_room(job)) {
    return false
  }

  @ends = pressed.ends
  true
}

// A "Still wet" button as a screen once showed it, with the model's time for it then.
data Button { surface: Text, drying: Drying, end: Int }

data Game {
  home: Home,
  people: List<TestClient>,
  model: Model,
  buttons: List<Button> = [],
  discovery_count: Int = 0,
}

fn Game.is_accepted<T: Owned>(self, person: Int, call: ExportCall<T>) -> Bool {
  status = @people[person].post_call(call).status()
  expect status < 500
  status < 300
}

fn Game.discover(edit self, person: Int, take job: ModelJob) {
  @discovery_count += 1
  (title, room) = ("Job {@discovery_count}", @model.room_with(job.cleans))
  dirties = job.dirties.map(surface => "{@model.room_with(surface)} · {surface}")
  minutes = if job.dries { 60 } else { 0 }
  form = @home.job_form(title, room, job.cleans, dirties, minutes, job.needs_adult)
  is_loop = job.dirties.any(surface => @model.leads_to(surface, job.cleans))
  found = @people[person].send(Server.discoveries.add(form)) catch refusal {
    expect is_loop and refusal.message.contains("forever")
    return
  }

  expect not is_loop
  @model.jobs.push(ModelJob {
    ..job,
    id: found.id,
    title,
    needs_adult: job.needs_adult or person == child,
    may_be_removed_by: person,
  })
}

fn Game.try_to_take(edit self, person: Int, at: Int) {
  is_taken = @is_accepted(person, Server.work.start(@home.seen(@model.jobs[at].title)))
  expect is_taken == @model.may_take(person, @model.jobs[at])
  if is_taken {
    @model.jobs[at] = ModelJob { ..@model.jobs[at], holder: person, may_be_removed_by: none }
  }
}

fn Game.finish(edit self, person: Int) {
  at = @model.jobs.find_where(job => job.holder == person) else return
  expect @is_accepted(person, Server.work.finish(@home.seen(@model.jobs[at].title)))
  @model.finish(person, at)
}

fn Game.try_to_hand_back(edit self, person: Int, note: Note, is_wet: Bool?) {
  at = @model.jobs.find_where(job => job.holder == person) else return
  seen = @home.seen(@model.jobs[at].title)
  is_handed_back = @is_accepted(person, Server.work.hand_back(seen, note, is_wet))
  expect is_handed_back == @model.put_back(at, is_wet)
  if is_handed_back { @model.jobs[at].hand_backs.push((person, note)) }
}

fn Game.try_to_reopen(edit self, person: Int, at: Int) {
  is_reopened = @is_accepted(person, Server.work.reopen(@home.seen(@model.jobs[at].title)))
  edit job = @model.jobs[at]
  expect is_reopened == (job.is_done and (person == parent or job.finishers.last() == person))
  if is_reopened {
    job.is_done = false
    _ = job.finishers.pop()
  }
}

fn Game.try_to_take_back(edit self, person: Int, at: Int, is_wet: Bool?) {
  seen = @home.seen(@model.jobs[at].title)
  is_taken_back = @is_accepted(person, Server.work.take_back(seen, is_wet))
  holder = @model.jobs[at].holder
  may = person == parent and holder is not none and holder != parent
  expect is_taken_back == (may and @model.put_back(at, is_wet))
}

fn Game.try_to_remove(edit self, person: Int, at: Int) {
  job = @model.jobs[at]
  is_removed = @is_accepted(person, Server.plan.remove(@home.seen(job.title)))
  expect is_removed
    == (job.holder is none and (person == parent or job.may_be_removed_by == person))
  if is_removed { _ = @model.jobs.remove(at) }
}

// Gives a room a floor or none, and a way in or none.
fn Game.try_to_lay_out(edit self, edit rng: random.Rng) {
  (at, through) = (rng.below(@model.rooms.size), rng.below(@model.rooms.size + 1))
  var changed = copy @model
  edit room = changed.rooms[at]
  room.floor = room.surfaces.get(rng.below(room.surfaces.size + 1))
  room.through = if through < @model.rooms.size { through } else { none }

  was = @home.room_form(room.name)
  form = RoomForm {
    ..was,
    floor_id: room.floor.map(name => @home.surface_id(room.name, name)),
    reached_through: @model.rooms.get(through)?.id,
  }

  is_changed = @is_accepted(parent, Server.rooms.update(room.id, Edit.of(was, form)))
  is_loop = through < @model.rooms.size and @model.is_in_or_behind(through, at)
  expect is_changed
    == (not is_loop
      and not changed.jobs.any(job => job.holder is not none and changed.is_in_closed_room(job)))
  if is_changed { @model = changed }
}

fn Game.rest(edit self, minutes: Int = 61) {
  wait(1m * minutes)
  @model.now += minutes
}

// Checks each surface's time and button, and remembers the buttons that are new.
fn Game.look_at_surfaces(edit self, person: Int) {
  for room in copy @model.rooms {
    for tile in @people[person].send(Server.board.inside(room.id)).surfaces {
      if not room.surfaces.has(tile.name) { continue }
      expect (tile.drying is not none) == @model.wet().has(tile.name)
      expect (tile.still_wet_time is not none) == @model.has_button(tile.name)
      drying = tile.still_wet_time else continue
      end = @model.ends[tile.name]
      expect (drying.until - scene_start()).ms() / 60_000 == end
      button = Button { surface: tile.name, drying, end }
      if not @buttons.has(button) { @buttons.push(button) }
    }
  }
}

fn scene_start() -> Moment {
  time.parse("2027-03-01T09:00:00Z") else panic("that's a time")
}

// Presses one of the last few buttons to be shown, which may have changed or gone since.
fn Game.try_a_button(edit self, edit rng: random.Rng) {
  if @buttons.is_empty() { return }

  Button { surface, drying, end } =
    copy @buttons[@buttons.size - 1 - rng.below(min(@buttons.size, 3))]
  person = rng.below(3)
  if rng.below(4) > 0 {
    is_accepted = @is_accepted(person, Server.work.mark_still_wet(Seen.of(drying)))
    expect is_accepted == @model.say_still_wet(surface, end)
  } else if @model.has_button(surface) {
    is_accepted = @is_accepted(person, Server.work.mark_dry(Seen.of(drying)))
    expect is_accepted == (person == parent and @model.ends[surface] == end)
    if is_accepted { _ = @model.ends.swap_remove(surface) }
  }
}

fn Game.compare(self, person: Int) {
  mine = @people[person].send(Server.my_job.get())
  expected = @model.jobs.filter(job => @model.may_take(person, job)).map(job => job.id)
  expect mine.offers.map(offer => offer.card.id).sorted() == expected.sorted()

  expect not @model.jobs.any(job => job.holder is not none and @model.is_in_closed_room(job))

  // What this person handed back goes last. Otherwise none is before one that closes off fewer.
  ranks = mine.offers.map(
    offer => (
      @model.job(offer.card.id).hand_backs.any(it => it.0 == person),
      @model.count_closed_off(offer.card.id),
    )
  )
  expect ranks == ranks.sorted()

  left = @model.jobs.count(job => @model.is_unfinished(job))
  expect mine.job_count - mine.finished_count == left
  for room, tile in @people[person].send(Server.board.home()) {
    expect (tile.state is :finished) == @model.is_finished(room)
    expect (tile.keep_out is not none) == @model.is_closed(room)
    expect (tile.keep_out is some(:being_wetted(_))) == @model.is_being_wetted(room)
  }

  waiting = @people[person].send(Server.board.waiting())
  expect waiting.all(job => not job.waits.is_empty())
  expect waiting.map(card => (card.id, Int(card.waits.size))).sorted()
    == @model.jobs
      .filter(job => job.holder is none and @model.count_waits(job) > 0)
      .map(job => (job.id, @model.count_waits(job)))
      .sorted()

  for card in mine.offers.map(offer => offer.card) + waiting {
    expect card.remarks.map(it => (it.name, it.note)) == @model.job(card.id).remarks()
  }

  for who, name in names {
    score = mine.helpers.first_where(it => it.name == name)?.done_count else 0
    expect score == @model.jobs.sum(job => job.finishers.count(it => it == who))
  }
}

// Dirt mostly falls downward, or nearly every job would be refused. There's less of it in a larger
// home, or few people would be at work at once.
fn random_job(edit rng: random.Rng, home: [ModelRoom]) -> ModelJob {
  surfaces = home.flat_map(room => room.surfaces)
  height = rng.below(surfaces.size)
  var dirties = List<Text>()
  for other, surface in surfaces {
    if rng.below(home.size * home.size * if other > height { 2 } else { 12 }) == 0 {
      dirties.push(surface)
    }
  }

  ModelJob {
    id: "",
    title: "",
    cleans: surfaces[height],
    dirties,
    dries: rng.below(2) == 0,
    needs_adult: rng.below(4) == 0,
  }
}

fn random_note(edit rng: random.Rng) -> Note {
  notes: List<Note> = ["", "", "Too high", "No cloth"]
  notes[rng.below(notes.size)]
}

fn random_answer(edit rng: random.Rng) -> Bool? { [none, some(false), some(true)][rng.below(3)] }

fn Game.take_a_step(edit self, edit rng: random.Rng) {
  (person, count) = (rng.below(3), @model.jobs.size)
  match if count < 2 * @model.rooms.size { 0 } else { rng.below(26) } {
    0..=1 => @discover(person, random_job(edit rng, @model.rooms))
    2..=10 => @try_to_take(person, rng.below(count))
    11..=15 => @finish(person)
    16..=17 => @try_to_hand_back(person, random_note(edit rng), random_answer(edit rng))
    18..=20 => @try_to_reopen(person, rng.below(count))
    21..=22 => @try_to_remove(person, rng.below(count))
    23..=24 => @try_to_take_back(person, rng.below(count), random_answer(edit rng))
    else => @rest()
  }

  @compare(person)
}

// Nothing is ever stuck, so one adult can always do the rest, with each job done at most once more.
fn Game.finish_everything(edit self) {
  for person in 0..3 { @finish(person) }
  while not @model.wet().is_empty() { @rest() }
  for _ in 0..@model.jobs.size {
    @rest()
    at = @model.jobs.find_where(job => @model.may_take(parent, job)) else break
    @try_to_take(parent, at)
    @finish(parent)
  }

  @rest()
  @compare(parent)
  expect @model.jobs.all(job => job.is_done)
}

// Adds a room that's reached through the last one.
fn Game.add_room(edit self, name: Label, kind: RoomKind, surfaces: List<Text>) {
  @home.add_room(name, kind)
  (id, last) = (@home.room_id(name), @model.rooms.size - 1)
  @home.reach(name, @model.rooms[last].name)
  @model.rooms.push(ModelRoom { id, name, floor: surfaces.last(), surfaces, through: last })
}

fn new_game() -> Game {
  home = lounge()
  surfaces: List<Text> = ["Ceiling", "Windows", "Shelves", "Floor"]
  room = ModelRoom { id: home.room_id("Lounge"), name: "Lounge", surfaces, floor: "Floor" }
  people: List<TestClient> = [copy home.yuki, copy home.aki, copy home.ken]
  Game { people, home, model: Model { rooms: [room] } }
}

test "the server agrees with a plain model, and the cleaning always ends" with scenarios {
  set_time_limit(3m)
  var rng = random.new(each(1..=8))
  play(() => {
    var game = new_game()
    for _ in 0..180 { game.take_a_step(edit rng) }
    game.finish_everything()
  })
}

test "the server agrees with a plain model while the rooms are put behind one another"
    with scenarios {
  set_time_limit(3m)
  var rng = random.new(each(1..=8))
  play(() => {
    var game = new_game()
    game.add_room("Washitsu", :tatami, ["Shoji", "Tatami"])
    game.add_room("Porch", :outside, ["Railing", "Ground"])
    for _ in 0..180 {
      if rng.below(6) == 0 { game.try_to_lay_out(edit rng) }
      game.take_a_step(edit rng)
    }

    game.finish_everything()
  })
}

test "the server agrees with a plain model when people say that surfaces are still wet, or dry already"
    with scenarios {
  set_time_limit(3m)
  var rng = random.new(each(1..=8))
  play(() => {
    var game = new_game()
    game.add_room("Washitsu", :tatami, ["Shoji", "Tatami"])
    for _ in 0..240 {
      match rng.below(6) {
        0..=1 => game.try_a_button(edit rng)
        2 => game.rest([1, 14, 15, 30][rng.below(4)])
        else => {}
      }

      game.look_at_surfaces(rng.below(3))
      game.take_a_step(edit rng)
    }

    game.finish_everything()
  })
}
