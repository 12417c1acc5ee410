// These tests break each rule on purpose. The mutations never do, so nothing else would notice if a
// rule were weakened or removed.
import server/private_rows { Private }
import server/saved_state
import ../share/roles { parent_rank }
import ../share/words { Label }
import ./job { HandBack, job, Progress, Turn }
import ./state { Room, Surface, whole_family }

// Yuki is a parent, Jiro is another adult, and Hana is a child. The hall has a job for its lamp,
// which dirties the floor, and one for the floor.
fn sample_state() -> State {
  var sample = State {}
  for id in ["yuki", "jiro"] { sample.ages.put(id, :adult) }
  sample.ages.put("hana", :child)
  sample.rooms.put("hall", Room { name: "Hall", kind: :entrance })
  for id in ["lamp", "floor", "door"] {
    sample.surfaces.put(id, Surface { room_id: "hall", name: "Any" })
  }

  sample.jobs.put("dust", job("lamp", ["floor"]))
  sample.jobs.put("mop", job("floor"))
  sample
}

const start = Moment.epoch()

table Rule | wording: Str {
  visitors | "nobody outside the family changes anything"
  blanks   | "a new title or name can be seen"
  twins    | "no room, or surface of a room, is given a name that another has"
  family   | "only a parent changes the family or the rooms"
  plan     | "only a parent changes the plan, apart from discoveries"
  turns    | "people take and finish jobs for themselves, one holder at a time"
  finished | "a finished job is only undone by its finisher, by a parent or by new dirt"
  notes    | "a hand-back stays until its job is finished or the next year starts"
  waiting  | "a job is only taken once its surface is dry and will stay clean"
  ready    | "only a job that's ready is taken"
  layout   | "a change of layout, or a floor that's still wet, leaves nobody in a closed room"
  drying   | "a surface dries as long as its job says, unless it's still wet or a parent says it's dry"
  final    | "only a drying time that ran out by itself can be started again"
  dirt     | "what a job dirties is no longer done"
  revision | "a job starts at revision 0, and each change to it is a later one"
  loops    | "no jobs wait on each other forever"
  children | "a child never holds an adult's job"
  exists   | "a job's surfaces, and their rooms, exist"
  floors   | "a room's floor is one of its surfaces"
  doors    | "no room is behind itself, or behind one that doesn't exist"
}

fn Rule.allows(self, person_id: Str, make_edit: fn(edit State)) -> Bool {
  @allows_after(_ => {}, person_id, make_edit)
}

// The test fails if another rule refuses the change, since that would hide a gap in this one.
fn Rule.allows_after(
  self,
  set_up: fn(edit State),
  person_id: Str,
  make_edit: fn(edit State),
) -> Bool {
  var before = sample_state()
  set_up(edit before)
  rank = if person_id == "yuki" { parent_rank } else { 0 }
  var after = copy before, tx = saved_state.fake_tx(person_id, start, rank)
  make_edit(edit after)
  saved_state.run_rules(before, after, edit tx)
  broken = tx.broken_rule else return true
  expect broken.text() == @wording
  false
}

// ## Edits that the tests make

fn held_by(person_id: Str) -> Progress { :held(Turn { person_id, at: start }) }
fn done_by(person_id: Str) -> Progress { :done(Turn { person_id, at: start }) }

fn State.set(edit self, id: Str, progress: Progress) {
  @save_job(id, Job { ..(@jobs.get(id) else panic("no such job")), progress })
}

// As when a finished job's surface is dirtied again.
fn State.redo(edit self, id: Str, credited: List<Text>) {
  @set(id, :open)
  _ = @jobs.update(id, it => { it.done_before_by = credited })
}

fn State.wet(edit self, id: Str, dry_at: Moment?) {
  _ = @surfaces.update(id, it => { it.dry_at = dry_at })
}

fn State.run_out(edit self, id: Str, ran_out_at: Moment?) {
  _ = @surfaces.update(id, it => { it.ran_out_at = ran_out_at })
}

fn State.set_floor(edit self, id: Str, floor_id: Text?) {
  _ = @rooms.update(id, it => { it.floor_id = floor_id })
}

fn State.reach(edit self, id: Str, through: Text?) {
  _ = @rooms.update(id, it => { it.reached_through = through })
}

fn State.add_bath(edit self) {
  @rooms.put("bath", Room { name: "Bath", kind: :bath })
  @surfaces.put("tub", Surface { room_id: "bath", name: "Tub" })
}

fn waxing(progress: Progress) -> Job {
  var wax = job("door", [], progress)
  wax.details.drying_minutes = 30
  wax
}

// The bath has a job for its tub. The hall's door stands in for a floor, since no job dirties it.
fn State.add_wax_and_bath(edit self, wax: Progress, scrub: Progress) {
  @add_bath()
  @jobs.put("wax", waxing(wax))
  @jobs.put("scrub", job("tub", [], scrub))
}

// ## Rule 1: who may change what

test "a change that nobody is signed in for can only end a drying time that's over" {
  var found = Job { ..job("door"), found_by: "" }
  found.details.needs_adult = true
  nook = Surface { room_id: "hall", name: "Nook" }
  expect not Rule.visitors.allows("", db => db.jobs.put("mold", found))
  expect not Rule.visitors.allows("", db => db.surfaces.put("nook", nook))
  expect not Rule.visitors.allows("", db => db.set("dust", held_by("")))

  left = each(0s, 1ms)
  expect Rule.drying.allows_after(
    db => db.wet("floor", start + left),
    "",
    db => db.wet("floor", none),
  ) == (left == 0s)
  expect not Rule.visitors.allows_after(
    db => db.wet("floor", start + 1m),
    "",
    db => db.wet("floor", start + 16m),
  )
}

test "only a parent changes the family or the rooms" {
  who = each("yuki", "jiro", "hana")
  is_parent = who == "yuki"
  expect Rule.family.allows(who, db => db.ages.put("hana", :adult)) == is_parent
  expect Rule.family.allows(who, db => db.names.put(who, Private(whole_family, Text("Ken"))))
    == is_parent
  expect Rule.family.allows(who, db => db.password_resets.put("hana", start)) == is_parent
  expect Rule.family.allows(who, db => db.link_givers.put("hana", who)) == is_parent
  expect Rule.family.allows(who, db => db.rooms.put("bath", Room { name: "Bath", kind: :bath }))
    == is_parent
}

test "anyone adds a surface, but only a parent renames or removes one" {
  nook = Surface { room_id: "hall", name: "Nook" }
  expect Rule.family.allows("hana", db => db.surfaces.put("nook", nook))
  expect not Rule.family.allows("hana", db => db.surfaces.put("door", nook))
  expect not Rule.family.allows("hana", db => db.surfaces.remove("door"))
}

test "only a parent changes the plan" {
  who = each("yuki", "jiro", "hana")
  is_parent = who == "yuki"
  expect Rule.plan.allows(who, db => db.jobs.put("wipe", job("door"))) == is_parent
  expect Rule.plan.allows(who, db => db.save_job("dust", job("lamp"))) == is_parent
  expect Rule.plan.allows(who, db => db.jobs.remove("dust")) == is_parent
}

test "anyone adds a discovery in their own name, and a child's needs an adult" {
  (who, finder, needs_adult) = (each("jiro", "hana"), each("jiro", "hana"), each(true, false))
  var found = Job { ..job("door"), found_by: finder }
  found.details.needs_adult = needs_adult
  expect Rule.plan.allows(who, db => db.jobs.put("mold", found))
    == (who == finder and (who == "jiro" or needs_adult))
  expect Rule.plan.allows_after(db => db.jobs.put("mold", found), who, db => db.jobs.remove("mold"))
    == (who == finder)
  expect not Rule.plan.allows(who, db => db.jobs.put("mop", Job { ..job("floor"), found_by: who }))
}

test "a finder can't remove their discovery once it has been taken or changed" {
  who = each("yuki", "jiro")
  is_accepted = Rule.plan.allows_after(
    db => {
      db.jobs.put("mold", Job { ..job("door"), found_by: "jiro" })
      db.set("mold", each(Progress.open, done_by("jiro")))
    },
    who,
    db => db.jobs.remove("mold"),
  )
  expect is_accepted == (who == "yuki")
}

// ## Rule 3: no new name is blank, or the same as another

fn State.name_room(edit self, id: Str, name: Label) { @rooms.put(id, Room { name, kind: :other }) }

fn State.name_surface(edit self, id: Str, name: Label) {
  @surfaces.put(id, Surface { room_id: "hall", name })
}

test "a new title or name can be seen" {
  (text, is_new) = (each("\u{200b}", "\u{200b}Nook"), each(false, true))
  is_seen = text != "\u{200b}"
  var titled = job("door")
  titled.details.title = text
  expect Rule.blanks.allows("yuki", db => if is_new {
    db.jobs.put("new", titled)
  } else {
    db.save_job("mop", titled)
  }) == is_seen

  expect Rule.blanks.allows("yuki", db => db.name_room(if is_new { "new" } else { "hall" }, text))
    == is_seen
  expect Rule.blanks.allows(
    "yuki",
    db => db.name_surface(if is_new { "new" } else { "door" }, text),
  ) == is_seen
}

test "no room, or surface of a room, is given a name that another has" {
  (name, is_new) = (each("Big bath", "ｂｉｇ  ba\u{ad}th", "Bigbath"), each(false, true))
  expect Rule.twins.allows_after(
    db => db.name_room("bath", "Big bath"),
    "yuki",
    db => db.name_room(if is_new { "new" } else { "hall" }, name),
  ) == (name == "Bigbath")
  expect Rule.twins.allows_after(
    db => db.name_surface("bath", "Big bath"),
    "yuki",
    db => db.name_surface(if is_new { "new" } else { "door" }, name),
  ) == (name == "Bigbath")
}

// ## Rules 4, 5, 6 and 8: the invariants

test "a job's surfaces, and their rooms, exist" {
  expect Rule.exists.allows("yuki", db => db.surfaces.remove("door"))
  expect not Rule.exists.allows("yuki", db => db.surfaces.remove("lamp"))
  expect not Rule.exists.allows(
    "yuki",
    db => db.jobs.put("wipe", each(job("roof"), job("door", ["roof"]))),
  )
  expect not Rule.exists.allows("yuki", db => db.rooms.remove("hall"))
  expect not Rule.exists.allows("yuki", db => db.surfaces.put("roof", Surface {
    room_id: "attic",
    name: "Roof",
  }))
}

test "a room's floor is one of its surfaces" {
  floor_id = each("door", "tub", "roof")
  expect Rule.floors.allows_after(db => db.add_bath(), "yuki", db => db.set_floor("hall", floor_id))
    == (floor_id == "door")

  is_moved = each(false, true)
  expect not Rule.floors.allows_after(
    db => {
      db.add_bath()
      db.set_floor("bath", "tub")
    },
    "yuki",
    db => if is_moved {
      db.surfaces.put("tub", Surface { room_id: "hall", name: "Tub" })
    } else {
      db.surfaces.remove("tub")
    },
  )
}

test "no room is behind itself, or behind one that doesn't exist" {
  (bath_through, hall_through) = (each(none, some(Text("hall"))), each("bath", "hall", "attic"))
  is_accepted = Rule.doors.allows_after(
    db => {
      db.add_bath()
      db.reach("bath", bath_through)
    },
    "yuki",
    db => db.reach("hall", hall_through),
  )
  expect is_accepted == (bath_through is none and hall_through == "bath")

  is_way_in = each(false, true)
  expect Rule.doors.allows_after(
    db => {
      db.rooms.put("porch", Room { name: "Porch", kind: :outside })
      if is_way_in { db.reach("hall", "porch") }
    },
    "yuki",
    db => db.rooms.remove("porch"),
  ) == not is_way_in
}

test "no jobs wait on each other forever" {
  expect Rule.loops.allows("yuki", db => db.jobs.put("beat", job("door", ["lamp"])))
  expect not Rule.loops.allows("yuki", db => db.jobs.put("beat", job("floor", ["lamp"])))
  expect not Rule.loops.allows("yuki", db => db.save_job("mop", job("floor", ["lamp"])))
  expect not Rule.loops.allows_after(
    db => db.jobs.put("beat", job("door", ["lamp"])),
    "yuki",
    db => db.save_job("beat", job("floor", ["lamp"])),
  )
}

test "a child never holds an adult's job" {
  var bleach = job("door")
  bleach.details.needs_adult = true
  who = each("jiro", "hana", "stranger")
  expect Rule.children.allows_after(
    db => db.jobs.put("bleach", bleach),
    who,
    db => db.set("bleach", held_by(who)),
  ) == (who == "jiro")

  in_hand = Job { ..bleach, progress: held_by("jiro") }
  expect not Rule.children.allows_after(
    db => db.jobs.put("bleach", in_hand),
    "yuki",
    db => db.ages.put("jiro", :child),
  )
  expect not Rule.children.allows_after(
    db => db.jobs.put("bleach", in_hand),
    "yuki",
    db => db.ages.remove("jiro"),
  )
}

// ## Rule 7: one holder at a time

test "people take and finish jobs for themselves" {
  who = each("yuki", "hana")
  expect Rule.turns.allows(who, db => db.set("dust", held_by("hana"))) == (who == "hana")
  expect not Rule.turns.allows(who, db => db.set("dust", done_by(who)))

  finisher = each("yuki", "hana")
  expect Rule.turns.allows_after(
    db => db.set("dust", held_by("hana")),
    who,
    db => db.set("dust", done_by(finisher)),
  ) == (who == "hana" and finisher == "hana")
}

test "a job that someone holds goes to nobody else" {
  who = each("yuki", "jiro", "hana")
  expect not Rule.turns.allows_after(
    db => db.set("dust", held_by("hana")),
    who,
    db => db.set("dust", held_by("jiro")),
  )

  // Anyone but a parent is stopped sooner, since removing a job changes the plan.
  against_removal = if who == "yuki" { Rule.turns } else { Rule.plan }
  expect not against_removal.allows_after(
    db => db.set("dust", held_by("hana")),
    who,
    db => db.jobs.remove("dust"),
  )
  expect Rule.turns.allows_after(
    db => db.set("dust", held_by("hana")),
    who,
    db => db.set("dust", :open),
  ) == (who != "jiro")
}

test "a job only changes while it's still to do" {
  was = each(Progress.open, held_by("hana"), done_by("hana"))
  now = each(Progress.open, copy was)
  is_accepted = Rule.turns.allows_after(
    db => db.set("dust", was),
    "yuki",
    db => db.save_job("dust", Job { ..job("door", [], now), revision: 1 }),
  )
  expect is_accepted == (was is :open)
}

// ## Rule 9: only a job that's ready is taken

test "a job is only taken once its surface is dry and will stay clean" {
  dusting = each(Progress.open, held_by("jiro"), done_by("jiro"))
  expect Rule.waiting.allows_after(
    db => db.set("dust", dusting),
    "hana",
    db => db.set("mop", held_by("hana")),
  ) == (dusting is :done(_))

  left = each(0s, 1ms)
  expect Rule.waiting.allows_after(
    db => db.wet("lamp", start + left),
    "hana",
    db => db.set("dust", held_by("hana")),
  ) == (left == 0s)
}

test "a job isn't taken while one that dirties it has to be done again" {
  cobweb = each(Progress.open, done_by("jiro"))
  is_accepted = Rule.ready.allows_after(
    db => {
      db.set("dust", done_by("jiro"))
      db.jobs.put("cobweb", job("door", ["lamp"], cobweb))
    },
    "hana",
    db => db.set("mop", held_by("hana")),
  )
  expect is_accepted == (cobweb is :done(_))
}

test "a job isn't taken in a closed room, or if it would shut someone in" {
  (is_behind, first) = (each(false, true), each("wax", "scrub", "drying"))
  is_accepted = Rule.ready.allows_after(
    db => {
      db.add_wax_and_bath(:open, :open)
      db.set_floor("hall", "door")
      if is_behind { db.reach("bath", "hall") }
      if first == "drying" { db.wet("door", start + 1ms) } else { db.set(first, held_by("jiro")) }
    },
    "hana",
    db => db.set(if first == "scrub" { "wax" } else { "scrub" }, held_by("hana")),
  )
  expect is_accepted == not is_behind
}

// ## Rule 10: nobody is shut in

test "a change of layout leaves nobody in a closed room" {
  (wax, scrub) = (each(Progress.open, held_by("jiro")), each(Progress.open, held_by("hana")))
  (left, is_floor_last) = (if wax is :open { each(0s, 1ms) } else { 0s }, each(false, true))
  is_accepted = Rule.layout.allows_after(
    db => {
      db.add_wax_and_bath(wax, scrub)
      db.wet("door", start + left)
      if is_floor_last { db.reach("bath", "hall") } else { db.set_floor("hall", "door") }
    },
    "yuki",
    db => if is_floor_last { db.set_floor("hall", "door") } else { db.reach("bath", "hall") },
  )
  expect is_accepted == (scrub is :open or (wax is :open and left == 0s))
}

test "a press of Still wet leaves nobody in a closed room" {
  (is_behind, scrub) = (each(false, true), each(Progress.open, held_by("jiro")))
  is_accepted = Rule.layout.allows_after(
    db => {
      db.add_wax_and_bath(done_by("jiro"), scrub)
      db.set_floor("hall", "door")
      if is_behind { db.reach("bath", "hall") }
      db.wet("door", start)
    },
    "hana",
    db => db.wet("door", start + 15m),
  )
  expect is_accepted == (scrub is :open or not is_behind)
}

// ## Rule 11: a job keeps its hand-backs

const warning = HandBack { person_id: "hana", note: "Bleach" }

fn State.set_notes(edit self, id: Str, progress: Progress, hand_backs: List<HandBack>) {
  @save_job(id, Job { ..(@jobs.get(id) else panic("no such job")), progress, hand_backs })
}

test "a hand-back isn't erased or changed by a later one, but goes when the job is finished" {
  (who, is_finished) = (each("yuki", "jiro"), each(false, true))
  later = HandBack { person_id: who, note: "" }
  left: List<HandBack> =
    each([warning, later], [], [later], [later, warning], [HandBack { ..warning, note: "" }, later])
  expect Rule.notes.allows_after(
    db => {
      db.set_notes("dust", held_by(who), [warning])
      db.set_notes("mop", :open, [warning])
    },
    who,
    db => db.set_notes("dust", if is_finished { done_by(who) } else { :open }, left),
  ) == (is_finished or left == [warning, later])
}

test "only a parent clears hand-backs, and only all of them at once" {
  (who, cleared) = (each("yuki", "hana"), each(1, 2))
  ids = ["dust", "mop"]
  expect Rule.notes.allows_after(
    db => for id in ids { db.set_notes(id, :open, [warning]) },
    who,
    db => for id in ids[..cleared] { db.set_notes(id, :open, []) },
  ) == (who == "yuki" and cleared == 2)
}

// ## Rule 12: how long a surface dries

test "a surface dries for as long as its job says" {
  var wax = job("door", [], held_by("hana"))
  wax.details.drying_minutes = 30
  dry_at = each(none, some(start + 30m - 1ms), some(start + 30m), some(start + 30m + 1ms))
  (who, progress) =
    each(("hana", done_by("hana")), ("hana", Progress.open), ("yuki", Progress.open))
  is_accepted = Rule.drying.allows_after(db => db.jobs.put("wax", wax), who, db => {
    db.set("wax", progress)
    db.wet("door", dry_at)
  })

  expect is_accepted == (dry_at == start + 30m or (dry_at is none and progress is :open))
}

test "a surface only gets wet from a job on it that's finished or put back" {
  who = each("yuki", "jiro")
  expect not Rule.drying.allows(who, db => db.wet("floor", start + 1m))
  expect not Rule.drying.allows_after(
    db => db.wet("floor", start + 1h),
    who,
    db => db.wet("floor", start + 2h),
  )

  var wax = job("door", [], held_by(who))
  wax.details.drying_minutes = 30
  (was, now) = each(
    (Progress.open, Progress.open),
    (Progress.open, held_by(who)),
    (held_by(who), held_by(who)),
    (done_by(who), Progress.open),
  )
  expect not Rule.drying.allows_after(
    db => db.jobs.put("wax", Job { ..wax, progress: was }),
    who,
    db => {
      db.set("wax", now)
      db.wet("door", start + 30m)
    },
  )

  expect not Rule.drying.allows_after(db => db.jobs.put("wax", wax), who, db => {
    db.set("wax", each(done_by(who), Progress.open))
    for id in ["door", "floor"] { db.wet(id, start + 30m) }
  })
}

test "a press of Still wet gives just 15 minutes, and never more than a day from now" {
  who = each("yuki", "hana")
  (left, more) = (each(1ms, 24h - 15m, 24h - 15m + 1ms), each(15m - 1ms, 15m, 15m + 1ms, 30m))
  expect Rule.drying.allows_after(
    db => db.wet("floor", start + left),
    who,
    db => db.wet("floor", start + left + more),
  ) == (more == 15m and left <= 24h - 15m)
  expect not Rule.drying.allows(who, db => db.wet("floor", start + 15m))
}

test "a time that ran out less than 30 minutes ago starts again, for 15 minutes from now" {
  (ago, more, is_noted) = (each(0s, 30m - 1ms, 30m), each(15m - 1ms, 15m, 30m), each(false, true))
  is_accepted = Rule.drying.allows_after(
    db => if is_noted { db.run_out("floor", start - ago) } else { db.wet("floor", start - ago) },
    "hana",
    db => {
      db.wet("floor", start + more)
      db.run_out("floor", none)
    },
  )
  expect is_accepted == (ago < 30m and more == 15m)
}

test "a press of Still wet changes no job, and no other surface" {
  also = each("nothing", "job", "surface")
  is_accepted = Rule.drying.allows_after(
    db => {
      for id in ["floor", "door"] { db.wet(id, start + 1m) }
    },
    "yuki",
    db => {
      db.wet("floor", start + 16m)
      if also == "job" { db.set("mop", :open) }
      if also == "surface" { db.wet("door", start + 16m) }
    },
  )
  expect is_accepted == (also == "nothing")
}

test "only a parent cuts a drying time short" {
  (who, sooner) = (each("yuki", "jiro"), each(none, some(start + 1m)))
  expect Rule.drying.allows_after(
    db => db.wet("floor", start + 1h),
    who,
    db => db.wet("floor", sooner),
  ) == (who == "yuki")
}

test "only a drying time that ran out by itself can be started again" {
  (was, kept) = (each(none, some(start), some(start + 1ms)), each(start - 1ms, start, start + 1ms))
  is_accepted = Rule.final.allows_after(db => db.wet("floor", was), "yuki", db => {
    db.wet("floor", none)
    db.run_out("floor", kept)
  })

  expect is_accepted == (was == start and kept == start)
  expect not Rule.final.allows_after(
    db => db.run_out("floor", start - 1m),
    "hana",
    db => db.run_out("floor", start),
  )
}

// ## When a finished job is undone

test "only its finisher or a parent says that a job isn't done" {
  who = each("yuki", "jiro", "hana")
  is_accepted = Rule.finished.allows_after(
    db => db.set("mop", done_by("hana")),
    who,
    db => db.set("mop", :open),
  )
  expect is_accepted == (who != "jiro")
}

test "finishing a job undoes only what it dirties, whose finisher keeps the credit" {
  (surface, dusting) = (each("floor", "door"), each(done_by("hana"), Progress.open))
  credited: List<Text> = each(["jiro"], [], ["hana"])
  is_accepted = Rule.finished.allows_after(
    db => {
      db.jobs.put("mop", job(surface, [], done_by("jiro")))
      db.set("dust", held_by("hana"))
    },
    "hana",
    db => {
      db.set("dust", dusting)
      db.redo("mop", credited)
    },
  )
  expect is_accepted == (surface == "floor" and dusting is :done(_) and credited == ["jiro"])
}

test "nobody adds to their own score, or takes from another's" {
  credited: List<Text> = each(["jiro"], [], ["jiro", "hana"])
  progress = each(Progress.open, done_by("hana"))
  is_accepted = Rule.finished.allows_after(
    db => db.jobs.put("mop", Job { ..job("floor", [], progress), done_before_by: ["jiro"] }),
    "hana",
    db => db.redo("mop", credited),
  )
  expect is_accepted == (credited == ["jiro"])

  found = Job { ..job("door"), found_by: "jiro", done_before_by: credited }
  expect Rule.finished.allows("jiro", db => db.jobs.put("mold", found)) == credited.is_empty()
}

test "what a job dirties is no longer done" {
  mopping = each(Progress.open, done_by("jiro"))
  is_accepted = Rule.dirt.allows_after(
    db => {
      db.set("mop", done_by("jiro"))
      db.set("dust", held_by("hana"))
    },
    "hana",
    db => {
      if mopping is :open { db.redo("mop", ["jiro"]) }
      db.set("dust", done_by("hana"))
    },
  )
  expect is_accepted == (mopping is :open)
}

// ## Revisions

test "a job starts at revision 0, and each change to it is a later one" {
  revision = each(-1, 0, 1, 2)
  expect Rule.revision.allows("yuki", db => db.jobs.put("wipe", Job { ..job("door"), revision }))
    == (revision == 0)
  expect Rule.revision.allows_after(
    db => db.set("mop", :open),
    "yuki",
    db => db.jobs.put("mop", Job { ..job("door"), revision }),
  ) == (revision == 2)
}
