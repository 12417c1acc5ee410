// These tests break each rule on purpose. The mutations never do, so nothing else would notice if a
// rule were weakened or removed.
import server/private_rows { Private }
import server/saved_state
import ../share/roles { parent_rank }
import ./job { job }
import ./state { Room, Surface, whole_family }

// Yuki is a parent, Jiro is another adult, and Hana is a child. The hall has a job for its lamp,
// which dirties the floor, and one for the floor.
fn sample_state() -> State {
  var sample = State {}
  for id in ["yuki", "jiro"] { sample.ages.put(id, :adult) }
  sample.ages.put("hana", :child)
  sample.rooms.put("hall", Room { name: "Hall", kind: :entrance })
  for id in ["lamp", "floor", "door"] {
    sample.surfaces.put(id, Surface { room_id: "hall", name: "Any" })
  }

  sample.jobs.put("dust", job("lamp", ["floor"]))
  sample.jobs.put("mop", job("floor"))
  sample
}

fn is_allowed(person_id: Str, make_edit: fn(edit State)) -> Bool {
  before = sample_state()
  rank = if person_id == "yuki" { parent_rank } else { 0 }
  var after = copy before, tx = saved_state.fake_tx(person_id, Moment.epoch(), rank)
  make_edit(edit after)
  saved_state.run_rules(before, after, edit tx)
  tx.broken_rule is none
}

test "only a parent changes the family or the rooms" {
  who = each("yuki", "jiro", "hana")
  is_parent = who == "yuki"
  expect is_allowed(who, db => db.ages.put("hana", :adult)) == is_parent
  expect is_allowed(who, db => db.names.put(who, Private(whole_family, Text("Ken")))) == is_parent
  expect is_allowed(who, db => db.rooms.put("bath", Room { name: "Bath", kind: :bath }))
    == is_parent
}

test "only a parent changes the plan" {
  who = each("yuki", "jiro", "hana")
  is_parent = who == "yuki"
  expect is_allowed(who, db => db.jobs.put("wipe", job("door"))) == is_parent
  expect is_allowed(who, db => db.jobs.put("dust", job("lamp"))) == is_parent
  expect is_allowed(who, db => db.jobs.remove("dust")) == is_parent
}

test "no jobs wait on each other forever" {
  expect is_allowed("yuki", db => db.jobs.put("beat", job("door", ["lamp"])))
  expect not is_allowed("yuki", db => db.jobs.put(each("mop", "beat"), job("floor", ["lamp"])))
}

test "a job's surfaces, and their rooms, exist" {
  expect is_allowed("yuki", db => db.surfaces.remove("door"))
  expect not is_allowed("yuki", db => db.surfaces.remove("lamp"))
  expect not is_allowed("yuki", db => db.jobs.put("wipe", each(job("roof"), job("door", ["roof"]))))
  expect not is_allowed("yuki", db => db.rooms.remove("hall"))
  expect not is_allowed("yuki", db => db.surfaces.put("roof", Surface {
    room_id: "attic",
    name: "Roof",
  }))
}
