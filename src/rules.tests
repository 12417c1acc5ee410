// These tests break each rule on purpose. The mutations never do, so nothing else would notice if a
// rule were weakened or removed.
import server/private_rows { Private }
import server/saved_state
import ../share/roles { parent_rank }
import ./state { Room, whole_family }

// Yuki is a parent, Jiro is another adult, and Hana is a child.
fn sample_state() -> State {
  var sample = State {}
  for id in ["yuki", "jiro"] { sample.ages.put(id, :adult) }
  sample.ages.put("hana", :child)
  sample
}

fn is_allowed(person_id: Str, make_edit: fn(edit State)) -> Bool {
  before = sample_state()
  rank = if person_id == "yuki" { parent_rank } else { 0 }
  var after = copy before, tx = saved_state.fake_tx(person_id, Moment.epoch(), rank)
  make_edit(edit after)
  saved_state.run_rules(before, after, edit tx)
  tx.broken_rule is none
}

test "only a parent changes the family or the rooms" {
  who = each("yuki", "jiro", "hana")
  is_parent = who == "yuki"
  expect is_allowed(who, db => db.ages.put("hana", :adult)) == is_parent
  expect is_allowed(who, db => db.names.put(who, Private(whole_family, Text("Ken")))) == is_parent
  expect is_allowed(who, db => db.rooms.put("bath", Room { name: "Bath", kind: :bath }))
    == is_parent
}
