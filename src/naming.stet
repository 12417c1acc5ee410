// The checks of a title or a name that someone has typed.
//
// An earlier release may have saved one that looks blank, or two that are now the same. Those stay,
// so only what's new or changed is refused.
import calls
import json { Json }
import ../share/words { Label, looks_blank, place_key, Title }
import ./plan { JobForm }
import ./rooms { NamedSurface }
import ./state { State }

// `saved` is the job that's being edited, if it isn't a new one.
pub fn check_job(form: JobForm, saved: JobForm?) {
  refuse_new_blank(form.title, saved?.title, blank_title, "title")
  saved_surface = if saved?.room_id == form.room_id { saved?.surface } else { none }
  refuse_new_blank(form.surface, saved_surface, blank_label, "surface")
}

pub fn check_room(db: State, id: Str, name: Label) {
  saved = db.rooms.get(id)?.name
  refuse_new_blank(name, saved, blank_label, "name")
  if saved == name { return }

  key = place_key(name)
  if db.rooms.all()
      .to_map()
      .any((other_id, other) => other_id != id and place_key(other.name) == key) {
    fail calls.invalid("There's already a room with that name.", field: "name")
  }
}

// `rows` are a room's surfaces as its form has them.
pub fn check_surfaces(rows: [NamedSurface], saved: [NamedSurface]) {
  var keys = Set.of(saved.filter(it => rows.has(it)).map(it => place_key(it.name)))
  for at, row in rows {
    saved_name = saved.first_where(it => it.id == row.id)?.name
    refuse_new_blank(row.name, saved_name, blank_label, "surfaces[{at}].name")
    if saved_name != row.name and not keys.add(place_key(row.name)) {
      fail calls.invalid("“{row.name}” is listed twice.")
    }
  }
}

// The types can't refuse a blank themselves, or the data that has one wouldn't open.
fn refuse_new_blank(text: Str, saved: Text?, message: Str, field: Str) {
  if saved != text and looks_blank(text) { fail calls.invalid(message, field: field) }
}

// A blank is refused in the words that its type has for an empty one. They're read at build time.
const blank_title: Text = message_for_empty<Title>()
const blank_label: Text = message_for_empty<Label>()

fn message_for_empty<T: Json + Owned>() -> Text {
  _ = json.decode<T>(`""`) catch refusal { return "{refusal.reason}" }
  panic("an empty title or name is refused")
}
