// The fields that describe a job.
import editing { Draft }
import text_search
import widgets/combobox { Combobox, MultiSelect, Option }
import ../../share/words { place_key }
import ../../src/plan { JobForm }
import ../../src/rooms { ListedRoom, NamedSurface, RoomForm }
import ./layout { Field }

// A new job starts in the room that was asked for, or else in the first.
pub fn starting_room(home: [ListedRoom], room_id: Str) -> Text {
  if home.any(it => it.id == room_id) { room_id } else { home.first()?.id else "" }
}

pub view JobFields(
  edit job: Draft<JobForm>,
  home: [ListedRoom],
  surface_label: Str = "Surface it cleans",
) {
  live room_id = Text(@job.room_id.text())

  <div class="field-pair">
    <label>
      "Room"
      <select value={edit @job.room_id}>
        for room in home { <option value={room.id}>{room.form.name}</option> }
      </select>
    </label>
    <SurfaceField label={surface_label} job={edit @job} names={surface_names(home, @room_id)}/>
  </div>
  <DirtiesField job={edit @job} home={home} room_id={@room_id}/>
  <div class="field-pair">
    <Field
      label="Minutes to dry afterward"
      inputmode="numeric"
      value={edit @job.drying_minutes}
      required
    />
  </div>
  <label>"Note (optional)" <textarea value={edit @job.note}></textarea></label>
}

view SurfaceField(label: Str, edit job: Draft<JobForm>, names: [Text]) {
  live typed = Text(@job.surface.text())

  // A job on a half-typed surface would wait for no dirt and close no room, so Enter completes it.
  live key = place_key(@typed)
  live is_new_name = @key != "" and not names.any(name => place_key(name) == @key)

  <div class="field">
    <label for="surface">{label}</label>
    <Combobox
      id="surface"
      placeholder="Pick one, or type a new one"
      form-part={edit @job.surface}
      text={@typed}
      options={names.filter(name => names.has(@typed) or is_found(name, @key))}
      mode={if @is_new_name { :auto_highlight } else { :suggest }}
      no_options="This will be added to the room."
      on.input={editing.enter(edit @job.surface, value)}
      on.pick={editing.enter(edit @job.surface, value)}
    >
      view row(name) { {name} }
    </Combobox>
  </div>
}

// A surface that was left out would be cleaned too soon. So the form is stopped by a name that's
// typed but not chosen, and by too many.
view DirtiesField(edit job: Draft<JobForm>, home: [ListedRoom], room_id: Str) {
  var search = ""
  live key = place_key(@search)
  live choices = surface_choices(home, room_id, @search)
  live chosen = @job.dirties.map(id => choice_for(@choices, id.text()))

  <div class="field">
    <label for="dirties">"Surfaces it dirties"</label>
    <MultiSelect
      id="dirties"
      placeholder={if @chosen.is_empty() { "None" }}
      chosen={@chosen}
      options={@choices.filter(it => is_found(it.label, @key))}
      form-part={edit @job.dirties}
      form-problem={if not @search.is_blank() { "Choose “{@search}” from the list, or clear it." }}
      on.search={@search = value}
      on.change={
        @job.dirties.clear()
        for option in value { @job.dirties.add().set(option.value) }
      }
    />
    <small class="muted">
      "Where does its dust or water end up? Jobs there will wait for this one."
    </small>
  </div>
}

fn is_found(name: Str, key: Str) -> Bool { text_search.contains(place_key(name), key) }

fn surface_names(home: [ListedRoom], room_id: Str) -> List<Text> {
  home
    .filter(room => room.id == room_id)
    .flat_map(room => room.form.surfaces.map(it => Text(it.name)))
}

// Dirt mostly stays in the job's own room, so that comes first. Enter picks the first match, so in
// a room that has a name in two widths, that has to be the one that was typed.
fn surface_choices(home: [ListedRoom], room_id: Str, typed: Str) -> List<Option> {
  home.sorted_by(room => room.id != room_id).flat_map(room => {
    room.form.surfaces
      .sorted_by(it => it.name != typed)
      .map(it => Option { value: it.id, label: "{room.form.name} · {it.name}" })
  })
}

test "of a name's two widths, the one that was typed is offered first" {
  surfaces = ["Floor", "Ｆｌｏｏｒ"].map(name => NamedSurface { id: name, name })
  hall = ListedRoom { id: "hall", form: RoomForm { name: "Hall", kind: :entrance, surfaces } }
  typed = each("Floor", "Ｆｌｏｏｒ")
  expect surface_choices([hall], "hall", typed)[0].value == typed
}

fn choice_for(choices: [Option], id: Str) -> Option {
  choices.first_where(it => it.value == id) else Option { value: id, label: "A removed surface" }
}
