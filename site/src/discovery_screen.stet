// Where anyone adds what they've come across.
import editing { Draft }
import router
import widgets/toasts
import ../../src/account
import ../../src/discoveries { Added }
import ../../src/plan { JobForm }
import ../../src/rooms
import ./job_fields { JobFields, starting_room }
import ./layout { Field, Shell }

view DiscoveryScreen(room: Text = "") at "/found" in Shell {
  live me = await Server.account.me()
  live home = await Server.rooms.list()
  var draft =
    Draft<JobForm>.blank().preset((edit job) => job.room_id.set(starting_room(@home, room)))

  <title>"I found something"</title>
  <main class="flow form-page">
    <hgroup>
      <h1>"I found something"</h1><p>"It becomes a job, and the others fit around it."</p>
    </hgroup>
    <form
      class="card"
      edits={edit @draft}
      key={room}
      on.submit={
        added = await Server.discoveries.add(form)
        form.reset()
        toasts.show(thanks(added), kind: :success)
        router.replace("/rooms/{added.room_id}")
      }
    >
      <Field
        label="What did you find?"
        placeholder="Mold behind the cabinet"
        value={edit @draft.title}
        required
        autofocus
      />
      <JobFields job={edit @draft} home={@home} surface_label="Where exactly?"/>
      if @me.role is :child {
        <p class="muted">"An adult will deal with it, unless a parent says that you can."</p>
      } else {
        <label><input type="checkbox" checked={edit @draft.needs_adult}/>"Needs an adult"</label>
      }
      <footer>
        <button class="primary">"Add it"</button>
        <button type="button" on.click={router.return_to("/")}>"Cancel"</button>
      </footer>
    </form>
  </main>
}

fn thanks(added: Added) -> Text {
  if added.redo_count == 0 { return "Well spotted! It's on the list." }
  "Well spotted! {added.redo_count.with_noun("finished job", "finished jobs")} will need doing again after it."
}
