// The screens where a parent adds a job, and changes one.
import calls
import editing { Draft }
import icons { Icon }
import router
import widgets/dialog
import widgets/toasts
import ../../src/job { Version }
import ../../src/plan { JobForm }
import ../../src/rooms
import ./job_fields { JobFields, starting_room }
import ./layout { Field, Shell }

// Jobs are listed in batches, so this stays open, and in the same room, after each one.
view NewJob(room: Text = "") at "/plan/new" in Shell {
  live home = await Server.rooms.list()
  var last_room_id: Text = room
  var draft = Draft<JobForm>.blank()
    .preset((edit job) => job.room_id.set(starting_room(@home, @last_room_id)))

  <title>"Add a job"</title>
  <main class="flow form-page">
    <h1>"Add a job"</h1>
    <form
      class="card"
      edits={edit @draft}
      key={room}
      on.submit={
        _ = await Server.plan.add(form)
        toasts.show("“{@draft.title.text()}” is on the list.", kind: :success)
        @last_room_id = @draft.room_id.text()
        form.reset()
        Window.focus("title")
      }
    >
      <Field
        label="Job"
        id="title"
        placeholder="Dust the lights"
        value={edit @draft.title}
        required
        autofocus
      />
      <JobFields job={edit @draft} home={@home}/>
      <label><input type="checkbox" checked={edit @draft.needs_adult}/>"Needs an adult"</label>
      <footer>
        <button class="primary">"Add job"</button>
        <button type="button" on.click={router.return_to("/plan")}>"Back to the plan"</button>
      </footer>
    </form>
  </main>
}

view EditJob(id: Text) at "/plan/jobs/{id}" in Shell {
  live home = await Server.rooms.list()
  live saved = await Server.plan.one(id)
  var draft = Draft.of(@saved.form)

  <title>"Edit a job"</title>
  <main class="flow form-page">
    <header>
      <h1>"Edit a job"</h1>
      <RemoveJobButton version={@saved.version} title={@saved.form.title}/>
    </header>
    if @saved.why_locked is some(reason) {
      <p class="alert warning">
        <span>"{reason} " <a href="/rooms/{@saved.form.room_id}">"Go to its room"</a></span>
      </p>
    }
    <form
      class="card"
      edits={edit @draft}
      key={id}
      on.submit={
        await Server.plan.update(id, form)
        router.return_to("/plan")
      }
    >
      <Field label="Job" value={edit @draft.title} required/>
      <JobFields job={edit @draft} home={@home}/>
      <label><input type="checkbox" checked={edit @draft.needs_adult}/>"Needs an adult"</label>
      <footer>
        <button class="primary" disabled={@saved.why_locked is not none}>"Save"</button>
        <button type="button" on.click={router.return_to("/plan")}>"Cancel"</button>
      </footer>
    </form>
  </main>
}

view RemoveJobButton(version: Version, title: Str) {
  live decision = calls.deciding_on(version)

  <button
    class="ghost"
    on.click={
      if await dialog.confirm("Remove “{title}”?", accept: "Remove", is_destructive: true) {
        await Server.plan.remove(@decision.seen)
        router.replace("/plan")
      }
    }
  >
    <Icon name={icons.trash_2}/>"Remove job"
  </button>
}
