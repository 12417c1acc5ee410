// One room, with its jobs and its surfaces.
import calls { Seen }
import icons { Icon }
import ../../src/account
import ../../src/board { SurfaceTile }
import ../../src/drying { Drying }
import ../../src/work
import ./job_row { JobRow }
import ./layout { Shell }
import ./rooms_screen { KeepOutSign, summary }
import ./times { day_and_time }

view RoomScreen(id: Text) at "/rooms/{id}" in Shell {
  live me = await Server.account.me()
  live room = await Server.board.inside(id)
  live is_parent = @me.role is :parent

  <title>{@room.tile.name}</title>
  <main class="flow">
    <header>
      <hgroup><h1>{@room.tile.name}</h1><p>{summary(@room.tile)}</p></hgroup>
      if @is_parent {
        <a class="button ghost" href="/rooms/{id}/edit"><Icon name={icons.pencil}/>"Edit room"</a>
        <a class="button" href="/plan/new?room={id}"><Icon name={icons.plus}/>"Add a job"</a>
      } else {
        <a class="button" href="/found?room={id}"><Icon name={icons.search}/>"I found something"</a>
      }
    </header>
    if @room.tile.keep_out is some(sign) { <KeepOutSign sign={sign}/> }
    <div class="with-aside">
      if @room.jobs.is_empty() {
        <p class="empty">"This room has no jobs yet."</p>
      } else {
        <ul class="jobs">
          for job in @room.jobs { <JobRow job={job} place={job.place.surface}/> }
        </ul>
      }
      <aside class="card stack">
        <h2>"Surfaces"</h2>
        <ul class="list surfaces">
          for surface in @room.surfaces { <SurfaceRow surface={surface} is_parent={@is_parent}/> }
        </ul>
      </aside>
    </div>
  </main>
}

view SurfaceRow(surface: SurfaceTile, is_parent: Bool) {
  <li>
    <div><span>{surface.name}</span><small>{condition(surface)}</small></div>
    if surface.still_wet_time is some(drying) {
      can_end = is_parent and surface.drying is not none
      <DryingButtons name={surface.name} drying={drying} can_end={can_end}/>
    }
  </li>
}

view DryingButtons(name: Str, drying: Drying, can_end: Bool) {
  // A press sends the time that the person has read, and is refused if that has changed since.
  //
  // That isn't always the time that's drawn. If Aki presses just before Ken does, his screen may
  // change while his finger is on its way down. He should be told, and not add another 15 minutes.
  // So a new time only counts as read once it has been drawn for 5 seconds.
  //
  // Whoever has just pressed is watching for the new time, and needn't wait. So a press sets this
  // to none, which stands for whatever is drawn.
  var time_read: Drying? = drying

  task read_new_time {
    restart on drying, @time_read

    await sleep(5s)
    @time_read = drying
  }

  // `calls.deciding_on` would stop a press however long ago the time changed.
  // allow(unchecked-edit): `time_read` lags behind a refresh, until they've had time to read it.
  fn seen() -> Seen<Drying> { Seen.of(@time_read.take() else drying) }

  <div class="row drying-buttons">
    <button
      class="small"
      aria-label="{name} is still wet"
      on.click={await Server.work.mark_still_wet(seen())}
    >
      "Still wet"
    </button>
    if can_end {
      <button
        class="small"
        aria-label="{name} is dry already"
        on.click={await Server.work.mark_dry(seen())}
      >
        "Dry already"
      </button>
    }
  </div>
}

fn condition(surface: SurfaceTile) -> Text {
  if surface.drying is some(drying) { return "Keep off: drying until {day_and_time(drying.until)}" }

  if surface.will_be_dirtied { return "More dirt is on its way" }
  if surface.has_work_left { return "To be cleaned" }
  if surface.has_jobs { "Clean" } else { "No job cleans it" }
}
