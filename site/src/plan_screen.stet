// A parent's table of all the jobs.
import calls
import fields
import icons { Icon }
import locale
import extra/data_table
import widgets/dialog
import ../../src/job { Version }
import ../../src/next_year
import ../../src/plan { PlannedJob }
import ../../src/sample
import ./job_parts { drying_time, name_from, place_name, status_label, StatusMark }
import ./layout { Shell }

view PlanScreen() at "/plan" in Shell {
  live overview = await Server.plan.overview()

  <title>"Plan"</title>
  <main class="flow">
    <header>
      <hgroup>
        <h1>"Plan"</h1>
        <p>"Say what each job cleans and dirties, and the order works itself out."</p>
      </hgroup>
      if @overview.has_rooms {
        <a class="button primary" href="/plan/new"><Icon name={icons.plus}/>"Add a job"</a>
      }
    </header>
    if not @overview.never_cleaned.is_empty() {
      <p class="alert warning">
        "No job cleans {locale.list(@overview.never_cleaned.map(place_name))}, which other jobs will dirty."
      </p>
    }
    if not @overview.rooms_without_floor.is_empty() {
      <NoFloor names={@overview.rooms_without_floor}/>
    }
    if not @overview.has_rooms {
      <EmptyHome/>
    } else {
      <JobTable jobs={@overview.jobs}/>
    }
    if @overview.jobs.any(it => it.card.status is :done(_) | :to_redo(_)) {
      <NextYear versions={@overview.jobs.map(it => it.card.version)}/>
    }
  </main>
}

view NoFloor(names: [Text]) {
  <p class="alert warning no-floor">
    "{locale.list(names)} {if names.size == 1 { "has" } else { "have" }} no floor. "
    "Edit a room to choose its floor, and people will be kept off it while it's wet."
  </p>
}

view EmptyHome() {
  <div class="empty">
    <Icon name={icons.house}/>
    <h2>"Start with the rooms"</h2>
    <p>"Add your own, or begin with a typical Japanese home and change it to fit."</p>
    <div class="row">
      <button class="primary" on.click={await Server.sample.load()}>"Use the sample home"</button>
      <a class="button" href="/rooms/new">"Add a room"</a>
    </div>
  </div>
}

view NextYear(versions: List<Version>) {
  live decision = calls.deciding_on(versions)

  fn start() {
    detail = "Every job goes back to not done, and this year's discoveries and scores are cleared. This can't be undone."
    if await dialog.confirm(
      "Start the next year?",
      detail,
      accept: "Start again",
      is_destructive: true,
    ) {
      await Server.next_year.start(@decision.seen)
    }
  }

  <section>
    <header>
      <hgroup>
        <h2>"Next December"</h2><p>"Keep the rooms and the jobs, and start again from the top."</p>
      </hgroup>
      <button on.click={await start()}><Icon name={icons.rotate_ccw}/>"Start the next year"</button>
    </header>
  </section>
}

// The table sorts, searches and filters by these fields.
data Row {
  id: Text,
  step: Int,
  title: Text,
  room: Text,
  cleans: Text,
  dirties: Text,
  drying: Int,
  who: Text,
  status: Text,
}

Row is fields.Fields

fn row_for(planned: PlannedJob) -> Row {
  job = planned.card
  Row {
    id: job.id,
    step: planned.step,
    title: job.title,
    room: job.place.room,
    cleans: job.place.surface,
    dirties: job.dirties.map(place => name_from(job.place, place)).join(", "),
    drying: job.drying_minutes,
    who: if job.needs_adult { "Adult" } else { "Anyone" },
    status: status_label(job.status),
  }
}

view JobTable(jobs: [PlannedJob]) {
  live columns = [
    data_table.column("title", "Job"),
    data_table.column("step", "Step", numeric: true),
    data_table.column("room", "Room", filter: true),
    data_table.column("cleans", "Cleans"),
    data_table.column("dirties", "Dirties"),
    data_table.column("drying", "Dries for", numeric: true),
    data_table.column("who", "Who", filter: true),
    data_table.column("status", "Status", filter: true),
  ]
  live statuses = Map.of(jobs, it => (it.card.id, it.card.status))
  live table = data_table.table(jobs.map(row_for), row => row.id, @columns, default_sort: "step")

  <data_table.Toolbar table={@table}/>
  <data_table.Table table={@table} label="Jobs" empty="There are no jobs yet.">
    view cell(row, field) {
      match field {
        "title" => <a class="row-link" href="/plan/jobs/{row.id}">{row.title}</a>
        "drying" => if row.drying > 0 { {drying_time(row.drying)} }
        "status" => if @statuses.get(row.id) is some(status) { <StatusMark status={status}/> }
        else => "{@table.cell_text(row, field)}"
      }
    }
  </data_table.Table>
  <data_table.Footer table={@table}/>
}
