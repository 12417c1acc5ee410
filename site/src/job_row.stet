// A job in a list, with whatever the viewer may do to it.
import calls
import icons { Icon }
import widgets/dialog
import widgets/menus
import ../../src/cards { JobCard, Status }
import ../../src/plan
import ../../src/work
import ./job_parts {
  ClosedRooms, JobBadges, JobNotes, status_class, status_label, WaitList, WetQuestion,
}
import ./times { day_and_time }

pub view JobRow(job: JobCard, place: Str) {
  live decision = calls.deciding_on(job.version)

  <li class="card job {status_class(job.status)}">
    <span class="job-mark"><Icon name={status_icon(job.status)}/></span>
    <div class="stack">
      <h3>{job.title}</h3>
      <p class="row about">
        <span>{place}</span><span class="standing">{status_text(job)}</span>
      </p>
      if job.status is not :done(_) {
        <div class="row badges"><JobBadges job={job}/></div>
        <JobNotes job={job}/>
      }
      if job.status is :ready | :held(_) { <ClosedRooms job={job}/> }
      if not job.waits.is_empty() { <WaitList job={job}/> }
    </div>
    if job.actions.has(:start) {
      <button aria-label="Take {job.title}" on.click={await Server.work.start(@decision.seen)}>
        "Take"
      </button>
    }
    if job.actions.has(:finish) { <a class="button" href="/">"Your job"</a> }
    if job.actions.any(it => it is :take_back | :reopen | :change | :remove) {
      <JobMenu job={job}/>
    }
  </li>
}

fn status_icon(status: Status) -> icons.Drawing {
  match status {
    :ready => icons.flag
    :waiting => icons.hourglass
    :held(_) => icons.brush_cleaning
    :done(_) => icons.check
    :to_redo(_) => icons.rotate_ccw
  }
}

fn status_text(job: JobCard) -> Text {
  match job.status {
    :held(by) => "{by.name} is on it, since {day_and_time(by.at)}"
    :done(by) => "Done by {by.name}"
    :to_redo(by) => "Done by {by.name}, but will need doing again"
    else => status_label(job.status)
  }
}

view JobMenu(job: JobCard) {
  live decision = calls.deciding_on(job.version)
  var is_taking_back = false

  fn take_back() {
    if job.drying_minutes > 0 {
      @is_taking_back = true
    } else {
      await Server.work.take_back(@decision.seen, none)
    }
  }

  fn remove() {
    if await dialog.confirm("Remove “{job.title}”?", accept: "Remove", is_destructive: true) {
      await Server.plan.remove(@decision.seen)
    }
  }

  <menus.Menu class="ghost icon" aria-label="More for {job.title}">
    view label() { <Icon name={icons.ellipsis}/> }
    if job.actions.has(:take_back) {
      <menus.MenuItem on.click={await take_back()}>"Take it back"</menus.MenuItem>
    }
    if job.actions.has(:reopen) {
      <menus.MenuItem on.click={await Server.work.reopen(@decision.seen)}>
        "Mark as not done"
      </menus.MenuItem>
    }
    if job.actions.has(:change) {
      <menus.MenuLink href="/plan/jobs/{job.id}">"Edit"</menus.MenuLink>
    }
    if job.actions.has(:remove) {
      <menus.MenuItem on.click={await remove()}>"Remove"</menus.MenuItem>
    }
  </menus.Menu>
  if @is_taking_back {
    <dialog.Dialog aria-label="Take this job back" on.close={@is_taking_back = false}>
      <form
        on.submit={
          await Server.work.take_back(@decision.seen, form)
          @is_taking_back = false
        }
      >
        <h2>"Take “{job.title}” back?"</h2>
        <WetQuestion job={job}/>
        <footer>
          <button class="primary">"Take back"</button>
          <button type="button" on.click={@is_taking_back = false}>"Cancel"</button>
        </footer>
      </form>
    </dialog.Dialog>
  }
}
