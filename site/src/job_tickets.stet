// The large card on the first screen, for the job that someone has or is offered.
import calls { Seen }
import icons { Icon }
import locale
import widgets/dialog
import widgets/toasts
import ../../src/cards { JobCard }
import ../../src/job { Version }
import ../../src/my_job { Offer }
import ../../src/work
import ./job_parts {
  ClosedRooms, JobBadges, JobNotes, name_from, place_name, RoomIcon, WaitList, WetQuestion,
}
import ./layout { Field }

pub view NextJob(offer: Offer) {
  live decision = calls.deciding_on(offer.card.version)

  <Ticket job={offer.card} heading="Next for you">
    if offer.holds_up > 0 {
      <p class="fact">
        <Icon name={icons.hourglass}/>
        "{offer.holds_up.with_noun("job is", "jobs are")} waiting for this one."
      </p>
    }
    <footer>
      <button class="primary" on.click={await Server.work.start(@decision.seen)}>
        <Icon name={icons.hand}/>"I'll do it"
      </button>
    </footer>
  </Ticket>
}

pub view JobInHand(job: JobCard) {
  live decision = calls.deciding_on(job.version)
  var is_handing_back = false
  var is_new = true

  // Without this pause, a double tap would take a job and then finish it.
  task settle {
    await sleep(600ms)
    @is_new = false
  }

  <Ticket job={job} heading="You're doing" class="in-hand">
    if not job.waits.is_empty() {
      <div class="alert warning">
        <div>
          <strong>
            "Hold on! This would have to be done again. You may want to hand it back."
          </strong>
          <WaitList job={job}/>
        </div>
      </div>
    }
    <footer>
      <button
        class="primary"
        disabled={@is_new}
        on.click={
          version = await Server.work.finish(@decision.seen)
          @last_finished = Finished { title: job.title, version }
        }
      >
        <Icon name={icons.check}/>"It's done"
      </button>
      <button on.click={@is_handing_back = true}>"Hand it back"</button>
    </footer>
  </Ticket>
  if @is_handing_back {
    <HandBackDialog job={job} on.close={@is_handing_back = false}/>
  }
}

data Finished { title: Text, version: Version }

// This is outside the view, which is gone by the time that its job is done.
var last_finished: Finished? = none

// It's a task, since the page takes an action that's waiting, with a save ahead, for an unsaved
// change.
task cheer {
  restart on @last_finished

  Finished { title, version } = copy (@last_finished else return)
  if await toasts.show_with_button(
    "“{title}” is done. Thank you!",
    "Not done yet",
    kind: :success,
  ) {
    // allow(unchecked-edit): this is the job as their own save left it, which no refresh changes.
    await Server.work.reopen(Seen.of(version))
  }
}

view Ticket(job: JobCard, heading: Str, children: view(), ...div) {
  <div class="card ticket" ...>
    <header>
      <hgroup>
        <p class="eyebrow">{heading}</p>
        <h1>{job.title}</h1>
        <p>{place_name(job.place)}</p>
      </hgroup>
      <RoomIcon kind={job.place.room_kind}/>
    </header>
    <div class="stack">
      <div class="row badges"><JobBadges job={job}/></div>
      <JobNotes job={job}/>
      <ClosedRooms job={job}/>
      if not job.dirties.is_empty() {
        <p class="fact">
          <Icon name={icons.wind}/>
          "Fine to dirty: {locale.list(job.dirties.map(it => name_from(job.place, it)))}"
        </p>
      }
      children()
    </div>
  </div>
}

view HandBackDialog(job: JobCard, on.close) {
  live decision = calls.deciding_on(job.version)

  <dialog.Dialog aria-label="Hand this job back" on.close={on.close()}>
    <form on.submit={await Server.work.hand_back(@decision.seen, form)}>
      <h2>"Hand this job back?"</h2>
      if job.drying_minutes > 0 { <WetQuestion job={job}/> }
      <Field
        label="A note for the next person (optional)"
        name="note"
        placeholder="I can't reach the top"
      />
      <footer>
        <button class="primary">"Hand back"</button>
        <button type="button" on.click={on.close()}>"Keep it"</button>
      </footer>
    </form>
  </dialog.Dialog>
}
