// The first screen, which hands a person their next job.
import avatar { Avatar }
import calls
import icons { Icon }
import ../../src/cards { JobCard }
import ../../src/my_job { Helper, MyJob, Offer }
import ./job_parts { ClosedRooms, place_name, RoomIcon, StatusMark }
import ./job_tickets { JobInHand, NextJob }
import ./layout { Shell }
import ./sunrise { Sunrise }
import ../../src/work
import ../../src/account
import ./times { day_and_time }

const other_offers_shown = 4

view MyJobScreen() at "/" in Shell {
  live me = await Server.account.me()
  live mine = await Server.my_job.get()

  <title>"My job"</title>
  <main class="flow">
    <div class="with-aside">
      <div class="stack">
        if @mine.in_hand is some(job) {
          <JobInHand job={job} key={job.id}/>
        } else if @mine.offers.first() is some(best) {
          <NextJob offer={best} key={best.card.id}/>
          if @mine.offers.size > 1 { <OtherOffers offers={@mine.offers[1..]}/> }
        } else {
          <NothingToDo mine={@mine} is_parent={@me.role is :parent}/>
        }
        if @mine.job_count > 0 { <Discoveries mine={@mine}/> }
      </div>
      if @mine.job_count > 0 { <FamilyProgress mine={@mine}/> }
    </div>
  </main>
}

view OtherOffers(offers: [Offer]) {
  var shows_all = false
  live shown = if @shows_all { offers.size } else { min(offers.size, other_offers_shown) }

  <h2>"Or choose another"</h2>
  <ul class="list other-offers">
    for offer in offers[..@shown] key offer.card.id { <OtherOffer job={offer.card}/> }
  </ul>
  if @shown < offers.size {
    <button class="ghost" on.click={@shows_all = true}>"Show {offers.size - @shown} more"</button>
  }
}

view OtherOffer(job: JobCard) {
  live decision = calls.deciding_on(job.version)

  <li>
    <RoomIcon kind={job.place.room_kind}/>
    <div>
      <span>{job.title}</span><small>{place_name(job.place)}</small><ClosedRooms job={job}/>
    </div>
    <button aria-label="Take {job.title}" on.click={await Server.work.start(@decision.seen)}>
      "Take"
    </button>
  </li>
}

view NothingToDo(mine: MyJob, is_parent: Bool) {
  <div class="card stack rest">
    if mine.job_count == 0 {
      <Icon name={icons.clipboard_list}/>
      <h1>"No jobs yet"</h1>
      <p>"Once a parent has listed the jobs, your next one will be here."</p>
      if is_parent {
        <a class="button primary" href="/plan">"Plan the cleaning"</a>
      }
    } else if mine.finished_count < mine.job_count {
      <Icon name={icons.coffee}/>
      <h1>"Time for a cup of tea"</h1>
      <p>
        if mine.ready_count > 0 {
          "Everything that's ready needs an adult."
        } else {
          "Every job that's left is taken or waiting."
        }
        " Your next one will appear here by itself."
      </p>
      <a class="button" href="/waiting">"See what's waiting"</a>
    } else if mine.all_dry_at is some(dry_at) {
      <Icon name={icons.droplets}/>
      <h1>"Only the drying is left"</h1>
      <p>"Everything will be dry by {day_and_time(dry_at)}."</p>
    } else {
      <span class="hanko"><Icon name={icons.sparkles}/></span>
      <h1>"Ready for the New Year"</h1>
      <p>"Every job is done, and everything is dry. Otsukaresama!"</p>
    }
  </div>
}

view FamilyProgress(mine: MyJob) {
  <aside class="card stack">
    <Sunrise percent={100 * mine.finished_count / mine.job_count}/>
    <h2>"{mine.finished_count} of {mine.job_count.with_noun("job", "jobs")} done"</h2>
    <progress aria-label="Jobs done" value={mine.finished_count} max={mine.job_count}></progress>
    if mine.helpers.is_empty() { <p class="muted">"Nobody has started yet."</p> }
    <ul class="list helpers">
      for helper in mine.helpers { <HelperRow helper={helper}/> }
    </ul>
  </aside>
}

view HelperRow(helper: Helper) {
  <li>
    <Avatar name={helper.name}/>
    <div><span>{helper.name}</span><small>{helper.doing else "Free"}</small></div>
    <span class="badge">"{helper.done_count} done"</span>
  </li>
}

view Discoveries(mine: MyJob) {
  <div class="card stack">
    <div class="row">
      <h2>"Discoveries"</h2>
      <a class="button end" href="/found?room={mine.in_hand?.place.room_id else ""}">
        <Icon name={icons.search}/>"I found something"
      </a>
    </div>
    if mine.discoveries.is_empty() {
      <p class="muted">"Mold behind a cabinet? Add it, and the other jobs will fit around it."</p>
    } else {
      <ul class="list discoveries">
        for job in mine.discoveries {
          <li>
            <div>
              <a href="/rooms/{job.place.room_id}">{job.title}</a>
              <small>{place_name(job.place)}</small>
            </div>
            <StatusMark status={job.status}/>
          </li>
        }
      </ul>
    }
  </div>
}
