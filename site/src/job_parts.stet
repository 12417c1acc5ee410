// The pieces that a job is drawn from, on any screen.
import icons { Icon }
import locale
import ../../share/room_kind { RoomKind }
import ../../src/cards { JobCard, OtherJob, Status, Wait }
import ../../src/place { Place }
import ./times { day_and_time }

pub view RoomIcon(kind: RoomKind) {
  <Icon
    name={match kind {
      :entrance => icons.door_open
      :living => icons.sofa
      :tatami => icons.grid_2x2
      :kitchen => icons.cooking_pot
      :bath => icons.bath
      :toilet => icons.toilet
      :bedroom => icons.bed
      :outside => icons.trees
      :other => icons.package
    }}
  />
}

pub fn place_name(place: Place) -> Text { "{place.room} · {place.surface}" }

// Leaves out the room if it's the one that the job is in.
pub fn name_from(here: Place, place: Place) -> Text {
  if place.room_id == here.room_id { place.surface } else { "{place.surface} ({place.room})" }
}

pub fn drying_time(minutes: Int) -> Text {
  if minutes < 60 { return "{minutes} min" }
  if minutes % 60 == 0 { "{minutes / 60} h" } else { "{minutes / 60} h {minutes % 60} min" }
}

expect [5, 60, 90].map(drying_time) == ["5 min", "1 h", "1 h 30 min"]

pub table status_label(status: Status) -> Str {
  :ready      => "Ready"
  :waiting    => "Waiting"
  :held(_)    => "Under way"
  :done(_)    => "Done"
  :to_redo(_) => "To redo"
}

// The class that gives a status its color.
pub table status_class(status: Status) -> Literal {
  :ready                  => "is-ready"
  :waiting or :to_redo(_) => "is-waiting"
  :held(_)                => "is-held"
  :done(_)                => "is-done"
}

pub view StatusMark(status: Status) {
  <span class="job-status {status_class(status)}">{status_label(status)}</span>
}

pub view JobBadges(job: JobCard) {
  if job.found_by is some(name) { <span class="badge danger">"Found by {name}"</span> }
  if job.needs_adult { <span class="badge for-adults">"Needs an adult"</span> }
  if job.drying_minutes > 0 {
    <span class="badge primary">"Dries for {drying_time(job.drying_minutes)}"</span>
  }
  if job.was_dirtied_again { <span class="badge warning">"Dirtied again"</span> }
}

// What the person who listed a job wrote about it, and those who handed it back.
pub view JobNotes(job: JobCard) {
  if not job.note.is_blank() { <p class="note">{job.note}</p> }
  for i, remark in job.remarks key i {
    <p class="note muted">
      "{remark.name} handed this back"
      if remark.note is some(note) { ": “{note}”" } else { "." }
    </p>
  }
}

pub view ClosedRooms(job: JobCard) {
  if not job.closes.is_empty() {
    <p class="fact closes"><Icon name={icons.door_closed}/>"Closes {locale.list(job.closes)}."</p>
  }
}

// For a form that puts a job back. Neither answer starts out chosen, so one has to be given.
pub view WetQuestion(job: JobCard) {
  <fieldset name="is_wet">
    <legend>"Is {job.place.surface} wet?"</legend>
    <label><input type="radio" name="is_wet" value="true"/>"Yes"</label>
    <label><input type="radio" name="is_wet" value="false"/>"No"</label>
    <small class="muted">
      "If it is, its jobs wait {drying_time(job.drying_minutes)} for it to dry."
      if not job.closes.is_empty() {
        " Everyone keeps out of {locale.list(job.closes)} until then."
      }
    </small>
  </fieldset>
}

pub view WaitList(job: JobCard) {
  <ul class="waits">
    for i, wait in job.waits key i { <WaitReason wait={wait} here={job.place}/> }
  </ul>
}

view WaitReason(wait: Wait, here: Place) {
  <li>
    match wait {
      :dirt(other) => {
        <Icon name={icons.wind}/>
        <span>
          <a href="/rooms/{other.place.room_id}">{other.title}</a>
          if other.place.room_id != here.room_id { " ({other.place.room})" }
          " would dirty it."
          if other.holder is some(name) { " {name} is on it." }
        </span>
      }
      :wet(wet, closes_room) => {
        name = if closes_room { "{wet.place.room}'s floor" } else { name_from(here, wet.place) }
        <Icon name={icons.droplets}/>
        <span>"{name} is drying until {day_and_time(wet.drying.until)}."</span>
      }
      :worker(other, clash) => {
        <Icon name={icons.user}/>
        <span>
          match clash {
            :closes_room => "{who_is_doing(other)}, which closes this room."
            :would_be_shut_in => "{who_is_doing(other)}, and would be shut in."
            :same_surface => "{other.holder else "Someone"} is cleaning {name_from(here, other.place)}."
          }
        </span>
      }
    }
  </li>
}

pub fn who_is_doing(job: OtherJob) -> Text {
  "{job.holder else "Someone"} is doing “{job.title}” in {job.place.room}"
}
