// A job, as it's saved.
import server/store
import ../share/roles { Age }
import ../share/words { looks_blank, Note, Title }

pub type DryingMinutes = Int
  where 0 <= it <= 1_440, "Enter from 0 to 1,440 minutes, which is a day."

pub type Dirtied = List<Text> where it.size <= 20, "Choose up to 20 surfaces."

// What has to be done. `cleans` and `dirties` are the ids of surfaces. A job that dirtied its own
// surface would wait for itself forever.
pub data Details {
  title: Title,
  note: Note = "",
  cleans: Text,
  dirties: Dirtied = [],
  drying_minutes: DryingMinutes = 0,
  needs_adult: Bool,
} where not dirties.has(cleans)

// Who did something, and when.
pub data Turn { person_id: Text, at: Moment }

// A job has room for only one holder.
pub type Progress = open | held(Turn) | done(Turn)

pub data HandBack { person_id: Text, note: Note }

pub fn HandBack.has_note(self) -> Bool { not looks_blank(@note) }

pub data Job {
  details: Details,
  found_by: Text? = none,  // who added it, if it's a discovery
  progress: Progress = :open,
  hand_backs: List<HandBack> = [],  // the oldest first, since it was last finished

  // Those who finished it before its surface was dirtied again. They keep the credit.
  done_before_by: List<Text> = [],

  // This goes up with each change, so that a screen that's out of date can be noticed.
  revision: Int = 0,
}

pub Job is store.Row {
  version = 2

  fn upgrade(take old: JobV1) -> Job {
    Job {
      details: old.details,
      found_by: old.found_by,
      progress: old.progress,
      hand_backs: if old.handed_back is some(last) { [last] } else { [] },
      done_before_by: old.done_before_by,
      revision: old.revision,
    }
  }
}

// A job as it was saved by releases that kept only its last hand-back.
data JobV1 {
  details: Details,
  found_by: Text? = none,
  progress: Progress = :open,
  handed_back: HandBack? = none,
  done_before_by: List<Text> = [],
  revision: Int = 0,
}

pub JobV1 is store.Row

// Says which job someone was looking at when they pressed a button, and how it stood then.
pub data Version { key id: Text, revision: Int }

// Whether doing this job would dirty the surface that `other` cleans.
pub fn Job.spoils(self, other: Job) -> Bool {
  claim result == any surface_id in @details.dirties { surface_id == other.details.cleans }

  @details.dirties.has(other.details.cleans)
}

pub fn Job.touches(self, surface_id: Str) -> Bool {
  @details.cleans == surface_id or @details.dirties.has(surface_id)
}

pub fn Job.holder_id(self) -> Text? {
  if @progress is :held(turn) { turn.person_id } else { none }
}

pub fn Job.suits(self, age: Age) -> Bool { age is :adult or not @details.needs_adult }

pub fn Job.times_done_by(self, person_id: Str) -> Int {
  is_latest = @progress is :done(turn) and turn.person_id == person_id
  @done_before_by.count(id => id == person_id) + if is_latest { 1 } else { 0 }
}
