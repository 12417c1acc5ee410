// A job, as it's saved.
import ../share/words { Note, Title }

pub type DryingMinutes = Int
  where 0 <= it <= 1_440, "Enter from 0 to 1,440 minutes, which is a day."

// What has to be done. `cleans` and `dirties` are the ids of surfaces. A job that dirtied its own
// surface would wait for itself forever.
pub data Details {
  title: Title,
  note: Note = "",
  cleans: Text,
  dirties: List<Text> = [],
  drying_minutes: DryingMinutes = 0,
  needs_adult: Bool,
} where not dirties.has(cleans)

// Who did something, and when.
pub data Turn { person_id: Text, at: Moment }

// A job has room for only one holder.
pub type Progress = open | held(Turn) | done(Turn)

pub data Job {
  details: Details,
  progress: Progress = :open,

  // This goes up with each change, so that a screen that's out of date can be noticed.
  revision: Int = 0,
}

// Whether doing this job would dirty the surface that `other` cleans.
pub fn Job.spoils(self, other: Job) -> Bool {
  claim result == any surface_id in @details.dirties { surface_id == other.details.cleans }

  @details.dirties.has(other.details.cleans)
}
