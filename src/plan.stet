// How a parent lists the jobs.
import calls { Edit, Seen }
import server/backend { Now, Staff, Tx, User }
import ../share/words { Label, Note, Title }
import ./access
import ./cards { JobCard, Outlook }
import ./job { Details, Dirtied, DryingMinutes, Job, Version }
import ./naming
import ./order
import ./place { Place, place_of }
import ./state { State }
import ./surfaces

// This is far more than a home needs. The lists of what jobs wait for can grow as its square.
const max_jobs = 300

// The surface that it cleans goes by its name, and is added to the room if it's new. The ones that
// it dirties go by their ids.
pub data JobForm {
  title: Title,
  note: Note = "",
  room_id: Text,
  surface: Label,
  dirties: Dirtied = [],
  drying_minutes: DryingMinutes = 0,
  needs_adult: Bool,
}

// For claims that a job was saved as its form said, since the order of the work rests on that.
pub spec fn is_saved_as(before: State, after: State, id: Text, form: JobForm) -> Bool {
  after.jobs.row(id) is some(Job { details, .. })
    and details.title == form.title
    and details.note == form.note
    and details.dirties == form.dirties
    and details.drying_minutes == form.drying_minutes
    and details.needs_adult == form.needs_adult
    and surfaces.is_named(before, after, details.cleans, form.room_id, form.surface)
}

// Jobs with the same step can be done side by side.
pub data PlannedJob { card: JobCard, step: Int }

// `never_cleaned` has the surfaces that some job dirties and none cleans.
pub data Overview {
  jobs: List<PlannedJob>,
  never_cleaned: List<Place>,
  rooms_without_floor: List<Text>,  // their names
  has_rooms: Bool,
}

export query overview(parent: Staff, db: State, now: Now) -> Overview {
  spec schedule = db.schedule(now)
  claim succeeds
    and every it in result.jobs { it.card.is_right(db, schedule, User.of_staff(parent).id) }
  claim succeeds and every id, _ in schedule.jobs {
    any it in result.jobs { it.card.id == id }
  }

  outlook = Outlook(db, User.of_staff(parent), now)
  jobs = outlook.schedule.jobs
  steps = order.steps(jobs)
  cleaned = Set.of(jobs.map((_, job) => job.details.cleans))
  dirtied = Set.of(jobs.values().flat_map(job => job.details.dirties))
  never_cleaned = db.surfaces.all().keys().filter(id => dirtied.has(id) and not cleaned.has(id))
  Overview {
    jobs: jobs.keys().map(id => PlannedJob { card: outlook.card(id), step: steps[id] }),
    never_cleaned: never_cleaned.map(id => place_of(db, id)),
    rooms_without_floor: db.rooms.all()
      .values()
      .filter(it => it.floor_id is none)
      .map(it => Text(it.name)),
    has_rooms: db.rooms.size() > 0,
  }
}

pub data JobToEdit { version: Version, form: JobForm, why_locked: Text? }

export query one(parent: Staff, db: State, id: Text) -> JobToEdit {
  saved = access.job(db, id)
  JobToEdit {
    version: Version { id, revision: saved.revision },
    form: form_for(db, saved.details),
    why_locked: access.refusal(:change, db, access.viewer_for(db, User.of_staff(parent)), saved),
  }
}

// Returns the new job's id.
export mutation add(_: Staff, edit db: State, edit tx: Tx, form: JobForm) -> Text {
  claim if succeeds { is_saved_as(old db, db, result, form) }

  add_job(edit db, edit tx, Job { details: details_from(edit db, edit tx, form) })
}

export mutation update(
  parent: Staff,
  edit db: State,
  edit tx: Tx,
  id: Text,
  change: Edit<JobForm>,
) -> JobForm {
  claim if succeeds and (old db).jobs.row(id) is some(was) {
    if form_for(old db, was.details) returns shown {
      change.over(shown) returns typed and is_saved_as(old db, db, id, typed)
    }
  }

  var saved = access.job(db, id)
  access.permit(:change, db, access.viewer_for(db, User.of_staff(parent)), saved)
  was = form_for(db, saved.details)
  saved.details = details_from(edit db, edit tx, change.over(was), was: was)
  db.save_job(id, saved)
  refuse_loop(db, id)
  form_for(db, saved.details)
}

export mutation remove(user: User, edit db: State, seen: Seen<Version>) {
  _ = access.job_to(:remove, db, access.viewer_for(db, user), seen)
  db.jobs.remove(seen.value.id)
}

pub fn add_job(edit db: State, edit tx: Tx, take new_job: Job) -> Text {
  if db.jobs.size() >= max_jobs { fail calls.invalid("A home can have up to {max_jobs} jobs.") }

  id = tx.new_id()
  db.jobs.insert(id, new_job)
  refuse_loop(db, id)
  id
}

// Failing undoes the whole change. There was no loop before it, so any loop goes through this job.
fn refuse_loop(db: State, changed_id: Str) {
  claim succeeds == not order.has_loop(db.all_jobs())

  jobs = db.all_jobs()
  if not order.has_loop(jobs) { return }

  titles = order.chain_of_waits(jobs, changed_id).map(id => "“{jobs[id].details.title}”")
  chain = "{titles[0]} would wait for {titles[1..].join(", which waits for ")}"
  fail calls.invalid(
    "These jobs would wait on each other forever: {chain}. Change what one of them dirties."
  )
}

// `was` is the job that's being edited, if it isn't a new one.
pub fn details_from(edit db: State, edit tx: Tx, form: JobForm, was: JobForm? = none) -> Details {
  JobForm { title, note, room_id, surface, dirties, drying_minutes, needs_adult } = form
  naming.check_job(form, was)
  cleans = surfaces.find_or_add_surface(edit db, edit tx, room_id, surface)
  if not dirties.all(id => db.surfaces.has(id)) {
    fail calls.invalid("One of the surfaces that it dirties has been removed. Choose them again.")
  }

  if Set.of(dirties).size < dirties.size { fail calls.invalid("Choose each surface only once.") }
  if dirties.has(cleans) {
    fail calls.invalid(
      "A job can't dirty the surface that it cleans. It would wait for itself forever."
    )
  }

  Details { title, note, cleans, dirties, drying_minutes, needs_adult }
}

fn form_for(db: State, details: Details) -> JobForm {
  Details { title, note, cleans, dirties, drying_minutes, needs_adult } = details
  place = place_of(db, cleans)
  JobForm {
    title,
    note,
    room_id: place.room_id,
    surface: place.surface,
    dirties,
    drying_minutes,
    needs_adult,
  }
}
