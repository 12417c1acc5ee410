// How a surface dries: when that starts, when it ends, and the two buttons that change its time.
import calls { Seen }
import server/backend { Tx, User }
import server/jobs
import ./access
import ./job { Details }
import ./keep_out
import ./layout
import ./state { database, State, still_wet_window }
import ./valid

// A surface's drying time, as a screen shows it and a press sends it back.
pub data Drying { surface_id: Text, until: Moment }

// ## Saving the time

// A time that has run out is kept for as long as it has a "Still wet" button.
type SavedTime = unset | running(until: Moment) | ran_out(at: Moment)

// A surface has two fields for its one time. Only this writes them, so they stay in step.
fn save_time(edit db: State, surface_id: Str, time: SavedTime) {
  _ = db.surfaces.update(surface_id, surface => {
    surface.dry_at = if time is :running(until) { until } else { none }
    surface.ran_out_at = if time is :ran_out(at) { at } else { none }
  })
}

spec fn saved_time(db: State, surface_id: Text) -> Moment? {
  db.surfaces.row(surface_id)?.dry_at else db.surfaces.row(surface_id)?.ran_out_at
}

// ## Starting

// Gives the job's surface that job's time, unless it was already going to take longer.
pub fn start(edit db: State, details: Details, now: Moment) {
  if details.drying_minutes == 0 { return }

  dry_at = now + 1m * details.drying_minutes
  surface = db.surfaces.get(details.cleans) else panic("a job's surfaces exist")
  save_time(edit db, details.cleans, :running(max(dry_at, surface.dry_at else dry_at)))
}

// For a job that's put back. `is_wet` is none if nobody was asked.
pub fn start_if_wet(edit db: State, details: Details, is_wet: Bool?, now: Moment) {
  if details.drying_minutes > 0 and is_wet is none {
    fail calls.invalid("Say whether it's wet.", field: "is_wet")
  }

  if is_wet == true { start(edit db, details, now) }
}

// ## "Still wet"

const time_per_still_wet = 15m
const longest_drying = 24h

// Returns the time that "Still wet" would go by, or none if the surface has no such button.
pub fn still_wet_time(db: State, surface_id: Str, now: Moment) -> Drying? {
  claim is_still_wet_time(db, surface_id, now, result)

  until = try db.surfaces.get(surface_id)?.drying_end()
  if now < until + still_wet_window { Drying { surface_id, until } } else { none }
}

pub spec fn is_still_wet_time(db: State, surface_id: Text, now: Moment, button: Drying?) -> Bool {
  match saved_time(db, surface_id) {
    some(until) if now < until + 30m => button == Drying { surface_id, until }
    else => button is none
  }
}

pub fn mark_still_wet(user: User, edit db: State, edit tx: Tx, seen: Seen<Drying>) {
  spec id = seen.value.surface_id
  spec now = old tx.now
  spec new_end = if now < ((old db).surfaces.row(id)?.dry_at else now) {
    seen.value.until + 15m
  } else {
    now + 15m
  }

  spec is_fair = saved_time(old db, id) == seen.value.until
    and now < seen.value.until + 30m
    and new_end <= now + 24h

  claim if succeeds { is_fair and db.surfaces.row(id)?.dry_at == new_end }
  claim if is_fair and valid.has_nobody_shut_in(old db, now) {
    succeeds == not is_someone_past(old db, id)
  }

  // No job changes, and so no score does.
  claim if succeeds {
    identical(db, State { ..old db, surfaces: db.surfaces })
      and db.surfaces.differs_only_at((old db).surfaces, id)
  }

  surface_id = seen.value.surface_id
  surface = access.surface(db, surface_id)
  drying = still_wet_time(db, surface_id, tx.now)
    else fail calls.invalid(why_no_still_wet(seen.value, tx.now))
  seen.check_unchanged(drying, "That drying time has changed since you saw it. Have another look.")

  dry_at = max(surface.dry_at else tx.now, tx.now) + time_per_still_wet
  if dry_at > tx.now + longest_drying {
    fail calls.invalid("A drying time can't end more than 24 hours from now. Try again later.")
  }

  save_time(edit db, surface_id, :running(dry_at))

  // Once a floor's time has run out, someone may have taken a job on it or behind it.
  keep_out.refuse_shutting_in(db, user, tx.now)
}

// It's a floor, and someone has a job in its room or behind it.
spec fn is_someone_past(db: State, floor_id: Text) -> Bool {
  any id: Text {
    db.jobs.row(id) is some(job)
      and job.progress is :held(_)
      and db.surfaces.row(job.details.cleans) is some(surface)
      and layout.is_floor_on_way(db.rooms, floor_id, surface.room_id)
  }
}

fn why_no_still_wet(seen: Drying, now: Moment) -> Text {
  if now < seen.until + still_wet_window {
    "That drying time has changed since you saw it. A parent has said that it's dry already."
  } else {
    "That drying time ran out 30 minutes ago or more, so it's too late to add to it."
  }
}

// ## "Dry already"

// This is for parents, and is final even if the time ran out while it was on its way.
pub fn mark_dry(edit db: State, seen: Seen<Drying>) {
  claim if succeeds { saved_time(db, seen.value.surface_id) is none }

  surface_id = seen.value.surface_id
  until = db.surfaces.get(surface_id)?.drying_end() else return
  seen.check_unchanged(
    Drying { surface_id, until },
    "That surface has been wetted again, or found still wet, since you saw it.",
  )
  save_time(edit db, surface_id, :unset)
}

// ## Running out

// The schedule and "Still wet" go by the clock, and don't depend on this. Saving the end of each
// drying time, and then of its button, is what makes everyone's screen show it.
pub fn watch() {
  jobs.when_due(database, db => db.surfaces.times(it => it.dries), run_out)
}

fn run_out(edit db: State, edit tx: Tx, surface_id: Str) {
  // A time that has only run out hasn't changed, and keeps its button.
  claim if saved_time(old db, surface_id) is some(until) and old tx.now < until + 30m {
    saved_time(db, surface_id) == until
  }

  until = db.surfaces.get(surface_id)?.drying_end() else return
  if tx.now < until { return }

  has_button = tx.now < until + still_wet_window
  save_time(edit db, surface_id, if has_button { :ran_out(until) } else { :unset })
}
