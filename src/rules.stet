// The tests behind `State.rules`, each of which compares the State before a change and after it.
// They don't ask access.stet, so that one slip can't get into both a mutation and its rule.
import ../share/words { looks_blank, place_key }
import ./job { Details, Job }
import ./state { State }

pub fn leaves_all_but_drying_alone(before: State, after: State) -> Bool {
  leaves_household_alone(before, after)
    and after.surfaces.all_changes(before.surfaces, (_, was, now) => {
      was is not none and now?.dry_at is none
    })
    and after.jobs.all_changes(before.jobs, (_, _, _) => false)
}

pub fn leaves_household_alone(before: State, after: State) -> Bool {
  after.names.all_changes(before.names, (_, _, _) => false)
    and after.ages.all_changes(before.ages, (_, _, _) => false)
    and after.password_resets.all_changes(before.password_resets, (_, _, _) => false)
    and after.link_givers.all_changes(before.link_givers, (_, _, _) => false)
    and after.rooms.all_changes(before.rooms, (_, _, _) => false)
    // Anyone may add a surface, since a discovery may be on one that nobody had thought of.
    and after.surfaces.all_changes(before.surfaces, (_, was, now) => {
      was is none or (was?.name == now?.name and was?.room_id == now?.room_id)
    })
}

// Apart from adding a discovery in their own name, or removing one that has never been taken or
// changed. `counts_revisions` is what makes revision 0 mean that.
pub fn leaves_plan_alone(before: State, after: State, person_id: Str) -> Bool {
  is_adult = before.ages.get(person_id) is some(:adult)
  after.jobs.all_changes(before.jobs, (_, was, now) => match (was, now) {
    (none, some(added)) => added.found_by == person_id and (is_adult or added.details.needs_adult)
    (some(removed), none) =>
      removed.found_by == person_id and removed.progress is :open and removed.revision == 0
    else => was?.details == now?.details and was?.found_by == now?.found_by
  })
}

pub fn counts_revisions(before: State, after: State) -> Bool {
  after.jobs.all_changes(before.jobs, (_, was, now) => match (was, now) {
    (none, some(added)) => added.revision == 0
    (some(earlier), some(later)) => later.revision > earlier.revision
    (_, none) => true
  })
}

// A job never goes straight from one person to another, and only changes while it's still to do.
pub fn takes_turns(before: State, after: State, person_id: Str, is_parent: Bool) -> Bool {
  after.jobs.all_changes(before.jobs, (_, was, now) => match (was?.progress, now?.progress) {
    (some(:open), some(:held(taken))) =>
      taken.person_id == person_id and was?.details == now?.details
    (some(:held(taken)), some(:done(finished))) => taken.person_id == person_id
      and finished.person_id == person_id
      and was?.details == now?.details
    (some(:held(taken)), some(:open)) =>
      (taken.person_id == person_id or is_parent) and was?.details == now?.details
    (some(:done(_)), some(:open)) => was?.details == now?.details
    (some(:held(_)), _) | (_, some(:held(_))) | (_, some(:done(_))) =>
      was?.progress == now?.progress and was?.details == now?.details
    else => true
  })
}

// Someone else's job is only undone by finishing one that dirties it, and they keep the credit.
pub fn leaves_finished_work_alone(before: State, after: State, person_id: Str) -> Bool {
  finished = finished_by(before, after, person_id)
  after.jobs.all_changes(before.jobs, (_, was, changed) => {
    job = changed else return true
    earlier = was else return job.done_before_by.is_empty()
    credits = earlier.done_before_by
    if earlier.progress is :done(turn) and job.progress is not :done(_) {
      if finished is some(details) and details.dirties.has(earlier.details.cleans) {
        job.done_before_by == credits + [turn.person_id]
      } else {
        turn.person_id == person_id and job.done_before_by == credits
      }
    } else {
      job.done_before_by == credits
    }
  })
}

// A note may be a warning, so it's never erased or changed while it could still matter.
pub fn keeps_hand_backs(before: State, after: State, is_parent: Bool) -> Bool {
  after.jobs.all_changes(before.jobs, (_, was, changed) => {
    (some(earlier), some(job)) = (was, changed) else return true
    count = earlier.hand_backs.size
    (count <= job.hand_backs.size and job.hand_backs[..count] == earlier.hand_backs)
      or job.progress is :done(_)
      or (is_parent and is_new_year(after))
  })
}

fn is_new_year(db: State) -> Bool {
  db.all_jobs().all((_, job) => {
    job.progress is :open
      and job.found_by is none
      and job.hand_backs.is_empty()
      and job.done_before_by.is_empty()
  })
}

// The job that this person had in hand before the change, if it's now done.
fn finished_by(before: State, after: State, person_id: Str) -> Details? {
  (id, job) = try before.job_held_by(person_id)
  if after.jobs.get(id)?.progress is some(:done(_)) { job.details } else { none }
}

// This is the brief's own rule, and doesn't depend on the schedule's being right.
pub fn waits_for_its_surface(before: State, after: State, now: Moment) -> Bool {
  after.jobs.all_changes(before.jobs, (_, was, changed) => {
    surface_id = just_taken(was, changed)?.details.cleans else return true
    (before.surfaces.get(surface_id)?.dry_at else now) <= now
      and before.all_jobs()
        .all((_, other) => other.progress is :done(_) or not other.details.dirties.has(surface_id))
  })
}

// The schedule asks for more. It also counts a job that's done but will have to be done again.
pub fn takes_only_ready_jobs(before: State, after: State, now: Moment) -> Bool {
  after.jobs.all_changes(before.jobs, (_, was, changed) => {
    job = just_taken(was, changed) else return true
    before.schedule(now).is_ready(job)
  })
}

// Apart from adding and removing rooms.
pub fn leaves_layout_alone(before: State, after: State) -> Bool {
  after.rooms.all_changes(before.rooms, (_, was, now) => {
    was is none
      or now is none
      or (was?.floor_id == now?.floor_id and was?.reached_through == now?.reached_through)
  })
}

// Only "Still wet" gives a surface a new time with no job being finished or put back.
pub fn is_a_press(before: State, after: State) -> Bool {
  not after.surfaces.all_new_values(before.surfaces, it => it.dry_at, at => at is none)
    and before.all_jobs().all((id, job) => after.jobs.get(id)?.progress == job.progress)
}

fn just_taken(was: Job?, changed: Job?) -> Job? {
  if changed?.progress is some(:held(_)) and was?.progress is not some(:held(_)) {
    was
  } else {
    none
  }
}

pub fn starts_drying(before: State, after: State, now: Moment) -> Bool {
  after.jobs.all_changes(before.jobs, (_, was, changed) => {
    details = just_finished(was, changed) else return true
    details.drying_minutes == 0
      or (after.surfaces.get(details.cleans)?.dry_at is some(dry_at)
        and dry_at >= now + 1m * details.drying_minutes)
  })
}

// With `starts_drying`, this makes the time exact. Only finishing a job, putting it back or a press
// of "Still wet" starts one or adds to it. A rule can't see whether it was put back wet, so the
// mutations claim that.
pub fn dries_no_longer(before: State, after: State, now: Moment) -> Bool {
  after.surfaces.all_changes(before.surfaces, (id, was, changed) => {
    dry_at = changed?.dry_at else return true
    if was?.dry_at is some(earlier) and dry_at <= earlier { return true }
    if is_one_press(before, after, id, now) { return true }

    before.all_jobs().any((job_id, job) => {
      job.progress is :held(_)
        and after.jobs.get(job_id)?.progress is some(:open | :done(_))
        and job.details.cleans == id
        and dry_at == now + 1m * job.details.drying_minutes
    })
  })
}

// The surface gets just 15 minutes more, and no job or other surface changes.
fn is_one_press(before: State, after: State, surface_id: Text, now: Moment) -> Bool {
  was = before.surfaces.get(surface_id) else return false
  until = was.dry_at else was.ran_out_at else return false
  dry_at = after.surfaces.get(surface_id)?.dry_at else return false
  now < until + 30m
    and dry_at == max(was.dry_at else now, now) + 15m
    and dry_at <= now + 24h
    and after.surfaces.all_changes(before.surfaces, (id, _, _) => id == surface_id)
    and after.jobs.all_changes(before.jobs, (_, _, _) => false)
}

pub fn goes_on_drying(before: State, after: State, now: Moment) -> Bool {
  after.surfaces.all_changes(before.surfaces, (_, was, changed) => {
    dry_at = was?.dry_at else return true
    dry_at <= now or (changed?.dry_at is some(later) and later >= dry_at)
  })
}

// A press needs a time to go by. So once a parent has cut one short, only a job can give another.
pub fn keeps_only_times_that_ran_out(before: State, after: State, now: Moment) -> Bool {
  after.surfaces.all_changes(before.surfaces, (_, was, changed) => {
    ran_out_at = changed?.ran_out_at else return true
    if was?.dry_at == changed?.dry_at {
      was?.ran_out_at == ran_out_at
    } else {
      was?.dry_at == ran_out_at and ran_out_at <= now
    }
  })
}

pub fn undoes_what_it_dirties(before: State, after: State) -> Bool {
  after.jobs.all_changes(before.jobs, (_, was, changed) => {
    details = just_finished(was, changed) else return true
    after.all_jobs().all(
      (_, other) => other.progress is not :done(_) or not details.dirties.has(other.details.cleans)
    )
  })
}

fn just_finished(was: Job?, changed: Job?) -> Details? {
  job = try changed
  if job.progress is :done(_) and was?.progress is not some(:done(_)) { job.details } else { none }
}

// These two only test what's new or changed, since an earlier release saved blanks and twins.
pub fn has_no_new_blanks(before: State, after: State) -> Bool {
  after.jobs.all_new_values(before.jobs, job => job.details.title, it => not looks_blank(it))
    and after.rooms.all_new_values(before.rooms, room => room.name, it => not looks_blank(it))
    and after.surfaces.all_new_values(
      before.surfaces,
      surface => surface.name,
      it => not looks_blank(it),
    )
}

pub fn has_no_new_twins(before: State, after: State) -> Bool {
  after.rooms.all_new_values(
    before.rooms,
    room => room.name,
    name => is_only_one(name, after.rooms.all().values().map(it => Text(it.name))),
  )
    and after.surfaces.all_new_values(
      before.surfaces,
      surface => (surface.room_id, surface.name),
      ((room_id, name)) => is_only_one(
        name,
        after.surfaces_in(room_id).map((_, it) => Text(it.name)),
      ),
    )
}

fn is_only_one(name: Str, names: [Text]) -> Bool {
  key = place_key(name)
  names.count(it => place_key(it) == key) == 1
}
