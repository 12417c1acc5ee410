// The rules about how the saved rows may change. `State.rules` calls each `check_` function with
// the State before a change and after it. The numbers are NOTES.md's, and invariants.stet has the
// rules about all the rows.
//
// The tests don't ask access.stet or the mutations, so that one slip can't get into both a mutation
// and its rule. A `keeps_rule` is also proved of every mutation, and a `guard_rule` isn't.
import server/saved_state { Tx }
import ../share/roles { parent_rank }
import ../share/words { looks_blank, place_key }
import ./job { Details, Job }
import ./state { State }

// ## Rule 1: who may change what

// A visitor's change has no user, and nor does the one that ends a drying time. This is only
// checked, since a proof doesn't know that a signed-in user's id is never empty.
pub fn check_visitors(before: State, after: State, edit tx: Tx) {
  tx.guard_rule(
    "nobody outside the family changes anything",
    tx.user_id != "" or only_ends_drying(before, after),
  )
}

fn only_ends_drying(before: State, after: State) -> Bool {
  leaves_household_alone(before, after)
    and after.surfaces.all_changes(before.surfaces, (_, was, now) => {
      was is not none and now?.dry_at is none
    })
    and after.jobs.all_changes(before.jobs, (_, _, _) => false)
}

pub fn check_parents_only(before: State, after: State, edit tx: Tx) {
  is_parent = tx.role >= parent_rank
  kept_household = tx.keeps_rule(
    "only a parent changes the family or the rooms",
    is_parent or leaves_household_alone(before, after),
  )
  proved require kept_household

  kept_plan = tx.keeps_rule(
    "only a parent changes the plan, apart from discoveries",
    is_parent or leaves_plan_alone(before, after, tx.user_id),
  )
  proved require kept_plan
}

fn leaves_household_alone(before: State, after: State) -> Bool {
  after.names.all_changes(before.names, (_, _, _) => false)
    and after.ages.all_changes(before.ages, (_, _, _) => false)
    and after.password_resets.all_changes(before.password_resets, (_, _, _) => false)
    and after.link_givers.all_changes(before.link_givers, (_, _, _) => false)
    and after.rooms.all_changes(before.rooms, (_, _, _) => false)
    // Anyone may add a surface, since a discovery may be on one that nobody had thought of.
    and after.surfaces.all_changes(before.surfaces, (_, was, now) => {
      was is none or (was?.name == now?.name and was?.room_id == now?.room_id)
    })
}

// Apart from adding a discovery in their own name, or removing one that has never been taken or
// changed. `counts_revisions` is what makes revision 0 mean that.
fn leaves_plan_alone(before: State, after: State, person_id: Str) -> Bool {
  is_adult = before.ages.get(person_id) is some(:adult)
  after.jobs.all_changes(before.jobs, (_, was, now) => match (was, now) {
    (none, some(added)) => added.found_by == person_id and (is_adult or added.details.needs_adult)
    (some(removed), none) =>
      removed.found_by == person_id and removed.progress is :open and removed.revision == 0
    else => was?.details == now?.details and was?.found_by == now?.found_by
  })
}

// ## Rule 3: no new name is blank, or the same as another

pub fn check_names(before: State, after: State, edit tx: Tx) {
  tx.guard_rule("a new title or name can be seen", has_no_new_blanks(before, after))
  tx.guard_rule(
    "no room, or surface of a room, is given a name that another has",
    has_no_new_twins(before, after),
  )
}

// These two only test what's new or changed, since an earlier release saved blanks and twins.
fn has_no_new_blanks(before: State, after: State) -> Bool {
  after.jobs.all_new_values(before.jobs, job => job.details.title, it => not looks_blank(it))
    and after.rooms.all_new_values(before.rooms, room => room.name, it => not looks_blank(it))
    and after.surfaces.all_new_values(
      before.surfaces,
      surface => surface.name,
      it => not looks_blank(it),
    )
}

fn has_no_new_twins(before: State, after: State) -> Bool {
  after.rooms.all_new_values(
    before.rooms,
    room => room.name,
    name => is_only_one(name, after.rooms.all().values().map(it => Text(it.name))),
  )
    and after.surfaces.all_new_values(
      before.surfaces,
      surface => (surface.room_id, surface.name),
      ((room_id, name)) => is_only_one(
        name,
        after.surfaces_in(room_id).map((_, it) => Text(it.name)),
      ),
    )
}

fn is_only_one(name: Str, names: [Text]) -> Bool {
  key = place_key(name)
  names.count(it => place_key(it) == key) == 1
}

// ## Rule 7: one holder at a time

pub fn check_turns(before: State, after: State, edit tx: Tx) {
  kept_turns = tx.keeps_rule(
    "people take and finish jobs for themselves, one holder at a time",
    takes_turns(before, after, tx.user_id, tx.role >= parent_rank),
  )
  proved require kept_turns
}

// A job never goes straight from one person to another, and only changes while it's still to do.
fn takes_turns(before: State, after: State, person_id: Str, is_parent: Bool) -> Bool {
  after.jobs.all_changes(before.jobs, (_, was, now) => match (was?.progress, now?.progress) {
    (some(:open), some(:held(taken))) =>
      taken.person_id == person_id and was?.details == now?.details
    (some(:held(taken)), some(:done(finished))) => taken.person_id == person_id
      and finished.person_id == person_id
      and was?.details == now?.details
    (some(:held(taken)), some(:open)) =>
      (taken.person_id == person_id or is_parent) and was?.details == now?.details
    (some(:done(_)), some(:open)) => was?.details == now?.details
    (some(:held(_)), _) | (_, some(:held(_))) | (_, some(:done(_))) =>
      was?.progress == now?.progress and was?.details == now?.details
    else => true
  })
}

// ## Rule 9: only a job that's ready is taken

pub fn check_taking(before: State, after: State, edit tx: Tx) {
  kept_dry_and_clean = tx.keeps_rule(
    "a job is only taken once its surface is dry and will stay clean",
    takes_only_what_is_dry_and_stays_clean(before, after, tx.now),
  )
  proved require kept_dry_and_clean

  kept_schedule = tx.keeps_rule(
    "only a job that's ready is taken",
    takes_only_what_schedule_calls_ready(before, after, tx.now),
  )
  proved require kept_schedule
}

// This is the brief's own rule, and doesn't depend on the schedule's being right.
fn takes_only_what_is_dry_and_stays_clean(before: State, after: State, now: Moment) -> Bool {
  after.jobs.all_changes(before.jobs, (_, was, changed) => {
    surface_id = just_taken(was, changed)?.details.cleans else return true
    (before.surfaces.get(surface_id)?.dry_at else now) <= now
      and before.all_jobs()
        .all((_, other) => other.progress is :done(_) or not other.details.dirties.has(surface_id))
  })
}

// The schedule asks for more. It also counts a job that's done but will have to be done again.
fn takes_only_what_schedule_calls_ready(before: State, after: State, now: Moment) -> Bool {
  after.jobs.all_changes(before.jobs, (_, was, changed) => {
    job = just_taken(was, changed) else return true
    before.schedule(now).is_ready(job)
  })
}

fn just_taken(was: Job?, changed: Job?) -> Job? {
  if changed?.progress is some(:held(_)) and was?.progress is not some(:held(_)) {
    was
  } else {
    none
  }
}

// ## Rule 10: nobody is shut in

// `check_taking` covers a job that's taken, and `State.rules` ends by saying that nothing else can
// shut anyone in.
pub fn check_closed_rooms(before: State, after: State, edit tx: Tx) {
  kept_way_out = tx.keeps_rule(
    "a change of layout, or a floor that's still wet, leaves nobody in a closed room",
    (leaves_layout_alone(before, after) and not wets_with_no_job(before, after))
      or after.schedule(tx.now).shut_in().is_empty(),
  )
  proved require kept_way_out
}

// Apart from adding and removing rooms.
fn leaves_layout_alone(before: State, after: State) -> Bool {
  after.rooms.all_changes(before.rooms, (_, was, now) => {
    was is none
      or now is none
      or (was?.floor_id == now?.floor_id and was?.reached_through == now?.reached_through)
  })
}

// A surface gets a new time, and no job is finished or put back. Only "Still wet" does that.
fn wets_with_no_job(before: State, after: State) -> Bool {
  not after.surfaces.all_new_values(before.surfaces, it => it.dry_at, at => at is none)
    and before.all_jobs().all((id, job) => after.jobs.get(id)?.progress == job.progress)
}

// ## Rule 11: a job keeps its hand-backs

pub fn check_hand_backs(before: State, after: State, edit tx: Tx) {
  kept_hand_backs = tx.keeps_rule(
    "a hand-back stays until its job is finished or the next year starts",
    keeps_hand_backs(before, after, tx.role >= parent_rank),
  )
  proved require kept_hand_backs
}

// A note may be a warning, so it's never erased or changed while it could still matter.
fn keeps_hand_backs(before: State, after: State, is_parent: Bool) -> Bool {
  after.jobs.all_changes(before.jobs, (_, was, changed) => {
    (some(earlier), some(job)) = (was, changed) else return true
    count = earlier.hand_backs.size
    (count <= job.hand_backs.size and job.hand_backs[..count] == earlier.hand_backs)
      or job.progress is :done(_)
      or (is_parent and is_new_year(after))
  })
}

fn is_new_year(db: State) -> Bool {
  db.all_jobs().all((_, job) => {
    job.progress is :open
      and job.found_by is none
      and job.hand_backs.is_empty()
      and job.done_before_by.is_empty()
  })
}

// ## Rule 12: how long a surface dries

pub fn check_drying(before: State, after: State, edit tx: Tx) {
  kept_length_of_drying = tx.keeps_rule(
    "a surface dries as long as its job says, unless it's still wet or a parent says it's dry",
    gives_finished_job_its_time(before, after, tx.now)
      and adds_time_only_by_job_or_still_wet(before, after, tx.now)
      and (tx.role >= parent_rank or cuts_no_time_short(before, after, tx.now)),
  )
  proved require kept_length_of_drying

  kept_dry_already_final = tx.keeps_rule(
    "only a drying time that ran out by itself can be started again",
    keeps_only_times_that_ran_out(before, after, tx.now),
  )
  proved require kept_dry_already_final
}

fn gives_finished_job_its_time(before: State, after: State, now: Moment) -> Bool {
  after.jobs.all_changes(before.jobs, (_, was, changed) => {
    details = just_finished(was, changed) else return true
    details.drying_minutes == 0
      or (after.surfaces.get(details.cleans)?.dry_at is some(dry_at)
        and dry_at >= now + 1m * details.drying_minutes)
  })
}

// With the test above, this makes the time exact. A rule can't see whether a job was put back wet,
// so the mutations claim that.
fn adds_time_only_by_job_or_still_wet(before: State, after: State, now: Moment) -> Bool {
  after.surfaces.all_changes(before.surfaces, (id, was, changed) => {
    dry_at = changed?.dry_at else return true
    if was?.dry_at is some(earlier) and dry_at <= earlier { return true }
    if is_a_fair_still_wet(before, after, id, now) { return true }

    before.all_jobs().any((job_id, job) => {
      job.progress is :held(_)
        and after.jobs.get(job_id)?.progress is some(:open | :done(_))
        and job.details.cleans == id
        and dry_at == now + 1m * job.details.drying_minutes
    })
  })
}

// The surface gets just 15 minutes more, and no job or other surface changes.
fn is_a_fair_still_wet(before: State, after: State, surface_id: Text, now: Moment) -> Bool {
  was = before.surfaces.get(surface_id) else return false
  until = was.dry_at else was.ran_out_at else return false
  dry_at = after.surfaces.get(surface_id)?.dry_at else return false
  now < until + 30m
    and dry_at == max(was.dry_at else now, now) + 15m
    and dry_at <= now + 24h
    and after.surfaces.all_changes(before.surfaces, (id, _, _) => id == surface_id)
    and after.jobs.all_changes(before.jobs, (_, _, _) => false)
}

fn cuts_no_time_short(before: State, after: State, now: Moment) -> Bool {
  after.surfaces.all_changes(before.surfaces, (_, was, changed) => {
    dry_at = was?.dry_at else return true
    dry_at <= now or (changed?.dry_at is some(later) and later >= dry_at)
  })
}

// "Still wet" needs a time to go by. So once a parent has cut one short, only a job can give
// another.
fn keeps_only_times_that_ran_out(before: State, after: State, now: Moment) -> Bool {
  after.surfaces.all_changes(before.surfaces, (_, was, changed) => {
    ran_out_at = changed?.ran_out_at else return true
    if was?.dry_at == changed?.dry_at {
      was?.ran_out_at == ran_out_at
    } else {
      was?.dry_at == ran_out_at and ran_out_at <= now
    }
  })
}

// ## When a finished job is undone

pub fn check_undoing(before: State, after: State, edit tx: Tx) {
  kept_finished_work = tx.keeps_rule(
    "a finished job is only undone by its finisher, by a parent or by new dirt",
    tx.role >= parent_rank or leaves_finished_work_alone(before, after, tx.user_id),
  )
  proved require kept_finished_work

  kept_dirtied_work_undone =
    tx.keeps_rule("what a job dirties is no longer done", undoes_what_it_dirties(before, after))
  proved require kept_dirtied_work_undone
}

// Someone else's job is only undone by finishing one that dirties it, and they keep the credit.
fn leaves_finished_work_alone(before: State, after: State, person_id: Str) -> Bool {
  finished = finished_by(before, after, person_id)
  after.jobs.all_changes(before.jobs, (_, was, changed) => {
    job = changed else return true
    earlier = was else return job.done_before_by.is_empty()
    credits = earlier.done_before_by
    if earlier.progress is :done(turn) and job.progress is not :done(_) {
      if finished is some(details) and details.dirties.has(earlier.details.cleans) {
        job.done_before_by == credits + [turn.person_id]
      } else {
        turn.person_id == person_id and job.done_before_by == credits
      }
    } else {
      job.done_before_by == credits
    }
  })
}

// The job that this person had in hand before the change, if it's now done.
fn finished_by(before: State, after: State, person_id: Str) -> Details? {
  (id, job) = try before.job_held_by(person_id)
  if after.jobs.get(id)?.progress is some(:done(_)) { job.details } else { none }
}

fn undoes_what_it_dirties(before: State, after: State) -> Bool {
  after.jobs.all_changes(before.jobs, (_, was, changed) => {
    details = just_finished(was, changed) else return true
    after.all_jobs().all(
      (_, other) => other.progress is not :done(_) or not details.dirties.has(other.details.cleans)
    )
  })
}

fn just_finished(was: Job?, changed: Job?) -> Details? {
  job = try changed
  if job.progress is :done(_) and was?.progress is not some(:done(_)) { job.details } else { none }
}

// ## Revisions, by which a screen that's out of date is noticed

pub fn check_revisions(before: State, after: State, edit tx: Tx) {
  kept_revisions = tx.keeps_rule(
    "a job starts at revision 0, and each change to it is a later one",
    counts_revisions(before, after),
  )
  proved require kept_revisions
}

fn counts_revisions(before: State, after: State) -> Bool {
  after.jobs.all_changes(before.jobs, (_, was, now) => match (was, now) {
    (none, some(added)) => added.revision == 0
    (some(earlier), some(later)) => later.revision > earlier.revision
    (_, none) => true
  })
}
