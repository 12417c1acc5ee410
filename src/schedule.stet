// Which jobs can be done now, and what the others are waiting for.
import ./job { Job }
import ./layout { Rooms }
import ./order
import ./state { Surface }

// The home at one moment. `dirt` has the surfaces that unfinished work would dirty, and `floors`
// has those that would close each room if they were wet.
pub type Schedule {
  pub readonly jobs: Map<Text, Job>,
  pub readonly surfaces: Map<Text, Surface>,
  pub readonly rooms: Rooms,
  pub readonly now: Moment,
  dirt: Set<Text>,
  floors: Map<Text, List<Text>>,
}
  claim every surface_id: Text {
    @dirt.has(surface_id) == is_dirtied(@jobs, @dirt, surface_id)
  }
  claim every room_id: Text {
    every floor_id: Text {
      (@floors.get(room_id) is some(ids) and ids.has(floor_id))
        == layout.is_floor_on_way(@rooms, floor_id, room_id)
    }
  }

// A job that's done but would be dirtied has to be done again, and then spreads its own dirt again.
spec fn is_dirtied(jobs: Map<Text, Job>, dirt: Set<Text>, surface_id: Text) -> Bool {
  any _, job in jobs {
    (job.progress is not :done(_) or dirt.has(job.details.cleans))
      and job.details.dirties.has(surface_id)
  }
}

pub fn Schedule.new(
  take jobs: Map<Text, Job>,
  take surfaces: Map<Text, Surface>,
  take rooms: Rooms,
  now: Moment,
) -> Schedule {
  claim identical(result.jobs, old jobs)
    and identical(result.surfaces, old surfaces)
    and identical(result.rooms, old rooms)
    and result.now == now

  floors = layout.floors_on_ways(rooms)
  var dirt = Set<Text>()
  loop {
    wider = spread(jobs, dirt)
    if wider == dirt { return Schedule { jobs, surfaces, rooms, now, dirt, floors } }
    dirt = wider
  }
}

fn spread(jobs: Map<Text, Job>, dirt: Set<Text>) -> Set<Text> {
  claim every surface_id: Text { result.has(surface_id) == is_dirtied(jobs, dirt, surface_id) }

  to_do =
    jobs.keys().filter(id => jobs[id].progress is not :done(_) or dirt.has(jobs[id].details.cleans))
  Set.of(to_do.flat_map(id => jobs[id].details.dirties))
}

// ## Dirt and wet surfaces, as NOTES.md says it. Only claims use these.

// It isn't done, or it will have to be done again.
pub spec fn Schedule.has_work_left(self, job: Job) -> Bool {
  job.progress is not :done(_) or is_dirtied(@jobs, @dirt, job.details.cleans)
}

pub spec fn Schedule.would_dirty(self, other: Job, surface_id: Text) -> Bool {
  @has_work_left(other) and other.details.dirties.has(surface_id)
}

pub spec fn Schedule.is_wet(self, surface_id: Text) -> Bool {
  @surfaces.get(surface_id)?.dry_at is some(dry_at) and @now < dry_at
}

pub spec fn is_in_reach(job: Job, surface_id: Text) -> Bool {
  surface_id == job.details.cleans or job.details.dirties.has(surface_id)
}

pub spec fn Schedule.has_to_be_dry(self, job: Job, surface_id: Text) -> Bool {
  is_in_reach(job, surface_id) or @is_floor_under_spec(job, surface_id)
}

// ## Working those out

pub fn Schedule.will_be_dirtied(self, surface_id: Str) -> Bool { @dirt.has(surface_id) }

// Done, and staying that way.
pub fn Schedule.is_finished(self, job: Job) -> Bool {
  claim result == not @has_work_left(job)

  job.progress is :done(_) and not @dirt.has(job.details.cleans)
}

pub fn Schedule.finished_count(self) -> Int { @jobs.count((_, job) => @is_finished(job)) }

// Returns none if the surface is dry.
pub fn Schedule.drying_until(self, surface_id: Str) -> Moment? {
  dry_at = try @surfaces.get(surface_id)?.dry_at
  if @now < dry_at { dry_at } else { none }
}

// The ids of the unfinished jobs that would dirty this one's surface.
pub fn Schedule.spoilers(self, job: Job) -> List<Text> {
  @jobs.keys().filter(id => @jobs[id].spoils(job) and not @is_finished(@jobs[id]))
}

// The ids of the floors that someone would cross or stand on to work in this room.
pub fn Schedule.floors_to(self, room_id: Str) -> [Text] {
  claim every id: Text {
    result.has(id) == layout.is_floor_on_way(@rooms, id, room_id)
  }

  @floors.get(room_id) else []
}

// A job also waits for the surfaces that it would dirty, since dust sticks to wet wax.
pub fn Schedule.wet_surfaces(self, job: Job) -> List<Text> {
  ([job.details.cleans] + job.details.dirties).filter(id => @drying_until(id) is not none)
}

// The ids of the drying floors that close this job's room.
pub fn Schedule.wet_floors(self, job: Job) -> List<Text> {
  claim every id: Text {
    result.has(id) == (@is_floor_under_spec(job, id) and @is_wet(id))
  }

  @floors_under(job).filter(id => @drying_until(id) is not none)
}

// ## Closed rooms, and who is in the way
//
// Each idea here is written twice. The `_spec` function says it as NOTES.md does, for claims. The
// code that follows works it out, and claims to agree. Keep them apart, or one slip would change
// both.

// It's the floor of the job's room, or of one which that is behind.
pub spec fn Schedule.is_floor_under_spec(self, job: Job, surface_id: Text) -> Bool {
  @surfaces.get(job.details.cleans) is some(surface)
    and layout.is_floor_on_way(@rooms, surface_id, surface.room_id)
}

// The ids of the floors that are under this job.
fn Schedule.floors_under(self, job: Job) -> [Text] {
  claim every id: Text { result.has(id) == @is_floor_under_spec(job, id) }

  surface = @surfaces.get(job.details.cleans) else return []
  @floors_to(surface.room_id)
}

// The job wets this room's floor, or that of one which it's behind.
pub spec fn Schedule.would_close_room_spec(self, job: Job, room_id: Text) -> Bool {
  job.details.drying_minutes > 0 and layout.is_floor_on_way(@rooms, job.details.cleans, room_id)
}

pub fn Schedule.would_close_room(self, job: Job, room_id: Str) -> Bool {
  claim result == @would_close_room_spec(job, room_id)

  job.details.drying_minutes > 0 and @floors_to(room_id).has(job.details.cleans)
}

// The job wets a floor, and `other` is in that room or behind it.
pub spec fn Schedule.wets_way_to_spec(self, job: Job, other: Job) -> Bool {
  job.details.drying_minutes > 0 and @is_floor_under_spec(other, job.details.cleans)
}

pub fn Schedule.wets_way_to(self, job: Job, other: Job) -> Bool {
  claim result == @wets_way_to_spec(job, other)

  job.details.drying_minutes > 0 and @floors_under(other).has(job.details.cleans)
}

// Someone is doing `other` on this job's surface or where its dirt would fall, or one of the two
// closes the other's room.
pub spec fn Schedule.is_in_the_way_spec(self, other: Job, job: Job) -> Bool {
  other.progress is :held(_)
    and (is_in_reach(job, other.details.cleans)
      or @wets_way_to_spec(other, job)
      or @wets_way_to_spec(job, other))
}

// The ids of the jobs that are in this one's way.
pub fn Schedule.in_the_way(self, job: Job) -> List<Text> {
  claim every id: Text {
    result.has(id) == (@jobs.get(id) is some(other) and @is_in_the_way_spec(other, job))
  }

  @jobs.keys().filter(id => {
    other = @jobs[id]
    other.progress is :held(_)
      and (job.touches(other.details.cleans)
        or @wets_way_to(other, job)
        or @wets_way_to(job, other))
  })
}

// Someone has this job, and its room is closed by something other than the job itself.
pub spec fn Schedule.is_shut_in_spec(self, id: Text) -> Bool {
  @jobs.get(id) is some(job)
    and job.progress is :held(_)
    and ((any floor_id: Text { @is_floor_under_spec(job, floor_id) and @is_wet(floor_id) })
      or any other_id, other in @jobs {
        other_id != id and other.progress is :held(_) and @wets_way_to_spec(other, job)
      })
}

// For a job that someone has.
fn Schedule.is_shut_in(self, id: Text) -> Bool {
  claim if @jobs.get(id)?.progress is some(:held(_)) { result == @is_shut_in_spec(id) }

  job = @jobs[id]
  not @wet_floors(job).is_empty()
    or @jobs.any(
      (other_id, other) => other_id != id
        and other.progress is :held(_)
        and @wets_way_to(other, job)
    )
}

// The ids of the jobs whose holders are shut in.
pub fn Schedule.shut_in(self) -> List<Text> {
  claim every id: Text { result.has(id) == @is_shut_in_spec(id) }

  @jobs.keys().filter(id => @jobs[id].progress is :held(_) and @is_shut_in(id))
}

// ## Whether a job is ready

pub fn Schedule.is_ready(self, job: Job) -> Bool {
  // Nobody has it, its surface is dry, and every job that would dirty that is done for good.
  claim if result { job.progress is :open }
  claim if result and @surfaces.get(job.details.cleans)?.dry_at is some(dry_at) { dry_at <= @now }
  claim every _, other in @jobs {
    if result and other.details.dirties.has(job.details.cleans) {
      other.progress is :done(_) and @is_finished(other)
    }
  }

  // Nothing that it would dirty is wet, and nobody is cleaning there or on its own surface. Its
  // room isn't closed, and it would shut nobody in.
  claim every id: Text { not (result and @has_to_be_dry(job, id) and @is_wet(id)) }
  claim every _, other in @jobs { not (result and @is_in_the_way_spec(other, job)) }

  // It waits for nothing else.
  claim result
    or job.progress is not :open
    or (any _, other in @jobs {
      @would_dirty(other, job.details.cleans) or @is_in_the_way_spec(other, job)
    })
    or any id: Text { @has_to_be_dry(job, id) and @is_wet(id) }

  job.progress is :open
    and @spoilers(job).is_empty()
    and @wet_surfaces(job).is_empty()
    and @wet_floors(job).is_empty()
    and @in_the_way(job).is_empty()
}

// ## The cleaning can get done

// Nothing counts as finished while a job that would dirty it is unfinished.
pub proof fn finished_stays_clean(schedule: Schedule, job: Job) {
  claim every _, other in schedule.jobs {
    if schedule.is_finished(job) and other.spoils(job) {
      other.progress is :done(_) and schedule.is_finished(other)
    }
  }
}

// Once every job is done, none is left to do again.
pub proof fn all_done_is_all_finished(schedule: Schedule) {
  require not order.has_loop(schedule.jobs)
  require every _, job in schedule.jobs { job.progress is :done(_) }
  claim every _, job in schedule.jobs { schedule.is_finished(job) }

  if schedule.jobs.any((_, job) => not schedule.is_finished(job)) { some_job_comes_first(schedule) }
}

// The family is never stuck: while there's work left, either a job is ready, or someone is busy, or
// something is drying.
pub proof fn some_job_is_ready(schedule: Schedule) {
  require not order.has_loop(schedule.jobs)
  require any _, job in schedule.jobs { not schedule.is_finished(job) }
  require every _, job in schedule.jobs { job.progress is not :held(_) }
  require every surface_id: Text { schedule.drying_until(surface_id) is none }
  claim any _, job in schedule.jobs { schedule.is_ready(job) }

  some_job_comes_first(schedule)
}

proof fn some_job_comes_first(schedule: Schedule) {
  require not order.has_loop(schedule.jobs)
  require any _, job in schedule.jobs { not schedule.is_finished(job) }
  claim any _, job in schedule.jobs {
    job.progress is not :done(_) and not schedule.dirt.has(job.details.cleans)
  }

  // The unfinished job with the earliest step has nothing to wait for.
  steps = order.steps(schedule.jobs)
  unfinished = schedule.jobs.keys().filter(id => not schedule.is_finished(schedule.jobs[id]))
  if unfinished.min_by(id => steps.get(id) else 0) is some(first) {
    spec job = schedule.jobs[first]
    prove steps.has(first)
    prove every id in unfinished { steps.has(id) and steps[first] <= steps[id] }
    prove every id in unfinished { not schedule.jobs[id].spoils(job) }
    prove every id, other in schedule.jobs { schedule.is_finished(other) or unfinished.has(id) }
    prove every _, other in schedule.jobs { schedule.is_finished(other) or not other.spoils(job) }
    prove not schedule.dirt.has(job.details.cleans)
  }
}
