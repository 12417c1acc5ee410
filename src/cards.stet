// A job as the screens show it, with names in place of ids.
import server/backend { User }
import ./access { Action, Viewer }
import ./drying { Drying }
import ./job { Job, Turn, Version }
import ./offers
import ./place { Place, place_of }
import ./schedule { Schedule }
import ./state { State }
import ./waits

pub data JobCard {
  key id: Text,
  version: Version,
  title: Text,
  note: Text,
  place: Place,
  dirties: List<Place>,
  drying_minutes: Int,
  closes: List<Text>,  // the names of the rooms, with its own first
  needs_adult: Bool,
  found_by: Text?,
  status: Status,
  waits: List<Wait>,
  remarks: List<Remark>,
  was_dirtied_again: Bool,
  actions: List<Action>,  // what the viewer may do to it now
}

// `to_redo` is a job that was done, but whose surface unfinished work would dirty.
pub type Status = ready | waiting | held(Stamp) | done(Stamp) | to_redo(Stamp)
pub data Stamp { name: Text, at: Moment }

// From someone who handed the job back. The note is none if they've never left one.
pub data Remark { name: Text, note: Text? }

pub type Wait = dirt(OtherJob) | wet(WetSurface, closes_room: Bool) | worker(OtherJob, Clash)

// Why the job that someone has is in this one's way.
pub type Clash = closes_room | would_be_shut_in | same_surface

pub data OtherJob { title: Text, place: Place, holder: Text? }
pub data WetSurface { place: Place, drying: Drying }

// What each query claims of the cards that it sends to this person.
pub spec fn JobCard.is_right(self, db: State, schedule: Schedule, person_id: Text) -> Bool {
  opaque

  schedule.jobs.get(@id) is some(job)
    and @title == job.details.title
    and waits.is_place(db, @place, job.details.cleans)
    and waits.are_closed_by(schedule, job, @closes)
    and @needs_adult == job.details.needs_adult
    and @version == Version { id: @id, revision: job.revision }
    and @actions.has(:start) == offers.may_take(db, schedule, person_id, @id)
    and waits.are_explained(db, schedule, self)
}

// The home as one person sees it at one moment.
pub type Outlook {
  pub readonly db: read State,
  pub readonly viewer: Viewer,
  pub readonly schedule: Schedule,
}
  claim every id: Text { identical(@schedule.surfaces.get(id), @db.surfaces.row(id)) }
  claim (@viewer.age is :adult) == (@db.ages.row(@viewer.id) is some(:adult))

pub fn Outlook.new(db: State, user: User, now: Moment) -> Outlook {
  Outlook { db, viewer: access.viewer_for(db, user), schedule: db.schedule(now) }
}

pub fn Outlook.card(self, id: Str) -> JobCard {
  claim result.id == id and @is_right(result)

  job = @schedule.jobs[id]
  JobCard {
    id,
    version: Version { id, revision: job.revision },
    title: job.details.title,
    note: job.details.note,
    place: place_of(@db, job.details.cleans),
    dirties: job.details.dirties.map(surface_id => place_of(@db, surface_id)),
    drying_minutes: job.details.drying_minutes,
    closes: @rooms_closed_by(job),
    needs_adult: job.details.needs_adult,
    found_by: job.found_by.map(person_id => @name_of(person_id)),
    status: @status(job),
    waits: @waits(job),
    remarks: @remarks(job),
    was_dirtied_again: job.progress is not :done(_) and not job.done_before_by.is_empty(),
    actions: Action.all.filter(action => @can(action, job)),
  }
}

pub spec fn Outlook.is_right(self, card: JobCard) -> Bool {
  card.is_right(@db, @schedule, @viewer.id)
}

pub fn Outlook.name_of(self, person_id: Str) -> Text { access.name_of(@db, @viewer, person_id) }

pub fn Outlook.status(self, job: Job) -> Status {
  match job.progress {
    :open => if @schedule.is_ready(job) { :ready } else { :waiting }
    :held(turn) => :held(@stamp(turn))
    :done(turn) => if @schedule.is_finished(job) {
      :done(@stamp(turn))
    } else {
      :to_redo(@stamp(turn))
    }
  }
}

// Returns none if the surface is dry.
pub fn Outlook.wet_surface(self, surface_id: Str) -> WetSurface? {
  claim (result is not none) == @schedule.is_wet(surface_id)
  claim if result is some(shown) { waits.is_surface(@db, shown, surface_id) }

  until = try @schedule.drying_until(surface_id)
  WetSurface { place: place_of(@db, surface_id), drying: Drying { surface_id, until } }
}

fn Outlook.rooms_closed_by(self, job: Job) -> List<Text> {
  claim waits.are_closed_by(@schedule, job, result)

  if job.details.drying_minutes == 0 { return [] }

  all = @schedule.rooms.all().to_map()
  ids = all.keys()
    .filter(id => @schedule.would_close_room(job, id))
    .sorted_by(id => all[id].floor_id != job.details.cleans)
  prove every id: Text {
    ids.has(id)
      == (@schedule.rooms.row(id) is not none and @schedule.would_close_room_spec(job, id))
  }

  ids.map(id => Text(all[id].name))
}

// Every note is shown. Someone who left none is named once, where they first handed it back.
fn Outlook.remarks(self, job: Job) -> List<Remark> {
  var named = Set.of(job.hand_backs.filter(it => it.has_note()).map(it => it.person_id))
  var remarks = List<Remark>()
  for it in job.hand_backs {
    if it.has_note() {
      remarks.push(Remark { name: @name_of(it.person_id), note: it.note })
    } else if named.add(it.person_id) {
      remarks.push(Remark { name: @name_of(it.person_id), note: none })
    }
  }

  remarks
}

fn Outlook.stamp(self, turn: Turn) -> Stamp {
  Stamp { name: @name_of(turn.person_id), at: turn.at }
}

// Once a job has been started, only new dirt matters to it.
fn Outlook.waits(self, job: Job) -> List<Wait> {
  claim waits.are_all_shown(@db, @schedule, job, result)
  claim every wait in result { waits.is_real(@db, @schedule, job, wait) }
  claim if job.progress is :open { result.is_empty() == @schedule.is_ready(job) }
  claim if job.progress is :done(_) { result.is_empty() == @schedule.is_finished(job) }

  dirt = @dirt_waits(job)
  if job.progress is not :open { return dirt }

  dirt + @wet_waits(job) + @worker_waits(job)
}

fn Outlook.dirt_waits(self, job: Job) -> List<Wait> {
  claim waits.shows_all_dirt(@db, @schedule, job, result)
  claim every wait in result {
    wait is :dirt(_) and waits.is_real(@db, @schedule, job, wait)
  }

  @schedule.spoilers(job).map(id => Wait.dirt(@other_job(id)))
}

fn Outlook.wet_waits(self, job: Job) -> List<Wait> {
  claim waits.shows_all_wet(@db, @schedule, job, result)
  claim every wait in result { waits.is_real(@db, @schedule, job, wait) }

  // A floor that the job also cleans or dirties is one reason.
  floors = @schedule.wet_floors(job)
  ids = @schedule.wet_surfaces(job).filter(id => not floors.has(id)) + floors
  prove every id: Text {
    ids.has(id) == (@schedule.has_to_be_dry(job, id) and @schedule.is_wet(id))
  }

  ids.filter_map(id => @wet_surface(id)).map(it => Wait.wet(it, floors.has(it.drying.surface_id)))
}

fn Outlook.worker_waits(self, job: Job) -> List<Wait> {
  claim waits.shows_all_workers(@db, @schedule, job, result)
  claim every wait in result { waits.is_real(@db, @schedule, job, wait) }

  @schedule.in_the_way(job).map(id => Wait.worker(@other_job(id), @clash(@schedule.jobs[id], job)))
}

fn Outlook.clash(self, other: Job, job: Job) -> Clash {
  if @schedule.wets_way_to(other, job) { return :closes_room }
  if @schedule.wets_way_to(job, other) { :would_be_shut_in } else { :same_surface }
}

pub fn Outlook.other_job(self, id: Str) -> OtherJob {
  claim @schedule.jobs.get(id) is some(job) and waits.is_job(@db, result, job)

  job = @schedule.jobs[id]
  OtherJob {
    title: job.details.title,
    place: place_of(@db, job.details.cleans),
    holder: job.holder_id().map(person_id => @name_of(person_id)),
  }
}

fn Outlook.can(self, action: Action, job: Job) -> Bool {
  access.may(@viewer, action, job)
    and (action is not :start or (@schedule.is_ready(job) and @db.job_held_by(@viewer.id) is none))
}
