// What everyone can see: how far each room has got, and what the waiting jobs are waiting for.
import json { Json }
import server/backend { Now, User }
import ../share/room_kind { RoomKind }
import ./access
import ./cards { JobCard, Outlook, Status }
import ./drying { Drying }
import ./job { Job }
import ./keep_out { KeepOut }
import ./order
import ./room_state { RoomState }
import ./state { Room, State }

// `statuses` has one for each of its jobs.
pub data RoomTile {
  key id: Text,
  name: Text,
  kind: RoomKind,
  state: RoomState,
  keep_out: KeepOut?,  // none unless it's closed
  statuses: List<Status>,
}

export query home(user: User, db: State, now: Now) -> List<RoomTile> {
  spec schedule = db.schedule(now)
  claim succeeds and every id: Text {
    (any it in result { it.id == id }) == (db.rooms.row(id) is not none)
  }

  claim succeeds and every it in result { room_state.is_state_of(schedule, it.id, it.state) }
  claim succeeds and every it in result { keep_out.is_right(db, schedule, it.id, it.keep_out) }

  outlook = Outlook(db, user, now)
  db.rooms.all().to_map().map((id, it) => tile(outlook, id, it))
}

fn tile(outlook: Outlook, id: Str, room: Room) -> RoomTile {
  claim result.id == id and room_state.is_state_of(outlook.schedule, id, result.state)
  claim keep_out.is_right(outlook.db, outlook.schedule, id, result.keep_out)

  RoomTile {
    id,
    name: room.name,
    kind: room.kind,
    state: room_state.of(outlook.schedule, id),
    keep_out: keep_out.of(outlook, id),
    statuses: room_state.jobs_in(outlook.schedule, id).map(job => outlook.status(job)),
  }
}

pub data SurfaceTile {
  key id: Text,
  name: Text,
  drying: Drying?,          // none once the time has run out
  still_wet_time: Drying?,  // none unless it has a "Still wet" button
  will_be_dirtied: Bool,
  has_jobs: Bool,
  has_work_left: Bool,
}

// Pages that are already open know that field by its earlier name.
SurfaceTile is Json { still_wet_time as "can_lengthen" }

// The jobs are in an order that they could be done in.
pub data RoomInside { tile: RoomTile, surfaces: List<SurfaceTile>, jobs: List<JobCard> }

export query inside(user: User, db: State, now: Now, room_id: Text) -> RoomInside {
  spec schedule = db.schedule(now)
  claim if succeeds { room_state.is_state_of(schedule, room_id, result.tile.state) }
  claim if succeeds {
    keep_out.is_right(db, schedule, room_id, result.tile.keep_out)
  }

  claim if succeeds {
    every card in result.jobs { card.is_right(db, schedule, user.id) }
  }

  claim if succeeds {
    every id, job in schedule.jobs {
      (any card in result.jobs { card.id == id })
        == (db.surfaces.row(job.details.cleans)?.room_id == room_id)
    }
  }

  claim if succeeds {
    every id: Text {
      (any it in result.surfaces { it.id == id }) == (db.surfaces.row(id)?.room_id == room_id)
    }
  }

  claim if succeeds {
    every it in result.surfaces { drying.is_still_wet_time(db, it.id, now, it.still_wet_time) }
  }

  outlook = Outlook(db, user, now)
  surfaces = db.surfaces_in(room_id)
  jobs = outlook.schedule.jobs
  RoomInside {
    tile: tile(outlook, room_id, access.room(db, room_id)),
    surfaces: surfaces.map((id, surface) => surface_tile(outlook, id, surface.name)),
    jobs: cards_in_order(outlook, jobs.keys().filter(id => surfaces.has(jobs[id].details.cleans))),
  }
}

fn surface_tile(outlook: Outlook, id: Str, name: Str) -> SurfaceTile {
  jobs = outlook.schedule.jobs.values().filter(job => job.details.cleans == id)
  SurfaceTile {
    id,
    name,
    drying: outlook.wet_surface(id)?.drying,
    still_wet_time: drying.still_wet_time(outlook.db, id, outlook.schedule.now),
    will_be_dirtied: outlook.schedule.will_be_dirtied(id),
    has_jobs: not jobs.is_empty(),
    has_work_left: not jobs.all(job => outlook.schedule.is_finished(job)),
  }
}

export query waiting(user: User, db: State, now: Now) -> List<JobCard> {
  spec schedule = db.schedule(now)
  claim succeeds and every card in result {
    card.status is :waiting | :to_redo(_) and card.is_right(db, schedule, user.id)
  }

  // No job that has work left is missing, unless it's ready or someone has it.
  claim succeeds and every id, job in schedule.jobs {
    schedule.is_finished(job)
      or schedule.is_ready(job)
      or job.progress is :held(_)
      or any card in result { card.id == id }
  }

  outlook = Outlook(db, user, now)
  jobs = outlook.schedule.jobs
  cards_in_order(
    outlook,
    jobs.keys().filter(id => outlook.status(jobs[id]) is :waiting | :to_redo(_)),
  )
}

fn cards_in_order(outlook: Outlook, ids: [Text]) -> List<JobCard> {
  claim every id in ids {
    any card in result { card.id == id }
  }

  claim every card in result { ids.has(card.id) and outlook.is_right(card) }

  steps = order.steps(outlook.schedule.jobs)
  ids.sorted_by(id => steps[id]).map(id => outlook.card(id))
}
