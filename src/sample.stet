// Filling an empty home with the sample.
import calls
import server/backend { Staff, Tx }
import ./job { Details, Job }
import ./layout
import ./order
import ./rooms { usual_floor }
import ./sample_home { sample_rooms, SampleJob }
import ./state { Room, State }
import ./surfaces { find_or_add_surface }

export mutation load(_: Staff, edit db: State, edit tx: Tx) {
  if db.rooms.size() > 0 {
    fail calls.invalid("The sample only goes in a home that has no rooms yet.")
  }

  to_list = lay_out(edit db, edit tx)
  spec before = db
  for details in to_list {
    invariant identical(db, State { ..before, jobs: db.jobs })
    invariant every id: Text {
      (was, now) = (before.jobs.row(id), db.jobs.row(id))
      identical(was, now)
        or (was is none
          and now is some(job)
          and job.progress is :open
          and job.revision == 0
          and has_surfaces(before, job.details))
    }

    db.jobs.insert(tx.new_id(), Job { details })
  }

  if order.has_loop(db.all_jobs()) or layout.has_loop(db.rooms) { panic("the sample has no loop") }
}

// Adds the rooms and their surfaces, and returns the jobs for them.
fn lay_out(edit db: State, edit tx: Tx) -> List<Details> {
  claim only_adds_places(old db, db)
  claim if succeeds and layout.has_every_door(old db.rooms) { layout.has_every_door(db.rooms) }
  claim if succeeds {
    every details in result { has_surfaces(db, details) }
  }

  spec before = db
  var room_ids = Map<Text, Text>()  // by name
  for room in sample_rooms {
    invariant only_adds_places(before, db) and every _, id in room_ids { db.rooms.has(id) }
    invariant if layout.has_every_door(before.rooms) { layout.has_every_door(db.rooms) }

    room_ids[room.name] = tx.new_id()
    db.rooms.insert(room_ids[room.name], Room { name: room.name, kind: room.kind })
  }

  spec bare_rooms = db.rooms
  var jobs = List<Details>()
  for room in sample_rooms {
    invariant only_adds_places(before, db) and every details in jobs { has_surfaces(db, details) }
    invariant identical(db.rooms, bare_rooms)

    for sample in room.jobs {
      invariant only_adds_places(before, db) and every details in jobs { has_surfaces(db, details) }
      invariant identical(db.rooms, bare_rooms)

      jobs.push(details_of(edit db, edit tx, room_ids, room.name, sample))
    }
  }

  for room in sample_rooms {
    invariant only_adds_places(before, db) and every details in jobs { has_surfaces(db, details) }
    invariant every _, id in room_ids { db.rooms.has(id) }
    invariant if layout.has_every_door(before.rooms) { layout.has_every_door(db.rooms) }

    id = room_ids[room.name]
    db.rooms.put(id, Room {
      name: room.name,
      kind: room.kind,
      floor_id: usual_floor(db, id),
      reached_through: room.reached_through.map(name => room_ids[name]),
    })
  }

  jobs
}

fn details_of(
  edit db: State,
  edit tx: Tx,
  room_ids: Map<Text, Text>,
  room: Str,
  sample: SampleJob,
) -> Details {
  claim only_adds_places(old db, db) and identical(db.rooms, old db.rooms)
  claim if succeeds { has_surfaces(db, result) }

  spec before = db
  SampleJob { title, note, drying_minutes, needs_adult, .. } = sample
  cleans = find_or_add_surface(edit db, edit tx, room_ids[room], sample.cleans)
  var dirties = List<Text>()
  for surface in sample.dirties {
    invariant only_adds_places(before, db) and db.surfaces.has(cleans)
    invariant identical(db.rooms, before.rooms) and every id in dirties { db.surfaces.has(id) }

    dirties.push(find_or_add_surface(edit db, edit tx, room_ids[room], surface))
  }

  for (other_room, surface) in sample.dirties_elsewhere {
    invariant only_adds_places(before, db) and db.surfaces.has(cleans)
    invariant identical(db.rooms, before.rooms) and every id in dirties { db.surfaces.has(id) }

    dirties.push(find_or_add_surface(edit db, edit tx, room_ids[other_room], surface))
  }

  Details { title, note, cleans, dirties, drying_minutes, needs_adult }
}

spec fn has_surfaces(db: State, details: Details) -> Bool {
  db.surfaces.has(details.cleans) and every id in details.dirties { db.surfaces.has(id) }
}

spec fn only_adds_places(before: State, after: State) -> Bool {
  identical(after, State { ..before, rooms: after.rooms, surfaces: after.surfaces })
    and after.rooms.has_same_origin(before.rooms)
    and (every id: Text {
      if before.rooms.has(id) { after.rooms.has(id) }
    })
    and every id: Text {
      (was, now) = (before.surfaces.row(id), after.surfaces.row(id))
      identical(was, now)
        or (was is none
          and now is some(added)
          and added.drying_end() is none
          and after.rooms.has(added.room_id))
    }
}
