// How a parent lays out the home: its rooms, the surfaces in each, and how each is reached.
import calls { Edit, Seen }
import server/backend { Staff, Tx, User }
import ../share/room_kind { RoomKind }
import ../share/words { Label }
import ./access
import ./job { Version }
import ./keep_out
import ./layout
import ./naming
import ./state { Room, State }
import ./surfaces { add_surface, remove_surface }

// This is far more than a home has. It keeps every screen quick.
const max_rooms = 40

// A row whose id isn't one of the room's surfaces is a new one.
pub data NamedSurface { key id: Text, name: Label }

pub data RoomForm {
  name: Label,
  kind: RoomKind,
  surfaces: List<NamedSurface>,
  floor_id: Text? = none,  // the id of one of those rows, which may be a new one
  reached_through: Text? = none,
}

pub data ListedRoom { key id: Text, form: RoomForm }

export query list(_user: User, db: State) -> List<ListedRoom> {
  db.rooms.all().keys().map(id => listed(db, id))
}

// Removing a room removes its jobs, so they're part of what a parent decides on.
pub data RoomToEdit { id: Text, form: RoomForm, jobs: List<Version> }

export query one(_: Staff, db: State, id: Text) -> RoomToEdit { to_edit(db, id) }

fn to_edit(db: State, id: Str) -> RoomToEdit {
  surfaces = db.surfaces_in(id)
  own_jobs = db.jobs.all().to_list().filter(((_, job)) => surfaces.has(job.details.cleans))
  jobs = own_jobs.map(((job_id, job)) => Version { id: job_id, revision: job.revision })
  RoomToEdit { id, form: listed(db, id).form, jobs }
}

fn listed(db: State, id: Str) -> ListedRoom {
  Room { name, kind, floor_id, reached_through } = access.room(db, id)
  surfaces =
    db.surfaces_in(id).map((surface_id, it) => NamedSurface { id: surface_id, name: it.name })
  ListedRoom { id, form: RoomForm { name, kind, surfaces, floor_id, reached_through } }
}

// Returns the new room's id.
export mutation add(_: Staff, edit db: State, edit tx: Tx, name: Label, kind: RoomKind) -> Text {
  if db.rooms.size() >= max_rooms {
    fail calls.invalid("A home can have up to {max_rooms} rooms.")
  }

  id = tx.new_id()
  if db.rooms.has(id) { panic("a new id isn't in use") }
  naming.check_room(db, id, name)
  spec before = db
  for surface in kind.usual_surfaces {
    invariant only_refits(id, before, db)

    _ = add_surface(edit db, edit tx, id, surface)
  }

  db.rooms.put(id, Room { name, kind, floor_id: usual_floor(db, id) })
  proof layout.old_doors_cross_no_more_floors(old db.rooms, db.rooms)
  id
}

// The id of the surface that a new room has as its floor.
pub fn usual_floor(db: State, room_id: Str) -> Text? {
  claim if result is some(id) { db.surfaces.row(id)?.room_id == room_id }

  surfaces = db.surfaces_in(room_id)
  surfaces.keys().first_where(id => surfaces[id].name is "Floor" | "Tatami" | "Ground")
}

export mutation update(
  parent: Staff,
  edit db: State,
  edit tx: Tx,
  id: Text,
  change: Edit<RoomForm>,
) -> RoomForm {
  saved = listed(db, id).form
  form = change.over(saved)
  naming.check_surfaces(form.surfaces, saved.surfaces)
  naming.check_room(db, id, form.name)
  floor_id = refit(edit db, edit tx, id, form)
  RoomForm { name, kind, reached_through, .. } = form
  db.rooms.put(id, Room { name, kind, floor_id, reached_through })
  refuse_bad_door(db, id, saved.name)
  keep_out.refuse_shutting_in(db, User.of_staff(parent), tx.now)
  listed(db, id).form
}

// Failing undoes the whole change, and with it any new name. There was no loop before it, so any
// loop goes through this room.
fn refuse_bad_door(db: State, id: Str, old_name: Str) {
  if db.rooms.get(id)?.reached_through is some(outer_id) and not db.rooms.has(outer_id) {
    fail calls.invalid("That room has been removed. Choose another.", field: "reached_through")
  }

  if not layout.has_loop(db.rooms) { return }

  names = layout.way_out(db.rooms, id)
    .map(it => if it == id { Text(old_name) } else { Text(access.room(db, it).name) })
  chain = names.join(", which is reached through ")
  fail calls.invalid(
    "{old_name} would be behind itself. It would be reached through {chain}.",
    field: "reached_through",
  )
}

// Gives the room the form's surfaces, and returns the id of the one that's now its floor.
fn refit(edit db: State, edit tx: Tx, id: Str, form: RoomForm) -> Text? {
  claim only_refits(id, old db, db)
  claim if succeeds and result is some(floor_id) { db.surfaces.row(floor_id)?.room_id == id }

  spec before = db
  existing = db.surfaces_in(id)
  if form.floor_id is some(chosen)
      and not existing.has(chosen)
      and not form.surfaces.any(row => row.id == chosen) {
    fail calls.invalid("Choose one of this room's surfaces.", field: "floor_id")
  }

  for surface_id, _ in existing {
    invariant only_refits(id, before, db)

    if form.surfaces.first_where(row => row.id == surface_id) is some(row) {
      _ = db.surfaces.update(surface_id, surface => { surface.name = row.name })
    } else {
      remove_surface(edit db, surface_id)
    }
  }

  var floor_id = form.floor_id
  for row in form.surfaces {
    invariant only_refits(id, before, db)

    if existing.has(row.id) { continue }
    added_id = add_surface(edit db, edit tx, id, row.name)
    if form.floor_id == row.id { floor_id = added_id }
  }

  // A floor that has just been removed leaves none.
  if db.surfaces_in(id).has(try floor_id) { floor_id } else { none }
}

export mutation remove(_: Staff, edit db: State, seen: Seen<RoomToEdit>) {
  id = seen.value.id
  room = to_edit(db, id)
  seen.check_unchanged(room)
  if db.rooms.all().values().first_where(it => it.reached_through == id) is some(inner) {
    fail calls.invalid("{inner.name} is reached through {room.form.name}. Change that first.")
  }

  remove_jobs(edit db, room.jobs)
  remove_surfaces_in(edit db, id)
  db.rooms.remove(id)
  proof layout.old_doors_cross_no_more_floors(old db.rooms, db.rooms)
}

fn remove_surfaces_in(edit db: State, room_id: Str) {
  claim only_refits(room_id, old db, db)
  claim if succeeds {
    every id: Text { db.surfaces.row(id)?.room_id != room_id }
  }

  spec before = db
  ids = db.surfaces_in(room_id).keys()
  for done, id in ids {
    invariant only_refits(room_id, before, db)
    invariant every left: Text {
      if db.surfaces.row(left)?.room_id == room_id { ids[done..].has(left) }
    }

    remove_surface(edit db, id)
  }
}

// Surfaces may be added to this room or renamed in it, and removed if no job uses them.
spec fn only_refits(room_id: Text, before: State, after: State) -> Bool {
  identical(after, State { ..before, surfaces: after.surfaces }) and every id: Text {
    (was, now) = (before.surfaces.row(id), after.surfaces.row(id))
    identical(was, now)
      or ((was is none or was?.room_id == room_id)
        and if now is some(surface) {
          surface.room_id == room_id
            and ((surface.dry_at is none and surface.ran_out_at is none)
              or (surface.dry_at == was?.dry_at and surface.ran_out_at == was?.ran_out_at))
        } else {
          every job_id: Text {
            if before.jobs.row(job_id) is some(job) { not job.touches(id) }
          }
        })
  }
}

fn remove_jobs(edit db: State, versions: [Version]) {
  claim identical(db, State { ..old db, jobs: db.jobs })
  claim only_loses_free_jobs(old db, db)

  spec before = db
  for version in versions {
    invariant identical(db, State { ..before, jobs: db.jobs }) and only_loses_free_jobs(before, db)

    job = access.job(db, version.id)
    if job.progress is :held(_) {
      fail calls.invalid("Someone is still doing “{job.details.title}”. Take it back first.")
    }

    db.jobs.remove(version.id)
  }
}

spec fn only_loses_free_jobs(before: State, after: State) -> Bool {
  every id: Text {
    (was, now) = (before.jobs.row(id), after.jobs.row(id))
    identical(was, now) or (now is none and was?.progress is not some(:held(_)))
  }
}
