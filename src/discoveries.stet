// Work that someone comes across while cleaning, such as mold behind a cabinet.
import server/backend { Tx, User }
import ./job { Job }
import ./plan { JobForm }
import ./state { State }

// `redo_count` is how many finished jobs will have to be done again because of it.
pub data Added { id: Text, room_id: Text, redo_count: Int }

export mutation add(user: User, edit db: State, edit tx: Tx, form: JobForm) -> Added {
  spec needs_adult = form.needs_adult or (old db).ages.row(user.id) is not some(:adult)
  claim if succeeds {
    plan.is_saved_as(old db, db, result.id, JobForm { ..form, needs_adult })
  }

  finished_before = db.schedule(tx.now).finished_count()
  var details = plan.details_from(edit db, edit tx, form)

  // A child may not know that mold takes bleach, so a parent has to say that it's fit for one.
  if db.age_of(user.id) is :child { details.needs_adult = true }

  id = plan.add_job(edit db, edit tx, Job { details, found_by: user.id })
  Added {
    id,
    room_id: form.room_id,
    redo_count: finished_before - db.schedule(tx.now).finished_count(),
  }
}
