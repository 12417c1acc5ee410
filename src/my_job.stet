// The first screen: a person's job, or their next one, and how the family is getting on.
import server/backend { Now, User }
import ./cards { JobCard, Outlook }
import ./offers
import ./state { State }
import ./valid

// `holds_up` is how many jobs are waiting for it.
pub data Offer { card: JobCard, holds_up: Int }

pub data Helper { key id: Text, name: Text, doing: Text?, done_count: Int }

pub data MyJob {
  in_hand: JobCard?,
  offers: List<Offer>,  // the best first
  ready_count: Int,     // including any that only an adult may take
  finished_count: Int,
  job_count: Int,
  all_dry_at: Moment?,  // none if nothing is drying
  helpers: List<Helper>,
  discoveries: List<JobCard>,  // those that aren't finished
}

export query get(user: User, db: State, now: Now) -> MyJob {
  spec at_now = db.schedule(now)
  claim succeeds and every id: Text {
    (any offer in result.offers { offer.card.id == id }) == offers.may_take(db, at_now, user.id, id)
  }

  claim succeeds and every offer in result.offers { offer.card.is_right(db, at_now, user.id) }
  claim succeeds and every card in result.discoveries { card.is_right(db, at_now, user.id) }
  claim succeeds and result.in_hand?.id == db.job_held_by(user.id)?.0
  claim succeeds and if result.in_hand is some(card) { card.is_right(db, at_now, user.id) }

  // The page calls the home ready for the New Year when both of these are so.
  claim succeeds
    and (result.finished_count == result.job_count)
      == every _, job in at_now.jobs { not at_now.has_work_left(job) }
  claim succeeds and (result.all_dry_at is none) == every id: Text { not at_now.is_wet(id) }

  // The brief's own words, in terms of the saved rows alone.
  claim succeeds and every offer in result.offers {
    db.jobs.row(offer.card.id) is some(job)
      and job.progress is :open
      and (db.ages.row(user.id) is some(:adult) or not job.details.needs_adult)
      and (db.surfaces.row(job.details.cleans)?.dry_at else now) <= now
      and every other_id: Text {
        if db.jobs.row(other_id) is some(other) and other.details.dirties.has(job.details.cleans) {
          other.progress is :done(_)
        }
      }
  }

  // Nobody is sent onto a wet floor, or across one.
  claim succeeds and every offer in result.offers { valid.has_dry_way_to(db, offer.card.id, now) }

  // A job that they handed back only comes first if they've handed back all that they could take.
  claim succeeds
    and if result.offers.first() is some(best) and offers.gave_up(at_now, user.id, best.card.id) {
      every id: Text {
        if offers.may_take(db, at_now, user.id, id) { offers.gave_up(at_now, user.id, id) }
      }
    }

  outlook = Outlook(db, user, now)
  schedule = outlook.schedule
  in_hand = db.job_held_by(user.id).map(((id, _)) => outlook.card(id))
  MyJob {
    offers: if in_hand is none { offers_for(outlook) } else { [] },
    in_hand,
    ready_count: schedule.jobs.count((_, job) => schedule.is_ready(job)),
    finished_count: schedule.finished_count(),
    job_count: schedule.jobs.size,
    all_dry_at: schedule.surfaces.keys().filter_map(id => schedule.drying_until(id)).max(),
    helpers: helpers(db, outlook),
    discoveries: discoveries(outlook),
  }
}

fn discoveries(outlook: Outlook) -> List<JobCard> {
  jobs = outlook.schedule.jobs
  jobs.keys()
    .filter(id => jobs[id].found_by is not none and not outlook.schedule.is_finished(jobs[id]))
    .map(id => outlook.card(id))
}

fn offers_for(outlook: Outlook) -> List<Offer> {
  schedule = outlook.schedule
  offers.for_person(schedule, outlook.viewer.id, outlook.viewer.age).map(id => Offer {
    card: outlook.card(id),
    holds_up: offers.held_up_by(schedule, schedule.jobs[id]),
  })
}

// Everyone who has joined in so far, by name.
fn helpers(db: State, outlook: Outlook) -> List<Helper> {
  everyone = db.ages.all().keys().map(id => Helper {
    name: outlook.name_of(id),
    doing: db.job_held_by(id).map(((_, job)) => Text(job.details.title)),
    done_count: outlook.schedule.jobs.values().sum(job => job.times_done_by(id)),
    id,
  })

  everyone.filter(it => it.doing is not none or it.done_count > 0).sorted_by(it => it.name[..])
}
