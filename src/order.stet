// The order that jobs have to go in, and the loops that leave them with none.
//
// Finished jobs count here too. One whose surface is dirtied has to be done again, so a loop
// through it would never end either.
import ./job { Job }

// Gives each job, by id, a step from 1 up. A job that could never start is left out.
pub fn steps(jobs: Map<Text, Job>) -> Map<Text, Int> {
  // A job comes after every job that dirties its surface.
  claim respects_dirt(jobs, result)

  // A job is only left out if it waits for another that's left out, so none of them could be first.
  claim every id, job in jobs {
    result.has(id) or any other_id, other in jobs { not result.has(other_id) and other.spoils(job) }
  }

  var placed = Map<Text, Int>(), step = 1
  loop {
    invariant respects_dirt(jobs, placed) and every _, earlier in placed { earlier < step }

    in_the_way = dirtied_by_rest(jobs, placed)
    free =
      jobs.keys().filter(id => not placed.has(id) and not in_the_way.has(jobs[id].details.cleans))
    if free.is_empty() { return placed }

    spec before = placed
    for done, id in free {
      invariant every other_id: Text {
        placed.get(other_id)
          == if free[..done].has(other_id) { some(step) } else { before.get(other_id) }
      }

      placed[id] = step
    }

    step += 1
  }
}

spec fn respects_dirt(jobs: Map<Text, Job>, placed: Map<Text, Int>) -> Bool {
  every id, job in jobs {
    every other_id, other in jobs {
      if other.spoils(job) and placed.get(id) is some(step) {
        placed.get(other_id) is some(earlier) and earlier < step
      }
    }
  }
}

// The surfaces that are dirtied by the jobs which have no step yet.
fn dirtied_by_rest(jobs: Map<Text, Job>, placed: Map<Text, Int>) -> Set<Text> {
  claim every surface_id: Text {
    result.has(surface_id)
      == any id, job in jobs { not placed.has(id) and job.details.dirties.has(surface_id) }
  }

  Set.of(jobs.keys().filter(id => not placed.has(id)).flat_map(id => jobs[id].details.dirties))
}

pub fn has_loop(jobs: Map<Text, Job>) -> Bool {
  claim result == any id, _ in jobs { not steps(jobs).has(id) }

  placed = steps(jobs)
  jobs.any((id, _) => not placed.has(id))
}

// For a message about a job that could never start. Returns the ids from that job on, each of which
// waits for the next, until one comes up a second time.
pub fn chain_of_waits(jobs: Map<Text, Job>, start_id: Str) -> List<Text> {
  placed = steps(jobs)
  stuck = jobs.keys().filter(id => not placed.has(id))
  var chain = List<Text>(), id: Text = start_id
  while not chain.has(id) {
    chain.push(id)
    id = stuck.first_where(other_id => jobs[other_id].spoils(jobs[id])) else return chain
  }

  chain + [id]
}
