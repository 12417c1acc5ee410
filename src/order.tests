import ./job { job, Sketch }

fn by_surface(jobs: [Job]) -> Map<Text, Job> { Map.of(jobs, it => (it.details.cleans, it)) }

test "dust goes from the top down, whatever order the jobs were listed in" {
  jobs = by_surface([
    job("floor"),
    job("shelf", ["floor"]),
    job("lamp", ["shelf", "floor"]),
    job("door"),
  ])
  placed = steps(jobs)
  expect ["lamp", "shelf", "floor", "door"].map(id => placed[id]) == [1, 2, 3, 1]
  expect not has_loop(jobs) and not has_loop(Map())
}

test "a loop is named without the jobs that only wait behind it" {
  jobs = by_surface([
    job("step"),
    job("lamp", ["wall"]),
    job("wall", ["floor"]),
    job("shelf", ["floor"]),
    job("floor", ["wall", "step"]),
  ])
  expect has_loop(jobs)
  expect chain_of_waits(jobs, "floor") == ["floor", "wall", "floor"]
}

// The slow, plain way: follow the dirt from a job, and see whether it comes back.
fn comes_back(jobs: [Job], start: Job) -> Bool {
  var dirtied = copy start.details.dirties
  for _ in jobs {
    for other in jobs {
      if not dirtied.has(other.details.cleans) { continue }
      dirtied.append(other.details.dirties.filter(it => not dirtied.has(it)))
    }
  }

  dirtied.has(start.details.cleans)
}

test "there's a loop just when some job's dirt comes back to it" (sketches: List<Sketch>) {
  listed = sketches.map(sketch => sketch.job())
  var jobs = Map<Text, Job>()
  for number, one in listed { jobs["{number}"] = one }
  expect has_loop(jobs) == listed.any(one => comes_back(listed, one))
}
