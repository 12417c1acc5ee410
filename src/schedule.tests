import ./job { job, Progress, Turn }

const noon = Moment.epoch() + 12h

pub fn held() -> Progress { :held(Turn { person_id: "hana", at: noon }) }
pub fn done() -> Progress { :done(Turn { person_id: "hana", at: noon }) }

// The jobs' ids are "0", "1" and so on. `wet` says how long each surface has left to dry.
pub fn schedule_of(jobs: [Job], wet: [(Text, Duration)] = []) -> Schedule {
  var numbered = Map<Text, Job>()
  for number, one in jobs { numbered["{number}"] = one }
  surfaces =
    Map.of(wet, ((id, left)) => (id, Surface { room_id: "", name: "Any", dry_at: noon + left }))
  Schedule(numbered, surfaces, Rooms(), noon)
}

fn ready(jobs: [Job], wet: [(Text, Duration)] = []) -> List<Text> {
  schedule = schedule_of(jobs, wet)
  jobs.filter(one => schedule.is_ready(one)).map(one => one.details.cleans)
}

test "a job waits until what would dirty it is done, and not just taken" {
  expect ready([job("floor"), job("lamp", ["floor"])]) == ["lamp"]
  expect ready([job("floor"), job("lamp", ["floor"], held())]).is_empty()
  expect ready([job("floor"), job("lamp", ["floor"], done())]) == ["floor"]
}

test "a job waits to the last moment for its surface to dry, and for those that it would dirty" {
  jobs = [job("floor"), job("lamp", ["floor"], done()), job("wall", ["step"])]
  expect ready(jobs, [("floor", 1ms)]) == ["wall"]
  expect ready(jobs, [("step", 1ms)]) == ["floor"]
  expect ready(jobs, [("floor", 0s), ("step", -1h)]) == ["floor", "wall"]
}

test "nobody is sent to a surface that someone is cleaning, or to drop dirt on it" {
  expect ready([job("floor", [], held()), job("floor"), job("door")]) == ["door"]
  expect ready([job("floor", [], held()), job("lamp", ["floor"])]).is_empty()
  expect ready([job("wall", ["floor"], held()), job("lamp", ["floor"])]) == ["lamp"]
}

test "dirt spreads through jobs that will have to be done again" {
  (shelf, floor) = (job("shelf", ["floor"], done()), job("floor", ["step"], done()))
  expect ready([job("step"), floor, shelf]) == ["step"]
  expect ready([job("step"), floor, shelf, job("lamp", ["shelf"])]) == ["lamp"]

  schedule = schedule_of([floor, shelf, job("lamp", ["shelf"]), job("door", [], done())])
  expect schedule.jobs.values().map(one => schedule.is_finished(one)) == [false, false, false, true]
}
