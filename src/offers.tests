import ./job { job, HandBack }
import ./schedule { schedule_of }

fn offered(jobs: [Job], age: Age = :adult) -> List<Text> {
  for_person(schedule_of(jobs), "ken", age)
}

fn drying(cleans: Str, minutes: Int) -> Job {
  var wet = job(cleans)
  wet.details.drying_minutes = minutes
  wet
}

test "an adult is offered the adults' jobs first, and a child never" {
  var oven = job("oven")
  oven.details.needs_adult = true
  jobs = [job("lamp", ["floor"]), job("floor"), oven]
  expect offered(jobs) == ["2", "0"]
  expect offered(jobs, :child) == ["0"]
}

test "the job that most others wait for goes first, and then the one that dries longest" {
  jobs = [
    job("door"),
    drying("futon", 180),
    job("wall", ["floor"]),
    job("lamp", ["floor", "shelf"]),
    job("floor"),
    job("shelf"),
    job("gate"),
  ]
  expect offered(jobs) == ["3", "2", "1", "0", "6"]
}

test "a floor is vacuumed before it's waxed, even if the waxing is an adult's job" {
  var wax = drying("floor", 60)
  wax.details.needs_adult = each(false, true)
  expect offered([wax, job("floor")]) == ["1", "0"]
}

test "a job goes last for the person who handed it back, and for nobody else" {
  who = each("ken", "hana")
  returned = Job { ..job("lamp", ["floor"]), hand_backs: [HandBack { person_id: who, note: "" }] }
  expect offered([returned, job("floor"), job("door")])
    == if who == "ken" { ["2", "0"] } else { ["0", "2"] }
}

test "of the jobs that wet one surface, the quickest to dry goes first" {
  expect offered([drying("floor", 60), drying("floor", 10), job("door")]) == ["1", "2", "0"]
  expect offered([job("door"), drying("floor", 30), drying("floor", 30)]) == ["1", "2", "0"]
}
