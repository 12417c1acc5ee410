// A job's limits, and helpers for the tests of the order and the schedule.

pub fn job(cleans: Str, dirties: [Text] = [], progress: Progress = :open) -> Job {
  Job { details: Details { title: "Clean", cleans, dirties, needs_adult: false }, progress }
}

// With so few surfaces, generated jobs often get in each other's way.
pub type Spot = lamp | shelf | wall | floor | step
pub data Sketch { cleans: Spot, dirties: Spot?, also_dirties: Spot? }

pub fn Sketch.job(self) -> Job {
  others = [@dirties, @also_dirties].filter_map(spot => spot).filter(spot => spot != @cleans)
  job(@cleans.name, others.map(spot => Text(spot.name)))
}

test "a job dirties up to 20 surfaces, and dries for up to a day" {
  count = each(20, 21)
  expect (Dirtied.of(List.filled_by(count, i => "{i}")) is not none) == (count == 20)
  minutes = each(-1, 0, 1_440, 1_441)
  expect (DryingMinutes.of(minutes) is not none) == (minutes is 0 | 1_440)
}
