import ./model
import ./plan { Plan }
import ./sample_jobs { Sample }

fn try_fleet(job: Job, fleet: Fleet) -> Tally { Tally.of(job, simulate(job, fleet).loads) }

fn smallest(sample: Sample) -> Int? { search(sample.job(), :until_one_works).smallest }

fn working_fleets(sample: Sample) -> List<Int> {
  var fleets = List<Int>()
  for fleet in 1..=sample.max_trucks {
    if try_fleet(sample.job(), fleet).works { fleets.push(fleet) }
  }

  fleets
}

test "a 30-minute round trip takes three trucks if each lasts the paver 10 minutes" {
  expect smallest(Sample {}) == 3
  expect smallest(Sample { back: 9 }) == 4
}

test "a fleet can work though the sizes on both sides of it fail" {
  sample = Sample { total: 200, loading: 3, haul: 15, hot_minutes: 35, max_trucks: 11 }
  expect working_fleets(sample) == [5, 10, 11]
  found = search(sample.job(), :every_fleet)
  expect found.tallies.size == 10 and found.is_saturated
  expect smallest(Sample { ..sample, max_trucks: each(5..=11) }) == 5
  expect_same_as_model(sample.plan())
}

test "the limit itself is tried, and nothing above it" {
  expect smallest(Sample { max_trucks: 3 }) == 3
  expect smallest(Sample { max_trucks: 2 }) is none
}

test "a job of one load needs one truck, however slow the plant is" {
  expect smallest(Sample { total: 5, loading: 90 }) == 1
}

test "a huge limit ends once more trucks would stand idle" {
  // The round trip is 39 minutes, so four trucks keep up with a load every 11.
  found = search(Sample { loading: 11, max_trucks: 1_000_000_000_000 }.job(), :every_fleet)
  expect found.smallest is none and found.is_saturated and found.tallies.size == 4
}

// The model tries every fleet up to the limit, with no shortcut.
pub fn expect_same_as_model(plan: Plan) {
  var expected: Int? = none
  for fleet in reverse 1..=plan.max_trucks {
    if model.play(plan, fleet).works { expected = fleet }
  }

  job = plan.job()
  found = search(job, :every_fleet)
  expect search(job, :until_one_works).smallest == expected and found.smallest == expected
  expect found.is_saturated == (found.tallies.size < plan.max_trucks)
  for fleet in 1..=plan.max_trucks {
    expect try_fleet(job, fleet) == found.tallies[min(fleet, found.tallies.size) - 1]
  }
}
