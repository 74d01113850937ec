import ./model { SmallJob }
import ./sample_jobs { Sample }

expect find(Sample { hot_minutes: 9 }.job()) == [:arrives_cold(140)]
expect find(Sample { table_minutes: 9 }.job()) == [:table_ends_on_the_road]
expect find(Sample { table_minutes: 9, hot_minutes: 8 }.job()) == [:arrives_cold(141)]
expect find(Sample { loading: 11 }.job()) == [:slow_plant]
expect find(Sample { max_trucks: 2 }.job()) == [:too_few_trucks(3)]
expect find(Sample { hot_minutes: 10 }.job()) == [:spoils_in_queue(3)]

test "every obstacle is listed, and not just the first" {
  expect find(Sample { hot_minutes: 9, loading: 11, max_trucks: 2 }.job())
    == [:arrives_cold(140), :slow_plant, :too_few_trucks(4)]
}

fn works(sample: Sample, fleet: Int) -> Bool {
  story = model.play(sample, fleet)
  story.laid == sample.total and story.stops == 0
}

// Holds what each obstacle tells the planner against what happens in the model.
fn expect_true_obstacles(sample: Sample) {
  for fleet in 1..=sample.max_trucks {
    if works(sample, fleet) { return }
  }

  never_cools = Sample { ..sample, hot_minutes: 1000, table_minutes: 1000 }
  for obstacle in find(sample.job()) {
    match obstacle {
      :arrives_cold(_) | :table_ends_on_the_road => expect model.play(sample, 1).laid == 0
      :slow_plant => expect not works(never_cools, sample.total)
      :too_few_trucks(fewest) => {
        expect fewest > sample.max_trucks
        expect not works(never_cools, fewest - 1) and not works(sample, fewest - 1)
      }
      :spoils_in_queue(fewest) => {
        expect works(never_cools, fewest) and not works(never_cools, fewest - 1)
        for fleet in fewest..=sample.max_trucks { expect model.play(sample, fleet).rejected > 0 }
      }
    }
  }
}

test "any small job's obstacles are real" (job: SmallJob) { expect_true_obstacles(job.sample()) }

test "busy jobs' obstacles are real" {
  for sample in model.busy_jobs() {
    expect_true_obstacles(sample)
    expect_true_obstacles(Sample { ..sample, max_trucks: 3 })
  }
}
