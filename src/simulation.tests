import ./model { Delivery, in_minutes }
import ./plan { Plan }
import ./sample_jobs { Sample }

// Each load as (truck, starts loading, turn, tons laid), with the times in minutes.
fn outline(sample: Sample, fleet: Fleet) -> List<(Int, Int, Int, Int)> {
  job = sample.job()
  minute = 100 * job.paver_rate.units
  run = simulate(job, fleet)
  List.filled_by(run.loads.size, i => {
    load = run.loads[i]
    (run.truck(i), load.starts_loading / minute, load.turn / minute, load.laid.to_int(:down))
  })
}

test "trucks queue at the plant and at the paver, and come back for more" {
  expect outline(Sample {}, 3)
    == [(1, 0, 12, 20), (2, 2, 22, 20), (3, 4, 32, 20), (1, 30, 42, 20), (2, 40, 52, 20)]
}

test "the last load is only laid as far as the job needs" {
  expect outline(Sample { total: 25 }, 1) == [(1, 0, 12, 20), (1, 30, 42, 5)]
}

test "a load at exactly the laying temperature is laid" {
  expect outline(Sample { total: 40, hot_minutes: 18 }, 2) == [(1, 0, 12, 20), (2, 2, 22, 20)]
}

test "a load that spoils in the queue is rejected, and ordered again" {
  sample = each(Sample { total: 40, hot_minutes: 17 }, Sample { total: 40, table_minutes: 17 })
  expect outline(sample, 3) == [(1, 0, 12, 20), (2, 2, 22, 0), (3, 22, 34, 20)]
}

test "mix that's too cold on arrival is never laid or ordered again" {
  expect outline(Sample { total: 40, hot_minutes: 9 }, 2) == [(1, 0, 12, 0), (2, 2, 14, 0)]
}

test "a truck that's just in time isn't late by rounding" {
  // A load takes 6 2/3 minutes to lay, so three take just the 20 that a truck is away.
  loads = simulate(Sample { total: 2000, tons_per_hour: 180 }.job(), 4).loads
  expect loads.size == 100
  for i in 4..loads.size { expect loads[i].arrives == loads[i - 1].leaves_paver }
}

test "a run ends even if every load that waits is spoiled" {
  // All that's still needed arrives at once, and only the first load is laid.
  run = simulate(Sample { total: 600, loading: 0, hot_minutes: 10 }.job(), 1000)
  expect run.loads.size == 30 * 31 / 2 and run.loads.sum(load => load.laid) == 600
}

test "a paced plant starts a load only as often as the paver lays one" {
  expect outline(Sample { is_paced: true }, each(3, 4, 5)).map(load => (load.1, load.2))
    == [(0, 12), (10, 22), (20, 32), (30, 42), (40, 52)]
}

test "the pace counts from the loading before, so a late truck isn't made up for" {
  expect outline(Sample { is_paced: true }, 2).map(load => load.1) == [0, 10, 30, 40, 60]
}

test "loads that are rejected are paced too" {
  expect outline(Sample { total: 40, hot_minutes: 9, is_paced: true }, 2)
    == [(1, 0, 12, 0), (2, 10, 22, 0)]
}

test "the first load is held until a slow plant's last load will be just in time" {
  slow = Sample { total: 50, loading: 13, is_paced: true }
  expect outline(Sample { ..slow, hot_minutes: 16 }, 3)
    == [(1, 0, 29, 20), (2, 13, 39, 20), (3, 26, 49, 10)]

  // A hold that the load can't stand is dropped, and not just cut short.
  expect outline(Sample { ..slow, hot_minutes: 15 }, 3)
    == [(1, 0, 23, 20), (2, 13, 36, 20), (3, 26, 49, 10)]
}

pub fn expect_same_as_model(plan: Plan, fleet: Fleet) {
  run = simulate(plan.job(), fleet)
  deliveries = model.play(plan, fleet).deliveries
  expect run.loads.size == deliveries.size
  for i, load in run.loads {
    expected = deliveries[i]
    expect load.temperature?.units == expected.degrees.map(degrees => degrees.hundredths_below())
    expect expected == Delivery {
      truck: run.truck(i),
      loaded_at: in_minutes(plan, load.leaves_plant),
      arrives: in_minutes(plan, load.arrives),
      turn: in_minutes(plan, load.turn),
      leaves: in_minutes(plan, load.leaves_paver),
      degrees: expected.degrees,
      is_rejected: load.is_rejected,
      laid: load.laid,
    }
  }
}
