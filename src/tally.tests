import ./job { laying_time }
import ./model { in_minutes }
import ./plan { Plan }
import ./sample_jobs { Sample }
import ./simulation { simulate }

fn tally_of(sample: Sample, fleet: Int) -> Tally {
  job = sample.job()
  Tally.of(job, simulate(job, fleet).loads)
}

test "a run with a rejected load, a stop and some mix left over" {
  minute = 1_200_000
  expect tally_of(Sample { total: 25, table_minutes: 17 }, 3) == Tally {
    load_count: 3,
    loaded: 60,
    laid: 25,
    rejected: 20,
    left_over: 15,
    stops: 1,
    stopped_time: 12 * minute,
    start: 12 * minute,
    finish: 36 * minute + minute / 2,
    shortest_wait: 0,
    longest_wait: 8 * minute,
    loads_past_table: 1,
    works: false,
  }
}

test "a paver that never starts has no stops, but doesn't work" {
  tally = tally_of(Sample { hot_minutes: 9 }, 3)
  expect tally.stops == 0 and tally.start is none and tally.rejected == 100
  expect not tally.works
}

test "exactly the cushion will do" {
  // Four trucks last the paver 40 minutes, and a round trip takes 30.
  expect tally_of(Sample { is_paced: true, cushion: 10 }, 4).works
  short = tally_of(Sample { is_paced: true, cushion: 11 }, 4)
  expect short.stops == 0 and not short.works
}

test "even a job of one load has to wait out its cushion" {
  one_load = Sample { total: 5, is_paced: true, cushion: 5 }
  expect tally_of(Sample { ..one_load, hot_minutes: 15 }, 1).works
  expect not tally_of(Sample { ..one_load, hot_minutes: 14 }, 1).works
}

pub fn expect_same_as_model(plan: Plan, fleet: Int) {
  job = plan.job()
  tally = Tally.of(job, simulate(job, fleet).loads)
  story = model.play(plan, fleet)
  expect [tally.loaded, tally.laid, tally.rejected, tally.left_over]
    == [story.loaded, story.laid, story.rejected, story.left_over]
  expect tally.stops == story.stops and tally.works == story.works
  expect in_minutes(plan, tally.stopped_time) == story.stopped_minutes
  expect in_minutes(plan, tally.shortest_wait) == story.shortest_wait
  expect in_minutes(plan, tally.longest_wait) == story.longest_wait
  expect tally.start.map(start => in_minutes(plan, start)) == story.start
  expect tally.finish.map(finish => in_minutes(plan, finish)) == story.finish
  expect tally.loads_past_table == story.deliveries.count(delivery => delivery.degrees is none)

  // From its start to its finish, the paver is either laying or counted as stopped.
  if tally.start is some(start) and tally.finish is some(finish) {
    expect finish - start == laying_time(story.laid) + tally.stopped_time
  }
}
