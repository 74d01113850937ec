import ./model
import ./plan { Plan }
import ./sample_jobs { Sample, SmallFleet, SmallJob, realistic_jobs }
import ./simulation { simulate }

fn drawing(job: Job, fleet: Int) -> Text { draw(job, simulate(job, fleet)) }

fn marks_in(picture: Str, label: Str) -> Text {
  picture.lines().filter(line => line.starts_with(label)).join("")
}

test "a spoiled load, the stop that it causes and its replacement" {
  expect drawing(Sample { total: 40, hot_minutes: 17 }.job(), 9) == """
    Timeline, at 1 minute to a column
    {legend}

    Minute   |0        |10       |20       |30       |40       |50
    Paver                ##########!!!!!!!!!!!!##########
    Truck 1  LL>>>>>>>>>>UUUUUUUUUU<<<<<<<<
    Truck 2    LL>>>>>>>>>>........X<<<<<<<
    Truck 3                        LL>>>>>>>>>>UUUUUUUUUU<<<<<<<<

    """
}

test "a long job is scaled to three bands, and its brief stops still show" {
  picture = drawing(Sample { total: 60_000, back: 9 }.job(), 3)
  expect picture.starts_with("Timeline, at 200 minutes to a column\n")
  expect picture.count("Minute ") == 3
  expect marks_in(picture, "Paver ").has('!')
}

test "a stop shows even if it's the only mark in the last band" {
  // The stop, the last load and the drive back all fall nearest to minute 60.
  plan = Plan {
    ..Sample { tons_per_hour: 60, loading: 0 }.plan(),
    total: 59.6,
    capacity: 59.5,
    haul: 0.1,
    back: 0.1,
  }

  expect drawing(plan.job(), 1).ends_with("\nMinute   |60\nPaver    !\nTruck 1\n")
}

fn expect_a_true_timeline(plan: Plan, fleet: Int) {
  picture = drawing(plan.job(), fleet)
  story = model.play(plan, fleet)
  expect picture.lines().all(line => line.size <= 80)
  expect picture.count("Minute ") <= 3
  expect marks_in(picture, "Paver ").has('!') == (story.stops > 0)
  expect marks_in(picture, "Truck ").has('X') == (story.rejected > 0)
}

test "a timeline fits the page, and shows a stop or a rejection just if there's one" (
  job: SmallJob,
  fleet: SmallFleet,
) {
  expect_a_true_timeline(job.plan(), fleet)
}

test "realistic jobs' timelines fit the page, and show their stops and rejections" {
  for plan in realistic_jobs() {
    for fleet in 1..=plan.max_trucks { expect_a_true_timeline(plan, fleet) }
  }
}
