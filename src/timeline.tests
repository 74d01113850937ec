import ./model { SmallFleet, SmallJob }
import ./sample_jobs { Sample }
import ./simulation { simulate }

fn drawing(job: Job, fleet: Int) -> Text { draw(job, simulate(job, fleet)) }

fn marks_in(picture: Str, label: Str) -> Text {
  picture.lines().filter(line => line.starts_with(label)).join("")
}

test "a spoiled load, the stop that it causes and its replacement" {
  expect drawing(Sample { total: 40, hot_minutes: 17 }.job(), 9) == """
    Timeline, at 1 minute to a column
    {legend}

    Minute   |0        |10       |20       |30       |40       |50
    Paver                ##########!!!!!!!!!!!!##########
    Truck 1  LL>>>>>>>>>>UUUUUUUUUU<<<<<<<<
    Truck 2    LL>>>>>>>>>>........X<<<<<<<
    Truck 3                        LL>>>>>>>>>>UUUUUUUUUU<<<<<<<<

    """
}

test "a long job is scaled to three bands, and its brief stops still show" {
  picture = drawing(Sample { total: 60_000, back: 9 }.job(), 3)
  expect picture.starts_with("Timeline, at 200 minutes to a column\n")
  expect picture.count("Minute ") == 3
  expect marks_in(picture, "Paver ").has('!')
}

test "a timeline fits the page, and shows a stop or a rejection just if there's one" (
  job: SmallJob,
  fleet: SmallFleet,
) {
  picture = drawing(job.plan().job(), fleet)
  story = model.play(job.plan(), fleet)
  expect picture.lines().all(line => line.size <= 80)
  expect marks_in(picture, "Paver ").has('!') == (story.stops > 0)
  expect marks_in(picture, "Truck ").has('X') == (story.rejected > 0)
}
