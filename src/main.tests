// These tests run the real main on a simulated machine.
import server/scenarios { CommandResult, run_command, start_command }
import ./drawn_jobs { draw_plans, realistic_jobs }
import ./fraction { Fraction, exact }
import ./model { SmallFleet, busy_jobs_with_extra_trucks }
import ./model_report { squeezed }
import ./printout { Printout }
import ./sample_jobs { Plan, Row, Sample }
import ./units { Minutes }

pub fn with_tool(scene: fn()) {
  scenarios.run(main, autostart: false, files: [("job", Sample { total: 90 }.text())], scene)
}

pub fn run_sample(sample: Sample, options: Str = "") -> CommandResult {
  run_command("- {options}", input: sample.text())
}

test "--all goes on to larger fleets, which may be worse" with scenarios {
  with_tool(() => {
    stdout = run_sample(Sample { hot_minutes: 40, max_trucks: 99 }, "--all").stdout
    expect stdout.starts_with("The smallest fleet that keeps the paver moving is 3 trucks.\n")
    expect stdout.contains("\n     5  stops once       12.00     20.00         32.00   74.00\n")
    expect stdout.contains("\nAny larger fleet does just the same as 5 trucks.\n")
  })
}

test "--trucks shows another fleet, even one over the limit, but the answer stays" with scenarios {
  with_tool(() => {
    ran = run_sample(Sample { hot_minutes: 40, max_trucks: 4 }, "--trucks 5")
    expect ran.exit_code == 0 and ran.stdout.contains("keeps the paver moving is 3 trucks.\n")
    expect ran.stdout.contains("With 5 trucks, the paver stops once, for 12 minutes in all.")
    expect run_command("job --trucks 9223372036854775807").exit_code == 0
    expect run_command("job --trucks 0").exit_code == 2
  })
}

test "--loads lists every load" with scenarios {
  expected = """
    Load  Truck  Loaded  Arrives   Turn  Leaves   Back  Degrees  Tons laid
       1      1    2.00    12.00  12.00   22.00  30.00   140.00      20.00
       2      2    4.00    14.00  22.00   22.00  30.00  unknown   rejected
       3      1   32.00    42.00  42.00   44.50  52.50   140.00       5.00

    """
  with_tool(() => {
    ran = run_sample(Sample { total: 25, table_minutes: 17 }, "--trucks 2 --loads")
    expect ran.stdout.ends_with(expected)
  })
}

test "a comment needn't be UTF-8" with scenarios {
  with_tool(() => {
    expect run_command("-", input: concat(["# ", [0xb0], "C\n", Sample {}.text()])).exit_code == 0
  })
}

test "a reader that goes away ends the tool with 141" with scenarios {
  with_tool(() => {
    process = start_command("job")
    process.close_output()
    expect process.wait_for_exit(1m) == 141
  })
}

test "numbers near the edge of an Int are either refused or reported, with no overflow" {
  times = ["0", "0.01", "1e9", "3e16", "9.2e16"]
  (total, capacity) = each(("0.03", "0.01"), ("1", "1.5e13"), ("1.5e13", "5e12"), ("9e16", "9e16"))
  rate = each("0.01", "150", "9.2e16")
  pacing = each("", "dispatch: paced", "dispatch: paced\ncushion minutes: 3e16")
  for loading in times {
    for haul in times {
      for back in times {
        text = """
          total tons: {total}
          truck tons: {capacity}
          paver tons per hour: {rate}
          loading minutes: {loading}
          haul minutes: {haul}
          return minutes: {back}
          max trucks: 9e16
          laying temperature: 0
          after 0 minutes: 9e16
          after {if haul == "0" { "0.01" } else { haul }} minutes: 0
          {pacing}
          """
        job = job_file.parse(text) catch mistake {
          expect mistake.message.contains("too large")
          continue
        }

        found = search.search(job, :every_fleet)
        expect report.load_list(job, simulate(job, 1)).size > 0
        booked = booking.book(Job { ..job, extra_trucks: Int.max_value() }, found)
        expect report.verdict(job, found, obstacles.find(job), booked).size > 0
        expect report.comparison(job, found).size > 0
        for fleet in 1..=found.tallies.size {
          expect report.account(job, fleet, found.tallies[fleet - 1]).contains("Loaded")
          run = simulate(job, fleet)
          expect timeline.draw(job, run).starts_with("Timeline")
          expect call_out.sheet(job, run, 1, run.loads[0].turn, 1439).starts_with("Call-out")
        }
      }
    }
  }
}

// Whatever the planner is told to book, its waste is in the opening paragraph, and a table that may
// be to blame is noted. One truck is shown, since it never queues, and so gives nothing away.
fn expect_no_hidden_waste(plan: Plan) {
  stdout = run_command("- --trucks 1", input: plan.text()).stdout
  booked = Printout(stdout).booked() else return
  story = model.play(plan, booked.fleet)
  expect booked.rejected == story.rejected
  if model_report.needs_a_longer_table(plan, [story]) { expect stdout.contains("\nNote:") }
}

test "any realistic job's booking hides no wasted mix" (seed: u64, extra: SmallFleet)
    with scenarios {
  with_tool(() => {
    for plan in draw_plans(seed) {
      expect_no_hidden_waste(Plan { ..plan, extra_trucks: extra, max_trucks: 24 })
    }
  })
}

test "busy jobs' bookings hide no wasted mix, whether it cools or outlasts the table"
    with scenarios {
  with_tool(() => {
    for plan in busy_jobs_with_extra_trucks().filter(plan => not plan.is_paced) {
      last_hot = Row {
        minutes: Minutes.units(plan.cooling[0].degrees.units - plan.laying_temperature.units),
        degrees: plan.laying_temperature,
      }

      expect_no_hidden_waste(plan)
      expect_no_hidden_waste(Plan { ..plan, cooling: [plan.cooling[0], last_hot] })
    }
  })
}

// The trucks that do come have to be in time for the run of a fleet of their own size. At worst,
// those that are missing are the ones that were called first.
fn expect_cover_for_missing_trucks(plan: Plan) {
  noon = 12 * 60
  stdout = run_command("-", input: Plan { ..plan, paving_starts: noon }.text()).stdout
  printout = Printout(stdout)
  booked = printout.booked() else return
  called = printout.arrivals()
  expect called.size == booked.fleet

  for missing in 0..=booked.extra {
    story = model.play(plan, booked.fleet - missing)
    start = story.start else panic("a fleet that works starts the paver")
    expect story.works
    for i, arrival in called[missing..] {
      load = story.deliveries.first_where(load => load.truck == i + 1) else continue
      needed = Fraction(noon).minus(start).plus(load.loaded_at).minus(exact(plan.loading))
      expect not needed.is_below(Fraction(arrival))
    }
  }
}

test "any realistic job's sheet covers for as many missing trucks as there are extras" (
  seed: u64,
  extra: SmallFleet,
) with scenarios {
  with_tool(() => {
    for plan in draw_plans(seed) {
      expect_cover_for_missing_trucks(Plan { ..plan, extra_trucks: extra, max_trucks: 24 })
    }
  })
}

test "busy jobs' sheets cover for as many missing trucks as there are extras" with scenarios {
  with_tool(() => {
    for plan in busy_jobs_with_extra_trucks() { expect_cover_for_missing_trucks(plan) }
  })
}

test "but for its new line, the report is the one that --trucks gives" with scenarios {
  var printed = ""
  with_tool(() => {
    for plan in busy_jobs_with_extra_trucks() {
      ran = run_command("-", input: plan.text())
      printout = Printout(ran.stdout)
      stdout = Printout { ..printout, booking: "" }.text()
      options = printout.booked().map(booked => "--trucks {booked.fleet}") else ""
      expect run_command("- {options}", input: Plan { ..plan, extra_trucks: 0 }.text())
        == CommandResult { ..ran, stdout }
      printed += squeezed(ran.stdout)
    }
  })

  for kind in ["also keeps", "would stop", "Book no", "moving. Your limit", "No fleet"] {
    expect printed.count(kind) >= 3
  }
}

fn expect_the_advice_to_work(plan: Plan) {
  stdout = run_command("-", input: Plan { ..plan, max_trucks: 1 }.text()).stdout
  fleet = Printout(stdout).advised_fleet() else return
  ran = run_command("-", input: Plan { ..plan, max_trucks: fleet }.text())
  expect ran.exit_code == 0
  expect squeezed(ran.stdout).contains("{model_report.goal(plan)} is {fleet} trucks.")
}

test "any realistic job that's only short of trucks works with those asked for" (seed: u64)
    with scenarios {
  with_tool(() => {
    for plan in draw_plans(seed) { expect_the_advice_to_work(plan) }
  })
}

test "realistic jobs that are only short of trucks work with those asked for" with scenarios {
  with_tool(() => {
    for plan in realistic_jobs() { expect_the_advice_to_work(plan) }
  })
}

// Pacing is suggested just when it's needed and would help. Returns whether it was.
fn expect_true_advice_on_pacing(plan: Plan) -> Bool {
  prompt = run_command("-", input: Plan { ..plan, is_paced: false, cushion: 0 }.text())
  when_paced = run_command("-", input: Plan { ..plan, is_paced: true, cushion: 0 }.text())
  promised = Printout(prompt.stdout).promised_fleet()
  expect (promised is not none) == (prompt.exit_code == 1 and when_paced.exit_code == 0)
  fleet = promised else return false
  expect when_paced.stdout.starts_with(
    "The smallest fleet that keeps the paver moving is {fleet} trucks.\n"
  )
  true
}

test "any realistic job is told of just the fleet that pacing would give it" (seed: u64)
    with scenarios {
  with_tool(() => {
    for plan in draw_plans(seed) { _ = expect_true_advice_on_pacing(plan) }
  })
}

test "realistic jobs are told of just the fleet that pacing would give them" with scenarios {
  var told = 0
  with_tool(() => {
    for plan in realistic_jobs() {
      if expect_true_advice_on_pacing(plan) { told += 1 }
    }
  })

  expect told >= 10
}
