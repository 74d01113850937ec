// Does what a report tells the planner to, and checks that it turns out as promised.
import server/scenarios { CommandResult, run_command }
import ../fraction { Fraction, exact }
import ../main { with_tool }
import ../model
import ../model_report { squeezed }
import ../plan { Plan, Row }
import ../printout { Printout }
import ../sample_jobs { SmallFleet, busy_jobs_with_extra_trucks, draw_plans, realistic_jobs }
import ../units { Minutes }

with scenarios

// Whatever the planner is told to book, its waste is in the opening paragraph, and a table that may
// be to blame is noted. One truck is shown, since it never queues, and so gives nothing away.
fn expect_no_hidden_waste(plan: Plan) {
  stdout = run_command("- --trucks 1", input: plan.text()).stdout
  booked = Printout(stdout).booked() else return
  story = model.play(plan, booked.fleet)
  expect booked.rejected == story.rejected
  if model_report.needs_a_longer_table(plan, [story]) { expect stdout.contains("\nNote:") }
}

test "any realistic job's booking hides no wasted mix" (seed: u64, extra: SmallFleet) {
  with_tool(() => {
    for plan in draw_plans(seed) {
      expect_no_hidden_waste(Plan { ..plan, extra_trucks: extra, max_trucks: 24 })
    }
  })
}

test "busy jobs' bookings hide no wasted mix, whether it cools or outlasts the table" {
  with_tool(() => {
    for plan in busy_jobs_with_extra_trucks().filter(plan => not plan.is_paced) {
      last_hot = Row {
        minutes: Minutes.units(plan.cooling[0].degrees.units - plan.laying_temperature.units),
        degrees: plan.laying_temperature,
      }

      expect_no_hidden_waste(plan)
      expect_no_hidden_waste(Plan { ..plan, cooling: [plan.cooling[0], last_hot] })
    }
  })
}

// The trucks that do come have to be in time for the run of a fleet of their own size. At worst,
// those that are missing are the ones that were called first.
fn expect_cover_for_missing_trucks(plan: Plan) {
  noon = 12 * 60
  stdout = run_command("-", input: Plan { ..plan, paving_starts: noon }.text()).stdout
  printout = Printout(stdout)
  booked = printout.booked() else return
  called = printout.arrivals()
  expect called.size == booked.fleet

  for missing in 0..=booked.extra {
    story = model.play(plan, booked.fleet - missing)
    start = story.start else panic("a fleet that works starts the paver")
    expect story.works
    for i, arrival in called[missing..] {
      load = story.deliveries.first_where(load => load.truck == i + 1) else continue
      needed = Fraction(noon).minus(start).plus(load.loaded_at).minus(exact(plan.loading))
      expect not needed.is_below(Fraction(arrival))
    }
  }
}

test "any realistic job's sheet covers for as many missing trucks as there are extras" (
  seed: u64,
  extra: SmallFleet,
) {
  with_tool(() => {
    for plan in draw_plans(seed) {
      expect_cover_for_missing_trucks(Plan { ..plan, extra_trucks: extra, max_trucks: 24 })
    }
  })
}

test "busy jobs' sheets cover for as many missing trucks as there are extras" {
  with_tool(() => {
    for plan in busy_jobs_with_extra_trucks() { expect_cover_for_missing_trucks(plan) }
  })
}

test "apart from what it says to book, a booking's report is the one that --trucks gives" {
  var printed = ""
  with_tool(() => {
    for plan in busy_jobs_with_extra_trucks() {
      ran = run_command("-", input: plan.text())
      printout = Printout(ran.stdout)
      stdout = Printout { ..printout, booking: "" }.text()
      options = printout.booked().map(booked => "--trucks {booked.fleet}") else ""
      expect run_command("- {options}", input: Plan { ..plan, extra_trucks: 0 }.text())
        == CommandResult { ..ran, stdout }
      printed += squeezed(ran.stdout)
    }
  })

  for kind in ["also keeps", "would stop", "Book no", "moving. Your limit", "No fleet"] {
    expect printed.count(kind) >= 3
  }
}

fn expect_the_advice_to_work(plan: Plan) {
  stdout = run_command("-", input: Plan { ..plan, max_trucks: 1 }.text()).stdout
  fleet = Printout(stdout).advised_fleet() else return
  ran = run_command("-", input: Plan { ..plan, max_trucks: fleet }.text())
  expect ran.exit_code == 0
  expect squeezed(ran.stdout).contains("{model_report.goal(plan)} is {fleet} trucks.")
}

test "any realistic job that's only short of trucks works with those asked for" (seed: u64) {
  with_tool(() => {
    for plan in draw_plans(seed) { expect_the_advice_to_work(plan) }
  })
}

test "realistic jobs that are only short of trucks work with those asked for" {
  with_tool(() => {
    for plan in realistic_jobs() { expect_the_advice_to_work(plan) }
  })
}

// Pacing is suggested just when it's needed and would help. Returns whether it was.
fn expect_true_advice_on_pacing(plan: Plan) -> Bool {
  prompt = run_command("-", input: Plan { ..plan, is_paced: false, cushion: 0 }.text())
  when_paced = run_command("-", input: Plan { ..plan, is_paced: true, cushion: 0 }.text())
  promised = Printout(prompt.stdout).promised_fleet()
  expect (promised is not none) == (prompt.exit_code == 1 and when_paced.exit_code == 0)
  fleet = promised else return false
  expect when_paced.stdout.starts_with(
    "The smallest fleet that keeps the paver moving is {fleet} trucks.\n"
  )
  true
}

test "any realistic job is told of just the fleet that pacing would give it" (seed: u64) {
  with_tool(() => {
    for plan in draw_plans(seed) { _ = expect_true_advice_on_pacing(plan) }
  })
}

test "realistic jobs are told of just the fleet that pacing would give them" {
  var told = 0
  with_tool(() => {
    for plan in realistic_jobs() {
      if expect_true_advice_on_pacing(plan) { told += 1 }
    }
  })

  expect told >= 10
}
