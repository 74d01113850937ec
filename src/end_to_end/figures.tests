// Holds every figure that's printed against the model, which tries each fleet up to the limit.
import server/scenarios { run_command }
import ../main { with_tool }
import ../model { Story }
import ../model_report { squeezed }
import ../plan { Plan }
import ../printout { Printout }
import ../sample_jobs { SmallFleet, busy_jobs_with_extra_trucks, draw_plans, realistic_jobs }

with scenarios

test "any realistic job's report has the model's figures" (seed: u64, chosen: SmallFleet?) {
  with_tool(() => {
    for plan in draw_plans(seed) { expect_the_models_report(plan, chosen) }
  })
}

test "realistic jobs' reports have the model's figures" {
  with_tool(() => {
    for plan in realistic_jobs() { expect_the_models_report(plan, none) }
  })
}

test "any realistic job's extra trucks have the model's figures" (
  seed: u64,
  extra: SmallFleet,
  chosen: SmallFleet?,
) {
  with_tool(() => {
    for plan in draw_plans(seed) {
      expect_the_models_report(Plan { ..plan, extra_trucks: extra }, chosen)
    }
  })
}

test "busy jobs' extra trucks have the model's figures" {
  with_tool(() => {
    for plan in busy_jobs_with_extra_trucks() { expect_the_models_report(plan, none) }
  })
}

// `chosen` is the fleet for --trucks. Here and below, there's a story for each fleet in the limit.
fn expect_the_models_report(plan: Plan, chosen: Int?) {
  stories = List.filled_by(plan.max_trucks, i => model.play(plan, i + 1))
  best = model_report.best_fleet(stories)
  to_book = if is_booking(plan, stories) { model_report.fleet_to_book(plan, stories) } else { best }
  fleet = chosen else to_book
  shown = model.play(plan, fleet)
  options = chosen.map(trucks => "--trucks {trucks}") else ""
  ran = run_command("- --all --loads {options}", input: plan.text())

  expect ran.exit_code == if stories[best - 1].works { 0 } else { 1 }
  expect_finding(ran.stdout, plan, best, stories[best - 1])
  expect_dropped_hold(ran.stdout, plan, shown)
  expect_second_reason(ran.stdout, plan)
  expect_booking(ran.stdout, plan, stories)
  expect_pacing(ran.stdout, plan, stories[best - 1])
  expect_table_note(ran.stdout, plan, stories + [shown])
  expect_fair_blame(ran.stdout, plan)
  expect_comparison(ran.stdout, plan, stories)
  expect_shown_fleet(ran.stdout, plan, fleet, chosen else best, shown)
}

fn is_booking(plan: Plan, stories: [Story]) -> Bool {
  plan.extra_trucks > 0 and stories.any(story => story.works)
}

fn expect_finding(stdout: Str, plan: Plan, fleet: Int, best: Story) {
  printed = squeezed(stdout)
  expect printed.starts_with(model_report.headline(plan, fleet, best))
  expect printed.contains(" But ") == (best.works and best.rejected > 0)
  expect printed.contains("least time with {fleet.with_noun("truck")}.")
    == (best.laid > 0 and not best.works)
}

fn expect_dropped_hold(stdout: Str, plan: Plan, shown: Story) {
  printed = squeezed(stdout)
  if model_report.dropped_hold(plan, shown) is some(reason) {
    expect printed.find_bytes(reason) == printed.find_bytes("- ") and printed.contains(reason)
  } else {
    expect not printed.contains("can't wait")
  }
}

fn expect_second_reason(stdout: Str, plan: Plan) {
  printed = squeezed(stdout)
  if model_report.advice_that_fails(plan) is some((advised, trial)) {
    expect printed.contains(model_report.second_reason(plan, advised, trial))
  } else {
    expect not printed.contains("Loads also")
  }
}

fn expect_booking(stdout: Str, plan: Plan, stories: [Story]) {
  printed = squeezed(stdout)
  if is_booking(plan, stories) {
    line = model_report.booking_lines(plan, stories)
    expect printed.contains(". {line} {if plan.is_paced { "Loads are paced" } else { "" }}")
    expect printed.count("Your limit") == line.count("Your limit")
    expect printed.count("would stop") == line.count("would stop")
    expect printed.count("in the queue") == line.count("in the queue")
  } else {
    expect not printed.contains("extra")
  }
}

fn expect_pacing(stdout: Str, plan: Plan, best: Story) {
  if plan.is_paced {
    expect stdout.contains("\n{model_report.pacing(plan)}\n\n")
    expect not stdout.contains("queue.")
  } else if not best.works and model_report.pacing_advice(plan) is some(advice) {
    expect stdout.contains("\n{advice}\n\n") and stdout.count("paced") == 1
  } else {
    expect not stdout.contains("paced")
  }
}

fn expect_table_note(stdout: Str, plan: Plan, take quoted: List<Story>) {
  if model_report.advice_that_fails(plan) is some((_, trial)) { quoted.push(trial) }
  expect stdout.count("Note:")
    == if model_report.needs_a_longer_table(plan, quoted) { 1 } else { 0 }
}

// Rejected loads are put down to cooling or to a short table, and never to the wrong one.
fn expect_fair_blame(stdout: Str, plan: Plan) {
  printed = squeezed(stdout)
  if plan.cooling.all(row => row.degrees >= plan.laying_temperature) {
    for blame in ["cool too much", "spoil", "below"] { expect not printed.contains(blame) }
  } else {
    expect not printed.contains("outlast")
  }
}

fn expect_comparison(stdout: Str, plan: Plan, stories: [Story]) {
  lines = Printout(stdout).comparison()
  rows = lines.filter(line => not line.starts_with("Any"))
  for i, expected in stories {
    at = min(i, rows.size - 1)
    expect rows[at] == "{at + 1} {model_report.row(plan, expected)}"
  }

  expect rows.size <= plan.max_trucks
  expect lines.has("Any larger fleet does just the same as {rows.size.with_noun("truck")}.")
    == (rows.size < plan.max_trucks)
}

// Its tons, its call-out sheet and its list of loads.
fn expect_shown_fleet(stdout: Str, plan: Plan, fleet: Int, regulars: Int, shown: Story) {
  printed = squeezed(stdout)
  sheet = model_report.call_out_sheet(plan, fleet, regulars, shown)
  expect printed.contains(squeezed("{model_report.account(fleet, shown)} {sheet} Timeline"))
  expect printed.ends_with(model_report.load_list(plan, shown))
}
