// These tests run the real main on a simulated machine.
import server/scenarios { CommandResult, run_command, start_command }
import ./drawn_jobs { draw_plans, realistic_jobs }
import ./fraction { Fraction, exact }
import ./model { SmallFleet, busy_jobs_with_extra_trucks }
import ./model_report { squeezed }
import ./printout { Printout }
import ./sample_jobs { Plan, Row, Sample, overlay, paced_overlay }
import ./units { Minutes }

pub fn with_tool(scene: fn()) {
  scenarios.run(main, autostart: false, files: [("job", Sample { total: 90 }.text())], scene)
}

fn run_sample(sample: Sample, options: Str = "") -> CommandResult {
  run_command("- {options}", input: sample.text())
}

// The report's first paragraph, on one line.
fn verdict_of(sample: Sample) -> Text { squeezed(Printout(run_sample(sample).stdout).verdict()) }

test "--all goes on to larger fleets, which may be worse" with scenarios {
  with_tool(() => {
    stdout = run_sample(Sample { hot_minutes: 40, max_trucks: 99 }, "--all").stdout
    expect stdout.starts_with("The smallest fleet that keeps the paver moving is 3 trucks.\n")
    expect stdout.contains("\n     5  stops once       12.00     20.00         32.00   74.00\n")
    expect stdout.contains("\nAny larger fleet does just the same as 5 trucks.\n")
  })
}

test "--trucks shows another fleet, even one over the limit, but the answer stays" with scenarios {
  with_tool(() => {
    ran = run_sample(Sample { hot_minutes: 40, max_trucks: 4 }, "--trucks 5")
    expect ran.exit_code == 0 and ran.stdout.contains("keeps the paver moving is 3 trucks.\n")
    expect ran.stdout.contains("With 5 trucks, the paver stops once, for 12 minutes in all.")
    expect run_command("job --trucks 9223372036854775807").exit_code == 0
    expect run_command("job --trucks 0").exit_code == 2
  })
}

test "--loads lists every load" with scenarios {
  expected = """
    Load  Truck  Loaded  Arrives   Turn  Leaves   Back  Degrees  Tons laid
       1      1    2.00    12.00  12.00   22.00  30.00   140.00      20.00
       2      2    4.00    14.00  22.00   22.00  30.00  unknown   rejected
       3      1   32.00    42.00  42.00   44.50  52.50   140.00       5.00

    """
  with_tool(() => {
    ran = run_sample(Sample { total: 25, table_minutes: 17 }, "--trucks 2 --loads")
    expect ran.stdout.ends_with(expected)
  })
}

test "a fleet that works by wasting mix says so at once" with scenarios {
  with_tool(() => {
    expect verdict_of(Sample { total: 200, loading: 3, haul: 15, hot_minutes: 35 })
      == "The smallest fleet that keeps the paver moving is 5 trucks. "
        + "But 20 tons cool too much in its queue, and are rejected."
  })
}

test "if no fleet works, the report says why" with scenarios {
  none_of_six = "No fleet within the limit of 6 trucks keeps the paver moving. - "
  with_tool(() => {
    expect run_sample(Sample { max_trucks: 2 }).exit_code == 1
    expect verdict_of(Sample { max_trucks: 2 })
      == "No fleet within the limit of 2 trucks keeps the paver moving. - There are too few "
        + "trucks. A round trip takes 30 minutes, and a load lasts the paver 10 minutes, so this "
        + "job needs at least 3 trucks. The paver is stopped for the least time with 2 trucks."
    expect verdict_of(Sample { hot_minutes: 9 })
      == none_of_six
        + "The mix is down to 140 degrees by the time that it arrives, which is below "
        + "the laying temperature of 141. Every load is rejected."
    expect verdict_of(Sample { table_minutes: 9 })
      == none_of_six
        + "The haul takes 10 minutes, but the cooling table ends at 9 minutes. Every "
        + "load is rejected."
    expect verdict_of(Sample { loading: 11 })
      == none_of_six
        + "The plant is too slow. It takes 11 minutes to fill a truck, and the paver "
        + "lays that load in 10 minutes. More trucks can't help. The paver is stopped for the "
        + "least time with 4 trucks. With \"dispatch: paced\", 4 trucks would keep the paver "
        + "moving."
    expect verdict_of(Sample { hot_minutes: 10 })
      .starts_with(none_of_six + "Loads spoil in the queue. It takes 3 trucks to supply the paver")
  })
}

test "a slow plant isn't taken for a shortage of trucks" with scenarios {
  with_tool(() => {
    // Two trucks keep this plant busy, and four are enough once it's as fast as the paver.
    expect verdict_of(Sample { loading: 10, max_trucks: 4 }).ends_with("moving is 4 trucks.")
    expect verdict_of(Sample { loading: 30, max_trucks: 4 })
      == "No fleet within the limit of 4 trucks keeps the paver moving. - The plant is too slow. "
        + "It takes 30 minutes to fill a truck, and the paver lays that load in 10 minutes. More "
        + "trucks can't help. The paver is stopped for the least time with 2 trucks."
    expect verdict_of(Sample { loading: 30, max_trucks: 1 }).contains(
      "There are too few trucks. A round trip takes 58 minutes, and the plant fills a truck every "
        + "30 minutes, so this job needs at least 2 trucks."
    )
  })
}

test "a table that's just long enough for the fleet that's asked for isn't noted" with scenarios {
  with_tool(() => {
    // The third truck's load is 26 minutes old at its turn.
    stdout = run_sample(Sample { table_minutes: 26, max_trucks: 1 }).stdout
    expect stdout.contains("needs at least 3 trucks.\nThe paver") and not stdout.contains("Note")
    expect run_sample(Sample { table_minutes: 25, max_trucks: 1 }).stdout.contains("Note")
  })
}

test "every reason is printed, with its decimals" with scenarios {
  plan = Plan {
    ..Sample { tons_per_hour: 180, max_trucks: 2 }.plan(),
    loading: 6.67,
    haul: 12.25,
    laying_temperature: 141.5,
    cooling: [
      Row { minutes: 0, degrees: 150 },
      Row { minutes: 7.5, degrees: 143.25 },
      Row { minutes: 30, degrees: 130 },
    ],
  }

  with_tool(() => {
    // A load takes 6 2/3 minutes to lay, which mustn't look the same as the plant's 6.67.
    expect squeezed(run_command("-", input: plan.text()).stdout).starts_with(squeezed("""
      No fleet within the limit of 2 trucks keeps the paver moving.
      - The mix is down to 140.45 degrees by the time that it arrives, which is below the laying
        temperature of 141.5. Every load is rejected.
      - The plant is too slow. It takes 6.67 minutes to fill a truck, and the paver lays that load
        in 6.66 minutes. More trucks can't help.
      - There are too few trucks. A round trip takes 33.59 minutes, and the plant fills a truck
        every 6.67 minutes, so this job needs at least 5 trucks.
      Trucks Paver
      """))
  })
}

test "a short cooling table is noted only if a longer one could matter" with scenarios {
  with_tool(() => {
    note = "older than the cooling\ntable, which ends at 20 minutes"
    expect run_sample(Sample { table_minutes: 20 }).stdout.contains(note)
    expect not run_sample(Sample { table_minutes: 20, hot_minutes: 19 }).stdout.contains("Note")
  })
}

test "loads that only outlast the cooling table aren't said to have cooled" with scenarios {
  with_tool(() => {
    // The table ends at 115 degrees, and the mix can be laid down to 90.
    expect verdict_of(Sample { total: 200, loading: 3, haul: 15, table_minutes: 35 })
      == "The smallest fleet that keeps the paver moving is 5 trucks. "
        + "But 20 tons outlast the cooling table in its queue, and are rejected."
    expect verdict_of(Sample { table_minutes: 10 })
      .contains("- Loads outlast the cooling table in the queue. It takes 3 trucks")
  })
}

test "a table that ends on the road is named, even if its last row is too cold" with scenarios {
  with_tool(() => {
    verdict = verdict_of(Sample { haul: 30, table_minutes: 9, hot_minutes: 8 })
    expect verdict.contains("- The mix is down to 141 degrees or less by the time that it arrives")
    expect verdict.contains("- The haul takes 30 minutes, but the cooling table ends at 9 minutes.")
  })
}

test "a paver that never starts has no call-out sheet" with scenarios {
  cold = "laying temperature: 150"
  with_tool(() => {
    expect run_command("-", input: overlay([cold, "paving starts: 7:00"]))
      == run_command("-", input: overlay([cold]))
  })
}

test "pacing isn't suggested if the paced job would be too large to accept" with scenarios {
  // Two trucks would do, but the head start doesn't fit beside two round trips.
  plan = Plan {
    ..Sample { total: 40, loading: 3_000_000_000_000 }.plan(),
    cooling: [Row { minutes: 0, degrees: 150 }, Row { minutes: 4_000_000_000_000, degrees: 150 }],
  }

  with_tool(() => {
    expect run_command("-", input: Plan { ..plan, is_paced: true }.text()).stderr
      .contains("too large")
    ran = run_command("-", input: plan.text())
    expect ran.exit_code == 1 and not ran.stdout.contains("paced")
    expect run_command("-", input: Plan { ..plan, loading: 2_000_000_000_000 }.text()).stdout
      .contains("With \"dispatch: paced\", 2 trucks would")
  })
}

test "a slow plant is only blamed if there's no hold, and the round trip counts one"
    with scenarios {
  slow = Sample { loading: 12, max_trucks: 3, is_paced: true }
  none_of_three = "No fleet within the limit of 3 trucks keeps the paver moving. - "
  with_tool(() => {
    expect verdict_of(Sample { ..slow, hot_minutes: 18 })
      == none_of_three
        + "There are too few trucks. A round trip takes 48 minutes, and the plant fills a truck "
        + "every 12 minutes, so this job needs at least 4 trucks. The paver is stopped for the "
        + "least time with 3 trucks. Loads are paced 12 minutes apart. The first is held for 8 "
        + "minutes."
    expect verdict_of(Sample { ..slow, hot_minutes: 17 }).starts_with(
      none_of_three
        + "The mix can't wait. The first load would be held for 8 minutes, and would spoil. So it "
        + "isn't held. - The plant is too slow. It takes 12 minutes to fill a truck, and the paver "
        + "lays that load in 10 minutes. More trucks can't help. - There are too few trucks. A "
        + "round trip takes 40 minutes"
    )
  })
}

test "a hold that would only outlast the table says so, with no note" with scenarios {
  with_tool(() => {
    stdout = run_sample(Sample { loading: 12, table_minutes: 17, is_paced: true }).stdout
    expect squeezed(stdout).contains("for 8 minutes, and would outlast the cooling table. So it")
    expect not stdout.contains("Note")
  })
}

test "a cushion with no pacing, or a time that isn't on the clock, is refused" with scenarios {
  with_tool(() => {
    expect run_command("-", input: overlay(["cushion minutes: 5"])) == CommandResult {
      exit_code: 2,
      stderr: "asphalt: line 15: \"cushion minutes\" needs \"dispatch: paced\"\n",
    }

    expect run_command("-", input: overlay(["dispatch: paced", "paving starts: 24:00"]))
      == CommandResult {
        exit_code: 2,
        stderr: "asphalt: line 16: can't read \"24:00\" as a time: use H:MM or HH:MM, from 0:00 to 23:59\n",
      }
  })
}

test "a fleet that would stop isn't named unless it was asked for, and is within the limit"
    with scenarios {
  with_tool(() => {
    expect run_command("-", input: overlay(["extra trucks: 3"])).stdout
      .contains("That's 3 extra, and it also keeps the paver moving.\n\n")
    expect run_command("-", input: overlay(["max trucks: 8", "extra trucks: 4"])).stdout.contains(
      "That's 3 extra, and it also keeps the paver moving. Your limit\nallows no more.\n\n"
    )
  })
}

test "the fleet to book comes after the smallest fleet's waste" with scenarios {
  // 10 trucks work, but 6 to 9 don't.
  input = Sample {
    total: 200,
    loading: 3,
    haul: 15,
    hot_minutes: 35,
    max_trucks: 11,
    extra_trucks: 5,
  }.text()

  with_tool(() => {
    expect run_command("-", input: input).stdout
      .contains("are rejected.\nBook no extra trucks. With 6 trucks, the paver would stop.\n\n")
  })
}

test "a short table is noted if only the fleet to book outlasts it" with scenarios {
  input = overlay(["max trucks: 8", "extra trucks: 3"], without: ["after 90 minutes"])
  with_tool(() => {
    stdout = run_command("- --trucks 5", input: input).stdout
    expect stdout.contains("Book 8 trucks") and stdout.contains("Note")
  })
}

test "a short table is noted if it cuts the extra trucks, whichever fleet is shown" with scenarios {
  sample = Sample { table_minutes: 40 }
  options = each("", "--trucks 3")
  with_tool(() => {
    expect not run_sample(Sample { ..sample, extra_trucks: 1 }, options).stdout.contains("Note")
    expect run_sample(Sample { ..sample, extra_trucks: 2 }, options).stdout.contains("Note")
  })
}

test "a huge fleet to book is written with commas, and wrapped" with scenarios {
  // The mix stays hot enough in any queue.
  input = overlay([
    "max trucks: 9e16",
    "laying temperature: 112",
    "after 200 minutes: 112",
    "extra trucks: 9e16",
  ])
  with_tool(() => {
    ran = run_command("-", input: input)
    expect ran.stdout.starts_with("""
      The smallest fleet that keeps the paver moving is 5 trucks.
      Book 90,000,000,000,000,000 trucks. That's 89,999,999,999,999,995 extra, and it
      also keeps the paver moving. Your limit allows no more.

      """)
  })
}

test "no truck stands by with --trucks, even for the fleet to book" with scenarios {
  with_tool(() => {
    stdout = run_command("- --trucks 8", input: paced_overlay(["extra trucks: 2"])).stdout
    expect stdout.contains("  07:24     09:12\n    8      2  07:32     09:20\n\nTimeline")
  })
}

test "the line about standing by is written with commas and days, and wrapped" with scenarios {
  input = paced_overlay(["max trucks: 5000", "paving starts: 0:10", "extra trucks: 1000"])
  with_tool(() => {
    expect run_command("-", input: input).stdout.contains(
      "\nTrucks 7 to 1,006 stand by from 23:46 (day -1), to take any missing truck's\nturn.\n\n"
    )
  })
}

test "part of an extra truck is refused" with scenarios {
  with_tool(() => {
    expect run_command("-", input: overlay(["extra trucks: 1.5"])) == CommandResult {
      exit_code: 2,
      stderr: "asphalt: line 15: the number of extra trucks has to be a whole number, and 0 or more\n",
    }
  })
}

test "with no cushion, the first sentence is one line, however high the limit is" with scenarios {
  with_tool(() => {
    expect run_sample(Sample { loading: 11, max_trucks: 10.pow(16) }).stdout.starts_with(
      "No fleet within the limit of 10,000,000,000,000,000 trucks keeps the paver moving.\n"
    )
  })
}

test "bad input exits with 2, and prints no report" with scenarios {
  with_tool(() => {
    expect run_command("x")
      == CommandResult { exit_code: 2, stderr: "asphalt: \"x\": no such file or folder\n" }
    expect run_sample(Sample { haul: -1 })
      == CommandResult { exit_code: 2, stderr: "asphalt: line 5: minutes can't be negative\n" }
    expect run_command("-", input: Sample {}.text().replace("after", "# after")).stderr
      .starts_with("asphalt: the file has no cooling table")
    expect run_command("").exit_code == 2
  })
}

fn unreadable(line: Int, number: Str) -> CommandResult {
  advice = "use at most two decimals, and no commas or units"
  CommandResult {
    exit_code: 2,
    stderr: "asphalt: line {line}: can't read \"{number}\" as a number: {advice}\n",
  }
}

test "a third decimal is refused, even if it's 0" with scenarios {
  with_tool(() => {
    for total in ["1.205", "1,200", "1.200", "390.000"] {
      expect run_command("-", input: overlay(["total tons: {total}"])) == unreadable(2, total)
    }

    input = overlay(["after 20.000 minutes: 143"], without: [
      "after 20 minutes", "after 40 minutes", "after 90 minutes",
    ])
    expect run_command("-", input: input) == unreadable(12, "20.000")
  })
}

test "a huge number is refused as too large" with scenarios {
  with_tool(() => {
    expect run_command("-", input: overlay(["max trucks: {Int.max_value()}"])) == CommandResult {
      exit_code: 2,
      stderr: "asphalt: line 8: can't read \"9223372036854775807\" as a number: it's too large\n",
    }

    expect run_command("-", input: overlay(["total tons: 1e30"])) == CommandResult {
      exit_code: 2,
      stderr: "asphalt: line 2: can't read \"1e30\" as a number: it's too large\n",
    }
  })
}

test "a huge number that's also badly written is told how to write it" with scenarios {
  total = each("1.200e30", "1e30 tons", "1,000,000,000,000,000,000,000", "1e-30", "1e-9999", "inf")
  with_tool(() => {
    expect run_command("-", input: overlay(["total tons: {total}"])) == unreadable(2, total)
  })
}

test "a comment needn't be UTF-8" with scenarios {
  with_tool(() => {
    expect run_command("-", input: concat(["# ", [0xb0], "C\n", Sample {}.text()])).exit_code == 0
  })
}

test "a reader that goes away ends the tool with 141" with scenarios {
  with_tool(() => {
    process = start_command("job")
    process.close_output()
    expect process.wait_for_exit(1m) == 141
  })
}

test "numbers near the edge of an Int are either refused or reported, with no overflow" {
  times = ["0", "0.01", "1e9", "3e16", "9.2e16"]
  (total, capacity) = each(("0.03", "0.01"), ("1", "1.5e13"), ("1.5e13", "5e12"), ("9e16", "9e16"))
  rate = each("0.01", "150", "9.2e16")
  pacing = each("", "dispatch: paced", "dispatch: paced\ncushion minutes: 3e16")
  for loading in times {
    for haul in times {
      for back in times {
        text = """
          total tons: {total}
          truck tons: {capacity}
          paver tons per hour: {rate}
          loading minutes: {loading}
          haul minutes: {haul}
          return minutes: {back}
          max trucks: 9e16
          laying temperature: 0
          after 0 minutes: 9e16
          after {if haul == "0" { "0.01" } else { haul }} minutes: 0
          {pacing}
          """
        job = job_file.parse(text) catch mistake {
          expect mistake.message.contains("too large")
          continue
        }

        found = search.search(job, :every_fleet)
        expect report.load_list(job, simulate(job, 1)).size > 0
        booked = booking.book(Job { ..job, extra_trucks: Int.max_value() }, found)
        expect report.verdict(job, found, obstacles.find(job), booked).size > 0
        expect report.comparison(job, found).size > 0
        for fleet in 1..=found.tallies.size {
          expect report.account(job, fleet, found.tallies[fleet - 1]).contains("Loaded")
          run = simulate(job, fleet)
          expect timeline.draw(job, run).starts_with("Timeline")
          expect call_out.sheet(job, run, 1, run.loads[0].turn, 1439).starts_with("Call-out")
        }
      }
    }
  }
}

// Whatever the planner is told to book, its waste is in the opening paragraph, and a table that may
// be to blame is noted. One truck is shown, since it never queues, and so gives nothing away.
fn expect_no_hidden_waste(plan: Plan) {
  stdout = run_command("- --trucks 1", input: plan.text()).stdout
  booked = Printout(stdout).booked() else return
  story = model.play(plan, booked.fleet)
  expect booked.rejected == story.rejected
  if model_report.needs_a_longer_table(plan, [story]) { expect stdout.contains("\nNote:") }
}

test "any realistic job's booking hides no wasted mix" (seed: u64, extra: SmallFleet)
    with scenarios {
  with_tool(() => {
    for plan in draw_plans(seed) {
      expect_no_hidden_waste(Plan { ..plan, extra_trucks: extra, max_trucks: 24 })
    }
  })
}

test "busy jobs' bookings hide no wasted mix, whether it cools or outlasts the table"
    with scenarios {
  with_tool(() => {
    for plan in busy_jobs_with_extra_trucks().filter(plan => not plan.is_paced) {
      last_hot = Row {
        minutes: Minutes.units(plan.cooling[0].degrees.units - plan.laying_temperature.units),
        degrees: plan.laying_temperature,
      }

      expect_no_hidden_waste(plan)
      expect_no_hidden_waste(Plan { ..plan, cooling: [plan.cooling[0], last_hot] })
    }
  })
}

// The trucks that do come have to be in time for the run of a fleet of their own size. At worst,
// those that are missing are the ones that were called first.
fn expect_cover_for_missing_trucks(plan: Plan) {
  noon = 12 * 60
  stdout = run_command("-", input: Plan { ..plan, paving_starts: noon }.text()).stdout
  printout = Printout(stdout)
  booked = printout.booked() else return
  called = printout.arrivals()
  expect called.size == booked.fleet

  for missing in 0..=booked.extra {
    story = model.play(plan, booked.fleet - missing)
    start = story.start else panic("a fleet that works starts the paver")
    expect story.works
    for i, arrival in called[missing..] {
      load = story.deliveries.first_where(load => load.truck == i + 1) else continue
      needed = Fraction(noon).minus(start).plus(load.loaded_at).minus(exact(plan.loading))
      expect not needed.is_below(Fraction(arrival))
    }
  }
}

test "any realistic job's sheet covers for as many missing trucks as there are extras" (
  seed: u64,
  extra: SmallFleet,
) with scenarios {
  with_tool(() => {
    for plan in draw_plans(seed) {
      expect_cover_for_missing_trucks(Plan { ..plan, extra_trucks: extra, max_trucks: 24 })
    }
  })
}

test "busy jobs' sheets cover for as many missing trucks as there are extras" with scenarios {
  with_tool(() => {
    for plan in busy_jobs_with_extra_trucks() { expect_cover_for_missing_trucks(plan) }
  })
}

test "but for its new line, the report is the one that --trucks gives" with scenarios {
  var printed = ""
  with_tool(() => {
    for plan in busy_jobs_with_extra_trucks() {
      ran = run_command("-", input: plan.text())
      printout = Printout(ran.stdout)
      stdout = Printout { ..printout, booking: "" }.text()
      options = printout.booked().map(booked => "--trucks {booked.fleet}") else ""
      expect run_command("- {options}", input: Plan { ..plan, extra_trucks: 0 }.text())
        == CommandResult { ..ran, stdout }
      printed += squeezed(ran.stdout)
    }
  })

  for kind in ["also keeps", "would stop", "Book no", "moving. Your limit", "No fleet"] {
    expect printed.count(kind) >= 3
  }
}

fn expect_the_advice_to_work(plan: Plan) {
  stdout = run_command("-", input: Plan { ..plan, max_trucks: 1 }.text()).stdout
  fleet = Printout(stdout).advised_fleet() else return
  ran = run_command("-", input: Plan { ..plan, max_trucks: fleet }.text())
  expect ran.exit_code == 0
  expect squeezed(ran.stdout).contains("{model_report.goal(plan)} is {fleet} trucks.")
}

test "any realistic job that's only short of trucks works with those asked for" (seed: u64)
    with scenarios {
  with_tool(() => {
    for plan in draw_plans(seed) { expect_the_advice_to_work(plan) }
  })
}

test "realistic jobs that are only short of trucks work with those asked for" with scenarios {
  with_tool(() => {
    for plan in realistic_jobs() { expect_the_advice_to_work(plan) }
  })
}

// Pacing is suggested just when it's needed and would help. Returns whether it was.
fn expect_true_advice_on_pacing(plan: Plan) -> Bool {
  prompt = run_command("-", input: Plan { ..plan, is_paced: false, cushion: 0 }.text())
  when_paced = run_command("-", input: Plan { ..plan, is_paced: true, cushion: 0 }.text())
  promised = Printout(prompt.stdout).promised_fleet()
  expect (promised is not none) == (prompt.exit_code == 1 and when_paced.exit_code == 0)
  fleet = promised else return false
  expect when_paced.stdout.starts_with(
    "The smallest fleet that keeps the paver moving is {fleet} trucks.\n"
  )
  true
}

test "any realistic job is told of just the fleet that pacing would give it" (seed: u64)
    with scenarios {
  with_tool(() => {
    for plan in draw_plans(seed) { _ = expect_true_advice_on_pacing(plan) }
  })
}

test "realistic jobs are told of just the fleet that pacing would give them" with scenarios {
  var told = 0
  with_tool(() => {
    for plan in realistic_jobs() {
      if expect_true_advice_on_pacing(plan) { told += 1 }
    }
  })

  expect told >= 10
}
