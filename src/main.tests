// Runs the real main on a simulated machine, and tries its options, streams and largest numbers.
// The tests of what it prints are in end_to_end/.
import server/scenarios { CommandResult, run_command, start_command }
import ./job { Draft }
import ./obstacles
import ./sample_jobs { Sample }

pub fn with_tool(scene: fn()) {
  scenarios.run(main, autostart: false, files: [("job", Sample { total: 90 }.text())], scene)
}

pub fn run_sample(sample: Sample, options: Str = "") -> CommandResult {
  run_command("- {options}", input: sample.text())
}

test "--all goes on to larger fleets, which may be worse" with scenarios {
  with_tool(() => {
    stdout = run_sample(Sample { hot_minutes: 40, max_trucks: 99 }, "--all").stdout
    expect stdout.starts_with("The smallest fleet that keeps the paver moving is 3 trucks.\n")
    expect stdout.contains("\n     5  stops once       12.00     20.00         32.00   74.00\n")
    expect stdout.contains("\nAny larger fleet does just the same as 5 trucks.\n")
  })
}

test "--trucks shows another fleet, even one over the limit, but the answer stays" with scenarios {
  with_tool(() => {
    ran = run_sample(Sample { hot_minutes: 40, max_trucks: 4 }, "--trucks 5")
    expect ran.exit_code == 0 and ran.stdout.contains("keeps the paver moving is 3 trucks.\n")
    expect ran.stdout.contains("With 5 trucks, the paver stops once, for 12 minutes in all.")
    expect run_command("job --trucks 9223372036854775807").exit_code == 0
    expect run_command("job --trucks 0").exit_code == 2
  })
}

test "--loads lists every load" with scenarios {
  expected = """
    Load  Truck  Loaded  Arrives   Turn  Leaves   Back  Degrees  Tons laid
       1      1    2.00    12.00  12.00   22.00  30.00   140.00      20.00
       2      2    4.00    14.00  22.00   22.00  30.00  unknown   rejected
       3      1   32.00    42.00  42.00   44.50  52.50   140.00       5.00

    """
  with_tool(() => {
    ran = run_sample(Sample { total: 25, table_minutes: 17 }, "--trucks 2 --loads")
    expect ran.stdout.ends_with(expected)
  })
}

test "a comment needn't be UTF-8" with scenarios {
  with_tool(() => {
    expect run_command("-", input: concat(["# ", [0xb0], "C\n", Sample {}.text()])).exit_code == 0
  })
}

test "a reader that goes away ends the tool with 141" with scenarios {
  with_tool(() => {
    process = start_command("job")
    process.close_output()
    expect process.wait_for_exit(1m) == 141
  })
}

test "numbers near the edge of an Int are either refused or reported, with no overflow" {
  times = ["0", "0.01", "1e9", "3e16", "9.2e16"]
  (total, capacity) = each(("0.03", "0.01"), ("1", "1.5e13"), ("1.5e13", "5e12"), ("9e16", "9e16"))
  rate = each("0.01", "150", "9.2e16")
  pacing = each("", "dispatch: paced", "dispatch: paced\ncushion minutes: 3e16")
  for loading in times {
    for haul in times {
      for back in times {
        text = """
          total tons: {total}
          truck tons: {capacity}
          paver tons per hour: {rate}
          loading minutes: {loading}
          haul minutes: {haul}
          return minutes: {back}
          max trucks: 9e16
          laying temperature: 0
          after 0 minutes: 9e16
          after {if haul == "0" { "0.01" } else { haul }} minutes: 0
          {pacing}
          """
        job = job_file.parse(text) catch mistake {
          expect mistake.message.contains("too large")
          continue
        }

        found = search.search(job, :every_fleet)
        expect report.load_list(job, simulate(job, 1)).size > 0
        booked = booking.book(Draft { ..job, extra_trucks: Int.max_value() }, found)
        verdict = Verdict { ..Verdict.of(job, found), reasons: obstacles.find(job), booked }
        expect report.opening(job, found, verdict).size > 0
        expect report.comparison(job, found).size > 0
        for fleet in 1..=found.tallies.size {
          expect report.account(job, fleet, found.tallies[fleet - 1]).contains("Loaded")
          run = simulate(job, fleet)
          expect timeline.draw(job, run).starts_with("Timeline")
          expect call_out.sheet(job, run, 1, run.loads[0].turn, 1439).starts_with("Call-out")
        }
      }
    }
  }
}
