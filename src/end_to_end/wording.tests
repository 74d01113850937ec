// Looks at single sentences of a report: when each is said, and in what words.
import server/scenarios { run_command }
import ../main { run_sample, with_tool }
import ../model_report { squeezed }
import ../plan { Plan, Row }
import ../printout { Printout }
import ../sample_jobs { Sample, overlay, paced_overlay }

with scenarios

// The report's first paragraph, on one line.
fn verdict_of(sample: Sample) -> Text { squeezed(Printout(run_sample(sample).stdout).verdict()) }

// The answer and its reasons.

test "a fleet that works by wasting mix says so at once" {
  with_tool(() => {
    expect verdict_of(Sample { total: 200, loading: 3, haul: 15, hot_minutes: 35 })
      == "The smallest fleet that keeps the paver moving is 5 trucks. "
        + "But 20 tons cool too much in its queue, and are rejected."
  })
}

test "with no cushion, the first sentence is one line, however high the limit is" {
  with_tool(() => {
    expect run_sample(Sample { loading: 11, max_trucks: 10.pow(16) }).stdout.starts_with(
      "No fleet within the limit of 10,000,000,000,000,000 trucks keeps the paver moving.\n"
    )
  })
}

test "if no fleet works, the report says why" {
  none_of_six = "No fleet within the limit of 6 trucks keeps the paver moving. - "
  with_tool(() => {
    expect run_sample(Sample { max_trucks: 2 }).exit_code == 1
    expect verdict_of(Sample { max_trucks: 2 })
      == "No fleet within the limit of 2 trucks keeps the paver moving. - There are too few "
        + "trucks. A round trip takes 30 minutes, and a load lasts the paver 10 minutes, so this "
        + "job needs at least 3 trucks. The paver is stopped for the least time with 2 trucks."
    expect verdict_of(Sample { hot_minutes: 9 })
      == none_of_six
        + "The mix is down to 140 degrees by the time that it arrives, which is below "
        + "the laying temperature of 141. Every load is rejected."
    expect verdict_of(Sample { table_minutes: 9 })
      == none_of_six
        + "The haul takes 10 minutes, but the cooling table ends at 9 minutes. Every "
        + "load is rejected."
    expect verdict_of(Sample { loading: 11 })
      == none_of_six
        + "The plant is too slow. It takes 11 minutes to fill a truck, and the paver "
        + "lays that load in 10 minutes. More trucks can't help. The paver is stopped for the "
        + "least time with 4 trucks. With \"dispatch: paced\", 4 trucks would keep the paver "
        + "moving."
    expect verdict_of(Sample { hot_minutes: 10 })
      .starts_with(none_of_six + "Loads spoil in the queue. It takes 3 trucks to supply the paver")
  })
}

test "a slow plant isn't taken for a shortage of trucks" {
  with_tool(() => {
    // Two trucks keep this plant busy, and four are enough once it's as fast as the paver.
    expect verdict_of(Sample { loading: 10, max_trucks: 4 }).ends_with("moving is 4 trucks.")
    expect verdict_of(Sample { loading: 30, max_trucks: 4 })
      == "No fleet within the limit of 4 trucks keeps the paver moving. - The plant is too slow. "
        + "It takes 30 minutes to fill a truck, and the paver lays that load in 10 minutes. More "
        + "trucks can't help. The paver is stopped for the least time with 2 trucks."
    expect verdict_of(Sample { loading: 30, max_trucks: 1 }).contains(
      "There are too few trucks. A round trip takes 58 minutes, and the plant fills a truck every "
        + "30 minutes, so this job needs at least 2 trucks."
    )
  })
}

test "every reason is printed, with its decimals" {
  plan = Plan {
    ..Sample { tons_per_hour: 180, max_trucks: 2 }.plan(),
    loading: 6.67,
    haul: 12.25,
    laying_temperature: 141.5,
    cooling: [
      Row { minutes: 0, degrees: 150 },
      Row { minutes: 7.5, degrees: 143.25 },
      Row { minutes: 30, degrees: 130 },
    ],
  }

  with_tool(() => {
    // A load takes 6 2/3 minutes to lay, which mustn't look the same as the plant's 6.67.
    expect squeezed(run_command("-", input: plan.text()).stdout).starts_with(squeezed("""
      No fleet within the limit of 2 trucks keeps the paver moving.
      - The mix is down to 140.45 degrees by the time that it arrives, which is below the laying
        temperature of 141.5. Every load is rejected.
      - The plant is too slow. It takes 6.67 minutes to fill a truck, and the paver lays that load
        in 6.66 minutes. More trucks can't help.
      - There are too few trucks. A round trip takes 33.59 minutes, and the plant fills a truck
        every 6.67 minutes, so this job needs at least 5 trucks.
      Trucks Paver
      """))
  })
}

// Pacing.

test "pacing isn't suggested if the paced job would be too large to accept" {
  // Two trucks would do, but the head start doesn't fit beside two round trips.
  plan = Plan {
    ..Sample { total: 40, loading: 3_000_000_000_000 }.plan(),
    cooling: [Row { minutes: 0, degrees: 150 }, Row { minutes: 4_000_000_000_000, degrees: 150 }],
  }

  with_tool(() => {
    expect run_command("-", input: Plan { ..plan, is_paced: true }.text()).stderr
      .contains("too large")
    ran = run_command("-", input: plan.text())
    expect ran.exit_code == 1 and not ran.stdout.contains("paced")
    expect run_command("-", input: Plan { ..plan, loading: 2_000_000_000_000 }.text()).stdout
      .contains("With \"dispatch: paced\", 2 trucks would")
  })
}

test "a slow plant is only blamed if there's no hold, and the round trip counts one" {
  slow = Sample { loading: 12, max_trucks: 3, is_paced: true }
  none_of_three = "No fleet within the limit of 3 trucks keeps the paver moving. - "
  with_tool(() => {
    expect verdict_of(Sample { ..slow, hot_minutes: 18 })
      == none_of_three
        + "There are too few trucks. A round trip takes 48 minutes, and the plant fills a truck "
        + "every 12 minutes, so this job needs at least 4 trucks. The paver is stopped for the "
        + "least time with 3 trucks. Loads are paced 12 minutes apart. The first is held for 8 "
        + "minutes."
    expect verdict_of(Sample { ..slow, hot_minutes: 17 }).starts_with(
      none_of_three
        + "The mix can't wait. The first load would be held for 8 minutes, and would spoil. So it "
        + "isn't held. - The plant is too slow. It takes 12 minutes to fill a truck, and the paver "
        + "lays that load in 10 minutes. More trucks can't help. - There are too few trucks. A "
        + "round trip takes 40 minutes"
    )
  })
}

// A short cooling table.

test "a short cooling table is noted only if a longer one could matter" {
  with_tool(() => {
    note = "older than the cooling\ntable, which ends at 20 minutes"
    expect run_sample(Sample { table_minutes: 20 }).stdout.contains(note)
    expect not run_sample(Sample { table_minutes: 20, hot_minutes: 19 }).stdout.contains("Note")
  })
}

test "loads that only outlast the cooling table aren't said to have cooled" {
  with_tool(() => {
    // The table ends at 115 degrees, and the mix can be laid down to 90.
    expect verdict_of(Sample { total: 200, loading: 3, haul: 15, table_minutes: 35 })
      == "The smallest fleet that keeps the paver moving is 5 trucks. "
        + "But 20 tons outlast the cooling table in its queue, and are rejected."
    expect verdict_of(Sample { table_minutes: 10 })
      .contains("- Loads outlast the cooling table in the queue. It takes 3 trucks")
  })
}

test "a table that ends on the road is named, even if its last row is too cold" {
  with_tool(() => {
    verdict = verdict_of(Sample { haul: 30, table_minutes: 9, hot_minutes: 8 })
    expect verdict.contains("- The mix is down to 141 degrees or less by the time that it arrives")
    expect verdict.contains("- The haul takes 30 minutes, but the cooling table ends at 9 minutes.")
  })
}

test "a table that's just long enough for the fleet that's asked for isn't noted" {
  with_tool(() => {
    // The third truck's load is 26 minutes old at its turn.
    stdout = run_sample(Sample { table_minutes: 26, max_trucks: 1 }).stdout
    expect stdout.contains("needs at least 3 trucks.\nThe paver") and not stdout.contains("Note")
    expect run_sample(Sample { table_minutes: 25, max_trucks: 1 }).stdout.contains("Note")
  })
}

test "a hold that would only outlast the table says so, with no note" {
  with_tool(() => {
    stdout = run_sample(Sample { loading: 12, table_minutes: 17, is_paced: true }).stdout
    expect squeezed(stdout).contains("for 8 minutes, and would outlast the cooling table. So it")
    expect not stdout.contains("Note")
  })
}

test "a short table is noted if only the fleet to book outlasts it" {
  input = overlay(["max trucks: 8", "extra trucks: 3"], without: ["after 90 minutes"])
  with_tool(() => {
    stdout = run_command("- --trucks 5", input: input).stdout
    expect stdout.contains("Book 8 trucks") and stdout.contains("Note")
  })
}

test "a short table is noted if it cuts the extra trucks, whichever fleet is shown" {
  sample = Sample { table_minutes: 40 }
  options = each("", "--trucks 3")
  with_tool(() => {
    expect not run_sample(Sample { ..sample, extra_trucks: 1 }, options).stdout.contains("Note")
    expect run_sample(Sample { ..sample, extra_trucks: 2 }, options).stdout.contains("Note")
  })
}

// The fleet to book.

test "a fleet that would stop isn't named unless it was asked for, and is within the limit" {
  with_tool(() => {
    expect run_command("-", input: overlay(["extra trucks: 3"])).stdout
      .contains("That's 3 extra, and it also keeps the paver moving.\n\n")
    expect run_command("-", input: overlay(["max trucks: 8", "extra trucks: 4"])).stdout.contains(
      "That's 3 extra, and it also keeps the paver moving. Your limit\nallows no more.\n\n"
    )
  })
}

test "the fleet to book comes after the smallest fleet's waste" {
  // 10 trucks work, but 6 to 9 don't.
  input = Sample {
    total: 200,
    loading: 3,
    haul: 15,
    hot_minutes: 35,
    max_trucks: 11,
    extra_trucks: 5,
  }.text()

  with_tool(() => {
    expect run_command("-", input: input).stdout
      .contains("are rejected.\nBook no extra trucks. With 6 trucks, the paver would stop.\n\n")
  })
}

test "a huge fleet to book is written with commas, and wrapped" {
  // The mix stays hot enough in any queue.
  input = overlay([
    "max trucks: 9e16",
    "laying temperature: 112",
    "after 200 minutes: 112",
    "extra trucks: 9e16",
  ])
  with_tool(() => {
    ran = run_command("-", input: input)
    expect ran.stdout.starts_with("""
      The smallest fleet that keeps the paver moving is 5 trucks.
      Book 90,000,000,000,000,000 trucks. That's 89,999,999,999,999,995 extra, and it
      also keeps the paver moving. Your limit allows no more.

      """)
  })
}

// The call-out sheet.

test "a paver that never starts has no call-out sheet" {
  cold = "laying temperature: 150"
  with_tool(() => {
    expect run_command("-", input: overlay([cold, "paving starts: 7:00"]))
      == run_command("-", input: overlay([cold]))
  })
}

test "no truck stands by with --trucks, even for the fleet to book" {
  with_tool(() => {
    stdout = run_command("- --trucks 8", input: paced_overlay(["extra trucks: 2"])).stdout
    expect stdout.contains("  07:24     09:12\n    8      2  07:32     09:20\n\nTimeline")
  })
}

test "the line about standing by is written with commas and days, and wrapped" {
  input = paced_overlay(["max trucks: 5000", "paving starts: 0:10", "extra trucks: 1000"])
  with_tool(() => {
    expect run_command("-", input: input).stdout.contains(
      "\nTrucks 7 to 1,006 stand by from 23:46 (day -1), to take any missing truck's\nturn.\n\n"
    )
  })
}
