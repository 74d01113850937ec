// Compares whole reports, to the byte, with those that are expected.
import server/scenarios { CommandResult, run_command }
import ../main { with_tool }
import ../sample_jobs { later_rows, overlay, paced_overlay }

with scenarios

const golden_files = embed "../golden/"

fn golden(name: Str) -> Text {
  file = golden_files.first_where(file => file.0 == "{name}.txt") else panic("there's no such file")
  file.1.utf8_lossy()
}

fn expect_report(input: Str, stdout: Str, options: Str = "", exit_code: Int = 0) {
  with_tool(() => {
    expect run_command("- {options}", input: input) == CommandResult { exit_code, stdout }
  })
}

// A fleet works.

test "a job that works gets its answer, comparison, tons and timeline" {
  expected = """
    The smallest fleet that keeps the paver moving is 3 trucks.

    Trucks  Paver          Stopped  Rejected  Longest wait  Finish
                             (min)    (tons)         (min)   (min)
         1  stops 4 times    80.00      0.00          0.00  137.00
         2  stops 2 times    20.00      0.00          8.00   77.00
         3  keeps moving      0.00      0.00         16.00   57.00

    With 3 trucks, the paver keeps moving. It starts at minute 12 and finishes at
    minute 57.
      Laid        90.00  tons
      Rejected     0.00  tons
      Left over   10.00  tons
      Loaded     100.00  tons, in 5 loads

    Timeline, at 1 minute to a column
    Paver:  # laying   ! stopped
    Trucks: L loading  > hauling  . queuing  U unloading  X rejected  < returning

    Minute   |0        |10       |20       |30       |40       |50
    Paver                #############################################
    Truck 1  LL>>>>>>>>>>UUUUUUUUUU<<<<<<<<LL>>>>>>>>>>UUUUUUUUUU<<<<<<<<
    Truck 2    LL>>>>>>>>>>........UUUUUUUUUU<<<<<<<<LL>>>>>>>>>>UUUUU<<<
    Truck 3      LL>>>>>>>>>>................UUUUUUUUUU<<<<<<<<

    Minute   |60
    Paver
    Truck 1
    Truck 2  <<<<<
    Truck 3

    """
  with_tool(() => {
    expect run_command("job") == CommandResult { stdout: expected }
  })
}

test "the call-out sheet is for the fleet that's shown" {
  expect_report(
    overlay(["dispatch: prompt", "paving starts: 00:10"]),
    golden("call_out_sheet"),
    "--trucks 9",
  )
}

// No fleet works.

test "too few trucks is the only reason if the fleet that it names works" {
  expect_report(
    overlay(["max trucks: 4", "laying temperature: 137.5"]),
    golden("only_too_few"),
    exit_code: 1,
  )
}

test "two decimals are read, and a comment may have more" {
  input =
    overlay(["max trucks: 4", "laying temperature: 137.5", "total tons: 390.00  # not 390.000"])
  expect_report(input, golden("only_too_few"), exit_code: 1)
}

test "the queue isn't blamed if the plant is too slow as well" {
  input = overlay(["max trucks: 2", "laying temperature: 145", "loading minutes: 30"])
  expect_report(input, golden("too_few_and_slow_plant"), exit_code: 1)
}

test "if the trucks that are asked for won't do either, the report says so" {
  expect_report(
    overlay(["max trucks: 4", "laying temperature: 145"]),
    golden("also_spoils"),
    exit_code: 1,
  )
}

test "showing a fleet that works doesn't change the reasons" {
  expect_report(
    overlay(["max trucks: 3", "laying temperature: 140"]),
    golden("also_spoils_with_7_shown"),
    "--trucks 7",
    exit_code: 1,
  )
}

test "a short table is noted even if only the fleet that's asked for outlasts it" {
  input = overlay(["max trucks: 4", "after 28 minutes: 143"], without: later_rows)
  expect_report(input, golden("also_outlasts_the_table"), exit_code: 1)
}

test "if no fleet works but a paced one would, the report says so" {
  input = each(
    overlay(["laying temperature: 145"]),
    overlay(["laying temperature: 145", "dispatch: prompt"]),
  )
  expect_report(input, golden("pacing_would_work"), exit_code: 1)
}

test "a haul that outlasts a cold table has every load rejected" {
  input = overlay(["total tons: 50", "haul minutes: 95", "paving starts: 7:00"])
  expect_report(input, golden("never_starts"), "--loads", exit_code: 1)
}

test "a slow plant fails however high the limit is, and is told to pace" {
  input = overlay(["loading minutes: 8.1", "max trucks: 1e16"])
  expect_report(input, golden("slow_plant"), exit_code: 1)
}

// Pacing.

test "pacing saves mix that can't queue, and --all ends when more trucks change nothing" {
  input = overlay(["laying temperature: 145", "dispatch: paced", "paving starts: 7:00"])
  expect_report(input, golden("paced"), "--all")
}

test "a head start lets a slow plant keep the paver moving" {
  input = overlay(["loading minutes: 8.1", "dispatch: paced"])
  expect_report(input, golden("head_start"))
}

test "a fleet works only if every load has the cushion to spare" {
  input = overlay([
    "total tons: 250",
    "paver tons per hour: 180",
    "dispatch: paced",
    "cushion minutes: 5",
    "paving starts: 23:00",
  ])
  expect_report(input, golden("cushion"), "--loads")
}

test "a fleet that only misses the cushion keeps moving, but doesn't work" {
  input = overlay(["max trucks: 5", "dispatch: Paced", "cushion minutes: 5"])
  expect_report(input, golden("short_of_the_cushion"), exit_code: 1)
}

test "a hold that would spoil the first load is dropped, cushion and all" {
  input = overlay(["max trucks: 4", "loading minutes: 10", "dispatch: paced", "cushion minutes: 2"])
  expect_report(input, golden("cannot_wait"), exit_code: 1)
}

test "a hold that outlasts the table by a hundredth of a minute is dropped" {
  input = overlay(["total tons: 100", "dispatch: paced", "cushion minutes: 25.01"], without: [
    "after 90 minutes",
  ])
  expect_report(input, golden("hold_outlasts_the_table"), exit_code: 1)
}

// The fleet to book.

test "nothing is booked if no extra trucks are asked for" {
  expect_report(
    each(overlay(), overlay(["extra trucks: 0"]), overlay(["max trucks: 5", "extra trucks: 0"])),
    golden("no_extra"),
  )
}

test "nothing is booked if no fleet works" {
  expect_report(overlay(["max trucks: 4", "extra trucks: 2"]), golden("only_too_few"), exit_code: 1)
}

test "the tons, the sheet and the timeline are those of the fleet to book" {
  expect_report(overlay(["extra trucks: 2", "paving starts: 07:00"]), golden("extra_trucks"))
}

test "--trucks shows its fleet in place of the one to book" {
  expect_report(overlay(["extra trucks: 1"]), golden("extra_with_5_shown"), "--trucks 5")
}

test "the fleet to book comes before the pacing, and names no cushion" {
  input =
    overlay(["dispatch: paced", "cushion minutes: 5", "paving starts: 07:00", "extra trucks: 1"])
  expect_report(input, golden("extra_paced"))
}

test "the limit cuts the extra trucks" {
  expect_report(overlay(["max trucks: 6", "extra trucks: 3"]), golden("extra_cut"))
}

test "the limit may leave no room for an extra truck" {
  expect_report(
    overlay(["max trucks: 5", "extra trucks: 1", "dispatch: paced"]),
    golden("extra_none_fits"),
  )
}

test "the limit isn't mentioned if the extra trucks just fit" {
  expect_report(
    overlay(["max trucks: 7", "extra trucks: 2", "paving starts: 07:00"]),
    golden("extra_trucks"),
  )
}

test "the extra trucks stop short of the first fleet that doesn't work" {
  // 9 to 12 trucks stop the paver, though 13 don't.
  input = each(
    overlay(["extra trucks: 4"]),
    overlay(["max trucks: 13", "extra trucks: 8"]),
    overlay(["max trucks: 9", "extra trucks: 7"]),
  )
  booking = """
    5 trucks.
    Book 8 trucks. That's 3 extra, and it also keeps the paver moving. With 9
    trucks, the paver would stop.
    """
  with_tool(() => {
    eight = run_command("- --trucks 8", input: overlay()).stdout
    five = run_command("-", input: overlay()).stdout
    expect run_command("-", input: input)
      == CommandResult { stdout: eight.replace("5 trucks.", booking) }
    expect run_command("- --trucks 5", input: input)
      == CommandResult { stdout: five.replace("5 trucks.", booking) }
  })
}

test "no extra truck is booked if the first would stop the paver" {
  input = overlay(["laying temperature: 138", "extra trucks: 2", "paving starts: 7:00"])
  expect_report(input, golden("first_extra_stops"))
}

test "the booking gives the tons that its fleet rejects" {
  input = overlay(["laying temperature: 135", "extra trucks: 3", "paving starts: 7:00"])
  expect_report(input, golden("extra_waste"), "--trucks 8")
}

test "the booking's tons may only outlast the table, and are given whichever fleet is shown" {
  input = overlay(["max trucks: 11", "extra trucks: 9"], without: ["after 90 minutes"])
  expect_report(input, golden("extra_outlasts_the_table"), "--trucks 5")
}

test "--all doesn't change the fleet to book, though it finds larger ones that work" {
  input = overlay(["max trucks: 14", "extra trucks: 8", "paving starts: 7:00"])
  expect_report(input, golden("extra_with_all"), "--all")
}

test "the smallest fleet may outlast the table, and leave no extra truck to book" {
  input =
    overlay(["total tons: 2400", "after 28 minutes: 143", "extra trucks: 1"], without: later_rows)
  expect_report(input, golden("waste_and_no_extra"))
}

// Standing by.

test "the extra trucks are called out with the first truck" {
  expect_report(paced_overlay(["extra trucks: 2"]), golden("stand_by_paced"))
}

test "only the extra trucks that are booked stand by" {
  expect_report(
    overlay(["max trucks: 13", "extra trucks: 8", "paving starts: 7:00"]),
    golden("stand_by_prompt"),
  )
}

test "an extra truck with no load stands by too, but gets no row" {
  expect_report(
    paced_overlay(["total tons: 60", "extra trucks: 2"]),
    golden("stand_by_with_no_load"),
  )
}

test "an extra truck stands by for a job of one load, from the day before" {
  input =
    overlay(["total tons: 12.5", "loading minutes: 30", "extra trucks: 1", "paving starts: 0:30"])
  expect_report(input, golden("stand_by_for_one_load"))
}
