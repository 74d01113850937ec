// What the command says of input that it refuses. job_file.tests tries more kinds of mistake.
import server/scenarios { CommandResult, run_command }
import ../main { run_sample, with_tool }
import ../sample_jobs { Sample, later_rows, overlay }

with scenarios

fn unreadable(line: Int, number: Str) -> CommandResult {
  advice = "use at most two decimals, and no commas or units"
  CommandResult {
    exit_code: 2,
    stderr: "asphalt: line {line}: can't read \"{number}\" as a number: {advice}\n",
  }
}

test "bad input exits with 2, and prints no report" {
  with_tool(() => {
    expect run_command("x")
      == CommandResult { exit_code: 2, stderr: "asphalt: \"x\": no such file or folder\n" }
    expect run_sample(Sample { haul: -1 })
      == CommandResult { exit_code: 2, stderr: "asphalt: line 5: minutes can't be negative\n" }
    expect run_command("-", input: Sample {}.text().replace("after", "# after")).stderr
      .starts_with("asphalt: the file has no cooling table")
    expect run_command("").exit_code == 2
  })
}

test "a third decimal is refused, even if it's 0" {
  with_tool(() => {
    for total in ["1.205", "1,200", "1.200", "390.000"] {
      expect run_command("-", input: overlay(["total tons: {total}"])) == unreadable(2, total)
    }

    input = overlay(["after 20.000 minutes: 143"], without: later_rows)
    expect run_command("-", input: input) == unreadable(12, "20.000")
  })
}

test "a huge number is refused as too large" {
  with_tool(() => {
    expect run_command("-", input: overlay(["max trucks: {Int.max_value()}"])) == CommandResult {
      exit_code: 2,
      stderr: "asphalt: line 8: can't read \"9223372036854775807\" as a number: it's too large\n",
    }

    expect run_command("-", input: overlay(["total tons: 1e30"])) == CommandResult {
      exit_code: 2,
      stderr: "asphalt: line 2: can't read \"1e30\" as a number: it's too large\n",
    }
  })
}

test "a huge number that's also badly written is told how to write it" {
  total = each("1.200e30", "1e30 tons", "1,000,000,000,000,000,000,000", "1e-30", "1e-9999", "inf")
  with_tool(() => {
    expect run_command("-", input: overlay(["total tons: {total}"])) == unreadable(2, total)
  })
}

test "a cushion with no pacing, or a time that isn't on the clock, is refused" {
  with_tool(() => {
    expect run_command("-", input: overlay(["cushion minutes: 5"])) == CommandResult {
      exit_code: 2,
      stderr: "asphalt: line 15: \"cushion minutes\" needs \"dispatch: paced\"\n",
    }

    expect run_command("-", input: overlay(["dispatch: paced", "paving starts: 24:00"]))
      == CommandResult {
        exit_code: 2,
        stderr: "asphalt: line 16: can't read \"24:00\" as a time: use H:MM or HH:MM, from 0:00 to 23:59\n",
      }
  })
}

test "part of an extra truck is refused" {
  with_tool(() => {
    expect run_command("-", input: overlay(["extra trucks: 1.5"])) == CommandResult {
      exit_code: 2,
      stderr: "asphalt: line 15: the number of extra trucks has to be a whole number, and 0 or more\n",
    }
  })
}

test "a job that's too large to simulate has its largest number's line named" {
  with_tool(() => {
    expect run_command("-", input: overlay(["paver tons per hour: 9e16"])) == CommandResult {
      exit_code: 2,
      stderr: "asphalt: line 4: the job's numbers are too large to simulate exactly\n",
    }
  })
}

test "a bad setting is reported before the size of the job" {
  with_tool(() => {
    expect run_command("-", input: overlay(["total tons: 1e16", "extra trucks: -1"]))
      == CommandResult {
        exit_code: 2,
        stderr: "asphalt: line 15: the number of extra trucks has to be a whole number, and 0 or more\n",
      }
  })
}
