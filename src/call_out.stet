// The drivers' sheet, which puts a run on the clock.
import unicode
import ./job { Fleet, Job }
import ./prose { paragraph }
import ./simulation { Run, is_a_run }
import ./units { Ticks, TimeOfDay, minutes_per_day }

// A row for each truck that carries a load. `start` is when the paver starts in this run, and
// `paving_starts` is that same moment on the clock. Trucks that are numbered above `regulars` are
// extras, and are called with the first, since any truck may be the one that's missing.
pub fn sheet(job: Job, run: Run, regulars: Fleet, start: Ticks, paving_starts: TimeOfDay) -> Text {
  proved require is_a_run(job, run.loads) and start >= 0

  claim never panics

  first_call =
    clock(paving_starts + whole_minutes(job, run.loads[0].starts_loading - start, :floor))
  var rows: List<List<Text>> = [["Truck", "Loads", "At plant", "Back"]]
  for first in 0..min(run.fleet, run.loads.size) {
    // Trucks take turns, so this one's loads are a fleet apart.
    later_loads = (run.loads.size - 1 - first) / run.fleet
    last = first + later_loads * run.fleet
    at_plant = whole_minutes(job, run.loads[first].starts_loading - start, :floor)
    back = whole_minutes(job, run.loads[last].returns - start, :ceiling)
    rows.push([
      "{run.truck(first)}",
      (later_loads + 1).with_commas(),
      if first < regulars { clock(paving_starts + at_plant) } else { first_call },
      clock(paving_starts + back),
    ])
  }

  "Call-out sheet, for paving from {clock(paving_starts)}\n"
    + unicode.format_table(rows, [:right, :right, :left, :left])
    + stand_by(regulars, run.fleet, first_call)
}

// Names every extra truck, even one that has no row.
fn stand_by(regulars: Fleet, fleet: Fleet, time: Str) -> Text {
  if fleet <= regulars { return "" }
  who: Text = if fleet == regulars + 1 {
    "Truck {fleet.with_commas()} stands"
  } else {
    "Trucks {(regulars + 1).with_commas()} to {fleet.with_commas()} stand"
  }

  paragraph("{who} by from {time}, to take any missing truck's turn.")
}

fn whole_minutes(job: Job, time: Ticks, rounding: Round) -> Int {
  // Going by way of hundredths loses nothing, on either side of 0.
  spec minute = 100 * job.paver_rate.units
  claim if rounding is :floor { result * minute <= time < (result + 1) * minute }
  claim if rounding is :ceiling { (result - 1) * minute < time <= result * minute }

  job.to_minutes(time, rounding).to_int(rounding)
}

// Shows a count of minutes from the midnight before paving starts.
fn clock(minutes: Int) -> Text {
  day = minutes.floor_div(minutes_per_day)
  in_day = minutes.floor_mod(minutes_per_day)
  time = "{(in_day / 60).zero_pad(2)}:{(in_day % 60).zero_pad(2)}"
  if day == 0 { return time }
  "{time} (day {if day > 0 { "+" } else { "" }}{day})"
}
