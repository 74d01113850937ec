import ./plan { Plan }
import ./sample_jobs { Sample }
import ./simulation { simulate }

test clock {
  0     => "00:00"
  1439  => "23:59"
  1440  => "00:00 (day +1)"
  2945  => "01:05 (day +2)"
  -1    => "23:59 (day -1)"
  -1440 => "00:00 (day -1)"
  -1441 => "23:59 (day -2)"
}

fn sheet_of(plan: Plan, fleet: Int, paving_starts: TimeOfDay) -> Text {
  job = plan.job()
  run = simulate(job, fleet)
  sheet(job, run, fleet, run.loads[0].turn, paving_starts)
}

test "a driver is called early and expected late, even by a hundredth of a minute" {
  // The first truck is at the plant 12.01 minutes before the paver starts, and back 18.01 after.
  plan = Plan { ..Sample { total: 40 }.plan(), haul: 10.01, back: 8.01 }
  expect sheet_of(plan, 2, 12) == """
    Call-out sheet, for paving from 00:12
    Truck  Loads  At plant        Back
        1      1  23:59 (day -1)  00:31
        2      1  00:01           00:41

    """
}

test "a rejected load counts, and a truck that carries none has no row" {
  expect sheet_of(Sample { total: 40, hot_minutes: 17 }.plan(), 9, 23 * 60 + 42) == """
    Call-out sheet, for paving from 23:42
    Truck  Loads  At plant  Back
        1      1  23:30     00:00 (day +1)
        2      1  23:32     00:00 (day +1)
        3      1  23:52     00:22 (day +1)

    """
}
