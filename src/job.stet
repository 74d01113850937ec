// A paving job, with its times in ticks.
//
// A load seldom takes a whole number of minutes to lay: 20 tons at 180 tons an hour take 6 2/3. If
// that were rounded, a truck that's just in time could seem late. So a tick is a hundredth of a
// minute divided by the paver's rate in hundredths, which makes every time a whole number.
import ./cooling { Cooling }
import ./units { Degrees, Minutes, Ticks, Tons, TonsPerHour }

// An hour has 6,000 hundredths of a minute, and the rate cancels out.
pub const ticks_per_hundredth_of_a_ton = 6000

pub type Fleet = Int where it >= 1

pub data Job {
  total: Tons,
  capacity: Tons,
  paver_rate: TonsPerHour,
  loading_time: Ticks,
  haul_time: Ticks,
  return_time: Ticks,
  max_trucks: Fleet,
  laying_temperature: Degrees,
  cooling: Cooling,
}
  where total > 0 and capacity > 0 and paver_rate > 0,
    loading_time >= 0 and haul_time >= 0 and return_time >= 0,
    is_countable(total, capacity, loading_time, haul_time, return_time)

// Returns none if there are too many ticks to count.
pub fn to_ticks(minutes: Minutes, paver_rate: TonsPerHour) -> Ticks? {
  minutes.units.checked_mul(paver_rate.units)
}

pub fn Job.to_minutes(self, time: Ticks, rounding: Round) -> Minutes {
  Minutes.units(time.mul_div(1, @paver_rate.units, rounding) else panic("dividing can't overflow"))
}

pub fn laying_time(tons: Tons) -> Ticks { tons.units * ticks_per_hundredth_of_a_ton }

// How many loads the job takes if none is rejected.
pub fn Job.loads_needed(self) -> Int {
  claim (result - 1) * @capacity.units < @total.units <= result * @capacity.units

  @total.units.ceil_div(@capacity.units)
}

// How long a truck takes to load, drive out, unload and return, if it never waits.
pub fn Job.round_trip(self) -> Ticks {
  claim never panics

  @loading_time + @haul_time + laying_time(@capacity) + @return_time
}

// Whether the times and tons of every fleet's run fit in an Int. If a job needs n loads, a run
// takes at most n round trips and n * n loads, as run_limits.stet proves.
pub fn is_countable(
  total: Tons,
  capacity: Tons,
  loading_time: Ticks,
  haul_time: Ticks,
  return_time: Ticks,
) -> Bool {
  require total > 0 and capacity > 0

  claim never panics

  loads = i128(total.units.ceil_div(capacity.units))
  round_trip =
    i128(capacity.units) * ticks_per_hundredth_of_a_ton + loading_time + haul_time + return_time
  round_trip <= Int.max_value() / loads and loads * capacity.units <= Int.max_value() / loads
}

pub proof fn counts_fit(job: Job) {
  claim job.loads_needed() * job.round_trip() <= Int.max_value()
  claim job.loads_needed() * job.loads_needed() * job.capacity.units <= Int.max_value()
}
