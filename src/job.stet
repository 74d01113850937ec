// A paving job, with its times in ticks.
//
// A load seldom takes a whole number of minutes to lay: 20 tons at 180 tons an hour take 6 2/3. If
// that were rounded, a truck that's just in time could seem late. So a tick is a hundredth of a
// minute divided by the paver's rate in hundredths, which makes every time a whole number.
import ./cooling { Cooling, gives_one_answer }
import ./units { Degrees, Minutes, Ticks, TimeOfDay, Tons, TonsPerHour }

// An hour has 6,000 hundredths of a minute, and the rate cancels out.
pub const ticks_per_hundredth_of_a_ton = 6000

pub type Fleet = Int where it >= 1
pub type ExtraTrucks = Int where it >= 0

// A prompt plant fills each truck as soon as it can. A paced one goes no faster than the paver.
pub type Dispatch = prompt | paced

// A job whose size hasn't been checked yet.
pub data Draft {
  total: Tons,
  capacity: Tons,
  paver_rate: TonsPerHour,
  loading_time: Ticks,
  haul_time: Ticks,
  return_time: Ticks,
  max_trucks: Fleet,
  laying_temperature: Degrees,
  cooling: Cooling,
  dispatch: Dispatch = :prompt,
  cushion: Ticks = 0,  // How long before its turn each load has to arrive.
  paving_starts: TimeOfDay? = none,
  extra_trucks: ExtraTrucks = 0,  // How many to book on top of the smallest fleet.
}
  where total > 0 and capacity > 0 and paver_rate > 0,
    loading_time >= 0 and haul_time >= 0 and return_time >= 0,
    cushion >= 0 and (dispatch is :paced or cushion == 0)

pub type Job = Draft where it.is_countable()

// Returns none if there are too many ticks to count.
pub fn to_ticks(minutes: Minutes, paver_rate: TonsPerHour) -> Ticks? {
  minutes.units.checked_mul(paver_rate.units)
}

pub fn Job.to_minutes(self, time: Ticks, rounding: Round) -> Minutes {
  claim never panics

  // A time is shown to within a hundredth of a minute, and one that's rounded up is never 0.
  spec error = result.units * @paver_rate.units - time
  claim -@paver_rate.units < error < @paver_rate.units
  claim if rounding is :up and time > 0 { error >= 0 and result > 0 }
  claim if rounding is :half_up { -@paver_rate.units <= 2 * error <= @paver_rate.units }

  Minutes.units(time.mul_div(1, @paver_rate.units, rounding) else panic("dividing can't overflow"))
}

pub fn laying_time(tons: Tons) -> Ticks { tons.units * ticks_per_hundredth_of_a_ton }

// The two ways into ticks agree: the paver lays an hour's tons in 60 minutes.
pub proof fn an_hours_tons_take_an_hour(paver_rate: TonsPerHour) {
  claim if to_ticks(60, paver_rate) is some(hour) {
    hour == laying_time(Tons.units(paver_rate.units))
  }
}

// Minutes from the job file come back out unchanged.
pub proof fn minutes_round_trip(job: Job, minutes: Minutes, rounding: Round) {
  claim if to_ticks(minutes, job.paver_rate) is some(time) {
    job.to_minutes(time, rounding) == minutes
  }
}

// How many loads the job takes if none is rejected.
pub fn Job.loads_needed(self) -> Int {
  claim (result - 1) * @capacity.units < @total.units <= result * @capacity.units

  @total.units.ceil_div(@capacity.units)
}

// How long a truck takes to load, drive out, unload and return, if it never waits.
pub fn Job.round_trip(self) -> Ticks {
  claim never panics

  @loading_time + @haul_time + laying_time(@capacity) + @return_time
}

// The longer of loading and laying, which is the fastest that a site can keep going.
pub fn Job.time_per_load(self) -> Ticks { max(@loading_time, laying_time(@capacity)) }

// The least time from the start of one loading to the start of the next.
pub fn Job.loading_gap(self) -> Ticks {
  match @dispatch {
    :prompt => @loading_time
    :paced => @time_per_load()
  }
}

// How far a slow plant falls behind the paver by the last load.
fn Draft.head_start(self) -> i128 {
  lag = max(i128(@loading_time) - i128(@capacity.units) * ticks_per_hundredth_of_a_ton, 0)
  lag * (@total.units.ceil_div(@capacity.units) - 1)
}

// How long the paver would hold the first load, if mix didn't cool.
pub fn Job.wanted_hold(self) -> Ticks {
  claim never panics

  spec lag = @loading_time - @capacity.units * ticks_per_hundredth_of_a_ton
  claim if @dispatch is :prompt { result == 0 }
  claim if @dispatch is :paced { result == @cushion + max(lag, 0) * (@loads_needed() - 1) }
  claim result >= @cushion

  match @dispatch {
    :prompt => 0
    :paced => Int(@cushion + @head_start())
  }
}

// Whether a load would be laid, if it queued for this long.
pub fn Job.can_wait(self, wait: Ticks) -> Bool {
  require 0 <= wait <= @wanted_hold()

  claim never panics
  claim every answer: Degrees? {
    if @cooling.gives(@haul_time + wait, answer) {
      result == (answer is some(known) and known >= @laying_temperature)
    }
  } by {
    if @cooling.gives(@haul_time + wait, answer) {
      gives_one_answer(
        @cooling,
        @haul_time + wait,
        answer,
        @cooling.temperature_at(@haul_time + wait),
      )
    }
  }

  @cooling.temperature_at(@haul_time + wait) is some(degrees) and degrees >= @laying_temperature
}

// How long the paver holds the first load before it starts.
pub fn Job.hold(self) -> Ticks {
  claim never panics
  claim result == 0 or (result == @wanted_hold() and @can_wait(result))
  claim result == @wanted_hold() or not @can_wait(@wanted_hold())

  if @can_wait(@wanted_hold()) { @wanted_hold() } else { 0 }
}

// When the first load has its turn.
pub fn Job.earliest_start(self) -> Ticks { @loading_time + @haul_time + @hold() }

// How long the first truck takes to come back, if its load is laid.
pub fn Job.held_round_trip(self) -> Ticks { @round_trip() + @hold() }

// The same job with a paced plant. It's none if that job would be refused, for too long a hold.
pub fn Job.paced(self) -> Job? {
  claim (result is not none) == Draft { ..self, dispatch: :paced }.is_countable()
  claim if result is some(other) {
    other.dispatch is :paced and Draft { ..other, dispatch: @dispatch } == self
  }

  Job.of(Draft { ..self, dispatch: :paced })
}

// Whether the times and tons of every fleet's run fit in an Int. If a job needs n loads, a run
// takes at most the hold, n round trips and n * n loads, as run_limits.stet proves.
pub fn Draft.is_countable(self) -> Bool {
  claim never panics

  // A job is refused only if those limits are too large.
  spec needed = @total.units.ceil_div(@capacity.units)
  spec trip =
    @loading_time + @haul_time + @capacity.units * ticks_per_hundredth_of_a_ton + @return_time
  spec lag = max(@loading_time - @capacity.units * ticks_per_hundredth_of_a_ton, 0)
  spec held = if @dispatch is :paced { @cushion + lag * (needed - 1) } else { 0 }
  claim result
    == (held + needed * trip <= Int.max_value()
      and needed * needed * @capacity.units <= Int.max_value())

  loads = i128(@total.units.ceil_div(@capacity.units))
  round_trip =
    i128(@capacity.units) * ticks_per_hundredth_of_a_ton + @loading_time + @haul_time + @return_time
  hold = if @dispatch is :paced { @cushion + @head_start() } else { 0 }
  round_trip <= (Int.max_value() - hold).floor_div(loads)
    and loads * @capacity.units <= Int.max_value() / loads
}

pub proof fn counts_fit(job: Job) {
  claim job.wanted_hold() + job.loads_needed() * job.round_trip() <= Int.max_value()
  claim job.loads_needed() * job.loads_needed() * job.capacity.units <= Int.max_value()
}
