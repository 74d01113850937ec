// All of the jobs that tests share. In order, they are:
// - Sample, for a case that's worked out by hand.
// - The files in examples/, with any lines changed.
// - SmallJob, which a test takes as a generated parameter.
// - The busy jobs, whose queues spoil loads.
// - The realistic jobs, which are drawn from a seed.
import random { Rng }
import ./fraction { Fraction, exact }
import ./job { Job }
import ./model
import ./plan { Plan, Row }
import ./units { Degrees, Minutes, Tons, TonsPerHour }

// A job in whole minutes and whole tons. The mix starts at 150 degrees, and loses one each minute
// until the table ends.
pub data Sample {
  total: Int = 100,
  capacity: Int = 20,
  tons_per_hour: Int = 120,
  loading: Int = 2,
  haul: Int = 10,
  back: Int = 8,
  max_trucks: Int = 6,
  hot_minutes: Int = 60,
  table_minutes: Int = 100,
  is_paced: Bool = false,
  cushion: Int = 0,
  extra_trucks: Int = 0,
}

pub fn Sample.plan(self) -> Plan {
  Plan {
    total: Tons(@total),
    capacity: Tons(@capacity),
    tons_per_hour: TonsPerHour(@tons_per_hour),
    loading: Minutes(@loading),
    haul: Minutes(@haul),
    back: Minutes(@back),
    max_trucks: @max_trucks,
    laying_temperature: Degrees(150 - @hot_minutes),
    cooling: [
      Row { minutes: 0, degrees: 150 },
      Row { minutes: Minutes(@table_minutes), degrees: Degrees(150 - @table_minutes) },
    ],
    is_paced: @is_paced,
    cushion: Minutes(@cushion),
    extra_trucks: @extra_trucks,
  }
}

pub fn Sample.text(self) -> Text { @plan().text() }

pub fn Sample.job(self) -> Job { @plan().job() }

const overlay_file: Str = embed "../examples/overlay.job"
const paced_file: Str = embed "../examples/paced.job"

// All of the examples' cooling table but its first row.
pub const later_rows: [Str] = ["after 20 minutes", "after 40 minutes", "after 90 minutes"]

// The text of examples/overlay.job. Each change is a line, which takes the place of the one with
// its name, or else goes at the end. The lines that are named in `without` are left out.
pub fn overlay(changes: [Str] = [], without: [Str] = []) -> Text {
  changed(overlay_file, changes, without)
}

// The same for examples/paced.job.
pub fn paced_overlay(changes: [Str]) -> Text { changed(paced_file, changes, []) }

fn changed(file: Str, changes: [Str], without: [Str]) -> Text {
  var lines = file.lines().map(line => Text(line))
  for name in without {
    _ = lines.remove(find_line(lines, name) else panic("there's no such line"))
  }

  for change in changes {
    if find_line(lines, change.cut(':').0) is some(at) {
      lines[at] = change
    } else {
      lines.push(change)
    }
  }

  lines.join("\n") + "\n"
}

fn find_line(lines: [Text], name: Str) -> Int? {
  lines.find_where(line => line.starts_with("{name}:"))
}

expect overlay() == overlay_file
expect changed("a: 1\nb: 2\nc: 3\n", ["d: 4", "a: 5"], ["b"]) == "a: 5\nc: 3\nd: 4\n"

type Total = Int where 1 <= it <= 70
type Capacity = Int where 1 <= it <= 9
type Rate = Int where 1 <= it <= 3
type Short = Int where 0 <= it <= 3
type Long = Int where 0 <= it <= 9
type Spare = Int where -1 <= it <= 12
pub type SmallFleet = Int where 1 <= it <= 12

pub data SmallJob {
  total: Total,
  capacity: Capacity,
  tons_per_minute: Rate,
  loading: Short,
  haul: Long,
  back: Long,
  hot_after_haul: Spare,
  table_after_haul: Spare,
  max_trucks: SmallFleet,
  is_paced: Bool,
  cushion_if_paced: Short,
}

pub fn SmallJob.plan(self) -> Plan {
  Sample {
    total: @total,
    capacity: @capacity,
    tons_per_hour: 60 * @tons_per_minute,
    loading: @loading,
    haul: @haul,
    back: @back,
    max_trucks: @max_trucks,
    hot_minutes: @haul + @hot_after_haul,
    table_minutes: max(@haul + @table_after_haul, 1),
    is_paced: @is_paced,
    cushion: if @is_paced { @cushion_if_paced } else { 0 },
  }.plan()
}

// Jobs that are long enough for trucks to come round again, and for queues to spoil loads
// unless they're paced.
pub fn busy_jobs() -> List<Plan> {
  var plans = List<Plan>()
  for total in [18, 41] {
    for loading in [0, 1, 3, 4] {
      for back in [0, 2, 7] {
        for hot_minutes in [4, 5, 7, 9, 14] {
          plans.push(
            Sample {
              total,
              capacity: 3,
              tons_per_hour: 60,
              loading,
              haul: 4,
              back,
              max_trucks: 9,
              hot_minutes,
            }.plan()
          )
        }
      }
    }
  }

  paced = plans.map(plan => Plan { ..plan, is_paced: true })
  plans + paced + paced.map(plan => Plan { ..plan, cushion: 3 })
}

// Their queues spoil loads, so extra trucks often stop the paver, as they seldom do in drawn jobs.
pub fn busy_jobs_with_extra_trucks() -> List<Plan> {
  var plans = busy_jobs()
  for i, edit plan in plans { plan.extra_trucks = 1 + i % 7 }
  plans
}

// One job like a real one, under each rule of dispatch. It may have decimals, a laying time such as
// 6 2/3 minutes, and a cooling table with several slopes. Ties seldom come up by chance, so some
// jobs are moved onto or beside one.
pub fn draw_plans(seed: u64) -> List<Plan> {
  var rng = random.new(seed)
  prompt = draw_plan(edit rng)
  [prompt, with_pacing(edit rng, prompt)]
}

// The same jobs each time, so that coverage.tests can say what they cover.
pub fn realistic_jobs() -> List<Plan> {
  var plans = List<Plan>()
  for seed in 0..200 { plans.append(draw_plans(u64(seed))) }
  plans
}

fn draw_plan(edit rng: Rng) -> Plan {
  grain = [1, 1, 25, 100][rng.below(4)]
  capacity = Tons.units(hundredths(edit rng, 8, 30, grain))
  part_load = if rng.below(3) == 0 { 0 } else { rng.below(capacity.units) }
  rate = if rng.below(4) == 0 { 18_000 } else { hundredths(edit rng, 60, 300, grain) }
  cooling = draw_table(edit rng, grain)
  range = cooling[0].degrees - cooling[cooling.size - 1].degrees
  var plan = Plan {
    total: capacity * (1 + rng.below(20)) - Tons.units(part_load),
    capacity,
    tons_per_hour: TonsPerHour.units(rate),
    loading: Minutes.units(hundredths(edit rng, 0, 6, grain)),
    haul: Minutes.units(hundredths(edit rng, 0, 20, grain)),
    back: Minutes.units(hundredths(edit rng, 0, 15, grain)),
    max_trucks: 1 + rng.below(12),
    laying_temperature: cooling[0].degrees - Degrees.units(rng.below(range.units + 500)),
    cooling,
  }

  if rng.below(3) == 0 { plan.back = return_near_a_tie(edit rng, plan) }
  if rng.below(3) == 0 {
    plan.laying_temperature = temperature_near_a_tie(edit rng, plan)
  }

  if rng.below(2) == 0 { plan.paving_starts = rng.below(24 * 60) }
  plan
}

fn with_pacing(edit rng: Rng, prompt: Plan) -> Plan {
  var plan = Plan { ..prompt, is_paced: true }

  // A plant that's only a little slow needs a head start that the mix may well survive.
  if rng.below(3) == 0 {
    laying = model.minutes_to_lay(plan, plan.capacity).hundredths_below()
    plan.loading = Minutes.units(laying + rng.below([3, 100][rng.below(2)]))
  }

  if rng.below(3) > 0 { plan.cushion = Minutes.units(hundredths(edit rng, 0, 10, 1)) }

  // A truck comes back with just the cushion to spare, or just too little.
  if rng.below(3) == 0 {
    near_a_tie = return_near_a_tie(edit rng, plan)
    if near_a_tie >= plan.cushion { plan.back = near_a_tie - plan.cushion }
  }

  // The held load is just hot enough, or just too cold.
  age = exact(plan.haul).plus(model.wanted_hold(plan))
  if rng.below(3) == 0 and model.degrees_after(plan, age) is some(degrees) {
    plan.laying_temperature = Degrees.units(degrees.hundredths_below() + rng.below(2))
  }

  plan
}

// A number from `low` to `high`, as a count of hundredths that's a multiple of `grain`.
fn hundredths(edit rng: Rng, low: Int, high: Int, grain: Int) -> Int {
  100 * low + grain * rng.below(100 * (high - low) / grain + 1)
}

fn draw_table(edit rng: Rng, grain: Int) -> List<Row> {
  var row = Row { minutes: 0, degrees: Degrees.units(hundredths(edit rng, -10, 320, grain)) }
  var rows: List<Row> = [row]
  for _ in 0..rng.below(8) {
    row.minutes += Minutes.units(hundredths(edit rng, 1, 30, grain))
    if rng.below(5) > 0 {
      row.degrees -= Degrees.units(hundredths(edit rng, 0, 15, grain))
    }

    rows.push(row)
  }

  rows
}

// A return time that brings a truck back just in time, or just too late.
fn return_near_a_tie(edit rng: Rng, plan: Plan) -> Minutes {
  one_load = model.minutes_to_lay(plan, plan.capacity)
  out = plan.loading + plan.haul
  loads = exact(out).over(one_load).hundredths_above().ceil_div(100) + rng.below(2)
  Minutes.units(one_load.times(Fraction(loads)).hundredths_below() + rng.below(2)) - out
}

// A laying temperature that one load just meets, or just misses.
fn temperature_near_a_tie(edit rng: Rng, plan: Plan) -> Degrees {
  deliveries = model.play(plan.without_cooling(), 1 + rng.below(plan.max_trucks)).deliveries
  load = deliveries[rng.below(deliveries.size)]
  degrees =
    model.degrees_after(plan, load.turn.minus(load.loaded_at)) else return plan.laying_temperature
  Degrees.units(degrees.hundredths_below() + rng.below(2))
}
