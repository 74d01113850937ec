// Draws jobs like real ones: with decimals, laying times such as 6 2/3 minutes, and cooling tables
// with several slopes. Ties seldom come up by chance, so some jobs are moved onto or beside one.
import random { Rng }
import ./fraction { Fraction, exact }
import ./model
import ./sample_jobs { Plan, Row }
import ./units { Degrees, Minutes, Tons, TonsPerHour }

fn draw_plan(edit rng: Rng) -> Plan {
  grain = [1, 1, 25, 100][rng.below(4)]
  capacity = Tons.units(hundredths(edit rng, 8, 30, grain))
  part_load = if rng.below(3) == 0 { 0 } else { rng.below(capacity.units) }
  rate = if rng.below(4) == 0 { 18_000 } else { hundredths(edit rng, 60, 300, grain) }
  cooling = draw_table(edit rng, grain)
  range = cooling[0].degrees - cooling[cooling.size - 1].degrees
  var plan = Plan {
    total: capacity * (1 + rng.below(20)) - Tons.units(part_load),
    capacity,
    tons_per_hour: TonsPerHour.units(rate),
    loading: Minutes.units(hundredths(edit rng, 0, 6, grain)),
    haul: Minutes.units(hundredths(edit rng, 0, 20, grain)),
    back: Minutes.units(hundredths(edit rng, 0, 15, grain)),
    max_trucks: 1 + rng.below(12),
    laying_temperature: cooling[0].degrees - Degrees.units(rng.below(range.units + 500)),
    cooling,
  }

  if rng.below(3) == 0 { plan.back = return_near_a_tie(edit rng, plan) }
  if rng.below(3) == 0 {
    plan.laying_temperature = temperature_near_a_tie(edit rng, plan)
  }

  if rng.below(2) == 0 { plan.paving_starts = rng.below(24 * 60) }
  plan
}

// One job, under each rule of dispatch.
pub fn draw_plans(seed: u64) -> List<Plan> {
  var rng = random.new(seed)
  prompt = draw_plan(edit rng)
  [prompt, with_pacing(edit rng, prompt)]
}

fn with_pacing(edit rng: Rng, prompt: Plan) -> Plan {
  var plan = Plan { ..prompt, is_paced: true }

  // A plant that's only a little slow needs a head start that the mix may well survive.
  if rng.below(3) == 0 {
    laying = model.minutes_to_lay(plan, plan.capacity).hundredths_below()
    plan.loading = Minutes.units(laying + rng.below([3, 100][rng.below(2)]))
  }

  if rng.below(3) > 0 { plan.cushion = Minutes.units(hundredths(edit rng, 0, 10, 1)) }

  // A truck comes back with just the cushion to spare, or just too little.
  if rng.below(3) == 0 {
    near_a_tie = return_near_a_tie(edit rng, plan)
    if near_a_tie >= plan.cushion { plan.back = near_a_tie - plan.cushion }
  }

  // The held load is just hot enough, or just too cold.
  age = exact(plan.haul).plus(model.wanted_hold(plan))
  if rng.below(3) == 0 and model.degrees_after(plan, age) is some(degrees) {
    plan.laying_temperature = Degrees.units(degrees.hundredths_below() + rng.below(2))
  }

  plan
}

// The same jobs each time, so that a test below can say what they cover.
pub fn realistic_jobs() -> List<Plan> {
  var plans = List<Plan>()
  for seed in 0..200 { plans.append(draw_plans(u64(seed))) }
  plans
}

// A number from `low` to `high`, as a count of hundredths that's a multiple of `grain`.
fn hundredths(edit rng: Rng, low: Int, high: Int, grain: Int) -> Int {
  100 * low + grain * rng.below(100 * (high - low) / grain + 1)
}

fn draw_table(edit rng: Rng, grain: Int) -> List<Row> {
  var row = Row { minutes: 0, degrees: Degrees.units(hundredths(edit rng, -10, 320, grain)) }
  var rows: List<Row> = [row]
  for _ in 0..rng.below(8) {
    row.minutes += Minutes.units(hundredths(edit rng, 1, 30, grain))
    if rng.below(5) > 0 {
      row.degrees -= Degrees.units(hundredths(edit rng, 0, 15, grain))
    }

    rows.push(row)
  }

  rows
}

// A return time that brings a truck back just in time, or just too late.
fn return_near_a_tie(edit rng: Rng, plan: Plan) -> Minutes {
  one_load = model.minutes_to_lay(plan, plan.capacity)
  out = plan.loading + plan.haul
  loads = exact(out).over(one_load).hundredths_above().ceil_div(100) + rng.below(2)
  Minutes.units(one_load.times(Fraction(loads)).hundredths_below() + rng.below(2)) - out
}

// A laying temperature that one load just meets, or just misses.
fn temperature_near_a_tie(edit rng: Rng, plan: Plan) -> Degrees {
  deliveries = model.play(plan.without_cooling(), 1 + rng.below(plan.max_trucks)).deliveries
  load = deliveries[rng.below(deliveries.size)]
  degrees =
    model.degrees_after(plan, load.turn.minus(load.loaded_at)) else return plan.laying_temperature
  Degrees.units(degrees.hundredths_below() + rng.below(2))
}

fn has_a_load(story: model.Story, is_wanted: fn(model.Delivery) -> Bool) -> Bool {
  story.deliveries.any(is_wanted)
}

test "the realistic jobs cover every kind of run" {
  var runs = List<(Plan, model.Story)>()
  for plan in realistic_jobs() {
    for fleet in 1..=plan.max_trucks { runs.push((plan, model.play(plan, fleet))) }
  }

  hundredth = Fraction(1, 100)
  counts = [
    runs.count(((_, story)) => story.works and story.left_over > 0),
    runs.count(((_, story)) => story.works and story.rejected > 0),
    runs.count(((_, story)) => story.stops > 1 and story.rejected > 0),
    runs.count(((_, story)) => story.laid == 0),
    runs.count(((plan, story)) => story.works and plan.cushion > 0),
    runs.count(((plan, story)) => story.shortest_wait.hundredths_below() == plan.cushion.units - 1),
    runs.count(((plan, story)) => story.works and model.hold(plan).top > 0),
    runs.count(((plan, story)) => story.stops > 0 and model.hold(plan).top > 0),
    runs.count(((_, story)) => story.stops > 0 and story.stopped_minutes.is_below(hundredth)),
    runs.count(((plan, _)) => model.minutes_to_lay(plan, plan.capacity).bottom % 3 == 0),
    runs.count(((_, story)) => story.laid > 0 and has_a_load(story, load => load.degrees is none)),
    runs.count(
      ((plan, story)) => plan.cooling.size > 3 and has_a_load(story, load => {
        not load.is_rejected
          and exact(plan.cooling[2].minutes).is_below(load.turn.minus(load.loaded_at))
      })
    ),
    runs.count(((plan, story)) => has_a_load(story, load => {
      load.degrees == exact(plan.laying_temperature)
    })),
    runs.count(((plan, story)) => has_a_load(story, load => {
      load.degrees.map(degrees => degrees.hundredths_below()) == plan.laying_temperature.units - 1
    })),
  ]
  expect counts.all(count => count >= 3)
}
