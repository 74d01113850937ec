// What the report has to say, by the model alone. Spacing is left to the tests of whole reports, so
// these texts have one space between words.
import ./fraction { Fraction, exact }
import ./model { Story }
import ./plan { Plan }

type Number = Decimal(2)

pub fn squeezed(text: Str) -> Text { text.words().map(word => Text(word)).join(" ") }

fn figure(hundredths: Int) -> Text { Number.units(hundredths).text().with_commas() }

fn nearest(minutes: Fraction) -> Text { figure(minutes.nearest_hundredths()) }

fn short(hundredths: Int) -> Text { figure(hundredths).trim_suffix("0").trim_suffix(".0") }

fn in_words(hundredths: Int) -> Text {
  "{short(hundredths)} {if hundredths == 100 { "minute" } else { "minutes" }}"
}

fn outcome(story: Story) -> Text {
  match story.stops {
    0 => if story.laid == 0 { "never starts" } else { "keeps moving" }
    1 => "stops once"
    else => "stops {story.stops} times"
  }
}

// The smallest fleet that works, or else the smallest of those that stop for the least time.
pub fn best_fleet(stories: [Story]) -> Int {
  if stories.find_where(story => story.works) is some(index) { return index + 1 }

  var best = 0
  for i, story in stories {
    if story.stopped_minutes.is_below(stories[best].stopped_minutes) { best = i }
  }

  best + 1
}

pub fn goal(plan: Plan) -> Text {
  spare: Text = if plan.cushion > 0 { " with {in_words(plan.cushion.units)} to spare" } else { "" }
  "keeps the paver moving{spare}"
}

pub fn headline(plan: Plan, fleet: Int, best: Story) -> Text {
  if not best.works {
    return "No fleet within the limit of {plan.max_trucks.with_noun("truck")} {goal(plan)}."
  }

  answer = "The smallest fleet that {goal(plan)} is {fleet.with_noun("truck")}."
  if best.rejected == 0 { return answer }
  fate = if needs_a_longer_table(plan, [best]) { "outlast" } else { "cool" }
  "{answer} But {short(best.rejected.units)} tons {fate}"
}

// Adds one extra truck at a time, for as long as the limit allows and the fleet works. There's a
// story for each fleet within the limit.
pub fn fleet_to_book(plan: Plan, stories: [Story]) -> Int {
  var fleet = best_fleet(stories)
  for _ in 0..plan.extra_trucks {
    if fleet < plan.max_trucks and stories[fleet].works { fleet += 1 }
  }

  fleet
}

// The first fleet that was asked for, is within the limit, and doesn't work.
pub fn fleet_that_would_stop(plan: Plan, stories: [Story]) -> Int? {
  smallest = best_fleet(stories)
  for fleet in smallest..=min(smallest + plan.extra_trucks, plan.max_trucks) {
    if not stories[fleet - 1].works { return fleet }
  }

  none
}

// What's said about extra trucks.
pub fn booking_lines(plan: Plan, stories: [Story]) -> Text {
  smallest = best_fleet(stories)
  if smallest == plan.max_trucks { return "Your limit allows no extra trucks." }
  cut: Text = if fleet_that_would_stop(plan, stories) is some(too_many) {
    " With {too_many} trucks, the paver would stop."
  } else if smallest + plan.extra_trucks > plan.max_trucks {
    " Your limit allows no more."
  } else {
    ""
  }

  fleet = fleet_to_book(plan, stories)
  if fleet == smallest { return "Book no extra trucks.{cut}" }
  line =
    "Book {fleet} trucks. That's {fleet - smallest} extra, and it also keeps the paver moving.{cut}"
  story = stories[fleet - 1]
  if story.rejected == 0 { return line }
  fate = if needs_a_longer_table(plan, [story]) {
    "outlast the cooling table"
  } else {
    "cool too much"
  }

  squeezed("""
    {line} With {fleet} trucks, {short(story.rejected.units)} tons {fate} in the queue, and are
    rejected.
    """)
}

// The last line of a paced job's opening paragraph.
pub fn pacing(plan: Plan) -> Text {
  laying = model.minutes_to_lay(plan, plan.capacity)
  apart = if laying.is_below(exact(plan.loading)) { exact(plan.loading) } else { laying }
  text = "Loads are paced {in_words(apart.nearest_hundredths())} apart."
  hold = model.hold(plan)
  if hold.top == 0 { return text }
  "{text} The first is held for {in_words(hold.nearest_hundredths())}."
}

// The last line of a prompt job's opening paragraph, if no fleet works but a paced one would.
pub fn pacing_advice(plan: Plan) -> Text? {
  for fleet in 1..=plan.max_trucks {
    if model.play(Plan { ..plan, is_paced: true }, fleet).works {
      return "With \"dispatch: paced\", {fleet} trucks would keep the paver moving."
    }
  }

  none
}

// The reason that has to come first, if the hold was dropped though the mix arrives hot enough.
pub fn dropped_hold(plan: Plan, story: Story) -> Text? {
  wanted = model.wanted_hold(plan)
  if story.laid == 0 or model.hold(plan) == wanted { return none }
  is_ever_cold = plan.cooling.any(reading => reading.degrees < plan.laying_temperature)
  squeezed("""
    - The mix can't wait. The first load would be held for {in_words(wanted.nearest_hundredths())},
    and would {if is_ever_cold { "spoil" } else { "outlast the cooling table" }}. So it isn't held.
    """)
}

// The fleet that's asked for and its run, if the limit is too low for it and it fails as well. It's
// the smallest that would work if mix didn't cool.
pub fn advice_that_fails(plan: Plan) -> (Int, Story)? {
  if plan.is_paced { return none }

  never_cools = plan.without_cooling()
  for fleet in 1..=model.play(never_cools, 1).deliveries.size {
    if not model.play(never_cools, fleet).works { continue }

    story = model.play(plan, fleet)
    return if fleet > plan.max_trucks and story.stops > 0 { (fleet, story) } else { none }
  }

  none
}

// From the end of "too few trucks" to the sentence after the reasons.
pub fn second_reason(plan: Plan, fleet: Int, story: Story) -> Text {
  fate = if needs_a_longer_table(plan, [story]) { "outlast the cooling table" } else { "spoil" }
  squeezed("""
    needs at least {fleet} trucks. - Loads also {fate} in the queue. Even with {fleet} trucks,
    {short(story.rejected.units)} tons are rejected, and the paver stops. Raise the limit to see
    whether a larger fleet works. The paver is stopped
    """)
}

// A fleet's row in the comparison, after its number.
pub fn row(plan: Plan, story: Story) -> Text {
  stopped = figure(story.stopped_minutes.hundredths_above())
  finish = story.finish.map(minutes => nearest(minutes)) else "-"
  var waits = nearest(story.longest_wait)
  if plan.cushion > 0 {
    waits = "{figure(story.shortest_wait.hundredths_below())} {waits}"
  }

  "{outcome(story)} {stopped} {figure(story.rejected.units)} {waits} {finish}"
}

pub fn account(fleet: Int, story: Story) -> Text {
  var text = "With {fleet.with_noun("truck")}, the paver {outcome(story)}"
  if story.stops > 0 {
    text += ", for {in_words(story.stopped_minutes.hundredths_above())} in all"
  }

  if story.start is some(start) and story.finish is some(finish) {
    text += ". It starts at minute {short(start.nearest_hundredths())}"
    text += " and finishes at minute {short(finish.nearest_hundredths())}"
  }

  text += ". Laid {figure(story.laid.units)} tons Rejected {figure(story.rejected.units)} tons"
  text += " Left over {figure(story.left_over.units)} tons Loaded {figure(story.loaded.units)} tons"
  "{text}, in {story.deliveries.size.with_noun("load")}"
}

fn on_the_clock(minutes: Int) -> Text {
  var day = 0, left = minutes
  while left < 0 {
    left += 1440
    day -= 1
  }

  while left >= 1440 {
    left -= 1440
    day += 1
  }

  time = "{(left / 60).zero_pad(2)}:{(left % 60).zero_pad(2)}"
  if day < 0 { "{time} (day -{-day})" } else if day > 0 { "{time} (day +{day})" } else { time }
}

// It's empty if there's no sheet. The trucks that are numbered above `regulars` are extras.
pub fn call_out_sheet(plan: Plan, fleet: Int, regulars: Int, story: Story) -> Text {
  paving_starts = plan.paving_starts else return ""
  start = story.start else return ""
  minute_0 = Fraction(paving_starts).minus(start)
  var text =
    "Call-out sheet, for paving from {on_the_clock(paving_starts)} Truck Loads At plant Back"
  var truck_1_time = ""
  for truck in 1..=fleet {
    loads = story.deliveries.filter(load => load.truck == truck)
    last = loads.last() else continue
    at_plant = minute_0.plus(loads[0].loaded_at).minus(exact(plan.loading))
    back = minute_0.plus(last.leaves).plus(exact(plan.back))
    time = on_the_clock(at_plant.top.floor_div(at_plant.bottom))
    if truck == 1 { truck_1_time = time }
    text += " {truck} {loads.size} {if truck > regulars { truck_1_time } else { time }}"
    text += " {on_the_clock(back.top.ceil_div(back.bottom))}"
  }

  duty = "by from {truck_1_time}, to take any missing truck's turn."
  if fleet == regulars + 1 { text += " Truck {fleet} stands {duty}" }
  if fleet > regulars + 1 { text += " Trucks {regulars + 1} to {fleet} stand {duty}" }
  text
}

pub fn load_list(plan: Plan, story: Story) -> Text {
  var text = "Load Truck Loaded Arrives Turn Leaves Back Degrees Tons laid"
  for i, load in story.deliveries {
    times = [
      load.loaded_at,
      load.arrives,
      load.turn,
      load.leaves,
      load.leaves.plus(exact(plan.back)),
    ]
    degrees = load.degrees.map(known => figure(known.hundredths_below())) else "unknown"
    laid: Text = if load.is_rejected { "rejected" } else { figure(load.laid.units) }
    text += " {i + 1} {load.truck} {times.map(time => nearest(time)).join(" ")} {degrees} {laid}"
  }

  text
}

// Whether a load was rejected that a longer table might have saved.
pub fn needs_a_longer_table(plan: Plan, stories: [Story]) -> Bool {
  plan.cooling.all(reading => reading.degrees >= plan.laying_temperature)
    and stories.any(story => story.rejected > 0)
}
