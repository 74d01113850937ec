// Words the search's answer for the planner.
import unicode
import ./booking { Booking }
import ./job { Fleet, Job, laying_time }
import ./obstacles { Obstacle }
import ./prose { paragraph }
import ./search { Search }
import ./simulation { Run }
import ./tally { Tally }
import ./units { Ticks, Tons }
import ./verdict { Verdict }

// Why loads were rejected after a wait, in the words for their tons and for the loads themselves.
table Fate       | of_tons: Str                | of_loads: Str {
  too_cold       | "cool too much"             | "spoil"
  past_the_table | "outlast the cooling table" | "outlast the cooling table"
}

// The comparison's columns, from left to right.
table Column    | heading: Str    | unit: Str | align: unicode.Align {
  trucks        | "Trucks"        | ""        | :right
  paver         | "Paver"         | ""        | :left
  stopped       | "Stopped"       | "(min)"   | :right
  rejected      | "Rejected"      | "(tons)"  | :right
  shortest_wait | "Shortest wait" | "(min)"   | :right
  longest_wait  | "Longest wait"  | "(min)"   | :right
  finish        | "Finish"        | "(min)"   | :right
}

// The report's first paragraph.
pub fn opening(job: Job, found: Search, verdict: Verdict) -> Text {
  finding(job, found, verdict) + extra_trucks(job, verdict.booked) + pacing(job)
}

// The smallest fleet that works, or else why there's none, and whether pacing would help.
fn finding(job: Job, found: Search, verdict: Verdict) -> Text {
  if found.smallest is some(fleet) {
    answer = headline(job, "The smallest fleet that {goal(job)} is {trucks(fleet)}.")
    rejected = found.tally_of(fleet).rejected
    if rejected == 0 { return answer }
    return answer + paragraph("But {waste(job, rejected)} in its queue, and are rejected.")
  }

  var text = headline(job, "No fleet within the limit of {trucks(job.max_trucks)} {goal(job)}.")
  for obstacle in verdict.reasons { text += paragraph(explain(job, obstacle), bullet: "- ") }
  if found.tally_of(found.best()).start is not none {
    text += "The paver is stopped for the least time with {trucks(found.best())}.\n"
  }

  if verdict.paced_fleet is some(fleet) {
    text += paragraph("With \"dispatch: paced\", {trucks(fleet)} would keep the paver moving.")
  }

  text
}

// If the table's last row is still hot enough, a load can only be rejected for being older than
// that.
fn fate(job: Job) -> Fate {
  if job.cooling.last().temperature >= job.laying_temperature { :past_the_table } else { :too_cold }
}

fn waste(job: Job, rejected: Tons) -> Text { "{brief(rejected)} tons {fate(job).of_tons}" }

fn goal(job: Job) -> Text {
  if job.cushion == 0 { return "keeps the paver moving" }
  "keeps the paver moving with {minutes(job, job.cushion)} to spare"
}

// With no cushion it's one line, even if a huge limit takes it past the edge of the page.
fn headline(job: Job, sentence: Str) -> Text {
  if job.cushion == 0 { "{sentence}\n" } else { paragraph(sentence) }
}

// What to book, why that's fewer trucks than were asked for, if it is, and what it wastes.
fn extra_trucks(job: Job, booked: Booking?) -> Text {
  Booking { fleet, extra, tally, cut } = booked else return ""
  if extra == 0 and cut is :by_limit { return paragraph("Your limit allows no extra trucks.") }
  var text: Text = if extra == 0 {
    "Book no extra trucks."
  } else {
    "Book {trucks(fleet)}. That's {extra.with_commas()} extra, and it also keeps the paver moving."
  }

  match cut {
    :uncut => {}
    :by_limit => text += " Your limit allows no more."
    :by_failure(next, _) => text += " With {trucks(next)}, the paver would stop."
  }

  if extra == 0 or tally.rejected == 0 { return paragraph(text) }
  paragraph(text) + paragraph(
    "With {trucks(fleet)}, {waste(job, tally.rejected)} in the queue, and are rejected."
  )
}

fn pacing(job: Job) -> Text {
  if job.dispatch is :prompt { return "" }
  var text = "Loads are paced {minutes(job, job.loading_gap())} apart."
  if job.hold() > 0 { text += " The first is held for {minutes(job, job.hold())}." }
  paragraph(text)
}

fn explain(job: Job, obstacle: Obstacle) -> Text {
  match obstacle {
    :cannot_wait => """
      The mix can't wait. The first load would be held for {minutes(job, job.wanted_hold())}, and
      would {fate(job).of_loads}. So it isn't held.
      """
    :arrives_cold(degrees) => {
      or_less = if job.cooling.last().age < job.haul_time { " or less" } else { "" }
      """
        The mix is down to {brief(degrees)} degrees{or_less} by the time that it arrives, which is
        below the laying temperature of {brief(job.laying_temperature)}. Every load is rejected.
        """
    }
    :table_ends_on_the_road => """
      The haul takes {minutes(job, job.haul_time)}, but the cooling table ends at
      {minutes(job, job.cooling.last().age)}. Every load is rejected.
      """
    :slow_plant => """
      The plant is too slow. It takes {minutes(job, job.loading_time)} to fill a truck, and the
      paver lays that load in {minutes(job, laying_time(job.capacity), :down)}. More trucks can't help.
      """
    :too_few_trucks(fewest) => """
      There are too few trucks. A round trip takes {minutes(job, job.held_round_trip())}, and
      {bottleneck(job)}, so this job needs at least {trucks(fewest)}.
      """
    :spoils_in_queue(fewest) => """
      Loads {fate(job).of_loads} in the queue. It takes {trucks(fewest)} to supply the paver, but
      from there up to the limit, loads wait so long that they're rejected, and the paver runs out
      of mix.
      """
    :also_spoils(fewest, trial) => """
      Loads also {fate(job).of_loads} in the queue. Even with {trucks(fewest)},
      {brief(trial.rejected)} tons are rejected, and the paver stops. Raise the limit to see whether
      a larger fleet works.
      """
  }
}

// What the trucks have to keep up with, which is the slower of the plant and the paver.
fn bottleneck(job: Job) -> Text {
  laying = laying_time(job.capacity)
  if job.loading_time > laying {
    "the plant fills a truck every {minutes(job, job.loading_time)}"
  } else {
    "a load lasts the paver {minutes(job, laying)}"
  }
}

// A row for each fleet that was tried. The shortest wait is only shown if there's a cushion.
pub fn comparison(job: Job, found: Search) -> Text {
  columns = Column.all.filter(column => column is not :shortest_wait or job.cushion > 0)
  var rows: List<List<Text>> = [
    columns.map(column => Text(column.heading)),
    columns.map(column => Text(column.unit)),
  ]
  for i, tally in found.tallies {
    rows.push(columns.map(column => column.entry(job, i + 1, tally)))
  }

  var text = unicode.format_table(rows, columns.map(column => column.align))
  if found.is_saturated {
    text += "Any larger fleet does just the same as {trucks(found.tallies.size)}.\n"
  }

  text
}

fn Column.entry(self, job: Job, fleet: Fleet, tally: Tally) -> Text {
  match self {
    :trucks => "{fleet}"
    :paver => paver_outcome(tally)
    :stopped => cell(job, tally.stopped_time, :up)
    :rejected => tally.rejected.text().with_commas()
    :shortest_wait => cell(job, tally.shortest_wait, :down)
    :longest_wait => cell(job, tally.longest_wait)
    :finish => tally.finish.map(finish => cell(job, finish)) else "-"
  }
}

fn paver_outcome(tally: Tally) -> Text {
  if tally.start is none { return "never starts" }
  if tally.stops == 0 { return "keeps moving" }
  if tally.stops == 1 { "stops once" } else { "stops {tally.stops.with_commas()} times" }
}

// How one fleet does, and where its tons go.
pub fn account(job: Job, fleet: Fleet, tally: Tally) -> Text {
  var summary = "With {trucks(fleet)}, the paver {paver_outcome(tally)}"
  if tally.stops > 0 {
    summary += ", for {minutes(job, tally.stopped_time, :up)} in all"
  }

  if tally.start is some(start) and tally.finish is some(finish) {
    summary += ". It starts at minute {brief(job.to_minutes(start, :half_up))}"
    summary += " and finishes at minute {brief(job.to_minutes(finish, :half_up))}"
  }

  rows: List<List<Text>> = [
    ["  Laid", tally.laid.text().with_commas(), "tons"],
    ["  Rejected", tally.rejected.text().with_commas(), "tons"],
    ["  Left over", tally.left_over.text().with_commas(), "tons"],
    [
      "  Loaded",
      tally.loaded.text().with_commas(),
      "tons, in {tally.load_count.with_noun("load")}",
    ],
  ]
  paragraph("{summary}.") + unicode.format_table(rows, [:left, :right])
}

// A row for each load, with the minute at which each part of its trip happens.
pub fn load_list(job: Job, run: Run) -> Text {
  var rows: List<List<Text>> = [
    ["Load", "Truck", "Loaded", "Arrives", "Turn", "Leaves", "Back", "Degrees", "Tons laid"],
  ]
  for i, load in run.loads {
    rows.push([
      "{i + 1}",
      "{run.truck(i)}",
      cell(job, load.leaves_plant),
      cell(job, load.arrives),
      cell(job, load.turn),
      cell(job, load.leaves_paver),
      cell(job, load.returns),
      load.temperature.map(degrees => degrees.text()) else "unknown",
      if load.is_rejected { "rejected" } else { load.laid.text().with_commas() },
    ])
  }

  unicode.format_table(rows, List.filled(rows[0].size, unicode.Align.right))
}

// Warns if any of these runs rejected a load that was hot enough for all the table says.
pub fn table_warning(job: Job, tallies: [Tally]) -> Text? {
  if fate(job) is :too_cold or tallies.all(tally => tally.loads_past_table == 0) { return none }
  paragraph("""
    Note: some loads were rejected only because they were older than the cooling table, which ends
    at {minutes(job, job.cooling.last().age)}. A longer table may change these results.
    """)
}

fn trucks(count: Int) -> Text { count.with_noun("truck") }

fn brief<D: Decimal>(number: D) -> Text { number.text().without_trailing_zeros().with_commas() }

// A stop's length is rounded up, so that it's never shown as 0.
fn minutes(job: Job, time: Ticks, rounding: Round = :half_up) -> Text {
  count = job.to_minutes(time, rounding)
  if count == 1 { "1 minute" } else { "{brief(count)} minutes" }
}

fn cell(job: Job, time: Ticks, rounding: Round = :half_up) -> Text {
  job.to_minutes(time, rounding).text().with_commas()
}
