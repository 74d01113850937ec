// Jobs for the tests.
import ./job { Job }
import ./job_file
import ./units { Degrees, Minutes, Tons, TonsPerHour }

pub data Row { minutes: Minutes, degrees: Degrees }

// A job as a planner writes it.
pub data Plan {
  total: Tons,
  capacity: Tons,
  tons_per_hour: TonsPerHour,
  loading: Minutes,
  haul: Minutes,
  back: Minutes,
  max_trucks: Int,
  laying_temperature: Degrees,
  cooling: List<Row>,
  is_paced: Bool = false,
  cushion: Minutes = 0,
  paving_starts: Int? = none,  // In minutes since midnight.
  extra_trucks: Int = 0,
}

pub fn Plan.text(self) -> Text {
  var text = """
    total tons: {@total}
    truck tons: {@capacity}
    paver tons per hour: {@tons_per_hour}
    loading minutes: {@loading}
    haul minutes: {@haul}
    return minutes: {@back}
    max trucks: {@max_trucks}
    laying temperature: {@laying_temperature}
    """
  for row in @cooling { text += "\nafter {row.minutes} minutes: {row.degrees}" }
  if @is_paced { text += "\ndispatch: paced" }
  if @cushion > 0 { text += "\ncushion minutes: {@cushion}" }
  if @extra_trucks > 0 { text += "\nextra trucks: {@extra_trucks}" }
  if @paving_starts is some(time) {
    text += "\npaving starts: {time / 60}:{(time % 60).zero_pad(2)}"
  }

  text
}

pub fn Plan.job(self) -> Job {
  job_file.parse(@text()) catch e { panic("{e.message}") }
}

pub fn Plan.without_cooling(self) -> Plan {
  degrees = @laying_temperature
  Plan { ..self, cooling: [Row { minutes: 0, degrees }, Row { minutes: 100_000, degrees }] }
}

// A job in whole minutes and whole tons. The mix starts at 150 degrees, and loses one each minute
// until the table ends.
pub data Sample {
  total: Int = 100,
  capacity: Int = 20,
  tons_per_hour: Int = 120,
  loading: Int = 2,
  haul: Int = 10,
  back: Int = 8,
  max_trucks: Int = 6,
  hot_minutes: Int = 60,
  table_minutes: Int = 100,
  is_paced: Bool = false,
  cushion: Int = 0,
  extra_trucks: Int = 0,
}

pub fn Sample.plan(self) -> Plan {
  Plan {
    total: Tons(@total),
    capacity: Tons(@capacity),
    tons_per_hour: TonsPerHour(@tons_per_hour),
    loading: Minutes(@loading),
    haul: Minutes(@haul),
    back: Minutes(@back),
    max_trucks: @max_trucks,
    laying_temperature: Degrees(150 - @hot_minutes),
    cooling: [
      Row { minutes: 0, degrees: 150 },
      Row { minutes: Minutes(@table_minutes), degrees: Degrees(150 - @table_minutes) },
    ],
    is_paced: @is_paced,
    cushion: Minutes(@cushion),
    extra_trucks: @extra_trucks,
  }
}

pub fn Sample.text(self) -> Text { @plan().text() }

pub fn Sample.job(self) -> Job { @plan().job() }

const overlay_file: Str = embed "../examples/overlay.job"
const paced_file: Str = embed "../examples/paced.job"

// All of the examples' cooling table but its first row.
pub const later_rows: [Str] = ["after 20 minutes", "after 40 minutes", "after 90 minutes"]

// The text of examples/overlay.job. Each change is a line, which takes the place of the one with
// its name, or else goes at the end. The lines that are named in `without` are left out.
pub fn overlay(changes: [Str] = [], without: [Str] = []) -> Text {
  changed(overlay_file, changes, without)
}

// The same for examples/paced.job.
pub fn paced_overlay(changes: [Str]) -> Text { changed(paced_file, changes, []) }

fn changed(file: Str, changes: [Str], without: [Str]) -> Text {
  var lines = file.lines().map(line => Text(line))
  for name in without {
    _ = lines.remove(find_line(lines, name) else panic("there's no such line"))
  }

  for change in changes {
    if find_line(lines, change.cut(':').0) is some(at) {
      lines[at] = change
    } else {
      lines.push(change)
    }
  }

  lines.join("\n") + "\n"
}

fn find_line(lines: [Text], name: Str) -> Int? {
  lines.find_where(line => line.starts_with("{name}:"))
}

expect overlay() == overlay_file
expect changed("a: 1\nb: 2\nc: 3\n", ["d: 4", "a: 5"], ["b"]) == "a: 5\nc: 3\nd: 4\n"
