// Reads a job file, whose lines are `name: value`, in any order. A `#` starts a comment.
import ./cooling { Cooling, Reading }
import ./job { Dispatch, Draft, ExtraTrucks, Fleet, Job, to_ticks }
import ./units { Degrees, Minutes, Ticks, TimeOfDay, Tons, TonsPerHour }

// A mistake in the file. It has no line if it's about the file as a whole.
pub data Mistake { line: Int?, message: Text }

pub fn Mistake.text(self) -> Text {
  if @line is some(line) { "line {line}: {@message}" } else { @message }
}

// A setting is counted if a run's times or tons are made from it, so it may be blamed for an
// overflow.
table Setting        | label: Str            | is_needed: Bool | is_counted: Bool {
  total              | "total tons"          | true            | true
  capacity           | "truck tons"          | true            | true
  paver_rate         | "paver tons per hour" | true            | true
  loading_time       | "loading minutes"     | true            | true
  haul_time          | "haul minutes"        | true            | true
  return_time        | "return minutes"      | true            | true
  max_trucks         | "max trucks"          | true            | false
  laying_temperature | "laying temperature"  | true            | false
  dispatch           | "dispatch"            | false           | false
  cushion            | "cushion minutes"     | false           | true
  paving_starts      | "paving starts"       | false           | false
  extra_trucks       | "extra trucks"        | false           | false
}

type Number = Decimal(2)

// A number, with the line that it came from.
type Entry { line: Int, value: Number }
type CoolingRow { minutes: Entry, temperature: Entry }

type Entries {
  lines: Map<Setting, Int> = Map(),  // Where each setting was given.
  numbers: Map<Setting, Entry> = Map(),
  dispatch: Dispatch = :prompt,
  paving_starts: TimeOfDay? = none,
  cooling: List<CoolingRow> = [],
}

const digits = ascii_set("0123456789")
const too_large = "the job's numbers are too large to simulate exactly"

pub fn parse(text: Str) -> Job {
  claim never panics
  claim terminates

  var entries = Entries {}
  for index, line in text.lines() {
    (content, _) = line.cut('#')
    if not content.is_blank() { entries.add(index + 1, content) }
  }

  entries.job()
}

fn mistake(line: Int, take message: Text) -> Mistake { Mistake { line, message } }

fn Entries.add(edit self, line: Int, content: Str) {
  (name, some(value)) = content.cut(':')
    else fail mistake(line, "expected a name, a colon and a number, as in \"truck tons: 20\"")
  words = name.lower_ascii().words().map(word => Text(word))
  if words.size == 3 and words[0] == "after" and (words[2] == "minutes" or words[2] == "minute") {
    @cooling.push(CoolingRow { minutes: entry(line, words[1]), temperature: entry(line, value) })
    return
  }

  label = words.join(" ")
  setting = Setting.all.first_where(known => known.label == label) else {
    labels = Setting.all.map(known => known.label).join(", ")
    fail mistake(line, "\"{label}\" isn't one of: {labels}, after N minutes")
  }

  if @lines.get(setting) is some(earlier) {
    fail mistake(line, "\"{label}\" was already given on line {earlier}")
  }

  @lines[setting] = line
  match setting {
    :dispatch => @dispatch = dispatch_rule(line, value)
    :paving_starts => @paving_starts = time_of_day(line, value)
    else => @numbers[setting] = entry(line, value)
  }
}

fn dispatch_rule(line: Int, text: Str) -> Dispatch {
  written = text.trim()
  Dispatch.from_name(written.lower_ascii())
    else fail mistake(line, "dispatch has to be \"prompt\" or \"paced\", and not \"{written}\"")
}

fn time_of_day(line: Int, text: Str) -> TimeOfDay {
  written = text.trim()
  if written.cut(':') is (hh, some(mm))
      and hh.size <= 2
      and mm.size == 2
      and hh.parse_digits(10) is some(hour)
      and mm.parse_digits(10) is some(minute)
      and hour < 24
      and minute < 60 {
    return 60 * hour + minute
  }

  fail mistake(line, "can't read \"{written}\" as a time: use H:MM or HH:MM, from 0:00 to 23:59")
}

spec fn has_third_decimal(text: [u8]) -> Bool {
  any i in 0..text.size - 3 {
    text[i] == '.' and text[i + 1].is_digit() and text[i + 2].is_digit() and text[i + 3].is_digit()
  }
}

// Every number in the file is read here.
fn entry(line: Int, text: Str) -> Entry {
  claim succeeds == (Number.read(text.trim()) is not none and not has_third_decimal(text.trim()))

  // `Number.read` alone would take "1.200" for 1.2, where a planner may mean twelve hundred.
  written = text.trim()
  after_point = written.cut('.').1 else ""
  has_few_decimals = after_point.skip(0, digits) <= 2
  if has_few_decimals and Number.read(written) is some(value) { return Entry { line, value } }

  advice = if has_few_decimals and is_huge(written) {
    "it's too large"
  } else {
    "use at most two decimals, and no commas or units"
  }

  fail mistake(line, "can't read \"{written}\" as a number: {advice}")
}

// Whether this is a number, but one that's beyond a Number's range on either side of 0.
// `Number.read` doesn't say why it refuses a text, so this reads it again as a float, which reaches
// much further. That only chooses the message, so it needn't be exact.
fn is_huge(written: Str) -> Bool {
  largest_number = F64(Int.max_value()) / 100  // A Number is an Int that counts hundredths.
  value = written.parse_float() catch e { return e is :too_large }
  value.abs() >= largest_number
}

// These numbers overflow together, and the largest is the likeliest to be wrong.
fn overflow(entries: [Entry]) -> Mistake {
  largest = entries.max_by(entry => entry.value) else panic("an overflow has its numbers")
  mistake(largest.line, too_large)
}

fn Entries.job(self) -> Job {
  missing = Setting.all.filter(setting => setting.is_needed and not @numbers.has(setting))
  if not missing.is_empty() {
    labels = missing.map(setting => setting.label).join(", ")
    fail Mistake { line: none, message: "the file doesn't give: {labels}" }
  }

  // If there are several mistakes, the first in this order is the one that's reported.
  rate = @given(:paver_rate)
  draft = Draft {
    paver_rate: TonsPerHour.units(@positive_hundredths(:paver_rate)),
    total: Tons.units(@positive_hundredths(:total)),
    capacity: Tons.units(@positive_hundredths(:capacity)),
    loading_time: @given(:loading_time).ticks(rate),
    haul_time: @given(:haul_time).ticks(rate),
    return_time: @given(:return_time).ticks(rate),
    max_trucks: @max_trucks(),
    cooling: @cooling_table(rate),
    cushion: @cushion(rate),
    extra_trucks: @extra_trucks(),
    laying_temperature: @given(:laying_temperature).degrees(),
    dispatch: @dispatch,
    paving_starts: @paving_starts,
  }

  Job.of(draft) else {
    counted = Setting.all.filter(setting => setting.is_counted)
    fail overflow(counted.filter_map(setting => @numbers.get(setting)))
  }
}

fn Entries.given(self, setting: Setting) -> Entry {
  @numbers.get(setting) else panic("a missing setting has been reported")
}

fn Entries.positive_hundredths(self, setting: Setting) -> Int {
  Entry { line, value } = @given(setting)
  if value <= 0 {
    fail mistake(line, "\"{setting.label}\" has to be more than 0")
  }

  value.units
}

fn Entries.cushion(self, rate: Entry) -> Ticks {
  given = @numbers.get(:cushion) else return 0
  if @dispatch is :prompt {
    fail mistake(given.line, "\"{Setting.cushion.label}\" needs \"dispatch: paced\"")
  }

  given.ticks(rate)
}

fn Entries.max_trucks(self) -> Fleet {
  given = @given(:max_trucks)
  given.whole_number(1, "the number of trucks has to be a whole number, and at least 1")
}

fn Entries.extra_trucks(self) -> ExtraTrucks {
  given = @numbers.get(:extra_trucks) else return 0
  given.whole_number(0, "the number of extra trucks has to be a whole number, and 0 or more")
}

fn Entries.cooling_table(self, rate: Entry) -> Cooling {
  if @cooling.is_empty() {
    fail Mistake {
      line: none,
      message: "the file has no cooling table, with lines such as \"after 0 minutes: 150\"",
    }
  }

  var readings = List<Reading>()
  for row in @cooling {
    line = row.minutes.line
    reading = Reading { age: row.minutes.ticks(rate), temperature: row.temperature.degrees() }
    if readings.last() is some(previous) {
      if reading.age <= previous.age {
        fail mistake(line, "each row of the cooling table has to be later than the one before")
      }

      if reading.temperature > previous.temperature {
        fail mistake(line, "the cooling table's temperature can't rise")
      }
    } else if reading.age != 0 {
      fail mistake(line, "the cooling table has to start with \"after 0 minutes\"")
    }

    readings.push(reading)
  }

  Cooling { readings }
}

fn Entry.ticks(self, rate: Entry) -> Ticks {
  if @value < 0 { fail mistake(@line, "minutes can't be negative") }
  to_ticks(Minutes.units(@value.units), TonsPerHour.units(rate.value.units))
    else fail overflow([self, rate])
}

fn Entry.degrees(self) -> Degrees { Degrees.units(@value.units) }

fn Entry.whole_number(self, least: Int, refusal: Str) -> Int {
  claim if succeeds { result >= least }

  whole = @value.to_int(:down)
  if @value % 1 != 0 or whole < least { fail mistake(@line, refusal) }
  whole
}
