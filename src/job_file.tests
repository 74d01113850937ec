const sample = """
  total tons: 610.5
  truck tons: 20
  paver tons per hour: 180
  loading minutes: 4
  haul minutes: 25.25
  return minutes: 20
  max trucks: 12
  laying temperature: 120
  after 0 minutes: 150
  after 90 minutes: 110
  """

// The mistake that's reported when a piece of the sample is replaced.
fn mistake_after(piece: Str, replacement: Str) -> Text {
  _ = parse(sample.replace(piece, replacement)) catch e {
    return if e.line is some(line) { "{line}: {e.message}" } else { e.message }
  }

  "no mistake"
}

test "each setting goes to its own field" {
  minute = 1_800_000
  expect parse(sample) == Draft {
    total: 610.5,
    capacity: 20,
    paver_rate: 180,
    loading_time: 4 * minute,
    haul_time: 25 * minute + minute / 4,
    return_time: 20 * minute,
    max_trucks: 12,
    laying_temperature: 120,
    cooling: Cooling {
      readings: [
        Reading { age: 0, temperature: 150 },
        Reading { age: 90 * minute, temperature: 110 },
      ],
    },
  }
}

test "comments, case, spacing, order and Windows line endings don't matter" {
  untidy = "\u{feff}# Main Street: north\n\n  Max \t Trucks :12  # hired\n"
    + sample.replace("max trucks: 12\n", "")
  expect parse(untidy.replace("\n", "\r\n")) == parse(sample)
}

test "a line that can't be read is named" {
  expect mistake_after("truck tons: 20", "truck tons 20").starts_with("2: expected a name")
  expect mistake_after("truck tons", "truck size").starts_with("2: \"truck size\" isn't one of")
  expect mistake_after("truck tons", "total tons")
    == "2: \"total tons\" was already given on line 1"
  number = each("", "1,200", "20 tons", "20.125", "1e30")
  expect mistake_after("610.5", number).starts_with("1: can't read \"{number}\" as a number")
}

test "any number in the file may have two digits after its point, and no more" {
  lines = sample.lines()
  index = each(0..lines.size)
  line = lines[index]
  numbers = line.words().filter(word => word[0].is_digit()).map(word => Text(word.trim_suffix(":")))
  for number in numbers {
    for whole in ["", "0", "1", "+12", "-1"] {
      for decimals in ["0", "00", "25", "000", "200", "250", "205", "0000", "5000000"] {
        for exponent in ["", "e1", "e003"] {
          written = "{whole}.{decimals}{exponent}"
          message = mistake_after(line, line.replace(" {number}", " {written}"))
          expect message.starts_with("{index + 1}: can't read \"{written}\" as a number")
            == (decimals.size > 2)
        }
      }
    }
  }
}

test "a number that's out of range is named" {
  expect mistake_after("610.5", "0") == "1: \"total tons\" has to be more than 0"
  expect mistake_after("tons: 20", "tons: -20") == "2: \"truck tons\" has to be more than 0"
  expect mistake_after("180", "0") == "3: \"paver tons per hour\" has to be more than 0"
  expect mistake_after("25.25", "-1") == "5: minutes can't be negative"
  expect mistake_after("trucks: 12", each("trucks: 0", "trucks: 2.5"))
    == "7: the number of trucks has to be a whole number, and at least 1"
}

test "a job that would overflow is refused" {
  expect mistake_after("25.25", "1e16") == "5: {too_large}"
  expect mistake_after("25.25", "1e12") == "5: {too_large}"
  expect mistake_after("610.5", "1e16") == "1: {too_large}"
  expect mistake_after("tons: 20", "tons: 1e16") == "2: {too_large}"
  expect mistake_after("180", "9e16") == "3: {too_large}"

  // A huge limit is no part of the overflow, so it isn't blamed.
  expect mistake_after(
    sample,
    sample.replace("trucks: 12", "trucks: 9e16").replace("25.25", "1e12"),
  ) == "5: {too_large}"
}

// Each number of a job is `#` in one of these. None is at fault for anything but its size.
const places: List<(Text, Text)> = [
  ("total tons: 610.5", "total tons: #"),
  ("truck tons: 20", "truck tons: #"),
  ("paver tons per hour: 180", "paver tons per hour: #"),
  ("loading minutes: 4", "loading minutes: #"),
  ("haul minutes: 25.25", "haul minutes: #"),
  ("return minutes: 20", "return minutes: #"),
  ("max trucks: 12", "max trucks: #"),
  ("laying temperature: 120", "laying temperature: #"),
  ("after 0 minutes: 150", "after 0 minutes: #"),
  ("after 90 minutes: 110", "after # minutes: 110"),
  ("after 90 minutes: 110", "after 90 minutes: -#"),
  ("cushion minutes: 5", "cushion minutes: #"),
  ("extra trucks: 2", "extra trucks: #"),
]

fn expect_read_or_too_large(number: Str) {
  text = with_lines("dispatch: paced\ncushion minutes: 5\nextra trucks: 2")
  for (line, pattern) in places {
    index = text.lines().find(line) else panic("the job has that line")
    message = mistake_after(sample, text.replace(line, pattern.replace("#", number)))
    if message == "no mistake" { continue }
    expect message.starts_with("{index + 1}: ") and message.contains("too large")
  }
}

type Zeros = Int where 3 <= it <= 40

test "any whole number in any place is read, or is too large and has its line named" (
  leading: u32,
  zeros: Zeros,
) {
  start = Int(leading) + 1
  written = "{start}{"0".repeat(zeros)}"
  for number in [written, "{written}.", "{written}.00", "{start}e{zeros}", "{start}.25E+{zeros}"] {
    expect_read_or_too_large(number)
  }
}

test "so is each power of ten, and each number at the edge of what can be read" {
  for zeros in 3..=40 { expect_read_or_too_large("1e{zeros}") }
  for number in ["1e308", "1e309", "1e999", "1e1000", "1e{"9".repeat(30)}", "9".repeat(5000)] {
    expect_read_or_too_large(number)
  }

  expect_read_or_too_large(each("92233720368547758", "92233720368547759"))
  expect mistake_after("120", each("92233720368547758.07", "-92233720368547758.08")) == "no mistake"
  expect mistake_after("120", each("92233720368547758.08", "-92233720368547758.09"))
    .ends_with("too large")
}

test "everything that's missing is listed" {
  expect mistake_after("haul minutes: 25.25\nreturn minutes: 20", "")
    == "the file doesn't give: haul minutes, return minutes"
  expect mistake_after("after", "# after").starts_with("the file has no cooling table")
}

test "a cooling table starts at 0, goes forward and never rises" {
  expect mistake_after("after 0", "after 5")
    == "9: the cooling table has to start with \"after 0 minutes\""
  expect mistake_after("after 90", "after 0")
    == "10: each row of the cooling table has to be later than the one before"
  expect mistake_after("110", "150.01") == "10: the cooling table's temperature can't rise"
  expect mistake_after("110", "150") == "no mistake"
}

// The sample has ten lines, so these start at line 11.
fn with_lines(lines: Str) -> Text { "{sample}\n{lines}" }

fn mistake_in(lines: Str) -> Text { mistake_after(sample, with_lines(lines)) }

test "dispatch is prompt or paced, in any letter case" {
  expect parse(with_lines(each("dispatch: prompt", "DISPATCH:Prompt "))) == parse(sample)
  expect parse(with_lines(each("dispatch: paced", "Dispatch:\tPACED # gently")))
    == Draft { ..parse(sample), dispatch: :paced }
  for word in ["", "1", "pace", "paced prompt"] {
    expect mistake_in("dispatch: {word}").starts_with("11: dispatch has to be")
  }

  expect mistake_in("dispatch: paced\ndispatch: paced")
    == "12: \"dispatch\" was already given on line 11"
}

test "a cushion is 0 or more minutes, and may come before its dispatch" {
  paced = parse(with_lines("dispatch: paced"))
  expect parse(with_lines("dispatch: paced\ncushion minutes: 0")) == paced
  expect parse(with_lines("cushion minutes: 2.5\ndispatch: paced"))
    == Draft { ..paced, cushion: 4_500_000 }
  expect mistake_in("cushion minutes: -1\ndispatch: paced") == "11: minutes can't be negative"
  expect mistake_in("cushion minutes: 5.000\ndispatch: paced").starts_with("11: can't read")
  expect mistake_in("cushion minutes: 1e16\ndispatch: paced") == "11: {too_large}"
  expect mistake_in("dispatch: paced\ncushion minutes: 5\ncushion minutes: 5")
    == "13: \"cushion minutes\" was already given on line 12"
}

test "any cushion is refused unless the job is paced" {
  expect mistake_in("cushion minutes: {each(0, 5)}\n{each("", "dispatch: prompt")}")
    == "11: \"cushion minutes\" needs \"dispatch: paced\""
}

test "a hold that would make a run overflow is refused" {
  slow = sample.replace("loading minutes: 4", "loading minutes: 1e11")
  expect mistake_after(sample, slow) == "no mistake"
  expect mistake_after(sample, "{slow}\ndispatch: paced") == "4: {too_large}"
  expect mistake_in("dispatch: paced\ncushion minutes: 5124095575000") == "12: {too_large}"
}

test "paving may start at any minute of the day, with or without a 0 in front" {
  for hour in 0..24 {
    for minute in 0..60 {
      for hh in ["{hour}", hour.zero_pad(2)] {
        job = parse(with_lines("Paving Starts:  {hh}:{minute.zero_pad(2)} # sharp"))
        expect job == Draft { ..parse(sample), paving_starts: 60 * hour + minute }
      }
    }
  }
}

test "any other time is refused" {
  for time in [
    "", "7", "700", "7.00", ":30", "7:", "7:5", "7:005", "007:00", "24:00", "7:60", "+7:00",
    "-0:00", "7:+5", "7: 5", "7 :00", "7:00:00", "7:00 am",
  ] {
    expect mistake_in("paving starts: {time}").starts_with("11: can't read \"{time}\" as a time")
  }

  expect mistake_in("paving starts: 7:00\npaving starts: 7:00")
    == "12: \"paving starts\" was already given on line 11"
}

test "extra trucks are 0 unless they're given, with either dispatch" {
  dispatch = each("", "dispatch: paced")
  plain = parse(with_lines(dispatch))
  expect plain.extra_trucks == 0
  for (written, extra_trucks) in [("0", 0), ("2", 2), ("2.0", 2), ("9e16", 9 * 10.pow(16))] {
    expect parse(with_lines("Extra Trucks: {written}\n{dispatch}"))
      == Draft { ..plain, extra_trucks }
  }
}

test "extra trucks are a whole number, 0 or more, and are given once" {
  for number in ["-1", "-0.01", "0.5", "1.5"] {
    expect mistake_in("extra trucks: {number}")
      == "11: the number of extra trucks has to be a whole number, and 0 or more"
  }

  for number in ["", "two", "2 trucks", "2.000", "1,000"] {
    expect mistake_in("extra trucks: {number}").starts_with("11: can't read \"{number}\"")
  }

  expect mistake_in("extra trucks: 0\nextra trucks: 0")
    == "12: \"extra trucks\" was already given on line 11"
}

test "a damaged file never causes a panic" (position: u16, replacement: Text) {
  at = Int(position) % sample.size
  _ = parse(sample[..at] + replacement + sample[at + 1..]) catch _ { return }
}
