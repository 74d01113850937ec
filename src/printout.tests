// Reads a printed report back, for the tests that act on what it tells the planner.
import ./model_report { squeezed }
import ./units { Tons }

// The first three fields are the lines of the opening paragraph, in order.
pub data Printout {
  finding: Text,  // The smallest fleet, or why there's none.
  booking: Text,  // It's empty if nothing is said of extra trucks.
  pacing: Text,   // It's empty unless the job is paced.
  rest: Text,
}

pub data Booked { fleet: Int, extra: Int, rejected: Tons }

pub fn Printout.new(stdout: Str) -> Printout {
  (verdict, some(rest)) = stdout.cut_text("\n\n") else panic("a report has several parts")
  lines = verdict.lines().map(line => "{line}\n")
  pacing_at = lines.find_where(line => line.starts_with("Loads are paced")) else lines.size
  booking_at = lines.find_where(line => line.starts_with("Book") or line.starts_with("Your limit"))
    else pacing_at
  Printout {
    finding: lines[..booking_at].join(""),
    booking: lines[booking_at..pacing_at].join(""),
    pacing: lines[pacing_at..].join(""),
    rest,
  }
}

pub fn Printout.verdict(self) -> Text { @finding + @booking + @pacing }

pub fn Printout.text(self) -> Text { "{@verdict()}\n{@rest}" }

// Returns none unless the report books an extra truck.
pub fn Printout.booked(self) -> Booked? {
  words = @booking.replace(",", "").words().map(word => Text(word))
  ["Book", fleet, "trucks.", "That's", extra, ..] = words else return none
  rejected = words.find("tons").map(at => Tons.read(words[at - 1]) else panic("those aren't tons"))
  Booked { fleet: number(fleet), extra: number(extra), rejected: rejected else 0 }
}

// The number of trucks that the report asks for, if too few trucks is its only reason.
pub fn Printout.advised_fleet(self) -> Int? {
  if @finding.count("\n- ") != 1 { return none }
  finding = squeezed(@finding)
  advice = try finding.cut_text("needs at least ").1
  number(advice.cut(' ').0)
}

// The fleet that a prompt job's report promises for pacing, or none if it doesn't speak of pacing.
pub fn Printout.promised_fleet(self) -> Int? {
  if not @text().contains("paced") { return none }
  verdict = @verdict()
  last_line = verdict.lines().last() else panic("a report has a first paragraph")
  fleet = number(last_line.words().get(3) else panic("the promise is cut short"))
  expect last_line == "With \"dispatch: paced\", {fleet} trucks would keep the paver moving."
  fleet
}

// The lines below the comparison's headings, with one space between words.
pub fn Printout.comparison(self) -> List<Text> { @lines_below("(min)") }

// When the drivers would come, by the sheet, with the earliest first.
pub fn Printout.arrivals(self) -> List<Int> {
  var times = Map<Int, Int>()
  for line in @lines_below("Back") {
    words = line.words().list()
    if words[0].to_int() is some(truck) {
      times[truck] = minute_of_day(words[2])
    } else if line.cut_text(" by from ") is (names, some(time)) {
      named = names.words().filter_map(word => word.to_int())
      for truck in named[0]..=named[named.size - 1] {
        _ = times.get_or_insert(truck, minute_of_day(time))
      }
    }
  }

  times.values().sorted()
}

// The rest of the first section that has a table with this last heading.
fn Printout.lines_below(self, heading: Str) -> List<Text> {
  below = @rest.cut_text("{heading}\n").1 else panic("there's no such table")
  below.cut_text("\n\n").0.lines().map(line => squeezed(line))
}

fn number(word: Str) -> Int { word.to_int() else panic("that isn't a number") }

fn minute_of_day(time: Str) -> Int {
  [hour, minute] =
    time[..5].split(':').filter_map(digits => digits.to_int()) else panic("that isn't a time")
  60 * hour + minute
}
