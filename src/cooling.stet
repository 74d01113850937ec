// Turns the time since loading into a temperature.
import ./units { Degrees, Ticks }

pub data Reading { age: Ticks, temperature: Degrees }

// A table starts at the moment of loading, and its mix never warms up.
pub data Cooling { readings: List<Reading> }
  where readings.size > 0 and readings[0].age == 0,
    every i in 1..readings.size {
      readings[i - 1].age < readings[i].age
        and readings[i - 1].temperature >= readings[i].temperature
    }

pub fn Cooling.last(self) -> Reading { @readings[@readings.size - 1] }

// Returns none if the table ends before this age.
pub fn Cooling.temperature_at(self, age: Ticks) -> Degrees? {
  require age >= 0

  claim @gives(age, result)

  next = try @readings.find_where(reading => reading.age >= age)
  if next == 0 { return @readings[0].temperature }
  interpolate(@readings[next - 1], @readings[next], age)
}

// Whether this is the table's answer: a row's own temperature, or else one between two rows.
pub spec fn Cooling.gives(self, age: Int, answer: Degrees?) -> Bool {
  (answer is none) == (age > @last().age)
    and (every reading in @readings {
      if reading.age == age { answer == reading.temperature }
    })
    and every i in 1..@readings.size {
      if @readings[i - 1].age < age < @readings[i].age {
        answer is some(temperature) and is_on_line(@readings[i - 1], @readings[i], age, temperature)
      }
    }
}

pub proof fn gives_one_answer(cooling: Cooling, age: Int, a: Degrees?, b: Degrees?) {
  require age >= 0, cooling.gives(age, a), cooling.gives(age, b)

  claim a == b
}

// Mix is never warmer than it was earlier, and a table that reaches one age reaches all before it.
pub proof fn never_warms(cooling: Cooling, younger: Int, older: Int, a: Degrees?, b: Degrees?) {
  require 0 <= younger <= older, cooling.gives(younger, a), cooling.gives(older, b)

  claim if b is some(later) { a is some(earlier) and earlier >= later }

  rows = cooling.readings
  if rows.find_where(row => row.age >= younger) is some(i)
      and rows.find_where(row => row.age >= older) is some(j)
      and a is some(warmer)
      and b is some(cooler)
      and i < j {
    // The rows from i to j - 1 lie between the two ages.
    if i > 0 { line_stays_between(rows[i - 1], rows[i], younger, warmer) }
    line_stays_between(rows[j - 1], rows[j], older, cooler)  // The same, from the other side.
    prove warmer >= rows[i].temperature >= rows[j - 1].temperature >= cooler
  }
}

proof fn line_stays_between(earlier: Reading, later: Reading, age: Int, temperature: Degrees) {
  require earlier.age < age <= later.age, earlier.temperature >= later.temperature
  require is_on_line(earlier, later, age, temperature)

  claim earlier.temperature >= temperature >= later.temperature
}

// Whether this is the straight line's temperature at this age, rounded down to a hundredth.
spec fn is_on_line(earlier: Reading, later: Reading, age: Int, temperature: Degrees) -> Bool {
  span = later.age - earlier.age
  weighted =
    earlier.temperature.units * (later.age - age) + later.temperature.units * (age - earlier.age)
  temperature.units * span <= weighted < (temperature.units + 1) * span
}

// Rounding down keeps a comparison with the laying temperature exact, as that's in hundredths too.
fn interpolate(earlier: Reading, later: Reading, age: Ticks) -> Degrees {
  require earlier.age < age <= later.age

  claim is_on_line(earlier, later, age, result)
  claim if age == later.age { result == later.temperature }

  drop = i128(earlier.temperature.units) - later.temperature.units
  margin = (drop * (later.age - age)).floor_div(later.age - earlier.age)
  Degrees.units(Int(margin + later.temperature.units))
}
