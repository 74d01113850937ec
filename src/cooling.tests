fn sample() -> Cooling {
  Cooling {
    readings: [
      Reading { age: 0, temperature: 150 },
      Reading { age: 30, temperature: 140 },
      Reading { age: 40, temperature: 140 },
      Reading { age: 60, temperature: -10 },
    ],
  }
}

test "a row gives its own temperature" {
  reading = each(sample().readings)
  expect sample().temperature_at(reading.age) == reading.temperature
}

test "between rows the mix cools in a straight line, rounded down" {
  expect sample().temperature_at(15) == 145
  expect sample().temperature_at(1) == 149.66
  expect sample().temperature_at(35) == 140
  expect sample().temperature_at(59) == -2.5
}

test "there's no temperature after the last row" { expect sample().temperature_at(61) is none }

test "the widest table doesn't overflow" {
  cooling = Cooling {
    readings: [
      Reading { age: 0, temperature: Degrees.units(Int.max_value()) },
      Reading { age: Int.max_value(), temperature: Degrees.units(Int.min_value()) },
    ],
  }

  expect cooling.temperature_at(1) == Degrees.units(Int.max_value() - 3)
}
