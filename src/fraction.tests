// Exact fractions, so that the model can keep time in minutes, and needn't know what a tick is.

// It's always in lowest terms, so == compares values.
pub data Fraction { top: Int, bottom: Int }

pub fn Fraction.new(top: Int, bottom: Int = 1) -> Fraction {
  require bottom > 0

  common = top.gcd(bottom)
  Fraction { top: top / common, bottom: bottom / common }
}

pub fn exact<D: Decimal>(number: D) -> Fraction { Fraction(number.units, 10.pow(D.places)) }

pub fn Fraction.plus(self, other: Fraction) -> Fraction {
  Fraction(@top * other.bottom + other.top * @bottom, @bottom * other.bottom)
}

pub fn Fraction.minus(self, other: Fraction) -> Fraction {
  @plus(Fraction { ..other, top: -other.top })
}

pub fn Fraction.times(self, other: Fraction) -> Fraction {
  Fraction(@top * other.top, @bottom * other.bottom)
}

pub fn Fraction.over(self, other: Fraction) -> Fraction {
  Fraction(@top * other.bottom, @bottom * other.top)
}

pub fn Fraction.is_below(self, other: Fraction) -> Bool {
  @top * other.bottom < other.top * @bottom
}

pub fn Fraction.hundredths_below(self) -> Int { (100 * @top).floor_div(@bottom) }

pub fn Fraction.hundredths_above(self) -> Int { (100 * @top).ceil_div(@bottom) }

pub fn Fraction.nearest_hundredths(self) -> Int { @plus(Fraction(1, 200)).hundredths_below() }

expect Fraction(20, 3).plus(Fraction(1, 3)) == Fraction(7)
expect Fraction(1, 2).minus(Fraction(3, 4)).over(Fraction(1, 8)) == Fraction(-2)
expect Fraction(20, 3).hundredths_below() == 666 and Fraction(20, 3).nearest_hundredths() == 667
expect Fraction(-1, 3).hundredths_below() == -34 and Fraction(1, 3).hundredths_above() == 34
