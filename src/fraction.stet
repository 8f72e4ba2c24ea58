// Exact fractions, so that nothing is rounded until it's shown.

pub module

import big { Integer }

part proofs/fraction

// How many digits to show after the point.
pub type Places = Int where 0 <= it <= 18

// A number that's zero or more. It isn't kept in lowest terms, so compare two with `equals`.
pub type Fraction { pub readonly numerator: Integer, pub readonly denominator: Integer }
  claim @numerator.value() >= 0 and @denominator.value() > 0

pub fn Fraction.new(take numerator: Integer, take denominator: Integer) -> Fraction {
  proved require numerator.value() >= 0 and denominator.value() > 0
  claim result.numerator == old numerator and result.denominator == old denominator

  Fraction { numerator, denominator }
}

pub fn Fraction.is_zero(self) -> Bool {
  claim result == (@numerator.value() == 0)

  @numerator.is_zero()
}

pub fn Fraction.equals(self, other: Fraction) -> Bool {
  claim result
    == (@numerator.value() * other.denominator.value()
      == other.numerator.value() * @denominator.value())

  @numerator.mul(other.denominator).compare(other.numerator.mul(@denominator)) == 0
}

// Returns the nearest whole number of `1 / steps`. A half is rounded up.
internal fn Fraction.nearest(self, steps: Int) -> Integer {
  require steps > 0
  spec error = result.value() * @denominator.value() - @numerator.value() * steps
  claim -@denominator.value() < 2 * error <= @denominator.value()

  @numerator.mul_int(steps).div_rounded(@denominator, :half_up)
    else panic("a denominator is never zero")
}

// Writes the number with exactly `places` digits after the point. A half is rounded up.
pub fn Fraction.to_fixed(self, places: Places) -> Text {
  claim never panics except ["deep recursion"]
  claim result == fixed_point_text(@rounded(places), places)

  digits = @nearest(10.pow(places)).decimal().pad_start(places + 1, '0')
  spec units = @rounded(places)
  prove 10.power(places) == pow10(places)
  prove @nearest(10.pow(places)).value() == units
  proof digits_are_ascii(units)
  proof ascii_takes_a_byte_each(decimal(units))
  prove digits == zero_padded(units, places + 1)
  if places == 0 { return digits }
  proof digits_split_at_the_point(units / pow10(places), units % pow10(places), places)
  point = digits.size - places
  "{digits[..point]}.{digits[point..]}"
}

// The number in units of its last digit: add half a unit, and drop what's left over.
pub spec fn Fraction.rounded(self, places: Int) -> Int {
  (2 * @numerator.value() * pow10(places) + @denominator.value()) / (2 * @denominator.value())
}
