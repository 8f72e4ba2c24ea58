import decimal

fn fraction(numerator: Int, denominator: Int) -> Fraction {
  require numerator >= 0 and denominator > 0

  Fraction(Integer.from_int(numerator), Integer.from_int(denominator))
}

test "a fraction is shown to the nearest digit, and a half goes up" {
  expect fraction(1, 3).to_fixed(3) == "0.333"
  expect fraction(2, 3).to_fixed(3) == "0.667"
  expect fraction(1, 8).to_fixed(2) == "0.13"
  expect fraction(5, 2).to_fixed(0) == "3"
  expect fraction(0, 7).to_fixed(2) == "0.00"
  expect fraction(19_999, 2000).to_fixed(3) == "10.000"
  expect fraction(100, 3).to_fixed(18) == "33.333333333333333333"
}

test "it's shown as small integers would work it out" (top: u32, bottom: u16, places: Places) {
  denominator = Int(bottom) + 1
  rounded = (2 * i128(top) * 10.pow(places) + denominator) / (2 * denominator)
  expect fraction(top, denominator).to_fixed(places) == decimal.text(rounded, places)
}

test "fractions are compared by value" {
  expect fraction(1, 2).equals(fraction(3, 6))
  expect not fraction(1, 2).equals(fraction(1, 3))
  expect not fraction(1, 3).equals(fraction(1, 2))
  expect fraction(0, 2).equals(fraction(0, 3))
}

test "fractions that look the same at 18 places are still told apart" {
  most = Int.max_value()
  smaller = fraction(most - 2, most - 1)
  larger = fraction(most - 1, most)
  expect smaller.to_fixed(18) == larger.to_fixed(18)
  expect not smaller.equals(larger) and not larger.equals(smaller)
}
