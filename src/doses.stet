// How much of an addition a recipe calls for, and exactly what that weighs.

pub module

import big { Integer }
import ./catalog { Number, Weight }
import ./fraction { Fraction }
import ./portions { Portion, sample, total_weight }

pub type Share = Number where it >= 0  // A percentage that may be over 100.

pub type Quantity = weight(Weight) | percent_of_base(Share)

// A line of a recipe's additions.
pub data Dose { ingredient: Text, quantity: Quantity }

const whole: Share = 100

// The weight that a quantity stands for. It counts units of 10^-20, so nothing has to be rounded.
pub spec fn exact_weight(quantity: Quantity, base: [Portion]) -> Int {
  match quantity {
    :weight(weight) => weight.units * 100_000_000_000
    :percent_of_base(share) => share.units * total_weight(base)
  }
}

// Returns what to weigh out, for a base that weighs `base_total` billionths.
internal fn Quantity.weight_in(self, base_total: Integer) -> Fraction {
  proved require base_total.value() >= 0

  units = match self {
    :weight(weight) => Integer.from_int(weight.units).mul_int(whole.units)
    :percent_of_base(share) => base_total.mul_int(share.units)
  }

  Fraction(units, Integer.from_int(whole.units).mul_int(1_000_000_000))
}

// Returns a quantity that weighs just as much in a new base as this one does in the old, or none if
// a recipe can't give one. It's a weight wherever it can be. The totals are in billionths.
internal fn Quantity.carried_over(self, old_total: Integer, new_total: Integer) -> Quantity? {
  proved require old_total.value() >= 0 and new_total.value() >= 0

  :percent_of_base(share) = self else return self
  units = old_total.mul_int(share.units)
  if exact_quotient(units, Integer.from_int(whole.units)) is some(weight) { return :weight(weight) }
  :percent_of_base(try exact_quotient(units, new_total))
}

// Returns that many billionths, or none if they aren't a whole number that a recipe can give.
fn exact_quotient(dividend: Integer, divisor: Integer) -> Number? {
  division = try dividend.div_rem_floor(divisor)
  if not division.remainder.is_zero() { return none }
  Number.units(try division.quotient.to_int())
}

pub spec fn samples(doses: [Dose]) -> [Portion] { doses.map(dose => sample(dose.ingredient)) }
