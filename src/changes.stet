// Compares two unity formulas, oxide by oxide.

pub module

import big { Integer }
import ./catalog { fluxes_first }
import ./fraction { Fraction, Places }
import ./glaze { Amount }

// The moles of an oxide in the old formula, and in the new.
pub data Change { oxide: Text, is_flux: Bool, before: Fraction, after: Fraction }

// Returns a change for each oxide that's in either formula, with the fluxes first.
internal fn between(before: [Amount], after: [Amount]) -> List<Change> {
  require before.size == after.size
  claim lists_all(result, before, after)

  all = List.filled_by(before.size, i => {
    amount = before[i]
    Change {
      oxide: amount.oxide,
      is_flux: amount.is_flux,
      before: amount.moles,
      after: after[i].moles,
    }
  })

  present = all.filter(change => not (change.before.is_zero() and change.after.is_zero()))
  fluxes_first(present, change => change.is_flux)
}

// Each change is an oxide's true amounts, and no oxide that's in either formula is missing.
pub spec fn lists_all(changes: [Change], before: [Amount], after: [Amount]) -> Bool {
  before.size == after.size
    and (every change in changes {
      any i, amount in before { change.is_of(amount, after[i]) }
    })
    and every i, amount in before {
      if amount.moles.numerator.value() > 0 or after[i].moles.numerator.value() > 0 {
        any change in changes { change.is_of(amount, after[i]) }
      }
    }
}

pub spec fn Change.is_of(self, before: Amount, after: Amount) -> Bool {
  @oxide == before.oxide
    and @is_flux == before.is_flux
    and @before == before.moles
    and @after == after.moles
}

// Returns exactly how far the oxide moved, either way.
pub fn Change.size(self) -> Fraction {
  Fraction(@rise().abs(), @before.denominator.mul(@after.denominator))
}

// Returns true if the oxide moved by more than 0.05 moles, which deserves a warning.
pub fn Change.is_large(self) -> Bool {
  spec old_part = @before.numerator.value() * @after.denominator.value()
  spec new_part = @after.numerator.value() * @before.denominator.value()
  spec whole = @before.denominator.value() * @after.denominator.value()
  claim result == not -5 * whole <= 100 * (new_part - old_part) <= 5 * whole

  size = @size()
  size.numerator.mul_int(20).compare(size.denominator) > 0
}

// Writes new minus old with its sign. One that shows as zero has a +.
pub fn Change.to_fixed(self, places: Places) -> Text {
  size = @size()
  shows_a_fall = @rise().negative and not size.nearest(10.pow(places)).is_zero()
  sign = if shows_a_fall { "-" } else { "+" }
  "{sign}{size.to_fixed(places)}"
}

// Returns new minus old, times both denominators.
fn Change.rise(self) -> Integer {
  @after.numerator.mul(@before.denominator).sub(@before.numerator.mul(@after.denominator))
}
