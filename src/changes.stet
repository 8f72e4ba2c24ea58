// Compares two unity formulas, oxide by oxide.

pub module

import big { Integer }
import ./fraction { Fraction, Places }
import ./glaze { Amount }

// The moles of an oxide in the old formula, and in the new.
pub data Change { oxide: Text, is_flux: Bool, before: Fraction, after: Fraction }

// Returns a change for each oxide that's in either formula, with the fluxes first.
internal fn between(before: [Amount], after: [Amount]) -> List<Change> {
  require before.size == after.size

  all = List.filled_by(before.size, i => {
    amount = before[i]
    Change {
      oxide: amount.oxide,
      is_flux: amount.is_flux,
      before: amount.moles,
      after: after[i].moles,
    }
  })

  present = all.filter(change => not (change.before.is_zero() and change.after.is_zero()))
  present.filter(change => change.is_flux) + present.filter(change => not change.is_flux)
}

// Returns exactly how far the oxide moved, either way.
pub fn Change.size(self) -> Fraction {
  Fraction(@rise().abs(), @before.denominator.mul(@after.denominator))
}

// Returns true if the oxide moved by more than 0.05 moles, which deserves a warning.
pub fn Change.is_large(self) -> Bool {
  size = @size()
  size.numerator.mul_int(20).compare(size.denominator) > 0
}

// Writes new minus old with its sign. One that shows as zero has a +.
pub fn Change.to_fixed(self, places: Places) -> Text {
  size = @size()
  shows_a_fall = @rise().negative and not size.nearest(10.pow(places)).is_zero()
  sign = if shows_a_fall { "-" } else { "+" }
  "{sign}{size.to_fixed(places)}"
}

// Returns new minus old, times both denominators.
fn Change.rise(self) -> Integer {
  @after.numerator.mul(@before.denominator).sub(@before.numerator.mul(@after.denominator))
}
