// What the user knows about oxides and ingredients, and what an ingredient leaves after firing.

pub module

import big { Integer }

pub type Number = Decimal(9)
pub type Weight = Number where it >= 0  // Any unit will do, if the whole recipe uses it.
pub type Percent = Number where 0 <= it <= 100
pub type MolarMass = Number where it > 0

pub data Oxide { molar_mass: MolarMass, is_flux: Bool }

// Whether an ingredient's percentages are shares of its weight before firing, or after.
pub type Basis = raw | fired

// `basis` has no default on purpose: a wrong guess would count the loss twice, or not at all.
pub data Ingredient {
  basis: Basis,
  loss: Percent,                    // The share of the raw weight that burns away.
  percentages: Map<Text, Percent>,  // By the oxide's name.
}

// Both are by name. Results list the oxides in this order.
pub data Catalog { oxides: Map<Text, Oxide>, ingredients: Map<Text, Ingredient> }

const whole: Percent = 100

// Writes a number with no more decimals than it needs.
internal fn short_text(number: Number) -> Text { number.text().without_trailing_zeros() }

// Puts items about oxides in the order that potters list them: the fluxes, and then the others.
internal fn fluxes_first<T: Owned>(take items: List<T>, is_flux: pure fn(T) -> Bool) -> List<T> {
  items.sort_by(item => not is_flux(item))
  items
}

// The weight of an oxide that `weight` of a raw ingredient leaves after firing. It's the product
// of three Numbers, so it counts units of 10^-31, and nothing has to be rounded.
pub spec fn oxide_left(ingredient: Ingredient, weight: Weight, oxide: Str) -> Int {
  percent = ingredient.percentages.get(oxide) else return 0
  match ingredient.basis {
    :raw => weight.units * 100_000_000_000 * percent.units
    :fired => weight.units * (100_000_000_000 - ingredient.loss.units) * percent.units
  }
}

// Returns the share of the raw weight that the percentages describe. Raw ones already leave room
// for the loss, so this is the only place where it's taken off.
fn Ingredient.analyzed_share(self) -> Percent {
  match @basis {
    :raw => whole
    :fired => whole - @loss
  }
}

// Returns the weight of an oxide that `weight` of this ingredient leaves, in units of 10^-31.
internal fn Ingredient.oxide_weight(self, weight: Weight, oxide: Str) -> Integer {
  claim result.value() == oxide_left(self, weight, oxide)
  claim result.value() >= 0

  percent = @percentages.get(oxide) else return Integer.from_int(0)
  Integer.from_int(weight.units).mul_int(@analyzed_share().units).mul_int(percent.units)
}

// A lab may report one material either way, and the glaze mustn't depend on which it chose.
pub proof fn loss_is_counted_once(raw: Ingredient, fired: Ingredient, weight: Weight, oxide: Str) {
  require raw.basis == :raw and fired.basis == :fired and raw.loss == fired.loss
  require raw.percentages.get(oxide) is some(before)
    and fired.percentages.get(oxide) is some(after)
    and before.units * whole.units == after.units * (whole.units - raw.loss.units)

  claim raw.oxide_weight(weight, oxide).value() == fired.oxide_weight(weight, oxide).value()
}
