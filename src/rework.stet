// Reworks a recipe with other ingredients, keeping its unity formula as nearly as they allow.

pub module

import big { Integer }
import ./catalog { Catalog, Number, Weight }
import ./changes { Change }
import ./closest { Yield }
import ./doubts { Doubt }
import ./fraction { Fraction, Places }
import ./glaze { Portion, Recipe, Refusal }
import ./moles { moles_per_weight }

const max_listed = 16

// The ingredients to take out of the base, and the others that may be used.
pub data Swap { leave_out: List<Text> = [], bring_in: List<Text> = [] }

pub data Reworked {
  recipe: Recipe,
  changes: List<Change>,  // From the old formula to that of the weights in `recipe`.
  doubts: List<Doubt>,    // About the ingredients of the old recipe, and all that could be chosen.
}

// Why a swap is refused, though the recipe is sound and every name is known.
pub type SwapRefusal =
  | not_in_base(ingredient: Text)
  | out_and_in(ingredient: Text)
  | too_many(count: Int)
  | no_flux_listed
  | no_flux_once_rounded
  | too_heavy(ingredient: Text)

pub SwapRefusal is Shown {
  fn text(self) -> Text {
    match self {
      :not_in_base(ingredient) => "\"{ingredient}\" can't be left out, since it isn't in the base"
      :out_and_in(ingredient) => "\"{ingredient}\" can't be both left out and brought in"
      :too_many(count) =>
        "there are {count} ingredients to choose from, and {max_listed} is the most"
      :no_flux_listed => "the ingredients to choose from have no flux"
      :no_flux_once_rounded => "the new base has no flux once its weights are rounded"
      :too_heavy(ingredient) => "the new weight of \"{ingredient}\" is too large for a recipe file"
    }
  }
}

// Returns the recipe with a new base, whose weights have `places` digits, but 9 at most.
pub fn apply(catalog: Catalog, recipe: Recipe, swap: Swap, places: Places) -> Reworked
    fails Refusal | SwapRefusal {
  before = glaze.convert(catalog, recipe).formula
  names = choices(recipe.base, swap)
  base = new_base(catalog, recipe.base, names, places)
  Reworked {
    recipe: Recipe { base, additions: recipe.additions },
    changes: changes.between(before, glaze.unity_formula(catalog, base)),
    doubts: doubts.find(catalog, Recipe { ..recipe, base: recipe.base + one_of_each(names) }),
  }
}

// Returns the ingredients to choose from: the base's that stay, and then those that are brought in.
pub fn choices(base: [Portion], swap: Swap) -> List<Text> fails SwapRefusal {
  in_base = Set.of(base.map(portion => portion.ingredient))
  brought_in = Set.of(swap.bring_in)
  for name in swap.leave_out {
    if not in_base.has(name) { fail SwapRefusal.not_in_base(name) }
    if brought_in.has(name) { fail SwapRefusal.out_and_in(name) }
  }

  left_out = Set.of(swap.leave_out)
  Set.of(in_base.keys().filter(name => not left_out.has(name)) + swap.bring_in).keys()
}

// Returns a weight for each name. Their mix has the closest formula to the base's, and as much
// flux.
pub fn exact_weights(catalog: Catalog, base: [Portion], names: [Text]) -> List<Fraction>
    fails Refusal | SwapRefusal {
  glaze.check_known(catalog, base)
  target = yield_of(catalog, base)
  if target.flux.is_zero() { fail Refusal.no_flux }
  samples = one_of_each(names)
  glaze.check_known(catalog, samples)
  if names.size > max_listed { fail SwapRefusal.too_many(names.size) }
  sources = samples.map(sample => yield_of(catalog, [sample]))
  if sources.all(source => source.flux.is_zero()) { fail SwapRefusal.no_flux_listed }

  weights = closest.mix(sources, target)
  flux = closest.total_flux(sources, weights)
  weights.map(weight => Fraction(weight.mul(target.flux), flux))
}

// Returns the closest mix of the names, with each weight rounded, and without those that are
// then 0.
fn new_base(catalog: Catalog, base: [Portion], names: [Text], places: Places) -> List<Portion> {
  units = exact_weights(catalog, base, names).map(weight => rounded_units(weight, places))
  kept = List.filled_by(names.size, i => i).filter(i => not units[i].is_zero())
  if yield_of(catalog, one_of_each(kept.map(i => names[i]))).flux.is_zero() {
    fail SwapRefusal.no_flux_once_rounded
  }

  kept.map(i => {
    count = units[i].to_int() else fail SwapRefusal.too_heavy(names[i])
    Portion { ingredient: names[i], weight: Number.units(count) }
  })
}

// Rounds a weight to `places` digits, or to all that a recipe file allows. Returns it in
// billionths.
fn rounded_units(weight: Fraction, places: Places) -> Integer {
  digits = min(places, Number.places)
  weight.nearest(10.pow(digits)).mul_int(10.pow(Number.places - digits))
}

fn one_of_each(names: [Text]) -> List<Portion> {
  names.map(ingredient => Portion { ingredient, weight: 1 })
}

fn yield_of(catalog: Catalog, portions: [Portion]) -> Yield {
  oxides = catalog.oxides.entry_list()
  moles = glaze.moles_in(catalog, portions, oxides, moles_per_weight(oxides))
  Yield { moles, flux: glaze.total_flux(oxides, moles) }
}
