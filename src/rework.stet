// Reworks a recipe with other ingredients, keeping its unity formula as nearly as they allow.

pub module

import big { Integer }
import ./catalog { Catalog, Number }
import ./changes { Change }
import ./closest { is_closest, mixed_flux }
import ./doses { Dose, exact_weight }
import ./doubts { Doubt }
import ./fraction { Fraction, Places }
import ./glaze { Recipe }
import ./moles { Yield, content_of, yield_of }
import ./portions { Portion, is_known, is_used, sample }
import ./refusals { Refusal, check_known, checked_yield, has_lost_title }

const max_listed = 16

// The ingredients to take out of the base, and the others that may be used.
pub data Swap { leave_out: List<Text> = [], bring_in: List<Text> = [] }

pub data Reworked {
  recipe: Recipe,
  changes: List<Change>,  // From the old formula to that of the weights in `recipe`.
  doubts: List<Doubt>,  // About the ingredients of the old recipe, and all that could be chosen.
  dropped: List<Text> = [],  // What was weighed and not left out, yet isn't in the new base.
}

// Why a swap is refused, though the recipe is sound and every name is known.
pub type SwapRefusal =
  | not_in_base(ingredient: Text)
  | out_and_in(ingredient: Text)
  | too_many(count: Int)
  | no_flux_listed
  | no_flux_once_rounded
  | too_heavy(ingredient: Text)
  | weight_not_kept(ingredient: Text)

pub SwapRefusal is Shown {
  fn text(self) -> Text {
    match self {
      :not_in_base(ingredient) => "\"{ingredient}\" can't be left out, since it isn't in the base"
      :out_and_in(ingredient) => "\"{ingredient}\" can't be both left out and brought in"
      :too_many(count) =>
        "there are {count} ingredients to choose from, and {max_listed} is the most"
      :no_flux_listed => "the ingredients to choose from have no flux"
      :no_flux_once_rounded => "the new base has no flux once its weights are rounded"
      :too_heavy(ingredient) => "the new weight of \"{ingredient}\" is too large for a recipe file"
      :weight_not_kept(ingredient) =>
        "the addition \"{ingredient}\" has to keep its weight, but that's too large or has too many"
          + " decimals for a recipe file, so give it as a weight in place of a percentage"
    }
  }
}

// Returns the recipe with a new base, whose weights have `places` digits, but 9 at most. Its
// additions keep their weights, which a percentage wouldn't if it were just copied.
pub fn apply(catalog: Catalog, recipe: Recipe, swap: Swap, places: Places) -> Reworked
    fails Refusal | SwapRefusal {
  claim if succeeds { not has_lost_title(catalog) }
  claim if succeeds { keeps_additions(recipe, result.recipe) }
  claim if succeeds {
    choices(recipe.base, swap) returns listed
      and exact_weights(catalog, recipe.base, listed) returns exact
      and is_rounded_from(result.recipe.base, listed, exact, min(places, 9))
  }

  // Nothing is used that was neither weighed into the old base nor asked for.
  claim if succeeds {
    every portion in result.recipe.base {
      is_weighed(portion.ingredient, recipe.base) or swap.bring_in.has(portion.ingredient)
    }
  }

  // Whatever was weighed stays, unless it was left out or is reported. Nothing else is reported.
  claim if succeeds {
    every name: Text {
      result.dropped.has(name)
        == (is_weighed(name, recipe.base)
          and not swap.leave_out.has(name)
          and not is_used(name, result.recipe.base))
    }
  }

  // "New" is the formula of the rounded weights, and not of the exact ones.
  claim if succeeds {
    glaze.unity_formula(catalog, recipe.base) returns old_formula
      and glaze.unity_formula(catalog, result.recipe.base) returns new_formula
      and changes.lists_all(result.changes, old_formula, new_formula)
  }

  before = glaze.convert(catalog, recipe).formula
  names = choices(recipe.base, swap)
  base = rounded_base(catalog, names, exact_weights(catalog, recipe.base, names), places)

  // An analysis on the list is doubted even if it isn't chosen, since its mistake may be why.
  Reworked {
    recipe: Recipe { base, additions: kept_additions(recipe, base) },
    changes: changes.between(before, glaze.unity_formula(catalog, base)),
    doubts: doubts.about(catalog, recipe.ingredient_names() + names),
    dropped: dropped_names(names, recipe.base, base),
  }
}

// Whatever is added, and however much of it, the new base is the same.
pub proof fn additions_never_change_the_new_base(
  catalog: Catalog,
  one: Recipe,
  other: Recipe,
  swap: Swap,
  places: Places,
) {
  require one.base == other.base

  claim if apply(catalog, one, swap, places) returns first
      and apply(catalog, other, swap, places) returns second {
    first.recipe.base == second.recipe.base
  }
}

// Returns the ingredients to choose from: the base's that weigh something and aren't left out, and
// then those that are brought in.
pub fn choices(base: [Portion], swap: Swap) -> List<Text> fails SwapRefusal {
  claim succeeds
    == every name in swap.leave_out { is_used(name, base) and not swap.bring_in.has(name) }
  claim if succeeds {
    every name: Text {
      result.has(name)
        == (swap.bring_in.has(name) or (is_weighed(name, base) and not swap.leave_out.has(name)))
    }
  }

  in_base = Set.of(base.map(portion => portion.ingredient))
  brought_in = Set.of(swap.bring_in)
  for name in swap.leave_out {
    if not in_base.has(name) { fail SwapRefusal.not_in_base(name) }
    if brought_in.has(name) { fail SwapRefusal.out_and_in(name) }
  }

  left_out = Set.of(swap.leave_out)
  weighed = weighed_names(base)
  staying = in_base.keys().filter(name => weighed.has(name) and not left_out.has(name))
  Set.of(staying + swap.bring_in).keys()
}

// Returns the names that were weighed into the old base, and are missing from the new one.
fn dropped_names(names: [Text], old_base: [Portion], new_base: [Portion]) -> List<Text> {
  weighed = weighed_names(old_base)
  names.filter(
    name => weighed.has(name) and not new_base.any(portion => portion.ingredient == name)
  )
}

fn weighed_names(base: [Portion]) -> Set<Text> {
  claim every name: Text { result.has(name) == is_weighed(name, base) }

  Set.of(base.filter(portion => portion.weight > 0).map(portion => portion.ingredient))
}

// Returns a weight for each name. Their mix has the closest formula to the base's, and as much
// flux.
pub fn exact_weights(catalog: Catalog, base: [Portion], names: [Text]) -> List<Fraction>
    fails Refusal | SwapRefusal {
  spec supplies = names.map(name => content_of(catalog, [Portion { ingredient: name, weight: 1 }]))
  spec goal = content_of(catalog, base)
  spec numerators = result.map(weight => weight.numerator.value())
  claim succeeds
    == (is_known(catalog, base)
      and goal.flux > 0
      and not has_lost_title(catalog)
      and (every name in names { is_known(catalog, [Portion { ingredient: name, weight: 1 }]) })
      and names.size <= 16
      and any supply in supplies { supply.flux > 0 })
  claim if succeeds { is_closest(supplies, goal, numerators) }
  claim if succeeds {
    every weight in result {
      weight.denominator.value() * goal.flux == mixed_flux(supplies, numerators)
    }
  }

  target = checked_yield(catalog, base, [])
  closest.weights_for(checked_sources(catalog, names), target)
}

// Returns what a weight of 1 of each listed ingredient leaves, or fails if the list is refused.
fn checked_sources(catalog: Catalog, names: [Text]) -> List<Yield> {
  check_known(catalog, names.map(name => sample(name)))
  if names.size > max_listed { fail SwapRefusal.too_many(names.size) }
  sources = names.map(name => yield_of(catalog, [sample(name)]))
  if sources.all(source => source.flux.is_zero()) { fail SwapRefusal.no_flux_listed }
  sources
}

// No weight is below 0, so this says that the ingredient's lines total more than 0.
pub spec fn is_weighed(ingredient: Str, base: [Portion]) -> Bool {
  any portion in base { portion.ingredient == ingredient and portion.weight > 0 }
}

// The base has each name whose weight doesn't round to 0, in order, with that weight rounded once.
pub spec fn is_rounded_from(
  base: [Portion],
  names: [Text],
  exact: [Fraction],
  digits: Int,
) -> Bool {
  if exact.size != names.size or not 0 <= digits <= 9 { return false }
  kept = range_list(0, names.size).filter(i => exact[i].rounded(digits) != 0)
  base.size == kept.size and every at, portion in base {
    portion.ingredient == names[kept[at]]
      and portion.weight.units == exact[kept[at]].rounded(digits) * pow10(9 - digits)
  }
}

// Each addition is there, in order, and weighs just what it did. One that was a weight still is.
pub spec fn keeps_additions(before: Recipe, after: Recipe) -> Bool {
  after.additions.size == before.additions.size and every i, dose in before.additions {
    after.additions[i].ingredient == dose.ingredient
      and exact_weight(after.additions[i].quantity, after.base)
        == exact_weight(dose.quantity, before.base)
      and if dose.quantity is :weight(_) { after.additions[i] == dose }
  }
}

fn kept_additions(recipe: Recipe, new_base: [Portion]) -> List<Dose> {
  old_total = portions.weigh(recipe.base)
  new_total = portions.weigh(new_base)
  recipe.additions.map(dose => {
    quantity = dose.quantity.carried_over(old_total, new_total)
      else fail SwapRefusal.weight_not_kept(dose.ingredient)
    Dose { ..dose, quantity }
  })
}

// Returns each name with its weight rounded, and leaves out those that are then 0. Fails if those
// that are left have no flux, or else if a weight is too large for a recipe file.
fn rounded_base(
  catalog: Catalog,
  names: [Text],
  exact: [Fraction],
  places: Places,
) -> List<Portion> {
  require exact.size == names.size
  proved require every name in names {
    is_known(catalog, [Portion { ingredient: name, weight: 1 }])
  }

  spec digits = min(places, 9)
  claim if succeeds { is_rounded_from(result, names, exact, digits) }

  units = exact.map(weight => rounded_units(weight, places))
  positions = List.filled_by(names.size, i => i)
  kept = positions.filter(i => not units[i].is_zero())
  prove positions == range_list(0, names.size)
  prove every i in positions { units[i].is_zero() == (exact[i].rounded(digits) == 0) }
  proof filter_same(positions, i => not units[i].is_zero(), i => exact[i].rounded(digits) != 0)
  prove kept == range_list(0, names.size).filter(i => exact[i].rounded(digits) != 0)
  if yield_of(catalog, kept.map(i => sample(names[i]))).flux.is_zero() {
    fail SwapRefusal.no_flux_once_rounded
  }

  kept.map(i => {
    count = units[i].to_int() else fail SwapRefusal.too_heavy(names[i])
    Portion { ingredient: names[i], weight: Number.units(count) }
  })
}

// Rounds a weight to `places` digits, or to all that a recipe file allows. Returns it in
// billionths.
fn rounded_units(weight: Fraction, places: Places) -> Integer {
  claim result.value() == weight.rounded(min(places, 9)) * pow10(9 - min(places, 9))

  digits = min(places, Number.places)
  weight.nearest(10.pow(digits)).mul_int(10.pow(Number.places - digits))
}
