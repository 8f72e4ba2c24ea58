// Converts a glaze recipe into its unity formula: the moles of each oxide that firing leaves,
// scaled so that the fluxes total one.

pub module

import big { Integer }
import ./catalog { Catalog }
import ./doses { Dose, exact_weight, samples }
import ./fraction { Fraction }
import ./moles { OxideList, mole_scale, moles_in }
import ./portions { is_known, sample, total_weight, weight_left }
import ./refusals { checked_yield, has_flux, has_lost_title, names_a_lost_title, names_an_unknown }

part proofs/glaze

// These are declared elsewhere, and named here so that a caller needs only this module.
pub type Portion = portions.Portion
pub type Refusal = refusals.Refusal

// Additions, such as colorants, are kept apart from the base.
pub data Recipe { base: List<Portion>, additions: List<Dose> = [] }

// How many moles of an oxide there are for each mole of flux in the base.
pub data Amount { oxide: Text, is_flux: Bool, moles: Fraction }

// What one addition weighs, and what it brings to the glaze, on the same scale as the base's
// formula.
pub data Addition { dose: Dose, weight: Fraction, amounts: List<Amount> }

pub data Conversion { formula: List<Amount>, additions: List<Addition> }

// Returns the base's unity formula, and beside it what each addition brings.
pub fn convert(catalog: Catalog, recipe: Recipe) -> Conversion fails Refusal {
  claim never panics except ["deep recursion"]  // Big integers multiply and divide by recursion.
  claim succeeds
    == (is_known(catalog, recipe.base)
      and has_flux(catalog, recipe.base)
      and is_known(catalog, samples(recipe.additions))
      and not has_lost_title(catalog))

  // The reason is a true one. An addition is blamed only if nothing is wrong with the base, and a
  // lost title only if nothing is wrong with either.
  claim if fails refusal {
    if not is_known(catalog, recipe.base) {
      names_an_unknown(refusal, catalog, recipe.base)
    } else if not has_flux(catalog, recipe.base) {
      refusal is :no_flux
    } else if not is_known(catalog, samples(recipe.additions)) {
      names_an_unknown(refusal, catalog, samples(recipe.additions))
    } else {
      names_a_lost_title(refusal, catalog)
    }
  }

  claim if succeeds { result.formula == unity_formula(catalog, recipe.base) }
  claim if succeeds { result.additions.size == recipe.additions.size }
  claim if succeeds {
    every i, addition in result.additions {
      addition.dose == recipe.additions[i]
        and addition.weight.numerator.value() == exact_weight(addition.dose.quantity, recipe.base)
        and addition.weight.denominator.value() == pow10(20)
        and is_on_scale(catalog, addition, result.formula[0].moles.denominator)
    }
  }

  fired = checked_yield(catalog, recipe.base, recipe.additions)
  formula = per_mole_of_flux(catalog.oxides.entry_list(), fired.moles, fired.flux)
  base_total = portions.weigh(recipe.base)
  additions = recipe.additions.map(dose => {
    addition_of(catalog, dose, dose.quantity.weight_in(base_total), fired.flux)
  })

  Conversion { formula, additions }
}

// Whatever is added, and however much of it, the base's ratios stay as they were.
pub proof fn additions_never_shift_the_base(catalog: Catalog, one: Recipe, other: Recipe) {
  require one.base == other.base

  claim if convert(catalog, one) returns first and convert(catalog, other) returns second {
    first.formula == second.formula
  }
}

// A percentage gives just the same moles as the weight that it stands for.
pub proof fn a_percentage_is_its_weight(
  catalog: Catalog,
  one: Recipe,
  other: Recipe,
  i: Int,
  j: Int,
) {
  require one.base == other.base
  require 0 <= i < one.additions.size and 0 <= j < other.additions.size
  require one.additions[i].ingredient == other.additions[j].ingredient
  require one.additions[i].quantity is :percent_of_base(share)
    and other.additions[j].quantity is :weight(weight)
    and share.units * total_weight(one.base) == weight.units * 100_000_000_000

  claim if convert(catalog, one) returns first and convert(catalog, other) returns second {
    has_same_moles(first.additions[i].amounts, second.additions[j].amounts)
  }

  if convert(catalog, one) returns first and convert(catalog, other) returns second {
    flux = first.formula[0].moles.denominator
    prove first.additions[i].weight.numerator.value()
      == second.additions[j].weight.numerator.value()
    scale_cancels(catalog, first.additions[i], second.additions[j], flux, flux, 1, 1)
  }
}

// Multiplying every base weight by `times / over` never changes a percentage's moles.
pub proof fn a_percentage_ignores_the_batch_size(
  catalog: Catalog,
  one: Recipe,
  other: Recipe,
  times: Int,
  over: Int,
  i: Int,
) {
  require times > 0 and over > 0 and is_scaled(one.base, other.base, times, over)
  require one.additions == other.additions and 0 <= i < one.additions.size
  require one.additions[i].quantity is :percent_of_base(_)

  claim if convert(catalog, one) returns first and convert(catalog, other) returns second {
    has_same_moles(first.additions[i].amounts, second.additions[i].amounts)
  }

  if convert(catalog, one) returns first and convert(catalog, other) returns second {
    total_scales(one.base, other.base, times, over)
    flux_scales(catalog, one.base, other.base, first.formula, second.formula, times, over)
    if one.additions[i].quantity is :percent_of_base(share) {
      product_scales(
        share.units,
        1,
        total_weight(one.base),
        total_weight(other.base),
        first.additions[i].weight.numerator.value(),
        second.additions[i].weight.numerator.value(),
        times,
        over,
      )
    }

    scale_cancels(
      catalog,
      first.additions[i],
      second.additions[i],
      first.formula[0].moles.denominator,
      second.formula[0].moles.denominator,
      times,
      over,
    )
  }
}

pub spec fn is_scaled(base: [Portion], scaled: [Portion], times: Int, over: Int) -> Bool {
  scaled.size == base.size and every i, portion in base {
    scaled[i].ingredient == portion.ingredient
      and scaled[i].weight.units * over == portion.weight.units * times
  }
}

pub spec fn has_same_moles(one: [Amount], other: [Amount]) -> Bool {
  one.size == other.size and every i, amount in one {
    amount.oxide == other[i].oxide
      and amount.moles.numerator.value() * other[i].moles.denominator.value()
        == other[i].moles.numerator.value() * amount.moles.denominator.value()
  }
}

// Returns an amount for each oxide in the catalog, in its order, even if there's none of it.
pub fn unity_formula(catalog: Catalog, base: [Portion]) -> List<Amount> fails Refusal {
  claim never panics except ["deep recursion"]
  claim succeeds
    == (is_known(catalog, base) and has_flux(catalog, base) and not has_lost_title(catalog))
  claim if is_known(catalog, base) and not has_flux(catalog, base) { fails Refusal.no_flux }
  claim if not is_known(catalog, base) {
    fails refusal and names_an_unknown(refusal, catalog, base)
  }

  claim if is_known(catalog, base) and has_flux(catalog, base) and has_lost_title(catalog) {
    fails refusal and names_a_lost_title(refusal, catalog)
  }

  claim if succeeds { fluxes_total_one(result) }
  claim if succeeds { is_in_proportion(catalog, base, result) }

  fired = checked_yield(catalog, base, [])
  per_mole_of_flux(catalog.oxides.entry_list(), fired.moles, fired.flux)
}

// The amounts share a denominator, and the numerators of the fluxes add up to it.
pub spec fn fluxes_total_one(formula: [Amount]) -> Bool {
  fluxes = formula.sum(amount => if amount.is_flux { amount.moles.numerator.value() } else { 0 })
  every amount in formula { amount.moles.denominator.value() == fluxes }
}

// There's an amount for each oxide, and each numerator is that oxide's weight divided by its molar
// mass, times one number that's the same for all.
pub spec fn is_in_proportion(catalog: Catalog, portions: [Portion], amounts: [Amount]) -> Bool {
  oxides = catalog.oxides.entry_list()
  amounts.size == oxides.size and every i, amount in amounts {
    amount.oxide == oxides[i].key
      and amount.is_flux == oxides[i].value.is_flux
      and amount.moles.numerator.value() * oxides[i].value.molar_mass.units
        == weight_left(catalog, portions, oxides[i].key) * mole_scale(oxides)
  }
}

// There's an amount for each oxide: the moles that a weight of 1 leaves, counted as the base's are,
// times the addition's weight, and divided by the base's flux.
pub spec fn is_on_scale(catalog: Catalog, addition: Addition, flux: Integer) -> Bool {
  opaque

  oxides = catalog.oxides.entry_list()
  addition.amounts.size == oxides.size and every i, amount in addition.amounts {
    amount.oxide == oxides[i].key
      and amount.is_flux == oxides[i].value.is_flux
      and amount.moles.numerator.value() * oxides[i].value.molar_mass.units
        == weight_left(catalog, [sample(addition.dose.ingredient)], oxides[i].key)
          * mole_scale(oxides) * addition.weight.numerator.value()
      and amount.moles.denominator.value() == flux.value() * addition.weight.denominator.value()
  }
}

fn addition_of(catalog: Catalog, dose: Dose, weight: Fraction, flux: Integer) -> Addition {
  proved require flux.value() > 0 and is_known(catalog, [sample(dose.ingredient)])
  claim result.dose == dose and result.weight == weight and is_on_scale(catalog, result, flux)

  oxides = catalog.oxides.entry_list()
  in_sample = moles_in(catalog, [sample(dose.ingredient)], oxides)
  moles = in_sample.map(count => count.mul(weight.numerator))
  Addition { dose, weight, amounts: per_mole_of_flux(oxides, moles, flux.mul(weight.denominator)) }
}

fn per_mole_of_flux(oxides: OxideList, moles: [Integer], flux: Integer) -> List<Amount> {
  require moles.size == oxides.size
  proved require flux.value() > 0 and every count in moles { count.value() >= 0 }
  claim result.size == oxides.size
  claim every i, amount in result {
    amount.oxide == oxides[i].key
      and amount.is_flux == oxides[i].value.is_flux
      and amount.moles.numerator == moles[i]
      and amount.moles.denominator == flux
  }

  List.filled_by(oxides.size, i => {
    Amount {
      oxide: oxides[i].key,
      is_flux: oxides[i].value.is_flux,
      moles: Fraction(moles[i], flux),
    }
  })
}
