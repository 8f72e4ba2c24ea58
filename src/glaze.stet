// Converts a glaze recipe into its unity formula: the moles of each oxide that firing leaves,
// scaled so that the fluxes total one.

pub module

import big { Integer }
import ./catalog { Catalog }
import ./doses { Dose, exact_weight, samples }
import ./fraction { Fraction }
import ./moles { OxideList, mole_scale, moles_in }
import ./portions { is_known, sample, total_weight, weight_left }
import ./refusals { checked_yield, has_flux, has_lost_title, names_a_lost_title, names_an_unknown }

part specs/glaze, proofs/glaze

// These are declared elsewhere, and named here so that a caller needs only this module.
pub type Portion = portions.Portion
pub type Refusal = refusals.Refusal

// Additions, such as colorants, are kept apart from the base.
pub data Recipe { base: List<Portion>, additions: List<Dose> = [] }

// Returns the name on each line of the base, and then of the additions.
internal fn Recipe.ingredient_names(self) -> List<Text> {
  @base.map(portion => portion.ingredient) + @additions.map(dose => dose.ingredient)
}

// How many moles of an oxide there are for each mole of flux in the base.
pub data Amount { oxide: Text, is_flux: Bool, moles: Fraction }

// What one addition weighs, and what it brings to the glaze, on the same scale as the base's
// formula.
pub data Addition { dose: Dose, weight: Fraction, amounts: List<Amount> }

pub data Conversion { formula: List<Amount>, additions: List<Addition> }

// Returns the base's unity formula, and beside it what each addition brings.
pub fn convert(catalog: Catalog, recipe: Recipe) -> Conversion fails Refusal {
  claim never panics except ["deep recursion"]  // Big integers multiply and divide by recursion.
  claim succeeds
    == (is_known(catalog, recipe.base)
      and has_flux(catalog, recipe.base)
      and is_known(catalog, samples(recipe.additions))
      and not has_lost_title(catalog))

  // The reason is a true one. An addition is blamed only if nothing is wrong with the base, and a
  // lost title only if nothing is wrong with either.
  claim if fails refusal {
    if not is_known(catalog, recipe.base) {
      names_an_unknown(refusal, catalog, recipe.base)
    } else if not has_flux(catalog, recipe.base) {
      refusal is :no_flux
    } else if not is_known(catalog, samples(recipe.additions)) {
      names_an_unknown(refusal, catalog, samples(recipe.additions))
    } else {
      names_a_lost_title(refusal, catalog)
    }
  }

  claim if succeeds { result.formula == unity_formula(catalog, recipe.base) }
  claim if succeeds { result.additions.size == recipe.additions.size }
  claim if succeeds {
    every i, addition in result.additions {
      addition.dose == recipe.additions[i]
        and addition.weight.numerator.value() == exact_weight(addition.dose.quantity, recipe.base)
        and addition.weight.denominator.value() == pow10(20)
        and is_on_scale(catalog, addition, result.formula[0].moles.denominator)
    }
  }

  fired = checked_yield(catalog, recipe.base, recipe.additions)
  formula = per_mole_of_flux(catalog.oxides.entry_list(), fired.moles, fired.flux)
  base_total = portions.weigh(recipe.base)
  additions = recipe.additions.map(dose => {
    addition_of(catalog, dose, dose.quantity.weight_in(base_total), fired.flux)
  })

  Conversion { formula, additions }
}

// Returns an amount for each oxide in the catalog, in its order, even if there's none of it.
pub fn unity_formula(catalog: Catalog, base: [Portion]) -> List<Amount> fails Refusal {
  claim never panics except ["deep recursion"]
  claim succeeds
    == (is_known(catalog, base) and has_flux(catalog, base) and not has_lost_title(catalog))
  claim if is_known(catalog, base) and not has_flux(catalog, base) { fails Refusal.no_flux }
  claim if not is_known(catalog, base) {
    fails refusal and names_an_unknown(refusal, catalog, base)
  }

  claim if is_known(catalog, base) and has_flux(catalog, base) and has_lost_title(catalog) {
    fails refusal and names_a_lost_title(refusal, catalog)
  }

  claim if succeeds { fluxes_total_one(result) }
  claim if succeeds { is_in_proportion(catalog, base, result) }

  fired = checked_yield(catalog, base, [])
  per_mole_of_flux(catalog.oxides.entry_list(), fired.moles, fired.flux)
}

fn addition_of(catalog: Catalog, dose: Dose, weight: Fraction, flux: Integer) -> Addition {
  proved require flux.value() > 0 and is_known(catalog, [sample(dose.ingredient)])
  claim result.dose == dose and result.weight == weight and is_on_scale(catalog, result, flux)

  oxides = catalog.oxides.entry_list()
  in_sample = moles_in(catalog, [sample(dose.ingredient)], oxides)
  moles = in_sample.map(count => count.mul(weight.numerator))
  Addition { dose, weight, amounts: per_mole_of_flux(oxides, moles, flux.mul(weight.denominator)) }
}

fn per_mole_of_flux(oxides: OxideList, moles: [Integer], flux: Integer) -> List<Amount> {
  require moles.size == oxides.size
  proved require flux.value() > 0 and every count in moles { count.value() >= 0 }
  claim result.size == oxides.size
  claim every i, amount in result {
    amount.oxide == oxides[i].key
      and amount.is_flux == oxides[i].value.is_flux
      and amount.moles.numerator == moles[i]
      and amount.moles.denominator == flux
  }

  List.filled_by(oxides.size, i => {
    Amount {
      oxide: oxides[i].key,
      is_flux: oxides[i].value.is_flux,
      moles: Fraction(moles[i], flux),
    }
  })
}
