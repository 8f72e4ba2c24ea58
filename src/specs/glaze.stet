// The terms that glaze.stet's claims use, and the laws that compare two conversions.
part of glaze

// The amounts share a denominator, and the numerators of the fluxes add up to it.
pub spec fn fluxes_total_one(formula: [Amount]) -> Bool {
  fluxes = formula.sum(amount => if amount.is_flux { amount.moles.numerator.value() } else { 0 })
  every amount in formula { amount.moles.denominator.value() == fluxes }
}

// There's an amount for each oxide, and each numerator is that oxide's weight divided by its molar
// mass, times one number that's the same for all.
pub spec fn is_in_proportion(catalog: Catalog, portions: [Portion], amounts: [Amount]) -> Bool {
  oxides = catalog.oxides.entry_list()
  amounts.size == oxides.size and every i, amount in amounts {
    amount.oxide == oxides[i].key
      and amount.is_flux == oxides[i].value.is_flux
      and amount.moles.numerator.value() * oxides[i].value.molar_mass.units
        == weight_left(catalog, portions, oxides[i].key) * mole_scale(oxides)
  }
}

// There's an amount for each oxide: the moles that a weight of 1 leaves, counted as the base's are,
// times the addition's weight, and divided by the base's flux.
pub spec fn is_on_scale(catalog: Catalog, addition: Addition, flux: Integer) -> Bool {
  opaque

  oxides = catalog.oxides.entry_list()
  addition.amounts.size == oxides.size and every i, amount in addition.amounts {
    amount.oxide == oxides[i].key
      and amount.is_flux == oxides[i].value.is_flux
      and amount.moles.numerator.value() * oxides[i].value.molar_mass.units
        == weight_left(catalog, [sample(addition.dose.ingredient)], oxides[i].key)
          * mole_scale(oxides) * addition.weight.numerator.value()
      and amount.moles.denominator.value() == flux.value() * addition.weight.denominator.value()
  }
}

pub spec fn is_scaled(base: [Portion], scaled: [Portion], times: Int, over: Int) -> Bool {
  scaled.size == base.size and every i, portion in base {
    scaled[i].ingredient == portion.ingredient
      and scaled[i].weight.units * over == portion.weight.units * times
  }
}

pub spec fn has_same_moles(one: [Amount], other: [Amount]) -> Bool {
  one.size == other.size and every i, amount in one {
    amount.oxide == other[i].oxide
      and amount.moles.numerator.value() * other[i].moles.denominator.value()
        == other[i].moles.numerator.value() * amount.moles.denominator.value()
  }
}

// Whatever is added, and however much of it, the base's ratios stay as they were.
pub proof fn additions_never_shift_the_base(catalog: Catalog, one: Recipe, other: Recipe) {
  require one.base == other.base

  claim if convert(catalog, one) returns first and convert(catalog, other) returns second {
    first.formula == second.formula
  }
}

// A percentage gives just the same moles as the weight that it stands for.
pub proof fn a_percentage_is_its_weight(
  catalog: Catalog,
  one: Recipe,
  other: Recipe,
  i: Int,
  j: Int,
) {
  require one.base == other.base
  require 0 <= i < one.additions.size and 0 <= j < other.additions.size
  require one.additions[i].ingredient == other.additions[j].ingredient
  require one.additions[i].quantity is :percent_of_base(share)
    and other.additions[j].quantity is :weight(weight)
    and share.units * total_weight(one.base) == weight.units * 100_000_000_000

  claim if convert(catalog, one) returns first and convert(catalog, other) returns second {
    has_same_moles(first.additions[i].amounts, second.additions[j].amounts)
  }

  if convert(catalog, one) returns first and convert(catalog, other) returns second {
    flux = first.formula[0].moles.denominator
    prove first.additions[i].weight.numerator.value()
      == second.additions[j].weight.numerator.value()
    scale_cancels(catalog, first.additions[i], second.additions[j], flux, flux, 1, 1)
  }
}

// Multiplying every base weight by `times / over` never changes a percentage's moles.
pub proof fn a_percentage_ignores_the_batch_size(
  catalog: Catalog,
  one: Recipe,
  other: Recipe,
  times: Int,
  over: Int,
  i: Int,
) {
  require times > 0 and over > 0 and is_scaled(one.base, other.base, times, over)
  require one.additions == other.additions and 0 <= i < one.additions.size
  require one.additions[i].quantity is :percent_of_base(_)

  claim if convert(catalog, one) returns first and convert(catalog, other) returns second {
    has_same_moles(first.additions[i].amounts, second.additions[i].amounts)
  }

  if convert(catalog, one) returns first and convert(catalog, other) returns second {
    total_scales(one.base, other.base, times, over)
    flux_scales(catalog, one.base, other.base, first.formula, second.formula, times, over)
    if one.additions[i].quantity is :percent_of_base(share) {
      product_scales(
        share.units,
        1,
        total_weight(one.base),
        total_weight(other.base),
        first.additions[i].weight.numerator.value(),
        second.additions[i].weight.numerator.value(),
        times,
        over,
      )
    }

    scale_cancels(
      catalog,
      first.additions[i],
      second.additions[i],
      first.formula[0].moles.denominator,
      second.formula[0].moles.denominator,
      times,
      over,
    )
  }
}
