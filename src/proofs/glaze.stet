// Lemmas about a base whose weights are all multiplied by `times / over`.
part of glaze

proof fn total_scales(base: [Portion], scaled: [Portion], times: Int, over: Int) {
  require is_scaled(base, scaled, times, over)
  claim total_weight(scaled) * over == total_weight(base) * times

  if base.size > 0 {
    total_scales(base[..base.size - 1], scaled[..base.size - 1], times, over)
  }
}

proof fn weight_left_scales(
  catalog: Catalog,
  base: [Portion],
  scaled: [Portion],
  oxide: Str,
  times: Int,
  over: Int,
) {
  require is_scaled(base, scaled, times, over)
  claim weight_left(catalog, scaled, oxide) * over == weight_left(catalog, base, oxide) * times

  if base.size > 0 {
    weight_left_scales(catalog, base[..base.size - 1], scaled[..base.size - 1], oxide, times, over)
  }
}

proof fn flux_scales(
  catalog: Catalog,
  base: [Portion],
  scaled: [Portion],
  before: [Amount],
  after: [Amount],
  times: Int,
  over: Int,
) {
  require is_scaled(base, scaled, times, over) and before.size > 0
  require is_in_proportion(catalog, base, before) and fluxes_total_one(before)
  require is_in_proportion(catalog, scaled, after) and fluxes_total_one(after)
  claim after[0].moles.denominator.value() * over == before[0].moles.denominator.value() * times

  oxides = catalog.oxides.entry_list()
  prove every i in 0..before.size {
    after[i].moles.numerator.value() * over == before[i].moles.numerator.value() * times
  } by {
    weight_left_scales(catalog, base, scaled, oxides[i].key, times, over)
  }

  flux_total_scales(before, after, times, over)
}

proof fn flux_total_scales(before: [Amount], after: [Amount], times: Int, over: Int) {
  require after.size == before.size and every i, amount in before {
    after[i].is_flux == amount.is_flux
      and after[i].moles.numerator.value() * over == amount.moles.numerator.value() * times
  }

  claim after.sum(amount => if amount.is_flux { amount.moles.numerator.value() } else { 0 }) * over
    == before.sum(amount => if amount.is_flux { amount.moles.numerator.value() } else { 0 }) * times

  if before.size > 0 {
    flux_total_scales(before[..before.size - 1], after[..before.size - 1], times, over)
  }
}

// An addition's moles stay the same if its weight and the base's flux grow alike.
proof fn scale_cancels(
  catalog: Catalog,
  before: Addition,
  after: Addition,
  old_flux: Integer,
  new_flux: Integer,
  times: Int,
  over: Int,
) {
  require over > 0 and before.dose.ingredient == after.dose.ingredient
  require is_on_scale(catalog, before, old_flux) and is_on_scale(catalog, after, new_flux)
  require new_flux.value() * over == old_flux.value() * times
  require after.weight.numerator.value() * over == before.weight.numerator.value() * times
  require after.weight.denominator.value() == before.weight.denominator.value()
  claim has_same_moles(before.amounts, after.amounts)

  oxides = catalog.oxides.entry_list()
  prove every i in 0..oxides.size {
    before.amounts[i].moles.numerator.value() * after.amounts[i].moles.denominator.value()
      == after.amounts[i].moles.numerator.value() * before.amounts[i].moles.denominator.value()
  } by {
    old_moles = before.amounts[i].moles
    new_moles = after.amounts[i].moles
    product_scales(
      weight_left(catalog, [sample(before.dose.ingredient)], oxides[i].key) * mole_scale(oxides),
      oxides[i].value.molar_mass.units,
      before.weight.numerator.value(),
      after.weight.numerator.value(),
      old_moles.numerator.value(),
      new_moles.numerator.value(),
      times,
      over,
    )
    product_scales(
      before.weight.denominator.value(),
      1,
      old_flux.value(),
      new_flux.value(),
      old_moles.denominator.value(),
      new_moles.denominator.value(),
      times,
      over,
    )
  }
}

// If y is x times `factor / divisor`, it grows as x does.
proof fn product_scales(
  factor: Int,
  divisor: Int,
  x: Int,
  new_x: Int,
  y: Int,
  new_y: Int,
  times: Int,
  over: Int,
) {
  require divisor > 0 and y * divisor == factor * x and new_y * divisor == factor * new_x
  require new_x * over == x * times
  claim new_y * over == y * times
}
