// Counts the moles that portions leave after firing, without rounding.
//
// Dividing by a molar mass would leave a fraction. So moles are counted in a unit that's small
// enough to make them whole: each weight is multiplied by all the other oxides' molar masses. The
// unit is the same for every oxide, and cancels out of any ratio.
import big { Integer }
import ./catalog { Catalog, Oxide }
import ./portions { Portion, is_known, weight_left }

pub type OxideList = [MapEntry<Text, Oxide>]

// The moles of each oxide in some material, and the total of those that are fluxes.
internal data Yield { moles: List<Integer>, flux: Integer }

internal fn yield_of(catalog: Catalog, portions: [Portion]) -> Yield {
  proved require is_known(catalog, portions)
  claim result.content() == content_of(catalog, portions) and result.flux.value() >= 0

  oxides = catalog.oxides.entry_list()
  moles = moles_in(catalog, portions, oxides)
  prove every i, count in moles { count.value() == content_of(catalog, portions).moles[i] }
  Yield { moles, flux: total_flux(oxides, moles) }
}

// Returns the moles that the portions leave of each of these oxides.
internal fn moles_in(catalog: Catalog, portions: [Portion], oxides: OxideList) -> List<Integer> {
  proved require is_known(catalog, portions)
  claim result.size == oxides.size
  claim every i, moles in result {
    moles.value() * oxides[i].value.molar_mass.units
        == weight_left(catalog, portions, oxides[i].key) * mole_scale(oxides)
      and weight_left(catalog, portions, oxides[i].key) >= 0
      and moles.value() >= 0
  }

  factors = moles_per_weight(oxides)
  List.filled_by(oxides.size, i => oxide_weight(catalog, portions, oxides[i].key).mul(factors[i]))
}

fn oxide_weight(catalog: Catalog, portions: [Portion], oxide: Str) -> Integer {
  proved require is_known(catalog, portions)
  claim result.value() == weight_left(catalog, portions, oxide) and result.value() >= 0

  var total = Integer.from_int(0)
  for portion in portions {
    ingredient = catalog.ingredients.get(portion.ingredient) else panic("the names were checked")
    total = total.add(ingredient.oxide_weight(portion.weight, oxide))
  }

  total
}

fn total_flux(oxides: OxideList, moles: [Integer]) -> Integer {
  require moles.size == oxides.size
  proved require every count in moles { count.value() >= 0 }
  claim result.value() == flux_moles(oxides, moles, oxides.size) and result.value() >= 0
  claim (result.value() > 0)
    == any i, oxide in oxides { oxide.value.is_flux and moles[i].value() > 0 }

  var total = Integer.from_int(0)
  for at, oxide in oxides {
    invariant total.value() == flux_moles(oxides, moles, at) and total.value() >= 0
    invariant (total.value() > 0)
      == any i in 0..at { oxides[i].value.is_flux and moles[i].value() > 0 }

    if oxide.value.is_flux { total = total.add(moles[at]) }
  }

  total
}

// Returns what each oxide's weight has to be multiplied by, to give its moles.
fn moles_per_weight(oxides: OxideList) -> List<Integer> {
  claim result.size == oxides.size
  claim every i, factor in result {
    factor.value() > 0 and factor.value() * oxides[i].value.molar_mass.units == mole_scale(oxides)
  }

  var product = Integer.from_int(1)
  for at, oxide in oxides {
    invariant product.value() == mole_scale(oxides[..at])

    product = product.mul_int(oxide.value.molar_mass.units)
  }

  var factors = List<Integer>()
  for at, oxide in oxides {
    invariant factors.size == at
    invariant every i, factor in factors {
      factor.value() > 0 and factor.value() * oxides[i].value.molar_mass.units == mole_scale(oxides)
    }

    proof scale_is_a_multiple(oxides, at)
    division = product.div_rem_floor(Integer.from_int(oxide.value.molar_mass.units))
      else panic("a molar mass is never zero")
    factors.push(division.quotient)
  }

  factors
}

// A Yield in plain numbers, for claims.
pub spec data Content { moles: [Int], flux: Int }

internal spec fn Yield.content(self) -> Content {
  Content { moles: values(@moles), flux: @flux.value() }
}

internal spec fn values(numbers: [Integer]) -> [Int] { numbers.map(number => number.value()) }

// The moles of each oxide that the portions leave, and their flux, in a unit that the catalog sets.
pub spec fn content_of(catalog: Catalog, portions: [Portion]) -> Content {
  oxides = catalog.oxides.entry_list()
  moles = oxides.map(
    oxide => weight_left(catalog, portions, oxide.key) * mole_scale(oxides)
      / oxide.value.molar_mass.units
  )
  flux = range_list(0, oxides.size).sum(i => if oxides[i].value.is_flux { moles[i] } else { 0 })
  Content { moles, flux }
}

internal spec fn flux_moles(oxides: OxideList, moles: [Integer], count: Int) -> Int {
  require count <= oxides.size == moles.size

  range_list(0, count).sum(i => if oxides[i].value.is_flux { moles[i].value() } else { 0 })
}

// The product of the molar masses.
pub spec fn mole_scale(oxides: OxideList) -> Int {
  claim result > 0

  last = oxides.last() else return 1
  mole_scale(oxides[..oxides.size - 1]) * last.value.molar_mass.units
}

// The product of all the molar masses but one.
spec fn product_of_others(oxides: OxideList, at: Int) -> Int {
  last = oxides.last() else return 1
  rest = oxides[..oxides.size - 1]
  if at == rest.size { return mole_scale(rest) }
  product_of_others(rest, at) * last.value.molar_mass.units
}

proof fn scale_is_a_multiple(oxides: OxideList, at: Int) {
  require 0 <= at < oxides.size
  claim product_of_others(oxides, at) * oxides[at].value.molar_mass.units == mole_scale(oxides)

  if at < oxides.size - 1 { scale_is_a_multiple(oxides[..oxides.size - 1], at) }
}
