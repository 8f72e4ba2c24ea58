// Turns weights into moles without rounding.
//
// Dividing by a molar mass would leave a fraction. So moles are counted in a unit that's small
// enough to make them whole: each weight is multiplied by all the other oxides' molar masses. The
// unit is the same for every oxide, and cancels out of any ratio.
import big { Integer }
import ./catalog { Oxide }

pub type OxideList = [MapEntry<Text, Oxide>]

// The product of the molar masses.
pub spec fn mole_scale(oxides: OxideList) -> Int {
  claim result > 0

  last = oxides.last() else return 1
  mole_scale(oxides[..oxides.size - 1]) * last.value.molar_mass.units
}

// Returns what each oxide's weight has to be multiplied by, to give its moles.
internal fn moles_per_weight(oxides: OxideList) -> List<Integer> {
  claim result.size == oxides.size
  claim every i, factor in result {
    factor.value() > 0 and factor.value() * oxides[i].value.molar_mass.units == mole_scale(oxides)
  }

  var product = Integer.from_int(1)
  for at, oxide in oxides {
    invariant product.value() == mole_scale(oxides[..at])

    product = product.mul_int(oxide.value.molar_mass.units)
  }

  var factors = List<Integer>()
  for at, oxide in oxides {
    invariant factors.size == at
    invariant every i, factor in factors {
      factor.value() > 0 and factor.value() * oxides[i].value.molar_mass.units == mole_scale(oxides)
    }

    proof scale_is_a_multiple(oxides, at)
    division = product.div_rem_floor(Integer.from_int(oxide.value.molar_mass.units))
      else panic("a molar mass is never zero")
    factors.push(division.quotient)
  }

  factors
}

// The product of all the molar masses but one.
spec fn product_of_others(oxides: OxideList, at: Int) -> Int {
  last = oxides.last() else return 1
  rest = oxides[..oxides.size - 1]
  if at == rest.size { return mole_scale(rest) }
  product_of_others(rest, at) * last.value.molar_mass.units
}

proof fn scale_is_a_multiple(oxides: OxideList, at: Int) {
  require 0 <= at < oxides.size
  claim product_of_others(oxides, at) * oxides[at].value.molar_mass.units == mole_scale(oxides)

  if at < oxides.size - 1 { scale_is_a_multiple(oxides[..oxides.size - 1], at) }
}
