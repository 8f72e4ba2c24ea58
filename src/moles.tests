import ./catalog { MolarMass }

fn factors(molar_masses: [MolarMass]) -> List<Text> {
  oxides = molar_masses.map(molar_mass => {
    MapEntry<Text, Oxide> { key: "{molar_mass}", value: Oxide { molar_mass, is_flux: false } }
  })

  moles_per_weight(oxides).map(factor => factor.decimal())
}

test "an oxide's factor is the product of the other molar masses" {
  expect factors([0.000000002, 0.000000003, 0.000000005]) == ["15", "10", "6"]
  expect factors([60.084]) == ["1"]
  expect factors([]).is_empty()
}
