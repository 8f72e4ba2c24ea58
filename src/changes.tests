fn ten_thousandths(count: Size) -> Fraction {
  Fraction(Integer.from_int(count), Integer.from_int(10_000))
}

fn change(before: Size, after: Size) -> Change {
  Change {
    oxide: "SiO2",
    is_flux: false,
    before: ten_thousandths(before),
    after: ten_thousandths(after),
  }
}

test "a change's size is rounded once, with a half going up either way" {
  expect change(10_004, 10_006).to_fixed(3) == "+0.000"  // The two are shown as 1.000 and 1.001.
  expect change(10_000, 10_005).to_fixed(3) == "+0.001"
  expect change(10_005, 10_000).to_fixed(3) == "-0.001"
  expect change(25_000, 0).to_fixed(0) == "-3"
}

test "a fall that shows as zero has a +" {
  expect change(10_004, 10_000).to_fixed(3) == "+0.000"
  expect change(10_004, 10_000).to_fixed(4) == "-0.0004"
  expect change(7, 7).to_fixed(0) == "+0"
}

test "a change is large only if it's more than 0.05, either way" {
  expect not change(1000, each(500, 1000, 1500)).is_large()
  expect change(1000, each(499, 1501)).is_large()
}

fn formula(counts: [Size]) -> List<Amount> {
  oxides: List<Text> = ["SiO2", "MgO", "CaO", "CuO", "Al2O3"]
  List.filled_by(oxides.size, i => {
    Amount { oxide: oxides[i], is_flux: 1 <= i <= 3, moles: ten_thousandths(counts[i]) }
  })
}

test "each oxide that's in either formula is listed, with the fluxes first" {
  listed = between(formula([5, 1, 0, 0, 0]), formula([5, 0, 0, 2, 1]))
  expect listed.map(each_one => "{each_one.oxide} {each_one.to_fixed(4)}")
    == ["MgO -0.0001", "CuO +0.0002", "SiO2 +0.0000", "Al2O3 +0.0001"]
}
