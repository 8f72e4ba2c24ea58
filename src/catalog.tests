fn whiting(basis: Basis, lime: Percent) -> Ingredient {
  Ingredient { basis, loss: 44, percentages: Map.of_pairs([("CaO", lime)]) }
}

fn grams(count: Int) -> Integer { Integer.from_int(10).pow(31).mul_int(count) }

test "raw percentages already allow for the loss" {
  expect whiting(:raw, 56).oxide_weight(200, "CaO") == grams(112)
}

test "fired percentages are shares of what's left after the loss" {
  expect whiting(:fired, 100).oxide_weight(200, "CaO") == grams(112)
}

test "an oxide that isn't listed weighs nothing" {
  expect whiting(each(Basis.all), 56).oxide_weight(200, "SiO2") == grams(0)
}

test "an ingredient that all burns away leaves nothing" {
  gum = Ingredient { ..whiting(:fired, 100), loss: 100 }
  expect gum.oxide_weight(200, "CaO") == grams(0)
}
