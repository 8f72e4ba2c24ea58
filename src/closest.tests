// The first two oxides are the fluxes.
fn yield(lime: Int, magnesia: Int, silica: Int) -> Yield {
  Yield { moles: integers([lime, magnesia, silica]), flux: Integer.from_int(lime + magnesia) }
}

fn integers(numbers: [Int]) -> List<Integer> { numbers.map(number => Integer.from_int(number)) }

fn is_in_ratio(weights: [Integer], ratio: [Int]) -> Bool {
  total = dot(weights, integers(List.filled(ratio.size, 1)))
  not total.is_zero()
    and weights.map(weight => weight.mul_int(ratio.sum()))
      == ratio.map(share => total.mul_int(share))
}

test "a formula that can be matched is matched exactly" {
  expect is_in_ratio(mix([yield(0, 0, 1), yield(1, 0, 1)], yield(1, 0, 4)), [3, 1])
}

test "formulas are compared at one mole of flux, so a missing flux is made up by another" {
  expect is_in_ratio(mix([yield(1, 0, 0), yield(0, 0, 1)], yield(3, 2, 10)), [1, 2])
}

test "too much silica can't be taken out" {
  expect is_in_ratio(mix([yield(0, 0, 1), yield(1, 0, 1)], yield(2, 0, 1)), [0, 1])
}

test "the check rejects a mix that's further off, has no flux, or has a weight below zero" {
  sources = [yield(0, 0, 1), yield(1, 0, 1)]
  expect is_best(sources, yield(1, 0, 4), integers([6, 2]))
  expect not is_best(sources, yield(1, 0, 4), integers([each(5, 7), 2]))
  expect not is_best(sources, yield(1, 0, 4), integers([each(0, 1), 0]))
  expect not is_best(sources, yield(1, 0, 4), integers([3]))
  expect not is_best(sources, yield(2, 0, 1), integers([-1, 2]))
}

// With so few values, many sources are alike, or are mixes of others.
type Few = Int where 0 <= it <= 2
type Sources = List<(Few, Few, Few)> where it.size <= 15

test "a best mix is always found, however many tie" (others: Sources, target: (Few, Few, Few)) {
  sources =
    others.map(((lime, magnesia, silica)) => yield(lime, magnesia, silica)) + [yield(1, 1, 1)]
  goal = yield(target.0 + 1, target.1, target.2)
  expect is_best(sources, goal, mix(sources, goal))
}
