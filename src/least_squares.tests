fn dot(one: [Int], other: [Int]) -> Integer {
  Integer.from_int(List.filled_by(one.size, i => one[i] * other[i]).sum())
}

// Returns how much of each column comes closest to the goal, as a ratio in lowest terms.
fn best_ratio(columns: List<List<Int>>, goal: List<Int>) -> List<Int> {
  products = columns.map(one => columns.map(other => dot(one, other)))
  answer = solve(products, columns.map(column => dot(column, goal)))
  amounts = answer.map(amount => amount.to_int() else panic("the numbers are small"))
  var common = 0
  for amount in amounts { common = common.gcd(amount) }
  amounts.map(amount => amount / common)
}

test "a goal that can be met is met exactly" {
  expect best_ratio([[2]], [3]) == [1]
  expect best_ratio([[1, 1], [0, 1]], [2, 5]) == [2, 3]
  expect best_ratio([[1, 0, 1], [0, 2, 1], [1, 1, 0]], [6, 11, 4]) == [1, 3, 5]
}

test "a goal that's out of reach is approached" {
  expect best_ratio([[1, 0, 1], [0, 1, 1]], [2, 1, 0]) == [1, 0]
  expect best_ratio([[1, 0, 1], [0, 1, 1]], [3, 2, 1]) == [5, 2]
}

test "no amount is below zero, even if that would meet the goal" {
  expect best_ratio([[1, 1], [0, 1]], [2, 1]) == [1, 0]
}

test "a column that looks best at first can be dropped" {
  expect best_ratio([[9, 9, 9], [1, 0, 0], [0, 1, 0]], [1, 2, -1]) == [0, 1, 2]
}

test "a tie goes to the least of the last column, then of the one before it" {
  expect best_ratio([[1], [each(1, 5)]], [7]) == [1, 0]
  expect best_ratio([[5], [1], [9]], [7]) == [1, 0, 0]
  expect best_ratio([[1, 0], [0, 1], [1, 1]], [2, 3]) == [2, 3, 0]
  expect best_ratio([[1, 1], [1, 0], [0, 1]], [2, 3]) == [2, 0, 1]
  expect best_ratio([[1, 1], [0, 1], [1, 0]], [2, 3]) == [2, 1, 0]
}

test "a column of zeros isn't used" {
  expect best_ratio([[0, 0], [1, 2], [0, 0]], [1, 1]) == [0, 1, 0]
}
