// Solves least squares exactly, with no unknown below zero, by Lemke's method.
//
// To make |A x - b|² least, let `products` be AᵀA and `pulls` be Aᵀb. Each unknown then has a
// slope, products·x - pulls. At the answer no slope is negative, and one is 0 wherever its unknown
// isn't. The method adds one slack to all the slopes, so that x = 0 meets those conditions, and
// then exchanges variables until the slack is gone.
import big { Integer, Nat }

// One equation for each unknown. The columns are the right-hand side, the slopes from last to
// first, the unknowns from first to last, and the slack. Each row is solved for the variable in its
// `basic` column, and all of those have the same coefficient. The other variables are 0.
type Tableau { rows: List<List<Integer>>, basic: List<Int> }

// Returns the best x, times some number above 0. Among equally good ones, it's the one whose last
// unknown is least, then the one before it, and so on. At least one of `pulls` has to be above 0.
internal fn solve(products: [List<Integer>], pulls: [Integer]) -> List<Integer> {
  count = pulls.size
  slack = 2 * count + 1
  var tableau = Tableau {
    rows: List.filled_by(count, i => equation(i, products[i], pulls[i])),
    basic: List.filled_by(count, i => count - i),
  }

  var entering = slack
  loop {
    // The slack begins by lifting the most negative slope to 0, so its coefficients are negative.
    row = tableau.limiting_row(entering, if entering == slack { -1 } else { 1 })
    leaving = tableau.basic[row]
    tableau.exchange(row, entering)
    if leaving == slack { break }

    // An unknown's column and its slope's add up to this. One is now 0, so the other may grow.
    entering = slack - leaving
  }

  List.filled_by(count, i => tableau.value_of(count + 1 + i))
}

// Says that slope - products·x - slack = -pull.
fn equation(unknown: Int, products: [Integer], pull: Integer) -> List<Integer> {
  count = products.size
  slopes =
    List.filled_by(count, i => Integer.from_int(if i == count - 1 - unknown { 1 } else { 0 }))
  var row: List<Integer> = [pull.neg()]
  row.append(slopes)
  row.append(products.map(product => product.neg()))
  row.push(Integer.from_int(-1))
  row
}

// Returns the row with the least ratio to its entry in `column`, of those where that has `sign`.
fn Tableau.limiting_row(self, column: Int, sign: Int) -> Int {
  var best: Int? = none
  for at, row in @rows {
    if row[column].sign() != sign { continue }
    if best is some(other) and not has_lower_ratio(row, @rows[other], column) { continue }
    best = at
  }

  best else panic("a sum of squares can't fall forever")
}

// A tie between right-hand sides is settled by the columns that follow, which are the slopes from
// last to first. That's as if each unknown had a tiny cost, far greater than that of the one before
// it. So the method never goes round in a circle, and ends at the answer that `solve` promises.
fn has_lower_ratio(one: [Integer], other: [Integer], column: Int) -> Bool {
  for at in 0..one.size {
    order = one[at].mul(other[column].abs()).compare(other[at].mul(one[column].abs()))
    if order != 0 { return order < 0 }
  }

  false
}

// Solves a row for the variable in `column`, and takes that variable out of the other rows.
fn Tableau.exchange(edit self, row: Int, column: Int) {
  solved = @rows[row].map(entry => entry.mul_int(@rows[row][column].sign()))
  coefficient = solved[@basic[row]].abs()
  for at in 0..@rows.size {
    before = @rows[at]
    @rows[at] = if at == row {
      solved.map(entry => entry.mul(coefficient))
    } else {
      List.filled_by(
        solved.size,
        i => before[i].mul(solved[column]).sub(solved[i].mul(before[column])),
      )
    }
  }

  @basic[row] = column
  @rows = in_lowest_terms(@rows)  // Or the numbers would double in length at each exchange.
}

// Divides all the entries by their greatest common factor.
internal fn in_lowest_terms(rows: [List<Integer>]) -> List<List<Integer>> {
  var common = Nat.zero()
  for row in rows {
    for entry in row { common = entry.magnitude.gcd(common) }
  }

  if common.is_zero() { return copy rows }
  factor = common.to_integer()
  rows.map(
    row => row.map(entry => entry.div_rem_floor(factor)?.quotient else panic("it isn't zero"))
  )
}

fn Tableau.value_of(self, column: Int) -> Integer {
  if @basic.find(column) is some(row) { @rows[row][0] } else { Integer.from_int(0) }
}
