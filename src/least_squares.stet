// Solves least squares exactly, with no unknown below zero, by Lawson and Hanson's method.
//
// To make |A x - b|² least, let `products` be AᵀA and `pulls` be Aᵀb. Each unknown then has a
// slope, products·x - pulls. At the answer no slope is negative, and one is 0 wherever its unknown
// isn't. The method starts from x = 0, and keeps raising the unknown whose slope is most negative.
// Each time, it ends at the best x for the unknowns that are in use, which is better than the last.
// That keeps the search short in practice: 16 ingredients that were tuned to be hard took under 100
// steps. The only sure limit is that it never settles on the same set of unknowns twice, and 16
// have 65,536 such sets. More oxides make the numbers longer, and so each step slower.
import big { Integer, Nat }

// One equation for each unknown. The columns are the right-hand side, the slopes from last to
// first, and the unknowns from first to last. Each row is solved for its unknown if that's in use,
// and otherwise for its slope. All of those have the same coefficient, and the others are 0.
//
// A tie between right-hand sides is settled by the columns that follow. That's as if each unknown
// had a tiny cost, far greater than that of the one before it. So the method never goes round in a
// circle, and ends at the answer that `solve` promises.
type Tableau { rows: List<List<Integer>>, is_in_use: List<Bool> }

// Returns the best x, times some number above 0. Among equally good ones, it's the one whose last
// unknown is least, then the one before it, and so on.
internal fn solve(products: [List<Integer>], pulls: [Integer]) -> List<Integer> {
  count = pulls.size
  var tableau = Tableau {
    rows: List.filled_by(count, i => equation(i, products[i], pulls[i])),
    is_in_use: List.filled(count, false),
  }

  loop {
    rising = tableau.steepest() else break

    // It rises until its slope is 0, and any unknown that falls to 0 before then goes out of use.
    while not tableau.is_in_use[rising] { tableau.exchange(tableau.limiting_row(rising)) }
  }

  List.filled_by(count, i => tableau.value_of(i))
}

// Says that slope - products·x = -pull.
fn equation(unknown: Int, products: [Integer], pull: Integer) -> List<Integer> {
  count = products.size
  slopes =
    List.filled_by(count, i => Integer.from_int(if i == count - 1 - unknown { 1 } else { 0 }))
  var row: List<Integer> = [pull.neg()]
  row.append(slopes)
  row.append(products.map(product => product.neg()))
  row
}

fn Tableau.slope_column(self, unknown: Int) -> Int { @rows.size - unknown }
fn Tableau.own_column(self, unknown: Int) -> Int { @rows.size + 1 + unknown }

// Returns the unknown whose slope is most negative, or none if no slope is.
fn Tableau.steepest(self) -> Int? {
  unit = Integer.from_int(1)
  var best: Int? = none
  for at, row in @rows {
    if not is_below_zero(row) { continue }
    if best is some(other) and not is_lower(row, unit, @rows[other], unit) { continue }
    best = at
  }

  best
}

// Returns the first row to reach 0 as an unknown rises: its own slope's, or that of one in use.
fn Tableau.limiting_row(self, rising: Int) -> Int {
  rates = @rows.map(row => row[@own_column(rising)])  // How fast each row's variable falls.
  var best: Int? = none
  for at, row in @rows {
    rate = rates[at]
    nears_zero = if @is_in_use[at] { rate.sign() > 0 } else { at == rising and rate.sign() < 0 }
    if not nears_zero { continue }
    if best is some(other) and not is_lower(row, rate, @rows[other], rates[other]) { continue }
    best = at
  }

  best else panic("a sum of squares can't fall forever")
}

fn is_below_zero(row: [Integer]) -> Bool {
  row.first_where(entry => not entry.is_zero()) is some(first) and first.negative
}

// Compares two rows, each over its own divisor, by the first column where they differ.
fn is_lower(one: [Integer], divisor: Integer, other: [Integer], other_divisor: Integer) -> Bool {
  for at in 0..one.size {
    order = one[at].mul(other_divisor).compare(other[at].mul(divisor))
    if order != 0 { return order * divisor.sign() * other_divisor.sign() < 0 }
  }

  false
}

// Solves a row for its unknown in place of its slope, or the other way round, and takes that
// variable out of the other rows.
fn Tableau.exchange(edit self, row: Int) {
  (own, slope) = (@own_column(row), @slope_column(row))
  (column, leaving) = if @is_in_use[row] { (slope, own) } else { (own, slope) }
  solved = @rows[row].map(entry => entry.mul_int(@rows[row][column].sign()))
  coefficient = solved[leaving].abs()
  for at in 0..@rows.size {
    before = @rows[at]
    @rows[at] = if at == row {
      solved.map(entry => entry.mul(coefficient))
    } else {
      List.filled_by(
        solved.size,
        i => before[i].mul(solved[column]).sub(solved[i].mul(before[column])),
      )
    }
  }

  @is_in_use[row] = not @is_in_use[row]
  @rows = in_lowest_terms(@rows)  // Or the numbers would double in length at each exchange.
}

// Divides all the entries by their greatest common factor.
internal fn in_lowest_terms(rows: [List<Integer>]) -> List<List<Integer>> {
  var common = Nat.zero()
  for row in rows {
    for entry in row { common = entry.magnitude.gcd(common) }
  }

  if common.is_zero() { return copy rows }
  factor = common.to_integer()
  rows.map(
    row => row.map(entry => entry.div_rem_floor(factor)?.quotient else panic("it isn't zero"))
  )
}

fn Tableau.value_of(self, unknown: Int) -> Integer {
  if @is_in_use[unknown] { @rows[unknown][0] } else { Integer.from_int(0) }
}
