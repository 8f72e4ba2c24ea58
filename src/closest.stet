// Finds the mix of some ingredients whose unity formula is closest to a target.
import big { Integer }
import ./least_squares { in_lowest_terms }

// The moles of each oxide in some material, and the total of those that are fluxes.
internal data Yield { moles: List<Integer>, flux: Integer }

// Returns a weight for each source, on no particular scale. A source is what one unit of weight
// yields. Among equally close mixes, it's the one with the least of the last source, and so on.
internal fn mix(sources: [Yield], target: Yield) -> List<Integer> {
  // Every oxide in the catalog, used or not, adds a common factor that would slow the solver down.
  gaps = in_lowest_terms(sources.map(source => gaps_from(target, source)))
  fluxes = in_lowest_terms([sources.map(source => source.flux)])[0]

  // A mix's distance is the sum of its squared gaps over its squared flux, so its scale is free.
  // Asking for a flux near 1 as well makes this a matter of least squares, and only sets the scale.
  products = List.filled_by(sources.size, i => {
    List.filled_by(sources.size, k => dot(gaps[i], gaps[k]).add(fluxes[i].mul(fluxes[k])))
  })

  weights = least_squares.solve(products, fluxes)
  if not is_best(sources, target, weights) { panic("the solver missed the closest mix") }
  weights
}

// Returns true if the weights are a mix, and a little more of any one source brings it no closer.
fn is_best(sources: [Yield], target: Yield, weights: [Integer]) -> Bool {
  if weights.size != sources.size or weights.any(weight => weight.negative) { return false }
  blended = blend(sources, weights, target.moles.size)
  if blended.flux.compare(Integer.from_int(0)) <= 0 { return false }
  gaps = gaps_from(target, blended)
  squares = dot(gaps, gaps)
  for source in sources {
    pull = dot(gaps, gaps_from(target, source))
    if pull.mul(blended.flux).compare(squares.mul(source.flux)) < 0 { return false }
  }

  true
}

fn blend(sources: [Yield], weights: [Integer], oxide_count: Size) -> Yield {
  Yield {
    moles: List.filled_by(oxide_count, at => dot(weights, sources.map(source => source.moles[at]))),
    flux: total_flux(sources, weights),
  }
}

internal fn total_flux(sources: [Yield], weights: [Integer]) -> Integer {
  dot(weights, sources.map(source => source.flux))
}

// Returns how far each oxide of the material's formula is above the target's, times both fluxes.
fn gaps_from(target: Yield, material: Yield) -> List<Integer> {
  List.filled_by(target.moles.size, at => {
    material.moles[at].mul(target.flux).sub(target.moles[at].mul(material.flux))
  })
}

fn dot(one: [Integer], other: [Integer]) -> Integer {
  require one.size == other.size

  var total = Integer.from_int(0)
  for at in 0..one.size { total = total.add(one[at].mul(other[at])) }
  total
}
