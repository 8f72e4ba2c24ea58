// Finds the mix of some ingredients whose unity formula is closest to a target.
import big { Integer }
import ./fraction { Fraction }
import ./least_squares { in_lowest_terms }
import ./moles { Content, Yield, values }

part proofs/closest

// Returns the weight of each source in the closest mix that has as much flux as the target.
internal fn weights_for(sources: [Yield], target: Yield) -> List<Fraction> {
  proved require target.flux.value() > 0
  spec numerators = result.map(weight => weight.numerator.value())
  claim is_closest(contents(sources), target.content(), numerators)
  claim every weight in result {
    weight.denominator.value() * target.flux.value() == mixed_flux(contents(sources), numerators)
  }

  weights = mix(sources, target)
  flux = flux_of_mix(sources, weights)
  scaled = weights.map(weight => Fraction(weight.mul(target.flux), flux))
  proof scale_is_free(
    contents(sources),
    target.content(),
    values(weights),
    scaled.map(weight => weight.numerator.value()),
    target.flux.value(),
  )
  scaled
}

// Returns a weight for each source, on no particular scale. A source is what one unit of weight
// yields. Among equally close mixes, it's the one with the least of the last source, and so on.
fn mix(sources: [Yield], target: Yield) -> List<Integer> {
  claim is_closest(contents(sources), target.content(), values(result))

  // Every oxide in the catalog, used or not, adds a common factor that would slow the solver down.
  gaps = in_lowest_terms(sources.map(source => gaps_from(target, source)))
  fluxes = in_lowest_terms([sources.map(source => source.flux)])[0]

  // A mix's distance is the sum of its squared gaps over its squared flux, so its scale is free.
  // Asking for a flux near 1 as well makes this a matter of least squares, and only sets the scale.
  products = List.filled_by(sources.size, i => {
    List.filled_by(sources.size, k => dot(gaps[i], gaps[k]).add(fluxes[i].mul(fluxes[k])))
  })

  weights = least_squares.solve(products, fluxes)
  if not is_best(sources, target, weights) { panic("the solver missed the closest mix") }
  proof no_mix_is_closer(contents(sources), target.content(), values(weights))
  weights
}

internal spec fn contents(sources: [Yield]) -> [Content] { sources.map(source => source.content()) }

// No mix is closer. Whole weights cover every ratio, and a formula doesn't depend on their scale.
// A mix's distance is `squared_gaps` over the squares of its flux and the target's.
pub spec fn is_closest(sources: [Content], target: Content, weights: [Int]) -> Bool {
  flux = mixed_flux(sources, weights)
  is_mix(sources, weights) and every other: [Int] {
    if is_mix(sources, other) {
      squared_gaps(sources, target, weights) * square(mixed_flux(sources, other))
        <= squared_gaps(sources, target, other) * square(flux)
    }
  }
}

pub spec fn is_mix(sources: [Content], weights: [Int]) -> Bool {
  weights.size == sources.size
    and (every weight in weights { weight >= 0 })
    and mixed_flux(sources, weights) > 0
}

pub spec fn squared_gaps(sources: [Content], target: Content, weights: [Int]) -> Int {
  range_list(0, target.moles.size).sum(at => square(mixed_gap(sources, target, weights, at)))
}

// The difference in one oxide between the two unity formulas, times both fluxes.
pub spec fn mixed_gap(sources: [Content], target: Content, weights: [Int], at: Int) -> Int {
  mixed_moles(sources, weights, at) * target.flux
    - item(target.moles, at) * mixed_flux(sources, weights)
}

pub spec fn mixed_moles(sources: [Content], weights: [Int], at: Int) -> Int {
  range_list(0, sources.size).sum(i => item(weights, i) * item(sources[i].moles, at))
}

pub spec fn mixed_flux(sources: [Content], weights: [Int]) -> Int {
  range_list(0, sources.size).sum(i => item(weights, i) * sources[i].flux)
}

pub spec fn item(numbers: [Int], at: Int) -> Int { numbers.get(at) else 0 }
pub spec fn square(n: Int) -> Int { n * n }

// Returns true if the weights are a mix, and a little more of any one source brings it no closer.
fn is_best(sources: [Yield], target: Yield, weights: [Integer]) -> Bool {
  spec all = contents(sources)
  claim if result { is_mix(all, values(weights)) }
  claim if result {
    every source in all { is_no_help(all, target.content(), values(weights), source) }
  }

  if weights.size != sources.size or weights.any(weight => weight.negative) { return false }
  blended = blend(sources, weights, target.moles.size)
  if blended.flux.compare(Integer.from_int(0)) <= 0 { return false }
  gaps = gaps_from(target, blended)
  squares = dot(gaps, gaps)
  prove every at in 0..gaps.size {
    gaps[at].value() == mixed_gap(all, target.content(), values(weights), at)
  }

  prove squares.value() == squared_gaps(all, target.content(), values(weights))
  for i, source in sources {
    invariant every done in all[..i] { is_no_help(all, target.content(), values(weights), done) }

    pull = dot(gaps, gaps_from(target, source))
    prove pull.value() == pull_of(all, target.content(), values(weights), all[i])
    if pull.mul(blended.flux).compare(squares.mul(source.flux)) < 0 { return false }
  }

  true
}

fn blend(sources: [Yield], weights: [Integer], oxide_count: Size) -> Yield {
  require weights.size == sources.size
  claim result.moles.size == oxide_count
  claim every at, moles in result.moles {
    moles.value() == mixed_moles(contents(sources), values(weights), at)
  }

  claim result.flux.value() == mixed_flux(contents(sources), values(weights))

  Yield {
    moles: List.filled_by(oxide_count, at => dot(weights, sources.map(source => source.moles[at]))),
    flux: flux_of_mix(sources, weights),
  }
}

fn flux_of_mix(sources: [Yield], weights: [Integer]) -> Integer {
  require weights.size == sources.size
  claim result.value() == mixed_flux(contents(sources), values(weights))

  dot(weights, sources.map(source => source.flux))
}

// Returns how far each oxide of the material's formula is above the target's, times both fluxes.
fn gaps_from(target: Yield, material: Yield) -> List<Integer> {
  claim result.size == target.moles.size
  claim every at, gap in result {
    gap.value() == gap_of(target.content(), material.content(), at)
  }

  List.filled_by(target.moles.size, at => {
    material.moles[at].mul(target.flux).sub(target.moles[at].mul(material.flux))
  })
}

fn dot(one: [Integer], other: [Integer]) -> Integer {
  require one.size == other.size
  claim result.value() == range_list(0, one.size).sum(i => one[i].value() * other[i].value())

  var total = Integer.from_int(0)
  for at in 0..one.size {
    invariant total.value() == range_list(0, at).sum(i => one[i].value() * other[i].value())

    total = total.add(one[at].mul(other[at]))
  }

  total
}
