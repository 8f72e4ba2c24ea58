// Why a mix that no one source can improve is the closest of all.
part of closest

spec fn gap_of(target: Content, material: Content, at: Int) -> Int {
  item(material.moles, at) * target.flux - item(target.moles, at) * material.flux
}

// How far a source's gaps point the same way as the mix's.
spec fn pull_of(sources: [Content], target: Content, weights: [Int], source: Content) -> Int {
  range_list(0, target.moles.size)
    .sum(at => mixed_gap(sources, target, weights, at) * gap_of(target, source, at))
}

// The distance doesn't begin to fall as this source is added to the mix.
spec fn is_no_help(sources: [Content], target: Content, weights: [Int], source: Content) -> Bool {
  pull_of(sources, target, weights, source) * mixed_flux(sources, weights)
    >= squared_gaps(sources, target, weights) * source.flux
}

// The same as `pull_of`, for another mix.
spec fn overlap(sources: [Content], target: Content, weights: [Int], other: [Int]) -> Int {
  range_list(0, target.moles.size)
    .sum(at => mixed_gap(sources, target, weights, at) * mixed_gap(sources, target, other, at))
}

proof fn no_mix_is_closer(sources: [Content], target: Content, weights: [Int]) {
  require is_mix(sources, weights)
  require every source in sources { is_no_help(sources, target, weights, source) }
  claim is_closest(sources, target, weights)

  prove every other: [Int] {
    if is_mix(sources, other) {
      squared_gaps(sources, target, weights) * square(mixed_flux(sources, other))
        <= squared_gaps(sources, target, other) * square(mixed_flux(sources, weights))
    }
  } by {
    if is_mix(sources, other) { is_no_closer(sources, target, weights, other) }
  }
}

proof fn is_no_closer(sources: [Content], target: Content, weights: [Int], other: [Int]) {
  require is_mix(sources, weights) and is_mix(sources, other)
  require every source in sources { is_no_help(sources, target, weights, source) }

  spec flux = mixed_flux(sources, weights)
  spec other_flux = mixed_flux(sources, other)
  spec squares = squared_gaps(sources, target, weights)
  spec other_squares = squared_gaps(sources, target, other)
  claim squares * square(other_flux) <= other_squares * square(flux)

  // The first two put a floor under the overlap of the two mixes, and the third a ceiling over it.
  pulls_add_up(sources, target, weights, other)
  no_help_adds_up(sources, target, weights, other, sources.size)
  squares_are_not_negative(sources, target, weights, other, other_flux, flux, target.moles.size)
}

// A mix's gaps are those of its sources, each times its weight.
proof fn gaps_add_up(sources: [Content], target: Content, weights: [Int], at: Int, count: Int) {
  require 0 <= count <= sources.size
  claim range_list(0, count).sum(i => item(weights, i) * gap_of(target, sources[i], at))
    == range_list(0, count).sum(i => item(weights, i) * item(sources[i].moles, at)) * target.flux
      - item(target.moles, at) * range_list(0, count).sum(i => item(weights, i) * sources[i].flux)

  if count > 0 { gaps_add_up(sources, target, weights, at, count - 1) }
}

spec fn share(
  sources: [Content],
  target: Content,
  weights: [Int],
  other: [Int],
  i: Int,
  at: Int,
) -> Int {
  source = sources.get(i) else return 0
  item(other, i) * mixed_gap(sources, target, weights, at) * gap_of(target, source, at)
}

proof fn pulls_add_up(sources: [Content], target: Content, weights: [Int], other: [Int]) {
  spec rows = range_list(0, sources.size)
  spec oxides = range_list(0, target.moles.size)
  claim overlap(sources, target, weights, other)
    == rows.sum(i => item(other, i) * pull_of(sources, target, weights, sources[i]))

  prove every i in rows {
    item(other, i) * pull_of(sources, target, weights, sources[i])
      == oxides.sum(at => share(sources, target, weights, other, i, at))
  } by {
    sum_scaled(
      oxides,
      item(other, i),
      at => mixed_gap(sources, target, weights, at) * gap_of(target, sources[i], at),
      at => share(sources, target, weights, other, i, at),
    )
  }

  prove every at in oxides {
    mixed_gap(sources, target, weights, at) * mixed_gap(sources, target, other, at)
      == rows.sum(i => share(sources, target, weights, other, i, at))
  } by {
    gaps_add_up(sources, target, other, at, sources.size)
    sum_scaled(
      rows,
      mixed_gap(sources, target, weights, at),
      i => item(other, i) * gap_of(target, sources[i], at),
      i => share(sources, target, weights, other, i, at),
    )
  }

  sum_by_rows_or_columns(
    rows,
    oxides,
    (i, at) => share(sources, target, weights, other, i, at),
    i => oxides.sum(at => share(sources, target, weights, other, i, at)),
    at => rows.sum(i => share(sources, target, weights, other, i, at)),
  )
  sum_same(
    rows,
    i => item(other, i) * pull_of(sources, target, weights, sources[i]),
    i => oxides.sum(at => share(sources, target, weights, other, i, at)),
  )
}

// If no source helps, then no mix of them does.
proof fn no_help_adds_up(
  sources: [Content],
  target: Content,
  weights: [Int],
  other: [Int],
  count: Int,
) {
  require 0 <= count <= sources.size and every weight in other { weight >= 0 }
  require every source in sources { is_no_help(sources, target, weights, source) }

  spec rows = range_list(0, count)
  claim rows.sum(i => item(other, i) * pull_of(sources, target, weights, sources[i]))
      * mixed_flux(sources, weights)
    >= squared_gaps(sources, target, weights) * rows.sum(i => item(other, i) * sources[i].flux)

  if count > 0 {
    no_help_adds_up(sources, target, weights, other, count - 1)
    last = sources[count - 1]
    prove is_no_help(sources, target, weights, last)
  }
}

// Adds up (a * one's gap - b * the other's)² >= 0 over the oxides.
proof fn squares_are_not_negative(
  sources: [Content],
  target: Content,
  weights: [Int],
  other: [Int],
  a: Int,
  b: Int,
  count: Int,
) {
  require count >= 0

  spec oxides = range_list(0, count)
  claim 2 * a * b
      * oxides.sum(
        at => mixed_gap(sources, target, weights, at) * mixed_gap(sources, target, other, at)
      )
    <= square(a) * oxides.sum(at => square(mixed_gap(sources, target, weights, at)))
      + square(b) * oxides.sum(at => square(mixed_gap(sources, target, other, at)))

  if count > 0 {
    squares_are_not_negative(sources, target, weights, other, a, b, count - 1)
    one_square(
      a,
      b,
      mixed_gap(sources, target, weights, count - 1),
      mixed_gap(sources, target, other, count - 1),
    )
  }
}

proof fn one_square(a: Int, b: Int, x: Int, y: Int) {
  claim 2 * a * b * (x * y) <= square(a) * square(x) + square(b) * square(y)

  prove square(a * x - b * y) >= 0
}

// A larger batch of the closest mix is still the closest.
proof fn scale_is_free(
  sources: [Content],
  target: Content,
  weights: [Int],
  scaled: [Int],
  factor: Int,
) {
  require is_closest(sources, target, weights) and factor > 0
  require scaled.size == weights.size
    and every i, weight in scaled { weight == weights[i] * factor }
  claim is_closest(sources, target, scaled)
  claim mixed_flux(sources, scaled) == factor * mixed_flux(sources, weights)

  spec rows = range_list(0, sources.size)
  sum_scaled(
    rows,
    factor,
    i => item(weights, i) * sources[i].flux,
    i => item(scaled, i) * sources[i].flux,
  )
  prove every at in 0..target.moles.size {
    mixed_gap(sources, target, scaled, at) == factor * mixed_gap(sources, target, weights, at)
  } by {
    sum_scaled(
      rows,
      factor,
      i => item(weights, i) * item(sources[i].moles, at),
      i => item(scaled, i) * item(sources[i].moles, at),
    )
  }

  sum_scaled(
    range_list(0, target.moles.size),
    square(factor),
    at => square(mixed_gap(sources, target, weights, at)),
    at => square(mixed_gap(sources, target, scaled, at)),
  )
}
