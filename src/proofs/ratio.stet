// Lemmas about fractions.
part of ratio

// If each ratio is a count of some unit, their total is the total count of it.
proof fn total_in_units(
  ratios: [Ratio],
  counts: [Integer],
  unit: Fraction,
  weights: Numbers,
  count: Int,
) {
  require count <= ratios.size
  require every at, ratio in ratios { ratio.comes_to(entry(counts, at) * unit.above, unit.below) }
  decreases count
  claim weighted_total(ratios, weights, count).above * unit.below
    == sum_of_products(weights, counts, count) * unit.above
      * weighted_total(ratios, weights, count).below

  if count > 0 {
    total_in_units(ratios, counts, unit, weights, count - 1)
    prove ratios[count - 1].comes_to(entry(counts, count - 1) * unit.above, unit.below)
  }
}
