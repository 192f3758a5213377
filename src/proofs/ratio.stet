// Lemmas about fractions.
part of ratio

// If each ratio is a count of some unit, their total is the total count of it.
proof fn total_in_units(
  ratios: [Ratio],
  counts: [Integer],
  unit: Fraction,
  weights: Numbers,
  count: Int,
) {
  require count <= ratios.size
  require every at, ratio in ratios { ratio.comes_to(entry(counts, at) * unit.above, unit.below) }
  decreases count
  claim weighted_total(ratios, weights, count).above * unit.below
    == sum_of_products(weights, counts, count) * unit.above
      * weighted_total(ratios, weights, count).below

  if count > 0 {
    total_in_units(ratios, counts, unit, weights, count - 1)
    prove ratios[count - 1].comes_to(entry(counts, count - 1) * unit.above, unit.below)
  }
}

pub proof fn times_is(ratio: Ratio, factor: Int, whole: Int) {
  require whole * ratio.denominator.value() == ratio.numerator.value() * factor
  claim ratio.is_whole_times(factor) and ratio.times(factor) == whole
}

proof fn times_by_value(ratio: Ratio, above: Int, below: Int, factor: Int, whole: Int) {
  require ratio.comes_to(above, below), whole * below == above * factor
  claim ratio.is_whole_times(factor) and ratio.times(factor) == whole
}

pub proof fn sum_times(sum: Ratio, a: Ratio, b: Ratio, factor: Int) {
  require sum.is_sum_of(a, b), a.is_whole_times(factor), b.is_whole_times(factor)
  claim sum.is_whole_times(factor) and sum.times(factor) == a.times(factor) + b.times(factor)

  above = a.numerator.value() * b.denominator.value() + b.numerator.value() * a.denominator.value()
  below = a.denominator.value() * b.denominator.value()
  times_by_value(sum, above, below, factor, a.times(factor) + b.times(factor))
}

pub proof fn product_times(product: Ratio, a: Ratio, b: Ratio, factor: Int) {
  require product.is_product_of(a, b), a.is_whole_times(factor)
  claim product.is_whole_times(factor * b.denominator.value())
  claim product.times(factor * b.denominator.value()) == a.times(factor) * b.numerator.value()

  above = a.numerator.value() * b.numerator.value()
  below = a.denominator.value() * b.denominator.value()
  times_by_value(
    product,
    above,
    below,
    factor * b.denominator.value(),
    a.times(factor) * b.numerator.value(),
  )
}
