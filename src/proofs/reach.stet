// Why a shortfall rules out every model within the limits.
part of reach

spec fn is_over_bound(row: Vector, exponents: Vector, at: Int?, count: Int) -> Bool {
  row.size == exponents.size + count and every each in 0..row.size {
    entry(row, each)
      == if each < exponents.size {
        entry(exponents, each)
      } else if at is some(bound) and each == exponents.size + bound {
        -1
      } else {
        0
      }
  }
}

// Whether the rows are the required combinations and then the limits, each over its own bound.
spec fn are_rows_for(rows: [Vector], required: [Vector], limits: [Limit]) -> Bool {
  rows.size == required.size + limits.size
    and every at, combination in required {
      is_over_bound(rows[at], combination, none, limits.size)
    }
    and every at, limit in limits {
      is_over_bound(rows[required.size + at], limit.exponents, at, limits.size)
    }
}

// A row comes to what its own exponents do, less its bound.
proof fn sum_over_bound(
  all: Numbers,
  own: Numbers,
  row: Vector,
  exponents: Vector,
  at: Int?,
  bounds: Int,
  count: Int,
) {
  require is_over_bound(row, exponents, at, bounds), count <= row.size
  require every each in 0..exponents.size { all.at(each) == own.at(each) }
  decreases count
  claim sum_of_products(all, row, count)
    == sum_of_products(own, exponents, min(count, exponents.size))
      - if at is some(bound) and 0 <= bound < count - exponents.size {
        all.at(exponents.size + bound)
      } else {
        0
      }

  if count > 0 {
    sum_over_bound(all, own, row, exponents, at, bounds, count - 1)
  }
}

spec fn with_bounds(scales: [Scale], limits: [Limit]) -> List<Scale> {
  claim result.size == scales.size + limits.size
  claim every at, scale in scales { result[at] == scale }
  claim every at, limit in limits { result[scales.size + at] == limit.bound }

  scales + limits.map(limit => limit.bound)
}

spec fn row_out(terms: [Scale], row: Vector, whole: Int) -> Quotient {
  product_out(terms, row, whole, terms.size)
}

// The product of the rows, each raised to its weight.
spec fn rows_out(terms: [Scale], rows: [Vector], weights: Numbers, whole: Int) -> Quotient {
  last = rows.last() else return Quotient { above: 1, below: 1 }
  earlier = rows[..rows.size - 1]
  rows_out(terms, earlier, weights, whole)
    .times(row_out(terms, last, whole).raised(weights.at(earlier.size)))
}

proof fn count_of_rows(prime: Prime, terms: [Scale], rows: [Vector], weights: Numbers, whole: Int) {
  require whole > 0
  claim rows_out(terms, rows, weights, whole).count(prime)
    == weighted_dot(rows, weights, readings(gauge_for(prime, whole), terms), terms.size)

  witness = readings(gauge_for(prime, whole), terms)
  if rows.last() is some(last) {
    earlier = rows[..rows.size - 1]
    count_of_rows(prime, terms, earlier, weights, whole)
    count_of_product(prime, terms, last, whole, terms.size)
    weighted_dot_splits(rows, weights, witness, terms.size)
    count_with_one_more(
      prime,
      rows_out(terms, earlier, weights, whole),
      row_out(terms, last, whole),
      weights.at(earlier.size),
    )
  } else {
    weighted_dot_of_zero(rows, weights, witness, terms.size)
  }
}

spec fn pulls_to(side: Int, weight: Int, row: Quotient) -> Bool {
  weight.sign() * row.side() == side
}

proof fn side_of_rows(terms: [Scale], rows: [Vector], weights: Numbers, whole: Int, side: Int) {
  require side == 1 or side == -1
  require every at, row in rows {
    not pulls_to(side, weights.at(at), row_out(terms, row, whole))
  }

  claim rows_out(terms, rows, weights, whole).side() != side

  if rows.last() is some(last) {
    earlier = rows[..rows.size - 1]
    side_of_rows(terms, earlier, weights, whole, side)
    side_of_raised(row_out(terms, last, whole), weights.at(earlier.size))
  }
}

proof fn match_is_one(
  scales: [Scale],
  limits: [Limit],
  row: Vector,
  combination: Vector,
  gauge: Gauge,
) {
  require is_over_bound(row, combination, none, limits.size)
  require multiply_to_one(scales, combination), fits_all(gauge, scales)
  claim row_out(with_bounds(scales, limits), row, gauge.power).side() == 0

  terms = with_bounds(scales, limits)
  prove every prime: Prime { row_out(terms, row, gauge.power).count(prime) == 0 } by {
    own = gauge_for(prime, gauge.power)
    prove fits_all(own, scales)
    count_of_product(prime, terms, row, gauge.power, terms.size)
    sum_over_bound(
      readings(own, terms),
      readings(own, scales),
      row,
      combination,
      none,
      limits.size,
      row.size,
    )
  }

  same_counts_same_side(row_out(terms, row, gauge.power), Quotient { above: 1, below: 1 })
}

proof fn limit_is_its_share(scales: [Scale], limits: [Limit], row: Vector, at: Int, whole: Int) {
  require 0 <= at < limits.size, whole > 0, limits[at].exponents.size == scales.size
  require is_over_bound(row, limits[at].exponents, at, limits.size)
  claim row_out(with_bounds(scales, limits), row, whole).side()
    == limits[at].share(scales, whole).side()

  (terms, limit) = (with_bounds(scales, limits), limits[at])
  prove every prime: Prime {
    row_out(terms, row, whole).count(prime) == limit.share(scales, whole).count(prime)
  } by {
    own = gauge_for(prime, whole)
    count_of_product(prime, terms, row, whole, terms.size)
    count_of_share(prime, limit, scales, whole)
    sum_over_bound(
      readings(own, terms),
      readings(own, scales),
      row,
      limit.exponents,
      at,
      limits.size,
      row.size,
    )
  }

  same_counts_same_side(row_out(terms, row, whole), limit.share(scales, whole))
}

// Some row of a conflict has to pull it to the side of 1 that it's on.
proof fn some_row_pulls(
  conflict: Conflict,
  terms: [Scale],
  rows: [Vector],
  gauge: Gauge,
  side: Int,
) {
  require side == 1 or side == -1, is_on_side(conflict.scale.factors, side)
  require conflict.scale.is_product_of(terms, conflict.exponents), fits_all(gauge, terms)
  require every at, exponent in conflict.exponents {
    exponent.value() == weighted_sum(rows, numbers_of(conflict.weights), at)
  }

  claim not every at, row in rows {
    not pulls_to(side, entry(conflict.weights, at), row_out(terms, row, gauge.power))
  }

  (weights, whole) = (numbers_of(conflict.weights), gauge.power)
  exact = multiplied_out(conflict.scale.factors, whole)
  prove every prime: Prime {
    rows_out(terms, rows, weights, whole).count(prime) == exact.count(prime)
  } by {
    own = gauge_for(prime, whole)
    prove fits_all(own, terms)
    count_of_rows(prime, terms, rows, weights, whole)
    count_is_reading(prime, conflict.scale.factors, whole)
    weighted_dot_of_built(
      rows,
      Recipe { weights, divisor: 1 },
      conflict.exponents,
      readings(own, terms),
      terms.size,
    )
  }

  same_counts_same_side(rows_out(terms, rows, weights, whole), exact)
  if every at, row in rows {
    not pulls_to(side, weights.at(at), row_out(terms, row, whole))
  } {
    side_of_rows(terms, rows, weights, whole, side)
  }
}

proof fn conflict_breaks_a_limit(
  conflict: Conflict,
  side: Int,
  rows: [Vector],
  required: [Vector],
  limits: [Limit],
  scales: [Scale],
) {
  require are_rows_for(rows, required, limits), members_match(conflict, scales, required)
  require side == 1 or side == -1, is_on_side(conflict.scale.factors, side)
  require conflict.scale.is_product_of(with_bounds(scales, limits), conflict.exponents)
  require every at, exponent in conflict.exponents {
    exponent.value() == weighted_sum(rows, numbers_of(conflict.weights), at)
  }

  require every at, limit in limits {
    entry(conflict.weights, required.size + at).sign() * limit.side.sign == side
  }

  claim not keeps_limits(scales, limits)

  terms = with_bounds(scales, limits)
  gauge = Gauge { atom: :name(""), power: all_denominators(terms) }
  multiple_fits_all(gauge, terms, 1)
  some_row_pulls(conflict, terms, rows, gauge, side)
  if keeps_limits(scales, limits) {
    prove every at, row in rows {
      not pulls_to(side, entry(conflict.weights, at), row_out(terms, row, gauge.power))
    } by {
      if at >= required.size {
        limit_is_its_share(scales, limits, row, at - required.size, gauge.power)
      } else if entry(conflict.weights, at) != 0 {
        match_is_one(scales, limits, row, required[at], gauge)
      }
    }
  }
}
