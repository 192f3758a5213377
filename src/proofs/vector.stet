// Lemmas of linear algebra.
part of vector

proof fn products_are_linear(
  row: Numbers,
  mixed: [Integer],
  a: Int,
  u: [Integer],
  b: Int,
  v: [Integer],
  count: Int,
) {
  require every at in 0..count { entry(mixed, at) == a * entry(u, at) - b * entry(v, at) }
  decreases count
  claim sum_of_products(row, mixed, count)
    == a * sum_of_products(row, u, count) - b * sum_of_products(row, v, count)

  if count > 0 { products_are_linear(row, mixed, a, u, b, v, count - 1) }
}

proof fn unit_picks_one(row: Numbers, unit: [Integer], one_at: Int, count: Int) {
  require one_at >= 0,
    every at in 0..count {
      entry(unit, at) == if at == one_at { 1 } else { 0 }
    }

  decreases count
  claim sum_of_products(row, unit, count) == if one_at < count { row.at(one_at) } else { 0 }

  if count > 0 { unit_picks_one(row, unit, one_at, count - 1) }
}

pub proof fn products_commute(a: [Integer], b: [Integer], count: Int) {
  decreases count
  claim sum_of_products(numbers_of(a), b, count) == sum_of_products(numbers_of(b), a, count)

  if count > 0 { products_commute(a, b, count - 1) }
}

pub proof fn canceling_is_mutual(vector: [Integer], others: [Vector]) {
  claim cancels_all(numbers_of(vector), others)
    == every other in others { cancels(numbers_of(other), vector) }

  prove every other in others {
    cancels(numbers_of(vector), other) == cancels(numbers_of(other), vector)
  }
}

// The dot product of `witness` with the weighted sum of `rows`, over the first `count` entries.
pub spec fn weighted_dot(rows: [Vector], weights: Numbers, witness: Numbers, count: Int) -> Int {
  decreases count

  if count <= 0 { return 0 }
  weighted_dot(rows, weights, witness, count - 1)
    + weighted_sum(rows, weights, count - 1) * witness.at(count - 1)
}

pub proof fn weighted_dot_splits(rows: [Vector], weights: Numbers, witness: Numbers, count: Int) {
  require rows.size > 0
  decreases count
  claim weighted_dot(rows, weights, witness, count)
    == weighted_dot(rows[..rows.size - 1], weights, witness, count)
      + weights.at(rows.size - 1) * sum_of_products(witness, rows[rows.size - 1], count)

  if count > 0 { weighted_dot_splits(rows, weights, witness, count - 1) }
}

pub proof fn weighted_dot_of_zero(rows: [Vector], weights: Numbers, witness: Numbers, count: Int) {
  require add_up_to_zero(rows, weights, count)
  decreases count
  claim weighted_dot(rows, weights, witness, count) == 0

  if count > 0 { weighted_dot_of_zero(rows, weights, witness, count - 1) }
}

proof fn weighted_dot_of_canceled(rows: [Vector], weights: Numbers, witness: Numbers) {
  require every at, row in rows { weights.at(at) == 0 or cancels(witness, row) }
  claim weighted_dot(rows, weights, witness, witness.items.size) == 0

  if rows.size == 0 {
    weighted_dot_of_zero(rows, weights, witness, witness.items.size)
  } else {
    weighted_dot_of_canceled(rows[..rows.size - 1], weights, witness)
    weighted_dot_splits(rows, weights, witness, witness.items.size)
  }
}

// A witness that cancels every one of `rows` also cancels whatever can be built from them. So if it
// doesn't cancel `row`, then `row` is independent of them.
pub proof fn adding_keeps_independence(rows: [Vector], row: Vector, witness: Numbers) {
  require are_independent(rows, witness.items.size)
  require cancels_all(witness, rows)
  require sum_of_products(witness, row, witness.items.size) != 0
  claim are_independent(rows + [row], witness.items.size)

  all = rows + [row]
  prove every weights: Numbers {
    if add_up_to_zero(all, weights, witness.items.size) {
      every at in 0..all.size { weights.at(at) == 0 }
    }
  } by {
    weighted_dot_of_zero(all, weights, witness, witness.items.size)
    weighted_dot_splits(all, weights, witness, witness.items.size)
    weighted_dot_of_canceled(rows, weights, witness)

    // So the new row has no weight, which leaves only the earlier rows, and they are independent.
    prove weights.at(rows.size) == 0
  }
}

pub proof fn weighted_dot_of_built(
  rows: [Vector],
  recipe: Recipe,
  target: [Integer],
  witness: Numbers,
  count: Int,
) {
  require recipe.builds(numbers_of(target), rows), count <= target.size
  decreases count
  claim weighted_dot(rows, recipe.weights, witness, count)
    == recipe.divisor * sum_of_products(witness, target, count)

  if count > 0 {
    weighted_dot_of_built(rows, recipe, target, witness, count - 1)
  }
}

// A row that has no weight needn't be canceled.
pub proof fn cancels_weighted_sum(
  witness: Numbers,
  rows: [Vector],
  weights: Numbers,
  sum: [Integer],
) {
  require every at, row in rows { weights.at(at) == 0 or cancels(witness, row) }
  require every at, number in sum { number.value() == weighted_sum(rows, weights, at) }
  require witness.items.size == sum.size
  claim cancels(witness, sum)

  weighted_dot_of_built(rows, Recipe { weights, divisor: 1 }, sum, witness, sum.size)
  weighted_dot_of_canceled(rows, weights, witness)
}

pub proof fn cancels_what_is_built(witness: Numbers, rows: [Vector], target: [Integer]) {
  require cancels_all(witness, rows), can_be_built(numbers_of(target), rows)
  require witness.items.size == target.size
  claim cancels(witness, target)

  prove every recipe: Recipe {
    if recipe.builds(numbers_of(target), rows) { cancels(witness, target) }
  } by {
    weighted_dot_of_built(rows, recipe, target, witness, target.size)
    weighted_dot_of_canceled(rows, recipe.weights, witness)
  }
}

pub proof fn zero_needs_nothing(target: Numbers) {
  require every at in 0..target.items.size { target.at(at) == 0 }
  claim can_be_built(target, [])

  prove Recipe { weights: target, divisor: 1 }.builds(target, [])
}

// The weighted sum of the rows is a multiple of `product`, so this adds up multiples of squares.
proof fn squares_add_up(rows: [Vector], recipe: Recipe, product: Numbers, count: Int) {
  require recipe.builds(product, rows), count <= product.items.size
  decreases count
  claim recipe.divisor * weighted_dot(rows, recipe.weights, product, count) >= 0
  claim if weighted_dot(rows, recipe.weights, product, count) == 0 {
    every at in 0..count { product.at(at) == 0 }
  }

  if count > 0 { squares_add_up(rows, recipe, product, count - 1) }
}

// If the basis has nothing left, the rows can build any product. One that also cancels them cancels
// itself, and so is zero.
pub proof fn only_zero_is_left(product: Numbers, rows: [Vector], basis: [Vector]) {
  require explains(rows, basis, product.items.size), cancels_all(product, rows)
  require every vector in basis {
    vector.size == product.items.size and every number in vector { number.value() == 0 }
  }

  claim product.is_zero()

  prove every recipe: Recipe {
    if recipe.builds(product, rows) { product.is_zero() }
  } by {
    weighted_dot_of_canceled(rows, recipe.weights, product)
    squares_add_up(rows, recipe, product, product.items.size)
  }
}

// Returns `a * u - b * v`.
spec fn mix(a: Int, u: Numbers, b: Int, v: Numbers, size: Int) -> Numbers {
  claim result.items.size == max(size, 0)
  claim every at in 0..size { result.at(at) == a * u.at(at) - b * v.at(at) }

  Numbers { items: range_list(0, size).map(at => a * u.at(at) - b * v.at(at)) }
}

proof fn mix_is_linear(
  mixed: Numbers,
  a: Int,
  u: Numbers,
  b: Int,
  v: Numbers,
  vector: [Integer],
  count: Int,
) {
  require every at in 0..count { mixed.at(at) == a * u.at(at) - b * v.at(at) }
  decreases count
  claim sum_of_products(mixed, vector, count)
    == a * sum_of_products(u, vector, count) - b * sum_of_products(v, vector, count)

  if count > 0 { mix_is_linear(mixed, a, u, b, v, vector, count - 1) }
}

proof fn same_weights_same_sum(rows: [Vector], a: Numbers, b: Numbers, at: Int) {
  require every each in 0..rows.size { a.at(each) == b.at(each) }
  claim weighted_sum(rows, a, at) == weighted_sum(rows, b, at)

  if rows.size > 0 { same_weights_same_sum(rows[..rows.size - 1], a, b, at) }
}

// If `rows` can build `a * target - b * row`, then with `row` they can build `target`.
proof fn building_with_one_more(
  rows: [Vector],
  recipe: Recipe,
  a: Int,
  target: Numbers,
  b: Int,
  row: Vector,
) {
  require a != 0, row.size == target.items.size
  require recipe.builds(mix(a, target, b, numbers_of(row), row.size), rows)
  claim can_be_built(target, rows + [row])

  all = rows + [row]
  weights = Numbers {
    items: range_list(0, rows.size).map(at => recipe.weights.at(at)) + [recipe.divisor * b],
  }

  longer = Recipe { weights, divisor: recipe.divisor * a }
  prove every at in 0..row.size {
    weighted_sum(all, weights, at) == longer.divisor * target.at(at)
  } by {
    same_weights_same_sum(rows, weights, recipe.weights, at)
    prove weights.at(rows.size) == recipe.divisor * b
  }
}

// If `target` and `row` are in the proportion `b` to `a` along every vector of the basis, then
// `a * target - b * row` cancels it. So `target` is built from that and `row`.
pub proof fn proportional_can_be_built(
  rows: [Vector],
  basis: [Vector],
  a: Int,
  target: Numbers,
  b: Int,
  row: Vector,
) {
  require a != 0, row.size == target.items.size, explains(rows, basis, row.size)
  require every vector in basis {
    vector.size == row.size
      and a * sum_of_products(target, vector, row.size)
        == b * sum_of_products(numbers_of(row), vector, row.size)
  }

  claim can_be_built(target, rows + [row])

  mixed = mix(a, target, b, numbers_of(row), row.size)
  prove every vector in basis { cancels(mixed, vector) } by {
    mix_is_linear(mixed, a, target, b, numbers_of(row), vector, row.size)
  }

  prove every recipe: Recipe {
    if recipe.builds(mixed, rows) { can_be_built(target, rows + [row]) }
  } by {
    building_with_one_more(rows, recipe, a, target, b, row)
  }
}
