// Lemmas of linear algebra.
part of vector

proof fn products_are_linear(
  row: Numbers,
  mixed: [Integer],
  a: Int,
  u: [Integer],
  b: Int,
  v: [Integer],
  count: Int,
) {
  require every at in 0..count { entry(mixed, at) == a * entry(u, at) - b * entry(v, at) }
  decreases count
  claim sum_of_products(row, mixed, count)
    == a * sum_of_products(row, u, count) - b * sum_of_products(row, v, count)

  if count > 0 { products_are_linear(row, mixed, a, u, b, v, count - 1) }
}

pub proof fn products_commute(a: [Integer], b: [Integer], count: Int) {
  decreases count
  claim sum_of_products(numbers_of(a), b, count) == sum_of_products(numbers_of(b), a, count)

  if count > 0 { products_commute(a, b, count - 1) }
}

pub proof fn canceling_is_mutual(vector: [Integer], others: [Vector]) {
  claim cancels_all(numbers_of(vector), others)
    == every other in others { cancels(numbers_of(other), vector) }

  prove every other in others {
    cancels(numbers_of(vector), other) == cancels(numbers_of(other), vector)
  } by {
    products_commute(vector, other, vector.size)
  }
}

// The dot product of `witness` with the weighted sum of `rows`, over the first `count` entries.
spec fn weighted_dot(rows: [Vector], weights: Numbers, witness: Numbers, count: Int) -> Int {
  decreases count

  if count <= 0 { return 0 }
  weighted_dot(rows, weights, witness, count - 1)
    + weighted_sum(rows, weights, count - 1) * witness.at(count - 1)
}

proof fn weighted_dot_splits(rows: [Vector], weights: Numbers, witness: Numbers, count: Int) {
  require rows.size > 0
  decreases count
  claim weighted_dot(rows, weights, witness, count)
    == weighted_dot(rows[..rows.size - 1], weights, witness, count)
      + weights.at(rows.size - 1) * sum_of_products(witness, rows[rows.size - 1], count)

  if count > 0 { weighted_dot_splits(rows, weights, witness, count - 1) }
}

proof fn weighted_dot_of_zero(rows: [Vector], weights: Numbers, witness: Numbers, count: Int) {
  require add_up_to_zero(rows, weights, count)
  decreases count
  claim weighted_dot(rows, weights, witness, count) == 0

  if count > 0 { weighted_dot_of_zero(rows, weights, witness, count - 1) }
}

proof fn weighted_dot_of_canceled(rows: [Vector], weights: Numbers, witness: Numbers) {
  require cancels_all(witness, rows)
  claim weighted_dot(rows, weights, witness, witness.items.size) == 0

  if rows.size == 0 {
    weighted_dot_of_zero(rows, weights, witness, witness.items.size)
  } else {
    weighted_dot_of_canceled(rows[..rows.size - 1], weights, witness)
    weighted_dot_splits(rows, weights, witness, witness.items.size)
  }
}

// A witness that cancels every one of `rows` also cancels whatever can be built from them. So if it
// doesn't cancel `row`, then `row` is independent of them.
pub proof fn adding_keeps_independence(rows: [Vector], row: Vector, witness: Numbers) {
  require are_independent(rows, witness.items.size)
  require cancels_all(witness, rows)
  require sum_of_products(witness, row, witness.items.size) != 0
  claim are_independent(rows + [row], witness.items.size)

  all = rows + [row]
  prove all[..all.size - 1] == rows
  prove every weights: Numbers {
    if add_up_to_zero(all, weights, witness.items.size) {
      every at in 0..all.size { weights.at(at) == 0 }
    }
  } by {
    weighted_dot_of_zero(all, weights, witness, witness.items.size)
    weighted_dot_splits(all, weights, witness, witness.items.size)
    weighted_dot_of_canceled(rows, weights, witness)

    // So the new row has no weight, which leaves only the earlier rows, and they are independent.
    prove weights.at(rows.size) == 0
  }
}
