// Lemmas of linear algebra.
part of vector

proof fn products_are_linear(
  row: [Integer],
  mixed: [Integer],
  a: Int,
  u: [Integer],
  b: Int,
  v: [Integer],
  count: Int,
) {
  require every at in 0..count { entry(mixed, at) == a * entry(u, at) - b * entry(v, at) }
  decreases count
  claim sum_of_products(row, mixed, count)
    == a * sum_of_products(row, u, count) - b * sum_of_products(row, v, count)

  if count > 0 { products_are_linear(row, mixed, a, u, b, v, count - 1) }
}

// The dot product of `witness` with the weighted sum of `rows`, over the first `count` entries.
spec fn weighted_dot(rows: [Vector], weights: [Integer], witness: [Integer], count: Int) -> Int {
  decreases count

  if count <= 0 { return 0 }
  weighted_dot(rows, weights, witness, count - 1)
    + weighted_sum(rows, weights, count - 1) * entry(witness, count - 1)
}

proof fn weighted_dot_splits(rows: [Vector], weights: [Integer], witness: [Integer], count: Int) {
  require rows.size > 0
  decreases count
  claim weighted_dot(rows, weights, witness, count)
    == weighted_dot(rows[..rows.size - 1], weights, witness, count)
      + entry(weights, rows.size - 1) * sum_of_products(rows[rows.size - 1], witness, count)

  if count > 0 { weighted_dot_splits(rows, weights, witness, count - 1) }
}

proof fn weighted_dot_of_zero(rows: [Vector], weights: [Integer], witness: [Integer], count: Int) {
  require add_up_to_zero(rows, weights, count)
  decreases count
  claim weighted_dot(rows, weights, witness, count) == 0

  if count > 0 { weighted_dot_of_zero(rows, weights, witness, count - 1) }
}

proof fn weighted_dot_of_canceled(rows: [Vector], weights: [Integer], witness: [Integer]) {
  require every row in rows { cancels(row, witness) }
  claim weighted_dot(rows, weights, witness, witness.size) == 0

  if rows.size == 0 {
    weighted_dot_of_zero(rows, weights, witness, witness.size)
  } else {
    weighted_dot_of_canceled(rows[..rows.size - 1], weights, witness)
    weighted_dot_splits(rows, weights, witness, witness.size)
  }
}

// A witness that cancels every one of `rows` also cancels whatever can be built from them. So if it
// doesn't cancel `row`, then `row` is independent of them.
pub proof fn adding_keeps_independence(rows: [Vector], row: Vector, witness: [Integer]) {
  require are_independent(rows, witness.size)
  require every earlier in rows { cancels(earlier, witness) }
  require sum_of_products(row, witness, witness.size) != 0
  claim are_independent(rows + [row], witness.size)

  all = rows + [row]
  prove all[..all.size - 1] == rows
  prove every weights: Vector {
    if add_up_to_zero(all, weights, witness.size) {
      every at in 0..all.size { entry(weights, at) == 0 }
    }
  } by {
    weighted_dot_of_zero(all, weights, witness, witness.size)
    weighted_dot_splits(all, weights, witness, witness.size)
    weighted_dot_of_canceled(rows, weights, witness)

    // So the new row has no weight, which leaves only the earlier rows, and they are independent.
    prove entry(weights, rows.size) == 0
  }
}
