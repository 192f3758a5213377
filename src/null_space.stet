// Exact elimination. Finding combinations, conflicts and settings all come down to this.
import ./vector {
  Numbers, Vector, adding_keeps_independence, are_independent, canceling_is_mutual, cancels,
  cancels_all, combine, dot, numbers_of, products_commute, unit_vector, can_be_built, explains,
  proportional_can_be_built, sum_of_products, zero_needs_nothing,
}

// The vectors that cancel every row that has been added.
//
// The basis starts as one unit vector for each position, in an order that the caller chooses. Each
// new row uses up the first one that it can, so early positions end up shared among the basis
// vectors. Each of the other positions belongs to one basis vector, and is zero in the rest.
pub type NullSpace {
  pub readonly width: Size,
  pub readonly rows: List<Vector> = [],  // only those that can't be built from earlier ones
  pub readonly basis: List<Vector>,
}
  claim @rows.size + @basis.size == @width
  claim every vector in @basis { vector.size == @width }
  claim every row in @rows { cancels_all(numbers_of(row), @basis) }
  claim are_independent(@rows, @width)

  // The basis is complete: it leaves nothing else that cancels it, but what the rows can build.
  claim explains(@rows, @basis, @width)

// `order` lists each position once.
pub fn NullSpace.in_order(order: [Int]) -> NullSpace {
  require every at in 0..order.size { order.has(at) }

  basis = order.map(at => unit_vector(order.size, at))
  prove every target: Numbers {
    if target.items.size == order.size and cancels_all(target, basis) { can_be_built(target, []) }
  } by {
    zero_needs_nothing(target)
  }

  NullSpace { width: order.size, basis }
}

pub fn NullSpace.new(width: Size) -> NullSpace {
  NullSpace.in_order(List.filled_by(width, at => at))
}

// Returns false, and changes nothing, if the row can be built from the earlier ones.
pub fn NullSpace.add(edit self, row: Vector) -> ignorable Bool {
  require row.size == @width
  claim @width == old @width
  claim @rows == if result { old @rows + [row] } else { old @rows }
  claim result or can_be_built(numbers_of(row), @rows)
  claim cancels_all(numbers_of(row), @basis)
  claim every other: Numbers {
    if cancels_all(other, old @basis) { cancels_all(other, @basis) }
  }

  pivot_at = @basis.find_where(vector => not dot(row, vector).is_zero()) else return false
  pivot = @basis.remove(pivot_at)
  proof {
    canceling_is_mutual(pivot, @rows)
    products_commute(row, pivot, @width)
    adding_keeps_independence(@rows, row, numbers_of(pivot))
  }

  spec rest = @basis
  @basis = @basis.map(vector => eliminate(vector, pivot, row))
  prove every target: Numbers {
    if target.items.size == @width and cancels_all(target, @basis) {
      can_be_built(target, @rows + [row])
    }
  } by {
    a = sum_of_products(numbers_of(row), pivot, @width)
    b = sum_of_products(target, pivot, @width)
    prove every at, vector in rest {
      cancels(target, @basis[at])
        and a * sum_of_products(target, vector, @width)
          == b * sum_of_products(numbers_of(row), vector, @width)
    }

    proportional_can_be_built(@rows, old @basis, a, target, b, row)
  }

  @rows.push(row)
  true
}

// Mixes just enough of `pivot` into `vector` to cancel `row`.
fn eliminate(vector: Vector, pivot: Vector, row: Vector) -> Vector {
  claim cancels(numbers_of(row), result)
  claim every other: Numbers {
    if cancels(other, vector) and cancels(other, pivot) { cancels(other, result) }
  }

  claim every other: Numbers {
    if cancels(other, result) {
      sum_of_products(numbers_of(row), pivot, row.size) * sum_of_products(other, vector, row.size)
        == sum_of_products(other, pivot, row.size)
          * sum_of_products(numbers_of(row), vector, row.size)
    }
  }

  excess = dot(row, vector)
  if excess.is_zero() { vector } else { combine(dot(row, pivot), vector, excess, pivot) }
}
