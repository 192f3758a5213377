// Lists of whole numbers of any size, such as the exponents of a combination.
import big { Integer, Nat }

part proofs/vector

pub type Vector = List<Integer>

// The number at a position. A vector counts as zero past its end.
pub spec fn entry(vector: [Integer], at: Int) -> Int {
  if 0 <= at < vector.size { vector[at].value() } else { 0 }
}

// A vector for claims. Unlike a Vector, a proof can make one out of any numbers that it works out.
pub spec data Numbers { items: List<Int> }

pub spec fn Numbers.at(self, at: Int) -> Int {
  if 0 <= at < @items.size { @items[at] } else { 0 }
}

pub spec fn Numbers.is_zero(self) -> Bool {
  every item in @items { item == 0 }
}

pub spec fn numbers_of(vector: [Integer]) -> Numbers {
  claim result.items.size == vector.size
  claim every at in 0..vector.size { result.items[at] == vector[at].value() }

  Numbers { items: vector.map(number => number.value()) }
}

// The sum of the products of the first `count` entries.
pub spec fn sum_of_products(a: Numbers, b: [Integer], count: Int) -> Int {
  decreases count

  if count <= 0 { return 0 }
  sum_of_products(a, b, count - 1) + a.at(count - 1) * entry(b, count - 1)
}

// Whether `exponents` cancel out what `row` counts. If `row` has each quantity's power of mass,
// this says that the product of the quantities, raised to those exponents, has no mass.
pub spec fn cancels(row: Numbers, exponents: [Integer]) -> Bool {
  exponents.size == row.items.size and sum_of_products(row, exponents, exponents.size) == 0
}

pub spec fn cancels_all(row: Numbers, vectors: [Vector]) -> Bool {
  every vector in vectors { cancels(row, vector) }
}

// The entry at `at` of the vector that adds up each of `vectors` times its weight.
pub spec fn weighted_sum(vectors: [Vector], weights: Numbers, at: Int) -> Int {
  last = vectors.last() else return 0
  earlier = vectors[..vectors.size - 1]
  weighted_sum(earlier, weights, at) + weights.at(earlier.size) * entry(last, at)
}

pub spec fn add_up_to_zero(vectors: [Vector], weights: Numbers, width: Int) -> Bool {
  every at in 0..width { weighted_sum(vectors, weights, at) == 0 }
}

// Whether none of the vectors can be built from the others: only weights that are all zero make
// them add up to zero. Fractional weights are covered too, since they can be scaled to whole ones.
pub spec fn are_independent(vectors: [Vector], width: Int) -> Bool {
  every weights: Numbers {
    if add_up_to_zero(vectors, weights, width) {
      every at in 0..vectors.size { weights.at(at) == 0 }
    }
  }
}

// A way to build something from vectors: add them up, each times its weight, and then divide.
pub spec data Recipe { weights: Numbers, divisor: Int }

pub spec fn Recipe.builds(self, target: Numbers, vectors: [Vector]) -> Bool {
  @divisor != 0 and every at in 0..target.items.size {
    weighted_sum(vectors, @weights, at) == @divisor * target.at(at)
  }
}

pub spec fn can_be_built(target: Numbers, vectors: [Vector]) -> Bool {
  any recipe: Recipe { recipe.builds(target, vectors) }
}

// Whether `rows` can build all that cancels `basis`.
pub spec fn explains(rows: [Vector], basis: [Vector], width: Int) -> Bool {
  every target: Numbers {
    if target.items.size == width and cancels_all(target, basis) { can_be_built(target, rows) }
  }
}

pub fn vector_of(numbers: [Int]) -> Vector { numbers.map(number => Integer.from_int(number)) }

// Returns a vector that has 1 at one position, and 0 elsewhere.
pub fn unit_vector(size: Size, one_at: Int) -> Vector {
  require 0 <= one_at < size
  claim result.size == size
  claim every row: Numbers { sum_of_products(row, result, size) == row.at(one_at) }

  var vector = List.filled(size, Integer.from_int(0))
  vector[one_at] = Integer.from_int(1)
  prove every row: Numbers { sum_of_products(row, vector, size) == row.at(one_at) } by {
    unit_picks_one(row, vector, one_at, size)
  }

  vector
}

// Returns each vector's entry at one position.
pub fn column(vectors: [Vector], at: Size) -> Vector {
  claim result.size == vectors.size
  claim every weights: Vector {
    sum_of_products(numbers_of(result), weights, vectors.size)
      == weighted_sum(vectors, numbers_of(weights), at)
  }

  vectors.map(vector => vector[at])
}

pub fn dot(a: [Integer], b: [Integer]) -> Integer {
  require a.size == b.size
  claim result.value() == sum_of_products(numbers_of(a), b, a.size)

  var total = Integer.from_int(0)
  for at in 0..a.size {
    if not a[at].is_zero() and not b[at].is_zero() { total = total.add(a[at].mul(b[at])) }
  }

  total
}

// Returns `a * u - b * v`, divided by any factor that all of its entries share.
pub fn combine(a: Integer, u: [Integer], b: Integer, v: [Integer]) -> Vector {
  require u.size == v.size
  claim result.size == u.size
  claim every row: Numbers {
    cancels(row, result)
      == (row.items.size == u.size
        and a.value() * sum_of_products(row, u, u.size)
          == b.value() * sum_of_products(row, v, u.size))
  }

  mixed = List.filled_by(u.size, at => a.mul(u[at]).sub(b.mul(v[at])))
  prove every row: Numbers {
    sum_of_products(row, mixed, u.size)
      == a.value() * sum_of_products(row, u, u.size) - b.value() * sum_of_products(row, v, u.size)
  } by {
    products_are_linear(row, mixed, a.value(), u, b.value(), v, u.size)
  }

  in_lowest_terms(mixed)
}

// Returns the vector or its negative, whichever begins with a positive entry after any zeros.
pub fn with_first_positive(vector: Vector) -> Vector {
  claim result.size == vector.size
  claim every row: Numbers { cancels(row, result) == cancels(row, vector) }

  first = vector.first_where(number => not number.is_zero()) else return vector
  combine(Integer.from_int(first.sign()), vector, Integer.from_int(0), vector)
}

fn in_lowest_terms(take vector: Vector) -> Vector {
  claim result.size == (old vector).size
  claim every row: Numbers { cancels(row, result) == cancels(row, old vector) }

  var common = Nat.zero()
  for number in vector {
    if not number.is_zero() { common = common.gcd(number.magnitude) }
  }

  if common.bit_length() <= 1 { return vector }
  divisor = common.to_integer()
  reduced = vector.map(number => divide_exactly(number, divisor))
  prove every row: Numbers {
    sum_of_products(row, vector, vector.size)
      == divisor.value() * sum_of_products(row, reduced, vector.size)
  } by {
    products_are_linear(row, vector, divisor.value(), reduced, 0, reduced, vector.size)
  }

  reduced
}

pub fn divide_exactly(number: Integer, divisor: Integer) -> Integer {
  claim divisor.value() != 0 and result.value() * divisor.value() == number.value()

  division = number.div_rem_floor(divisor) else panic("the divisor isn't zero")
  if not division.remainder.is_zero() { panic("the divisor is a factor of the number") }
  division.quotient
}

test "a dot product is exact beyond 64 bits" {
  large = vector_of([1 << 62, 0, -1])
  expect "{dot(large, large)}" == "21267647932558653966460912964485513217"
}

test "a combined vector is in lowest terms" {
  (two, four) = (Integer.from_int(2), Integer.from_int(4))
  expect combine(two, vector_of([3, 2, 0]), four, vector_of([0, 1, 6])) == vector_of([1, 0, -4])
  expect combine(four, vector_of([1]), two, vector_of([2])) == vector_of([0])
}
