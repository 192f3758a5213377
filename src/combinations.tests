import random
import ./vector { dot, vector_of }

// Each quantity is given by its powers of mass, length and time.
fn dimensions_of(quantities: [[Int; 3]]) -> List<Vector> {
  List.filled_by(3, dimension => vector_of(quantities.map(powers => powers[dimension])))
}

fn found(quantities: [[Int; 3]], favorites: [Int]) -> List<List<Int>> {
  find(quantities.size, dimensions_of(quantities), favorites)
    .map(combination => combination.map(exponent => exponent.to_int() else panic("it's small")))
}

const drag = [1, 1, -2]
const speed = [0, 1, -1]
const length = [0, 1, 0]
const density = [1, -3, 0]
const viscosity = [1, -1, -1]

test "the usual favorites give the Reynolds number and the drag coefficient" {
  expect found([drag, speed, length, density, viscosity], [1, 2, 3])
    == [[0, 1, 1, 1, -1], [1, -2, -2, -1, 0]]
}

test "other favorites give Stokes's drag" {
  expect found([drag, speed, length, density, viscosity], [1, 2, 4])
    == [[1, -1, -1, 0, -1], [0, 1, 1, 1, -1]]
}

test "with no favorites, the exponents are small" {
  expect found([speed, length, density, viscosity, viscosity], [])
    == [[0, 0, 0, 1, -1], [1, 1, 1, -1, 0]]
  expect found([[0, 2, 0], [0, 3, 0], [0, 5, 0]], []) == [[1, 1, -1], [3, -2, 0]]
}

test "favorites that cancel among themselves form a combination" {
  expect found([speed, length, speed], [0, 2, 1]) == [[1, 0, -1]]
}

test "the better of two favorites is used where either would do" {
  (area, volume) = ([0, 2, 0], [0, 3, 0])
  expect found([length, area, length, volume], [3, 1, 0, 2])
    == [[1, 0, -1, 0], [1, 1, 0, -1], [2, -1, 0, 0]]
}

test "there may be no combinations, or a quantity that is one by itself" {
  expect found([], []).is_empty()
  expect found([speed, length, density], []).is_empty()
  expect found([length, [0, 0, 0]], [1]) == [[0, 1]]
}

test "the engineer's own combinations come first, and the rest complete them" {
  dimensions = dimensions_of([speed, length, density, viscosity, viscosity])
  own = vector_of([-2, -2, -2, 0, 2])
  expect find(5, dimensions, [], [own]) == [own, vector_of([0, 0, 0, 1, -1])]
}

test "an own combination has to be unitless, and not built from earlier ones" {
  dimensions = dimensions_of([length, length, length, speed])
  expect find(4, dimensions, [], [vector_of([1, 0, 0, -1])]) fails Unsuitable {
    at: 0,
    flaw: :has_units(2),
  }

  own = [vector_of([2, -2, 0, 0]), vector_of([0, 3, -3, 0]), vector_of([1, 0, -1, 0])]
  expect find(4, dimensions, [], own) fails Unsuitable { at: 2, flaw: :is_redundant }
}

type Power = Int where -3 <= it <= 3

// The rank by schoolbook elimination in floats, which is safe for numbers this small.
fn rank(vectors: [List<Int>], width: Int) -> Int {
  var rows = vectors.map(vector => vector.map(number => F64(number))), count = 0
  for column in 0..width {
    at = rows.find_max_by(row => row[column].abs()) else break
    if rows[at][column].abs() < 1e-7 { continue }
    pivot = rows.remove(at)
    count += 1
    for edit row in rows {
      ratio = row[column] / pivot[column]
      for each in 0..width { row[each] -= ratio * pivot[each] }
    }
  }

  count
}

test "combinations are unitless, independent, complete and in lowest terms" (
  drawn: List<([Power; 3], Bool)>,
) {
  listed = drawn.first_items(8)
  quantities = listed.map(((powers, _)) => [Int(powers[0]), powers[1], powers[2]])
  favorites = List.filled_by(listed.size, at => at).filter(at => listed[at].1).reversed()
  combinations = found(quantities, favorites)
  expect combinations.size == quantities.size - rank(quantities.map(each => copy each[..]), 3)
  expect rank(combinations, quantities.size) == combinations.size
  for combination in combinations {
    var totals = [0; 3], common = 0
    for at, exponent in combination {
      common = common.gcd(exponent)
      for dimension in 0..3 { totals[dimension] += exponent * quantities[at][dimension] }
    }

    expect totals == [0, 0, 0] and common == 1
  }
}

test "huge powers neither overflow nor hang" (quantities: [[Int; 3]; 6]) {
  dimensions = dimensions_of(quantities)
  combinations = find(6, dimensions, [4])
  expect combinations.size >= 3
  expect combinations.all(each => dimensions.all(dimension => dot(dimension, each).is_zero()))
}

// Sums of exponents, without their signs: those outside the favorites, then all of them, and then
// those of the favorites after the best, after the best two and so on.
fn size_of(exponents: [Int], favorites: [Int]) -> (Int, Int, Int) {
  total = exponents.sum(exponent => exponent.abs())
  var outside = total, in_worse_favorites = 0
  for place, at in favorites {
    outside -= exponents[at].abs()
    in_worse_favorites += favorites[place + 1..].sum(worse => exponents[worse].abs())
  }

  (outside, total, in_worse_favorites)
}

// Returns every product of the quantities that has these powers, and whose exponents add up to no
// more than `size`, without their signs.
fn products_with(powers: [Int; 3], quantities: [[Int; 3]], size: Int) -> List<List<Int>> {
  last = quantities.last() else return if powers == [0, 0, 0] { [[]] } else { [] }
  var products = List<List<Int>>()
  for exponent in -size..=size {
    var left = powers
    for dimension in 0..3 { left[dimension] -= exponent * last[dimension] }
    for start in products_with(left, quantities[..quantities.size - 1], size - exponent.abs()) {
      products.push(start + [exponent])
    }
  }

  products
}

type LargestPower = Int where 1 <= it <= 4

// If a product needed a larger combination to build it, it could take that one's place. The powers
// come from a seed, since generated lists repeat themselves too much to make hard cases.
test "no combination could be replaced by a smaller one" (seed: u64, largest: LargestPower) {
  var rng = random.new(seed)
  var quantities = List.filled(7, [0; 3])
  for edit powers in quantities {
    for edit power in powers { power = rng.below(2 * largest + 1) - largest }
  }

  var favorites = List.filled_by(7, at => at)
  rng.shuffle(edit favorites)
  favorites.truncate(rng.below(8))
  combinations = found(quantities, favorites)
  for product in products_with([0, 0, 0], quantities, 7) {
    no_larger = combinations.filter(each => size_of(each, favorites) <= size_of(product, favorites))
    expect rank(no_larger + [product], 7) == no_larger.size
  }
}
