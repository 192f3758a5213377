// Finds the unitless combinations. A combination is a vector with an exponent for each quantity,
// and a dimension is a vector with each quantity's power of it.
import big { Integer }
import ./cost { cost_of }
import ./null_space { NullSpace }
import ./search
import ./vector {
  Numbers, Vector, can_be_built, canceling_is_mutual, cancels_what_is_built, are_independent,
  cancels, cancels_all, combine, dot, numbers_of, only_zero_is_left, with_first_positive,
}

pub spec fn is_unitless(combination: [Integer], dimensions: [Vector]) -> Bool {
  every dimension in dimensions { cancels(numbers_of(dimension), combination) }
}

// Whether every unitless product of `count` quantities can be built from the combinations.
pub spec fn is_complete(combinations: [Vector], dimensions: [Vector], count: Int) -> Bool {
  every product: Numbers {
    if product.items.size == count and cancels_all(product, dimensions) {
      can_be_built(product, combinations)
    }
  }
}

// Whether changing the quantities by these powers of some number leaves every unitless product
// alone.
spec fn changes_nothing(change: Vector, dimensions: [Vector]) -> Bool {
  every product: Numbers {
    if product.items.size == change.size and cancels_all(product, dimensions) {
      cancels(product, change)
    }
  }
}

pub type Flaw = has_units(dimension: Int) | is_redundant

// One of the engineer's own combinations can't be used.
pub data Unsuitable { at: Int, flaw: Flaw }

// Returns a full set of combinations of `count` quantities: the engineer's `own`, and then those
// that complete the set, simplest first. `favorites` has the positions of the quantities to build
// them around, with the best first.
pub fn find(
  count: Size,
  dimensions: [Vector],
  favorites: [Int],
  own: [Vector] = [],
) -> List<Vector> {
  claim if succeeds {
    every combination in result { is_unitless(combination, dimensions) }
  }

  claim if succeeds { are_independent(result, count) and own.is_prefix_of(result) }
  claim if succeeds { is_complete(result, dimensions, count) }

  // Nothing is refused without a reason.
  claim if fails Unsuitable { at, flaw } {
    0 <= at < own.size and match flaw {
      :has_units(dimension) =>
        0 <= dimension < dimensions.size and not cancels(numbers_of(dimensions[dimension]), own[at])
      :is_redundant => can_be_built(numbers_of(own[at]), own[..at])
    }
  }

  claim if own.is_empty() { succeeds }

  var chosen = NullSpace(count)
  for at, combination in own {
    invariant chosen.width == count and chosen.rows == own[..at]

    if dimensions.find_where(each => not dot(each, combination).is_zero()) is some(dimension) {
      fail Unsuitable { at, flaw: :has_units(dimension) }
    }

    if not chosen.add(combination) { fail Unsuitable { at, flaw: :is_redundant } }
  }

  candidates = candidates_of(count, dimensions, favorites)
  for at, candidate in candidates {
    invariant every added in candidates[..at] { cancels_all(numbers_of(added), chosen.basis) }

    combination = with_first_positive(candidate)
    chosen.add(combination)
    proof { canceling_is_mutual(combination, chosen.basis) }
  }

  // A unitless product cancels the basis that is left, so the chosen rows can build it.
  prove every product: Numbers {
    if product.items.size == count and cancels_all(product, dimensions) {
      cancels_all(product, chosen.basis)
    }
  }

  chosen.rows
}

// Whether any product of `count` quantities is unitless, other than the empty one.
pub fn exists(count: Size, dimensions: [Vector]) -> Bool {
  claim result == any product: Numbers {
    product.items.size == count and cancels_all(product, dimensions) and not product.is_zero()
  }

  var unitless = NullSpace(count)
  for at, dimension in dimensions {
    invariant every vector in unitless.basis { is_unitless(vector, dimensions[..at]) }
    invariant every row in unitless.rows { dimensions.has(row) }

    unitless.add(dimension)
  }

  // NullSpace doesn't claim that its basis has no vector of zeros, so this looks.
  if unitless.basis.first_where(vector => vector.any(each => not each.is_zero())) is some(vector) {
    proof canceling_is_mutual(vector, dimensions)
    return true
  }

  prove every product: Numbers {
    if product.items.size == count and cancels_all(product, dimensions) { product.is_zero() }
  } by {
    only_zero_is_left(product, unitless.rows, unitless.basis)
  }

  false
}

// Returns a full set of combinations, simplest first, without regard to the engineer's own. There
// may be spares, which can be built from earlier ones.
fn candidates_of(count: Size, dimensions: [Vector], favorites: [Int]) -> List<Vector> {
  claim every combination in result { is_unitless(combination, dimensions) }

  // A change to the quantities that leaves these alone leaves every unitless product alone.
  claim every change: Vector {
    if change.size == count and cancels_all(numbers_of(change), result) {
      changes_nothing(change, dimensions)
    }
  }

  others = List.filled_by(count, at => at).filter(at => not favorites.has(at))
  var unitless = NullSpace.in_order(copy favorites + others)
  if unitless.width != count { panic("each favorite is a different quantity") }
  for at, dimension in dimensions {
    // The basis cancels each dimension so far, and has been narrowed by nothing else.
    invariant every vector in unitless.basis { is_unitless(vector, dimensions[..at]) }
    invariant every row in unitless.rows { dimensions.has(row) }

    unitless.add(dimension)
  }

  var candidates = copy unitless.basis
  simplify(edit candidates, favorites)
  candidates += cheaper_products(candidates, dimensions, favorites, count)
  candidates.sort_with((a, b) => cost_of(a, favorites).is_below(cost_of(b, favorites)))

  prove every change: Vector {
    if change.size == count and cancels_all(numbers_of(change), candidates) {
      changes_nothing(change, dimensions)
    }
  } by {
    prove cancels_all(numbers_of(change), unitless.basis)
    prove every product: Numbers {
      if product.items.size == count and cancels_all(product, dimensions) {
        cancels(product, change)
      }
    } by {
      cancels_what_is_built(product, unitless.rows, change)
    }
  }

  candidates
}

// Returns products that may do better than some of the combinations.
fn cheaper_products(
  combinations: [Vector],
  dimensions: [Vector],
  favorites: [Int],
  count: Size,
) -> List<Vector> {
  claim every product in result { is_unitless(product, dimensions) }

  var limit = cost_of([], favorites)
  for combination in combinations {
    cost = cost_of(combination, favorites)
    if limit.is_below(cost) { limit = cost }
  }

  products = search.cheapest_products(dimensions, favorites, count, limit)
  if not products.all(product => dimensions.all(each => dot(each, product).is_zero())) {
    panic("a loop ends with the units that it began with")
  }

  products
}

// Mixes the combinations with each other, two at a time, for as long as that lowers their costs.
// This can miss the cheapest, but it works on powers of any size and leaves less to search.
fn simplify(edit combinations: List<Vector>, favorites: [Int]) {
  claim every row: Numbers {
    cancels_all(row, combinations) == cancels_all(row, old combinations)
  }

  // Huge exponents could shrink by tiny steps almost forever, so the passes are limited. This
  // allows for Euclid's algorithm on the largest of them, and stopping early does no harm.
  bits = combinations.map(each => cost_of(each, favorites).total.bit_length()).max() else return
  for _ in 0..16 + bits {
    var is_improved = false

    // Going backward lets a quantity that was listed earlier keep its first combination.
    for at in reverse 0..combinations.size {
      for other in 0..combinations.size {
        if other == at { continue }
        combinations[at] =
          simpler_mix(combinations[at], combinations[other], favorites) else continue
        is_improved = true
      }
    }

    if not is_improved { return }
  }
}

// Returns the cheapest mix of `combination` with `other`, if that beats `combination` itself. The
// cost is lowest where some exponent reaches zero, so only those mixes and the whole multiples on
// each side of them are tried.
fn simpler_mix(combination: Vector, other: Vector, favorites: [Int]) -> Vector? {
  claim every row: Numbers {
    if result is some(mix) and cancels(row, other) {
      cancels(row, mix) == cancels(row, combination)
    }
  }

  var best: Vector? = none, best_cost = cost_of(combination, favorites)
  for at, exponent in combination {
    if exponent.is_zero() { continue }
    division = exponent.div_rem_floor(other[at]) else continue
    var weights: List<(Integer, Integer)> = [(other[at], exponent)]
    if not division.remainder.is_zero() {
      for step in 0..=1 {
        weights.push((Integer.from_int(1), division.quotient.add_int(step)))
      }
    }

    for (own_weight, other_weight) in weights {
      mix = combine(own_weight, combination, other_weight, other)
      cost = cost_of(mix, favorites)
      if cost.is_below(best_cost) {
        best = mix
        best_cost = cost
      }
    }
  }

  best
}
