// How complicated a product of quantities is.
import big { Integer, Nat }

// Both are sums of exponents, without their signs. The second only breaks ties in the first.
pub data Cost { outside_favorites: Nat, total: Nat }

pub fn cost_of(exponents: [Integer], favorites: [Int]) -> Cost {
  var outside_favorites = Nat.zero(), total = Nat.zero()
  for at, exponent in exponents {
    if exponent.is_zero() { continue }
    total = total.add(exponent.magnitude)
    if not favorites.has(at) {
      outside_favorites = outside_favorites.add(exponent.magnitude)
    }
  }

  Cost { outside_favorites, total }
}

pub fn Cost.plus(self, other: Cost) -> Cost {
  Cost {
    outside_favorites: @outside_favorites.add(other.outside_favorites),
    total: @total.add(other.total),
  }
}

pub fn Cost.is_below(self, other: Cost) -> Bool {
  order = @outside_favorites.compare(other.outside_favorites)
  order < 0 or (order == 0 and @total.compare(other.total) < 0)
}
