// How complicated a product of quantities is.
import big { Integer, Nat }

// Each is a sum of exponents, without their signs, and only breaks ties in the one before.
pub data Cost {
  outside_favorites: Nat,
  total: Nat,
  by_rank: Nat,  // a favorite's exponent counts once for each better favorite
}

pub fn cost_of(exponents: [Integer], favorites: [Int]) -> Cost {
  var outside_favorites = Nat.zero(), total = Nat.zero(), by_rank = Nat.zero()
  for at, exponent in exponents {
    if exponent.is_zero() { continue }
    total = total.add(exponent.magnitude)
    if favorites.find(at) is some(rank) {
      by_rank = by_rank.add(exponent.mul_int(rank).magnitude)
    } else {
      outside_favorites = outside_favorites.add(exponent.magnitude)
    }
  }

  Cost { outside_favorites, total, by_rank }
}

pub fn Cost.plus(self, other: Cost) -> Cost {
  Cost {
    outside_favorites: @outside_favorites.add(other.outside_favorites),
    total: @total.add(other.total),
    by_rank: @by_rank.add(other.by_rank),
  }
}

pub fn Cost.is_below(self, other: Cost) -> Bool {
  var order = @outside_favorites.compare(other.outside_favorites)
  if order == 0 { order = @total.compare(other.total) }
  if order == 0 { order = @by_rank.compare(other.by_rank) }
  order < 0
}
