import ./helpers { scale_of }
import ./vector { vector_of }

fn sign_of(scales: [Text], weights: [Int]) -> Int? {
  sign_of_sum(scales.map(text => Logarithm.of(scale_of(text))), vector_of(weights))
}

test "a difference in the hundredth digit shows, and one in the two hundredth doesn't" {
  expect sign_of(["3.{"0".repeat(99)}1", "9"], [2, -1]) == 1
  expect sign_of(["3.{"0".repeat(99)}1", "9"], [-2, 1]) == -1
  expect sign_of(["3.{"0".repeat(199)}1", "9"], [2, -1]) is none
}

type Positive = Int where it > 0

// The harm would be to call an exact tie for either side.
test "the errors never add up to a sign" (
  a: Positive,
  b: Positive,
  above: i32,
  below: Positive,
  weight: i32,
) {
  both = Integer.from_int(a).mul_int(b)
  powers = [Integer.from_int(a), Integer.from_int(b), both].map(each => "{each}^({above}/{below})")
  expect sign_of(powers, [weight, weight, -Int(weight)]) is none
}
