import ./helpers { scale_of }

test "equal numbers are equal, however they're written" {
  (a, b) = each(
    ("0.25", "1:4"),
    ("0.1 * 3", "0.3"),
    ("8^(1/3)", "4^(1/2)"),
    ("6^(1/2) * 10^(1/2)", "2 * 15^(1/2)"),
    ("(1/20)^(3/2)", "0.05^(1/2) / 20"),
    ("1e999999999999999999999 / 2^999999999999999999999", "5^999999999999999999999"),
    ("x * 2 * y / x", "y * 2"),
  )
  expect scale_of(a).equals(scale_of(b))
}

test "a difference too small for a float is still a difference" {
  expect not scale_of("1.000000000000000000000000000001").is_one()
  expect not scale_of("2^(1/2)").equals(scale_of("1.4142135623730951"))
  expect not scale_of("x / y").is_one()
}

test "a scale splits into its numbers and its unknowns" {
  scale = scale_of("x * 6^(1/2) / (4 * y^2)")
  expect scale.numbers().equals(scale_of("6^(1/2) / 4"))
  expect scale.unknowns().equals(scale_of("x / y^2"))
  expect scale.unknown_names() == ["x", "y"]
}

type Small = Int where 1 <= it <= 36
type Sixths = Int where -12 <= it <= 12

// Multiplies out the sixth power of the factors, as a numerator and a denominator.
fn sixth_power(factors: [Factor]) -> Ratio {
  var above = Integer.from_int(1), below = Integer.from_int(1)
  for factor in factors {
    :number(number) = factor.base else panic("there are only numbers")
    exponent = factor.exponent.mul(Ratio.from_int(6))
    count = exponent.numerator.to_int() else panic("it's small")
    expect exponent.is_whole()
    if count > 0 {
      above = above.mul(number.pow(count))
    } else {
      below = below.mul(number.pow(-count))
    }
  }

  Ratio(above, below)
}

test "a product keeps its value, and is empty just when that is 1" (drawn: List<(Small, Sixths)>) {
  factors = drawn.map(((number, sixths)) => Factor {
    base: :number(Integer.from_int(number)),
    exponent: Ratio(Integer.from_int(sixths), Integer.from_int(6)),
  })

  scale = Scale.of(factors)
  expect sixth_power(scale.factors) == sixth_power(factors)
  expect scale.is_one() == (sixth_power(factors) == Ratio.from_int(1))
  expect scale.equals(Scale.of(factors.reversed()))
}
