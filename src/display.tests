import ./helpers { scale_of }
import ./order

test "exact values are written in their plainest form" {
  (value, expected) = each(
    ("1", "1"),
    ("0.25", "1/4"),
    ("0.25^(-1/2)", "2"),
    ("4^(1/2) * 3", "6"),
    ("0.05^(3/2)", "(1/20)^(3/2)"),
    ("20 * 0.05^(1/2)", "20^(1/2)"),
    ("8^(1/2)", "2^(3/2)"),
    ("1e-400", "(1/10)^400"),
    ("3^(1/2) / 7^100", "3^(1/2) / 7^100"),
    ("x / 0.25 / y", "4 * x / y"),
    ("0.5 / x^2", "1/2 / x^2"),
    ("1 / x", "1 / x"),
  )
  expect exact(scale_of(value)) == expected
}

type Positive = Int where it > 0
type Denominator = u8 where it > 0

test "an exact value reads back the same" (drawn: List<(Positive, i8, Denominator)>) {
  scale = Scale.of(drawn.first_items(4).map(((number, numerator, denominator)) => Factor {
    base: :number(Integer.from_int(number)),
    exponent: Ratio(Integer.from_int(numerator), Integer.from_int(denominator)),
  }))

  expect scale_of(exact(scale)).equals(scale)
}

test "rounded values have six significant digits" {
  expect rounded(scale_of("0.05^(1/2)")) == "0.223607"
  expect rounded(scale_of("30 * 4")) == "120"
  expect rounded(scale_of("1.8e-5")) == "1.8e-05"
  expect rounded(scale_of("6^400 / 2^400 / 3^399")) == "3"
}

test "no rounded value is given if it can't be trusted" {
  value = each("2 * x", "1e400", "1e-400", "(1000000001 / 1000000000)^1000000000")
  expect rounded(scale_of(value)) is none
}

test "a miss that can't be worked out is shown only in its exact form" {
  value = each("2^(1/1{"0".repeat(310)})", "2^(1/1000000007) / 3^(1/1000000009)")
  expect both(scale_of(value)) == exact(scale_of(value))
}

// Reads how far from 1 the rounded part of the text is.
fn shown_miss(text: Str) -> F64? {
  digits = try text.cut_text(" ~ ").1
  if digits.strip_prefix("1 + ") is some(miss) { return miss.to_float() }
  if digits.strip_prefix("1 - ") is some(miss) { return -(try miss.to_float()) }
  (try digits.to_float()) - 1.0
}

type Places = Int where 4 <= it <= 60
type Miss = Int where 1 <= it <= 999
type Term = Int where 1 <= it <= 7

test "a scale that isn't 1 shows which way it's off, and by how much" (
  miss: Miss,
  places: Places,
  is_below: Bool,
  numerator: Term,
  denominator: Term,
) {
  base = "1.{miss.zero_pad(places)}"
  power = F64(if is_below { -numerator } else { numerator }) / F64(denominator)
  scale = scale_of("{base}^({if is_below { "-" } else { "" }}{numerator}/{denominator})")
  expected = (power * (F64(miss) / F64(10).powi(places)).log1p()).expm1()
  shown = shown_miss(both(scale)) else panic("it's rounded")

  // Six digits can leave just one for the miss.
  tolerance = if expected.abs() < 4e-7 { 1e-5 * expected.abs() } else { 5.1e-6 }
  expect shown.sign() == expected.sign() and (shown - expected).abs() <= tolerance
}

test "a value is rounded up or down to six digits, and left alone if it has no more" {
  (value, down, up) = each(
    ("280/3", "93.3333", "93.3334"),
    ("90", "90", "90"),
    ("0.1 * 3", "0.3", "0.3"),
    ("1.8e-5", "1.8e-05", "1.8e-05"),
    ("999999.5", "999999", "1e+06"),
    ("1.{"0".repeat(400)}1", "1", "1.00001"),
    ("0.{"9".repeat(40)}", "0.999999", "1"),
    ("(1000000001 / 1000000000)^1000000000", "2.71828", "2.71829"),
    ("1e300", "1e+300", "1e+300"),
    ("1e-300", "1e-300", "1e-300"),
    ("1e301", "10^301", "10^301"),
    ("1e-400", "(1/10)^400", "(1/10)^400"),
  )
  expect (rounded_down(scale_of(value)), rounded_up(scale_of(value))) == (down, up)
}

test "a range is rounded inward, or written exactly if it has no six-digit number" {
  (least, most, expected) = each(
    ("14/45", "0.8", ("0.311112", "0.8")),
    ("90", "90", ("90", "90")),
    ("0.9999999", "1.0000001", ("1", "1")),
    ("28/9", "28/9", ("28/9", "28/9")),
    ("2^(1/2)", "1.414219", ("2^(1/2)", "1414219/1000000")),
    ("1e-400", "1/3", ("(1/10)^400", "0.333333")),
  )
  expect rounded_inward(scale_of(least), scale_of(most)) == expected
}

test "either end of a range can be typed back in, and is in the range" (
  ends: [(Positive, i8, Denominator); 2],
) {
  values = ends.map(((number, above, below)) => scale_of("{number}^({above}/{below})"))
  first = if order.against_one(values[0].divided_by(values[1])) > 0 { 1 } else { 0 }
  (least, most) = (values[first], values[1 - first])
  (low, high) = rounded_inward(least, most)
  for end in [scale_of(low), scale_of(high)] {
    expect order.against_one(end.divided_by(least)) >= 0
    expect order.against_one(end.divided_by(most)) <= 0
  }
}
