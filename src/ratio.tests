import ./vector { vector_of }

type NonZero = i16 where it != 0

fn ratio(numerator: Int, denominator: Int) -> Ratio {
  Ratio(Integer.from_int(numerator), Integer.from_int(denominator))
}

expect "{ratio(6, -4)} {ratio(-6, -3)} {ratio(0, -7)}" == "-3/2 2 0"

test "sums and products follow the schoolbook rules" (a: i16, b: NonZero, c: i16, d: NonZero) {
  expect ratio(a, b).add(ratio(c, d)) == ratio(Int(a) * d + Int(c) * b, Int(b) * d)
  expect ratio(a, b).mul(ratio(c, d)) == ratio(Int(a) * c, Int(b) * d)
  expect (ratio(a, b) == ratio(c, d)) == (Int(a) * d == Int(c) * b)
}

test "ratios are counted in their largest common unit" {
  expect in_common_unit([ratio(1, 2), ratio(-3, 4), ratio(0, 1)])
    == (ratio(1, 4), vector_of([2, -3, 0]))
  expect in_common_unit([ratio(-3, 1), ratio(3, 2)]) == (ratio(3, 2), vector_of([-2, 1]))
  expect in_common_unit([ratio(0, 1)]) == (ratio(1, 1), vector_of([0]))
}
