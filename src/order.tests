import ./helpers { scale_of }
import ./ratio { Ratio }

test "the larger of two numbers is found, however close or extreme they are" {
  (smaller, larger) = each(
    ("1/3", "1/2"),
    ("2.23606797749978", "5^(1/2)"),
    ("2^(1/2)", "1.41421356237309504880168872420969807857"),
    ("1", "1.{"0".repeat(400)}1"),
    ("1", "2^(1/1{"0".repeat(310)})"),
    ("2^(1/1000000007)", "3^(1/1000000009)"),
    ("2.718281827", "(1000000001 / 1000000000)^1000000000"),
    ("(1000000001 / 1000000000)^1000000000", "2.718281828"),
    ("9^999999999999999999999", "1e999999999999999999999"),
    ("3^6586818670", "2^10439860591"),
  )
  expect against_one(scale_of(smaller).divided_by(scale_of(larger))) == -1
  expect against_one(scale_of(larger).divided_by(scale_of(smaller))) == 1
}

test "equal numbers are neither above nor below each other" {
  expect against_one(scale_of(each("1", "8^(1/3) / 4^(1/2)", "0.1 * 3 / 0.3"))) == 0
}

type Base = Int where it > 0
type Sixths = Int where -12 <= it <= 12

test "the order is that of the numbers multiplied out" (drawn: List<(Base, Sixths)>) {
  var factors = List<Factor>(), above = Integer.from_int(1), below = Integer.from_int(1)
  for (base, sixths) in drawn {
    number = Integer.from_int(base)
    exponent = Ratio(Integer.from_int(sixths), Integer.from_int(6))
    factors.push(Factor { base: :number(number), exponent })
    edit side = if sixths < 0 { below } else { above }
    side = side.mul(number.pow(sixths.abs()))
  }

  expect against_one(Scale.of(factors)) == above.compare(below)
}

type Degree = Int where 1 <= it <= 9
type Nudge = Int where -1 <= it <= 1

test "a root is told from a number that it misses by the least bit" (
  base: Base,
  shift: u8,
  degree: Degree,
  nudge: Nudge,
) {
  root = Integer.from_int(base).shl(shift).add_int(1)
  miss = scale_of("{root.pow(degree).add_int(nudge)}^(1/{degree}) / {root}")
  expect against_one(miss) == nudge
}
