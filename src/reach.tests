import ./display
import ./helpers { DrawnLimit, limit_of, limits_of, scale_of, setup_of }
import ./model
import ./vector { vector_of }

// Returns none if the limits can be kept.
fn shortfall_in(setup: Setup, required: [Vector]) -> Shortfall? {
  solved = model.solve(setup, required) else panic("there's no conflict")
  _ = within_limits(setup, solved) catch shortfall { return shortfall }
  none
}

// The quantities are speed, length, density and the speed of sound.
const reynolds = vector_of([1, 1, 1, 0])
const mach = vector_of([1, 0, 0, -1])

fn wing_within(density: Str) -> Setup {
  Setup {
    ..setup_of(["?", "1/4", "?", "?"]),
    limits: [
      limit_of([1, 0, 0, 0], :at_most, "9/7"),
      limit_of([0, 1, 0, 0], :at_least, "1/4"),
      limit_of([0, 0, 1, 0], :at_most, density),
    ],
  }
}

test "a shortfall has only what it needs, and the bound that each limit would have to be" {
  shortfall = shortfall_in(wing_within("3"), [mach, reynolds]) else panic("it's out of reach")
  expect shortfall.combinations == [1]
  expect shortfall.limits.map(each => display.exact(each.needed)) == ["4/3", "28/9"]
}

test "a value exactly on its limit is within it, and one just past it isn't" {
  expect shortfall_in(wing_within("28/9"), [mach, reynolds]) is none
  expect shortfall_in(wing_within("3.{"1".repeat(400)}"), [mach, reynolds]) is not none
}

type Weight = Int where -1 <= it <= 1

test "a shortfall can't hold, but could without any member, or with any one bound moved" (
  combinations: [[Weight; 4]; 2],
  drawn: [DrawnLimit; 4],
  is_given: Bool,
) {
  setup = Setup {
    ..setup_of(["?", "?", "?", if is_given { "2" } else { "?" }]),
    limits: limits_of(drawn),
  }

  all = combinations.map(row => vector_of(row.map(n => Int(n))))
  if model.solve(setup, all) is none { return }
  shortfall = shortfall_in(setup, all) else return

  required = shortfall.combinations.map(at => all[at])
  alone = Setup { ..setup, limits: shortfall.limits.map(each => each.limit) }
  expect shortfall_in(alone, required) is not none
  for gone in shortfall.combinations {
    expect shortfall_in(alone, shortfall.combinations.filter(at => at != gone).map(at => all[at]))
      is none
  }

  for at, missed in shortfall.limits {
    var moved = copy alone
    moved.limits[at].bound = missed.needed
    expect shortfall_in(moved, required) is none
    moved.limits[at].bound.multiply(scale_of("1.000001"), Ratio.from_int(-missed.limit.side.sign))
    expect shortfall_in(moved, required) is not none
  }
}
