// The list of combinations that a report begins with.
import server/scenarios
import ../main { expect_run, printed, refused }
import ./samples { sphere, sphere_combinations }

test "the combinations are listed, from a file or standard input" with scenarios {
  expect_run(each("in", "-"), sphere, printed(sphere_combinations))
}

test "the engineer's own combinations keep their names and forms" with scenarios {
  name = each("Re", "Pi1")
  other = if name == "Pi1" { "Pi2" } else { "Pi1" }
  expected = """
    Unitless combinations:
      {name} = viscosity / (speed * length * density)
      {other} = drag / (speed^2 * length^2 * density)
    """
  own = "combination {name} = viscosity / density / speed / length"
  expect_run("in", sphere + own, printed(expected))
}

test "exponents are small even where no two combinations improve each other" with scenarios {
  input = """
    quantity viscosity M / (L T)
    quantity tension M / T^2
    quantity gravity L / T^2
    quantity chord L
    quantity stiffness M L^3 / T^2
    quantity torque M L^2 / T^2
    quantity area L^2
    prefer stiffness
    """
  expect_run("in", input, printed("""
    Unitless combinations:
      Pi1 = chord * torque / stiffness
      Pi2 = tension * area / torque
      Pi3 = chord^2 / area
      Pi4 = viscosity^2 * gravity * chord / tension^2
    """))
}

test "an unsuitable combination is refused" with scenarios {
  (lines, message) = each(
    ("combination A = speed / length", "line 7: A isn't unitless: its powers of time don't cancel"),
    (
      "quantity x 1\ncombination A = x^2\ncombination B = 1/x^3",
      "line 9: B can be built from the combinations before it",
    ),
  )
  expect_run("in", sphere + lines, refused(message))
}

test "a power of an earlier combination is refused" with scenarios {
  input = """
    quantity speed L/T
    quantity sound L/T
    combination Ma = speed / sound
    combination Cauchy = speed^2 / sound^2
    """
  expect_run("-", input, refused("line 4: Cauchy can be built from the combinations before it"))
}

test "a quantity that nothing cancels is pointed out" with scenarios {
  pendulum = "quantity period T\nquantity mass M\nquantity length L\nquantity gravity L/T^2"
  expect_run("in", pendulum, printed("""
    Unitless combinations:
      Pi1 = period^2 * gravity / length
    Note: mass is in no combination, since nothing cancels its units.
    """))
}

test "there may be no combinations" with scenarios {
  expect_run("in", "quantity length L", printed("No combination of these quantities is unitless."))
}
