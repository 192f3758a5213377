// The table of a model in which every combination matches.
import server/scenarios
import ../main { expect_run, printed }
import ./samples { sphere, sphere_combinations }

test "a quarter-scale model in the same air needs four times the speed" with scenarios {
  expect_run("in", sphere + "scale length = 1/4\nsame density viscosity", printed("""
    {sphere_combinations}

    Similar: with these settings, every required combination matches.
      Quantity   Setting  Scale (model/real)
      drag       solved   1
      speed      solved   4
      length     given    1/4 ~ 0.25
      density    given    1
      viscosity  given    1
    """))
}

test "if too little is given, some settings are free and others depend on them" with scenarios {
  expect_run("in", sphere + "scale length = 1/4\nsame viscosity", printed("""
    {sphere_combinations}

    Similar: with these settings, every required combination matches.
      Quantity   Setting  Scale (model/real)
      drag       solved   1/4 * scale(speed)
      speed      free     any
      length     given    1/4 ~ 0.25
      density    solved   4 / scale(speed)
      viscosity  given    1
    """))
}

test "real values are scaled to the model's, and the tunnel's own values can be given"
    with scenarios {
  ship = """
    quantity speed L/T = 12 [knots]
    quantity length L = 100 [m]
    quantity gravity L/T^2
    quantity density M/L^3 = 1025
    quantity drag M L/T^2 = 4.1e5 [N]
    prefer speed length density
    model length = 5 [m]
    model density = 1000
    same gravity
    """
  expected = """
    Unitless combinations:
      Pi1 = speed^2 / (length * gravity)
      Pi2 = speed^2 * length^2 * density / drag

    Similar: with these settings, every required combination matches.
      Quantity  Setting  Scale (model/real)       Real    Model    Unit
      speed     solved   (1/20)^(1/2) ~ 0.223607  12      2.68328  knots
      length    given    1/20 ~ 0.05              100     5        m
      gravity   given    1
      density   given    40/41 ~ 0.97561          1025    1000
      drag      solved   1/8200 ~ 0.000121951     410000  50       N
    """
  expect_run("in", ship, printed(expected))
}

test "a dimension may have a fractional power" with scenarios {
  input = """
    quantity n T L^(-1/3) = 0.03
    quantity depth L = 8 [m]
    quantity gravity L/T^2
    scale depth = 1:64
    same gravity
    """
  expected = """
    Unitless combinations:
      Pi1 = n^6 * gravity^3 / depth

    Similar: with these settings, every required combination matches.
      Quantity  Setting  Scale (model/real)  Real  Model  Unit
      n         solved   1/2 ~ 0.5           0.03  0.015
      depth     given    1/64 ~ 0.015625     8     0.125  m
      gravity   given    1
    """
  expect_run("-", input, printed(expected))
}

test "a model with nothing to match isn't called similar" with scenarios {
  expect_run("in", "quantity length L\nscale length = 2", printed("""
    No combination of these quantities is unitless.

    No combination is required, so nothing ties the model to the real thing.
      Quantity  Setting  Scale (model/real)
      length    given    2
    """))
}
