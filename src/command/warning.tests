// The warning that the program chose a combination: on tables, on conflicts, on sets that can't
// hold, and last where it's missing.
import server/scenarios
import ../main { expect_run, printed, report_of }
import ./samples { mach, sphere, wing }

const towed_ship = """
  quantity drag M L T^-2 = 480000 [N]
  quantity speed L / T = 10 [m/s]
  quantity length L = 150 [m]
  quantity density M L^-3
  quantity viscosity M / (L T)
  quantity gravity L T^-2
  scale length = 1/25
  same density viscosity gravity

  """

test "what a drop would allow has a warning if the program chose what stays" with scenarios {
  expected = """
    Unitless combinations:
      Pi1 = speed * length * density / viscosity
      Pi2 = drag / (speed * length * viscosity)
      Pi3 = speed^2 / (length * gravity)

    Not similar: the required combinations can't all match.
      Pi1 and Pi3 can't match together:
        Pi1^2 / Pi3 = length^3 * density^2 * gravity / viscosity^2
        This has to scale by 1, but what is given scales it by 1/15625 ~ 6.4e-05.

    Dropping Pi1 would allow:
      Quantity   Setting  Scale (model/real)  Real    Model  Unit
      drag       solved   1/125 ~ 0.008       480000  3840   N
      speed      solved   1/5 ~ 0.2           10      2      m/s
      length     given    1/25 ~ 0.04         150     6      m
      density    given    1
      viscosity  given    1
      gravity    given    1
      Pi1 is dropped, and scales by 1/125 ~ 0.008.
      Warning: the program chose Pi2 and Pi3, and another choice could give other settings.
      Name the combinations that you mean to keep.

    Dropping Pi3 would allow:
      Quantity   Setting  Scale (model/real)  Real    Model   Unit
      drag       solved   1                   480000  480000  N
      speed      solved   25                  10      250     m/s
      length     given    1/25 ~ 0.04         150     6       m
      density    given    1
      viscosity  given    1
      gravity    given    1
      Pi3 is dropped, and scales by 15625.
      Warning: the program chose Pi1 and Pi2, and another choice could give other settings.
      Name the combinations that you mean to keep.
    """
  expect_run("-", towed_ship, printed(expected, exit_code: 1))
}

test "there's no warning if the favorites settle what stays" with scenarios {
  lines = "prefer speed length density\ncombination Re = density speed length / viscosity"
  expect_run("- --drop Re", towed_ship + lines, printed("""
    Unitless combinations:
      Re = speed * length * density / viscosity
      Pi1 = speed^2 / (length * gravity)
      Pi2 = drag / (speed^2 * length^2 * density)

    Similar apart from Re: with these settings, the rest match.
      Quantity   Setting  Scale (model/real)  Real    Model  Unit
      drag       solved   1/15625 ~ 6.4e-05   480000  30.72  N
      speed      solved   1/5 ~ 0.2           10      2      m/s
      length     given    1/25 ~ 0.04         150     6      m
      density    given    1
      viscosity  given    1
      gravity    given    1
      Re is dropped, and scales by 1/125 ~ 0.008.
    """))
}

test "favorites that cancel among themselves settle nothing" with scenarios {
  input = """
    {wing}
    {mach}
    prefer speed chord density viscosity
    scale chord = 1/4
    same density viscosity sound
    """
  expect_run("- --drop Re", input, printed("""
    Unitless combinations:
      Re = speed * chord * density / viscosity
      Ma = speed / sound
      Pi1 = lift / (speed * chord * viscosity)

    Similar apart from Re: with these settings, the rest match.
      Quantity   Setting  Scale (model/real)  Real   Model  Unit
      lift       solved   1/4 ~ 0.25          24000  6000   N
      speed      solved   1                   70     70     m/s
      chord      given    1/4 ~ 0.25          1.6    0.4    m
      density    given    1
      viscosity  given    1
      sound      given    1
      Re is dropped, and scales by 1/4 ~ 0.25.
      Warning: the program chose Pi1, and another choice could give other settings.
      Name the combinations that you mean to keep.
    """))
}

test "there's no warning if what was dropped matches anyway" with scenarios {
  input = """
    {wing}
    {mach}
    scale chord = 1/4
    scale density = 4
    same viscosity sound
    """
  expect_run("- --drop Re", input, printed("""
    Unitless combinations:
      Re = speed * chord * density / viscosity
      Ma = speed / sound
      Pi1 = lift / (speed * chord * viscosity)

    Similar apart from Re: with these settings, the rest match.
      Quantity   Setting  Scale (model/real)  Real   Model  Unit
      lift       solved   1/4 ~ 0.25          24000  6000   N
      speed      solved   1                   70     70     m/s
      chord      given    1/4 ~ 0.25          1.6    0.4    m
      density    given    4
      viscosity  given    1
      sound      given    1
      Re is dropped, and scales by 1.
    """))
}

test "a scale that depends on a free setting isn't 1, and an angle is no choice" with scenarios {
  input = """
    {wing}
    {mach}
    quantity angle 1
    scale chord = 1/4
    same density viscosity angle
    """
  expect_run("- --drop Re", input, printed("""
    Unitless combinations:
      Re = speed * chord * density / viscosity
      Ma = speed / sound
      Pi1 = angle
      Pi2 = lift / (speed * chord * viscosity)

    Similar apart from Re: with these settings, the rest match.
      Quantity   Setting  Scale (model/real)  Real   Model                Unit
      lift       solved   1/4 * scale(sound)  24000  6000 * scale(sound)  N
      speed      solved   scale(sound)        70     70 * scale(sound)    m/s
      chord      given    1/4 ~ 0.25          1.6    0.4                  m
      density    given    1
      viscosity  given    1
      sound      free     any
      angle      given    1
      Re is dropped, and scales by 1/4 * scale(sound).
      Warning: the program chose Pi2, and another choice could give other settings.
      Name the combinations that you mean to keep.
    """))
}

test "a table keeps its warning if the ends happen to match what was dropped" with scenarios {
  input = """
    quantity drag M L T^-2 = 480000 [N]
    quantity speed L/T = 10 [m/s]
    quantity length L = 150 [m]
    quantity density M L^-3
    quantity viscosity M/(L T)
    combination Re = speed length density / viscosity
    scale length = 1/4
    same viscosity
    limit scale(drag) <= 1/2
    limit scale(Re) <= 1
    limit speed <= 40
    """
  expected = """
    Unitless combinations:
      Re = speed * length * density / viscosity
      Pi1 = drag / (speed * length * viscosity)

    Similar apart from Re: with these settings, the rest match.
      Quantity   Setting  Scale (model/real)  Real    Model   Unit
      drag       solved   1/2 ~ 0.5           480000  240000  N
      speed      max      2                   10      20      m/s
      length     given    1/4 ~ 0.25          150     37.5    m
      density    max      2
      viscosity  given    1
      Re is dropped, and scales by 1.
      Warning: the program chose Pi1, and another choice could give other settings.
      Name the combinations that you mean to keep.
      Note: --max density gives way to the other options.
    """
  expect_run("- --drop Re --max speed --max density", input, printed(expected))
}

const ship_with_froude_drag = """
  {towed_ship}combination Re = speed length density / viscosity
  combination Fr = speed^2 / (gravity length)
  model drag = 30.72
  """

test "a conflict after --drop gets the warning if the program chose some of it" with scenarios {
  expected = """
    Unitless combinations:
      Re = speed * length * density / viscosity
      Fr = speed^2 / (length * gravity)
      Pi1 = drag / (speed * length * viscosity)

    Not similar: the required combinations can't all match.
      Fr and Pi1 can't match together:
        Fr * Pi1^2 = drag^2 / (length^3 * viscosity^2 * gravity)
        This has to scale by 1, but what is given scales it by 1/15625 ~ 6.4e-05.
      Warning: the program chose Pi1, and another choice could give other settings.
      Name the combinations that you mean to keep.

    Dropping Fr would allow:
      Quantity   Setting  Scale (model/real)  Real    Model  Unit
      drag       given    1/15625 ~ 6.4e-05   480000  30.72  N
      speed      solved   1/625 ~ 0.0016      10      0.016  m/s
      length     given    1/25 ~ 0.04         150     6      m
      density    given    1
      viscosity  given    1
      gravity    given    1
      Re is dropped, and scales by 1/15625 ~ 6.4e-05.
      Fr is dropped, and scales by 1/15625 ~ 6.4e-05.
      Warning: the program chose Pi1, and another choice could give other settings.
      Name the combinations that you mean to keep.

    Dropping Pi1 would allow:
      Quantity   Setting  Scale (model/real)  Real    Model  Unit
      drag       given    1/15625 ~ 6.4e-05   480000  30.72  N
      speed      solved   1/5 ~ 0.2           10      2      m/s
      length     given    1/25 ~ 0.04         150     6      m
      density    given    1
      viscosity  given    1
      gravity    given    1
      Re is dropped, and scales by 1/125 ~ 0.008.
      Pi1 is dropped, and scales by 1/125 ~ 0.008.
    """
  expect_run("- --drop Re", ship_with_froude_drag, printed(expected, exit_code: 1))
}

test "a drop that isn't enough gets the warning if the program chose some of its conflicts"
    with scenarios {
  expected = """
    Unitless combinations:
      Re = speed * length * density / viscosity
      Fr = speed^2 / (length * gravity)
      Pi1 = drag / (speed * length * viscosity)

    Not similar: the required combinations can't all match.
      Re and Fr can't match together:
        Re^2 / Fr = length^3 * density^2 * gravity / viscosity^2
        This has to scale by 1, but what is given scales it by 1/15625 ~ 6.4e-05.
      Re and Pi1 can't match together:
        Re * Pi1 = drag * density / viscosity^2
        This has to scale by 1, but what is given scales it by 1/15625 ~ 6.4e-05.

    Dropping Re isn't enough:
      Fr and Pi1 can't match together.
      It would be if Pi1 went too.
      Warning: the program chose Pi1, and another choice could give other settings.
      Name the combinations that you mean to keep.

    Dropping Fr isn't enough:
      Re and Pi1 can't match together.
      It would be if Pi1 went too.
      Warning: the program chose Pi1, and another choice could give other settings.
      Name the combinations that you mean to keep.

    Dropping Pi1 isn't enough:
      Re and Fr can't match together.
      It would be if Fr went too.
    """
  expect_run("-", ship_with_froude_drag, printed(expected, exit_code: 1))
}

test "a drop that's out of reach gets the warning if the program chose some of its set"
    with scenarios {
  input = """
    {wing}
    {mach}
    scale chord = 1/4
    same density viscosity sound
    limit lift <= 2000 [N]
    """
  expected = """
    Unitless combinations:
      Re = speed * chord * density / viscosity
      Ma = speed / sound
      Pi1 = lift / (speed * chord * viscosity)

    Not similar: the required combinations can't all match.
      Re and Ma can't match together:
        Re / Ma = chord * density * sound / viscosity
        This has to scale by 1, but what is given scales it by 1/4 ~ 0.25.

    Dropping Re is out of reach:
      These can't all hold:
        Ma matches
        Pi1 matches
        lift <= 2000 [N], which would have to be 6000
      Warning: the program chose Pi1, and another choice could give other settings.
      Name the combinations that you mean to keep.

    Dropping Ma is out of reach:
      These can't all hold:
        Re matches
        Pi1 matches
        lift <= 2000 [N], which would have to be 24000
      Warning: the program chose Pi1, and another choice could give other settings.
      Name the combinations that you mean to keep.
    """
  expect_run("-", input, printed(expected, exit_code: 1))
}

test "the verdict's set gets the warning only after a drop, and for its own members only"
    with scenarios {
  input = """
    {wing}
    {mach}
    quantity angle 1
    scale chord = 1/4
    same viscosity sound
    limit lift <= 2000 [N]
    """
  (arguments, warning) = each(
    ("-", ""),
    (
      "- --drop Re",
      """
          Warning: the program chose Pi2, and another choice could give other settings.
          Name the combinations that you mean to keep.

        """,
    ),
  )
  expect report_of(arguments, input).contains("""
    Out of reach: no settings match within the limits.
      These can't all hold:
        Ma matches
        Pi2 matches
        lift <= 2000 [N], which would have to be 6000
    {warning}
    Dropping Ma
    """)
}

// This test and the next are README.md's examples of what the warning misses.
test "a pick that's left by the engineer's own combination gets no warning" with scenarios {
  input = """
    {sphere}combination Stokes = drag / (speed length viscosity)
    scale length = 1/25
    scale drag = 1/100
    same density viscosity
    """
  expect_run("- --drop Stokes", input, printed("""
    Unitless combinations:
      Stokes = drag / (speed * length * viscosity)
      Pi1 = speed * length * density / viscosity

    Similar apart from Stokes: with these settings, the rest match.
      Quantity   Setting  Scale (model/real)
      drag       given    1/100 ~ 0.01
      speed      solved   25
      length     given    1/25 ~ 0.04
      density    given    1
      viscosity  given    1
      Stokes is dropped, and scales by 1/100 ~ 0.01.
    """))
}

test "nor does one that's left by the program's, and goes by the lines' order" with scenarios {
  (first, second) = each(("current", "wind"), ("wind", "current"))
  input = """
    quantity {first} L/T
    quantity {second} L/T
    quantity length L = 150 [m]
    quantity gravity L T^-2
    prefer length gravity
    same gravity
    scale current = 1/5
    scale wind = 1/2
    """
  report = report_of("-", input)
  expect report.contains("Pi2 = {first}^2 / (length * gravity)")
  expect report.contains(if first == "current" { "150   6      m" } else { "150   37.5   m" })
  expect not report.contains("Warning")
}
