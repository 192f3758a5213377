// The options --max and --min.
import server/scenarios
import ../main { expect_run, printed, refused, report_of }
import ./samples { mach, sphere, sphere_combinations, tunnel_limits, wing }

test "--max and --min give quantities the ends of their ranges" with scenarios {
  input = """
    {wing}
    prefer speed chord density
    same viscosity
    {tunnel_limits}
    """
  expected = """
    Unitless combinations:
      Re = speed * chord * density / viscosity
      Pi1 = lift / (speed^2 * chord^2 * density)

    Similar: with these settings, every required combination matches.
      Quantity   Setting  Scale (model/real)  Real   Model    Unit
      lift       solved   9/14 ~ 0.642857     24000  15428.6  N
      speed      solved   9/7 ~ 1.28571       70     90       m/s
      chord      max      1/2 ~ 0.5           1.6    0.8      m
      density    min      14/9 ~ 1.55556
      viscosity  given    1
    """
  expect_run("- --max chord --min density", input, printed(expected))
}

test "an end is exact, though its range shows it rounded" with scenarios {
  input = """
    {wing}
    prefer speed chord density
    same viscosity
    {tunnel_limits}
    """
  expected = """
    Unitless combinations:
      Re = speed * chord * density / viscosity
      Pi1 = lift / (speed^2 * chord^2 * density)

    Similar: with these settings, every required combination matches.
      Quantity   Setting  Scale (model/real)   Real   Model                   Unit
      lift       solved   7/36 * scale(speed)  24000  14000/3 * scale(speed)  N
      speed      free     limited              70     limited                 m/s
      chord      min      7/36 ~ 0.194444      1.6    0.311111                m
      density    solved   36/7 / scale(speed)
      viscosity  given    1
      Within the limits, each taken alone:
        6000 <= lift <= 6000 [N]
        90 <= speed <= 90 [m/s]
        4 <= scale(density) <= 4
    """
  expect_run("- --min chord", input, printed(expected))
}

test "an end may be a root, and its quantity needn't be the free one" with scenarios {
  ship = """
    quantity speed L / T = 10 [m/s]
    quantity length L = 150 [m]
    quantity gravity L T^-2
    prefer length gravity
    combination Fr = speed^2 / (gravity length)
    same gravity
    limit length <= 7.5 [m]
    """
  expected = """
    Unitless combinations:
      Fr = speed^2 / (length * gravity)

    Similar: with these settings, every required combination matches.
      Quantity  Setting  Scale (model/real)       Real  Model    Unit
      speed     max      (1/20)^(1/2) ~ 0.223607  10    2.23607  m/s
      length    solved   1/20 ~ 0.05              150   7.5      m
      gravity   given    1
    """
  expect_run("- --max speed", ship, printed(expected))
}

test "what's still free keeps a range, which may be narrower" with scenarios {
  input = """
    {wing}
    prefer speed chord density
    same viscosity
    {tunnel_limits}
    limit scale(density) >= 2
    """
  expected = """
    Unitless combinations:
      Re = speed * chord * density / viscosity
      Pi1 = lift / (speed^2 * chord^2 * density)

    Similar: with these settings, every required combination matches.
      Quantity   Setting  Scale (model/real)  Real   Model                 Unit
      lift       solved   1/2 * scale(speed)  24000  12000 * scale(speed)  N
      speed      free     limited             70     limited               m/s
      chord      max      1/2 ~ 0.5           1.6    0.8                   m
      density    solved   2 / scale(speed)
      viscosity  given    1
      Within the limits, each taken alone:
        6000 <= lift <= 12000 [N]
        35 <= speed <= 70 [m/s]
        2 <= scale(density) <= 4
    """
  expect_run("- --max chord", input, printed(expected))
}

test "a drop's table gets the ends, and the verdict stays as it is" with scenarios {
  input = """
    {wing}
    prefer speed chord density
    same viscosity
    scale chord = 1/4
    limit speed <= 90 [m/s]
    limit scale(density) <= 3
    """
  expected = """
    Unitless combinations:
      Re = speed * chord * density / viscosity
      Pi1 = lift / (speed^2 * chord^2 * density)

    Out of reach: no settings match within the limits.
      These can't all hold:
        Re matches
        speed <= 90 [m/s], which would have to be 93.3334
        scale(density) <= 3, which would have to be 3.11112

    Dropping Re would allow:
      Quantity   Setting  Scale (model/real)  Real   Model    Unit
      lift       solved   243/784 ~ 0.309949  24000  7438.78  N
      speed      max      9/7 ~ 1.28571       70     90       m/s
      chord      given    1/4 ~ 0.25          1.6    0.4      m
      density    max      3
      viscosity  given    1
      Re is dropped, and scales by 27/28 ~ 0.964286.
    """
  expect_run("- --max speed --max density", input, printed(expected, exit_code: 1))
}

test "if two ends compete, the one that's typed first wins" with scenarios {
  input = """
    {wing}
    prefer speed chord density
    same viscosity
    {tunnel_limits}
    """
  (arguments, chord, density) = each(
    ("- --min chord --min density", "min      7/36 ", "min      4\n"),
    ("- --min density --min chord", "min      1/2 ", "min      14/9 "),
    ("- --min speed --max lift", "solved   1/2 ", "solved   4\n"),
  )
  report = report_of(arguments, input)
  expect report.contains("  chord      {chord}") and report.contains("  density    {density}")
}

test "an option with no end gets a note, in the quantities' order" with scenarios {
  input = """
    {wing}
    prefer speed chord density
    same viscosity
    scale chord = 1/4
    limit speed <= 90 [m/s]
    limit scale(density) <= 3
    """
  expected = """
    Unitless combinations:
      Re = speed * chord * density / viscosity
      Pi1 = lift / (speed^2 * chord^2 * density)

    Similar apart from Re: with these settings, the rest match.
      Quantity   Setting  Scale (model/real)     Real   Model                  Unit
      lift       solved   3/16 * scale(speed)^2  24000  4500 * scale(speed)^2  N
      speed      free     limited                70     limited                m/s
      chord      given    1/4 ~ 0.25             1.6    0.4                    m
      density    max      3
      viscosity  given    1
      Re is dropped, and scales by 3/4 * scale(speed).
      Within the limits, each taken alone:
        lift <= 7438.77 [N]
        speed <= 90 [m/s]
        scale(Re) <= 0.964285
      Note: --min speed has no effect here.
      Note: --max chord has no effect here.
    """
  expect_run("- --drop Re --max chord --min speed --max density", input, printed(expected))
}

test "with no limit nothing has an end, and with no table there's no note" with scenarios {
  expect_run("- --max speed", sphere, printed(sphere_combinations))
  expect_run("- --max speed", sphere + "scale length = 1/4\nsame viscosity", printed("""
    {sphere_combinations}

    Similar: with these settings, every required combination matches.
      Quantity   Setting  Scale (model/real)
      drag       solved   1/4 * scale(speed)
      speed      free     any
      length     given    1/4 ~ 0.25
      density    solved   4 / scale(speed)
      viscosity  given    1
      Note: --max speed has no effect here.
    """))
}

test "a setting that a drop leaves free has no end without a limit" with scenarios {
  input = """
    quantity speed L/T = 70 [m/s]
    quantity sound L/T
    combination Ma = speed / sound
    scale sound = 1/2
    """
  expected = """
    Unitless combinations:
      Ma = speed / sound

    No combination is required, so nothing ties the model to the real thing.
      Quantity  Setting  Scale (model/real)  Real  Model  Unit
      speed     free     any                 70    any    m/s
      sound     given    1/2 ~ 0.5
      Ma is dropped, and scales by 2 * scale(speed).
      Note: --max speed has no effect here.
    """
  expect_run("- --drop Ma --max speed", input, printed(expected))
}

test "a setting gets a note if it has no such end without the other options" with scenarios {
  input = """
    {wing}
    {mach}
    prefer speed chord density
    same viscosity
    {tunnel_limits}
    """
  expected = """
    Unitless combinations:
      Re = speed * chord * density / viscosity
      Ma = speed / sound
      Pi1 = lift / (speed^2 * chord^2 * density)

    Similar apart from Re: with these settings, the rest match.
      Quantity   Setting  Scale (model/real)  Real   Model    Unit
      lift       max      81/49 ~ 1.65306     24000  39673.5  N
      speed      min      9/7 ~ 1.28571       70     90       m/s
      chord      free     limited             1.6    limited  m
      density    solved   1 / scale(chord)^2
      viscosity  given    1
      sound      solved   9/7 ~ 1.28571
      Re is dropped, and scales by 9/7 / scale(chord).
      Within the limits, each taken alone:
        0.8 <= chord <= 0.8 [m]
        4 <= scale(density) <= 4
        18/7 <= scale(Re) <= 18/7
      Note: --min speed gives way to the other options.
    """
  expect_run("- --drop Re --min speed --max lift", input, printed(expected))
}

test "a setting gets a note if it's short of its end, among the other notes" with scenarios {
  input = """
    {wing}
    {mach}
    prefer speed chord density
    same viscosity
    {tunnel_limits}
    """
  expected = """
    Unitless combinations:
      Re = speed * chord * density / viscosity
      Ma = speed / sound
      Pi1 = lift / (speed^2 * chord^2 * density)

    Similar: with these settings, every required combination matches.
      Quantity   Setting  Scale (model/real)  Real   Model    Unit
      lift       solved   9/14 ~ 0.642857     24000  15428.6  N
      speed      solved   9/7 ~ 1.28571       70     90       m/s
      chord      min      1/2 ~ 0.5           1.6    0.8      m
      density    min      14/9 ~ 1.55556
      viscosity  given    1
      sound      solved   9/7 ~ 1.28571
      Note: --max lift has no effect here.
      Note: --min chord gives way to the other options.
      Note: --max viscosity has no effect here.
    """
  arguments = "- --max viscosity --min density --min chord --max lift"
  expect_run(arguments, input, printed(expected))
}

test "an end needs a quantity's name, and only once" with scenarios {
  input = """
    {wing}
    prefer speed chord density
    same viscosity
    {tunnel_limits}
    """
  (arguments, message) = each(
    ("- --max chord --min chord", "--max and --min can name chord only once"),
    ("- --min speed --max chord --min speed", "--max and --min can name speed only once"),
    ("- --max span", "no quantity is named span"),
    ("- --drop Re --min Re", "no quantity is named Re"),
  )
  expect_run(arguments, input, refused(message))
}
