// Limits: the ranges that they leave, and the sets that can't hold.
import server/scenarios
import ../main { expect_run, printed, report_of }
import ./samples { mach, wing }

test "a table ends with the range of each setting that isn't fixed" with scenarios {
  input = """
    {wing}
    prefer speed chord density
    same viscosity
    limit speed <= 90 [m/s]
    limit scale(density) <= 4
    limit chord <= 0.8
    """
  expected = """
    Unitless combinations:
      Re = speed * chord * density / viscosity
      Pi1 = lift / (speed^2 * chord^2 * density)

    Similar: with these settings, every required combination matches.
      Quantity   Setting  Scale (model/real)                 Real   Model                                Unit
      lift       solved   scale(chord) * scale(speed)        24000  24000 * scale(chord) * scale(speed)  N
      speed      free     limited                            70     limited                              m/s
      chord      free     limited                            1.6    limited                              m
      density    solved   1 / (scale(chord) * scale(speed))
      viscosity  given    1
      Within the limits, each taken alone:
        6000 <= lift <= 15428.5 [N]
        35 <= speed <= 90 [m/s]
        0.311112 <= chord <= 0.8 [m]
        1.55556 <= scale(density) <= 4
    """
  expect_run("-", input, printed(expected))
}

test "a range with no six-digit number in it is written exactly" with scenarios {
  input = """
    {wing}
    prefer speed chord density
    same viscosity
    scale chord = 1/4
    limit speed <= 90 [m/s]
    limit scale(density) <= 28/9
    limit chord >= 0.4 [m]
    """
  expected = """
    Unitless combinations:
      Re = speed * chord * density / viscosity
      Pi1 = lift / (speed^2 * chord^2 * density)

    Similar: with these settings, every required combination matches.
      Quantity   Setting  Scale (model/real)  Real   Model                Unit
      lift       solved   1/4 * scale(speed)  24000  6000 * scale(speed)  N
      speed      free     limited             70     limited              m/s
      chord      given    1/4 ~ 0.25          1.6    0.4                  m
      density    solved   4 / scale(speed)
      viscosity  given    1
      Within the limits, each taken alone:
        54000/7 <= lift <= 54000/7 [N]
        90 <= speed <= 90 [m/s]
        28/9 <= scale(density) <= 28/9
    """
  expect_run("-", input, printed(expected))
}

test "only the end of a range that's too extreme to round is written exactly" with scenarios {
  input = """
    quantity area L^2
    quantity span L
    prefer span
    combination Shape = area / span^2
    limit scale(span) >= 1/3
    limit scale(span) <= 1e200
    """
  expected = """
    Unitless combinations:
      Shape = area / span^2

    Similar: with these settings, every required combination matches.
      Quantity  Setting  Scale (model/real)
      area      solved   scale(span)^2
      span      free     limited
      Within the limits, each taken alone:
        0.111112 <= scale(area) <= 10^400
        0.333334 <= scale(span) <= 1e+200
    """
  expect_run("-", input, printed(expected))
}

test "the ranges come after the warning, and leave out what has no bound" with scenarios {
  input = """
    {wing}
    {mach}
    quantity angle 1
    scale chord = 1/4
    same density viscosity
    limit speed >= 35
    """
  report = report_of("- --drop Re --drop Pi1", input)
  expect report.ends_with("""
      sound      free     limited
      angle      free     any
      Re is dropped, and scales by 1/4 * scale(sound).
      Pi1 is dropped, and scales by scale(angle).
      Warning: the program chose Pi2, and another choice could give other settings.
      Name the combinations that you mean to keep.
      Within the limits, each taken alone:
        lift >= 3000 [N]
        speed >= 35 [m/s]
        scale(sound) >= 0.5
        scale(Re) >= 0.125

    """)
}

test "each limit that can't hold says what it would have to be" with scenarios {
  input = """
    {wing}
    prefer speed chord density
    same viscosity
    scale chord = 1/4
    limit speed <= 90 [m/s]
    limit chord <= 0.8 [m]
    limit scale(density) <= 3
    """
  expected = """
    Unitless combinations:
      Re = speed * chord * density / viscosity
      Pi1 = lift / (speed^2 * chord^2 * density)

    Out of reach: no settings match within the limits.
      These can't all hold:
        Re matches
        speed <= 90 [m/s], which would have to be 93.3334
        scale(density) <= 3, which would have to be 3.11112

    Dropping Re would allow:
      Quantity   Setting  Scale (model/real)                      Real   Model                                   Unit
      lift       solved   1/16 * scale(density) * scale(speed)^2  24000  1500 * scale(density) * scale(speed)^2  N
      speed      free     limited                                 70     limited                                 m/s
      chord      given    1/4 ~ 0.25                              1.6    0.4                                     m
      density    free     limited
      viscosity  given    1
      Re is dropped, and scales by 1/4 * scale(speed) * scale(density).
      Within the limits, each taken alone:
        lift <= 7438.77 [N]
        speed <= 90 [m/s]
        scale(density) <= 3
        scale(Re) <= 0.964285
    """
  expect_run("-", input, printed(expected, exit_code: 1))
}

test "a limit that's missed in its fifteenth digit is still missed" with scenarios {
  input = """
    quantity speed L / T = 10 [m/s]
    quantity length L = 150 [m]
    quantity gravity L T^-2
    combination Fr = speed^2 / (gravity length)
    scale length = 1/20
    same gravity
    limit speed <= 2.23606797749978 [m/s]
    """
  expected = """
    Unitless combinations:
      Fr = speed^2 / (length * gravity)

    Out of reach: no settings match within the limits.
      These can't all hold:
        Fr matches
        speed <= 2.23606797749978 [m/s], which would have to be 2.23607

    Dropping Fr would allow:
      Quantity  Setting  Scale (model/real)  Real  Model    Unit
      speed     free     limited             10    limited  m/s
      length    given    1/20 ~ 0.05         150   7.5      m
      gravity   given    1
      Fr is dropped, and scales by 20 * scale(speed)^2.
      Within the limits, each taken alone:
        speed <= 2.23606 [m/s]
        scale(Fr) <= 0.999999
    """
  expect_run("-", input, printed(expected, exit_code: 1))
}

test "limits alone get a verdict, and are shown as they were typed" with scenarios {
  input = """
    \tlimit   scale ( length )>=2/3  # [a note]
    quantity length L = 3 [m #2]
    limit length<=1 [ m #2 ]  # another
    """
  expected = """
    No combination of these quantities is unitless.

    Out of reach: no settings match within the limits.
      These can't all hold:
        scale ( length )>=2/3, which would have to be 0.333333
        length<=1 [ m #2 ], which would have to be 2
    """
  expect_run("-", input, printed(expected, exit_code: 1))
}

test "a dropped combination can be limited" with scenarios {
  input = """
    {wing}
    {mach}
    prefer speed chord density
    scale chord = 1/4
    same density viscosity sound
    limit scale(Re) >= 1/2
    """
  expected = """
    Unitless combinations:
      Re = speed * chord * density / viscosity
      Ma = speed / sound
      Pi1 = lift / (speed^2 * chord^2 * density)

    Out of reach: no settings match within the limits.
      These can't all hold:
        Ma matches
        scale(Re) >= 1/2, which would have to be 0.25

    Dropping Ma would allow:
      Quantity   Setting  Scale (model/real)     Real   Model                  Unit
      lift       solved   1/16 * scale(speed)^2  24000  1500 * scale(speed)^2  N
      speed      free     limited                70     limited                m/s
      chord      given    1/4 ~ 0.25             1.6    0.4                    m
      density    given    1
      viscosity  given    1
      sound      given    1
      Re is dropped, and scales by 1/4 * scale(speed).
      Ma is dropped, and scales by scale(speed).
      Within the limits, each taken alone:
        lift >= 6000 [N]
        speed >= 140 [m/s]
        scale(Re) >= 0.5
        scale(Ma) >= 2
    """
  expect_run("- --drop Re", input, printed(expected, exit_code: 1))
}

test "a drop that ends a conflict may be out of reach" with scenarios {
  input = """
    {wing}
    {mach}
    prefer speed chord density
    scale chord = 1/4
    same density viscosity sound
    limit speed <= 90 [m/s]
    """
  expected = """
    Unitless combinations:
      Re = speed * chord * density / viscosity
      Ma = speed / sound
      Pi1 = lift / (speed^2 * chord^2 * density)

    Not similar: the required combinations can't all match.
      Re and Ma can't match together:
        Re / Ma = chord * density * sound / viscosity
        This has to scale by 1, but what is given scales it by 1/4 ~ 0.25.

    Dropping Re would allow:
      Quantity   Setting  Scale (model/real)  Real   Model  Unit
      lift       solved   1/16 ~ 0.0625       24000  1500   N
      speed      solved   1                   70     70     m/s
      chord      given    1/4 ~ 0.25          1.6    0.4    m
      density    given    1
      viscosity  given    1
      sound      given    1
      Re is dropped, and scales by 1/4 ~ 0.25.

    Dropping Ma is out of reach:
      These can't all hold:
        Re matches
        speed <= 90 [m/s], which would have to be 280
    """
  expect_run("-", input, printed(expected, exit_code: 1))
}

test "the advice on what else has to go leaves the limits aside" with scenarios {
  input = """
    {wing}
    {mach}
    quantity gravity L T^-2
    combination Fr = speed^2 / (gravity chord)
    prefer speed chord density
    scale chord = 1/4
    same density viscosity sound gravity
    limit speed <= 90 [m/s]
    """
  expected = """
    Unitless combinations:
      Re = speed * chord * density / viscosity
      Ma = speed / sound
      Fr = speed^2 / (chord * gravity)
      Pi1 = lift / (speed^2 * chord^2 * density)

    Not similar: the required combinations can't all match.
      Re and Ma can't match together:
        Re / Ma = chord * density * sound / viscosity
        This has to scale by 1, but what is given scales it by 1/4 ~ 0.25.
      Re and Fr can't match together:
        Re^2 / Fr = chord^3 * density^2 * gravity / viscosity^2
        This has to scale by 1, but what is given scales it by 1/64 ~ 0.015625.

    Dropping Re isn't enough:
      Ma and Fr can't match together.
      It would be if Fr went too, limits aside.

    Dropping Ma isn't enough:
      Re and Fr can't match together.
      It would be if Fr went too, limits aside.

    Dropping Fr isn't enough:
      Re and Ma can't match together.
      It would be if Ma went too, limits aside.
    """
  expect_run("-", input, printed(expected, exit_code: 1))
}

test "conflicts are reported even if what's given breaks a limit" with scenarios {
  input = """
    quantity speed L/T = 70 [m/s]
    quantity sound L/T
    quantity span L
    quantity chord L
    combination Ma = speed / sound
    combination AR = span / chord
    model speed = 35 [m/s]
    same sound
    scale span = 1/5
    scale chord = 1/4
    limit speed <= 30 [m/s]
    """
  expected = """
    Unitless combinations:
      Ma = speed / sound
      AR = span / chord

    Not similar: the required combinations can't all match.
      Ma can't match:
        Ma = speed / sound
        This has to scale by 1, but what is given scales it by 1/2 ~ 0.5.
      AR can't match:
        AR = span / chord
        This has to scale by 1, but what is given scales it by 4/5 ~ 0.8.

    Dropping Ma isn't enough:
      AR can't match.
      It would be if AR went too, limits aside.

    Dropping AR isn't enough:
      Ma can't match.
      It would be if Ma went too, limits aside.
    """
  expect_run("-", input, printed(expected, exit_code: 1))
}
