// These tests run the real main on a simulated machine.
import tasks
import server/scenarios { CommandResult, run_command }
import ./command/samples { mach, sphere, sphere_combinations, tunnel_limits, wing }

pub fn expect_run(arguments: Str, input: Str, expected: CommandResult) {
  scenarios.run(main, autostart: false, files: [("in", input)], () => {
    expect run_command(arguments, input: input) == expected
  })
}

// For a test that looks at only a part of the report.
pub fn report_of(arguments: Str, input: Str) -> Text {
  var text = ""
  scenarios.run(main, autostart: false, () => {
    text = run_command(arguments, input: input).stdout
  })

  text
}

pub fn printed(lines: Str, exit_code: u8 = 0) -> CommandResult {
  CommandResult { exit_code, stdout: "{lines}\n" }
}

pub fn refused(message: Str) -> CommandResult {
  CommandResult { exit_code: 2, stderr: "similitude: {message}\n" }
}

const airflow = """
  quantity speed L/T
  quantity length L
  quantity viscosity L^2/T
  quantity sound L/T
  prefer speed length
  scale length = 1/4
  same viscosity sound

  """

const airflow_combinations = """
  Unitless combinations:
    Pi1 = speed / sound
    Pi2 = speed * length / viscosity
  """

test "a conflict is shown, with what dropping each side would allow" with scenarios {
  expect_run(
    "in",
    airflow,
    printed(
      """
        {airflow_combinations}

        Not similar: the required combinations can't all match.
          Pi1 and Pi2 can't match together:
            Pi1 / Pi2 = viscosity / (length * sound)
            This has to scale by 1, but what is given scales it by 4.

        Dropping Pi1 would allow:
          Quantity   Setting  Scale (model/real)
          speed      solved   4
          length     given    1/4 ~ 0.25
          viscosity  given    1
          sound      given    1
          Pi1 is dropped, and scales by 4.

        Dropping Pi2 would allow:
          Quantity   Setting  Scale (model/real)
          speed      solved   1
          length     given    1/4 ~ 0.25
          viscosity  given    1
          sound      given    1
          Pi2 is dropped, and scales by 1/4 ~ 0.25.
        """,
      exit_code: 1,
    ),
  )
}

test "a near miss says how near it is" with scenarios {
  ship = """
    quantity speed L/T
    quantity length L
    quantity gravity L/T^2
    scale length = 1/20
    scale speed = 0.223607
    same gravity
    """
  report = report_of("-", ship)
  expect report.contains("what is given scales it by 50000090449/50000000000 ~ 1 + 1.80898e-06.")
}

test "if one drop isn't enough, the report says what else has to go" with scenarios {
  expect_run(
    "in",
    airflow + "quantity gravity L/T^2\nsame gravity",
    printed(
      """
        {airflow_combinations}
          Pi3 = speed^2 / (length * gravity)

        Not similar: the required combinations can't all match.
          Pi1 and Pi2 can't match together:
            Pi1 / Pi2 = viscosity / (length * sound)
            This has to scale by 1, but what is given scales it by 4.
          Pi1 and Pi3 can't match together:
            Pi1^2 / Pi3 = length * gravity / sound^2
            This has to scale by 1, but what is given scales it by 1/4 ~ 0.25.

        Dropping Pi1 isn't enough:
          Pi2 and Pi3 can't match together.
          It would be if Pi3 went too.

        Dropping Pi2 isn't enough:
          Pi1 and Pi3 can't match together.
          It would be if Pi3 went too.

        Dropping Pi3 isn't enough:
          Pi1 and Pi2 can't match together.
          It would be if Pi2 went too.
        """,
      exit_code: 1,
    ),
  )
}

test "a dropped combination isn't required, and its distortion is shown" with scenarios {
  expect_run("in --drop Pi2", airflow, printed("""
    {airflow_combinations}

    Similar apart from Pi2: with these settings, the rest match.
      Quantity   Setting  Scale (model/real)
      speed      solved   1
      length     given    1/4 ~ 0.25
      viscosity  given    1
      sound      given    1
      Pi2 is dropped, and scales by 1/4 ~ 0.25.
    """))
}

test "--max and --min give quantities the ends of their ranges" with scenarios {
  input = """
    {wing}
    prefer speed chord density
    same viscosity
    {tunnel_limits}
    """
  expected = """
    Unitless combinations:
      Re = speed * chord * density / viscosity
      Pi1 = lift / (speed^2 * chord^2 * density)

    Similar: with these settings, every required combination matches.
      Quantity   Setting  Scale (model/real)  Real   Model    Unit
      lift       solved   9/14 ~ 0.642857     24000  15428.6  N
      speed      solved   9/7 ~ 1.28571       70     90       m/s
      chord      max      1/2 ~ 0.5           1.6    0.8      m
      density    min      14/9 ~ 1.55556
      viscosity  given    1
    """
  expect_run("- --max chord --min density", input, printed(expected))
}

test "an end is exact, though its range shows it rounded" with scenarios {
  input = """
    {wing}
    prefer speed chord density
    same viscosity
    {tunnel_limits}
    """
  expected = """
    Unitless combinations:
      Re = speed * chord * density / viscosity
      Pi1 = lift / (speed^2 * chord^2 * density)

    Similar: with these settings, every required combination matches.
      Quantity   Setting  Scale (model/real)   Real   Model                   Unit
      lift       solved   7/36 * scale(speed)  24000  14000/3 * scale(speed)  N
      speed      free     limited              70     limited                 m/s
      chord      min      7/36 ~ 0.194444      1.6    0.311111                m
      density    solved   36/7 / scale(speed)
      viscosity  given    1
      Within the limits, each taken alone:
        6000 <= lift <= 6000 [N]
        90 <= speed <= 90 [m/s]
        4 <= scale(density) <= 4
    """
  expect_run("- --min chord", input, printed(expected))
}

test "what's still free keeps a range, which may be narrower" with scenarios {
  input = """
    {wing}
    prefer speed chord density
    same viscosity
    {tunnel_limits}
    limit scale(density) >= 2
    """
  expected = """
    Unitless combinations:
      Re = speed * chord * density / viscosity
      Pi1 = lift / (speed^2 * chord^2 * density)

    Similar: with these settings, every required combination matches.
      Quantity   Setting  Scale (model/real)  Real   Model                 Unit
      lift       solved   1/2 * scale(speed)  24000  12000 * scale(speed)  N
      speed      free     limited             70     limited               m/s
      chord      max      1/2 ~ 0.5           1.6    0.8                   m
      density    solved   2 / scale(speed)
      viscosity  given    1
      Within the limits, each taken alone:
        6000 <= lift <= 12000 [N]
        35 <= speed <= 70 [m/s]
        2 <= scale(density) <= 4
    """
  expect_run("- --max chord", input, printed(expected))
}

test "a drop's table gets the ends, and the verdict stays as it is" with scenarios {
  input = """
    {wing}
    prefer speed chord density
    same viscosity
    scale chord = 1/4
    limit speed <= 90 [m/s]
    limit scale(density) <= 3
    """
  expected = """
    Unitless combinations:
      Re = speed * chord * density / viscosity
      Pi1 = lift / (speed^2 * chord^2 * density)

    Out of reach: no settings match within the limits.
      These can't all hold:
        Re matches
        speed <= 90 [m/s], which would have to be 93.3334
        scale(density) <= 3, which would have to be 3.11112

    Dropping Re would allow:
      Quantity   Setting  Scale (model/real)  Real   Model    Unit
      lift       solved   243/784 ~ 0.309949  24000  7438.78  N
      speed      max      9/7 ~ 1.28571       70     90       m/s
      chord      given    1/4 ~ 0.25          1.6    0.4      m
      density    max      3
      viscosity  given    1
      Re is dropped, and scales by 27/28 ~ 0.964286.
    """
  expect_run("- --max speed --max density", input, printed(expected, exit_code: 1))
}

test "an option with no end gets a note, in the quantities' order" with scenarios {
  input = """
    {wing}
    prefer speed chord density
    same viscosity
    scale chord = 1/4
    limit speed <= 90 [m/s]
    limit scale(density) <= 3
    """
  expected = """
    Unitless combinations:
      Re = speed * chord * density / viscosity
      Pi1 = lift / (speed^2 * chord^2 * density)

    Similar apart from Re: with these settings, the rest match.
      Quantity   Setting  Scale (model/real)     Real   Model                  Unit
      lift       solved   3/16 * scale(speed)^2  24000  4500 * scale(speed)^2  N
      speed      free     limited                70     limited                m/s
      chord      given    1/4 ~ 0.25             1.6    0.4                    m
      density    max      3
      viscosity  given    1
      Re is dropped, and scales by 3/4 * scale(speed).
      Within the limits, each taken alone:
        lift <= 7438.77 [N]
        speed <= 90 [m/s]
        scale(Re) <= 0.964285
      Note: --min speed has no effect here.
      Note: --max chord has no effect here.
    """
  expect_run("- --drop Re --max chord --min speed --max density", input, printed(expected))
}

test "an end may be a root, and its quantity needn't be the free one" with scenarios {
  ship = """
    quantity speed L / T = 10 [m/s]
    quantity length L = 150 [m]
    quantity gravity L T^-2
    prefer length gravity
    combination Fr = speed^2 / (gravity length)
    same gravity
    limit length <= 7.5 [m]
    """
  expected = """
    Unitless combinations:
      Fr = speed^2 / (length * gravity)

    Similar: with these settings, every required combination matches.
      Quantity  Setting  Scale (model/real)       Real  Model    Unit
      speed     max      (1/20)^(1/2) ~ 0.223607  10    2.23607  m/s
      length    solved   1/20 ~ 0.05              150   7.5      m
      gravity   given    1
    """
  expect_run("- --max speed", ship, printed(expected))
}

test "if two ends compete, the one that's typed first wins" with scenarios {
  input = """
    {wing}
    prefer speed chord density
    same viscosity
    {tunnel_limits}
    """
  (arguments, chord, density) = each(
    ("- --min chord --min density", "min      7/36 ", "min      4\n"),
    ("- --min density --min chord", "min      1/2 ", "min      14/9 "),
    ("- --min speed --max lift", "solved   1/2 ", "solved   4\n"),
  )
  report = report_of(arguments, input)
  expect report.contains("  chord      {chord}") and report.contains("  density    {density}")
}

test "a setting gets a note if it has no such end without the other options" with scenarios {
  input = """
    {wing}
    {mach}
    prefer speed chord density
    same viscosity
    {tunnel_limits}
    """
  expected = """
    Unitless combinations:
      Re = speed * chord * density / viscosity
      Ma = speed / sound
      Pi1 = lift / (speed^2 * chord^2 * density)

    Similar apart from Re: with these settings, the rest match.
      Quantity   Setting  Scale (model/real)  Real   Model    Unit
      lift       max      81/49 ~ 1.65306     24000  39673.5  N
      speed      min      9/7 ~ 1.28571       70     90       m/s
      chord      free     limited             1.6    limited  m
      density    solved   1 / scale(chord)^2
      viscosity  given    1
      sound      solved   9/7 ~ 1.28571
      Re is dropped, and scales by 9/7 / scale(chord).
      Within the limits, each taken alone:
        0.8 <= chord <= 0.8 [m]
        4 <= scale(density) <= 4
        18/7 <= scale(Re) <= 18/7
      Note: --min speed gives way to the other options.
    """
  expect_run("- --drop Re --min speed --max lift", input, printed(expected))
}

test "a setting gets a note if it's short of its end, among the other notes" with scenarios {
  input = """
    {wing}
    {mach}
    prefer speed chord density
    same viscosity
    {tunnel_limits}
    """
  expected = """
    Unitless combinations:
      Re = speed * chord * density / viscosity
      Ma = speed / sound
      Pi1 = lift / (speed^2 * chord^2 * density)

    Similar: with these settings, every required combination matches.
      Quantity   Setting  Scale (model/real)  Real   Model    Unit
      lift       solved   9/14 ~ 0.642857     24000  15428.6  N
      speed      solved   9/7 ~ 1.28571       70     90       m/s
      chord      min      1/2 ~ 0.5           1.6    0.8      m
      density    min      14/9 ~ 1.55556
      viscosity  given    1
      sound      solved   9/7 ~ 1.28571
      Note: --max lift has no effect here.
      Note: --min chord gives way to the other options.
      Note: --max viscosity has no effect here.
    """
  arguments = "- --max viscosity --min density --min chord --max lift"
  expect_run(arguments, input, printed(expected))
}

test "with no limit nothing has an end, and with no table there's no note" with scenarios {
  expect_run("- --max speed", sphere, printed(sphere_combinations))
  expect_run("- --max speed", sphere + "scale length = 1/4\nsame viscosity", printed("""
    {sphere_combinations}

    Similar: with these settings, every required combination matches.
      Quantity   Setting  Scale (model/real)
      drag       solved   1/4 * scale(speed)
      speed      free     any
      length     given    1/4 ~ 0.25
      density    solved   4 / scale(speed)
      viscosity  given    1
      Note: --max speed has no effect here.
    """))
}

test "an end needs a quantity's name, and only once" with scenarios {
  input = """
    {wing}
    prefer speed chord density
    same viscosity
    {tunnel_limits}
    """
  (arguments, message) = each(
    ("- --max chord --min chord", "--max and --min can name chord only once"),
    ("- --min speed --max chord --min speed", "--max and --min can name speed only once"),
    ("- --max span", "no quantity is named span"),
    ("- --drop Re --min Re", "no quantity is named Re"),
  )
  expect_run(arguments, input, refused(message))
}

test "a limit on a model's value needs a real one" with scenarios {
  input = """
    {wing}
    prefer speed chord density
    same viscosity
    limit speed <= 90 [m/s]
    limit density <= 4
    """
  message = "line 10: density needs a real value to compare this with"
  expect_run("-", input, refused(message))
}

test "a root without parentheses is refused" with scenarios {
  input = """
    quantity speed L / T
    quantity length L
    quantity gravity L T^-2
    scale speed = {each("(1/20)^1/2", "20^5/2")}
    same gravity
    """
  message = "line 4: `a^1/2` could mean two things, so use parentheses: `a^(1/2)` or `(a^1)/2`"
  expect_run("-", input, refused(message))
}

test "a viscosity that's typed as M/L*T is refused" with scenarios {
  input = """
    quantity speed L/T = 70 [m/s]
    quantity chord L = 1.6 [m]
    quantity density M/L^3
    quantity viscosity M/L*T
    scale chord = 1/4
    same density viscosity
    """
  message = "line 4: `a / b * c` could mean two things, so write `a / (b * c)` or `a * c / b`"
  expect_run("-", input, refused(message))
}

test "other products with a / and a *, and commas outside numbers, are accepted" with scenarios {
  input = """
    quantity speed L/T = 70 [m/s]
    quantity chord L = 1.6 [m, at 0,7 of the span]
    quantity rho1 (M/L)*L^-2  # 1,225 kg/m*m*m
    quantity mu1 M/L/T
    quantity lift M*L/(T*T) = 48/2*10^3 [kg/s^2*m]
    combination Re = rho1/mu1*speed*chord
    prefer speed,chord,rho1
    scale chord = 1/8*2
    same rho1,mu1
    """
  expect_run("-", input, printed("""
    Unitless combinations:
      Re = speed * chord * rho1 / mu1
      Pi1 = speed^2 * chord^2 * rho1 / lift

    Similar: with these settings, every required combination matches.
      Quantity  Setting  Scale (model/real)  Real   Model  Unit
      speed     solved   4                   70     280    m/s
      chord     given    1/4 ~ 0.25          1.6    0.4    m, at 0,7 of the span
      rho1      given    1
      mu1       given    1
      lift      solved   1                   24000  24000  kg/s^2*m
    """))
}

test "a factor in parentheses multiplies what comes before it" with scenarios {
  input = """
    quantity speed L/T
    quantity chord L
    quantity density M L^-3
    quantity viscosity M (L T)^-1
    combination Re = density (speed chord) / viscosity
    scale chord = 2^3 / 32
    same density viscosity
    """
  expect_run("-", input, printed("""
    Unitless combinations:
      Re = speed * chord * density / viscosity

    Similar: with these settings, every required combination matches.
      Quantity   Setting  Scale (model/real)
      speed      solved   4
      chord      given    1/4 ~ 0.25
      density    given    1
      viscosity  given    1
    """))
}

test "a number with a comma is refused for the comma" with scenarios {
  input = """
    quantity speed L/T
    quantity length L
    quantity gravity L T^-2
    {each("scale length = 0,25", "model speed = 1,200")}
    same gravity
    """
  message = "line 4: a number can't have a comma, so write 0.25 for 0,25 and 1200 for 1,200"
  expect_run("-", input, refused(message))
}

test "a refusal shows the character that can't be read" with scenarios {
  (line, message) = each(
    ("quantity ρ₀ M L^-3", "can't read `₀` (U+2080): a name has only letters, digits and _"),
    ("quantity area L²", "can't read `²` (U+00B2): expected the end"),
  )
  expect_run("-", "quantity speed L / T\n{line}\n", refused("line 2: {message}"))
}

test "bad input is refused" with scenarios {
  (arguments, input, message) = each(
    ("missing", "", "\"missing\": no such file or folder"),
    ("in", "", "no quantity is listed"),
    ("in", "quantity a L\nprefer b", "line 2: no quantity is named b"),
    ("in --drop Pi2", "quantity angle 1", "no combination is named Pi2"),
  )
  expect_run(arguments, input, refused(message))
}

// Changes one byte of an input that has every kind of line, or cuts the input off there.
test "damaged input is answered or refused, with no crash or hang" (position: u16, new_byte: u8?) {
  text = """
    quantity force M L^(2/2) T^-2 = 1.5e13 [N]  # a comment
    {airflow}
    combination Re = speed length / (viscosity)
    model force = 2^0.5 * 1:3 [N]
    limit force >= 0.1 [N]
    limit scale(Re) <= 3^(1/2)
    """
  var input = copy text.bytes
  at = Int(position) % input.size
  if new_byte is some(byte) { input[at] = byte } else { input.truncate(at) }
  _ = tasks.isolated(limits: tasks.Limits { cpu: :total(5s), memory: 1 << 28 }, () => {
    answer(input, [], []).exit_code catch _ { exit_bad_input }
  })
}
