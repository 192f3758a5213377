// Forms in the file that are accepted, and ones that are refused.
import server/scenarios
import ../main { expect_run, printed, refused }
import ./samples { wing }

test "a file may mix its line endings" with scenarios {
  input = "quantity period T\r\nquantity mass M  # the bob\r"
    + "quantity length L\nquantity gravity L/T^2\r\n"
  expected = """
    Unitless combinations:
      Pi1 = period^2 * gravity / length
    Note: mass is in no combination, since nothing cancels its units.
    """
  expect_run("- --max period", input, printed(expected))
}

test "a factor in parentheses multiplies what comes before it" with scenarios {
  input = """
    quantity speed L/T
    quantity chord L
    quantity density M L^-3
    quantity viscosity M (L T)^-1
    combination Re = density (speed chord) / viscosity
    scale chord = 2^3 / 32
    same density viscosity
    """
  expect_run("-", input, printed("""
    Unitless combinations:
      Re = speed * chord * density / viscosity

    Similar: with these settings, every required combination matches.
      Quantity   Setting  Scale (model/real)
      speed      solved   4
      chord      given    1/4 ~ 0.25
      density    given    1
      viscosity  given    1
    """))
}

test "other products with a / and a *, and commas outside numbers, are accepted" with scenarios {
  input = """
    quantity speed L/T = 70 [m/s]
    quantity chord L = 1.6 [m, at 0,7 of the span]
    quantity rho1 (M/L)*L^-2  # 1,225 kg/m*m*m
    quantity mu1 M/L/T
    quantity lift M*L/(T*T) = 48/2*10^3 [kg/s^2*m]
    combination Re = rho1/mu1*speed*chord
    prefer speed,chord,rho1
    scale chord = 1/8*2
    same rho1,mu1
    """
  expect_run("-", input, printed("""
    Unitless combinations:
      Re = speed * chord * rho1 / mu1
      Pi1 = speed^2 * chord^2 * rho1 / lift

    Similar: with these settings, every required combination matches.
      Quantity  Setting  Scale (model/real)  Real   Model  Unit
      speed     solved   4                   70     280    m/s
      chord     given    1/4 ~ 0.25          1.6    0.4    m, at 0,7 of the span
      rho1      given    1
      mu1       given    1
      lift      solved   1                   24000  24000  kg/s^2*m
    """))
}

test "a viscosity that's typed as M/L*T is refused" with scenarios {
  input = """
    quantity speed L/T = 70 [m/s]
    quantity chord L = 1.6 [m]
    quantity density M/L^3
    quantity viscosity M/L*T
    scale chord = 1/4
    same density viscosity
    """
  message = "line 4: `a / b * c` could mean two things, so write `a / (b * c)` or `a * c / b`"
  expect_run("-", input, refused(message))
}

test "a root without parentheses is refused" with scenarios {
  input = """
    quantity speed L / T
    quantity length L
    quantity gravity L T^-2
    scale speed = {each("(1/20)^1/2", "20^5/2")}
    same gravity
    """
  message = "line 4: `a^1/2` could mean two things, so use parentheses: `a^(1/2)` or `(a^1)/2`"
  expect_run("-", input, refused(message))
}

test "a number with a comma is refused for the comma" with scenarios {
  input = """
    quantity speed L/T
    quantity length L
    quantity gravity L T^-2
    {each("scale length = 0,25", "model speed = 1,200")}
    same gravity
    """
  message = "line 4: a number can't have a comma, so write 0.25 for 0,25 and 1200 for 1,200"
  expect_run("-", input, refused(message))
}

test "a refusal shows the character that can't be read" with scenarios {
  (line, message) = each(
    ("quantity ρ₀ M L^-3", "can't read `₀` (U+2080): a name has only letters, digits and _"),
    ("quantity area L²", "can't read `²` (U+00B2): expected the end"),
  )
  expect_run("-", "quantity speed L / T\n{line}\n", refused("line 2: {message}"))
}

test "a scale can't be given twice, even if the lines agree" with scenarios {
  input = """
    quantity chord L = 1.6 [m]
    quantity span L
    scale chord = 1/4
    model chord = 0.4 [m]
    """
  expect_run("-", input, refused("line 4: the model's chord is given twice"))
}

test "a limit on a model's value needs a real one" with scenarios {
  input = """
    {wing}
    prefer speed chord density
    same viscosity
    limit speed <= 90 [m/s]
    limit density <= 4
    """
  message = "line 10: density needs a real value to compare this with"
  expect_run("-", input, refused(message))
}
