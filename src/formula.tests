import scan

fn read_all(text: Str, kind: Kind = :combination) -> List<Factor> {
  var input = scan.new(text)
  factors = read(edit input, kind)
  input.expect_end()
  factors
}

// Returns the formula as it's written back, or why it was refused.
fn rewritten(text: Str, kind: Kind = :combination) -> Text {
  write(read_all(text, kind) catch e { return e.message })
}

test "products, quotients and powers" {
  expect rewritten("M L^-1 T^-1") == "M / (L * T)"
  expect rewritten("M/L/T^2") == "M / (L * T^2)"
  expect rewritten("a / b * c") == "a * c / b"
  expect rewritten("ρ v_1^2 / (a / b)^-(3/2)") == "ρ * v_1^2 * a^(3/2) / b^(3/2)"
  expect rewritten("L^0.5 T^(-2/6) M^0") == "L^(1/2) / T^(1/3)"
  expect rewritten("1") == "1" and rewritten("1/T") == "1 / T"
}

test "numbers are kept exactly" {
  expect rewritten("1:20", :numbers) == "1 / 20"
  expect rewritten("1.8e-5", :numbers) == "18 / 10^6"
  expect rewritten(".5E+3", :numbers) == "5 * 10^2"
  expect rewritten("(1/20)^(1/2)", :numbers) == "1 / 20^(1/2)"
  expect rewritten("1e99999999999999999999", :numbers) == "10^99999999999999999999"
}

test "what could be misread is refused" {
  for text in ["M / L T", "1 / L T", "M / L (T)"] {
    expect rewritten(text) == "`a / b c` could mean two things, so write `a / (b c)` or `a c / b`"
  }

  for text in ["1 500", "1 1/2", "1,500", "L^2^3", "1.2.3"] {
    expect read_all(text, each(Kind.all)) fails _
  }

  for text in ["0", "1/0.0", "-4"] { expect rewritten(text) == "a number has to be above zero" }
  expect rewritten("") == "expected a name or a number"
  expect rewritten("L^") == "expected an exponent"
  expect rewritten("2e") == "expected a power of 10"
  expect rewritten("L^(1/0)") == "an exponent can't be divided by zero"
  expect rewritten("(".repeat(10_000)) == "too many nested parentheses"
}

type Denominator = u8 where it > 0

test "what is written reads back the same" (drawn: List<(Bool, i8, Denominator)>) {
  factors = drawn.map(((is_name, numerator, denominator)) => Factor {
    base: if is_name { :name("x") } else { :number(Integer.from_int(7)) },
    exponent: Ratio(Integer.from_int(numerator), Integer.from_int(denominator)),
  })

  above = factors.filter(factor => factor.exponent.sign() > 0)
  below = factors.filter(factor => factor.exponent.sign() < 0)
  expect read_all(write(factors)) == above + below
}

table Operator | text: Str {
  times        | "*"
  over         | " / "
}

type Term { operator: Operator, is_raised: Bool }

// Each name is different, so any that ends up on the wrong side shows.
fn joined(first: Str, terms: [Term]) -> Text {
  var text = "{first}"
  for at, term in terms.first_items(3) {
    text += "{term.operator.text}{first}{at}{if term.is_raised { "^2" } else { "" }}"
  }

  text
}

test "a ratio is all of its left side over all of its right side, or else is refused" (
  left_terms: List<Term>,
  right_terms: List<Term>,
) {
  left = joined("a", left_terms)
  right = joined("b", right_terms)
  meant = read_all("({left}) / ({right})")
  expect read_all("{left} : ({right})") == meant
  found = read_all("{left} : {right}") catch _ {
    expect right != "b"
    return
  }

  expect found == meant
}

table Link | text: Str {
  times    | " * "
  over     | "/"
  ratio    | " : "
  space    | " "
}

test "a name means the same in parentheses, and needs no space before them" (
  drawn: List<(Link, Bool, Bool)>,
) {
  var bare = "a", wrapped = "a", tight = "a"
  for at, (link, is_wrapped, is_raised) in drawn.first_items(4) {
    power = if is_raised { "^-2" } else { "" }
    factor = if is_wrapped { "(x{at}){power}" } else { "x{at}{power}" }
    bare += "{link.text}x{at}{power}"
    wrapped += link.text + factor
    tight += if is_wrapped { link.text.trim() + factor } else { link.text + factor }
  }

  // That goes for a refusal too.
  expect rewritten(wrapped) == rewritten(bare)
  expect rewritten(tight) == rewritten(bare)
}
