import ./helpers { scale_of }
import ./vector { vector_of }

// Returns what's wrong with a line that follows two good ones.
fn mistake_in(line: Str) -> Text {
  _ = parse("quantity speed L/T\nquantity length L\n{line}") catch e {
    expect e.line == 2 + line.lines().size
    return e.message
  }

  "nothing"
}

test "lines may come in any order, among comments" {
  experiment = parse("prefer b, a b # best first\r\n\n  # a note\nquantity a M L^-3\nquantity b 1")
  expect experiment.quantities.map(quantity => quantity.name) == ["a", "b"]
  expect experiment.favorites == [1, 0]
}

test "a comment ends at a lone carriage return" {
  experiment = parse("quantity a L\nquantity b L\nscale a = 2  # doubled\rsame b")
  expect experiment.quantities[1].given == Scale.one()
}

test "mistakes in quantities and favorites are explained" {
  expect parse("# nothing") fails Mistake { line: none, message: "no quantity is listed" }
  expect mistake_in("speed L").starts_with("a line has to begin with one of: quantity, prefer")
  expect mistake_in("quantity speed L") == "speed is listed twice"
  expect mistake_in("quantity x") == "expected dimensions, such as M L^-3, or 1 for none"
  expect mistake_in("quantity x ML")
    == "ML isn't a dimension: use M, L and T, with spaces between them"
  expect mistake_in("quantity x L^1/2")
    == "dimensions can't have a number in them: write a root as L^(1/2)"
  expect mistake_in("prefer speed sped") == "no quantity is named sped"
  expect mistake_in("prefer") == "expected a name"
}

test "mistakes in what is given are explained" {
  expect mistake_in("scale length = 0") == "a number has to be above zero"
  expect mistake_in("scale length = speed / speed")
    == "expected a number, but found speed (a unit goes in brackets, as in [m/s])"
  expect mistake_in("same length\nscale length = 2") == "the model's length is given twice"
  expect mistake_in("scale length 1/4").starts_with("expected")
  expect mistake_in("scale length = 1 500").starts_with("expected")
}

test "a ratio isn't misread when its right side has several parts" {
  ratio = each("1:100/3", "1:4*10^3", "1/2 : 1/4", "1:2:3")
  expect mistake_in("scale length = {ratio}")
    == "`a : b / c` could mean two things, so put what follows `:` in parentheses"
}

test "mistakes in a combination are explained" {
  expect mistake_in("combination speed = length") == "speed is listed twice"
  expect mistake_in("combination A = speed\ncombination A = length") == "A is listed twice"
  expect mistake_in("combination A = 2 * speed") == "a combination can't have a number in it"
  expect mistake_in("combination A = sped") == "no quantity is named sped"
  expect mistake_in("combination A = speed / speed") == "A is always 1"
  expect mistake_in("combination A = speed / length^0.5")
    == "raise A to a power that makes its exponents whole"
}

test "a model's value needs a real one in the same unit" {
  expect mistake_in("model speed = 3") == "speed needs a real value to compare this with"
  expect mistake_in("quantity x L = 3 [m]\nmodel x = 30 [cm]")
    == "units aren't converted, so x needs the same unit as its real value"
  expect mistake_in("quantity x L = 3 [m]\nmodel x = 30 {each("", "[ m ]")}") == "nothing"
  expect mistake_in("quantity x L = 3 m").starts_with("expected a number, but found m")
  expect mistake_in("quantity x L = 3 [m").starts_with("expected")
}

test "a limit bounds a scale, whichever form it has and wherever it stands" {
  (line, exponents, side, bound) = each(
    ("limit x <= 6 [m]", [1, 0], Side.at_most, "2"),
    ("limit x>=1", [1, 0], Side.at_least, "1/3"),
    ("limit scale(x) >= 1:4", [1, 0], Side.at_least, "1/4"),
    ("limit scale(A) <= 2^(1/2)", [2, -2], Side.at_most, "2^(1/2)"),
    ("limit scale <= 10", [0, 1], Side.at_most, "2"),
    ("limit scale(scale) <= 10", [0, 1], Side.at_most, "10"),
  )
  names = "quantity x L = 3 [m]\nquantity scale L = 5\ncombination A = (x / scale)^2"
  [limit] = parse("{line}\n{names}").limits else panic("there is one limit")
  expect (limit.exponents, limit.side) == (vector_of(exponents), side)
  expect limit.bound.equals(scale_of(bound))
}

test "mistakes in a limit are explained" {
  (line, message) = each(
    ("limit", "expected a name"),
    ("limit 2 <= x", "expected a name"),
    ("limit x = 2", "expected `<=` or `>=`"),
    ("limit x < 2", "expected `<=` or `>=`"),
    ("limit x > = 2", "expected `<=` or `>=`"),
    ("limit x ≤ 2", "can't read `≤` (U+2264): expected `<=` or `>=`"),
    ("limit x <= 1 <= 2", "can't read `<` (U+003C): expected the end"),
    ("limit x >= 0", "a number has to be above zero"),
    ("limit x <= 2 [cm]", "units aren't converted, so x needs the same unit as its real value"),
    ("limit speed <= 2", "speed needs a real value to compare this with"),
    ("limit A <= 2", "no quantity is named A"),
    ("limit scale(Pi1) <= 2", "no quantity or combination of your own is named Pi1"),
    ("limit scale(x) <= 2 [m]", "expected the end"),
  )
  expect mistake_in("quantity x L = 3 [m]\ncombination A = x / length\n{line}") == message
}

table Ending | text: Str {
  unix       | "\n"
  windows    | "\r\n"
  old_mac    | "\r"
}

test "every line is read and counted, however it ends" (drawn: List<(Ending, Bool)>) {
  var text = ""
  for at, (ending, has_comment) in drawn {
    text += "quantity q{at} L{if has_comment { " # a note" } else { "" }}{ending.text}"
  }

  expect parse(text + "quantity last L").quantities.size == drawn.size + 1
  line = drawn.size + 2
  expect parse(text + "quantity last L\nprefer") fails Mistake { line, message: "expected a name" }
}

// Every place where a number can stand, with the text before and after it.
table Place | before: Str                     | after: Str {
  scale     | "scale length = "               | ""
  real      | "quantity x L = "               | " [m]"
  model     | "quantity x L = 3\nmodel x = "  | ""
  limit     | "quantity x L = 3\nlimit x <= " | ""
  of_scale  | "limit scale(length) >= "       | ""
  nested    | "scale length = 1:(7 * ("       | ")^2)"
}

// Leaves out how each limit was typed.
fn meaning_of(text: Str) -> Experiment {
  var experiment = parse(text)
  for edit limit in experiment.limits { limit.text = "" }
  experiment
}

test "a power that is divided is read as it looks, or refused if it looks like a root" {
  place = each(Place.all)
  base = each("20", "(1/20)", "1.5e3")
  exponent = each("5", "-1", " 0.5", "(5)", "-(1/3)")
  division = each("/2", "/0.5", " / 2", " /2", "/ 2", "/(2)")
  line = "{place.before}{base}^{exponent}{division}{place.after}"
  if division is "/2" | "/0.5" and not exponent.ends_with(")") {
    expect mistake_in(line).contains("parentheses")
  } else {
    meant = "{place.before}({base}^{exponent}){division}{place.after}"
    expect meaning_of("quantity length L\n{line}") == meaning_of("quantity length L\n{meant}")
  }
}

test "dimensions and combinations may be divided right after a power" {
  expect mistake_in(each("quantity x L^2/T", "quantity x L^2/1", "combination A = speed^2/1"))
    == "nothing"
}

table Joint    | text: Str | divides: Bool {
  times        | "*"       | false
  spaced_times | " * "     | false
  space        | " "       | false
  over         | "/"       | true
  spaced_over  | " / "     | true
}

table Operand | text: Str {
  mass        | "M"
  area        | "L^2"
  root        | "T^(-1/2)"
  speed       | "(L/T)"
  product     | "(L*T)"
}

// Some people read a product from left to right, and some put all that follows a `/` below the bar.
test "dimensions are accepted just if both ways of reading them agree" (
  drawn: List<(Joint, Operand)>,
) {
  (before, after) = each(("", ""), ("(", ")^2 * T"), ("T / (", ")"))
  first = each("M", "1")
  var typed = "{first}", in_turn = "{first}", below_bar = "{first}", is_below = false
  for (joint, operand) in drawn.first_items(4) {
    is_below = is_below or joint.divides
    typed += joint.text + operand.text
    in_turn += " * ({operand.text})^{if joint.divides { -1 } else { 1 }}"
    below_bar += " * ({operand.text})^{if is_below { -1 } else { 1 }}"
  }

  line = "quantity x {before}{typed}{after}"
  if in_turn == below_bar {
    expect parse(line) == parse("quantity x {before}{in_turn}{after}")
  } else {
    expect mistake_in(line).contains("could mean two things")
  }
}

test "combinations and numbers are read from left to right" {
  names = "quantity a L\nquantity b L\nquantity c L\n"
  expect parse(names + "combination A = a/b*c") == parse(names + "combination A = a c / b")
  place = each(Place.all)
  expect meaning_of("quantity length L\n{place.before}3/7*5{place.after}")
    == meaning_of("quantity length L\n{place.before}(3/7)*5{place.after}")
}

test "a parenthesis doesn't multiply a number" {
  place = each(Place.all)
  number = each("2 (1/2)", "2(1/2)", "(2) (3)", "70 (m/s)")
  expect mistake_in("{place.before}{number}{place.after}").starts_with("expected")
}

// Returns the text once for each pair of digits that it has, with a comma between them.
fn with_a_comma(text: Str) -> List<Text> {
  List
    .filled_by(text.size, at => at)
    .filter(at => text.bytes[at..] is ['0'..='9', '0'..='9', ..])
    .map(at => "{text[..at + 1]},{text[at + 1..]}")
}

test "a comma between any two digits of a number is what it's refused for" {
  place = each(Place.all)
  good = each(true, false)
  number = if good {
    each("025", "10.005e-005", ".05E10", "10:030", "20^-00.50", "20^(010/030) * (10 / 011)")
  } else {
    each("-025", "000", "20^11/22", "1 200", "1.200.000", "1:20/30", "20^(1/00)")
  }

  expect (mistake_in("{place.before}{number}{place.after}") == "nothing") == good
  for typed in with_a_comma(number) {
    expect mistake_in("{place.before}{typed}{place.after}")
      .starts_with("a number can't have a comma")
  }
}

test "so is a comma in an exponent of a dimension or of a combination" {
  line = each("quantity x L^00.50 / (M T^(10/030))^-12", "combination A = speed^12 length^(20/010)")
  expect mistake_in(line) == "nothing"
  for typed in with_a_comma(line) {
    expect mistake_in(typed).starts_with("a number can't have a comma")
  }
}

test "no other comma is taken for one in a number" {
  (line, message) = each(
    ("quantity x L = 3 [m, at 0,7]  # 1,5", "nothing"),
    ("scale length = 2# 1,5", "nothing"),
    ("prefer q1,q1", "nothing"),
    ("same q1,2", "expected a name"),
    ("combination A = q1,2", "expected the end"),
    ("scale length = 1, 5", "expected the end"),
    ("scale length = 1 ,5", "expected the end"),
    ("scale length = 1.,5", "expected the end"),
    ("scale length = 1,", "expected the end"),
  )
  expect mistake_in("quantity q1 L\n{line}") == message
}

// Between them, these have every kind of line and of token.
const good_lines: List<Text> = [
  "quantity speed_2 M (L T)^-(1/2) / L^0.5 = 1.8e-5 * 3",
  "prefer speed, length",
  "combination speed_1 = speed^2 / (length * speed)",
  "scale length = 1:20^(+2)",
  "same speed length",
  "model x = 0.5",
  "limit x <= 0.5",
  "limit scale(speed) >= 1/2",
]

test "wherever a stray character is put, the line is refused and the message shows it" {
  line = each(good_lines)
  stray = each('₀', '²', '·', '−', '%', '\\', '\u{a0}', '\u{200b}', '\u{301}', '\u{1}', '🙂')
  before = "quantity x L = 3\n"
  expect mistake_in(before + line) == "nothing"
  for at in 0..=line.size {
    expect mistake_in("{before}{line[..at]}{stray}{line[at..]}").contains("`{stray}`")
  }
}

test "a character isn't blamed where the line wasn't refused at it" {
  expect mistake_in("quantity x L = 3 [m²]  # ρ₀") == "nothing"
  expect mistake_in("prefer sped, length  # ρ₀") == "no quantity is named sped"
  expect mistake_in("quantity speed L²") == "speed is listed twice"
  expect mistake_in("quantity x L = 3 [m²] 4") == "expected the end"
}

test "an ambiguous product is refused at a stray character only if that follows its `*`" {
  expect mistake_in("quantity x M/L*²").starts_with("can't read `²` (U+00B2): `a / b * c` could")
  expect mistake_in("quantity x M/L T²").starts_with("`a / b c` could")
  expect mistake_in("scale length = 1:2*²").starts_with("`a : b / c` could")
}

test "a name isn't taken for the one that it begins with" {
  expect mistake_in(each("quantity speed₀ L", "combination speed₀ = length", "same sped₀"))
    == "can't read `₀` (U+2080): a name has only letters, digits and _"
}
