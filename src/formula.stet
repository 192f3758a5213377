// Reads and writes products of powers, such as `M L^-1 / T`, `speed / sound` and `(1/20)^(1/2)`.
import big { Integer }
import scan { Scanner }
import system
import unicode
import ./ratio { Ratio }

// A number here is whole and above zero, so 0.25 is the two factors 25 and 10^-2.
pub type Base = name(Text) | number(Positive)
pub type Positive = Integer where it.sign() > 0
pub data Factor { base: Base, exponent: Ratio }

// What a product stands for, which decides the forms that it may take.
pub type Kind = dimensions | combination | numbers

const digits = ascii_set("0123456789")

// Reads a product, and stops at the first thing that can't continue it.
pub fn read(edit input: Scanner, kind: Kind) -> List<Factor> {
  check_for_commas(input)
  read_product(edit input, kind) catch TooDeep {} {
    fail input.error("too many nested parentheses")
  }
}

// Looks ahead as far as the product could go. This has to come first, or what's before a comma
// could be refused for something else, as the 0 of 0,25 would be.
fn check_for_commas(take input: Scanner) {
  while input.skip_to_token() is some(next) and next is not '=' | '[' {
    if next.is_digit() {
      number = input.eat_chars_while(each => is_in_name(each) or each == '.')
      if number.bytes is [.., '0'..='9'] and input.rest.bytes is [',', '0'..='9', ..] {
        fail input.error("a number can't have a comma, so write 0.25 for 0,25 and 1200 for 1,200")
      }
    } else if input.eat_chars_while(is_in_name).is_empty() {
      _ = input.next()
    }
  }
}

// What stands between two operands.
table Joint | symbol: Str {
  times     | "*"
  over      | "/"
  ratio     | ":"
  beside    | ""
}

fn read_product(edit input: Scanner, kind: Kind) -> List<Factor> {
  max_depth 100

  // The last joint that had a symbol decides which side of the fraction bar an operand goes on.
  var factors = List<Factor>(), last = Joint.times
  loop {
    operand = read_operand(edit input, kind)
    written = if input.eat_token("^") { read_exponent(edit input, kind) } else { Ratio.from_int(1) }
    power = if last is :times { written } else { written.neg() }
    for factor in operand {
      factors.push(Factor { ..factor, exponent: factor.exponent.mul(power) })
    }

    next = peek_joint(edit input, kind) else return factors
    check_joint(last, next, kind, factors, input)
    _ = input.eat(next.symbol)
    if next is not :beside { last = next }
  }
}

fn read_operand(edit input: Scanner, kind: Kind) -> List<Factor> {
  if input.eat_token("(") {
    inner = read_product(edit input, kind)
    input.expect_token(")")
    inner
  } else if is_at_name(edit input) {
    [Factor { base: :name(read_word(edit input)), exponent: Ratio.from_int(1) }]
  } else {
    read_numeral(edit input)
  }
}

// Returns none if the product ends here.
fn peek_joint(edit input: Scanner, kind: Kind) -> Joint? {
  match try input.skip_to_token() {
    '*' => :times
    '/' => :over
    ':' => :ratio
    '(' if kind is not :numbers => :beside
    else => if is_at_name(edit input) { :beside } else { none }
  }
}

// Refuses the joint that `input` is at, if people differ on which side of the bar it leads to.
fn check_joint(last: Joint, next: Joint, kind: Kind, so_far: [Factor], input: Scanner) {
  match (last, next) {
    (:ratio, :times | :over | :ratio) =>
      fail input.error("`a : b / c` could mean two things, so put what follows `:` in parentheses")
    (:over, :times) if kind is :dimensions => fail input.error_at(
      input.offset() + 1,  // so that a stray character after the `*` is shown too
      "`a / b * c` could mean two things, so write `a / (b * c)` or `a * c / b`",
    )
    (:over | :ratio, :beside) if so_far.any(factor => factor.base is :name(_)) =>
      fail input.error("`a / b c` could mean two things, so write `a / (b c)` or `a c / b`")
    else => {}
  }
}

fn is_at_name(edit input: Scanner) -> Bool {
  _ = input.skip_to_token()
  input.peek() is some(next) and unicode.is_letter(next)
}

// Reads a letter, and any letters, digits and underscores that follow it.
pub fn read_word(edit input: Scanner) -> Text {
  if not is_at_name(edit input) { fail input.error("expected a name") }
  input.eat_chars_while(is_in_name)
}

fn is_in_name(next: Char) -> Bool { unicode.is_letter(next) or next.is_digit() or next == '_' }

// Reads one numeral, such as 20, 0.25 or 1.8e-5.
fn read_numeral(edit input: Scanner) -> List<Factor> {
  if input.skip_to_token() == '-' { fail input.error("a number has to be above zero") }
  (significand, places) = read_decimal(edit input, "a name or a number")
  if significand.is_zero() { fail input.error("a number has to be above zero") }

  var tens = Integer.from_int(-places)
  if input.eat("e") or input.eat("E") {
    is_negative = eat_sign(edit input)
    written = whole_number(input.eat_while(digits)) else fail input.error("expected a power of 10")
    tens = if is_negative { tens.sub(written) } else { tens.add(written) }
  }

  var factors = List<Factor>()
  if significand.to_int() != 1 {
    factors.push(Factor { base: :number(significand), exponent: Ratio.from_int(1) })
  }

  if not tens.is_zero() {
    factors.push(Factor { base: :number(Integer.from_int(10)), exponent: Ratio.whole(tens) })
  }

  factors
}

// Reads what follows a `^`, such as 2, -0.5 or (-3/2).
fn read_exponent(edit input: Scanner, kind: Kind) -> Ratio {
  is_outer_negative = eat_sign(edit input)
  has_parentheses = input.eat_token("(")
  is_inner_negative = has_parentheses and eat_sign(edit input)
  (significand, places) = read_decimal(edit input, "an exponent")
  var denominator = Integer.from_int(10).pow(places)
  if has_parentheses {
    if input.eat_token("/") {
      _ = input.skip_to_token()
      divisor =
        whole_number(input.eat_while(digits)) else fail input.error("expected a whole number")
      if divisor.is_zero() { fail input.error("an exponent can't be divided by zero") }
      denominator = denominator.mul(divisor)
    }

    input.expect_token(")")
  } else if kind is :numbers and input.rest.bytes is ['/', '0'..='9', ..] {
    fail input.error("`a^1/2` could mean two things, so use parentheses: `a^(1/2)` or `(a^1)/2`")
  }

  exponent = Ratio(significand, denominator)
  if is_outer_negative != is_inner_negative { exponent.neg() } else { exponent }
}

// Returns true for a minus sign.
fn eat_sign(edit input: Scanner) -> Bool { not input.eat_token("+") and input.eat_token("-") }

// Returns the digits as one number, and how many of them come after the point.
fn read_decimal(edit input: Scanner, expected: Str) -> (Integer, Size) {
  _ = input.skip_to_token()
  before = input.eat_while(digits)
  after = if input.eat(".") { input.eat_while(digits) } else { "" }
  number = whole_number(before + after) else fail input.error("expected {expected}")
  (number, after.size)
}

fn whole_number(text: Str) -> Integer? { Integer.parse_decimal(text, system.no_limit) }

// Writes the product in a form that `read` accepts. Factors whose exponent is zero are left out.
pub fn write(factors: [Factor]) -> Text {
  var above = List<Text>(), below = List<Text>()
  for factor in factors {
    base = match factor.base {
      :name(name) => name
      :number(number) => "{number}"
    }

    if factor.exponent.sign() > 0 { above.push(raised(base, factor.exponent)) }
    if factor.exponent.sign() < 0 { below.push(raised(base, factor.exponent.neg())) }
  }

  numerator = if above.is_empty() { "1" } else { above.join(" * ") }
  match below {
    [] => numerator
    [only] => "{numerator} / {only}"
    else => "{numerator} / ({below.join(" * ")})"
  }
}

pub fn raised(base: Str, exponent: Ratio) -> Text {
  if exponent == Ratio.from_int(1) { return base }
  if exponent.is_whole() { "{base}^{exponent}" } else { "{base}^({exponent})" }
}
