// Reads the file in which an engineer describes an experiment. README.md has its format.
part of experiment

import scan { Scanner }
import unicode
import ./formula
import ./limit { Side }
import ./vector { unit_vector }

// A line is read in a later pass than those whose names it may use, so lines can come in any order.
type Pass = quantities | uses_quantities | uses_combinations

// The word that a line begins with.
table Keyword | pass: Pass {
  quantity    | :quantities
  prefer      | :uses_quantities
  combination | :uses_quantities
  scale       | :uses_quantities
  same        | :uses_quantities
  model       | :uses_quantities
  limit       | :uses_combinations
}

pub fn parse(text: Str) -> Experiment {
  var experiment = Experiment {}
  with_line_feeds = text.replace("\r\n", "\n").replace("\r", "\n")
  for pass in Pass.all {
    for at, line in with_line_feeds.lines() {
      var input = scan.new(line, scan.Comments { line: "#" })
      if input.skip_to_token() is none { continue }
      {
        keyword = read_keyword(edit input)
        if keyword.pass == pass { experiment.read_line(keyword, edit input, at + 1) }
      } catch e {
        fail Mistake { line: at + 1, message: explained(e, line) }
      }
    }
  }

  if experiment.quantities.is_empty() {
    fail Mistake { line: none, message: "no quantity is listed" }
  }

  experiment
}

// Adds the character that the line was refused at, if that's a stray one. Its code is given too,
// since it may be invisible, or look like another.
fn explained(mistake: scan.ParseError, line: Str) -> Text {
  stray = leading_stray(line[mistake.offset..]) else return mistake.message
  "can't read `{stray}` (U+{Int(stray).hex(4).upper_ascii()}): {mistake.message}"
}

// Apart from letters, this is all that the file's forms use outside comments, units, `<=` and `>=`.
const usable = "0123456789_ \t\u{c}*/:^()[]=,.+-#"

// Returns the first character, if the file's forms have no use for it.
fn leading_stray(text: Str) -> Char? {
  first = try text.chars.next()
  if unicode.is_letter(first) or usable.contains("{first}") { none } else { first }
}

fn read_keyword(edit input: Scanner) -> Keyword {
  word = formula.read_word(edit input) catch _ { "" }
  Keyword.from_name(word) else fail input.error(
    "a line has to begin with one of: {Keyword.all.map(each => each.name).join(", ")}"
  )
}

// Reads a word that's a whole name. One that a stray character cuts short isn't looked up, or ρ₀
// could be refused as a second ρ.
fn read_name(edit input: Scanner, may_follow: Str = "") -> Text {
  name = formula.read_word(edit input)
  if leading_stray(input.rest) is some(next) and not may_follow.contains("{next}") {
    fail input.error("a name has only letters, digits and _")
  }

  name
}

fn Experiment.read_line(edit self, keyword: Keyword, edit input: Scanner, line: Int) {
  match keyword {
    :quantity => @read_quantity(edit input)
    :prefer => for at in @read_positions(edit input) { _ = @favorites.push_unique(at) }
    :combination => @read_combination(edit input, line)
    :same => for at in @read_positions(edit input) { @give(at, Scale.one(), input) }
    :scale => {
      at = @read_position(edit input)
      input.expect_token("=")
      @give(at, read_number(edit input), input)
    }
    :model => @read_model_value(edit input)
    :limit => @limits.push(@read_limit(edit input))
  }

  input.expect_end()
}

fn Experiment.read_quantity(edit self, edit input: Scanner) {
  name = read_name(edit input)
  @check_is_new(name, input)
  powers = read_powers(edit input)
  real = if input.eat_token("=") { some(read_measurement(edit input)) } else { none }
  @quantities.push(Quantity { name, powers, real })
}

fn read_powers(edit input: Scanner) -> List<Ratio> {
  if input.skip_to_token() is none or input.peek_byte() == '=' {
    fail input.error("expected dimensions, such as M L^-3, or 1 for none")
  }

  var powers = List.filled(Dimension.all.size, Ratio.from_int(0))
  for factor in formula.read(edit input, :dimensions) {
    :name(symbol) = factor.base
      else fail input.error("dimensions can't have a number in them: write a root as L^(1/2)")
    at = Dimension.all.find_where(dimension => dimension.symbol == symbol)
      else fail input.error("{symbol} isn't a dimension: use M, L and T, with spaces between them")
    powers[at] = powers[at].add(factor.exponent)
  }

  powers
}

fn Experiment.read_combination(edit self, edit input: Scanner, line: Int) {
  name = read_name(edit input)
  @check_is_new(name, input)
  input.expect_token("=")
  var exponents = List.filled(@quantities.size, Ratio.from_int(0))
  for factor in formula.read(edit input, :combination) {
    :name(quantity) = factor.base else fail input.error("a combination can't have a number in it")
    at = @look_up(quantity, input)
    exponents[at] = exponents[at].add(factor.exponent)
  }

  if exponents.all(exponent => exponent.is_zero()) { fail input.error("{name} is always 1") }
  if not exponents.all(exponent => exponent.is_whole()) {
    fail input.error("raise {name} to a power that makes its exponents whole")
  }

  @own_combinations.push(OwnCombination {
    name,
    exponents: exponents.map(each => each.numerator),
    line,
  })
}

fn Experiment.check_is_new(self, name: Str, input: Scanner) {
  if @uses_name(name) { fail input.error("{name} is listed twice") }
}

fn Experiment.read_model_value(edit self, edit input: Scanner) {
  at = @read_position(edit input)
  input.expect_token("=")
  @give(at, @read_as_scale(at, edit input), input)
}

// Reads a value of the model's, and returns it over the real one.
fn Experiment.read_as_scale(self, at: Int, edit input: Scanner) -> Scale {
  measured = read_measurement(edit input)
  Quantity { name, real: some(real), .. } = @quantities[at]
    else fail input.error("{@quantities[at].name} needs a real value to compare this with")
  if not measured.unit.is_empty() and measured.unit != real.unit {
    fail input.error("units aren't converted, so {name} needs the same unit as its real value")
  }

  measured.value.divided_by(real.value)
}

fn Experiment.read_limit(self, edit input: Scanner) -> Limit {
  text = without_comment(input.rest)
  name = read_name(edit input, may_follow: "<>")
  if name == "scale" and input.eat_token("(") {
    exponents = @exponents_of(read_name(edit input), input)
    input.expect_token(")")
    side = read_side(edit input)
    return Limit { text, exponents, side, bound: read_number(edit input), real: Scale.one() }
  }

  at = @look_up(name, input)
  side = read_side(edit input)
  bound = @read_as_scale(at, edit input)
  real = @quantities[at].real else panic("the bound was compared with it")
  Limit { text, exponents: unit_vector(@quantities.size, at), side, bound, real: real.value }
}

// A `#` in a unit doesn't begin a comment.
fn without_comment(text: Str) -> Str {
  code = text.cut('#').0
  if code.has('[') and text.find(']') is some(end) { text[..end + 1].trim() } else { code.trim() }
}

fn Experiment.exponents_of(self, name: Str, input: Scanner) -> Vector {
  if @find_quantity(name) is some(at) { return unit_vector(@quantities.size, at) }
  own = @own_combinations.first_where(each => each.name == name)
    else fail input.error("no quantity or combination of your own is named {name}")
  own.exponents
}

fn read_side(edit input: Scanner) -> Side {
  if input.eat_token("<") {
    if input.eat("=") { return :at_most }
  } else if input.eat_token(">") {
    if input.eat("=") { return :at_least }
  }

  fail input.error("expected `<=` or `>=`")
}

fn Experiment.give(edit self, at: Int, scale: Scale, input: Scanner) {
  edit quantity = @quantities[at]
  if quantity.given is not none {
    fail input.error("the model's {quantity.name} is given twice")
  }

  quantity.given = scale
}

fn read_measurement(edit input: Scanner) -> Measurement {
  value = read_number(edit input)
  if not input.eat_token("[") { return Measurement { value, unit: "" } }
  unit = input.eat_until(']').trim()
  input.expect_token("]")
  Measurement { value, unit }
}

// Reads a product of numerals, such as 1:4 or (1/20)^(1/2).
fn read_number(edit input: Scanner) -> Scale {
  factors = formula.read(edit input, :numbers)
  for factor in factors {
    if factor.base is :name(name) {
      fail input.error("expected a number, but found {name} (a unit goes in brackets, as in [m/s])")
    }
  }

  Scale.of(factors)
}

// Reads the names of one or more quantities, up to the end of the line.
fn Experiment.read_positions(self, edit input: Scanner) -> List<Int> {
  var positions = List<Int>()
  loop {
    positions.push(@read_position(edit input))
    _ = input.eat_token(",")
    if input.skip_to_token() is none { return positions }
  }
}

fn Experiment.read_position(self, edit input: Scanner) -> Int {
  name = read_name(edit input)
  @look_up(name, input)
}

// Returns the quantity's position, or refuses the line as far as it has been read.
fn Experiment.look_up(self, name: Str, input: Scanner) -> Int {
  @position_of(name) catch mistake { fail input.error(mistake.message) }
}
