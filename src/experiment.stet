// Reads the file in which an engineer describes an experiment. README.md has its format.
import scan { Scanner }
import ./formula
import ./model { Setup }
import ./ratio { Ratio, in_common_unit }
import ./scale { Scale }
import ./vector { Vector }

pub table Dimension | symbol: Str {
  mass              | "M"
  length            | "L"
  time              | "T"
}

pub data Quantity {
  name: Text,
  powers: List<Ratio>,   // one for each Dimension
  given: Scale? = none,  // the model's value over the real one, if the engineer has fixed it
}

pub type Experiment {
  pub readonly quantities: List<Quantity> = [],
  pub readonly favorites: List<Int> = [],  // positions in `quantities`, best first
}

pub data Mistake { line: Int?, message: Text }

// The word that a line begins with.
type Keyword = quantity | prefer | scale | same

pub fn parse(text: Str) -> Experiment {
  var experiment = Experiment {}

  // The quantities are read first, so that the other lines can come anywhere.
  for is_first_pass in [true, false] {
    for at, line in text.lines() {
      var input = scan.new(line, scan.Comments { line: "#" })
      if input.skip_to_token() is none { continue }
      {
        keyword = read_keyword(edit input)
        if (keyword is :quantity) == is_first_pass { experiment.read_line(keyword, edit input) }
      } catch e {
        fail Mistake { line: at + 1, message: e.message }
      }
    }
  }

  if experiment.quantities.is_empty() {
    fail Mistake { line: none, message: "no quantity is listed" }
  }

  experiment
}

// Returns a vector for each dimension, with each quantity's power of it. Each vector is scaled to
// whole numbers, which doesn't change what cancels it.
pub fn Experiment.dimensions(self) -> List<Vector> {
  Dimension.all.map(dimension => {
    in_common_unit(@quantities.map(quantity => quantity.powers[Int(dimension)])).1
  })
}

pub fn Experiment.setup(self) -> Setup {
  Setup {
    names: @quantities.map(quantity => quantity.name),
    givens: @quantities.map(quantity => quantity.given),
    favorites: @favorites,
  }
}

pub fn Experiment.has_model(self) -> Bool {
  @quantities.any(quantity => quantity.given is not none)
}

fn read_keyword(edit input: Scanner) -> Keyword {
  word = formula.read_name(edit input) catch _ { "" }
  Keyword.from_name(word) else fail input.error(
    "a line has to begin with one of: {Keyword.all.map(each => each.name).join(", ")}"
  )
}

fn Experiment.read_line(edit self, keyword: Keyword, edit input: Scanner) {
  match keyword {
    :quantity => @read_quantity(edit input)
    :prefer => for at in @read_positions(edit input) { _ = @favorites.push_unique(at) }
    :same => for at in @read_positions(edit input) { @give(at, Scale.one(), input) }
    :scale => {
      at = @read_position(edit input)
      input.expect_token("=")
      @give(at, read_number(edit input), input)
    }
  }

  input.expect_end()
}

fn Experiment.read_quantity(edit self, edit input: Scanner) {
  name = formula.read_name(edit input)
  if @position_of(name) is not none { fail input.error("{name} is listed twice") }
  @quantities.push(Quantity { name, powers: read_powers(edit input) })
}

fn read_powers(edit input: Scanner) -> List<Ratio> {
  if input.skip_to_token() is none or input.peek_byte() == '=' {
    fail input.error("expected dimensions, such as M L^-3, or 1 for none")
  }

  var powers = List.filled(Dimension.all.size, Ratio.from_int(0))
  for factor in formula.read(edit input) {
    :name(symbol) = factor.base
      else fail input.error("dimensions can't have a number in them: write a root as L^(1/2)")
    at = Dimension.all.find_where(dimension => dimension.symbol == symbol)
      else fail input.error("{symbol} isn't a dimension: use M, L and T, with spaces between them")
    powers[at] = powers[at].add(factor.exponent)
  }

  powers
}

fn Experiment.give(edit self, at: Int, scale: Scale, input: Scanner) {
  edit quantity = @quantities[at]
  if quantity.given is not none {
    fail input.error("the model's {quantity.name} is given twice")
  }

  quantity.given = scale
}

fn read_number(edit input: Scanner) -> Scale {
  factors = formula.read(edit input)
  for factor in factors {
    if factor.base is :name(name) { fail input.error("expected a number, but found {name}") }
  }

  Scale.of(factors)
}

// Reads the names of one or more quantities, up to the end of the line.
fn Experiment.read_positions(self, edit input: Scanner) -> List<Int> {
  var positions = List<Int>()
  loop {
    positions.push(@read_position(edit input))
    _ = input.eat_token(",")
    if input.skip_to_token() is none { return positions }
  }
}

fn Experiment.read_position(self, edit input: Scanner) -> Int {
  name = formula.read_name(edit input)
  @position_of(name) else fail input.error("no quantity is named {name}")
}

fn Experiment.position_of(self, name: Str) -> Int? {
  @quantities.find_where(quantity => quantity.name == name)
}
