// The values of some unknowns for which each of several scales is at most 1.
//
// In logarithms a scale is a linear function of its unknowns, so this is the simplex method. Each
// scale has a *slack*, which is how far it is below 1. The logarithms can't be held exactly, so
// only their whole weights are worked with. Every choice goes to the earliest slack, which is
// Bland's rule, and so the steps never go in a circle.
import big { Integer }
import ./logarithm { Logarithm }
import ./order
import ./ratio { Ratio, in_common_unit }
import ./scale { Scale, product }
import ./vector { Vector, combine }

// The scales at these positions can't all be at most 1, though they could if any of them went.
pub data Empty { members: List<Int> }

// An equation among the logarithms. It has a weight for each slack, then one for each unknown, and
// last one for the scale that's being asked about. Weighted so, they always add up to the same.
data Row { weights: Vector, solves_for: Int }

// It's kept at one corner, where each slack or unknown that no row solves for has the logarithm 0.
// A row's weight is above zero for what it solves for, and zero for what the others do.
pub type Region {
  unknowns: List<Text>,
  rooms: List<Scale>,           // each slack when every unknown is 1
  logarithms: List<Logarithm>,  // one for each room
  rows: List<Row> = [],
}

pub fn Region.of(scales: [Scale]) -> Region {
  rooms = scales.map(scale => Scale.one().divided_by(scale.numbers()))
  var region = Region {
    unknowns: Set.of(scales.flat_map(scale => scale.unknown_names())).keys(),
    logarithms: rooms.map(room => Logarithm.of(room)),
    rooms,
  }

  region.rows = List.filled_by(scales.size, at => region.row_for(scales[at], at))

  // An unknown may have any value, so a row that solves for one is never in the way.
  for column in scales.size..region.target_column() {
    is_usable = region.rows.map(row => region.is_slack(row) and not row.weights[column].is_zero())
    if is_usable.find(true) is some(at) { region.pivot(at, column) }
  }

  while region.first_broken() is some(at) {
    slacks = region.rows[at].weights[..scales.size]
    column = slacks.find_where(weight => weight.negative) else fail Empty {
      members: List.filled_by(scales.size, each => each).filter(each => not slacks[each].is_zero()),
    }

    region.pivot(at, column)
  }

  region
}

// Returns the scale's value at one point of the region, which is the same point for every scale.
pub fn Region.sample(self, scale: Scale) -> Scale { @value_of(scale, @target_row(scale)) }

// Returns the most that the scale can be, or none if it can be as large as you like. This moves to
// another corner, which is usually a good start for the next question.
pub fn Region.most(edit self, scale: Scale) -> Scale? {
  if not @has_unknowns_of(scale) { return none }
  var target = @target_row(scale)
  if target.weights[@rooms.size..@target_column()].any(weight => not weight.is_zero()) {
    return none
  }

  while target.weights[..@rooms.size].find_where(weight => weight.negative) is some(column) {
    at = try @first_to_run_out(column)
    @pivot(at, column)
    target.substitute(@rows[at])
  }

  @value_of(scale, target)
}

pub fn Region.least(edit self, scale: Scale) -> Scale? {
  if not @has_unknowns_of(scale) { return none }  // This saves inverting a long scale.
  Scale.one().divided_by(try @most(Scale.one().divided_by(scale)))
}

// An unknown that isn't the region's can have any value.
fn Region.has_unknowns_of(self, scale: Scale) -> Bool {
  scale.unknown_names().all(name => @unknowns.has(name))
}

fn Region.target_column(self) -> Int { @rooms.size + @unknowns.size }

fn Region.is_slack(self, row: Row) -> Bool { row.solves_for < @rooms.size }

// Returns the row for something that makes up for the scale's unknowns, as a slack does.
fn Region.row_for(self, scale: Scale, column: Int) -> Row {
  var weights = List.filled(@target_column() + 1, Ratio.from_int(0))
  weights[column] = Ratio.from_int(1)
  for factor in scale.factors {
    if factor.base is :name(name) and @unknowns.find(name) is some(at) {
      weights[@rooms.size + at] = factor.exponent
    }
  }

  Row { weights: in_common_unit(weights).1, solves_for: column }
}

// Returns the row that solves for the product of the scale's unknowns.
fn Region.target_row(self, scale: Scale) -> Row {
  var target = @row_for(Scale.one().divided_by(scale), @target_column())
  for row in @rows { target.substitute(row) }
  target
}

fn Region.value_of(self, scale: Scale, target: Row) -> Scale {
  var value = scale.numbers()
  root = Ratio(Integer.from_int(1), target.weights[target.solves_for])
  value.multiply(product(@rooms, target.weights[..@rooms.size]), root)
  value
}

// Has the row at `at` solve for `column` instead.
fn Region.pivot(edit self, at: Int, column: Int) {
  weights = @rows[at].weights
  solved = Row {
    weights: if weights[column].negative { weights.map(weight => weight.neg()) } else { weights },
    solves_for: column,
  }

  for other in 0..@rows.size {
    if other != at { @rows[other].substitute(solved) }
  }

  @rows[at] = solved
}

// Gets rid of what the other row solves for.
fn Row.substitute(edit self, other: Row) {
  if not @weights[other.solves_for].is_zero() { @weights = @without(other.solves_for, other) }
}

fn Row.without(self, column: Int, other: Row) -> Vector {
  combine(other.weights[column], @weights, @weights[column], other.weights)
}

// Returns the positions of the rows that solve for slacks, in the slacks' order.
fn Region.slack_rows(self) -> List<Int> {
  List
    .filled_by(@rows.size, at => at)
    .filter(at => @is_slack(@rows[at]))
    .sorted_by(at => @rows[at].solves_for)
}

// Returns the row of the first scale that's above 1 at this corner.
fn Region.first_broken(self) -> Int? {
  @slack_rows().first_where(at => @sign_of_total(@rows[at].weights) < 0)
}

// Returns the row whose slack is the first to run out as the one in `column` grows.
fn Region.first_to_run_out(self, column: Int) -> Int? {
  var first: Int? = none
  for at in @slack_rows() {
    row = @rows[at]
    if row.weights[column].sign() <= 0 { continue }
    if first is some(best) and @sign_of_total(row.without(column, @rows[best])) >= 0 { continue }
    first = at
  }

  first
}

// Returns the exact sign of what a row with these weights adds up to.
fn Region.sign_of_total(self, weights: [Integer]) -> Int {
  order.product_against_one(@rooms, @logarithms, weights[..@rooms.size])
}
