// Searches for the cheapest unitless products, as shortest paths.
//
// A product is a walk among units, in which each step multiplies or divides by one quantity. A
// unitless product is a walk that ends where it began. It can be built from loops that cost no more
// than it does, one for each of its steps: the cheapest walk to that step, the step, and the
// cheapest walk back. So only such loops have to be tried (Horton's method for cycle bases).
import ./cost { Cost, cost_of }
import ./null_space { NullSpace }
import ./vector { Vector, unit_vector, vector_of }

// Powers of mass, length and time.
type Units = [Int; 3]

// Multiplies by the quantity at a position, or divides by it if `exponent` is -1.
type Step { at: Int, exponent: Int, units: Units, cost: Cost }
type Walk { exponents: List<Int>, cost: Cost }
type Loop { out: read Walk, step: read Step, back: read Walk, cost: Cost }

// The steps of a unitless product can always be put in an order that keeps each dimension within
// three times the largest step (Steinitz's lemma).
const reach_in_steps = 3

// The search stops after this many units. If the powers are from -4 to 4, only 25^3 are in reach.
const max_units = 16_000

// Returns independent unitless products that cost less than `limit`, cheapest first. Unless the
// search is cut short, any other below the limit can be built from those that cost no more than it.
pub fn cheapest_products(
  dimensions: [Vector],
  favorites: [Int],
  count: Size,
  limit: Cost,
) -> List<Vector> {
  steps = steps_of(dimensions, favorites, count) else return []
  walks = cheapest_walks(steps, count, limit)
  var loops = List<Loop>()
  for units, out in walks {
    for step in steps {
      // Dividing would only give the same loops backward.
      if step.exponent < 0 { continue }
      back = walks.get(step.end_from(units)) else continue
      cost = out.cost.plus(step.cost).plus(back.cost)
      if cost.is_below(limit) { loops.push(Loop { out, step, back, cost }) }
    }
  }

  loops.sort_with((a, b) => a.cost.is_below(b.cost))
  var tried = Set<List<Int>>(), found = NullSpace(count)
  for each in loops {
    var exponents = List.filled_by(count, at => each.out.exponents[at] - each.back.exponents[at])
    exponents[each.step.at] += each.step.exponent
    if tried.add(exponents) { found.add(vector_of(exponents)) }
  }

  found.rows
}

// Returns none if a power is so large that a walk could overflow.
fn steps_of(dimensions: [Vector], favorites: [Int], count: Size) -> List<Step>? {
  var steps = List<Step>()
  for at in 0..count {
    cost = cost_of(unit_vector(count, at), favorites)
    for exponent in [1, -1] {
      var units: Units = [0; 3]
      for dimension, powers in dimensions {
        units[dimension] = exponent * Int(try i32.of(try powers[at].to_int()))
      }

      steps.push(Step { at, exponent, units, cost })
    }
  }

  steps
}

fn Step.end_from(self, start: Units) -> Units {
  [start[0] + @units[0], start[1] + @units[1], start[2] + @units[2]]
}

// Returns the cheapest walk to each of the units that a loop below `limit` could pass through. This
// is Dijkstra's algorithm.
fn cheapest_walks(steps: [Step], count: Size, limit: Cost) -> Map<Units, Walk> {
  var reach: Units = [0; 3]
  for step in steps {
    for at in 0..3 { reach[at] = max(reach[at], reach_in_steps * step.units[at]) }
  }

  start = Walk { exponents: List.filled(count, 0), cost: cost_of([], []) }
  var walks = Map<Units, Walk>(), waiting = Heap<(Cost, Units)>()
  walks[[0; 3]] = start
  waiting.push((start.cost, [0; 3]), is_cheaper)
  while waiting.pop(is_cheaper) is some((cost_so_far, units)) {
    walk = copy walks[units]
    if walk.cost.is_below(cost_so_far) { continue }
    for step in steps {
      end = step.end_from(units)
      if any at in 0..3 { end[at].abs() > reach[at] } { continue }
      known: read Walk? = walks.get(end)
      if known is none and walks.size >= max_units { continue }
      cost = walk.cost.plus(step.cost)
      if known is some(earlier) and not cost.is_below(earlier.cost) { continue }

      // A loop has to get there and back.
      if not cost.plus(cost).is_below(limit) { continue }

      var exponents = walk.exponents
      exponents[step.at] += step.exponent
      walks[end] = Walk { exponents, cost }
      waiting.push((cost, end), is_cheaper)
    }
  }

  walks
}

fn is_cheaper(a: (Cost, Units), b: (Cost, Units)) -> Bool { a.0.is_below(b.0) }
