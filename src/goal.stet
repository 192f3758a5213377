// Puts quantities at the ends of their ranges.
import ./model { Model, Setup }
import ./reach
import ./region { Region }
import ./scale { Scale }

pub type End = max | min

// The engineer wants the quantity at this position to be at one end of its range.
pub data Goal { at: Int, end: End }

// Gives each goal's quantity the exact scale at the end of its range, as a `scale` line would, and
// returns the goals that had such an end. The region has to be the model's, and is kept so.
//
// An earlier goal comes first. But one that has no end is tried again each time, since a quantity
// that was unbounded may have a bound once another is settled.
pub fn meet_goals(setup: Setup, edit solved: Model, edit region: Region) -> List<Goal> {
  var settled = copy setup, met = List<Goal>()
  while first_end(setup.goals, solved, edit region) is some((goal, end)) {
    settled.givens[goal.at] = end
    solved = model.solve(settled, solved.required) else panic("a range's end matches")
    region = reach.within_limits(settled, solved) catch _ { panic("a range's end is in reach") }
    met.push(goal)
  }

  met
}

// Returns the first goal that has an end, and the scale there. One that was met has none, since its
// quantity needs no free setting any more.
fn first_end(goals: [Goal], solved: Model, edit region: Region) -> (Goal, Scale)? {
  for goal in goals {
    scale = solved.scales[goal.at]
    if not scale.has_unknowns() { continue }
    end = match goal.end {
      :max => region.most(scale)
      :min => region.least(scale)
    }

    if end is some(found) { return (goal, found) }
  }

  none
}
