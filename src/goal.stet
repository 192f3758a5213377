// Puts quantities at the ends of their ranges.
import ./limit { keeps_limits }
import ./model { Model, Setup, all_match, keeps_givens }
import ./reach { can_keep }
import ./region { Region }
import ./scale { Scale }

pub type End = max | min

// The engineer wants the quantity at this position to be at one end of its range.
pub data Goal { at: Int, end: End }

// Whether the two sets of scales have the same one for each goal's quantity.
pub spec fn agree_at(goals: [Goal], scales: [Scale], others: [Scale]) -> Bool {
  every goal in goals { scales.get(goal.at) == others.get(goal.at) }
}

// Whether some matching settings keep every limit, with all of the goals where the model has them.
pub spec fn can_have(goals: [Goal], solved: Model, setup: Setup) -> Bool {
  any scales: List<Scale> {
    keeps_givens(scales, setup.givens)
      and all_match(scales, solved.required)
      and keeps_limits(scales, setup.limits)
      and agree_at(goals, scales, solved.scales)
  }
}

// Gives each goal's quantity the exact scale at the end of its range, as a `scale` line would, and
// returns the goals that had such an end. The region has to be the model's, and is kept so.
//
// An earlier goal comes first. But one that has no end is tried again each time, since a quantity
// that was unbounded may have a bound once another is settled.
pub fn meet_goals(setup: Setup, edit solved: Model, edit region: Region) -> List<Goal> {
  proved require keeps_givens(solved.scales, setup.givens)
  proved require can_keep(setup.limits, setup.givens, solved.required)
  claim solved.required == old solved.required and keeps_givens(solved.scales, setup.givens)
  claim can_have(result, solved, setup)
  claim every goal in result { setup.goals.has(goal) }
  claim if result.is_empty() { solved == old solved }

  var settled = copy setup, met = List<Goal>()
  while first_end(setup.goals, settled.givens, solved, edit region) is some((goal, end)) {
    invariant every at, given in setup.givens { given is none or settled.givens[at] == given }
    invariant can_keep(setup.limits, settled.givens, solved.required)
    invariant every each in met {
      setup.goals.has(each)
        and 0 <= each.at < settled.givens.size
        and settled.givens[each.at] is not none
    }

    invariant if met.is_empty() { solved == old solved }

    settled.givens[goal.at] = end
    solved = model.solve(settled, solved.required) else panic("a range's end matches")
    region = reach.within_limits(settled, solved) catch _ { panic("a range's end is in reach") }
    met.push(goal)
  }

  met
}

// Returns the first goal that has an end, and the scale there. One that was met has none, since its
// quantity is given now.
fn first_end(
  goals: [Goal],
  givens: [Scale?],
  solved: Model,
  edit region: Region,
) -> (Goal, Scale)? {
  claim if result is some((goal, _)) { goals.has(goal) and givens[goal.at] is none }

  for goal in goals {
    scale = solved.scales[goal.at]
    if givens[goal.at] is not none or not scale.has_unknowns() { continue }
    if goal.end.within(edit region, scale) is some(found) { return (goal, found) }
  }

  none
}

// Returns the met goals that aren't at the end of their whole range, or have no such end. The
// region has to be that of `without_goals`.
pub fn giving_way(
  met: [Goal],
  settled: Model,
  without_goals: Model,
  edit region: Region,
) -> List<Goal> {
  met.filter(goal => {
    end = goal.end.within(edit region, without_goals.scales[goal.at]) else return true
    not end.equals(settled.scales[goal.at])
  })
}

// Returns none if the scale is unbounded that way.
fn End.within(self, edit region: Region, scale: Scale) -> Scale? {
  match self {
    :max => region.most(scale)
    :min => region.least(scale)
  }
}
