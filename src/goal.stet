// Puts quantities at the ends of their ranges.
import ./limit { keeps_limits }
import ./model { Model, Setup, all_match, keeps_givens, solve }
import ./reach { can_keep }
import ./region { Region }
import ./scale { Scale }

pub type End = max | min

// The engineer wants the quantity at this position to be at one end of its range.
pub data Goal { at: Int, end: End }

// Whether the two sets of scales have the same one for each goal's quantity.
pub spec fn agree_at(goals: [Goal], scales: [Scale], others: [Scale]) -> Bool {
  every goal in goals { scales.get(goal.at) == others.get(goal.at) }
}

// Whether some matching settings keep every limit, with all of the goals where the model has them.
pub spec fn can_have(goals: [Goal], solved: Model, setup: Setup) -> Bool {
  any scales: List<Scale> {
    keeps_givens(scales, setup.givens)
      and all_match(scales, solved.required)
      and keeps_limits(scales, setup.limits)
      and agree_at(goals, scales, solved.scales)
  }
}

// A similar model, and the values of its free settings that keep every limit.
pub data Leeway { model: Model, region: Region }

// Gives each goal's quantity the exact scale at the end of its range, as a `scale` line would, and
// returns the goals that had such an end. That narrows the leeway.
//
// An earlier goal comes first. But one that has no end is tried again each time, since a quantity
// that was unbounded may have a bound once another is settled.
pub fn meet_goals(setup: Setup, edit leeway: Leeway) -> List<Goal> {
  proved require keeps_givens(leeway.model.scales, setup.givens)
  proved require can_keep(setup.limits, setup.givens, leeway.model.required)
  claim leeway.model.required == old leeway.model.required
  claim keeps_givens(leeway.model.scales, setup.givens)
  claim can_have(result, leeway.model, setup)
  claim every goal in result { setup.goals.has(goal) }
  claim if result.is_empty() { leeway.model == old leeway.model }

  var with_ends = copy setup, met = List<Goal>()
  while first_end(setup.goals, with_ends.givens, edit leeway) is some((goal, end)) {
    invariant every at, given in setup.givens { given is none or with_ends.givens[at] == given }
    invariant every each in met {
      setup.goals.has(each)
        and 0 <= each.at < with_ends.givens.size
        and with_ends.givens[each.at] is not none
    }

    with_ends.givens[goal.at] = end
    model = solve(with_ends, leeway.model.required) else panic("a range's end matches")
    region = reach.within_limits(with_ends, model) catch _ { panic("a range's end is in reach") }
    leeway = Leeway { model, region }
    met.push(goal)
  }

  met
}

// Returns the first goal that has an end, and the scale there. One that was met has none, since its
// quantity is given now.
fn first_end(goals: [Goal], givens: [Scale?], edit leeway: Leeway) -> (Goal, Scale)? {
  claim if result is some((goal, _)) { goals.has(goal) and givens[goal.at] is none }

  for goal in goals {
    if givens[goal.at] is not none or not leeway.model.scales[goal.at].has_unknowns() { continue }
    if leeway.end_for(goal) is some(end) { return (goal, end) }
  }

  none
}

// Returns none if the goal's quantity is unbounded that way.
fn Leeway.end_for(edit self, goal: Goal) -> Scale? {
  match goal.end {
    :max => @region.most(@model.scales[goal.at])
    :min => @region.least(@model.scales[goal.at])
  }
}

pub type Fate =
  | at_its_end  // of its whole range
  | gave_way    // met, but only within what the other goals left
  | no_effect   // its quantity has no such end here

// A goal, and what became of it in one table.
pub data Attempt { goal: Goal, fate: Fate }

// Returns the goal, if a table is to mark its quantity `max` or `min`.
pub fn goal_met(attempt: Attempt?) -> Goal? {
  Attempt { goal, fate } = try attempt
  if fate is :no_effect { none } else { goal }
}

pub spec fn goals_met(attempts: [Attempt?]) -> List<Goal> {
  attempts.filter_map(attempt => goal_met(attempt))
}

// Returns an item for each quantity, which is none if it has no goal. `whole` is the leeway before
// any goal was met, and `at_ends` is the model after.
pub fn attempts_at(
  goals: [Goal],
  met: [Goal],
  at_ends: Model,
  edit whole: Leeway,
) -> List<Attempt?> {
  claim every goal in goals_met(result) { met.has(goal) }
  claim every at, each in result {
    if each is some(attempt) { attempt.goal.at == at }
  }

  var attempts: List<Attempt?> = at_ends.scales.map(_ => none)
  for goal in goals {
    fate: Fate = if not met.has(goal) {
      :no_effect
    } else if whole.end_for(goal) is some(end) and end.equals(at_ends.scales[goal.at]) {
      :at_its_end
    } else {
      :gave_way
    }

    attempts[goal.at] = Attempt { goal, fate }
  }

  attempts
}
