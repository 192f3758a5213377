// Tries to match the combinations that the engineer requires.
import ./conflicts { Conflict, is_real }
import ./goal { agree_at, goals_met }
import ./limit { Limit, keeps_limits }
import ./listing { Combination, vectors_of }
import ./model { Setup }
import ./reach { Shortfall }
import ./scale { Scale }
import ./settings { Settings }
import ./similarity { is_in_reach, is_similar, similar_just_if_required_match }
import ./vector { entry }

// The combinations in a conflict or a shortfall are positions in its trial's `required`.
pub type Outcome = similar(Settings) | not_similar(List<Conflict>) | out_of_reach(Shortfall)

pub data Trial { required: List<Combination>, dropped: List<Combination>, outcome: Outcome }

// Whether all that a trial tells the engineer is true.
pub spec fn is_sound(
  trial: Trial,
  givens: [Scale?],
  limits: [Limit],
  all: [Combination],
  dropped_names: [Text],
) -> Bool {
  trial.required == all.filter(each => not dropped_names.has(each.name))
    and trial.dropped == all.filter(each => dropped_names.has(each.name))
    and match trial.outcome {
      :similar(settings) => is_similar(settings.model.scales, givens, all, dropped_names)
        and is_in_reach(givens, limits, all, dropped_names)
        and any scales: List<Scale> {
          is_similar(scales, givens, all, dropped_names)
            and keeps_limits(scales, limits)
            and agree_at(goals_met(settings.attempts), scales, settings.model.scales)
        }
      :out_of_reach(shortfall) => is_in_reach(givens, [], all, dropped_names)
        and not is_in_reach(givens, limits, all, dropped_names)
        and shortfall.cant_hold(givens, vectors_of(trial.required))
        and every missed in shortfall.limits { limits.has(missed.limit) }
      :not_similar(found) => not found.is_empty()
        and every conflict in found { is_real(conflict, givens, vectors_of(trial.required)) }
        and every scales: List<Scale> { not is_similar(scales, givens, all, dropped_names) }
    }
}

// Tries to match every combination whose name isn't in `dropped_names`, within the limits.
pub fn run_trial(setup: Setup, all: [Combination], dropped_names: [Text]) -> Trial {
  claim is_sound(result, setup.givens, setup.limits, all, dropped_names)

  required = all.filter(each => not dropped_names.has(each.name))
  dropped = all.filter(each => dropped_names.has(each.name))
  vectors = required.map(each => each.exponents)
  if model.solve(setup, vectors) is some(solved) {
    proof similar_just_if_required_match(setup.givens, all, dropped_names, vectors)
    settings = Settings.of(setup, solved, dropped) catch shortfall {
      return Trial { required, dropped, outcome: :out_of_reach(shortfall) }
    }

    return Trial { required, dropped, outcome: :similar(settings) }
  }

  found = conflicts.find(setup.givens, vectors)
  if found.is_empty() { panic("if there's no similar model, there's a conflict") }
  prove every scales: List<Scale> { not is_similar(scales, setup.givens, all, dropped_names) } by {
    prove is_real(found[0], setup.givens, vectors)
  }

  Trial { required, dropped, outcome: :not_similar(found) }
}

// Whether a conflict or the shortfall has the required combination at this position.
pub spec fn Outcome.blames(self, at: Int) -> Bool {
  match self {
    :similar(_) => false
    :not_similar(found) => any conflict in found { entry(conflict.weights, at) != 0 }
    :out_of_reach(shortfall) => shortfall.combinations.has(at)
  }
}

// Returns the combinations that are in the trial's conflicts or its shortfall, in the list's order.
pub fn Trial.in_the_way(self) -> List<Combination> {
  positions = match @outcome {
    :similar(_) => []
    :not_similar(found) => found.flat_map(conflict => conflict.members())
    :out_of_reach(shortfall) => shortfall.combinations
  }

  List.filled_by(@required.size, at => at).filter(at => positions.has(at)).map(at => @required[at])
}

// What would happen if one more combination were dropped.
pub data Alternative { name: Text, trial: Trial }

// Returns an alternative for each combination that is in one of the trial's conflicts, or in its
// shortfall. Dropping any other would leave all of those as they are.
pub fn alternatives(setup: Setup, all: [Combination], trial: Trial) -> List<Alternative> {
  claim every each in result {
    is_sound(
      each.trial,
      setup.givens,
      setup.limits,
      all,
      trial.dropped.map(gone => gone.name) + [each.name],
    )
  }

  already_dropped = trial.dropped.map(each => each.name)
  trial.in_the_way().map(each => {
    Alternative {
      name: each.name,
      trial: run_trial(setup, all, copy already_dropped + [each.name]),
    }
  })
}

// Returns the names of combinations whose dropping would end every conflict. None of them could be
// kept instead, and where there's a choice, the earlier combinations are the ones that stay.
pub fn Trial.enough_to_drop(self) -> List<Text> {
  :not_similar(found) = @outcome else return []
  found.map(
    conflict => @required[conflict.members().last() else panic("a conflict has members")].name
  )
}
