// Works out all that the table of a similar model shows.
import ./goal { Attempt, Leeway, attempts_at, can_have, goals_met, meet_goals }
import ./listing { Combination }
import ./model { Model, Setup, keeps_givens }
import ./reach { Range, Shortfall, can_keep, range_of }
import ./scale { Scale, product }

// How a dropped combination scales.
pub data Distortion { scale: Scale, range: Range? }

pub data Settings {
  model: Model,
  without_goals: Model,
  attempts: List<Attempt?>,       // one for each quantity
  ranges: List<Range?>,           // one for each quantity
  distortions: List<Distortion>,  // one for each combination that's dropped
}

// Fails with a Shortfall if none of the model's settings keep every limit.
pub fn Settings.of(setup: Setup, without_goals: Model, dropped: [Combination]) -> Settings {
  proved require keeps_givens(without_goals.scales, setup.givens)
  claim if succeeds {
    result.model.required == without_goals.required
      and keeps_givens(result.model.scales, setup.givens)
      and result.without_goals == without_goals
      and (not setup.goals.is_empty() or result.model == without_goals)
      and can_keep(setup.limits, setup.givens, without_goals.required)
      and can_have(goals_met(result.attempts), result.model, setup)
  }

  claim if fails Shortfall(shortfall) {
    shortfall.cant_hold(setup.givens, without_goals.required)
      and every missed in shortfall.limits { setup.limits.has(missed.limit) }
  }

  var whole = Leeway { model: without_goals, region: reach.within_limits(setup, without_goals) }
  var narrowed = copy whole
  met = meet_goals(setup, edit narrowed)
  attempts = attempts_at(setup.goals, met, narrowed.model, edit whole)

  ranges = narrowed.model.scales.map(scale => range_of(scale, edit narrowed.region))
  distortions = dropped.map(combination => {
    scale = product(narrowed.model.scales, combination.exponents)
    Distortion { range: range_of(scale, edit narrowed.region), scale }
  })

  Settings { model: narrowed.model, without_goals, attempts, ranges, distortions }
}
