// Picks the combinations that a section of the report has to warn about.
import ./listing { Combination }
import ./scale { multiply_to_one }
import ./trial { Trial }

// Returns the combinations that the program chose, if another choice could give another outcome.
// It couldn't if none is dropped, or the dropped ones match too, since then every unitless product
// has to. A match that only the goals bring about doesn't count, as their ends rest on the choice.
pub fn to_warn_about(trial: Trial) -> List<Combination> {
  claim if trial.outcome is :similar(settings) {
    if every each in trial.dropped {
      multiply_to_one(settings.without_goals.scales, each.exponents)
    } {
      result.is_empty()
    } else {
      result == trial.required.filter(each => each.is_programs_choice)
    }
  } else {
    every each: Combination {
      result.has(each)
        == (not trial.dropped.is_empty()
          and each.is_programs_choice
          and any at, required in trial.required { required == each and trial.outcome.blames(at) })
    }
  }

  if trial.dropped.is_empty() { return [] }
  :similar(settings) =
    trial.outcome else return trial.in_the_way().filter(each => each.is_programs_choice)
  scales = settings.without_goals.scales
  if trial.dropped.all(each => scale.product(scales, each.exponents).is_one()) { return [] }
  trial.required.filter(each => each.is_programs_choice)
}
