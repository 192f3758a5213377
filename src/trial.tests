import ./listing { DrawnQuantity, combinations_of, experiment_of }

test "the advice on what to drop is right" (quantities: [DrawnQuantity; 7]) {
  described = experiment_of(quantities)
  all = combinations_of(described)
  setup = described.setup()
  trial = run_trial(setup, all, [])
  if trial.outcome is :similar(_) { return }

  // Every single drop that would work is among the alternatives.
  offered = alternatives(setup, all, trial)
  for each in all {
    works = run_trial(setup, all, [each.name]).outcome is :similar(_)
    expect works == offered.any(one => one.name == each.name and one.trial.outcome is :similar(_))
  }

  // What else is said to have to go is enough, and no more than enough.
  for alternative in offered {
    further = alternative.trial.enough_to_drop()
    expect run_trial(setup, all, further + [alternative.name]).outcome is :similar(_)
    for kept in further {
      fewer = further.filter(name => name != kept) + [alternative.name]
      expect run_trial(setup, all, fewer).outcome is :not_similar(_)
    }
  }
}
