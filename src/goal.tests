import ./display
import ./helpers { DrawnLimit, Exponent, limit_of, limits_of, scale_of, setup_of }
import ./limit { Limit }
import ./vector { Vector, vector_of }

data Pursued { solved: Model, met: List<Goal> }

// Returns none if there's no similar model within the limits.
fn pursued(setup: Setup, required: [Vector]) -> Pursued? {
  model = try solve(setup, required)
  region = reach.within_limits(setup, model) catch _ { return none }
  var leeway = Leeway { model, region }
  met = meet_goals(setup, edit leeway)
  Pursued { solved: leeway.model, met }
}

const speed = 0
const chord = 1
const density = 2
const reynolds = vector_of([1, 1, 1])

// Returns the scales of a wing, and the quantities whose goals were met.
fn wing(goals: List<Goal>) -> (Text, List<Int>) {
  setup = Setup {
    ..setup_of(["?", "?", "?"]),
    limits: [
      limit_of([1, 0, 0], :at_most, "9/7"),
      limit_of([0, 1, 0], :at_most, "1/2"),
      limit_of([0, 0, 1], :at_most, "4"),
    ],
    goals,
  }

  found = pursued(setup, [reynolds]) else panic("it's within reach")
  (found.solved.scales.map(each => display.exact(each)).join(", "), found.met.map(goal => goal.at))
}

fn most(at: Int) -> Goal { Goal { at, end: :max } }
fn least(at: Int) -> Goal { Goal { at, end: :min } }

test "an earlier goal comes first, and a later one gets what's left" {
  expect wing([least(chord), least(density)]) == ("9/7, 7/36, 4", [chord, density])
  expect wing([least(density), least(chord)]) == ("9/7, 1/2, 14/9", [density, chord])
}

test "a goal isn't met if the earlier ones settle its quantity" {
  goals: List<Goal> = [most(chord), most(speed), most(density)]
  expect wing(goals) == ("9/7, 1/2, 14/9", [chord, speed])
}

test "a goal with no end waits for a later one to bound it" {
  setup = Setup {
    ..setup_of(["?", "?", "?"]),
    limits: [limit_of([0, 1, 0], :at_most, "1/2"), limit_of([0, 0, 1], :at_least, "2")],
  }

  expect pursued(Setup { ..setup, goals: [most(speed)] }, [reynolds])?.met == []
  both = pursued(Setup { ..setup, goals: [most(speed), most(chord)] }, [reynolds])
  expect both?.met == [most(chord), most(speed)]
}

test "a goal that's met can go no further, and one that isn't has no end" (
  combination: [Exponent; 4],
  drawn: [DrawnLimit; 4],
  ends: [End?; 4],
  first: u8,
) {
  goals = List
    .filled_by(4, at => (at + Int(first)) % 4)
    .filter_map(at => ends[at].map(end => Goal { at, end }))
  required: List<Vector> = [vector_of(combination.map(n => Int(n)))]
  var setup = Setup { ..setup_of(["?", "?", "?", "?"]), limits: limits_of(drawn) }
  found = pursued(Setup { ..setup, goals }, required) else return

  for goal in found.met {
    end = found.solved.scales[goal.at]
    expect not can_pass(setup, required, goal, end)
    setup.givens[goal.at] = end
  }

  expect pursued(setup, required)?.solved == found.solved
  for goal in goals.filter(each => not found.met.has(each)) {
    far = scale_of(if goal.end is :max { "1e10000" } else { "1e-10000" })
    expect not found.solved.scales[goal.at].has_unknowns() or can_pass(setup, required, goal, far)
  }
}

// Whether some settings take the goal's quantity a little past this scale.
fn can_pass(setup: Setup, required: [Vector], goal: Goal, scale: Scale) -> Bool {
  step = scale_of("1.{"0".repeat(30)}1")
  beyond = Limit {
    ..limit_of(List.filled_by(4, at => if at == goal.at { 1 } else { 0 }), :at_most, "1"),
    side: if goal.end is :max { :at_least } else { :at_most },
    bound: if goal.end is :max { scale.times(step) } else { scale.divided_by(step) },
  }

  pursued(Setup { ..setup, limits: copy setup.limits + [beyond] }, required) is not none
}
