import ./display
import ./helpers { scale_of }

fn region_of(scales: [Str]) -> Region { Region.of(scales.map(text => scale_of(text))) }

fn range_of(scales: [Str], target: Str) -> Text {
  var region = region_of(scales)
  ends = [region.least(scale_of(target)), region.most(scale_of(target))]
  ends.map(end => end.map(value => display.exact(value)) else "none").join(" to ")
}

test "a scale's least and most are exact, or none if it has no bound" {
  (target, expected) = each(
    ("x", "1/2 to 9/7"),
    ("3 * x * y", "3/4 to 27/14"),
    ("y^(1/2)", "(7/36)^(1/2) to (1/2)^(1/2)"),
    ("z", "none to 5"),
    ("x / z", "1/10 to none"),
    ("u * v", "none to 1"),
    ("u", "none to none"),
    ("x * w", "none to none"),
    ("7", "7 to 7"),
  )
  scales = ["x * 7 / 9", "2 * y", "1 / (4 * x * y)", "z / 5", "u * v"]
  expect range_of(scales, target) == expected
}

test "a region may be a single point, and the least miss empties it" {
  expect range_of(["x^2 / 2", "2^(1/2) / x"], "x") == "2^(1/2) to 2^(1/2)"
  expect region_of(["x^2 / 2", "y", "1.41421356237309504880168873 / x"]) fails Empty {
    members: [0, 2],
  }
}

test "a scale with no unknowns settles nothing, unless it's above 1" {
  expect range_of(["1", "1/2", "x"], "x") == "none to 1"
  expect region_of(["x", "2"]) fails Empty { members: [1] }
}

type Exponent = Int where -2 <= it <= 2
data Drawn { twos: Exponent, threes: Exponent, x: Exponent, y: Exponent, z: Exponent }

fn Drawn.scale(self) -> Scale {
  scale_of("2^{@twos} * 3^({@threes}/2) * x^{@x} * y^({@y}/3) * z^{@z}")
}

fn is_empty(scales: [Scale]) -> Bool {
  _ = Region.of(scales) catch _ { return true }
  false
}

test "a sample keeps every scale at most 1, and an empty region needs all of its members" (
  drawn: List<Drawn>,
) {
  scales = drawn.first_items(8).map(each => each.scale())
  region = Region.of(scales) catch Empty { members } {
    expect is_empty(members.map(at => scales[at]))
    for gone in members {
      expect not is_empty(members.filter(at => at != gone).map(at => scales[at]))
    }

    return
  }

  for each in scales { expect order.against_one(region.sample(each)) <= 0 }
}

test "the most can be had, and no more" (drawn: [Drawn; 5], targets: [Drawn; 3]) {
  scales = drawn.map(each => each.scale())
  var region = Region.of(scales) catch _ { return }
  for target in targets.map(each => each.scale()) {
    most = region.most(target)
    wanted = (most else scale_of("1e100")).divided_by(target)
    expect not is_empty(copy scales + [wanted])
    expect is_empty(copy scales + [wanted.times(scale_of("1.{"0".repeat(30)}1"))])
      == (most is not none)
  }
}
