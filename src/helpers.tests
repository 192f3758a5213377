import scan
import ./formula
import ./limit { Limit, Side }
import ./model { Setup }
import ./scale { Scale }
import ./vector { vector_of }

pub fn scale_of(text: Str) -> Scale {
  var input = scan.new(text)
  factors = formula.read(edit input, :numbers)
  input.expect_end()
  Scale.of(factors)
}

// Describes the quantities a, b, c and so on. A given of "?" is to be solved for.
pub fn setup_of(givens: [Str]) -> Setup {
  Setup {
    names: List.filled_by(givens.size, at => "abcdefgh"[at..at + 1]),
    givens: givens.map(given => if given == "?" { none } else { some(scale_of(given)) }),
    favorites: [],
  }
}

pub fn limit_of(exponents: [Int], side: Side, bound: Str) -> Limit {
  Limit {
    text: "{exponents} {side.name} {bound}",
    exponents: vector_of(exponents),
    side,
    bound: scale_of(bound),
    real: Scale.one(),
  }
}

pub type Exponent = Int where -2 <= it <= 2

// A limit on four quantities, for a test to draw. Its bound is a power of 6.
pub data DrawnLimit { exponents: [Exponent; 4], side: Side, sixes: Exponent }

pub fn limits_of(drawn: [DrawnLimit]) -> List<Limit> {
  drawn.map(each => limit_of(each.exponents.map(n => Int(n)), each.side, "6^{each.sixes}"))
}
