import scan
import ./formula
import ./limit { Limit, Side }
import ./model { Setup }
import ./scale { Scale }
import ./vector { vector_of }

pub fn scale_of(text: Str) -> Scale {
  var input = scan.new(text)
  factors = formula.read(edit input, :numbers)
  input.expect_end()
  Scale.of(factors)
}

// Describes the quantities a, b, c and so on. A given of "?" is to be solved for.
pub fn setup_of(givens: [Str]) -> Setup {
  Setup {
    names: List.filled_by(givens.size, at => "abcdefgh"[at..at + 1]),
    givens: givens.map(given => if given == "?" { none } else { some(scale_of(given)) }),
    favorites: [],
  }
}

pub fn limit_of(exponents: [Int], side: Side, bound: Str) -> Limit {
  Limit {
    text: "{exponents} {side.name} {bound}",
    exponents: vector_of(exponents),
    side,
    bound: scale_of(bound),
    real: Scale.one(),
  }
}
