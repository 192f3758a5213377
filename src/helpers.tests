import scan
import ./formula
import ./scale { Scale }

pub fn scale_of(text: Str) -> Scale {
  var input = scan.new(text)
  factors = formula.read(edit input)
  input.expect_end()
  Scale.of(factors)
}
