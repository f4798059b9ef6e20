// Molecules and patterns for the other tests.
import ./kinds { Kind }
import ./mixture { Mixture }
import ./notation
import ./pattern { Pattern }

const declarations: List<Text> = [`A(x, y, s{u, p})`, `B(x, y, s{u, p})`]

pub fn sample_kinds() -> List<Kind> {
  declarations.map(declaration => {
    var input = notation.scanner(declaration)
    notation.read_kind(edit input, [])
  })
}

pub fn pattern_of(source: Str) -> Pattern {
  var input = notation.scanner(source)
  found = notation.read_pattern(edit input, sample_kinds())
  input.expect_end()
  found
}

pub fn mixture_of(source: Str) -> Mixture {
  var mixture = Mixture()
  pattern_of(source).add_to(edit mixture, sample_kinds())
  mixture
}
