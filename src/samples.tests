// Molecules and patterns for the other tests.
import ./kinds { Kind }
import ./notation
import ./pattern { Pattern }

const declarations: List<Text> = [`A(x, y, s{u, p})`, `B(x, y, s{u, p})`]

pub fn sample_kinds() -> List<Kind> {
  declarations.map(declaration => {
    var input = notation.scanner(declaration)
    notation.read_kind(edit input, [])
  })
}

pub fn pattern_of(source: Str) -> Pattern {
  var input = notation.scanner(source)
  found = notation.read_pattern(edit input, sample_kinds())
  input.expect_end()
  found
}
