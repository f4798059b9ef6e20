import random
import ./generated
import ./reference
import ./samples { pattern_of }

fn forms(source: Str) -> List<Pattern> { split(pattern_of(source)).map(piece => piece.form) }

test "bonds decide which parts are in one piece" {
  found = split(pattern_of("B(x[1]), B(), A(y[1])"))
  expect found.map(piece => piece.members) == [[2, 0], [1]]
}

test "a piece has one form, however it's written" {
  expect forms("A(x[1]), A(y[1], x[2]), B(x[2])") == forms("B(x[5]), A(x[5], y[3]), A(x[3])")
  expect forms("A(), B()") == forms("B(), A()")
  expect forms("A(x[1]), B(y[1])") != forms("A(y[1]), B(x[1])")
}

test "every order of a pattern's parts has the same forms, and the true symmetry" (seed: u64) {
  var rng = random.new(seed)
  whole = generated.nearly_symmetric(edit rng)
  rewritings =
    reference.all_orders(whole.parts.size).map(order => reference.reordered(whole, order))
  expected = split(whole).map(piece => piece.form)
  for other in rewritings {
    expect split(other).map(piece => piece.form) == expected
    expect is_one_piece(other) == (expected.size == 1)
    expect symmetry(other) == i128(rewritings.count(same => same == whole))
  }
}

expect symmetry(pattern_of("A(x[1]), A(y[1])")) == 1
expect symmetry(pattern_of("A(x[1]), A(x[1])")) == 2
expect symmetry(pattern_of(`A(x[1], s{u}), A(x[1])`)) == 1
expect symmetry(pattern_of("A(x[1], y[2]), A(x[2], y[3]), A(x[3], y[1])")) == 3
expect symmetry(pattern_of("A(), B(), A(), A()")) == 6
expect symmetry(pattern_of("A(x[1]), A(x[1]), A(x[2]), A(x[2])")) == 8
expect symmetry(pattern_of("A()" + ", A()".repeat(33))) is none
