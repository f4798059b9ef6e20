import random
import ./generated
import ./pieces
import ./reference
import ./rule { Rule }
import ./samples { mixture_of, pattern_of }

fn root_count(source: Str, start: Str) -> Int {
  var census = Census()
  form_id = census.track(pieces.split(pattern_of(source))[0].form, mixture_of(start))
  census.roots[form_id].size
}

test "a chain doesn't match by going around a shorter ring" {
  ring = "A(x[1], y[2]), A(x[2], y[1])"
  expect root_count("A(x[1]), A(y[1])", ring) == 2
  expect root_count("A(x[1]), A(y[1], x[2]), A(y[2])", ring) == 0
}

test "a ring doesn't match a longer ring" {
  expect root_count("A(x[1], y[2]), A(x[2], y[1])", "A(x[1], y[2]), A(x[2], y[3]), A(x[3], y[1])")
    == 0
}

test "after each firing, the mixture and the roots are the reference's" (seed: u64) {
  var rng = random.new(seed)
  rules = List.filled_by(4, _ => generated.random_sides(edit rng))
  var mixture = generated.random_mixture(edit rng, rules[0].left), census = Census()
  for side in rules.flat_map(sides => [sides.left, sides.right]) {
    for piece in pieces.split(side) { _ = census.track(piece.form, mixture) }
  }

  for turn in 0..8 {
    sides = rules[turn % rules.size]
    chosen = rng.choice(reference.all_matches(sides.left, mixture.molecules)) else continue
    expected = reference.rewritten(mixture.molecules, sides.right, chosen)
    changed = Rule("random", sides.left, sides.right, 1.0).fire(edit mixture, chosen)
    expect mixture.molecules == expected

    census.update(mixture, changed)
    for form_id, roots in census.roots {
      fresh = reference.all_matches(census.form(form_id), mixture.molecules)
      expect roots.keys().sorted() == fresh.map(molecules => molecules[0])
    }
  }
}
