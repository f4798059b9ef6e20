import random
import ./generated
import ./reference
import ./rule { Rule }
import ./samples { pattern_of }

test "after each firing, the count is the reference's, whatever the pieces" (seed: u64) {
  var rng = random.new(seed)
  rules = generated.random_rules(edit rng)
  whole = rules[0].left
  var mixture = generated.random_mixture(edit rng, whole)
  var kept = Disjoint(pieces.split(whole).map(piece => piece.form), mixture)
  for _ in 0..20 {
    expect kept.count() == i128(reference.all_matches(whole, mixture.molecules).size)
    sides = rules[rng.below(rules.size)]
    chosen = rng.choice(reference.all_matches(sides.left, mixture.molecules)) else continue
    changed = Rule("random", sides.left, sides.right, 1.0).fire(edit mixture, chosen)
    kept.update(mixture, changed)
  }
}

test "a huge count is exact, or else there's none" {
  var mixture = Mixture()
  for _ in 0..1000 { mixture.add(0, 3) }
  expect Disjoint(List.filled(7, pattern_of("A()")), mixture).count() == 979_174_266_622_236_720_000
  expect Disjoint(List.filled(13, pattern_of("A()")), mixture).count() is none
}
