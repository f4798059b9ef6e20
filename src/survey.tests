import random
import ./generated
import ./reference

expect List.filled_by(4, position => nth_except(position, [3, 0, 2])) == [1, 4, 5, 6]

test "an assembly's pairs are counted and numbered as a search from each one sorts them" (
  seed: u64,
) {
  var rng = random.new(seed)
  mixture = generated.random_tangle(edit rng)
  graph = mixture.molecules
  forms = [generated.common_form(edit rng), generated.common_form(edit rng)]
  max_bonds = generated.random_limit(edit rng)
  found = Assembly(mixture, Size(rng.below(graph.size)))
  [firsts, seconds] = forms.map(form => {
    reference.all_matches(form, graph).filter(chosen => found.molecules.has(chosen[0]))
  }) else panic("there are two forms")

  var local = List<[Size; 2]>(), plain = List<[Size; 2]>(), clashes = 0
  for first in firsts {
    for second in seconds {
      if Set.of(first).has_any(Set.of(second)) {
        clashes += 1
      } else if reference.reached(first, max_bonds, graph).has_any(Set.of(second)) {
        local.push([first[0], second[0]])
      } else {
        plain.push([first[0], second[0]])
      }
    }
  }

  var survey = Survey(found, forms, max_bonds, mixture)
  expect survey.counts() == Counts { firsts: firsts.size, local: local.size, clashes }
  expect List.filled_by(local.size, index => survey.pair_at(:local, index)).sorted() == local
  expect List.filled_by(plain.size, index => survey.pair_at(:plain, index)).sorted() == plain
}
