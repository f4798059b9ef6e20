import random
import ./generated
import ./model { Model }
import ./pieces
import ./reference
import ./samples { pattern_of }

fn expect_first_formation(model: Model, form: Pattern, seed: u64) {
  var recorded = Simulation(model, seed), plain = Simulation(model, seed)
  formation = run_until_formed(edit recorded, form, after: 0.1, until: 0.4)

  var graphs: List<List<mixture.Molecule>> = [plain.mixture.molecules], formed = List<List<Size>>()
  while formed.is_empty() and plain.fire_by(0.4) is some(firing) {
    if firing.time >= 0.1 {
      formed = reference.all_matches(form, plain.mixture.molecules)
        .filter(chosen => not reference.is_match(form, graphs[graphs.size - 1], chosen))
    }

    graphs.push(copy plain.mixture.molecules)
  }

  expect (formation is none) == formed.is_empty()
  found = formation else return
  expect formed.has(found.molecules) and found.history.events.size == graphs.size - 1
  for event, graph in graphs {
    for molecule, recalled in graph {
      for site, expected in recalled.sites {
        expect found.history.site_before(event, Place { molecule, site }) == expected
      }
    }
  }
}

test "it stops at the first new match after the time, and remembers every site" (seed: u64) {
  var rng = random.new(seed)
  rules = generated.random_rules(edit rng)
  sample = generated.random_model(edit rng, rules)
  expect_first_formation(sample, sample.shapes[rng.below(sample.shapes.size)].piece.form, seed)
}

test "it notices a long shape that's completed far from its root" (seed: u64) {
  var rng = random.new(seed)
  rules = generated.random_rules(edit rng)
  chain = pattern_of(`A(s{u})` + " * {rng.between(3, 4)} by x to y")
  expect_first_formation(generated.random_model(edit rng, rules), pieces.split(chain)[0].form, seed)
}
