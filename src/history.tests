import random
import ./generated
import ./reference

test "it stops at the first new match after the time, and remembers every site" (seed: u64) {
  var rng = random.new(seed)
  rules = generated.random_rules(edit rng)
  model = generated.random_model(edit rng, rules)
  form = model.shapes[rng.below(model.shapes.size)].piece.form
  var recorded = Simulation(model, seed), plain = Simulation(model, seed)
  formation = run_until_formed(edit recorded, form, after: 0.1, until: 0.4)

  var graphs: List<List<mixture.Molecule>> = [plain.mixture.molecules], formed = List<List<Size>>()
  while formed.is_empty() and plain.fire_by(0.4) is some(firing) {
    if firing.time >= 0.1 {
      formed = reference.all_matches(form, plain.mixture.molecules)
        .filter(chosen => not reference.is_match(form, graphs[graphs.size - 1], chosen))
    }

    graphs.push(copy plain.mixture.molecules)
  }

  expect (formation is none) == formed.is_empty()
  found = formation else return
  expect formed.has(found.molecules) and found.history.events.size == graphs.size - 1
  for event, graph in graphs {
    for molecule, recalled in graph {
      for site, expected in recalled.sites {
        expect found.history.site_before(event, Place { molecule, site }) == expected
      }
    }
  }
}
