import ./generated
import ./reference

const pairing = "rule pair: A(x[.]), A(x[.]) <-> A(x[1]), A(x[1])"

fn simulation_of(statements: Str) -> Simulation {
  Simulation(model.parse(`molecule A(x, s{u, p, q}) ` + statements), seed: 1)
}

// Whether a count is within four standard deviations of what that many trials should give.
fn is_likely(count: i128, trials: F64, chance: F64) -> Bool {
  (F64(count) - trials * chance).abs() < 4.0 * (trials * chance * (1.0 - chance)).sqrt()
}

test "each firing rewrites a real match, and then every count equals a fresh one" (seed: u64) {
  var rng = random.new(seed)
  rules = generated.random_rules(edit rng)
  var run = Simulation(generated.random_model(edit rng, rules), seed)
  for _ in 0..6 {
    before = run.mixture.molecules
    firing = run.fire_by(F64.infinity()) else break
    after = run.mixture.molecules
    expect reference.is_match(rules[firing.rule].left, before, firing.molecules)
    expect after == reference.rewritten(before, rules[firing.rule].right, firing.molecules)
    for at, sides in rules {
      expect run.match_count(at) == reference.distinct_matches(sides.left, sides.right, after)
    }

    for at, shape in run.model.shapes {
      form = shape.piece.form
      expect run.shape_count(at) == reference.distinct_matches(form, form, after)
    }
  }
}

test "five molecules make ten pairs, and stop at two dimers" {
  var run = simulation_of("start 5 A() {pairing} @ 1, 0 shape dimer: A(x[1]), A(x[1])")
  expect run.match_count(0) == 10

  run.run_until(F64.infinity())
  expect run.match_count(0) == 0 and run.match_count(1) == 2 and run.shape_count(0) == 2
}

test "molecules decay exponentially, and competing rules share them by rate" {
  var run = simulation_of(
    `start 20000 A() rule slow: A(s{u}) -> A(s{p}) @ 1 rule fast: A(s{u}) -> A(s{q}) @ 3 `
      + `shape p: A(s{p}) shape q: A(s{q})`
  )

  for time in [0.1, 0.25, 1.0] {
    run.run_until(time)
    decayed = 1.0 - (-4.0 * time).exp()
    expect is_likely(run.shape_count(0), trials: 20_000.0, chance: decayed / 4.0)
    expect is_likely(run.shape_count(1), trials: 20_000.0, chance: decayed * 3.0 / 4.0)
  }
}

// Three molecules have three pairs to join and then one bond to break, so the odds are 3 × 2 to 4.
test "a symmetric rule fires at its rate for each distinct match" {
  var run = simulation_of("start 3 A() {pairing} @ 2, 4 shape dimer: A(x[1]), A(x[1])")
  var times_paired: i128 = 0
  for time in 1..=5000 {
    run.run_until(F64(time))
    times_paired += run.shape_count(0)
  }

  expect is_likely(times_paired, trials: 5000.0, chance: 0.6)
}

test "neither pauses nor shapes change a run" (seed: u64) {
  var rng = random.new(seed)
  rules = generated.random_rules(edit rng)
  with_shapes = generated.random_model(edit rng, rules)
  var watched = Simulation(with_shapes, seed)
  var unwatched = Simulation(Model { ..with_shapes, shapes: [] }, seed)
  for time in [0.0, 0.1, 0.2, 0.5] { watched.run_until(time) }
  unwatched.run_until(0.5)
  expect watched.mixture == unwatched.mixture and watched.upcoming == unwatched.upcoming
}

test "numbers that are too large stop the run" {
  crowd = "A()" + ", A()".repeat(12)
  expect simulation_of("start 1000 A() rule r: {crowd} -> {crowd} @ 1") fails Overflow.matches
  expect simulation_of("start 9 A() {pairing} @ 1e308, 1") fails Overflow.rates
}
