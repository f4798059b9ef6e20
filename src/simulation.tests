import ./generated { Sides }
import ./locality { any_length }
import ./reference
import ./samples { pattern_of }
import ./written { LocalRate, WrittenModel }

const pairing = "rule pair: A(x[.]), A(x[.]) <-> A(x[1]), A(x[1])"

fn simulation_of(statements: Str) -> Simulation {
  Simulation(model.parse(`molecule A(x, s{u, p, q}) ` + statements), seed: 1)
}

// Whether a count is within four standard deviations of what that many trials should give.
fn is_likely(count: i128, trials: F64, chance: F64) -> Bool {
  (F64(count) - trials * chance).abs() < 4.0 * (trials * chance * (1.0 - chance)).sqrt()
}

// Fires until there have been this many firings or nothing can fire, and returns their rules.
fn follow_with_reference(edit run: Simulation, rules: [Sides], firings: Int) -> List<Size> {
  var fired = List<Size>()
  loop {
    graph = run.mixture.molecules
    for at, sides in rules {
      expect run.match_count(at)
        == reference.distinct_matches(sides.left, sides.right, graph, sides.locality)
    }

    for at, shape in run.model.shapes {
      form = shape.piece.form
      expect run.shape_count(at) == reference.distinct_matches(form, form, graph)
    }

    if fired.size == firings { return fired }
    firing = run.fire_by(F64.infinity()) else return fired
    Sides { left, right, locality } = rules[firing.rule]
    expect reference.is_match(left, graph, firing.molecules)
    expect reference.is_of_sort(locality, left, graph, firing.molecules)
    expect run.mixture.molecules == reference.rewritten(graph, right, firing.molecules)
    fired.push(firing.rule)
  }
}

test "each firing rewrites a real match, and then every count equals a fresh one" (seed: u64) {
  var rng = random.new(seed)
  rules = generated.random_rules(edit rng)
  var run = Simulation(generated.random_model(edit rng, rules), seed)
  _ = follow_with_reference(edit run, rules, firings: 20)
}

test "a rule fires on a match of its sort, and then each sort's count is fresh" (seed: u64) {
  var rng = random.new(seed)
  rules = generated.tethered_rules(edit rng)
  var run = Simulation(generated.random_model(edit rng, rules), seed)
  _ = follow_with_reference(edit run, rules, firings: 20)
}

test "every count is fresh after each timed firing too" (seed: u64) {
  var rng = random.new(seed)
  rules = generated.rules_to_time(edit rng)
  timed = generated.random_timed(edit rng, rules, until: 0.2)
  var run = Simulation(Model { ..generated.random_model(edit rng, rules), timed }, seed)
  _ = follow_with_reference(edit run, rules, firings: 20)
}

test "counts stay fresh through 1,000 firings of a random model with 12 molecules" {
  set_time_limit(120s)
  seed = u64(each(0..20))
  var rng = random.new(seed)
  rules = generated.random_rules(edit rng)
  var sample = generated.random_model(edit rng, rules)
  for edit start in sample.starts { start.copies = 2 }
  var run = Simulation(sample, seed)
  expect follow_with_reference(edit run, rules, firings: 1000).size == 1000
}

// Chains grow, break, trade tails and close into rings, and a mark travels along them.
const polymer_rules: List<(Text, Text, F64)> = [
  ("A(x[.]), A(y[.])", "A(x[1]), A(y[1])", 1.0),
  ("A(x[_])", "A(x[.])", 0.5),
  ("A(x[1]), A(y[1]), A(x[.])", "A(x[.]), A(y[1]), A(x[1])", 0.1),
  ("A(x[.], y[.]) * 3 by x to y", "A(x[1], y[1]) * 3 by x to y", 20.0),
  (`A(x[1], s{p}), A(y[1], s{u})`, `A(x[1], s{u}), A(y[1], s{p})`, 2.0),
]

// These shapes are long, so a match is often made or lost far from its root.
const polymer_shapes: List<Text> = [
  "A() * 7 by x to y",
  "A(x[1], y[1]) * 3 by x to y",
  "A(x[1], y[1]) * 4 by x to y",
  `A(x[1], s{p}), A(y[1], x[2], s{u}) * 3 by x to y, A(y[2], s{p})`,
]

test "counts stay fresh through 3,000 firings among chains and rings of 30 molecules" {
  set_time_limit(120s)
  var polymers = WrittenModel(`start 22 A() start 8 A(s{p})`)
  for (left, right, rate) in polymer_rules { polymers.add_rule(left, right, rate) }

  var run = Simulation(polymers.parse(polymer_shapes), seed: 1)
  var fired = Set<Size>(), seen = Set<Size>()
  for _ in 0..300 {
    fired.extend(follow_with_reference(edit run, polymers.rules, firings: 10))
    for shape in 0..polymer_shapes.size {
      if run.shape_count(shape) > 0 { seen.add(shape) }
    }
  }

  expect fired.size == polymer_rules.size and seen.size == polymer_shapes.size
}

// Closing a ring or breaking a chain changes the sort of matches that are far from the firing.
test "each sort's count stays fresh through 1,000 firings among chains and rings" {
  set_time_limit(120s)
  max_bonds = each(1, 3, any_length)
  var polymers = WrittenModel(`start 2 A() * 6 by x to y start 4 A(s{p})`)
  for (left, right, rate) in polymer_rules {
    has_two_pieces = pieces.split(pattern_of(left)).size == 2
    polymers.add_rule(
      left,
      right,
      rate,
      if has_two_pieces { LocalRate { rate, max_bonds } } else { none },
    )
  }

  var run = Simulation(polymers.parse(), seed: 1)
  fired = follow_with_reference(edit run, polymers.rules, firings: 1000)
  expect Set.of(fired).size == polymers.rules.size
}

test "five molecules make ten pairs, and stop at two dimers" {
  var run = simulation_of("start 5 A() {pairing} @ 1, 0 shape dimer: A(x[1]), A(x[1])")
  expect run.match_count(0) == 10

  run.run_until(F64.infinity())
  expect run.match_count(0) == 0 and run.match_count(1) == 2 and run.shape_count(0) == 2
}

test "molecules decay exponentially, and competing rules share them by rate" {
  var run = simulation_of(
    `start 20000 A() rule slow: A(s{u}) -> A(s{p}) @ 1 rule fast: A(s{u}) -> A(s{q}) @ 3 `
      + `shape p: A(s{p}) shape q: A(s{q})`
  )

  for time in [0.1, 0.25, 1.0] {
    run.run_until(time)
    decayed = 1.0 - (-4.0 * time).exp()
    expect is_likely(run.shape_count(0), trials: 20_000.0, chance: decayed / 4.0)
    expect is_likely(run.shape_count(1), trials: 20_000.0, chance: decayed * 3.0 / 4.0)
  }
}

// Three molecules have three pairs to join and then one bond to break, so the odds are 3 × 2 to 4.
test "a symmetric rule fires at its rate for each distinct match" {
  var run = simulation_of("start 3 A() {pairing} @ 2, 4 shape dimer: A(x[1]), A(x[1])")
  var times_paired: i128 = 0
  for time in 1..=5000 {
    run.run_until(F64(time))
    times_paired += run.shape_count(0)
  }

  expect is_likely(times_paired, trials: 5000.0, chance: 0.6)
}

// The Kolmogorov–Smirnov test, at a level that one exponential sample in a thousand would fail.
fn is_exponential(waits: [F64], rate: F64) -> Bool {
  size = F64(waits.size)
  for rank, wait in waits.sorted() {
    distance = (1.0 - (-rate * wait).exp() - (F64(rank) + 0.5) / size).abs() + 0.5 / size
    if not (distance < 1.95 / size.sqrt()) { return false }
  }

  waits.size >= 1000
}

// The time since the firing before, and the rule that ended it.
type Dwell { wait: F64, rule: Size }

test "a lone walker's dwell times are exponential, whichever rule ends them" {
  var run = simulation_of(
    `start 1 A() rule land: A(s{u}) -> A(s{p}) @ 0.5 `
      + `rule step: A(s{p}) -> A(s{u}) @ 3 rule slip: A(s{p}) -> A(s{u}) @ 1`
  )

  var now = 0.0
  dwells = List.filled_by(20_000, _ => {
    firing = run.fire_by(F64.infinity()) else panic("the walker never stops")
    Dwell { wait: firing.time - replace(edit now, firing.time), rule: firing.rule }
  })

  for rule, total_rate in [0.5, 4.0, 4.0] {
    expect is_exponential(
      dwells.filter(dwell => dwell.rule == rule).map(dwell => dwell.wait),
      total_rate,
    )
  }

  // A long wait to land says nothing about the wait after it.
  after_long = dwells.chunks(2).filter(pair => pair[0].wait > 2.0).map(pair => pair[1].wait)
  expect is_exponential(after_long, rate: 4.0)
}

// Four molecules make six pairs, and the two that are left make one.
test "over consecutive seeds, each wait is exponential at the activity of its moment" {
  sample = model.parse("molecule A(x) start 4 A() {pairing} @ 0.5, 0")
  var firsts = List<F64>(), seconds = List<F64>()
  for seed in 0..2000 {
    var run = Simulation(sample, u64(seed))
    times = List.filled_by(2, _ => run.fire_by(F64.infinity())?.time else panic("two pairs form"))
    firsts.push(times[0])
    seconds.push(times[1] - times[0])
  }

  expect is_exponential(firsts, rate: 3.0)
  expect is_exponential(seconds, rate: 0.5)
}

// These rules change nothing, so there are always 2 dimers at rate 3, and 3 pairs at rate 2.
test "each distinct match fires in proportion to its rule's rate" {
  var run = simulation_of(
    "start 2 A(x[1]), A(x[1]) start 3 A() rule dimer: A(x[1]), A(x[1]) -> A(x[1]), A(x[1]) @ 3 "
      + "rule idle: A() -> A() @ 0 rule pair: A(x[.]), A(x[.]) -> A(x[.]), A(x[.]) @ 2"
  )

  var firings = Map<List<Size>, Int>()
  while run.fire_by(1000.0) is some(firing) { firings.increment(firing.molecules.sorted()) }

  expect firings.keys().sorted() == [[0, 1], [2, 3], [4, 5], [4, 6], [5, 6]]
  trials = F64(firings.values().sum())
  for molecules, count in firings {
    expect is_likely(count, trials, chance: if molecules[0] < 4 { 3.0 / 12.0 } else { 2.0 / 12.0 })
  }
}

// The rule changes nothing. A chain of four has 3 neighboring pairs and 3 far ones, a chain of two
// has 1 pair, and 14 pairs are in different assemblies.
test "each match fires in proportion to the rate of its sort" {
  var run = Simulation(
    model.parse(
      "molecule A(x, y) start 1 A() * 4 by x to y, A() * 2 by x to y, A() "
        + "rule touch: A(), A() -> A(), A() @ 1 local 5 within 1"
    ),
    seed: 1,
  )

  var firings = Map<List<Size>, Int>()
  while run.fire_by(1000.0) is some(firing) { firings.increment(firing.molecules.sorted()) }

  expect firings.size == 21
  for molecules, count in firings {
    rate = if molecules is [0, 1] | [1, 2] | [2, 3] | [4, 5] { 5.0 } else { 1.0 }
    expect is_likely(count, trials: F64(firings.values().sum()), chance: rate / 37.0)
  }
}

test "neither pauses nor shapes change a run" (seed: u64, has_local_rates: Bool) {
  var rng = random.new(seed)
  rules = if has_local_rates {
    generated.tethered_rules(edit rng)
  } else {
    generated.random_rules(edit rng)
  }

  with_shapes = generated.random_model(edit rng, rules)
  var watched = Simulation(with_shapes, seed)
  var unwatched = Simulation(Model { ..with_shapes, shapes: [] }, seed)
  for time in [0.0, 0.1, 0.2, 0.5] { watched.run_until(time) }
  unwatched.run_until(0.5)
  expect watched.mixture == unwatched.mixture and watched.upcoming == unwatched.upcoming
}

test "numbers that are too large stop the run" {
  crowd = "A()" + ", A()".repeat(12)
  expect simulation_of("start 1000 A() rule r: {crowd} -> {crowd} @ 1") fails Overflow.matches
  expect simulation_of("start 9 A() {pairing} @ 1e308, 1") fails Overflow.rates
}

// Scaling by a power of two is exact.
test "the unit of time changes nothing in a run but its times" {
  scale = 2.0.powi(each(-200, -40, 40, 200))
  var plain = simulation_of("start 9 A() {pairing} @ 1, 3")
  var scaled = simulation_of("start 9 A() {pairing} @ {scale}, {3.0 * scale}")
  while plain.fire_by(10.0) is some(firing) {
    expect scaled.fire_by(10.0 / scale) == Firing { ..firing, time: firing.time / scale }
  }

  expect scaled.fire_by(10.0 / scale) is none
}

test "a rule's activity follows its matches, even past 64 bits" {
  crowd = "A()" + ", A()".repeat(7)
  run = simulation_of("start 1000 A() rule r: {crowd} -> {crowd} @ 0.5")
  expect run.match_count(0) == 24_115_080_524_699_431_125  // The ways to choose 8 of 1,000.
  expect run.activity(0) == 0.5 * 2.4115080524699431125e19
}

// The first wait was drawn at time 0, for a total rate that's nothing, far less or far more.
test "after a timed statement, the wait is exponential at the new activity" {
  sample = model.parse(
    `molecule A(s{u, p, q}) start 3 A() rule add: A(s{u}) -> A(s{p}) @ 0 at 1 fire add `
      + `rule use: A(s{p}) -> A(s{q}) @ 2 rule idle: A(s{u}) -> A(s{u}) @ `
      + each("0", "0.001", "20")
  )

  waits = List.filled_by(2000, seed => {
    var run = Simulation(sample, u64(seed))
    run.run_until(1.0)
    firing = run.fire_by(F64.infinity()) else panic("there's fuel to use")
    expect firing.rule == 1
    firing.time - 1.0
  })

  expect is_exponential(waits, rate: 6.0)
}

test "a timed rule still fires by its rate, before and after" {
  var run = simulation_of(
    `start 20000 A() rule add: A(s{u}) <-> A(s{p}) @ 1, 0 shape p: A(s{p}) `
      + "at 1 fire add at 2 fire add.reverse"
  )

  for time in [0.5, 2.5] {
    run.run_until(time)
    expect is_likely(run.shape_count(0), trials: 20_000.0, chance: 1.0 - (-0.5).exp())
  }
}

// Both ends of each chain of three want to mark its middle.
test "of two matches that compete at a set time, one fires, and each is as likely" {
  var run = Simulation(
    model.parse(
      `molecule A(x, y, s{u, p}) start 10000 A() * 3 by x to y `
        + `rule mark: A(x[1], s{u}), A(y[1], s{u}) -> A(x[1], s{p}), A(y[1], s{p}) @ 0 `
        + `at 1 fire mark shape first: A(y[.], s{p}) shape last: A(x[.], s{p})`
    ),
    seed: 1,
  )

  run.run_until(1.0)
  expect run.shape_count(0) + run.shape_count(1) == 10_000
  expect is_likely(run.shape_count(0), trials: 10_000.0, chance: 0.5)
}

test "a timed statement that finds no match leaves the run as it was" {
  source = "start 9 A() {pairing} @ 1, 3 " + `rule wash: A(s{p}) -> A(s{q}) @ 0`
  var plain = simulation_of(source), timed = simulation_of("{source} at 0 fire wash at 2 fire wash")
  while plain.fire_by(5.0) is some(firing) { expect timed.fire_by(5.0) == firing }
  expect timed.fire_by(5.0) is none
}

// At so late a time, a wait is far less than the gap to the next float.
test "no firing by rate comes between timed ones, however short its wait" {
  var run = simulation_of(
    `start 2 A() rule add: A(s{u}) -> A(s{p}) @ 0 rule look: A() -> A() @ 0 `
      + `rule use: A(s{p}) -> A(s{q}) @ 1 at 1e30 fire add at 1e30 fire look`
  )

  var fired = List<Size>()
  while run.fire_by(1e30) is some(firing) { fired.push(firing.rule) }
  expect fired == [0, 0, 1, 1]
  while run.fire_by(1e30.nextafter(2e30)) is some(firing) { fired.push(firing.rule) }
  expect fired == [0, 0, 1, 1, 2, 2]
}

test "a timed statement comes before a firing by rate that has exactly its time" {
  source = `start 1 A() rule use: A(s{u}) -> A(s{p}) @ 1 rule wash: A(s{u}) -> A(s{q}) @ 0`
  var plain = simulation_of(source)
  time = plain.fire_by(99.0)?.time else panic("it's used")
  var timed = simulation_of("{source} at {time} fire wash")
  expect timed.fire_by(99.0)?.rule == 1
}
