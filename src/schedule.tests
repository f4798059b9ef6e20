// These tests follow schedules through whole simulations.
import random
import ./generated { Sides }
import ./model { Model }
import ./reference
import ./simulation { Firing, Simulation }

const last_time = 0.5

fn random_timed_model(seed: u64) -> (Model, List<Sides>) {
  var rng = random.new(seed)
  rules = generated.rules_to_time(edit rng)
  timed = generated.random_timed(edit rng, rules, last_time)
  (Model { ..generated.random_model(edit rng, rules), timed }, rules)
}

fn firings_of(sample: Model, seed: u64, until: F64) -> List<Firing> {
  var run = Simulation(sample, seed), firings = List<Firing>()
  while run.fire_by(until) is some(firing) { firings.push(firing) }
  firings
}

// Follows one statement's firings, which may come in any order.
fn expect_statement(edit run: Simulation, timed: Timed, sides: Sides) {
  Sides { left, right, .. } = sides
  var unfired = reference.all_matches(left, run.mixture.molecules)
  while unfired.any(chosen => reference.is_match(left, run.mixture.molecules, chosen)) {
    graph = run.mixture.molecules
    firing = run.fire_by(timed.time) else panic("a match was left out")
    expect firing.time == timed.time and firing.rule == timed.rule
    expect unfired.has(firing.molecules) and reference.is_match(left, graph, firing.molecules)
    expect run.mixture.molecules == reference.rewritten(graph, right, firing.molecules)

    fired = reference.roles(left, right, firing.molecules)
    unfired.retain(chosen => reference.roles(left, right, chosen) != fired)
  }
}

test "each statement in turn fires once on each match that it found, unless that's spoiled" (
  seed: u64,
) {
  (sample, rules) = random_timed_model(seed)
  var run = Simulation(sample, seed), times = sample.timed.map(timed => F64(timed.time)).sorted()
  times.dedup()
  for time in times {
    if time > 0.0 { run.run_until(F64.from_bits(time.bits() - 1)) }
    for timed in sample.timed {
      if timed.time == time { expect_statement(edit run, timed, rules[timed.rule]) }
    }

    expect run.fire_by(time) is none
  }
}

test "firings are in order of time, and neither pauses nor shapes change them" (seed: u64) {
  (sample, _) = random_timed_model(seed)
  var paused = Simulation(sample, seed), firings = List<Firing>()
  for time in [0.0, 0.1, 0.125, 0.125, 0.3, last_time] {
    while paused.fire_by(time) is some(firing) { firings.push(firing) }
  }

  expect firings.map(firing => firing.time).is_sorted()
  expect firings == firings_of(Model { ..sample, shapes: [] }, seed, last_time)
}

test "before its first statement, a run is the same as it is without any" (seed: u64) {
  (sample, _) = random_timed_model(seed)
  late = Model { ..sample, timed: sample.timed.filter(timed => timed.time >= 0.25) }
  expect firings_of(late, seed, last_time).filter(firing => firing.time < 0.25)
    == firings_of(Model { ..sample, timed: [] }, seed, until: 0.25)
}
