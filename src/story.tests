import random
import ./generated { Sides }
import ./paths { Bond }
import ./reference
import ./model
import ./pieces
import ./samples
import ./schedule { Timed }
import ./simulation { Simulation }
import ./story_report
import ./story_table
import ./written { LocalRate, WrittenModel }

fn first_shape_formed(parsed: model.Model, seed: u64, after: F64 = 0.0) -> Formation {
  var run = Simulation(parsed, seed)
  history.run_until_formed(edit run, parsed.shapes[0].piece.form, after, until: 1e6)
    else panic("the shape forms")
}

// Returns the rules in the story of the model's first shape.
fn story_of(source: Str, seed: u64, after: F64 = 0.0) -> List<Text> {
  parsed = model.parse(source)
  formation = first_shape_formed(parsed, seed, after)
  story = tell(formation, parsed.rules)
  expect all_lasted(story, formation.history)
  story.steps.map(step => parsed.rules[step.event.rule].name)
}

// Returns each slot that this step changes, with each step that needs that change.
fn needs_of_step(at: Int, story: Story) -> List<(Slot, Size)> {
  var found = List<(Slot, Size)>()
  for slot, change in story.steps[at].uses {
    if change.before == change.after { continue }
    for later in story.steps[at + 1..] {
      use = later.uses.get(slot) else continue
      found.push((slot, later.event_id))
      if use.before != use.after { break }
    }

    // A plain step needs a release until the same bond is made again.
    :bond(place, some(partner)) = change.before else continue
    for later in story.steps[at + 1..] {
      if story.released_for(later).has(Bond(place, partner)) { found.push((slot, later.event_id)) }
      if later.uses.get(slot)?.after == change.before { break }
    }
  }

  found
}

// Whether every step but the last made a change that lasted. It looks at each firing in between.
fn all_lasted(story: Story, run: History) -> Bool {
  expect story.steps.all(step => run.events[step.event_id] == step.event)
  every at in 0..story.steps.size - 1 {
    needs_of_step(at, story).any(((slot, needed)) => {
      made = story.steps[at].event_id
      every event in made + 1..=needed {
        slot.fact_before(event, run) != slot.fact_before(made, run)
      }
    })
  }
}

fn can_fire(sides: Sides, graph: [mixture.Molecule], molecules: [Size]) -> Bool {
  reference.is_match(sides.left, graph, molecules)
    and reference.is_of_sort(sides.locality, sides.left, graph, molecules)
}

// Whether each step can fire in turn from the start, and the last one completes the assembly.
fn forms_assembly(story: Story, formation: Formation, rules: [Sides]) -> Bool {
  var graph = copy formation.history.start.molecules, was_formed = false
  for step in story.steps {
    sides = rules[step.event.rule]
    if not can_fire(sides, graph, step.event.molecules) { return false }
    was_formed = reference.is_match(formation.form, graph, formation.molecules)
    graph = reference.rewritten(graph, sides.right, step.event.molecules)
  }

  not was_formed and reference.is_match(formation.form, graph, formation.molecules)
}

fn expect_true_story(rules: [Sides], edit rng: random.Rng, seed: u64, timed: [Timed] = []) {
  sample = model.Model { ..generated.random_model(edit rng, rules), timed }
  form = sample.shapes[rng.below(sample.shapes.size)].piece.form
  var run = Simulation(sample, seed)
  formation = history.run_until_formed(edit run, form, after: 1.0, until: 3.0) else return

  story = tell(formation, sample.rules)
  expect every at in 1..story.steps.size { story.steps[at - 1].event_id < story.steps[at].event_id }
  expect story.steps.last()?.event_id == formation.history.events.size - 1
  expect forms_assembly(story, formation, rules)
  expect all_lasted(story, formation.history)
}

test "a story's steps really happened and lasted, and they alone form the assembly" (seed: u64) {
  var rng = random.new(seed)
  expect_true_story(generated.random_rules(edit rng), edit rng, seed)
}

test "with local rates, each step is also of its sort when the story is replayed" (seed: u64) {
  var rng = random.new(seed)
  expect_true_story(generated.tethered_rules(edit rng), edit rng, seed)
}

test "a story is just as true if some of its steps were timed, and share a time" (seed: u64) {
  var rng = random.new(seed)
  rules = generated.rules_to_time(edit rng)
  timed = generated.random_timed(edit rng, rules, until: 1.0)
  expect_true_story(rules, edit rng, seed, timed)
}

// Leaves out one step, and the later ones that then have no match.
fn without_step(story: Story, skipped: Int, formation: Formation, rules: [Sides]) -> Story {
  var graph = copy formation.history.start.molecules, kept = List<Step>()
  for at, step in story.steps {
    sides = rules[step.event.rule]
    if at == skipped or not can_fire(sides, graph, step.event.molecules) { continue }
    graph = reference.rewritten(graph, sides.right, step.event.molecules)
    kept.push(step)
  }

  Story { ..story, steps: kept }
}

fn without_unneeded_steps(take story: Story) -> Story {
  for at in reverse 0..story.steps.size - 1 {
    if needs_of_step(at, story).is_empty() { _ = story.steps.remove(at) }
  }

  story
}

// A story keeps the partner that a [_] really had, though a replay would accept another. So this
// only holds for rules without one.
test "without any one step, a story can't reach its end by steps that lasted" (seed: u64) {
  var rng = random.new(seed)
  rules = generated.random_rules(edit rng)
    .filter(sides => sides.left.parts.all(part => part.tests.all(test => test.link != :bound)))
  sample = generated.random_model(edit rng, rules)
  form = pieces.split(samples.pattern_of(`A(s{p}) * 3 by x to y`))[0].form
  var run = Simulation(sample, seed)
  formation = history.run_until_formed(edit run, form, after: 2.0, until: 4.0) else return

  story = tell(formation, sample.rules)
  expect forms_assembly(story, formation, rules)
  expect all_lasted(story, formation.history)
  for skipped in 0..story.steps.size - 1 {
    shorter = without_step(story, skipped, formation, rules)
    expect shorter.steps.last() != story.steps.last()
      or not forms_assembly(shorter, formation, rules)
      or not all_lasted(without_unneeded_steps(shorter), formation.history)
  }
}

const enzyme = """
  molecule Enzyme(grip)
  molecule Foot(grip, s\{idle, ready})
  molecule Track(dock)
  start 1 Enzyme()
  start 200 Foot(), Track()
  rule hold: Enzyme(grip[.]), Foot(grip[.]) <-> Enzyme(grip[1]), Foot(grip[1]) @ 1, 100
  rule prime: Foot(grip[_], s\{idle}) -> Foot(grip[_], s\{ready}) @ 10
  rule dock: Foot(grip[.], s\{ready}[.]), Track(dock[.]) -> Foot(grip[.], s\{ready}[1]), Track(dock[1]) @ 0.1
  shape docked: Track(dock[_])
  """

test "a story leaves out what a shared enzyme did for others" {
  expect story_of(enzyme, u64(each(0..10)), after: 10.0)
    == ["hold", "prime", "hold.reverse", "dock"]
}

test "a random walk's story leaves out the steps that were walked back" {
  source = """
    molecule Foot(sole)
    molecule Track(prev, next, dock)
    start 1 Foot(sole[1]), Track(dock[1], next[2]), Track(prev[2]) * 12 by next to prev
    rule hop: Foot(sole[1]), Track(dock[1], next[2]), Track(prev[2], dock[.])
          <-> Foot(sole[1]), Track(dock[.], next[2]), Track(prev[2], dock[1]) @ 1, 1
    shape arrived: Track(dock[_], next[.])
    """

  expect story_of(source, u64(each(0..10))) == List<Text>.filled(12, "hop")
}

test "a walker that has wandered round a ring is told to go one way round, and only once" {
  source = """
    molecule Foot(sole)
    molecule Track(prev, next, dock, mark\{plain, goal})
    start 1 Foot(sole[1]), Track(prev[5], dock[1], next[2]),
            Track(prev[2], next[3]) * 4 by next to prev, Track(prev[3], mark\{goal}, next[4]),
            Track(prev[4], next[5]) * 4 by next to prev
    rule hop: Foot(sole[1]), Track(dock[1], next[2]), Track(prev[2], dock[.])
          <-> Foot(sole[1]), Track(dock[.], next[2]), Track(prev[2], dock[1]) @ 1, 1
    shape arrived: Track(dock[_], mark\{goal})
    """

  // The last hop may reach the goal from its far side, which takes two more.
  story = story_of(source, u64(each(0..30)), after: 100.0)
  expect story.count(name => name == story[0]) - story.count(name => name != story[0]) == 5
  expect story[..story.size - 1].all(name => name == story[0])
}

// Each mark needs a visit from an enzyme, and the firing that ends the story may end a third visit.
test "a story leaves out the visits in which an enzyme did nothing" {
  source = """
    molecule Enzyme(grip)
    molecule Cargo(grip, a\{u, p}, b\{u, p})
    start 5 Enzyme()
    start 20 Cargo()
    rule hold: Enzyme(grip[.]), Cargo(grip[.]) <-> Enzyme(grip[1]), Cargo(grip[1]) @ 1, 10
    rule mark_a: Cargo(grip[_], a\{u}) -> Cargo(grip[_], a\{p}) @ 1
    rule mark_b: Cargo(grip[_], b\{u}) -> Cargo(grip[_], b\{p}) @ 1
    shape marked: Cargo(grip[.], a\{p}, b\{p})
    """

  expect story_of(source, u64(each(0..10)), after: 20.0).count(name => name == "hold") <= 3
}

fn two_footed_walker(back_rate: Int) -> Text {
  feet = "Foot(hip[1], sole[2]), Foot(hip[1], sole"
  """
    molecule Foot(hip, sole)
    molecule Track(prev, next, dock)
    start 1 {feet}[.]), Track(dock[2], next[3]), Track(prev[3]) * 12 by next to prev
    rule front: {feet}[.]), Track(dock[2], next[3]), Track(prev[3], dock[.])
            <-> {feet}[4]), Track(dock[2], next[3]), Track(prev[3], dock[4]) @ 1, 1
    rule back: {feet}[.]), Track(dock[2], prev[3]), Track(next[3], dock[.])
           <-> {feet}[4]), Track(dock[2], prev[3]), Track(next[3], dock[4]) @ {back_rate}, 1
    shape arrived: Track(dock[_], next[.])
    """
}

test "a two-footed walker that slips has a story of 12 landings and the 11 lifts between them" {
  expect story_of(two_footed_walker(back_rate: 0), u64(each(0..10))).join(" ")
    == "front" + " back.reverse front".repeat(11)
}

// Only the last time that each of those 23 steps was taken can have lasted. Even that may not have,
// if the walker went on until that foot lifted, and then came back.
test "a two-footed random walk's story is those 23 steps, whenever they lasted" {
  parsed = model.parse(two_footed_walker(back_rate: 1))
  var direct_seeds = List<Int>()
  for seed in 0..10 {
    formation = first_shape_formed(parsed, u64(seed))
    var last_taken = Map<(Size, List<Size>), Size>()
    for at, event in formation.history.events {
      if parsed.rules[event.rule].name is "front" | "back.reverse" {
        last_taken[(event.rule, event.molecules)] = at
      }
    }

    events = last_taken.values().sorted()
    direct = Story { steps: events.map(event => steps.step_of(formation, parsed.rules, event)) }
    story = tell(formation, parsed.rules)
    expect direct.steps.size == 23 and all_lasted(story, formation.history)
    expect (story == direct) == all_lasted(direct, formation.history)
    if story == direct { direct_seeds.push(seed) }
  }

  expect direct_seeds == [1, 2, 6]
}

test "a story has the step that freed a site without naming it" {
  source = """
    molecule Foot(sole, s\{new, used})
    molecule Track(dock, s\{new, used})
    start 1 Foot(), Track()
    rule land: Foot(sole[.], s\{new}), Track(dock[.], s\{new})
            -> Foot(sole[1], s\{used}), Track(dock[1], s\{used}) @ 1
    rule lift: Foot(sole[_]) -> Foot(sole[.]) @ 1
    rule mend: Track(dock[.], s\{used}[.]) -> Track(dock[1], s\{used}[1]) @ 1
    rule renew: Track(s\{used}[_]) -> Track(s\{new}[_]) @ 1
    shape renewed: Track(s\{new}[_])
    """

  expect story_of(source, seed: 1) == ["land", "lift", "mend", "renew"]
}

const nicker = """
  molecule Enzyme(grip)
  molecule Track(prev, next, dock, mark\{whole, cut})
  start 1 Enzyme()
  start 3 Track() * 5 by next to prev
  rule board: Enzyme(grip[.]), Track(prev[.], dock[.]) <-> Enzyme(grip[1]), Track(prev[.], dock[1]) @ 1, 5
  rule nick: Enzyme(), Track(mark\{whole}) -> Enzyme(), Track(mark\{cut}) @ 0 local 0.1 within 3
  shape cut: Track(mark\{cut})
  """

test "a local step needs the bond that joined its pieces, and no earlier visit" {
  expect story_of(nicker, u64(each(0..10))) == ["board", "nick.local"]
}

// The ends are five bonds apart until the bridge is built, and then they're one.
test "a local step needs a path that's within its limit, though a longer one was always there" {
  source = """
    molecule T(prev, next, arm, mark\{whole, cut})
    start 1 T() * 6 by next to prev
    rule bridge: T(prev[.], arm[.]), T(next[.], arm[.]) -> T(prev[.], arm[1]), T(next[.], arm[1]) @ 1
    rule nick: T(prev[.]), T(next[.], mark\{whole}) -> T(prev[.]), T(next[.], mark\{cut}) @ 0 local 1 within 4
    shape cut: T(mark\{cut})
    """

  expect story_of(source, seed: 1) == ["bridge", "nick.local"]
}

// Links join, part and pass a signal on, with a rate for each sort. They start in chains and a
// ring, so a signal is often plain only because of a release.
fn signal_model(edit rng: random.Rng) -> (model.Model, List<Sides>) {
  var links = WrittenModel(`start 1 A(s{p}), A(x[1], y[1]) * 4 by x to y, A() * 4 by x to y`)
  for (left, right) in [("A(x[1]), A(y[1])", "A(x[.]), A(y[.])"), (`A(s{p})`, `A(s{u})`)] {
    links.add_rule(left, right, rate: 0.1 + rng.float())
  }

  for (left, right) in [
    ("A(x[.]), A(y[.])", "A(x[1]), A(y[1])"),
    (`A(s{p}), A(s{u})`, `A(s{p}), A(s{p})`),
  ] {
    rate = 0.1 + rng.float()
    max_bonds = generated.random_limit(edit rng)
    links.add_rule(left, right, rate, LocalRate { rate: F64(rng.below(2)), max_bonds })
  }

  (links.parse(shapes: [`A(s{p}) * 3 by x to y`]), links.rules)
}

fn signal_run(seed: u64) -> (Formation, model.Model, List<Sides>)? {
  var rng = random.new(seed)
  (sample, rules) = signal_model(edit rng)
  var run = Simulation(sample, seed)
  form = sample.shapes[0].piece.form
  (
    try history.run_until_formed(edit run, form, after: rng.float() * 3.0, until: 5.0),
    sample,
    rules,
  )
}

test "among links that join and part, a story's steps are of their sorts, and lasted" (seed: u64) {
  (formation, sample, rules) = signal_run(seed) else return
  story = tell(formation, sample.rules)
  expect forms_assembly(story, formation, rules)
  expect all_lasted(story, formation.history)
}

// Whether a local step still finds the path that the story chose for it. Another might do as well.
fn keeps_paths(story: Story, formation: Formation, rules: [Sides]) -> Bool {
  var graph = copy formation.history.start.molecules
  for step in story.steps {
    is_as_needed = step.uses.all((slot, use) => {
      slot.fact_of(graph[slot.place().molecule].sites[slot.place().site]) == use.before
    })

    if not is_as_needed { return false }
    graph = reference.rewritten(graph, rules[step.event.rule].right, step.event.molecules)
  }

  true
}

// In seeds 494 and 3098, a release that was added early on is made needless by later ones. About
// one seed in 3,000 has a step that only another choice among a path's releases would have spared.
test "a story has no release that its plain steps could do without" {
  set_time_limit(120s)
  seed = u64(each(List.filled_by(300, at => at) + [494, 3098]))
  (formation, sample, rules) = signal_run(seed) else return
  story = tell(formation, sample.rules)
  for skipped in 0..story.steps.size - 1 {
    shorter = without_step(story, skipped, formation, rules)
    expect shorter.steps.last() != story.steps.last()
      or not forms_assembly(shorter, formation, rules)
      or not keeps_paths(shorter, formation, rules)
      or not all_lasted(without_unneeded_steps(shorter), formation.history)
  }
}

// Replays just a step and those that its row says it needs, and those that they need.
fn needs_are_enough(
  at: Int,
  story: Story,
  needs: [List<Int>],
  start: [mixture.Molecule],
  rules: [Sides],
) -> Bool {
  var needed = Set.of(needs[at]), graph = copy start
  for earlier in reverse 0..at {
    if needed.has(earlier) { needed.extend(needs[earlier]) }
  }

  for earlier in needed.keys().sorted() {
    event = story.steps[earlier].event
    graph = reference.rewritten(graph, rules[event.rule].right, event.molecules)
  }

  can_fire(rules[story.steps[at].event.rule], graph, story.steps[at].event.molecules)
}

fn expect_enough_needs(seed: u64) {
  (formation, sample, rules) = signal_run(seed) else return
  story = tell(formation, sample.rules)
  rows = story_table.rows(story_report.describe("lit", formation, story, sample))
  needs = rows.map(row => row.needed_steps().map(number => number - 1))
  for at in 0..story.steps.size {
    expect needs_are_enough(at, story, needs, formation.history.start.molecules, rules)
  }
}

test "the steps that a row says it needs are enough to make it of its sort" (seed: u64) {
  expect_enough_needs(seed)
}

test "a step needs a release on a path that was broken twice, even if a site was used again" {
  expect_enough_needs(each(335, 608, 1802, 2475))
}
