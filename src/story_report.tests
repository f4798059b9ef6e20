import random
import ./generated
import ./mixture { Molecule }
import ./pattern { Pattern }
import ./reference
import ./simulation { Simulation }
import ./story { tell }
import ./story_table { Row }

type Graph = List<Molecule>

fn printed_rows(formation: Formation, sample: Model) -> List<Row> {
  printed = describe("made", formation, tell(formation, sample.rules), sample)
  members = formation.molecules.sorted()
    .map(molecule => molecule_name(formation.history.start.molecules, molecule))
  expect printed.lines()[0].ends_with("from {members.join(", ")}")

  story_table.rows(printed)
}

test "a step needs the latest step to change what it tests, and not one that only looked" {
  sample = model.parse("""
    molecule A(s\{a, b, c, d}, flag\{down, up})
    start 1 A()
    rule one: A(s\{a}) -> A(s\{b}) @ 1
    rule two: A(s\{b}) -> A(s\{c}) @ 1
    rule look: A(s\{c}, flag\{down}) -> A(s\{c}, flag\{up}) @ 1e9
    rule three: A(s\{c}) -> A(s\{d}) @ 1
    rule close: A(s\{d}[.], flag[.]) -> A(s\{d}[1], flag[1]) @ 1
    shape done: A(flag\{up}[_])
    """)

  var run = Simulation(sample, seed: 1)
  formation = history.run_until_formed(edit run, sample.shapes[0].piece.form, 0.0, until: 99.0)
    else panic("the shape forms")

  // Only the shape asks for the flag, which the last step answers for.
  expect printed_rows(formation, sample).map(row => "{row.rule} {row.needs}")
    == ["one -", "two 1", "look 2", "three 2", "close 3,4"]
}

// `graphs` has the start, and then the result of each step so far.
fn needed_steps(tested: Pattern, molecules: [Size], graphs: [Graph]) -> List<Int> {
  var needed = List<Int>()
  for at, part in tested.parts {
    for test in part.tests {
      sites = graphs.map(graph => graph[molecules[at]].sites[test.site])
      now = sites[sites.size - 1]
      if test.state is not none
          and sites.find_last_where(site => site.state != now.state) is some(last) {
        needed.push(last + 1)
      }

      if test.link is not none
          and sites.find_last_where(site => site.partner != now.partner) is some(last) {
        needed.push(last + 1)
      }
    }
  }

  needed
}

fn molecule_name(graph: [Molecule], molecule: Size) -> Text {
  "{["A", "B"][graph[molecule].kind]}#{molecule + 1}"
}

fn site_name(graph: Graph, place: Place) -> Text {
  "{molecule_name(graph, place.molecule)}.{["x", "y", "s"][place.site]}"
}

// Lists each bond from both of its ends.
fn differences(before: Graph, after: Graph) -> List<Text> {
  var found = List<Text>()
  for molecule in 0..before.size {
    for site, was in before[molecule].sites {
      now = after[molecule].sites[site]
      name = site_name(before, Place { molecule, site })
      if now.state != was.state { found.push("{name} becomes {["u", "p"][now.state]}") }
      if now.partner == was.partner { continue }
      if was.partner is some(end) { found.push("{name} releases {site_name(before, end)}") }
      if now.partner is some(end) { found.push("{name} binds {site_name(before, end)}") }
    }
  }

  found.sorted()
}

fn from_both_ends(changes: Str) -> List<Text> {
  var found = List<Text>()
  for change in changes.split(',').filter(listed => not listed.is_empty()) {
    [one, verb, other] = change.words().list() else panic("a change has three words")
    found.push("{one} {verb} {other}")
    if verb != "becomes" { found.push("{other} {verb} {one}") }
  }

  found.sorted()
}

test "each row says what a replay of the story needs and changes" (seed: u64) {
  var rng = random.new(seed)
  rules = generated.random_rules(edit rng)
  sample = generated.random_model(edit rng, rules)
  form = sample.shapes[rng.below(sample.shapes.size)].piece.form
  var run = Simulation(sample, seed)
  formation = history.run_until_formed(edit run, form, after: 1.0, until: 3.0) else return

  events = tell(formation, sample.rules).steps.map(step => step.event)
  rows = printed_rows(formation, sample)
  expect rows.size == events.size

  var graphs: List<Graph> = [formation.history.start.molecules]
  for at, event in events {
    var needed = Set.of(needed_steps(rules[event.rule].left, event.molecules, graphs))
    if at == events.size - 1 {
      needed.extend(needed_steps(form, formation.molecules, graphs))
    }

    graphs.push(reference.rewritten(graphs[at], rules[event.rule].right, event.molecules))

    row = rows[at]
    expect row.number == "{at + 1}"
    expect row.time.to_float() is some(time) and (time / event.time - 1.0).abs() < 1e-5
    expect row.needed_steps() == needed.keys().sorted()
    expect from_both_ends(row.changes) == differences(graphs[at], graphs[at + 1])
  }
}

expect exact_time_text(0.0) == "0"
expect exact_time_text(0.1) == "0.1"
expect exact_time_text(0.1 + 0.2) == "0.30000000000000004"
expect exact_time_text(100_000.0) == "100000"
expect exact_time_text(1_000_000.0) == "1e+06"
expect exact_time_text(1_000_001.0) == "1000001"

test "any time reads back exactly from a heading" (bits: u64) {
  time = F64.from_bits(bits % F64.infinity().bits())
  expect exact_time_text(time).to_float() == time
}

expect digits_to_tell_apart([1.23456789]) == 6
expect digits_to_tell_apart([1.23456789, 1.23456789, 2.0]) == 6
expect digits_to_tell_apart([0.5, 1.0, 1.0000001, 2.0]) == 8
expect digits_to_tell_apart([1.0, 1.0 + F64.epsilon()]) == 17

// The first two differ at six digits and at eight, but not at the seven that the others need.
expect digits_to_tell_apart([1.0000049, 1.0000051]) == 6
expect digits_to_tell_apart([1.0000049, 1.0000051, 2.0, 2.000001]) == 8

// A head on a chain of links, each of which has a name. The head can only light the last link's
// lamp once no path joins them, and it has to be at a given stage by then.
fn lamp_rows(start: Str, rules: Str, stage: Str, seed: u64) -> List<Text> {
  sample = model.parse("""
    molecule Head(x, y, stage\{zero, one, two, three})
    molecule Link(x, y, name\{a, b, c}, lamp\{off, on})
    start 1 {start}
    {rules}
    rule light: Head(stage\{{stage}}), Link(name\{c}, lamp\{off})
             -> Head(stage\{{stage}}), Link(name\{c}, lamp\{on}) @ 0.01 local 0
    shape lit: Link(lamp\{on})
    """)

  var run = Simulation(sample, seed)
  formation = history.run_until_formed(edit run, sample.shapes[0].piece.form, 0.0, until: 1e6)
    else panic("the shape forms")

  printed = describe("lit", formation, tell(formation, sample.rules), sample)
  story_table.rows(printed).map(row => "{row.rule} {row.needs}")
}

// A rule that changes one link, and moves the head on from one stage to the next.
fn staged(name: Str, before: Str, after: Str, from: Str, to: Str) -> Text {
  "rule {name}: Head(stage\{{from}}), {before} -> Head(stage\{{to}}), {after} @ 1\n"
}

const chain = `Head(x[1]), Link(y[1], x[2]), Link(name{b}, y[2], x[3]), Link(name{c}, y[3])`

const ring =
  `Head(x[1], y[4]), Link(y[1], x[2]), Link(name{b}, y[2], x[3]), Link(name{c}, y[3], x[4])`

const snap_a = `rule snap: Link(name{a}, x[_]) -> Link(name{a}, x[.]) @ 1 `

test "a plain step needs a release for each path" {
  rules = snap_a + `rule snap2: Link(name{c}, x[_]) -> Link(name{c}, x[.]) @ 1`
  rows = lamp_rows(ring, rules, "zero", u64(each(0..5)))
  expect rows.sorted() == ["light 1,2", "snap -", "snap2 -"]
}

test "a plain step needs a release that the story has anyway" {
  rules = snap_a + staged("arm", `Link(name{a}, x[.])`, `Link(name{a}, x[.])`, "zero", "one")
  expect lamp_rows(chain, rules, "one", seed: 1) == ["snap -", "arm 1", "light 1,2"]
}

test "a plain step needs the release, and not what the freed site did next" {
  rules = snap_a
    + staged("cap", `Link(name{a}, x[.], lamp[.])`, `Link(name{a}, x[1], lamp[1])`, "zero", "one")
    + staged("uncap", `Link(lamp[_])`, `Link(lamp[.])`, "one", "two")
  expect lamp_rows(chain, rules, "two", seed: 1) == ["snap -", "cap 1", "uncap 2", "light 1,3"]
}

test "of two releases on one path, a plain step needs one" {
  rules = snap_a
    + `rule snap2: Link(name{b}, x[_], y[.]) -> Link(name{b}, x[.], y[.]) @ 1 `
    + staged("arm", `Link(name{b}, x[.])`, `Link(name{b}, x[.])`, "zero", "one")
  expect lamp_rows(chain, rules, "one", seed: 1) == ["snap -", "snap2 1", "arm 2", "light 1,3"]
}

test "a plain step needs the release of a bond that the story made, and no other" {
  apart = `Head(y[2]), Link(y[2]), Link(name{c})`
  rules = `rule dock: Head(x[.], stage{zero}), Link(name{c}, x[.]) -> Head(x[1], stage{one}), Link(name{c}, x[1]) @ 1 `
    + `rule drop: Head(y[_], stage{one}) -> Head(y[.], stage{two}) @ 1 `
    + `rule leave: Head(x[_], stage{two}) -> Head(x[.], stage{two}) @ 1`
  expect lamp_rows(apart, rules, "two", seed: 1) == ["dock -", "drop 1", "leave 1,2", "light 2,3"]
}
