// Random mixtures and rules. They're small, and mostly of one kind of molecule, so that matches
// often overlap and are often symmetric.
import random { Rng }
import ./locality { Locality, Sort }
import ./mixture { Mixture, Place }
import ./model { Model, Shape, Start }
import ./pattern { Link, Part, Pattern, Test }
import ./pieces
import ./rule { Rule }
import ./samples
import ./schedule { Timed }

pub data Sides { left: Pattern, right: Pattern, locality: Locality? = none }

// Returns the plain rule and the local one that a local rate makes of these sides.
pub fn Sides.of_each_sort(self, max_bonds: Int) -> List<Sides> {
  Sort.all.map(sort => Sides { ..self, locality: Locality { sort, max_bonds } })
}

// Returns parts whose tests only say what's mentioned, and not yet how.
fn outline(edit rng: Rng, size: Int, mention_chance: F64) -> Pattern {
  var parts = List<Part>()
  for _ in 0..size {
    var tests = List<Test>()
    for site in 0..3 {
      state: Size? = if site == 2 and rng.chance(mention_chance) { 0 } else { none }
      link: Link? = if rng.chance(mention_chance) { :free } else { none }
      if state is not none or link is not none { tests.push(Test { site, state, link }) }
    }

    parts.push(Part { kind: if rng.chance(0.2) { 1 } else { 0 }, tests })
  }

  Pattern { parts }
}

// Chooses the states, and joins some of the free sites in pairs.
fn filled_in(edit rng: Rng, take draft: Pattern) -> Pattern {
  var free = List<Place>()
  for molecule, edit part in draft.parts {
    for edit test in part.tests {
      if test.state is not none { test.state = Size(rng.below(2)) }
      if test.link == :free { free.push(Place { molecule, site: test.site }) }
    }
  }

  rng.shuffle(edit free)
  for pair in free.chunks(2) {
    if pair is [one, other] and rng.chance(0.5) { draft.join(one, other) }
  }

  draft
}

pub fn random_sides(edit rng: Rng) -> Sides {
  size = rng.between(1, 4)
  var left = outline(edit rng, size, mention_chance: 0.4), right = copy left
  for molecule, edit part in left.parts {
    for at, edit test in part.tests {
      if test.link is none or not rng.chance(0.15) { continue }
      test.link = :bound
      if rng.chance(0.5) { right.parts[molecule].tests[at].link = :bound }
    }
  }

  Sides { left: filled_in(edit rng, left), right: filled_in(edit rng, right) }
}

// A ring of one kind of molecule, whose third sites differ in small ways or not at all.
pub fn nearly_symmetric(edit rng: Rng) -> Pattern {
  var ring = samples.pattern_of("A(x[1], y[1]) * {rng.between(2, 4)} by x to y")
  states: [Size?; 3] = [none, 0, 1]
  links: [Link?; 3] = [none, :free, :bound]
  usual = Test { site: 2, state: states[rng.below(3)], link: links[rng.below(3)] }
  for edit part in ring.parts {
    var test = copy usual
    if rng.chance(0.2) { test.state = states[rng.below(3)] }
    if rng.chance(0.2) { test.link = links[rng.below(3)] }
    if test.state is not none or test.link is not none { part.put(test) }
  }

  // Half of them have their bonds dealt out again.
  if rng.chance(0.5) {
    var ends = List.filled_by(2 * ring.parts.size, at => Place { molecule: at / 2, site: at % 2 })
    if ring.parts.size == 4 {
      ends.append(List.filled_by(4, molecule => Place { molecule, site: 2 }))
    }

    rng.shuffle(edit ends)
    for pair in ends.chunks(2) { ring.join(pair[0], pair[1]) }
  }

  ring
}

fn bystanders(edit rng: Rng, planted: Pattern) -> Pattern {
  others = outline(edit rng, 6 - planted.parts.size, mention_chance: 0.8)
  filled_in(edit rng, others)
}

// The mixture has a copy of `planted`, since a large pattern seldom matches by chance.
pub fn random_mixture(edit rng: Rng, planted: Pattern) -> Mixture {
  var mixture = Mixture()
  planted.add_to(edit mixture, samples.sample_kinds())
  bystanders(edit rng, planted).add_to(edit mixture, samples.sample_kinds())
  mixture
}

// A few assemblies, with branches and rings.
pub fn random_tangle(edit rng: Rng) -> Mixture {
  var mixture = Mixture()
  for _ in 0..rng.between(1, 3) {
    size = rng.between(1, 9)
    var draft = filled_in(edit rng, outline(edit rng, size, mention_chance: 0.9))
    for later in 1..size {
      one = Place { molecule: later - 1, site: Size(rng.below(3)) }
      other = Place { molecule: later, site: Size(rng.below(3)) }
      is_bound = [one, other].any(
        place => draft.parts[place.molecule].test_of(place.site)?.link is some(:to(_))
      )

      if not is_bound { draft.join(one, other) }
    }

    draft.add_to(edit mixture, samples.sample_kinds())
  }

  mixture
}

const common_pieces: List<Text> = [
  "A()",
  "A(x[.])",
  "A(y[_])",
  `A(s{u})`,
  "B()",
  "A(x[1]), A(y[1])",
  "A(x[1]), A(x[1])",
  "A(s[1]), A(y[1])",
  "A() * 3 by x to y",
]

// A connected form that a random mixture often has.
pub fn common_form(edit rng: Rng) -> Pattern {
  pieces.split(samples.pattern_of(common_pieces[rng.below(common_pieces.size)]))[0].form
}

// How many bonds the path of a local match may have.
pub fn random_limit(edit rng: Rng) -> Int {
  if rng.chance(0.3) { locality.any_length } else { rng.between(1, 4) }
}

// Random rules, and some simple ones that keep the mixture moving.
pub fn random_rules(edit rng: Rng) -> List<Sides> {
  var rules = List.filled_by(3, _ => random_sides(edit rng))
  for (one, other) in [(`A(s{u})`, `A(s{p})`), ("A(x[.]), A(y[.])", "A(x[1]), A(y[1])")] {
    (left, right) = (samples.pattern_of(one), samples.pattern_of(other))
    rules.extend([Sides { left, right }, Sides { left: right, right: left }])
  }

  rules
}

// The same, but each rule with two pieces is a plain rule and a local one.
pub fn tethered_rules(edit rng: Rng) -> List<Sides> {
  signal = Sides {
    left: samples.pattern_of(`A(s{p}), A(s{u})`),
    right: samples.pattern_of(`A(s{p}), A(s{p})`),
  }

  (random_rules(edit rng) + [signal]).flat_map(sides => {
    if pieces.split(sides.left).size != 2 { return [sides] }
    sides.of_each_sort(random_limit(edit rng))
  })
}

// The model's shapes are what its rules make.
pub fn random_model(edit rng: Rng, rules: [Sides]) -> Model {
  planted = rules[0].left
  Model {
    kinds: samples.sample_kinds(),
    starts: [planted, bystanders(edit rng, planted)].map(contents => Start { copies: 1, contents }),
    rules: rules.map(sides => Rule("random", sides.left, sides.right, 1.0, sides.locality)),
    shapes: rules
      .flat_map(sides => pieces.split(sides.right))
      .map(piece => Shape { name: "made", piece }),
  }
}

// Rules with one piece, whose matches are symmetric, compete, make new matches or change nothing.
const awkward_rules: List<(Text, Text)> = [
  ("A(x[1]), A(x[1])", "A(x[1]), A(x[1])"),
  ("A(x[1], y[1]) * 2 by x to y", "A(x[1], y[1]) * 2 by x to y"),
  ("A(x[_])", "A(x[.])"),
  (`A(x[1], s{u}), A(y[1], s{u})`, `A(x[1], s{p}), A(y[1], s{p})`),
  (`A(x[1], s{p}), A(y[1], s{u})`, `A(x[1], s{u}), A(y[1], s{p})`),
]

// Random rules, with more that a timed statement can fire.
pub fn rules_to_time(edit rng: Rng) -> List<Sides> {
  rules = if rng.chance(0.5) { tethered_rules(edit rng) } else { random_rules(edit rng) }
  rules + awkward_rules.map(((left, right)) => Sides {
    left: samples.pattern_of(left),
    right: samples.pattern_of(right),
  })
}

// Statements in no order, at just five times from 0 to `until`, so that there are ties.
pub fn random_timed(edit rng: Rng, rules: [Sides], until: F64) -> List<Timed> {
  List
    .filled_by(20, _ => Timed {
      time: until * F64(rng.below(5)) / 4.0,
      rule: rng.below(rules.size),
    })
    .filter(timed => pieces.split(rules[timed.rule].left).size == 1)
}
