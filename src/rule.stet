// A rule turns a match of its left side into a match of its right side.
part proofs/rule

import ./amount { Amount }
import ./locality { Locality }
import ./mixture { Mixture, Place }
import ./pattern { Link, Part, Pattern, Test, is_at, locate }
import ./pieces { Piece }

pub type Rate = Amount

// The places are in the rule's left side.
type Action = release(Place) | bind(Place, Place) | set_state(Place, Size)

// With a local rate, the two pieces of a rule's left side, and which of their matches it takes.
pub data Pairing { pieces: [Piece; 2], locality: Locality }

pub type Rule {
  pub readonly name: Text,
  pub readonly rate: Rate,
  pub readonly pairing: Pairing?,  // If it's none, the rule takes matches of either sort.
  pub readonly left: Pattern,
  right: ProofOnly<Pattern>,
  // How many matches of the left side are one and the same match of the rule.
  pub readonly symmetry: i128,
  // If the left side is one piece, the parts that those symmetries put in the first one's place.
  twins: List<Size>,
  actions: List<Action>,
}
  claim every action in @actions { action.is_within(@left) }
  claim are_sides(@left, @right) and is_plan(@actions, @left, @right)
  claim if @pairing is some(paired) { paired.pieces[..] == pieces.split(@left) }

pub table RuleError   | message: Str {
  different_molecules | "both sides need the same molecules, in the same order"
  different_sites     | "a site's state or bond has to be given on both sides or on neither"
  unknown_partner     | "[_] can only be on the right if it's on the left too"
  too_symmetric       | "it has too many symmetries to count"
  not_two_pieces      | "a local rate needs a left side of exactly two pieces"
}

spec fn Action.is_within(self, left: Pattern) -> Bool {
  match self {
    :release(place) | :set_state(place, _) => left.names(place)
    :bind(one, other) => left.names(one) and left.names(other)
  }
}

fn mentions(test: Test) -> (Size, Bool, Bool) { (test.site, test.state is none, test.link is none) }

fn check_sides(left: Pattern, right: Pattern) {
  claim if succeeds { have_same_sites(left, right) }

  if left.parts.map(part => part.kind) != right.parts.map(part => part.kind) {
    fail RuleError.different_molecules
  }

  for molecule, before in left.parts {
    after = right.parts[molecule]
    if before.tests.map(mentions) != after.tests.map(mentions) { fail RuleError.different_sites }
    for at, test in after.tests {
      if test.link == :bound and before.tests[at].link != :bound { fail RuleError.unknown_partner }
    }
  }
}

// Releases come first, so that a site is free by the time that it takes a new partner.
fn actions_between(left: Pattern, right: Pattern) -> List<Action> {
  proved require are_sides(left, right)
  claim every action in result { action.is_within(left) }
  claim is_plan(result, left, right)

  proof pattern.each_test_is_found(left)
  proof pattern.each_test_is_found(right)
  proof new_bonds_go_both_ways(left, right)
  var releases = List<Action>(), others = List<Action>(), first_ends = Set<Place>()
  spec var done: [Place] = []
  for molecule, part in left.parts {
    invariant every end in first_ends { left.names(end) }
    invariant every named: Place {
      if left.names(named) and named.molecule < molecule { done.has(named) }
    }

    invariant is_plan_for(done, releases, others, first_ends, left, right)

    for at, before in part.tests {
      invariant every action in releases + others { action.is_within(left) }
      invariant every end in first_ends { left.names(end) }
      invariant every named: Place {
        if left.names(named) and named.molecule < molecule { done.has(named) }
      }

      invariant every test in part.tests[..at] { done.has(Place { molecule, site: test.site }) }
      invariant is_plan_for(done, releases, others, first_ends, left, right)

      after = right.parts[molecule].tests[at]
      place = Place { molecule, site: before.site }
      prove left.test_at(place) == before and right.test_at(place) == after
      spec done = done + [place]
      if after.state != before.state and after.state is some(state) {
        others.push(:set_state(place, state))
      }

      if after.link == before.link { continue }
      if before.link != :free { releases.push(:release(place)) }
      some(:to(other)) = after.link else continue
      if first_ends.has(other) { others.push(:bind(other, place)) } else { first_ends.add(place) }
    }
  }

  proof plan_is_complete(done, releases, others, first_ends, left, right)
  releases + others
}

fn renumbered(test: Test, side: Size) -> Test {
  link: Link? = match test.link {
    some(:to(other)) => :to(Place { ..other, site: 2 * other.site + side })
    else => test.link
  }

  Test { site: 2 * test.site + side, state: test.state, link }
}

// Puts both sides on the same parts, the left on even sites and the right on odd ones. A symmetry
// of the result is a symmetry of both sides at once, and so of the rule.
fn overlay(left: Pattern, right: Pattern) -> Pattern {
  var both = copy left
  for molecule, edit part in both.parts {
    part.tests = part.tests.map(test => renumbered(test, side: 0))
    for test in right.parts[molecule].tests { part.put(renumbered(test, side: 1)) }
  }

  both
}

fn pairing_of(left: Pattern, locality: Locality) -> Pairing {
  [first, second] = pieces.split(left) else fail RuleError.not_two_pieces
  Pairing { pieces: [first, second], locality }
}

pub fn Rule.new(
  name: Str,
  left: Pattern,
  right: Pattern,
  rate: Rate,
  locality: Locality? = none,
) -> Rule {
  require left.is_well_formed() and right.is_well_formed()
  claim if succeeds { result.left == left and result.right == right }

  check_sides(left, right)
  pairing = locality.map(wanted => pairing_of(left, wanted))
  both = overlay(left, right)
  symmetry = pieces.symmetry(both) else fail RuleError.too_symmetric
  Rule {
    name,
    rate,
    pairing,
    left,
    right: proof_only(right),
    symmetry,
    twins: if symmetry > 1 and pieces.is_one_piece(left) {
      pieces.twins_of_first(both)
    } else {
      []
    },
    actions: actions_between(left, right),
  }
}

// Of the matches of a connected left side that are the same match of the rule, this is true of one.
pub fn Rule.is_canonical(self, molecules: [Size]) -> Bool {
  @twins.all(twin => molecules[0] < molecules[twin])
}

// Whether the rule names this site of the mixture, when it's matched to these molecules.
spec fn Rule.names(self, molecules: [Size], place: Place) -> Bool {
  any at in 0..molecules.size {
    molecules[at] == place.molecule and @left.names(Place { molecule: at, site: place.site })
  }
}

// Whether the rule changes the bond of this site of the mixture.
spec fn Rule.rebinds(self, molecules: [Size], place: Place) -> Bool {
  any named: Place {
    is_at(named, molecules, place) and @left.test_at(named).link != @right.test_at(named).link
  }
}

// Whether each site of these molecules has gone from `before` to what the right side says.
pub spec fn Rule.has_rewritten(self, before: Mixture, after: Mixture, molecules: [Size]) -> Bool {
  every named: Place {
    if named.molecule < molecules.size {
      wanted = @right.test_at(named)
      place = Place { ..named, molecule: molecules[named.molecule] }
      (was, now) = (before.partner_at(place), after.partner_at(place))
      after.state_at(place) == (wanted.state else before.state_at(place)) and match wanted.link {
        some(:free) => now is none
        some(:to(other)) => now is some(end) and is_at(other, molecules, end)
        // The bond stays, unless the rule breaks it from its other end.
        some(:bound) | none => now
          == if was is some(end) and @rebinds(molecules, end) { none } else { was }
      }
    }
  }
}

// Rewrites a match of the left side, and returns the sites that it changed.
pub fn Rule.fire(self, edit mixture: Mixture, molecules: [Size]) -> List<Place> {
  claim mixture.has_molecules_of(old mixture)
  claim if @left.is_match(old mixture, molecules) {
    @has_rewritten(old mixture, mixture, molecules)
  }

  // A site that the rule doesn't name keeps its state. It keeps its bond too, except that it may
  // lose one to a site that the rule names.
  claim every place: Place {
    @names(molecules, place) or mixture.state_at(place) == (old mixture).state_at(place)
  }

  claim every place: Place {
    before = (old mixture).partner_at(place)
    after = mixture.partner_at(place)
    @names(molecules, place)
      or after == before
      or (after is none and before is some(partner) and @names(molecules, partner))
  }

  // No change goes unreported, which the match counts rely on.
  claim every place: Place {
    result.has(place)
      or (mixture.state_at(place) == (old mixture).state_at(place)
        and mixture.partner_at(place) == (old mixture).partner_at(place))
  }

  var changed = List<Place>()
  for at, action in @actions {
    invariant if pattern.are_distinct(molecules) {
      has_states_from(@actions[..at], old mixture, mixture, molecules)
    }

    invariant has_bonds_from(@actions[..at], old mixture, mixture, molecules)

    match action {
      :release(named) => {
        place = locate(named, molecules)
        partner = mixture.site(place).partner else continue  // Its other end was released first.
        mixture.release(place)
        changed.extend([place, partner])
      }
      :bind(one, other) => {
        ends = [locate(one, molecules), locate(other, molecules)]
        mixture.bind(ends[0], ends[1])
        changed.extend(ends)
      }
      :set_state(named, state) => {
        place = locate(named, molecules)
        mixture.set_state(place, state)
        changed.push(place)
      }
    }
  }

  prove if @left.is_match(old mixture, molecules) {
    @has_rewritten(old mixture, mixture, molecules)
  } by {
    plan_gives_right_side(self, old mixture, mixture, molecules)
  }

  changed
}
