import random { Rng }
import ./generated
import ./history { Event }
import ./mixture { Mixture }
import ./steps { Use }

fn step_at(event_id: Size) -> Step {
  Step { event_id, event: Event { time: 0.0, rule: 0, molecules: [] }, uses: Map() }
}

// Makes and breaks bonds at random, and returns the last release of each bond that's gone.
fn churn(edit bonds: Replay, edit rng: Rng) -> Map<Bond, Size> {
  var released = Map<Bond, Size>()
  for event in 0..rng.below(120) {
    ends = List.filled_by(2, _ => Place {
      molecule: rng.below(bonds.start.molecules.size),
      site: rng.below(3),
    })

    held = bonds.partner(ends[0])
    if held is none and (ends[0] == ends[1] or bonds.partner(ends[1]) is not none) { continue }

    bond = Bond(ends[0], held else ends[1])
    var step = step_at(event)
    for (place, partner) in [(bond.one, bond.other), (bond.other, bond.one)] {
      var use = Use { before: :bond(place, none), after: :bond(place, partner) }
      if held is not none { swap(edit use.before, edit use.after) }
      step.uses[:bond(place)] = use
    }

    bonds.advance(step)
    if held is none { _ = released.swap_remove(bond) } else { released[bond] = event }
  }

  released
}

// Lists each bond from both of its ends.
fn present_bonds(bonds: Replay) -> List<Bond> {
  List
    .filled_by(3 * bonds.start.molecules.size, at => Place { molecule: at / 3, site: at % 3 })
    .filter_map(place => bonds.partner(place).map(end => Bond(place, end)))
}

// Whether a path that ends on the last of `visited` can go on to molecule 1 by these bonds.
fn has_path(bonds: [Bond], visited: [Size], entry: Place?, max_bonds: Int) -> Bool {
  molecule = visited[visited.size - 1]
  molecule == 1
    or (visited.size <= max_bonds and bonds.any(bond => {
      (near, far) = bond.ends_from(molecule)
      near.molecule == molecule
        and near != entry
        and not visited.has(far.molecule)
        and has_path(bonds, visited + [far.molecule], far, max_bonds)
    }))
}

// Unlike a path from molecule 0 to molecule 1, a trail may pass through a molecule twice.
fn has_trail(bonds: [Bond], max_bonds: Int) -> Bool {
  var entries = Set<Place>()
  for _ in 0..min(max_bonds, 30) {
    known = entries.keys()
    for (near, far) in bonds.flat_map(bond => [(bond.one, bond.other), (bond.other, bond.one)]) {
      if near.molecule == 0 or known.any(end => end.molecule == near.molecule and end != near) {
        entries.add(far)
      }
    }
  }

  entries.any(end => end.molecule == 1)
}

fn share_a_site(one: Bond, other: Bond) -> Bool { one.ends().any(end => other.ends().has(end)) }

test "a step's releases break every path that old bonds could make, with none to spare" (
  seed: u64,
) {
  var rng = random.new(seed), start = Mixture()
  for _ in 0..rng.between(2, 9) { start.add(0, 3) }
  var bonds = Replay(start)
  released = churn(edit bonds, edit rng)
  span = Span { from: [0], to: [1], max_bonds: generated.random_limit(edit rng) }
  if bonds.path(span) is not none { return }

  plain = PlainStep(step_at(120), span, bonds)
  listed = plain.needed_releases(cuts: []).map(release => release.bond)
  present = present_bonds(bonds)
  var gone = copy listed
  for bond in reverse released.keys().sorted_by(bond => released[bond]) {
    if gone.any(later => share_a_site(later, bond) and released[later] > released[bond]) {
      gone.push(bond)
    }
  }

  expect not has_path(
    present + released.keys().filter(bond => not gone.has(bond)),
    [0],
    none,
    span.max_bonds,
  )

  // A bond that ran from one side to the other is listed, whatever its sites hold now.
  bridges = plain.bridges().map(release => release.bond)
  for spared in listed.filter(bond => not bridges.has(bond)) {
    restored = released.keys().filter(bond => not listed.any(kept => {
      kept != spared and share_a_site(kept, bond) and released[kept] >= released[bond]
    }))

    expect has_trail(present + restored, span.max_bonds)
  }
}
