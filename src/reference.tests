// Slow and obvious versions of matching and rewriting, which share no logic with the real ones.
import ./locality { Locality }
import ./mixture { Molecule, Place }
import ./pattern { Part, Pattern, Test }

// Whether these molecules will do for the pattern's first parts. A bond to a later part is left for
// when that part is chosen.
fn matches_so_far(wanted: Pattern, graph: [Molecule], chosen: [Size]) -> Bool {
  for at, molecule in chosen {
    part = wanted.parts[at]
    if chosen[..at].has(molecule) or graph[molecule].kind != part.kind { return false }
    for test in part.tests {
      site = graph[molecule].sites[test.site]
      has_link = match test.link {
        none => true
        some(:free) => site.partner is none
        some(:bound) => site.partner is not none
        some(:to(end)) if end.molecule >= chosen.size => true
        some(:to(end)) => site.partner == Place { molecule: chosen[end.molecule], site: end.site }
      }

      if not has_link or (test.state is not none and test.state != site.state) { return false }
    }
  }

  true
}

pub fn is_match(wanted: Pattern, graph: [Molecule], chosen: [Size]) -> Bool {
  chosen.size == wanted.parts.size and matches_so_far(wanted, graph, chosen)
}

// Tries every molecule for every part. The matches are sorted.
pub fn all_matches(wanted: Pattern, graph: [Molecule]) -> List<List<Size>> {
  var choices: List<List<Size>> = [[]]
  for _ in wanted.parts {
    choices = choices
      .flat_map(chosen => List.filled_by(graph.size, next => chosen + [Size(next)]))
      .filter(chosen => matches_so_far(wanted, graph, chosen))
  }

  choices
}

// Makes the chosen molecules look like a rule's right side, and drops each bond that lost an end.
pub fn rewritten(graph: [Molecule], right: Pattern, chosen: [Size]) -> List<Molecule> {
  var next = copy graph
  for at, part in right.parts {
    for test in part.tests {
      edit site = next[chosen[at]].sites[test.site]
      if test.state is some(state) { site.state = state }
      if test.link == :free { site.partner = none }
      if test.link is some(:to(end)) {
        site.partner = Place { molecule: chosen[end.molecule], site: end.site }
      }
    }
  }

  for molecule in 0..next.size {
    for site in 0..next[molecule].sites.size {
      end = next[molecule].sites[site].partner else continue
      if next[end.molecule].sites[end.site].partner != Place { molecule, site } {
        next[molecule].sites[site].partner = none
      }
    }
  }

  next
}

fn tests_on(side: Pattern, at: Size, chosen: [Size]) -> List<Test> {
  var tests = copy side.parts[at].tests
  for edit test in tests {
    if edit test.link is some(:to(end)) { end.molecule = chosen[end.molecule] }
  }

  tests
}

// Two matches are the same if they ask the same of each molecule, and do the same to it.
pub fn roles(
  left: Pattern,
  right: Pattern,
  chosen: [Size],
) -> List<(Size, List<Test>, List<Test>)> {
  List
    .filled_by(
      chosen.size,
      at => (chosen[at], tests_on(left, at, chosen), tests_on(right, at, chosen)),
    )
    .sorted_by(role => role.0)
}

pub fn distinct_matches(
  left: Pattern,
  right: Pattern,
  graph: [Molecule],
  wanted: Locality? = none,
) -> i128 {
  matches = all_matches(left, graph).filter(chosen => is_of_sort(wanted, left, graph, chosen))
  Set.of(matches.map(chosen => roles(left, right, chosen))).size
}

// Returns the molecules that a path of at most this many bonds joins to any of these.
pub fn reached(from: [Size], max_bonds: Int, graph: [Molecule]) -> Set<Size> {
  var found = Set.of(from)
  for _ in 0..min(max_bonds, graph.size) {
    for molecule in found.keys() {
      found.extend(graph[molecule].sites.filter_map(site => site.partner?.molecule))
    }
  }

  found
}

// Whether a match is of the sort that a rule takes. One piece is all that the pattern's bonds join
// to its first part, and the other is the rest.
pub fn is_of_sort(wanted: Locality?, left: Pattern, graph: [Molecule], chosen: [Size]) -> Bool {
  Locality { sort, max_bonds } = wanted else return true
  var first = Set.of([chosen[0]])
  for _ in left.parts {
    for at, part in left.parts {
      for test in part.tests {
        if test.link is some(:to(end)) and first.has(chosen[end.molecule]) { first.add(chosen[at]) }
      }
    }
  }

  near = reached(first.keys(), max_bonds, graph)
  chosen.any(molecule => not first.has(molecule) and near.has(molecule)) == (sort is :local)
}

pub fn all_orders(size: Int) -> List<List<Size>> {
  var orders: List<List<Size>> = [[]]
  for next in 0..size {
    orders = orders.flat_map(
      order => List.filled_by(next + 1, at => order[..at] + [Size(next)] + order[at..])
    )
  }

  orders
}

// Writes the same pattern with each part moved to its position in `order`.
pub fn reordered(written: Pattern, order: [Size]) -> Pattern {
  var moved = copy written
  for at, part in written.parts {
    moved.parts[order[at]] = Part { kind: part.kind, tests: tests_on(written, at, order) }
  }

  moved
}
