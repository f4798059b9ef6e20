// Lists the ways in which matches of two patterns could share molecules.
import ./pattern { Link, Part, Pattern, Test }

// Returns a test that asks for what both do, or none if no site could pass both.
fn merged(one: Test, other: Test) -> Test? {
  if one.state is not none and other.state is not none and one.state != other.state { return none }

  link = match (one.link, other.link) {
    (none, _) | (some(:bound), some(:to(_))) => other.link
    (_, none) | (some(:to(_)), some(:bound)) => one.link
    else => if one.link == other.link { one.link } else { return none }
  }

  Test { site: one.site, state: one.state else other.state, link }
}

// All that's known of a bond to a part that has no position yet is that it's there.
fn moved(test: Test, positions: [Size]) -> Test {
  some(:to(other)) = test.link else return test
  if other.molecule >= positions.size { return Test { ..test, link: :bound } }
  Test { ..test, link: :to(pattern.locate(other, positions)) }
}

// Lays the first parts of `added` over `base` at these positions, or returns none if they conflict.
// A position past the end is a new part.
fn glued(take base: Pattern, added: Pattern, positions: [Size]) -> Pattern? {
  for at, position in positions {
    part = added.parts[at]
    if position == base.parts.size { base.parts.push(Part { kind: part.kind, tests: [] }) }

    edit target = base.parts[position]
    if target.kind != part.kind { return none }
    for test in part.tests {
      existing = target.test_of(test.site) else Test { site: test.site }
      target.put(try merged(existing, moved(test, positions)))
    }
  }

  base
}

// Each pair of a match of `base` and a match of `added` that share a molecule is exactly one match
// of one of the results.
pub fn between(base: Pattern, added: Pattern) -> List<Pattern> {
  var layouts: List<List<Size>> = [[]]
  for _ in added.parts {
    layouts = layouts.flat_map(positions => {
      next_new = base.parts.size + positions.count(position => position >= base.parts.size)
      choices = List.filled_by(base.parts.size, position => Size(position)) + [Size(next_new)]
      choices
        .filter(position => not positions.has(position))
        .map(position => positions + [position])
        .filter(longer => glued(copy base, added, longer) is not none)
    })
  }

  layouts
    .filter(positions => positions.any(position => position < base.parts.size))
    .filter_map(positions => glued(copy base, added, positions))
}
