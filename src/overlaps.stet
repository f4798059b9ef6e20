// Lists the ways in which matches of two patterns could share molecules.
import ./pattern { Link, Part, Pattern, Test }

// Returns a test that asks for what both do, or none if no site could pass both.
fn merged(one: Test, other: Test) -> Test? {
  if one.state is not none and other.state is not none and one.state != other.state { return none }

  link = match (one.link, other.link) {
    (none, _) | (some(:bound), some(:to(_))) => other.link
    (_, none) | (some(:to(_)), some(:bound)) => one.link
    else => if one.link == other.link { one.link } else { return none }
  }

  Test { site: one.site, state: one.state else other.state, link }
}

// All that's known of a bond to a part that has no position yet is that it's there.
fn moved(test: Test, positions: [Size]) -> Test {
  some(:to(other)) = test.link else return test
  if other.molecule >= positions.size { return Test { ..test, link: :bound } }
  Test { ..test, link: :to(pattern.locate(other, positions)) }
}

// Lays the first parts of `added` over `base` at these positions, or returns none if they conflict.
// A position past the end is a new part.
fn glued(take base: Pattern, added: Pattern, positions: [Size]) -> Pattern? {
  for at, position in positions {
    part = added.parts[at]
    if position == base.parts.size { base.parts.push(Part { kind: part.kind, tests: [] }) }

    edit target = base.parts[position]
    if target.kind != part.kind { return none }
    for test in part.tests {
      existing = target.test_of(test.site) else Test { site: test.site }
      target.put(try merged(existing, moved(test, positions)))
    }
  }

  base
}

// This rules out most layouts without the cost of gluing them.
fn last_part_fits(base: Pattern, added: Pattern, positions: [Size]) -> Bool {
  target = base.parts.get(positions[positions.size - 1]) else return true
  part = added.parts[positions.size - 1]
  target.kind == part.kind and part.tests.all(test => {
    existing = target.test_of(test.site) else return true
    merged(existing, moved(test, positions)) is not none
  })
}

// A layout has a position for each of the first parts of `added`. This adds one for the next part.
fn extended(layouts: [List<Size>], base: Pattern, added: Pattern) -> List<List<Size>> {
  layouts.flat_map(positions => {
    next_new = base.parts.size + positions.count(position => position >= base.parts.size)
    choices = List.filled_by(base.parts.size, position => Size(position)) + [Size(next_new)]
    choices
      .filter(position => not positions.has(position))
      .map(position => positions + [position])
      .filter(
        longer => last_part_fits(base, added, longer)
          and glued(copy base, added, longer) is not none
      )
  })
}

// Returns every layout of the whole of `added`. It gives up as soon as it has more than the limit.
fn layouts_of(base: Pattern, added: Pattern, limit: Int) -> List<List<Size>>? {
  var layouts: List<List<Size>> = [[]]
  for _ in added.parts {
    layouts = extended(layouts, base, added)
    if layouts.size > limit { return none }
  }

  layouts
}

// Each pair of a match of `base` and a match of `added` that share a molecule is exactly one match
// of one of the results.
pub fn between(base: Pattern, added: Pattern) -> List<Pattern> {
  layouts = layouts_of(base, added, limit: Int.max_value()) else panic("no list is that long")
  layouts
    .filter(positions => positions.any(position => position < base.parts.size))
    .filter_map(positions => glued(copy base, added, positions))
}

// Pieces that can only slide along each other have about one overlap for each of their parts. This
// leaves a margin above that, for short chains that could also close a ring. Long ones have far
// more, and a row and a column have exponentially many. It only affects speed, and never a count.
const max_overlaps_per_part = 3

// Whether there are too many overlaps to count each as a pattern of its own.
pub fn are_many(base: Pattern, added: Pattern) -> Bool {
  layouts_of(base, added, limit: max_overlaps_per_part * (base.parts.size + added.parts.size))
    is none
}
