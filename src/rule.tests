import random
import ./generated
import ./reference { reordered }
import ./samples { mixture_of, pattern_of }

fn rule_of(source: Str) -> Rule {
  (left, some(right)) = source.cut_text("->") else panic("a rule has an arrow")
  Rule("sample", pattern_of(left), pattern_of(right), 1.0)
}

// Fires a rule on the first molecules of a mixture.
fn fired(source: Str, start: Str) -> Mixture {
  rule = rule_of(source)
  var mixture = mixture_of(start)
  _ = rule.fire(edit mixture, List.filled_by(rule.left.parts.size, at => Size(at)))
  mixture
}

test "a rule binds, and leaves other sites alone" {
  expect fired("A(x[.]), B(x[.]) -> A(x[1]), B(x[1])", `A(y[2], s{p}), B(), B(y[2])`)
    == mixture_of(`A(x[1], y[2], s{p}), B(x[1]), B(y[2])`)
}

test "a rule releases a bond, whether or not it names the other end" {
  rule = each("A(x[1]), B(x[1]) -> A(x[.]), B(x[.])", "A(x[_]) -> A(x[.])")
  expect fired(rule, "A(x[1], y[2]), B(x[1], y[2])") == mixture_of("A(y[2]), B(y[2])")
}

test "a rule changes a state without touching that site's bond" {
  expect fired(`A(s{u}) -> A(s{p})`, "A(s[1]), B(s[1])") == mixture_of(`A(s{p}[1]), B(s[1])`)
}

test "two bonds swap partners in one firing" {
  before = "A(x[1]), A(x[2]), B(x[1]), B(x[2])"
  after = "A(x[1]), A(x[2]), B(x[2]), B(x[1])"
  expect fired("{before} -> {after}", before) == mixture_of(after)
}

test "two sites with unnamed partners may turn out to hold each other" {
  pair = "A(x[1]), B(x[1])"
  expect fired("A(x[_]), B(x[_]) -> A(x[.]), B(x[.])", pair) == mixture_of("A(), B()")
  expect fired("A(x[_]), B(x[_]) -> {pair}", pair) == mixture_of(pair)
}

test "a [_] that's kept is freed after all, if the same rule releases its partner" {
  rule = "A(x[_]), B(x[_]) -> A(x[.]), B(x[_])"
  expect fired(rule, "A(x[1]), B(x[1])") == mixture_of("A(), B()")
  expect fired(rule, "A(x[1], y[2]), B(x[2], y[1])") == mixture_of("A(y[2]), B(x[2])")
}

test "a rule is symmetric only where both sides are, in the same way" {
  expect rule_of("A(x[.]), A(x[.]) -> A(x[1]), A(x[1])").symmetry == 2
  expect rule_of("A(x[1]), A(x[1]) -> A(x[.]), A(x[.])").symmetry == 2
  expect rule_of(`A(s{u}), A(s{u}) -> A(s{p}), A(s{u})`).symmetry == 1
  expect rule_of(
    "A(x[1]), A(x[1]), A(x[2]), A(x[2]) -> A(x[1]), A(x[2]), A(x[1]), A(x[2])"
  ).symmetry == 4
}

test "a rule's symmetry counts the orders that leave it the same, however it's written" (
  seed: u64,
) {
  var rng = random.new(seed)
  sides = generated.random_sides(edit rng)
  rewritings = reference.all_orders(sides.left.parts.size)
    .map(order => (reordered(sides.left, order), reordered(sides.right, order)))
  expected = rewritings.count(same => same == (sides.left, sides.right))
  for (left, right) in rewritings { expect Rule("random", left, right, 1.0).symmetry == expected }
}

test "of the matches that are the same match of a connected rule, just one is canonical" (
  seed: u64,
) {
  var rng = random.new(seed)
  left = generated.nearly_symmetric(edit rng)
  if not pieces.is_one_piece(left) { return }

  // Setting some of the states may spoil some of the left side's symmetries.
  var right = copy left
  for edit part in right.parts {
    for edit test in part.tests {
      if test.state is not none and rng.chance(0.5) { test.state = 1 }
    }
  }

  orders = reference.all_orders(left.parts.size)
  for written in orders {
    sides = [left, right].map(side => reordered(side, written))
    rule = Rule("ring", sides[0], sides[1], 1.0)
    for _, same in orders.group_by(molecules => sides.map(side => reordered(side, molecules))) {
      expect same.count(molecules => rule.is_canonical(molecules)) == 1
    }
  }
}

test "a rule with too many symmetries to count is refused" {
  crowd = "A()" + ", A()".repeat(33)
  expect rule_of("{crowd} -> {crowd}") fails :too_symmetric
}

expect rule_of("A(), B() -> A()") fails :different_molecules
expect rule_of("A(), B() -> B(), A()") fails :different_molecules
expect rule_of("A() -> A(x[.])") fails :different_sites
expect rule_of(`A(s[.]) -> A(s{p}[.])`) fails :different_sites
expect rule_of(`A(s{u}) -> A(s{p}[.])`) fails :different_sites
expect rule_of("A(x[.]) -> A(x[_])") fails :unknown_partner
