import ./generated
import ./pattern { Part, Test }
import ./reference
import ./samples { mixture_of, pattern_of, sample_kinds }

fn count_in(whole: Pattern, mixture: Mixture) -> i128? {
  var tally = Tally()
  tracked = tally.track(whole, mixture)
  (try tally.counts())[tracked.term_id]
}

fn monomers(count: Int) -> Mixture {
  var mixture = Mixture()
  for _ in 0..count { mixture.add(0, 3) }
  mixture
}

test "one molecule can't play two parts" {
  expect count_in(pattern_of("A(x[.]), A(y[.])"), monomers(1)) == 0
  expect count_in(pattern_of("A(), A(), A()"), monomers(5)) == 60
}

test "a huge count is exact, or else there's none" {
  expect count_in(pattern_of("A()" + ", A()".repeat(6)), monomers(1000))
    == 979_174_266_622_236_720_000
  expect count_in(pattern_of("A()" + ", A()".repeat(12)), monomers(1000)) is none
}

test "counts, draws and lists agree with trying every choice of molecules" (seed: u64) {
  var rng = random.new(seed), tally = Tally()
  whole = generated.random_sides(edit rng).left
  mixture = generated.random_mixture(edit rng, whole)
  expected = reference.all_matches(whole, mixture.molecules)
  expect count_in(whole, mixture) == i128(expected.size)

  tracked = tally.track(whole, mixture)
  if not expected.is_empty() { expect expected.has(tally.draw(tracked, mixture, edit rng)) }
  if tracked.pieces is [_] { expect tally.matches(tracked, mixture).sorted() == expected }
}

// Molecule 0 has one possible partner, as does molecule 1, and molecule 2 has two.
test "each match is drawn as often as any other" {
  mixture = mixture_of(`A(s{p}), A(s{p}), A()`)
  var rng = random.new(1), tally = Tally(), draws = Map<List<Size>, Int>()
  tracked = tally.track(pattern_of(`A(), A(s{p})`), mixture)
  for _ in 0..8000 { draws.increment(tally.draw(tracked, mixture, edit rng)) }

  expect draws.keys().sorted() == [[0, 1], [1, 0], [2, 0], [2, 1]]
  expect draws.all((_, count) => (count - 2000).abs() < 155)  // Four standard deviations.
}

test "draws are spread over all of a large mixture" {
  mixture = monomers(100_000)
  var rng = random.new(1), tally = Tally(), draws_by_tenth = [0; 10]
  tracked = tally.track(pattern_of("A(x[.])"), mixture)
  for _ in 0..10_000 {
    draws_by_tenth[tally.draw(tracked, mixture, edit rng)[0] / 10_000] += 1
  }

  expect draws_by_tenth.all(count => (count - 1000).abs() < 120)  // Four standard deviations.
}

// `N` stands for a bond's number.
const small_pieces: List<Text> = [
  "A()",
  "A(x[.])",
  "A(x[_])",
  "A(y[_])",
  `A(s{u})`,
  `A(s{p})`,
  "A(x[N], y[N])",
  "A(x[N]), A(x[N])",
  "A(x[N]), A(y[N])",
  "A(x[N]), B(y[N])",
]

test "every pair of small pieces is counted exactly" {
  whole =
    pattern_of("{each(small_pieces).replace("N", "1")}, {each(small_pieces).replace("N", "2")}")
  mixture = mixture_of(
    `A(x[1], y[1]) * 3 by x to y, A(x[2], s{p}), A(x[2], y[3]), A(x[3]), A(x[4], y[4]), `
      + "A(x[5]), B(y[5]), A()"
  )

  expect count_in(whole, mixture) == i128(reference.all_matches(whole, mixture.molecules).size)
}

test "long pieces are counted exactly, even where they overlap far from their roots" {
  chain = "A() * {each(1..=6)} by x to y"
  other = each("A()", "A(x[.])", "A(y[.])", "A(x[1], y[1])")
  whole = pattern_of("{chain}, {other} * {each(1..=6)} by x to y")
  mixture =
    mixture_of("A() * 13 by x to y, A(x[1], y[1]) * 5 by x to y, A(x[2], y[2]) * 9 by x to y")

  expect count_in(whole, mixture) == i128(reference.all_matches(whole, mixture.molecules).size)
}

// Each even site can hold the next odd one, so tiles have three directions. Site 0 has a state.
const directions = 3

fn tile_bond(one: Size, other: Size, direction: Size) -> (Place, Place) {
  (Place { molecule: one, site: 2 * direction }, Place { molecule: other, site: 2 * direction + 1 })
}

// Adds a chain of tiles that mostly goes one way.
fn add_chain(edit whole: Pattern, length: Int, edit rng: Rng) {
  var direction = rng.below(directions)
  for at in 0..length {
    tests: List<Test> = if rng.chance(0.05) { [Test { site: 0, state: 0 }] } else { [] }
    whole.parts.push(Part { kind: 0, tests })
    if at == 0 { continue }
    if rng.chance(0.1) { direction = rng.below(directions) }
    (one, other) = tile_bond(whole.parts.size - 2, whole.parts.size - 1, direction)
    whole.join(one, other)
  }
}

// Binds two tiles in place of any partners that they had, or sets a state. Returns what changed.
fn rewire(edit mixture: Mixture, edit rng: Rng) -> List<Place> {
  size = mixture.molecules.size
  (one, other) = tile_bond(rng.below(size), rng.below(size), rng.below(directions))
  if rng.chance(0.3) {
    mixture.set_state(one, rng.below(2))
    return [one]
  }

  freed = [one, other].filter_map(place => mixture.site(place).partner)
  for place in freed { mixture.release(place) }
  mixture.bind(one, other)
  freed + [one, other]
}

// Chains that go different ways could share any of their tiles, in millions of ways.
test "a few chains are counted exactly and in good time, however they cross" (seed: u64) {
  var rng = random.new(seed), whole = Pattern {}, mixture = Mixture(), tally = Tally()
  (chains, longest, tiles) = [(2, 9, 24), (3, 4, 13), (4, 3, 11)][rng.below(3)]
  for _ in 0..chains {
    add_chain(edit whole, rng.between(longest / 2, longest), edit rng)
  }

  for _ in 0..tiles { mixture.add(0, 2 * directions) }
  for direction in 0..directions {
    var order = List.filled_by(tiles, tile => Size(tile))
    rng.shuffle(edit order)
    for tile, next in order {
      (one, other) = tile_bond(tile, next, direction)
      mixture.bind(one, other)
    }
  }

  tracked = tally.track(whole, mixture)
  for _ in 0..6 {
    expected = reference.all_matches(whole, mixture.molecules)
    expect tally.counts() is some(counts) and counts[tracked.term_id] == expected.size
    changed = rewire(edit mixture, edit rng)
    tally.update(mixture, changed)
  }
}
