import ./generated
import ./reference
import ./samples { mixture_of, pattern_of, sample_kinds }

fn count_in(whole: Pattern, mixture: Mixture) -> i128? {
  var tally = Tally()
  tracked = tally.track(whole, mixture)
  (try tally.counts())[tracked.term_id]
}

fn monomers(count: Int) -> Mixture {
  var mixture = Mixture()
  for _ in 0..count { mixture.add(0, 3) }
  mixture
}

test "one molecule can't play two parts" {
  expect count_in(pattern_of("A(x[.]), A(y[.])"), monomers(1)) == 0
  expect count_in(pattern_of("A(), A(), A()"), monomers(5)) == 60
}

test "a huge count is exact, or else there's none" {
  expect count_in(pattern_of("A()" + ", A()".repeat(6)), monomers(1000))
    == 979_174_266_622_236_720_000
  expect count_in(pattern_of("A()" + ", A()".repeat(12)), monomers(1000)) is none
}

test "counts, draws and lists agree with trying every choice of molecules" (seed: u64) {
  var rng = random.new(seed), tally = Tally()
  whole = generated.random_sides(edit rng).left
  mixture = generated.random_mixture(edit rng, whole)
  expected = reference.all_matches(whole, mixture.molecules)
  expect count_in(whole, mixture) == i128(expected.size)

  tracked = tally.track(whole, mixture)
  if not expected.is_empty() { expect expected.has(tally.draw(tracked, mixture, edit rng)) }
  if tracked.pieces is [_] { expect tally.matches(tracked, mixture).sorted() == expected }
}

// Molecule 0 has one possible partner, as does molecule 1, and molecule 2 has two.
test "each match is drawn as often as any other" {
  mixture = mixture_of(`A(s{p}), A(s{p}), A()`)
  var rng = random.new(1), tally = Tally(), draws = Map<List<Size>, Int>()
  tracked = tally.track(pattern_of(`A(), A(s{p})`), mixture)
  for _ in 0..8000 { draws.increment(tally.draw(tracked, mixture, edit rng)) }

  expect draws.keys().sorted() == [[0, 1], [1, 0], [2, 0], [2, 1]]
  expect draws.all((_, count) => (count - 2000).abs() < 155)  // Four standard deviations.
}

test "draws are spread over all of a large mixture" {
  mixture = monomers(100_000)
  var rng = random.new(1), tally = Tally(), draws_by_tenth = [0; 10]
  tracked = tally.track(pattern_of("A(x[.])"), mixture)
  for _ in 0..10_000 {
    draws_by_tenth[tally.draw(tracked, mixture, edit rng)[0] / 10_000] += 1
  }

  expect draws_by_tenth.all(count => (count - 1000).abs() < 120)  // Four standard deviations.
}

// `N` stands for a bond's number.
const small_pieces: List<Text> = [
  "A()",
  "A(x[.])",
  "A(x[_])",
  "A(y[_])",
  `A(s{u})`,
  `A(s{p})`,
  "A(x[N], y[N])",
  "A(x[N]), A(x[N])",
  "A(x[N]), A(y[N])",
  "A(x[N]), B(y[N])",
]

test "every pair of small pieces is counted exactly" {
  whole =
    pattern_of("{each(small_pieces).replace("N", "1")}, {each(small_pieces).replace("N", "2")}")
  mixture = mixture_of(
    `A(x[1], y[1]) * 3 by x to y, A(x[2], s{p}), A(x[2], y[3]), A(x[3]), A(x[4], y[4]), `
      + "A(x[5]), B(y[5]), A()"
  )

  expect count_in(whole, mixture) == i128(reference.all_matches(whole, mixture.molecules).size)
}

test "long pieces are counted exactly, even where they overlap far from their roots" {
  chain = "A() * {each(1..=6)} by x to y"
  other = each("A()", "A(x[.])", "A(y[.])", "A(x[1], y[1])")
  whole = pattern_of("{chain}, {other} * {each(1..=6)} by x to y")
  mixture =
    mixture_of("A() * 13 by x to y, A(x[1], y[1]) * 5 by x to y, A(x[2], y[2]) * 9 by x to y")

  expect count_in(whole, mixture) == i128(reference.all_matches(whole, mixture.molecules).size)
}
