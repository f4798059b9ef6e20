import random

test "it finds just the numbers above a limit in a range, once for each search" (seed: u64) {
  var rng = random.new(seed)
  numbers = List.filled_by(rng.between(1, 40), _ => Size(rng.below(10)))
  maxima = Maxima(numbers)
  var progress = Progress(), found = Set<Size>()
  for _ in 0..20 {
    (limit, to) = (rng.below(10), rng.below(numbers.size + 1))
    from = rng.below(to + 1)
    expected = List.filled_by(to - from, at => Size(from + at)).filter(at => numbers[at] > limit)

    var fresh = Progress()
    expect maxima.more_above(limit, from, to, edit fresh).sorted() == expected
    expect maxima.more_above(limit, from, to, edit progress).sorted()
      == expected.filter(at => not found.has(at))
    found.extend(expected)
  }
}
