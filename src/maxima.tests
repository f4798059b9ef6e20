import random

test "it finds just the numbers above a limit in a range, as they change" (seed: u64) {
  var rng = random.new(seed)
  var numbers = List.filled_by(rng.between(1, 40), _ => Size(rng.below(10)))
  var maxima = Maxima(numbers)
  for _ in 0..20 {
    (limit, to) = (rng.below(10), rng.below(numbers.size + 1))
    from = rng.below(to + 1)
    expect maxima.above(limit, from, to).sorted()
      == List.filled_by(to - from, at => Size(from + at)).filter(at => numbers[at] > limit)

    changed = rng.below(numbers.size)
    numbers[changed] = rng.below(10)
    maxima.set(changed, numbers[changed])
  }
}
