import math
import random

test "an instant rounds to the floats on either side of the exact sum of its waits" (seed: u64) {
  var rng = random.new(seed)
  exponent = rng.between(-300, 300)
  var terms: List<F64> = [1.0.ldexp(exponent)], now = Instant(terms[0])
  for _ in 0..50 {
    wait = rng.float().ldexp(exponent - rng.between(30, 80))
    terms.push(wait)
    now = now.plus(wait)
    (down, up) = (now.rounded_down(), now.rounded_up())
    expect math.exact_sum(terms + [-up]) <= 0.0 <= math.exact_sum(terms + [-down])
    expect up == if now.is_between_floats() { down.nextafter(F64.infinity()) } else { down }
  }
}

test "a wait that's too long for a float never ends" {
  far = Instant(1e308).plus(1.0).plus(each(1e308, F64.infinity()))
  expect far.rounded_down() == F64.infinity() and far.rounded_up() == F64.infinity()
}
