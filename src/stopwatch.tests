// These tests follow the time through whole simulations.
import random
import ./model
import ./simulation { Firing, Simulation }

test "with no timed firing, rounding stops when time × activity reaches 10^12" (seed: u64) {
  sample = model.parse(
    `molecule A(s{u, p}) start 1 A() rule wake: A(s{u}) -> A(s{p}) @ 1e-6 `
      + `rule tick: A(s{p}) -> A(s{p}) @ 1e6 at 0 fire tick`
  )

  var run = Simulation(sample, seed)
  woken = run.fire_by(F64.infinity()) else panic("it wakes")
  expect run.is_past_rounding() == (woken.time >= 1e6)
}

test "after a timed firing, rounding stops when time × activity reaches 10^9" {
  sample = model.parse(
    `molecule A(s{u, p}) start 1 A() rule add: A(s{u}) -> A(s{p}) @ 0 `
      + `rule tick: A(s{p}) -> A(s{p}) @ 10 at 99999990 fire add`
  )

  var run = Simulation(sample, seed: 1)
  while run.fire_by(100_000_010.0) is some(firing) {
    expect run.is_past_rounding() == (firing.time >= 1e8)
  }
}

// Dyes blink and pair up from a flash until a wash, 32 ticks later. Rates are given for one tick.
fn flashed_at(time: F64, tick: F64, rates: [F64], seed: u64) -> Simulation {
  [dim, glow, pair, part] = rates.map(rate => rate / tick) else panic("there are four rates")
  source = """
    molecule A(x, s\{dark, lit, dim}) start 12 A()
    rule flash: A(s\{dark}) <-> A(s\{lit}) @ 0, 0
    rule blink: A(s\{lit}) <-> A(s\{dim}) @ {dim}, {glow}
    rule pair: A(x[.], s\{lit}), A(x[.]) <-> A(x[1], s\{lit}), A(x[1]) @ {pair}, {part}
    at {time} fire flash at {time + 32.0 * tick} fire flash.reverse
    """

  Simulation(model.parse(source), seed)
}

// A tick is a whole number of the gaps between floats, so that each later time can be written.
test "moving a flash later changes nothing a given wait after it" (seed: u64) {
  var rng = random.new(seed)
  exponent = rng.between(-300, 300)
  time = (1.0 + rng.float() / 2.0).ldexp(exponent)
  tick = 1.0.ldexp(exponent - 52 + rng.below(12))
  rates = List.filled_by(4, _ => rng.float().ldexp(rng.between(-6, 1)))
  var early = flashed_at(0.0, tick, rates, seed), late = flashed_at(time, tick, rates, seed)
  for ticks in 0..40 {
    wait = F64(ticks) * tick
    while early.fire_by(wait) is some(firing) {
      expect late.fire_by(time + wait) is some(moved)
        and moved == Firing { ..firing, time: moved.time }
        and (moved.time - time - firing.time).abs() <= 1.0.ldexp(exponent - 52)
    }

    expect late.fire_by(time + wait) is none
  }
}
