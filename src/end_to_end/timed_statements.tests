// What each command prints for a model that fires rules at set times.
import server/scenarios
import ../main { expect_output, expect_refusal }

const fueled = """
  molecule W(foot\{down, up})
  molecule Fuel(charge\{stock, fresh, spent, gone})
  start 2 W()
  start 5 Fuel()
  rule add: Fuel(charge\{stock}) -> Fuel(charge\{fresh}) @ 0
  rule wash: Fuel(charge\{fresh}) -> Fuel(charge\{gone}) @ 0
  rule lift: W(foot\{down}), Fuel(charge\{fresh}) -> W(foot\{up}), Fuel(charge\{spent}) @ 1
  at 20 fire add
  at 40 fire wash
  shape fresh: Fuel(charge\{fresh})
  shape gone: Fuel(charge\{gone})
  shape up: W(foot\{up})
  """

test "fuel that's added when nothing can fire is used from then on" with scenarios {
  expected = "time,fresh,gone,up\n0,0,0,0\n10,0,0,0\n20,5,0,0\n30,3,0,2\n40,0,3,2\n"
  expect_output(fueled, "run m.rules --until 40 --samples 4 --seed 1", expected)
}

const stepper = """
  molecule W(foot)
  molecule T(prev, next, dock)
  start 3 W(foot[1]), T(dock[1], next[2]), T(prev[2]) * 3 by next to prev
  rule step: W(foot[1]), T(dock[1], next[2]), T(prev[2], dock[.]) -> W(foot[1]), T(dock[.], next[2]), T(prev[2], dock[1]) @ 0
  at 1 fire step
  at 2 fire step
  at 2 fire step
  at 3 fire step
  shape first: T(prev[.], dock[_])
  shape second: T(prev[.], next[1]), T(prev[1], dock[_])
  shape last: T(next[.], dock[_])
  """

test "matches that a statement makes are left for later" with scenarios {
  expected = "time,first,second,last\n0,3,0,0\n1,0,3,0\n2,0,0,3\n3,0,0,3\n"
  expect_output(stepper, "run m.rules --until 3 --samples 3 --seed 1", expected)
}

const triples = """
  molecule T(prev, next, mark\{plain, lit})
  start 50 T() * 3 by next to prev
  rule flash: T(mark\{plain}, next[1]), T(prev[1], mark\{plain})
           -> T(mark\{lit}, next[1]), T(prev[1], mark\{lit}) @ 0
  at 1 fire flash
  shape lit: T(mark\{lit})
  shape middle: T(prev[_], next[_], mark\{lit})
  shape plain: T(mark\{plain})
  """

test "of two matches that compete for a molecule, a statement fires one" with scenarios {
  expected = "time,lit,middle,plain\n0,0,0,150\n1,100,50,50\n2,100,50,50\n"
  expect_output(triples, "run m.rules --until 2 --samples 2 --seed 1", expected)
}

const dye = """
  molecule Dye(at\{off, on})
  start 4 Dye()
  rule fire: Dye(at\{off}) <-> Dye(at\{on}) @ 0, 0
  at 2 fire fire.reverse
  at 2 fire fire
  at 9 fire fire.reverse
  at 1 fire fire
  at 1e0 fire fire.reverse
  at 0 fire fire
  shape lit: Dye(at\{on})
  """

test "statements take effect in order of time, and then as they're written" with scenarios {
  expected = "time,lit\n0,4\n1,0\n2,4\n3,4\n"
  expect_output(dye, "run m.rules --until 3 --samples 3 --seed 1", expected)
}

test "check shows the start, before a statement at time 0" with scenarios {
  expected = """
    rule          symmetry  matches  rate  activity
    fire                 1        4     0         0
    fire.reverse         1        0     0         0

    """

  expect_output(dye, "check m.rules", expected)
}

const caged = """
  molecule W(hand, cage\{shut, open})
  molecule Cargo(grip)
  molecule Fuel(charge\{stock, fresh})
  start 1 W(hand[1]), Cargo(grip[1])
  start 3 Fuel()
  rule add: Fuel(charge\{stock}) -> Fuel(charge\{fresh}) @ 0
  rule flash: W(cage\{shut}) -> W(cage\{open}) @ 0
  rule drop: W(hand[1], cage\{open}), Cargo(grip[1]) -> W(hand[.], cage\{open}), Cargo(grip[.]) @ 0
  at 1 fire add
  at 2.5 fire flash
  at 4 fire drop
  shape dropped: Cargo(grip[.])
  """

test "a story counts every timed firing, and lists those that it needs" with scenarios {
  expected = """
    dropped formed at time 4, on firing 5, from Cargo#2

    step  time  rule   needs  changes
       1  2.5   flash  -      W#1.cage becomes open
       2  4     drop   1      W#1.hand releases Cargo#2.grip

    """

  expect_output(caged, "story m.rules dropped --after 4 --until 4 --seed 1", expected)
}

const two_pieces = """
  molecule A(x)
  molecule B(x)
  start 1 A() start 1 B()
  rule tether: A(x[.]), B(x[.]) <-> A(x[1]), B(x[1]) @ 1, 1
  """

test "a timed statement's unsuitable or unknown rule is named" with scenarios {
  expect_refusal(
    "{two_pieces}\nat 5 fire tether\n",
    "check m.rules",
    1,
    "m.rules:5:11: to fire at a set time, rule tether needs a left side of one piece",
  )
  expect_refusal(
    "{two_pieces}\nat 5 fire rinse\n",
    "check m.rules",
    1,
    "m.rules:5:11: no rule named rinse has been declared",
  )
}

const much_fuel = """
  molecule Fuel(charge\{stock, fresh})
  start 100000 Fuel()
  rule add: Fuel(charge\{stock}) <-> Fuel(charge\{fresh}) @ 0, 0
  at 0.9 fire add
  at 2.1 fire add.reverse
  shape fresh: Fuel(charge\{fresh})
  """

test "a row that shows a statement's time includes its firings" with scenarios {
  expected = """
    time,fresh
    0,0
    0.3,0
    0.6,0
    0.9,100000
    1.2,100000
    1.5,100000
    1.8,100000
    2.1,0
    2.4,0
    2.7,0
    3,0

    """

  expect_output(much_fuel, "run m.rules --until 3 --samples 10 --seed 1", expected)
}
