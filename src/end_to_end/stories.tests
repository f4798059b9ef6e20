// Which steps the story command lists.
import server/scenarios
import ../main { expect_output, expect_refusal }

const courier = """
  molecule Walker(foot, hand\{empty, loaded})
  molecule Track(prev, next, dock)
  start 1 Walker(foot[1]), Track(dock[1], next[2]), Track(prev[2])
  rule load: Walker(hand\{empty}) -> Walker(hand\{loaded}) @ 1
  rule hop: Walker(foot[1], hand\{loaded}), Track(dock[1], next[2]), Track(prev[2], dock[.])
         -> Walker(foot[1], hand\{loaded}), Track(dock[.], next[2]), Track(prev[2], dock[1]) @ 1
  shape arrived: Walker(foot[1]), Track(dock[1], next[.])
  shape standing: Walker(foot[_])
  """

test "story lists the steps, what each needed and what it changed" with scenarios {
  expected = """
    arrived formed at time 1.7102367201094621, on firing 2, from Walker#1, Track#3

    step  time     rule  needs  changes
       1  1.21376  load  -      Walker#1.hand becomes loaded
       2  1.71024  hop   1      Walker#1.foot releases Track#2.dock, Walker#1.foot binds Track#3.dock

    """

  expect_output(courier, "story m.rules arrived --until 99 --seed 1", expected)
}

test "story says why it has none to tell" with scenarios {
  expect_refusal(
    courier,
    "story m.rules standing --until 99 --seed 1",
    4,
    "no firing formed standing from time 0 to 99",
  )
  expect_refusal(courier, "story m.rules lost --until 1", 2, "the model has no shape named lost")
  expect_refusal(
    courier,
    "story m.rules arrived --after 2 --until 1",
    2,
    "--after is later than --until (see --help)",
  )
}

const idler = """
  molecule W(foot, hand\{empty, loaded})
  molecule T(dock)
  start 1 W(foot[1]), T(dock[1])
  rule load: W(hand\{empty}) <-> W(hand\{loaded}) @ 1, 1
  shape standing: W(foot[1]), T(dock[1])
  """

test "an assembly that never comes apart has no story, though its molecules change" with scenarios {
  message = "no firing formed standing from time 0 to 100"
  expect_refusal(idler, "story m.rules standing --until 100 --seed 1", 4, message)
}

const gate = """
  molecule W(s\{idle, armed}, d\{no, yes})
  molecule G(g\{open, shut})
  start 1 W() start 1 G()
  rule early: W(s\{idle}), G(g\{open}) -> W(s\{armed}), G(g\{open}) @ 10
  rule late: W(s\{idle}), G(g\{shut}) -> W(s\{armed}), G(g\{shut}) @ 1
  rule shut: G(g\{open}) -> G(g\{shut}) @ 1
  rule relax: W(s\{armed}) -> W(s\{idle}) @ 10
  rule go: W(s\{armed}, d\{no}) -> W(s\{armed}, d\{yes}) @ 0.01
  shape gone: W(d\{yes})
  """

test "a story credits the rule whose change lasted" with scenarios {
  expected = """
    gone formed at time 10.582154501676445, on firing 23, from W#1

    step  time      rule  needs  changes
       1  0.636273  shut  -      G#2.g becomes shut
       2  10.1849   late  1      W#1.s becomes armed
       3  10.5822   go    2      W#1.d becomes yes

    """

  expect_output(gate, "story m.rules gone --until 1e6 --seed 1", expected)
}

test "a story credits the early rule if it was the one that lasted" with scenarios {
  expected = """
    gone formed at time 0.6977887619098347, on firing 7, from W#1

    step  time      rule   needs  changes
       1  0.558164  early  -      W#1.s becomes armed
       2  0.697789  go     1      W#1.d becomes yes

    """

  expect_output(gate.replace("@ 0.01", "@ 3"), "story m.rules gone --until 100 --seed 16", expected)
}

const hopper = """
  molecule Walker(foot)
  molecule Track(prev, next, dock)
  start 1 Walker(foot[1]), Track(dock[1], next[2]), Track(prev[2]) * 3 by next to prev
  rule hop: Walker(foot[1]), Track(dock[1], next[2]), Track(prev[2], dock[.])
        <-> Walker(foot[1]), Track(dock[.], next[2]), Track(prev[2], dock[1]) @ 1, 1
  shape arrived: Walker(foot[1]), Track(dock[1], next[.])
  """

test "a walker's story has the hops that it never took back" with scenarios {
  expected = """
    arrived formed at time 4.36834827459523, on firing 9, from Walker#1, Track#5

    step  time     rule  needs  changes
       1  3.25933  hop   -      Walker#1.foot releases Track#2.dock, Walker#1.foot binds Track#3.dock
       2  4.12983  hop   1      Walker#1.foot releases Track#3.dock, Walker#1.foot binds Track#4.dock
       3  4.36835  hop   2      Walker#1.foot releases Track#4.dock, Walker#1.foot binds Track#5.dock

    """

  expect_output(hopper, "story m.rules arrived --until 100 --seed 19", expected)
  expect_output(
    hopper,
    "story m.rules arrived --after 4.36834827459523 --until 4.36834827459523 --seed 19",
    expected,
  )
}

const two_uses = """
  molecule W(s\{idle, armed}, n\{zero, one, two})
  start 1 W()
  rule arm: W(s\{idle}) <-> W(s\{armed}) @ 1, 1
  rule first: W(s\{armed}, n\{zero}) -> W(s\{armed}, n\{one}) @ 1
  rule second: W(s\{armed}, n\{one}) -> W(s\{armed}, n\{two}) @ 1
  shape done: W(n\{two})
  """

test "once a change has lasted, undoing and redoing it is a detour" with scenarios {
  expected = """
    done formed at time 5.90848223011396, on firing 7, from W#1

    step  time     rule    needs  changes
       1  5.08981  arm     -      W#1.s becomes armed
       2  5.36774  first   1      W#1.n becomes one
       3  5.90848  second  1,2    W#1.n becomes two

    """

  expect_output(two_uses, "story m.rules done --until 100 --seed 22", expected)
}

const porter = """
  molecule W(body\{raw, folded}, hand\{empty, loaded}, job\{open, done})
  start 1 W()
  rule fold: W(body\{raw}, hand\{empty}) -> W(body\{folded}, hand\{loaded}) @ 1
  rule drop: W(hand\{loaded}) -> W(hand\{empty}) @ 1
  rule reload: W(body\{folded}, hand\{empty}) -> W(body\{folded}, hand\{loaded}) @ 1
  rule deliver: W(hand\{loaded}, job\{open}) -> W(hand\{empty}, job\{done}) @ 1
  shape delivered: W(job\{done})
  """

test "a detour stays if the change that it repairs didn't last" with scenarios {
  expected = """
    delivered formed at time 1.8994432076918526, on firing 4, from W#1

    step  time     rule     needs  changes
       1  1.17324  fold     -      W#1.body becomes folded, W#1.hand becomes loaded
       2  1.55499  drop     1      W#1.hand becomes empty
       3  1.79092  reload   1,2    W#1.hand becomes loaded
       4  1.89944  deliver  3      W#1.hand becomes empty, W#1.job becomes done

    """

  expect_output(porter, "story m.rules delivered --until 100 --seed 3", expected)
}

const refilled = """
  molecule Fuel(charge\{stock, fresh, gone, spent})
  start 1 Fuel()
  rule add: Fuel(charge\{stock}) -> Fuel(charge\{fresh}) @ 0
  rule wash: Fuel(charge\{fresh}) <-> Fuel(charge\{gone}) @ 0, 0
  rule burn: Fuel(charge\{fresh}) -> Fuel(charge\{spent}) @ 0
  at 1 fire add
  at 2 fire wash
  at 3 fire wash.reverse
  at 4 fire burn
  shape spent: Fuel(charge\{spent})
  """

test "washing fuel out and refilling it is a detour" with scenarios {
  expected = """
    spent formed at time 4, on firing 4, from Fuel#1

    step  time  rule  needs  changes
       1  1     add   -      Fuel#1.charge becomes fresh
       2  4     burn  1      Fuel#1.charge becomes spent

    """

  expect_output(refilled, "story m.rules spent --until 10 --seed 1", expected)
}
