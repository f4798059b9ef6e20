// What each command prints for a model with a local rate.
import server/scenarios { run_command }
import ../main { expect_output, expect_refusal, with_model }
import ../story_table

const tethered_feet = """
  molecule Foot(hip, sole)
  molecule Track(prev, next, dock)
  start 100 Foot(hip[1], sole[2]), Foot(hip[1]), Track(dock[2], next[3]), Track(prev[3]) * 19 by next to prev
  rule land: Foot(sole[.]), Track(dock[.]) <-> Foot(sole[1]), Track(dock[1]) @ 1e-4 local 2, 5
  rule step: Foot(sole[.]), Track(dock[.]) -> Foot(sole[1]), Track(dock[1]) @ 0 local 10 within 4
  """

test "check gives a local row after its plain one" with scenarios {
  expected = """
    rule          symmetry  matches    rate  activity
    land                 1   188100  0.0001     18.81
    land.local           1     1900       2      3800
    land.reverse         1      100       5       500
    step                 1   189800       0         0
    step.local           1      200      10      2000

    """

  expect_output(tethered_feet, "check m.rules", expected)
}

const rings = """
  molecule T(prev, next, arm)
  start 2 T(prev[1], next[1]) * 6 by next to prev
  start 3 T()
  rule pair: T(arm[.]), T(arm[.]) -> T(arm[1]), T(arm[1]) @ 1 local 3
  rule near: T(arm[.]), T(arm[.]) -> T(arm[1]), T(arm[1]) @ 1 local 3 within 2
  """

test "symmetric matches of either sort count once" with scenarios {
  expected = """
    rule        symmetry  matches  rate  activity
    pair               2       75     1        75
    pair.local         2       30     3        90
    near               2       81     1        81
    near.local         2       24     3        72

    """

  expect_output(rings, "check m.rules", expected)
}

const short_tracks = """
  molecule W(foot)
  molecule T(prev, next, dock)
  start 2 T(next[1]), T(prev[1], dock[2], next[3]), W(foot[2]), T(prev[3]) * 3 by next to prev
  rule hop: W(foot[1]), T(dock[1]), T(dock[.]) <-> W(foot[1]), T(dock[.]), T(dock[1]) @ 1 local 2 within 1, 3 local 4
  rule touch: T(next[1]), T(prev[1]), T(next[2]), T(prev[2]) -> T(next[1]), T(prev[1]), T(next[2]), T(prev[2]) @ 1 local 5 within 1
  """

test "each direction has its own local rate, and a path may start anywhere in a piece"
    with scenarios {
  expected = """
    rule               symmetry  matches  rate  activity
    hop                       1       12     1        12
    hop.local                 1        4     2         8
    hop.reverse               1        8     3        24
    hop.reverse.local         1        8     4        32
    touch                     2       18     1        18
    touch.local               2        4     5        20

    """

  expect_output(short_tracks, "check m.rules", expected)
}

const chains_and_rings = """
  molecule A(head, tail)
  molecule B(head, tail)
  start 30 A()
  start 30 B() * 2 by head to tail
  rule grow: A(head[.]), A(tail[.]) -> A(head[1]), A(tail[1]) @ 1 local 0
  rule close: B(head[.]), B(tail[.]) -> B(head[1]), B(tail[1]) @ 0 local 1
  shape a_ends: A(head[.])
  shape b_rings: B(head[1], tail[2]), B(tail[1], head[2])
  """

test "a rate of 0 stops one sort of match" with scenarios {
  expected = "time,a_ends,b_rings\n0,30,0\n1000,1,30\n"
  expect_output(chains_and_rings, "run m.rules --until 1000 --samples 1 --seed 1", expected)
}

const nicker = """
  molecule Enzyme(grip)
  molecule Track(prev, next, dock, mark\{whole, cut})
  start 1 Enzyme()
  start 3 Track() * 5 by next to prev
  rule board: Enzyme(grip[.]), Track(prev[.], dock[.]) -> Enzyme(grip[1]), Track(prev[.], dock[1]) @ 1
  rule nick: Enzyme(), Track(mark\{whole}) -> Enzyme(), Track(mark\{cut}) @ 0 local 1 within 3
  shape cut: Track(mark\{cut})
  """

test "a new bond makes far molecules local, up to the limit" with scenarios {
  expected = "time,cut\n0,0\n1000,3\n"
  expect_output(nicker, "run m.rules --until 1000 --samples 1 --seed 1", expected)
}

// Returns each row of a story without its time.
fn story_rows(source: Str, shape: Str) -> List<Text> {
  var rows = List<Text>()
  with_model(source, () => {
    told = run_command("story m.rules {shape} --until 1000 --seed 1")
    rows = story_table.rows(told.stdout).map(row => "{row.rule} {row.needs} {row.changes}")
  })

  rows
}

test "a story names a local step, and says which bond it needed" with scenarios {
  expect story_rows(nicker, "cut")
    == ["board - Enzyme#1.grip binds Track#7.dock", "nick.local 1 Track#7.mark becomes cut"]
}

const lamps = """
  molecule Head(tail)
  molecule Link(prev, next, make\{strong, weak}, lamp\{off, on})
  start 1 Head(tail[1]), Link(prev[1], next[2]), Link(prev[2], make\{weak}, next[3]), Link(prev[3]) * 3 by next to prev
  rule snap: Link(make\{weak}, next[_]) -> Link(make\{weak}, next[.]) @ 1
  rule light: Head(), Link(lamp\{off}) -> Head(), Link(lamp\{on}) @ 1 local 0
  shape lit: Link(lamp\{on})
  """

test "a release through a [_] makes far molecules plain" with scenarios {
  expected = "time,lit\n0,0\n1000,3\n"
  expect_output(lamps, "run m.rules --until 1000 --samples 1 --seed 1", expected)
}

test "a plain step's story has the release that parted its pieces" with scenarios {
  expect story_rows(lamps, "lit")
    == ["snap - Link#3.next releases Link#4.prev", "light 1 Link#4.lamp becomes on"]
}

const visitor = """
  molecule W(foot, job\{new, marked, done})
  molecule T(prev, next, dock, mark\{whole, cut})
  start 1 W()
  start 1 T() * 2 by next to prev
  rule board: W(foot[.], job\{new}), T(prev[.], dock[.]) -> W(foot[1], job\{new}), T(prev[.], dock[1]) @ 1
  rule nick: W(job\{new}), T(next[.], mark\{whole}) -> W(job\{marked}), T(next[.], mark\{cut}) @ 0 local 1 within 2
  rule leave: W(foot[_], job\{marked}) -> W(foot[.], job\{marked}) @ 1
  rule signal: W(job\{marked}), T(mark\{cut}) -> W(job\{done}), T(mark\{cut}) @ 1 local 0
  shape done: W(job\{done})
  """

test "a plain step needs the release of the bond that a local step needed" with scenarios {
  expected = """
    done formed at time 5.585020966470857, on firing 4, from W#1

    step  time     rule        needs  changes
       1  1.21376  board       -      W#1.foot binds T#2.dock
       2  2.40837  nick.local  1      W#1.job becomes marked, T#3.mark becomes cut
       3  2.88832  leave       1,2    W#1.foot releases T#2.dock
       4  5.58502  signal      2,3    W#1.job becomes done

    """

  expect_output(visitor, "story m.rules done --until 100 --seed 1", expected)
}

const own_tracks = """
  molecule W(foot)
  molecule T(prev, next, dock\{fresh, used})
  start 300 W(foot[1]), T(dock\{used}[1], next[2]), T(prev[2]) * 99 by next to prev
  start 300 T() * 100 by next to prev
  rule hop: W(foot[1]), T(dock[1]), T(dock\{fresh}[.]) -> W(foot[1]), T(dock[.]), T(dock\{used}[1]) @ 0 local 1
  shape used: T(dock\{used})
  shape fresh: T(dock\{fresh})
  """

test "local matches are found when they're rare" with scenarios {
  set_time_limit(120s)
  expected = "time,used,fresh\n0,300,59700\n1000,30000,30000\n"
  expect_output(own_tracks, "run m.rules --until 1000 --samples 1 --seed 1", expected)
}

const docking = """
  molecule A(x)
  molecule B(x)
  start 1 A() start 1 B()
  rule dock: A(x[.]), B(x[.]) <-> A(x[1]), B(x[1]) @ 1 local 2, 3 local 4
  """

test "a local rate on a direction with one piece names that direction" with scenarios {
  expect_refusal(
    docking,
    "check m.rules",
    1,
    "m.rules:4:6: in rule dock.reverse, a local rate needs a left side of exactly two pieces",
  )
}
