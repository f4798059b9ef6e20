// The examples that README.md shows.
import server/scenarios
import ../main { expect_output }

const readme: Str = embed "../../README.md"
const hopper: Str = embed "../../examples/hopper.rules"
const walker: Str = embed "../../examples/walker.rules"
const tethered: Str = embed "../../examples/tethered.rules"

fn is_shown(text: Str) -> Bool { readme.replace("\n    ", "\n").contains(text) }

test "the first model is shown whole, and runs as shown" with scenarios {
  options = "--until 8 --samples 4 --seed 1"
  expected = "time,at_start,arrived\n0,100,0\n2,14,31\n4,0,74\n6,0,95\n8,0,99\n"
  expect is_shown(hopper)
  expect is_shown("$ tmp/walkers run examples/hopper.rules {options}\n{expected}")
  expect_output(hopper, "run m.rules {options}", expected)
}

test "check gives each rule its own matches and activity" with scenarios {
  expected = """
    rule          symmetry  matches   rate  activity
    land                 1      100     10      1000
    land.reverse         1        0      5         0
    lift                 1        0  0.002         0

    """

  expect_output(walker, "check m.rules", expected)
}

test "every walker in the example arrives, on four units of fuel" with scenarios {
  expected = "time,at_start,both_feet_down,arrived,fuel\n0,100,0,0,1000\n30,0,0,100,600\n"
  expect_output(walker, "run m.rules --until 30 --samples 1 --seed 1", expected)
}

test "the example's story is the one in the README" with scenarios {
  expected = """
    arrived formed at time 0.6707322477046246, on firing 543, from Foot#547, Track#553

    step  time      rule  needs  changes
       1  0.126959  land  -      Foot#548.sole binds Track#550.dock
       2  0.277059  lift  1      Foot#547.sole releases Track#549.dock, Fuel#1103.charge becomes spent
       3  0.308917  land  1,2    Foot#547.sole binds Track#551.dock
       4  0.409716  lift  1,3    Foot#548.sole releases Track#550.dock, Fuel#1126.charge becomes spent
       5  0.422032  land  3,4    Foot#548.sole binds Track#552.dock
       6  0.52068   lift  3,5    Foot#547.sole releases Track#551.dock, Fuel#1391.charge becomes spent
       7  0.670732  land  5,6    Foot#547.sole binds Track#553.dock

    """

  expect_output(walker, "story m.rules arrived --until 8 --seed 1", expected)
}

test "the tethered example's table and story are those in the README" with scenarios {
  rules = """
    rule        symmetry  matches    rate  activity
    land               1   189900  0.0001     18.99
    land.local         1      100      10      1000
    lift               1        0       5         0

    """

  told = """
    two_along formed at time 0.09754354219602365, on firing 89, from Track#509, Track#510, Track#511

    step  time        rule        needs  changes
       1  0.00859292  land.local  -      Foot#508.sole binds Track#510.dock
       2  0.0916319   lift        1      Foot#507.sole releases Track#509.dock
       3  0.0975435   land.local  1,2    Foot#507.sole binds Track#511.dock

    """

  expect_output(tethered, "check m.rules", rules)
  expect_output(tethered, "story m.rules two_along --until 9 --seed 1", told)
}
