// These tests run the real main on a simulated machine.
import server/scenarios { CommandResult, run_command, start_command, write_file }
import ./story_table

const dimers = """
  molecule A(x)
  start 41 A()
  rule pair: A(x[.]), A(x[.]) -> A(x[1]), A(x[1]) @ 0.5
  shape single: A(x[.])
  shape dimer: A(x[1]), A(x[1])
  """

// Its odd firings light the lamp, and its even ones put it out.
const lamp = """
  molecule Lamp(s\{dark, lit})
  start 1 Lamp()
  rule light: Lamp(s\{dark}) <-> Lamp(s\{lit}) @ 1, 1
  shape dark: Lamp(s\{dark})
  shape lit: Lamp(s\{lit})
  """

// Runs a scene on a machine that has this model in m.rules.
pub fn with_model(source: Str, scene: fn()) {
  scenarios.run(main, autostart: false, files: [("m.rules", source)], scene)
}

pub fn expect_output(source: Str, command: Str, stdout: Str) {
  with_model(source, () => { expect run_command(command) == CommandResult { stdout } })
}

pub fn expect_refusal(source: Str, command: Str, exit_code: u8, message: Str) {
  with_model(source, () => {
    expect run_command(command) == CommandResult { exit_code, stderr: "walkers: {message}\n" }
  })
}

test "check lists each rule's distinct matches" with scenarios {
  expected = """
    rule  symmetry  matches  rate  activity
    pair         2      820   0.5       410

    """

  expect_output(dimers, "check m.rules", expected)
}

test "run prints a row for each sample, even once nothing can fire" with scenarios {
  expected = "time,single,dimer\n0,41,0\n33.3333333333,1,20\n66.6666666667,1,20\n100,1,20\n"
  expect_output(dimers, "run m.rules --until 100 --samples 3 --seed 1", expected)
}

test "a run without a seed says how to repeat it" with scenarios {
  with_model(dimers, () => {
    first = run_command("run m.rules --until 0.1")
    option = first.stderr.trim().trim_prefix("walkers: using ")
    expect run_command("run m.rules --until 0.1 {option}") == CommandResult { stdout: first.stdout }
    expect run_command("run m.rules --until 0.1 --seed 1").stdout != first.stdout
  })
}

test "a bad model exits with 1" with scenarios {
  typo = "molecule A(x)\nstart 1 B()"
  expect_refusal(typo, "run m.rules --until 1", 1, "m.rules:2:9: the model has no molecule named B")
  expect_refusal(
    dimers.replace("0.5", "1e308"),
    "run m.rules --until 1 --seed 1",
    1,
    "the rates times the matches add up to too large a number",
  )
}

test "a bad command line exits with 2" with scenarios {
  expect_refusal(dimers, "run x --until 1", 2, "\"x\": no such file or folder")
  with_model(dimers, () => {
    for options in ["", "--until -1", "--until nan", "--until inf", "--until 1 --samples 0"] {
      expect run_command("run m.rules {options}").exit_code == 2
    }
  })
}

test "lost output exits with 3" with scenarios {
  with_model(dimers, () => {
    process = start_command("run m.rules --until 1")
    process.close_output()
    expect process.wait_for_exit(1m) == 3
  })
}

// Firings are numbered from 1, as they are in a story.
fn lamp_firing_time(number: Int, seed: u64) -> F64 {
  var run = Simulation(model.parse(lamp), seed)
  for _ in 1..number { _ = run.fire_by(F64.infinity()) }
  run.fire_by(F64.infinity())?.time else panic("the lamp never stops")
}

fn just_before(time: F64) -> F64 { F64.from_bits(time.bits() - 1) }
fn just_after(time: F64) -> F64 { F64.from_bits(time.bits() + 1) }

// Returns the number that follows these words in a story's first line.
fn number_after(words: Str, told: CommandResult) -> F64? {
  (try told.stdout.cut_text("{words} ").1).cut(',').0.to_float()
}

fn selected_firing(options: Str) -> Int? {
  (try number_after("on firing", run_command("story m.rules {options} --seed 7"))).to_int()
}

test "story selects the first assembly from --after to --until, both included" with scenarios {
  fifth = lamp_firing_time(5, seed: 7)
  with_model(lamp, () => {
    expect selected_firing("lit --until 99") == 1
    expect selected_firing("lit --after {fifth} --until 99") == 5
    expect selected_firing("lit --after {just_after(fifth)} --until 99") == 7
    expect selected_firing("lit --after {fifth} --until {fifth}") == 5
  })

  early = just_before(fifth)
  expect_refusal(
    lamp,
    "story m.rules lit --after {early} --until {early} --seed 7",
    4,
    "no firing formed lit from time {early} to {early}",
  )
}

test "an assembly that's there at the start has a story once it forms again" with scenarios {
  with_model(lamp, () => { expect selected_firing("dark --until 99") == 2 })
}

fn is_lit_at(time: F64, seed: u64) -> Bool {
  counts = run_command("run m.rules --until {time} --samples 3 --seed {seed}")
  expect counts.exit_code == 0
  counts.stdout.ends_with(",0,1\n")
}

test "run's count rises at the very time that story gives for the same seed" with scenarios {
  seed: u64 = each(0, 1, 2, 1 << 32, u64.max_value())
  third = lamp_firing_time(3, seed)
  with_model(lamp, () => {
    told = run_command("story m.rules lit --after {third} --until 99 --seed {seed}")
    expect number_after("at time", told) == third
    expect is_lit_at(third, seed) and not is_lit_at(just_before(third), seed)
  })
}

test "a story without a seed says how to repeat it, and the next has another" with scenarios {
  with_model(lamp, () => {
    first = run_command("story m.rules lit --until 99")
    option = first.stderr.trim().trim_prefix("walkers: using ")
    expect run_command("story m.rules lit --until 99 {option}")
      == CommandResult { stdout: first.stdout }
    expect run_command("story m.rules lit --until 99").stdout != first.stdout
  })
}

const sleeper = """
  molecule W(s\{asleep, awake, ready, gone})
  start 1 W()
  rule wake: W(s\{asleep}) -> W(s\{awake}) @ 1e-6
  rule prime: W(s\{awake}) -> W(s\{ready}) @ 100
  rule leave: W(s\{ready}) -> W(s\{gone}) @ 100
  shape gone: W(s\{gone})
  """

test "fast steps after a long wait show different times" with scenarios {
  expected = """
    gone formed at time 1213759.9924917088, on firing 3, from W#1

    step  time          rule   needs  changes
       1  1213759.9868  wake   -      W#1.s becomes awake
       2  1213759.9918  prime  1      W#1.s becomes ready
       3  1213759.9925  leave  2      W#1.s becomes gone

    """

  expect_output(sleeper, "story m.rules gone --after 1000001 --until 1e8 --seed 1", expected)
}

// After the longest wait, a sleeper's three steps are closer than a float can show.
test "the heading's time selects the same assembly again" with scenarios {
  rate = each("1e9", "1", "1e-6", "1e-30")
  story_of = "story m.rules gone --seed {each(1..4)}"
  with_model(sleeper.replace("1e-6", rate).replace("start 1", "start 5"), () => {
    first = run_command("{story_of} --until 1e40")
    time = first.stdout.words().get(4)?.trim_suffix(",") else panic("it has a heading")
    expect run_command("{story_of} --after {time} --until {time}") == first
  })
}

const held_pair = """
  molecule A(x)
  molecule B(x)
  start 1 A(x[1]), B(x[1])
  rule free: A(x[_]), B(x[_]) -> A(x[.]), B(x[_]) @ 1
  shape free_a: A(x[.])
  shape free_b: B(x[.])
  """

test "a rule may free a [_] that it keeps, from its other end" with scenarios {
  expected = """
    time,free_a,free_b
    0,0,0
    100,1,1

    """

  expect_output(held_pair, "run m.rules --until 100 --samples 1 --seed 1", expected)
}

const tethered_feet = """
  molecule Foot(hip, sole)
  molecule Track(prev, next, dock)
  start 100 Foot(hip[1], sole[2]), Foot(hip[1]), Track(dock[2], next[3]), Track(prev[3]) * 19 by next to prev
  rule land: Foot(sole[.]), Track(dock[.]) <-> Foot(sole[1]), Track(dock[1]) @ 1e-4 local 2, 5
  rule step: Foot(sole[.]), Track(dock[.]) -> Foot(sole[1]), Track(dock[1]) @ 0 local 10 within 4
  """

test "check gives a local row after its plain one" with scenarios {
  expected = """
    rule          symmetry  matches    rate  activity
    land                 1   188100  0.0001     18.81
    land.local           1     1900       2      3800
    land.reverse         1      100       5       500
    step                 1   189800       0         0
    step.local           1      200      10      2000

    """

  expect_output(tethered_feet, "check m.rules", expected)
}

const rings = """
  molecule T(prev, next, arm)
  start 2 T(prev[1], next[1]) * 6 by next to prev
  start 3 T()
  rule pair: T(arm[.]), T(arm[.]) -> T(arm[1]), T(arm[1]) @ 1 local 3
  rule near: T(arm[.]), T(arm[.]) -> T(arm[1]), T(arm[1]) @ 1 local 3 within 2
  """

test "symmetric matches of either sort count once" with scenarios {
  expected = """
    rule        symmetry  matches  rate  activity
    pair               2       75     1        75
    pair.local         2       30     3        90
    near               2       81     1        81
    near.local         2       24     3        72

    """

  expect_output(rings, "check m.rules", expected)
}

const short_tracks = """
  molecule W(foot)
  molecule T(prev, next, dock)
  start 2 T(next[1]), T(prev[1], dock[2], next[3]), W(foot[2]), T(prev[3]) * 3 by next to prev
  rule hop: W(foot[1]), T(dock[1]), T(dock[.]) <-> W(foot[1]), T(dock[.]), T(dock[1]) @ 1 local 2 within 1, 3 local 4
  rule touch: T(next[1]), T(prev[1]), T(next[2]), T(prev[2]) -> T(next[1]), T(prev[1]), T(next[2]), T(prev[2]) @ 1 local 5 within 1
  """

test "each direction has its own local rate, and a path may start anywhere in a piece"
    with scenarios {
  expected = """
    rule               symmetry  matches  rate  activity
    hop                       1       12     1        12
    hop.local                 1        4     2         8
    hop.reverse               1        8     3        24
    hop.reverse.local         1        8     4        32
    touch                     2       18     1        18
    touch.local               2        4     5        20

    """

  expect_output(short_tracks, "check m.rules", expected)
}

const chains_and_rings = """
  molecule A(head, tail)
  molecule B(head, tail)
  start 30 A()
  start 30 B() * 2 by head to tail
  rule grow: A(head[.]), A(tail[.]) -> A(head[1]), A(tail[1]) @ 1 local 0
  rule close: B(head[.]), B(tail[.]) -> B(head[1]), B(tail[1]) @ 0 local 1
  shape a_ends: A(head[.])
  shape b_rings: B(head[1], tail[2]), B(tail[1], head[2])
  """

test "a rate of 0 stops one sort of match" with scenarios {
  expected = "time,a_ends,b_rings\n0,30,0\n1000,1,30\n"
  expect_output(chains_and_rings, "run m.rules --until 1000 --samples 1 --seed 1", expected)
}

const nicker = """
  molecule Enzyme(grip)
  molecule Track(prev, next, dock, mark\{whole, cut})
  start 1 Enzyme()
  start 3 Track() * 5 by next to prev
  rule board: Enzyme(grip[.]), Track(prev[.], dock[.]) -> Enzyme(grip[1]), Track(prev[.], dock[1]) @ 1
  rule nick: Enzyme(), Track(mark\{whole}) -> Enzyme(), Track(mark\{cut}) @ 0 local 1 within 3
  shape cut: Track(mark\{cut})
  """

test "a new bond makes far molecules local, up to the limit" with scenarios {
  expected = "time,cut\n0,0\n1000,3\n"
  expect_output(nicker, "run m.rules --until 1000 --samples 1 --seed 1", expected)
}

// Returns each row of a story without its time.
fn story_rows(source: Str, shape: Str) -> List<Text> {
  var rows = List<Text>()
  with_model(source, () => {
    told = run_command("story m.rules {shape} --until 1000 --seed 1")
    rows = story_table.rows(told.stdout).map(row => "{row.rule} {row.needs} {row.changes}")
  })

  rows
}

test "a story names a local step, and says which bond it needed" with scenarios {
  expect story_rows(nicker, "cut")
    == ["board - Enzyme#1.grip binds Track#7.dock", "nick.local 1 Track#7.mark becomes cut"]
}

const lamps = """
  molecule Head(tail)
  molecule Link(prev, next, make\{strong, weak}, lamp\{off, on})
  start 1 Head(tail[1]), Link(prev[1], next[2]), Link(prev[2], make\{weak}, next[3]), Link(prev[3]) * 3 by next to prev
  rule snap: Link(make\{weak}, next[_]) -> Link(make\{weak}, next[.]) @ 1
  rule light: Head(), Link(lamp\{off}) -> Head(), Link(lamp\{on}) @ 1 local 0
  shape lit: Link(lamp\{on})
  """

test "a release through a [_] makes far molecules plain" with scenarios {
  expected = "time,lit\n0,0\n1000,3\n"
  expect_output(lamps, "run m.rules --until 1000 --samples 1 --seed 1", expected)
}

test "a plain step's story has the release that parted its pieces" with scenarios {
  expect story_rows(lamps, "lit")
    == ["snap - Link#3.next releases Link#4.prev", "light 1 Link#4.lamp becomes on"]
}

const own_tracks = """
  molecule W(foot)
  molecule T(prev, next, dock\{fresh, used})
  start 300 W(foot[1]), T(dock\{used}[1], next[2]), T(prev[2]) * 99 by next to prev
  start 300 T() * 100 by next to prev
  rule hop: W(foot[1]), T(dock[1]), T(dock\{fresh}[.]) -> W(foot[1]), T(dock[.]), T(dock\{used}[1]) @ 0 local 1
  shape used: T(dock\{used})
  shape fresh: T(dock\{fresh})
  """

test "local matches are found when they're rare" with scenarios {
  set_time_limit(120s)
  expected = "time,used,fresh\n0,300,59700\n1000,30000,30000\n"
  expect_output(own_tracks, "run m.rules --until 1000 --samples 1 --seed 1", expected)
}

const docking = """
  molecule A(x)
  molecule B(x)
  start 1 A() start 1 B()
  rule dock: A(x[.]), B(x[.]) <-> A(x[1]), B(x[1]) @ 1 local 2, 3 local 4
  """

test "a local rate on a direction with one piece names that direction" with scenarios {
  expect_refusal(
    docking,
    "check m.rules",
    1,
    "m.rules:4:6: in rule dock.reverse, a local rate needs a left side of exactly two pieces",
  )
}

const fueled = """
  molecule W(foot\{down, up})
  molecule Fuel(charge\{stock, fresh, spent, gone})
  start 2 W()
  start 5 Fuel()
  rule add: Fuel(charge\{stock}) -> Fuel(charge\{fresh}) @ 0
  rule wash: Fuel(charge\{fresh}) -> Fuel(charge\{gone}) @ 0
  rule lift: W(foot\{down}), Fuel(charge\{fresh}) -> W(foot\{up}), Fuel(charge\{spent}) @ 1
  at 20 fire add
  at 40 fire wash
  shape fresh: Fuel(charge\{fresh})
  shape gone: Fuel(charge\{gone})
  shape up: W(foot\{up})
  """

test "fuel that's added when nothing can fire is used from then on" with scenarios {
  expected = "time,fresh,gone,up\n0,0,0,0\n10,0,0,0\n20,5,0,0\n30,3,0,2\n40,0,3,2\n"
  expect_output(fueled, "run m.rules --until 40 --samples 4 --seed 1", expected)
}

const stepper = """
  molecule W(foot)
  molecule T(prev, next, dock)
  start 3 W(foot[1]), T(dock[1], next[2]), T(prev[2]) * 3 by next to prev
  rule step: W(foot[1]), T(dock[1], next[2]), T(prev[2], dock[.]) -> W(foot[1]), T(dock[.], next[2]), T(prev[2], dock[1]) @ 0
  at 1 fire step
  at 2 fire step
  at 2 fire step
  at 3 fire step
  shape first: T(prev[.], dock[_])
  shape second: T(prev[.], next[1]), T(prev[1], dock[_])
  shape last: T(next[.], dock[_])
  """

test "matches that a statement makes are left for later" with scenarios {
  expected = "time,first,second,last\n0,3,0,0\n1,0,3,0\n2,0,0,3\n3,0,0,3\n"
  expect_output(stepper, "run m.rules --until 3 --samples 3 --seed 1", expected)
}

const dye = """
  molecule Dye(at\{off, on})
  start 4 Dye()
  rule fire: Dye(at\{off}) <-> Dye(at\{on}) @ 0, 0
  at 2 fire fire.reverse
  at 2 fire fire
  at 9 fire fire.reverse
  at 1 fire fire
  at 1e0 fire fire.reverse
  at 0 fire fire
  shape lit: Dye(at\{on})
  """

test "statements take effect in order of time, and then as they're written" with scenarios {
  expected = "time,lit\n0,4\n1,0\n2,4\n3,4\n"
  expect_output(dye, "run m.rules --until 3 --samples 3 --seed 1", expected)
}

test "check shows the start, before a statement at time 0" with scenarios {
  expected = """
    rule          symmetry  matches  rate  activity
    fire                 1        4     0         0
    fire.reverse         1        0     0         0

    """

  expect_output(dye, "check m.rules", expected)
}

const caged = """
  molecule W(hand, cage\{shut, open})
  molecule Cargo(grip)
  molecule Fuel(charge\{stock, fresh})
  start 1 W(hand[1]), Cargo(grip[1])
  start 3 Fuel()
  rule add: Fuel(charge\{stock}) -> Fuel(charge\{fresh}) @ 0
  rule flash: W(cage\{shut}) -> W(cage\{open}) @ 0
  rule drop: W(hand[1], cage\{open}), Cargo(grip[1]) -> W(hand[.], cage\{open}), Cargo(grip[.]) @ 0
  at 1 fire add
  at 2.5 fire flash
  at 4 fire drop
  shape dropped: Cargo(grip[.])
  """

test "a story counts every timed firing, and lists those that it needs" with scenarios {
  expected = """
    dropped formed at time 4, on firing 5, from Cargo#2

    step  time  rule   needs  changes
       1  2.5   flash  -      W#1.cage becomes open
       2  4     drop   1      W#1.hand releases Cargo#2.grip

    """

  expect_output(caged, "story m.rules dropped --after 4 --until 4 --seed 1", expected)
}

const two_pieces = """
  molecule A(x)
  molecule B(x)
  start 1 A() start 1 B()
  rule tether: A(x[.]), B(x[.]) <-> A(x[1]), B(x[1]) @ 1, 1
  """

test "a timed statement's unsuitable or unknown rule is named" with scenarios {
  expect_refusal(
    "{two_pieces}\nat 5 fire tether\n",
    "check m.rules",
    1,
    "m.rules:5:11: to fire at a set time, rule tether needs a left side of one piece",
  )
  expect_refusal(
    "{two_pieces}\nat 5 fire rinse\n",
    "check m.rules",
    1,
    "m.rules:5:11: no rule named rinse has been declared",
  )
}

const much_fuel = """
  molecule Fuel(charge\{stock, fresh})
  start 100000 Fuel()
  rule add: Fuel(charge\{stock}) <-> Fuel(charge\{fresh}) @ 0, 0
  at 0.9 fire add
  at 2.1 fire add.reverse
  shape fresh: Fuel(charge\{fresh})
  """

test "a row that shows a statement's time includes its firings" with scenarios {
  expected = """
    time,fresh
    0,0
    0.3,0
    0.6,0
    0.9,100000
    1.2,100000
    1.5,100000
    1.8,100000
    2.1,0
    2.4,0
    2.7,0
    3,0

    """

  expect_output(much_fuel, "run m.rules --until 3 --samples 10 --seed 1", expected)
}

const flashed_dye = """
  molecule Dye(s\{ground, excited, relaxed})
  start 100000 Dye()
  rule flash: Dye(s\{ground}) -> Dye(s\{excited}) @ 0
  rule relax: Dye(s\{excited}) -> Dye(s\{relaxed}) @ 1e9
  at 3600 fire flash
  shape excited: Dye(s\{excited})
  """

test "dyes that are flashed late in a run relax at their rate" with scenarios {
  (until, excited) = each(("3600", 100_000), ("3600.0000000009313", 39_206))
  expected = "time,excited\n0,0\n3600,{excited}\n"
  expect_output(flashed_dye, "run m.rules --until {until} --samples 1 --seed 1", expected)
}

test "a run ends at a late flash, though its dyes would go on blinking" with scenarios {
  blinking = flashed_dye
    .replace(`-> Dye(s{relaxed}) @ 1e9`, `<-> Dye(s{relaxed}) @ 1e9, 1e9`)
    .replace("3600", "86400")

  expected = "time,excited\n0,0\n86400,100000\n"
  expect_output(blinking, "run m.rules --until 86400 --samples 1 --seed 1", expected)
}

const slow_lamp = """
  molecule Lamp(s\{off, on})
  molecule Dye(s\{excited, relaxed})
  start 1 Lamp()
  start 100000 Dye()
  rule on: Lamp(s\{off}) -> Lamp(s\{on}) @ 1e-4
  rule relax: Lamp(s\{on}), Dye(s\{excited}) -> Lamp(s\{on}), Dye(s\{relaxed}) @ 1e9
  shape on: Lamp(s\{on})
  shape excited: Dye(s\{excited})
  """

test "fast rules take time after a slow firing too" with scenarios {
  expected = "time,on,excited\n0,0,100000\n12137.5998679,1,100000\n"
  expect_output(slow_lamp, "run m.rules --until 12137.599867899895 --samples 1 --seed 1", expected)
}

// About 45 dyes relax between one float and the next.
test "after a late flash, a heading's time selects the same assembly, and run counts it"
    with scenarios {
  after = each("0", "3600", "3600.0000000000005", "3600.00000000001")
  dyes = flashed_dye.replace("100000", "1000").replace("1e9", "1e11")
  with_model(dyes + ` shape relaxed: Dye(s{relaxed})`, () => {
    first = run_command("story m.rules relaxed --after {after} --until 4000 --seed 1")
    time = number_after("at time", first) else panic("it has a heading")
    expect run_command("story m.rules relaxed --after {time} --until {time} --seed 1") == first

    relaxed = (number_after("on firing", first) else panic("it has a heading")) - 1000.0
    counts = [just_before(time), time].map(until => {
      rows = run_command("run m.rules --until {until} --samples 1 --seed 1").stdout
      rows.trim().cut_last(',').1?.to_float() else panic("it ends with a count")
    })

    expect counts[0] == relaxed - 1.0 and counts[1] >= relaxed
  })
}

const minus_zero = """
  molecule A(x) molecule B(x)
  start 2 A() start 3 B()
  rule r: A(x[.]), B(x[.]) <-> A(x[1]), B(x[1]) @ -0 local -0.0, -0e3
  shape b: B(x[_])
  """

test "a rate of minus zero prints as 0" with scenarios {
  expected = """
    rule       symmetry  matches  rate  activity
    r                 1        6     0         0
    r.local           1        0     0         0
    r.reverse         1        0     0         0

    """

  expect_output(minus_zero, "check m.rules", expected)
}

test "a time of minus zero prints as 0" with scenarios {
  expect_output(minus_zero, "run m.rules --until -0 --samples 1 --seed 1", "time,b\n0,0\n0,0\n")
}

// Z stands for each rate and time that a model or a command can give.
test "however a zero is written, and wherever, a command prints what it does for 0" with scenarios {
  zero = each("", "+", "-") + each("0", "0.0", "0e3", "1e-999")
  source = """
    molecule A(x, s\{u, p}) start 2 A()
    rule pair: A(x[.]), A(x[.]) <-> A(x[1]), A(x[1]) @ Z local Z, Z
    rule flash: A(s\{u}) -> A(s\{p}) @ Z
    at Z fire flash
    shape lit: A(s\{p})
    shape held: A(x[_])
    """

  command = each(
    "check m.rules",
    "run m.rules --until Z --samples 2 --seed 1",
    "story m.rules lit --after Z --until Z --seed 1",
    "story m.rules held --after Z --until Z --seed 1",
  )

  with_model(source.replace("Z", "0"), () => {
    plain = run_command(command.replace("Z", "0"))
    expect plain.exit_code == if command.contains("held") { 4 } else { 0 }
    write_file("m.rules", source.replace("Z", zero))
    expect run_command(command.replace("Z", zero)) == plain
  })
}

// Rows and columns of tiles, and a rule that joins the first tile of one to that of the other.
fn crossing_chains(length: Int) -> Text {
  (row, column) = ("Tile(w[1]) * {length - 1} by e to w", "Tile(n[2]) * {length - 1} by s to n")
  """
    molecule Tile(w, e, n, s, dock)
    start 100 Tile() * {length} by e to w
    start 100 Tile() * {length} by s to n
    rule cross: Tile(dock[.], e[1]), {row}, Tile(dock[.], s[2]), {column}
            <-> Tile(dock[3], e[1]), {row}, Tile(dock[3], s[2]), {column} @ 0.01, 1
    shape crossed: Tile(dock[1]), Tile(dock[1])
    """
}

test "rows of seven tiles join columns of seven in good time" with scenarios {
  expected = "time,crossed\n0,0\n25,46\n50,37\n75,38\n100,37\n"
  expect_output(crossing_chains(7), "run m.rules --until 100 --samples 4 --seed 1", expected)
}

test "rows and columns of eight are counted in good time, in a sheet too" with scenarios {
  sheet = List.filled_by(81, at => {
    var sites = List<Text>()
    if at % 9 > 0 { sites.push("w[{100 + at - 1}]") }
    if at % 9 < 8 { sites.push("e[{100 + at}]") }
    if at / 9 > 0 { sites.push("n[{200 + at - 9}]") }
    if at / 9 < 8 { sites.push("s[{200 + at}]") }
    "Tile({sites.join(", ")})"
  })

  expected = """
    rule           symmetry  matches  rate  activity
    cross                 1    13668  0.01    136.68
    cross.reverse         1        0     1         0

    """

  expect_output("{crossing_chains(8)} start 1 {sheet.join(", ")}", "check m.rules", expected)
}
