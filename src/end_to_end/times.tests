// The times that commands take and print, however early or late in a run they are.
import server/scenarios { CommandResult, run_command, write_file }
import ../main { expect_output, expect_refusal, lamp, with_model }
import ../model
import ../simulation { Simulation }

// Firings are numbered from 1, as they are in a story.
fn lamp_firing_time(number: Int, seed: u64) -> F64 {
  var run = Simulation(model.parse(lamp), seed)
  for _ in 1..number { _ = run.fire_by(F64.infinity()) }
  run.fire_by(F64.infinity())?.time else panic("the lamp never stops")
}

fn just_before(time: F64) -> F64 { F64.from_bits(time.bits() - 1) }
fn just_after(time: F64) -> F64 { F64.from_bits(time.bits() + 1) }

// Returns the number that follows these words in a story's first line.
fn number_after(words: Str, told: CommandResult) -> F64? {
  (try told.stdout.cut_text("{words} ").1).cut(',').0.to_float()
}

fn selected_firing(options: Str) -> Int? {
  (try number_after("on firing", run_command("story m.rules {options} --seed 7"))).to_int()
}

test "story selects the first assembly from --after to --until, both included" with scenarios {
  fifth = lamp_firing_time(5, seed: 7)
  with_model(lamp, () => {
    expect selected_firing("lit --until 99") == 1
    expect selected_firing("lit --after {fifth} --until 99") == 5
    expect selected_firing("lit --after {just_after(fifth)} --until 99") == 7
    expect selected_firing("lit --after {fifth} --until {fifth}") == 5
  })

  early = just_before(fifth)
  expect_refusal(
    lamp,
    "story m.rules lit --after {early} --until {early} --seed 7",
    4,
    "no firing formed lit from time {early} to {early}",
  )
}

test "an assembly that's there at the start has a story once it forms again" with scenarios {
  with_model(lamp, () => { expect selected_firing("dark --until 99") == 2 })
}

fn is_lit_at(time: F64, seed: u64) -> Bool {
  counts = run_command("run m.rules --until {time} --samples 3 --seed {seed}")
  expect counts.exit_code == 0
  counts.stdout.ends_with(",0,1\n")
}

test "run's count rises at the very time that story gives for the same seed" with scenarios {
  seed: u64 = each(0, 1, 2, 1 << 32, u64.max_value())
  third = lamp_firing_time(3, seed)
  with_model(lamp, () => {
    told = run_command("story m.rules lit --after {third} --until 99 --seed {seed}")
    expect number_after("at time", told) == third
    expect is_lit_at(third, seed) and not is_lit_at(just_before(third), seed)
  })
}

const sleeper = """
  molecule W(s\{asleep, awake, ready, gone})
  start 1 W()
  rule wake: W(s\{asleep}) -> W(s\{awake}) @ 1e-6
  rule prime: W(s\{awake}) -> W(s\{ready}) @ 100
  rule leave: W(s\{ready}) -> W(s\{gone}) @ 100
  shape gone: W(s\{gone})
  """

test "fast steps after a long wait show different times" with scenarios {
  expected = """
    gone formed at time 1213759.9924917088, on firing 3, from W#1

    step  time          rule   needs  changes
       1  1213759.9868  wake   -      W#1.s becomes awake
       2  1213759.9918  prime  1      W#1.s becomes ready
       3  1213759.9925  leave  2      W#1.s becomes gone

    """

  expect_output(sleeper, "story m.rules gone --after 1000001 --until 1e8 --seed 1", expected)
}

// After the longest wait, a sleeper's three steps are closer than a float can show.
test "the heading's time selects the same assembly again" with scenarios {
  rate = each("1e9", "1", "1e-6", "1e-30")
  story_of = "story m.rules gone --seed {each(1..4)}"
  with_model(sleeper.replace("1e-6", rate).replace("start 1", "start 5"), () => {
    first = run_command("{story_of} --until 1e40")
    time = first.stdout.words().get(4)?.trim_suffix(",") else panic("it has a heading")
    expect run_command("{story_of} --after {time} --until {time}") == first
  })
}

const flashed_dye = """
  molecule Dye(s\{ground, excited, relaxed})
  start 100000 Dye()
  rule flash: Dye(s\{ground}) -> Dye(s\{excited}) @ 0
  rule relax: Dye(s\{excited}) -> Dye(s\{relaxed}) @ 1e9
  at 3600 fire flash
  shape excited: Dye(s\{excited})
  """

test "dyes that are flashed late in a run relax at their rate" with scenarios {
  (until, excited) = each(("3600", 100_000), ("3600.0000000009313", 39_206))
  expected = "time,excited\n0,0\n3600,{excited}\n"
  expect_output(flashed_dye, "run m.rules --until {until} --samples 1 --seed 1", expected)
}

test "a run ends at a late flash, though its dyes would go on blinking" with scenarios {
  blinking = flashed_dye
    .replace(`-> Dye(s{relaxed}) @ 1e9`, `<-> Dye(s{relaxed}) @ 1e9, 1e9`)
    .replace("3600", "86400")

  expected = "time,excited\n0,0\n86400,100000\n"
  expect_output(blinking, "run m.rules --until 86400 --samples 1 --seed 1", expected)
}

const fading_dye = """
  molecule Dye(s\{dark, lit, spent})
  start 30 Dye()
  rule flash: Dye(s\{dark}) -> Dye(s\{lit}) @ 0
  rule fade: Dye(s\{lit}) -> Dye(s\{spent}) @ 1e20
  at 3300 fire flash
  shape lit: Dye(s\{lit})
  shape spent: Dye(s\{spent})
  """

test "the row for a late flash is taken at the time that it shows" with scenarios {
  var expected = "time,lit,spent\n"
  for time in 0..3300 by 300 { expected.add("{time},0,0\n") }
  expected.add("3300,30,0\n")
  for time in 3600..=6000 by 300 { expected.add("{time},0,30\n") }
  expect_output(fading_dye, "run m.rules --until 6000 --samples 20 --seed 1", expected)
}

const slow_lamp = """
  molecule Lamp(s\{off, on})
  molecule Dye(s\{excited, relaxed})
  start 1 Lamp()
  start 100000 Dye()
  rule on: Lamp(s\{off}) -> Lamp(s\{on}) @ 1e-4
  rule relax: Lamp(s\{on}), Dye(s\{excited}) -> Lamp(s\{on}), Dye(s\{relaxed}) @ 1e9
  shape on: Lamp(s\{on})
  shape excited: Dye(s\{excited})
  """

test "fast rules take time after a slow firing too" with scenarios {
  expected = "time,on,excited\n0,0,100000\n12137.5998679,1,100000\n"
  expect_output(slow_lamp, "run m.rules --until 12137.599867899895 --samples 1 --seed 1", expected)
}

// About 45 dyes relax between one float and the next.
test "after a late flash, a heading's time selects the same assembly, and run counts it"
    with scenarios {
  after = each("0", "3600", "3600.0000000000005", "3600.00000000001")
  dyes = flashed_dye.replace("100000", "1000").replace("1e9", "1e11")
  with_model(dyes + ` shape relaxed: Dye(s{relaxed})`, () => {
    first = run_command("story m.rules relaxed --after {after} --until 4000 --seed 1")
    time = number_after("at time", first) else panic("it has a heading")
    expect run_command("story m.rules relaxed --after {time} --until {time} --seed 1") == first

    relaxed = (number_after("on firing", first) else panic("it has a heading")) - 1000.0
    counts = [just_before(time), time].map(until => {
      rows = run_command("run m.rules --until {until} --samples 1 --seed 1").stdout
      rows.trim().cut_last(',').1?.to_float() else panic("it ends with a count")
    })

    expect counts[0] == relaxed - 1.0 and counts[1] >= relaxed
  })
}

const minus_zero = """
  molecule A(x) molecule B(x)
  start 2 A() start 3 B()
  rule r: A(x[.]), B(x[.]) <-> A(x[1]), B(x[1]) @ -0 local -0.0, -0e3
  shape b: B(x[_])
  """

test "a rate of minus zero prints as 0" with scenarios {
  expected = """
    rule       symmetry  matches  rate  activity
    r                 1        6     0         0
    r.local           1        0     0         0
    r.reverse         1        0     0         0

    """

  expect_output(minus_zero, "check m.rules", expected)
}

test "a time of minus zero prints as 0" with scenarios {
  expect_output(minus_zero, "run m.rules --until -0 --samples 1 --seed 1", "time,b\n0,0\n0,0\n")
}

// Z stands for each rate and time that a model or a command can give.
test "however a zero is written, and wherever, a command prints what it does for 0" with scenarios {
  zero = each("", "+", "-") + each("0", "0.0", "0e3", "1e-999")
  source = """
    molecule A(x, s\{u, p}) start 2 A()
    rule pair: A(x[.]), A(x[.]) <-> A(x[1]), A(x[1]) @ Z local Z, Z
    rule flash: A(s\{u}) -> A(s\{p}) @ Z
    at Z fire flash
    shape lit: A(s\{p})
    shape held: A(x[_])
    """

  command = each(
    "check m.rules",
    "run m.rules --until Z --samples 2 --seed 1",
    "story m.rules lit --after Z --until Z --seed 1",
    "story m.rules held --after Z --until Z --seed 1",
  )

  with_model(source.replace("Z", "0"), () => {
    plain = run_command(command.replace("Z", "0"))
    expect plain.exit_code == if command.contains("held") { 4 } else { 0 }
    write_file("m.rules", source.replace("Z", zero))
    expect run_command(command.replace("Z", zero)) == plain
  })
}
