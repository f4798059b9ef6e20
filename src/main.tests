// These tests of the command line run the real main on a simulated machine. Those in end_to_end/ do
// the same for one subject each, with the helpers that are here.
import server/scenarios { CommandResult, run_command, start_command, write_file }

const dimers = """
  molecule A(x)
  start 41 A()
  rule pair: A(x[.]), A(x[.]) -> A(x[1]), A(x[1]) @ 0.5
  shape single: A(x[.])
  shape dimer: A(x[1]), A(x[1])
  """

// Its odd firings light the lamp, and its even ones put it out.
pub const lamp = """
  molecule Lamp(s\{dark, lit})
  start 1 Lamp()
  rule light: Lamp(s\{dark}) <-> Lamp(s\{lit}) @ 1, 1
  shape dark: Lamp(s\{dark})
  shape lit: Lamp(s\{lit})
  """

// Runs a scene on a machine that has this model in m.rules.
pub fn with_model(source: Str, scene: fn()) {
  scenarios.run(main, autostart: false, files: [("m.rules", source)], scene)
}

pub fn expect_output(source: Str, command: Str, stdout: Str) {
  with_model(source, () => { expect run_command(command) == CommandResult { stdout } })
}

pub fn expect_refusal(source: Str, command: Str, exit_code: u8, message: Str) {
  with_model(source, () => {
    expect run_command(command) == CommandResult { exit_code, stderr: "walkers: {message}\n" }
  })
}

test "check lists each rule's distinct matches" with scenarios {
  expected = """
    rule  symmetry  matches  rate  activity
    pair         2      820   0.5       410

    """

  expect_output(dimers, "check m.rules", expected)
}

test "a model's lines may end in CR, and 1,000 is two rates" with scenarios {
  source = """
    molecule A(x, y)
    # Five free molecules, and two dimers.
    start 5 A()
    start 2 A(x[1]), A(x[1])
    rule ring: A(x[.], y[.]), A(x[.], y[.]), A(x[.], y[.])
            -> A(x[1], y[3]), A(x[2], y[1]), A(x[3], y[2]) @ 0.5
    rule pair: A(x[.]), A(x[.]) <-> A(x[1]), A(x[1]) @ 1,000

    """

  expected = """
    rule          symmetry  matches  rate  activity
    ring                 3       20   0.5        10
    pair                 2       10     1        10
    pair.reverse         2        2     0         0

    """

  expect_output(source.replace("\n", "\r"), "check m.rules", expected)
}

test "run prints a row for each sample, even once nothing can fire" with scenarios {
  expected = "time,single,dimer\n0,41,0\n33.3333333333,1,20\n66.6666666667,1,20\n100,1,20\n"
  expect_output(dimers, "run m.rules --until 100 --samples 3 --seed 1", expected)
}

test "a run without a seed says how to repeat it" with scenarios {
  with_model(dimers, () => {
    first = run_command("run m.rules --until 0.1")
    option = first.stderr.trim().trim_prefix("walkers: using ")
    expect run_command("run m.rules --until 0.1 {option}") == CommandResult { stdout: first.stdout }
    expect run_command("run m.rules --until 0.1 --seed 1").stdout != first.stdout
  })
}

test "a story without a seed says how to repeat it, and the next has another" with scenarios {
  with_model(lamp, () => {
    first = run_command("story m.rules lit --until 99")
    option = first.stderr.trim().trim_prefix("walkers: using ")
    expect run_command("story m.rules lit --until 99 {option}")
      == CommandResult { stdout: first.stdout }
    expect run_command("story m.rules lit --until 99").stdout != first.stdout
  })
}

test "a bad model exits with 1" with scenarios {
  typo = "molecule A(x)\nstart 1 B()"
  expect_refusal(typo, "run m.rules --until 1", 1, "m.rules:2:9: the model has no molecule named B")
  expect_refusal(
    dimers.replace("0.5", "1e308"),
    "run m.rules --until 1 --seed 1",
    1,
    "the rates times the matches add up to too large a number",
  )
}

test "a bad command line exits with 2" with scenarios {
  expect_refusal(dimers, "run x --until 1", 2, "\"x\": no such file or folder")
  with_model(dimers, () => {
    for options in ["", "--until -1", "--until nan", "--until inf", "--until 1 --samples 0"] {
      expect run_command("run m.rules {options}").exit_code == 2
    }
  })
}

test "lost output exits with 3" with scenarios {
  with_model(dimers, () => {
    process = start_command("run m.rules --until 1")
    process.close_output()
    expect process.wait_for_exit(1m) == 3
  })
}
