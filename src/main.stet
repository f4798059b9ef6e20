// The command line. This is the only module that uses ports.
import cli
import io
import system
import ./amount
import ./history
import ./model { Model }
import ./report
import ./schedule { Time }
import ./simulation { Overflow, Simulation }
import ./story
import ./story_report

// Simulates molecules that bind, release and change state at named sites.
type Command =
  | check(model: cli.File)  // list the rules, and their matches at the start
  | run(model: cli.File, RunOptions)  // print the counts of the shapes over time, as CSV
  | story(model: cli.File, shape: Text, StoryOptions)  // list the steps that formed an assembly

type Samples = Int where it >= 1

data RunOptions {
  until: Time,             // when to stop
  samples: Samples = 100,  // how many evenly spaced rows follow the one for time 0
  seed: u64?,              // repeat the run that has this seed
}

data StoryOptions {
  after: Time = 0.0,  // select the first assembly to form from this time on
  until: Time,        // when to give up
  seed: u64?,         // repeat the run that has this seed
} where after <= until, "--after is later than --until"

Command is cli.Cli
RunOptions is cli.Cli { until as "--until TIME" }
StoryOptions is cli.Cli { after as "--after TIME", until as "--until TIME" }

type Failure { exit_code: u8, message: Text }

const bad_model: u8 = 1
const bad_request: u8 = 2
const output_lost: u8 = 3
const never_formed: u8 = 4

fn load(file: cli.File) -> Model {
  source = io.read_text(file.path()) catch e {
    fail Failure { exit_code: bad_request, message: "{e}" }
  }

  model.parse(source) catch e {
    fail Failure { exit_code: bad_model, message: "{file.text()}:{e.line}:{e.column}: {e.message}" }
  }
}

// A fresh seed goes to standard error, so that any run can be repeated.
fn seed_or_fresh(given: u64?) -> u64 {
  if given is some(seed) { return seed }

  fresh = Random.bytes(8).load_le64(0)
  io.print_error("walkers: using --seed {fresh}")
  fresh
}

fn print(text: Str) {
  io.write_stdout(text) catch e {
    fail Failure { exit_code: output_lost, message: "the output is incomplete: {e}" }
  }
}

fn print_time_course(loaded: Model, options: RunOptions) {
  var run = Simulation(loaded, seed_or_fresh(options.seed))
  until = amount.without_minus_zero(options.until)
  report.write_time_course(edit run, until, options.samples, line => print(line))
}

fn print_story(loaded: Model, shape_name: Str, options: StoryOptions) {
  shape = loaded.shapes.first_where(known => known.name == shape_name) else fail Failure {
    exit_code: bad_request,
    message: "the model has no shape named {shape_name}",
  }

  var run = Simulation(loaded, seed_or_fresh(options.seed))
  formation = history.run_until_formed(
    edit run,
    shape.piece.form,
    options.after,
    options.until,
  ) else {
    message = "no firing formed {shape_name} from time {options.after} to {options.until}"
    fail Failure { exit_code: never_formed, message }
  }

  print(story_report.describe(shape_name, formation, story.tell(formation, loaded.rules), loaded))
}

fn execute(command: Command) {
  match command {
    // Nothing fires, so the seed doesn't matter.
    :check(file) => print(report.rule_table(Simulation(load(file), seed: 0)))
    :run(file, options) => print_time_course(load(file), options)
    :story(file, shape_name, options) => print_story(load(file), shape_name, options)
  }
}

fn main() -> u8 {
  command = cli.read<Command>("walkers") catch e { return cli.report(e) }
  execute(command) catch e {
    failure = match e {
      Failure(known) => known
      Overflow(overflow) => Failure { exit_code: bad_model, message: overflow.message }
    }

    return io.report(failure.exit_code, "walkers: {system.unquoted_line(failure.message)}")
  }

  0
}
