// locktest run --helper PROGRAM [OPTIONS]
// locktest replay FILE --helper PROGRAM
//
// Exits with 0 if the library passes, 1 if it fails, and 2 if there's no verdict.
import cli
import io
import sockets
import tasks
import ./attempts
import ./helpers { Setup }
import ./report { Narrator, say }
import ./runner/runner { Failure, NoVerdict, Trace }
import ./script/generator { Count, Percent, Shape }
import ./script/reproducer { BadLine, Reproducer }
import ./script/steps { ClientCount, Millis }
import ./search { Search }
import ./shrinker/shrinker { Stopped }

// Checks a byte-range locking library against a model.
data Options {
  helper: cli.Setting,  // the program that calls the library, which is started once for each client
  dir: cli.File?,       // where to make the files to lock, if not in the temporary folder
  command: Command,
}

type Command =
  | run(RunOptions)         // run random scripts, and shrink and save the first that fails
  | replay(file: cli.File)  // run a saved script, and show each step

type ShrinkSeconds = Int where 0 <= it <= 86_400

data RunOptions {
  seed: u64?,  // the first script's seed, which is random if it's left out
  scripts: Count = 100,  // how many scripts to run
  clients: ClientCount = 8,  // the processes in each script
  steps: Count = 100,  // the steps in each script
  bytes: Count = 64,  // the size of the region that they lock
  wait: Millis = 100,  // how long a blocking request waits
  races: Percent = 20,  // roughly what share of the steps are in races
  timeout: Millis = reproducer.default_timeout,  // how long a reply may take, on top of any wait
  jobs: Count = 4,  // how many scripts to run at once, each on its own file
  shrink_time: ShrinkSeconds?,  // how long shrinking may take, if there's to be a limit
  out: cli.File?,  // where to save a failure, if not in failures/
}
  // Each job's whole script is in memory at once.
  where jobs <= 1024, "--jobs can't be over 1,024",
    steps <= 10_000_000 / jobs, "--jobs times --steps can't be over 10,000,000"

Options is cli.Cli {
  helper as "--helper PROGRAM", dir as "--dir FOLDER", command as "COMMAND"
}

RunOptions is cli.Cli {
  wait as "--wait MS",
  races as "--races PERCENT",
  timeout as "--timeout MS",
  shrink_time as "--shrink-time SECONDS",
  out as "--out FOLDER"
}

fn run(options: RunOptions, setup: Setup) -> u8 {
  plan = Search {
    setup,
    first_seed: options.seed else u64(Random.below(1_000_000_000)),
    scripts: options.scripts,
    jobs: options.jobs,
    shape: Shape {
      clients: options.clients,
      steps: options.steps,
      bytes: options.bytes,
      wait: options.wait,
      races: options.races,
    },
    timeout: options.timeout,
    shrink_time: options.shrink_time.map(seconds => Duration.from_seconds(seconds)),
  }

  found = plan.find_failure() else return 0

  // The library has failed, whatever goes wrong from here on.
  plan.save_and_shrink(found, options.out?.path() else "failures") catch e {
    complain(match e {
      io.Error(error) => error.unquoted()
      Stopped(stopped) => "shrinking stopped: {stopped.why}"
    })
  }

  1
}

fn replay(file: Path, setup: Setup) -> u8 {
  saved = reproducer.parse(io.read_text(file))
  failure = play_until_failure(saved, setup) else {
    say("passed")
    return 0
  }

  say("failed: {report.explain(failure, saved.script)}")
  1
}

fn play_until_failure(saved: Reproducer, setup: Setup) -> Failure? {
  // It plays just what was saved, and finds nothing only if every attempt was made and passed.
  claim before attempts.make(_, script, timeout) {
    script == saved.script and timeout == saved.timeout
  }

  claim if succeeds and result is none {
    attempts.make.calls.size == saved.attempts and attempts.make never returned :failed(_)
  }

  for attempt in 0..saved.attempts {
    if attempt > 0 {
      say("no failure yet, so on to attempt {attempt + 1} of {saved.attempts}")
    }

    outcome = with Trace = Narrator.new(saved.script.clients) {
      attempts.make(setup, saved.script, saved.timeout)
    }

    if outcome is :failed(failure) { return failure }
  }

  none
}

fn perform(options: Options) -> u8 {
  program = options.helper
  folder = options.dir?.path() else io.temp_folder()
  match options.command {
    :run(run_options) => run(run_options, Setup { program, folder, shows_errors: false })
    :replay(file) => replay(file.path(), Setup { program, folder, shows_errors: true })
  }
}

fn complain(message: Str) {
  // A signal makes whatever was in progress fail, which isn't worth reporting.
  if not tasks.is_canceled() { io.print_error("locktest: {message}") }
}

fn main() -> u8 {
  options = cli.read<Options>("locktest") catch e { return cli.report(e) }
  (exit_code, received) = sockets.until_signal([:int, :term, :hup], 5s, () => {
    perform(options) catch e {
      complain(match e {
        io.Error(error) => error.unquoted()
        Stopped(stopped) => stopped.why
        BadLine(bad) => "line {bad.number}: {bad.problem.message}"
        NoVerdict(problem) => helpers.describe_problem(problem, options.helper)
      })

      2
    }
  })

  if received is some(signal) { Signals.exit_with_signal(signal) }
  exit_code
}
