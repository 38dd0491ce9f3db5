// locktest replay FILE --helper PROGRAM
//
// Exits with 0 if the library passes, 1 if it fails, and 2 if there's no verdict.
import cli
import io
import sockets
import tasks
import ./helpers { Setup }
import ./report { Narrator, say }
import ./runner/runner { NoVerdict, Trace }
import ./script/reproducer { BadLine }

// Checks a byte-range locking library against a model.
data Options {
  helper: cli.Setting,  // the program that calls the library, which is started once for each client
  dir: cli.File?,       // where to make the files to lock, if not in the temporary folder
  command: Command,
}

type Command =
  | replay(file: cli.File)  // run a saved script, and show each step

Options is cli.Cli {
  helper as "--helper PROGRAM", dir as "--dir FOLDER", command as "COMMAND"
}

fn replay(file: Path, setup: Setup) -> u8 {
  saved = reproducer.parse(io.read_text(file))
  outcome = with Trace = Narrator.new(saved.script.clients) {
    helpers.play(setup, saved.script, saved.timeout)
  }

  :failed(failure) = outcome else {
    say("passed")
    return 0
  }

  say("failed: {report.explain(failure, saved.script)}")
  1
}

fn perform(options: Options) -> u8 {
  folder = options.dir?.path() else io.temp_folder()
  match options.command {
    :replay(file) =>
      replay(file.path(), Setup { program: options.helper, folder, shows_errors: true })
  }
}

fn give_up(message: Str) -> u8 {
  // A signal makes whatever was in progress fail, which isn't worth reporting.
  if not tasks.is_canceled() { io.print_error("locktest: {message}") }

  2
}

fn main() -> u8 {
  options = cli.read<Options>("locktest") catch e { return cli.report(e) }
  (exit_code, received) = sockets.until_signal([:int, :term, :hup], 5s, () => {
    perform(options) catch e {
      give_up(match e {
        io.Error(error) => error.unquoted()
        BadLine(bad) => "line {bad.number}: {bad.problem.message}"
        NoVerdict(:not_ready(client, why)) =>
          "{options.helper.text()} didn't start as client {client}: {why}"
        NoVerdict(:interrupted) => "interrupted"
      })
    }
  })

  if received is some(signal) { Signals.exit_with_signal(signal) }
  exit_code
}
