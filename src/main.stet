// locktest: checks a byte-range locking library against a model.
import cli

// Checks a byte-range locking library against a model.
data Options {}

Options is cli.Cli

fn main() -> u8 {
  _ = cli.read<Options>("locktest") catch e { return cli.report(e) }
  0
}
