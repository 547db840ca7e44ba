import cli
import io
import ./ini
import ./refusal { Refusal }
import ./store

// Merges a package's new default settings with the edits in a settings file.
data Options { command: Command }

type Command =
  | init(file: cli.File, defaults: cli.File)  // remember the defaults that FILE started from
  | defaults(file: cli.File)                  // print the defaults that are remembered for FILE

Options is cli.Cli { command as "COMMAND" }

const exit_done: u8 = 0
const exit_trouble: u8 = 2

fn parse(name: Str, bytes: [u8]) -> ini.Document {
  ini.parse(bytes) catch bad { fail Refusal.bad_line(name, bad.number, bad.problem.message) }
}

fn read_defaults(defaults: cli.File, file: cli.File) -> ini.Document {
  // Every edit would pass for a default, and the next upgrade would replace it.
  if io.is_same_file(defaults.path(), file.path()) { fail Refusal.own_defaults(file.text()) }

  parse(defaults.text(), io.read(defaults.path()))
}

fn run(command: Command) -> u8 {
  match command {
    :init(file, defaults) => store.track(file.path(), read_defaults(defaults, file).bytes())
    :defaults(file) =>
      io.write_stdout(store.with_store(file.path(), (_, baseline) => baseline.defaults))
  }

  exit_done
}

fn main() -> u8 {
  options = cli.read<Options>("upconf") catch e { return cli.report(e) }
  run(options.command) catch e { io.report(exit_trouble, "upconf: {e}") }
}
