import cli
import file_details
import io
import system
import ./inputs
import ./merge { Question }
import ./report
import ./store { Store }
import ./undo
import ./undo_command
import ./upgrade
import ./upgrade_command { Outcome, Upgrade }

// Merges a package's new default settings with the edits in a settings file.
data Options { command: Command }

type Command =
  | init(file: cli.File, defaults: cli.File)  // remember the defaults that FILE started from
  | upgrade(file: cli.File, defaults: cli.File, Upgrade)  // merge new defaults into FILE
  | undo(file: cli.File)  // take back the last upgrade of FILE
  | defaults(file: cli.File)  // print the defaults that are remembered for FILE

Options is cli.Cli { command as "COMMAND" }

// Files are changed only by these calls of the store.
claim never uses files except [
  files.read,
  file_details.with_parent,
  store.track,
  Store.new,
  Store.recover,
  Store.advance,
  Store.save_conflicts,
  Store.remove_conflicts,
]

claim never uses io.Folder.swap except [Store.advance]
claim never uses io.Folder.rename except [Store.advance]

// Only these commands plan, save, or touch the list of conflicts, and each claims when it may.
claim never uses Store.advance except [upgrade_command.run, undo_command.run]
claim never uses Store.remove_conflicts except [upgrade_command.run, undo_command.run]
claim never uses Store.save_conflicts except [upgrade_command.run]
claim never uses upgrade.plan except [upgrade_command.run]

// Both start from the live file and the baseline that the store gave out.
claim before Store.advance(_, baseline, _, seen, _) {
  last Store.read_live returned live
    and last Store.recover returned some(recovered)
    and seen == live
    and baseline == recovered
}

// `init` remembers the defaults as they were read, and only if each section is one block.
claim before store.track(_, defaults) {
  last inputs.read_defaults returned given
    and defaults == given.text()
    and given.has_distinct_headers()
}

const exit_done: u8 = 0
const exit_conflicts: u8 = 1
const exit_trouble: u8 = 2

spec fn asks_for_preview(command: Command) -> Bool {
  command is :upgrade(_, _, options) and options.preview
}

fn run(command: Command) -> u8 {
  // Whether or not it's a preview, the plan is for the release and the layout that were asked for.
  claim before upgrade.plan(_, release, _, _, layout) {
    command is :upgrade(_, _, asked)
      and (layout is not :mine) == asked.refresh
      and last inputs.read_release returned given
      and identical(release, given)
  }

  // A preview leaves my file, its remembered defaults and my answers alone.
  claim if asks_for_preview(command) {
    Store.advance never called
      and store.track never called
      and Store.save_conflicts never called
      and Store.remove_conflicts never called
  }

  // It prints the bytes that the upgrade would write, and nothing else.
  claim if succeeds and asks_for_preview(command) {
    last upgrade.plan returned planned and match planned {
      :ready(merged) => result == exit_done and io.printed() == merged.bytes
      :blocked(_) => result == exit_conflicts
    }
  }

  // Only `undo` takes an upgrade back, and it says so only once that's done.
  claim if command is not :undo(_) { undo.take_back never called }
  claim if command is :undo(_) { upgrade.plan never called }
  claim if succeeds and command is :undo(_) {
    Store.advance returned _ and result == exit_done and io.printed() == "undone\n".bytes
  }

  match command {
    :init(file, defaults) => store.track(file.path(), inputs.read_defaults(defaults, file).bytes())
    :upgrade(file, defaults, options) =>
      return print_outcome(upgrade_command.run(file, defaults, options))
    :undo(file) => {
      undo_command.run(file)
      io.write_stdout("undone\n")
    }
    :defaults(file) =>
      io.write_stdout(store.with_store(file.path(), (_, baseline) => baseline.defaults))
  }

  exit_done
}

fn print_outcome(outcome: Outcome) -> u8 {
  // Unlike a print, `write_stdout` fails if the output is lost, so the exit code is ours to choose.
  match outcome {
    :previewed(file) => io.write_stdout(file)
    :upgraded(changes) =>
      io.write_stdout(changes.map(change => "{report.describe(change)}\n").join(""))
    :blocked(questions, list_path) => return print_conflicts(questions, list_path)
  }

  exit_done
}

fn print_conflicts(questions: [Question], list_path: Text?) -> u8 {
  for question in questions {
    if question.is_unsettled() {
      Console.print("conflict in {report.shown(question.setting.name)}")
    }
  }

  path = list_path else return io.report(
    exit_conflicts,
    "upconf: nothing was changed; run this without --preview to list the conflicts to settle",
  )

  shown = system.unquoted_line(path)
  io.report(
    exit_conflicts,
    "upconf: nothing was changed; settle the conflicts in {shown}, and run this again",
  )
}

pub fn main() -> u8 {
  options = cli.read<Options>("upconf", reject_repeats: true) catch e { return cli.report(e) }
  run(options.command) catch e { io.report(exit_trouble, "upconf: {e}") }
}
