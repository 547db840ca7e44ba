import cli
import file_details
import io
import system
import ./conflicts
import ./ini
import ./inputs
import ./lineup { Previous, Release }
import ./record_format { Baseline }
import ./refusal { Refusal }
import ./report
import ./store
import ./undo
import ./undo_command
import ./upgrade

// Merges a package's new default settings with the edits in a settings file.
data Options { command: Command }

type Command =
  | init(file: cli.File, defaults: cli.File)  // remember the defaults that FILE started from
  | upgrade(file: cli.File, defaults: cli.File, Upgrade)  // merge new defaults into FILE
  | undo(file: cli.File)  // take back the last upgrade of FILE
  | defaults(file: cli.File)  // print the defaults that are remembered for FILE

data Upgrade {
  renames: cli.File?,  // the settings that have new names, as lines of `old -> new`
  refresh: Bool,       // bring in the package's new comments and layout
  preview: Bool,       // print the file as the upgrade would leave it, and change nothing
}

Options is cli.Cli { command as "COMMAND" }

// `undo_command.run` has the rules for an undo.
spec fn is_undoing() -> Bool { undo.take_back called }

// An upgrade or an undo starts from the live file and the baseline that the store gave out.
claim before store.Store.advance(_, baseline, _, seen, _) {
  last store.Store.read_live returned live
    and last store.Store.recover returned some(recovered)
    and seen == live
    and baseline == recovered
}

// An upgrade replaces the live file only with what the latest plan made, so never while that is
// blocked.
claim before store.Store.advance(_, _, _, _, bytes) {
  is_undoing()
    or (last upgrade.plan returned plan and plan is :ready(merged) and merged.bytes == bytes)
}

// That plan was made from that file and baseline.
claim before store.Store.advance(_, baseline, _, seen, _) {
  is_undoing()
    or (last upgrade.plan(previous, _, local, _) returned _
      and ini.parse(seen) returns file
      and ini.parse_recorded(baseline.defaults) returns remembered
      and local == file
      and previous.defaults == remembered
      and previous.remembered_edits == baseline.remembered_edits)
}

// So is every plan, so a preview shows the one that the upgrade would follow.
claim before upgrade.plan(previous, _, local, answers, layout) {
  last store.Store.read_live returned live
    and last store.Store.recover returned some(baseline)
    and last inputs.parse_answers returned given
    and ini.parse(live) returns file
    and ini.parse_recorded(baseline.defaults) returns remembered
    and local == file
    and previous.defaults == remembered
    and previous.remembered_edits == baseline.remembered_edits
    and (layout is :mine
      or (layout is :refreshed_again)
        == (baseline.last_upgrade is some(upgraded)
          and upgraded.is_refresh
          and upgraded.new_file == live))
    and identical(answers, given)
}

// What's remembered with the new file is the defaults that were merged into it, as they were read,
// and the plan's remembered edits.
claim before store.Store.advance(_, _, next, _, _) {
  is_undoing()
    or (last upgrade.plan(_, release, _, _) returned :ready(merged)
      and last inputs.read_defaults returned new_defaults
      and release.defaults == new_defaults
      and next.defaults == new_defaults.text()
      and next.remembered_edits == merged.remembered_edits)
}

// If that changes anything, what it replaces is remembered too. If not, the last upgrade stays.
claim before store.Store.advance(_, baseline, next, seen, bytes) {
  is_undoing()
    or if bytes == seen and undo.remembers_the_same(baseline, next) {
      next.last_upgrade == baseline.last_upgrade
    } else {
      next.last_upgrade is some(upgraded)
        and upgraded.old_file == seen
        and upgraded.new_file == bytes
        and upgraded.old_defaults == baseline.defaults
        and upgraded.old_remembered_edits == baseline.remembered_edits
        and last store.Store.read_conflicts returned list
        and upgraded.used_answers == list
        and last upgrade.plan(_, _, _, _, layout) returned _
        and upgraded.is_refresh == (layout is not :mine)
    }
}

claim before store.track(_, defaults) {
  last inputs.read_defaults returned new_defaults and defaults == new_defaults.text()
}

// Defaults are merged or remembered only if each section is one block, so no blocks get mixed up.
claim before upgrade.plan(_, release, _, _) {
  last inputs.read_defaults returned new_defaults
    and release.defaults == new_defaults
    and new_defaults.has_distinct_headers()
}

claim before store.track {
  last inputs.read_defaults returned new_defaults and new_defaults.has_distinct_headers()
}

// In a refresh, that goes for my file too.
claim before upgrade.plan(_, _, local, _, layout) {
  layout is :mine or local.has_distinct_headers()
}

// Blank defaults are only merged after blank ones. Until there's a plan, my answers are left alone.
claim before upgrade.plan(previous, release, _, _) {
  not release.defaults.is_blank() or previous.defaults.is_blank()
}

claim before store.Store.save_conflicts { upgrade.plan returned _ }

claim before store.Store.remove_conflicts { upgrade.plan returned _ or is_undoing() }

// Nothing else changes a file.
claim never uses files except [
  files.read,
  file_details.with_parent,
  store.track,
  store.Store.new,
  store.Store.recover,
  store.Store.advance,
  store.Store.save_conflicts,
  store.Store.remove_conflicts,
]

claim never uses undo.take_back except [undo_command.run]
claim never uses io.Folder.swap except [store.Store.advance]
claim never uses io.Folder.rename except [store.Store.advance]

const exit_done: u8 = 0
const exit_conflicts: u8 = 1
const exit_trouble: u8 = 2

fn refresh_layout(baseline: Baseline, live: [u8]) -> upgrade.Layout {
  last = baseline.last_upgrade else return :refreshed
  if last.is_refresh and last.new_file == live { :refreshed_again } else { :refreshed }
}

// Returns the plan, and where any conflicts are listed. A preview doesn't follow the plan.
fn upgrade_file(file: cli.File, release: Release, options: Upgrade) -> (upgrade.Plan, Text) {
  store.with_store(file.path(), (state, baseline) => {
    seen = state.read_live()
    previous = Previous {
      defaults: inputs.parse_remembered(baseline.defaults),
      remembered_edits: baseline.remembered_edits,
    }

    // A pipe whose writer failed looks like a release that drops every setting.
    if release.defaults.is_blank() and not previous.defaults.is_blank() {
      fail Refusal.empty_defaults
    }

    local = inputs.parse(file.text(), seen)
    if options.refresh { inputs.refuse_repeated_header(file.text(), local) }
    layout = if options.refresh { refresh_layout(baseline, seen) } else { :mine }
    list = state.read_conflicts()
    plan = upgrade.plan(
      previous,
      release,
      local,
      inputs.parse_answers(state.conflicts_path(), list),
      layout,
    )
    if options.preview { return (plan, state.conflicts_path()) }

    match plan {
      :ready(merged) => {
        found = undo.Found { baseline, file: seen, list }
        next = undo.next_baseline(found, release.defaults.bytes(), merged, layout)
        state.advance(baseline, next, seen, merged.bytes)
        state.remove_conflicts()
      }
      :blocked(questions) => state.save_conflicts(conflicts.write(questions))
    }

    (plan, state.conflicts_path())
  })
}

fn print_outcome(plan: upgrade.Plan, conflicts_path: Str, is_preview: Bool) -> u8 {
  match plan {
    :ready(merged) => {
      // Unlike a print, this fails if the output is lost, so the exit code is ours to choose.
      if is_preview {
        io.write_stdout(merged.bytes)
      } else {
        io.write_stdout(merged.changes.map(change => "{report.describe(change)}\n").join(""))
      }

      exit_done
    }
    :blocked(questions) => {
      for question in questions {
        if question.is_unsettled() {
          Console.print("conflict in {report.shown(question.setting.name)}")
        }
      }

      if is_preview {
        return io.report(
          exit_conflicts,
          "upconf: nothing was changed; run this without --preview to list the conflicts to settle",
        )
      }

      path = system.unquoted_line(conflicts_path)
      io.report(
        exit_conflicts,
        "upconf: nothing was changed; settle the conflicts in {path}, and run this again",
      )
    }
  }
}

spec fn asks_for_preview(command: Command) -> Bool {
  command is :upgrade(_, _, options) and options.preview
}

fn run(command: Command) -> u8 {
  // Whether or not it's a preview, the plan is for the release and the layout that were asked for.
  claim before upgrade.plan(_, release, _, _, layout) {
    command is :upgrade(_, _, asked)
      and (layout is not :mine) == asked.refresh
      and last inputs.read_release returned given
      and identical(release, given)
  }

  // A preview leaves my file, its remembered defaults and my answers alone.
  claim if asks_for_preview(command) {
    store.Store.advance never called
      and store.track never called
      and store.Store.save_conflicts never called
      and store.Store.remove_conflicts never called
  }

  // It prints the bytes that the upgrade would write, and nothing else.
  claim if succeeds and asks_for_preview(command) {
    last upgrade.plan returned planned and match planned {
      :ready(merged) => result == exit_done and io.printed() == merged.bytes
      :blocked(_) => result == exit_conflicts
    }
  }

  // Only `undo` takes an upgrade back, and it says so only once that's done.
  claim if command is not :undo(_) { undo.take_back never called }
  claim if command is :undo(_) { upgrade.plan never called }
  claim if succeeds and command is :undo(_) {
    store.Store.advance returned _ and result == exit_done and io.printed() == "undone\n".bytes
  }

  match command {
    :init(file, defaults) => store.track(file.path(), inputs.read_defaults(defaults, file).bytes())
    :upgrade(file, defaults, options) => {
      (plan, conflicts_path) =
        upgrade_file(file, inputs.read_release(defaults, options.renames, file), options)
      return print_outcome(plan, conflicts_path, options.preview)
    }
    :undo(file) => {
      undo_command.run(file)
      io.write_stdout("undone\n")
    }
    :defaults(file) =>
      io.write_stdout(store.with_store(file.path(), (_, baseline) => baseline.defaults))
  }

  exit_done
}

pub fn main() -> u8 {
  options = cli.read<Options>("upconf", reject_repeats: true) catch e { return cli.report(e) }
  run(options.command) catch e { io.report(exit_trouble, "upconf: {e}") }
}
