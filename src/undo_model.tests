// Runs the real main through generated edits, upgrades and undos, beside a model that just keeps a
// copy of everything from before the last upgrade.
import io
import server/scenarios { CommandResult, run_command, write_file }
import ./harness { App, undone, with_machine }
import ./ini { Name }
import ./samples { Changes, Item, Place, changed, written }
import ./store

const app = App {}

data Rename { from: Place, to: Place }
data Upgrade { theirs: Changes?, rename: Rename?, is_refresh: Bool, takes: Bool }

type Meanwhile = nothing | changes(Changes) | preview(Upgrade) | init

// Each round is an upgrade and an attempt to undo it. The upgrade may then be run again.
data Round {
  mine: Changes?,
  upgrade: Upgrade,
  catches_up: Bool,  // the package makes my changes too, so they have to be remembered
  meanwhile: Meanwhile,
  stays_undone: Bool,
}

type Rounds = List<Round> where it.size <= 4

data State { file: Text, defaults: List<u8>, remembered_edits: Set<Name> }

fn state() -> State {
  baseline = store.with_store("app", (_, found) => found)
  State {
    file: app.live(),
    defaults: baseline.defaults,
    remembered_edits: Set.of(baseline.remembered_edits),
  }
}

// Writes the release, and returns the command that upgrades to it.
fn Upgrade.prepare(self, start: [Item]) -> Text {
  var items = changed(start, @theirs)
  var renames = ""
  if @rename is some(rename) and rename.from != rename.to {
    for edit item in items {
      if item.place == rename.from { item.place = rename.to }
    }

    renames = "{rename.from.label} -> {rename.to.label}\n"
  }

  write_file("new", written(items, "new").0)
  write_file("renames", renames)
  "upgrade app new --renames renames{if @is_refresh { " --refresh" } else { "" }}"
}

// What each run printed: the conflicts, if there were any, and then the report.
fn Upgrade.run(self, start: [Item]) -> List<CommandResult> {
  command = @prepare(start)
  first = run_command(command)
  if first.exit_code != 1 { return [first] }

  app.answer_all(if @takes { "take" } else { "keep" })
  [first, run_command(command)]
}

data Undoable { before: State, upgrade: Upgrade, results: List<CommandResult>, after: State }

// Returns whether it was done.
fn check_undo(undoable: Undoable?) -> Bool {
  before = state()
  result = run_command("undo app")
  if undoable is some(done) and [done.after.file, done.before.file].has(before.file) {
    expect result == undone() and state() == done.before
    return true
  }

  expect (result.exit_code, result.stdout) == (2, "") and state() == before
  expect result.stderr.contains(if undoable is none { "nothing to undo" } else { "was edited" })
  false
}

fn change_file(start: [Item], changes: Changes?) {
  if changes is not none {
    write_file("app", written(changed(start, changes), "mine").0)
  }
}

fn follow(start: [Item], rounds: [Round]) {
  var undoable: Undoable? = none
  for round in rounds {
    change_file(start, round.mine)
    before = state()
    theirs = if round.catches_up { round.mine } else { round.upgrade.theirs }
    upgrade = Upgrade { ..round.upgrade, theirs }
    results = upgrade.run(start)
    if state() != before {
      undoable = Undoable { before, upgrade, results, after: state() }
    }

    match round.meanwhile {
      :nothing => {}
      :changes(made) => change_file(start, made)
      :preview(other) => _ = run_command("{other.prepare(start)} --preview")
      :init => _ = run_command("init app new")
    }

    if not check_undo(undoable) { continue }
    done = undoable.take() else panic("there was nothing to undo")
    _ = check_undo(none)
    if not round.stays_undone {
      expect done.upgrade.run(start) == done.results and state() == done.after
      undoable = done
    }
  }
}

// Each input has many runs, since few of them undo an upgrade that had remembered edits.
test "an undo puts everything back, and the same upgrade then does the same" (
  runs: [(List<Item>, Rounds); 8],
) with scenarios {
  with_machine([], () => {
    for (items, rounds) in runs {
      start = items.sorted_by(item => Int(item.place))
      for path in ["app", "first"] { write_file(path, written(start, "old").0) }
      io.remove_tree(".app.upconf")
      expect run_command("init app first") == CommandResult {}
      follow(start, rounds)
    }
  })
}
