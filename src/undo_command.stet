// The command `undo`.
import cli
import ./refusal { Refusal }
import ./store { Store }
import ./undo

pub fn run(file: cli.File) {
  // It puts back just what the last upgrade replaced, and leaves nothing to undo.
  claim before Store.advance(_, baseline, next, _, bytes) {
    undo.take_back called
      and baseline.last_upgrade is some(upgraded)
      and bytes == upgraded.old_file
      and next.defaults == upgraded.old_defaults
      and next.remembered_edits == upgraded.old_remembered_edits
      and next.last_upgrade is none
  }

  // It never overwrites anything that I wrote, since it only changes a file that the upgrade made.
  claim before Store.advance(_, baseline, _, seen, bytes) {
    bytes == seen or baseline.last_upgrade?.new_file == seen
  }

  // By then, the list of conflicts that the upgrade used is gone.
  claim before Store.advance(_, baseline, _, _, _) {
    Store.remove_conflicts returned _
      or (last Store.read_conflicts returned list and baseline.last_upgrade?.used_answers != list)
  }

  // It removes no other list.
  claim before Store.remove_conflicts {
    last undo.take_back(upgraded, _, _) returned _
      and last Store.read_conflicts returned list
      and list == upgraded.used_answers
  }

  restore(file) catch Refusal(:not_tracked(name)) { fail Refusal.nothing_to_undo(name) }
}

fn restore(file: cli.File) {
  store.with_store(file.path(), (state, baseline) => {
    upgraded = baseline.last_upgrade else fail Refusal.nothing_to_undo(file.text())
    seen = state.read_live()
    restored = undo.take_back(upgraded, seen, file.text())

    // A crash may have left the upgrade's own list behind. It goes first, so that no second crash
    // can bring its answers back. Any other list is a later upgrade's, and hasn't been used.
    if state.read_conflicts() == upgraded.used_answers { state.remove_conflicts() }
    state.advance(baseline, restored.baseline, seen, restored.file)
  })
}
