// The reasons for a run to stop, apart from the system's own errors.
import system

pub type Refusal =
  | bad_line(file: Text, number: Int, reason: Text)
  | own_defaults(file: Text)
  | empty_defaults
  | long_name(file: Text, max_bytes: Int)
  | not_tracked(file: Text)
  | already_tracked(file: Text)
  | foreign_folder(folder: Text)
  | damaged(record: Text, folder: Text)
  | being_written(file: Text)
  | edited_meanwhile(file: Text)
  | permissions_not_kept(file: Text)
  | late_edit(file: Text)
  | nothing_to_undo(file: Text)
  | edited_since_upgrade(file: Text)

pub Refusal is Shown {
  fn text(self) -> LogLine {
    system.unquoted_line(match self {
      :bad_line(file, number, reason) => "{file}:{number}: {reason}"
      :own_defaults(file) => "the defaults have to be the package's own copy, and not {file} itself"
      :empty_defaults => "the new defaults are empty; if that's meant, put a comment in them"
      :long_name(file, max_bytes) => "the name of {file} is too long; it can have {max_bytes} bytes"
      :not_tracked(file) => "{file} has no remembered defaults; run `upconf init` first"
      :already_tracked(file) => "{file} already has other defaults; use `upconf upgrade`"
      :foreign_folder(folder) => "{folder} belongs to another user, so it can't be trusted"
      :damaged(record, folder) => "{record} is damaged; to start over, remove {folder}, and run "
        + "`upconf init` with a fresh copy of the defaults that the file is based on"
      :being_written(file) =>
        "a program has {file} open for writing; try again once it has finished"
      :edited_meanwhile(file) =>
        "{file} was edited during this run, so it was left alone; try again"
      :permissions_not_kept(file) =>
        "{file} was left alone, since this run couldn't keep its owner, group, mode and ACL"
      :late_edit(file) => "an edit was saved just as the new file went live, and isn't in it; "
        + "copy your changes from {file}, and then remove that file"
      :nothing_to_undo(file) => "there's nothing to undo for {file}"
      :edited_since_upgrade(file) => "{file} was edited after the last upgrade, and an undo could "
        + "lose that; take your edits out, undo, and then make them again"
    })
  }
}
