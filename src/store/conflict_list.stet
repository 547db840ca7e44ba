// Keeps the list of conflicts, which the administrator edits. conflicts.stet has its format.
part of store

const conflicts_name = "conflicts"

pub fn Store.conflicts_path(self) -> Text { @state.files.name_of(conflicts_name) }

pub fn Store.read_conflicts(self) -> List<u8> {
  read_if_present(@state.files, conflicts_name) else []
}

pub fn Store.save_conflicts(self, list: [u8]) {
  // The list may be open in an editor, so it's left alone if it can be.
  if list != @read_conflicts() { @state.files.save(conflicts_name, list) }
}

pub fn Store.remove_conflicts(self) { @state.files.remove(conflicts_name) }
