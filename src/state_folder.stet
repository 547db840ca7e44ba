// The private folder .NAME.upconf beside a settings file NAME: whether to trust it, and its lock.
import file_details
import io
import unix { Process }
import ./refusal { Refusal }

// A folder that's trusted, private and locked. Other runs wait for as long as this exists.
pub type StateFolder { pub readonly files: io.Folder, lock: io.Lock }

fn name_for(live_name: Str) -> Text { ".{live_name}.upconf" }

pub fn exists(parent: io.Folder, live_name: Str) -> Bool { parent.exists(name_for(live_name)) }

pub fn make(parent: io.Folder, live_name: Str) {
  parent.make_folders(name_for(live_name), mode: 0o700)
}

pub fn open(parent: io.Folder, live_name: Str) -> StateFolder {
  files = parent.subfolder(name_for(live_name))

  // In a shared folder, a stranger could have made this one, to steer the merge or to read the
  // file.
  metadata = file_details.metadata_of(files)
  owner = metadata.user
  is_trusted = owner == 0
    or owner == Process.user()
    or owner == file_details.metadata_in(parent, live_name)?.user
  if not is_trusted { fail Refusal.foreign_folder(files.name) }

  // It will hold values, which may be secrets, and a checkout or a `chmod -R` can open it up.
  if metadata.mode & 0o077 != 0 { file_details.set_metadata(files, mode: 0o700) }

  lock = files.lock()
  StateFolder { files, lock }
}
