// Makes sure that a draft can be used by just those who could use the file that it replaces.
import file_details
import io
import unix { FileInfo }

data Permissions { user: Int, group: Int, mode: Int, acl: List<u8>?, nfs_acl: List<u8>? }

// The library leaves out a new file's set-ID and sticky bits, and narrows the permissions that it
// can't copy. This adds those bits, and returns whether the two files then agree. A write can clear
// them, so this comes after the last one.
pub fn finish_copy(from: io.File, to: io.File) -> Bool {
  claim if succeeds and result {
    any of(draft) returned kept {
      draft.name == to.name and any of(live) returned had { live.name == from.name and had == kept }
    }
  }

  (wanted, found) = (of(from), of(to))
  if found == wanted { return true }

  // Under another owner, group or ACL, the mode would give rights to someone else.
  if (Permissions { ..found, mode: wanted.mode }) != wanted { return false }
  file_details.set_metadata(to, mode: wanted.mode)
  of(to) == wanted
}

fn of(file: io.File) -> Permissions {
  claim if succeeds {
    last file_details.metadata_of returned found
      and (result.user, result.group, result.mode) == (found.user, found.group, found.mode)
  }

  metadata = file_details.metadata_of(file)
  Permissions {
    user: metadata.user,
    group: metadata.group,
    mode: metadata.mode,
    acl: attribute(file, "system.posix_acl_access"),
    nfs_acl: attribute(file, "system.nfs4_acl"),
  }
}

fn attribute(file: io.File, name: Str) -> List<u8>? {
  match FileInfo.get_attribute(file.handle, name) {
    :ok(value) => value
    :failed(:missing | :unsupported) => none
    :failed(reason) => fail file.error(reason)
  }
}
