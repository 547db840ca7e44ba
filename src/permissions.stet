// Finds out who may use a file.
import file_details
import io
import unix { FileInfo }

pub data Permissions { user: Int, group: Int, mode: Int, acl: List<u8>?, nfs_acl: List<u8>? }

pub fn of(file: io.File) -> Permissions {
  metadata = file_details.metadata_of(file)
  Permissions {
    user: metadata.user,
    group: metadata.group,
    mode: metadata.mode,
    acl: attribute(file, "system.posix_acl_access"),
    nfs_acl: attribute(file, "system.nfs4_acl"),
  }
}

fn attribute(file: io.File, name: Str) -> List<u8>? {
  match FileInfo.get_attribute(file.handle, name) {
    :ok(value) => value
    :failed(:missing | :unsupported) => none
    :failed(reason) => fail file.error(reason)
  }
}
