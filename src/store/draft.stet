// Writes the draft: the next contents of the live file, beside it and with its permissions.
part of store

fn Store.write_draft(self, merged: [u8]) -> Identity {
  claim before io.File.add(file, contents) {
    contents == merged
      and io.File.add never called
      and any io.Folder.create_new(_, name, _, _, _) returned made {
        name == @draft_name() and made.name == file.name
      }
  }

  // Once it's written, it gets the live file's permissions, and is then synced.
  claim before permissions.finish_copy(from, to) {
    (any io.File.add(file, _) returned _ { file.name == to.name })
      and any io.Folder.open(_, name) returned opened {
        name == @live_name and opened.name == from.name
      }
  }

  claim if succeeds {
    last permissions.finish_copy returned true and after permissions.finish_copy(_, to) returned _ {
      any io.File.sync(file) returned _ { file.name == to.name }
    }
  }

  draft = @folder.create_new(@draft_name(), replacing: @live_name)
  draft.add(merged)
  live = @folder.open(@live_name)
  is_kept = permissions.finish_copy(from: live, to: draft) catch _ { false }
  if not is_kept {
    fail Refusal.permissions_not_kept(@folder.name_of(@live_name))
  }

  draft.sync()
  identity(file_details.metadata_of(draft))
}

fn identity(metadata: unix.Metadata) -> Identity {
  Identity { inode: metadata.inode, modified: metadata.modified }
}
