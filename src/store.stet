// Keeps a settings file and what's remembered about it in step. That file is called the live file,
// and what's remembered is its baseline. This is the only module that writes either.
part store/conflict_list, store/draft, store/recovery, store/saving_step, store/verdict

import bytes
import file_details
import io
import system
import unix
import ./checksum
import ./ini { Document, Name }
import ./permissions
import ./record_format { Baseline, Identity, Pending, Record, Stamp }
import ./refusal { Refusal }
import ./state_folder { StateFolder }

const record_name = "record"

// Other runs on the same file wait for as long as this exists.
pub type Store { folder: read io.Folder, state: StateFolder, live_name: Text }

// These two are beside the live file, since a power cut can leave a move between folders half done.
fn Store.draft_name(self) -> Text { ".{@live_name}.upconf-draft" }
fn Store.late_edit_name(self) -> Text { ".{@live_name}.upconf-late-edit" }

// That last name adds 18 bytes, and Linux allows 255.
const max_name_bytes = 237

// If `file` is a symbolic link, this is about the file that it leads to, so that the link survives.
fn with_place<T: Owned, E>(file: Path, work: fn(io.Folder, Str) -> T fails E) -> T {
  stat = io.stat(file) else fail io.error(file, :missing)
  if stat.kind is :folder { fail io.error(file, :is_folder) }
  if stat.kind is not :file { fail io.error(file, :not_file) }
  file_details.with_parent(file_details.resolve_link(file), (folder, name) => work(folder, name))
}

fn Store.new(folder: io.Folder, live_name: Str) -> Store {
  Store { folder, state: state_folder.open(folder, live_name), live_name }
}

// Starts to remember these defaults for the file. It's safe to repeat with the same ones.
pub fn track(file: Path, defaults: [u8]) {
  with_place(file, (folder, name) => {
    if system.raw_name_bytes(name).size > max_name_bytes {
      fail Refusal.long_name(folder.name_of(name), max_name_bytes)
    }

    state_folder.make(folder, name)
    store = Store(folder, name)
    baseline = store.recover() else Baseline { defaults }
    if baseline.defaults != defaults { fail Refusal.already_tracked(file.display()) }
    store.save(Record { baseline })
  })
}

pub fn with_store<T: Owned, E>(file: Path, work: fn(Store, Baseline) -> T fails E) -> T {
  with_place(file, (folder, name) => {
    if not state_folder.exists(folder, name) { fail Refusal.not_tracked(file.display()) }
    store = Store(folder, name)
    baseline = store.recover() else fail Refusal.not_tracked(file.display())
    work(store, baseline)
  })
}

pub fn Store.read_live(self) -> List<u8> {
  // A file that's being written may be half saved, and the rest would pass for deleted.
  claim before io.Folder.read {
    last io.Folder.is_open_for_writing(_, name) returned is_open
      and name == @live_name
      and is_open != true
  }

  claim if succeeds {
    last io.Folder.read(_, name, _) returned contents and name == @live_name and result == contents
  }

  if @folder.is_open_for_writing(@live_name) == true {
    fail Refusal.being_written(@folder.name_of(@live_name))
  }

  @folder.read(@live_name)
}

fn Store.live_stamp(self) -> Stamp? {
  claim if succeeds {
    last file_details.metadata_in(_, name) returned found
      and name == @live_name
      and result?.inode == found?.inode
      and result?.changed == found?.changed
  }

  metadata = try file_details.metadata_in(@folder, @live_name)
  Stamp { inode: metadata.inode, changed: metadata.changed }
}

fn read_if_present(folder: io.Folder, name: Str) -> List<u8>? {
  folder.read(name) catch io.Error { reason: :missing, .. } { none }
}

fn Store.load(self) -> Record? {
  claim if succeeds and result is some(record) {
    last io.Folder.read(_, name, _) returned saved
      and name == record_name
      and checksum.unwrap(saved) is some(contents)
      and bytes.try_decode<Record>(contents) == record
  }

  saved = try read_if_present(@state.files, record_name)
  record_format.decode(saved)
    else fail Refusal.damaged(@state.files.name_of(record_name), @state.files.name)
}

fn Store.save(self, record: Record) {
  // The order of the steps only helps if each record is on the disk before the next step.
  claim if succeeds {
    last io.Folder.save(_, name, saved, _, durable) returned _
      and name == record_name
      and saved == checksum.wrap(bytes.encode(record))
      and durable
  }

  @state.files.save(record_name, record_format.encode(record))
}
