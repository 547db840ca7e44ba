// Keeps what's known about a settings file NAME, in a private folder .NAME.upconf beside it.
import bytes { Bytes }
import file_details
import io
import ./refusal { Refusal }

// What the next upgrade has to know about the last one.
pub data Baseline { defaults: List<u8> }

data Record { baseline: Baseline }

Record is Bytes { is_saved = true }

const record_name = "record"

// Other runs on the same file wait for as long as this exists.
pub type Store { folder: read io.Folder, state: io.Folder, live_name: Text, lock: io.Lock }

fn state_name(live_name: Str) -> Text { ".{live_name}.upconf" }

// If `file` is a symbolic link, this is about the file that it leads to, so that the link survives.
fn with_place<T: Owned, E>(file: Path, work: fn(io.Folder, Str) -> T fails E) -> T {
  stat = io.stat(file) else fail io.error(file, :missing)
  if stat.kind is not :file { fail io.error(file, :not_file) }
  file_details.with_parent(file_details.resolve_link(file), (folder, name) => work(folder, name))
}

fn Store.new(folder: io.Folder, live_name: Str) -> Store {
  state = folder.subfolder(state_name(live_name))
  lock = state.lock()
  Store { folder, state, live_name, lock }
}

// Starts to remember these defaults for the file. It's safe to repeat with the same ones.
pub fn track(file: Path, defaults: [u8]) {
  with_place(file, (folder, name) => {
    folder.make_folders(state_name(name), mode: 0o700)
    store = Store(folder, name)
    record = store.load() else Record { baseline: Baseline { defaults } }
    if record.baseline.defaults != defaults { fail Refusal.already_tracked(file.display()) }
    store.save(record)
  })
}

pub fn with_store<T: Owned, E>(file: Path, work: fn(Store, Baseline) -> T fails E) -> T {
  with_place(file, (folder, name) => {
    if not folder.exists(state_name(name)) { fail Refusal.not_tracked(file.display()) }
    store = Store(folder, name)
    record = store.load() else fail Refusal.not_tracked(file.display())
    work(store, record.baseline)
  })
}

fn Store.read_state(self, name: Str) -> List<u8>? {
  @state.read(name) catch io.Error { reason: :missing, .. } { none }
}

fn Store.load(self) -> Record? {
  saved = try @read_state(record_name)
  bytes.try_decode<Record>(saved) else fail Refusal.damaged(@state.name_of(record_name))
}

fn Store.save(self, record: Record) { @state.save(record_name, bytes.encode(record)) }
