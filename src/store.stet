// Keeps what's known about a settings file NAME, in a private folder .NAME.upconf beside it.
//
// The live file and its baseline are two files, but one atomic step advances both:
// 1. The merged file is written as a draft.
// 2. The record is saved with the upgrade as pending.
// 3. The draft and the live file swap places. This is the step.
// 4. The record is saved with the new baseline alone, and the displaced file is removed.
// After a crash, the live file tells whether step 3 happened, unless someone has edited it since.
// Then what the draft holds tells us. If someone has tampered with both, the step is in doubt.
import bytes
import file_details
import io
import system
import unix { Process }
import ./checksum
import ./doubt
import ./permissions
import ./record_format { Baseline, Identity, Pending, Record, Stamp }
import ./refusal { Refusal }

// Whether a pending upgrade's draft went live.
type Outcome = dropped | landed | in_doubt

const record_name = "record"
const conflicts_name = "conflicts"

// Other runs on the same file wait for as long as this exists.
pub type Store { folder: read io.Folder, state: io.Folder, live_name: Text, lock: io.Lock }

fn state_name(live_name: Str) -> Text { ".{live_name}.upconf" }

// These two are beside the live file, since a power cut can leave a move between folders half done.
fn Store.draft_name(self) -> Text { ".{@live_name}.upconf-draft" }
fn Store.late_edit_name(self) -> Text { ".{@live_name}.upconf-late-edit" }

// That last name adds 18 bytes, and Linux allows 255.
const max_name_bytes = 237

// If `file` is a symbolic link, this is about the file that it leads to, so that the link survives.
fn with_place<T: Owned, E>(file: Path, work: fn(io.Folder, Str) -> T fails E) -> T {
  stat = io.stat(file) else fail io.error(file, :missing)
  if stat.kind is :folder { fail io.error(file, :is_folder) }
  if stat.kind is not :file { fail io.error(file, :not_file) }
  file_details.with_parent(file_details.resolve_link(file), (folder, name) => work(folder, name))
}

fn Store.new(folder: io.Folder, live_name: Str) -> Store {
  state = folder.subfolder(state_name(live_name))

  // In a shared folder, a stranger could have made this one, to steer the merge or to read the
  // file.
  metadata = file_details.metadata_of(state)
  owner = metadata.user
  is_trusted = owner == 0
    or owner == Process.user()
    or owner == file_details.metadata_in(folder, live_name)?.user
  if not is_trusted { fail Refusal.foreign_folder(state.name) }

  // It will hold values, which may be secrets, and a checkout or a `chmod -R` can open it up.
  if metadata.mode & 0o077 != 0 { file_details.set_metadata(state, mode: 0o700) }

  lock = state.lock()
  Store { folder, state, live_name, lock }
}

// Starts to remember these defaults for the file. It's safe to repeat with the same ones.
pub fn track(file: Path, defaults: [u8]) {
  with_place(file, (folder, name) => {
    if system.raw_name_bytes(name).size > max_name_bytes {
      fail Refusal.long_name(folder.name_of(name), max_name_bytes)
    }

    folder.make_folders(state_name(name), mode: 0o700)
    store = Store(folder, name)
    baseline = store.recover() else Baseline { defaults }
    if baseline.defaults != defaults { fail Refusal.already_tracked(file.display()) }
    store.save(Record { baseline })
  })
}

pub fn with_store<T: Owned, E>(file: Path, work: fn(Store, Baseline) -> T fails E) -> T {
  with_place(file, (folder, name) => {
    if not folder.exists(state_name(name)) { fail Refusal.not_tracked(file.display()) }
    store = Store(folder, name)
    baseline = store.recover() else fail Refusal.not_tracked(file.display())
    work(store, baseline)
  })
}

pub fn Store.read_live(self) -> List<u8> {
  // A file that's being written may be half saved, and the rest would pass for deleted.
  claim before io.Folder.read {
    last io.Folder.is_open_for_writing(_, name) returned is_open
      and name == @live_name
      and is_open != true
  }

  claim if succeeds {
    last io.Folder.read(_, name, _) returned contents and name == @live_name and result == contents
  }

  if @folder.is_open_for_writing(@live_name) == true {
    fail Refusal.being_written(@folder.name_of(@live_name))
  }

  @folder.read(@live_name)
}

fn Store.live_stamp(self) -> Stamp? {
  claim if succeeds {
    last file_details.metadata_in(_, name) returned found
      and name == @live_name
      and result?.inode == found?.inode
      and result?.changed == found?.changed
  }

  metadata = try file_details.metadata_in(@folder, @live_name)
  Stamp { inode: metadata.inode, changed: metadata.changed }
}

pub fn Store.conflicts_path(self) -> Text { @state.name_of(conflicts_name) }

pub fn Store.read_conflicts(self) -> List<u8> { read_if_present(@state, conflicts_name) else [] }

pub fn Store.save_conflicts(self, list: [u8]) {
  // The list may be open in an editor, so it's left alone if it can be.
  if list != @read_conflicts() { @state.save(conflicts_name, list) }
}

pub fn Store.remove_conflicts(self) { @state.remove(conflicts_name) }

spec fn Store.is_ready_for_step(self, from: Str, to: Str, record: Record) -> Bool {
  record.pending is some(pending)
    and to == @live_name
    and from == @draft_name()
    and (any Store.write_draft(_, contents) returned _ { contents == pending.merged })
    and last Store.save(_, saved) returned _
    and saved == record
    and last Store.read_live returned live
    and live == pending.seen
    and (after Store.write_draft returned _ { Store.live_stamp called })
    and every Store.live_stamp returned stamp { stamp == pending.stamp }
}

// Replaces the live file, which has to be as it was `seen`, and moves on to the next baseline.
pub fn Store.advance(self, baseline: Baseline, next: Baseline, seen: [u8], merged: [u8]) {
  // The step is taken only once the draft and both baselines have been saved, and only if the live
  // file was still as it had been seen.
  claim before io.Folder.swap(_, from, to, _) {
    last Store.live_stamp returned stamp
      and last Store.write_draft returned draft
      and @is_ready_for_step(from, to, Record {
        baseline,
        pending: Pending { seen, merged, next, stamp, draft },
      })
  }

  claim before io.Folder.rename(_, from, to, _) {
    last Store.live_stamp returned stamp
      and last Store.write_draft returned draft
      and @is_ready_for_step(from, to, Record {
        baseline,
        pending: Pending { seen, merged, next, is_by_rename: true, stamp, draft },
      })
  }

  // An upgrade that has something to change doesn't succeed without taking the step.
  claim if succeeds and merged != seen {
    io.Folder.swap returned true or io.Folder.rename returned _
  }

  // The draft copies the live file's permissions, so the stamp that vouches for them comes first.
  claim before Store.write_draft { Store.live_stamp returned _ }

  // If the file has nothing to change, the baseline still moves on, but only if the live file was
  // still as it had been seen.
  claim if succeeds and merged == seen {
    last Store.save(_, record) returned _ and record == Record { baseline: next }
  }

  claim before Store.save(_, _) {
    merged != seen or (last Store.read_live returned live and live == seen)
  }

  var pending = Pending { seen, merged, next, stamp: @live_stamp() }
  if merged == seen {
    @check_unchanged(pending)
    return @save(Record { baseline: next })
  }

  pending.draft = @write_draft(merged) catch failure {
    @folder.remove(@draft_name())
    fail failure
  }

  @folder.sync()
  @save(Record { baseline, pending })
  @put_draft_in_place(baseline, pending) catch failure {
    _ = @recover()
    fail failure
  }

  _ = @recover()
}

fn Store.write_draft(self, merged: [u8]) -> Identity {
  claim before io.File.add(file, contents) {
    contents == merged
      and io.File.add never called
      and any io.Folder.create_new(_, name, _, _, _) returned made {
        name == @draft_name() and made.name == file.name
      }
  }

  // Once it's written, it gets the live file's permissions, and is then synced.
  claim before permissions.finish_copy(from, to) {
    (any io.File.add(file, _) returned _ { file.name == to.name })
      and any io.Folder.open(_, name) returned opened {
        name == @live_name and opened.name == from.name
      }
  }

  claim if succeeds {
    last permissions.finish_copy returned true and after permissions.finish_copy(_, to) returned _ {
      any io.File.sync(file) returned _ { file.name == to.name }
    }
  }

  draft = @folder.create_new(@draft_name(), replacing: @live_name)
  draft.add(merged)
  live = @folder.open(@live_name)
  is_kept = permissions.finish_copy(from: live, to: draft) catch _ { false }
  if not is_kept {
    fail Refusal.permissions_not_kept(@folder.name_of(@live_name))
  }

  draft.sync()
  identity(file_details.metadata_of(draft))
}

fn identity(metadata: unix.Metadata) -> Identity {
  Identity { inode: metadata.inode, modified: metadata.modified }
}

// A swap, unlike a rename, lets us see afterward that what we displaced was what we had merged.
fn Store.put_draft_in_place(self, baseline: Baseline, pending: Pending) {
  @check_unchanged(pending)
  if @folder.swap(@draft_name(), @live_name) { return }

  // This disk can't swap, as NFS can't.
  @save(Record { baseline, pending: Pending { ..pending, is_by_rename: true } })
  @check_unchanged(pending)
  @folder.rename(@draft_name(), @live_name)
}

fn Store.check_unchanged(self, pending: Pending) {
  if @read_live() != pending.seen or @live_stamp() != pending.stamp {
    fail Refusal.edited_meanwhile(@folder.name_of(@live_name))
  }
}

// Finishes or drops any pending upgrade, and returns the baseline that goes with the live file.
// It never changes the live file.
fn Store.recover(self) -> Baseline? {
  claim if succeeds and result is some(current) {
    last Store.load returned some(loaded) and match loaded.pending {
      none => current == loaded.baseline and Store.save never called
      some(upgrade) => last Store.outcome returned outcome
        and current == match outcome {
          :dropped => loaded.baseline
          :landed => upgrade.next
          :in_doubt => doubt.baseline(loaded.baseline, upgrade.next, upgrade.seen, upgrade.merged)
        }
        and last Store.save(_, saved) returned _
        and saved == Record { baseline: current }
    }
  }

  // The draft is the evidence, so it stays until the verdict has been saved.
  claim before io.Folder.remove(_, _, _) {
    last Store.load returned some(loaded) and (loaded.pending is none or Store.save returned _)
  }

  // A killed run may have left steps that a power cut could still undo, and we build on them.
  @folder.sync()
  @state.sync()

  record = try @load()
  var baseline = record.baseline
  if record.pending is some(pending) {
    match @outcome(pending) {
      :dropped => {}
      :landed => baseline = pending.next
      :in_doubt => baseline = doubt.baseline(baseline, pending.next, pending.seen, pending.merged)
    }

    @save(Record { baseline })
  }

  // This comes after the save, since a pending upgrade with no draft could pass for a finished one.
  @folder.remove(@draft_name())
  late_edit = @late_edit_name()
  if @folder.exists(late_edit) { fail Refusal.late_edit(@folder.name_of(late_edit)) }
  baseline
}

// If the file that the draft displaced has an edit that the merge didn't see, or may still get one,
// this sets that file aside.
fn Store.outcome(self, pending: Pending) -> Outcome {
  live = read_if_present(@folder, @live_name)
  if live == pending.seen and @live_stamp() == pending.stamp { return :dropped }

  // The bytes alone don't show this, since an edit can give the same ones.
  is_draft_live = live == pending.merged
    and file_details.metadata_in(@folder, @live_name) is some(metadata)
    and identity(metadata) == pending.draft
  is_being_written = @folder.is_open_for_writing(@draft_name()) == true
  draft = read_if_present(@folder, @draft_name()) else {
    return if is_draft_live { :landed } else { @outcome_without_draft(pending) }
  }

  if draft == pending.merged {
    return if is_draft_live { :landed } else { :dropped }
  }

  if draft != pending.seen or is_being_written {
    @folder.rename_new(@draft_name(), @late_edit_name())
  }

  if draft == pending.seen or is_draft_live { :landed } else { :in_doubt }
}

// A swap leaves a file where the draft was, so someone has tidied it away. A rename leaves none, so
// that only has to be suspected if the live file hasn't moved on.
fn Store.outcome_without_draft(self, pending: Pending) -> Outcome {
  live = @read_live()
  if pending.is_by_rename {
    if doubt.looks_finished(live, pending.seen, pending.merged) { :landed } else { :in_doubt }
  } else {
    if live == pending.seen { :dropped } else { :in_doubt }
  }
}

fn read_if_present(folder: io.Folder, name: Str) -> List<u8>? {
  folder.read(name) catch io.Error { reason: :missing, .. } { none }
}

fn Store.load(self) -> Record? {
  claim if succeeds and result is some(record) {
    last io.Folder.read(_, name, _) returned saved
      and name == record_name
      and checksum.unwrap(saved) is some(contents)
      and bytes.try_decode<Record>(contents) == record
  }

  saved = try read_if_present(@state, record_name)
  record_format.decode(saved) else fail Refusal.damaged(@state.name_of(record_name), @state.name)
}

fn Store.save(self, record: Record) {
  // The order of the steps only helps if each record is on the disk before the next step.
  claim if succeeds {
    last io.Folder.save(_, name, saved, _, durable) returned _
      and name == record_name
      and saved == checksum.wrap(bytes.encode(record))
      and durable
  }

  @state.save(record_name, record_format.encode(record))
}
