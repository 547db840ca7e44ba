// The record of what's remembered about a settings file, and its bytes on the disk. Every record
// that an earlier version saved has to go on opening.
import bytes { Bytes }
import system
import ./checksum
import ./ini

// What the next upgrade, or an undo, has to know about the last one.
pub data Baseline {
  defaults: List<u8>,
  remembered_edits: List<ini.Name> = [],  // the edits that the defaults have come to match
  last_upgrade: LastUpgrade? = none,      // none if there's nothing to undo
}

// What an upgrade replaced, and the file as it left it.
pub data LastUpgrade {
  old_file: List<u8>,
  new_file: List<u8>,
  old_defaults: List<u8>,
  old_remembered_edits: List<ini.Name>,
  used_answers: List<u8> = [],  // the list of conflicts, as the upgrade found it
  is_refresh: Bool = false,
}

// Changes when a file is written or replaced, even with the same contents, or gets new permissions.
pub data Stamp { inode: Int, changed: system.FileTime }

// Changes when a file is written or replaced, but not when it's renamed.
pub data Identity { inode: Int, modified: system.FileTime }

// An upgrade or an undo that has begun, and may or may not have replaced the live file.
// `merged` is to replace the live file that was `seen`. In a saved record, they always differ.
pub data Pending {
  seen: List<u8>,
  merged: List<u8>,
  next: Baseline,
  is_by_rename: Bool = false,
  stamp: Stamp? = none,  // the live file's, before the step
  draft: Identity? = none,
}

pub data Record { baseline: Baseline, pending: Pending? = none }

pub Record is Bytes { is_saved = true }

// These fields are saved under the names that they first had.
pub Baseline is Bytes { remembered_edits as "hidden_edits" }
pub LastUpgrade is Bytes { old_remembered_edits as "old_hidden_edits" }

pub fn encode(record: Record) -> List<u8> { checksum.wrap(bytes.encode(record)) }

// Returns none if the record is damaged.
pub fn decode(saved: [u8]) -> Record? { bytes.try_decode<Record>(try checksum.unwrap(saved)) }
