// Decides which upgrade can be taken back, and what that restores.
import ./ini { Name }
import ./record_format { Baseline, LastUpgrade }
import ./refusal { Refusal }
import ./upgrade { Layout, Merged }

// Whether these have the same defaults and remembered edits.
pub spec fn remembers_the_same(a: Baseline, b: Baseline) -> Bool {
  a.defaults == b.defaults
    and every name: Name { a.remembered_edits.has(name) == b.remembered_edits.has(name) }
}

// What an upgrade found before it changed anything. `list` is the list of conflicts.
pub data Found { baseline: read Baseline, file: [u8], list: [u8] }

// Returns what to remember once these defaults have been merged into the file.
pub fn next_baseline(found: Found, defaults: [u8], merged: Merged, layout: Layout) -> Baseline {
  claim result.defaults == defaults and result.remembered_edits == merged.remembered_edits
  claim if merged.bytes == found.file and remembers_the_same(found.baseline, result) {
    result.last_upgrade == found.baseline.last_upgrade
  } else {
    result.last_upgrade is some(upgraded)
      and upgraded.old_file == found.file
      and upgraded.new_file == merged.bytes
      and upgraded.old_defaults == found.baseline.defaults
      and upgraded.old_remembered_edits == found.baseline.remembered_edits
      and upgraded.used_answers == found.list
      and upgraded.is_refresh == (layout is not :mine)
  }

  current = found.baseline
  is_idle = merged.bytes == found.file
    and defaults == current.defaults
    and are_same_edits(merged.remembered_edits, current.remembered_edits)
  last_upgrade: LastUpgrade? = if is_idle {
    current.last_upgrade
  } else {
    LastUpgrade {
      old_file: found.file,
      new_file: merged.bytes,
      old_defaults: current.defaults,
      old_remembered_edits: current.remembered_edits,
      used_answers: found.list,
      is_refresh: layout.is_refresh(),
    }
  }

  Baseline { defaults, remembered_edits: merged.remembered_edits, last_upgrade }
}

// An upgrade that's repeated may list them in another order.
fn are_same_edits(a: [Name], b: [Name]) -> Bool { Set.of(a) == Set.of(b) }

pub data Restored { file: List<u8>, baseline: Baseline }

// `name` is the live file's, for messages.
pub fn take_back(upgraded: LastUpgrade, live: [u8], name: Str) -> Restored {
  // If a backup has already brought the old file back, there's no edit to lose either.
  if live != upgraded.new_file and live != upgraded.old_file {
    fail Refusal.edited_since_upgrade(name)
  }

  Restored {
    file: upgraded.old_file,
    baseline: Baseline {
      defaults: upgraded.old_defaults,
      remembered_edits: upgraded.old_remembered_edits,
    },
  }
}

// If an upgrade changed anything, an undo that follows at once isn't refused, and brings back my
// file, its remembered defaults and the remembered edits.
pub proof fn undo_reverses_upgrade(
  found: Found,
  defaults: [u8],
  merged: Merged,
  layout: Layout,
  name: Str,
) {
  claim if next_baseline(found, defaults, merged, layout) returns next
      and (merged.bytes != found.file or not remembers_the_same(found.baseline, next)) {
    next.last_upgrade is some(upgraded)
      and take_back(upgraded, merged.bytes, name) returns restored
      and restored.file == found.file
      and restored.baseline == Baseline { ..found.baseline, last_upgrade: none }
  }
}
