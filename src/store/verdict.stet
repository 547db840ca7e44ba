// Works out how far a pending upgrade or undo got, and changes nothing.
//
// The live file tells whether the draft took its place, unless someone has edited it since. Then
// what's under the draft's name tells us. If someone has tampered with both, the run is in doubt.
part of store

// Whether the draft went live.
type Outcome = dropped | landed | in_doubt

// A late edit is one in the displaced file that the run didn't see, or one that's still to come.
data Verdict { outcome: Outcome, has_late_edit: Bool = false }

fn Store.verdict(self, pending: Pending) -> Verdict {
  claim never uses files except [files.read]

  live = read_if_present(@folder, @live_name)
  if live == pending.seen and @live_stamp() == pending.stamp {
    return Verdict { outcome: :dropped }
  }

  // The bytes alone don't show this, since an edit can give the same ones.
  is_draft_live = live == pending.merged
    and file_details.metadata_in(@folder, @live_name) is some(metadata)
    and identity(metadata) == pending.draft

  // Before a swap this is the draft, and after one it's the file that was displaced.
  is_being_written = @folder.is_open_for_writing(@draft_name()) == true
  leftover = read_if_present(@folder, @draft_name())
  outcome: Outcome = if is_draft_live {
    :landed
  } else if leftover == pending.merged {
    :dropped
  } else if leftover == pending.seen {
    :landed
  } else if leftover is not none {
    :in_doubt
  } else if pending.is_by_rename {
    // A rename leaves nothing over, so that's only suspect if the live file hasn't moved on.
    if looks_finished(@read_live(), pending) { :landed } else { :in_doubt }
  } else {
    // A swap always leaves something over, so someone has tidied it away.
    if @read_live() == pending.seen { :dropped } else { :in_doubt }
  }

  has_late_edit = leftover is some(displaced)
    and displaced != pending.merged
    and (displaced != pending.seen or is_being_written)
  Verdict { outcome, has_late_edit }
}

// Whether the live file has none of the values that the run would have replaced.
fn looks_finished(live: [u8], pending: Pending) -> Bool {
  now = ini.parse(live) catch _ { return false }
  was = recorded(pending.seen)
  Set.of(changed_names(was, now)).has_all(Set.of(changed_names(was, recorded(pending.merged))))
}
