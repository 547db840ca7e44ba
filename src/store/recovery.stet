// Finishes or drops an upgrade or an undo that's pending.
//
// After a crash, the live file tells whether the swap happened, unless someone has edited it since.
// Then what the draft holds tells us. If someone has tampered with both, the step is in doubt.
part of store

// Whether a pending upgrade's draft went live.
type Outcome = dropped | landed | in_doubt

// Finishes or drops any pending upgrade, and returns the baseline that goes with the live file.
// It never changes the live file.
fn Store.recover(self) -> Baseline? {
  claim if succeeds and result is some(current) {
    last Store.load returned some(loaded) and match loaded.pending {
      none => current == loaded.baseline and Store.save never called
      some(upgrade) => last Store.outcome returned outcome
        and current == match outcome {
          :dropped => loaded.baseline
          :landed => upgrade.next
          :in_doubt => doubt.baseline(loaded.baseline, upgrade.next, upgrade.seen, upgrade.merged)
        }
        and last Store.save(_, saved) returned _
        and saved == Record { baseline: current }
    }
  }

  // The draft is the evidence, so it stays until the verdict has been saved.
  claim before io.Folder.remove(_, _, _) {
    last Store.load returned some(loaded) and (loaded.pending is none or Store.save returned _)
  }

  // A killed run may have left steps that a power cut could still undo, and we build on them.
  @folder.sync()
  @state.files.sync()

  record = try @load()
  var baseline = record.baseline
  if record.pending is some(pending) {
    match @outcome(pending) {
      :dropped => {}
      :landed => baseline = pending.next
      :in_doubt => baseline = doubt.baseline(baseline, pending.next, pending.seen, pending.merged)
    }

    @save(Record { baseline })
  }

  // This comes after the save, since a pending upgrade with no draft could pass for a finished one.
  @folder.remove(@draft_name())
  late_edit = @late_edit_name()
  if @folder.exists(late_edit) { fail Refusal.late_edit(@folder.name_of(late_edit)) }
  baseline
}

// If the file that the draft displaced has an edit that the merge didn't see, or may still get one,
// this sets that file aside.
fn Store.outcome(self, pending: Pending) -> Outcome {
  live = read_if_present(@folder, @live_name)
  if live == pending.seen and @live_stamp() == pending.stamp { return :dropped }

  // The bytes alone don't show this, since an edit can give the same ones.
  is_draft_live = live == pending.merged
    and file_details.metadata_in(@folder, @live_name) is some(metadata)
    and identity(metadata) == pending.draft
  is_being_written = @folder.is_open_for_writing(@draft_name()) == true
  draft = read_if_present(@folder, @draft_name()) else {
    return if is_draft_live { :landed } else { @outcome_without_draft(pending) }
  }

  if draft == pending.merged {
    return if is_draft_live { :landed } else { :dropped }
  }

  if draft != pending.seen or is_being_written {
    @folder.rename_new(@draft_name(), @late_edit_name())
  }

  if draft == pending.seen or is_draft_live { :landed } else { :in_doubt }
}

// A swap leaves a file where the draft was, so someone has tidied it away. A rename leaves none, so
// that only has to be suspected if the live file hasn't moved on.
fn Store.outcome_without_draft(self, pending: Pending) -> Outcome {
  live = @read_live()
  if pending.is_by_rename {
    if doubt.looks_finished(live, pending.seen, pending.merged) { :landed } else { :in_doubt }
  } else {
    if live == pending.seen { :dropped } else { :in_doubt }
  }
}
