// Finishes or drops an upgrade or an undo that's pending.
part of store

// Acts on the verdict about any pending run, and returns the baseline that goes with the live file.
// It never changes the live file.
fn Store.recover(self) -> Baseline? {
  claim if succeeds and result is some(current) {
    last Store.load returned some(loaded) and match loaded.pending {
      none => current == loaded.baseline and Store.save never called
      some(pending) => last Store.verdict returned verdict
        and current == match verdict.outcome {
          :dropped => loaded.baseline
          :landed => pending.next
          :in_doubt => baseline_in_doubt(loaded.baseline, pending)
        }
        and last Store.save(_, saved) returned _
        and saved == Record { baseline: current }
    }
  }

  // The draft is the evidence, so it stays until the verdict has been saved.
  claim before io.Folder.remove(_, _, _) {
    last Store.load returned some(loaded) and (loaded.pending is none or Store.save returned _)
  }

  // A killed run may have left steps that a power cut could still undo, and we build on them.
  @folder.sync()
  @state.files.sync()

  record = try @load()
  var baseline = record.baseline
  if record.pending is some(pending) {
    verdict = @verdict(pending)
    if verdict.has_late_edit { @folder.rename_new(@draft_name(), @late_edit_name()) }
    match verdict.outcome {
      :dropped => {}
      :landed => baseline = pending.next
      :in_doubt => baseline = baseline_in_doubt(baseline, pending)
    }

    @save(Record { baseline })
  }

  // This comes after the save, since a pending run with no draft could pass for a finished one.
  @folder.remove(@draft_name())
  late_edit = @late_edit_name()
  if @folder.exists(late_edit) { fail Refusal.late_edit(@folder.name_of(late_edit)) }
  baseline
}

// Takes the pending run as finished. Whatever it would have changed counts as my edit, since I may
// have typed the very value that it would have written.
fn baseline_in_doubt(take before: Baseline, pending: Pending) -> Baseline {
  claim result.defaults == pending.next.defaults
    and result.last_upgrade == pending.next.last_upgrade
  claim every name: Name {
    result.remembered_edits.has(name)
      == (differs(name, pending.seen, pending.merged)
        or differs(name, before.defaults, pending.next.defaults)
        or before.remembered_edits.has(name)
        or pending.next.remembered_edits.has(name))
  }

  next = pending.next
  edits = next.remembered_edits
    + before.remembered_edits
    + changed_names(recorded(pending.seen), recorded(pending.merged))
    + changed_names(recorded(before.defaults), recorded(next.defaults))
  Baseline { ..next, remembered_edits: Set.of(edits).keys() }
}

spec fn differs(name: Name, before: [u8], after: [u8]) -> Bool {
  recorded(before).values(name) != recorded(after).values(name)
}

fn recorded(file: [u8]) -> Document {
  ini.parse_recorded(file) catch _ { panic("a recorded file can't be read") }
}

fn changed_names(before: Document, after: Document) -> List<Name> {
  claim every name: Name {
    result.has(name) == (before.values(name) != after.values(name))
  }

  (was, now) = (before.settings(), after.settings())
  (was.keys() + now.keys()).filter(name => was.get(name) != now.get(name))
}
