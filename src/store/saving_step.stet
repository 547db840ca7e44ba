// Moves the live file and its baseline on together, for an upgrade or an undo. They're two files,
// but one atomic step advances both:
// 1. The new contents are written as a draft.
// 2. The record is saved with the change as pending.
// 3. The draft and the live file swap places. This is the step.
// 4. The record is saved with the new baseline alone, and the displaced file is removed.
part of store

spec fn Store.is_ready_for_step(self, from: Str, to: Str, record: Record) -> Bool {
  record.pending is some(pending)
    and to == @live_name
    and from == @draft_name()
    and (any Store.write_draft(_, contents) returned _ { contents == pending.merged })
    and last Store.save(_, saved) returned _
    and saved == record
    and last Store.read_live returned live
    and live == pending.seen
    and (after Store.write_draft returned _ { Store.live_stamp called })
    and every Store.live_stamp returned stamp { stamp == pending.stamp }
}

// Replaces the live file, which has to be as it was `seen`, and moves on to the next baseline.
pub fn Store.advance(self, baseline: Baseline, next: Baseline, seen: [u8], merged: [u8]) {
  // The step is taken only once the draft and both baselines have been saved, and only if the live
  // file was still as it had been seen.
  claim before io.Folder.swap(_, from, to, _) {
    last Store.live_stamp returned stamp
      and last Store.write_draft returned draft
      and @is_ready_for_step(from, to, Record {
        baseline,
        pending: Pending { seen, merged, next, stamp, draft },
      })
  }

  claim before io.Folder.rename(_, from, to, _) {
    last Store.live_stamp returned stamp
      and last Store.write_draft returned draft
      and @is_ready_for_step(from, to, Record {
        baseline,
        pending: Pending { seen, merged, next, is_by_rename: true, stamp, draft },
      })
  }

  // A run that has something to change doesn't succeed without taking the step.
  claim if succeeds and merged != seen {
    io.Folder.swap returned true or io.Folder.rename returned _
  }

  // The draft copies the live file's permissions, so the stamp that vouches for them comes first.
  claim before Store.write_draft { Store.live_stamp returned _ }

  // If the file has nothing to change, the baseline still moves on, but only if the live file was
  // still as it had been seen.
  claim if succeeds and merged == seen {
    last Store.save(_, record) returned _ and record == Record { baseline: next }
  }

  claim before Store.save(_, _) {
    merged != seen or (last Store.read_live returned live and live == seen)
  }

  var pending = Pending { seen, merged, next, stamp: @live_stamp() }
  if merged == seen {
    @check_unchanged(pending)
    return @save(Record { baseline: next })
  }

  pending.draft = @write_draft(merged) catch failure {
    @folder.remove(@draft_name())
    fail failure
  }

  @folder.sync()
  @save(Record { baseline, pending })

  // Step 4 is left to `recover`, whether or not step 3 fails. Even a swap that succeeds may have
  // displaced an edit from the last instant, and one that reports an error may have happened. So we
  // go by what's on the disk, just as the next run would after a crash here.
  @put_draft_in_place(baseline, pending) catch failure {
    _ = @recover()
    fail failure
  }

  _ = @recover()
}

// A swap, unlike a rename, lets us see afterward that what we displaced was what we had merged.
fn Store.put_draft_in_place(self, baseline: Baseline, pending: Pending) {
  @check_unchanged(pending)
  if @folder.swap(@draft_name(), @live_name) { return }

  // This disk can't swap, as NFS can't.
  @save(Record { baseline, pending: Pending { ..pending, is_by_rename: true } })
  @check_unchanged(pending)
  @folder.rename(@draft_name(), @live_name)
}

fn Store.check_unchanged(self, pending: Pending) {
  if @read_live() != pending.seen or @live_stamp() != pending.stamp {
    fail Refusal.edited_meanwhile(@folder.name_of(@live_name))
  }
}
