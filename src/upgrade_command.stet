// The command `upgrade`, which reads and checks its inputs, makes a plan, and then follows it.
import cli
import ./conflicts
import ./ini { Document }
import ./inputs
import ./lineup { Previous, Release }
import ./merge { Question }
import ./record_format { Baseline }
import ./refusal { Refusal }
import ./report { Change }
import ./store { Store }
import ./undo { Found }
import ./upgrade { Layout, Plan }

pub data Upgrade {
  renames: cli.File?,  // the settings that have new names, as lines of `old -> new`
  refresh: Bool,       // bring in the package's new comments and layout
  preview: Bool,       // print the file as the upgrade would leave it, and change nothing
}

// Without this line, main's `--help` leaves out the comments above.
pub Upgrade is cli.Cli

// What there is to print. That's left to the caller, so that a slow reader doesn't hold the lock.
pub type Outcome =
  | upgraded(List<Change>)
  | previewed(file: List<u8>)
  | blocked(List<Question>, list_path: Text?)  // a preview writes no list

pub fn run(file: cli.File, defaults: cli.File, options: Upgrade) -> Outcome {
  // Every plan is made from the live file, its baseline, my answers and the defaults as they were
  // read. So a preview shows the one that the upgrade would follow.
  claim before upgrade.plan(previous, release, local, answers, layout) {
    last Store.read_live returned live
      and last Store.recover returned some(baseline)
      and last inputs.parse_answers returned given
      and last inputs.read_defaults returned new_defaults
      and is_parsed_from(previous, local, baseline, live)
      and identical(answers, given)
      and release.defaults == new_defaults
      and (layout is :mine or (layout is :refreshed_again) == is_as_refreshed(baseline, live))
  }

  // No blocks get mixed up, since those defaults repeat no header, and in a refresh nor does my
  // file. Blank defaults are only merged after blank ones.
  claim before upgrade.plan(previous, release, local, _, layout) {
    last inputs.read_defaults returned new_defaults
      and new_defaults.has_distinct_headers()
      and (layout is :mine or local.has_distinct_headers())
      and (not release.defaults.is_blank() or previous.defaults.is_blank())
  }

  // Until there's a plan, my answers are left alone.
  claim before Store.save_conflicts { upgrade.plan returned _ }
  claim before Store.remove_conflicts { upgrade.plan returned _ }

  // What's saved is the latest plan's file, defaults and edits, so nothing is while that's blocked.
  // They replace just what that plan was made from.
  claim before Store.advance(_, baseline, next, seen, bytes) {
    last upgrade.plan(previous, release, local, _) returned :ready(merged)
      and bytes == merged.bytes
      and next.defaults == release.defaults.text()
      and next.remembered_edits == merged.remembered_edits
      and is_parsed_from(previous, local, baseline, seen)
  }

  // If that changes anything, what it replaces is kept for an undo. If not, the last upgrade stays.
  claim before Store.advance(_, baseline, next, seen, bytes) {
    if bytes == seen and undo.remembers_the_same(baseline, next) {
      next.last_upgrade == baseline.last_upgrade
    } else {
      next.last_upgrade is some(upgraded)
        and upgraded.old_file == seen
        and upgraded.new_file == bytes
        and upgraded.old_defaults == baseline.defaults
        and upgraded.old_remembered_edits == baseline.remembered_edits
        and last Store.read_conflicts returned list
        and upgraded.used_answers == list
        and last upgrade.plan(_, _, _, _, layout) returned _
        and upgraded.is_refresh == (layout is not :mine)
    }
  }

  release = inputs.read_release(defaults, options.renames, file)
  store.with_store(file.path(), (state, baseline) => {
    seen = state.read_live()
    layout = if options.refresh { refresh_layout(baseline, seen) } else { :mine }
    previous = parse_previous(baseline, release)
    local = parse_local(file.text(), seen, layout)
    list = state.read_conflicts()
    answers = inputs.parse_answers(state.conflicts_path(), list)
    plan = upgrade.plan(previous, release, local, answers, layout)
    if options.preview { return preview(plan) }
    follow(plan, state, Found { baseline, file: seen, list }, release, layout)
  })
}

spec fn is_parsed_from(
  previous: Previous,
  local: Document,
  baseline: Baseline,
  live: [u8],
) -> Bool {
  ini.parse(live) returns file
    and ini.parse_recorded(baseline.defaults) returns remembered
    and local == file
    and previous.defaults == remembered
    and previous.remembered_edits == baseline.remembered_edits
}

spec fn is_as_refreshed(baseline: Baseline, live: [u8]) -> Bool {
  baseline.last_upgrade is some(upgraded) and upgraded.is_refresh and upgraded.new_file == live
}

fn refresh_layout(baseline: Baseline, live: [u8]) -> Layout {
  last = baseline.last_upgrade else return :refreshed
  if last.is_refresh and last.new_file == live { :refreshed_again } else { :refreshed }
}

// Returns what the last upgrade left, unless this release can't follow it.
fn parse_previous(baseline: Baseline, release: Release) -> Previous {
  defaults = inputs.parse_remembered(baseline.defaults)

  // A pipe whose writer failed looks like a release that drops every setting.
  if release.defaults.is_blank() and not defaults.is_blank() { fail Refusal.empty_defaults }
  Previous { defaults, remembered_edits: baseline.remembered_edits }
}

fn parse_local(name: Str, live: [u8], layout: Layout) -> Document {
  local = inputs.parse(name, live)
  if layout.is_refresh() { inputs.refuse_repeated_header(name, local) }
  local
}

fn preview(take plan: Plan) -> Outcome {
  match take plan {
    :ready(merged) => :previewed(merged.bytes)
    :blocked(questions) => :blocked(questions, list_path: none)
  }
}

// Saves the merge, or else the list of conflicts.
fn follow(
  take plan: Plan,
  state: Store,
  found: Found,
  release: Release,
  layout: Layout,
) -> Outcome {
  match take plan {
    :ready(merged) => {
      next = undo.next_baseline(found, release.defaults.bytes(), merged, layout)
      state.advance(found.baseline, next, found.file, merged.bytes)
      state.remove_conflicts()
      :upgraded(merged.changes)
    }
    :blocked(questions) => {
      state.save_conflicts(conflicts.write(questions))
      :blocked(questions, state.conflicts_path())
    }
  }
}
