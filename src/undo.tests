fn names(keys: Str) -> List<Name> {
  keys.words().map(key => Name { section: [], key: key.bytes })
}

fn upgraded(current: Baseline, defaults: Str, seen: Str, file: Str, edits: Str) -> Baseline {
  merged = Merged { bytes: file.bytes, changes: [], remembered_edits: names(edits) }
  list = "answers for {seen}"
  next_baseline(Found { baseline: current, file: seen, list }, defaults, merged, :mine)
}

fn first() -> Baseline { Baseline { defaults: "v1", remembered_edits: names("a") } }
fn second() -> Baseline { upgraded(first(), "v2", "old", "new", "a b") }

test "an upgrade that changes the file, the defaults or the edits becomes the last one" {
  (defaults, file, edits) =
    each(("v2", "newer", "a b"), ("v3", "new", "a b"), ("v2", "new", "a"), ("v2", "new", "a b c"))
  expect upgraded(second(), defaults, "new", file, edits).last_upgrade == LastUpgrade {
    old_file: "new",
    new_file: file.bytes,
    old_defaults: "v2",
    old_remembered_edits: names("a b"),
    used_answers: "answers for new",
  }
}

test "one that changes nothing doesn't, even after an edit or with the edits in another order" {
  file = each("new", "edited")
  next = upgraded(second(), "v2", file, file, each("a b", "b a"))
  expect next.last_upgrade == second().last_upgrade
  expect upgraded(first(), "v1", file, file, "a") == first()
}
