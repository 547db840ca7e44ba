// `merged` is a file that has the decided values.
fn surveyed(local: Str, was: Str, now: Str, merged: Str = "", renamed: Str = "") -> Survey {
  release = Release { defaults: ini.parse(now), renames: renames.parse(renamed, Settings()) }
  of(ini.parse(local), ini.parse(was), release, ini.parse(merged).settings())
}

fn Survey.summary(self) -> Text {
  @roles
    .map(role => match role {
      :gone => "gone"
      :blank(_) => "blank"
      :comment(text) => text.utf8_lossy()
      :extra(entry, _) => "extra {entry.name.label().utf8_lossy()}"
      :landmark(row) => "row {row}"
    })
    .join(", ")
}

test "a comment is mine unless either defaults have it somewhere" {
  expect surveyed(" # old \n# new\n#new\n\n", was: "a = 1 # old\n", now: "[s] # new\n").summary()
    == "gone, gone, #new, blank"
}

test "a package comment is a landmark if it's there once, under the same header" {
  now = "# 1\n[s]\n  # 1\n# 2\n# 2\n[t]\n# 3\n"
  expect surveyed("[s]\n# 1\n# 2\n# 3\n", "", now).summary() == "row 1, row 2, gone, gone"
}

test "my lines of a setting take its rows in order, and the rest are extras or go" {
  local = "a = 1\na = 2\n a = 3 # why\na = 4 # stock\n"
  expect surveyed(local, "", "# stock\na = 1\n", merged: "a = 1\na = 2\n").summary()
    == "row 1, extra a,  # why, gone"
}

test "a line that's renamed from another section comes last, and takes its comments" {
  survey =
    surveyed("# why\na = 1\n[s]\nb = 2\n", "", "[s]\nb = 0\n", "[s]\nb = 2\nb = 1\n", "a -> [s] b")
  expect survey.summary() == "# why, extra [s] b, row 0, row 1"
  expect survey.roles[1] is :extra(_, some(3)) and survey.moved == Set.of([0, 1])
}

test "a dropped section stays only with something of mine in it, and my own always does" {
  was = "[s]\n# stock\n[t]\n[u]\n[v]\n"
  local = "[s]\n# stock\n# on t\n[t] # why\n[u]\n# mine\n\n[v]\na = 1\n[w]\n"
  expect surveyed(local, was, "# new\n", merged: "[v]\na = 1\n").summary()
    == "gone, gone, # on t, row 1, row 2, # mine, blank, row 3, extra [v] a, row 4"
}
