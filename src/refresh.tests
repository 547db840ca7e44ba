import ./conflicts { Answers }
import ./renames
import ./upgrade

// Refreshes the file with the values that a plain upgrade gives it.
fn outcome(was: Str, now: Str, local: Str, renamed: Str = "") -> Text {
  defaults = ini.parse(now)
  release = Release { defaults, renames: renames.parse(renamed, defaults.settings()) }
  previous = lineup.Previous { defaults: ini.parse(was) }
  :ready(plain) =
    upgrade.plan(previous, release, ini.parse(local), Answers()) else return "conflict"
  decided = ini.parse(plain.bytes).settings()
  refreshed(ini.parse(local), previous.defaults, release, decided).bytes().utf8_lossy()
}

test "the file takes the package's comments, order, spacing, line endings and byte order mark" {
  expect outcome(
    "# old\nA=1\nC=$A\n",
    "\u{feff}# new\r\n A = 1 \r\nB=2\nC=$A$B",
    "C=$A\n\n# old\nA=5\n",
  ) == "\u{feff}# new\r\n A = 5 \r\nB=2\nC=$A$B"
  expect outcome("a=1\n", "a=2\n", "\u{feff}a=1\r\n") == "a=2\n"
}

test "values go on the package's lines in order, and a spare line leaves its comments" {
  stock = "a = 1\nb = 1\n# second\na = 2\n# third\na = 3 # beside\n"
  expect outcome(stock, stock, "a = 7\na = 8\n") == "a = 7\n# second\na = 8\n# third\n"
}

test "my trailing comment replaces the package's, with my spacing" {
  (was, now) = ("[s] # old\na = 1 # old\n", " [ s ]  # new\na = 2  # new\n")
  expect outcome(was, now, "[s];why\na=1\t; why \n") == " [ s ];why\na = 2\t; why \n"
  expect outcome(was, now, "[s]\t# old\na=1\n") == now
}

test "an empty value doesn't widen the spacing before my comment" {
  expect outcome("a = 1\n", "a = 1\n", "a = # why\n") == "a = # why\n"
  expect outcome("a = # fill in\n", "a = # fill in\n", "a=1\n") == "a = 1 # fill in\n"
}

test "a trailing comment that the value would swallow goes above it" {
  expect outcome("a = 1\n", "a = \"x", "a = 1 # why\n") == "# why\na = \"x"
  expect outcome("a = 1\n", "a =\n", "a = 1 ## why\n") == "## why\na =\n"
  expect outcome("a = 1\n", "a = 1 # new\n", "a = \"x\n") == "# new\na = \"x\n"
}

test "a section whose header I removed stays out, unless it gains a setting" {
  (was, local) = ("[s]\n\n# on t\n[t]\na = 1\n# last\n\n# on u\n[u]\n", "[s]\n[u]\n")
  expect outcome(was, was + "[v]\n", local) == "[s]\n\n# on u\n[u]\n[v]\n"
  expect outcome(was, was.replace("a = 1", "a = 1\nb = 2"), local) == was.replace("a = 1", "b = 2")
}

test "my sections come last, each after one blank line, and a dropped one goes" {
  local = "[z]\n[dropped]\n# old\na = 1\n[y] # why\n[s]\n"
  was = "[dropped]\n# old\na = 1\n[y]\n[s]\n"
  expect outcome(was, each("[s]", "[s]\n", "[s]\n\n"), local) == "[s]\n\n[z]\n\n[y] # why\n"
  expect outcome("", "", "\n[z]\n") == "[z]\n"
}
