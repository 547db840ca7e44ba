import ./conflicts { Answers }
import ./renames
import ./upgrade

fn outcome(was: Str, now: Str, local: Str, renamed: Str = "") -> Text {
  defaults = ini.parse(now)
  release = Release { defaults, renames: renames.parse(renamed, defaults.settings()) }
  previous = lineup.Previous { defaults: ini.parse(was) }
  plan = upgrade.plan(previous, release, ini.parse(local), Answers(), :refreshed)
  :ready(merged) = plan else return "conflict"
  merged.bytes.utf8_lossy()
}

test "the file takes the package's comments, order, spacing, line endings and byte order mark" {
  expect outcome(
    "# old\nA=1\nC=$A\n",
    "\u{feff}# new\r\n A = 1 \r\nB=2\nC=$A$B",
    "C=$A\n\n# old\nA=5\n",
  ) == "\u{feff}# new\r\n A = 5 \r\nB=2\nC=$A$B"
  expect outcome("a=1\n", "a=2\n", "\u{feff}a=1\r\n") == "a=2\n"
}

test "values go on the package's lines in order, and a spare line leaves its comments" {
  stock = "a = 1\nb = 1\n# second\na = 2\n# third\na = 3 # beside\n"
  expect outcome(stock, stock, "a = 7\na = 8\n") == "a = 7\n# second\na = 8\n# third\n"
}

test "my trailing comment replaces the package's, with my spacing" {
  (was, now) = ("[s] # old\na = 1 # old\n", " [ s ]  # new\na = 2  # new\n")
  expect outcome(was, now, "[s];why\na=1\t; why \n") == " [ s ];why\na = 2\t; why \n"
  expect outcome(was, now, "[s]\t# old\na=1\n") == now
}

test "an empty value doesn't widen the spacing before my comment" {
  expect outcome("a = 1\n", "a = 1\n", "a = # why\n") == "a = # why\n"
  expect outcome("a = # fill in\n", "a = # fill in\n", "a=1\n") == "a = 1 # fill in\n"
}

test "a trailing comment that the value would swallow goes above it" {
  expect outcome("a = 1\n", "a = \"x", "a = 1 # why\n") == "# why\na = \"x"
  expect outcome("a = 1\n", "a =\n", "a = 1 ## why\n") == "## why\na =\n"
  expect outcome("a = 1\n", "a = 1 # new\n", "a = \"x\n") == "# new\na = \"x\n"
}

test "a section whose header I removed stays out, unless it gains a setting" {
  (was, local) = ("[s]\n\n# on t\n[t]\na = 1\n# last\n\n# on u\n[u]\n", "[s]\n[u]\n")
  expect outcome(was, was + "[v]\n", local) == "[s]\n\n# on u\n[u]\n[v]\n"
  expect outcome(was, was.replace("a = 1", "a = 1\nb = 2"), local) == was.replace("a = 1", "b = 2")
}

test "a section with no settings in the remembered defaults never counts as removed" {
  stock = "[s]\na = 1\n[t]\n#b = 1\n"
  expect outcome(stock, stock, "[s]\na = 1\n") == stock
}

test "my sections come last, each after one blank line, and a dropped one goes" {
  local = "[z]\n[dropped]\n# old\na = 1\n[y] # why\n[s]\n"
  was = "[dropped]\n# old\na = 1\n[y]\n[s]\n"
  expect outcome(was, each("[s]", "[s]\n", "[s]\n\n"), local) == "[s]\n\n[z]\n\n[y] # why\n"
  expect outcome("", "", "\n[z]\n") == "[z]\n"
}

test "comments that open my file still do, unless they're directly above a setting or header" {
  (was, now) = ("# v1\na = 1\n", "# v2\nb = 1\na = 1\n")
  expect outcome(was, now, each("# mine\n\na = 1\n", "\n# mine\n\na = 1\n", "# mine\n{was}"))
    == "# mine\n{now}"
  expect outcome(was, now, each("# mine\na = 1\n", "# v1\n# mine\n\na = 1\n"))
    == "# v2\nb = 1\n# mine\na = 1\n"
  expect outcome("[s]\n", "[t]\n# on s\n[s]\n", "# mine\n[s]\n") == "[t]\n# on s\n# mine\n[s]\n"
}

test "what ends a section still ends it, with its blank lines" {
  expect outcome(
    was: "[s]\na = 1\n[t]\n",
    now: "[s]\n#x = 0\na = 1\nb = 1\n# last\n\n# on t\n[t]\n",
    local: "[s]\na = 1\n\n# one\nx=1\n \n# two\n\n\n# three\n[t]\n",
  ) == "[s]\n#x = 0\na = 1\nb = 1\n# last\n\n# one\nx=1\n \n# two\n\n# on t\n# three\n[t]\n"
}

test "blank lines don't pile up where I replaced a section's last setting" {
  stock = "a = 1\n\nb = 1\n\n[s]\n"
  expect outcome(stock, stock, "a = 1\n\nx = 1\n\n[s]\n") == "a = 1\n\nx = 1\n\n[s]\n"
}

test "a comment goes above the next landmark, or else at the end of the file" {
  was = "a = 1\n# kept\n#\nb = 1\nc = 1\n"
  local = "a = 1\n# one\n# kept\n# two\n#\n\nb = 1\n# three\nc = 1\n"
  expect outcome(was, "#\nb = 1\n#\n# kept\na = 1\n\n", local)
    == "#\n# two\nb = 1\n#\n# one\n# kept\na = 1\n\n# three\n"
}

test "comments at the end of the file and of its last section keep my order" {
  was = "a = 1\nb = 1\n[s]\nc = 1\n"
  expect outcome(was, each("a = 1\n", "a = 1\n[s]\n"), "a = 1\n# one\nb = 1\n# two")
    == "a = 1\n# one\n# two\n"
}

test "the trailing comment of a setting that goes becomes a line, if it's mine" {
  was = "a = 1\nb = 1 # old\nc = 1\n"
  expect outcome(was, "# new\nc = 1\n", "  a = 1 # why\nb = 1 # old\nc = 1\n")
    == "# new\n  # why\nc = 1\n"
}

test "an extra goes below its setting, its commented-out form, the previous landmark or the top" {
  expect outcome(
    was: "a = 1\nb = 1\nc = 1\n",
    now: "c = 1\n# x is off\n#xx=0\n ;; x = 0\n#x=1\nb = 1\na = 1\n[s]\n#y = 0\n",
    local: "t=1\na = 1\nb = 1\ny=1\n# why\na=2\nx=1\nz=1\nc = 1\n",
  )
    == "t=1\nc = 1\n# x is off\n#xx=0\n ;; x = 0\nx=1\nz=1\n#x=1\nb = 1\ny=1\na = 1\n# why\na=2\n[s]\n#y = 0\n"
}

test "an extra never goes past the end of its section" {
  now = "[s]\na = 1\n\n#x = 0\n[t]\n"
  expect outcome(now, now, "[s]\nx=1\na = 1\n[t]\n") == "[s]\na = 1\nx=1\n\n#x = 0\n[t]\n"
  expect outcome(now, now, "[s]\n#x = 0\ny=1\na = 1\n[t]\n") == "[s]\na = 1\ny=1\n\n#x = 0\n[t]\n"
}

test "an extra is kept as written under its new name, with the package's line ending" {
  expect outcome("a = 1 # old\n", "# new\r\na = 1", "a = 1\n x=1\t# old\n", "x -> y")
    == "# new\r\na = 1\r\n y=1\t# old\r\n"
}

test "an extra that's renamed into another section goes there with its comments" {
  (stock, local) = ("[s]\n[t]\nb = 1\n", "[s]\ny=1\n\n# why\nx=1\n[t]\nb = 1\nz=1\n")
  expect outcome(stock, stock, local, "[s] x -> [t] x") == "[s]\ny=1\n[t]\nb = 1\n# why\nx=1\nz=1\n"
  expect outcome(stock, stock, local, "[s] x -> x") == "# why\nx=1\n[s]\ny=1\n[t]\nb = 1\nz=1\n"
  expect outcome(stock, stock, local, "[s] x -> [u] x")
    == "[s]\ny=1\n[t]\nb = 1\nz=1\n\n[u]\n# why\nx=1\n"
}

test "an extra stays in its section when a rename takes the previous landmark away" {
  was = "[s]\na = 1\nb = 1\nc = 1\n"
  (local, moved) = ("[s]\na = 1\nb = 1\nx=1\nc = 1\n", "[s] b -> [t] b")
  expect outcome(was, "[t]\nb = 1\n[s]\na = 1\nc = 1\n", local, moved)
    == "[t]\nb = 1\n[s]\na = 1\nx=1\nc = 1\n"
  expect outcome(was, "[s]\na = 1\nc = 1\n[t]\nb = 1\n", local, moved)
    == "[s]\na = 1\nc = 1\nx=1\n[t]\nb = 1\n"
}

test "a section that's renamed leaves no header behind" {
  expect outcome("[s]\na = 1\n", "[t]\na = 1\n", "[s]\n# why\na = 2 # too\n", "[s] a -> [t] a")
    == "[t]\n# why\na = 2 # too\n"
}
