// Gives `local` the defaults for every setting but those whose key is "mine".
fn rewritten(local: Str, defaults: Str) -> Text {
  ours = ini.parse(local)
  theirs = ini.parse(defaults)
  var names = Set.of(ours.settings().keys() + theirs.settings().keys())
  names.retain(name => name.key != "mine".bytes)
  with_defaults(ours, theirs, names).bytes().utf8_lossy()
}

test "a new value keeps the line's spacing and comment" {
  expect rewritten("# top\n\ta\t=  1  ; why\nmine=1\n", "a = 2 # theirs\nmine=2\n")
    == "# top\n\ta\t=  2  ; why\nmine=1\n"
  expect rewritten("a = # fill in\nb=\n", "a=2\nb=3") == "a = 2 # fill in\nb=3\n"
}

test "a comment outlives its setting" {
  expect rewritten("# above\n  a = 1 # beside\nb = 2\n", "") == "# above\n  # beside\n"
}

test "a comment that the new value would swallow moves above it" {
  expect rewritten("a = 1 # why\n", "a = \"open") == "# why\na = \"open\n"
  expect rewritten("a = 1 ## why\n", "a =") == "## why\na = \n"
}

test "a repeated setting grows and shrinks where it is" {
  expect rewritten("a = 1\nmine = 1\na = 2\n# end\n", "a = 3\na = 4\na = 5\n")
    == "a = 3\nmine = 1\na = 4\na = 5\n# end\n"
  expect rewritten("a = 1\na = 2 # two\n", "a = 3\n") == "a = 3\n# two\n"
}

test "a new setting goes at the end of its section, with its comments" {
  expect rewritten("[s]\nmine = 1\n\n# on t\n[t]\n", "[s]\n# on a\na = 1\n[t]\n# on b\nb = 2\n")
    == "[s]\nmine = 1\n\n# on a\na = 1\n\n# on t\n[t]\n# on b\nb = 2\n"
}

test "a new setting doesn't repeat comments that the file has" {
  expect rewritten("# title\nb = 2\n", "# title\na = 1\nb = 2\n") == "# title\nb = 2\na = 1\n"
}

test "a setting with no section goes above every header, and a new section goes last" {
  expect rewritten("# title\n\n# on s\n[s]\n", "a = 1\n[t]\nb = 2\n")
    == "# title\n\na = 1\n# on s\n[s]\n[t]\nb = 2\n"
  expect rewritten("", "[t]\nb = 2\n[u]\nc = 3") == "[t]\nb = 2\n\n[u]\nc = 3\n"
}

test "new lines end as the file's own do" {
  expect rewritten("\u{feff}a = 1\r\nmine = 1", "a = 1\nb = 2\n")
    == "\u{feff}a = 1\r\nmine = 1\r\nb = 2\r\n"
  expect rewritten("a = 1", "a = 2\r\n") == "a = 2"
}
