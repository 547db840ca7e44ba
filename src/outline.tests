fn bounds(file: Str) -> List<(Int, Int, Int, Int)> {
  sections(ini.parse(file).lines).map(found => (found.start, found.body, found.end, found.stop))
}

test "a section ends before its blank lines and the comments above the next header" {
  expect bounds("# title\n\n# on s\n[s]\na = 1\n# last\n\n\n# on t\n[t]\n\n# last\n\n")
    == [(0, 0, 1, 2), (2, 4, 6, 8), (8, 10, 12, 13)]
}

test "a section may be empty" {
  expect bounds("") == [(0, 0, 0, 0)]
  expect bounds("# on s\n[s]\n# on t\n[t]\n\n") == [(0, 0, 0, 0), (0, 2, 2, 2), (2, 4, 4, 5)]
}
