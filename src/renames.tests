fn parsed(list: Str) -> Renames { parse(list, ini.parse("in_use = 1").settings()) }

fn followed(list: Str, name: Str) -> Text {
  parsed(list).follow(parse_name(name) else panic("not a name")).label().utf8_lossy()
}

test "a rename can change the key, the section or both" {
  list = "# 2.0\r\na -> [s] a\r\n\r\n[s] b->[s] c  # why\n[s] d -> in_use"
  expect followed(list, "a") == "[s] a"
  expect followed(list, "[s] b") == "[s] c"
  expect followed(list, "[s] d") == "in_use"
  expect followed(list, "b") == "b"
}

test "a comment after a rename needs no space after its mark" {
  expect followed("a -> b {each("#why", ";c -> d")}", "a") == "b"
}

test "a chain is followed to its end, in whatever order it's written" {
  list = each("a -> b\nb -> c\nc -> d", "c -> d\na -> b\nb -> c\na -> b")
  expect followed(list, each("a", "b", "c", "d")) == "d"
}

test "a line that isn't a rename is refused" {
  expect parsed(
    each("a", "a ->", "[s] -> [t]", "a -> b -> c", "a -> b = 1", "a -> [s", "a -> #b")
  ) fails BadRename { line_number: 1, problem: :not_a_rename }
}

test "renames that contradict each other or the defaults are refused" {
  expect parsed("a -> b\na -> c") fails BadRename { line_number: 2, problem: :two_targets }
  expect parsed("a -> b\nb -> c\nc -> b") fails BadRename { line_number: 2, problem: :circular }
  expect parsed("a -> a") fails BadRename { line_number: 1, problem: :circular }
  expect parsed("in_use -> b") fails BadRename { line_number: 1, problem: :still_in_use }
}
