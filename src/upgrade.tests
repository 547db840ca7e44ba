fn planned(was: Str, now: Str, local: Str) -> Plan {
  plan(ini.parse(was), ini.parse(now), ini.parse(local), Answers())
}

test "each setting is merged by itself, and reported if its default changed" {
  :ready(merged) = planned(
    was: "mine = 1\nplain = 1\ndeleted = 1\ndropped = 1\n",
    now: "mine = 1\nplain = 2\ndeleted = 2\nfresh = 2\n",
    local: "mine = 3 # why\nplain = 1\n#deleted = 1\ndropped = 1\nextra = 3\n",
  ) else panic("blocked")

  expect merged.bytes.utf8_lossy()
    == "mine = 3 # why\nplain = 2\n#deleted = 1\nextra = 3\nfresh = 2\n"
  expect merged.changes.map(change => "{change.action} {change.name.key.utf8_lossy()}")
    == ["updated plain", "left_deleted deleted", "added fresh", "removed dropped"]
}

test "spacing, comments and order aren't edits" {
  :ready(merged) =
    planned("a = 1\nb = 1\n", "a = 2\nb = 2\n", "b=1\n a  = 1 ; why\n") else panic("blocked")
  expect merged.bytes.utf8_lossy() == "b=2\n a  = 2 ; why\n"
}

test "a blocked plan lists just the conflicts" {
  :blocked(listed) = planned("a=1\nb=1\n", "a=2\nb=2\n", "a=1\nb=3\n") else panic("ready")
  expect listed.map(conflict => conflict.setting.name.key.utf8_lossy()) == ["b"]
}

// Files are generated from few names and values, so that they often overlap.
table Place | header: Str | key: Str | label: Str {
  top_a     | ""          | "a"      | "a"
  s_a       | "[s]"       | "a"      | "[s] a"
  s_b       | "[s]"       | "b"      | "[s] b"
  t_b       | "[t]"       | "b"      | "[t] b"
}

table Value  | text: Str {
  one        | "1"
  two        | "2"
  empty      | ""
  color      | "#fff"
  open_quote | "\"x"
}

type Remark = no_remark | above | beside
data Item { place: Place, value: Value, remark: Remark }

// Returns a file with these items, and the comments that are in it.
fn written(items: [Item], author: Str, ending: Str = "\n") -> (Text, List<Text>) {
  var lines = List<Text>(), comments = List<Text>(), header = ""
  for at, item in items.sorted_by(item => item.place != :top_a) {
    if item.place.header != header { lines.push(item.place.header) }
    header = item.place.header
    comment = "# {author} {at}."
    is_beside = item.remark == :beside and item.value != :open_quote
    if item.remark == :above { lines.push(comment) }
    if item.remark == :above or is_beside { comments.push(comment) }
    lines.push("{item.place.key} = {item.value.text}" + if is_beside { " {comment}" } else { "" })
  }

  (lines.join(ending), comments)
}

fn values_at(items: [Item], place: Place) -> List<Text> {
  items.filter(item => item.place == place).map(item => "{item.value.text}")
}

fn values_in(file: [u8], place: Place) -> List<Text> {
  for name, values in ini.parse(file).settings() {
    if name.label() == place.label.bytes { return values.map(value => value.utf8_lossy()) }
  }

  []
}

// The spec, in its own words. None is a conflict.
fn model(was: List<Text>, now: List<Text>, local: List<Text>) -> List<Text>? {
  if local == was { return now }        // Untouched settings take the new default.
  if local.is_empty() { return local }  // A setting they deleted stays deleted.
  if now == was or now == local { return local }
  none  // A value that the administrator changed is never silently replaced.
}

type Edit = untouched | deleted | changed(Value)

// Most of a real file is as the package shipped it.
fn edited(items: [Item], edits: [Edit], added: Item?) -> List<Item> {
  var out = List<Item>()
  for at, item in items {
    match edits.get(at) else :untouched {
      :untouched => out.push(item)
      :deleted => {}
      :changed(value) => out.push(Item { ..item, value })
    }
  }

  if added is some(item) { out.push(item) }
  out
}

test "an upgrade matches the model, keeps every comment and can be repeated" (
  was: List<Item>,
  now: List<Item>,
  edits: List<Edit>,
  added: Item?,
  uses_crlf: Bool,
) {
  local = edited(was, edits, added)
  (local_text, comments) = written(local, "mine", if uses_crlf { "\r\n" } else { "\n" })
  (now_text, _) = written(now, "new")
  expected = Place.all.map(place => {
    model(values_at(was, place), values_at(now, place), values_at(local, place))
  })

  match planned(written(was, "old").0, now_text, local_text) {
    :blocked(listed) => {
      expect listed.size == expected.count(values => values is none) > 0
    }
    :ready(merged) => {
      for at, place in Place.all { expect expected[at] == values_in(merged.bytes, place) }
      for comment in comments { expect merged.bytes.contains(comment) }
      expect planned(now_text, now_text, merged.bytes.utf8_lossy())
        == :ready(Merged { bytes: merged.bytes, changes: [] })
    }
  }
}
