import ./answering { with_all_answers }
import ./renames
import ./samples { Edit, Item, Place, Value, edited, values_at, values_in, written }

fn planned(was: Str, now: Str, local: Str, renamed: Str = "") -> Plan {
  plan(Previous { defaults: ini.parse(was) }, release_of(now, renamed), ini.parse(local), Answers())
}

fn release_of(now: Str, renamed: Str) -> Release {
  defaults = ini.parse(now)
  Release { defaults, renames: renames.parse(renamed, defaults.settings()) }
}

fn outcome(was: Str, now: Str, local: Str, renamed: Str) -> Text {
  :ready(merged) = planned(was, now, local, renamed) else return "conflict"
  merged.bytes.utf8_lossy()
}

test "each setting is merged by itself, and reported if its default changed" {
  :ready(merged) = planned(
    was: "mine = 1\nplain = 1\ndeleted = 1\ndropped = 1\n",
    now: "mine = 1\nplain = 2\ndeleted = 2\nfresh = 2\n",
    local: "mine = 3 # why\nplain = 1\n#deleted = 1\ndropped = 1\nextra = 3\n",
  ) else panic("blocked")

  expect merged.bytes.utf8_lossy()
    == "mine = 3 # why\nplain = 2\n#deleted = 1\nextra = 3\nfresh = 2\n"
  expect merged.changes.map(change => "{change.action} {change.name.key.utf8_lossy()}")
    == ["updated plain", "left_deleted deleted", "added fresh", "removed dropped"]
}

test "spacing, comments and order aren't edits" {
  :ready(merged) =
    planned("a = 1\nb = 1\n", "a = 2\nb = 2\n", "b=1\n a  = 1 ; why\n") else panic("blocked")
  expect merged.bytes.utf8_lossy() == "b=2\n a  = 2 ; why\n"
}

test "a blocked plan lists just the conflicts" {
  :blocked(listed) = planned("a=1\nb=1\n", "a=2\nb=2\n", "a=1\nb=3\n") else panic("ready")
  expect listed.map(conflict => conflict.setting.name.key.utf8_lossy()) == ["b"]
}

test "a renamed setting is merged as if it had always had its new name" {
  expect outcome("a = 1\n", "b = 2\n", "a=1 # why\n", "a -> b") == "b=2 # why\n"
  expect outcome("a = 1\n", "b = 1\n", "a = 3\n", "a -> b") == "b = 3\n"
  expect outcome("a = 1\n", "b = 2\n", "# a = 1\n", "a -> b") == "# a = 1\n"
  expect outcome("a = 1\n", "b = 2\n", "a = 3\n", "a -> b") == "conflict"
  expect outcome("", "", "a = 3\n", "a -> b") == "b = 3\n"
}

test "a setting that moves to another section takes its comments along" {
  expect outcome(
    was: "[s]\na = 1\n[t]\nx = 1\n",
    now: "[t]\nx = 1\nb = 1\n",
    local: "[s]\n# stays\n\n# moves\na = 3 # too\n[t]\nx = 1\n",
    renamed: "[s] a -> [t] b",
  ) == "[s]\n# stays\n\n[t]\nx = 1\n# moves\nb = 3 # too\n"
}

test "a rename that the administrator has already made is respected" {
  expect outcome("a = 1\n", "b = 1\n", "b = 3\n", "a -> b") == "b = 3\n"
}

test "a rename onto another setting is a conflict, unless both are untouched" {
  expect outcome("a = 1\n", "b = 1\n", "a = 1\nb = 3\n", "a -> b") == "conflict"
  expect outcome("a = 1\nb = 2\n", "b = 1\n", "a = 1\nb = 2\n", "a -> b") == "b = 1\n"

  // The values are the same once the names are gone, and `b` would come back from being deleted.
  expect outcome("a = 1\nb = 2\n", "b = 1\n", "b = 1\na = 2\n", "a -> b") == "conflict"
  expect outcome("a = 1\nb = 2\n", "b = 1\n", "a = 1\n", "a -> b") == "conflict"
}

test "a setting that I added doesn't silently bring back one that I deleted" {
  expect outcome("b = 2\n", "b = 2\n", "a = 3\n", "a -> b") == "conflict"
  expect outcome("c = 2\n", "b = 2\n", "a = 3\n", "a -> b\nc -> b") == "conflict"
}

test "moving settings around isn't an edit, even if they are then folded together" {
  expect outcome("a = 1\nb = 2\n", "b = 5\n", "b = 2\na = 1\n", "a -> b") == "b = 5\n"
}

test "an edit inside quotes that begin in the middle of a word is an edit" {
  start = "run = db -p'a {each("#", "# ")}"
  expect outcome("{start}1'\n", "run = db\n", "{start}2'\n", "") == "conflict"
}

test "an edit inside such quotes is an edit if another command follows them" {
  start = "run = db -p'a {each("#", "# ")}"
  expect outcome("{start}1'; ls\n", "run = db\n", "{start}2'; ls\n", "") == "conflict"
}

test "a comment after a lone quote mark isn't an edit" {
  expect outcome("rack = 19\"\n", "rack = 23\"\n", "rack = 19\" # measured\n", "")
    == "rack = 23\" # measured\n"
}

test "a color at the end of a value is part of it" {
  (was, now) = ("border = 1px #fff\n", "border = 2px #ccc\n")
  expect outcome(was, now, "border = 1px #000\n", "") == "conflict"
  expect outcome(was, now, was, "") == now
}

// The spec, in its own words. None is a conflict.
fn model(was: List<Text>, now: List<Text>, local: List<Text>) -> List<Text>? {
  if local == was { return now }        // Untouched settings take the new default.
  if local.is_empty() { return local }  // A setting they deleted stays deleted.
  if now == was or now == local { return local }
  none  // A value that the administrator changed is never silently replaced.
}

test "an upgrade matches the model, keeps every comment and can be repeated" (
  was: List<Item>,
  now: List<Item>,
  edits: List<Edit>,
  added: Item?,
  uses_crlf: Bool,
) {
  local = edited(was, edits, added)
  (local_text, comments) = written(local, "mine", if uses_crlf { "\r\n" } else { "\n" })
  (now_text, _) = written(now, "new")
  expected = Place.all.map(place => {
    model(values_at(was, place), values_at(now, place), values_at(local, place))
  })

  match planned(written(was, "old").0, now_text, local_text) {
    :blocked(listed) => {
      expect listed.size == expected.count(values => values is none) > 0
    }
    :ready(merged) => {
      for at, place in Place.all { expect expected[at] == values_in(merged.bytes, place.label) }
      for comment in comments { expect merged.bytes.contains(comment) }
      previous = Previous {
        defaults: ini.parse(now_text),
        remembered_edits: merged.remembered_edits,
      }

      :ready(again) = plan(previous, release_of(now_text, ""), ini.parse(merged.bytes), Answers())
        else panic("blocked")
      expect again.bytes == merged.bytes and again.changes.is_empty()
      expect Set.of(again.remembered_edits) == Set.of(merged.remembered_edits)
    }
  }
}

test "a rename changes nothing but the name" (
  was: List<Item>,
  now: List<Item>,
  edits: List<Edit>,
  added: Item?,
  from: Place,
) {
  to = each("c", "[s] c", "[u] c")
  (local_text, comments) = written(edited(was, edits, added), "mine")
  was_text = written(was, "old").0
  (section, key) = to.cut(' ')
  var now_text = written(now.filter(item => item.place != from), "new").0
  moved = values_at(now, from).map(value => "{key else section} = {value}\n").join("")
  now_text = if key is none { moved + now_text } else { "{now_text}\n{section}\n{moved}" }

  plain = planned(was_text, written(now, "new").0, local_text)
  renamed = planned(was_text, now_text, local_text, "{from.label} -> {to}")
  expect (plain is :ready(_)) == (renamed is :ready(_))
  if plain is :ready(expected) and renamed is :ready(merged) {
    for place in Place.all {
      label = if place == from { to } else { place.label }
      expect values_in(merged.bytes, label) == values_in(expected.bytes, place.label)
    }

    expect values_in(merged.bytes, from.label).is_empty()
    for comment in comments { expect merged.bytes.contains(comment) }
  }
}

test "an edit outlasts any run of versions" (versions: List<List<Item>>, edit_made: Value?) {
  start = if edit_made is some(value) { "a = {value.text}\n" } else { "" }
  var previous = Previous { defaults: ini.parse("a = original\n") }, file = copy start.bytes
  for items in versions {
    release = release_of(written(items, "new").0, "")
    :ready(merged) = plan(previous, release, ini.parse(file), Answers()) else continue
    previous = Previous { defaults: release.defaults, remembered_edits: merged.remembered_edits }
    file = merged.bytes
    expect values_in(file, "a") == values_in(start, "a")
  }
}

// Scraps of syntax, which make odder values and comments than a tidy file has.
table Scrap  | text: Str {
  word       | "x"
  space      | " "
  hash       | "#"
  semicolon  | ";"
  quote      | "\""
  apostrophe | "'"
  escape     | "\\x"
  cr         | "\r"
  remark     | " # why"
}

table Opening | text: Str {
  a           | "a="
  spaced_a    | "  a = "
  b           | "b ="
  s           | "[s] #"
  t           | "[t];"
  comment     | "#"
}

type Scraps = List<Scrap> where it.size <= 4
type OddFile = List<(Opening, Scraps)> where it.size <= 6

fn odd_text(file: OddFile) -> Text {
  file
    .map(((opening, scraps)) => "{opening.text}{scraps.map(scrap => scrap.text).join("")}")
    .join("\n")
}

// The read-back panics if a value or a comment is wrong, which would stop a fair upgrade.
test "an odd file can be upgraded, and passes the read-back" (pairs: [(OddFile, OddFile); 8]) {
  renamed = each("", "a -> [t] b\n[s] a -> [s] b")
  for (local, now) in pairs {
    defaults = ini.parse(odd_text(now))

    // The old names may be in these defaults, which would get the list refused.
    release = Release { defaults, renames: renames.parse(renamed, ini.Settings()) }
    file = ini.parse(odd_text(local))
    expect plan(Previous { defaults: file }, release, file, Answers()) is :ready(_)
  }
}

fn odd_document(file: OddFile) -> Document {
  var lines = List<(Opening, Scraps)>()
  for line in file {
    if line.0 is not :s | :t or not lines.any(other => other.0 == line.0) { lines.push(line) }
  }

  ini.parse(odd_text(lines))
}

// Refreshes the file, and keeps my side of any conflict.
fn refreshed(was: Document, release: Release, local: Document) -> List<u8> {
  previous = Previous { defaults: was }
  var answers = Answers()
  if plan(previous, release, local, answers) is :blocked(listed) {
    answers = conflicts.read_answers(with_all_answers(conflicts.write(listed), "keep"))
  }

  :ready(merged) = plan(previous, release, local, answers, :refreshed) else panic("blocked")
  merged.bytes
}

test "a refresh of an odd file passes the read-back, and of an untouched one gives the defaults" (
  triples: [(OddFile, OddFile, OddFile); 8],
) {
  renamed = each("", "a -> [t] b\n[s] a -> [s] b", "[s] a -> b\n[t] a -> b\n[t] b -> [u] b")
  for (was, now, local) in triples {
    release = Release {
      defaults: odd_document(now),
      renames: renames.parse(renamed, ini.Settings()),
    }

    file = odd_document(local)
    expect ini.parse(refreshed(odd_document(was), release, file)).first_repeated_header() is none
    expect refreshed(file, release, file) == release.defaults.bytes()
  }
}
