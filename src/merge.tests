// Each character of a text stands for one value, so "" is a setting that's absent.
fn values(text: Str) -> Values { text.bytes.map(byte => copy [byte][..]) }

fn merged(was: Str, now: Str, local: Str, answer: Answer? = none) -> Text {
  setting = Setting {
    name: Name { section: [], key: "a".bytes },
    old_default: values(was),
    new_default: values(now),
    local: values(local),
  }

  match merge([Question { setting, answer }]) {
    :merged(all) => concat(all[0].map(value => value[..])).utf8_lossy()
    :conflicts => "conflict"
  }
}

test "an untouched setting is updated, added or dropped with its default" {
  expect merged(was: "1", now: "2", local: "1") == "2"
  expect merged(was: "", now: "2", local: "") == "2"
  expect merged(was: "1", now: "", local: "1") == ""
}

test "an edit stands if the package didn't change the setting, or made the same change" {
  expect merged(was: "1", now: "1", local: "3") == "3"
  expect merged(was: "", now: "", local: "3") == "3"
  expect merged(was: "1", now: "3", local: "3") == "3"
}

test "a deletion stands whatever the package does" {
  expect merged(was: "1", now: each("", "1", "2"), local: "", answer: each(none, :use_default))
    == ""
}

test "two different changes are a conflict" {
  expect merged(was: "1", now: "2", local: "3") == "conflict"
  expect merged(was: "", now: "2", local: "3") == "conflict"
  expect merged(was: "1", now: "", local: "3") == "conflict"
}

test "the order of a repeated setting's values matters" {
  expect merged(was: "12", now: "123", local: "21") == "conflict"
}

test "an answer settles a conflict, and does nothing else" {
  expect merged(was: "1", now: "2", local: "3", answer: :keep_local) == "3"
  expect merged(was: "1", now: "2", local: "3", answer: :use_default) == "2"
  expect merged(was: "1", now: "1", local: "3", answer: :use_default) == "3"
  expect merged(was: "1", now: "2", local: "1", answer: :keep_local) == "2"
}
