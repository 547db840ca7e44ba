import ./answering { with_all_answers }

fn setting(was: Str, now: Str, local: Str) -> Setting {
  name = ini.Name { section: "web".bytes, key: "port".bytes }
  Setting { name, old_default: values(was), new_default: values(now), local: values(local) }
}

// Each value is followed by a comma.
fn values(text: Str) -> Values {
  var all: Values = text.split(',').map(value => copy value.bytes)
  _ = all.pop()
  all
}

fn list_of(conflict: Setting) -> Text { write([Question { setting: conflict }]).utf8_lossy() }

test "the list shows all three sides of a conflict" {
  expect list_of(setting("80,", "", "81,,")) == instructions + """

    ? [web] port
        old default = 80
        no new default
        yours       = 81
        yours       =

    """
}

test "an answer reads back, whatever an editor did to the line endings" {
  conflict = setting("80,", "8080,", "81,,")
  answer: Answer? = each(none, :keep_local, :use_default)
  list = write([Question { setting: conflict, answer }]).replace("\n", each("\n", " \r\n"))
  expect read_answers(list).about(conflict) == answer
}

test "an answer doesn't carry over to other values" {
  answers = read_answers(with_all_answers(list_of(setting("80,", "8080,", "81,")), "take"))
  expect answers.about(setting("80,", "8080,", "81,")) == :use_default
  expect answers.about(setting("80,", "8080,", "82,")) is none
  expect answers.about(setting("80,", "8080,", "81,,")) is none
  expect answers.about(setting("80,", "9090,", "81,")) is none
  expect answers.about(setting("", "8080,", "81,")) is none
}

test "a mistyped answer is refused" {
  expect read_answers("# why\n{each("kep port", "keep", "  keep port")}\n") fails BadAnswer {
    line_number: 2,
  }
}
