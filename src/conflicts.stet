// The list of conflicts, which the administrator edits to settle them.
import ./ini { Values }
import ./merge { Answer, Question, Setting }

// Answers are filed under the whole description of their conflict, so that one no longer counts
// once any of the values has changed.
pub type Answers { by_description: Map<List<u8>, Answer> }

pub data BadAnswer { line_number: Int }

const instructions = """
  # The upgrade is waiting for you to settle these conflicts. Replace each ? with
  #   keep   to keep what you have, or
  #   take   to take the new default (if there's none, that removes the setting),
  # and run the same upgrade again. For any other value, put it in the settings
  # file itself, and keep that.

  """

pub fn Answers.new() -> Answers { Answers { by_description: Map() } }

pub fn Answers.about(self, setting: Setting) -> Answer? {
  try @by_description.get(description(setting))
}

table word(answer: Answer?) -> Str {
  none               => "?"
  some(:keep_local)  => "keep"
  some(:use_default) => "take"
}

fn add_detail(edit out: List<u8>, detail: [u8]) { out.append(concat(["\n    ", detail.trim()])) }

fn description(setting: Setting) -> List<u8> {
  var out = setting.name.label()
  for name in setting.former_names {
    add_detail(edit out, concat(["renamed from ", name.label()]))
  }

  if setting.is_folded {
    add_detail(edit out, "several settings have become this one")
  }

  if setting.local == setting.old_default {
    add_detail(edit out, "yours is the same as the old default, but it was your choice")
  }

  add_values(edit out, "old default", setting.old_default)
  add_values(edit out, "new default", setting.new_default)
  add_values(edit out, "yours", setting.local)
  out
}

fn add_values(edit out: List<u8>, whose: Str, values: Values) {
  if values.is_empty() { add_detail(edit out, "no {whose}") }
  for value in values {
    add_detail(edit out, concat(["{whose.pad_end(11)} = ", value]))
  }
}

pub fn write(conflicts: [Question]) -> List<u8> {
  var out = copy instructions.bytes
  for conflict in conflicts {
    out.append(concat(["\n{word(conflict.answer)} ", description(conflict.setting), "\n"]))
  }

  out
}

pub fn read_answers(list: [u8]) -> Answers {
  var found = List<(List<u8>, Answer?)>(), line_number = 0
  for line in list.split('\n') {
    line_number += 1
    if ini.is_blank_or_comment(line) { continue }
    if line[0].is_space() {
      edit conflict = found.last() else fail BadAnswer { line_number }
      add_detail(edit conflict.0, line)
    } else {
      (first, some(label)) = line.cut(' ') else fail BadAnswer { line_number }
      answer = Answer.all.first_where(choice => word(choice).bytes == first)
      if answer is none and first != word(none).bytes { fail BadAnswer { line_number } }
      found.push((label.trim(), answer))
    }
  }

  Answers { by_description: Map.of_pairs(found.filter_map(((text, answer)) => (text, try answer))) }
}
