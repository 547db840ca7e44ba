// Works out a whole upgrade, from the three documents to the new file's bytes.
import ./conflicts { Answers }
import ./ini { Document, Name, Values }
import ./merge { Question, Setting }
import ./rewrite

pub table Action | words: Str {
  added          | "added"
  updated        | "updated"
  removed        | "removed"
  kept           | "kept your value of"
  left_deleted   | "left deleted"
}

pub data Change { action: Action, name: Name }

pub data Merged { bytes: List<u8>, changes: List<Change> }

// A blocked plan lists every conflict, including those that have an answer.
pub type Plan = ready(Merged) | blocked(List<Question>)

pub fn plan(
  old_defaults: Document,
  new_defaults: Document,
  local: Document,
  answers: Answers,
) -> Plan {
  questions = compare(old_defaults, new_defaults, local)
    .map(setting => Question { setting, answer: answers.about(setting) })
  match merge.merge(questions) {
    :conflicts => :blocked(questions.filter(question => question.setting.is_conflict()))
    :merged(values) => :ready(carry_out(questions, values, new_defaults, local))
  }
}

// Lines up every setting that any of the three documents has.
fn compare(old_defaults: Document, new_defaults: Document, local: Document) -> List<Setting> {
  was = old_defaults.settings()
  now = new_defaults.settings()
  ours = local.settings()
  Set.of(now.keys() + ours.keys() + was.keys()).map(name => Setting {
    name,
    old_default: was.get(name) else [],
    new_default: now.get(name) else [],
    local: ours.get(name) else [],
  })
}

// Returns none if there's nothing to tell the administrator about this setting.
fn action(setting: Setting, merged: Values) -> Action? {
  if merged != setting.local {
    if setting.local.is_empty() { :added } else if merged.is_empty() { :removed } else { :updated }
  } else if merged != setting.new_default and setting.new_default != setting.old_default {
    if merged.is_empty() { :left_deleted } else { :kept }
  } else {
    none
  }
}

fn carry_out(
  questions: [Question],
  values: [Values],
  new_defaults: Document,
  local: Document,
) -> Merged {
  var decided = ini.Settings(), replaced = Set<Name>(), changes = List<Change>()
  for at, question in questions {
    name = question.setting.name
    merged = values[at]
    if not merged.is_empty() { decided[name] = merged }
    if merged != question.setting.local { replaced.add(name) }
    if action(question.setting, merged) is some(done) {
      changes.push(Change { action: done, name })
    }
  }

  bytes = rewrite.with_defaults(local, new_defaults, replaced).bytes()

  // The rules are proved and the rewriting isn't, so no file is used until it has been read back.
  written = ini.parse(bytes) catch _ { panic("the merged file can't be read") }
  if written.settings() != decided { panic("the merged file doesn't have the decided values") }
  Merged { bytes, changes }
}
