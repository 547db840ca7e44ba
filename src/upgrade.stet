// Works out a whole upgrade, from the three documents to the new file's bytes.
import ./conflicts { Answers }
import ./ini { Document, Name, Values }
import ./lineup { Previous, Release }
import ./merge { Question, Setting }
import ./rewrite

pub type Action = added | updated | removed | kept | left_deleted | renamed(from: Name)

pub data Change { action: Action, name: Name }

// `hidden_edits` are the edits that match the new defaults, such as the deletion of a setting that
// the package has now dropped. The next upgrade couldn't find them by comparing the files.
pub data Merged { bytes: List<u8>, changes: List<Change>, hidden_edits: List<Name> }

// A blocked plan lists every conflict, including those that have an answer.
pub type Plan = ready(Merged) | blocked(List<Question>)

pub fn plan(previous: Previous, release: Release, local: Document, answers: Answers) -> Plan {
  claim (result is :ready(_)) == (last merge.merge returned :merged(_))

  questions = lineup.compare(previous, release, local)
    .map(setting => Question { setting, answer: answers.about(setting) })
  match merge.merge(questions) {
    :conflicts => :blocked(questions.filter(question => question.setting.is_conflict()))
    :merged(values) => :ready(carry_out(questions, values, release, local))
  }
}

// Returns none if there's nothing to tell the administrator about this setting.
fn action(setting: Setting, merged: Values) -> Action? {
  if merged != setting.local {
    if setting.local.is_empty() { :added } else if merged.is_empty() { :removed } else { :updated }
  } else if merged != setting.new_default and setting.new_default != setting.old_default {
    if merged.is_empty() { :left_deleted } else { :kept }
  } else {
    none
  }
}

fn carry_out(questions: [Question], values: [Values], release: Release, local: Document) -> Merged {
  var decided = ini.Settings(), replaced = Set<Name>(), changes = List<Change>()
  var hidden_edits = List<Name>()
  for at, question in questions {
    name = question.setting.name
    merged = values[at]
    if not merged.is_empty() { decided[name] = merged }
    if merged != question.setting.local { replaced.add(name) }
    if question.keeps_local() and merged == question.setting.new_default { hidden_edits.push(name) }
    for former in question.setting.former_names {
      changes.push(Change { action: :renamed(former), name })
    }

    if action(question.setting, merged) is some(done) {
      changes.push(Change { action: done, name })
    }
  }

  renamed = rewrite.with_renames(local, release.renames)
  bytes = rewrite.with_defaults(renamed, release.defaults, replaced).bytes()

  // The rules are proved and the rewriting isn't, so no file is used until it has been read back.
  written = ini.parse(bytes) catch _ { panic("the merged file can't be read") }
  if written.settings() != decided { panic("the merged file doesn't have the decided values") }
  Merged { bytes, changes, hidden_edits }
}
