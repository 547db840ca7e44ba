// Works out a whole upgrade, from the three documents to the new file's bytes.
import ./conflicts { Answers }
import ./ini { Document, Name, Values }
import ./merge { Question, Setting }
import ./renames { Renames }
import ./rewrite

// What a version of the package ships.
pub data Release { defaults: Document, renames: Renames }

pub type Action = added | updated | removed | kept | left_deleted | renamed(from: Name)

pub data Change { action: Action, name: Name }

pub data Merged { bytes: List<u8>, changes: List<Change> }

// A blocked plan lists every conflict, including those that have an answer.
pub type Plan = ready(Merged) | blocked(List<Question>)

pub fn plan(old_defaults: Document, release: Release, local: Document, answers: Answers) -> Plan {
  questions = compare(old_defaults, release, local)
    .map(setting => Question { setting, answer: answers.about(setting) })
  match merge.merge(questions) {
    :conflicts => :blocked(questions.filter(question => question.setting.is_conflict()))
    :merged(values) => :ready(carry_out(questions, values, release, local))
  }
}

// Lines up every setting that any of the three documents has, under its new name.
fn compare(old_defaults: Document, release: Release, local: Document) -> List<Setting> {
  was = rewrite.with_renames(old_defaults, release.renames).settings()
  ours = rewrite.with_renames(local, release.renames).settings()
  now = release.defaults.settings()

  // Edits are found under the old names, since folding two settings together can hide one.
  shipped = old_defaults.settings()
  found = local.settings()
  edited = Set.of(
    (shipped.keys() + found.keys())
      .filter(name => shipped.get(name) != found.get(name))
      .map(name => release.renames.follow(name))
  )
  shipped_as = shipped.keys().group_by(name => release.renames.follow(name))
  found_as = found.keys().group_by(name => release.renames.follow(name))

  Set.of(now.keys() + ours.keys() + was.keys()).map(name => {
    local_names = found_as.get(name) else []
    Setting {
      name,
      old_default: was.get(name) else [],
      new_default: now.get(name) else [],
      local: ours.get(name) else [],
      former_names: local_names.filter(former => former != name),
      is_folded: local_names.size > 1 or (shipped_as.get(name) else []).size > 1,
      is_known_edit: edited.has(name),
    }
  })
}

// Returns none if there's nothing to tell the administrator about this setting.
fn action(setting: Setting, merged: Values) -> Action? {
  if merged != setting.local {
    if setting.local.is_empty() { :added } else if merged.is_empty() { :removed } else { :updated }
  } else if merged != setting.new_default and setting.new_default != setting.old_default {
    if merged.is_empty() { :left_deleted } else { :kept }
  } else {
    none
  }
}

fn carry_out(questions: [Question], values: [Values], release: Release, local: Document) -> Merged {
  var decided = ini.Settings(), replaced = Set<Name>(), changes = List<Change>()
  for at, question in questions {
    name = question.setting.name
    merged = values[at]
    if not merged.is_empty() { decided[name] = merged }
    if merged != question.setting.local { replaced.add(name) }
    for former in question.setting.former_names {
      changes.push(Change { action: :renamed(former), name })
    }

    if action(question.setting, merged) is some(done) {
      changes.push(Change { action: done, name })
    }
  }

  renamed = rewrite.with_renames(local, release.renames)
  bytes = rewrite.with_defaults(renamed, release.defaults, replaced).bytes()

  // The rules are proved and the rewriting isn't, so no file is used until it has been read back.
  written = ini.parse(bytes) catch _ { panic("the merged file can't be read") }
  if written.settings() != decided { panic("the merged file doesn't have the decided values") }
  Merged { bytes, changes }
}
