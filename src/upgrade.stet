// Works out a whole upgrade, from the three documents to the new file's bytes.
import ./conflicts { Answers }
import ./ini { Document, Name, Values }
import ./merge { Question, Setting }
import ./renames { Renames }
import ./rewrite

// What a version of the package ships.
pub data Release { defaults: Document, renames: Renames }

pub type Action = added | updated | removed | kept | left_deleted | renamed(from: Name)

pub data Change { action: Action, name: Name }

// `hidden_edits` are the edits that match the new defaults, such as the deletion of a setting that
// the package has now dropped. The next upgrade couldn't find them by comparing the files.
pub data Merged { bytes: List<u8>, changes: List<Change>, hidden_edits: List<Name> }

// What the last upgrade left.
pub data Previous { defaults: Document, hidden_edits: List<Name> = [] }

// A blocked plan lists every conflict, including those that have an answer.
pub type Plan = ready(Merged) | blocked(List<Question>)

pub fn plan(previous: Previous, release: Release, local: Document, answers: Answers) -> Plan {
  claim (result is :ready(_)) == (last merge.merge returned :merged(_))

  questions = compare(previous, release, local)
    .map(setting => Question { setting, answer: answers.about(setting) })
  match merge.merge(questions) {
    :conflicts => :blocked(questions.filter(question => question.setting.is_conflict()))
    :merged(values) => :ready(carry_out(questions, values, release, local))
  }
}

// Lines up every setting that any of the three documents has, under its new name.
fn compare(previous: Previous, release: Release, local: Document) -> List<Setting> {
  was = rewrite.with_renames(previous.defaults, release.renames).settings()
  ours = rewrite.with_renames(local, release.renames).settings()
  now = release.defaults.settings()

  // Edits are found under the old names, since folding two settings together can hide one.
  shipped = previous.defaults.settings()
  found = local.settings()
  visible_edits =
    (shipped.keys() + found.keys()).filter(name => shipped.get(name) != found.get(name))
  edited = Set.of((visible_edits + previous.hidden_edits).map(name => release.renames.follow(name)))
  known_as = (shipped.keys() + previous.hidden_edits).group_by(name => release.renames.follow(name))
  found_as = found.keys().group_by(name => release.renames.follow(name))

  Set.of(now.keys() + ours.keys() + was.keys() + edited.keys()).map(name => {
    local_names = found_as.get(name) else []

    // Untouched settings that are folded together may be in another order than they were shipped.
    old_defaults = if edited.has(name) { was } else { ours }
    Setting {
      name,
      old_default: old_defaults.get(name) else [],
      new_default: now.get(name) else [],
      local: ours.get(name) else [],
      former_names: local_names.filter(former => former != name),
      is_folded: is_folded(name, known_as.get(name) else [], local_names),
      is_known_edit: edited.has(name),
    }
  })
}

// Whether several settings become `name`, given what the last upgrade and the local file call them.
// An administrator who has made a rename by hand has no second setting, but just the new name.
fn is_folded(name: Name, known_names: [Name], local_names: [Name]) -> Bool {
  if local_names == [name] {
    has_several(known_names)
  } else {
    has_several(known_names + local_names)
  }
}

fn has_several(names: [Name]) -> Bool { names.any(name => name != names[0]) }

// Returns none if there's nothing to tell the administrator about this setting.
fn action(setting: Setting, merged: Values) -> Action? {
  if merged != setting.local {
    if setting.local.is_empty() { :added } else if merged.is_empty() { :removed } else { :updated }
  } else if merged != setting.new_default and setting.new_default != setting.old_default {
    if merged.is_empty() { :left_deleted } else { :kept }
  } else {
    none
  }
}

fn carry_out(questions: [Question], values: [Values], release: Release, local: Document) -> Merged {
  var decided = ini.Settings(), replaced = Set<Name>(), changes = List<Change>()
  var hidden_edits = List<Name>()
  for at, question in questions {
    name = question.setting.name
    merged = values[at]
    if not merged.is_empty() { decided[name] = merged }
    if merged != question.setting.local { replaced.add(name) }
    if question.keeps_local() and merged == question.setting.new_default { hidden_edits.push(name) }
    for former in question.setting.former_names {
      changes.push(Change { action: :renamed(former), name })
    }

    if action(question.setting, merged) is some(done) {
      changes.push(Change { action: done, name })
    }
  }

  renamed = rewrite.with_renames(local, release.renames)
  bytes = rewrite.with_defaults(renamed, release.defaults, replaced).bytes()

  // The rules are proved and the rewriting isn't, so no file is used until it has been read back.
  written = ini.parse(bytes) catch _ { panic("the merged file can't be read") }
  if written.settings() != decided { panic("the merged file doesn't have the decided values") }
  Merged { bytes, changes, hidden_edits }
}
