// Lists what an upgrade does to each setting, and words that for the administrator.
import printf
import ./ini { Name, Values }
import ./merge { Question, Setting }

pub type Action = added | updated | removed | kept | left_deleted | renamed(from: Name)

pub data Change { action: Action, name: Name }

// `values` has the merged values for each question.
pub fn list_changes(questions: [Question], values: [Values]) -> List<Change> {
  proved require values.size == questions.size

  var found = List<Change>()
  for at, question in questions {
    name = question.setting.name
    for former in question.setting.former_names {
      found.push(Change { action: :renamed(former), name })
    }

    if action(question.setting, values[at]) is some(done) {
      found.push(Change { action: done, name })
    }
  }

  found
}

// Returns none if there's nothing to tell the administrator about this setting.
fn action(setting: Setting, merged: Values) -> Action? {
  if merged != setting.local {
    if setting.local.is_empty() { :added } else if merged.is_empty() { :removed } else { :updated }
  } else if merged != setting.new_default and setting.new_default != setting.old_default {
    if merged.is_empty() { :left_deleted } else { :kept }
  } else {
    none
  }
}

// Returns the settings that get other values than the local file has.
pub fn replaced_names(changes: [Change]) -> Set<Name> {
  var names = Set<Name>()
  for change in changes {
    if change.action is :added | :updated | :removed { names.add(change.name) }
  }

  names
}

pub fn shown(name: Name) -> Text { printf.replace_control_chars(name.label().utf8_lossy()) }

// Values may be secrets, and this may end up in a package manager's log, so it has only names.
pub fn describe(change: Change) -> Text {
  name = shown(change.name)
  match change.action {
    :added => "added {name}"
    :updated => "updated {name}"
    :removed => "removed {name}"
    :kept => "kept your value of {name}"
    :left_deleted => "left deleted {name}"
    :renamed(from) => "renamed {shown(from)} to {name}"
  }
}
