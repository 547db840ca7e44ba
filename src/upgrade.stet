// Works out a whole upgrade, from the three documents to the new file's bytes.
part promises

import ./conflicts { Answers }
import ./ini { Document, Name, Values }
import ./lineup { Previous, Release }
import ./merge { Answer, Question, Setting }
import ./refresh
import ./rewrite

// Whose comments, order and spacing the merged file has.
pub type Layout = mine | refreshed

pub type Action = added | updated | removed | kept | left_deleted | renamed(from: Name)

pub data Change { action: Action, name: Name }

// `remembered_edits` are the edits that match the new defaults, such as the deletion of a setting
// that the package has now dropped. The next upgrade couldn't find them by comparing the files.
pub data Merged { bytes: List<u8>, changes: List<Change>, remembered_edits: List<Name> }

// A blocked plan lists every conflict, including those that have an answer.
pub type Plan = ready(Merged) | blocked(List<Question>)

// Whether the administrator has edited the setting, and hasn't given it up to settle a conflict.
spec fn stays_mine(
  previous: Previous,
  release: Release,
  local: Document,
  answers: Answers,
  name: Name,
) -> Bool {
  lineup.is_mine(previous, release.renames, local, name)
    and not any setting in lineup.compare(previous, release, local) {
      setting.name == name
        and merge.needs_answer(setting)
        and answers.about(setting) == :use_default
    }
}

// Whether the written file has each of my file's comments as many times as that has it. Only a
// refresh may lose any, and only the package's.
spec fn keeps_comments(
  written: Document,
  previous: Previous,
  release: Release,
  local: Document,
  layout: Layout,
) -> Bool {
  every text: List<u8> {
    written.has_comment_as_often(text, local)
      or (layout is :refreshed
        and (previous.defaults.has_comment(text) or release.defaults.has_comment(text)))
  }
}

// Whether this refreshes a file that equals its remembered defaults.
spec fn is_bare_refresh(
  previous: Previous,
  release: Release,
  local: Document,
  layout: Layout,
) -> Bool {
  layout is :refreshed and local == previous.defaults and release.defaults.has_line_endings()
}

// Whether this refreshes a file that a refresh has just made, to the same defaults and settings.
spec fn is_repeated_refresh(
  previous: Previous,
  release: Release,
  layout: Layout,
  merged: Merged,
) -> Bool {
  layout is :refreshed
    and previous.is_refreshed
    and release.defaults == previous.defaults
    and merged.changes.size == 0
}

pub fn plan(
  previous: Previous,
  release: Release,
  local: Document,
  answers: Answers,
  layout: Layout = :mine,
) -> Plan {
  claim (result is :ready(_)) == (last merge.merge returned :merged(_))
  claim lineup.compare(previous, release, local) returns _
  claim (result is :blocked(_)) == any setting in lineup.compare(previous, release, local) {
    merge.needs_answer(setting) and answers.about(setting) is none
  }

  // In the new file, what stays mine has my values, and everything else has the new defaults.
  claim if result is :ready(merged) {
    ini.parse(merged.bytes) returns written and every name: Name {
      written.values(name)
        == if stays_mine(previous, release, local, answers, name) {
          lineup.renamed_values(local, release.renames, name)
        } else {
          release.defaults.values(name)
        }
    }
  }

  // The next upgrade will take exactly those settings for edits.
  claim if result is :ready(merged) {
    next = Previous { defaults: release.defaults, remembered_edits: merged.remembered_edits }
    every name: Name {
      lineup.is_edit(next, ini.parse(merged.bytes), name)
        == stays_mine(previous, release, local, answers, name)
    }
  }

  // Just those that it couldn't see in the files are remembered.
  claim if result is :ready(merged) {
    every name: Name {
      if merged.remembered_edits.has(name) {
        ini.parse(merged.bytes).values(name) == release.defaults.values(name)
      }
    }
  }

  claim if result is :ready(merged) {
    keeps_comments(ini.parse(merged.bytes), previous, release, local, layout)
  }

  claim if result is :ready(merged)
      and is_bare_refresh(previous, release, local, layout)
      and previous.remembered_edits.size == 0 {
    merged.bytes == release.defaults.text()
  }

  claim if result is :ready(merged) and is_repeated_refresh(previous, release, layout, merged) {
    merged.bytes == local.text()
  }

  settings = lineup.compare(previous, release, local)
  questions = settings.map(setting => Question { setting, answer: answers.about(setting) })
  :merged(values) = merge.merge(questions)
    else return :blocked(questions.filter(question => question.setting.is_conflict()))
  merged = carry_out(questions, values, previous, release, local, layout)
  spec read_back = ini.parse(merged.bytes)
  prove every question in questions {
    question.keeps_local() == stays_mine(previous, release, local, answers, question.setting.name)
  }

  prove every at, question in questions {
    values[at]
      == if question.keeps_local() { question.setting.local } else { question.setting.new_default }
  }

  prove every name: Name {
    if not questions.any(question => question.setting.name == name) {
      not lineup.is_in_play(previous, release, local, name) and read_back.values(name).size == 0
    }
  }

  :ready(merged)
}

// Returns none if there's nothing to tell the administrator about this setting.
fn action(setting: Setting, merged: Values) -> Action? {
  if merged != setting.local {
    if setting.local.is_empty() { :added } else if merged.is_empty() { :removed } else { :updated }
  } else if merged != setting.new_default and setting.new_default != setting.old_default {
    if merged.is_empty() { :left_deleted } else { :kept }
  } else {
    none
  }
}

fn carry_out(
  questions: [Question],
  values: [Values],
  previous: Previous,
  release: Release,
  local: Document,
  layout: Layout,
) -> Merged {
  proved require values.size == questions.size
    and questions.all_distinct(question => question.setting.name)
  claim ini.parse(result.bytes) returns written
    and (every at, question in questions { written.values(question.setting.name) == values[at] })
    and every name: Name {
      written.values(name).size == 0 or any question in questions { question.setting.name == name }
    }

  claim every at, question in questions {
    result.remembered_edits.has(question.setting.name)
      == (question.keeps_local() and values[at] == question.setting.new_default)
  }

  claim keeps_comments(ini.parse(result.bytes), previous, release, local, layout)
  claim every name in result.remembered_edits {
    any question in questions { question.setting.name == name }
  }

  claim if is_bare_refresh(previous, release, local, layout) and every name: Name {
    ini.parse(result.bytes).values(name) == release.defaults.values(name)
  } {
    result.bytes == release.defaults.text()
  }

  claim if is_repeated_refresh(previous, release, layout, result) { result.bytes == local.text() }

  var decided = ini.Settings(), replaced = Set<Name>(), changes = List<Change>()
  var remembered_edits = List<Name>()
  for at, question in questions {
    invariant every i in 0..at {
      (decided.get(questions[i].setting.name) else []) == values[i]
    }

    invariant every other, _ in decided {
      any i in 0..at { questions[i].setting.name == other }
    }

    invariant every i in 0..at {
      remembered_edits.has(questions[i].setting.name)
        == (questions[i].keeps_local() and values[i] == questions[i].setting.new_default)
    }

    invariant every other in remembered_edits {
      any i in 0..at { questions[i].setting.name == other }
    }

    name = question.setting.name
    merged = values[at]
    if not merged.is_empty() { decided[name] = merged }
    if merged != question.setting.local { replaced.add(name) }
    if question.keeps_local() and merged == question.setting.new_default {
      remembered_edits.push(name)
    }

    for former in question.setting.former_names {
      changes.push(Change { action: :renamed(former), name })
    }

    if action(question.setting, merged) is some(done) {
      changes.push(Change { action: done, name })
    }
  }

  // A refresh reads my file as it stands, so a second one could move what the first has placed.
  is_repeat = previous.is_refreshed and release.defaults == previous.defaults and changes.is_empty()
  bytes = match layout {
    :mine => {
      renamed = rewrite.with_renames(local, release.renames)
      rewrite.with_defaults(renamed, release.defaults, replaced).bytes()
    }
    :refreshed if is_repeat => local.bytes()
    :refreshed => refresh.refreshed(local, previous.defaults, release, decided).bytes()
  }

  replaceable = match layout {
    :mine => Set<List<u8>>()
    :refreshed => previous.defaults.comments().union(release.defaults.comments())
  }

  // The rules are proved and the rewriting isn't, so no file is used until it has been read back.
  written = ini.parse(bytes) catch _ { panic("the merged file can't be read") }
  if written.settings() != decided { panic("the merged file doesn't have the decided values") }
  if not written.keeps_comments_of(local, replaceable) {
    panic("the merged file has lost a comment")
  }

  Merged { bytes, changes, remembered_edits }
}
