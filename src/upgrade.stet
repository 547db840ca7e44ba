// Works out a whole upgrade, from the three documents to the new file's bytes.
part promises

import ./conflicts { Answers }
import ./ini { Document, Name, Settings, Values }
import ./lineup { Previous, Release }
import ./merge { Answer, Question, Setting }
import ./refresh
import ./report { Change }
import ./rewrite

// Whose comments, order and spacing the merged file has.
pub type Layout =
  | mine
  | refreshed
  | refreshed_again  // a refresh of a file that's just as the last refresh left it

pub fn Layout.is_refresh(self) -> Bool { self is :refreshed | :refreshed_again }

// `remembered_edits` are the edits that match the new defaults, such as the deletion of a setting
// that the package has now dropped. The next upgrade couldn't find them by comparing the files.
pub data Merged { bytes: List<u8>, changes: List<Change>, remembered_edits: List<Name> }

// A blocked plan lists every conflict, including those that have an answer.
pub type Plan = ready(Merged) | blocked(List<Question>)

// Whether the administrator has edited the setting, and hasn't given it up to settle a conflict.
spec fn stays_mine(
  previous: Previous,
  release: Release,
  local: Document,
  answers: Answers,
  name: Name,
) -> Bool {
  lineup.is_mine(previous, release.renames, local, name)
    and not any setting in lineup.compare(previous, release, local) {
      setting.name == name
        and merge.needs_answer(setting)
        and answers.about(setting) == :use_default
    }
}

// Whether the written file has each of my file's comments as many times as that has it. Only a
// refresh may lose any, and only the package's.
spec fn keeps_comments(
  written: Document,
  previous: Previous,
  release: Release,
  local: Document,
  layout: Layout,
) -> Bool {
  every text: List<u8> {
    written.has_comment_as_often(text, local)
      or (layout is not :mine
        and (previous.defaults.has_comment(text) or release.defaults.has_comment(text)))
  }
}

// Whether this refreshes a file that equals its remembered defaults.
spec fn is_bare_refresh(
  previous: Previous,
  release: Release,
  local: Document,
  layout: Layout,
) -> Bool {
  layout is not :mine and local == previous.defaults and release.defaults.has_line_endings()
}

// Whether this refreshes a file that a refresh has just made, to the same defaults and settings.
spec fn is_repeated_refresh(
  previous: Previous,
  release: Release,
  layout: Layout,
  changes: [Change],
) -> Bool {
  layout is :refreshed_again and release.defaults == previous.defaults and changes.size == 0
}

pub fn plan(
  previous: Previous,
  release: Release,
  local: Document,
  answers: Answers,
  layout: Layout = :mine,
) -> Plan {
  claim (result is :ready(_)) == (last merge.merge returned :merged(_))
  claim lineup.compare(previous, release, local) returns _
  claim (result is :blocked(_)) == any setting in lineup.compare(previous, release, local) {
    merge.needs_answer(setting) and answers.about(setting) is none
  }

  // In the new file, what stays mine has my values, and everything else has the new defaults.
  claim if result is :ready(merged) {
    ini.parse(merged.bytes) returns written and every name: Name {
      written.values(name)
        == if stays_mine(previous, release, local, answers, name) {
          lineup.renamed_values(local, release.renames, name)
        } else {
          release.defaults.values(name)
        }
    }
  }

  // The next upgrade will take exactly those settings for edits.
  claim if result is :ready(merged) {
    next = Previous { defaults: release.defaults, remembered_edits: merged.remembered_edits }
    every name: Name {
      lineup.is_edit(next, ini.parse(merged.bytes), name)
        == stays_mine(previous, release, local, answers, name)
    }
  }

  // Just those that it couldn't see in the files are remembered.
  claim if result is :ready(merged) {
    every name: Name {
      if merged.remembered_edits.has(name) {
        ini.parse(merged.bytes).values(name) == release.defaults.values(name)
      }
    }
  }

  claim if result is :ready(merged) {
    keeps_comments(ini.parse(merged.bytes), previous, release, local, layout)
  }

  claim if result is :ready(merged)
      and is_bare_refresh(previous, release, local, layout)
      and previous.remembered_edits.size == 0 {
    merged.bytes == release.defaults.text()
  }

  claim if result is :ready(merged)
      and is_repeated_refresh(previous, release, layout, merged.changes) {
    merged.bytes == local.text()
  }

  settings = lineup.compare(previous, release, local)
  questions = settings.map(setting => Question { setting, answer: answers.about(setting) })
  :merged(values) = merge.merge(questions)
    else return :blocked(questions.filter(question => question.setting.is_conflict()))
  decided = decided_settings(questions, values)
  changes = report.list_changes(questions, values)
  bytes = laid_out(decided, changes, previous, release, local, layout)
  read_back(bytes, decided, local, replaceable_comments(previous, release, layout))
  spec written = ini.parse(bytes)
  prove every question in questions {
    question.keeps_local() == stays_mine(previous, release, local, answers, question.setting.name)
  }

  prove every at, question in questions {
    values[at]
      == if question.keeps_local() { question.setting.local } else { question.setting.new_default }
  }

  prove every name: Name {
    if not questions.any(question => question.setting.name == name) {
      not lineup.is_in_play(previous, release, local, name) and written.values(name).size == 0
    }
  }

  :ready(Merged { bytes, changes, remembered_edits: edits_to_remember(questions, values) })
}

// Returns the settings that the merged file has to have.
fn decided_settings(questions: [Question], values: [Values]) -> Settings {
  proved require values.size == questions.size
    and questions.all_distinct(question => question.setting.name)
  claim every at, question in questions {
    (result.get(question.setting.name) else []) == values[at]
  }

  claim every name, _ in result {
    any question in questions { question.setting.name == name }
  }

  var decided = Settings()
  for at, question in questions {
    invariant every other, _ in decided {
      any i in 0..at { questions[i].setting.name == other }
    }

    if not values[at].is_empty() { decided[question.setting.name] = values[at] }
  }

  decided
}

fn edits_to_remember(questions: [Question], values: [Values]) -> List<Name> {
  proved require values.size == questions.size
    and questions.all_distinct(question => question.setting.name)
  claim every at, question in questions {
    result.has(question.setting.name)
      == (question.keeps_local() and values[at] == question.setting.new_default)
  }

  claim every name in result {
    any question in questions { question.setting.name == name }
  }

  var edits = List<Name>()
  for at, question in questions {
    if question.keeps_local() and values[at] == question.setting.new_default {
      edits.push(question.setting.name)
    }
  }

  edits
}

// Writes the decided settings as a file.
fn laid_out(
  decided: Settings,
  changes: [Change],
  previous: Previous,
  release: Release,
  local: Document,
  layout: Layout,
) -> List<u8> {
  claim if is_bare_refresh(previous, release, local, layout)
      and ini.has_settings(release.defaults.lines, decided) {
    result == release.defaults.text()
  }

  claim if is_repeated_refresh(previous, release, layout, changes) { result == local.text() }

  match layout {
    :mine => {
      replaced = report.replaced_names(changes)
      renamed = rewrite.with_renames(local, release.renames)
      rewrite.with_defaults(renamed, release.defaults, replaced).bytes()
    }

    // A refresh reads my file as it stands, so a second one could move what the first has placed.
    :refreshed_again if release.defaults == previous.defaults and changes.is_empty() =>
      local.bytes()
    :refreshed | :refreshed_again =>
      refresh.refreshed(local, previous.defaults, release, decided).bytes()
  }
}

// Only a refresh may drop comments, and only the package's.
fn replaceable_comments(previous: Previous, release: Release, layout: Layout) -> Set<List<u8>> {
  if layout is :mine {
    Set()
  } else {
    previous.defaults.comments().union(release.defaults.comments())
  }
}

// The rules are proved and the layouts aren't, so no file is used until it has passed this.
fn read_back(bytes: [u8], decided: Settings, local: Document, replaceable: Set<List<u8>>) {
  claim ini.parse(bytes) returns written
    and ini.has_settings(written.lines, decided)
    and every text: List<u8> {
      replaceable.has(text) or written.has_comment_as_often(text, local)
    }

  written = ini.parse(bytes) catch _ { panic("the merged file can't be read") }
  if written.settings() != decided { panic("the merged file doesn't have the decided values") }
  if not written.keeps_comments_of(local, replaceable) {
    panic("the merged file has lost a comment")
  }
}
