// Decides what becomes of each setting. Nothing here knows how a file is laid out.
import ./ini { Name, Values }

// One setting, as the old defaults, the new defaults and the local file have it.
pub data Setting {
  name: Name,
  old_default: Values,
  new_default: Values,
  local: Values,
  former_names: List<Name> = [],  // what the local file calls it, where that isn't `name`
  is_folded: Bool = false,        // whether renames have made this one setting out of several
  is_known_edit: Bool = false,    // an edit, even if `local` equals `old_default`
}

// What the administrator says to do about a conflict.
pub type Answer = keep_local | use_default

pub data Question { setting: Setting, answer: Answer? = none }

// `merged` has the values of each setting, in the order that they were asked about.
pub type Outcome = merged(List<Values>) | conflicts

pub fn Setting.is_edited(self) -> Bool { @is_known_edit or @local != @old_default }

// Both sides have changed the setting, and they disagree. Folding an edited setting into another
// counts as that. A deletion stands whatever the package does, so it's never a conflict.
pub fn Setting.is_conflict(self) -> Bool {
  if not @is_edited() or @local.is_empty() { return false }
  @is_folded or (@new_default != @old_default and @new_default != @local)
}

pub fn Question.is_unsettled(self) -> Bool { @setting.is_conflict() and @answer is none }

// Whether the administrator's side prevails.
pub fn Question.keeps_local(self) -> Bool {
  @setting.is_edited() and not (@setting.is_conflict() and @answer == :use_default)
}

fn Question.merged_values(self) -> Values {
  if @keeps_local() { @setting.local } else { @setting.new_default }
}

spec fn is_touched(setting: Setting) -> Bool {
  setting.is_known_edit or setting.local != setting.old_default
}

// Keeping the local value would ignore the package's change, and taking that would lose the value.
pub spec fn needs_answer(setting: Setting) -> Bool {
  is_touched(setting)
    and setting.local.size > 0
    and (setting.is_folded
      or (setting.local != setting.new_default and setting.new_default != setting.old_default))
}

spec fn follows_the_rules(question: Question, merged: Values) -> Bool {
  setting = question.setting
  is_given_up = needs_answer(setting) and question.answer == :use_default
  merged
    == if is_touched(setting) and not is_given_up { setting.local } else { setting.new_default }
}

// A changed value survives unless the administrator gives it up, and a deletion always does.
spec fn does_no_harm(question: Question, merged: Values) -> Bool {
  setting = question.setting
  (setting.local == setting.old_default
      or merged == setting.local
      or question.answer == :use_default)
    and (setting.local.size > 0 or setting.old_default.size == 0 or merged.size == 0)
}

pub fn merge(questions: [Question]) -> Outcome {
  claim (result is :conflicts)
    == any question in questions { needs_answer(question.setting) and question.answer is none }
  claim if result is :merged(values) {
    values.size == questions.size
      and every at, question in questions { follows_the_rules(question, values[at]) }
  }

  claim if result is :merged(values) {
    values.size == questions.size
      and every at, question in questions { does_no_harm(question, values[at]) }
  }

  if questions.any(question => question.is_unsettled()) { return :conflicts }
  :merged(questions.map(question => question.merged_values()))
}
