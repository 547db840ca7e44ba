// What must never happen to an administrator's file. These claims are worded from the files alone,
// without the merge's own idea of an edit, a fold or a conflict, so they'd catch a mistake in that.
part of upgrade

// Whether this answer was given about the setting as it now stands.
spec fn is_answered(settings: [Setting], answers: Answers, name: Name, answer: Answer) -> Bool {
  any setting in settings { setting.name == name and answers.about(setting) == answer }
}

// A value that I changed or added is still in the file, unless I answered `take`.
pub proof fn my_value_survives(
  previous: Previous,
  release: Release,
  local: Document,
  answers: Answers,
  layout: Layout,
  name: Name,
  value: List<u8>,
) {
  require local.values(name).has(value)
  require local.values(name) != previous.defaults.values(name)
    or previous.remembered_edits.has(name)
  claim if plan(previous, release, local, answers, layout) returns :ready(merged) {
    new_name = release.renames.follow(name)
    ini.parse(merged.bytes).values(new_name).has(value)
      or is_answered(lineup.compare(previous, release, local), answers, new_name, :use_default)
  }

  lineup.value_arrives(local.lines, release.renames, name, value)
}

// A setting that I deleted gains no line, under its old name or its new one, unless I was asked.
pub proof fn my_deletion_stands(
  previous: Previous,
  release: Release,
  local: Document,
  answers: Answers,
  layout: Layout,
  name: Name,
) {
  require local.values(name).size == 0
  require previous.defaults.values(name).size > 0 or previous.remembered_edits.has(name)
  claim if plan(previous, release, local, answers, layout) returns :ready(merged) {
    new_name = release.renames.follow(name)
    settings = lineup.compare(previous, release, local)
    ini.parse(merged.bytes).values(new_name) == local.values(new_name)
      or is_answered(settings, answers, new_name, :keep_local)
      or is_answered(settings, answers, new_name, :use_default)
  }

  // If another line gets the name, that's a fold and needs an answer. If not, nothing is added.
  final_name = release.renames.follow(name)
  lineup.lone_name_keeps_its_values(local.lines, release.renames, final_name)
  prove lineup.is_mine(previous, release.renames, local, final_name)
  if plan(previous, release, local, answers, layout) returns :ready(_) {
    if any other: Name {
      other != final_name
        and release.renames.follow(other) == final_name
        and local.values(other).size > 0
    } {
      prove lineup.is_fold(previous, release.renames, local, final_name)
      prove every other: Name {
        if release.renames.follow(other) == final_name and local.values(other).size > 0 {
          lineup.renamed_values(local, release.renames, final_name).size > 0
        }
      } by {
        lineup.value_arrives(local.lines, release.renames, other, local.values(other)[0])
      }

      prove any setting in lineup.compare(previous, release, local) {
        setting.name == final_name
          and merge.needs_answer(setting)
          and answers.about(setting) is not none
      }
    }
  }
}

// If I've changed no setting, the upgrade goes through, and the file gets just the new defaults.
pub proof fn untouched_file_follows_the_package(
  previous: Previous,
  release: Release,
  local: Document,
  answers: Answers,
  layout: Layout,
) {
  require previous.remembered_edits.size == 0
  require every name: Name { local.values(name) == previous.defaults.values(name) }
  claim if plan(previous, release, local, answers, layout) returns planned {
    planned is :ready(merged) and merged.remembered_edits.size == 0 and every name: Name {
      ini.parse(merged.bytes).values(name) == release.defaults.values(name)
    }
  }

  prove every name: Name { not lineup.is_mine(previous, release.renames, local, name) }

  if plan(previous, release, local, answers, layout) returns :ready(merged)
      and merged.remembered_edits.size > 0 {
    prove not stays_mine(previous, release, local, answers, merged.remembered_edits[0])
  }
}

// Any refresh goes through when a plain upgrade does, with the same values and remembered edits.
pub proof fn refresh_decides_the_same(
  previous: Previous,
  release: Release,
  local: Document,
  answers: Answers,
  layout: Layout,
  name: Name,
) {
  claim if plan(previous, release, local, answers, :mine) returns plain
      and plan(previous, release, local, answers, layout) returns fresh {
    match plain {
      :blocked(_) => fresh is :blocked(_)
      :ready(expected) => fresh is :ready(merged)
        and ini.parse(merged.bytes).values(name) == ini.parse(expected.bytes).values(name)
        and merged.remembered_edits.has(name) == expected.remembered_edits.has(name)
    }
  }
}

// A file that equals its remembered defaults, with no remembered edits, is refreshed to the new
// defaults byte for byte.
pub proof fn untouched_file_becomes_the_defaults(
  local: Document,
  release: Release,
  answers: Answers,
  new_bytes: List<u8>,
) {
  require ini.parse(new_bytes) returns defaults and defaults == release.defaults
  claim if plan(Previous { defaults: local }, release, local, answers, :refreshed) returns planned {
    planned is :ready(merged) and merged.bytes == new_bytes
  }
}
