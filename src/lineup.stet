// Lines up the old defaults, the new defaults and the local file, setting by setting.
import ./ini { Document, Line, Name, Settings }
import ./merge { Setting }
import ./renames { Renames }

// What the last upgrade left.
pub data Previous { defaults: Document, remembered_edits: List<Name> = [] }

// What a version of the package ships.
pub data Release { defaults: Document, renames: Renames }

// The values that have this name once the renames are made. Those from other sections come last.
pub spec fn renamed_values(document: Document, declared: Renames, name: Name) -> [List<u8>] {
  arrivals(document.lines, declared, name, false) + arrivals(document.lines, declared, name, true)
}

spec fn arrivals(lines: [Line], declared: Renames, name: Name, has_moved: Bool) -> [List<u8>] {
  last = lines.last() else return []
  earlier = arrivals(lines[..lines.size - 1], declared, name, has_moved)
  :entry(entry) = last.content else return earlier
  if declared.follow(entry.name) == name and (entry.name.section != name.section) == has_moved {
    earlier + [entry.value]
  } else {
    earlier
  }
}

// A rename loses no value.
pub proof fn value_arrives(lines: [Line], declared: Renames, name: Name, value: List<u8>) {
  claim if ini.values_of(lines, name).has(value) {
    new_name = declared.follow(name)
    arrivals(lines, declared, new_name, name.section != new_name.section).has(value)
  }

  if lines.size > 0 {
    value_arrives(lines[..lines.size - 1], declared, name, value)
  }
}

// A name that no line is renamed to or from has just the values that it had.
pub proof fn lone_name_keeps_its_values(lines: [Line], declared: Renames, name: Name) {
  claim if declared.follow(name) == name and every other: Name {
    other == name or declared.follow(other) != name or ini.values_of(lines, other).size == 0
  } {
    arrivals(lines, declared, name, false) == ini.values_of(lines, name)
      and arrivals(lines, declared, name, true).size == 0
  }

  if lines.size > 0 {
    lone_name_keeps_its_values(lines[..lines.size - 1], declared, name)
  }
}

// Whether the administrator has changed, added or deleted the setting with this old name.
pub spec fn is_edit(previous: Previous, local: Document, name: Name) -> Bool {
  previous.remembered_edits.has(name) or local.values(name) != previous.defaults.values(name)
}

// Whether they have edited any setting that gets this new name.
pub spec fn is_mine(previous: Previous, declared: Renames, local: Document, name: Name) -> Bool {
  any former: Name {
    declared.follow(former) == name and is_edit(previous, local, former)
  }
}

spec fn is_known(previous: Previous, name: Name) -> Bool {
  previous.defaults.values(name).size > 0 or previous.remembered_edits.has(name)
}

// Whether two settings get this new name. A line that already has it, in a file with no line for
// the old name, is a rename that was made by hand.
pub spec fn is_fold(previous: Previous, declared: Renames, local: Document, name: Name) -> Bool {
  any a: Name, b: Name {
    a != b
      and declared.follow(a) == name
      and declared.follow(b) == name
      and ((is_known(previous, a) and is_known(previous, b))
        or ((is_known(previous, a) or local.values(a).size > 0)
          and local.values(b).size > 0
          and b != name))
  }
}

// Whether this is what the three documents say about the setting.
pub spec fn is_lined_up(
  setting: Setting,
  previous: Previous,
  release: Release,
  local: Document,
) -> Bool {
  name = setting.name
  setting.local == renamed_values(local, release.renames, name)
    and setting.new_default == release.defaults.values(name)
    and setting.is_known_edit == is_mine(previous, release.renames, local, name)
    and setting.old_default
      == if setting.is_known_edit {
        renamed_values(previous.defaults, release.renames, name)
      } else {
        setting.local
      }
    and setting.is_folded == is_fold(previous, release.renames, local, name)
}

// Whether there's anything to decide about this name.
pub spec fn is_in_play(previous: Previous, release: Release, local: Document, name: Name) -> Bool {
  release.defaults.values(name).size > 0
    or renamed_values(local, release.renames, name).size > 0
    or is_mine(previous, release.renames, local, name)
}

// Returns every setting that any of the three documents has, under its new name.
pub fn compare(previous: Previous, release: Release, local: Document) -> List<Setting> {
  claim every setting in result { is_lined_up(setting, previous, release, local) }
  claim every name: Name {
    if is_in_play(previous, release, local, name) {
      any setting in result { setting.name == name }
    }
  }

  claim result.all_distinct(setting => setting.name)

  declared = release.renames
  was = renamed_settings(previous.defaults, declared)
  ours = renamed_settings(local, declared)
  now = release.defaults.settings()

  // Edits are found under the old names, since folding two settings together can hide one.
  old_settings = previous.defaults.settings()
  local_settings = local.settings()
  edited = edited_names(old_settings, local_settings, previous.remembered_edits, declared)
  known_as = by_new_name(old_settings.keys() + previous.remembered_edits, declared)
  found_as = by_new_name(local_settings.keys(), declared)

  prove every name: Name {
    (old_settings.keys() + previous.remembered_edits).has(name) == is_known(previous, name)
  }

  prove every name: Name {
    local_settings.keys().has(name) == (local.values(name).size > 0)
  }

  prove every name: Name { edited.has(name) == is_mine(previous, declared, local, name) }

  names = Set.of(now.keys() + ours.keys() + was.keys() + edited.keys()).keys()
  prove every name: Name {
    if is_in_play(previous, release, local, name) { names.has(name) }
  }

  prove names.all_distinct(name => name)
  var settings = List<Setting>()
  for at, name in names {
    invariant settings.size == at and every i in 0..at { settings[i].name == names[i] }
    invariant every setting in settings { is_lined_up(setting, previous, release, local) }

    local_names = found_as.get(name) else []
    known_names = known_as.get(name) else []
    prove every a: Name {
      known_names.has(a) == (is_known(previous, a) and declared.follow(a) == name)
    }

    prove every a: Name {
      local_names.has(a) == (local.values(a).size > 0 and declared.follow(a) == name)
    }

    folded = is_folded(name, known_names, local_names)
    prove folded == is_fold(previous, declared, local, name)

    // Untouched settings that are folded together may be in another order than they were shipped.
    old_defaults = if edited.has(name) { was } else { ours }
    setting = Setting {
      name,
      old_default: old_defaults.get(name) else [],
      new_default: now.get(name) else [],
      local: ours.get(name) else [],
      former_names: local_names.filter(former => former != name),
      is_folded: folded,
      is_known_edit: edited.has(name),
    }

    prove is_lined_up(setting, previous, release, local)
    settings.push(setting)
  }

  settings
}

fn renamed_settings(document: Document, declared: Renames) -> Settings {
  claim every name: Name {
    (result.get(name) else []) == renamed_values(document, declared, name)
  }

  var settings = Settings()
  add_arrivals(edit settings, document.lines, declared, has_moved: false)
  add_arrivals(edit settings, document.lines, declared, has_moved: true)
  settings
}

fn add_arrivals(edit settings: Settings, lines: [Line], declared: Renames, has_moved: Bool) {
  claim every name: Name {
    (settings.get(name) else [])
      == ((old settings).get(name) else []) + arrivals(lines, declared, name, has_moved)
  }

  for at, line in lines {
    invariant every name: Name {
      (settings.get(name) else [])
        == ((old settings).get(name) else []) + arrivals(lines[..at], declared, name, has_moved)
    }

    :entry(entry) = line.content else continue
    new_name = declared.follow(entry.name)
    if (entry.name.section != new_name.section) == has_moved {
      settings.get_or_insert(new_name, []).push(entry.value)
    }
  }
}

fn edited_names(
  old_settings: Settings,
  local_settings: Settings,
  remembered_edits: [Name],
  declared: Renames,
) -> Set<Name> {
  claim every name: Name {
    result.has(name) == any former: Name {
      declared.follow(former) == name
        and (remembered_edits.has(former) or old_settings.get(former) != local_settings.get(former))
    }
  }

  visible_edits = (old_settings.keys() + local_settings.keys()).filter(
    name => old_settings.get(name) != local_settings.get(name)
  )
  Set.of((visible_edits + remembered_edits).map(name => declared.follow(name)))
}

fn by_new_name(names: [Name], declared: Renames) -> Map<Name, List<Name>> {
  claim every name: Name, former: Name {
    (result.get(name) else []).has(former)
      == (names.has(former) and declared.follow(former) == name)
  }

  names.group_by(name => declared.follow(name))
}

// Whether several settings become `name`, given what the last upgrade and the local file call them.
// An administrator who has made a rename by hand has no second setting, but just the new name.
fn is_folded(name: Name, known_names: [Name], local_names: [Name]) -> Bool {
  claim result == any a: Name, b: Name {
    a != b
      and ((known_names.has(a) and known_names.has(b))
        or ((known_names.has(a) or local_names.has(a)) and local_names.has(b) and b != name))
  }

  if local_names.all(local_name => local_name == name) {
    has_several(known_names)
  } else {
    has_several(known_names + local_names)
  }
}

fn has_several(names: [Name]) -> Bool {
  claim result == any a: Name, b: Name { a != b and names.has(a) and names.has(b) }

  names.any(name => name != names[0])
}
