// The renames that a package declares, one on each line, as in `[web] port -> [net] listen`.
//
// No old name may be in the new defaults. So nothing has an old name after an upgrade, and it does
// no harm to follow the same list again, as a rerun or the next version will.
import ./ini { Name }

// Maps each old name to the one at the end of its chain of renames.
pub type Renames { final_names: Map<Name, Name> }

pub table Problem | message: Str {
  not_a_rename    | "expected `[section] old -> [section] new`"
  two_targets     | "this setting is already renamed to something else"
  circular        | "these renames go round in a circle"
  still_in_use    | "the old name is still in the new defaults"
}

pub data BadRename { line_number: Int, problem: Problem }

data Step { to: Name, line_number: Int }

pub fn Renames.new() -> Renames { Renames { final_names: Map() } }

pub fn Renames.follow(self, name: Name) -> Name { @final_names.get(name) else name }

fn parse_name(text: [u8]) -> Name? {
  (section, rest) = ini.cut_section(text.trim()) else (text[..0], text)
  key = rest.trim()
  if not ini.is_key(key) or ini.value_in(key) != key or key.contains("->") { return none }
  Name { section, key }
}

fn parse_rename(line: [u8]) -> (Name, Name)? {
  (from, to) = ini.value_in(line).cut_bytes("->")
  (try parse_name(from), try parse_name(try to))
}

pub fn parse(list: [u8], new_defaults: ini.Settings) -> Renames {
  var steps = Map<Name, Step>(), line_number = 0
  for line in list.split('\n') {
    line_number += 1
    if ini.is_blank_or_comment(line) { continue }
    (from, to) = parse_rename(line) else fail BadRename { line_number, problem: :not_a_rename }
    if new_defaults.has(from) { fail BadRename { line_number, problem: :still_in_use } }
    if steps.get(from) is some(earlier) and earlier.to != to {
      fail BadRename { line_number, problem: :two_targets }
    }

    steps[from] = Step { to, line_number }
  }

  Renames { final_names: follow_chains(steps) }
}

fn follow_chains(steps: Map<Name, Step>) -> Map<Name, Name> {
  var final_names = Map<Name, Name>()
  for start, _ in steps {
    var chain = Set<Name>(), name = start
    while not final_names.has(name) and steps.get(name) is some(step) {
      if chain.has(name) {
        fail BadRename { line_number: step.line_number, problem: :circular }
      }

      chain.add(name)
      name = step.to
    }

    end = copy final_names.get(name) else name
    for link in chain { final_names[link] = end }
  }

  final_names
}
