// The renames that a package declares, one on each line, as in `[web] port -> [net] listen`.
//
// No old name may be in the new defaults. So nothing has an old name after an upgrade, and it does
// no harm to follow the same list again, as a rerun or the next version will.
import ./ini { Name }

// Maps each old name to the one at the end of its chain of renames.
pub type Renames { final_names: Map<Name, Name> }
  claim every _, end in @final_names { not @final_names.has(end) }

pub table Problem | message: Str {
  not_a_rename    | "expected `[section] old -> [section] new`"
  two_targets     | "this setting is already renamed to something else"
  circular        | "these renames go round in a circle"
  still_in_use    | "the old name is still in the new defaults"
}

pub data BadRename { line_number: Int, problem: Problem }

data Step { to: Name, line_number: Int }

pub fn Renames.new() -> Renames { Renames { final_names: Map() } }

pub fn Renames.follow(self, name: Name) -> Name { @final_names.get(name) else name }

// So a rerun renames nothing.
pub proof fn new_names_are_final(declared: Renames, name: Name) {
  claim declared.follow(declared.follow(name)) == declared.follow(name)
}

fn parse_name(text: [u8]) -> Name? {
  (section, rest) = ini.cut_section(text.trim()) else (text[..0], text)
  key = rest.trim()
  if not ini.is_key(key) or key.contains("->") { return none }
  Name { section, key }
}

fn parse_rename(line: [u8]) -> (Name, Name)? {
  (from, to) = ini.names_in(line).cut_bytes("->")
  (try parse_name(from), try parse_name(try to))
}

pub fn parse(list: [u8], new_defaults: ini.Settings) -> Renames {
  claim if succeeds {
    every name: Name {
      if new_defaults.has(name) { result.follow(name) == name }
    }
  }

  var steps = Map<Name, Step>(), line_number = 0
  for line in list.split('\n') {
    invariant every name: Name { not (steps.has(name) and new_defaults.has(name)) }

    line_number += 1
    if ini.is_blank_or_comment(line) { continue }
    (from, to) = parse_rename(line) else fail BadRename { line_number, problem: :not_a_rename }
    if new_defaults.has(from) { fail BadRename { line_number, problem: :still_in_use } }
    if steps.get(from) is some(earlier) and earlier.to != to {
      fail BadRename { line_number, problem: :two_targets }
    }

    steps[from] = Step { to, line_number }
  }

  Renames { final_names: follow_chains(steps) }
}

// Each of these names ends up where its next step does, at a name that has no further step.
spec fn leads_to_ends(final_names: Map<Name, Name>, steps: Map<Name, Step>) -> Bool {
  every name, end in final_names {
    steps.get(name) is some(step)
      and end == (final_names.get(step.to) else step.to)
      and not steps.has(end)
  }
}

fn follow_chains(steps: Map<Name, Step>) -> Map<Name, Name> {
  claim if succeeds {
    leads_to_ends(result, steps) and every name, _ in steps { result.has(name) }
  }

  var final_names = Map<Name, Name>()
  for start, _ in steps {
    invariant leads_to_ends(final_names, steps)
    invariant every name, _ in steps { _rest.has(name) or final_names.has(name) }

    var chain = Set<Name>(), name = start
    while not final_names.has(name) and steps.get(name) is some(step) {
      invariant name == start or chain.has(start)
      invariant every link in chain {
        not final_names.has(link)
          and steps.get(link) is some(next)
          and (next.to == name or chain.has(next.to))
      }

      if chain.has(name) {
        fail BadRename { line_number: step.line_number, problem: :circular }
      }

      chain.add(name)
      name = step.to
    }

    end = copy final_names.get(name) else name
    spec before = final_names
    for link in chain {
      invariant every other: Name {
        final_names.get(other)
          == if chain.has(other) and not _rest.has(other) { some(end) } else { before.get(other) }
      }

      final_names[link] = end
    }
  }

  final_names
}
