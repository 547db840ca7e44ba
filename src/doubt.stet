// Works out what counts as my edit when nobody can tell whether a killed run replaced my file.
import ./ini { Document, Name }
import ./record_format { Baseline }

// Takes the run that would have turned `seen` into `merged` as finished. Whatever it would have
// changed counts as my edit, since I may have typed the very value that it would have written.
pub fn baseline(take before: Baseline, next: Baseline, seen: [u8], merged: [u8]) -> Baseline {
  claim result.defaults == next.defaults and result.last_upgrade == next.last_upgrade
  claim every name: Name {
    result.hidden_edits.has(name)
      == (differs(name, seen, merged)
        or differs(name, before.defaults, next.defaults)
        or before.hidden_edits.has(name)
        or next.hidden_edits.has(name))
  }

  edits = next.hidden_edits
    + before.hidden_edits
    + changed_names(recorded(seen), recorded(merged))
    + changed_names(recorded(before.defaults), recorded(next.defaults))
  Baseline { ..next, hidden_edits: Set.of(edits).keys() }
}

// Whether the live file has none of the values that the run would have replaced.
pub fn looks_finished(live: [u8], seen: [u8], merged: [u8]) -> Bool {
  now = ini.parse(live) catch _ { return false }
  was = recorded(seen)
  Set.of(changed_names(was, now)).has_all(Set.of(changed_names(was, recorded(merged))))
}

spec fn differs(name: Name, before: [u8], after: [u8]) -> Bool {
  recorded(before).values(name) != recorded(after).values(name)
}

fn recorded(file: [u8]) -> Document {
  ini.parse(file, allows_backslash: true) catch _ { panic("a recorded file can't be read") }
}

fn changed_names(before: Document, after: Document) -> List<Name> {
  claim every name: Name {
    result.has(name) == (before.values(name) != after.values(name))
  }

  (was, now) = (before.settings(), after.settings())
  (was.keys() + now.keys()).filter(name => was.get(name) != now.get(name))
}
