// The rows of a refreshed file: the new defaults with the merged values, and then my own headers.
import ./compose
import ./ini { Content, Document, Entry, Line, Name, Settings }
import ./outline { Section }

pub data Frame {
  rows: List<List<Line>>,            // what's written for each row, which may be nothing
  sections: Map<List<u8>, Section>,  // those that are written, in order
}

pub spec fn has_lines(rows: [List<Line>], lines: [Line]) -> Bool {
  rows.size == lines.size and every row, line in lines { rows[row] == [line] }
}

// Leaves out the sections in `removed`, unless they have a setting.
pub fn of(
  defaults: Document,
  decided: Settings,
  remarks: Map<Int, List<u8>>,
  removed: Set<List<u8>>,
) -> Frame {
  claim if ini.has_settings(defaults.lines, decided) and remarks.is_empty() and removed.is_empty() {
    has_lines(result.rows, defaults.lines)
  }

  var frame = Frame { rows: filled_rows(defaults.lines, decided, remarks), sections: Map() }
  with_settings = ini.sections_of(decided)
  for section in outline.sections(defaults.lines) {
    if removed.has(section.name) and not with_settings.has(section.name) {
      for row in section.start..section.stop { frame.rows[row] = [] }
    } else {
      frame.sections[section.name] = section
    }
  }

  frame
}

fn filled_rows(lines: [Line], decided: Settings, remarks: Map<Int, List<u8>>) -> List<List<Line>> {
  claim if ini.has_settings(lines, decided) and remarks.is_empty() { has_lines(result, lines) }

  var rows = List<List<Line>>(), seen = Map<Name, Int>()
  for row, line in lines {
    invariant every name: Name {
      (seen.get(name) else 0) == ini.values_of(lines[..row], name).size
    }

    invariant if ini.has_settings(lines, decided) and remarks.is_empty() {
      has_lines(rows, lines[..row])
    }

    contents: List<Content> = match line.content {
      :entry(entry) => {
        position = seen.get(entry.name) else 0
        seen[entry.name] = position + 1
        proof ini.earlier_values_come_first(lines, row + 1, entry.name)
        values = decided.get(entry.name) else []
        if position < values.size { filled(entry, values[position], remarks.get(row)) } else { [] }
      }
      :header(text, name) if remarks.get(row) is some(tail) => [
        :header(concat([text[..text.size - line.tail().size], tail]), name),
      ]
      :header(_, _) | :blank(_) | :comment(_) => [line.content]
    }

    rows.push(contents.map(content => Line { content, ending: line.ending }))
  }

  rows
}

fn filled(entry: Entry, value: [u8], remark: read List<u8>?) -> List<Content> {
  if remark is none and value == entry.value { return [:entry(entry)] }
  tail = remark else return compose.with_value(entry, value)

  // With no value, the package's spacing would add to mine, and again at each refresh.
  equals = if value.is_empty() { entry.equals.trim_end() } else { entry.equals[..] }
  compose.with_value(Entry { ..entry, equals, tail }, value)
}

pub fn Frame.add_section(edit self, header: Content, ending: [u8]) {
  :header(_, name) = header else panic("a section begins with a header")
  (start, body) = (@rows.size, @rows.size + 1)
  @sections[name] = Section { name, start, body, end: body, stop: body }
  @rows.push([Line { content: header, ending }])
}

pub fn Frame.is_written(self, row: Int) -> Bool { not @rows[row].is_empty() }

// Returns where the last section that's written stops.
pub fn Frame.end(self) -> Int {
  @sections.map((_, section) => section.stop).max() else panic("the first section always stays")
}
