// Finds where the sections of a file begin and end.
import ./ini { Line }

// These are positions between lines, so 0 is above the first line.
pub data Section {
  name: List<u8>,
  start: Int,  // above the header and the comments directly above it
  body: Int,   // below the header
  end: Int,    // above any trailing blank lines
  stop: Int,   // where the next section starts, or the file ends
}

// A section includes the comments that close it, so it may end below the place where a plain
// upgrade adds to it, for the reason that `rewrite.insertion_points` gives.
//
// The first section is always the one with no name and no header, which may have no lines.
pub fn sections(lines: [Line]) -> List<Section> {
  claim every section in result { ini.has_section(lines, section.name) }

  var found = List<Section>(), name = List<u8>(), start = 0, body = 0
  for at, line in lines {
    :header(_, next_name) = line.content else continue
    stop = comments_start(lines, at)
    found.push(Section { name, start, body, end: blanks_start(lines, stop), stop })
    name = next_name
    start = stop
    body = at + 1
  }

  found.push(Section { name, start, body, end: blanks_start(lines, lines.size), stop: lines.size })
  found
}

// Returns where the comments directly above a line begin.
pub fn comments_start(lines: [Line], at: Int) -> Int {
  (lines[..at].find_last_where(line => line.content is not :comment(_)) else -1) + 1
}

// Returns where the blank lines directly above a line begin.
pub fn blanks_start(lines: [Line], at: Int) -> Int {
  (lines[..at].find_last_where(line => line.content is not :blank(_)) else -1) + 1
}
