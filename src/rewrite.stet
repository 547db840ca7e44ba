// Changes some settings of a document, and keeps all of its comments and its other lines.
import ./compose
import ./ini { Content, Document, Entry, Line, Name }
import ./outline { comments_start }
import ./renames { Renames }

// The lines to add to each section.
type Additions = Map<List<u8>, List<Content>>

// Returns `local` with the values that `defaults` has for these names, or without them if it has
// none. A setting that's new to `local` brings its comments along.
pub fn with_defaults(local: Document, defaults: Document, names: Set<Name>) -> Document {
  offered = entries_by_name(defaults)
  present = entries_by_name(local)
  var lines = List<Line>(), seen = Map<Name, Int>()
  for line in local.lines {
    if line.content is :entry(entry) and names.has(entry.name) {
      seen.increment(entry.name)
      position = seen[entry.name]
      wanted = offered.get(entry.name) else []
      var contents = if wanted.get(position - 1) is some(default) {
        compose.with_value(entry, default.value)
      } else {
        compose.without_setting(entry)
      }

      if position == present[entry.name].size and position < wanted.size {
        for extra in wanted[position..] { contents.push(:entry(extra)) }
      }

      for content in contents { lines.push(Line { content, ending: line.ending }) }
    } else {
      lines.push(line)
    }
  }

  known = Set.of(local.lines.filter_map(line => comment_text(line)))
  var additions = Additions()
  for at, line in defaults.lines {
    if line.content is :entry(entry) and names.has(entry.name) and not present.has(entry.name) {
      edit added = additions.get_or_insert(entry.name.section, [])
      comments = defaults.lines[comments_start(defaults.lines, at)..at]
      if comments.filter_map(comment => comment_text(comment)).any(text => not known.has(text)) {
        added.push(:blank([]))
        for comment in comments { added.push(comment.content) }
      }

      added.push(line.content)
    }
  }

  Document { ..local, lines: with_additions(lines, additions, compose.usual_ending(local)) }
}

// Gives each setting its new name. One that changes section takes the comments above it along.
pub fn with_renames(document: Document, declared: Renames) -> Document {
  var lines = List<Line>(), additions = Additions()
  for at, line in document.lines {
    :entry(entry) = line.content else {
      lines.push(line)
      continue
    }

    renamed = Entry { ..entry, name: declared.follow(entry.name) }
    if renamed.name.section == entry.name.section {
      lines.push(Line { ..line, content: :entry(renamed) })
    } else {
      comment_count = at - comments_start(document.lines, at)
      edit moved = additions.get_or_insert(renamed.name.section, [])
      for comment in lines.split_off(lines.size - comment_count) { moved.push(comment.content) }
      moved.push(:entry(renamed))
    }
  }

  Document { ..document, lines: with_additions(lines, additions, compose.usual_ending(document)) }
}

fn entries_by_name(document: Document) -> Map<Name, List<Entry>> {
  var entries = Map<Name, List<Entry>>()
  for line in document.lines {
    if line.content is :entry(entry) { entries.get_or_insert(entry.name, []).push(entry) }
  }

  entries
}

fn comment_text(line: Line) -> List<u8>? {
  :comment(text) = line.content else return none
  text
}

// Maps each section to the position just after its last setting, or else after its header.
//
// This is above any comments that close the section, which `outline.sections` counts as part of it.
// A refresh knows which of those are mine, and keeps them last. Here they may as well be about what
// follows, so a new setting stays with the other settings. A header may also be repeated here.
fn insertion_points(lines: [Line]) -> Map<List<u8>, Int> {
  first_header = lines.find_where(line => line.content is :header(_, _))
  var points = Map<List<u8>, Int>()
  points[[]] = if first_header is some(at) { comments_start(lines, at) } else { lines.size }
  for at, line in lines {
    match line.content {
      :header(_, section) => points[section] = at + 1
      :entry(entry) => points[entry.name.section] = at + 1
      :blank(_) | :comment(_) => {}
    }
  }

  points
}

// Adds lines at the ends of their sections, and any missing section at the end of the file.
fn with_additions(take lines: List<Line>, additions: Additions, ending: [u8]) -> List<Line> {
  points = insertion_points(lines)
  size = lines.size
  var inserted = Map<Int, List<Content>>(), new_sections = List<Content>()
  for section, contents in additions {
    if points.get(section) is some(point) {
      inserted[point] = contents
    } else {
      new_sections.push(:blank([]))
      new_sections.push(compose.header(section))
      new_sections.extend(contents)
    }
  }

  inserted.get_or_insert(size, []).append(new_sections)
  var out = List<Line>()
  for at, line in take lines {
    if inserted.get(at) is some(contents) { add_lines(edit out, contents, ending) }
    out.push(line)
  }

  add_lines(edit out, inserted[size], ending)

  // The line that came last may have had no ending.
  for at in 1..out.size {
    if out[at - 1].ending.is_empty() { out[at - 1].ending = ending }
  }

  out
}

// Leaves out a blank line that would come first in the file or its section, or after another.
fn add_lines(edit lines: List<Line>, contents: [Content], ending: [u8]) {
  for content in contents {
    wants_gap = lines.last()?.content is some(:entry(_) | :comment(_))
    if wants_gap or content is not :blank(_) { lines.push(Line { content, ending }) }
  }
}
