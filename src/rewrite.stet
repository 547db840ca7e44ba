// Changes some settings of a document, and keeps all of its comments and its other lines.
import ./ini { Content, Document, Entry, Line, Name }
import ./outline { comments_start }
import ./renames { Renames }

// The lines to add to each section.
type Additions = Map<List<u8>, List<Content>>

// Returns `local` with the values that `defaults` has for these names, or without them if it has
// none. A setting that's new to `local` brings its comments along.
pub fn with_defaults(local: Document, defaults: Document, names: Set<Name>) -> Document {
  offered = entries_by_name(defaults)
  present = entries_by_name(local)
  var lines = List<Line>(), seen = Map<Name, Int>()
  for line in local.lines {
    if line.content is :entry(entry) and names.has(entry.name) {
      seen.increment(entry.name)
      position = seen[entry.name]
      wanted = offered.get(entry.name) else []
      var contents = if wanted.get(position - 1) is some(default) {
        with_value(entry, default.value)
      } else {
        trailing_comment(entry)
      }

      if position == present[entry.name].size and position < wanted.size {
        for extra in wanted[position..] { contents.push(:entry(extra)) }
      }

      for content in contents { lines.push(Line { content, ending: line.ending }) }
    } else {
      lines.push(line)
    }
  }

  known = Set.of(local.lines.filter_map(line => comment_text(line)))
  var additions = Additions()
  for at, line in defaults.lines {
    if line.content is :entry(entry) and names.has(entry.name) and not present.has(entry.name) {
      edit added = additions.get_or_insert(entry.name.section, [])
      comments = defaults.lines[comments_start(defaults.lines, at)..at]
      if comments.filter_map(comment => comment_text(comment)).any(text => not known.has(text)) {
        added.push(:blank([]))
        for comment in comments { added.push(comment.content) }
      }

      added.push(line.content)
    }
  }

  Document { ..local, lines: with_additions(lines, additions, usual_ending(local)) }
}

// Gives each setting its new name. One that changes section takes the comments above it along.
pub fn with_renames(document: Document, declared: Renames) -> Document {
  var lines = List<Line>(), additions = Additions()
  for at, line in document.lines {
    :entry(entry) = line.content else {
      lines.push(line)
      continue
    }

    renamed = Entry { ..entry, name: declared.follow(entry.name) }
    if renamed.name.section == entry.name.section {
      lines.push(Line { ..line, content: :entry(renamed) })
    } else {
      comment_count = at - comments_start(document.lines, at)
      edit moved = additions.get_or_insert(renamed.name.section, [])
      for comment in lines.split_off(lines.size - comment_count) { moved.push(comment.content) }
      moved.push(:entry(renamed))
    }
  }

  Document { ..document, lines: with_additions(lines, additions, usual_ending(document)) }
}

fn entries_by_name(document: Document) -> Map<Name, List<Entry>> {
  var entries = Map<Name, List<Entry>>()
  for line in document.lines {
    if line.content is :entry(entry) { entries.get_or_insert(entry.name, []).push(entry) }
  }

  entries
}

fn comment_text(line: Line) -> List<u8>? {
  :comment(text) = line.content else return none
  text
}

// Returns an entry's trailing comment as a line of its own, if it has one.
fn trailing_comment(entry: Entry) -> List<Content> {
  comment = entry.tail.trim_start()
  if comment.is_empty() { [] } else { [:comment(concat([entry.indent, comment]))] }
}

pub fn with_value(entry: Entry, value: [u8]) -> List<Content> {
  var changed = Entry { ..entry, value }
  is_filled_in = entry.value.is_empty() and not value.is_empty()
  if is_filled_in and entry.equals.starts_with(" ") { changed.equals.push(' ') }
  if ini.value_in(concat([value, entry.tail])) == value { return [:entry(changed)] }

  // This value would swallow the comment, as one with an open quote does.
  trailing_comment(entry) + [:entry(Entry { ..changed, tail: [] })]
}

pub fn usual_ending(document: Document) -> Str {
  if document.lines.first() is some(line) and line.ending == "\r\n".bytes { "\r\n" } else { "\n" }
}

// Maps each section to the position just after its last setting, or else after its header.
fn section_ends(lines: [Line]) -> Map<List<u8>, Int> {
  first_header = lines.find_where(line => line.content is :header(_, _))
  var ends = Map<List<u8>, Int>()
  ends[[]] = if first_header is some(at) { comments_start(lines, at) } else { lines.size }
  for at, line in lines {
    match line.content {
      :header(_, section) => ends[section] = at + 1
      :entry(entry) => ends[entry.name.section] = at + 1
      :blank(_) | :comment(_) => {}
    }
  }

  ends
}

// Adds lines at the ends of their sections, and any missing section at the end of the file.
fn with_additions(take lines: List<Line>, additions: Additions, ending: [u8]) -> List<Line> {
  ends = section_ends(lines)
  size = lines.size
  var inserted = Map<Int, List<Content>>(), new_sections = List<Content>()
  for section, contents in additions {
    if ends.get(section) is some(end) {
      inserted[end] = contents
    } else {
      new_sections.push(:blank([]))
      new_sections.push(:header(concat(["[", section, "]"]), section))
      new_sections.extend(contents)
    }
  }

  inserted.get_or_insert(size, []).append(new_sections)
  var out = List<Line>()
  for at, line in take lines {
    if inserted.get(at) is some(contents) { add_lines(edit out, contents, ending) }
    out.push(line)
  }

  add_lines(edit out, inserted[size], ending)

  // The line that came last may have had no ending.
  for at in 1..out.size {
    if out[at - 1].ending.is_empty() { out[at - 1].ending = ending }
  }

  out
}

// Leaves out a blank line that would come first in the file or its section, or after another.
fn add_lines(edit lines: List<Line>, contents: [Content], ending: [u8]) {
  for content in contents {
    wants_gap = lines.last()?.content is some(:entry(_) | :comment(_))
    if wants_gap or content is not :blank(_) { lines.push(Line { content, ending }) }
  }
}
