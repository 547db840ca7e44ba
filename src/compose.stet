// Makes single lines, for a plain upgrade and for a refresh.
import ./ini { Content, Document, Entry }

pub fn header(section: [u8]) -> Content { :header(concat(["[", section, "]"]), section) }

// Returns the text of an entry's trailing comment as a line of its own.
pub fn comment_line(entry: Entry) -> List<u8> { concat([entry.indent, entry.tail.trim_start()]) }

// Returns what's left of an entry that goes, which is any trailing comment.
pub fn without_setting(entry: Entry) -> List<Content> {
  if entry.tail.trim_start().is_empty() { [] } else { [:comment(comment_line(entry))] }
}

pub fn with_value(entry: Entry, value: [u8]) -> List<Content> {
  var changed = Entry { ..entry, value }
  is_filled_in = entry.value.is_empty() and not value.is_empty()
  if is_filled_in and entry.equals.starts_with(" ") { changed.equals.push(' ') }
  if ini.value_in(concat([value, entry.tail])) == value { return [:entry(changed)] }

  // This value would swallow the comment, as one with an open quote does.
  without_setting(entry) + [:entry(Entry { ..changed, tail: [] })]
}

pub fn usual_ending(document: Document) -> Str {
  if document.lines.first() is some(line) and line.ending == "\r\n".bytes { "\r\n" } else { "\n" }
}
