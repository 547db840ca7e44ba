// Writes the merged values in the new defaults' layout, with my comments and extras among them.
import ./frame { Frame }
import ./ini { Content, Document, Line, Settings }
import ./lineup { Release }
import ./rewrite
import ./survey

// `decided` has the merged values. Neither `local` nor the new defaults may repeat a header.
pub fn refreshed(
  local: Document,
  remembered: Document,
  release: Release,
  decided: Settings,
) -> Document {
  defaults = release.defaults
  mine = survey.of(local, remembered, release, decided)
  removed = remembered.section_names().difference(local.section_names())
  var theirs = frame.of(defaults, decided, mine.remarks, removed)
  var out = Writer { lines: [], ending: rewrite.usual_ending(defaults).bytes }
  for header in mine.own_headers { theirs.add_section(header, out.ending) }

  for row, lines in theirs.rows {
    if row >= defaults.lines.size { out.leave_gap() }
    for line in lines { out.add_line(line) }
  }

  Document { has_byte_order_mark: defaults.has_byte_order_mark, lines: out.lines }
}

// `ending` is for the lines that don't come with one.
data Writer { lines: List<Line>, ending: List<u8> }

fn Writer.add_line(edit self, take line: Line) {
  if edit @lines.last() is some(last) and last.ending.is_empty() { last.ending = @ending }
  @lines.push(line)
}

fn Writer.add(edit self, take content: Content) { @add_line(Line { content, ending: @ending }) }

fn Writer.leave_gap(edit self) {
  if @lines.last() is some(last) and last.content is not :blank(_) { @add(:blank([])) }
}
