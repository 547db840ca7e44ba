// Writes the merged values in the new defaults' layout, with my comments and extras among them.
import ./compose
import ./frame
import ./ini { Content, Document, Line, Settings }
import ./lineup { Release }
import ./outline
import ./placement { Spot }
import ./survey { Role }

// `decided` has the merged values. Neither `local` nor the new defaults may repeat a header.
pub fn refreshed(
  local: Document,
  remembered: Document,
  release: Release,
  decided: Settings,
) -> Document {
  spec is_untouched = local == remembered
    and ini.has_settings(release.defaults.lines, decided)
    and release.defaults.has_line_endings()
  claim if is_untouched { result == release.defaults }

  defaults = release.defaults
  mine = survey.of(local, remembered, release, decided)
  removed = removed_sections(local, remembered)
  var theirs = frame.of(defaults, decided, mine.remarks, removed)
  ending = compose.usual_ending(defaults).bytes
  for header in mine.own_headers {
    invariant if is_untouched { frame.has_lines(theirs.rows, defaults.lines) }

    theirs.add_section(header, ending)
  }

  placed = placement.place(local.lines, defaults.lines, mine, theirs)
  var out = Writer { lines: [], ending, roles: mine.roles, placed }
  out.add_mine(:opening)
  for row, lines in theirs.rows {
    invariant if is_untouched { out.placed.is_empty() and out.lines == defaults.lines[..row] }

    out.fill_gap(row)
    if row >= defaults.lines.size { out.set_apart() }
    out.add_mine(:above_row(row))
    for line in lines { out.add_line(line) }
  }

  out.fill_gap(theirs.rows.size)
  Document { has_byte_order_mark: defaults.has_byte_order_mark, lines: out.lines }
}

// A plain upgrade adds no header for a section with no settings, so lacking one shows no removal.
fn removed_sections(local: Document, remembered: Document) -> Set<List<u8>> {
  claim if local == remembered { result.is_empty() }

  with_settings = ini.sections_of(remembered.settings())
  remembered.section_names().difference(local.section_names()).intersection(with_settings)
}

data Writer {
  lines: List<Line>,
  ending: [u8],  // for the lines that don't come with one
  roles: [Role],
  placed: Map<Spot, List<Int>>,
}

fn Writer.add_line(edit self, take line: Line) {
  if edit @lines.last() is some(last) and last.ending.is_empty() { last.ending = @ending }
  @lines.push(line)
}

fn Writer.add(edit self, take content: Content) { @add_line(Line { content, ending: @ending }) }

fn Writer.set_apart(edit self) {
  if @lines.last() is some(last) and last.content is not :blank(_) { @add(:blank([])) }
}

fn Writer.fill_gap(edit self, gap: Int) {
  @add_mine(:below_row(gap))

  // Leaving out a section's last row can bare blank lines. Those count as mine, or each refresh
  // would add to them.
  ending = @placed.get(:ending(gap)) else return
  my_blanks = ending.find_where(at => @roles[at] is not :blank(_)) else ending.size
  bared = @lines.size - outline.blanks_start(@lines, @lines.size)
  @add_mine(:ending(gap), skipped: min(my_blanks, bared))
}

// Adds my lines for this spot, each with those that go above and below it. A run of extras hangs
// one from another, and may be too long for recursion.
fn Writer.add_mine(edit self, spot: Spot, skipped: Int = 0) {
  claim if (old @placed).is_empty() { identical(self, old self) }

  mine = @placed.get(spot) else return
  var waiting = mine[skipped..].reversed()
  while waiting.pop() is some(at) {
    for comment in copy @placed.get(:above_extra(at)) else [] { @add(@roles[comment].content()) }

    @add(@roles[at].content())
    if @placed.get(:below_extra(at)) is some(below) { waiting.append(below.reversed()) }
  }
}
