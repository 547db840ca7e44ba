// Compares a refresh with a slow model, which asks the rules in README.md and NOTES.md about one
// line at a time. The values come from a plain upgrade. Renames are left to history.tests and
// refresh.tests.
import random
import ./answering { with_all_answers }
import ./conflicts { Answers }
import ./drawn_files {
  Drawn, Part, Word, draw_lines, file_of, header_of, my_space, their_space, three_files,
}
import ./lineup { Previous, Release }
import ./renames { Renames }
import ./samples { values_in }
import ./upgrade

fn span(from: Int, to: Int) -> List<Int> { List.filled_by(to - from, offset => from + offset) }

fn section_at(parts: [Part], at: Int) -> Word? {
  :header(name, _) = try parts[..at + 1].last_where(part => part is :header(_, _)) else return none
  name
}

fn lines_under(parts: [Part], section: Word?) -> List<Int> {
  span(0, parts.size).filter(at => section_at(parts, at) == section)
}

// The section whose header this line is one of the comments directly above.
fn section_led(parts: [Part], at: Int) -> Word? {
  :header(name, _) = try parts[at..].first_where(part => part is not :comment(_)) else return none
  if parts[at] is :comment(_) { name } else { none }
}

fn end_of(parts: [Part], section: Word?) -> Int {
  inside =
    lines_under(parts, section).filter(at => parts[at] != :blank and section_led(parts, at) is none)
  (inside.last() else -1) + 1
}

fn lines_setting(parts: [Part], section: Word?, key: Word) -> List<Int> {
  lines_under(parts, section).filter(at => parts[at] is :setting(other, _, _) and other == key)
}

// `rows` has the new defaults, and then the headers that only I have.
data Model {
  was: List<Part>,
  now: List<Part>,
  local: List<Part>,
  plain: List<u8>,
  rows: List<Part>,
}

fn Model.values(self, section: Word?, key: Word) -> List<Text> {
  values_in(@plain, if section is some(name) { "[{name}] {key}" } else { "{key}" }) catch _ {
    panic("unreadable")
  }
}

fn Model.has_my_remark(self, at: Int) -> Bool {
  text = @local[at].remark()
  text != "" and not (@was + @now).any(part => part.remark() == text)
}

fn Model.setting_stays(self, at: Int) -> Bool {
  :setting(key, _, _) = @local[at] else return false
  section = section_at(@local, at)
  lines_setting(@local[..at], section, key).size < @values(section, key).size
}

fn Model.is_extra(self, at: Int) -> Bool { @setting_stays(at) and @row_of(at) is none }

fn Model.is_my_comment(self, at: Int) -> Bool {
  @has_my_remark(at) and @local[at] is not :header(_, _) and not @setting_stays(at)
}

fn Model.is_mine(self, at: Int) -> Bool { @is_my_comment(at) or @is_extra(at) }

fn Model.is_landmark(self, at: Int) -> Bool { @setting_stays(at) or @row_of(at) is not none }

fn Model.stays_out(self, row: Int) -> Bool {
  name = section_led(@rows, row) else section_at(@rows, row) else return false
  row < @now.size
    and lines_under(@was, name).any(at => @was[at] is :setting(_, _, _))
    and header_of(@local, name) is none
    and Word.all.all(key => @values(name, key).is_empty())
}

fn Model.row_of(self, at: Int) -> Int? {
  section = section_at(@local, at)
  match @local[at] {
    :blank => none
    :header(name, _) => header_of(@rows, name)
    :setting(key, _, _) if @setting_stays(at) =>
      try lines_setting(@now, section, key).get(lines_setting(@local[..at], section, key).size)
    :setting(_, _, _) => none
    :comment(_) => {
      alike = lines_under(@now, section)
        .filter(row => @now[row] is :comment(_) and @now[row].remark() == @local[at].remark())
      if alike is [row] and not @stays_out(row) { row } else { none }
    }
  }
}

type Spot = opening | after(gap: Int) | ending(gap: Int) | above(line: Int) | below(extra: Int)

fn Model.spot(self, at: Int) -> Spot? {
  section = section_at(@local, at)
  if @opens_file(at) { return :opening }

  end = end_of(@local, section)
  if at < end
      and span(at, end)
        .all(later => (@is_mine(later) and not @opens_file(later)) or @local[later] == :blank) {
    return :ending(end_of(@rows, section))
  }

  if @is_my_comment(at) {
    if span(at, @local.size).first_where(later => @is_landmark(later)) is some(next) {
      return :above(next)
    }

    return :ending((span(0, @rows.size).last_where(row => not @stays_out(row)) else -1) + 1)
  }

  :setting(key, _, _) = @local[at] else return none
  if not @is_extra(at) { return none }
  previous = lines_setting(@local[..at], section, key).max()
  shown = lines_under(@now, section).filter(row => {
    @now[row] is :comment(remark) and remark.note.name == "{key}_off"
  })

  if previous is none and shown.size > 0 {
    return :after(min(shown[0] + 1, end_of(@rows, section)))
  }

  landmark =
    previous else span(0, at).filter(earlier => @is_landmark(earlier)).max() else return :after(0)
  row = @row_of(landmark) else return :below(landmark)
  :after(min(row + 1, end_of(@rows, section)))
}

fn Model.opens_file(self, at: Int) -> Bool {
  first = @local.find_where(part => part != :blank) else return false
  others = span(first, @local.size)
    .filter(line => not (@local[line] is :comment(_) and @has_my_remark(line)))
  stop = others.first() else return at >= first
  first <= at < stop and @local[stop] is :blank | :comment(_)
}

fn Model.text_at(self, spots: [Spot?], spot: Spot) -> Text {
  span(0, spots.size)
    .filter(at => spots[at] == spot)
    .map(at => {
      part = @local[at]
      line = if part is :setting(_, _, _) and not @is_extra(at) {
        "{part.remark()}\n"
      } else {
        part.line(my_space)
      }

      @text_at(spots, :above(at)) + line + @text_at(spots, :below(at))
    })
    .join("")
}

fn Model.row_text(self, row: Int, mine: [Int]) -> Text {
  var part = @rows[row]
  if @stays_out(row) { return "" }
  if part is :setting(key, _, remark) {
    section = section_at(@rows, row)
    values = @values(section, key)
    value = values.get(lines_setting(@rows[..row], section, key).size) else return ""
    part = :setting(key, Word.from_name(value) else panic("no such value"), remark)
  }

  if mine is [at] and row >= @now.size { return @local[at].line(my_space) }
  if mine is [at] and @has_my_remark(at) {
    return "{part.head(their_space)}{@local[at].tail(my_space)}\n"
  }

  part.line(their_space)
}

fn Model.refreshed(edit self) -> Text {
  for part in copy @local {
    :header(name, _) = part else continue
    if header_of(@now, name) is not none { continue }
    has_mine = lines_under(@local, name)
      .any(at => at < end_of(@local, name) and (@has_my_remark(at) or @is_extra(at)))
    if has_mine or header_of(@was, name) is none { @rows += [:blank, part] }
  }

  spots = span(0, @local.size).map(at => @spot(at))
  rows = span(0, @local.size).map(at => @row_of(at))
  var text = @text_at(spots, :opening)
  for row in 0..=@rows.size {
    text += @text_at(spots, :after(row))
    ending = @text_at(spots, :ending(row))
    blanks_above = "\n{text}".size - "\n{text}".trim_end().size - 1
    text += ending[min(blanks_above, ending.skip(0, "\n"))..]
    if row == @rows.size { break }
    if row >= @now.size and @rows[row] == :blank and "\n\n{text}".ends_with("\n\n") { continue }
    mine = span(0, rows.size).filter(at => rows[at] == row)
    for at in mine { text += @text_at(spots, :above(at)) }
    text += @row_text(row, mine)
  }

  text
}

fn compare(drawn: [Drawn], answer: Str) {
  (was, now, local) = three_files(drawn)
  previous = Previous { defaults: file_of(was, their_space) }
  release = Release { defaults: file_of(now, their_space), renames: Renames() }
  file = file_of(local, my_space)
  var answers = Answers()
  if upgrade.plan(previous, release, file, answers) is :blocked(listed) {
    expect upgrade.plan(previous, release, file, answers, :refreshed) == :blocked(listed)
    answers = conflicts.read_answers(with_all_answers(conflicts.write(listed), answer))
  }

  :ready(plain) = upgrade.plan(previous, release, file, answers) else panic("blocked")
  :ready(merged) = upgrade.plan(previous, release, file, answers, :refreshed) else panic("blocked")
  var model = Model { was, now, local, plain: plain.bytes, rows: now }
  expect merged.bytes.utf8_lossy() == model.refreshed()
  expect merged.changes == plain.changes and merged.remembered_edits == plain.remembered_edits
}

test "a refresh matches the model" (seed: u64) {
  answer = each("keep", "take")
  var rng = random.new(seed)
  for size in 0..24 { compare(draw_lines(edit rng, size), answer) }
}
