// Compares a refresh with a slow model, which asks the ticket's rules about one line at a time.
// The values come from a plain upgrade. Renames are left to history.tests and refresh.tests.
import io
import random
import server/scenarios { CommandResult, read_file, run_command, write_file }
import ./answering { with_all_answers }
import ./conflicts { Answers }
import ./harness { App, with_machine }
import ./ini
import ./lineup { Previous, Release }
import ./renames { Renames }
import ./samples { values_in }
import ./upgrade

type Word = a | b | c

table Note | text: Str {
  one      | "# one"
  two      | "; two"
  a_off    | "# a = 0"
  b_off    | "## b=0"
}

// A third of comments show their number, which makes them unlike any other.
data Remark { note: Note, number: u8 }

type Part =
  | blank
  | comment(Remark)
  | header(Word, Remark?)
  | setting(key: Word, value: Word, Remark?)

// A line that only some of the three files have.
data Drawn { part: Part, in_was: Bool, in_now: Bool, in_local: Bool }

fn Part.remark(self) -> Text {
  remark: Remark? = match self {
    :blank => none
    :comment(found) => found
    :header(_, found) | :setting(_, _, found) => found
  }

  said = remark else return ""
  if said.number % 3 == 0 { "{said.note.text} {said.number}" } else { said.note.text }
}

// Each file has its own spacing, so that the result shows whose it has.
fn Part.head(self, space: Str) -> Text {
  match self {
    :blank | :comment(_) => ""
    :header(name, _) => "[{space}{name}]"
    :setting(key, value, _) => "{key}{space}={value}"
  }
}

fn Part.tail(self, space: Str) -> Text {
  if @remark() == "" { "" } else { "{space}{@remark()}" }
}

const my_space = "\t"
const their_space = " "

fn Part.line(self, space: Str) -> Text { "{@head(space)}{@tail(space)}\n" }

fn file_of(parts: [Part], space: Str) -> ini.Document {
  ini.parse(parts.map(part => part.line(space)).join(""))
}

fn span(from: Int, to: Int) -> List<Int> { List.filled_by(to - from, offset => from + offset) }

fn header_of(parts: [Part], name: Word) -> Int? {
  parts.find_where(part => part is :header(other, _) and other == name)
}

fn without_repeats(drawn: [Drawn]) -> List<Part> {
  var parts = List<Part>()
  for line in drawn {
    if not (line.part is :header(name, _) and header_of(parts, name) is not none) {
      parts.push(line.part)
    }
  }

  parts
}

fn section_at(parts: [Part], at: Int) -> Word? {
  :header(name, _) = try parts[..at + 1].last_where(part => part is :header(_, _)) else return none
  name
}

fn lines_under(parts: [Part], section: Word?) -> List<Int> {
  span(0, parts.size).filter(at => section_at(parts, at) == section)
}

// The section whose header this line is one of the comments directly above.
fn section_led(parts: [Part], at: Int) -> Word? {
  :header(name, _) = try parts[at..].first_where(part => part is not :comment(_)) else return none
  if parts[at] is :comment(_) { name } else { none }
}

fn end_of(parts: [Part], section: Word?) -> Int {
  inside =
    lines_under(parts, section).filter(at => parts[at] != :blank and section_led(parts, at) is none)
  (inside.last() else -1) + 1
}

fn lines_setting(parts: [Part], section: Word?, key: Word) -> List<Int> {
  lines_under(parts, section).filter(at => parts[at] is :setting(other, _, _) and other == key)
}

// `rows` has the new defaults, and then the headers that only I have.
data Model {
  was: List<Part>,
  now: List<Part>,
  local: List<Part>,
  plain: List<u8>,
  rows: List<Part>,
}

fn Model.values(self, section: Word?, key: Word) -> List<Text> {
  values_in(@plain, if section is some(name) { "[{name}] {key}" } else { "{key}" }) catch _ {
    panic("unreadable")
  }
}

fn Model.has_my_remark(self, at: Int) -> Bool {
  text = @local[at].remark()
  text != "" and not (@was + @now).any(part => part.remark() == text)
}

fn Model.setting_stays(self, at: Int) -> Bool {
  :setting(key, _, _) = @local[at] else return false
  section = section_at(@local, at)
  lines_setting(@local[..at], section, key).size < @values(section, key).size
}

fn Model.is_extra(self, at: Int) -> Bool { @setting_stays(at) and @row_of(at) is none }

fn Model.is_my_comment(self, at: Int) -> Bool {
  @has_my_remark(at) and @local[at] is not :header(_, _) and not @setting_stays(at)
}

fn Model.is_mine(self, at: Int) -> Bool { @is_my_comment(at) or @is_extra(at) }

fn Model.is_landmark(self, at: Int) -> Bool { @setting_stays(at) or @row_of(at) is not none }

fn Model.stays_out(self, row: Int) -> Bool {
  name = section_led(@rows, row) else section_at(@rows, row) else return false
  row < @now.size
    and lines_under(@was, name).any(at => @was[at] is :setting(_, _, _))
    and header_of(@local, name) is none
    and Word.all.all(key => @values(name, key).is_empty())
}

fn Model.row_of(self, at: Int) -> Int? {
  section = section_at(@local, at)
  match @local[at] {
    :blank => none
    :header(name, _) => header_of(@rows, name)
    :setting(key, _, _) if @setting_stays(at) =>
      try lines_setting(@now, section, key).get(lines_setting(@local[..at], section, key).size)
    :setting(_, _, _) => none
    :comment(_) => {
      alike = lines_under(@now, section)
        .filter(row => @now[row] is :comment(_) and @now[row].remark() == @local[at].remark())
      if alike is [row] and not @stays_out(row) { row } else { none }
    }
  }
}

type Spot = opening | after(gap: Int) | ending(gap: Int) | above(line: Int) | below(extra: Int)

fn Model.spot(self, at: Int) -> Spot? {
  section = section_at(@local, at)
  if @opens_file(at) { return :opening }

  end = end_of(@local, section)
  if at < end
      and span(at, end)
        .all(later => (@is_mine(later) and not @opens_file(later)) or @local[later] == :blank) {
    return :ending(end_of(@rows, section))
  }

  if @is_my_comment(at) {
    if span(at, @local.size).first_where(later => @is_landmark(later)) is some(next) {
      return :above(next)
    }

    return :ending((span(0, @rows.size).last_where(row => not @stays_out(row)) else -1) + 1)
  }

  :setting(key, _, _) = @local[at] else return none
  if not @is_extra(at) { return none }
  previous = lines_setting(@local[..at], section, key).max()
  shown = lines_under(@now, section).filter(row => {
    @now[row] is :comment(remark) and remark.note.name == "{key}_off"
  })

  if previous is none and shown.size > 0 {
    return :after(min(shown[0] + 1, end_of(@rows, section)))
  }

  landmark =
    previous else span(0, at).filter(earlier => @is_landmark(earlier)).max() else return :after(0)
  row = @row_of(landmark) else return :below(landmark)
  :after(min(row + 1, end_of(@rows, section)))
}

fn Model.opens_file(self, at: Int) -> Bool {
  first = @local.find_where(part => part != :blank) else return false
  others = span(first, @local.size)
    .filter(line => not (@local[line] is :comment(_) and @has_my_remark(line)))
  stop = others.first() else return at >= first
  first <= at < stop and @local[stop] is :blank | :comment(_)
}

fn Model.text_at(self, spots: [Spot?], spot: Spot) -> Text {
  span(0, spots.size)
    .filter(at => spots[at] == spot)
    .map(at => {
      part = @local[at]
      line = if part is :setting(_, _, _) and not @is_extra(at) {
        "{part.remark()}\n"
      } else {
        part.line(my_space)
      }

      @text_at(spots, :above(at)) + line + @text_at(spots, :below(at))
    })
    .join("")
}

fn Model.row_text(self, row: Int, mine: [Int]) -> Text {
  var part = @rows[row]
  if @stays_out(row) { return "" }
  if part is :setting(key, _, remark) {
    section = section_at(@rows, row)
    values = @values(section, key)
    value = values.get(lines_setting(@rows[..row], section, key).size) else return ""
    part = :setting(key, Word.from_name(value) else panic("no such value"), remark)
  }

  if mine is [at] and row >= @now.size { return @local[at].line(my_space) }
  if mine is [at] and @has_my_remark(at) {
    return "{part.head(their_space)}{@local[at].tail(my_space)}\n"
  }

  part.line(their_space)
}

fn Model.refreshed(edit self) -> Text {
  for part in copy @local {
    :header(name, _) = part else continue
    if header_of(@now, name) is not none { continue }
    has_mine = lines_under(@local, name)
      .any(at => at < end_of(@local, name) and (@has_my_remark(at) or @is_extra(at)))
    if has_mine or header_of(@was, name) is none { @rows += [:blank, part] }
  }

  spots = span(0, @local.size).map(at => @spot(at))
  rows = span(0, @local.size).map(at => @row_of(at))
  var text = @text_at(spots, :opening)
  for row in 0..=@rows.size {
    text += @text_at(spots, :after(row))
    ending = @text_at(spots, :ending(row))
    blanks_above = "\n{text}".size - "\n{text}".trim_end().size - 1
    text += ending[min(blanks_above, ending.skip(0, "\n"))..]
    if row == @rows.size { break }
    if row >= @now.size and @rows[row] == :blank and "\n\n{text}".ends_with("\n\n") { continue }
    mine = span(0, rows.size).filter(at => rows[at] == row)
    for at in mine { text += @text_at(spots, :above(at)) }
    text += @row_text(row, mine)
  }

  text
}

fn compare(drawn: [Drawn], answer: Str) {
  was = without_repeats(drawn.filter(line => line.in_was))
  now = without_repeats(drawn.filter(line => line.in_now))
  local = without_repeats(drawn.filter(line => line.in_local))
  previous = Previous { defaults: file_of(was, their_space) }
  release = Release { defaults: file_of(now, their_space), renames: Renames() }
  file = file_of(local, my_space)
  var answers = Answers()
  if upgrade.plan(previous, release, file, answers) is :blocked(listed) {
    expect upgrade.plan(previous, release, file, answers, :refreshed) == :blocked(listed)
    answers = conflicts.read_answers(with_all_answers(conflicts.write(listed), answer))
  }

  :ready(plain) = upgrade.plan(previous, release, file, answers) else panic("blocked")
  :ready(merged) = upgrade.plan(previous, release, file, answers, :refreshed) else panic("blocked")
  var model = Model { was, now, local, plain: plain.bytes, rows: now }
  expect merged.bytes.utf8_lossy() == model.refreshed()
  expect merged.changes == plain.changes and merged.remembered_edits == plain.remembered_edits
}

fn draw_remark(edit rng: random.Rng) -> Remark {
  Remark { note: Note.all[rng.below(Note.all.size)], number: u8(rng.below(256)) }
}

fn draw_line(edit rng: random.Rng) -> Drawn {
  word = Word.all[rng.below(Word.all.size)]
  remark: Remark? = if rng.below(4) == 0 { draw_remark(edit rng) } else { none }
  part: Part = match rng.below(8) {
    0 => :blank
    1 => :header(word, remark)
    2..=4 => :comment(draw_remark(edit rng))
    else => :setting(word, Word.all[rng.below(Word.all.size)], remark)
  }

  in_was = rng.below(2) == 0
  Drawn { part, in_was, in_now: rng.below(3) > 0, in_local: rng.below(4) > 0 }
}

// The lines are drawn evenly, since generated lists are mostly too plain to bring rules together.
test "a refresh matches the model" (seed: u64) {
  answer = each("keep", "take")
  var rng = random.new(seed)
  for size in 0..24 {
    compare(List.filled_by(size, _ => draw_line(edit rng)), answer)
  }
}

fn merged_file(
  was: ini.Document,
  now: ini.Document,
  file: ini.Document,
  layout: upgrade.Layout,
) -> ini.Document {
  release = Release { defaults: now, renames: Renames() }
  :ready(merged) =
    upgrade.plan(Previous { defaults: was }, release, file, Answers(), layout) else panic("blocked")
  ini.parse(merged.bytes)
}

test "if I never edit my file, a refresh after a plain upgrade has every section" (seed: u64) {
  var rng = random.new(seed)
  for size in 0..24 {
    drawn = List.filled_by(size, _ => draw_line(edit rng))
    was = file_of(without_repeats(drawn.filter(line => line.in_was)), their_space)
    now = file_of(without_repeats(drawn.filter(line => line.in_now)), their_space)
    plain = merged_file(was, now, was, :mine)
    expect merged_file(now, now, plain, :refreshed).section_names().has_all(now.section_names())
  }
}

const app = App {}

fn repeat_and_undo(drawn: [Drawn], command: Str, answer: Str) {
  was = file_of(without_repeats(drawn.filter(line => line.in_was)), their_space).bytes()
  now = file_of(without_repeats(drawn.filter(line => line.in_now)), their_space).bytes()
  local = file_of(without_repeats(drawn.filter(line => line.in_local)), my_space).bytes()

  // The first line makes the new defaults differ from the old, and never blank.
  for (path, text) in [("app", local), ("v1", was), ("v2", concat(["# v2\n", now]))] {
    write_file(path, text)
  }

  io.remove_tree(".app.upconf")
  expect run_command("init app v1") == CommandResult {}
  if run_command(command).exit_code != 0 {
    app.answer_all(answer)
    expect run_command(command).exit_code == 0
  }

  upgraded = app.saved_files()
  expect run_command("{command} --preview").stdout == read_file("app")
  expect run_command(command) == CommandResult {} and app.saved_files() == upgraded
  expect run_command("undo app").exit_code == 0
  expect io.read("app") == local and run_command("defaults app").stdout.bytes == was
}

test "repeating any upgrade changes nothing, and one undo takes it back" (seed: u64)
    with scenarios {
  with_machine([], () => {
    var rng = random.new(seed)
    for size in 0..24 {
      drawn = List.filled_by(size, _ => draw_line(edit rng))
      answer = if rng.below(2) == 0 { "keep" } else { "take" }
      for options in ["", " --refresh"] {
        repeat_and_undo(drawn, "upgrade app v2{options}", answer)
      }
    }
  })
}
