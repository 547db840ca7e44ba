// Random files for the tests of a refresh, which share many of their lines.
import random
import ./ini

pub type Word = a | b | c

pub table Note | text: Str {
  one          | "# one"
  two          | "; two"
  a_off        | "# a = 0"
  b_off        | "## b=0"
}

// A third of comments show their number, which makes them unlike any other.
pub data Remark { note: Note, number: u8 }

pub type Part =
  | blank
  | comment(Remark)
  | header(Word, Remark?)
  | setting(key: Word, value: Word, Remark?)

// A line that only some of the three files have.
pub data Drawn { part: Part, in_was: Bool, in_now: Bool, in_local: Bool }

pub fn Part.remark(self) -> Text {
  remark: Remark? = match self {
    :blank => none
    :comment(found) => found
    :header(_, found) | :setting(_, _, found) => found
  }

  said = remark else return ""
  if said.number % 3 == 0 { "{said.note.text} {said.number}" } else { said.note.text }
}

// Each file has its own spacing, so that the result shows whose it has.
pub fn Part.head(self, space: Str) -> Text {
  match self {
    :blank | :comment(_) => ""
    :header(name, _) => "[{space}{name}]"
    :setting(key, value, _) => "{key}{space}={value}"
  }
}

pub fn Part.tail(self, space: Str) -> Text {
  if @remark() == "" { "" } else { "{space}{@remark()}" }
}

pub const my_space = "\t"
pub const their_space = " "

pub fn Part.line(self, space: Str) -> Text { "{@head(space)}{@tail(space)}\n" }

pub fn file_of(parts: [Part], space: Str) -> ini.Document {
  ini.parse(parts.map(part => part.line(space)).join(""))
}

pub fn header_of(parts: [Part], name: Word) -> Int? {
  parts.find_where(part => part is :header(other, _) and other == name)
}

// Returns the parts of the old defaults, the new defaults and my file.
pub fn three_files(drawn: [Drawn]) -> (List<Part>, List<Part>, List<Part>) {
  was = without_repeats(drawn.filter(line => line.in_was))
  now = without_repeats(drawn.filter(line => line.in_now))
  (was, now, without_repeats(drawn.filter(line => line.in_local)))
}

fn without_repeats(drawn: [Drawn]) -> List<Part> {
  var parts = List<Part>()
  for line in drawn {
    if not (line.part is :header(name, _) and header_of(parts, name) is not none) {
      parts.push(line.part)
    }
  }

  parts
}

fn draw_remark(edit rng: random.Rng) -> Remark {
  Remark { note: Note.all[rng.below(Note.all.size)], number: u8(rng.below(256)) }
}

fn draw_line(edit rng: random.Rng) -> Drawn {
  word = Word.all[rng.below(Word.all.size)]
  remark: Remark? = if rng.below(4) == 0 { draw_remark(edit rng) } else { none }
  part: Part = match rng.below(8) {
    0 => :blank
    1 => :header(word, remark)
    2..=4 => :comment(draw_remark(edit rng))
    else => :setting(word, Word.all[rng.below(Word.all.size)], remark)
  }

  in_was = rng.below(2) == 0
  Drawn { part, in_was, in_now: rng.below(3) > 0, in_local: rng.below(4) > 0 }
}

// The lines are drawn evenly, since generated lists are mostly too plain to bring rules together.
pub fn draw_lines(edit rng: random.Rng, size: Int) -> List<Drawn> {
  List.filled_by(size, _ => draw_line(edit rng))
}
