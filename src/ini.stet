// Reads a settings file into lines that give back every byte of it. It works on bytes, so a file
// can be in any encoding that extends ASCII.

// A setting that comes before any section header has an empty section.
pub data Name { section: List<u8>, key: List<u8> }

// A setting has a value for each line that sets it, so one that's absent has no values.
pub type Values = List<List<u8>>
pub type Settings = Map<Name, Values>

// The parts of a line such as `  port = 80  # why`. The tail is whatever follows the value.
pub data Entry { indent: List<u8>, name: Name, equals: List<u8>, value: List<u8>, tail: List<u8> }

pub type Content =
  | blank(List<u8>)
  | comment(List<u8>)
  | header(text: List<u8>, section: List<u8>)
  | entry(Entry)

// The ending is LF or CR LF, or empty on a last line that has neither.
pub data Line { content: Content, ending: List<u8> }

pub data Document { has_byte_order_mark: Bool, lines: List<Line> }

pub table Problem | message: Str {
  not_a_setting   | "expected `name = value`, `[section]` or a comment"
  bad_header      | "expected `[section]`"
  continued       | "a value can't end in a backslash, or go on to the next line"
}

pub data BadLine { number: Int, problem: Problem }

const byte_order_mark: [u8; 3] = [0xef, 0xbb, 0xbf]

fn is_comment_mark(byte: u8) -> Bool { byte is '#' | ';' }

pub fn is_blank_or_comment(text: [u8]) -> Bool {
  first = text.trim().first() else return true
  is_comment_mark(first)
}

// Whether a line that begins with this key would be read as setting it.
pub fn is_key(key: [u8]) -> Bool {
  not (is_blank_or_comment(key)
    or key.starts_with("[")
    or key.starts_with(byte_order_mark)
    or key.has('=')
    or names_in(key) != key)
}

// Returns the key in a comment such as `## key = value`.
pub fn commented_out_key(comment: [u8]) -> [u8]? {
  start = try comment.find_where(byte => not (is_comment_mark(byte) or byte.is_space()))
  (key, some(_)) = comment[start..].cut('=') else return none
  key.trim_end()
}

// A byte above 127 is part of a letter such as é.
fn is_word_byte(byte: u8) -> Bool { byte.is_letter() or byte.is_digit() or byte > 127 }

// Inside a word, a quote mark may be an apostrophe or mean inches, as in `it's` and `19"`. So it
// opens a quote only if the next one closes it, as in `-p'a #1'`. The one in `don't` closes
// nothing.
fn opens_quote(text: [u8], at: Int) -> Bool {
  if at == 0 or not is_word_byte(text[at - 1]) { return true }
  mark = text[at]
  (_, some(after_next)) = text[at + 1..].cut(mark) else return false
  following = after_next.first() else return true
  mark == '"' or not is_word_byte(following)
}

// Whether a word of nothing but comment marks begins here.
spec fn has_lone_marks_at(text: [u8], start: Int) -> Bool {
  (start == 0 or text[start - 1].is_space()) and any end in start + 1..=text.size {
    (end == text.size or text[end].is_space()) and every at in start..end { text[at] is '#' | ';' }
  }
}

// Returns the value in the text that follows an equals sign, without its trailing comment.
pub fn value_in(after_equals: [u8]) -> [u8] {
  claim result.is_prefix_of(after_equals.trim_start())

  // An edit to what's left out goes unseen, so that has to be plainly marked as a comment.
  claim result == after_equals.trim() or any start in result.size..after_equals.trim().size {
    has_lone_marks_at(after_equals.trim(), start)
      and every at in result.size..start { after_equals.trim()[at].is_space() }
  }

  text = after_equals.trim()

  // `# why` is a comment on an empty value, but `#fff` and a lone `;` are values.
  if text.size > 1 and is_comment_mark(text[0]) and text[1].is_space() { return text[..0] }

  before_comment(text, needs_lone_marks: true)
}

// Returns a key or a rename without its trailing comment. Unlike in a value, `#why` is one here.
pub fn names_in(text: [u8]) -> [u8] { before_comment(text.trim(), needs_lone_marks: false) }

fn starts_with_lone_marks(text: [u8]) -> Bool {
  end = text.find_where(byte => not is_comment_mark(byte)) else return true
  text[end].is_space()
}

fn before_comment(text: [u8], needs_lone_marks: Bool) -> [u8] {
  var quote: u8? = none, is_escaped = false
  for at, byte in text {
    if is_escaped {
      is_escaped = false
    } else if quote is some(opening) {
      is_escaped = byte == '\\'
      if byte == opening { quote = none }
    } else if byte is '"' | '\'' {
      if opens_quote(text, at) { quote = byte }
    } else if is_comment_mark(byte) and at > 0 and text[at - 1].is_space() {
      if not needs_lone_marks or starts_with_lone_marks(text[at..]) { return text[..at].trim_end() }
    }
  }

  text
}

// Splits `[section] rest` into the section's name and the rest.
pub fn cut_section(text: [u8]) -> ([u8], [u8])? {
  (inside, rest) = (try text.strip_prefix("[")).cut(']')
  if inside.trim().is_empty() { return none }
  (inside.trim(), try rest)
}

spec fn Entry.text(self) -> [u8] { @indent + @name.key + @equals + @value + @tail }

spec fn Content.text(self) -> [u8] {
  match self {
    :blank(text) | :comment(text) | :header(text, _) => text
    :entry(entry) => entry.text()
  }
}

spec fn text_of(has_byte_order_mark: Bool, lines: [Line]) -> [u8] {
  last = lines.last() else return if has_byte_order_mark { byte_order_mark } else { [] }
  text_of(has_byte_order_mark, lines[..lines.size - 1]) + last.content.text() + last.ending
}

pub spec fn Document.text(self) -> [u8] { text_of(@has_byte_order_mark, @lines) }

// Only the last line may have no ending.
pub spec fn Document.has_line_endings(self) -> Bool {
  every at in 0..@lines.size - 1 { @lines[at].ending.size > 0 }
}

fn parse_entry(text: [u8], section: [u8]) -> Entry {
  claim if succeeds { result.text() == text }

  (before, some(after)) = text.cut('=') else fail Problem.not_a_setting
  key = before.trim()
  if not is_key(key) { fail Problem.not_a_setting }
  value = value_in(after)

  key_start = before.size - before.trim_start().size
  value_start = text.size - if value.is_empty() { after.size } else { after.trim_start().size }
  Entry {
    indent: text[..key_start],
    name: Name { section, key },
    equals: text[key_start + key.size..value_start],
    value,
    tail: text[value_start + value.size..],
  }
}

fn parse_content(text: [u8], section: [u8]) -> Content {
  claim if succeeds { result.text() == text }

  first = text.trim().first() else return :blank(text)
  if is_comment_mark(first) { return :comment(text) }
  if first != '[' { return :entry(parse_entry(text, section)) }

  (name, rest) = cut_section(text.trim()) else fail Problem.bad_header
  if not is_blank_or_comment(rest) { fail Problem.bad_header }
  :header(text, name)
}

pub fn parse(bytes: [u8], allows_backslash: Bool = false) -> Document {
  claim if succeeds { result.text() == bytes }
  claim if succeeds { result.has_line_endings() }

  var rest = bytes.strip_prefix(byte_order_mark) else bytes
  var lines = List<Line>(), section = List<u8>()
  while not rest.is_empty() {
    invariant text_of(bytes.starts_with(byte_order_mark), lines) + rest == bytes
    invariant every at, line in lines {
      line.ending.size > 0 or (at == lines.size - 1 and rest.size == 0)
    }

    whole = rest.first_items(rest.find_or_end('\n') + 1)
    text = whole.strip_suffix("\r\n") else whole.strip_suffix("\n") else whole
    content = parse_content(text, section) catch problem {
      fail BadLine { number: lines.size + 1, problem }
    }

    if content is :entry(entry) and entry.value.ends_with("\\") and not allows_backslash {
      fail BadLine { number: lines.size + 1, problem: :continued }
    }

    if content is :header(_, name) { section = name }
    lines.push(Line { content, ending: whole[text.size..] })
    rest = rest[whole.size..]
  }

  Document { has_byte_order_mark: bytes.starts_with(byte_order_mark), lines }
}

// Parses a file that's kept in the record. A value there may end in a backslash, since an earlier
// version accepted `dir = x #or C:\`, and nobody can mend a remembered line.
pub fn parse_recorded(bytes: [u8]) -> Document { parse(bytes, allows_backslash: true) }

pub fn Document.bytes(self) -> List<u8> {
  claim result == @text()

  var out = List<u8>()
  if @has_byte_order_mark { out.extend(byte_order_mark) }
  for line in @lines {
    match line.content {
      :blank(text) | :comment(text) | :header(text, _) => out.extend(text)
      :entry(entry) =>
        out.append(concat([entry.indent, entry.name.key, entry.equals, entry.value, entry.tail]))
    }

    out.extend(line.ending)
  }

  out
}

// Whether this has nothing but white space and a byte order mark.
pub fn Document.is_blank(self) -> Bool { @lines.all(line => line.content is :blank(_)) }

// Whether this line is a header for a section that an earlier line has already begun.
pub spec fn Document.repeats_header_at(self, at: Int) -> Bool {
  @lines[at].content is :header(_, section) and any earlier in 0..at {
    @lines[earlier].content is :header(_, other) and other == section
  }
}

pub spec fn Document.has_distinct_headers(self) -> Bool {
  every at in 0..@lines.size { not @repeats_header_at(at) }
}

// Returns the number of the first line that repeats a header.
pub fn Document.first_repeated_header(self) -> Int? {
  claim (result is none) == @has_distinct_headers()
  claim if result is some(number) {
    1 <= number <= @lines.size
      and @repeats_header_at(number - 1)
      and every at in 0..number - 1 { not @repeats_header_at(at) }
  }

  var begun = Set<List<u8>>()
  for at, line in @lines {
    invariant every name: List<u8> {
      begun.has(name) == any earlier in 0..at {
        @lines[earlier].content is :header(_, other) and other == name
      }
    }

    :header(_, section) = line.content else continue
    if begun.has(section) { return at + 1 }
    begun.add(section)
  }

  none
}

// The values of the lines that set this name, in order.
pub spec fn Document.values(self, name: Name) -> [List<u8>] { values_of(@lines, name) }

pub spec fn values_of(lines: [Line], name: Name) -> [List<u8>] {
  last = lines.last() else return []
  earlier = values_of(lines[..lines.size - 1], name)
  if last.content is :entry(entry) and entry.name == name {
    earlier + [entry.value]
  } else {
    earlier
  }
}

pub proof fn earlier_values_come_first(lines: [Line], end: Int, name: Name) {
  require 0 <= end <= lines.size
  claim values_of(lines[..end], name).is_prefix_of(values_of(lines, name))

  if end < lines.size {
    earlier_values_come_first(lines[..lines.size - 1], end, name)
  }
}

pub spec fn has_settings(lines: [Line], settings: Settings) -> Bool {
  every name: Name { (settings.get(name) else []) == values_of(lines, name) }
}

pub fn Document.settings(self) -> Settings {
  claim every name: Name { (result.get(name) else []) == @values(name) }
  claim every name: Name { result.has(name) == (@values(name).size > 0) }

  var settings = Settings()
  for at, line in @lines {
    invariant every name: Name {
      (settings.get(name) else []) == values_of(@lines[..at], name)
    }

    invariant every name: Name {
      settings.has(name) == (values_of(@lines[..at], name).size > 0)
    }

    if line.content is :entry(entry) { settings.get_or_insert(entry.name, []).push(entry.value) }
  }

  settings
}

// Returns the sections that have any of these settings.
pub fn sections_of(settings: Settings) -> Set<List<u8>> {
  Set.of(settings.map((name, _) => name.section))
}

// The section with no name needs no header, so every file has it.
pub spec fn has_section(lines: [Line], name: List<u8>) -> Bool {
  name.size == 0 or any line in lines { line.content is :header(_, other) and other == name }
}

pub fn Document.section_names(self) -> Set<List<u8>> {
  claim every name: List<u8> { result.has(name) == has_section(@lines, name) }

  var names = Set<List<u8>>()
  names.add([])
  for line in @lines {
    if line.content is :header(_, name) { names.add(name) }
  }

  names
}

// Returns the comment that is this line or ends it, with the spaces around it.
pub fn Line.tail(self) -> [u8] {
  match @content {
    :blank(_) => []
    :comment(text) => text
    :header(text, _) => text.cut(']').1 else []
    :entry(entry) => entry.tail
  }
}

// Returns that comment without the spaces around it. It may be empty.
pub fn Line.comment(self) -> [u8] { @tail().trim() }

pub spec fn Document.has_comment(self, text: List<u8>) -> Bool {
  any line in @lines { line.comment() == text }
}

pub fn Document.comments(self) -> Set<List<u8>> {
  claim every text: List<u8> { result.has(text) == @has_comment(text) }

  var comments = Set<List<u8>>()
  for line in @lines { comments.add(line.comment()) }

  comments
}

// Whether this has the comment as many times as `other` has it. An empty text is no comment.
pub spec fn Document.has_comment_as_often(self, text: List<u8>, other: Document) -> Bool {
  text.size == 0
    or other.lines.count(line => line.comment() == text)
      <= @lines.count(line => line.comment() == text)
}

pub fn Document.keeps_comments_of(
  self,
  other: Document,
  apart_from: Set<List<u8>> = Set(),
) -> Bool {
  claim result
    == every text: List<u8> { apart_from.has(text) or @has_comment_as_often(text, other) }

  kept = @comment_counts()
  other.comment_counts().all(
    (text, count) => text.is_empty() or count <= (kept.get(text) else 0) or apart_from.has(text)
  )
}

fn Document.comment_counts(self) -> Map<List<u8>, Int> {
  claim every text: List<u8> {
    (result.get(text) else 0) == @lines.count(line => line.comment() == text)
  }

  var counts = Map<List<u8>, Int>()
  for line in @lines { counts.increment(line.comment()) }

  counts
}

// Spells the name for people, as `[server] port`.
pub fn Name.label(self) -> List<u8> {
  if @section.is_empty() { @key } else { concat(["[", @section, "] ", @key]) }
}
