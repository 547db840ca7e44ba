// Lists a file's settings, as `[section] key=value|value`.
fn listed(text: Str) -> List<Text> {
  parse(text).settings().map((name, values) => {
    "{name.label().utf8_lossy()}={values.map(value => value.utf8_lossy()).join("|")}"
  })
}

test "a setting belongs to the section above it" {
  expect listed("a = 1\n[ web ] # why\n  a=2\n\n; note\n[db]\nmax size =\n")
    == ["a=1", "[web] a=2", "[db] max size="]
}

test "a repeated setting has all of its values, in order" {
  expect listed("[s]\na = 2\n[t]\n[s]\na = 1") == ["[s] a=2|1"]
}

test "line endings and a byte-order mark are no part of a setting" {
  expect listed("\u{feff}a = 1\r\nb = 2 \r\n") == ["a=1", "b=2"]
}

test "a trailing comment is no part of the value" {
  expect listed("a = 1 # why") == ["a=1"]
  expect listed("a = 1\t; why") == ["a=1"]
  expect listed("a =  # fill this in") == ["a="]
  expect listed("a = it's fine # why") == ["a=it's fine"]
  expect listed(`a = "x" # why`) == [`a="x"`]
}

test "a comment mark can be part of a value" {
  value = each("#fff", ";", "x#y;z", `"x # y"`, `'x ; y'`, `"x \" # y"`, `"open # y`, "x = y")
  expect listed("a = {value}") == ["a={value}"]
}

test "once a value has begun, only marks that stand alone begin a comment" {
  expect listed("a = 1px #fff # why") == ["a=1px #fff"]
  expect listed("a = 10 ## why") == ["a=10"]
  expect listed("a = 80 #why") == ["a=80 #why"]
  expect listed("a = 80 ;\r\n") == ["a=80"]
  expect listed("cmd = a ; b") == ["cmd=a"]
  expect listed("a = ## why") == ["a=## why"]
}

test "outside a value, a comment needs no space after its mark" {
  expect listed("#a = 1\n[s] ;why\nb = 2") == ["[s] b=2"]
  expect parse("Track #1 = x") fails BadLine { number: 1, problem: :not_a_setting }
}

// What a value is made of. Each quote is closed, and may begin or end in the middle of a word.
table Word       | text: Str {
  plain          | "x"
  marked         | "x#y;z"
  double         | `"a # b"`
  single         | "'a ; b'"
  after_sign     | `x="a \" # b"`
  after_letter   | "-p'a #1'"
  after_digit    | "-1'a #b'"
  letter_spaced  | "-p'a # 1'"
  digit_spaced   | "-1'a # b'"
  double_in_word | `-m"a ; b"c`
  spaced_mark    | "-F' ; '"
  lone_mark      | "-F';'"
  in_call        | "f(r'a # b', r'c')"
  color          | "#fff"
  after_marks    | ";#;x"
  before_marks   | "x#;"
  marked_quote   | `#"a # b"`
}

const unquoted_endings = ["x", "it's", "90's", "café's", "dogs'", `19"`, `5'10"`]
const remarks = ["", " # why", "\t; why", " # don't", " # see 'man x'", " ##\twhy", " ;#", " # #x"]

test "a line is read as the value and the comment that it was made from" (words: List<Word>) {
  value = (words.map(word => word.text) + [each(unquoted_endings)]).join(" ")
  remark = each(remarks)
  :entry(entry) = parse("a = {value}{remark}").lines[0].content else panic("not a setting")
  expect (entry.value.utf8_lossy(), entry.tail.utf8_lossy()) == (value, remark)
}

test "a quote ends at its closing mark, whatever sign follows that" {
  sign = Char(u8(each(1..128)))
  if sign is 'a'..='z' | 'A'..='Z' | '0'..='9' | '\n' { return }
  value = "{each(Word.all).text}{sign}x"
  expect listed("a = {value}") == ["a={value}"]
}

test "a line that isn't understood is refused, with its number" {
  expect parse("a = 1\n{each("Port 22", "= 1", "\u{feff}b = 1")}") fails BadLine {
    number: 2,
    problem: :not_a_setting,
  }

  expect parse(each("[web", "[]", "[web] a = 1", "[[web]]")) fails BadLine {
    number: 1,
    problem: :bad_header,
  }

  expect parse("a = x \\\n  --y=1") fails BadLine { number: 1, problem: :continued }
}

test "an equals sign in a comment doesn't make a setting of a bare word" {
  expect parse("skip-auth # like auth=off") fails BadLine { number: 1, problem: :not_a_setting }
}

fn keeps_comments(before: Str, after: Str) -> Bool { parse(after).keeps_comments_of(parse(before)) }

const commented = ["# why", "  # why \r\n", "[s] # why", "a = 1 # why", "a = # why"]

test "a comment is kept wherever it moves" {
  expect keeps_comments(each(commented), "; more\n{each(commented)}")
}

test "a comment that's dropped, cut or swallowed by a value is lost" {
  expect not keeps_comments(
    each(commented),
    each("", "[s]\na = 1", "# wh", "; why", "a = \"x # why"),
  )
  expect not keeps_comments("# why\na = 1 # why", "# why\na = 1")
}

test "blank lines, headers and values aren't comments" {
  expect keeps_comments("\n[s] \na = #fff \nb = x#y\n", "")
}

table Piece | text: Str {
  word      | "a"
  setting   | "\nb = "
  header    | "\n[s]"
  equals    | "="
  space     | " "
  hash      | "#"
  quote     | "\""
  lf        | "\n"
  cr        | "\r"
  mark      | "\u{feff}"
}

test "a file that's read gives back every byte" (pieces: List<Piece>, stray: u8?) {
  var bytes = concat(pieces.map(piece => piece.text.bytes))
  if stray is some(byte) { bytes.push(byte) }
  document = parse(bytes) catch _ { return }
  expect document.bytes() == bytes
}

fn settings_or_refusal(text: Str) -> Settings? {
  parse(text).settings() catch _ { none }
}

test "a comment doesn't change what a line sets, or whether it's refused" (pieces: List<Piece>) {
  // An open quote takes in the rest of its line, and `b = #` has a value only while nothing
  // follows.
  text = pieces.filter(piece => piece is not :quote | :hash).map(piece => piece.text).join("")
  remark = each(" # why", "\t; x = y", " # [t] x", " # it's 'x'")
  expect settings_or_refusal(text + remark) == settings_or_refusal(text)
}
