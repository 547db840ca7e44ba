// Reads what a command is given, and refuses what it can't use, naming the file and the line.
import cli
import io
import ./conflicts
import ./ini
import ./lineup { Release }
import ./refusal { Refusal }
import ./renames { Renames }

fn bad_line(name: Str, bad: ini.BadLine) -> Refusal {
  :bad_line(name, bad.number, bad.problem.message)
}

pub fn parse(name: Str, bytes: [u8]) -> ini.Document {
  ini.parse(bytes) catch bad { fail bad_line(name, bad) }
}

pub fn parse_remembered(defaults: [u8]) -> ini.Document {
  ini.parse_recorded(defaults) catch bad { fail bad_line("the remembered defaults", bad) }
}

pub fn refuse_repeated_header(name: Str, document: ini.Document) {
  if document.first_repeated_header() is some(number) {
    reason = "this section already has a header, and repeated blocks can't be merged"
    fail Refusal.bad_line(name, number, reason)
  }
}

pub fn read_defaults(defaults: cli.File, file: cli.File) -> ini.Document {
  claim if succeeds {
    any io.read(path, _) returned contents { path == defaults.path() and result.text() == contents }
  }

  // Every edit would pass for a default, and the next upgrade would replace it.
  if io.is_same_file(defaults.path(), file.path()) { fail Refusal.own_defaults(file.text()) }

  document = parse(defaults.text(), io.read(defaults.path()))
  refuse_repeated_header(defaults.text(), document)
  document
}

pub fn read_release(defaults: cli.File, list_of_renames: cli.File?, file: cli.File) -> Release {
  document = read_defaults(defaults, file)
  list = list_of_renames else return Release { defaults: document, renames: Renames() }
  declared = renames.parse(io.read(list.path()), document.settings()) catch renames.BadRename(bad) {
    fail Refusal.bad_line(list.text(), bad.line_number, bad.problem.message)
  }

  Release { defaults: document, renames: declared }
}

pub fn parse_answers(name: Str, list: [u8]) -> conflicts.Answers {
  conflicts.read_answers(list) catch conflicts.BadAnswer(bad) {
    reason = "expected keep, take or ? at the start of the line, and then a setting"
    fail Refusal.bad_line(name, bad.line_number, reason)
  }
}
