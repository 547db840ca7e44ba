// Runs the real main on a simulated machine.
import server/scenarios { CommandResult, main_host, read_file, run_command, write_file }
import ./answering { with_all_answers, with_answer }
import ./main as program
import ./record_format

// Starts a machine that has these paths and texts.
pub fn with_machine(files: [(Str, Str)], scene: fn()) {
  as_bytes = files.map(((path, text)) => (path, text.bytes))
  scenarios.run(program.main, autostart: false, files: as_bytes, scene)
}

pub fn refusal(message: Str) -> CommandResult {
  CommandResult { exit_code: 2, stderr: "upconf: {message}\n" }
}

pub fn undone() -> CommandResult { CommandResult { stdout: "undone\n" } }

// A settings file named `app`, and what its machine starts with.
pub data App {
  folder: Text = "",  // with a slash at its end
  text: Text = "",
  releases: List<Text> = [],  // the defaults in the files v1, v2 and so on
  can_swap: Bool = true,      // whether the disk can swap two files
}

// Runs the test once on a disk that can swap, and once on one that can't.
pub fn App.on_each_disk(self) -> App { App { ..self, can_swap: each(true, false) } }

pub fn App.path(self) -> Text { "{@folder}app" }
pub fn App.list_path(self) -> Text { "{@folder}.app.upconf/conflicts" }
pub fn App.record_path(self) -> Text { "{@folder}.app.upconf/record" }
pub fn App.draft_path(self) -> Text { "{@folder}.app.upconf-draft" }

pub fn App.with_files(self, scene: fn()) {
  var files: List<(Text, Text)> = [(@path(), @text)]
  for at, defaults in @releases { files.push(("v{at + 1}", defaults)) }
  with_machine(files.map(file => (file.0[..], file.1[..])), () => {
    main_host().edit_disk(disk => disk.supports_swaps = @can_swap)
    scene()
  })
}

// Starts with v1 as the remembered defaults.
pub fn App.with_tracked_file(self, scene: fn()) {
  @with_files(() => {
    expect run_command("init {@path()} v1") == CommandResult {}
    scene()
  })
}

pub fn App.live(self) -> Text { read_file(@path()) else panic("the live file is gone") }

pub fn App.remembered(self) -> Text {
  result = run_command("defaults {@path()}")
  expect result.exit_code == 0
  result.stdout
}

fn saved(path: Str) -> List<u8> {
  scenarios.read_file_bytes(path) else panic("{path} is missing")
}

pub fn App.record(self) -> List<u8> { saved(@record_path()) }

pub fn App.is_pending(self) -> Bool {
  found = record_format.decode(@record()) else panic("the record is damaged")
  found.pending is not none
}

// The live file, the record, any draft and any list of conflicts.
pub fn App.saved_files(self) -> List<List<u8>?> {
  [@path(), @record_path(), @draft_path(), @list_path()].map(
    path => scenarios.read_file_bytes(path)
  )
}

pub fn App.answer(self, word: Str, name: Str) {
  write_file(@list_path(), with_answer(saved(@list_path()), word, name))
}

pub fn App.answer_all(self, word: Str) {
  write_file(@list_path(), with_all_answers(saved(@list_path()), word))
}
