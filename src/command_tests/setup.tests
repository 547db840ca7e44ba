// What the tests in this folder share. They run the real main on a machine where nothing fails.
import server/scenarios { CommandResult, read_file, run_command, write_file }
import ../harness { App, refusal, undone }

pub const v1 = "port = 80\nworkers = 2\ndebug = no\n"
pub const v2 = "port = 80\nworkers = 4\ndebug = yes\n"
pub const edited = "# ours\nport = 81\nworkers = 2\n"
pub const upgraded = "# ours\nport = 81\nworkers = 4\n"

pub const app = App { text: edited, releases: [v1, v2] }
pub const repeated_header = "this section already has a header, and repeated blocks can't be merged"
pub const two_routes = "[Route]\nGateway=a\nMetric=1\n\n[Route]\nGateway=b\nMetric=2\n"

pub fn blocked_by(stdout: Str) -> CommandResult {
  stderr =
    "upconf: nothing was changed; settle the conflicts in {app.list_path()}, and run this again\n"
  CommandResult { exit_code: 1, stdout, stderr }
}

pub fn preview_blocked_by(stdout: Str) -> CommandResult {
  stderr =
    "upconf: nothing was changed; run this without --preview to list the conflicts to settle\n"
  CommandResult { exit_code: 1, stdout, stderr }
}

pub fn expect_state(file: Str, defaults: Str) {
  expect run_command("defaults app") == CommandResult { stdout: defaults }
  expect read_file("app") == file
}

pub fn upgrade_to(defaults: Str, options: Str = "") -> CommandResult {
  write_file("next", defaults)
  run_command("upgrade app next{options}")
}

// Runs the command, and expects it to leave the file, the record and my answers as they were.
pub fn run_harmless(command: Str) -> CommandResult {
  before = app.saved_files()
  result = run_command(command)
  expect app.saved_files() == before
  result
}

pub fn expect_undo_restores(file: Str, defaults: Str) {
  expect run_command("undo app") == undone()
  expect_state(file, defaults)
}

pub fn expect_nothing_to_undo() {
  expect run_harmless("undo app") == refusal("there's nothing to undo for app")
}
