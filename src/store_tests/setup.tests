// What the tests in this folder share. They interrupt the real main, and edit behind its back.
import server/scenarios { CommandResult, run_command, write_file }
import ../harness { App, refusal }

pub const v1 = "port = 80\nworkers = 2\ndebug = no\n"
pub const v2 = "port = 80\nworkers = 4\ndebug = no\ncache = 1\n"
pub const v3 = "port = 80\nworkers = 8\ndebug = no\ncache = 2\n"
pub const at_v1 = "port = 81\nworkers = 2\n"
pub const at_v2 = "port = 81\nworkers = 4\ncache = 1\n"
pub const at_v3 = "port = 81\nworkers = 8\ncache = 2\n"

pub const app = App { folder: "etc/", text: at_v1, releases: [v1, v2, v3] }

pub fn nothing_to_undo() -> CommandResult { refusal("there's nothing to undo for etc/app") }

pub fn with_upgraded_file(can_swap: Bool, scene: fn()) {
  (App { ..app, can_swap }).with_tracked_file(() => {
    expect run_command("upgrade etc/app v2").exit_code == 0
    scene()
  })
}

pub fn expect_damage_is_refused(damaged: [u8]) {
  write_file(app.record_path(), damaged)
  before = app.saved_files()
  for command in ["defaults etc/app", "init etc/app v1", "upgrade etc/app v2", "undo etc/app"] {
    result = run_command(command)
    expect (result.exit_code, result.stdout) == (2, "")
    expect result.stderr.contains("record is damaged")
    expect app.saved_files() == before
  }
}
