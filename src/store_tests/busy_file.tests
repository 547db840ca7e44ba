// Sets up an upgrade with answers, renames and remembered edits.
import server/scenarios { run_command, write_file }
import ../harness { App }
import ./setup { app }

// The upgrade from `busy_old` to `busy_new` has a bit of everything:
// - `port` is a remembered edit, which is given up with `take`.
// - `workers` is renamed into another section, and kept with `keep`.
// - `debug` is a remembered deletion, which is renamed.
// - `log` is an edit that the defaults catch up with, so it has to be remembered from now on.
const busy_first = "port = 80\nworkers = 2\ndebug = no\nlog = a\n"
pub const busy_old = "port = 81\nworkers = 2\nlog = a\n"
pub const busy_new = "port = 82\nlog = b\n[pool]\nthreads = 4\n"
const busy_later = "port = 83\nlog = c\nverbose = yes\n[pool]\nthreads = 4\n"
pub const at_busy_old = "port = 81 # proxy\n# small box\nworkers = 1\nlog = b\n"
pub const at_busy_new = "port = 82 # proxy\nlog = b\n\n[pool]\n# small box\nthreads = 1\n"
pub const at_busy_later = "port = 83 # proxy\nlog = b\n\n[pool]\n# small box\nthreads = 1\n"
pub const busy_upgrade = "upgrade etc/app new --renames moved"
pub const later_upgrade = "upgrade etc/app later --renames moved"

// Sets that upgrade up, as far as its two conflicts.
pub fn with_busy_file(can_swap: Bool, scene: fn()) {
  (App { ..app, can_swap }).with_files(() => {
    write_file("etc/app", at_busy_old)
    write_file("first", busy_first)
    write_file("old", busy_old)
    write_file("new", busy_new)
    write_file("later", busy_later)
    write_file("moved", "workers -> [pool] threads\ndebug -> verbose\n")
    expect run_command("init etc/app first").exit_code == 0
    expect run_command("upgrade etc/app old").exit_code == 0
    expect run_command(busy_upgrade).stdout == "conflict in port\nconflict in [pool] threads\n"
    scene()
  })
}

pub fn with_answered_file(can_swap: Bool, scene: fn()) {
  with_busy_file(can_swap, () => {
    app.answer("take", "port")
    app.answer("keep", "[pool] threads")
    scene()
  })
}

// Only a later upgrade shows which edits are remembered: `log` and `verbose`, and no longer `port`.
pub fn expect_new_edits_are_remembered() {
  expect run_command(later_upgrade).stdout == "conflict in log\n"
  app.answer("keep", "log")
  expect run_command(later_upgrade).exit_code == 0
  expect app.live() == at_busy_later
}
