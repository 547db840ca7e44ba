// Follows one file through two releases, with answers, a chain of renames, a remembered edit and
// CR LF line endings.
import server/scenarios { read_file, run_command, write_file }
import ../harness { with_machine }

const mine = "port = 81  # proxy\r\nworkers = 3\r\nlog = b\r\n"
const at_v2 = "port = 81  # proxy\r\npool = 4\r\nlog = b\r\ncache = 1\r\n"
const at_v3 = "port = 81  # proxy\r\npool = 4\r\nlog = c\r\ncache = 1\r\n"
const list_path = ".app.conf.upconf/conflicts"

const answers_for_v2 = """
  keep port
      old default = 80
      new default = 8080
      yours       = 81

  take pool
      renamed from workers
      old default = 2
      new default = 4
      yours       = 3

  """

const answers_for_v3 = """
  take log
      yours is the same as the old default, but it was your choice
      old default = b
      new default = c
      yours       = b

  """

// Runs the command, and expects this exit code and output, and this file afterward.
fn expect_run(command: Str, exit_code: Int, stdout: Str, file: Str, error_has: Str = "") {
  result = run_command(command)
  expect result.exit_code == exit_code and result.stdout == stdout
  expect result.stderr.contains(error_has)
  expect read_file("app.conf") == file
}

test "a file is upgraded twice with my answers, and an edit then stops the undo" with scenarios {
  files = [
    ("app.conf", mine),
    ("v1.conf", "port = 80\nworkers = 2\ndebug = no\nlog = a\n"),
    ("v2.conf", "port = 8080\npool = 4\nlog = b\ncache = 1\n"),
    ("v3.conf", "port = 8080\npool = 4\nlog = c\ncache = 1\ndebug = yes\n"),
    ("v2.renames", "workers -> threads\nthreads -> pool\n"),
  ]

  with_machine(files, () => {
    expect_run("init app.conf v1.conf", 0, "", mine)

    to_v2 = "upgrade app.conf v2.conf --renames v2.renames"
    expect_run(to_v2, 1, "conflict in port\nconflict in pool\n", mine, error_has: list_path)
    write_file(list_path, answers_for_v2.replace("take", "tkae"))
    expect_run(to_v2, 2, "", mine, error_has: "conflicts:6")
    write_file(list_path, answers_for_v2)
    expect_run("{to_v2} --preview", 0, at_v2, mine)
    report = "kept your value of port\nrenamed workers to pool\nupdated pool\nadded cache\n"
    expect_run(to_v2, 0, report, at_v2)

    expect_run("upgrade app.conf v3.conf", 1, "conflict in log\n", at_v2)
    write_file(list_path, answers_for_v3)
    expect_run("upgrade app.conf v3.conf", 0, "updated log\nleft deleted debug\n", at_v3)

    edited = at_v3.replace("cache = 1", "cache = 2")
    write_file("app.conf", edited)
    expect_run("undo app.conf", 2, "", edited, error_has: "edited")
  })
}
