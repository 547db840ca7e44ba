// Starting to track a file, and what every command refuses.
import io
import server/scenarios { CommandResult, check_concurrent, read_file, run_command, write_file }
import ../harness { refusal }
import ./setup { app, edited, v1 }

test "init remembers the defaults, and leaves the file alone" with scenarios {
  app.with_tracked_file(() => {
    expect run_command("defaults app") == CommandResult { stdout: v1 }
    expect read_file("app") == edited
  })
}

test "init can be repeated, but doesn't replace the remembered defaults" with scenarios {
  app.with_tracked_file(() => {
    expect run_command("init app v1") == CommandResult {}
    expect run_command("init app v2")
      == refusal("app already has other defaults; use `upconf upgrade`")
    expect run_command("defaults app").stdout == v1
  })
}

test "init refuses what it can't use, and remembers nothing" with scenarios {
  app.with_files(() => {
    write_file("bad", "a = 1\nPort 22\n")
    expect run_command("init app bad")
      == refusal("bad:2: expected `name = value`, `[section]` or a comment")
    expect run_command("init gone v1") == refusal("\"gone\": no such file or folder")
    expect run_command("init app ./app")
      == refusal("the defaults have to be the package's own copy, and not app itself")
    expect run_command("defaults app")
      == refusal("app has no remembered defaults; run `upconf init` first")
  })
}

test "init refuses a name that's too long to be upgraded, and makes nothing" with scenarios {
  app.with_files(() => {
    name = "n".repeat(240)
    write_file(name, v1)
    expect run_command("init {name} v1").exit_code == 2
    expect not io.exists("./.{name}.upconf")
  })
}

test "of two inits at once, only one wins" with scenarios {
  app.with_files(() => check_concurrent("init app v1", "init app v2", reads: ["defaults app"]))
}

test "every command says that a folder is a folder" with scenarios {
  app.with_files(() => {
    write_file("site/readme.txt", "not settings\n")
    expect run_command(each("init site v1", "upgrade site v2", "undo site", "defaults site"))
      == refusal("\"site\": it's a folder")
  })
}

test "a damaged record is reported, and not replaced" with scenarios {
  app.with_tracked_file(() => {
    write_file(".app.upconf/record", "junk")
    expect run_command(each("defaults app", "init app v1")) == refusal(
      ".app.upconf/record is damaged; to start over, remove .app.upconf, and run "
        + "`upconf init` with a fresh copy of the defaults that the file is based on"
    )
  })
}
