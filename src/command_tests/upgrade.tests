// A plain upgrade, its conflicts and its remembered edits.
import server/scenarios { CommandResult, check_concurrent, read_file, run_command, write_file }
import ../harness { refusal }
import ./setup { app, blocked_by, edited, expect_state, upgrade_to, upgraded, v1, v2 }

test "an upgrade merges the file and remembers the new defaults" with scenarios {
  app.with_tracked_file(() => {
    expect run_command("upgrade app v2")
      == CommandResult { stdout: "updated workers\nleft deleted debug\n" }
    expect_state(upgraded, v2)
    expect run_command("upgrade app v2") == CommandResult {}
    expect_state(upgraded, v2)
  })
}

test "the defaults advance even if the file has nothing to change" with scenarios {
  app.with_tracked_file(() => {
    write_file("v3", "port = 80\nworkers = 2\n")
    expect run_command("upgrade app v3") == CommandResult {}
    expect_state(edited, "port = 80\nworkers = 2\n")
  })
}

test "an upgrade refuses a file that it can't read, and doesn't bring back a missing one"
    with scenarios {
  app.with_tracked_file(() => {
    write_file("app", "[web\n")
    expect run_command("upgrade app v2") == refusal("app:1: expected `[section]`")
    expect_state("[web\n", v1)
    scenarios.remove_file("app")
    expect run_command("upgrade app v2") == refusal("\"app\": no such file or folder")
    expect read_file("app") is none
  })
}

test "two upgrades at once act as if one ran after the other" with scenarios {
  app.with_tracked_file(() => {
    write_file("v3", "port = 80\nworkers = 8\n")
    check_concurrent("upgrade app v2", each("upgrade app v3", "defaults app", "init app v1"))
  })
}

test "a conflict holds back the whole upgrade" with scenarios {
  app.with_tracked_file(() => {
    write_file("v3", "port = 8080\nworkers = 4\n")
    expect run_command("upgrade app v3") == blocked_by("conflict in port\n")
    expect_state(edited, v1)
  })
}

test "the file stays as it was until the last conflict is settled" with scenarios {
  app.with_tracked_file(() => {
    write_file("app", "port = 81\nworkers = 3 # why\ndebug = no\n")
    write_file("v3", "port = 8080\nworkers = 4\ndebug = yes\n")
    expect run_command("upgrade app v3") == blocked_by("conflict in port\nconflict in workers\n")
    app.answer("keep", "port")
    expect run_command("upgrade app v3") == blocked_by("conflict in workers\n")
    expect_state("port = 81\nworkers = 3 # why\ndebug = no\n", v1)

    app.answer("take", "workers")
    expect run_command("upgrade app v3")
      == CommandResult { stdout: "kept your value of port\nupdated workers\nupdated debug\n" }
    expect read_file("app") == "port = 81\nworkers = 4 # why\ndebug = yes\n"
    expect read_file(app.list_path()) is none
  })
}

test "a value that's edited after it was given up is asked about again" with scenarios {
  app.with_tracked_file(() => {
    write_file("v3", "port = 8080\n")
    expect run_command("upgrade app v3") == blocked_by("conflict in port\n")
    app.answer("take", "port")
    write_file("app", "port = 82\n")
    expect run_command("upgrade app v3") == blocked_by("conflict in port\n")
    expect_state("port = 82\n", v1)
  })
}

test "a mistyped answer is reported, and the list is left to be mended" with scenarios {
  app.with_tracked_file(() => {
    write_file("v3", "port = 8080\n")
    expect run_command("upgrade app v3").exit_code == 1
    app.answer("kep", "port")
    list = read_file(app.list_path())
    expect run_command("upgrade app v3") == refusal(
      "{app.list_path()}:7: expected keep, take or ? at the start of the line, and then a setting"
    )
    expect read_file(app.list_path()) == list
  })
}

test "a deleted setting stays deleted when the package drops it and brings it back" with scenarios {
  app.with_tracked_file(() => {
    write_file("moved", "debug -> verbose\n")
    expect upgrade_to("port = 80\nworkers = 2\n") == CommandResult {}
    expect upgrade_to("port = 80\nworkers = 2\n", " --renames moved") == CommandResult {}
    expect upgrade_to("port = 80\nworkers = 2\nverbose = yes\n")
      == CommandResult { stdout: "left deleted verbose\n" }
    expect read_file("app") == edited
  })
}

test "a value that became the default is still mine, until I give it up" with scenarios {
  app.with_tracked_file(() => {
    expect upgrade_to("port = 81\nworkers = 2\n") == CommandResult {}
    expect upgrade_to("port = 82\nworkers = 2\n") == blocked_by("conflict in port\n")
    expect scenarios.holds(read_file(app.list_path()), "but it was your choice")
    app.answer("take", "port")
    expect upgrade_to("port = 82\nworkers = 2\n") == CommandResult { stdout: "updated port\n" }
    expect upgrade_to("port = 83\nworkers = 2\n") == CommandResult { stdout: "updated port\n" }
  })
}

test "the help says what each option does" with scenarios {
  help = """
    usage: upconf upgrade [options] FILE DEFAULTS
    merge new defaults into FILE
      --renames PATH  the settings that have new names, as lines of `old -> new`
      --refresh       bring in the package's new comments and layout
      --preview       print the file as the upgrade would leave it, and change nothing
      -h, --help

    """
  app.with_files(() => {
    expect run_command("upgrade --help") == CommandResult { stdout: help }
  })
}
