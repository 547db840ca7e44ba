// Taking an upgrade back.
import io
import server/scenarios { CommandResult, check_concurrent, read_file, run_command, write_file }
import ../harness { refusal }
import ./setup {
  app, blocked_by, edited, expect_nothing_to_undo, expect_state, expect_undo_restores, run_harmless,
  upgrade_to, upgraded, v1, v2,
}

test "a refresh with a rename is taken back, and only once" with scenarios {
  mine =
    "[web]\n# default is 80\nport=80\nhost = intranet  # never public\nworkers = 2\ndebug = no\n"
  first = "[web]\n# default is 80\nport = 80\nworkers = 2\ndebug = no\nhost = any\n"
  second = "[web]\n# default is 8080\nport = 8080\nthreads = 2\ndebug = no\nhost = any\ntls = on\n"
  app.with_files(() => {
    write_file("app", mine)
    write_file("v1", first)
    write_file("moved", "[web] workers -> [web] threads\n")
    expect run_command("init app v1") == CommandResult {}
    expect_nothing_to_undo()
    expect upgrade_to(second, " --renames moved --refresh") == CommandResult {
      stdout: "updated [web] port\nrenamed [web] workers to [web] threads\nadded [web] tls\n",
    }

    expect upgrade_to(second, " --renames moved") == CommandResult {}
    expect_undo_restores(mine, first)
    expect run_command("upgrade app v1 --preview") == CommandResult { stdout: mine }
    expect_nothing_to_undo()
  })
}

test "a file that isn't tracked has nothing to undo" with scenarios {
  app.with_files(() => {
    expect_nothing_to_undo()
    expect not io.exists(".app.upconf")
  })
}

test "only the last upgrade can be taken back" with scenarios {
  app.with_tracked_file(() => {
    expect run_command("upgrade app v2").exit_code == 0
    expect upgrade_to("port = 80\nworkers = 8\n").exit_code == 0
    expect_undo_restores(upgraded, v2)
    expect_nothing_to_undo()
    expect run_command("upgrade app v2") == CommandResult {}
    expect_nothing_to_undo()
  })
}

test "other runs don't count as the last upgrade" with scenarios {
  app.with_tracked_file(() => {
    write_file("clash", "port = 8080\n")
    write_file("empty", "")
    expect run_command("upgrade app v2").exit_code == 0
    (command, exit_code) = each(
      ("init app v2", 0),
      ("init app v1", 2),
      ("upgrade app v2", 0),
      ("upgrade app v2 --refresh", 0),
      ("upgrade app v1 --preview", 0),
      ("upgrade app clash", 1),
      ("upgrade app empty", 2),
    )

    expect run_command(command).exit_code == exit_code
    expect_undo_restores(edited, v1)
  })
}

test "an upgrade that changed only the layout, or only the defaults, is taken back" with scenarios {
  app.with_tracked_file(() => {
    write_file("app", "port=81\n")
    (defaults, options, file) = each((v1, " --refresh", "port = 81\n"), (v2, "", "port=81\n"))
    expect upgrade_to(defaults, options).exit_code == 0
    expect_state(file, defaults)
    expect_undo_restores("port=81\n", v1)
  })
}

test "an upgrade that changed only the remembered edits is taken back" with scenarios {
  app.with_tracked_file(() => {
    dropped = "port = 80\nworkers = 2\n"
    write_file("moved", "debug -> verbose\n")
    expect upgrade_to(dropped) == CommandResult {}
    expect upgrade_to(dropped, " --renames moved") == CommandResult {}
    expect_undo_restores(edited, dropped)
    expect upgrade_to("{v1}verbose = no\n")
      == CommandResult { stdout: "left deleted debug\nadded verbose\n" }
  })
}

test "after a mistaken take is undone, the value is mine again, and I'm asked again"
    with scenarios {
  app.with_tracked_file(() => {
    (caught_up, later) = ("port = 81\nworkers = 2\n", "port = 82\nworkers = 2\n")
    expect upgrade_to(caught_up) == CommandResult {}
    for _ in 0..2 {
      expect upgrade_to(later) == blocked_by("conflict in port\n")
      app.answer("take", "port")
      expect upgrade_to(later) == CommandResult { stdout: "updated port\n" }
      expect_state("# ours\n{later}", later)
      expect_undo_restores(edited, caught_up)
    }
  })
}

test "an undo is refused until I take out what I've edited since" with scenarios {
  app.with_tracked_file(() => {
    (defaults, file) = each((v2, upgraded), ("port = 80\nworkers = 2\n", edited))
    expect upgrade_to(defaults).exit_code == 0
    mine = each("port = 80\n", "", "port = 81\nlog = on\n", "port = 81 # why\n", "[broken\n")
    write_file("app", file.replace("port = 81\n", mine))
    expect run_harmless("undo app") == refusal(
      "app was edited after the last upgrade, and an undo could lose that; "
        + "take your edits out, undo, and then make them again"
    )

    write_file("app", file)
    expect_undo_restores(edited, v1)
  })
}

test "after I restore a backup, an undo stops the old values from passing for edits"
    with scenarios {
  app.with_tracked_file(() => {
    first = run_command("upgrade app v2")
    write_file("app", edited)
    expect_undo_restores(edited, v1)
    expect run_command("upgrade app v2") == first
    expect_state(upgraded, v2)
  })
}

test "an undo doesn't bring back a missing file" with scenarios {
  app.with_tracked_file(() => {
    expect run_command("upgrade app v2").exit_code == 0
    scenarios.remove_file("app")
    expect run_harmless("undo app") == refusal("\"app\": no such file or folder")
  })
}

test "an undo is refused while the file is open for writing, if there's anything to undo"
    with scenarios {
  app.with_tracked_file(() => {
    has_upgraded = each(false, true)
    if has_upgraded { expect run_command("upgrade app v2").exit_code == 0 }
    editor = io.open_to_write("app")
    expect run_harmless("undo app") == refusal(
      if has_upgraded {
        "a program has app open for writing; try again once it has finished"
      } else {
        "there's nothing to undo for app"
      }
    )

    editor.sync()
  })
}

test "an undo leaves alone the answers that no upgrade has used" with scenarios {
  app.with_tracked_file(() => {
    expect run_command("upgrade app v2").exit_code == 0
    expect upgrade_to("port = 8080\n") == blocked_by("conflict in port\n")
    app.answer("take", "port")
    list = read_file(app.list_path())
    expect_undo_restores(edited, v1)
    expect read_file(app.list_path()) == list
  })
}

test "an undo and another run at once act as if one ran after the other" with scenarios {
  app.with_tracked_file(() => {
    write_file("v3", "port = 80\nworkers = 8\n")
    expect run_command("upgrade app v2").exit_code == 0
    other = each("undo app", "upgrade app v3", "upgrade app v2 --preview", "init app v2")
    (first, second) = each(("undo app", other), (other, "undo app"))
    check_concurrent(first, second)
  })
}
