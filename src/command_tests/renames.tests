// An upgrade with a list of renames.
import server/scenarios { CommandResult, read_file, run_command, write_file }
import ../harness { refusal }
import ./setup { app, blocked_by, edited, expect_state, run_harmless, upgrade_to, v1 }

test "an upgrade follows renames, and following them again does nothing" with scenarios {
  app.with_tracked_file(() => {
    write_file("v3", "threads = 4\n[net]\nlisten = 80\nverbose = no\n")
    write_file("moved", "port -> [net] listen\nworkers -> threads\ndebug -> [net] verbose\n")
    expect run_command("upgrade app v3 --renames moved") == CommandResult {
      stdout: "renamed workers to threads\nupdated threads\nrenamed port to [net] listen\n",
    }

    expect run_command("upgrade app v3 --renames moved") == CommandResult {}
    expect read_file("app") == "threads = 4\n\n[net]\n# ours\nlisten = 81\n"
  })
}

test "settings that are folded together can all be kept" with scenarios {
  app.with_tracked_file(() => {
    write_file("v3", "workers = 2\n")
    write_file("moved", "port -> workers\n")
    expect run_command("upgrade app v3 --renames moved") == blocked_by("conflict in workers\n")
    expect scenarios.holds(
      read_file(app.list_path()),
      "    renamed from port\n    several settings",
    )
    app.answer("keep", "workers")
    expect run_command("upgrade app v3 --renames moved").exit_code == 0
    expect read_file("app") == "# ours\nworkers = 81\nworkers = 2\n"
  })
}

test "a rename doesn't silently bring back a setting that I deleted and the package dropped"
    with scenarios {
  app.with_tracked_file(() => {
    expect upgrade_to("port = 80\nworkers = 2\n") == CommandResult {}
    write_file("moved", "workers -> debug\n")
    expect upgrade_to("port = 80\ndebug = 2\n", " --renames moved")
      == blocked_by("conflict in debug\n")
    expect read_file("app") == edited
  })
}

test "a bad list of renames stops the upgrade" with scenarios {
  app.with_tracked_file(() => {
    write_file("moved", "\nport -> listen\n")
    expect run_command("upgrade app v2 --renames moved")
      == refusal("moved:2: the old name is still in the new defaults")
    expect_state(edited, v1)
  })
}

test "a second list of renames is refused, so that it can't cancel the first" with scenarios {
  app.with_tracked_file(() => {
    write_file("v3", "port = 80\nthreads = 2\nverbose = no\n")
    write_file("r1", "debug -> verbose\n")
    write_file("r2", "workers -> threads\n")
    options = each("--renames r1 --renames r2", "--renames=r1 --preview --renames=r1")
    result = run_harmless("upgrade app v3 {options}")
    expect (result.exit_code, result.stdout) == (2, "") and result.stderr.contains("--renames")
  })
}
