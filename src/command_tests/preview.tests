// An upgrade with --preview.
import server/scenarios { CommandResult, check_concurrent, read_file, run_command, write_file }
import ./setup { app, blocked_by, edited, preview_blocked_by, run_harmless, two_routes, upgraded }

test "a preview prints the file in place of the report" with scenarios {
  app.with_tracked_file(() => {
    expect run_harmless("upgrade app v2 --preview") == CommandResult { stdout: upgraded }
    expect run_harmless("upgrade app v1 --preview") == CommandResult { stdout: edited }
  })
}

test "a flag may be repeated" with scenarios {
  app.with_tracked_file(() => {
    expect run_harmless("upgrade app v2 --preview --preview") == CommandResult { stdout: upgraded }
  })
}

test "a preview writes no list of conflicts, and doesn't use up my answers" with scenarios {
  app.with_tracked_file(() => {
    write_file("v3", "port = 8080\n")
    write_file("v4", "port = 9090\n")
    expect run_harmless("upgrade app v3 --preview") == preview_blocked_by("conflict in port\n")
    expect run_command("upgrade app v3") == blocked_by("conflict in port\n")
    app.answer("take", "port")
    expect run_harmless("upgrade app v4 --preview") == preview_blocked_by("conflict in port\n")
    expect run_harmless("upgrade app v3 --preview")
      == CommandResult { stdout: "# ours\nport = 8080\n" }
    expect run_command("upgrade app v3").exit_code == 0
    expect read_file("app") == "# ours\nport = 8080\n"
  })
}

test "a preview is refused as the upgrade would be" with scenarios {
  app.with_tracked_file(() => {
    write_file("next", each("", "[web\n", two_routes))
    result = run_harmless("upgrade app next --preview")
    expect result.exit_code == 2 and result == run_command("upgrade app next")
  })
}

test "a preview during an upgrade sees all of it or none" with scenarios {
  app.with_tracked_file(() => check_concurrent("upgrade app v2", "upgrade app v1 --preview"))
}
