// Kills, power cuts and disk errors during an init or an upgrade.
import server/scenarios { CommandResult, check_all_or_nothing, run_command, write_file }
import ./busy_file {
  at_busy_later, at_busy_new, at_busy_old, busy_new, busy_old, busy_upgrade,
  expect_new_edits_are_remembered, later_upgrade, with_answered_file, with_busy_file,
}
import ./setup { app, at_v1, at_v2, at_v3, v1, v2, v3 }

test "whatever fails, init happens or it doesn't" with scenarios {
  app.with_files(() => check_all_or_nothing("init etc/app v1", reads: ["defaults etc/app"]))
}

test "whatever fails, running the upgrade again finishes it" with scenarios {
  app.on_each_disk().with_tracked_file(() => {
    check_all_or_nothing("upgrade etc/app v2", reads: ["defaults etc/app"])
  })
}

test "whatever fails, the file and its defaults are both old or both new" with scenarios {
  app.on_each_disk().with_tracked_file(() => {
    result = simulate(() => run_command("upgrade etc/app v2"))
    if result.exit_code == 0 { expect app.live() == at_v2 }
    expect [(at_v1, v1), (at_v2, v2)].any(
      ((file, defaults)) => app.live() == file and app.remembered() == defaults
    )

    // Recovery has made that state durable.
    before = (app.live(), app.remembered())
    scenarios.power_loss()
    expect (app.live(), app.remembered()) == before
  })
}

test "an edit after a crash doesn't confuse the next upgrade" with scenarios {
  app.on_each_disk().with_tracked_file(() => {
    _ = simulate(() => run_command("upgrade etc/app v2"))
    write_file("etc/app", app.live().replace("81", "82"))
    expect run_command("upgrade etc/app v3").exit_code == 0
    expect (app.live(), app.remembered()) == (at_v3.replace("81", "82"), v3)
  })
}

test "an edit that puts the old values back after a crash is still an edit" with scenarios {
  app.on_each_disk().with_tracked_file(() => {
    _ = simulate(() => run_command("upgrade etc/app v2"))
    had_landed = app.live() == at_v2
    write_file("etc/app", at_v1)
    expect run_command("upgrade etc/app v2").exit_code == 0
    expect app.live() == if had_landed { at_v1 } else { at_v2 }
  })
}

test "whatever fails, a conflict leaves the file and its defaults alone" with scenarios {
  app.with_tracked_file(() => {
    write_file("clash", "port = 8080\nworkers = 4\n")
    expect simulate(() => run_command("upgrade etc/app clash")).exit_code != 0
    expect app.live() == at_v1 and app.remembered() == v1
  })
}

test "whatever fails, an edit that the new defaults hide is remembered with them" with scenarios {
  app.with_tracked_file(() => {
    write_file("caught_up", at_v1)
    _ = simulate(() => run_command("upgrade etc/app caught_up"))
    expect app.live() == at_v1 and [v1, at_v1].has(app.remembered())

    // A repeated init mustn't forget it either.
    write_file("current", app.remembered())
    expect run_command("init etc/app current").exit_code == 0
    write_file("later", "port = 82\nworkers = 2\ndebug = yes\n")
    expect run_command("upgrade etc/app later").stdout == "conflict in port\n"
    app.answer("keep", "port")
    expect run_command("upgrade etc/app later").exit_code == 0
    expect app.live() == at_v1
  })
}

test "whatever fails, running an answered upgrade again finishes it" with scenarios {
  with_answered_file(each(true, false), () => {
    check_all_or_nothing(busy_upgrade, reads: ["defaults etc/app"])
    expect (app.live(), app.remembered()) == (at_busy_new, busy_new)
    expect_new_edits_are_remembered()
  })
}

test "whatever fails, the remembered edits advance with the file" with scenarios {
  with_answered_file(each(true, false), () => {
    result = simulate(() => run_command(busy_upgrade))
    if result.exit_code == 0 or app.live() != at_busy_old {
      expect (app.live(), app.remembered()) == (at_busy_new, busy_new)
      expect_new_edits_are_remembered()
    } else {
      // The answer about `threads` still fits, but `take` was for another default of `port`.
      expect app.remembered() == busy_old
      expect run_command(later_upgrade).stdout == "conflict in port\nconflict in log\n"
      app.answer("take", "port")
      app.answer("keep", "log")
      expect run_command(later_upgrade).exit_code == 0
      expect app.live() == at_busy_later
    }
  })
}

test "a preview after a crash shows what the rerun writes" with scenarios {
  with_answered_file(true, () => {
    _ = simulate(() => run_command(busy_upgrade))
    before = app.live()
    expect run_command("{busy_upgrade} --preview") == CommandResult { stdout: at_busy_new }
    expect (app.live(), app.remembered())
      == (before, if before == at_busy_old { busy_old } else { busy_new })
    expect run_command(busy_upgrade).exit_code == 0
    expect app.live() == at_busy_new
  })
}

test "an answer that a crash left behind doesn't give up a later edit" with scenarios {
  with_answered_file(each(true, false), () => {
    _ = simulate(() => run_command(busy_upgrade))
    had_landed = app.live() == at_busy_new
    edited = app.live().replace(if had_landed { "82" } else { "81" }, "99")
    write_file("etc/app", edited)
    result = run_command(busy_upgrade)
    expect (result.exit_code, result.stdout)
      == if had_landed { (0, "") } else { (1, "conflict in port\n") }
    expect app.live() == edited
  })
}

test "whatever fails, a half-answered upgrade keeps the file and the answer" with scenarios {
  with_busy_file(true, () => {
    app.answer("take", "port")

    // This changes the other conflict, so the list has to be written again.
    edited = at_busy_old.replace("workers = 1", "workers = 3")
    write_file("etc/app", edited)
    expect simulate(() => run_command(busy_upgrade)).exit_code != 0
    expect (app.live(), app.remembered()) == (edited, busy_old)
    expect run_command(busy_upgrade).stdout == "conflict in [pool] threads\n"
  })
}
