// Kills, power cuts and disk errors around an undo.
import io
import server/scenarios { check_all_or_nothing, run_command, write_file }
import ../harness { undone }
import ./busy_file {
  at_busy_new, at_busy_old, busy_new, busy_old, busy_upgrade, expect_new_edits_are_remembered,
  with_answered_file,
}
import ./setup { app, at_v1, at_v2, at_v3, nothing_to_undo, v1, v2, v3, with_upgraded_file }

test "whatever fails, running the undo again finishes it" with scenarios {
  with_upgraded_file(each(true, false), () => {
    check_all_or_nothing("undo etc/app", reads: ["defaults etc/app"])
    expect (app.live(), app.remembered()) == (at_v1, v1)
  })
}

test "whatever fails, an upgrade can be taken back just if it went through" with scenarios {
  with_upgraded_file(each(true, false), () => {
    _ = simulate(() => run_command("upgrade etc/app v3"))
    had_landed = app.live() == at_v3
    expect run_command("undo etc/app") == undone()
    expect (app.live(), app.remembered()) == if had_landed { (at_v2, v2) } else { (at_v1, v1) }
  })
}

test "whatever fails, the file, its defaults and the remembered edits go back together"
    with scenarios {
  with_answered_file(each(true, false), () => {
    first = run_command(busy_upgrade)
    result = simulate(() => run_command("undo etc/app"))
    if result.exit_code == 0 or app.live() != at_busy_new {
      expect (app.live(), app.remembered()) == (at_busy_old, busy_old)
      expect run_command("undo etc/app") == nothing_to_undo()

      // `port` is only a conflict if it's a remembered edit again.
      expect run_command(busy_upgrade).stdout == "conflict in port\nconflict in [pool] threads\n"
      app.answer("take", "port")
      app.answer("keep", "[pool] threads")
      expect run_command(busy_upgrade) == first
    }

    expect (app.live(), app.remembered()) == (at_busy_new, busy_new)
    expect_new_edits_are_remembered()
  })
}

test "an edit after a crash in an undo doesn't confuse the next upgrade" with scenarios {
  with_upgraded_file(each(true, false), () => {
    _ = simulate(() => run_command("undo etc/app"))
    edited = app.live().replace("81", "82")
    write_file("etc/app", edited)
    expect run_command("undo etc/app").exit_code == 2 and app.live() == edited
    expect run_command("upgrade etc/app v3").exit_code == 0
    expect (app.live(), app.remembered()) == (at_v3.replace("81", "82"), v3)
  })
}

test "whatever fails, the answers that an upgrade used don't come back with its undo"
    with scenarios {
  with_answered_file(true, () => {
    _ = simulate(() => run_command(busy_upgrade))
    if app.live() != at_busy_new { return }

    expect run_command("undo etc/app") == undone()
    expect run_command(busy_upgrade).stdout == "conflict in port\nconflict in [pool] threads\n"
  })
}

test "an undo that's cut short doesn't bring back the answers that a crash left" with scenarios {
  with_answered_file(true, () => {
    list = io.read("etc/.app.upconf/conflicts")
    expect run_command(busy_upgrade).exit_code == 0
    io.save("etc/.app.upconf/conflicts", list)  // As a crash just after the swap leaves it.
    _ = simulate(() => run_command("undo etc/app"))
    if app.live() != at_busy_old { return }

    expect run_command(busy_upgrade).stdout == "conflict in port\nconflict in [pool] threads\n"
  })
}
