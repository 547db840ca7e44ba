// Edits that are made while an upgrade or an undo is running.
import io
import sim
import server/scenarios { CommandResult, read_file, run_command, write_file }
import ../harness { undone }
import ./busy_file { busy_new, with_answered_file }
import ./setup { app, at_v1, at_v2, at_v3, v1, v2, with_upgraded_file }

// Runs the command while an editor has emptied the file, and has written only its first line again.
fn run_during_save(command: Str) -> CommandResult {
  whole = app.live()
  editor = io.open_to_write("etc/app")
  editor.resize(whole.bytes.find_or_end('\n') + 1)
  result = run_command(command)
  editor.write_at(0, whole)
  result
}

test "an edit during an upgrade is never lost in silence" with scenarios {
  app.with_tracked_file(() => {
    operation = each(1..=150)
    (result, edit_made) = sim.pause_at_file_operation(
      operation,
      1m,
      () => run_command("upgrade etc/app v2"),
      _ => write_file("etc/app", app.live().replace("81", "82")),
    )

    if operation == 150 { expect edit_made is none }  // So no operation was left out.
    if edit_made is none { return }

    if read_file("etc/.app.upconf-late-edit") is some(set_aside) {
      expect set_aside == at_v1.replace("81", "82")
      expect result.exit_code == 2 and result.stderr.contains("etc/.app.upconf-late-edit")
      expect run_command("upgrade etc/app v3") == result
      write_file("etc/app", app.live().replace("81", "82"))
      scenarios.remove_file("etc/.app.upconf-late-edit")
    }

    expect run_command("upgrade etc/app v3").exit_code == 0
    expect app.live() == at_v3.replace("81", "82")
  })
}

test "an edit during an undo is never lost in silence" with scenarios {
  with_upgraded_file(true, () => {
    operation = each(1..=150)
    (result, edit_made) = sim.pause_at_file_operation(
      operation,
      1m,
      () => run_command("undo etc/app"),
      _ => write_file("etc/app", app.live().replace("81", "82")),
    )

    if operation == 150 { expect edit_made is none }  // So no operation was left out.
    if edit_made is none { return }

    if read_file("etc/.app.upconf-late-edit") is some(set_aside) {
      expect set_aside == at_v2.replace("81", "82")
      expect result.exit_code == 2 and result.stderr.contains("etc/.app.upconf-late-edit")
      scenarios.remove_file("etc/.app.upconf-late-edit")
      expect (app.live(), app.remembered()) == (at_v1, v1)
    } else {
      (file, defaults) = if result == undone() { (at_v1, v1) } else { (at_v2, v2) }
      expect (app.live(), app.remembered()) == (file.replace("81", "82"), defaults)
    }
  })
}

test "an edit in the last instant is set aside, even if a crash follows the swap" with scenarios {
  app.with_tracked_file(() => {
    _ = simulate(() => run_command("upgrade etc/app v2"))
    if app.live() != at_v2 or not app.is_pending() { return }

    // Nothing has looked at the displaced file yet, so this is as if it was edited before the swap.
    late = at_v1.replace("81", "82")
    write_file(app.draft_path(), late)
    result = run_command("defaults etc/app")
    expect read_file("etc/.app.upconf-late-edit") == late
    expect result.exit_code == 2 and result.stderr.contains("etc/.app.upconf-late-edit")
    scenarios.remove_file("etc/.app.upconf-late-edit")
    expect (app.live(), app.remembered()) == (at_v2, v2)
  })
}

test "a file that's half saved isn't taken to have lost its settings" with scenarios {
  app.with_tracked_file(() => {
    write_file("more_workers", v1.replace("2", "4"))
    expect run_during_save("upgrade etc/app more_workers").exit_code == 2
    expect app.remembered() == v1
    expect run_command("upgrade etc/app more_workers").exit_code == 0
    expect app.live() == at_v1.replace("2", "4")
  })
}

test "a file that's half saved doesn't cost me my answers" with scenarios {
  with_answered_file(true, () => {
    write_file("etc/app", "log = b\n" + app.live().replace("log = b\n", ""))
    write_file("other", busy_new.replace("log = b", "log = c"))
    list = read_file(app.list_path())
    expect run_during_save("upgrade etc/app other --renames moved").exit_code == 2
    expect read_file(app.list_path()) == list
  })
}
