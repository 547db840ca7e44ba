// A crash whose draft is then removed or changed.
import io
import server/scenarios { read_file, run_command, write_file }
import ../harness { App }
import ./setup { app, at_v1, at_v2, at_v3, v1, v2 }

fn pair(a: Int, b: Int) -> Text { "a = {a}\nb = {b}\n" }

type DraftFate = left | removed | changed

// Kills an upgrade or an undo that takes both settings from 1 to 2, and then deals with its draft.
// Returns whether that draft was needed to tell how far the run had got.
fn kill_and_tamper(is_undo: Bool, fate: DraftFate) -> Bool {
  (first, second) = if is_undo { (2, 1) } else { (1, 2) }
  for path in ["etc/app", "v1"] { write_file(path, pair(first, first)) }
  write_file("v2", pair(second, second))
  expect run_command("init etc/app v1").exit_code == 0
  if is_undo { expect run_command("upgrade etc/app v2").exit_code == 0 }
  command = if is_undo { "undo etc/app" } else { "upgrade etc/app v2" }
  _ = simulate(only: [:crash], () => run_command(command))
  if read_file(app.draft_path()) is none or fate == :left { return false }

  if fate == :removed {
    scenarios.remove_file(app.draft_path())
  } else {
    write_file(app.draft_path(), "# x\n")
  }

  app.is_pending()
}

test "removing or changing a crash's draft doesn't confuse the next upgrade" with scenarios {
  set_time_limit(120s)
  app.on_each_disk().with_tracked_file(() => {
    replacement: Str? = each(none, "# junk\n", at_v1, at_v2)
    _ = simulate(() => run_command("upgrade etc/app v2"))
    had_landed = app.live() == at_v2
    if read_file(app.draft_path()) is not none {
      match replacement {
        none => scenarios.remove_file(app.draft_path())
        some(text) => write_file(app.draft_path(), text)
      }
    }

    // After the swap the draft is the displaced file, so a change to it is a late edit.
    if run_command("defaults etc/app").exit_code != 0 {
      expect had_landed and read_file("etc/.app.upconf-late-edit") == replacement
      scenarios.remove_file("etc/.app.upconf-late-edit")
    }

    expect app.remembered() == if had_landed { v2 } else { v1 }
    expect run_command("upgrade etc/app v3").exit_code == 0
    expect app.live() == at_v3
  })
}

test "after a kill, a value that I change is asked about, whatever became of the draft"
    with scenarios {
  set_time_limit(120s)
  can_swap = each(true, false)
  (App { ..app, can_swap }).with_files(() => {
    fate = each(DraftFate.all)
    (a, b) = each((2, 1), (2, 2), (2, 7), (1, 1))
    is_evidence_lost = kill_and_tamper(is_undo: each(false, true), fate)
    was = if app.live() == pair(1, 1) { 1 } else { 2 }
    if (a, b) == (was, was) { return }

    // README.md gives these two limits. Each leaves just the files that an innocent history does.
    if is_evidence_lost and fate == :removed {
      if (a, b) == (1, 1) or (not can_swap and a != 1 and b != 1) { return }
    }

    write_file("etc/app", pair(a, b))
    _ = run_command("defaults etc/app")  // This may set a changed draft aside.
    io.remove("etc/.app.upconf-late-edit")

    write_file("v3", pair(3, 3))
    result = run_command("upgrade etc/app v3")
    expect result.exit_code == 1 and app.live() == pair(a, b)
    for (name, value) in [("a", a), ("b", b)] {
      is_asked = result.stdout.contains("conflict in {name}\n")
      if value != was or is_evidence_lost {
        expect is_asked
      } else if can_swap or (a != 1 and b != 1) {
        expect not is_asked
      }
    }
  })
}

test "after a kill, a setting that I bring back with its new default is asked about"
    with scenarios {
  app.with_tracked_file(() => {
    write_file("next", v2.replace("debug = no", "debug = some"))
    _ = simulate(only: [:crash], () => run_command("upgrade etc/app next"))
    if app.live() != at_v1 { return }

    // I had deleted this setting, so the upgrade would only have changed its default.
    io.remove("etc/.app.upconf-draft")
    write_file("etc/app", at_v1 + "debug = some\n")
    write_file("later", v2.replace("debug = no", "debug = all"))
    expect run_command("upgrade etc/app later").stdout == "conflict in debug\n"
  })
}
