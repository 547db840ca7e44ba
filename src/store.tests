// These tests interrupt the real main, and edit the file behind its back.
import sim
import server/scenarios { check_all_or_nothing, main_host, read_file, run_command, write_file }
import ./main as program

const v1 = "port = 80\nworkers = 2\ndebug = no\n"
const v2 = "port = 80\nworkers = 4\ndebug = no\ncache = 1\n"
const v3 = "port = 80\nworkers = 8\ndebug = no\ncache = 2\n"
const at_v1 = "port = 81\nworkers = 2\n"
const at_v2 = "port = 81\nworkers = 4\ncache = 1\n"
const at_v3 = "port = 81\nworkers = 8\ncache = 2\n"

fn with_files(scene: fn()) {
  files = [("etc/app", at_v1.bytes), ("v1", v1.bytes), ("v2", v2.bytes), ("v3", v3.bytes)]
  scenarios.run(program.main, autostart: false, files: files, scene)
}

fn with_tracked_file(can_swap: Bool, scene: fn()) {
  with_files(() => {
    main_host().edit_disk(disk => disk.supports_swaps = can_swap)
    expect run_command("init etc/app v1").exit_code == 0
    scene()
  })
}

fn live() -> Text { read_file("etc/app") else panic("the live file is gone") }

fn remembered() -> Text {
  result = run_command("defaults etc/app")
  expect result.exit_code == 0
  result.stdout
}

test "whatever fails, init happens or it doesn't" with scenarios {
  with_files(() => check_all_or_nothing("init etc/app v1", reads: ["defaults etc/app"]))
}

test "whatever fails, running the upgrade again finishes it" with scenarios {
  with_tracked_file(each(true, false), () => {
    check_all_or_nothing("upgrade etc/app v2", reads: ["defaults etc/app"])
  })
}

test "whatever fails, the file and its defaults are both old or both new" with scenarios {
  with_tracked_file(each(true, false), () => {
    result = simulate(() => run_command("upgrade etc/app v2"))
    if result.exit_code == 0 { expect live() == at_v2 }
    expect [(at_v1, v1), (at_v2, v2)].any(
      ((file, defaults)) => live() == file and remembered() == defaults
    )

    // Recovery has made that state durable.
    before = (live(), remembered())
    scenarios.power_loss()
    expect (live(), remembered()) == before
  })
}

test "an edit after a crash doesn't confuse the next upgrade" with scenarios {
  with_tracked_file(each(true, false), () => {
    _ = simulate(() => run_command("upgrade etc/app v2"))
    write_file("etc/app", live().replace("81", "82"))
    expect run_command("upgrade etc/app v3").exit_code == 0
    expect (live(), remembered()) == (at_v3.replace("81", "82"), v3)
  })
}

test "an edit that puts the old values back after a crash is still an edit" with scenarios {
  with_tracked_file(each(true, false), () => {
    _ = simulate(() => run_command("upgrade etc/app v2"))
    had_landed = live() == at_v2
    write_file("etc/app", at_v1)
    expect run_command("upgrade etc/app v2").exit_code == 0
    expect live() == if had_landed { at_v1 } else { at_v2 }
  })
}

test "removing the draft that a crash left doesn't confuse the next upgrade" with scenarios {
  with_tracked_file(true, () => {
    _ = simulate(() => run_command("upgrade etc/app v2"))
    if read_file("etc/.app.upconf-draft") is not none {
      scenarios.remove_file("etc/.app.upconf-draft")
    }

    expect run_command("upgrade etc/app v3").exit_code == 0
    expect live() == at_v3
  })
}

test "an edit during an upgrade is never lost in silence" with scenarios {
  with_tracked_file(true, () => {
    operation = each(1..=150)
    (result, edit_made) = sim.pause_at_file_operation(
      operation,
      1m,
      () => run_command("upgrade etc/app v2"),
      _ => write_file("etc/app", live().replace("81", "82")),
    )

    if operation == 150 { expect edit_made is none }  // So no operation was left out.
    if edit_made is none { return }

    if read_file("etc/.app.upconf-late-edit") is some(set_aside) {
      expect set_aside == at_v1.replace("81", "82")
      expect result.exit_code == 2 and result.stderr.contains("etc/.app.upconf-late-edit")
      expect run_command("upgrade etc/app v3") == result
      write_file("etc/app", live().replace("81", "82"))
      scenarios.remove_file("etc/.app.upconf-late-edit")
    }

    expect run_command("upgrade etc/app v3").exit_code == 0
    expect live() == at_v3.replace("81", "82")
  })
}

test "whatever fails, a conflict leaves the file and its defaults alone" with scenarios {
  with_tracked_file(true, () => {
    write_file("clash", "port = 8080\nworkers = 4\n")
    expect simulate(() => run_command("upgrade etc/app clash")).exit_code != 0
    expect live() == at_v1 and remembered() == v1
  })
}
