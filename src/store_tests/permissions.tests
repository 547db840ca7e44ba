// Who can read the live file and what's remembered about it.
import file_details
import io
import sim
import server/scenarios { main_host, read_file, run_command, write_file }
import ./setup { app, at_v1, at_v2, v2 }

const state_path: Path = "etc/.app.upconf"

fn is_state_private() -> Bool {
  found = file_details.metadata(state_path, follow: false) else panic("there's no state folder")
  found.mode & 0o077 == 0
}

fn access() -> (Int, Int, Int) {
  found = file_details.metadata("etc/app", follow: false) else panic("the live file is gone")
  (found.user, found.group, found.mode)
}

fn give_access(user: u16, group: u16, mode: Int) {
  file_details.chown("etc/app", user, group)
  file_details.chmod("etc/app", mode)
}

test "a conflict doesn't show my password through a state folder that was opened up"
    with scenarios {
  app.with_tracked_file(() => {
    file_details.chmod(state_path, 0o755)  // As a checkout or `chmod -R a+rX` leaves it.
    file_details.chmod("etc/app", 0o600)
    write_file("etc/app", "password = secret\n")
    write_file("clash", "password = none\n")
    expect run_command("upgrade etc/app clash").exit_code == 1
    expect scenarios.holds(read_file("{state_path}/conflicts"), "secret")
    expect is_state_private()
  })
}

test "whatever fails, my values are only ever saved in a private folder" with scenarios {
  app.with_tracked_file(() => {
    file_details.chmod(state_path, each(0o750, 0o701, 0o777))
    write_file("etc/app", at_v1.replace("81", "secret"))
    write_file("next", each(v2, "port = 8080\n"))
    _ = simulate(() => run_command("upgrade etc/app next"))
    for name in io.list_names(state_path) {
      if io.read("{state_path}/{name}").contains("secret") { expect is_state_private() }
    }
  })
}

test "a disk that has no permissions can still be used" with scenarios {
  app.with_files(() => {
    main_host().edit_disk(disk => disk.fixed_mode = 0o755)
    expect run_command("init etc/app v1").exit_code == 0
    expect run_command("upgrade etc/app v2").exit_code == 0
    expect app.live() == at_v2
  })
}

test "a file that I make private while its draft is written stays private" with scenarios {
  app.on_each_disk().with_tracked_file(() => {
    operation = each(1..=150)
    (_, is_in_time) = sim.pause_at_file_operation(
      operation,
      1m,
      () => run_command("upgrade etc/app v2"),
      _ => {
        file_details.chmod("etc/app", 0o600)
        not app.is_pending()
      },
    )

    if operation == 150 { expect is_in_time is none }  // So no operation was left out.
    if is_in_time != true { return }

    expect run_command("upgrade etc/app v2").exit_code == 0
    expect (app.live(), file_details.metadata("etc/app", follow: false)?.mode) == (at_v2, 0o600)
  })
}

test "an upgrade and its undo keep any owner, group and mode" (user: u16, group: u16, bits: u16)
    with scenarios {
  app.on_each_disk().with_tracked_file(() => {
    give_access(user, group, Int(bits & 0o7777) | 0o400)  // The file has to be readable.
    before = access()
    for command in ["upgrade etc/app v2", "undo etc/app"] {
      expect run_command(command).exit_code == 0 and access() == before
    }
  })
}

test "whatever fails, the file keeps its owner, group and mode" with scenarios {
  app.on_each_disk().with_tracked_file(() => {
    give_access(1234, 2345, 0o7750)
    io.sync("etc/app")
    _ = simulate(() => run_command("upgrade etc/app v2"))
    scenarios.power_loss()
    expect access() == (1234, 2345, 0o7750)
    expect run_command("upgrade etc/app v2").exit_code == 0
    expect (app.live(), access()) == (at_v2, (1234, 2345, 0o7750))
  })
}
