// Records that earlier versions saved.
import bytes
import server/scenarios { CommandResult, run_command, write_file }
import ../checksum
import ../harness { undone }
import ../record_format { Baseline, Record, decode, unhex }
import ./setup { app, at_v1, at_v2, expect_damage_is_refused, nothing_to_undo, v1, v2 }

// The program saved these before there were checksums: after `init`, and just before the swap of an
// upgrade to v2.
fn old_record(is_pending: Bool) -> List<u8> {
  start = concat([unhex("82ba7583e6822622e19a5821"), v1, unhex("60")])
  if not is_pending { return start + unhex("e0") }
  concat([
    start,
    unhex("85c60d3b352f9649a35ed1820507b2ae1a344098621b1d183e6b1b65b91a300056"),
    at_v1,
    unhex("5820"),
    at_v2,
    unhex("822622e19a582b"),
    v2,
    unhex("60"),
  ])
}

// Saves a record with defaults that only an earlier version would have accepted.
fn remember_as_before(defaults: Str) {
  record = Record { baseline: Baseline { defaults: defaults.bytes } }
  write_file(app.record_path(), bytes.encode(record))
}

test "a record that has any one byte changed or lost doesn't pass for an old one" {
  record = decode(old_record(each(false, true))) else panic("the record is damaged")
  saved = checksum.wrap(bytes.encode(record))
  expect decode(saved) == record
  for at, was in saved {
    for damaged in [saved[..at], saved[at + 1..]] { expect decode(damaged) is none }
    expect decode(concat([saved[..at], saved[at + 1..]])) is none
    for byte in 0..256 {
      if byte != was {
        expect decode(concat([saved[..at], [u8(byte)], saved[at + 1..]])) is none
      }
    }
  }
}

test "an old record opens, and is guarded from its next save" with scenarios {
  app.with_tracked_file(() => {
    write_file(app.record_path(), old_record(is_pending: false))
    expect app.remembered() == v1
    expect run_command(
      each("init etc/app v1", "upgrade etc/app v1", "upgrade etc/app v2")
    ).exit_code == 0
    expect_damage_is_refused(app.record().replace("port = 80", "port = 81"))
  })
}

test "an upgrade that an old record left pending is recovered, and then guarded" with scenarios {
  app.with_tracked_file(() => {
    (file, draft, defaults) = each((at_v1, at_v2, v1), (at_v2, at_v1, v2))
    write_file(app.record_path(), old_record(is_pending: true))
    write_file("etc/app", file)
    write_file(app.draft_path(), draft)
    expect (app.remembered(), app.live()) == (defaults, file)
    expect run_command("undo etc/app") == nothing_to_undo()
    expect_damage_is_refused(app.record().replace("port = 80", "port = 81"))
  })
}

test "an upgrade from before there was an undo can't be taken back, but the next one can"
    with scenarios {
  app.with_tracked_file(() => {
    // The version before `undo` saved this, after its upgrade to v2.
    start = unhex("82ba7583e6822622e19a582b")
    write_file(app.record_path(), concat(["crc64:", start, v2, unhex("60e036ead2831751d35c")]))
    write_file("etc/app", at_v2)
    expect run_command("undo etc/app") == nothing_to_undo()
    expect run_command("upgrade etc/app v2") == CommandResult {}
    expect run_command("undo etc/app") == nothing_to_undo()

    expect run_command("upgrade etc/app v3").exit_code == 0
    expect run_command("undo etc/app") == undone()
    expect (app.live(), app.remembered()) == (at_v2, v2)
  })
}

test "a remembered line that has come to end in a backslash doesn't stop upgrades" with scenarios {
  app.with_tracked_file(() => {
    line = "dir = x #or C:\\\n"
    remember_as_before(v1 + line)
    write_file("etc/app", at_v1 + line)
    expect run_command("upgrade etc/app v2").stderr.contains("etc/app:3: a value can't end in")

    write_file("etc/app", at_v1)
    write_file("next", v2 + line)
    expect run_command("upgrade etc/app next").stderr.contains("next:5: a value can't end in")
    expect run_command("upgrade etc/app v2").exit_code == 0
    expect (app.live(), app.remembered()) == (at_v2, v2)
  })
}

test "my file and the defaults that are already remembered may repeat a header" with scenarios {
  app.with_tracked_file(() => {
    remember_as_before("[s]\na = 1\n[s]\nb = 1\n")
    write_file("etc/app", "[s]\na = 3\n[s]\nb = 1\n")
    write_file("next", "[s]\na = 1\nb = 2\n")
    expect run_command("upgrade etc/app next") == CommandResult { stdout: "updated [s] b\n" }
    expect app.live() == "[s]\na = 3\n[s]\nb = 2\n"
  })
}
