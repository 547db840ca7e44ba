// A record that another tool has changed.
import io
import server/scenarios { read_file, run_command, write_file }
import ./setup { app, at_v3, expect_damage_is_refused }

// What another tool may do to a file. A position wraps around at the file's end.
type Damage =
  | overwrite(at: u16, byte: u8)
  | insert(at: u16, text: List<u8>)
  | jump(from: u16, to: u16)  // leaves a part out, or repeats it
  | cut_off(at: u16)
  | append(text: List<u8>)
  | replace_all(like_at: u16, byte: u8)

fn Damage.done_to(self, file: [u8]) -> List<u8> {
  match self {
    :overwrite(at, byte) => concat([file[..at % file.size], [byte], file[at % file.size + 1..]])
    :insert(at, text) => concat([file[..at % file.size], text, file[at % file.size..]])
    :jump(from, to) => concat([file[..from % file.size], file[to % file.size..]])
    :cut_off(at) => file[..at % file.size]
    :append(text) => concat([file, text])
    :replace_all(like_at, byte) => file.replace([file[like_at % file.size]], [byte])
  }
}

test "a search and replace over the folder doesn't make me lose an edit" with scenarios {
  app.with_files(() => {
    write_file("hosts", "host = 10.0.0.1\n")
    write_file("etc/app", "host = 10.0.0.1\n")
    expect run_command("init etc/app hosts").exit_code == 0
    write_file("etc/app", "host = 10.0.0.7\n")
    write_file(app.record_path(), app.record().replace("10.0.0.1", "10.0.0.7"))
    result = run_command("upgrade etc/app hosts")
    expect app.live() == "host = 10.0.0.7\n"
    expect result.exit_code == 2 and result.stderr.contains("record is damaged")
  })
}

test "whatever is done to the record, every command refuses it and changes nothing" (
  damages: List<Damage>,
) with scenarios {
  app.with_tracked_file(() => {
    record = app.record()
    for damage in damages {
      if damage.done_to(record) != record { expect_damage_is_refused(damage.done_to(record)) }
    }
  })
}

test "a damaged record is refused at any stage of an upgrade, until it's restored" with scenarios {
  set_time_limit(120s)
  app.on_each_disk().with_tracked_file(() => {
    _ = simulate(() => run_command("upgrade etc/app v2"))

    // A power cut may still follow, and would itself empty a draft that the kill left unsynced.
    if read_file(app.draft_path()) is some(draft) { io.save("etc/.app.upconf-draft", draft) }
    record = app.record()
    expect_damage_is_refused(record.replace("port = 80", "port = 81"))
    write_file(app.record_path(), record)
    expect run_command("upgrade etc/app v3").exit_code == 0
    expect app.live() == at_v3
  })
}
