// These tests interrupt the real main, and edit the file behind its back.
import sim
import server/scenarios {
  CommandResult, check_all_or_nothing, main_host, read_file, run_command, write_file,
}
import ./harness { App, refusal, undone }
import ./record_format { decode, unhex }

const v1 = "port = 80\nworkers = 2\ndebug = no\n"
const v2 = "port = 80\nworkers = 4\ndebug = no\ncache = 1\n"
const v3 = "port = 80\nworkers = 8\ndebug = no\ncache = 2\n"
const at_v1 = "port = 81\nworkers = 2\n"
const at_v2 = "port = 81\nworkers = 4\ncache = 1\n"
const at_v3 = "port = 81\nworkers = 8\ncache = 2\n"

const app = App { folder: "etc/", text: at_v1, releases: [v1, v2, v3] }

test "whatever fails, init happens or it doesn't" with scenarios {
  app.with_files(() => check_all_or_nothing("init etc/app v1", reads: ["defaults etc/app"]))
}

test "whatever fails, running the upgrade again finishes it" with scenarios {
  app.on_each_disk().with_tracked_file(() => {
    check_all_or_nothing("upgrade etc/app v2", reads: ["defaults etc/app"])
  })
}

test "whatever fails, the file and its defaults are both old or both new" with scenarios {
  app.on_each_disk().with_tracked_file(() => {
    result = simulate(() => run_command("upgrade etc/app v2"))
    if result.exit_code == 0 { expect app.live() == at_v2 }
    expect [(at_v1, v1), (at_v2, v2)].any(
      ((file, defaults)) => app.live() == file and app.remembered() == defaults
    )

    // Recovery has made that state durable.
    before = (app.live(), app.remembered())
    scenarios.power_loss()
    expect (app.live(), app.remembered()) == before
  })
}

test "an edit after a crash doesn't confuse the next upgrade" with scenarios {
  app.on_each_disk().with_tracked_file(() => {
    _ = simulate(() => run_command("upgrade etc/app v2"))
    write_file("etc/app", app.live().replace("81", "82"))
    expect run_command("upgrade etc/app v3").exit_code == 0
    expect (app.live(), app.remembered()) == (at_v3.replace("81", "82"), v3)
  })
}

test "an edit that puts the old values back after a crash is still an edit" with scenarios {
  app.on_each_disk().with_tracked_file(() => {
    _ = simulate(() => run_command("upgrade etc/app v2"))
    had_landed = app.live() == at_v2
    write_file("etc/app", at_v1)
    expect run_command("upgrade etc/app v2").exit_code == 0
    expect app.live() == if had_landed { at_v1 } else { at_v2 }
  })
}

test "removing or changing a crash's draft doesn't confuse the next upgrade" with scenarios {
  set_time_limit(120s)
  app.on_each_disk().with_tracked_file(() => {
    replacement: Str? = each(none, "# junk\n", at_v1, at_v2)
    _ = simulate(() => run_command("upgrade etc/app v2"))
    had_landed = app.live() == at_v2
    if read_file(app.draft_path()) is not none {
      match replacement {
        none => scenarios.remove_file(app.draft_path())
        some(text) => write_file(app.draft_path(), text)
      }
    }

    // After the swap the draft is the displaced file, so a change to it is a late edit.
    if run_command("defaults etc/app").exit_code != 0 {
      expect had_landed and read_file("etc/.app.upconf-late-edit") == replacement
      scenarios.remove_file("etc/.app.upconf-late-edit")
    }

    expect app.remembered() == if had_landed { v2 } else { v1 }
    expect run_command("upgrade etc/app v3").exit_code == 0
    expect app.live() == at_v3
  })
}

fn pair(a: Int, b: Int) -> Text { "a = {a}\nb = {b}\n" }

type DraftFate = left | removed | changed

// Kills an upgrade or an undo that takes both settings from 1 to 2, and then deals with its draft.
// Returns whether that draft was needed to tell how far the run had got.
fn kill_and_tamper(is_undo: Bool, fate: DraftFate) -> Bool {
  (first, second) = if is_undo { (2, 1) } else { (1, 2) }
  for path in ["etc/app", "v1"] { write_file(path, pair(first, first)) }
  write_file("v2", pair(second, second))
  expect run_command("init etc/app v1").exit_code == 0
  if is_undo { expect run_command("upgrade etc/app v2").exit_code == 0 }
  command = if is_undo { "undo etc/app" } else { "upgrade etc/app v2" }
  _ = simulate(only: [:crash], () => run_command(command))
  if read_file(app.draft_path()) is none or fate == :left { return false }

  if fate == :removed {
    scenarios.remove_file(app.draft_path())
  } else {
    write_file(app.draft_path(), "# x\n")
  }

  app.is_pending()
}

test "after a kill, a value that I change is asked about, whatever became of the draft"
    with scenarios {
  set_time_limit(120s)
  can_swap = each(true, false)
  (App { ..app, can_swap }).with_files(() => {
    fate = each(DraftFate.all)
    (a, b) = each((2, 1), (2, 2), (2, 7), (1, 1))
    is_evidence_lost = kill_and_tamper(is_undo: each(false, true), fate)
    was = if app.live() == pair(1, 1) { 1 } else { 2 }
    if (a, b) == (was, was) { return }

    // README.md gives these two limits. Each leaves just the files that an innocent history does.
    if is_evidence_lost and fate == :removed {
      if (a, b) == (1, 1) or (not can_swap and a != 1 and b != 1) { return }
    }

    write_file("etc/app", pair(a, b))
    _ = run_command("defaults etc/app")  // This may set a changed draft aside.
    io.remove("etc/.app.upconf-late-edit")

    write_file("v3", pair(3, 3))
    result = run_command("upgrade etc/app v3")
    expect result.exit_code == 1 and app.live() == pair(a, b)
    for (name, value) in [("a", a), ("b", b)] {
      is_asked = result.stdout.contains("conflict in {name}\n")
      if value != was or is_evidence_lost {
        expect is_asked
      } else if can_swap or (a != 1 and b != 1) {
        expect not is_asked
      }
    }
  })
}

test "after a kill, a setting that I bring back with its new default is asked about"
    with scenarios {
  app.with_tracked_file(() => {
    write_file("next", v2.replace("debug = no", "debug = some"))
    _ = simulate(only: [:crash], () => run_command("upgrade etc/app next"))
    if app.live() != at_v1 { return }

    // I had deleted this setting, so the upgrade would only have changed its default.
    io.remove("etc/.app.upconf-draft")
    write_file("etc/app", at_v1 + "debug = some\n")
    write_file("later", v2.replace("debug = no", "debug = all"))
    expect run_command("upgrade etc/app later").stdout == "conflict in debug\n"
  })
}

test "an edit during an upgrade is never lost in silence" with scenarios {
  app.with_tracked_file(() => {
    operation = each(1..=150)
    (result, edit_made) = sim.pause_at_file_operation(
      operation,
      1m,
      () => run_command("upgrade etc/app v2"),
      _ => write_file("etc/app", app.live().replace("81", "82")),
    )

    if operation == 150 { expect edit_made is none }  // So no operation was left out.
    if edit_made is none { return }

    if read_file("etc/.app.upconf-late-edit") is some(set_aside) {
      expect set_aside == at_v1.replace("81", "82")
      expect result.exit_code == 2 and result.stderr.contains("etc/.app.upconf-late-edit")
      expect run_command("upgrade etc/app v3") == result
      write_file("etc/app", app.live().replace("81", "82"))
      scenarios.remove_file("etc/.app.upconf-late-edit")
    }

    expect run_command("upgrade etc/app v3").exit_code == 0
    expect app.live() == at_v3.replace("81", "82")
  })
}

// Runs the command while an editor has emptied the file, and has written only its first line again.
fn run_during_save(command: Str) -> CommandResult {
  whole = app.live()
  editor = io.open_to_write("etc/app")
  editor.resize(whole.bytes.find_or_end('\n') + 1)
  result = run_command(command)
  editor.write_at(0, whole)
  result
}

test "a file that's half saved isn't taken to have lost its settings" with scenarios {
  app.with_tracked_file(() => {
    write_file("more_workers", v1.replace("2", "4"))
    expect run_during_save("upgrade etc/app more_workers").exit_code == 2
    expect app.remembered() == v1
    expect run_command("upgrade etc/app more_workers").exit_code == 0
    expect app.live() == at_v1.replace("2", "4")
  })
}

test "a file that's half saved doesn't cost me my answers" with scenarios {
  with_answered_file(true, () => {
    write_file("etc/app", "log = b\n" + app.live().replace("log = b\n", ""))
    write_file("other", busy_new.replace("log = b", "log = c"))
    list = read_file(app.list_path())
    expect run_during_save("upgrade etc/app other --renames moved").exit_code == 2
    expect read_file(app.list_path()) == list
  })
}

test "whatever fails, a conflict leaves the file and its defaults alone" with scenarios {
  app.with_tracked_file(() => {
    write_file("clash", "port = 8080\nworkers = 4\n")
    expect simulate(() => run_command("upgrade etc/app clash")).exit_code != 0
    expect app.live() == at_v1 and app.remembered() == v1
  })
}

test "whatever fails, an edit that the new defaults hide is remembered with them" with scenarios {
  app.with_tracked_file(() => {
    write_file("caught_up", at_v1)
    _ = simulate(() => run_command("upgrade etc/app caught_up"))
    expect app.live() == at_v1 and [v1, at_v1].has(app.remembered())

    // A repeated init mustn't forget it either.
    write_file("current", app.remembered())
    expect run_command("init etc/app current").exit_code == 0
    write_file("later", "port = 82\nworkers = 2\ndebug = yes\n")
    expect run_command("upgrade etc/app later").stdout == "conflict in port\n"
    app.answer("keep", "port")
    expect run_command("upgrade etc/app later").exit_code == 0
    expect app.live() == at_v1
  })
}

// The upgrade from `busy_old` to `busy_new` has a bit of everything:
// - `port` is a remembered edit, which is given up with `take`.
// - `workers` is renamed into another section, and kept with `keep`.
// - `debug` is a remembered deletion, which is renamed.
// - `log` is an edit that the defaults catch up with, so it has to be remembered from now on.
const busy_first = "port = 80\nworkers = 2\ndebug = no\nlog = a\n"
const busy_old = "port = 81\nworkers = 2\nlog = a\n"
const busy_new = "port = 82\nlog = b\n[pool]\nthreads = 4\n"
const busy_later = "port = 83\nlog = c\nverbose = yes\n[pool]\nthreads = 4\n"
const at_busy_old = "port = 81 # proxy\n# small box\nworkers = 1\nlog = b\n"
const at_busy_new = "port = 82 # proxy\nlog = b\n\n[pool]\n# small box\nthreads = 1\n"
const at_busy_later = "port = 83 # proxy\nlog = b\n\n[pool]\n# small box\nthreads = 1\n"
const busy_upgrade = "upgrade etc/app new --renames moved"
const later_upgrade = "upgrade etc/app later --renames moved"

// Sets that upgrade up, as far as its two conflicts.
fn with_busy_file(can_swap: Bool, scene: fn()) {
  (App { ..app, can_swap }).with_files(() => {
    write_file("etc/app", at_busy_old)
    write_file("first", busy_first)
    write_file("old", busy_old)
    write_file("new", busy_new)
    write_file("later", busy_later)
    write_file("moved", "workers -> [pool] threads\ndebug -> verbose\n")
    expect run_command("init etc/app first").exit_code == 0
    expect run_command("upgrade etc/app old").exit_code == 0
    expect run_command(busy_upgrade).stdout == "conflict in port\nconflict in [pool] threads\n"
    scene()
  })
}

fn with_answered_file(can_swap: Bool, scene: fn()) {
  with_busy_file(can_swap, () => {
    app.answer("take", "port")
    app.answer("keep", "[pool] threads")
    scene()
  })
}

// Only a later upgrade shows which edits are remembered: `log` and `verbose`, and no longer `port`.
fn expect_new_edits_are_remembered() {
  expect run_command(later_upgrade).stdout == "conflict in log\n"
  app.answer("keep", "log")
  expect run_command(later_upgrade).exit_code == 0
  expect app.live() == at_busy_later
}

test "whatever fails, running an answered upgrade again finishes it" with scenarios {
  with_answered_file(each(true, false), () => {
    check_all_or_nothing(busy_upgrade, reads: ["defaults etc/app"])
    expect (app.live(), app.remembered()) == (at_busy_new, busy_new)
    expect_new_edits_are_remembered()
  })
}

test "whatever fails, the remembered edits advance with the file" with scenarios {
  with_answered_file(each(true, false), () => {
    result = simulate(() => run_command(busy_upgrade))
    if result.exit_code == 0 or app.live() != at_busy_old {
      expect (app.live(), app.remembered()) == (at_busy_new, busy_new)
      expect_new_edits_are_remembered()
    } else {
      // The answer about `threads` still fits, but `take` was for another default of `port`.
      expect app.remembered() == busy_old
      expect run_command(later_upgrade).stdout == "conflict in port\nconflict in log\n"
      app.answer("take", "port")
      app.answer("keep", "log")
      expect run_command(later_upgrade).exit_code == 0
      expect app.live() == at_busy_later
    }
  })
}

test "a preview after a crash shows what the rerun writes" with scenarios {
  with_answered_file(true, () => {
    _ = simulate(() => run_command(busy_upgrade))
    before = app.live()
    expect run_command("{busy_upgrade} --preview") == CommandResult { stdout: at_busy_new }
    expect (app.live(), app.remembered())
      == (before, if before == at_busy_old { busy_old } else { busy_new })
    expect run_command(busy_upgrade).exit_code == 0
    expect app.live() == at_busy_new
  })
}

test "an answer that a crash left behind doesn't give up a later edit" with scenarios {
  with_answered_file(each(true, false), () => {
    _ = simulate(() => run_command(busy_upgrade))
    had_landed = app.live() == at_busy_new
    edited = app.live().replace(if had_landed { "82" } else { "81" }, "99")
    write_file("etc/app", edited)
    result = run_command(busy_upgrade)
    expect (result.exit_code, result.stdout)
      == if had_landed { (0, "") } else { (1, "conflict in port\n") }
    expect app.live() == edited
  })
}

test "whatever fails, a half-answered upgrade keeps the file and the answer" with scenarios {
  with_busy_file(true, () => {
    app.answer("take", "port")

    // This changes the other conflict, so the list has to be written again.
    edited = at_busy_old.replace("workers = 1", "workers = 3")
    write_file("etc/app", edited)
    expect simulate(() => run_command(busy_upgrade)).exit_code != 0
    expect (app.live(), app.remembered()) == (edited, busy_old)
    expect run_command(busy_upgrade).stdout == "conflict in [pool] threads\n"
  })
}

test "an edit in the last instant is set aside, even if a crash follows the swap" with scenarios {
  app.with_tracked_file(() => {
    _ = simulate(() => run_command("upgrade etc/app v2"))
    if app.live() != at_v2 or not app.is_pending() { return }

    // Nothing has looked at the displaced file yet, so this is as if it was edited before the swap.
    late = at_v1.replace("81", "82")
    write_file(app.draft_path(), late)
    result = run_command("defaults etc/app")
    expect read_file("etc/.app.upconf-late-edit") == late
    expect result.exit_code == 2 and result.stderr.contains("etc/.app.upconf-late-edit")
    scenarios.remove_file("etc/.app.upconf-late-edit")
    expect (app.live(), app.remembered()) == (at_v2, v2)
  })
}

test "a search and replace over the folder doesn't make me lose an edit" with scenarios {
  app.with_files(() => {
    write_file("hosts", "host = 10.0.0.1\n")
    write_file("etc/app", "host = 10.0.0.1\n")
    expect run_command("init etc/app hosts").exit_code == 0
    write_file("etc/app", "host = 10.0.0.7\n")
    write_file(app.record_path(), app.record().replace("10.0.0.1", "10.0.0.7"))
    result = run_command("upgrade etc/app hosts")
    expect app.live() == "host = 10.0.0.7\n"
    expect result.exit_code == 2 and result.stderr.contains("record is damaged")
  })
}

fn expect_damage_is_refused(damaged: [u8]) {
  write_file(app.record_path(), damaged)
  before = app.saved_files()
  for command in ["defaults etc/app", "init etc/app v1", "upgrade etc/app v2", "undo etc/app"] {
    result = run_command(command)
    expect (result.exit_code, result.stdout) == (2, "")
    expect result.stderr.contains("record is damaged")
    expect app.saved_files() == before
  }
}

// What another tool may do to a file. A position wraps around at the file's end.
type Damage =
  | overwrite(at: u16, byte: u8)
  | insert(at: u16, text: List<u8>)
  | jump(from: u16, to: u16)  // leaves a part out, or repeats it
  | cut_off(at: u16)
  | append(text: List<u8>)
  | replace_all(like_at: u16, byte: u8)

fn Damage.done_to(self, file: [u8]) -> List<u8> {
  match self {
    :overwrite(at, byte) => concat([file[..at % file.size], [byte], file[at % file.size + 1..]])
    :insert(at, text) => concat([file[..at % file.size], text, file[at % file.size..]])
    :jump(from, to) => concat([file[..from % file.size], file[to % file.size..]])
    :cut_off(at) => file[..at % file.size]
    :append(text) => concat([file, text])
    :replace_all(like_at, byte) => file.replace([file[like_at % file.size]], [byte])
  }
}

test "whatever is done to the record, every command refuses it and changes nothing" (
  damages: List<Damage>,
) with scenarios {
  app.with_tracked_file(() => {
    record = app.record()
    for damage in damages {
      if damage.done_to(record) != record { expect_damage_is_refused(damage.done_to(record)) }
    }
  })
}

test "a damaged record is refused at any stage of an upgrade, until it's restored" with scenarios {
  set_time_limit(120s)
  app.on_each_disk().with_tracked_file(() => {
    _ = simulate(() => run_command("upgrade etc/app v2"))

    // A power cut may still follow, and would itself empty a draft that the kill left unsynced.
    if read_file(app.draft_path()) is some(draft) { io.save("etc/.app.upconf-draft", draft) }
    record = app.record()
    expect_damage_is_refused(record.replace("port = 80", "port = 81"))
    write_file(app.record_path(), record)
    expect run_command("upgrade etc/app v3").exit_code == 0
    expect app.live() == at_v3
  })
}

// The program saved these before there were checksums: after `init`, and just before the swap of an
// upgrade to v2.
fn old_record(is_pending: Bool) -> List<u8> {
  start = concat([unhex("82ba7583e6822622e19a5821"), v1, unhex("60")])
  if not is_pending { return start + unhex("e0") }
  concat([
    start,
    unhex("85c60d3b352f9649a35ed1820507b2ae1a344098621b1d183e6b1b65b91a300056"),
    at_v1,
    unhex("5820"),
    at_v2,
    unhex("822622e19a582b"),
    v2,
    unhex("60"),
  ])
}

test "a record that has any one byte changed or lost doesn't pass for an old one" {
  record = decode(old_record(each(false, true))) else panic("the record is damaged")
  saved = checksum.wrap(bytes.encode(record))
  expect decode(saved) == record
  for at, was in saved {
    for damaged in [saved[..at], saved[at + 1..]] { expect decode(damaged) is none }
    expect decode(concat([saved[..at], saved[at + 1..]])) is none
    for byte in 0..256 {
      if byte != was {
        expect decode(concat([saved[..at], [u8(byte)], saved[at + 1..]])) is none
      }
    }
  }
}

test "an old record opens, and is guarded from its next save" with scenarios {
  app.with_tracked_file(() => {
    write_file(app.record_path(), old_record(is_pending: false))
    expect app.remembered() == v1
    expect run_command(
      each("init etc/app v1", "upgrade etc/app v1", "upgrade etc/app v2")
    ).exit_code == 0
    expect_damage_is_refused(app.record().replace("port = 80", "port = 81"))
  })
}

test "an upgrade that an old record left pending is recovered, and then guarded" with scenarios {
  app.with_tracked_file(() => {
    (file, draft, defaults) = each((at_v1, at_v2, v1), (at_v2, at_v1, v2))
    write_file(app.record_path(), old_record(is_pending: true))
    write_file("etc/app", file)
    write_file(app.draft_path(), draft)
    expect (app.remembered(), app.live()) == (defaults, file)
    expect run_command("undo etc/app") == nothing_to_undo()
    expect_damage_is_refused(app.record().replace("port = 80", "port = 81"))
  })
}

// Saves a record with defaults that only an earlier version would have accepted.
fn remember_as_before(defaults: Str) {
  record = Record { baseline: Baseline { defaults: defaults.bytes } }
  write_file(app.record_path(), bytes.encode(record))
}

test "a remembered line that has come to end in a backslash doesn't stop upgrades" with scenarios {
  app.with_tracked_file(() => {
    line = "dir = x #or C:\\\n"
    remember_as_before(v1 + line)
    write_file("etc/app", at_v1 + line)
    expect run_command("upgrade etc/app v2").stderr.contains("etc/app:3: a value can't end in")

    write_file("etc/app", at_v1)
    write_file("next", v2 + line)
    expect run_command("upgrade etc/app next").stderr.contains("next:5: a value can't end in")
    expect run_command("upgrade etc/app v2").exit_code == 0
    expect (app.live(), app.remembered()) == (at_v2, v2)
  })
}

test "my file and the defaults that are already remembered may repeat a header" with scenarios {
  app.with_tracked_file(() => {
    remember_as_before("[s]\na = 1\n[s]\nb = 1\n")
    write_file("etc/app", "[s]\na = 3\n[s]\nb = 1\n")
    write_file("next", "[s]\na = 1\nb = 2\n")
    expect run_command("upgrade etc/app next") == CommandResult { stdout: "updated [s] b\n" }
    expect app.live() == "[s]\na = 3\n[s]\nb = 2\n"
  })
}

const state_path: Path = "etc/.app.upconf"

fn is_state_private() -> Bool {
  found = file_details.metadata(state_path, follow: false) else panic("there's no state folder")
  found.mode & 0o077 == 0
}

test "a conflict doesn't show my password through a state folder that was opened up"
    with scenarios {
  app.with_tracked_file(() => {
    file_details.chmod(state_path, 0o755)  // As a checkout or `chmod -R a+rX` leaves it.
    file_details.chmod("etc/app", 0o600)
    write_file("etc/app", "password = secret\n")
    write_file("clash", "password = none\n")
    expect run_command("upgrade etc/app clash").exit_code == 1
    expect scenarios.holds(read_file("{state_path}/conflicts"), "secret")
    expect is_state_private()
  })
}

test "whatever fails, my values are only ever saved in a private folder" with scenarios {
  app.with_tracked_file(() => {
    file_details.chmod(state_path, each(0o750, 0o701, 0o777))
    write_file("etc/app", at_v1.replace("81", "secret"))
    write_file("next", each(v2, "port = 8080\n"))
    _ = simulate(() => run_command("upgrade etc/app next"))
    for name in io.list_names(state_path) {
      if io.read("{state_path}/{name}").contains("secret") { expect is_state_private() }
    }
  })
}

test "a disk that has no permissions can still be used" with scenarios {
  app.with_files(() => {
    main_host().edit_disk(disk => disk.fixed_mode = 0o755)
    expect run_command("init etc/app v1").exit_code == 0
    expect run_command("upgrade etc/app v2").exit_code == 0
    expect app.live() == at_v2
  })
}

test "a file that I make private while its draft is written stays private" with scenarios {
  app.on_each_disk().with_tracked_file(() => {
    operation = each(1..=150)
    (_, is_in_time) = sim.pause_at_file_operation(
      operation,
      1m,
      () => run_command("upgrade etc/app v2"),
      _ => {
        file_details.chmod("etc/app", 0o600)
        not app.is_pending()
      },
    )

    if operation == 150 { expect is_in_time is none }  // So no operation was left out.
    if is_in_time != true { return }

    expect run_command("upgrade etc/app v2").exit_code == 0
    expect (app.live(), file_details.metadata("etc/app", follow: false)?.mode) == (at_v2, 0o600)
  })
}

fn access() -> (Int, Int, Int) {
  found = file_details.metadata("etc/app", follow: false) else panic("the live file is gone")
  (found.user, found.group, found.mode)
}

fn give_access(user: u16, group: u16, mode: Int) {
  file_details.chown("etc/app", user, group)
  file_details.chmod("etc/app", mode)
}

test "an upgrade and its undo keep any owner, group and mode" (user: u16, group: u16, bits: u16)
    with scenarios {
  app.on_each_disk().with_tracked_file(() => {
    give_access(user, group, Int(bits & 0o7777) | 0o400)  // The file has to be readable.
    before = access()
    for command in ["upgrade etc/app v2", "undo etc/app"] {
      expect run_command(command).exit_code == 0 and access() == before
    }
  })
}

test "whatever fails, the file keeps its owner, group and mode" with scenarios {
  app.on_each_disk().with_tracked_file(() => {
    give_access(1234, 2345, 0o7750)
    io.sync("etc/app")
    _ = simulate(() => run_command("upgrade etc/app v2"))
    scenarios.power_loss()
    expect access() == (1234, 2345, 0o7750)
    expect run_command("upgrade etc/app v2").exit_code == 0
    expect (app.live(), access()) == (at_v2, (1234, 2345, 0o7750))
  })
}

fn nothing_to_undo() -> CommandResult { refusal("there's nothing to undo for etc/app") }

test "whatever fails, the answers that an upgrade used don't come back with its undo"
    with scenarios {
  with_answered_file(true, () => {
    _ = simulate(() => run_command(busy_upgrade))
    if app.live() != at_busy_new { return }

    expect run_command("undo etc/app") == undone()
    expect run_command(busy_upgrade).stdout == "conflict in port\nconflict in [pool] threads\n"
  })
}

test "an undo that's cut short doesn't bring back the answers that a crash left" with scenarios {
  with_answered_file(true, () => {
    list = io.read("etc/.app.upconf/conflicts")
    expect run_command(busy_upgrade).exit_code == 0
    io.save("etc/.app.upconf/conflicts", list)  // As a crash just after the swap leaves it.
    _ = simulate(() => run_command("undo etc/app"))
    if app.live() != at_busy_old { return }

    expect run_command(busy_upgrade).stdout == "conflict in port\nconflict in [pool] threads\n"
  })
}

fn with_upgraded_file(can_swap: Bool, scene: fn()) {
  (App { ..app, can_swap }).with_tracked_file(() => {
    expect run_command("upgrade etc/app v2").exit_code == 0
    scene()
  })
}

test "whatever fails, running the undo again finishes it" with scenarios {
  with_upgraded_file(each(true, false), () => {
    check_all_or_nothing("undo etc/app", reads: ["defaults etc/app"])
    expect (app.live(), app.remembered()) == (at_v1, v1)
  })
}

test "whatever fails, an upgrade can be taken back just if it went through" with scenarios {
  with_upgraded_file(each(true, false), () => {
    _ = simulate(() => run_command("upgrade etc/app v3"))
    had_landed = app.live() == at_v3
    expect run_command("undo etc/app") == undone()
    expect (app.live(), app.remembered()) == if had_landed { (at_v2, v2) } else { (at_v1, v1) }
  })
}

test "whatever fails, the file, its defaults and the remembered edits go back together"
    with scenarios {
  with_answered_file(each(true, false), () => {
    first = run_command(busy_upgrade)
    result = simulate(() => run_command("undo etc/app"))
    if result.exit_code == 0 or app.live() != at_busy_new {
      expect (app.live(), app.remembered()) == (at_busy_old, busy_old)
      expect run_command("undo etc/app") == nothing_to_undo()

      // `port` is only a conflict if it's a remembered edit again.
      expect run_command(busy_upgrade).stdout == "conflict in port\nconflict in [pool] threads\n"
      app.answer("take", "port")
      app.answer("keep", "[pool] threads")
      expect run_command(busy_upgrade) == first
    }

    expect (app.live(), app.remembered()) == (at_busy_new, busy_new)
    expect_new_edits_are_remembered()
  })
}

test "an edit after a crash in an undo doesn't confuse the next upgrade" with scenarios {
  with_upgraded_file(each(true, false), () => {
    _ = simulate(() => run_command("undo etc/app"))
    edited = app.live().replace("81", "82")
    write_file("etc/app", edited)
    expect run_command("undo etc/app").exit_code == 2 and app.live() == edited
    expect run_command("upgrade etc/app v3").exit_code == 0
    expect (app.live(), app.remembered()) == (at_v3.replace("81", "82"), v3)
  })
}

test "an edit during an undo is never lost in silence" with scenarios {
  with_upgraded_file(true, () => {
    operation = each(1..=150)
    (result, edit_made) = sim.pause_at_file_operation(
      operation,
      1m,
      () => run_command("undo etc/app"),
      _ => write_file("etc/app", app.live().replace("81", "82")),
    )

    if operation == 150 { expect edit_made is none }  // So no operation was left out.
    if edit_made is none { return }

    if read_file("etc/.app.upconf-late-edit") is some(set_aside) {
      expect set_aside == at_v2.replace("81", "82")
      expect result.exit_code == 2 and result.stderr.contains("etc/.app.upconf-late-edit")
      scenarios.remove_file("etc/.app.upconf-late-edit")
      expect (app.live(), app.remembered()) == (at_v1, v1)
    } else {
      (file, defaults) = if result == undone() { (at_v1, v1) } else { (at_v2, v2) }
      expect (app.live(), app.remembered()) == (file.replace("81", "82"), defaults)
    }
  })
}

test "an upgrade from before there was an undo can't be taken back, but the next one can"
    with scenarios {
  app.with_tracked_file(() => {
    // The version before `undo` saved this, after its upgrade to v2.
    start = unhex("82ba7583e6822622e19a582b")
    write_file(app.record_path(), concat(["crc64:", start, v2, unhex("60e036ead2831751d35c")]))
    write_file("etc/app", at_v2)
    expect run_command("undo etc/app") == nothing_to_undo()
    expect run_command("upgrade etc/app v2") == CommandResult {}
    expect run_command("undo etc/app") == nothing_to_undo()

    expect run_command("upgrade etc/app v3").exit_code == 0
    expect run_command("undo etc/app") == undone()
    expect (app.live(), app.remembered()) == (at_v2, v2)
  })
}
