// Upgrades random files twice in a row.
import io
import random
import server/scenarios { CommandResult, read_file, run_command, write_file }
import ./conflicts { Answers }
import ./drawn_files { Drawn, draw_lines, file_of, my_space, their_space, three_files }
import ./harness { App, with_machine }
import ./ini
import ./lineup { Previous, Release }
import ./renames { Renames }
import ./upgrade

const app = App {}

fn merged_file(
  was: ini.Document,
  now: ini.Document,
  file: ini.Document,
  layout: upgrade.Layout,
) -> ini.Document {
  release = Release { defaults: now, renames: Renames() }
  :ready(merged) =
    upgrade.plan(Previous { defaults: was }, release, file, Answers(), layout) else panic("blocked")
  ini.parse(merged.bytes)
}

test "if I never edit my file, a refresh after a plain upgrade has every section" (seed: u64) {
  var rng = random.new(seed)
  for size in 0..24 {
    (was_parts, now_parts, _) = three_files(draw_lines(edit rng, size))
    (was, now) = (file_of(was_parts, their_space), file_of(now_parts, their_space))
    plain = merged_file(was, now, was, :mine)
    expect merged_file(now, now, plain, :refreshed).section_names().has_all(now.section_names())
  }
}

fn repeat_and_undo(drawn: [Drawn], command: Str, answer: Str) {
  (was_parts, now_parts, local_parts) = three_files(drawn)
  was = file_of(was_parts, their_space).bytes()
  now = file_of(now_parts, their_space).bytes()
  local = file_of(local_parts, my_space).bytes()

  // The first line makes the new defaults differ from the old, and never blank.
  for (path, text) in [("app", local), ("v1", was), ("v2", concat(["# v2\n", now]))] {
    write_file(path, text)
  }

  io.remove_tree(".app.upconf")
  expect run_command("init app v1") == CommandResult {}
  if run_command(command).exit_code != 0 {
    app.answer_all(answer)
    expect run_command(command).exit_code == 0
  }

  upgraded = app.saved_files()
  expect run_command("{command} --preview").stdout == read_file("app")
  expect run_command(command) == CommandResult {} and app.saved_files() == upgraded
  expect run_command("undo app").exit_code == 0
  expect io.read("app") == local and run_command("defaults app").stdout.bytes == was
}

test "repeating any upgrade changes nothing, and one undo takes it back" (seed: u64)
    with scenarios {
  with_machine([], () => {
    var rng = random.new(seed)
    for size in 0..24 {
      drawn = draw_lines(edit rng, size)
      answer = if rng.below(2) == 0 { "keep" } else { "take" }
      for options in ["", " --refresh"] {
        repeat_and_undo(drawn, "upgrade app v2{options}", answer)
      }
    }
  })
}
