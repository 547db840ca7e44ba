// An upgrade with --refresh, and repeating one.
import io
import server/scenarios { CommandResult, read_file, run_command, write_file }
import ../harness { refusal }
import ./setup {
  app, blocked_by, edited, expect_state, expect_undo_restores, repeated_header, run_harmless,
  upgrade_to, v1,
}

const noted_v1 = "[web]\nport = 80\nold = 1\n"
const noted_v2 = "[web]\nport = 8080\n\n"
const noted = "[web]\nport = 80\n# still needed?\nold = 1\n"

fn with_noted_file(scene: fn()) {
  app.with_files(() => {
    write_file("app", noted)
    write_file("v1", noted_v1)
    write_file("v2", noted_v2)
    expect run_command("init app v1") == CommandResult {}
    scene()
  })
}

test "a refresh waits for my answers, and then follows them" with scenarios {
  app.with_tracked_file(() => {
    now = "# default is 8080\nport=8080\n"
    expect upgrade_to(now, " --refresh") == blocked_by("conflict in port\n")
    expect_state(edited, v1)
    app.answer("keep", "port")
    expect upgrade_to(now, " --refresh")
      == CommandResult { stdout: "kept your value of port\nremoved workers\n" }
    expect_state("# default is 8080\n# ours\nport=81\n", now)
  })
}

test "a refresh refuses a header that my file repeats, even if there's a conflict" with scenarios {
  app.with_tracked_file(() => {
    write_file(
      "app",
      "workers = {each(2, 3)}\n[web]\n[Route]\nGateway=a\n[Route]\nGateway=b\n[web]\n",
    )
    expect run_harmless("upgrade app v2 --refresh{each("", " --preview")}")
      == refusal("app:5: {repeated_header}")
  })
}

test "repeating a refresh changes nothing, and one undo takes it back" with scenarios {
  with_noted_file(() => {
    expect run_command("upgrade app v2 --refresh")
      == CommandResult { stdout: "updated [web] port\nremoved [web] old\n" }
    expect run_harmless("upgrade app v2 --refresh --preview").stdout == read_file("app")
    expect run_harmless("upgrade app v2 --refresh") == CommandResult {}
    expect_undo_restores(noted, noted_v1)
  })
}

test "a refresh after a plain upgrade, an edit or a new rename is an upgrade of its own"
    with scenarios {
  with_noted_file(() => {
    write_file("app", "[web]\nport=80\nold = 1\nmine = 1\n")
    write_file("moved", "[web] mine -> [web] ours\n")
    (first, edit_to, second, key) = each(
      ("", "port=8080", "", "mine"),
      (" --refresh", "port=8080", "", "mine"),
      (" --refresh", "port = 8080", " --renames moved", "ours"),
    )

    expect run_command("upgrade app v2{first}").exit_code == 0
    before = io.read_text("app").replace("port = 8080", edit_to)
    write_file("app", before)
    expect run_command("upgrade app v2 --refresh{second}").exit_code == 0
    expect_state("[web]\nport = 8080\n{key} = 1\n\n", noted_v2)
    expect_undo_restores(before, noted_v2)
  })
}

test "a second refresh brings new comments, though no value changes" with scenarios {
  with_noted_file(() => {
    expect upgrade_to("# one\n{noted_v1}", " --refresh") == CommandResult {}
    expect upgrade_to("# two\n{noted_v1}", " --refresh") == CommandResult {}
    expect read_file("app") == "# two\n{noted}"
  })
}

test "a refresh brings a section with no settings that a plain upgrade left out" with scenarios {
  app.with_files(() => {
    (first, second) = ("[a]\nx=1\n", "[a]\nx=1\n[b]\n#y=1\n")
    for path in ["app", "v1"] { write_file(path, first) }
    expect run_command("init app v1") == CommandResult {}
    expect upgrade_to(second) == CommandResult {} and read_file("app") == first
    expect upgrade_to(second, " --refresh") == CommandResult {}
    expect_state(second, second)
  })
}

test "after an undo and a plain upgrade, a preview has the section that was left out"
    with scenarios {
  with_noted_file(() => {
    for _ in 0..2 {
      expect run_command("upgrade app v2 --refresh").exit_code == 0
    }

    expect_undo_restores(noted, noted_v1)
    third = "[web]\nport = 443\nold = 1\n\n[tls]\n#cert = none\n"
    expect upgrade_to(third) == CommandResult { stdout: "updated [web] port\n" }
    expect run_harmless("upgrade app next --refresh --preview") == CommandResult {
      stdout: "[web]\nport = 443\n# still needed?\nold = 1\n\n[tls]\n#cert = none\n",
    }
  })
}
