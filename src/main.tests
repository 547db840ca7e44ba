// These tests run the real main on a simulated machine.
import server/scenarios { CommandResult, check_concurrent, read_file, run_command, write_file }
import ./harness { App, refusal, undone }

const v1 = "port = 80\nworkers = 2\ndebug = no\n"
const v2 = "port = 80\nworkers = 4\ndebug = yes\n"
const edited = "# ours\nport = 81\nworkers = 2\n"
const upgraded = "# ours\nport = 81\nworkers = 4\n"

const app = App { text: edited, releases: [v1, v2] }

fn blocked_by(stdout: Str) -> CommandResult {
  stderr =
    "upconf: nothing was changed; settle the conflicts in {app.list_path()}, and run this again\n"
  CommandResult { exit_code: 1, stdout, stderr }
}

test "init remembers the defaults, and leaves the file alone" with scenarios {
  app.with_tracked_file(() => {
    expect run_command("defaults app") == CommandResult { stdout: v1 }
    expect read_file("app") == edited
  })
}

test "init can be repeated, but doesn't replace the remembered defaults" with scenarios {
  app.with_tracked_file(() => {
    expect run_command("init app v1") == CommandResult {}
    expect run_command("init app v2")
      == refusal("app already has other defaults; use `upconf upgrade`")
    expect run_command("defaults app").stdout == v1
  })
}

test "init refuses what it can't use, and remembers nothing" with scenarios {
  app.with_files(() => {
    write_file("bad", "a = 1\nPort 22\n")
    expect run_command("init app bad")
      == refusal("bad:2: expected `name = value`, `[section]` or a comment")
    expect run_command("init gone v1") == refusal("\"gone\": no such file or folder")
    expect run_command("init app ./app")
      == refusal("the defaults have to be the package's own copy, and not app itself")
    expect run_command("defaults app")
      == refusal("app has no remembered defaults; run `upconf init` first")
  })
}

test "init refuses a name that's too long to be upgraded, and makes nothing" with scenarios {
  app.with_files(() => {
    name = "n".repeat(240)
    write_file(name, v1)
    expect run_command("init {name} v1").exit_code == 2
    expect not io.exists("./.{name}.upconf")
  })
}

test "every command says that a folder is a folder" with scenarios {
  app.with_files(() => {
    write_file("site/readme.txt", "not settings\n")
    expect run_command(each("init site v1", "upgrade site v2", "undo site", "defaults site"))
      == refusal("\"site\": it's a folder")
  })
}

test "a damaged record is reported, and not replaced" with scenarios {
  app.with_tracked_file(() => {
    write_file(".app.upconf/record", "junk")
    expect run_command(each("defaults app", "init app v1")) == refusal(
      ".app.upconf/record is damaged; to start over, remove .app.upconf, and run "
        + "`upconf init` with a fresh copy of the defaults that the file is based on"
    )
  })
}

test "of two inits at once, only one wins" with scenarios {
  app.with_files(() => check_concurrent("init app v1", "init app v2", reads: ["defaults app"]))
}

fn expect_state(file: Str, defaults: Str) {
  expect run_command("defaults app") == CommandResult { stdout: defaults }
  expect read_file("app") == file
}

test "an upgrade merges the file and remembers the new defaults" with scenarios {
  app.with_tracked_file(() => {
    expect run_command("upgrade app v2")
      == CommandResult { stdout: "updated workers\nleft deleted debug\n" }
    expect_state(upgraded, v2)
    expect run_command("upgrade app v2") == CommandResult {}
    expect_state(upgraded, v2)
  })
}

test "the defaults advance even if the file has nothing to change" with scenarios {
  app.with_tracked_file(() => {
    write_file("v3", "port = 80\nworkers = 2\n")
    expect run_command("upgrade app v3") == CommandResult {}
    expect_state(edited, "port = 80\nworkers = 2\n")
  })
}

test "a conflict holds back the whole upgrade" with scenarios {
  app.with_tracked_file(() => {
    write_file("v3", "port = 8080\nworkers = 4\n")
    expect run_command("upgrade app v3") == blocked_by("conflict in port\n")
    expect_state(edited, v1)
  })
}

test "an upgrade refuses a file that it can't read, and doesn't bring back a missing one"
    with scenarios {
  app.with_tracked_file(() => {
    write_file("app", "[web\n")
    expect run_command("upgrade app v2") == refusal("app:1: expected `[section]`")
    expect_state("[web\n", v1)
    scenarios.remove_file("app")
    expect run_command("upgrade app v2") == refusal("\"app\": no such file or folder")
    expect read_file("app") is none
  })
}

test "two upgrades at once act as if one ran after the other" with scenarios {
  app.with_tracked_file(() => {
    write_file("v3", "port = 80\nworkers = 8\n")
    check_concurrent("upgrade app v2", each("upgrade app v3", "defaults app", "init app v1"))
  })
}

test "the file stays as it was until the last conflict is settled" with scenarios {
  app.with_tracked_file(() => {
    write_file("app", "port = 81\nworkers = 3 # why\ndebug = no\n")
    write_file("v3", "port = 8080\nworkers = 4\ndebug = yes\n")
    expect run_command("upgrade app v3") == blocked_by("conflict in port\nconflict in workers\n")
    app.answer("keep", "port")
    expect run_command("upgrade app v3") == blocked_by("conflict in workers\n")
    expect_state("port = 81\nworkers = 3 # why\ndebug = no\n", v1)

    app.answer("take", "workers")
    expect run_command("upgrade app v3")
      == CommandResult { stdout: "kept your value of port\nupdated workers\nupdated debug\n" }
    expect read_file("app") == "port = 81\nworkers = 4 # why\ndebug = yes\n"
    expect read_file(app.list_path()) is none
  })
}

test "a value that's edited after it was given up is asked about again" with scenarios {
  app.with_tracked_file(() => {
    write_file("v3", "port = 8080\n")
    expect run_command("upgrade app v3") == blocked_by("conflict in port\n")
    app.answer("take", "port")
    write_file("app", "port = 82\n")
    expect run_command("upgrade app v3") == blocked_by("conflict in port\n")
    expect_state("port = 82\n", v1)
  })
}

test "a mistyped answer is reported, and the list is left to be mended" with scenarios {
  app.with_tracked_file(() => {
    write_file("v3", "port = 8080\n")
    expect run_command("upgrade app v3").exit_code == 1
    app.answer("kep", "port")
    list = read_file(app.list_path())
    expect run_command("upgrade app v3") == refusal(
      "{app.list_path()}:7: expected keep, take or ? at the start of the line, and then a setting"
    )
    expect read_file(app.list_path()) == list
  })
}

test "an upgrade follows renames, and following them again does nothing" with scenarios {
  app.with_tracked_file(() => {
    write_file("v3", "threads = 4\n[net]\nlisten = 80\nverbose = no\n")
    write_file("moved", "port -> [net] listen\nworkers -> threads\ndebug -> [net] verbose\n")
    expect run_command("upgrade app v3 --renames moved") == CommandResult {
      stdout: "renamed workers to threads\nupdated threads\nrenamed port to [net] listen\n",
    }

    expect run_command("upgrade app v3 --renames moved") == CommandResult {}
    expect read_file("app") == "threads = 4\n\n[net]\n# ours\nlisten = 81\n"
  })
}

test "settings that are folded together can all be kept" with scenarios {
  app.with_tracked_file(() => {
    write_file("v3", "workers = 2\n")
    write_file("moved", "port -> workers\n")
    expect run_command("upgrade app v3 --renames moved") == blocked_by("conflict in workers\n")
    expect scenarios.holds(
      read_file(app.list_path()),
      "    renamed from port\n    several settings",
    )
    app.answer("keep", "workers")
    expect run_command("upgrade app v3 --renames moved").exit_code == 0
    expect read_file("app") == "# ours\nworkers = 81\nworkers = 2\n"
  })
}

test "a bad list of renames stops the upgrade" with scenarios {
  app.with_tracked_file(() => {
    write_file("moved", "\nport -> listen\n")
    expect run_command("upgrade app v2 --renames moved")
      == refusal("moved:2: the old name is still in the new defaults")
    expect_state(edited, v1)
  })
}

test "a second list of renames is refused, so that it can't cancel the first" with scenarios {
  app.with_tracked_file(() => {
    write_file("v3", "port = 80\nthreads = 2\nverbose = no\n")
    write_file("r1", "debug -> verbose\n")
    write_file("r2", "workers -> threads\n")
    options = each("--renames r1 --renames r2", "--renames=r1 --preview --renames=r1")
    result = run_harmless("upgrade app v3 {options}")
    expect (result.exit_code, result.stdout) == (2, "") and result.stderr.contains("--renames")
  })
}

test "a flag may be repeated" with scenarios {
  app.with_tracked_file(() => {
    expect run_harmless("upgrade app v2 --preview --preview") == CommandResult { stdout: upgraded }
  })
}

fn upgrade_to(defaults: Str, options: Str = "") -> CommandResult {
  write_file("next", defaults)
  run_command("upgrade app next{options}")
}

test "a deleted setting stays deleted when the package drops it and brings it back" with scenarios {
  app.with_tracked_file(() => {
    write_file("moved", "debug -> verbose\n")
    expect upgrade_to("port = 80\nworkers = 2\n") == CommandResult {}
    expect upgrade_to("port = 80\nworkers = 2\n", " --renames moved") == CommandResult {}
    expect upgrade_to("port = 80\nworkers = 2\nverbose = yes\n")
      == CommandResult { stdout: "left deleted verbose\n" }
    expect read_file("app") == edited
  })
}

test "a rename doesn't silently bring back a setting that I deleted and the package dropped"
    with scenarios {
  app.with_tracked_file(() => {
    expect upgrade_to("port = 80\nworkers = 2\n") == CommandResult {}
    write_file("moved", "workers -> debug\n")
    expect upgrade_to("port = 80\ndebug = 2\n", " --renames moved")
      == blocked_by("conflict in debug\n")
    expect read_file("app") == edited
  })
}

test "a value that became the default is still mine, until I give it up" with scenarios {
  app.with_tracked_file(() => {
    expect upgrade_to("port = 81\nworkers = 2\n") == CommandResult {}
    expect upgrade_to("port = 82\nworkers = 2\n") == blocked_by("conflict in port\n")
    expect scenarios.holds(read_file(app.list_path()), "but it was your choice")
    app.answer("take", "port")
    expect upgrade_to("port = 82\nworkers = 2\n") == CommandResult { stdout: "updated port\n" }
    expect upgrade_to("port = 83\nworkers = 2\n") == CommandResult { stdout: "updated port\n" }
  })
}

const one_route = "[Route]\nGateway=a\nMetric=1\n"
const two_routes = "[Route]\nGateway=a\nMetric=1\n\n[Route]\nGateway=b\nMetric=2\n"
const repeated_header = "this section already has a header, and repeated blocks can't be merged"

test "a second block with the same header isn't mixed into the first" with scenarios {
  app.with_files(() => {
    write_file("app", one_route)
    write_file("first", one_route)
    expect run_command("init app first") == CommandResult {}
    result = upgrade_to(two_routes)
    expect_state(one_route, one_route)
    expect result == refusal("next:5: {repeated_header}")
  })
}

test "init reports the first repeated header, however it's spaced, and makes nothing"
    with scenarios {
  app.with_files(() => {
    write_file("twice", "[a]\n[b]\n[B]\n [ b ] # again\n[a]\n")
    expect run_command("init app twice") == refusal("twice:4: {repeated_header}")
    expect not io.exists(".app.upconf")
  })
}

const empty_defaults = "the new defaults are empty; if that's meant, put a comment in them"

test "the output of a command that failed doesn't remove my settings" with scenarios {
  app.with_tracked_file(() => {
    write_file("app", v1)
    result = upgrade_to("")
    expect read_file("app") == v1
    expect result == refusal(empty_defaults)
  })
}

table Blank | text: Str {
  space     | " "
  tab       | "\t"
  lf        | "\n"
  cr        | "\r"
  form_feed | "\u{c}"
}

test "blank defaults are refused unless the remembered ones are blank too" (blanks: List<Blank>)
    with scenarios {
  blank = "{each("", "\u{feff}")}{blanks.map(piece => piece.text).join("")}"
  app.with_files(() => {
    was_blank = each(false, true)
    was = if was_blank { each("", "\u{feff} \r\n") } else { each(v1, "# none yet\n", "[s]\n") }
    write_file("first", was)
    expect run_command("init app first") == CommandResult {}
    if was_blank {
      expect upgrade_to(blank) == CommandResult {}
      expect_state(edited, blank)
    } else {
      expect upgrade_to(blank) == refusal(empty_defaults)
      expect_state(edited, was)
    }
  })
}

test "blank defaults don't cost me my answers" with scenarios {
  app.with_tracked_file(() => {
    expect upgrade_to("port = 8080\n") == blocked_by("conflict in port\n")
    app.answer("take", "port")
    list = read_file(app.list_path())
    expect upgrade_to("\n") == refusal(empty_defaults)
    expect read_file(app.list_path()) == list
  })
}

test "defaults that hold only a comment do remove the untouched settings" with scenarios {
  app.with_tracked_file(() => {
    write_file("app", "workers = 2\n")
    expect upgrade_to("# all built in\n") == CommandResult { stdout: "removed workers\n" }
    expect_state("", "# all built in\n")
  })
}

fn chat_defaults(border: Str, shadow: Str, size: Int, channel: Str) -> Text {
  "[ui]\nborder = {border}\nshadow = 0 {shadow} # soft\nsize = {size} # points\n"
    + "[irc]\nchannels = #help {channel}\n"
}

fn chat_file(shadow: Str, size: Int, channel: Str) -> Text {
  "[ui]\nborder = 1px #000\nshadow = 0 {shadow} # I like it soft\nsize = {size} ## checked\n"
    + "[irc]\nchannels = #help {channel}\n[ui]\nfont = mono\n"
}

test "a file of colors and channels comes through bad defaults and good ones" with scenarios {
  app.with_files(() => {
    first = chat_defaults("1px #fff", "#111", 10, "#news")
    write_file("first", first)
    write_file("app", chat_file("#111", 10, "#news"))
    expect run_command("init app first") == CommandResult {}
    expect upgrade_to("") == refusal(empty_defaults)
    expect upgrade_to(two_routes) == refusal("next:5: {repeated_header}")
    expect upgrade_to(chat_defaults("2px #ccc", "#222", 12, "#announce"))
      == blocked_by("conflict in [ui] border\n")
    expect_state(chat_file("#111", 10, "#news"), first)

    third = chat_defaults("1px #fff", "#222", 12, "#announce")
    expect upgrade_to(third) == CommandResult {
      stdout: "updated [ui] shadow\nupdated [ui] size\nupdated [irc] channels\n",
    }

    expect upgrade_to("# Every setting is now built in.\n")
      == blocked_by("conflict in [ui] border\n")
    expect_state(chat_file("#222", 12, "#announce"), third)

    write_file("net", two_routes)
    write_file("twice", two_routes)
    expect run_command("init net twice") == refusal("twice:5: {repeated_header}")
  })
}

// Runs the command, and expects it to leave the file, the record and my answers as they were.
fn run_harmless(command: Str) -> CommandResult {
  before = app.saved_files()
  result = run_command(command)
  expect app.saved_files() == before
  result
}

test "a preview prints the file in place of the report" with scenarios {
  app.with_tracked_file(() => {
    expect run_harmless("upgrade app v2 --preview") == CommandResult { stdout: upgraded }
    expect run_harmless("upgrade app v1 --preview") == CommandResult { stdout: edited }
  })
}

fn preview_blocked_by(stdout: Str) -> CommandResult {
  stderr =
    "upconf: nothing was changed; run this without --preview to list the conflicts to settle\n"
  CommandResult { exit_code: 1, stdout, stderr }
}

test "a preview writes no list of conflicts, and doesn't use up my answers" with scenarios {
  app.with_tracked_file(() => {
    write_file("v3", "port = 8080\n")
    write_file("v4", "port = 9090\n")
    expect run_harmless("upgrade app v3 --preview") == preview_blocked_by("conflict in port\n")
    expect run_command("upgrade app v3") == blocked_by("conflict in port\n")
    app.answer("take", "port")
    expect run_harmless("upgrade app v4 --preview") == preview_blocked_by("conflict in port\n")
    expect run_harmless("upgrade app v3 --preview")
      == CommandResult { stdout: "# ours\nport = 8080\n" }
    expect run_command("upgrade app v3").exit_code == 0
    expect read_file("app") == "# ours\nport = 8080\n"
  })
}

test "a preview is refused as the upgrade would be" with scenarios {
  app.with_tracked_file(() => {
    write_file("next", each("", "[web\n", two_routes))
    result = run_harmless("upgrade app next --preview")
    expect result.exit_code == 2 and result == run_command("upgrade app next")
  })
}

test "a preview during an upgrade sees all of it or none" with scenarios {
  app.with_tracked_file(() => check_concurrent("upgrade app v2", "upgrade app v1 --preview"))
}

test "a refresh refuses a header that my file repeats, even if there's a conflict" with scenarios {
  app.with_tracked_file(() => {
    write_file(
      "app",
      "workers = {each(2, 3)}\n[web]\n[Route]\nGateway=a\n[Route]\nGateway=b\n[web]\n",
    )
    expect run_harmless("upgrade app v2 --refresh{each("", " --preview")}")
      == refusal("app:5: {repeated_header}")
  })
}

test "a refresh waits for my answers, and then follows them" with scenarios {
  app.with_tracked_file(() => {
    now = "# default is 8080\nport=8080\n"
    expect upgrade_to(now, " --refresh") == blocked_by("conflict in port\n")
    expect_state(edited, v1)
    app.answer("keep", "port")
    expect upgrade_to(now, " --refresh")
      == CommandResult { stdout: "kept your value of port\nremoved workers\n" }
    expect_state("# default is 8080\n# ours\nport=81\n", now)
  })
}

const web_file = """
  # Managed by ops
  # app 1.0

  [web]
  # default is 100
  max = 100
  # behind the proxy
  port=81  # plain HTTP
  workers = 2 # watch this

  # must come last
  include = site.conf

  [log]
  Storage=persistent
  #Compress=yes
  #Seal=yes
  # debug was too noisy
  #Level=info

  """

const web_v1 = """
  # app 1.0

  [web]
  # default is 100
  max = 100
  port = 80  # plain HTTP
  workers = 2
  debug = no

  # Caching
  [cache]
  size = 1

  [log]
  #Storage=auto
  #Compress=yes
  #Seal=yes
  #Level=info

  """

const web_v2 = """
  # app 2.0

  [web]
  # default is 200
  max = 200
  bind = any
  port = 80  # HTTP or HTTP/2
  # one for each core
  threads = 4  # at least 1
  # never in production
  debug = no
  timeout = 30

  # Caching
  [cache]
  size = 1

  [log]
  #Storage=volatile
  #Compress=zstd
  #Level=info
  #Audit=no

  """

const web_v3 = """
  # app 3.0

  [net]
  # where to listen
  port = 80

  [web]
  timeout = 30
  max = 200
  bind = any
  debug = yes
  #include = extra.conf
  retries = 3

  """

const web_plain_v2 = """
  # Managed by ops
  # app 1.0

  [web]
  # default is 100
  max = 200
  # behind the proxy
  port=81  # plain HTTP
  threads = 4 # watch this

  # must come last
  include = site.conf
  bind = any
  timeout = 30

  [log]
  Storage=persistent
  #Compress=yes
  #Seal=yes
  # debug was too noisy
  #Level=info

  """

const web_refreshed_v2 = """
  # Managed by ops
  # app 2.0

  [web]
  # default is 200
  max = 200
  bind = any
  # behind the proxy
  port = 81  # HTTP or HTTP/2
  # one for each core
  threads = 4 # watch this
  # never in production
  timeout = 30

  # must come last
  include = site.conf

  [log]
  #Storage=volatile
  Storage=persistent
  #Compress=zstd
  # debug was too noisy
  #Level=info
  #Audit=no

  """

const web_refreshed_v3 = """
  # Managed by ops
  # app 3.0

  [net]
  # where to listen
  # behind the proxy
  port = 81

  [web]
  # watch this
  timeout = 30
  max = 200
  bind = any
  #include = extra.conf
  retries = 3

  # must come last
  include = site.conf

  [log]
  Storage=persistent
  # debug was too noisy

  """

test "a web server's file is previewed and refreshed through two releases" with scenarios {
  app.with_files(() => {
    write_file("app", web_file)
    write_file("v1", web_v1)
    write_file("v2", web_v2)
    write_file("clash", web_v2.replace("port = 80", "port = 8080"))
    write_file("v3", web_v3)
    write_file("to_v2", "[web] workers -> [web] threads\n")
    write_file("to_v3", "[web] port -> [net] port\n")
    expect run_command("init app v1") == CommandResult {}
    expect run_harmless("upgrade app clash --renames to_v2 --refresh --preview")
      == preview_blocked_by("conflict in [web] port\n")
    expect run_harmless("upgrade app v2 --renames to_v2 --preview")
      == CommandResult { stdout: web_plain_v2 }
    expect run_harmless("upgrade app v2 --renames to_v2 --refresh --preview")
      == CommandResult { stdout: web_refreshed_v2 }
    expect run_command("upgrade app v2 --renames to_v2 --refresh") == CommandResult {
      stdout: "updated [web] max\nadded [web] bind\nrenamed [web] workers to [web] threads\n"
        + "updated [web] threads\nadded [web] timeout\n",
    }

    expect_state(web_refreshed_v2, web_v2)
    expect run_harmless("upgrade app v2 --preview") == CommandResult { stdout: web_refreshed_v2 }
    expect run_harmless("upgrade app v3 --renames to_v3 --refresh --preview")
      == CommandResult { stdout: web_refreshed_v3 }
  })
}

fn expect_undo_restores(file: Str, defaults: Str) {
  expect run_command("undo app") == undone()
  expect_state(file, defaults)
}

fn expect_nothing_to_undo() {
  expect run_harmless("undo app") == refusal("there's nothing to undo for app")
}

test "a refresh with a rename is taken back, and only once" with scenarios {
  mine =
    "[web]\n# default is 80\nport=80\nhost = intranet  # never public\nworkers = 2\ndebug = no\n"
  first = "[web]\n# default is 80\nport = 80\nworkers = 2\ndebug = no\nhost = any\n"
  second = "[web]\n# default is 8080\nport = 8080\nthreads = 2\ndebug = no\nhost = any\ntls = on\n"
  app.with_files(() => {
    write_file("app", mine)
    write_file("v1", first)
    write_file("moved", "[web] workers -> [web] threads\n")
    expect run_command("init app v1") == CommandResult {}
    expect_nothing_to_undo()
    expect upgrade_to(second, " --renames moved --refresh") == CommandResult {
      stdout: "updated [web] port\nrenamed [web] workers to [web] threads\nadded [web] tls\n",
    }

    expect upgrade_to(second, " --renames moved") == CommandResult {}
    expect_undo_restores(mine, first)
    expect run_command("upgrade app v1 --preview") == CommandResult { stdout: mine }
    expect_nothing_to_undo()
  })
}

test "a file that isn't tracked has nothing to undo" with scenarios {
  app.with_files(() => {
    expect_nothing_to_undo()
    expect not io.exists(".app.upconf")
  })
}

test "only the last upgrade can be taken back" with scenarios {
  app.with_tracked_file(() => {
    expect run_command("upgrade app v2").exit_code == 0
    expect upgrade_to("port = 80\nworkers = 8\n").exit_code == 0
    expect_undo_restores(upgraded, v2)
    expect_nothing_to_undo()
    expect run_command("upgrade app v2") == CommandResult {}
    expect_nothing_to_undo()
  })
}

test "other runs don't count as the last upgrade" with scenarios {
  app.with_tracked_file(() => {
    write_file("clash", "port = 8080\n")
    write_file("empty", "")
    expect run_command("upgrade app v2").exit_code == 0
    (command, exit_code) = each(
      ("init app v2", 0),
      ("init app v1", 2),
      ("upgrade app v2", 0),
      ("upgrade app v2 --refresh", 0),
      ("upgrade app v1 --preview", 0),
      ("upgrade app clash", 1),
      ("upgrade app empty", 2),
    )

    expect run_command(command).exit_code == exit_code
    expect_undo_restores(edited, v1)
  })
}

test "an upgrade that changed only the layout, or only the defaults, is taken back" with scenarios {
  app.with_tracked_file(() => {
    write_file("app", "port=81\n")
    (defaults, options, file) = each((v1, " --refresh", "port = 81\n"), (v2, "", "port=81\n"))
    expect upgrade_to(defaults, options).exit_code == 0
    expect_state(file, defaults)
    expect_undo_restores("port=81\n", v1)
  })
}

test "an upgrade that changed only the remembered edits is taken back" with scenarios {
  app.with_tracked_file(() => {
    dropped = "port = 80\nworkers = 2\n"
    write_file("moved", "debug -> verbose\n")
    expect upgrade_to(dropped) == CommandResult {}
    expect upgrade_to(dropped, " --renames moved") == CommandResult {}
    expect_undo_restores(edited, dropped)
    expect upgrade_to("{v1}verbose = no\n")
      == CommandResult { stdout: "left deleted debug\nadded verbose\n" }
  })
}

test "after a mistaken take is undone, the value is mine again, and I'm asked again"
    with scenarios {
  app.with_tracked_file(() => {
    (caught_up, later) = ("port = 81\nworkers = 2\n", "port = 82\nworkers = 2\n")
    expect upgrade_to(caught_up) == CommandResult {}
    for _ in 0..2 {
      expect upgrade_to(later) == blocked_by("conflict in port\n")
      app.answer("take", "port")
      expect upgrade_to(later) == CommandResult { stdout: "updated port\n" }
      expect_state("# ours\n{later}", later)
      expect_undo_restores(edited, caught_up)
    }
  })
}

test "an undo is refused until I take out what I've edited since" with scenarios {
  app.with_tracked_file(() => {
    (defaults, file) = each((v2, upgraded), ("port = 80\nworkers = 2\n", edited))
    expect upgrade_to(defaults).exit_code == 0
    mine = each("port = 80\n", "", "port = 81\nlog = on\n", "port = 81 # why\n", "[broken\n")
    write_file("app", file.replace("port = 81\n", mine))
    expect run_harmless("undo app") == refusal(
      "app was edited after the last upgrade, and an undo could lose that; "
        + "take your edits out, undo, and then make them again"
    )

    write_file("app", file)
    expect_undo_restores(edited, v1)
  })
}

test "after I restore a backup, an undo stops the old values from passing for edits"
    with scenarios {
  app.with_tracked_file(() => {
    first = run_command("upgrade app v2")
    write_file("app", edited)
    expect_undo_restores(edited, v1)
    expect run_command("upgrade app v2") == first
    expect_state(upgraded, v2)
  })
}

test "an undo doesn't bring back a missing file" with scenarios {
  app.with_tracked_file(() => {
    expect run_command("upgrade app v2").exit_code == 0
    scenarios.remove_file("app")
    expect run_harmless("undo app") == refusal("\"app\": no such file or folder")
  })
}

test "an undo is refused while the file is open for writing, if there's anything to undo"
    with scenarios {
  app.with_tracked_file(() => {
    has_upgraded = each(false, true)
    if has_upgraded { expect run_command("upgrade app v2").exit_code == 0 }
    editor = io.open_to_write("app")
    expect run_harmless("undo app") == refusal(
      if has_upgraded {
        "a program has app open for writing; try again once it has finished"
      } else {
        "there's nothing to undo for app"
      }
    )

    editor.sync()
  })
}

test "an undo leaves alone the answers that no upgrade has used" with scenarios {
  app.with_tracked_file(() => {
    expect run_command("upgrade app v2").exit_code == 0
    expect upgrade_to("port = 8080\n") == blocked_by("conflict in port\n")
    app.answer("take", "port")
    list = read_file(app.list_path())
    expect_undo_restores(edited, v1)
    expect read_file(app.list_path()) == list
  })
}

test "an undo and another run at once act as if one ran after the other" with scenarios {
  app.with_tracked_file(() => {
    write_file("v3", "port = 80\nworkers = 8\n")
    expect run_command("upgrade app v2").exit_code == 0
    other = each("undo app", "upgrade app v3", "upgrade app v2 --preview", "init app v2")
    (first, second) = each(("undo app", other), (other, "undo app"))
    check_concurrent(first, second)
  })
}

const noted_v1 = "[web]\nport = 80\nold = 1\n"
const noted_v2 = "[web]\nport = 8080\n\n"
const noted = "[web]\nport = 80\n# still needed?\nold = 1\n"

fn with_noted_file(scene: fn()) {
  app.with_files(() => {
    write_file("app", noted)
    write_file("v1", noted_v1)
    write_file("v2", noted_v2)
    expect run_command("init app v1") == CommandResult {}
    scene()
  })
}

test "repeating a refresh changes nothing, and one undo takes it back" with scenarios {
  with_noted_file(() => {
    expect run_command("upgrade app v2 --refresh")
      == CommandResult { stdout: "updated [web] port\nremoved [web] old\n" }
    expect run_harmless("upgrade app v2 --refresh --preview").stdout == read_file("app")
    expect run_harmless("upgrade app v2 --refresh") == CommandResult {}
    expect_undo_restores(noted, noted_v1)
  })
}

test "a refresh after a plain upgrade, an edit or a new rename is an upgrade of its own"
    with scenarios {
  with_noted_file(() => {
    write_file("app", "[web]\nport=80\nold = 1\nmine = 1\n")
    write_file("moved", "[web] mine -> [web] ours\n")
    (first, edit_to, second, key) = each(
      ("", "port=8080", "", "mine"),
      (" --refresh", "port=8080", "", "mine"),
      (" --refresh", "port = 8080", " --renames moved", "ours"),
    )

    expect run_command("upgrade app v2{first}").exit_code == 0
    before = io.read_text("app").replace("port = 8080", edit_to)
    write_file("app", before)
    expect run_command("upgrade app v2 --refresh{second}").exit_code == 0
    expect_state("[web]\nport = 8080\n{key} = 1\n\n", noted_v2)
    expect_undo_restores(before, noted_v2)
  })
}

test "a second refresh brings new comments, though no value changes" with scenarios {
  with_noted_file(() => {
    expect upgrade_to("# one\n{noted_v1}", " --refresh") == CommandResult {}
    expect upgrade_to("# two\n{noted_v1}", " --refresh") == CommandResult {}
    expect read_file("app") == "# two\n{noted}"
  })
}

test "a refresh brings a section with no settings that a plain upgrade left out" with scenarios {
  app.with_files(() => {
    (first, second) = ("[a]\nx=1\n", "[a]\nx=1\n[b]\n#y=1\n")
    for path in ["app", "v1"] { write_file(path, first) }
    expect run_command("init app v1") == CommandResult {}
    expect upgrade_to(second) == CommandResult {} and read_file("app") == first
    expect upgrade_to(second, " --refresh") == CommandResult {}
    expect_state(second, second)
  })
}

test "after an undo and a plain upgrade, a preview has the section that was left out"
    with scenarios {
  with_noted_file(() => {
    for _ in 0..2 {
      expect run_command("upgrade app v2 --refresh").exit_code == 0
    }

    expect_undo_restores(noted, noted_v1)
    third = "[web]\nport = 443\nold = 1\n\n[tls]\n#cert = none\n"
    expect upgrade_to(third) == CommandResult { stdout: "updated [web] port\n" }
    expect run_harmless("upgrade app next --refresh --preview") == CommandResult {
      stdout: "[web]\nport = 443\n# still needed?\nold = 1\n\n[tls]\n#cert = none\n",
    }
  })
}
