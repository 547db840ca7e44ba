// Defaults that repeat a header, or are blank.
import io
import server/scenarios { CommandResult, read_file, run_command, write_file }
import ../harness { refusal }
import ./setup {
  app, blocked_by, edited, expect_state, repeated_header, two_routes, upgrade_to, v1,
}

const one_route = "[Route]\nGateway=a\nMetric=1\n"
const empty_defaults = "the new defaults are empty; if that's meant, put a comment in them"

test "a second block with the same header isn't mixed into the first" with scenarios {
  app.with_files(() => {
    write_file("app", one_route)
    write_file("first", one_route)
    expect run_command("init app first") == CommandResult {}
    result = upgrade_to(two_routes)
    expect_state(one_route, one_route)
    expect result == refusal("next:5: {repeated_header}")
  })
}

test "init reports the first repeated header, however it's spaced, and makes nothing"
    with scenarios {
  app.with_files(() => {
    write_file("twice", "[a]\n[b]\n[B]\n [ b ] # again\n[a]\n")
    expect run_command("init app twice") == refusal("twice:4: {repeated_header}")
    expect not io.exists(".app.upconf")
  })
}

test "the output of a command that failed doesn't remove my settings" with scenarios {
  app.with_tracked_file(() => {
    write_file("app", v1)
    result = upgrade_to("")
    expect read_file("app") == v1
    expect result == refusal(empty_defaults)
  })
}

table Blank | text: Str {
  space     | " "
  tab       | "\t"
  lf        | "\n"
  cr        | "\r"
  form_feed | "\u{c}"
}

test "blank defaults are refused unless the remembered ones are blank too" (blanks: List<Blank>)
    with scenarios {
  blank = "{each("", "\u{feff}")}{blanks.map(piece => piece.text).join("")}"
  app.with_files(() => {
    was_blank = each(false, true)
    was = if was_blank { each("", "\u{feff} \r\n") } else { each(v1, "# none yet\n", "[s]\n") }
    write_file("first", was)
    expect run_command("init app first") == CommandResult {}
    if was_blank {
      expect upgrade_to(blank) == CommandResult {}
      expect_state(edited, blank)
    } else {
      expect upgrade_to(blank) == refusal(empty_defaults)
      expect_state(edited, was)
    }
  })
}

test "blank defaults don't cost me my answers" with scenarios {
  app.with_tracked_file(() => {
    expect upgrade_to("port = 8080\n") == blocked_by("conflict in port\n")
    app.answer("take", "port")
    list = read_file(app.list_path())
    expect upgrade_to("\n") == refusal(empty_defaults)
    expect read_file(app.list_path()) == list
  })
}

test "defaults that hold only a comment do remove the untouched settings" with scenarios {
  app.with_tracked_file(() => {
    write_file("app", "workers = 2\n")
    expect upgrade_to("# all built in\n") == CommandResult { stdout: "removed workers\n" }
    expect_state("", "# all built in\n")
  })
}

fn chat_defaults(border: Str, shadow: Str, size: Int, channel: Str) -> Text {
  "[ui]\nborder = {border}\nshadow = 0 {shadow} # soft\nsize = {size} # points\n"
    + "[irc]\nchannels = #help {channel}\n"
}

fn chat_file(shadow: Str, size: Int, channel: Str) -> Text {
  "[ui]\nborder = 1px #000\nshadow = 0 {shadow} # I like it soft\nsize = {size} ## checked\n"
    + "[irc]\nchannels = #help {channel}\n[ui]\nfont = mono\n"
}

test "a file of colors and channels comes through bad defaults and good ones" with scenarios {
  app.with_files(() => {
    first = chat_defaults("1px #fff", "#111", 10, "#news")
    write_file("first", first)
    write_file("app", chat_file("#111", 10, "#news"))
    expect run_command("init app first") == CommandResult {}
    expect upgrade_to("") == refusal(empty_defaults)
    expect upgrade_to(two_routes) == refusal("next:5: {repeated_header}")
    expect upgrade_to(chat_defaults("2px #ccc", "#222", 12, "#announce"))
      == blocked_by("conflict in [ui] border\n")
    expect_state(chat_file("#111", 10, "#news"), first)

    third = chat_defaults("1px #fff", "#222", 12, "#announce")
    expect upgrade_to(third) == CommandResult {
      stdout: "updated [ui] shadow\nupdated [ui] size\nupdated [irc] channels\n",
    }

    expect upgrade_to("# Every setting is now built in.\n")
      == blocked_by("conflict in [ui] border\n")
    expect_state(chat_file("#222", 12, "#announce"), third)

    write_file("net", two_routes)
    write_file("twice", two_routes)
    expect run_command("init net twice") == refusal("twice:5: {repeated_header}")
  })
}
