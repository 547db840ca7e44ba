// Follows a realistic file through previews and refreshes.
import server/scenarios { CommandResult, run_command, write_file }
import ./setup { app, expect_state, preview_blocked_by, run_harmless }

const web_file = """
  # Managed by ops
  # app 1.0

  [web]
  # default is 100
  max = 100
  # behind the proxy
  port=81  # plain HTTP
  workers = 2 # watch this

  # must come last
  include = site.conf

  [log]
  Storage=persistent
  #Compress=yes
  #Seal=yes
  # debug was too noisy
  #Level=info

  """

const web_v1 = """
  # app 1.0

  [web]
  # default is 100
  max = 100
  port = 80  # plain HTTP
  workers = 2
  debug = no

  # Caching
  [cache]
  size = 1

  [log]
  #Storage=auto
  #Compress=yes
  #Seal=yes
  #Level=info

  """

const web_v2 = """
  # app 2.0

  [web]
  # default is 200
  max = 200
  bind = any
  port = 80  # HTTP or HTTP/2
  # one for each core
  threads = 4  # at least 1
  # never in production
  debug = no
  timeout = 30

  # Caching
  [cache]
  size = 1

  [log]
  #Storage=volatile
  #Compress=zstd
  #Level=info
  #Audit=no

  """

const web_v3 = """
  # app 3.0

  [net]
  # where to listen
  port = 80

  [web]
  timeout = 30
  max = 200
  bind = any
  debug = yes
  #include = extra.conf
  retries = 3

  """

const web_plain_v2 = """
  # Managed by ops
  # app 1.0

  [web]
  # default is 100
  max = 200
  # behind the proxy
  port=81  # plain HTTP
  threads = 4 # watch this

  # must come last
  include = site.conf
  bind = any
  timeout = 30

  [log]
  Storage=persistent
  #Compress=yes
  #Seal=yes
  # debug was too noisy
  #Level=info

  """

const web_refreshed_v2 = """
  # Managed by ops
  # app 2.0

  [web]
  # default is 200
  max = 200
  bind = any
  # behind the proxy
  port = 81  # HTTP or HTTP/2
  # one for each core
  threads = 4 # watch this
  # never in production
  timeout = 30

  # must come last
  include = site.conf

  [log]
  #Storage=volatile
  Storage=persistent
  #Compress=zstd
  # debug was too noisy
  #Level=info
  #Audit=no

  """

const web_refreshed_v3 = """
  # Managed by ops
  # app 3.0

  [net]
  # where to listen
  # behind the proxy
  port = 81

  [web]
  # watch this
  timeout = 30
  max = 200
  bind = any
  #include = extra.conf
  retries = 3

  # must come last
  include = site.conf

  [log]
  Storage=persistent
  # debug was too noisy

  """

test "a web server's file is previewed and refreshed through two releases" with scenarios {
  app.with_files(() => {
    write_file("app", web_file)
    write_file("v1", web_v1)
    write_file("v2", web_v2)
    write_file("clash", web_v2.replace("port = 80", "port = 8080"))
    write_file("v3", web_v3)
    write_file("to_v2", "[web] workers -> [web] threads\n")
    write_file("to_v3", "[web] port -> [net] port\n")
    expect run_command("init app v1") == CommandResult {}
    expect run_harmless("upgrade app clash --renames to_v2 --refresh --preview")
      == preview_blocked_by("conflict in [web] port\n")
    expect run_harmless("upgrade app v2 --renames to_v2 --preview")
      == CommandResult { stdout: web_plain_v2 }
    expect run_harmless("upgrade app v2 --renames to_v2 --refresh --preview")
      == CommandResult { stdout: web_refreshed_v2 }
    expect run_command("upgrade app v2 --renames to_v2 --refresh") == CommandResult {
      stdout: "updated [web] max\nadded [web] bind\nrenamed [web] workers to [web] threads\n"
        + "updated [web] threads\nadded [web] timeout\n",
    }

    expect_state(web_refreshed_v2, web_v2)
    expect run_harmless("upgrade app v2 --preview") == CommandResult { stdout: web_refreshed_v2 }
    expect run_harmless("upgrade app v3 --renames to_v3 --refresh --preview")
      == CommandResult { stdout: web_refreshed_v3 }
  })
}
