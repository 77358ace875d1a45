// Starts and stops the real main, on a simulated network and clock. The tests of what it does in
// between are in scenes/, by subject.
import server/scenarios { checkpoint, send_sigterm }
import ./scenes/helpers { connect, receive, send }

// Runs `scene` against a fresh server. Whatever is left out is as the real server has it.
//
// No flag sets the last two. The real server has as many `places` for connections as its machine
// has room for, and a loose `join_limit` lets a test fill a member's outbox quickly.
pub fn with_server(
  turn_seconds: Int? = none,
  hold_seconds: Int? = none,
  places: Int? = none,
  join_limit: BucketLimit? = none,
  scene: fn(),
) {
  var flags: Text = "--listen 127.0.0.1:8090"
  if turn_seconds is some(seconds) { flags += " --turn-seconds {seconds}" }
  if hold_seconds is some(seconds) { flags += " --hold-seconds {seconds}" }
  settings = flags.words().list()
  if places is none and join_limit is none { return scenarios.run(main, settings: settings, scene) }

  options = listener.Options { ..session.options, max_connections: places }
  scenarios.run(() => {
    serve(join_limit else hall.join_limit, options)
    0
  }, settings: settings, scene)
}

test "--turn-seconds is a whole number from 1 to 600, which help gives" with scenarios {
  scenarios.run(main, autostart: false, () => {
    for bad in ["0", "601", "1.5", "soon", "-1", "5s", ""] {
      run = scenarios.run_command("--listen 127.0.0.1:8090 --turn-seconds {bad}")
      expect run.exit_code == 2 and run.stdout == ""
    }

    scenarios.start(["--listen", "127.0.0.1:8090", "--turn-seconds", "600"])
    expect send("ann", "help\n").contains("A turn lasts 600 seconds. When your time is up")
  })
}

test "--hold-seconds is a whole number from 1 to 600, which help gives" with scenarios {
  scenarios.run(main, autostart: false, () => {
    for bad in ["0", "601", "1.5", "soon", "-1", "5s", ""] {
      run = scenarios.run_command("--listen 127.0.0.1:8090 --hold-seconds {bad}")
      expect run.exit_code == 2 and run.stdout == ""
    }

    (seconds, in_words) = each(("1", "1 second"), ("600", "600 seconds"))
    scenarios.start(["--listen", "127.0.0.1:8090", "--hold-seconds", seconds])
    help = send("ann", "help\n")
    expect help.contains("your seat is kept for {in_words},") and help.contains("lasts 180 seconds")
    expect help.contains("resume ROOM NAME KEY")
  })
}

test "a shutdown doesn't wait for an idle client" with scenarios {
  with_server(() => {
    connect("ann")
    since = checkpoint()
    send_sigterm()
    expect since.exit_codes() == [0]
    elapsed_ms = checkpoint().at - since.at
    expect elapsed_ms < 1000
    expect receive("ann") == "Goodbye: the server is shutting down.\n"
  })
}
