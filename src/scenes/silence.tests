// When silence closes a connection, and how watching a round puts that off.
import server/scenarios { checkpoint, close, send_sigterm, wait }
import ../main { with_server }
import ./helpers { connect, deal, gather, receive, receive_at, send, wait_until }

const too_silent = "Goodbye: you were silent for too long.\n"

test "an hour of silence ends the connection, as help says" with scenarios {
  with_server(() => {
    connect("ann")
    connect("bob")
    expect send("ann", "help\n").contains("An hour of silence closes your connection")
    wait(59m)
    expect receive("bob") == ""
    wait(1m)
    expect receive("bob") == too_silent
  })
}

test "an abandoned game ends itself, and its news doesn't put off the hour's limit" with scenarios {
  with_server(turn_seconds: 600, () => {
    dealt = deal(["ann", "bob"]).time
    for turn in 1..=5 { wait_until(dealt + turn * 600s) }
    expect receive("bob").contains("Time is up for ann.\nann left.\nToo few players")
    expect receive_at("bob", dealt + 1h - 500ms) == "Goodbye: you were silent for too long.\n"
  })
}

test "a watcher isn't closed for silence until an hour after the round ends" with scenarios {
  half_typed = each("", "say Good lu")
  with_server(() => {
    names = ["ann", "bob"]
    _ = deal(names)
    _ = gather(["cy"])
    _ = send("cy", half_typed)
    connect("dee")
    var last_draw = Clock.monotonic()
    for turn in 0..74 {
      last_draw += 1m
      wait_until(last_draw)
      _ = send(names[turn % 2], "draw\n")
      if turn is 58 | 60 {
        expect receive("dee") == if turn == 58 { "" } else { too_silent }
      }
    }

    expect receive("cy")
      .ends_with("Everyone passed, so nobody scores. Type start for another round.\n")
    wait(30m)
    for name in names { _ = send(name, "\n") }  // or he'd be told of their own hour's end
    wait(29m)
    expect receive_at("cy", last_draw + 1h) == too_silent
  })
}

type WatchEnd = player_leaves | dealt_again | hold_runs_out | watcher_leaves

// Ends cy's watching of ann and bob, and returns when it ended.
fn end_watch(how: WatchEnd) -> MonotonicTime {
  now = Clock.monotonic()
  match how {
    :player_leaves => _ = send("bob", "leave\n")
    :dealt_again => _ = send("bob", "leave\njoin den bob\nstart\n")
    :watcher_leaves => _ = send("cy", "leave\n")
    :hold_runs_out => {
      close("bob")
      return now + 120s
    }
  }

  now
}

test "however a watch begins and ends, the hour runs from its end, or from any typing since"
    with scenarios {
  set_time_limit(120s)
  (has_resumed, typed_while_watching) = each((false, ""), (false, " "), (true, ""))
  typed_afterwards = each("", " ", "\n")
  (turn_count, how) = (each(1, 8), each(WatchEnd.all))
  with_server(turn_seconds: 600, () => {
    names = ["ann", "bob"]
    _ = deal(names)
    as_cy = gather(["cy"])["cy"]
    if has_resumed {
      close("cy")
      expect send("cy", as_cy).contains("cy is back.")
    }

    _ = send("cy", typed_while_watching)
    for turn in 0..turn_count {
      wait(9m)
      _ = send(names[turn % 2], "draw\n")
    }

    var silent_since = end_watch(how)
    wait(10m)
    for name in names { _ = send(name, "quit\n") }  // or he'd be told of their own hour's end
    if typed_afterwards != "" {
      silent_since += 20m
      wait_until(silent_since)
      expect not send("cy", typed_afterwards).contains("Goodbye")
    }

    wait_until(silent_since + 59m + 50s)
    expect not receive("cy").contains("Goodbye")
    expect receive_at("cy", silent_since + 1h) == too_silent
  })
}

test "a shutdown doesn't wait for someone who is watching, or just was" with scenarios {
  with_server(() => {
    _ = deal(["ann", "bob"])
    _ = gather(["cy"])
    if each(false, true) { _ = end_watch(:player_leaves) }
    since = checkpoint()
    send_sigterm()
    expect since.exit_codes() == [0] and checkpoint().at - since.at < 1000
    expect receive("cy").ends_with("Goodbye: the server is shutting down.\n")
  })
}
