// A turn's clock: the warning, the end of the turn, and three missed turns.
import sim
import server/scenarios { wait }
import ../main { with_server }
import ./helpers { deal, gather, hand_in, receive, receive_at, send, wait_until }

test "a turn lasts 180 seconds, and its player is warned after 150" with scenarios {
  with_server(() => {
    dealt = deal(["ann", "bob"]).time
    scenarios.move_clock(each(-1h, 1h))  // Setting the date makes no difference.
    expect receive_at("ann", dealt + 150s) == "30 seconds left.\n"
    expect receive_at("ann", dealt + 180s).starts_with("Time is up for ann.\n")
  })
}

test "only the player is warned, and only once" with scenarios {
  with_server(turn_seconds: 31, () => {
    dealt = deal(["ann", "bob"]).time
    expect receive_at("ann", dealt + 1s) == "30 seconds left.\n"
    expect not send("ann", "undo\n").contains("seconds left")
    expect receive_at("ann", dealt + 31s).starts_with("Time is up for ann.\n")
    expect receive("bob").starts_with("Time is up for ann.\n")
  })
}

test "a turn of 30 seconds has no warning" with scenarios {
  with_server(turn_seconds: 30, () => {
    _ = gather(["ann", "bob"])
    dealt = Clock.monotonic()
    expect send("ann", "start\n").ends_with("Your turn.\n")
    expect receive_at("ann", dealt + 30s).starts_with("Time is up for ann.\n")
    expect not receive("bob").contains("seconds left")
  })
}

test "when time is up, the rearrangement is undone and the player draws" with scenarios {
  with_server(turn_seconds: 2, () => {
    dealt = deal(["ann", "bob"]).time
    hand = hand_in(send("ann", "look\n"))
    board = send("bob", "look\n")
    _ = send("ann", "dress {hand[0]} {hand[1]}\n")

    for_ann = receive_at("ann", dealt + 2s)
    drawn = Text(for_ann.lines()[2].trim_prefix("You got ").trim_suffix("."))
    expect for_ann
      == "Time is up for ann.\nann drew a ribbon.\nYou got {drawn}.\nIt's bob's turn.\n"
    expect board.contains("\nTable: empty\n")
    expect receive("bob")
      == "Time is up for ann.\nann drew a ribbon.\n"
        + board
          .replace("ann 12, bob 12, the pile 72", "ann 13, bob 12, the pile 71")
          .replace("It's ann's turn.", "Your turn.")
    expect hand_in(send("ann", "look\n")).sorted() == (hand + [drawn]).sorted()
  })
}

test "no typing, joining or leaving changes when a player's time is up" with scenarios {
  with_server(turn_seconds: 3, () => {
    dealt = deal(["ann", "bob", "cy"]).time
    fidgets = "\nlook\nundo\ndone\n"
    while Clock.monotonic() < dealt + 2s {
      expect send("ann", fidgets).contains("No: add at least")
    }

    _ = send("dee", "join den dee\n") + send("cy", "leave\n") + receive("dee")
    while Clock.monotonic() < dealt + 2.8s {
      expect not send("ann", fidgets).contains("Time is up")
    }

    expect receive_at("ann", dealt + 3s).starts_with("Time is up for ann.\n")
    expect receive("dee") == "Time is up for ann.\nann drew a ribbon.\nIt's bob's turn.\n"
  })
}

test "however the turn passes, the next player has a whole turn" with scenarios {
  (player_count, line) = each((2, "draw\n"), (3, "leave\n"), (3, "quit\n"))
  with_server(turn_seconds: 3, () => {
    passed = deal(["ann", "bob", "cy"][..player_count]).time + 2s
    wait_until(passed)
    expect not (send("ann", line) + receive("bob")).contains("Time is up")
    expect receive_at("bob", passed + 3s).starts_with("Time is up for bob.\n")
  })
}

test "an old round's clock doesn't end a new round's turn" with scenarios {
  with_server(turn_seconds: 3, () => {
    dealt_again = deal(["ann", "bob"]).time + 2s
    wait_until(dealt_again)
    expect send("bob", "leave\njoin den bob\nstart\n").ends_with("Your turn.\n")
    expect receive_at("bob", dealt_again + 3s).starts_with("Time is up for bob.\n")
  })
}

test "with an empty pile, time up is a pass, and no clock runs after the round" with scenarios {
  with_server(turn_seconds: 2, () => {
    names = ["ann", "bob"]
    _ = deal(names)
    for turn in 0..72 { _ = send(names[turn % 2], "draw\n") }
    passed = Clock.monotonic()
    _ = send("ann", "draw\n") + receive("bob")

    ending = "Time is up for bob.\nbob passed, since the pile is empty.\n"
      + "Everyone passed, so nobody scores. Type start for another round.\n"
    expect receive_at("bob", passed + 2s) == ending and receive("ann") == ending
    wait(5s)
    expect receive("ann") + receive("bob") == ""
  })
}

test "a move that races the clock ends the turn, or the clock does, but not both" with scenarios {
  lead = each(1ms, 0ms, -1ms)
  with_server(turn_seconds: 2, () => {
    due = deal(["ann", "bob"]).time + 2s
    sim.set_max_delay(2ms)
    for_ann = simulate(only: [], () => {
      wait_until(due - lead)
      send("ann", "draw\n")
    })

    expect for_ann.count("ann drew a ribbon.") == 1
    expect for_ann.contains("Time is up") == for_ann.ends_with("No: it isn't your turn.\n")
    expect receive("bob").contains("Ribbons left: ann 13, bob 12, the pile 71\n")
    expect receive_at("bob", due - 1ms + 2s).starts_with("Time is up for bob.\n")
  })
}

// Lets ann's time run out twice, with bob drawing at once after each.
fn miss_two_turns() {
  for _ in 0..2 {
    expect receive("ann").starts_with("Time is up for ann.\nann drew a ribbon.\n")
    _ = send("bob", "draw\n") + receive("ann")
  }
}

test "the third time running, a player loses their seat, and may join afresh" with scenarios {
  with_server(turn_seconds: 1, () => {
    _ = deal(["ann", "bob"])
    miss_two_turns()
    _ = send("ann", "dress {hand_in(send("ann", "look\n"))[0]}\n")
    expect receive("ann") == "Time is up for ann.\nann left.\n"
    expect receive("bob")
      == "Time is up for ann.\nann left.\n"
        + "Too few players are left, so nobody scores. Type start for another round.\n"
    board = send("bob", "look\n")
    expect board.contains("\nTable: empty\n")
      and board.contains("Ribbons left: bob 14, the pile 82\n")
    expect send("ann", "look\n") == "No: you aren't in a room. Type: join ROOM NAME\n"

    _ = send("ann", "join den ann\nstart\n") + send("bob", "draw\n") + receive("ann")
    miss_two_turns()
  })
}

test "a player who ends a turn has three chances again" with scenarios {
  with_server(turn_seconds: 1, () => {
    _ = deal(["ann", "bob"])
    miss_two_turns()
    _ = send("ann", "draw\n") + send("bob", "draw\n") + receive("ann")
    miss_two_turns()
    expect receive("ann") == "Time is up for ann.\nann left.\n"
  })
}
