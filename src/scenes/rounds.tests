// Dealing a round, taking turns in it and leaving it, and who sees what.
import tasks
import server/scenarios { close, wait }
import ../main { with_server }
import ./helpers { deal, gather, hand_in, receive, receive_at, send }

test "a deal shows each player a hand, and a latecomer none" with scenarios {
  with_server(() => {
    expect send("ann", "join den ann\nstart\n")
      .ends_with("No: a round needs at least two players.\n")
    expect send("ann", "look\n").starts_with("No round has been dealt")
    _ = gather(["bob"])
    for_ann = send("ann", "start\n")
    for_bob = receive("bob")
    expect for_ann.ends_with("Your turn.\n") and for_bob.ends_with("It's ann's turn.\n")
    expect hand_in(for_ann).size == 12 and hand_in(for_bob).size == 12
    expect hand_in(for_ann) != hand_in(for_bob)

    for_cy = send("cy", "join den cy\n")
    expect for_cy.contains("You're watching") and not for_cy.contains("Hand:")
  })
}

test "every festival comes up, and every deal is different" with scenarios {
  with_server(() => {
    var titles = Set<Text>(), hands = Set<List<Text>>()
    _ = gather(["ann"])
    for _ in 0..100 {
      board = send("bob", "join den bob\nstart\nleave\n")
      titles.extend(board.lines().filter(line => line.starts_with("==")).map(line => Text(line)))
      hands.add(hand_in(board))
      _ = receive("ann")
      wait(1s)
    }

    expect titles.size == 6 and hands.size == 100
  })
}

test "when everyone starts at once, one round is dealt" with scenarios {
  with_server(() => {
    _ = gather(["p0", "p1", "p2"])
    replies = simulate(only: [], () => tasks.map_index(3, i => send("p{i}", "start\n")))
    expect replies.all(reply => reply.count("dealt a round") == 1)
    expect replies.count(reply => reply.contains("No: a round is already being played.")) == 2
  })
}

test "a rearrangement is private, survives a refusal, and is undone exactly" with scenarios {
  with_server(() => {
    _ = deal(["ann", "bob"])
    for_ann = send("ann", "look\n")
    for_bob = send("bob", "look\n")
    hand = hand_in(for_ann)
    expect send("ann", "done\n").starts_with("No: add at least one ribbon")
    expect hand_in(send("ann", "dress {hand[0]}\nadd 1 {hand[1]} {hand[2]}\n")) == hand[3..]
    expect hand_in(send("ann", "pull 1 {hand[1]} {hand[2]}\n")) == hand[1..]
    expect send("ann", "done\n").starts_with("No: the festival didn't request {hand[0]} = ")
    expect send("ann", "dress {"r1 ".repeat(9)}\n").starts_with("No: that takes more r1 than you")
    expect send("ann", "pull 2\n") == "No: no costume has that number.\n"
    expect send("ann", "pull 0\n").starts_with("No: give the costume's number")
    expect hand_in(send("ann", "look\n")) == hand[1..]

    expect send("bob", "undo\ndraw\n") == "No: it isn't your turn.\n".repeat(2)
    expect send("bob", "look\n") == for_bob
    expect send("ann", "undo\n") == "Table: empty\nHand: {hand.join(" ")}\n"
    expect send("ann", "look\n") == for_ann
  })
}

test "only the player who draws learns the ribbon" with scenarios {
  with_server(() => {
    _ = deal(["ann", "bob", "cy"])
    expect send("ann", "draw\n").starts_with("ann drew a ribbon.\nYou got ")
    expect receive("cy") == "ann drew a ribbon.\nIt's bob's turn.\n"
    for_bob = receive("bob")
    expect for_bob.ends_with("Your turn.\n") and not for_bob.contains("You got")
    expect hand_in(send("ann", "look\n")).size == 13
  })
}

test "when everyone draws at once, the turns still go in order" with scenarios {
  with_server(() => {
    names = ["ann", "bob", "cy"]
    _ = deal(names)
    replies = simulate(only: [], () => tasks.map_index(3, i => send(names[i], "draw\n")))
    draws = replies.count(reply => reply.contains("You got"))
    sizes = List.filled_by(3, i => "{names[i]} {if i < draws { 13 } else { 12 }}").join(", ")
    expect draws >= 1
    expect send("ann", "look\n").contains("Ribbons left: {sizes}, the pile {60 - draws}\n")
  })
}

test "a seat that's lost passes the turn on, or ends a round of two" with scenarios {
  with_server(() => {
    _ = deal(["ann", "bob", "cy"])
    dropped = Clock.monotonic()
    close("ann")
    expect receive("cy") == "ann lost the connection.\n"
    expect receive_at("cy", dropped + 120s) == "ann left.\nIt's bob's turn.\n"
    expect receive("bob").contains("Ribbons left: bob 12, cy 12, the pile 72\n")
    expect send("bob", "quit\n") == "Goodbye.\n"
    expect receive("cy").starts_with("bob left.\nToo few players are left, so nobody scores.")
  })
}

test "a rearrangement is put back when the last opponent leaves" with scenarios {
  with_server(() => {
    _ = deal(["ann", "bob"])
    hand = hand_in(send("ann", "look\n"))
    _ = send("ann", "dress {hand[0]}\n")
    close("bob")
    wait(120s)
    expect receive("ann").contains("Too few players are left")
    expect send("ann", "look\n").contains("\nTable: empty\nHand: {hand.join(" ")}\n")
  })
}

test "a watcher's leaving doesn't prompt the players again" with scenarios {
  with_server(() => {
    _ = deal(["ann", "bob"])
    _ = send("cy", "join den cy\nleave\n")
    for name in ["ann", "bob"] {
      expect receive(name) == "cy joined den: ann, bob, cy\ncy left.\n"
    }
  })
}

test "a newcomer who takes a departed player's name isn't shown their hand" with scenarios {
  with_server(() => {
    _ = deal(["ann", "bob"])
    hand = hand_in(send("ann", "look\n"))
    _ = send("ann", "dress {hand[0]}\n")
    _ = gather(["cy"])
    _ = send("bob", "leave\n")
    _ = send("ann", "leave\n")
    _ = send("dee", "join den ann\n")
    _ = receive("cy")

    for_dee = send("dee", "look\n")
    expect for_dee.contains("\nTable: empty\nYou're watching this round.\n")
    expect for_dee == send("cy", "look\n")
    expect hand_in(send("dee", "start\n")).size == 12
  })
}

test "when players leave as newcomers take their names, no newcomer sees a hand" with scenarios {
  with_server(() => {
    _ = deal(["ann", "bob"])
    _ = gather(["cy"])
    lines = [
      ("ann", "draw\nleave\n"),
      ("bob", "draw\nleave\n"),
      ("dee", "join den ann\nlook\ndraw\n"),
      ("eve", "join den bob\nlook\ndraw\n"),
    ]

    replies = simulate(only: [], () => tasks.map(lines, ((who, text)) => send(who, text)))
    later = [send("dee", "join den ann\nlook\n"), send("eve", "join den bob\nlook\n")]
    expect later.all(reply => reply.contains("You're watching"))
    for reply in replies[2..] + later {
      expect not reply.contains("Hand:") and not reply.contains("You got")
    }
  })
}
