// Joining a room, talking in it, and leaving it.
import tasks
import server/scenarios { close, wait }
import ../main { ask_bob, enter, receive, send, start_pair, start_trio, trio, with_server }
import ../screens { rejoin_line }

test "a room lasts until its last player leaves or drops" with scenarios {
  with_server(() => {
    _ = enter("ann")
    _ = enter("bob")
    expect send("bob", "join berg") == "Leave this room first.\n"
    expect send("other", "ann\njoin floe").ends_with("already has your name.\n")
    expect send("other", "say hi") == "You aren't in a room. Type: join ROOM\n"
    expect send("other", "rooms") == "  floe: ann, bob (waiting to start)\n"

    close("ann")
    expect receive("bob") == "* ann leaves.\n"
    expect send("bob", "leave") == "You left the room.\n"
    expect send("bob", "rooms").starts_with("There are no rooms.")
  })
}

// With `only: []` there are no faults, and just the order of the server's tasks changes.
test "of six players who join at once, four get in" with scenarios {
  with_server(() => {
    replies = simulate(only: [], () => tasks.map_index(6, i => enter("p{i}")))
    expect replies.count(reply => reply.contains("That room is full.")) == 2
    expect replies.count(reply => reply.contains(" joins. Here: ")) == 4
  })
}

test "three bots join in order and fill a room, and none joins once the game has begun"
    with scenarios {
  with_server(() => {
    _ = enter("ann")
    for name in ["pip-bot", "tux-bot", "floe-bot"] {
      expect send("ann", "bot").starts_with("* {name} joins.")
    }

    expect send("ann", "bot") == "That room is full.\n"
    _ = send("ann", "start")
    expect send("ann", "bot") == "That room's game has begun.\n"
    expect send("ann", "start") == "The game has already begun.\n"
  })
}

test "talk stays in its room, and can't carry control characters" with scenarios {
  with_server(() => {
    _ = enter("ann")
    expect enter("bob").contains("* bob joins. Here: ann, bob.\n")
    _ = send("cy", "cy\njoin berg")
    _ = receive("ann")

    expect send("bob", "SAY My B1 is freezing…") == "<bob> My B1 is freezing…\n"
    expect send("bob", "say hi\rann wins.").starts_with("That isn't a command.")
    expect receive("ann") == "<bob> My B1 is freezing…\n"
    expect receive("cy") == ""
  })
}

test "padded talk can't put a line of its own on an 80-column screen" with scenarios {
  with_server(() => {
    _ = enter("ann")
    _ = enter("bob")
    _ = receive("ann")
    _ = send("bob", "say {"hi".pad_end(74)}* cy leaves.")
    expect receive("ann") == "<bob> hi\n<bob> * cy leaves.\n"
  })
}

test "a player who leaves refuses every swap, and isn't waited for" with scenarios {
  with_server(() => {
    _ = start_pair()
    _ = ask_bob()
    _ = send("bob", "leave")
    expect receive("ann").starts_with("* bob leaves.\nbob refuses.\nbob stands still.\n")
    _ = send("ann", "leave")
    expect send("ann", "rooms").starts_with("There are no rooms.")
  })
}

test "a player who quits in their turn isn't waited for, and can't come back" with scenarios {
  with_server(() => {
    line = rejoin_line(start_pair())
    expect send("ann", "quit") == "Goodbye.\n"
    news = receive("bob")
    expect news.starts_with("* ann leaves.\nann stands still.\n") and news.contains("Your turn")
    expect send("new", "ann\n{line}").ends_with("No seat has that code. The game may be over.\n")
  })
}

test "whoever leaves in their turn isn't waited for, and has no seat in the next game"
    with scenarios {
  with_server(() => {
    _ = start_trio()
    seat = each(0..3)
    for name in trio[..seat] { _ = send(name, "pass") }

    _ = send(trio[seat], "leave")
    others = trio.filter(name => name != trio[seat])
    expect receive(others[0]).contains("* {trio[seat]} leaves.\n{trio[seat]} stands still.\n")

    for _ in 0..24 { wait(121s) }

    expect send(trio[seat], "rooms") == "  floe: {others.join(", ")} (waiting to start)\n"
  })
}
