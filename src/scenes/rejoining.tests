// Getting a seat back with its code, after a name or as the first line.
import tasks
import server/scenarios { close, wait, write_bytes }
import ../main {
  ask_bob, enter, greeting, receive, send, start_pair, start_trio, trio, with_server,
}
import ../screens { codes_in, flock_line, flocks_revealed, rejoin_line }

test "only the code gets a seat back, whatever name is given" with scenarios {
  with_server(() => {
    opening = start_pair()
    close("ann")
    expect receive("bob") == "* ann has lost their connection.\n"

    expect send("thief", "ann\njoin floe").ends_with("already has your name.\n")
    reply = write_bytes("thief", "rejoin floe {"0".repeat(32)}\nlook\n", 1s)
    expect reply.bytes() == "No seat has that code. The game may be over.\n" and reply.is_closed()

    screen = send("new", "annie\n{rejoin_line(opening)}")
    expect flock_line(screen, " ann (you)") == flock_line(opening, " ann (you)")
    expect send("new", "pass").starts_with("ann stands still.")
  })
}

test "a code gets back its own seat, and shows nobody else anything" with scenarios {
  with_server(() => {
    seat = each(0..3)
    opening = start_trio()[seat]
    if each(true, false) { close(trio[seat]) }
    screen = send("new", "zed\n{rejoin_line(opening)}")
    expect flocks_revealed(screen) == "ABC"[seat..seat + 1] and codes_in(screen).is_empty()
    expect flock_line(screen, " (you)") == flock_line(opening, " (you)")
    for name in trio.filter(name => name != trio[seat]) {
      news = receive(name).trim_prefix("* {trio[seat]} has lost their connection.\n").trim()
      expect news == "* {trio[seat]} is back."
    }
  })
}

test "only the whole code will do, and only in its own room" with scenarios {
  with_server(() => {
    code = codes_in(start_pair())[0]
    _ = send("cy", "cy\njoin berg\nbot\nstart")
    guess = each("floe {code[..31]}", "floe {code[1..]}", "floe {code}0", "berg {code}")
    expect send("thief", "ann\nrejoin {guess}")
      .ends_with("No seat has that code. The game may be over.\n")
    expect receive("ann") == "" and receive("cy") == ""
  })
}

test "a seat that was left can't be got back" with scenarios {
  with_server(() => {
    line = rejoin_line(start_pair())
    _ = send("ann", "leave")
    expect send("ann", line).starts_with("No seat has that code.")
  })
}

test "a code is no use from inside a room, and leaves a connection the name that it gave"
    with scenarios {
  with_server(() => {
    _ = enter("ann")
    _ = enter("bob")
    line = rejoin_line(send("bob", "start"))
    _ = receive("ann")
    reply = write_bytes("ann", "{line}\n", 1s)
    expect reply.bytes() == "Leave this room first.\n" and not reply.is_closed()
    expect receive("bob") == ""

    _ = send("new", "zed")
    screen = send("new", line)
    expect screen.starts_with("* bob is back.\n") and flocks_revealed(screen) == "B"
    _ = send("new", "leave")
    expect send("new", "join berg").starts_with("* zed joins. Here: zed.\n")
  })
}

test "a player who is still cut off when the game ends loses their seat" with scenarios {
  with_server(() => {
    _ = enter("ann")
    _ = enter("bob")
    line = rejoin_line(send("bob", "start"))
    close("bob")
    for _ in 0..24 { wait(121s) }

    expect receive("ann").contains("The storm is over.")
    expect send("ann", "rooms") == "  floe: ann (waiting to start)\n"
    reply = write_bytes("new", "{each(line, "bob\n{line}")}\n", 1s)
    expect reply.bytes().ends_with("\nNo seat has that code. The game may be over.\n")
    expect reply.is_closed()
  })
}

test "the advice to rejoin works as a first line, and gives the connection that seat's name"
    with scenarios {
  with_server(() => {
    line = rejoin_line(start_trio()[1])
    close("bob")
    _ = receive("ann")
    screen = send("new", each(line, "{line}\r", line.upper_ascii()))
    expect screen == "{greeting}* bob is back.\n{send("new", "look")}"
    expect flocks_revealed(screen) == "B" and screen.ends_with("\nWaiting for ann.\n")
    expect receive("ann") == "* bob is back.\n"
    expect send("new", "leave\njoin berg").contains("* bob joins. Here: bob.\n")
  })
}

test "a first line with a wrong code is told so, and closes the connection" with scenarios {
  with_server(() => {
    code = codes_in(start_pair())[0]
    reply = write_bytes("thief", "rejoin {each("floe {code[1..]}", "berg {code}")}\nlook\n", 1s)
    expect reply.bytes() == "{greeting}No seat has that code. The game may be over.\n"
    expect reply.is_closed() and receive("ann") == "" and receive("bob") == ""
  })
}

type Stage = opening | offer_standing | cut_off | deserted | has_left | game_over

test "at any stage, for any seat, the advice does as a first line what it does after a name"
    with scenarios {
  with_server(() => {
    (seat, stage) = (each(0..3), each(Stage.all))
    line = rejoin_line(start_trio()[seat])
    (name, witness) = (trio[seat], trio[(seat + 1) % 3])
    match stage {
      :opening => {}
      :offer_standing => _ = ask_bob(flock_size: 4, terms: "pay 1")
      :cut_off => close(name)
      :deserted => for player in trio { close(player) }
      :has_left => _ = send(name, "leave")
      :game_over => for turn in 0..36 { _ = send(trio[(turn / 3 + turn % 3) % 3], "pass") }
    }

    var replies = List<Text>(), news = List<Text>()
    for connection in ["named", "unnamed"] {
      _ = receive(connection)
      if connection == "named" { _ = send(connection, name) }
      if stage is not :deserted { _ = receive(witness) }
      reply = write_bytes(connection, "{line}\n", 1s)
      replies.push(reply.bytes().utf8_lossy())
      if stage is not :deserted { news.push(receive(witness)) }
      expect reply.is_closed() == (stage is :has_left)
    }

    expect replies[1] == replies[0] and news.first() == news.last()
    if stage is :has_left { return }
    expect receive("named") == "You have rejoined on another connection.\n"
    expect send("unnamed", "leave\njoin berg").contains("* {name} joins. Here: {name}.\n")
  })
}

test "of several connections that rejoin at once, one ends up with the seat" with scenarios {
  with_server(() => {
    line = rejoin_line(start_pair())
    lines = each("ann\n{line}", line)
    _ = simulate(only: [], () => tasks.map_index(3, i => send("new{i}", lines)))
    expect receive("ann") == "You have rejoined on another connection.\n"
    seated = ["new0", "new1", "new2"].filter(name => send(name, "say hi").contains("<ann> hi"))
    expect seated.size == 1
  })
}

test "a player who keeps reconnecting can't flood another out of the game" with scenarios {
  with_server(() => {
    line = rejoin_line(start_pair())
    speech = "say {"brr ".repeat(60)}\n".repeat(48)

    // This takes two seconds, during which bob's link is stalled.
    for number in 0..20 { _ = send("new{number}", "ann\n{line}\n{speech}") }

    expect not write_bytes("bob", "", 1s).is_closed()
    expect send("bob", "score").contains("The colony has 12 of its 12 eggs")
  })
}

test "a first line that rejoins too fast is told so and closed, and the seat keeps its holder"
    with scenarios {
  with_server(() => {
    line = rejoin_line(start_pair())
    _ = send("ann", "say brr\n".repeat(45))
    replies = tasks.map_index(30, i => write_bytes("new{i}", "{line}\n", 1s))
    refused = replies.filter(reply => not reply.bytes().contains("* ann is back."))
    expect refused.size > 0
    for reply in refused {
      expect reply.bytes() == "{greeting}That's too fast for this room. Try again in a moment.\n"
      expect reply.is_closed()
    }

    expect not receive("bob").contains("lost their connection")
  })
}
