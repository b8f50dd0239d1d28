// Giving a name, reading the help, and the limits on one connection.
import server/scenarios { checkpoint, send_sigterm, wait, write_bytes }
import ../main { enter, greeting, receive, send, start_pair, with_server }

test "a player gives a name, may mistype, and quits" with scenarios {
  with_server(() => {
    expect receive("ann").contains("What is your name?")
    expect send("ann", "Ann\r").starts_with("Welcome, ann.")
    expect send("ann", "qiut").starts_with("That isn't a command.")
    reply = write_bytes("ann", "QUIT\n", 1s)
    expect reply.bytes() == "Goodbye.\n" and reply.is_closed()
  })
}

test "a first line that's neither a name nor a rejoin closes the connection" with scenarios {
  with_server(() => {
    reply = write_bytes("a", "{each("", "ann says: hi", "\u{1b}[2J", "a".repeat(17))}\n", 1s)
    expect reply.bytes().ends_with("A name is 1 to 16 letters or digits.\n") and reply.is_closed()
  })
}

test "a first line that's only part of a rejoin, or another command, is taken as a name"
    with scenarios {
  with_server(() => {
    expect send("a", "rejoin").starts_with("{greeting}Welcome, rejoin.")
    expect send("b", "quit").starts_with("{greeting}Welcome, quit.")
    reply = write_bytes("c", "{each("rejoin floe", "rejoin floe 0 0", "join floe")}\n", 1s)
    expect reply.bytes() == "{greeting}A name is 1 to 16 letters or digits.\n" and reply.is_closed()
  })
}

test "the help and the rules can be read at any time, on an ordinary terminal" with scenarios {
  with_server(() => {
    _ = send("ann", "ann")
    expect send("ann", "help").contains("swap A1 B2")
    expect send("ann", "help").contains("try A1 7")
    expect send("ann", "rules").contains("each of your eggs is worth 10 points")
    for topic in ["help", "rules"] {
      text = send("ann", topic)
      expect text.contains("swap A1 B2 pay 3")
        and text.contains("counter")
        and text.contains("fish")
    }

    expect send("ann", "help\nrules").lines().all(line => line.size <= 80)
  })
}

test "? is help, a blank line has no answer, and say needs words with no tab" with scenarios {
  with_server(() => {
    _ = enter("ann")
    expect send("ann", "?") == send("ann", "help")
    for line in ["", "   "] { expect send("ann", line) == "" }
    for line in ["say", "say\thi", "say hi\tthere"] {
      expect send("ann", line) == "That isn't a command. For a list, type: help\n"
    }

    expect send("ann", "say   hi  ") == "<ann> hi\n"
  })
}

test "a line that's too long is dropped, and the player stays" with scenarios {
  with_server(() => {
    _ = enter("ann")
    expect send("ann", "say {"x".repeat(252)}")
      == "<ann> {"x".repeat(74)}\n".repeat(3) + "<ann> {"x".repeat(30)}\n"
    expect send("ann", "say {"x".repeat(each(253, 9000))}\nsay hi")
      == "That line is too long. The limit is 256 bytes.\n<ann> hi\n"
  })
}

test "a player may stop to think partway through a line" with scenarios {
  with_server(() => {
    _ = start_pair()
    _ = write_bytes("ann", "pa", 1ms)
    wait(90s)
    expect receive("ann") == ""
    expect send("ann", "ss").starts_with("ann stands still.")
  })
}

test "a client has a minute to give its name, and may then be silent for an hour" with scenarios {
  with_server(() => {
    _ = receive("shy")
    _ = enter("ann")
    wait(58s)
    expect receive("shy") == ""
    wait(3s)
    expect receive("shy") == "You were silent for too long.\n"
    wait(58m)
    expect receive("ann") == ""
    wait(2m)
    expect receive("ann") == "You were silent for too long.\n"
  })
}

test "a client can't stretch its minute by giving its name a byte at a time" with scenarios {
  with_server(() => {
    _ = receive("slow")
    for _ in 0..3 {
      wait(19s)
      expect write_bytes("slow", "a", 1ms).bytes().is_empty()
    }

    wait(4s)
    reply = write_bytes("slow", "", 200ms)
    expect reply.bytes() == "You were silent for too long.\n" and reply.is_closed()
  })
}

test "a flood of talk is slowed to ten lines a second" with scenarios {
  with_server(() => {
    _ = enter("ann")
    _ = enter("bob")
    since = checkpoint()
    _ = write_bytes("bob", "say brr\n".repeat(150), 1ms)
    var heard = 0
    while heard < 150 { heard += receive("ann").count("<bob> brr") }

    expect 9500 <= checkpoint().at - since.at <= 11_000
  })
}

test "a shutdown tells an idle player, and doesn't wait for them" with scenarios {
  with_server(() => {
    _ = send("ann", "ann")
    since = checkpoint()
    send_sigterm()
    expect since.exit_codes() == [0]
    expect checkpoint().at - since.at < 1000
    expect receive("ann") == "The server is shutting down.\n"
  })
}
