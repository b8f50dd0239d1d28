// These tests run the real main on a simulated network and clock, so a wait takes no time and a
// race can be repeated.
import tasks
import server/scenarios { checkpoint, close, send_sigterm, write_bytes }

fn with_server(scenario: fn()) {
  scenarios.run(main, settings: ["--listen", "127.0.0.1:8090"], scenario)
}

// Sends a line on the named connection, which stays open, and returns what arrives.
fn send(connection: Str, line: Str) -> Text {
  write_bytes(connection, "{line}\n", 1s).bytes().utf8_lossy()
}

fn receive(connection: Str) -> Text { write_bytes(connection, "", 200ms).bytes().utf8_lossy() }

// Connects with this name, and joins the room "floe".
fn enter(name: Str) -> Text { send(name, "{name}\njoin floe") }

test "a player gives a name, may mistype, and quits" with scenarios {
  with_server(() => {
    expect receive("ann").contains("What is your name?")
    expect send("ann", "Ann\r").starts_with("Welcome, ann.")
    expect send("ann", "qiut").starts_with("That isn't a command.")
    reply = write_bytes("ann", "QUIT\n", 1s)
    expect reply.bytes() == "Goodbye.\n" and reply.is_closed()
  })
}

test "a first line that isn't a name closes the connection" with scenarios {
  with_server(() => {
    reply = write_bytes("a", "{each("", "ann says: hi", "\u{1b}[2J", "a".repeat(17))}\n", 1s)
    expect reply.bytes().ends_with("A name is 1 to 16 letters or digits.\n") and reply.is_closed()
  })
}

test "a shutdown tells an idle player, and doesn't wait for them" with scenarios {
  with_server(() => {
    _ = send("ann", "ann")
    since = checkpoint()
    send_sigterm()
    expect since.exit_codes() == [0]
    expect checkpoint().at - since.at < 1000
    expect receive("ann") == "The server is shutting down.\n"
  })
}

test "talk stays in its room, and can't carry control characters" with scenarios {
  with_server(() => {
    _ = enter("ann")
    expect enter("bob").ends_with("* bob joins. Here: ann, bob.\n")
    _ = send("cy", "cy\njoin berg")
    _ = receive("ann")

    expect send("bob", "SAY My B1 is freezing…") == "<bob> My B1 is freezing…\n"
    expect send("bob", "say hi\rann wins.").starts_with("That isn't a command.")
    expect receive("ann") == "<bob> My B1 is freezing…\n"
    expect receive("cy") == ""
  })
}

test "a room lasts until its last player leaves or drops" with scenarios {
  with_server(() => {
    _ = enter("ann")
    _ = enter("bob")
    expect send("bob", "join berg") == "Leave this room first.\n"
    expect send("other", "ann\njoin floe").ends_with("already has your name.\n")
    expect send("other", "say hi") == "You aren't in a room. Type: join ROOM\n"
    expect send("other", "rooms") == "  floe: ann, bob (waiting to start)\n"

    close("ann")
    expect receive("bob") == "* ann leaves.\n"
    expect send("bob", "leave") == "You left the room.\n"
    expect send("bob", "rooms").starts_with("There are no rooms.")
  })
}

// With `only: []` there are no faults, and just the order of the server's tasks changes.
test "of six players who join at once, four get in" with scenarios {
  with_server(() => {
    replies = simulate(only: [], () => tasks.map_index(6, i => enter("p{i}")))
    expect replies.count(reply => reply.contains("That room is full.")) == 2
    expect replies.count(reply => reply.contains(" joins. Here: ")) == 4
  })
}
