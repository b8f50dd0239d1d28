// These tests run the real main on a simulated network and clock, so a wait takes no time and a
// race can be repeated.
import server/scenarios { checkpoint, send_sigterm, write_bytes }

fn with_server(scenario: fn()) {
  scenarios.run(main, settings: ["--listen", "127.0.0.1:8090"], scenario)
}

// Sends a line on the named connection, which stays open, and returns what arrives.
fn send(connection: Str, line: Str) -> Text {
  write_bytes(connection, "{line}\n", 1s).bytes().utf8_lossy()
}

fn receive(connection: Str) -> Text { write_bytes(connection, "", 200ms).bytes().utf8_lossy() }

test "a player gives a name, may mistype, and quits" with scenarios {
  with_server(() => {
    expect receive("ann").contains("What is your name?")
    expect send("ann", "Ann\r").starts_with("Welcome, ann.")
    expect send("ann", "qiut").starts_with("That isn't a command.")
    reply = write_bytes("ann", "QUIT\n", 1s)
    expect reply.bytes() == "Goodbye.\n" and reply.is_closed()
  })
}

test "a first line that isn't a name closes the connection" with scenarios {
  with_server(() => {
    reply = write_bytes("a", "{each("", "ann says: hi", "\u{1b}[2J", "a".repeat(17))}\n", 1s)
    expect reply.bytes().ends_with("A name is 1 to 16 letters or digits.\n") and reply.is_closed()
  })
}

test "a shutdown tells an idle player, and doesn't wait for them" with scenarios {
  with_server(() => {
    _ = send("ann", "ann")
    since = checkpoint()
    send_sigterm()
    expect since.exit_codes() == [0]
    expect checkpoint().at - since.at < 1000
    expect receive("ann") == "The server is shutting down.\n"
  })
}
