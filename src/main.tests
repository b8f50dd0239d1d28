// What the tests in scenes/ share. They run the real main on a simulated network and clock, so a
// wait takes no time and a race can be repeated.
import server/scenarios { write_bytes }
import ./screens { first_spot }

pub const greeting = "A TURN IN THE WIND\nWhat is your name?\n"

pub fn with_server(scenario: fn()) {
  scenarios.run(main, settings: ["--listen", "127.0.0.1:8090"], scenario)
}

pub fn with_turn_time(turn_time: Str, scenario: fn()) {
  settings: List<Text> = ["--listen", "127.0.0.1:8090", "--turn-time", turn_time]
  scenarios.run(main, settings: settings, scenario)
}

// Sends a line on the named connection, which stays open, and returns what arrives.
pub fn send(connection: Str, line: Str) -> Text {
  write_bytes(connection, "{line}\n", 1s).bytes().utf8_lossy()
}

pub fn receive(connection: Str) -> Text { write_bytes(connection, "", 200ms).bytes().utf8_lossy() }

// Connects with this name, and joins the room "floe".
pub fn enter(name: Str) -> Text { send(name, "{name}\njoin floe") }

// Starts a game between ann and bob, and returns what ann is sent. It's her turn.
pub fn start_pair() -> Text {
  _ = enter("ann")
  _ = enter("bob")
  _ = receive("ann")
  opening = send("ann", "start")
  _ = receive("bob")
  opening
}

pub const trio: List<Text> = ["ann", "bob", "cy"]

// Starts a game between those three, and returns all that each was sent.
pub fn start_trio() -> List<Text> {
  var screens = trio.map(name => enter(name))
  screens[2].add(send("cy", "start"))
  for seat, name in trio { screens[seat].add(receive(name)) }

  screens
}

// Has ann try each swap with that flock until the birds are neighbors. Returns their names, and the
// reply.
pub fn ask_flock(letter: Str, flock_size: Int, terms: Str) -> (Text, Text, Text) {
  for mine in 1..=flock_size {
    for other in 1..=flock_size {
      reply = send("ann", "swap a{mine} {letter.lower_ascii()}{other} {terms}")
      if reply != "Those two aren't neighbors.\n" { return ("A{mine}", "{letter}{other}", reply) }
    }
  }

  panic("some of their birds touch")
}

pub fn ask_bob(flock_size: Int = 6, terms: Str = "") -> (Text, Text) {
  (mine, other, reply) = ask_flock("B", flock_size, terms)
  expect reply.starts_with("ann asks bob")
  (mine, other)
}

// Returns a bird of that flock which can shuffle and a spot that it can reach, as in "A4 7".
pub fn open_shuffle(connection: Str, letter: Str) -> Text {
  for number in 1..=6 {
    spot = first_spot(send(connection, "moves {letter}{number}")) else continue
    return "{letter}{number} {spot}"
  }

  panic("some bird can move")
}
