// These tests run the real main on a simulated network and clock, so a wait takes no time and a
// race can be repeated.
import tasks
import server/scenarios { checkpoint, close, send_sigterm, wait, write_bytes }
import ./board
import ./screens {
  agreeing_line, codes_in, first_spot, fish_in, flock_line, flocks_revealed, loss_of, place_of,
  rejoin_line, warmth_and_loss,
}

fn with_server(scenario: fn()) {
  scenarios.run(main, settings: ["--listen", "127.0.0.1:8090"], scenario)
}

// Sends a line on the named connection, which stays open, and returns what arrives.
fn send(connection: Str, line: Str) -> Text {
  write_bytes(connection, "{line}\n", 1s).bytes().utf8_lossy()
}

fn receive(connection: Str) -> Text { write_bytes(connection, "", 200ms).bytes().utf8_lossy() }

// Connects with this name, and joins the room "floe".
fn enter(name: Str) -> Text { send(name, "{name}\njoin floe") }

test "a player gives a name, may mistype, and quits" with scenarios {
  with_server(() => {
    expect receive("ann").contains("What is your name?")
    expect send("ann", "Ann\r").starts_with("Welcome, ann.")
    expect send("ann", "qiut").starts_with("That isn't a command.")
    reply = write_bytes("ann", "QUIT\n", 1s)
    expect reply.bytes() == "Goodbye.\n" and reply.is_closed()
  })
}

test "a first line that isn't a name closes the connection" with scenarios {
  with_server(() => {
    reply = write_bytes("a", "{each("", "ann says: hi", "\u{1b}[2J", "a".repeat(17))}\n", 1s)
    expect reply.bytes().ends_with("A name is 1 to 16 letters or digits.\n") and reply.is_closed()
  })
}

test "a shutdown tells an idle player, and doesn't wait for them" with scenarios {
  with_server(() => {
    _ = send("ann", "ann")
    since = checkpoint()
    send_sigterm()
    expect since.exit_codes() == [0]
    expect checkpoint().at - since.at < 1000
    expect receive("ann") == "The server is shutting down.\n"
  })
}

test "talk stays in its room, and can't carry control characters" with scenarios {
  with_server(() => {
    _ = enter("ann")
    expect enter("bob").contains("* bob joins. Here: ann, bob.\n")
    _ = send("cy", "cy\njoin berg")
    _ = receive("ann")

    expect send("bob", "SAY My B1 is freezing…") == "<bob> My B1 is freezing…\n"
    expect send("bob", "say hi\rann wins.").starts_with("That isn't a command.")
    expect receive("ann") == "<bob> My B1 is freezing…\n"
    expect receive("cy") == ""
  })
}

test "padded talk can't put a line of its own on an 80-column screen" with scenarios {
  with_server(() => {
    _ = enter("ann")
    _ = enter("bob")
    _ = receive("ann")
    _ = send("bob", "say {"hi".pad_end(74)}* cy leaves.")
    expect receive("ann") == "<bob> hi\n<bob> * cy leaves.\n"
  })
}

test "a room lasts until its last player leaves or drops" with scenarios {
  with_server(() => {
    _ = enter("ann")
    _ = enter("bob")
    expect send("bob", "join berg") == "Leave this room first.\n"
    expect send("other", "ann\njoin floe").ends_with("already has your name.\n")
    expect send("other", "say hi") == "You aren't in a room. Type: join ROOM\n"
    expect send("other", "rooms") == "  floe: ann, bob (waiting to start)\n"

    close("ann")
    expect receive("bob") == "* ann leaves.\n"
    expect send("bob", "leave") == "You left the room.\n"
    expect send("bob", "rooms").starts_with("There are no rooms.")
  })
}

// With `only: []` there are no faults, and just the order of the server's tasks changes.
test "of six players who join at once, four get in" with scenarios {
  with_server(() => {
    replies = simulate(only: [], () => tasks.map_index(6, i => enter("p{i}")))
    expect replies.count(reply => reply.contains("That room is full.")) == 2
    expect replies.count(reply => reply.contains(" joins. Here: ")) == 4
  })
}

// Starts a game between ann and bob, and returns what ann is sent. It's her turn.
fn start_pair() -> Text {
  _ = enter("ann")
  _ = enter("bob")
  _ = receive("ann")
  opening = send("ann", "start")
  _ = receive("bob")
  opening
}

// Has ann try each swap with that flock until the birds are neighbors. Returns their names, and the
// reply.
fn ask_flock(letter: Str, flock_size: Int, terms: Str) -> (Text, Text, Text) {
  for mine in 1..=flock_size {
    for other in 1..=flock_size {
      reply = send("ann", "swap a{mine} {letter.lower_ascii()}{other} {terms}")
      if reply != "Those two aren't neighbors.\n" { return ("A{mine}", "{letter}{other}", reply) }
    }
  }

  panic("some of their birds touch")
}

fn ask_bob(flock_size: Int = 6, terms: Str = "") -> (Text, Text) {
  (mine, other, reply) = ask_flock("B", flock_size, terms)
  expect reply.starts_with("ann asks bob")
  (mine, other)
}

test "each player is sent only their own warmth" with scenarios {
  with_server(() => {
    anns = start_pair()
    bobs = send("bob", "look")
    expect flock_line(anns, " ann (you)").count("??") == 0
      and flock_line(anns, " bob").count("??") == 6
    expect flock_line(bobs, " bob (you)").count("??") == 0
      and flock_line(bobs, " ann").count("??") == 6
  })
}

test "a swap happens when the other owner names it too" with scenarios {
  with_server(() => {
    before = start_pair()
    (mine, other) = ask_bob()
    expect receive("bob").ends_with("To agree: swap {other} {mine}. To refuse: no\n")
    expect send("ann", "swap {other} {mine}") == "It isn't your turn.\n"
    expect send("bob", "pass").starts_with("You've been asked to swap.")

    after = send("bob", "swap {other} {mine}")
    expect after.starts_with("bob agrees, and {mine} and {other} change places.")
    place = (before.find_bytes("[{other}]") else panic("it's drawn"))
      - (before.find_bytes("Round") else panic("it's drawn"))
    expect (after.cut_text("Round").1 else "")[place - 5..].starts_with("[{mine}]")
  })
}

test "only the owner who was asked can answer, and naming other birds isn't a yes" with scenarios {
  with_server(() => {
    _ = start_trio()
    (mine, other) = ask_bob(flock_size: 4)
    _ = receive("bob")
    _ = receive("cy")
    for answer in ["no", "pass", "swap {other} {mine}"] {
      for name in ["ann", "cy"] { expect send(name, answer) == "It isn't your turn.\n" }
    }

    for wrong in ["{other} C1", "{mine} {other}", "{other} {other}"] {
      expect send("bob", "swap {wrong}").starts_with("You've been asked to swap.")
    }

    expect send("bob", "no").starts_with("bob refuses.")
  })
}

test "a bird goes to a spot that was listed for it" with scenarios {
  with_server(() => {
    _ = start_pair()
    expect send("ann", "move a1 99") == "There's no such spot. Type: look\n"
    expect send("ann", "move c1 1") == "There's no such bird. Type: look\n"
    expect send("ann", "move b1 1").starts_with("That isn't your bird.")
    for bird in 1..=6 {
      spot = first_spot(send("ann", "moves a{bird}")) else continue
      expect send("ann", "move a{bird} {spot}").starts_with("ann shuffles A{bird} ")
      expect receive("bob").starts_with("ann shuffles A{bird} ")
      return
    }

    panic("some bird can move")
  })
}

test "one player plays a whole game with bots, and can start another" with scenarios {
  with_server(() => {
    _ = enter("ann")
    expect send("ann", "look") == "The game hasn't begun. Type: start\n"
    expect send("ann", "start").starts_with("It takes two to huddle.")
    for _ in 0..each(1, 2, 3) { expect send("ann", "bot").contains("-bot joins.") }

    var screen = send("ann", "start"), turns = 0
    expect enter("bob").ends_with("That room's game has begun.\n")
    while not screen.contains("The storm is over.") {
      is_asked = screen.ends_with("To refuse: no\n")
      if not is_asked { turns += 1 }
      screen = send("ann", if is_asked { "no" } else { "pass" })
    }

    expect turns == 12
    expect send("ann", "start").contains("Round 1 of 12")
  })
}

test "a player who leaves refuses every swap, and isn't waited for" with scenarios {
  with_server(() => {
    _ = start_pair()
    _ = ask_bob()
    _ = send("bob", "leave")
    expect receive("ann").starts_with("* bob leaves.\nbob refuses.\nbob stands still.\n")
    _ = send("ann", "leave")
    expect send("ann", "rooms").starts_with("There are no rooms.")
  })
}

test "a swap can be accepted after the player who asked for it has left" with scenarios {
  with_server(() => {
    _ = start_pair()
    (mine, other) = ask_bob()
    _ = send("ann", "leave")
    _ = receive("bob")
    expect send("bob", "swap {other} {mine}").starts_with("bob agrees")
  })
}

test "when both players move at once, each turn is taken once and in order" with scenarios {
  with_server(() => {
    _ = start_pair()
    players = ["ann", "bob"]
    replies = simulate(only: [], () => tasks.map(players, name => send(name, "pass\npass\npass")))
    (anns, bobs) = (replies[0] + receive("ann"), replies[1] + receive("bob"))
    heard = anns.lines().filter(line => line.ends_with(" stands still.")).map(line => line[..3])
    expect "ann bob bob ann ann bob".starts_with(heard.join(" "))
    expect heard.size == bobs.count(" stands still.")
    expect heard.size + (anns + bobs).count("It isn't your turn.") == 6
  })
}

test "a silent player passes after two minutes, and talking buys no time" with scenarios {
  with_server(() => {
    _ = start_pair()
    wait(115s)
    expect send("ann", "say hmm") == "<ann> hmm\n"
    wait(6s)
    expect receive("ann") == "* ann is out of time.\nann stands still.\nWaiting for bob.\n"
    expect send("ann", "pass") == "It isn't your turn.\n"
  })
}

test "silence refuses a swap, and the answer has a full two minutes of its own" with scenarios {
  with_server(() => {
    _ = start_pair()
    wait(100s)
    _ = ask_bob()
    wait(115s)
    expect receive("ann") == ""
    wait(7s)
    expect receive("ann") == "* bob is out of time.\nbob refuses.\nWaiting for bob.\n"
  })
}

test "--turn-time sets the limit, even for a player who is cut off" with scenarios {
  scenarios.run(main, settings: ["--listen", "127.0.0.1:8090", "--turn-time", "5s"], () => {
    _ = start_pair()
    if each(true, false) { close("ann") }
    wait(4s)
    expect not receive("bob").contains("out of time")
    wait(2s)
    expect receive("bob").starts_with("* ann is out of time.\nann stands still.\n")
  })
}

test "looking, a refused move and rejoining buy no time" with scenarios {
  with_server(() => {
    line = rejoin_line(start_pair())
    wait(115s)
    _ = send("ann", "look\nscore\nmoves a1\nmove b1 1\nno\nstart\nbot")
    _ = send("new", "ann\n{line}")
    expect receive("bob") == "* ann is back.\n"
    wait(6s)
    expect receive("bob").starts_with("* ann is out of time.")
  })
}

test "a player who quits in their turn isn't waited for, and can't come back" with scenarios {
  with_server(() => {
    line = rejoin_line(start_pair())
    expect send("ann", "quit") == "Goodbye.\n"
    news = receive("bob")
    expect news.starts_with("* ann leaves.\nann stands still.\n") and news.contains("Your turn")
    expect send("new", "ann\n{line}").ends_with("No seat has that code. The game may be over.\n")
  })
}

test "whoever leaves in their turn isn't waited for, and has no seat in the next game"
    with scenarios {
  with_server(() => {
    _ = start_trio()
    seat = each(0..3)
    for name in trio[..seat] { _ = send(name, "pass") }

    _ = send(trio[seat], "leave")
    others = trio.filter(name => name != trio[seat])
    expect receive(others[0]).contains("* {trio[seat]} leaves.\n{trio[seat]} stands still.\n")

    for _ in 0..24 { wait(121s) }

    expect send(trio[seat], "rooms") == "  floe: {others.join(", ")} (waiting to start)\n"
  })
}

test "a game of silent players ends by itself" with scenarios {
  with_server(() => {
    _ = start_pair()
    for _ in 0..24 { wait(121s) }  // One long wait would skip some of the server's ticks.

    screen = receive("bob")
    expect screen.count(" is out of time.") == 24 and screen.contains("The storm is over.")
  })
}

test "only the code gets a seat back, whatever name is given" with scenarios {
  with_server(() => {
    opening = start_pair()
    close("ann")
    expect receive("bob") == "* ann has lost their connection.\n"

    expect send("thief", "ann\njoin floe").ends_with("already has your name.\n")
    reply = write_bytes("thief", "rejoin floe {"0".repeat(32)}\nlook\n", 1s)
    expect reply.bytes() == "No seat has that code. The game may be over.\n" and reply.is_closed()

    screen = send("new", "annie\n{rejoin_line(opening)}")
    expect flock_line(screen, " ann (you)") == flock_line(opening, " ann (you)")
    expect send("new", "pass").starts_with("ann stands still.")
  })
}

const trio: List<Text> = ["ann", "bob", "cy"]

// Starts a game between those three, and returns all that each was sent.
fn start_trio() -> List<Text> {
  var screens = trio.map(name => enter(name))
  screens[2].add(send("cy", "start"))
  for seat, name in trio { screens[seat].add(receive(name)) }

  screens
}

test "through a whole game, each connection is sent its own flock's warmth and its own code"
    with scenarios {
  with_server(() => {
    var screens = start_trio()
    for round in 0..12 {
      for turn in 0..3 {
        seat = (round + turn) % 3
        screens[seat].add(send(trio[seat], "look\nscore\nmoves a1\nmoves b1\nrooms\npass"))
      }
    }

    for seat, name in trio {
      screens[seat].add(receive(name))
      expect screens[seat].contains("The storm is over.")
      expect Set.of(flocks_revealed(screens[seat]).bytes) == Set.of(["ABC"[seat]])
      expect codes_in(screens[seat]).size == 1
    }

    expect Set.of(screens.flat_map(screen => codes_in(screen))).size == 3
  })
}

test "everyone hears each gust, and it takes the warmth that it reports" with scenarios {
  with_server(() => {
    openings = start_trio()
    for name in trio[..2] { _ = send(name, "pass") }

    last = send("cy", "pass")
    for seat, screen in [receive("ann"), receive("bob"), last] {
      before = flock_line(openings[seat], " (you)").words().list()
      after = flock_line(screen.cut_text("Round 2").1 else "", " (you)").words().list()
      for at in 0..8 by 2 {
        (warmth, loss) = warmth_and_loss(before[at + 1])
        expect screen.words().has("{before[at]}-{loss}")
        expect warmth_and_loss(after[at + 1]).0 == warmth - loss
      }
    }
  })
}

test "each game has a huddle of its own" with scenarios {
  with_server(() => {
    boards = List.filled_by(3, room => {
      screen = send("p{room}", "ann\njoin r{room}\nbot\nbot\nbot\nstart")
      drawing = screen.cut_text("Round 1").1 else panic("it's drawn")
      copy drawing.cut_text("Warmth").0
    })

    expect Set.of(boards).size == 3
  })
}

test "a code gets back its own seat, and shows nobody else anything" with scenarios {
  with_server(() => {
    seat = each(0..3)
    opening = start_trio()[seat]
    if each(true, false) { close(trio[seat]) }
    screen = send("new", "zed\n{rejoin_line(opening)}")
    expect flocks_revealed(screen) == "ABC"[seat..seat + 1] and codes_in(screen).is_empty()
    expect flock_line(screen, " (you)") == flock_line(opening, " (you)")
    for name in trio.filter(name => name != trio[seat]) {
      news = receive(name).trim_prefix("* {trio[seat]} has lost their connection.\n").trim()
      expect news == "* {trio[seat]} is back."
    }
  })
}

test "only the whole code will do, and only in its own room" with scenarios {
  with_server(() => {
    code = codes_in(start_pair())[0]
    _ = send("cy", "cy\njoin berg\nbot\nstart")
    guess = each("floe {code[..31]}", "floe {code[1..]}", "floe {code}0", "berg {code}")
    expect send("thief", "ann\nrejoin {guess}")
      .ends_with("No seat has that code. The game may be over.\n")
    expect receive("ann") == "" and receive("cy") == ""
  })
}

test "of several connections that rejoin at once, one ends up with the seat" with scenarios {
  with_server(() => {
    line = rejoin_line(start_pair())
    _ = simulate(only: [], () => tasks.map_index(3, i => send("new{i}", "ann\n{line}")))
    expect receive("ann") == "You have rejoined on another connection.\n"
    seated = ["new0", "new1", "new2"].filter(name => send(name, "say hi").contains("<ann> hi"))
    expect seated.size == 1
  })
}

test "a seat that was left can't be got back" with scenarios {
  with_server(() => {
    line = rejoin_line(start_pair())
    _ = send("ann", "leave")
    expect send("ann", line).starts_with("No seat has that code.")
  })
}

test "a player who is cut off is waited for only briefly" with scenarios {
  with_server(() => {
    _ = start_pair()
    close("ann")
    wait(10s)
    expect not receive("bob").contains("out of time")
    wait(6s)
    expect receive("bob").starts_with("* ann is out of time.")
  })
}

test "a deserted game stands still for half an hour, and is then given up" with scenarios {
  with_server(() => {
    line = rejoin_line(start_pair())
    close("ann")
    close("bob")
    wait(29m)
    screen = send("ann", "ann\n{line}")
    expect screen.contains("Round 1 of 12") and screen.contains("Your turn")
    wait(100s)
    expect receive("ann") == ""

    close("ann")
    wait(31m)
    expect send("ann", "ann\nrooms").contains("There are no rooms.")
  })
}

test "the help and the rules can be read at any time, on an ordinary terminal" with scenarios {
  with_server(() => {
    _ = send("ann", "ann")
    expect send("ann", "help").contains("swap A1 B2")
    expect send("ann", "help").contains("try A1 7")
    expect send("ann", "rules").contains("each of your eggs is worth 10 points")
    for topic in ["help", "rules"] {
      text = send("ann", topic)
      expect text.contains("swap A1 B2 pay 3")
        and text.contains("counter")
        and text.contains("fish")
    }

    expect send("ann", "help\nrules").lines().all(line => line.size <= 80)
  })
}

test "a line that's too long is dropped, and the player stays" with scenarios {
  with_server(() => {
    _ = enter("ann")
    expect send("ann", "say {"x".repeat(252)}")
      == "<ann> {"x".repeat(74)}\n".repeat(3) + "<ann> {"x".repeat(30)}\n"
    expect send("ann", "say {"x".repeat(each(253, 9000))}\nsay hi")
      == "That line is too long. The limit is 256 bytes.\n<ann> hi\n"
  })
}

test "a client has a minute to give its name, and may then be silent for an hour" with scenarios {
  with_server(() => {
    _ = receive("shy")
    _ = enter("ann")
    wait(58s)
    expect receive("shy") == ""
    wait(3s)
    expect receive("shy") == "You were silent for too long.\n"
    wait(58m)
    expect receive("ann") == ""
    wait(2m)
    expect receive("ann") == "You were silent for too long.\n"
  })
}

test "a player may stop to think partway through a line" with scenarios {
  with_server(() => {
    _ = start_pair()
    _ = write_bytes("ann", "pa", 1ms)
    wait(90s)
    expect receive("ann") == ""
    expect send("ann", "ss").starts_with("ann stands still.")
  })
}

test "with long turns, a player may be silent for over an hour" with scenarios {
  scenarios.run(main, settings: ["--listen", "127.0.0.1:8090", "--turn-time", "2h"], () => {
    _ = start_pair()
    wait(90m)
    expect receive("ann") == "" and receive("bob") == ""
    expect send("ann", "pass").starts_with("ann stands still.")
  })
}

// Ann goes first in round 1 and last in round 2, which is the longest that anyone waits. Here each
// turn in between asks for a swap if it can and is countered, and everyone acts with only seconds
// to spare.
test "nobody who acts in time is cut off, however long turns are" with scenarios {
  minutes = each(2, 5, 45, 600)
  typed_early = each("", "pa")
  settings: List<Text> = ["--listen", "127.0.0.1:8090", "--turn-time", "{minutes}m"]
  scenarios.run(main, settings: settings, () => {
    names = trio + ["dee"]
    for name in names { _ = enter(name) }

    _ = send("ann", "start\npass")
    _ = write_bytes("ann", typed_early, 1ms)
    thinking_time = 1m * minutes - 10s
    for seat in [1, 2, 3, 1, 2, 3] {
      wait(thinking_time)
      asked = ask_anyone(names, seat) else continue
      wait(thinking_time)
      birds = agreeing_line(receive(names[asked])).trim_prefix("swap ")
      expect send(names[asked], "counter {birds} get 1").contains("{names[asked]} counters")
      wait(thinking_time)
      expect send(names[seat], "no").contains("{names[seat]} refuses.")
    }

    wait(thinking_time)
    news = send("ann", "pass"[typed_early.size..]) + receive("ann")
    expect news.contains("Round 3 of 12")
    expect not news.contains("out of time") and not news.contains("lost their connection")
  })
}

// Has one of four players ask anyone but ann for a swap, or else pass. Returns who was asked.
fn ask_anyone(names: [Text], seat: Int) -> Int? {
  for other in 1..4 {
    if other == seat { continue }
    var requests = ""
    for pair in 0..9 {
      requests.add("swap {board.letter(seat)}{1 + pair / 3} {board.letter(other)}{1 + pair % 3}\n")
    }

    if send(names[seat], requests).contains("{names[seat]} asks {names[other]}") { return other }
  }

  _ = send(names[seat], "pass")
  none
}

test "a client can't stretch its minute by giving its name a byte at a time" with scenarios {
  with_server(() => {
    _ = receive("slow")
    for _ in 0..3 {
      wait(19s)
      expect write_bytes("slow", "a", 1ms).bytes().is_empty()
    }

    wait(4s)
    reply = write_bytes("slow", "", 200ms)
    expect reply.bytes() == "You were silent for too long.\n" and reply.is_closed()
  })
}

test "a flood of talk is slowed to ten lines a second" with scenarios {
  with_server(() => {
    _ = enter("ann")
    _ = enter("bob")
    since = checkpoint()
    _ = write_bytes("bob", "say brr\n".repeat(150), 1ms)
    var heard = 0
    while heard < 150 { heard += receive("ann").count("<bob> brr") }

    expect 9500 <= checkpoint().at - since.at <= 11_000
  })
}

test "a player who keeps reconnecting can't flood another out of the game" with scenarios {
  with_server(() => {
    line = rejoin_line(start_pair())
    speech = "say {"brr ".repeat(60)}\n".repeat(48)

    // This takes two seconds, during which bob's link is stalled.
    for number in 0..20 { _ = send("new{number}", "ann\n{line}\n{speech}") }

    expect not write_bytes("bob", "", 1s).is_closed()
    expect send("bob", "score").contains("The colony has 12 of its 12 eggs")
  })
}

test "everyone starts with ten fish, which the board and the score show" with scenarios {
  with_server(() => {
    (player_count, points) = each((2, 70), (3, 50), (4, 40))
    names = (trio + ["dee"]).first_items(player_count).map(name => copy name)
    for name in names { _ = enter(name) }

    expect send("ann", "start").contains("\n  Fish: {names.map(name => "{name} 10").join(", ")}\n")
    standings = send("ann", "score")
    for name in names { expect standings.contains(" 10      {points}  {name}\n") }
  })
}

test "birds and fish change over when the other owner names the same deal" with scenarios {
  with_server(() => {
    before = start_pair()
    (a, b) = ask_bob(terms: "pay 3")
    expect receive("bob").ends_with("To agree: swap {b} {a} get 3. To refuse: no\n")
    for terms in ["", "get 4", "pay 3"] {
      expect send("bob", "swap {b} {a} {terms}").starts_with("Those aren't the terms on offer.")
    }

    after = send("bob", "swap {b} {a} GET 3")
    news = "bob agrees, and {a} and {b} change places.\nann pays bob 3 fish.\n"
    expect after.starts_with(news) and receive("ann") == news + send("ann", "look")
    expect place_of(a, after) == place_of(b, before) and after.contains("Your turn")
    expect fish_in(after) == "Fish: ann 7, bob 13"
    expect send("ann", "score")
      .ends_with(" 7      67  ann\n     6                  0      0    13      73  bob\n")
  })
}

test "a bad price is refused with a reason, and the turn's clock runs on" with scenarios {
  with_server(() => {
    _ = start_pair()
    wait(110s)
    for terms in [
      "pay 0",
      "get 0",
      "pay -1",
      "get -1",
      "pay +1",
      "pay 2.5",
      "pay",
      "3",
      "pay 1 get 1",
      "pay 41",
      "get {"9".repeat(30)}",
    ] {
      expect send("ann", "swap a1 b2 {terms}")
        .starts_with("A price is pay or get, then a whole number")
    }

    for terms in ["pay 11", "get 11"] {
      expect ask_flock("B", 6, terms).2 == "Whoever would pay doesn't have that many fish.\n"
    }

    expect ask_flock("A", 6, "pay 1").2 == "A swap of your own two birds takes no price.\n"
    expect send("ann", "counter a1 b2") == "Nobody is asking you to swap.\n"
    expect receive("bob") == ""
    wait(10s)
    expect receive("bob").starts_with("* ann is out of time.\nann stands still.\n")
  })
}

test "a player may offer or ask for all ten fish" with scenarios {
  with_server(() => {
    _ = start_pair()
    (terms, agreed, fish) =
      each(("pay 10", "get 10", "ann 0, bob 20"), ("get 10", "pay 10", "ann 20, bob 0"))
    (a, b) = ask_bob(terms: terms)
    expect fish_in(send("bob", "look")) == "Fish: ann 10, bob 10"
    expect fish_in(send("bob", "swap {b} {a} {agreed}")) == "Fish: {fish}"
  })
}

test "a player who has left still pays what they offered" with scenarios {
  with_server(() => {
    _ = start_trio()
    (a, b) = ask_bob(flock_size: 4, terms: "pay 3")
    _ = send("ann", "leave")
    _ = receive("bob")
    expect fish_in(send("bob", "swap {b} {a} get 3")) == "Fish: ann 7, bob 13, cy 10"
  })
}

test "the room's next game begins with ten fish each again" with scenarios {
  with_server(() => {
    _ = start_pair()
    (a, b) = ask_bob(terms: "pay 4")
    _ = send("bob", "swap {b} {a} get 4")
    for _ in 0..23 { wait(121s) }

    expect receive("ann").contains("The storm is over.")
    expect fish_in(send("ann", "start")) == "Fish: ann 10, bob 10"
  })
}

test "a counter replaces the offer, and is shown again to a player who rejoins" with scenarios {
  with_server(() => {
    before = start_pair()
    (a, b) = ask_bob(terms: "pay 2")
    _ = receive("bob")
    expect send("bob", "counter {b} {a} get 2").starts_with("Those are the terms on offer already.")
    expect send("bob", "counter {b} {a} get 11").starts_with("Whoever would pay doesn't have")
    expect send("bob", "counter {b} {a} get 0").starts_with("A price is pay or get")
    expect send("bob", "counter {b} {a} get 5")
      == "bob counters: swap {b} and {a}.\nann would pay bob 5 fish.\nWaiting for ann.\n"
    _ = receive("ann")
    expect send("ann", "swap {a} {b} pay 2").starts_with("Those aren't the terms on offer.")
    expect send("ann", "counter {a} {b} pay 4").starts_with("You can't counter a counter.")

    close("ann")
    line = agreeing_line(send("new", "ann\n{rejoin_line(before)}"))
    expect line == "swap {a} {b} pay 5"
    (reply, looked) = (send("new", line), send("new", "look"))
    expect reply.ends_with("ann pays bob 5 fish.\n" + looked)
    expect looked.ends_with("\nWaiting for bob.\n")
    after = receive("bob")
    expect place_of(a, after) == place_of(b, before) and fish_in(after) == "Fish: ann 5, bob 15"
  })
}

test "however a counter ends, the next turn is the next player's" with scenarios {
  with_server(() => {
    before = start_trio()[0]
    (a, c, _) = ask_flock("C", 4, "get 4")
    wait(100s)
    _ = send("cy", "counter {c} {a}")
    expect receive("bob")
      == "ann asks cy to swap {a} and {c}.\ncy would pay ann 4 fish.\nWaiting for cy.\n"
        + "cy counters: swap {c} and {a}, with no fish.\nWaiting for ann.\n"
    wait(115s)
    expect receive("bob") == ""

    answer = each("swap {a} {c}", "no", "")
    if answer == "" { wait(7s) } else { _ = send("ann", answer) }
    after = receive("bob")
    expect after.contains("Your turn") and fish_in(after) == "Fish: ann 10, bob 10, cy 10"
    expect place_of(a, after) == place_of(if answer.starts_with("swap") { c } else { a }, before)
  })
}

test "a counter to a player who has left is refused at once" with scenarios {
  with_server(() => {
    before = start_trio()[0]
    (a, b) = ask_bob(flock_size: 4, terms: "pay 3")
    _ = send("ann", "leave")
    _ = receive("bob")
    after = send("bob", "counter {b} {a} get 4")
    expect after.contains("\nann refuses.\n") and after.contains("Your turn")
    expect place_of(a, after) == place_of(a, before)
    expect fish_in(after) == "Fish: ann 10, bob 10, cy 10"
  })
}

test "a counter can be accepted after the player who named it has left" with scenarios {
  with_server(() => {
    _ = start_trio()
    (a, b) = ask_bob(flock_size: 4)
    _ = send("bob", "counter {b} {a} pay 1\nleave")
    _ = receive("cy")
    expect send("ann", "swap {a} {b} get 1").contains("bob pays ann 1 fish.")
    expect fish_in(receive("cy")) == "Fish: ann 11, bob 9, cy 10"
  })
}

test "when everyone answers a counter at once, it's paid once" with scenarios {
  with_server(() => {
    _ = start_trio()
    (a, b) = ask_bob(flock_size: 4, terms: "pay 2")
    _ = send("bob", "counter {b} {a} get 5")
    lines = [
      "swap {a} {b} pay 5\n".repeat(2),
      "counter {b} {a} get 9\nno",
      "swap {a} {b} pay 5\nno",
    ]
    _ = simulate(only: [], () => tasks.map_index(3, seat => send(trio[seat], lines[seat])))
    _ = receive("cy")
    expect fish_in(send("cy", "look")) == "Fish: ann 5, bob 15, cy 10"
  })
}

test "the losses that an offer shows are those that the board then gives, and look repeats them"
    with scenarios {
  with_server(() => {
    before = start_pair()
    (a, b) = ask_bob(terms: "get 2")
    asked = receive("bob")
    expect asked.ends_with(send("bob", "look")) and flocks_revealed(asked) == "B"

    after = send("bob", agreeing_line(asked))
    for bird in [a, b] {
      expect asked.contains(
        "{bird} would lose {loss_of(bird, after)} this round with the swap, and {loss_of(bird, before)} without it."
      )
    }
  })
}

test "a person can buy a bot's shelter at its price, and never gets it for nothing" with scenarios {
  with_server(() => {
    var purchases = 0
    for room in 0..10 {
      name = "p{room}"
      opening = send(name, "ann\njoin r{room}\nbot\nstart")
      for pair in 0..36 {
        (a, b) = ("A{1 + pair / 6}", "B{1 + pair % 6}")
        if loss_of(a, opening) <= loss_of(b, opening) { continue }
        reply = send(name, "swap {a} {b}")
        if reply == "Those two aren't neighbors.\n" { continue }

        if not reply.contains("\npip-bot refuses.\n") {
          expect reply.contains("\npip-bot counters: swap {b} and {a}.\nann would pay pip-bot ")
          expect send(name, agreeing_line(reply)).contains("change places.\nann pays pip-bot ")
          purchases += 1
        }

        break
      }
    }

    expect purchases > 0
  })
}

// Returns a bird of that flock which can shuffle and a spot that it can reach, as in "A4 7".
fn open_shuffle(connection: Str, letter: Str) -> Text {
  for number in 1..=6 {
    spot = first_spot(send(connection, "moves {letter}{number}")) else continue
    return "{letter}{number} {spot}"
  }

  panic("some bird can move")
}

test "a try needs a game, as moves does" with scenarios {
  with_server(() => {
    _ = send("ann", "ann")
    expect send("ann", "try A1 7") == "You aren't in a room. Type: join ROOM\n"
    _ = send("ann", "join floe")
    expect send("ann", each("try A1 7", "moves A1")) == "The game hasn't begun. Type: start\n"
    expect send("ann", each("try", "try A1", "try A1 x", "try A1 7 8"))
      .starts_with("That isn't a command.")
  })
}

test "a try is answered only to its sender, and neither uses up the turn nor buys time"
    with scenarios {
  with_server(() => {
    _ = start_pair()
    shuffle = open_shuffle("ann", "A")
    wait(115s)
    tried = send("ann", "try {shuffle}")
    expect tried.starts_with("If {shuffle[..2]} shuffles to spot {shuffle[3..]}:\n")
    expect receive("bob") == ""
    expect send("bob", "try {shuffle}") == tried and receive("ann") == ""
    wait(6s)
    expect receive("bob").starts_with("* ann is out of time.\nann stands still.\n")
  })
}

test "tries that cross with a move see the huddle before it or after it" with scenarios {
  with_server(() => {
    _ = start_pair()
    (anns, bobs) = (open_shuffle("ann", "A"), open_shuffle("bob", "B"))
    before = send("bob", "try {bobs}")
    lines = ["try {anns}\nmove {anns}", "try {bobs}"]
    replies = simulate(only: [], () => tasks.map_index(2, seat => send(trio[seat], lines[seat])))
    (to_ann, to_bob) = (replies[0] + receive("ann"), replies[1] + receive("bob"))
    expect to_ann.count(" shuffles to spot ") == 1 and to_ann.count("ann shuffles ") == 1
    expect to_bob.starts_with(before + "ann shuffles ")
      or (to_bob.starts_with("ann shuffles ") and to_bob.ends_with(send("bob", "try {bobs}")))
  })
}

test "a repeated agreement is refused once, even after rejoining, and buys no time" with scenarios {
  with_server(() => {
    line = rejoin_line(start_trio()[1])
    (a, b) = ask_bob(flock_size: 4, terms: "get 2")
    agreement = agreeing_line(receive("bob"))
    _ = send("bob", agreement)
    wait(110s)
    _ = send("new", "bob\n{line}")
    _ = receive("ann")
    expect send("new", agreement) == "That deal is over. To offer it afresh, type it again.\n"
    expect receive("ann") == ""
    if each(true, false) {
      expect send("new", agreement).starts_with("bob asks ann to swap {b} and {a}.")
    } else {
      wait(11s)
      expect receive("ann").starts_with("* bob is out of time.\nbob stands still.\n")
    }
  })
}

test "a player who neither moved nor is awaited is sent a board if a bird has moved"
    with scenarios {
  with_server(() => {
    _ = start_trio()
    if each(true, false) {
      _ = send("ann", "move {open_shuffle("ann", "A")}")
    } else {
      (a, b) = ask_bob(flock_size: 4)
      expect receive("cy") == "ann asks bob to swap {a} and {b}.\nWaiting for bob.\n"
      _ = send("bob", "swap {b} {a}")
    }

    expect receive("cy").cut('\n').1 == send("cy", "look")
    _ = receive("ann")
    _ = send("bob", "pass")
    expect receive("ann") == "bob stands still.\nWaiting for cy.\n"
  })
}

const greeting = "A TURN IN THE WIND\nWhat is your name?\n"

test "the advice to rejoin works as a first line, and gives the connection that seat's name"
    with scenarios {
  with_server(() => {
    line = rejoin_line(start_trio()[1])
    close("bob")
    _ = receive("ann")
    screen = send("new", each(line, "{line}\r", line.upper_ascii()))
    expect screen == "{greeting}* bob is back.\n{send("new", "look")}"
    expect flocks_revealed(screen) == "B" and screen.ends_with("\nWaiting for ann.\n")
    expect receive("ann") == "* bob is back.\n"
    expect send("new", "leave\njoin berg").contains("* bob joins. Here: bob.\n")
  })
}

test "a first line with a wrong code is told so, and closes the connection" with scenarios {
  with_server(() => {
    code = codes_in(start_pair())[0]
    reply = write_bytes("thief", "rejoin {each("floe {code[1..]}", "berg {code}")}\nlook\n", 1s)
    expect reply.bytes() == "{greeting}No seat has that code. The game may be over.\n"
    expect reply.is_closed() and receive("ann") == "" and receive("bob") == ""
  })
}

test "a first line that's only part of a rejoin, or another command, is taken as a name"
    with scenarios {
  with_server(() => {
    expect send("a", "rejoin").starts_with("{greeting}Welcome, rejoin.")
    expect send("b", "quit").starts_with("{greeting}Welcome, quit.")
    reply = write_bytes("c", "{each("rejoin floe", "rejoin floe 0 0", "join floe")}\n", 1s)
    expect reply.bytes() == "{greeting}A name is 1 to 16 letters or digits.\n" and reply.is_closed()
  })
}

type Stage = opening | offer_standing | cut_off | deserted | has_left | game_over

test "at any stage, for any seat, the advice does as a first line what it does after a name"
    with scenarios {
  with_server(() => {
    (seat, stage) = (each(0..3), each(Stage.all))
    line = rejoin_line(start_trio()[seat])
    (name, witness) = (trio[seat], trio[(seat + 1) % 3])
    match stage {
      :opening => {}
      :offer_standing => _ = ask_bob(flock_size: 4, terms: "pay 1")
      :cut_off => close(name)
      :deserted => for player in trio { close(player) }
      :has_left => _ = send(name, "leave")
      :game_over => for turn in 0..36 { _ = send(trio[(turn / 3 + turn % 3) % 3], "pass") }
    }

    var replies = List<Text>(), news = List<Text>()
    for connection in ["named", "unnamed"] {
      _ = receive(connection)
      if connection == "named" { _ = send(connection, name) }
      if stage is not :deserted { _ = receive(witness) }
      reply = write_bytes(connection, "{line}\n", 1s)
      replies.push(reply.bytes().utf8_lossy())
      if stage is not :deserted { news.push(receive(witness)) }
      expect reply.is_closed() == (stage is :has_left)
    }

    expect replies[1] == replies[0] and news.first() == news.last()
    if stage is :has_left { return }
    expect receive("named") == "You have rejoined on another connection.\n"
    expect send("unnamed", "leave\njoin berg").contains("* {name} joins. Here: {name}.\n")
  })
}

test "a first line that rejoins too fast is told so and closed, and the seat keeps its holder"
    with scenarios {
  with_server(() => {
    line = rejoin_line(start_pair())
    _ = send("ann", "say brr\n".repeat(45))
    replies = tasks.map_index(30, i => write_bytes("new{i}", "{line}\n", 1s))
    refused = replies.filter(reply => not reply.bytes().contains("* ann is back."))
    expect refused.size > 0
    for reply in refused {
      expect reply.bytes() == "{greeting}That's too fast for this room. Try again in a moment.\n"
      expect reply.is_closed()
    }

    expect not receive("bob").contains("lost their connection")
  })
}

test "of several connections whose first lines rejoin at once, one ends up with the seat"
    with scenarios {
  with_server(() => {
    line = rejoin_line(start_pair())
    _ = simulate(only: [], () => tasks.map_index(3, i => send("new{i}", line)))
    expect receive("ann") == "You have rejoined on another connection.\n"
    expect ["new0", "new1", "new2"].count(name => send(name, "say hi").contains("<ann> hi")) == 1
  })
}
