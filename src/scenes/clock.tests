// How long a game waits for a player.
import server/scenarios { close, wait, write_bytes }
import ../board
import ../main { ask_bob, enter, receive, send, start_pair, trio, with_server, with_turn_time }
import ../screens { agreeing_line, rejoin_line }

test "a silent player passes after two minutes, and talking buys no time" with scenarios {
  with_server(() => {
    _ = start_pair()
    wait(115s)
    expect send("ann", "say hmm") == "<ann> hmm\n"
    wait(6s)
    expect receive("ann") == "* ann is out of time.\nann stands still.\nWaiting for bob.\n"
    expect send("ann", "pass") == "It isn't your turn.\n"
  })
}

test "silence refuses a swap, and the answer has a full two minutes of its own" with scenarios {
  with_server(() => {
    _ = start_pair()
    wait(100s)
    _ = ask_bob()
    wait(115s)
    expect receive("ann") == ""
    wait(7s)
    expect receive("ann") == "* bob is out of time.\nbob refuses.\nWaiting for bob.\n"
  })
}

test "looking, a refused move and rejoining buy no time" with scenarios {
  with_server(() => {
    line = rejoin_line(start_pair())
    wait(115s)
    _ = send("ann", "look\nscore\nmoves a1\nmove b1 1\nno\nstart\nbot")
    _ = send("new", "ann\n{line}")
    expect receive("bob") == "* ann is back.\n"
    wait(6s)
    expect receive("bob").starts_with("* ann is out of time.")
  })
}

test "a game of silent players ends by itself" with scenarios {
  with_server(() => {
    _ = start_pair()
    for _ in 0..24 { wait(121s) }  // One long wait would skip some of the server's ticks.

    screen = receive("bob")
    expect screen.count(" is out of time.") == 24 and screen.contains("The storm is over.")
  })
}

test "a player who is cut off is waited for only briefly" with scenarios {
  with_server(() => {
    _ = start_pair()
    close("ann")
    wait(10s)
    expect not receive("bob").contains("out of time")
    wait(6s)
    expect receive("bob").starts_with("* ann is out of time.")
  })
}

test "a deserted game stands still for half an hour, and is then given up" with scenarios {
  with_server(() => {
    line = rejoin_line(start_pair())
    close("ann")
    close("bob")
    wait(29m)
    screen = send("ann", "ann\n{line}")
    expect screen.contains("Round 1 of 12") and screen.contains("Your turn")
    wait(100s)
    expect receive("ann") == ""

    close("ann")
    wait(31m)
    expect send("ann", "ann\nrooms").contains("There are no rooms.")
  })
}

test "--turn-time sets the limit, even for a player who is cut off" with scenarios {
  with_turn_time("5s", () => {
    _ = start_pair()
    if each(true, false) { close("ann") }
    wait(4s)
    expect not receive("bob").contains("out of time")
    wait(2s)
    expect receive("bob").starts_with("* ann is out of time.\nann stands still.\n")
  })
}

test "with long turns, a player may be silent for over an hour" with scenarios {
  with_turn_time("2h", () => {
    _ = start_pair()
    wait(90m)
    expect receive("ann") == "" and receive("bob") == ""
    expect send("ann", "pass").starts_with("ann stands still.")
  })
}

// Has one of four players ask anyone but ann for a swap, or else pass. Returns who was asked.
fn ask_anyone(names: [Text], seat: Int) -> Int? {
  for other in 1..4 {
    if other == seat { continue }
    var requests = ""
    for pair in 0..9 {
      requests.add("swap {board.letter(seat)}{1 + pair / 3} {board.letter(other)}{1 + pair % 3}\n")
    }

    if send(names[seat], requests).contains("{names[seat]} asks {names[other]}") { return other }
  }

  _ = send(names[seat], "pass")
  none
}

// Ann goes first in round 1 and last in round 2, which is the longest that anyone waits. Here each
// turn in between asks for a swap if it can and is countered, and everyone acts with only seconds
// to spare.
test "nobody who acts in time is cut off, however long turns are" with scenarios {
  minutes = each(2, 5, 45, 600)
  typed_early = each("", "pa")
  with_turn_time("{minutes}m", () => {
    names = trio + ["dee"]
    for name in names { _ = enter(name) }

    _ = send("ann", "start\npass")
    _ = write_bytes("ann", typed_early, 1ms)
    thinking_time = 1m * minutes - 10s
    for seat in [1, 2, 3, 1, 2, 3] {
      wait(thinking_time)
      asked = ask_anyone(names, seat) else continue
      wait(thinking_time)
      birds = agreeing_line(receive(names[asked])).trim_prefix("swap ")
      expect send(names[asked], "counter {birds} get 1").contains("{names[asked]} counters")
      wait(thinking_time)
      expect send(names[seat], "no").contains("{names[seat]} refuses.")
    }

    wait(thinking_time)
    news = send("ann", "pass"[typed_early.size..]) + receive("ann")
    expect news.contains("Round 3 of 12")
    expect not news.contains("out of time") and not news.contains("lost their connection")
  })
}
