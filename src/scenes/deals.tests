// Swaps between two players, with their prices in fish and their counters.
import tasks
import server/scenarios { close, wait }
import ../main {
  ask_bob, ask_flock, enter, receive, send, start_pair, start_trio, trio, with_server,
}
import ../screens { agreeing_line, fish_in, flocks_revealed, loss_of, place_of, rejoin_line }

test "a swap happens when the other owner names it too" with scenarios {
  with_server(() => {
    before = start_pair()
    (mine, other) = ask_bob()
    expect receive("bob").ends_with("To agree: swap {other} {mine}. To refuse: no\n")
    expect send("ann", "swap {other} {mine}") == "It isn't your turn.\n"
    expect send("bob", "pass").starts_with("You've been asked to swap.")

    after = send("bob", "swap {other} {mine}")
    expect after.starts_with("bob agrees, and {mine} and {other} change places.")
    place = (before.find_bytes("[{other}]") else panic("it's drawn"))
      - (before.find_bytes("Round") else panic("it's drawn"))
    expect (after.cut_text("Round").1 else "")[place - 5..].starts_with("[{mine}]")
  })
}

test "only the owner who was asked can answer, and naming other birds isn't a yes" with scenarios {
  with_server(() => {
    _ = start_trio()
    (mine, other) = ask_bob(flock_size: 4)
    _ = receive("bob")
    _ = receive("cy")
    for answer in ["no", "pass", "swap {other} {mine}"] {
      for name in ["ann", "cy"] { expect send(name, answer) == "It isn't your turn.\n" }
    }

    for wrong in ["{other} C1", "{mine} {other}", "{other} {other}"] {
      expect send("bob", "swap {wrong}").starts_with("You've been asked to swap.")
    }

    expect send("bob", "no").starts_with("bob refuses.")
  })
}

test "a swap can be accepted after the player who asked for it has left" with scenarios {
  with_server(() => {
    _ = start_pair()
    (mine, other) = ask_bob()
    _ = send("ann", "leave")
    _ = receive("bob")
    expect send("bob", "swap {other} {mine}").starts_with("bob agrees")
  })
}

test "everyone starts with ten fish, which the board and the score show" with scenarios {
  with_server(() => {
    (player_count, points) = each((2, 70), (3, 50), (4, 40))
    names = (trio + ["dee"]).first_items(player_count).map(name => copy name)
    for name in names { _ = enter(name) }

    expect send("ann", "start").contains("\n  Fish: {names.map(name => "{name} 10").join(", ")}\n")
    standings = send("ann", "score")
    for name in names { expect standings.contains(" 10      {points}  {name}\n") }
  })
}

test "the room's next game begins with ten fish each again" with scenarios {
  with_server(() => {
    _ = start_pair()
    (a, b) = ask_bob(terms: "pay 4")
    _ = send("bob", "swap {b} {a} get 4")
    for _ in 0..23 { wait(121s) }

    expect receive("ann").contains("The storm is over.")
    expect fish_in(send("ann", "start")) == "Fish: ann 10, bob 10"
  })
}

test "birds and fish change over when the other owner names the same deal" with scenarios {
  with_server(() => {
    before = start_pair()
    (a, b) = ask_bob(terms: "pay 3")
    expect receive("bob").ends_with("To agree: swap {b} {a} get 3. To refuse: no\n")
    for terms in ["", "get 4", "pay 3"] {
      expect send("bob", "swap {b} {a} {terms}").starts_with("Those aren't the terms on offer.")
    }

    after = send("bob", "swap {b} {a} GET 3")
    news = "bob agrees, and {a} and {b} change places.\nann pays bob 3 fish.\n"
    expect after.starts_with(news) and receive("ann") == news + send("ann", "look")
    expect place_of(a, after) == place_of(b, before) and after.contains("Your turn")
    expect fish_in(after) == "Fish: ann 7, bob 13"
    expect send("ann", "score")
      .ends_with(" 7      67  ann\n     6                  0      0    13      73  bob\n")
  })
}

test "a bad price is refused with a reason, and the turn's clock runs on" with scenarios {
  with_server(() => {
    _ = start_pair()
    wait(110s)
    for terms in [
      "pay 0",
      "get 0",
      "pay -1",
      "get -1",
      "pay +1",
      "pay 2.5",
      "pay",
      "3",
      "pay 1 get 1",
      "pay 41",
      "get {"9".repeat(30)}",
    ] {
      expect send("ann", "swap a1 b2 {terms}")
        .starts_with("A price is pay or get, then a whole number")
    }

    for terms in ["pay 11", "get 11"] {
      expect ask_flock("B", 6, terms).2 == "Whoever would pay doesn't have that many fish.\n"
    }

    expect ask_flock("A", 6, "pay 1").2 == "A swap of your own two birds takes no price.\n"
    expect send("ann", "counter a1 b2") == "Nobody is asking you to swap.\n"
    expect receive("bob") == ""
    wait(10s)
    expect receive("bob").starts_with("* ann is out of time.\nann stands still.\n")
  })
}

test "a player may offer or ask for all ten fish" with scenarios {
  with_server(() => {
    _ = start_pair()
    (terms, agreed, fish) =
      each(("pay 10", "get 10", "ann 0, bob 20"), ("get 10", "pay 10", "ann 20, bob 0"))
    (a, b) = ask_bob(terms: terms)
    expect fish_in(send("bob", "look")) == "Fish: ann 10, bob 10"
    expect fish_in(send("bob", "swap {b} {a} {agreed}")) == "Fish: {fish}"
  })
}

test "the losses that an offer shows are those that the board then gives, and look repeats them"
    with scenarios {
  with_server(() => {
    before = start_pair()
    (a, b) = ask_bob(terms: "get 2")
    asked = receive("bob")
    expect asked.ends_with(send("bob", "look")) and flocks_revealed(asked) == "B"

    after = send("bob", agreeing_line(asked))
    for bird in [a, b] {
      expect asked.contains(
        "{bird} would lose {loss_of(bird, after)} this round with the swap, and {loss_of(bird, before)} without it."
      )
    }
  })
}

test "a player who has left still pays what they offered" with scenarios {
  with_server(() => {
    _ = start_trio()
    (a, b) = ask_bob(flock_size: 4, terms: "pay 3")
    _ = send("ann", "leave")
    _ = receive("bob")
    expect fish_in(send("bob", "swap {b} {a} get 3")) == "Fish: ann 7, bob 13, cy 10"
  })
}

test "a person can buy a bot's shelter at its price, and never gets it for nothing" with scenarios {
  with_server(() => {
    var purchases = 0
    for room in 0..10 {
      name = "p{room}"
      opening = send(name, "ann\njoin r{room}\nbot\nstart")
      for pair in 0..36 {
        (a, b) = ("A{1 + pair / 6}", "B{1 + pair % 6}")
        if loss_of(a, opening) <= loss_of(b, opening) { continue }
        reply = send(name, "swap {a} {b}")
        if reply == "Those two aren't neighbors.\n" { continue }

        if not reply.contains("\npip-bot refuses.\n") {
          expect reply.contains("\npip-bot counters: swap {b} and {a}.\nann would pay pip-bot ")
          expect send(name, agreeing_line(reply)).contains("change places.\nann pays pip-bot ")
          purchases += 1
        }

        break
      }
    }

    expect purchases > 0
  })
}

test "a counter replaces the offer, and is shown again to a player who rejoins" with scenarios {
  with_server(() => {
    before = start_pair()
    (a, b) = ask_bob(terms: "pay 2")
    _ = receive("bob")
    expect send("bob", "counter {b} {a} get 2").starts_with("Those are the terms on offer already.")
    expect send("bob", "counter {b} {a} get 11").starts_with("Whoever would pay doesn't have")
    expect send("bob", "counter {b} {a} get 0").starts_with("A price is pay or get")
    expect send("bob", "counter {b} {a} get 5")
      == "bob counters: swap {b} and {a}.\nann would pay bob 5 fish.\nWaiting for ann.\n"
    _ = receive("ann")
    expect send("ann", "swap {a} {b} pay 2").starts_with("Those aren't the terms on offer.")
    expect send("ann", "counter {a} {b} pay 4").starts_with("You can't counter a counter.")

    close("ann")
    line = agreeing_line(send("new", "ann\n{rejoin_line(before)}"))
    expect line == "swap {a} {b} pay 5"
    (reply, looked) = (send("new", line), send("new", "look"))
    expect reply.ends_with("ann pays bob 5 fish.\n" + looked)
    expect looked.ends_with("\nWaiting for bob.\n")
    after = receive("bob")
    expect place_of(a, after) == place_of(b, before) and fish_in(after) == "Fish: ann 5, bob 15"
  })
}

test "however a counter ends, the next turn is the next player's" with scenarios {
  with_server(() => {
    before = start_trio()[0]
    (a, c, _) = ask_flock("C", 4, "get 4")
    wait(100s)
    _ = send("cy", "counter {c} {a}")
    expect receive("bob")
      == "ann asks cy to swap {a} and {c}.\ncy would pay ann 4 fish.\nWaiting for cy.\n"
        + "cy counters: swap {c} and {a}, with no fish.\nWaiting for ann.\n"
    wait(115s)
    expect receive("bob") == ""

    answer = each("swap {a} {c}", "no", "")
    if answer == "" { wait(7s) } else { _ = send("ann", answer) }
    after = receive("bob")
    expect after.contains("Your turn") and fish_in(after) == "Fish: ann 10, bob 10, cy 10"
    expect place_of(a, after) == place_of(if answer.starts_with("swap") { c } else { a }, before)
  })
}

test "a counter to a player who has left is refused at once" with scenarios {
  with_server(() => {
    before = start_trio()[0]
    (a, b) = ask_bob(flock_size: 4, terms: "pay 3")
    _ = send("ann", "leave")
    _ = receive("bob")
    after = send("bob", "counter {b} {a} get 4")
    expect after.contains("\nann refuses.\n") and after.contains("Your turn")
    expect place_of(a, after) == place_of(a, before)
    expect fish_in(after) == "Fish: ann 10, bob 10, cy 10"
  })
}

test "a counter can be accepted after the player who named it has left" with scenarios {
  with_server(() => {
    _ = start_trio()
    (a, b) = ask_bob(flock_size: 4)
    _ = send("bob", "counter {b} {a} pay 1\nleave")
    _ = receive("cy")
    expect send("ann", "swap {a} {b} get 1").contains("bob pays ann 1 fish.")
    expect fish_in(receive("cy")) == "Fish: ann 11, bob 9, cy 10"
  })
}

test "when everyone answers a counter at once, it's paid once" with scenarios {
  with_server(() => {
    _ = start_trio()
    (a, b) = ask_bob(flock_size: 4, terms: "pay 2")
    _ = send("bob", "counter {b} {a} get 5")
    lines = [
      "swap {a} {b} pay 5\n".repeat(2),
      "counter {b} {a} get 9\nno",
      "swap {a} {b} pay 5\nno",
    ]
    _ = simulate(only: [], () => tasks.map_index(3, seat => send(trio[seat], lines[seat])))
    _ = receive("cy")
    expect fish_in(send("cy", "look")) == "Fish: ann 5, bob 15, cy 10"
  })
}

test "a repeated agreement is refused once, even after rejoining, and buys no time" with scenarios {
  with_server(() => {
    line = rejoin_line(start_trio()[1])
    (a, b) = ask_bob(flock_size: 4, terms: "get 2")
    agreement = agreeing_line(receive("bob"))
    _ = send("bob", agreement)
    wait(110s)
    _ = send("new", "bob\n{line}")
    _ = receive("ann")
    expect send("new", agreement) == "That deal is over. To offer it afresh, type it again.\n"
    expect receive("ann") == ""
    if each(true, false) {
      expect send("new", agreement).starts_with("bob asks ann to swap {b} and {a}.")
    } else {
      wait(11s)
      expect receive("ann").starts_with("* bob is out of time.\nbob stands still.\n")
    }
  })
}
