// Taking turns, what each player is shown, and trying a shuffle.
import tasks
import server/scenarios { wait }
import ../main {
  ask_bob, enter, open_shuffle, receive, send, start_pair, start_trio, trio, with_server,
}
import ../screens { codes_in, first_spot, flock_line, flocks_revealed, warmth_and_loss }

test "README.md's example gives ann the first turn, and a shuffle that she can try and make"
    with scenarios {
  with_server(() => {
    opening = send("ann", "ann\njoin floe\nbot\nbot\nstart")
    expect opening.contains("\nThe storm begins. Your birds have the letter A.\n")
    expect opening.contains("\nRound 1 of 12: a breeze from the ")
    expect opening.ends_with("""
        Fish: ann 10, pip-bot 10, tux-bot 10
      Your turn: move BIRD SPOT, swap BIRD BIRD, or pass. For ideas: moves BIRD

      """)

    shuffle = open_shuffle("ann", "A")
    expect send("ann", "try {shuffle}").starts_with("If {shuffle[..2]} shuffles to spot ")
    expect send("ann", "move {shuffle}").starts_with("ann shuffles {shuffle[..2]} ")
  })
}

test "one player plays a whole game with bots, and can start another" with scenarios {
  with_server(() => {
    _ = enter("ann")
    expect send("ann", "look") == "The game hasn't begun. Type: start\n"
    expect send("ann", "start").starts_with("It takes two to huddle.")
    for _ in 0..each(1, 2, 3) { expect send("ann", "bot").contains("-bot joins.") }

    var screen = send("ann", "start"), turns = 0
    expect enter("bob").ends_with("That room's game has begun.\n")
    while not screen.contains("The storm is over.") {
      is_asked = screen.ends_with("To refuse: no\n")
      if not is_asked { turns += 1 }
      screen = send("ann", if is_asked { "no" } else { "pass" })
    }

    expect turns == 12
    expect send("ann", "start").contains("Round 1 of 12")
  })
}

test "each game has a huddle of its own" with scenarios {
  with_server(() => {
    boards = List.filled_by(3, room => {
      screen = send("p{room}", "ann\njoin r{room}\nbot\nbot\nbot\nstart")
      drawing = screen.cut_text("Round 1").1 else panic("it's drawn")
      copy drawing.cut_text("Warmth").0
    })

    expect Set.of(boards).size == 3
  })
}

test "a bird goes to a spot that was listed for it" with scenarios {
  with_server(() => {
    _ = start_pair()
    expect send("ann", "move a1 99") == "There's no such spot. Type: look\n"
    expect send("ann", "move c1 1") == "There's no such bird. Type: look\n"
    expect send("ann", "move b1 1").starts_with("That isn't your bird.")
    for bird in 1..=6 {
      spot = first_spot(send("ann", "moves a{bird}")) else continue
      expect send("ann", "move a{bird} {spot}").starts_with("ann shuffles A{bird} ")
      expect receive("bob").starts_with("ann shuffles A{bird} ")
      return
    }

    panic("some bird can move")
  })
}

test "when both players move at once, each turn is taken once and in order" with scenarios {
  with_server(() => {
    _ = start_pair()
    players = ["ann", "bob"]
    replies = simulate(only: [], () => tasks.map(players, name => send(name, "pass\npass\npass")))
    (anns, bobs) = (replies[0] + receive("ann"), replies[1] + receive("bob"))
    heard = anns.lines().filter(line => line.ends_with(" stands still.")).map(line => line[..3])
    expect "ann bob bob ann ann bob".starts_with(heard.join(" "))
    expect heard.size == bobs.count(" stands still.")
    expect heard.size + (anns + bobs).count("It isn't your turn.") == 6
  })
}

test "everyone hears each gust, and it takes the warmth that it reports" with scenarios {
  with_server(() => {
    openings = start_trio()
    for name in trio[..2] { _ = send(name, "pass") }

    last = send("cy", "pass")
    for seat, screen in [receive("ann"), receive("bob"), last] {
      before = flock_line(openings[seat], " (you)").words().list()
      after = flock_line(screen.cut_text("Round 2").1 else "", " (you)").words().list()
      for at in 0..8 by 2 {
        (warmth, loss) = warmth_and_loss(before[at + 1])
        expect screen.words().has("{before[at]}-{loss}")
        expect warmth_and_loss(after[at + 1]).0 == warmth - loss
      }
    }
  })
}

test "each player is sent only their own warmth" with scenarios {
  with_server(() => {
    anns = start_pair()
    bobs = send("bob", "look")
    expect flock_line(anns, " ann (you)").count("??") == 0
      and flock_line(anns, " bob").count("??") == 6
    expect flock_line(bobs, " bob (you)").count("??") == 0
      and flock_line(bobs, " ann").count("??") == 6
  })
}

test "through a whole game, each connection is sent its own flock's warmth and its own code"
    with scenarios {
  with_server(() => {
    var screens = start_trio()
    for round in 0..12 {
      for turn in 0..3 {
        seat = (round + turn) % 3
        screens[seat].add(send(trio[seat], "look\nscore\nmoves a1\nmoves b1\nrooms\npass"))
      }
    }

    for seat, name in trio {
      screens[seat].add(receive(name))
      expect screens[seat].contains("The storm is over.")
      expect Set.of(flocks_revealed(screens[seat]).bytes) == Set.of(["ABC"[seat]])
      expect codes_in(screens[seat]).size == 1
    }

    expect Set.of(screens.flat_map(screen => codes_in(screen))).size == 3
  })
}

test "a player who neither moved nor is awaited is sent a board if a bird has moved"
    with scenarios {
  with_server(() => {
    _ = start_trio()
    if each(true, false) {
      _ = send("ann", "move {open_shuffle("ann", "A")}")
    } else {
      (a, b) = ask_bob(flock_size: 4)
      expect receive("cy") == "ann asks bob to swap {a} and {b}.\nWaiting for bob.\n"
      _ = send("bob", "swap {b} {a}")
    }

    expect receive("cy").cut('\n').1 == send("cy", "look")
    _ = receive("ann")
    _ = send("bob", "pass")
    expect receive("ann") == "bob stands still.\nWaiting for cy.\n"
  })
}

test "a try needs a game, as moves does" with scenarios {
  with_server(() => {
    _ = send("ann", "ann")
    expect send("ann", "try A1 7") == "You aren't in a room. Type: join ROOM\n"
    _ = send("ann", "join floe")
    expect send("ann", each("try A1 7", "moves A1")) == "The game hasn't begun. Type: start\n"
    expect send("ann", each("try", "try A1", "try A1 x", "try A1 7 8"))
      .starts_with("That isn't a command.")
  })
}

test "a try is answered only to its sender, and neither uses up the turn nor buys time"
    with scenarios {
  with_server(() => {
    _ = start_pair()
    shuffle = open_shuffle("ann", "A")
    wait(115s)
    tried = send("ann", "try {shuffle}")
    expect tried.starts_with("If {shuffle[..2]} shuffles to spot {shuffle[3..]}:\n")
    expect receive("bob") == ""
    expect send("bob", "try {shuffle}") == tried and receive("ann") == ""
    wait(6s)
    expect receive("bob").starts_with("* ann is out of time.\nann stands still.\n")
  })
}

test "tries that cross with a move see the huddle before it or after it" with scenarios {
  with_server(() => {
    _ = start_pair()
    (anns, bobs) = (open_shuffle("ann", "A"), open_shuffle("bob", "B"))
    before = send("bob", "try {bobs}")
    lines = ["try {anns}\nmove {anns}", "try {bobs}"]
    replies = simulate(only: [], () => tasks.map_index(2, seat => send(trio[seat], lines[seat])))
    (to_ann, to_bob) = (replies[0] + receive("ann"), replies[1] + receive("bob"))
    expect to_ann.count(" shuffles to spot ") == 1 and to_ann.count("ann shuffles ") == 1
    expect to_bob.starts_with(before + "ann shuffles ")
      or (to_bob.starts_with("ann shuffles ") and to_bob.ends_with(send("bob", "try {bobs}")))
  })
}
