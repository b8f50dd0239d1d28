# A Turn in the Wind

This is a board game for two to four players, set in a huddle of twelve penguins. Each bird has an
egg to keep warm through twelve rounds of storm. Only you know how cold your birds are, and each bird
that seeks shelter exposes another.

On your turn, you shuffle a bird around the outside, ask a neighbor to swap places, or pass. After
each round, the wind takes warmth from every bird, and a bird with none left loses its egg. At the
end, each egg is worth 10 points, and each of your fish is worth one if you have an egg. If at least
nine eggs survive, you also get a point for each turn that your birds took in the wind, so those who
stood in front need everyone else's eggs too. The most points win, and players who tie share the win.

## Starting the server
Build the server and start it with these commands.

    stet build
    tmp/main --listen 127.0.0.1:9000

A player has two minutes to act, which you can change by adding an option such as `--turn-time 30s`.
Games are kept in memory, so stopping the server ends them all.

**Run it only for people who trust each other.** Anyone who can reach the server can list the rooms,
join one that's waiting, fill it with bots and start it. They can end every deserted game by deserting
2,000 of their own. They can also hold all 1,000 connections from one address, or half of them from
the Internet. Nothing is encrypted, so whoever can read the traffic sees warmth and rejoin codes.

## Playing
Connect with `nc 127.0.0.1 9000` or telnet, and type these lines to play against two bots. The first
is your name. Friends can give their own names and `join floe` before you start.

    ann
    join floe
    bot
    bot
    start

The server welcomes you, and says that you, pip-bot and tux-bot have joined. In one game, `start` then
brought this:

    The storm begins. Your birds have the letter A.
    If you're cut off, come back and type: rejoin floe 64510ed8163a6808f7e50342d512a338

    Round 1 of 12: a breeze from the north-west. Next: a breeze from the north-west.

         \v    \v    \v
      \v     1     2     3     4
         15   [B2]  [A2]  [C4]    5~
      14   [A3]  [A1]~ [C1]  [A4]    6
         13   [B4]  [B1]  [B3]    7
            12   [C2]  [C3]    8~
               11~   10     9

      Warmth, and the loss that's coming:
      A1 60-2   A2 72-5   A3 75-6   A4 53-4    ann (you)
      B1 ??-0   B2 ??-7   B3 ??-2   B4 ??-3    pip-bot
      C1 ??-0   C2 ??-4   C3 ??-3   C4 ??-6    tux-bot
      Fish: ann 10, pip-bot 10, tux-bot 10
    Your turn: move BIRD SPOT, swap BIRD BIRD, or pass. For ideas: moves BIRD

You'll always have the A birds and the first turn, in a breeze, with a huddle of this shape. The code,
the wind's direction, which bird stands where, and so the losses, differ from game to game. So does
each bird's warmth, though every flock has the same total.

The arrows are the wind, the numbers are spots that a bird might shuffle to, and `~` is bare ice, which
is colder. `A2 72-5` means that A2 has 72 warmth, and will lose 5 this round if nobody moves.

`help` lists the commands, `rules` explains the whole game, and `say` lets you plead or bluff. The
examples below come from the game above, so use the birds and spots that your own board gives.

### Shuffling
Begin by asking where a bird can go. A bird in the middle can't get out, so here `moves A1` got
`A1 can't shuffle: it's hemmed in.` If that happens, ask about another. `moves A2` got this:

    A2 loses 5 where it stands. It would lose
       5 at spot 7 or 10
       7 at spot 8 or 9 or 12 or 13
       8 at spot 6 or 15
       9 at spot 1 or 2 or 3 or 4 or 5 or 14
      10 at spot 11
    To see who else it affects: try A2 SPOT

Pick a spot from your list. `try A2 7` showed whom that shuffle would leave in the wind:

    If A2 shuffles to spot 7:
      A1 loses 4, not 2
      A4 loses 3, not 4
      B2 loses 8, not 7
      B3 loses 1, not 2
      C1 loses 3, not 0
      C4 loses 8, not 6

It lists each bird with an egg whose loss this round would change, if nobody else moved. A row ends
with `which costs its egg` or `which saves its egg` if the shuffle decides whether one of your own
eggs lasts the round. Other players' birds get no such warning, since their warmth is secret. You
can try any bird at any time in a game, and only you see the answer.

`move A2 7` then made the shuffle. The bots took their turns, the wind blew, and a new board came for
round 2. A shuffle can renumber the spots, so always go by your latest board.

### Swapping
In place of that shuffle, `swap A2 C1` would have asked for the neighbor's place in the middle. You get
it only if C1's owner agrees, by typing `swap C1 A2`.

Shelter can have a price, and everyone starts each game with 10 fish. `swap A2 C1 pay 2` offers two of
yours, and `get 2` would ask for two of theirs. C1's owner agrees with `swap C1 A2 get 2`, says `no`,
or names other terms, as in `counter C1 A2 get 4`. You then agree with `swap A2 C1 pay 4` or say `no`,
and can't counter back. However it ends, it uses up your turn and nobody else's. Bots bargain too.

### If you're cut off
Connect again, and send the `rejoin` line that you were given as the game began. You can send it in
place of your name. You then skip the welcome and go by your seat's name, but any refusal closes the
connection. If you give a name first, you keep that name for other rooms, and of the refusals only a
wrong code closes the connection.

## What's proved
Stet's prover has checked that these hold for every input. `stet prove` checks them again.

These are proved of the game's rules:
- The huddle is always in one piece, with one bird to a cell, even while a bird is shuffling.
- A bird that shuffles keeps touch with the huddle all the way, and never squeezes through a gap
  that's narrower than a bird. It may pass between two birds that have a whole cell between them.
- Nobody acts out of turn, and only the owner who was asked can answer a swap.
- A bird changes its place in the huddle only by its owner's choice. A swap is between neighbors,
  and with two owners it happens only when both have named the same two birds, price and payer.
- Everyone is dealt 10 fish. The total never changes, and nobody has fewer than none. Fish change
  hands only together with such a swap, and then exactly its price, between its two owners.
- An offer can name any price that the payer can afford, and no more. So can a counter, which is for
  the same birds at another price. There's one counter at most, and the whole exchange is one turn.
- Warmth is lost only as a round ends. Each bird loses exactly what `rules` says for its place and
  that wind, or all that it has left. A neighbor never makes a bird colder.
- As each round ends, and at no other time, the huddle creeps one cell downwind, and each bird that
  kept its egg with no neighbor straight upwind earns one turn in the wind.
- Your view of the game has your own birds' warmth. Of anyone else's, it has only whether each bird
  still has its egg. The game's answer to a move, an offer or a counter gives away no more than that.
- Each egg is worth 10 points, and each fish is worth one to a player who has an egg. With nine or more
  eggs in the colony, each turn in the wind adds one, and otherwise there's no bonus. Those with the
  most points win, unless they have none.
- A move that's against the rules changes nothing. You can always pass on your turn, or say no to an
  offer, and that moves the game on.

These are proved of `try`:
- If the shuffle is the next move, the losses that `try` worked out are the ones on the board after
  it, or the ones that the wind takes if it ends the round. It finds every bird with an egg whose loss
  would change, and no others. Putting them into words is only tested.
- It finds just the warnings about eggs that are described above, with none missing and none extra.
- It changes nothing in the game or the room, not even the turn's clock, and only you are answered.

These are proved of the bots:
- Unless it's paid, a bot never offers or accepts a deal that leaves its own egg colder this round.
  It never pays to swap a bird of its own that has no egg.
- Nothing that a bot chooses leaves fewer of its eggs set to last the round than passing or refusing
  would, if nobody else moved.
- It offers, counters or agrees to pay only for a place where that bird's egg would last the round.
- If it would accept an offer or a counter, it would accept either at a better price.

These are proved of the server:
- A screen that's drawn from your view of the game is addressed to you alone, and no bot sees your
  view.
- Your rejoin code is 16 bytes from the system's random source, and is addressed only to you. While a
  game lasts, nobody changes seats, and nobody can take yours without that code.
- A message for you is queued only for your connection. No other connection can take your messages,
  or send commands as you.
- Your move is the one that was read from your line, and it's made at most once, for your own seat.
  Otherwise the server only ever passes or refuses for you, once you have left or your time is up.
  A game changes only by a move, unless everyone has deserted it and it's given up.
- If you agree to a deal twice or too late, that line can't become an offer of yours until you've been
  warned, made another move or run out of time again, even if you rejoin. The warning goes to you
  alone, and leaves the game and its clock as they were. You never get it for agreeing to an offer
  that's standing, or for a deal from an earlier game.
- While you're connected and the game is waiting, the last board that was addressed to you is from
  this round, and the birds haven't moved since. That a board numbers its spots as the commands do is
  only tested.
- A game never waits for a bot, or for a player who has left.
- While anyone is connected, the clock restarts after each move, offer, counter or answer, and at no
  other time. Once the server finds that your time is up, it passes or refuses for you, and for nobody
  else who is still playing. That it looks every second is only tested.

### Where the proofs stop
- They don't say that the server can't crash, or how long it takes. A crash in a room ends one
  connection or one check of its clock, and undoes that change. One in the search for rooms whose
  time is up would end the server.
- The server's proofs follow a command or a message one step at a time, and src/main.stet rules out
  other ways to reach each step. They assume that the code reads warmth in only one way (`Game.view`),
  and a rejoin code in only one (`Code.expose`). A new way to read either would need proofs of its own.
- Players can still partly work out each other's warmth, and that's fair play. Losses and lost eggs
  are public, so each lost egg narrows down what the rest of its flock has. A bot's choices hint at
  its warmth as a person's do, and what it pays for can narrow that down to a single value.

## What's only tested
`stet test --scripts` checks the rest on examples and on random games.
- Every legal shuffle is allowed, and ends on the outside. This is compared with a plain model.
- The birds and their warmth are dealt fairly, the storm follows its course, and each direction has
  the right name.
- A typed line is read as it was meant, including its birds, its spot, its price and who pays it.
- Each screen has the right words and numbers, and is no wider than NOTES.md allows. None gives a loss
  for a bird with no egg, and no board is sent needlessly.
- `try` refuses just the shuffles that `move` would refuse their owner, for the same reason, and its
  rows are in order.
- Over a whole game, the warning about a deal comes just when NOTES.md's rule 10 says.
- Rejoining works as it's described above, with or without a name.
- Bots do name prices and offer fish, their moves are legal and are played as they chose them, and
  they trade and earn the bonus as often as NOTES.md says. The rest of their play is only tested too.
- Each row of talk names its speaker, and reconnecting doesn't let anyone flood a room.
- A legal command is carried out and not refused, and nobody is dropped while others haggle.
- Messages do arrive, and each message or refusal is written to the right connection.
- A deserted game stands still, and is given up in the end.
- The server keeps track of who is in which room, keeps its limits on clients, and copes with players
  who act at the same time.
- A full server works. In test/run.stet, 1,000 players each play a game at once.
