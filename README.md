# A Turn in the Wind

A board game for two to four players, set in a penguin huddle. Only you know how cold your birds
are, and each bird that seeks shelter exposes another. This is its server, which players reach
with any line-by-line client.

    stet build
    tmp/main --listen 127.0.0.1:9000

Add `--turn-time 30s` to change the two minutes that a player has to act. Games are kept in memory.

**Run it only for people who trust each other.** Whoever can reach the server can:
- list the rooms, join one that's waiting, fill it with bots and start it
- end every deserted game, by deserting 2,000 of their own
- hold all 1,000 connections from one address, or half of them from the Internet

Nothing is encrypted, so whoever can read the traffic sees warmth and rejoin codes.

## Playing
Connect with `nc 127.0.0.1 9000` or telnet, and type these lines to play against two bots. Friends
can `join floe` before you start.

    ann
    join floe
    bot
    bot
    start

You'll see something like this:

    Round 3 of 12: a gale from the west. Next: a blizzard from the north-west.

                1~    2     3     4     5
      -->   16   [A1]  (a2)  [A3]  [A4]    6~
         -->   15   [B1]  [B2]~ [B3]  [B4]    7
            -->   14   [C1]  [C2]  [C3]  [C4]    8
                     13    12    11    10~    9

      Warmth, and the loss that's coming:
      A1 31-12  A2 no egg A3 62-4   A4 58-5    ann (you)
      B1 ??-8   B2 ??-2   B3 ??-0   B4 ??-2    pip-bot
      C1 ??-9   C2 ??-4   C3 ??-4   C4 ??-6    tux-bot
      Fish: ann 10, pip-bot 13, tux-bot 7

A1 is about to lose 12 of its 31 warmth. `move A1 7` shuffles it around to the lee, and `moves A1`
compares the spots. `swap A3 B3` asks for the middle, which you get only if B3's owner types
`swap B3 A3`. Use `say` to plead or bluff. `help` lists the commands, and `rules` explains the rest.
A shuffle can renumber the spots, so you're sent a new board whenever the birds have moved.

`try A1 7` shows whom that shuffle would leave in the wind, before you make it:

    If A1 shuffles to spot 7:
      A1 loses 6, not 12
      B1 loses 11, not 8
      B4 loses 1, not 2
      C4 loses 5, not 6

It lists each bird with an egg whose loss this round would change, if nobody else moved. A row ends
with `which costs its egg` or `which saves its egg` if the shuffle decides whether one of your own
eggs lasts the round. Other players' birds get no such warning, since their warmth is secret. You
can try any bird at any time in a game. It uses up no turn, and only you see the answer.

Shelter has a price, and everyone starts with 10 fish. `swap A3 B3 pay 2` offers two of yours, and
`get 2` would ask for two of theirs. B3's owner agrees with `swap B3 A3 get 2`, says `no`, or names
other terms, as in `counter B3 A3 get 4`. You then agree with `swap A3 B3 pay 4` or say `no`, and
can't counter back. However it ends, that was your turn. Bots bargain too.

If you agree twice, or just too late, the same `swap` on your next turn gets `That deal is over. To
offer it afresh, type it again.` That's only for the last offer or counter that was put to you. Any
other line that's late or repeated counts as your next turn, if that has begun when it arrives.

If you're cut off, connect again and send the `rejoin` line that you were given as the game began.
You needn't give your name first.

A bird with no warmth loses its egg. After twelve rounds, each egg is worth 10 points, and each fish
is worth one if you have an egg. If nine of the twelve eggs survive, you also get a point for each
turn that your birds took in the wind, so those who stood in front need everyone else's eggs too.

## What's proved
Of the game's rules (game.stet, secrecy.stet, huddle.stet, weather.stet and score.stet):
- The huddle is always in one piece, with one bird to a cell, even while a bird is shuffling.
- A bird that shuffles keeps touch with the huddle all the way, and never squeezes through a gap
  that's narrower than a bird. It may pass between two birds that have a whole cell between them.
- Nobody acts out of turn, and only the owner who was asked can answer a swap.
- A bird changes its place in the huddle only by its owner's choice. A swap is between neighbors,
  and with two owners it happens only when both have named the same two birds, price and payer.
- Everyone is dealt 10 fish. The total never changes, and nobody has fewer than none. Fish change
  hands only together with such a swap, and then exactly its price, between its two owners.
- An offer can name any price that the payer can afford, and no more. So can a counter, which is for
  the same birds at another price. There's one counter at most, and the whole exchange is one turn.
- Warmth is lost only as a round ends. Each bird loses exactly what `rules` says for its place and
  that wind, or all that it has left. A neighbor never makes a bird colder.
- As each round ends, and at no other time, the huddle creeps one cell downwind, and each bird that
  kept its egg with no neighbor straight upwind earns one turn in the wind.
- Your view of the game has your own birds' warmth. Of anyone else's, it has only whether each bird
  still has its egg. The game's answer to a move, an offer or a counter gives away no more than that.
- Each egg is worth 10 points, and each fish is worth one to a player who has an egg. With nine or more
  eggs in the colony, each turn in the wind adds one, and otherwise there's no bonus. Those with the
  most points win, unless they have none.
- A move that's against the rules changes nothing. You can always pass on your turn, or say no to an
  offer, and that moves the game on.

Of `try` (trial.stet and room.stet):
- If the shuffle is the next move, the losses that `try` worked out are the ones on the board after
  it, or the ones that the wind takes if it ends the round. It finds every bird with an egg whose loss
  would change, and no others. Putting them into words is only tested.
- It warns you whenever the shuffle would cost or save one of your own eggs this round, if nobody
  else moved. It gives no other warnings, so none about another player's eggs.
- It changes nothing in the game or the room, not even the turn's clock, and only you are answered.

Of the bots' choices (bot.stet):
- Unless it's paid, a bot never offers or accepts a deal that leaves its own egg colder this round.
  It never pays to swap a bird of its own that has no egg.
- Nothing that a bot chooses leaves fewer of its eggs set to last the round than passing or refusing
  would, if nobody else moved.
- It offers, counters or agrees to pay only for a place where that bird's egg would last the round.
- If it would accept an offer or a counter, it would accept either at a better price.

Of the server around them (room.stet, code.stet, lobby.stet, talk.stet and main.stet):
- A screen that's drawn from your view of the game is addressed to you alone, and no bot sees your
  view.
- A rejoin code is 16 bytes from the system's random source, and is addressed only to its holder.
  While a game lasts, nobody changes seats, and only a seat's own code lets anyone take it over.
- A room's message is queued only for the connection that it's addressed to. No connection can take
  another's messages, or send commands as another.
- A person's move is the one that was read from their line, and is made at most once, for their own
  seat. Otherwise the server only ever passes or refuses for them, once they have left or their time
  is up. Without a move, a room leaves its game as it is, unless it gives up a deserted one.
- When a person agrees to an offer or a counter, or runs out of time for one, the room records the
  agreement. While it's on record, that line never becomes an offer of theirs. A warning goes to
  them alone, and clears the record but changes nothing else. Otherwise only their own move, their
  time running out or a new game changes the record, so rejoining doesn't. Agreeing to an offer
  that's standing never gets the warning.
- The room records each board that it addresses to a player. While a game waits, the birds stand as
  that record has them, for everyone who is connected. That a board numbers its spots as the commands
  do is only tested.
- A room never waits for a bot, or for a player who has left.
- While anyone is connected, the clock restarts after each move, offer, counter or answer, and at no
  other time. Once the server finds that a player's time is up, it passes or refuses for them, and
  for nobody else who is still playing. That it looks every second is only tested.

### Where the proofs stop
- They don't say that a call can't panic, or how long it takes. A panic in a room ends one
  connection or one check of its clock, and undoes that change. One in the search for rooms whose
  time is up would end the server.
- The server's proofs follow a command or a message one step at a time, and main.stet rules out other
  ways to reach each step. They assume that warmth is read only by `Game.view`, and a rejoin code only
  by `Code.expose`. A new way to read either would need claims of its own.
- Players can still reason about warmth. Every flock starts with the same total, and losses and
  lost eggs are public. A bot's choices hint at its own warmth, as a person's do, and so does
  whether it will buy or sell shelter.

## What's only tested
- That every legal shuffle is allowed, and ends on the outside. This is compared with a plain model.
- The deal, the course of the storm, and that each direction has the right name.
- Reading a typed line, including its price and who pays it, the names of birds and spots, and the
  words and numbers on each screen.
- That `try` refuses just the shuffles that `move` would refuse their owner, for the same reason, and
  that its rows are in the order of the birds' names.
- That the warning of a deal that's over comes in whole games as described above, and that no board
  is sent needlessly.
- That no screen gives a loss for a bird with no egg.
- That `rejoin` does as a first line what it does after a name, and gives the connection that seat's
  name.
- That offers, counters, payments and `try` fit 80 columns, and that nobody is dropped while others
  haggle.
- That bots do name prices and offer fish, that their moves are legal and are played as they chose
  them, and how often they trade and earn the bonus.
- That each row of talk names its speaker, and that reconnecting doesn't let anyone flood a room.
- That a legal command is carried out and not refused.
- That messages do arrive, and that each message or refusal is written to the right socket.
- What becomes of a deserted game.
- The lobby's record of who is in which room, the limits on clients, the rest of the bots' play, and
  players who act at the same time.
- A full server: test/run.stet has 1,000 players each play a game at once.
