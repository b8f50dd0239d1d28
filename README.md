# A Turn in the Wind

A board game for two to four players, set in a penguin huddle. Only you know how cold your birds
are, and each bird that seeks shelter exposes another. This is its server, which players reach
with any line-by-line client.

    stet build
    tmp/main --listen 127.0.0.1:9000

Add `--turn-time 30s` to change the two minutes that a player has to act. Games are kept in memory,
and the connection isn't encrypted.

## Playing
Connect with `nc 127.0.0.1 9000` or telnet, and type these lines to play against two bots. Friends
can `join floe` before you start.

    ann
    join floe
    bot
    bot
    start

You'll see something like this:

    Round 3 of 12: a gale from the west. Next: a blizzard from the north-west.

                1~    2     3     4     5
      -->   16   [A1]  (a2)  [A3]  [A4]    6~
         -->   15   [B1]  [B2]~ [B3]  [B4]    7
            -->   14   [C1]  [C2]  [C3]  [C4]    8
                     13    12    11    10~    9

      Warmth, and the loss that's coming:
      A1 31-12  A2 no egg A3 62-4   A4 58-5    ann (you)
      B1 ??-8   B2 ??-2   B3 ??-0   B4 ??-2    pip-bot
      C1 ??-9   C2 ??-4   C3 ??-4   C4 ??-6    tux-bot

A1 is about to lose 12 of its 31 warmth. `move A1 7` shuffles it around to the lee, and `moves A1`
compares the spots. `swap A3 B3` asks for the middle, which you get only if B3's owner types
`swap B3 A3`. Use `say` to plead or bluff. `help` lists the commands, and `rules` explains the rest.

A bird with no warmth loses its egg. After twelve rounds, each egg is worth 10 points. If nine of
the twelve survive, you also get a point for each turn that your birds took in the wind, so those
who stood in front need everyone else's eggs too.

## What's proved
These are about the game's rules (game.stet, huddle.stet, weather.stet and score.stet).
- The huddle is always in one piece, with one bird to a cell, even while a bird is shuffling.
- A bird that shuffles has a way to its new place that keeps touch with the huddle, and never passes
  between two birds.
- A bird changes its place in the huddle only by its owner's choice. A swap is between neighbors,
  and with two owners it happens only when both have named the same two birds.
- Warmth is lost only as a round ends, and the loss depends only on the wind and on which cells of
  the ice are taken. A neighbor never makes a bird colder.
- A player's view of the game has their own birds' warmth, and is the same however warm the others
  are, as long as the same birds have eggs.
- Each egg is worth 10 points. With nine eggs in the colony, each turn in the wind adds one, and
  otherwise there's no bonus.
- A refused action changes nothing. The player who is awaited can always pass or refuse, and that
  moves the game on.

## What's only tested
- That every legal shuffle is allowed, and ends on the outside. This is compared with a plain model.
- The amounts of heat lost, the creep, the deal, counting turns in the wind, and who wins.
- The server around the rules: that each connection acts for its own seat and is sent only its own
  view, and that the news of a move gives no warmth away.
- Rooms, time limits, rejoining, the bots, and players who act at the same time.
- A full server: test/run.stet has 1,000 players each play a game at once.
