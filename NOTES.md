# Notes

## Open questions about the spec
SPEC.md is a short brief, so each of these was decided here.
- **What becomes of a bird that runs out of warmth?** If it left, the huddle could fall in two. So it
  loses its egg and stays, and its owner still moves it.
- **Does a refused swap cost the turn?** Yes, since the brief says that a turn *asks*. A player may
  also pass, since some positions have no useful move.
- **What is the creep for?** The whole huddle moves one cell downwind after each round. Some of the
  ice is bare and colder to stand on, so the creep changes who is comfortable. That counts as
  "position": the pattern of the ice is the same in every game.
- **Who gets the colony's bonus?** An equal bonus could never change the winner. So each player's
  share is the turns that their birds took in the wind, and it's paid only if the colony does well.
- **Are reserves shown when the game ends?** No. Only the owner ever sees them.
- **May players work reserves out?** Partly. Losses and lost eggs are public, and every flock has
  the same total, so each lost egg narrows down what the rest of its flock has, at times to five
  values or fewer. That's taken as fair play. Unequal totals would hide more, and be less fair.
- **Will strangers reach the server?** It's built for people who mostly trust each other. If not,
  these need a decision:
  - One client can end every deserted game in under a second, by deserting 2,000 of its own. A quota
    for each address would stop that, but friends may share an address.
  - One address can hold all 1,000 connections, or half of them if it's on the Internet.
  - Anyone can list the rooms, join one that's waiting, fill it with bots and start it.
  - Nothing is encrypted, so whoever can read the traffic sees warmth and rejoin codes.
- **When do a cut-off player's 15 seconds begin?** With the turn. So one who has thought for longer
  and is then cut off loses that turn at once. Counting from the cut would give them time to return.

## Rules that must always hold
1. Nobody but me is told how much warmth my birds have.
2. The huddle is always in one piece, with one bird to a cell.
3. No bird squeezes through a gap that's too narrow for it.
4. My bird loses just what anyone's bird would lose in that place and that wind.
5. Nobody moves my bird but me, and it's swapped only if I agreed to that very swap.
6. Every surviving egg scores, and there's a bonus only if the whole colony does well.
7. A player who is silent, slow or gone can't hold up my game for long.

## Other rules that a player would notice
The game's own rules, with their numbers, are what the `rules` command prints (src/help.stet).
- There are always twelve birds, shared equally. Every flock has the same total warmth, and each
  bird starts with 41 to 89. Nobody starts with two more birds in the middle than another player.
- Each round begins one seat further on. With two players, that gives each two turns running.
- The storm's strength follows the same course in every game. Its direction is random, and changes
  by at most a sixth of a circle in a round. Players see one round ahead.
- A bird can't shuffle into a hollow that the huddle encloses.
- There's no `yes`. Agreeing names both birds, so that a late answer can't accept a different swap.
- Players who tie share the win, and nobody wins with no points.
- A name, for a player or a room, is 1 to 16 letters or digits, and case is ignored. A player's name
  only has to be unique in their room. A bad first line or a wrong rejoin code closes the connection.
- Talk is wrapped at 80 bytes, and each row begins with its speaker's name.
- Anyone in a room may add a bot or start the game. Nobody can join once it has begun.
- A player who runs out of time passes, or refuses the swap. One who is cut off gets 15 seconds for
  each turn, and can come back with the code that they were given. One who leaves can't come back,
  and their birds stand still and refuse every swap, but still score. A swap that they had already
  asked for can still be accepted.
- A game with nobody connected stands still, and is given up after 30 minutes. The oldest such game
  goes sooner if there are 2,000 rooms and someone opens another.
- The server takes 1,000 connections. A line is at most 256 bytes, with no control characters. After
  a burst of 50 lines, a client is slowed to ten a second. One that's partway through a line that's
  too long is sent nothing until it ends that line.
- Reconnecting doesn't get round the pace. Beyond a burst of 60 and ten a second for one seat,
  `say`, `join`, `rejoin` and `bot` are refused.
- A client is dropped if it takes a minute to give its name, or falls 64 KB behind in reading. So
  is one that's silent for an hour, or for 16 times `--turn-time` if that's longer.
