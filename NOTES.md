# Notes

## Rules that must always hold
1. Nobody but me is told how much warmth my birds have, not even in haggling or when the game ends.
2. The huddle is always in one piece, with one bird to a cell.
3. No bird squeezes through a gap that's too narrow for it.
4. My bird loses just what anyone's bird would lose in that place and that wind.
5. Nobody moves my bird but me. It's swapped with another player's, and fish change hands, only when
   both owners have named the same birds, price and payer.
6. Fish are never made or lost during a game, and nobody has fewer than none.
7. Every surviving egg scores, and there's a bonus only if the whole colony does well.
8. A player who is silent, slow, gone or haggling can't hold up my game for long.
9. `try` changes nothing, and the losses that it shows are the ones that the board shows once that
   shuffle is made. If the shuffle ends the round, they're the ones that the wind then takes.
10. One agreement, sent twice or too late, never becomes an offer of mine without a warning. If I
    agreed to the last offer or counter that was put to me, or ran out of time for it, that deal is
    closed. On my next turn, the line that agrees to it is refused once, with `That deal is over.`
    - That comes before any other reason, such as too few fish. Only I am answered, and my turn and
      its clock run on.
    - Rejoining doesn't use the warning up, and nor does a line that's refused for another reason.
      It lapses when that turn is over, even if the turn ran out of time.
    - It's never given to a bot, for agreeing to an offer that's standing, or in a later game.
    - Any other line that's late or repeated counts as my next turn, if that has begun when it arrives.
11. Whenever the game is waiting, the spots that `try`, `moves` and `move` use are those on the last
    board that I was sent.
12. No bot's own shuffle or swap leaves fewer of its eggs set to last the round than passing would.

## Other rules that a player would notice
The `rules` command (src/help.stet) gives the rules of play, with their numbers.

### The game
- The twelve birds are shared equally, and each starts with 41 to 89 warmth. Nobody starts with two
  more birds in the middle than another player.
- A bird that has lost its egg stays in the huddle, and its owner still moves it.
- Each round begins one seat further on. With two players, that gives each two turns running.
- The storm's strength follows the same course in every game. Its direction is random, and changes
  by at most a sixth of a circle in a round. Players see one round ahead.
- Bare ice counts as part of a bird's place, and its pattern is the same in every game.
- A bird can't shuffle into a hollow that the huddle encloses.

### Deals
- A price is from 1 up to what the payer has, and a swap of my own two birds has none.
- There's no `yes`. Agreeing names the whole deal, so that a late answer can't accept another, and
  any other `swap` is refused.
- An offer can't be withdrawn. A counter replaces it, and has as long for its answer as an offer has.
- Whoever must answer is shown the terms, both birds' losses with and without the swap, and the line
  that agrees, and again on `look` or `rejoin`.

### Bots
- A bot's egg is in danger if this round's loss, and 5 in each round after, would use up its warmth.
- A bot prices a swap at a fish for each 2 warmth, rounded up, or all that the payer has if that's less.
- It asks that price for a swap that leaves its egg colder. It refuses any price if the egg would be
  in danger in the other place, and refuses a player who has no fish. It asks nothing for a swap that
  leaves its bird no colder, or if that bird has no egg.
- It offers that price, and pays no more, to shelter an egg that's in danger. It may take for nothing
  a place that it wouldn't pay for.
- A bot asks for swaps only in every other round, and not if a move of its own looks better.
- When three bots play a person who only passes and refuses, fish change hands in at least half of
  the games, and the colony earns its bonus in at least a fifth.

### What's shown
- Whenever the game stops to wait, a connected player gets one board if a round has begun, if they're
  awaited, or if their last board no longer has the birds where they stand. It comes before the prompt
  or the `Waiting for` line.
- `try` takes no account of a swap that's on offer. Its rows are in the order of the birds' names, or
  else it says `No loss changes.` Its losses are whole, however little warmth is left.
- If there's no such bird or spot, or the bird can't get there, `try` gives the reason that `move`
  would give its owner on their turn.
- `moves` ends any list of spots with a line that points to `try`, for that bird.
- For a bird with no egg, whoever owns it, `moves` says that it loses nothing, and lists its spots in
  rising order. If it can't shuffle, the answer is the same as for any bird.
- Deals, news of fish, `try`, `help`, `rules` and talk fit 80 columns, and other lines may be wider.
  Talk is wrapped by bytes, and each row begins with its speaker's name.

### Rooms
- A name, for a player or a room, is 1 to 16 letters from a to z or digits, and case is ignored. A
  player's name only has to be unique in their room.
- Anyone in a room may add a bot or start the game. Nobody can join once it has begun.
- Nobody can clear another's seat. A bot stays as long as the room does, and a connection that goes
  silent keeps its seat, and is waited for in full, until it's dropped.
- A player who runs out of time passes, or refuses the offer or counter.
- A player who is cut off gets 15 seconds for each turn, counted from when it began. So one who has
  thought for longer and is then cut off loses that turn at once.
- Only the code gets a seat back, and there's none before a player's first game. Someone who comes
  back with just their name is told that it's taken.
- A player who is still cut off when the game ends loses their seat, and never learns the result.
- A player who leaves can't come back to that game, and refuses everything. Their birds stand still,
  and their eggs and fish still score. Terms that they had named can still be accepted, and are paid.
- A game with nobody connected stands still, and is given up after 30 minutes. The oldest such game
  goes sooner if there are 2,000 rooms and someone opens another.

### Connections
- A first line that the server can't use closes the connection, even if it's empty.
- A line is at most 256 bytes. A client that's partway through a longer one is sent nothing until it
  ends that line, and may lose a turn meanwhile.
- A line with a control character, such as a tab or a right-to-left mark, gets
  `That isn't a command.`, even if it's talk.
- After a burst of 50 lines, a client is slowed to ten a second. Reconnecting doesn't get round that:
  beyond a burst of 60 and ten a second for one seat, `say`, `join`, `rejoin` and `bot` are refused.
- A client is dropped if it takes a minute to give its name, or falls 64 KB behind in reading. So
  is one that's silent for an hour, or for 24 times `--turn-time` if that's longer.
