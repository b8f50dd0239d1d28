# Notes

## Open questions about the spec
- **May a bot's payment narrow its warmth to one value?** It pays only for an egg that's in danger
  and would last in the new place. In the last round, its warmth then lies between the two losses,
  which may be 1 apart. This is taken as working reserves out, which is fair play, and not as being
  told them, which rules 1 and 10 forbid.

## Rules that must always hold
1. Nobody but me is told how much warmth my birds have.
2. The huddle is always in one piece, with one bird to a cell.
3. No bird squeezes through a gap that's too narrow for it.
4. My bird loses just what anyone's bird would lose in that place and that wind.
5. Nobody moves my bird but me, and it's swapped only if I agreed to that very swap.
6. Every surviving egg scores, and there's a bonus only if the whole colony does well.
7. A player who is silent, slow or gone can't hold up my game for long.
8. Fish are never made or lost during a game, and nobody has fewer than none.
9. My fish change hands only together with a swap whose birds, price and payer both owners named.
10. Haggling tells nobody my warmth, and can't hold up the game.
11. The losses that `try` shows are the ones that the board shows once that shuffle is made. If the
    shuffle ends the round, they're the ones that the wind then takes.
12. Trying changes nothing in the game, and uses up no turn.
13. One agreement, sent twice or too late, never becomes an offer of mine without a warning. That
    covers the last offer or counter that was put to me, until my next turn is over.
14. Whenever the game is waiting, the spots that `try`, `moves` and `move` use are those on the last
    board that I was sent.
15. No bot's own shuffle or swap leaves fewer of its eggs set to last the round than passing would.

## Other rules that a player would notice
The game's own rules, with their numbers, are what the `rules` command prints (src/help.stet).

### Settled questions
SPEC.md and the tickets left these open, and the owner has settled each as it was built.
- **A bird that runs out of warmth** loses its egg and stays, and its owner still moves it.
- **A refused swap costs the turn.** A player may also pass.
- **The creep** takes the whole huddle one cell downwind after each round. Some of the ice is bare
  and colder to stand on. That counts as "position": its pattern is the same in every game.
- **The colony's bonus** is, for each player, the turns that their birds took in the wind. It's paid
  only if the colony does well.
- **Reserves aren't shown when the game ends.** Only the owner ever sees them.
- **Players may partly work reserves out.** Losses and lost eggs are public, and every flock has the
  same total, so each lost egg narrows down what the rest of its flock has. That's fair play.
- **The server is for people who trust each other.** It has no quota for an address, no private rooms
  and no encryption. README.md tells whoever runs it what that allows.
- **A cut-off player's 15 seconds begin with the turn.** So one who has thought for longer and is
  then cut off loses that turn at once.
- **A bot asks a poor player for all that they have,** if that's some fish but not its usual price.
- **The limit of 80 columns** covers deals, fish and `try`. Older lines may be wider.
- **`try` never warns about another player's egg,** since that would give its warmth away.

### Fish
- Each player starts every game with 10 fish, which everyone can see. Each is worth a point to a
  player who has an egg, with or without the colony's bonus.
- A swap with another player may have a price, from 1 up to what the payer has. Agreeing names the
  same birds and price from the other side, and any other `swap` is refused.
- Whoever is asked may counter once, with other terms for the same two birds. That replaces the
  offer, and can't be countered. However it ends, only the first asker's turn is used up.
- A counter has as long for its answer as an offer has.
- Whoever must answer is shown the terms, both birds' losses with and without the swap, and the line
  that agrees, and again on `look` or `rejoin`. That, and all news of fish, fits 80 columns.
- If a person agreed to the last offer or counter that was put to them, or ran out of time, then on
  their next turn that agreement is refused, once, with `That deal is over.` That comes before any
  other reason, such as too few fish. Only they are answered, and their turn and its clock run on.
  Rejoining makes no difference. A line that's refused for another reason doesn't use the warning up.
- That warning is never given to a bot, for agreeing to an offer that's standing, or in a later game.
- Unless it's paid, a bot never agrees to a swap that raises the coming loss of its own bird with an
  egg. It names a price if it can spare the warmth and the asker can pay.
- A bot that would accept a deal also accepts the same swap at a better price.
- A bot offers fish to shelter an egg that's in danger, and never pays for a bird with no egg. Nor
  does it offer, counter or agree to pay for a place where that bird would still run out of warmth
  this round. It may take such a place for nothing.
- A bot prices a swap at a fish for each 2 warmth, rounded up, or all that the payer has if that's
  less. That's what it asks for shelter, and what it offers, or pays at most, for an egg in danger.
  It asks nothing for a swap that leaves its bird no colder, or if that bird has no egg.
- A bot's egg is in danger if this round's loss, and 5 in each round after, would use up its warmth.
  It can spare the warmth if its egg wouldn't be in danger in the other place. Otherwise it refuses
  any price.
- A bot asks for swaps only in every other round, and not if a move of its own looks better.
- When three bots play a person who only passes and refuses, fish change hands in at least half of
  the games, and the colony earns its bonus in at least a fifth.

### Trying a shuffle
- `try A1 7` works for any bird, at any time in a game, and only whoever typed it is answered. It
  supposes that nobody else moves, so it takes no account of a swap that's on offer.
- It has a row for each bird with an egg whose coming loss would change, in the order of their
  names, or else says `No loss changes.` The losses are whole, however little warmth is left.
- The row of one of my own birds says if the shuffle costs or saves its egg this round. The row of
  another player's bird never does, whoever's bird is shuffled.
- If there's no such bird or spot, or the bird can't get there, I'm given the reason that `move`
  would give its owner on their turn.
- `moves` ends any list of spots with a line that points to `try`, for that bird.
- For a bird with no egg, whoever owns it, `moves` says that it loses nothing, and lists its spots in
  rising order. If it can't shuffle, the answer is the same as for any bird.

### The rest
- There are always twelve birds, shared equally. Every flock has the same total warmth, and each
  bird starts with 41 to 89. Nobody starts with two more birds in the middle than another player.
- Each round begins one seat further on. With two players, that gives each two turns running.
- The storm's strength follows the same course in every game. Its direction is random, and changes
  by at most a sixth of a circle in a round. Players see one round ahead.
- Whenever the game stops to wait, a connected player gets one board if a round has begun, if they're
  awaited, or if their last board no longer has the birds where they stand. It comes before the prompt
  or the `Waiting for` line.
- A bird can't shuffle into a hollow that the huddle encloses.
- There's no `yes`. Agreeing names the whole deal, so that a late answer can't accept another.
- Players who tie share the win, and nobody wins with no points.
- A name, for a player or a room, is 1 to 16 letters or digits, and case is ignored. A player's name
  only has to be unique in their room. A bad first line or a wrong rejoin code closes the connection.
- A first line of `rejoin ROOM CODE` gets the seat back with no welcome, and the connection then has
  that seat's name. If it's refused for any reason, the client is told why and the connection closes.
  A connection that gave a name first keeps that name for other rooms.
- Talk is wrapped at 80 bytes, and each row begins with its speaker's name.
- Anyone in a room may add a bot or start the game. Nobody can join once it has begun.
- A player who runs out of time passes, or refuses the offer or counter. One who is cut off gets 15
  seconds for each turn, and can come back with the code that they were given. One who leaves can't
  come back, and refuses everything. Their birds stand still, and their eggs and fish still score.
  Terms that they had already named can still be accepted, and are paid.
- A game with nobody connected stands still, and is given up after 30 minutes. The oldest such game
  goes sooner if there are 2,000 rooms and someone opens another.
- The server takes 1,000 connections. A line is at most 256 bytes, with no control characters. After
  a burst of 50 lines, a client is slowed to ten a second. One that's partway through a line that's
  too long is sent nothing until it ends that line.
- Reconnecting doesn't get round the pace. Beyond a burst of 60 and ten a second for one seat,
  `say`, `join`, `rejoin` and `bot` are refused.
- A client is dropped if it takes a minute to give its name, or falls 64 KB behind in reading. So
  is one that's silent for an hour, or for 24 times `--turn-time` if that's longer.
