# Reviews

## 2027-01-09, at 201f3f8: no bug found

### What I tried
All of it was against the built server, except for one test of the huddle that isn't committed.
- **600 random games** of two to four players, with and without bots. A separate model, written from
  `rules`, read the printed boards. It agreed on every loss, warmth, egg, list of spots, route length,
  payment and total of points, and on 46,836 tries, of which 990 had a warning.
- **A bay whose mouth is one cell wide.** A bird goes in, straight between the two birds at the mouth.
  SPEC.md allows that, since it fits, but README.md said that no bird ever passes between two others.
- **Odd input:** names such as `GET`, CR LF, control characters, emoji, bytes that aren't UTF-8, lines
  of 256 and 257 bytes, spots and prices at the ends of 64 bits, and very short and long turn times.
- **Callers:** a stranger, repeated and late lines, a cut-off player, a second rejoin, a half-closed
  connection, a restart, and three players flooding a fourth, who wasn't dropped.
- **Size:** 1,000 games at once with one-second turns (35 s, 32 MB), 2,300 deserted games, and a full
  server. Three bots and an idle person traded fish in 89% of those 1,000 games and earned the bonus
  in 42%, which is more than NOTES.md promises.

### For the owner to decide
I saw each of these. None goes against SPEC.md, README.md or NOTES.md, but each could hurt a player.
1. **A line that's late or repeated is taken as the player's next turn.** Ann types
   `swap A3 B4 get 2`, and Bob sends `swap B4 A3 pay 2` twice. The first agrees. The second offers to
   swap back and pay 2 more, and he can't withdraw it. An agreement that just misses its time becomes
   a new offer too. With two players, a late `move` can be made in the next round, in that round's wind.
2. **A player who is cut off as the game ends never learns the result.** `rejoin` says
   `No seat has that code. The game may be over.` and closes the connection.
3. **`try` doesn't warn about another player's egg,** though the ticket asks for it, and that egg may
   decide the colony's bonus. This is the open question in NOTES.md. I agree that the warning would
   give warmth away.
4. **`moves` gives losses for a bird with no egg,** as in `A6 loses 11 where it stands`. The board and
   `try` give it none, and an offer says that it "loses nothing either way". A player could spend a
   turn on sheltering it.
5. **A player who is partway through a line that's too long is sent nothing,** as NOTES.md says. With
   `--turn-time 3s`, Bob lost a turn before he was shown its prompt.

These are already settled, or in README.md's warnings, and behave as they're described:
- A player who was cut off after 16 seconds of thought lost the turn 0.4 s later.
- A stranger joined a waiting room, added bots, started the game and quit, which shut a friend out.
  One address held all 1,000 connections, and deserting new games ended the oldest deserted ones.
- A restart ends every game.
- With four players, a flock's first two lost eggs narrowed its third bird's warmth to between 9 and
  26 values, out of 49.
