# Reviews

## 2027-01-09, at 201f3f8: no bug found

### What I tried
All of it was against the built server, except for one test of the huddle that isn't committed.
- **600 random games** of two to four players, with and without bots. A separate model, written from
  `rules`, read the printed boards. It agreed on every loss, warmth, egg, list of spots, route length,
  payment and total of points, and on 46,836 tries, of which 990 had a warning.
- **A bay whose mouth is one cell wide.** A bird goes in, straight between the two birds at the mouth.
  SPEC.md allows that, since it fits, but README.md said that no bird ever passes between two others.
- **Odd input:** names such as `GET`, CR LF, control characters, emoji, bytes that aren't UTF-8, lines
  of 256 and 257 bytes, spots and prices at the ends of 64 bits, and very short and long turn times.
- **Callers:** a stranger, repeated and late lines, a cut-off player, a second rejoin, a half-closed
  connection, a restart, and three players flooding a fourth, who wasn't dropped.
- **Size:** 1,000 games at once with one-second turns (35 s, 32 MB), 2,300 deserted games, and a full
  server. Three bots and an idle person traded fish in 89% of those 1,000 games and earned the bonus
  in 42%, which is more than NOTES.md promises.

### For the owner to decide
I saw each of these. None goes against SPEC.md, README.md or NOTES.md, but each could hurt a player.
1. **A line that's late or repeated is taken as the player's next turn.** Ann types
   `swap A3 B4 get 2`, and Bob sends `swap B4 A3 pay 2` twice. The first agrees. The second offers to
   swap back and pay 2 more, and he can't withdraw it. An agreement that just misses its time becomes
   a new offer too. With two players, a late `move` can be made in the next round, in that round's wind.
2. **A player who is cut off as the game ends never learns the result.** `rejoin` says
   `No seat has that code. The game may be over.` and closes the connection.
3. **`try` doesn't warn about another player's egg,** though the ticket asks for it, and that egg may
   decide the colony's bonus. This is the open question in NOTES.md. I agree that the warning would
   give warmth away.
4. **`moves` gives losses for a bird with no egg,** as in `A6 loses 11 where it stands`. The board and
   `try` give it none, and an offer says that it "loses nothing either way". A player could spend a
   turn on sheltering it.
5. **A player who is partway through a line that's too long is sent nothing,** as NOTES.md says. With
   `--turn-time 3s`, Bob lost a turn before he was shown its prompt.

These are already settled, or in README.md's warnings, and behave as they're described:
- A player who was cut off after 16 seconds of thought lost the turn 0.4 s later.
- A stranger joined a waiting room, added bots, started the game and quit, which shut a friend out.
  One address held all 1,000 connections, and deserting new games ended the oldest deserted ones.
- A restart ends every game.
- With four players, a flock's first two lost eggs narrowed its third bird's warmth to between 9 and
  26 values, out of 49.

## 2027-01-09, at f86467b: a second look, and no bug found

### What I tried
I kept to what the review above left out. The first two used callers that aren't committed, and the
rest used the built server.
- **Every shape of huddle.** All 8,182,213 have the spots that a separate flood fill gives, including
  the 159,940 with a hollow. In each of the 683,101 that differ by more than a turn or a mirror, every
  bird can reach just the spots that the model says.
- **6,000 games between bots,** with their warmth in view. See point 1.
- **3,000 games against one to three bots,** haggling at random prices. I checked 31,912 of their
  answers to offers, 1,836 answers to counters and 3,950 offers of their own against NOTES.md, as far as
  one can without their warmth. All agreed, and every game ended with all of its fish.
- **Long sessions:** 40 connections played 3,243 games in nine minutes, half of them with heavy talk.
  Each was sent 8 to 14 MB. Nobody was dropped, and the server stayed under 6 MB.
- **Lines in pieces:** an offer cut short by a lost connection isn't played. A line that's typed a byte
  at a time survives other players' talk, and half a line doesn't lose its place on a full server.
- **Other input:** talk in Chinese and Persian, joined emoji, HTTP in mid-game, and a move that arrived
  while the server was paused for longer than the turn. It was played.

### For the owner to decide
I saw each of these. None goes against SPEC.md, README.md or NOTES.md, but each could hurt a player.
1. **A bot can throw away its own egg, and everyone's bonus with it.** On the last move of one game, A1
   had 9 warmth and would lose 4, and A6 had 4 and would lose 9. Their bot swapped them, and lost both
   eggs, where passing would have kept one and earned the colony's bonus. In 1,113 of the 6,000 games, a
   bot made a move that left fewer of its eggs set to last that round. In 43, such a move was the game's
   last, and cost the bonus. Bots also offered fish 133 times for a place where the egg would still be
   lost that round. Nothing promises that bots play well, so I don't count this as a bug.
2. **A waiting player's `try` and `moves` use spot numbers that aren't on their screen.** Ann shuffles,
   and it's Bob's turn. Cy gets no new board, but the spots have been renumbered, so his `try C2 4`
   is about another place than the 4 that he sees, with no warning. A random first shuffle changed some
   number in all of 100 games, and 63% of the numbers in all. `look` puts it right.
3. **Following the advice to rejoin can close the connection.** The server says
   `come back and type: rejoin floe CODE`. Pasted as the first line, that gets
   `A name is 1 to 16 letters or digits.` and is cut off, while the player's 15 seconds may be running.
   So is an empty first line, and so are `José` and `Zoë`, since only a to z count as letters.
4. **A player who comes back without their code is told that someone has their name.** Play README.md's
   game against two bots, close the client, and type `ann` and `join floe` again. The answer is
   `Someone in that room already has your name.`, with no word of `rejoin`, and `rooms` lists ann as
   playing. NOTES.md keeps that room for 30 minutes. A player who typed `leave` gets the same answer
   while the others play on.
5. **Nobody can clear a seat.** After a game with three bots, a friend gets `That room is full.` A
   connection that goes silent without closing keeps its seat and its name, and there's no code to take
   it back with before the first game. Ann then had to wait out 13 whole turns and answers of Bob's in
   one game, which is 26 minutes at the usual pace. In both cases the way out is another room.
6. **Talk with a tab or a right-to-left mark in it gets `That isn't a command.`** Refusing it is
   deliberate, but that reason doesn't tell the speaker what to change.
