// Runs a game from one wait to the next. A move is either typed by a person, or automatic.
part of room

fn Room.start(edit self) fails Refused {
  if @game() is not none { fail Refused { reason: "The game has already begun." } }
  player_count = PlayerCount.of(@players.size)
    else fail Refused { reason: "It takes two to huddle. Wait for a friend, or type: bot" }
  var rng = random.new(Random.below(Int.max_value()))
  @sitting = Sitting(game.deal(player_count, edit rng))
  for seat in 0..player_count {
    @tell(seat, "The storm begins. Your birds have the letter {board.letter(seat)}.")
    @give_code(seat)
  }

  @move_on()
}

// Makes the move that a person typed, or warns them that its deal is over.
fn Room.play_typed_move(edit self, client: ClientId, move: Move) fails Refused {
  // It's made once, and for their own seat.
  claim before Sitting.play_typed(_, seat, action) {
    (old self).is_seated(client, seat)
      and last Room.action_for(_, reader, typed) returned meant
      and reader == client
      and typed == move
      and meant == action
  }

  claim Sitting.play_typed.calls.size <= 1
  claim if fails { identical(self, old self) }

  // If it's neither made nor failed, it would have offered a closed deal afresh. Its sender is
  // warned, once, and nothing else changes.
  claim if succeeds and Sitting.play_typed never returned :played(_) {
    last Room.action_for returned action
      and old @sitting is some(was)
      and @sitting is some(now)
      and identical(self, Room { ..old self, notices: @notices, sitting: @sitting })
      and identical(now.game, was.game)
      and now.last_boards == was.last_boards
      and any seat: Seat {
        (old self).is_seated(client, seat)
          and was.reopens_deal(seat, action)
          and has_told(old self, self, seat, story.deal_is_over)
          and now.closed_deals[seat] is none
      }
  }

  // Agreeing to an offer that's standing is never warned of, and is remembered if the game goes on.
  claim if succeeds and old @game() is some(was) and last Room.action_for returned action {
    was.agreement() != action or @game() is none or @closed_deals()[was.awaited()] == action
  }

  claim @game() is none or every seat in 0..max_players {
    (old self).is_seated(client, seat) or @closed_deals()[seat] == (old @closed_deals())[seat]
  }

  (seat, action) = (@seat_of(client), @action_for(client, move))
  edit current = @sitting else panic("a game is being played")
  typed = current.play_typed(seat, action) catch reason {
    fail Refused { reason: story.refusal(reason) }
  }

  match typed {
    :deal_is_over => @tell(seat, story.deal_is_over)
    :played(outcome) => {
      @announce_outcome(seat, outcome)
      @move_on()
    }
  }
}

fn Room.action_for(self, client: ClientId, move: Move) -> Action fails Refused {
  // Its refusal goes back to the client, so it mustn't depend on any view but theirs.
  claim before Game.view(_, seat) { @is_seated(client, seat) }
  claim if succeeds {
    last Game.view returned seen and meaning.is_meant(seen, move, result)
  }

  meaning.of(@playing().view(@seat_of(client)), move)
}

// Makes a bot's move, or one for a person who has gone or is out of time. For a person, the server
// only ever passes or refuses, which moves no bird.
fn Room.play_automatic_move(edit self, seat: Seat, action: Action) {
  proved require @players.get(seat)?.presence == :bot or action is :pass | :decline
  claim before Game.play(_, actor, played) { actor == seat and played == action }

  edit current = @sitting else panic("a game is being played")
  outcome = current.play_automatic(seat, action)
  @announce_outcome(seat, outcome)
}

// Plays for the bots and for those who have gone, until a person has to act or the game ends.
fn Room.move_on(edit self) {
  claim @is_live() and @are_boards_current()
  claim if @game() is none { last Game.is_over returned true }
  claim if @game() is not none { last Clock.monotonic returned now and @waiting_since == now }

  // `leave` needs this to show that it buys nobody any time.
  claim if old @game() is some(was) and (old @players).get(was.awaited())?.presence == :gone {
    @waiting_since == old @waiting_since or Game.play returned _
  }

  // It never takes a turn from a person who may yet act.
  claim before Room.play_automatic_move(room, seat, _) {
    room.players.get(seat)?.presence is some(:bot | :gone)
  }

  while not @playing().is_over() {
    invariant identical(self, old self) or Game.play returned _

    awaited = @playing().awaited()
    action = match @players[awaited].presence {
      :here(_) | :away => return @wait_for(awaited)
      :gone => @playing().default_action()
      :bot => @bot_action(awaited)
    }

    @play_automatic_move(awaited, action)
  }

  for seat in 0..@players.size { @show(Seat(seat), :ending) }

  @announce("To play again, type: start")
  @sitting = none
  @players.retain(player => player.presence is :here(_) | :bot)
}

// A bot never sees a person's warmth, so its moves can't give that away.
fn Room.bot_action(self, seat: Seat) -> Action {
  proved require @players.get(seat)?.presence == :bot
  claim before Game.view(_, viewer) { viewer == seat }

  bot.choose(@playing().view(seat))
}

// The awaited player is shown the board, and so is anyone whose last one is out of date.
fn Room.wait_for(edit self, awaited: Seat) {
  claim @are_boards_current()

  @waiting_since = Clock.monotonic()
  for seat in 0..@players.size {
    if seat == awaited or @has_stale_board(Seat(seat)) { @show(Seat(seat), :board) }
    @prompt(Seat(seat))
  }
}

fn Room.has_stale_board(self, seat: Seat) -> Bool {
  @players[seat].presence is :here(_)
    and @sitting is some(current)
    and not current.has_current_board(seat)
}
