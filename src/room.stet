// A room, where a few players gather, talk and play one game after another.
import random
import ./board
import ./bot
import ./command { Move, Name, RoomCommand }
import ./game { Action, Game, PlayerCount, Refusal, Seat, max_players }
import ./huddle { BirdId }
import ./lobby { ClientId }
import ./story
import ./view { View }

// A person's name has no hyphen, so nobody can take one of these.
const bot_names: List<Text> = ["pip-bot", "tux-bot", "floe-bot", "krill-bot"]

// Why a command wasn't carried out, in words for the player who sent it.
pub data Refused { reason: Text }

// Something for one client to be sent.
pub data Notice { to: ClientId, text: Text }

// The birds of a player who is `gone` stand still for the rest of the game.
type Presence = here(ClientId) | gone | bot

data Player { name: Text, presence: Presence }

// A player's position in `players` is their seat. `notices` collects what players have to be told,
// until the lobby delivers it. `waiting_since` is when the awaited player was prompted.
pub type Room {
  players: List<Player> = [],
  game: Game? = none,
  notices: List<Notice> = [],
  waiting_since: MonotonicTime,
}

pub fn Room.new() -> Room { Room { waiting_since: Clock.monotonic() } }

pub fn Room.take_notices(edit self) -> List<Notice> { replace(edit @notices, []) }

pub fn Room.is_finished(self) -> Bool { not @players.any(player => player.presence is :here(_)) }

pub fn Room.summary(self) -> Text {
  "{@names().join(", ")} ({if @game is none { "waiting to start" } else { "playing" }})"
}

fn Room.names(self) -> List<Text> { @players.map(player => copy player.name) }

fn Room.seat_of(self, client: ClientId) -> Seat {
  at = @players.find_where(player => player.presence == :here(client))
  Seat(at else panic("the lobby knows who is in which room"))
}

fn Room.tell(edit self, seat: Int, text: Str) {
  if @players[seat].presence is :here(client) { @notices.push(Notice { to: client, text }) }
}

fn Room.announce(edit self, text: Str) {
  for seat in 0..@players.size { @tell(seat, text) }
}

pub fn Room.join(edit self, client: ClientId, name: Name) fails Refused {
  if @names().has(name) {
    fail Refused { reason: "Someone in that room already has your name." }
  }

  @add(Player { name, presence: :here(client) })
  @tell(@seat_of(client), "Wait for friends or type bot to add a computer player. Then type start.")
}

fn Room.add(edit self, take player: Player) fails Refused {
  if @game is not none { fail Refused { reason: "That room's game has begun." } }
  if @players.size >= max_players { fail Refused { reason: "That room is full." } }
  name = copy player.name
  @players.push(player)
  @announce("* {name} joins. Here: {@names().join(", ")}.")
}

pub fn Room.leave(edit self, client: ClientId) {
  seat = @seat_of(client)
  @players[seat].presence = :gone
  @announce("* {@players[seat].name} leaves.")
  if @game is none {
    @players.remove(seat)
  } else if @playing().awaited() == seat {
    @move_on(has_new_round: false)
  }
}

pub fn Room.run(edit self, client: ClientId, order: RoomCommand) fails Refused {
  seat = @seat_of(client)
  match order {
    // Nothing else that the server sends begins with <, so talk can't pass for a move or a notice.
    :say(message) => @announce("<{@players[seat].name}> {message}")
    :add_bot => {
      name = bot_names.first_where(each => not @names().has(each)) else panic("a person has a seat")
      @add(Player { name, presence: :bot })
    }
    :start => @start()
    :look => {
      @tell(seat, board.show(@view(seat), @names()))
      @prompt(seat)
    }
    :score => @tell(seat, story.standings(@view(seat), @names()))
    :moves(bird) => @tell(seat, board.moves(@view(seat), bird_named(@view(seat), bird)))
    :play(move) => {
      has_new_round = @play(seat, action_for(@view(seat), move)) catch Refusal(reason) {
        fail Refused { reason: story.refusal(reason) }
      }

      @move_on(has_new_round)
    }
  }
}

fn Room.view(self, seat: Seat) -> View fails Refused {
  if @game is none {
    fail Refused { reason: "The game hasn't begun. Type: start" }
  }

  @playing().view(seat)
}

fn Room.playing(self) -> read Game { @game else panic("a game is being played") }

fn bird_named(seen: View, name: Str) -> BirdId fails Refused {
  board.find_bird(seen, name) else fail Refused { reason: "There's no such bird. Type: look" }
}

fn action_for(seen: View, move: Move) -> Action fails Refused {
  match move {
    :shuffle(bird, spot) => {
      to = board.find_spot(seen, spot)
        else fail Refused { reason: "There's no such spot. Type: look" }
      :shuffle(bird_named(seen, bird), to)
    }
    :swap(mine, other) => :swap(bird_named(seen, mine), bird_named(seen, other))
    :decline => :decline
    :pass => :pass
  }
}

fn Room.start(edit self) fails Refused {
  if @game is not none { fail Refused { reason: "The game has already begun." } }
  player_count = PlayerCount.of(@players.size)
    else fail Refused { reason: "It takes two to huddle. Wait for a friend, or type: bot" }
  var rng = random.new(Random.below(Int.max_value()))
  @game = game.deal(player_count, edit rng)
  for seat in 0..player_count {
    @tell(seat, "The storm begins. Your birds have the letter {board.letter(seat)}.")
  }

  @move_on(has_new_round: true)
}

pub fn Room.is_overdue(self, now: MonotonicTime, turn_time: Duration) -> Bool {
  @game is not none and now - @waiting_since >= turn_time
}

// If the awaited player's time is up, they pass, or refuse the swap that they were asked for.
pub fn Room.keep_time(edit self, now: MonotonicTime, turn_time: Duration) {
  if not @is_overdue(now, turn_time) { return }
  seat = @playing().awaited()
  @announce("* {@players[seat].name} is out of time.")
  @move_on(has_new_round: @play_for(seat, @playing().default_action()))
}

fn Room.play_for(edit self, seat: Seat, action: Action) -> Bool {
  @play(seat, action) catch _ { panic("the server's own moves are legal") }
}

// Makes one move and tells everyone what it did. Returns whether it ended a round.
fn Room.play(edit self, seat: Seat, action: Action) -> Bool fails Refusal {
  edit current = @game else panic("a game is being played")
  outcome = current.play(seat, action)
  for listener in 0..@players.size {
    seen = @playing().view(Seat(listener))
    @tell(listener, story.deed(seen, @names(), seat, outcome.deed))
    if outcome.gust is some(gust) { @tell(listener, story.gust(seen, @names(), gust)) }
  }

  outcome.gust is not none
}

// Plays for the bots and for those who have gone, until a person has to act or the game ends.
// Everyone is shown the board when a round begins, and a player is also shown it when they're
// awaited.
fn Room.move_on(edit self, has_new_round: Bool) {
  var shows_everyone = has_new_round
  while not @playing().is_over() {
    awaited = @playing().awaited()
    action = match @players[awaited].presence {
      :here(_) => return @wait_for(awaited, shows_everyone)
      :gone => @playing().default_action()
      :bot => bot.choose(@playing().view(awaited))
    }

    if @play_for(awaited, action) { shows_everyone = true }
  }

  for seat in 0..@players.size {
    @tell(seat, story.ending(@playing().view(Seat(seat)), @names()))
  }

  @announce("To play again, type: start")
  @game = none
  @players.retain(player => player.presence is :here(_) | :bot)
}

fn Room.wait_for(edit self, awaited: Seat, shows_everyone: Bool) {
  @waiting_since = Clock.monotonic()
  for seat in 0..@players.size {
    if shows_everyone or seat == awaited {
      @tell(seat, board.show(@playing().view(Seat(seat)), @names()))
    }

    @prompt(Seat(seat))
  }
}

fn Room.prompt(edit self, seat: Seat) {
  awaited = @playing().awaited()
  @tell(
    seat,
    if seat == awaited {
      story.prompt(@playing().view(seat))
    } else {
      "Waiting for {@players[awaited].name}."
    },
  )
}
