// A room, where a few players gather, talk and play one game after another.
import random
import rate_limit { Bucket, BucketLimit }
import ./board
import ./bot
import ./code { Code }
import ./command { Move, Name, Refused, RoomCommand }
import ./game { Action, Game, Outcome, PlayerCount, Seat, max_players }
import ./lobby { ClientId }
import ./meaning
import ./screens { Screen, draw }
import ./sitting { LastBoard, Sitting }
import ./story

const away_turn_time = 15s
const deserted_game_time = 30m

// A little looser than a connection's pace in talk.stet, so that one connection never meets it.
const seat_pace = BucketLimit { n: 10, per: 1s, burst: 60 }

// There's one for each seat but that of the person who adds them. A person's name has no hyphen, so
// nobody can take one of these.
const bot_names: List<Text> = ["pip-bot", "tux-bot", "floe-bot"]

// Something for one client to be sent.
pub data Notice { to: ClientId, text: Text }

// A player who is `away` has lost their connection in a game, and may come back. The birds of one
// who is `gone` stand still for the rest of it.
type Presence = here(ClientId) | away | gone | bot

// Only `code` gets a seat back. Anyone can give any name, and a seat shows its birds' warmth.
type Player { name: Text, presence: Presence, code: Code? = none }

// A player's position in `players` is their seat. `sitting` is none between games. `notices`
// collects what players have to be told, until the lobby delivers it. `waiting_since` is when the
// awaited player was prompted, or when the room was deserted. `allowances` has one for each seat,
// whoever is in it.
pub type Room {
  name: Name,
  players: List<Player> = [],
  sitting: Sitting? = none,
  notices: List<Notice> = [],
  waiting_since: MonotonicTime,
  allowances: [Bucket; max_players],
}
  // While a game lasts, nobody changes seats, and only a ticket lets anyone take one over.
  claim every method except [rejoin, set_presence] {
    if old @game() is not none and @game() is not none { has_no_newcomer(old @players, @players) }
  }

  // Nor is anyone counted as cut off or gone, except by these, for their own client.
  claim every method except [rejoin, leave, lose_connection, set_presence] {
    if old @game() is not none and @game() is not none { @players == old @players }
  }

  // Without a move, a game stays just as it is, unless it's deserted and given up.
  claim every method {
    if old @game() is some(was) and not was.is_over() {
      Game.play returned _
        or identical(@game(), old @game())
        or (@game() is none and (old self).is_deserted())
    }
  }

  // Nobody can buy time. While anyone is waiting, the turn's clock restarts only after a move.
  claim every method except [move_on, wait_for] {
    if old @game() is not none and not (old self).is_deserted() and not @is_deserted() {
      @waiting_since == old @waiting_since or Game.play returned _
    }
  }

  // Nor does anyone inherit a clock that's running down. After a move, it's set afresh.
  claim every method except [play_automatic_move] {
    @game() is none
      or Game.play never returned _
      or (last Clock.monotonic returned now and @waiting_since == now)
  }

  // A game begins with no closed deals, and only a typed move or the clock changes them. So
  // rejoining doesn't, and nor does a bot's move.
  claim every method except [run, play_typed_move, keep_time] {
    @game() is none or @closed_deals() == old @closed_deals()
  }

  // A room comes to rest waiting for a person, with everyone's board up to date. `set_presence` and
  // `play_automatic_move` are private steps on the way there, and their callers do the rest.
  claim every method except [set_presence, play_automatic_move] {
    if (old self).is_live() { @is_live() }
  }

  claim every method except [set_presence, play_automatic_move] {
    if (old self).are_boards_current() { @are_boards_current() }
  }

spec fn Room.closed_deals(self) -> [Action?; max_players] {
  @sitting?.closed_deals else [none; max_players]
}

// Spots are numbered from where the birds stand. So while a game waits, each connected player's
// last board has to be of this round, with the birds where they are.
spec fn Room.are_boards_current(self) -> Bool {
  current = @sitting else return true
  every seat in 0..max_players {
    if @players.get(seat)?.presence is some(:here(_)) {
      current.last_boards[seat] == board_of(current.game)
    }
  }
}

spec fn board_of(current: Game) -> LastBoard {
  LastBoard { round: current.round, cells: current.cells() }
}

// A room never waits on a game that's over, for a bot, or for a player who has gone.
spec fn Room.is_live(self) -> Bool {
  current = @game() else return true
  not current.is_over() and @players.get(current.awaited())?.presence is some(:here(_) | :away)
}

spec fn has_no_newcomer(before: [Player], after: [Player]) -> Bool {
  after.size == before.size and every seat in 0..after.size {
    (after[seat].presence == before[seat].presence or after[seat].presence is :away | :gone)
      and (after[seat].code == before[seat].code or after[seat].code is none)
  }
}

pub fn Room.new(name: Name) -> Room {
  now = Clock.monotonic()
  Room { name, waiting_since: now, allowances: [Bucket.full(seat_pace, now); max_players] }
}

pub fn Room.take_notices(edit self) -> List<Notice> {
  claim result == old @notices and @notices.is_empty()

  replace(edit @notices, [])
}

pub fn Room.is_finished(self) -> Bool {
  not @players.any(player => player.presence is :here(_) | :away)
}

fn Room.is_deserted(self) -> Bool {
  claim result == every player in @players { player.presence is not :here(_) }

  not @players.any(player => player.presence is :here(_))
}

pub fn Room.deserted_since(self) -> MonotonicTime? {
  if @is_deserted() { @waiting_since } else { none }
}

pub fn Room.summary(self) -> Text {
  "{@names().join(", ")} ({if @game() is none { "waiting to start" } else { "playing" }})"
}

fn Room.game(self) -> read Game? { @sitting?.game }

fn Room.playing(self) -> read Game { @game() else panic("a game is being played") }

fn Room.names(self) -> List<Text> { @players.map(player => copy player.name) }

fn Room.seat_of(self, client: ClientId) -> Seat {
  claim @is_seated(client, result)

  at = @players.find_where(player => player.presence == :here(client))
  Seat(at else panic("the lobby knows who is in which room"))
}

spec fn Room.is_seated(self, client: ClientId, seat: Int) -> Bool {
  0 <= seat < @players.size and @players[seat].presence == :here(client)
}

// The text is on its way to whoever has that seat, if they're connected, and to nobody else.
spec fn has_told(before: Room, after: Room, seat: Int, text: [u8]) -> Bool {
  if before.players.get(seat)?.presence is some(:here(client)) {
    after.notices.size == before.notices.size + 1
      and before.notices.is_prefix_of(after.notices)
      and after.notices[before.notices.size].to == client
      and after.notices[before.notices.size].text == text
  } else {
    after.notices == before.notices
  }
}

fn Room.tell(edit self, seat: Int, text: Str) {
  if @players[seat].presence is :here(client) { @notices.push(Notice { to: client, text }) }
}

fn Room.announce(edit self, text: Str) {
  for seat in 0..@players.size { @tell(seat, text) }
}

// Everyone hears talk and arrivals, which use up no turn. A new connection costs nothing, so it's
// the seat that pays for them.
fn Room.spend_allowance(edit self, seat: Int) fails Refused {
  var allowance = @allowances[seat]
  if allowance.try_take(seat_pace, Clock.monotonic()) is :wait(_) {
    fail Refused { reason: "That's too fast for this room. Try again in a moment." }
  }

  @allowances[seat] = allowance
}

// The only way that anything drawn from a view reaches a player. main.stet rules out the others.
fn Room.show(edit self, seat: Seat, screen: Screen) {
  claim old @game() is some(current)
    and has_told(old self, self, seat, draw(current.view(seat), (old self).names(), screen))
  claim old @sitting is some(was)
    and @sitting is some(now)
    and now.last_boards
      == if screen is :board {
        was.last_boards.with_item_at(seat, board_of(now.game))
      } else {
        was.last_boards
      }

  @tell(seat, draw(@playing().view(seat), @names(), screen))
  if screen is :board and edit @sitting is some(current) { current.note_board(seat) }
}

pub fn Room.join(edit self, client: ClientId, name: Name) fails Refused {
  // A newcomer gets a new seat, with a new code.
  claim if succeeds {
    @players.size == (old @players).size + 1
      and @is_seated(client, @players.size - 1)
      and last Code.new returned fresh
      and @players[@players.size - 1].code == fresh
  }

  if @names().has(name) {
    fail Refused { reason: "Someone in that room already has your name." }
  }

  @check_has_free_seat()
  @add(Player { name, presence: :here(client), code: Code.new() })
  @tell(@seat_of(client), "Wait for friends or type bot to add a computer player. Then type start.")
}

fn Room.add_bot(edit self) fails Refused {
  @check_has_free_seat()
  name = bot_names.first_where(each => not @names().has(each)) else panic("a person has a seat")
  @add(Player { name, presence: :bot })
}

fn Room.check_has_free_seat(self) fails Refused {
  if @game() is not none { fail Refused { reason: "That room's game has begun." } }
  if @players.size >= max_players { fail Refused { reason: "That room is full." } }
}

fn Room.add(edit self, take player: Player) fails Refused {
  proved require @game() is none and @players.size < max_players

  @spend_allowance(@players.size)
  name = copy player.name
  @players.push(player)
  @announce("* {name} joins. Here: {@names().join(", ")}.")
}

spec fn has_stepped_out(
  before: [Player],
  after: [Player],
  client: ClientId,
  presence: Presence,
) -> Bool {
  after.size == before.size and any seat in 0..after.size {
    before[seat].presence == :here(client)
      and after[seat].presence == presence
      and every other in 0..after.size { other == seat or after[other] == before[other] }
  }
}

pub fn Room.leave(edit self, client: ClientId) {
  claim if @game() is not none { has_stepped_out(old @players, @players, client, :gone) }

  seat = @seat_of(client)
  @set_presence(seat, :gone)
  @players[seat].code = none
  @announce("* {@players[seat].name} leaves.")
  if @game() is none { @players.remove(seat) } else if @playing().awaited() == seat { @move_on() }
}

pub fn Room.lose_connection(edit self, client: ClientId) {
  claim if @game() is not none { has_stepped_out(old @players, @players, client, :away) }

  if @game() is none { return @leave(client) }
  seat = @seat_of(client)
  @set_presence(seat, :away)
  @announce("* {@players[seat].name} has lost their connection.")
}

// The turn's clock stops while the room is deserted, and starts afresh when someone comes back.
fn Room.set_presence(edit self, seat: Seat, presence: Presence) {
  was_deserted = @is_deserted()
  @players[seat].presence = presence
  if @is_deserted() != was_deserted { @waiting_since = Clock.monotonic() }
}

// Only the right code makes one of these. `name` is the seat's, and `holder` is the connection that
// has it now.
pub check Ticket { seat: Seat, pub name: Name, pub holder: ClientId? }

spec fn has_code(player: Player, guess: Str) -> Bool {
  player.code is some(own) and own.matches(guess)
}

pub fn Room.check_code(self, guess: Str) -> Ticket? {
  claim (result is not none) == any player in @players { has_code(player, guess) }
  claim if result is some(ticket) {
    ticket.seat < @players.size
      and has_code(@players[ticket.seat], guess)
      and every client: ClientId { (ticket.holder == client) == @is_seated(client, ticket.seat) }
  }

  seat = try @players.find_where(player => player.code is some(own) and own.matches(guess))
  Ticket {
    seat: Seat(seat),
    name: Name(@players[seat].name),
    holder: if @players[seat].presence is :here(client) { client } else { none },
  }
}

pub fn Room.rejoin(edit self, client: ClientId, ticket: Ticket) fails Refused {
  claim if fails { identical(self, old self) }
  claim if succeeds {
    @players == (old @players).with_item_at(ticket.seat, Player {
      ..(old @players)[ticket.seat],
      presence: :here(client),
    })
  }

  @spend_allowance(ticket.seat)
  @set_presence(ticket.seat, :here(client))
  @announce("* {@players[ticket.seat].name} is back.")
  if @game() is none { return }
  @show(ticket.seat, :board)
  @prompt(ticket.seat)
}

pub fn Room.run(edit self, client: ClientId, order: RoomCommand) fails Refused {
  claim before Room.play_typed_move(_, mover, move) { mover == client and order == :play(move) }
  claim Room.play_typed_move.calls.size <= 1
  claim if succeeds and order is :play(_) { Room.play_typed_move returned _ }
  claim if fails { identical(self, old self) }

  // No command but a move changes the closed deals.
  claim order is :play(_) or @closed_deals() == old @closed_deals()

  // A try changes nothing, not even the turn's clock. In a game, it has one answer, for its sender.
  claim if order is :trial(_, _) {
    identical(self, Room { ..old self, notices: @notices }) and succeeds == (@game() is not none)
  }

  claim if succeeds and order is :trial(_, _) {
    @notices.size == (old @notices).size + 1
      and (old @notices).is_prefix_of(@notices)
      and @notices[@notices.size - 1].to == client
  }

  seat = @seat_of(client)
  if @game() is none and order is :look | :score | :moves(_) | :trial(_, _) | :play(_) {
    fail Refused { reason: "The game hasn't begun. Type: start" }
  }

  match order {
    :say(message) => {
      @spend_allowance(seat)
      @announce(story.speech(@players[seat].name, message))
    }
    :add_bot => @add_bot()
    :start => @start()
    :look => {
      @show(seat, :board)
      @prompt(seat)
    }
    :score => @show(seat, :standings)
    :moves(bird) => @show(seat, :moves(bird))
    :trial(bird, spot) => @show(seat, :trial(bird, spot))
    :play(move) => @play_typed_move(client, move)
  }
}

// Makes the move that a person typed, or warns them that its deal is over.
fn Room.play_typed_move(edit self, client: ClientId, move: Move) fails Refused {
  // It's made once, and for their own seat.
  claim before Sitting.play_typed(_, seat, action) {
    (old self).is_seated(client, seat)
      and last Room.action_for(_, reader, typed) returned meant
      and reader == client
      and typed == move
      and meant == action
  }

  claim Sitting.play_typed.calls.size <= 1
  claim if fails { identical(self, old self) }

  // If it's neither made nor failed, it would have offered a closed deal afresh. Its sender is
  // warned, once, and nothing else changes.
  claim if succeeds and Sitting.play_typed never returned :played(_) {
    last Room.action_for returned action
      and old @sitting is some(was)
      and @sitting is some(now)
      and identical(self, Room { ..old self, notices: @notices, sitting: @sitting })
      and identical(now.game, was.game)
      and now.last_boards == was.last_boards
      and any seat: Seat {
        (old self).is_seated(client, seat)
          and was.reopens_deal(seat, action)
          and has_told(old self, self, seat, story.deal_is_over)
          and now.closed_deals[seat] is none
      }
  }

  // Agreeing to an offer that's standing is never warned of, and is remembered if the game goes on.
  claim if succeeds and old @game() is some(was) and last Room.action_for returned action {
    was.agreement() != action or @game() is none or @closed_deals()[was.awaited()] == action
  }

  claim @game() is none or every seat in 0..max_players {
    (old self).is_seated(client, seat) or @closed_deals()[seat] == (old @closed_deals())[seat]
  }

  (seat, action) = (@seat_of(client), @action_for(client, move))
  edit current = @sitting else panic("a game is being played")
  typed = current.play_typed(seat, action) catch reason {
    fail Refused { reason: story.refusal(reason) }
  }

  match typed {
    :deal_is_over => @tell(seat, story.deal_is_over)
    :played(outcome) => {
      @announce_outcome(seat, outcome)
      @move_on()
    }
  }
}

fn Room.action_for(self, client: ClientId, move: Move) -> Action fails Refused {
  // Its refusal goes back to the client, so it mustn't depend on any view but theirs.
  claim before Game.view(_, seat) { @is_seated(client, seat) }
  claim if succeeds {
    last Game.view returned seen and meaning.is_meant(seen, move, result)
  }

  meaning.of(@playing().view(@seat_of(client)), move)
}

fn Room.start(edit self) fails Refused {
  if @game() is not none { fail Refused { reason: "The game has already begun." } }

  player_count = PlayerCount.of(@players.size)
    else fail Refused { reason: "It takes two to huddle. Wait for a friend, or type: bot" }
  var rng = random.new(Random.below(Int.max_value()))
  @sitting = Sitting(game.deal(player_count, edit rng))
  for seat in 0..player_count {
    @tell(seat, "The storm begins. Your birds have the letter {board.letter(seat)}.")
    @give_code(seat)
  }

  @move_on()
}

// The only way that a code reaches a player. main.stet rules out the others.
fn Room.give_code(edit self, seat: Seat) {
  claim if (old @players).get(seat)?.code is some(own) {
    has_told(old self, self, seat, how_to_rejoin(@name, own))
  } else {
    @notices == old @notices
  }

  if @players[seat].code is some(own) { @tell(seat, how_to_rejoin(@name, own)) }
}

fn how_to_rejoin(room: Name, own: Code) -> Text {
  "If you're cut off, come back and type: rejoin {room} {own.expose()}"
}

pub fn Room.is_overdue(self, now: MonotonicTime, turn_time: Duration) -> Bool {
  // While anyone is waiting, no turn lasts longer than `turn_time`, or 15 s for one who is cut off.
  claim if @game() is some(current) and not @is_deserted() {
    is_away = @players.get(current.awaited())?.presence == :away
    result == (now - @waiting_since >= turn_time or (is_away and now - @waiting_since >= 15s))
  }

  if @game() is none { return false }
  now - @waiting_since
    >= if @is_deserted() {
      deserted_game_time
    } else if @players[@playing().awaited()].presence is :away {
      min(away_turn_time, turn_time)
    } else {
      turn_time
    }
}

// If the awaited player's time is up, they pass, or refuse the offer or the counter.
// A deserted game is given up.
pub fn Room.keep_time(edit self, now: MonotonicTime, turn_time: Duration) {
  claim if not (old self).is_overdue(now, turn_time) { identical(self, old self) }
  claim if (old self).is_overdue(now, turn_time) and not (old self).is_deserted() {
    Game.play returned _
  }

  // Only that one turn is taken from a person who may yet act.
  claim before Room.play_automatic_move(room, seat, _) {
    room.players.get(seat)?.presence is some(:bot | :gone) or not Game.play called
  }

  // The agreement that they were too late to make is remembered, and others' closed deals stay.
  claim @game() is none or every seat in 0..max_players {
    @closed_deals()[seat]
      == if Game.play called and old @game() is some(was) and was.awaited() == seat {
        was.agreement()
      } else {
        (old @closed_deals())[seat]
      }
  }

  if not @is_overdue(now, turn_time) { return }
  if @is_deserted() {
    @sitting = none
    return @players.clear()
  }

  edit current = @sitting else panic("a game is being played")
  current.note_out_of_time()
  seat = @playing().awaited()
  @announce("* {@players[seat].name} is out of time.")
  @play_automatic_move(seat, @playing().default_action())
  @move_on()
}

// Makes a bot's move, or one for a person who has gone or is out of time. For a person, the server
// only ever passes or refuses, which moves no bird.
fn Room.play_automatic_move(edit self, seat: Seat, action: Action) {
  proved require @players.get(seat)?.presence == :bot or action is :pass | :decline
  claim before Game.play(_, actor, played) { actor == seat and played == action }

  edit current = @sitting else panic("a game is being played")
  outcome = current.play_automatic(seat, action)
  @announce_outcome(seat, outcome)
}

// Tells everyone what a move did, and what the wind did if it ended the round.
fn Room.announce_outcome(edit self, actor: Seat, outcome: Outcome) {
  claim identical(@sitting, old @sitting)

  for listener in 0..@players.size {
    @show(Seat(listener), :deed(actor, outcome.deed))
    if outcome.gust is some(gust) { @show(Seat(listener), :gust(gust)) }
  }
}

// Plays for the bots and for those who have gone, until a person has to act or the game ends.
fn Room.move_on(edit self) {
  claim @is_live() and @are_boards_current()
  claim if @game() is none { last Game.is_over returned true }
  claim if @game() is not none { last Clock.monotonic returned now and @waiting_since == now }

  // `leave` needs this to show that it buys nobody any time.
  claim if old @game() is some(was) and (old @players).get(was.awaited())?.presence == :gone {
    @waiting_since == old @waiting_since or Game.play returned _
  }

  // It never takes a turn from a person who may yet act.
  claim before Room.play_automatic_move(room, seat, _) {
    room.players.get(seat)?.presence is some(:bot | :gone)
  }

  while not @playing().is_over() {
    invariant identical(self, old self) or Game.play returned _

    awaited = @playing().awaited()
    action = match @players[awaited].presence {
      :here(_) | :away => return @wait_for(awaited)
      :gone => @playing().default_action()
      :bot => @bot_action(awaited)
    }

    @play_automatic_move(awaited, action)
  }

  for seat in 0..@players.size { @show(Seat(seat), :ending) }

  @announce("To play again, type: start")
  @sitting = none
  @players.retain(player => player.presence is :here(_) | :bot)
}

// A bot never sees a person's warmth, so its moves can't give that away.
fn Room.bot_action(self, seat: Seat) -> Action {
  proved require @players.get(seat)?.presence == :bot
  claim before Game.view(_, viewer) { viewer == seat }

  bot.choose(@playing().view(seat))
}

// The awaited player is shown the board, and so is anyone whose last one is out of date.
fn Room.wait_for(edit self, awaited: Seat) {
  claim @are_boards_current()

  @waiting_since = Clock.monotonic()
  for seat in 0..@players.size {
    if seat == awaited or @has_stale_board(Seat(seat)) { @show(Seat(seat), :board) }
    @prompt(Seat(seat))
  }
}

fn Room.has_stale_board(self, seat: Seat) -> Bool {
  @players[seat].presence is :here(_)
    and @sitting is some(current)
    and not current.has_current_board(seat)
}

fn Room.prompt(edit self, seat: Seat) {
  awaited = @playing().awaited()
  if seat == awaited {
    @show(seat, :prompt)
  } else {
    @tell(seat, "Waiting for {@players[awaited].name}.")
  }
}
