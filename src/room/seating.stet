// Who has which seat, as people and bots join, leave and are cut off.
part of room

// A little looser than a connection's pace in talk.stet, so that one connection never meets it.
const seat_pace = BucketLimit { n: 10, per: 1s, burst: 60 }

// There's one for each seat but that of the person who adds them. A person's name has no hyphen, so
// nobody can take one of these.
const bot_names: List<Text> = ["pip-bot", "tux-bot", "floe-bot"]

fn Room.seat_of(self, client: ClientId) -> Seat {
  claim @is_seated(client, result)

  at = @players.find_where(player => player.presence == :here(client))
  Seat(at else panic("the lobby knows who is in which room"))
}

spec fn Room.is_seated(self, client: ClientId, seat: Int) -> Bool {
  0 <= seat < @players.size and @players[seat].presence == :here(client)
}

pub fn Room.join(edit self, client: ClientId, name: Name) fails Refused {
  // A newcomer gets a new seat, with a new code.
  claim if succeeds {
    @players.size == (old @players).size + 1
      and @is_seated(client, @players.size - 1)
      and last Code.new returned fresh
      and @players[@players.size - 1].code == fresh
  }

  if @names().has(name) {
    fail Refused { reason: "Someone in that room already has your name." }
  }

  @check_has_free_seat()
  @add(Player { name, presence: :here(client), code: Code.new() })
  @tell(@seat_of(client), "Wait for friends or type bot to add a computer player. Then type start.")
}

fn Room.add_bot(edit self) fails Refused {
  @check_has_free_seat()
  name = bot_names.first_where(each => not @names().has(each)) else panic("a person has a seat")
  @add(Player { name, presence: :bot })
}

fn Room.check_has_free_seat(self) fails Refused {
  if @game() is not none { fail Refused { reason: "That room's game has begun." } }
  if @players.size >= max_players { fail Refused { reason: "That room is full." } }
}

fn Room.add(edit self, take player: Player) fails Refused {
  proved require @game() is none and @players.size < max_players

  @spend_allowance(@players.size)
  name = copy player.name
  @players.push(player)
  @announce("* {name} joins. Here: {@names().join(", ")}.")
}

// Everyone hears talk and arrivals, which use up no turn. A new connection costs nothing, so it's
// the seat that pays for them.
fn Room.spend_allowance(edit self, seat: Int) fails Refused {
  var allowance = @allowances[seat]
  if allowance.try_take(seat_pace, Clock.monotonic()) is :wait(_) {
    fail Refused { reason: "That's too fast for this room. Try again in a moment." }
  }

  @allowances[seat] = allowance
}

pub fn Room.leave(edit self, client: ClientId) {
  claim if @game() is not none { has_stepped_out(old @players, @players, client, :gone) }

  seat = @seat_of(client)
  @set_presence(seat, :gone)
  @players[seat].code = none
  @announce("* {@players[seat].name} leaves.")
  if @game() is none { @players.remove(seat) } else if @playing().awaited() == seat { @move_on() }
}

pub fn Room.lose_connection(edit self, client: ClientId) {
  claim if @game() is not none { has_stepped_out(old @players, @players, client, :away) }

  if @game() is none { return @leave(client) }
  seat = @seat_of(client)
  @set_presence(seat, :away)
  @announce("* {@players[seat].name} has lost their connection.")
}

spec fn has_stepped_out(
  before: [Player],
  after: [Player],
  client: ClientId,
  presence: Presence,
) -> Bool {
  after.size == before.size and any seat in 0..after.size {
    before[seat].presence == :here(client)
      and after[seat].presence == presence
      and every other in 0..after.size { other == seat or after[other] == before[other] }
  }
}

// The turn's clock stops while the room is deserted, and starts afresh when someone comes back.
fn Room.set_presence(edit self, seat: Seat, presence: Presence) {
  was_deserted = @is_deserted()
  @players[seat].presence = presence
  if @is_deserted() != was_deserted { @waiting_since = Clock.monotonic() }
}
