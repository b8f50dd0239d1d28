// A room, where a few players gather and talk.
import ./command { Name, RoomCommand }
import ./game { Seat, max_players }
import ./lobby { ClientId }

// Why a command wasn't carried out, in words for the player who sent it.
pub data Refused { reason: Text }

// Something for one client to be sent.
pub data Notice { to: ClientId, text: Text }

data Player { name: Text, client: ClientId }

// `notices` collects what players have to be told, until the lobby delivers it.
pub type Room { players: List<Player> = [], notices: List<Notice> = [] }

pub fn Room.new() -> Room { Room {} }

pub fn Room.take_notices(edit self) -> List<Notice> { replace(edit @notices, []) }

pub fn Room.is_finished(self) -> Bool { @players.is_empty() }

pub fn Room.summary(self) -> Text { "{@names().join(", ")} (waiting to start)" }

fn Room.names(self) -> List<Text> { @players.map(player => copy player.name) }

fn Room.seat_of(self, client: ClientId) -> Seat {
  at = @players.find_where(player => player.client == client)
  Seat(at else panic("the lobby knows who is in which room"))
}

fn Room.tell(edit self, seat: Int, text: Str) {
  @notices.push(Notice { to: @players[seat].client, text })
}

fn Room.announce(edit self, text: Str) {
  for seat in 0..@players.size { @tell(seat, text) }
}

pub fn Room.join(edit self, client: ClientId, name: Name) fails Refused {
  if @names().has(name) {
    fail Refused { reason: "Someone in that room already has your name." }
  }

  if @players.size >= max_players { fail Refused { reason: "That room is full." } }
  @players.push(Player { name, client })
  @announce("* {name} joins. Here: {@names().join(", ")}.")
}

pub fn Room.leave(edit self, client: ClientId) {
  player = @players.remove(@seat_of(client))
  @announce("* {player.name} leaves.")
}

pub fn Room.run(edit self, client: ClientId, order: RoomCommand) {
  seat = @seat_of(client)
  match order {
    // Nothing else that the server sends begins with <, so talk can't pass for a move or a notice.
    :say(message) => @announce("<{@players[seat].name}> {message}")
  }
}
