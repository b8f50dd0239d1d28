// Gives each person a code, and their seat back when they come with it.
part of room

// The only way that a code reaches a player. main.stet rules out the others.
fn Room.give_code(edit self, seat: Seat) {
  claim if (old @players).get(seat)?.code is some(own) {
    has_told(old self, self, seat, how_to_rejoin(@name, own))
  } else {
    @notices == old @notices
  }

  if @players[seat].code is some(own) { @tell(seat, how_to_rejoin(@name, own)) }
}

fn how_to_rejoin(room: Name, own: Code) -> Text {
  "If you're cut off, come back and type: rejoin {room} {own.expose()}"
}

// Only the right code makes one of these. `name` is the seat's, and `holder` is the connection that
// has it now.
pub check Ticket { seat: Seat, pub name: Name, pub holder: ClientId? }

spec fn has_code(player: Player, guess: Str) -> Bool {
  player.code is some(own) and own.matches(guess)
}

pub fn Room.check_code(self, guess: Str) -> Ticket? {
  claim (result is not none) == any player in @players { has_code(player, guess) }
  claim if result is some(ticket) {
    ticket.seat < @players.size
      and has_code(@players[ticket.seat], guess)
      and every client: ClientId { (ticket.holder == client) == @is_seated(client, ticket.seat) }
  }

  seat = try @players.find_where(player => player.code is some(own) and own.matches(guess))
  Ticket {
    seat: Seat(seat),
    name: Name(@players[seat].name),
    holder: if @players[seat].presence is :here(client) { client } else { none },
  }
}

pub fn Room.rejoin(edit self, client: ClientId, ticket: Ticket) fails Refused {
  claim if fails { identical(self, old self) }
  claim if succeeds {
    @players == (old @players).with_item_at(ticket.seat, Player {
      ..(old @players)[ticket.seat],
      presence: :here(client),
    })
  }

  @spend_allowance(ticket.seat)
  @set_presence(ticket.seat, :here(client))
  @announce("* {@players[ticket.seat].name} is back.")
  if @game() is none { return }
  @show(ticket.seat, :board)
  @prompt(ticket.seat)
}
