// What a room tells its players, and who is told it.
part of room

// Something for one client to be sent.
pub data Notice { to: ClientId, text: Text }

pub fn Room.take_notices(edit self) -> List<Notice> {
  claim result == old @notices and @notices.is_empty()

  replace(edit @notices, [])
}

fn Room.tell(edit self, seat: Int, text: Str) {
  if @players[seat].presence is :here(client) { @notices.push(Notice { to: client, text }) }
}

// The text is on its way to whoever has that seat, if they're connected, and to nobody else.
spec fn has_told(before: Room, after: Room, seat: Int, text: [u8]) -> Bool {
  if before.players.get(seat)?.presence is some(:here(client)) {
    after.notices.size == before.notices.size + 1
      and before.notices.is_prefix_of(after.notices)
      and after.notices[before.notices.size].to == client
      and after.notices[before.notices.size].text == text
  } else {
    after.notices == before.notices
  }
}

fn Room.announce(edit self, text: Str) {
  for seat in 0..@players.size { @tell(seat, text) }
}

// The only way that anything drawn from a view reaches a player. main.stet rules out the others.
fn Room.show(edit self, seat: Seat, screen: Screen) {
  claim old @game() is some(current)
    and has_told(old self, self, seat, draw(current.view(seat), (old self).names(), screen))
  claim old @sitting is some(was)
    and @sitting is some(now)
    and now.last_boards
      == if screen is :board {
        was.last_boards.with_item_at(seat, board_of(now.game))
      } else {
        was.last_boards
      }

  @tell(seat, draw(@playing().view(seat), @names(), screen))
  if screen is :board and edit @sitting is some(current) { current.note_board(seat) }
}

// Tells everyone what a move did, and what the wind did if it ended the round.
fn Room.announce_outcome(edit self, actor: Seat, outcome: Outcome) {
  claim identical(@sitting, old @sitting)

  for listener in 0..@players.size {
    @show(Seat(listener), :deed(actor, outcome.deed))
    if outcome.gust is some(gust) { @show(Seat(listener), :gust(gust)) }
  }
}

fn Room.prompt(edit self, seat: Seat) {
  awaited = @playing().awaited()
  if seat == awaited {
    @show(seat, :prompt)
  } else {
    @tell(seat, "Waiting for {@players[awaited].name}.")
  }
}
