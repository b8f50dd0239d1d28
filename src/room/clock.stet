// How long a room waits for a move, or for anyone to come back.
part of room

const away_turn_time = 15s
const deserted_game_time = 30m

pub fn Room.deserted_since(self) -> MonotonicTime? {
  if @is_deserted() { @waiting_since } else { none }
}

pub fn Room.is_overdue(self, now: MonotonicTime, turn_time: Duration) -> Bool {
  // While anyone is waiting, no turn lasts longer than `turn_time`, or 15 s for one who is cut off.
  claim if @game() is some(current) and not @is_deserted() {
    is_away = @players.get(current.awaited())?.presence == :away
    result == (now - @waiting_since >= turn_time or (is_away and now - @waiting_since >= 15s))
  }

  if @game() is none { return false }
  now - @waiting_since
    >= if @is_deserted() {
      deserted_game_time
    } else if @players[@playing().awaited()].presence is :away {
      min(away_turn_time, turn_time)
    } else {
      turn_time
    }
}

// If the awaited player's time is up, they pass, or refuse the offer or the counter.
// A deserted game is given up.
pub fn Room.keep_time(edit self, now: MonotonicTime, turn_time: Duration) {
  claim if not (old self).is_overdue(now, turn_time) { identical(self, old self) }
  claim if (old self).is_overdue(now, turn_time) and not (old self).is_deserted() {
    Game.play returned _
  }

  // Only that one turn is taken from a person who may yet act.
  claim before Room.play_automatic_move(room, seat, _) {
    room.players.get(seat)?.presence is some(:bot | :gone) or not Game.play called
  }

  // The agreement that they were too late to make is remembered, and others' closed deals stay.
  claim @game() is none or every seat in 0..max_players {
    @closed_deals()[seat]
      == if Game.play called and old @game() is some(was) and was.awaited() == seat {
        was.agreement()
      } else {
        (old @closed_deals())[seat]
      }
  }

  if not @is_overdue(now, turn_time) { return }
  if @is_deserted() {
    @sitting = none
    return @players.clear()
  }

  edit current = @sitting else panic("a game is being played")
  current.note_out_of_time()
  seat = @playing().awaited()
  @announce("* {@players[seat].name} is out of time.")
  @play_automatic_move(seat, @playing().default_action())
  @move_on()
}
