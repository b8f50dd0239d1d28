// One game in a room, with what the room remembers of it for each seat. A new game has a new
// Sitting, so nothing carries over from the last.
import ./game { Action, Game, Outcome, Refusal, Seat, max_players }
import ./hex { Cell }

// The round and the birds' places, as a board showed them.
pub data LastBoard { round: Size, cells: List<Cell> }

// Agreeing and offering are the same line, so an agreement that's repeated or late would offer the
// deal afresh. To catch that, `closed_deals` has a line that each seat is to be warned of. A deal
// is remembered when its player agrees to it, or runs out of time to answer. It's forgotten when
// they're warned, or when they next move or run out of time.
pub type Sitting {
  pub readonly game: Game,
  pub readonly last_boards: [LastBoard?; max_players] = [none, none, none, none],
  pub readonly closed_deals: [Action?; max_players] = [none; max_players],
}
  claim every method except [play_typed, note_out_of_time] { @closed_deals == old @closed_deals }

pub fn Sitting.new(take dealt: Game) -> Sitting { Sitting { game: dealt } }

// The warning isn't a Refusal, since failing would undo forgetting the deal.
pub type TypedResult = played(Outcome) | deal_is_over

// Makes a move that a person typed, unless it would offer their closed deal afresh.
pub fn Sitting.play_typed(edit self, seat: Seat, action: Action) -> TypedResult fails Refusal {
  claim before Game.play(_, actor, played) {
    actor == seat and played == action and not Game.play called
  }

  claim (succeeds and result is :deal_is_over) == (old self).reopens_deal(seat, action)
  claim if succeeds { (result is :played(_)) == (Game.play returned _) }

  // Nobody is put a new offer in the words of its sender's closed deal.
  claim every Game.play returned outcome {
    if outcome.deed is :asked(offer) and not offer.is_counter {
      (old @closed_deals)[seat] != :swap(offer.asker, offer.asked, offer.price)
    }
  }

  // An agreement is remembered. Any other move, or the warning, forgets the last one.
  claim if succeeds {
    @closed_deals[seat] == if (old @game).agreement() == action { some(action) } else { none }
  }

  if @reopens_deal(seat, action) {
    @closed_deals[seat] = none
    return :deal_is_over
  }

  is_agreement = @game.agreement() == action
  outcome = @game.play(seat, action)
  @closed_deals[seat] = if is_agreement { action } else { none }
  :played(outcome)
}

pub fn Sitting.reopens_deal(self, seat: Seat, action: Action) -> Bool {
  @game.awaited() == seat and @game.agreement() is none and @closed_deals[seat] == action
}

// Remembers the agreement that the awaited player was too late to make. If they had no offer to
// answer, their last deal is forgotten.
pub fn Sitting.note_out_of_time(edit self) { @closed_deals[@game.awaited()] = @game.agreement() }

// Makes a move that the server chose.
pub fn Sitting.play_automatic(edit self, seat: Seat, action: Action) -> Outcome {
  claim before Game.play(_, actor, played) { actor == seat and played == action }

  @game.play(seat, action) catch _ { panic("the server's own moves are legal") }
}

pub fn Sitting.note_board(edit self, seat: Seat) {
  @last_boards[seat] = LastBoard { round: @game.round, cells: @game.cells() }
}

pub fn Sitting.has_current_board(self, seat: Seat) -> Bool {
  @last_boards[seat] is some(last) and last.round == @game.round and last.cells == @game.cells()
}
