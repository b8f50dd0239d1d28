// A room, where a few players gather, talk and play one game after another. This file has its
// state, the rules that all of its parts keep, and the commands that it takes.
part room/seating, room/rejoining, room/turns, room/clock, room/notices

import random
import rate_limit { Bucket, BucketLimit }
import ./board
import ./bot
import ./code { Code }
import ./command { Move, Name, Refused, RoomCommand }
import ./game { Action, Game, Outcome, PlayerCount, Seat, max_players }
import ./lobby { ClientId }
import ./meaning
import ./screens { Screen, draw }
import ./sitting { LastBoard, Sitting }
import ./story

// A player who is `away` has lost their connection in a game, and may come back. The birds of one
// who is `gone` stand still for the rest of it.
type Presence = here(ClientId) | away | gone | bot

// Only `code` gets a seat back. Anyone can give any name, and a seat shows its birds' warmth.
type Player { name: Text, presence: Presence, code: Code? = none }

// A player's position in `players` is their seat. `sitting` is none between games. `notices`
// collects what players have to be told, until the lobby delivers it. `waiting_since` is when the
// awaited player was prompted, or when the room was deserted. `allowances` has one for each seat,
// whoever is in it.
pub type Room {
  name: Name,
  players: List<Player> = [],
  sitting: Sitting? = none,
  notices: List<Notice> = [],
  waiting_since: MonotonicTime,
  allowances: [Bucket; max_players],
}
  // While a game lasts, nobody changes seats, and only a ticket lets anyone take one over.
  claim every method except [rejoin, set_presence] {
    if old @game() is not none and @game() is not none { has_no_newcomer(old @players, @players) }
  }

  // Nor is anyone counted as cut off or gone, except by these, for their own client.
  claim every method except [rejoin, leave, lose_connection, set_presence] {
    if old @game() is not none and @game() is not none { @players == old @players }
  }

  // Without a move, a game stays just as it is, unless it's deserted and given up.
  claim every method {
    if old @game() is some(was) and not was.is_over() {
      Game.play returned _
        or identical(@game(), old @game())
        or (@game() is none and (old self).is_deserted())
    }
  }

  // Nobody can buy time. While anyone is waiting, the turn's clock restarts only after a move.
  claim every method except [move_on, wait_for] {
    if old @game() is not none and not (old self).is_deserted() and not @is_deserted() {
      @waiting_since == old @waiting_since or Game.play returned _
    }
  }

  // Nor does anyone inherit a clock that's running down. After a move, it's set afresh.
  claim every method except [play_automatic_move] {
    @game() is none
      or Game.play never returned _
      or (last Clock.monotonic returned now and @waiting_since == now)
  }

  // A game begins with no closed deals, and only a typed move or the clock changes them. So
  // rejoining doesn't, and nor does a bot's move.
  claim every method except [run, play_typed_move, keep_time] {
    @game() is none or @closed_deals() == old @closed_deals()
  }

  // A room comes to rest waiting for a person, with everyone's board up to date. `set_presence` and
  // `play_automatic_move` are private steps on the way there, and their callers do the rest.
  claim every method except [set_presence, play_automatic_move] {
    if (old self).is_live() { @is_live() }
  }

  claim every method except [set_presence, play_automatic_move] {
    if (old self).are_boards_current() { @are_boards_current() }
  }

spec fn Room.closed_deals(self) -> [Action?; max_players] {
  @sitting?.closed_deals else [none; max_players]
}

// Spots are numbered from where the birds stand. So while a game waits, each connected player's
// last board has to be of this round, with the birds where they are.
spec fn Room.are_boards_current(self) -> Bool {
  current = @sitting else return true
  every seat in 0..max_players {
    if @players.get(seat)?.presence is some(:here(_)) {
      current.last_boards[seat] == board_of(current.game)
    }
  }
}

spec fn board_of(current: Game) -> LastBoard {
  LastBoard { round: current.round, cells: current.cells() }
}

// A room never waits on a game that's over, for a bot, or for a player who has gone.
spec fn Room.is_live(self) -> Bool {
  current = @game() else return true
  not current.is_over() and @players.get(current.awaited())?.presence is some(:here(_) | :away)
}

spec fn has_no_newcomer(before: [Player], after: [Player]) -> Bool {
  after.size == before.size and every seat in 0..after.size {
    (after[seat].presence == before[seat].presence or after[seat].presence is :away | :gone)
      and (after[seat].code == before[seat].code or after[seat].code is none)
  }
}

pub fn Room.new(name: Name) -> Room {
  now = Clock.monotonic()
  Room { name, waiting_since: now, allowances: [Bucket.full(seat_pace, now); max_players] }
}

pub fn Room.is_finished(self) -> Bool {
  not @players.any(player => player.presence is :here(_) | :away)
}

fn Room.is_deserted(self) -> Bool {
  claim result == every player in @players { player.presence is not :here(_) }

  not @players.any(player => player.presence is :here(_))
}

pub fn Room.summary(self) -> Text {
  "{@names().join(", ")} ({if @game() is none { "waiting to start" } else { "playing" }})"
}

fn Room.game(self) -> read Game? { @sitting?.game }

fn Room.playing(self) -> read Game { @game() else panic("a game is being played") }

fn Room.names(self) -> List<Text> { @players.map(player => copy player.name) }

pub fn Room.run(edit self, client: ClientId, order: RoomCommand) fails Refused {
  claim before Room.play_typed_move(_, mover, move) { mover == client and order == :play(move) }
  claim Room.play_typed_move.calls.size <= 1
  claim if succeeds and order is :play(_) { Room.play_typed_move returned _ }
  claim if fails { identical(self, old self) }

  // No command but a move changes the closed deals.
  claim order is :play(_) or @closed_deals() == old @closed_deals()

  // A try changes nothing, not even the turn's clock. In a game, it has one answer, for its sender.
  claim if order is :trial(_, _) {
    identical(self, Room { ..old self, notices: @notices }) and succeeds == (@game() is not none)
  }

  claim if succeeds and order is :trial(_, _) {
    @notices.size == (old @notices).size + 1
      and (old @notices).is_prefix_of(@notices)
      and @notices[@notices.size - 1].to == client
  }

  seat = @seat_of(client)
  if @game() is none and order is :look | :score | :moves(_) | :trial(_, _) | :play(_) {
    fail Refused { reason: "The game hasn't begun. Type: start" }
  }

  match order {
    :say(message) => {
      @spend_allowance(seat)
      @announce(story.speech(@players[seat].name, message))
    }
    :add_bot => @add_bot()
    :start => @start()
    :look => {
      @show(seat, :board)
      @prompt(seat)
    }
    :score => @show(seat, :standings)
    :moves(bird) => @show(seat, :moves(bird))
    :trial(bird, spot) => @show(seat, :trial(bird, spot))
    :play(move) => @play_typed_move(client, move)
  }
}
