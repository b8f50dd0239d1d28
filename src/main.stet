// huddle --listen HOST:PORT [--turn-time 2m]
//
// Serves A Turn in the Wind to players who connect with a plain line-by-line client.

import cli
import net
import shared_state
import tasks
import server/listener
import ./code { Code }
import ./game { Game }
import ./lobby { Lobby, Shared }
import ./room { Room }
import ./sitting { Sitting }
import ./talk

// Warmth leaves a game only in a view. Each of these three has a claim about whose view it takes.
claim never uses Game.view except [Room.show, Room.action_for, Room.bot_action]

// A code gets a seat, with its warmth and its moves. This one claims to tell only the seat's
// holder.
claim never uses Code.expose except [Room.give_code]

// Birds move only in Game.play. A person's move reaches it by one path, and the server's by
// another.
claim never uses Game.play except [Sitting.play_typed, Sitting.play_automatic]

// Each step of a person's move has a claim that it's the one that they typed, for their own seat.
claim never uses Sitting.play_typed except [Room.play_typed_move]
claim never uses Room.play_typed_move except [Room.run]

// Each step of the server's move has a claim about whose seat it plays for, or when.
claim never uses Sitting.play_automatic except [Room.play_automatic_move]
claim never uses Room.play_automatic_move except [Room.move_on, Room.keep_time]
claim never uses Room.keep_time except [Lobby.keep_time]

// Each step between a connection and its room is behind a claim that it's for the right client.
claim never uses talk.handle_line except [talk.handle_connection]
claim never uses Lobby.run except [talk.handle_line]
claim never uses Lobby.take_outbox except [talk.handle_connection]
claim never uses Room.run except [Lobby.run]
claim never uses Lobby.rejoin except [Lobby.run, Lobby.arrive_by_code]
claim never uses Room.rejoin except [Lobby.rejoin]
claim never uses Room.leave except [Lobby.run, Room.lose_connection]
claim never uses Room.lose_connection except [Lobby.disconnect]
claim never uses Room.take_notices except [Lobby.change_room]

type TurnTime = Duration where it >= 1s

data Options is cli.Cli {
  listen: net.Address,       // where players connect
  turn_time: TurnTime = 2m,  // how long a player has for a turn, or to answer a swap
}

// The exit code is 2 for a bad option, and 1 for any other failure.
fn main() {
  Options { listen: address, turn_time } = cli.read<Options>("huddle")
  with Shared = lobby.new() {
    has_listened = listener.serve(
      address.host,
      address.port,
      talk.options,
      port => Console.line("listening on {address.line_with_port(port)}"),
      connection => talk.handle_connection(edit connection, turn_time),
      talk.send_goodbye,
      background: () => keep_time(turn_time),
    )
    if not has_listened { tasks.quit(1) }
  }
}

// Each room has a change of its own, so that a panic in one doesn't stop the others' clocks.
fn keep_time(turn_time: Duration) {
  while tasks.sleep(1s) is :woke {
    for name in shared_state.read(Shared, state => state.overdue_rooms(turn_time)) {
      tasks.isolated(() => {
        shared_state.change(Shared, (state, tx) => state.keep_time(edit tx, name, turn_time))
      }) catch stop {
        Log.line("couldn't time a room's turn: {stop}")
      }
    }
  }
}
