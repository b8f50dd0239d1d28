// Handles one connection: it passes each line to the lobby, and sends what the lobby has for it.
import net
import rate_limit { Bucket, BucketLimit }
import shared_state
import tasks
import server/listener
import ./command { Refused }
import ./game { max_players }
import ./lobby { ClientId, Lobby, Shared }

const max_line_size = 256
const time_for_name = 1m

// Faster than anyone types, but too slow for one connection to flood others or keep the server
// busy.
const pace = BucketLimit { n: 10, per: 1s, burst: 50 }

pub const options: listener.Options = listener.Options {
  max_connections: lobby.max_clients,
  files_per_connection: 0,
  memory_per_connection: 160 << 10,  // a full outbox, and another that's being sent
  shutdown_timeout: 4s,
  limits: tasks.Limits { cpu: :per_slice(10s), memory: 4 << 20 },
}

// However the connection ends, even in a panic, its Session is dropped, and that runs the cleanup.
unique type Session { id: ClientId } cleanup disconnect(id)

fn disconnect(id: ClientId) {
  shared_state.change(Shared, (state, tx) => state.disconnect(edit tx, id))
}

pub fn handle_connection(edit connection: listener.Connection, turn_time: Duration) {
  // A connection acts as the client that it arrived as, and takes only that client's outbox.
  claim before Lobby.run(_, _, id, _) { has_arrived_as(id) }
  claim before Lobby.take_outbox(_, id) { has_arrived_as(id) }

  // It handles only the line that has just arrived, and only once.
  claim before handle_line(_, line) {
    last next_line returned some(typed)
      and typed == line
      and handle_line.calls.size < next_line.calls.size
  }

  connection.send("A TURN IN THE WIND\nWhat is your name?\n")
  connection.mark_idle()

  first_line = tasks.limit_waits(time_for_name, () => connection.read_line(max_line_size))

  // A bad first line closes the connection, since the client may be speaking some other protocol.
  session = Session {
    id: arrive(first_line.utf8_lossy()) catch refused {
      return connection.send("{refused.reason}\n")
    },
  }

  connection.idle_timeout = silence_allowed(turn_time)
  var allowance = Bucket.full(pace, Clock.monotonic())
  loop {
    outbox = shared_state.change(Shared, (state, _) => state.take_outbox(session.id))
    connection.send(outbox.text)
    if outbox.is_last { return }

    connection.mark_idle()
    line = next_line(edit connection, session.id) else continue
    while allowance.try_take(pace, Clock.monotonic()) is :wait(delay) {
      connection.flush()
      if tasks.sleep(delay) is not :woke { return }
    }

    handle_line(session.id, line)
  }
}

spec fn has_arrived_as(id: ClientId) -> Bool {
  Lobby.arrive returned id or Lobby.arrive_by_code returned id
}

// The first line is a name, or the `rejoin` that a player was told to come back with.
fn arrive(first_line: Str) -> ClientId fails Refused {
  if command.parse(first_line) is some(:rejoin(room, code)) {
    return shared_state.change(Shared, (state, tx) => state.arrive_by_code(edit tx, room, code))
  }

  name = command.parse_name(first_line.trim())
    else fail Refused { reason: "A name is 1 to {command.max_name_size} letters or digits." }
  shared_state.change(Shared, (state, tx) => state.arrive(edit tx, name))
}

// A player may be waiting for friends, or for nearly two rounds, in which each turn may wait for
// an offer, a counter and an answer.
fn silence_allowed(turn_time: Duration) -> Duration { max(1h, turn_time * (2 * max_players * 3)) }

// Returns none if there's something to send first.
fn next_line(edit connection: listener.Connection, id: ClientId) -> Text? {
  line = connection.read_line_or(
    max_line_size,
    lobby.output_key(id),
    () => shared_state.read(Shared, state => state.has_output(id)),
  ) catch :too_long {
    // A long speech shouldn't cost a player their game.
    connection.skip_line()
    tell(id, "That line is too long. The limit is {max_line_size} bytes.")
    return ""
  }

  (try line).utf8_lossy()
}

fn handle_line(id: ClientId, line: Str) {
  claim before Lobby.run(_, _, _, request) { command.parse(line) == request }

  // A change that isn't committed is run again, so this counts changes and not runs.
  claim before Lobby.run(_, _, _, _) { not shared_state.change called }

  if line.is_blank() { return }
  request = command.parse(line) else return tell(id, "That isn't a command. For a list, type: help")
  shared_state.change(Shared, (state, tx) => {
    claim Lobby.run.calls.size <= 1

    state.run(edit tx, id, request)
  }) catch refused {
    tell(id, refused.reason)
  }
}

fn tell(id: ClientId, text: Str) {
  shared_state.change(Shared, (state, tx) => state.tell(edit tx, id, text))
}

// The listener calls this whenever a connection ends, unless handle_connection returned normally.
pub fn send_goodbye(socket: net.Conn, reason: listener.EndReason) {
  match reason {
    :full => _ = Net.write(socket, "The server is full.\n")
    :draining => _ = Net.write(socket, "The server is shutting down.\n")
    :idle => _ = Net.write(socket, "You were silent for too long.\n")
    :too_long => _ = Net.write(socket, "That line is too long.\n")
    :stopped(_) | :closed | :aborted => {}
  }
}
