// The state that all connections share: the rooms, who is connected, and what each client has yet
// to be sent.
import shared_state { SharedState, Table, Tx, Visitor }
import tasks
import ./command { Command, Name, Refused }
import ./help
import ./room { Room, Ticket }

pub const max_clients = 1000
const max_rooms = 2 * max_clients
const max_rooms_listed = 50
const max_outbox_size = 64 << 10  // A client that falls further behind than this is disconnected.
const wrong_code = "No seat has that code. The game may be over."
const output_added = tasks.Notify.new()

pub shared port Shared = SharedState<Lobby>

// Names a connection. An id is never used again.
pub type ClientId = distinct Int

// What a client has yet to be sent. If `is_last` is set, its connection ends after that.
pub data Outbox { text: Text = "", is_last: Bool = false }

data Client { name: Name, room: Name? = none, outbox: Outbox = Outbox {} }

pub type Lobby {
  clients: Table<ClientId, Client> = Table(),
  rooms: Table<Name, Room> = Table(),
  arrivals: Int = 0,
}
  // Ids come from this count, so a newcomer never gets another client's id, and with it their seat.
  claim every method { @arrivals >= old @arrivals }

fn Lobby.visit_tables(edit self, edit visitor: Visitor) {
  @clients.visit(edit visitor)
  @rooms.visit(edit visitor)
}

pub fn new() -> SharedState<Lobby> { shared_state.new(Lobby {}, Lobby.visit_tables) }

// What a client's task waits on for more output.
pub fn output_key(id: ClientId) -> tasks.Notify { output_added.derive(Int(id)) }

pub fn Lobby.has_output(self, id: ClientId) -> Bool { @clients.at(id).outbox.text != "" }

pub fn Lobby.take_outbox(edit self, id: ClientId) -> Outbox {
  claim (old @clients).get(id)?.outbox == result

  replace(edit @clients.at_to_edit(id).outbox, Outbox {})
}

pub fn Lobby.tell(edit self, edit tx: Tx, id: ClientId, text: Str) {
  claim every other: ClientId {
    if other != id { @clients.get(other) == (old @clients).get(other) }
  }

  edit outbox = @clients.at_to_edit(id).outbox
  if outbox.is_last { return }
  outbox.is_last = outbox.text.size + text.size > max_outbox_size
  outbox.text.add(if outbox.is_last { "You fell too far behind.\n" } else { "{text}\n" })
  tx.wake_all(output_key(id))
}

fn Lobby.dismiss(edit self, edit tx: Tx, id: ClientId, text: Str) {
  @tell(edit tx, id, text)
  @clients.at_to_edit(id).outbox.is_last = true
}

fn Lobby.next_id(edit self) -> ClientId {
  @arrivals += 1
  ClientId(@arrivals)
}

pub fn Lobby.arrive(edit self, edit tx: Tx, name: Name) -> ClientId {
  claim Int(result) == @arrivals and @arrivals == old @arrivals + 1

  id = @next_id()
  @clients.put(id, Client { name })
  @tell(edit tx, id, "Welcome, {name}. Type rules to learn the game, or help for the commands.")
  @tell(edit tx, id, "To play, type join and any name for a room, as in: join floe")
  id
}

// A client that begins by rejoining has no welcome. If it's refused for any reason, it never
// arrives, and so has no outbox to be told in. Failing leaves it to talk.stet to tell it and close.
pub fn Lobby.arrive_by_code(edit self, edit tx: Tx, room_name: Name, code: Str) -> ClientId
    fails Refused {
  claim if succeeds { Int(result) == @arrivals and @arrivals == old @arrivals + 1 }
  claim before Lobby.rejoin(_, _, client, _, guess) {
    Int(client) == old @arrivals + 1 and guess == code
  }

  id = @next_id()
  @rejoin(edit tx, id, room_name, code) catch WrongCode(_) { fail Refused { reason: wrong_code } }
  id
}

pub fn Lobby.disconnect(edit self, edit tx: Tx, id: ClientId) {
  claim before Room.lose_connection(_, client) { client == id }

  if @clients.get(id)?.room is some(room_name) {
    @change_room(edit tx, room_name, (edit room) => room.lose_connection(id))
  }

  @clients.remove(id)
}

pub fn Lobby.run(edit self, edit tx: Tx, id: ClientId, request: Command) fails Refused {
  // A command is carried out at most once, and for the client who sent it.
  claim Room.run.calls.size <= 1
  claim before Room.run(_, client, order) { client == id and request == :in_room(order) }
  claim before Room.join(_, client, _) { client == id }
  claim before Room.leave(_, client) { client == id }
  claim before Lobby.rejoin(_, _, client, _, guess) {
    client == id and request is :rejoin(_, code) and guess == code
  }

  if @clients.at(id).outbox.is_last { return }  // It was dismissed while this line was arriving.
  match request {
    :help => @tell(edit tx, id, help.commands)
    :rules => @tell(edit tx, id, help.rules)
    :rooms => @tell(edit tx, id, @room_list())
    :join(room_name) => @join(edit tx, id, room_name)
    :rejoin(room_name, code) => {
      @check_is_free(id)

      // A wrong code ends the connection here too. Failing wouldn't, for a client that has arrived.
      @rejoin(edit tx, id, room_name, code) catch WrongCode(_) { @dismiss(edit tx, id, wrong_code) }
    }
    :in_room(order) => @change_room(edit tx, @room_of(id), (edit room) => room.run(id, order))
    :leave => {
      @leave(edit tx, id)
      @tell(edit tx, id, "You left the room.")
    }
    :quit => {
      if @clients.at(id).room is not none { @leave(edit tx, id) }
      @dismiss(edit tx, id, "Goodbye.")
    }
  }
}

pub fn Lobby.overdue_rooms(self, turn_time: Duration) -> List<Name> {
  now = Clock.monotonic()
  @rooms.keys_where((_, room) => room.is_overdue(now, turn_time))
}

pub fn Lobby.keep_time(edit self, edit tx: Tx, room_name: Name, turn_time: Duration) {
  claim before Room.keep_time(_, now, allowed) {
    allowed == turn_time and last Clock.monotonic returned time and time == now
  }

  if not @rooms.has(room_name) { return }  // It may have closed since it was found to be overdue.
  @change_room(edit tx, room_name, (edit room) => room.keep_time(Clock.monotonic(), turn_time))
}

fn Lobby.room_of(self, id: ClientId) -> Name fails Refused {
  @clients.at(id).room else fail Refused { reason: "You aren't in a room. Type: join ROOM" }
}

// Every change to a room goes through here, so that its players hear of it.
fn Lobby.change_room<E>(edit self, edit tx: Tx, room_name: Name, change: fn(edit Room) fails E) {
  claim before Lobby.tell(_, _, id, text) {
    last Room.take_notices returned notices
      and any notice in notices { notice.to == id and notice.text == text }
  }

  edit room = @rooms.at_to_edit(room_name)
  change(edit room)
  notices = room.take_notices()
  if room.is_finished() { @rooms.remove(room_name) }
  for notice in notices { @tell(edit tx, notice.to, notice.text) }
}

fn Lobby.join(edit self, edit tx: Tx, id: ClientId, room_name: Name) fails Refused {
  @check_is_free(id)
  if not @rooms.has(room_name) { @open_room(room_name) }
  player_name = @clients.at(id).name
  @change_room(edit tx, room_name, (edit room) => room.join(id, player_name))
  @clients.at_to_edit(id).room = room_name
}

fn Lobby.check_is_free(self, id: ClientId) fails Refused {
  if @clients.at(id).room is not none { fail Refused { reason: "Leave this room first." } }
}

// Deserted games can't shut new players out, since the oldest one makes way.
fn Lobby.open_room(edit self, room_name: Name) {
  if @rooms.size() >= max_rooms {
    deserted = @rooms.keys().filter_map(key => (try @rooms.at(key).deserted_since(), copy key))
    (_, oldest) = deserted.min() else panic("there are more rooms than clients")
    @rooms.remove(oldest)
  }

  @rooms.put(room_name, Room(room_name))
}

type WrongCode {}

// Gives a client the seat that has this code. One that gave no name takes the seat's.
fn Lobby.rejoin(edit self, edit tx: Tx, id: ClientId, room_name: Name, code: Str)
    fails WrongCode | Refused {
  claim before Room.rejoin(room, client, ticket) {
    client == id
      and last Room.check_code(checked, guess) returned found
      and guess == code
      and found == ticket
      and identical(checked, room)
  }

  ticket = @rooms.get(room_name)?.check_code(code) else fail WrongCode {}
  if not @clients.has(id) { @clients.put(id, Client { name: ticket.name }) }
  @change_room(edit tx, room_name, (edit room) => room.rejoin(id, ticket))
  @clients.at_to_edit(id).room = room_name

  // The server may not have noticed yet that the old connection is dead.
  if ticket.holder is some(holder) {
    @dismiss(edit tx, holder, "You have rejoined on another connection.")
    @clients.at_to_edit(holder).room = none
  }
}

fn Lobby.leave(edit self, edit tx: Tx, id: ClientId) fails Refused {
  @change_room(edit tx, @room_of(id), (edit room) => room.leave(id))
  @clients.at_to_edit(id).room = none
}

fn Lobby.room_list(self) -> Text {
  if @rooms.is_empty() { return "There are no rooms. To make one, type: join ROOM" }
  names = @rooms.keys().sorted()
  var lines =
    names.first_items(max_rooms_listed).map(name => "  {name}: {@rooms.at(name).summary()}")
  if names.size > max_rooms_listed { lines.push("  and {names.size - max_rooms_listed} more") }
  lines.join("\n")
}
