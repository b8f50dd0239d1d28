// The state that all connections share: who is connected, and what each has yet to be sent.
import shared_state { SharedState, Table, Tx, Visitor }
import tasks
import ./command { Command, Name }

pub const max_clients = 1000
const max_outbox_size = 64 << 10  // A client that falls further behind than this is disconnected.
const output_added = tasks.Notify.new()

pub shared port Shared = SharedState<Lobby>

// Names a connection. An id is never used again.
pub type ClientId = distinct Int

// What a client has yet to be sent. If `is_last` is set, its connection ends after that.
pub data Outbox { text: Text = "", is_last: Bool = false }

data Client { name: Name, outbox: Outbox = Outbox {} }

pub type Lobby { clients: Table<ClientId, Client> = Table(), arrivals: Int = 0 }

fn Lobby.visit_tables(edit self, edit visitor: Visitor) { @clients.visit(edit visitor) }

pub fn new() -> SharedState<Lobby> { shared_state.new(Lobby {}, Lobby.visit_tables) }

// What a client's task waits on for more output.
pub fn output_key(id: ClientId) -> tasks.Notify { output_added.derive(Int(id)) }

pub fn Lobby.has_output(self, id: ClientId) -> Bool { @clients.at(id).outbox.text != "" }

pub fn Lobby.take_outbox(edit self, id: ClientId) -> Outbox {
  replace(edit @clients.at_to_edit(id).outbox, Outbox {})
}

pub fn Lobby.tell(edit self, edit tx: Tx, id: ClientId, text: Str) {
  edit outbox = @clients.at_to_edit(id).outbox
  if outbox.is_last { return }
  outbox.is_last = outbox.text.size + text.size > max_outbox_size
  outbox.text.add(if outbox.is_last { "You fell too far behind.\n" } else { "{text}\n" })
  tx.wake_all(output_key(id))
}

fn Lobby.dismiss(edit self, edit tx: Tx, id: ClientId, text: Str) {
  @tell(edit tx, id, text)
  @clients.at_to_edit(id).outbox.is_last = true
}

pub fn Lobby.arrive(edit self, edit tx: Tx, name: Name) -> ClientId {
  @arrivals += 1
  id = ClientId(@arrivals)
  @clients.put(id, Client { name })
  @tell(edit tx, id, "Welcome, {name}.")
  id
}

pub fn Lobby.disconnect(edit self, id: ClientId) { @clients.remove(id) }

pub fn Lobby.run(edit self, edit tx: Tx, id: ClientId, request: Command) {
  match request {
    :quit => @dismiss(edit tx, id, "Goodbye.")
  }
}
