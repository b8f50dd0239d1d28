// Fills the built server with as many players as it allows, and has each play a whole game against
// three bots, all at once. The program's path is in PROGRAM, and a free port is in PORT.
import exec
import net
import settings

const max_clients = 1000

// Reads until the text has arrived, and returns all that came.
fn read_until(client: net.Conn, text: Str) -> Text {
  var received = ""
  while not received.contains(text) {
    received.add((client.next() else panic("the server closed the connection")).utf8_lossy())
  }

  received
}

fn main() {
  program = Env.get("PROGRAM") else panic("PROGRAM isn't set")
  port = settings.port("PORT") else panic("PORT isn't set")
  command = exec.any_program(program, ["--listen", "127.0.0.1:{port}"])
  :started(server) = exec.start(command, exec.Start { output: :pipe, error: :inherit })
    else panic("the server didn't start")
  if Exec.stream(server, :output)?.next() is none { panic("the server didn't start") }

  var clients = List<net.Conn>()
  for number in 0..max_clients {
    client = net.connect("127.0.0.1", port)
    client.add("ann\njoin r{number}\nbot\nbot\nbot\nstart\n".bytes)
    _ = read_until(client, "Round 1 of 12")
    clients.push(client)
  }

  _ = read_until(net.connect("127.0.0.1", port), "The server is full.")

  // A player has 12 turns, and three bots ask for 18 swaps at most.
  for client in clients { client.add("no\npass\n".repeat(30).bytes) }
  for client in clients { _ = read_until(client, "To play again") }

  if exec.stop(server, :term, 10s) is not :exited(0) { panic("the server didn't stop cleanly") }
}
