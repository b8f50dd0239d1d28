import tasks

fn Lobby.type_line(edit self, edit tx: Tx, id: ClientId, line: Str) {
  @run(edit tx, id, command.parse(line) else panic("it's a command"))
}

test "when the rooms run out, the game that was deserted first makes way" {
  var state = Lobby {}, tx = Tx.for_test()
  for number in 0..=max_rooms {
    id = state.arrive(edit tx, "ann")
    for line in ["join r{number}", "bot", "start"] { state.type_line(edit tx, id, line) }

    if number > 0 { state.disconnect(edit tx, id) }
    _ = tasks.sleep(1ms)
  }

  expect state.rooms.size() == max_rooms
  expect state.rooms.has("r0") and not state.rooms.has("r1") and state.rooms.has("r2")
  expect state.room_list().ends_with("and 1950 more")
}

test "a client that stops reading is dropped, and the others still hear everything" {
  var state = Lobby {}, tx = Tx.for_test()
  (ann, bob) = (state.arrive(edit tx, "ann"), state.arrive(edit tx, "bob"))
  for id in [ann, bob] { state.type_line(edit tx, id, "join floe") }

  message = "brr".repeat(80)
  for _ in 0..300 {
    state.type_line(edit tx, ann, "say {message}")
    expect state.take_outbox(ann).text.ends_with("<ann> {message}\n")
  }

  outbox = state.take_outbox(bob)
  expect outbox.is_last and outbox.text.ends_with("You fell too far behind.\n")
  expect outbox.text.size < max_outbox_size + 100
}
