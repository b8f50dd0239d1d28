import random
import tasks
import unicode
import ./screens { codes_in, flocks_revealed, own_letter, rejoin_line }

fn Lobby.type_line(edit self, edit tx: Tx, id: ClientId, line: Str) {
  @run(edit tx, id, command.parse(line) else panic("it's a command"))
}

test "when the rooms run out, the game that was deserted first makes way" {
  var state = Lobby {}, tx = Tx.for_test()
  for number in 0..=max_rooms {
    id = state.arrive(edit tx, "ann")
    for line in ["join r{number}", "bot", "start"] { state.type_line(edit tx, id, line) }

    if number > 0 { state.disconnect(edit tx, id) }
    _ = tasks.sleep(1ms)
  }

  expect state.rooms.size() == max_rooms
  expect state.rooms.has("r0") and not state.rooms.has("r1") and state.rooms.has("r2")
  expect state.room_list().ends_with("and 1950 more")
}

test "a client that stops reading is dropped, and the others still hear everything" {
  var state = Lobby {}, tx = Tx.for_test()
  (ann, bob) = (state.arrive(edit tx, "ann"), state.arrive(edit tx, "bob"))
  for id in [ann, bob] { state.type_line(edit tx, id, "join floe") }

  message = "z".repeat(240)
  heard = "<ann> {message[..74]}\n".repeat(3) + "<ann> {message[222..]}\n"
  for _ in 0..300 {
    state.type_line(edit tx, ann, "say {message}")
    expect state.take_outbox(ann).text.ends_with(heard)
    _ = tasks.sleep(100ms)
  }

  outbox = state.take_outbox(bob)
  expect outbox.is_last and outbox.text.ends_with("You fell too far behind.\n")
  expect outbox.text.size < max_outbox_size + 100
}

test "a connection whose seat was taken over can't act for it, and hears no more of it" {
  var state = Lobby {}, tx = Tx.for_test()
  (first, second) = (state.arrive(edit tx, "ann"), state.arrive(edit tx, "ann"))
  for line in ["join floe", "bot", "start"] { state.type_line(edit tx, first, line) }

  state.type_line(edit tx, second, "rejoin floe {codes_in(state.take_outbox(first).text)[0]}")
  _ = state.take_outbox(second)
  state.type_line(edit tx, first, each("pass", "look", "leave", "join berg"))
  expect not state.has_output(second) and state.rooms.size() == 1

  state.type_line(edit tx, second, "pass")
  expect state.take_outbox(first)
    == Outbox { text: "You have rejoined on another connection.\n", is_last: true }
  expect state.take_outbox(second).text.starts_with("ann stands still.")
  state.disconnect(edit tx, first)
  expect not state.has_output(second)
}

test "a seat that's out of allowance keeps its holder, and silences nobody else" {
  var state = Lobby {}, tx = Tx.for_test()
  (ann, bob) = (state.arrive(edit tx, "ann"), state.arrive(edit tx, "bob"))
  for id in [ann, bob] { state.type_line(edit tx, id, "join floe") }

  state.type_line(edit tx, bob, "start")
  rejoin = "rejoin floe {codes_in(state.take_outbox(bob).text)[0]}"
  for _ in 0..59 { state.type_line(edit tx, bob, "say brr") }

  second = state.arrive(edit tx, "bob")
  expect state.type_line(edit tx, second, rejoin) fails Refused { .. }
  expect state.type_line(edit tx, bob, "say brr") fails Refused { .. }
  state.type_line(edit tx, ann, "say hush")
  expect state.take_outbox(bob).text.ends_with("<ann> hush\n")

  _ = tasks.sleep(100ms)
  state.type_line(edit tx, second, rejoin)
  expect state.take_outbox(second).text.contains("* bob is back.")
}

type Piece = blank | letter | word | accented | wide | unbreakable_blank

test "each row of talk on an 80-column screen names its speaker, and no word is lost" (
  runs: [(Piece, u8); 5],
  name_size: u8,
) {
  var message = "hi"
  for (piece, count) in runs {
    text = match piece {
      :blank => " "
      :letter => "x"
      :word => "brr "
      :accented => "é"
      :wide => "寒"
      :unbreakable_blank => "\u{a0}"
    }

    message.add(text.repeat(count % 100))
  }

  said = message.first_bytes(252)
  name = Name("n".repeat(1 + name_size % 16))
  var state = Lobby {}, tx = Tx.for_test()
  (ann, speaker) = (state.arrive(edit tx, "ann"), state.arrive(edit tx, name))
  for id in [ann, speaker] { state.type_line(edit tx, id, "join floe") }

  _ = state.take_outbox(ann)
  state.type_line(edit tx, speaker, "say {said}")
  rows = state.take_outbox(ann).text.lines().map(row => copy row)
  expect rows.all(row => unicode.display_width(row) <= 80 and row.starts_with("<{name}> "))
  expect rows.map(row => row[name.size + 3..]).join("").replace(" ", "") == said.replace(" ", "")
}

type Antic = join | rejoin | say | bot | start | pass | look | leave

// No time passes here. Each of the three other seats may have a burst of about 60 lines, each
// arrival has its departure, and a game's first turns take under 100.
test "what others can make a player hear is limited, however many connections they use" (
  antics: [Antic; 4],
  has_begun: Bool,
) {
  var state = Lobby {}, tx = Tx.for_test(), code = "0", heard = 0
  (ann, bob) = (state.arrive(edit tx, "ann"), state.arrive(edit tx, "bob"))
  for id in [ann, bob] { state.type_line(edit tx, id, "join floe") }

  if has_begun {
    state.type_line(edit tx, bob, "start")
    code = codes_in(state.take_outbox(bob).text)[0]
  }

  for _ in 0..300 {
    visitor = state.arrive(edit tx, "cy")
    for antic in antics {
      line = match antic {
        :join => "join floe"
        :rejoin => "rejoin floe {code}"
        :say => "say brr"
        else => antic.name
      }

      state.type_line(edit tx, visitor, line) catch _ {}
    }

    if codes_in(state.take_outbox(visitor).text) is [given] { code = given }
    state.disconnect(edit tx, visitor)
    heard += state.take_outbox(ann).text.count("\n")
  }

  expect heard <= 3 * 60 * 2 + 100
}

const lines: List<Text> = [
  "join a", "join b", "bot", "start", "start", "pass", "pass", "pass", "no", "no", "look", "score",
  "rooms",
]

fn random_bird(edit rng: random.Rng) -> Text {
  "{["a", "b", "c"][rng.below(3)]}{rng.between(0, 4)}"
}

fn random_deal(edit rng: random.Rng) -> Text {
  terms = ["", "", "pay 1", "get 1", "pay 10", "get 11", "pay 0"][rng.below(7)]
  "{random_bird(edit rng)} {random_bird(edit rng)} {terms}"
}

fn random_line(edit rng: random.Rng, codes: [Text]) -> Text {
  match rng.below(100) {
    0 => "leave"
    1..=3 => rng.choice(codes) else "rejoin a 0"
    4..=9 => "moves {random_bird(edit rng)}"
    10..=29 => "move {random_bird(edit rng)} {rng.between(0, 20)}"
    30..=49 => "swap {random_deal(edit rng)}"
    50..=54 => "counter {random_deal(edit rng)}"
    else => rng.choice(lines) else panic("there are lines")
  }
}

test "nothing panics or leaks, whatever players type and however they come and go" (seed: u32) {
  var state = Lobby {}, tx = Tx.for_test(), rng = random.new(seed), codes = List<Text>()
  names: List<Name> = ["ann", "bob", "cy"]
  var ids = names.map(name => state.arrive(edit tx, name))

  // The letter of the flock that each client plays, and of the one that each rejoin line gets.
  var letters: [u8?; 3] = [none; 3], letters_by_line = Map<Text, u8>()
  for _ in 0..400 {
    (who, line) = (rng.below(ids.size), random_line(edit rng, codes))
    {
      state.type_line(edit tx, ids[who], line)
      if letters_by_line.get(line) is some(letter) { letters[who] = letter }
    } catch _ {}

    if rng.below(20) == 0 {
      _ = tasks.sleep(1m)
      for name in state.overdue_rooms(1m) { state.keep_time(edit tx, name, 1m) }
    }

    for at, name in names {
      outbox = state.take_outbox(ids[at])
      if own_letter(outbox.text) is some(letter) {
        letters[at] = letter
        letters_by_line[rejoin_line(outbox.text)] = letter
        codes.push(rejoin_line(outbox.text))
      }

      expect flocks_revealed(outbox.text).bytes.all(letter => letter == letters[at])
      if outbox.is_last or rng.below(200) == 0 {
        state.disconnect(edit tx, ids[at])
        ids[at] = state.arrive(edit tx, name)
        letters[at] = none
      }
    }
  }

  for id in ids { state.disconnect(edit tx, id) }

  _ = tasks.sleep(30m)
  for name in state.overdue_rooms(1m) { state.keep_time(edit tx, name, 1m) }

  expect state.rooms.is_empty() and state.clients.is_empty()
}
