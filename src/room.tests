// These tests put a room in a known position, which a whole server's random deal doesn't allow.
import tasks
import ./command
import ./drawings { drawn, opening }
import ./game { game_for_two, play_out_round }
import ./huddle { BirdId }
import ./screens { agreeing_line, board_count, gives_loss, map_in }
import ./sitting { with_game }
import ./view { View }

const ann = ClientId(1)
const bob = ClientId(2)

// It's ann's turn in round 1, with a breeze from the west. A bird has 41 warmth unless it's listed.
fn room_with(warmths: [(Str, Int)] = []) -> Room {
  var all = List.filled(12, Size(41))
  for (name, warmth) in warmths { all[6 * (name[0] - 'A') + (name[1] - '1')] = Size(warmth) }

  var room = Room("floe")
  room.players = [
    Player { name: "ann", presence: :here(ann) },
    Player { name: "bob", presence: :here(bob) },
  ]
  room.sitting = Sitting(game_for_two(drawn(opening), all))
  room.move_on()
  _ = room.take_notices()
  room
}

// Starts a game in which the first `people` seats are those of the clients with the same numbers,
// and the rest are bots'. What they're sent is left in the room.
fn started(player_count: PlayerCount, people: Int) -> Room {
  var room = Room("floe")
  for seat in 0..people { room.join(ClientId(seat), "p{seat}") }
  for _ in people..player_count { room.run(ClientId(0), :add_bot) }

  room.run(ClientId(0), :start)
  room
}

// Returns the notices that a line gives rise to, with any refusal as one for its sender.
fn Room.type_line(edit self, client: ClientId, line: Str) -> List<Notice> {
  some(:in_room(order)) = command.parse(line) else panic("it's a command for a room")
  @run(client, order) catch refused { return [Notice { to: client, text: refused.reason }] }
  @take_notices()
}

// Returns the answer to a line, which must be all that anyone is sent, and change nothing.
fn Room.ask(self, client: ClientId, line: Str) -> Text {
  var after = self
  [notice] = after.type_line(client, line) else panic("there's just one answer")
  expect notice.to == client
  expect after.game() == @game() and after.waiting_since == @waiting_since
  notice.text
}

fn Room.run_out_of_time(edit self) -> List<Notice> {
  @keep_time(@waiting_since + 2m, 2m)
  @take_notices()
}

// Cuts the player off if they're connected, and otherwise brings them back.
fn Room.come_or_go(edit self, seat: Int) {
  if @players[seat].presence is :here(client) { return @lose_connection(client) }
  own = @players[seat].code else panic("a person has a code")
  @rejoin(ClientId(seat), @check_code(own.expose()) else panic("it's their code")) catch _ {}
}

// Returns all that the notices have for one client.
fn sent_to(client: ClientId, notices: [Notice]) -> Text {
  notices.filter(notice => notice.to == client).map(notice => copy notice.text).join("\n")
}

fn prompt_for(seen: View) -> Text { story.prompt(seen, ["a", "b", "c", "d"]) }

// A line that the awaited player might type. It may be against the rules.
fn random_move(seen: View, edit rng: random.Rng) -> Text {
  terms = ["", " pay 1", " get 1", " get 9"][rng.below(4)]
  if seen.offer is some(offer) {
    birds = "{board.bird_name(seen, offer.asked)} {board.bird_name(seen, offer.asker)}"
    return match rng.below(4) {
      0 => "no"
      1 => "counter {birds}{terms}"
      else => agreeing_line(prompt_for(seen))
    }
  }

  mine = rng.choice(seen.flock(seen.seat)) else panic("a player has birds")
  name = board.bird_name(seen, mine)
  match rng.below(12) {
    0 => "pass"
    1..=2 => "move {name} {rng.between(1, 20)}"
    else => "swap {name} {board.bird_name(seen, rng.below(12))}{terms}"
  }
}

const a4_to_7 = """
  If A4 shuffles to spot 7:
    A2 loses 6, not 3
    A3 loses 1, not 2
    A4 loses 5, not 6
    B1 loses 4, not 2
    B3 loses 2, not 3
    B6 loses 8, not 7
  """

test "either player can try a shuffle, and the board shows those losses once it's made" {
  var room = room_with()
  expect room.ask(ann, "try A4 7") == a4_to_7
  expect room.ask(bob, "try a4 7") == a4_to_7

  expect room.type_line(ann, "look")[0].text.ends_with("""
                   1     2     3     4
         -->   15   [A4]  [A2]  [B5]    5~
      -->   14   [B6]  [B1]~ [B2]  [B3]    6
         -->   13   [A5]  [A1]  [A3]    7
            -->   12   [A6]  [B4]    8~
                     11~   10     9

      Warmth, and the loss that's coming:
      A1 41-0   A2 41-3   A3 41-2   A4 41-6   A5 41-5   A6 41-6    ann (you)
      B1 ??-2   B2 ??-0   B3 ??-3   B4 ??-4   B5 ??-4   B6 ??-7    bob
      Fish: ann 10, bob 10
    """)
  _ = room.type_line(ann, "move A4 7")
  expect room.type_line(ann, "look")[0].text.ends_with("""
      A1 41-0   A2 41-6   A3 41-1   A4 41-5   A5 41-5   A6 41-6    ann (you)
      B1 ??-4   B2 ??-0   B3 ??-2   B4 ??-4   B5 ??-4   B6 ??-8    bob
      Fish: ann 10, bob 10
    """)
}

test "a try leaves out the birds that have no egg" {
  expect room_with([("A2", 0), ("B1", 0)]).ask(ann, "try A4 7")
    == a4_to_7.replace("\n  A2 loses 6, not 3", "").replace("\n  B1 loses 4, not 2", "")
  expect room_with([("A2", 0), ("A3", 0), ("A4", 0), ("B1", 0), ("B3", 0), ("B6", 0)])
      .ask(ann, "try A4 7")
    == "If A4 shuffles to spot 7:\n  No loss changes."
}

test "a try gives whole losses, however little warmth is left" {
  (a2, a4) = each((7, 5), (3, 7))
  expect room_with([("A2", a2), ("A4", a4)]).ask(ann, "try A4 7") == a4_to_7
}

test "a try warns a player of the eggs of theirs that it costs or saves" {
  expect room_with([("A2", each(4, 6)), ("A4", 6)]).ask(ann, "try A4 7")
    == a4_to_7
      .replace("A2 loses 6, not 3", "A2 loses 6, not 3, which costs its egg")
      .replace("A4 loses 5, not 6", "A4 loses 5, not 6, which saves its egg")
}

test "a player is warned of their own eggs when they try another player's shuffle" {
  expect room_with([("A2", 6), ("B1", 3), ("B3", 3)]).ask(bob, "try A4 7")
    == a4_to_7
      .replace("B1 loses 4, not 2", "B1 loses 4, not 2, which costs its egg")
      .replace("B3 loses 2, not 3", "B3 loses 2, not 3, which saves its egg")
}

test "a try tells nobody how much warmth another player's birds have" {
  warmth = each(1..10)
  expect room_with([("A2", warmth), ("A4", warmth)]).ask(bob, "try A4 7") == a4_to_7
  expect room_with([("B1", warmth), ("B3", warmth)]).ask(ann, "try A4 7") == a4_to_7
}

test "an offer stands while its answerer tries a shuffle" {
  var room = room_with()
  _ = room.type_line(ann, "swap A5 B6 pay 2")
  expect room.ask(bob, "try B3 13") == """
    If B3 shuffles to spot 13:
      A3 loses 3, not 2
      A5 loses 2, not 5
      B2 loses 1, not 0
      B3 loses 8, not 3
      B5 loses 5, not 4
      B6 loses 5, not 7
    """
  _ = room.type_line(bob, "try B3 13")
  expect room.type_line(bob, "swap B6 A5 get 2")[0].text
    == "bob agrees, and A5 and B6 change places.\nann pays bob 2 fish."
}

test "a shuffle that can't be made is refused as its owner's move would be" {
  (words, reason) = each(
    ("A1 7", "That bird has no way there. For the spots that it can reach: moves BIRD"),
    ("A4 16", "There's no such spot. Type: look"),
    ("A4 0", "There's no such spot. Type: look"),
    ("A4 {Int.min_value()}", "There's no such spot. Type: look"),
    ("C1 7", "There's no such bird. Type: look"),
    ("C1 16", "There's no such spot. Type: look"),
  )
  room = room_with()
  expect room.ask(ann, "move {words}") == reason
  expect room.ask(each(ann, bob), "try {words}") == reason
}

test "a try says when the huddle would split" {
  var room = room_with()
  room.sitting = Sitting(game_for_two(drawn("a b c d e f g h i j k l"), List.filled(12, Size(41))))
  expect room.ask(each(ann, bob), "try A2 1") == "That bird can't leave, or the huddle would split."
}

test "moves says only that the huddle would split, whether or not the bird has its egg" {
  var room = room_with(), warmths = List.filled(12, Size(41))
  warmths[1] = each(41, 0)
  room.sitting = Sitting(game_for_two(drawn("a b c d e f g h i j k l"), warmths))
  expect room.ask(ann, "moves A2") == "A2 can't shuffle: the huddle would split."
}

test "moves points to try, unless the bird has nowhere to go" {
  room = room_with()
  expect room.ask(ann, "moves a4").ends_with("\nTo see who else it affects: try A4 SPOT")
  expect room.ask(ann, "moves A1") == "A1 can't shuffle: it's hemmed in."
}

// Works out the answer to a try by playing the round out, with the shuffle and without it.
fn played_out(current: Game, watcher: Seat, mover: BirdId, spot: Int) -> Text {
  seen = current.view(watcher)
  to = seen.huddle.rim()[spot - 1]
  moved = (play_out_round(current, :shuffle(mover, to)).gust) catch reason {
    return story.refusal(reason)
  }

  stood = play_out_round(current, :pass).gust
  var rows = List<Text>()
  for bird in 0..12 {
    if not seen.birds[bird].has_egg or moved.losses[bird] == stood.losses[bird] { continue }
    (is_lost, was_lost) = (moved.lost_eggs.has(bird), stood.lost_eggs.has(bird))
    var row = "  {board.bird_name(seen, bird)} loses {moved.losses[bird]}, not {stood.losses[bird]}"
    if seen.birds[bird].owner == watcher and is_lost != was_lost {
      row.add(", which {if is_lost { "costs" } else { "saves" }} its egg")
    }

    rows.push(row)
  }

  if rows.is_empty() { rows.push("  No loss changes.") }
  "If {board.bird_name(seen, mover)} shuffles to spot {spot}:\n{rows.sorted().join("\n")}"
}

test "all through a game, a try foretells what the wind then does" (
  player_count: PlayerCount,
  seed: u32,
) {
  var rng = random.new(seed), room = started(player_count, people: player_count)
  _ = room.take_notices()
  while room.game() is some(current) {
    (seat, watcher) = (current.awaited(), Seat(rng.below(player_count)))
    seen = current.view(seat)
    mover = rng.choice(seen.flock(seat)) else panic("a player has birds")
    spot = rng.between(1, seen.huddle.rim().size)
    words = "{board.bird_name(seen, mover)} {spot}"
    answer = room.ask(ClientId(watcher), "try {words}")
    expect answer == played_out(current, watcher, mover, spot)
    expect answer.lines().all(line => line.size <= 80)
    _ = room.type_line(
      ClientId(seat),
      if answer.starts_with("If") { "move {words}" } else { "pass" },
    )
  }
}

const deal_is_over = "That deal is over. To offer it afresh, type it again."

// The line gets just the warning, and leaves the game and its clock as they were. Typed again, it's
// an offer.
fn Room.expect_warning(edit self, client: ClientId, line: Str) {
  before = copy self
  expect @type_line(client, line) == [Notice { to: client, text: deal_is_over }]
  expect @game() == before.game() and @waiting_since == before.waiting_since
  @expect_offer(client, line)
}

fn Room.expect_offer(edit self, client: ClientId, line: Str) {
  expect @type_line(client, line)[0].text.starts_with("bob asks ann to swap B6 and A5.")
}

test "an agreement that's sent twice is refused once, and other terms are an offer at once" {
  var room = room_with()
  _ = room.type_line(ann, "swap A5 B6 get 2")
  _ = room.type_line(bob, "swap B6 A5 pay 2")
  expect room.playing().view(0).fish == [12, 8]
  if each(true, false) {
    room.expect_warning(bob, "swap B6 A5 pay 2")
  } else {
    room.expect_offer(bob, "swap B6 A5 {each("pay 1", "get 2", "")}")
  }
}

test "an agreement that's late is refused, but only on the next turn" {
  var room = room_with()
  _ = room.type_line(ann, "swap A5 B6 get 2")
  _ = room.run_out_of_time()
  expect room.playing().view(0).fish == [10, 10] and room.playing().view(0).huddle == drawn(opening)
  if each(true, false) { return room.expect_warning(bob, "swap B6 A5 pay 2") }
  _ = room.type_line(bob, "pass")
  room.expect_offer(bob, "swap B6 A5 pay 2")
}

test "the warning outlasts a line that's refused, and comes before a lack of fish" {
  var room = room_with()
  _ = room.type_line(ann, "swap A5 B6 get 10")
  _ = room.type_line(bob, "swap B6 A5 pay 10")
  expect room.ask(bob, "move B6 99") == "There's no such spot. Type: look"
  expect room.type_line(bob, "swap B6 A5 pay 10") == [Notice { to: bob, text: deal_is_over }]
  expect room.ask(bob, "swap B6 A5 pay 10") == "Whoever would pay doesn't have that many fish."
  expect room.playing().view(0).fish == [20, 0]
}

test "a turn that runs out of time uses up the warning" {
  var room = room_with()
  _ = room.type_line(ann, "swap A5 B6 get 2")
  for _ in 0..2 { _ = room.run_out_of_time() }

  expect room.playing().view(0).round == 1
  room.expect_offer(bob, "swap B6 A5 pay 2")
}

test "a deal that was refused in time can be offered back at once" {
  var room = room_with()
  _ = room.type_line(ann, "swap A5 B6 get 2")
  _ = room.type_line(bob, "no")
  room.expect_offer(bob, "swap B6 A5 pay 2")
}

test "an agreement to a counter that's sent twice is refused in the next round" {
  var room = room_with()
  _ = room.type_line(ann, "pass")
  _ = room.type_line(bob, "swap B6 A5")
  _ = room.type_line(ann, "counter A5 B6 get 3")
  _ = room.type_line(bob, "swap B6 A5 pay 3")
  expect room.playing().view(0).round == 1 and room.playing().view(0).fish == [13, 7]
  room.expect_warning(bob, "swap B6 A5 pay 3")
}

// `line` agrees to the last offer or counter that was put to a person.
data LastDeal { line: Text = "", is_owed_warning: Bool = false }

test "in any game, just those lines that repeat a deal that's over are warned of, and once" (
  player_count: PlayerCount,
  seed: u32,
) {
  var rng = random.new(seed)
  people = rng.between(1, player_count)
  var room = started(player_count, people), deals = List.filled(people, LastDeal {})
  while room.game() is not none {
    current = copy room.playing()
    seat = current.awaited()
    seen = current.view(seat)
    is_answering = seen.offer is not none
    if is_answering {
      deals[seat] = LastDeal { line: agreeing_line(prompt_for(seen)) }
    }

    someone = rng.below(people)
    if rng.below(8) == 0 {
      for _ in 0..2 { room.come_or_go(someone) }
      _ = tasks.sleep(1s)
    }

    _ = room.take_notices()
    if someone != seat and deals[someone].line != "" {
      expect room.ask(ClientId(someone), deals[someone].line) == "It isn't your turn."
    }

    if rng.below(12) == 0 {
      _ = room.run_out_of_time()
      deals[seat].is_owed_warning = is_answering
      continue
    }

    is_repeat = deals[seat].line != "" and rng.below(4) == 0
    line = if is_repeat { copy deals[seat].line } else { random_move(seen, edit rng) }
    waiting_since = room.waiting_since
    notices = room.type_line(ClientId(seat), line)
    if deals[seat].is_owed_warning and line == deals[seat].line {
      expect notices == [Notice { to: ClientId(seat), text: deal_is_over }]
      expect room.game() == current and room.waiting_since == waiting_since
      deals[seat].is_owed_warning = false
    } else {
      expect notices[0].text != deal_is_over
      if room.game() != current {
        deals[seat].is_owed_warning = is_answering and line == deals[seat].line
      }
    }
  }
}

test "a new game has no deals that are over" {
  var room = room_with()
  _ = room.type_line(ann, "swap A5 B6 get 2")
  _ = room.type_line(bob, "swap B6 A5 pay 2")
  room.sitting = none
  _ = room.type_line(ann, "start")
  room.sitting = with_game(room.sitting else panic("it has begun"), room_with().playing())
  _ = room.type_line(ann, "pass")
  room.expect_offer(bob, "swap B6 A5 pay 2")
}

test "agreeing to the same terms a second time isn't refused if they're on offer again" {
  var room = room_with()
  _ = room.type_line(ann, "pass")
  for _ in 0..2 {
    _ = room.type_line(bob, "swap B6 A5 pay 1")
    expect room.type_line(ann, "swap A5 B6 get 1")[0].text.starts_with("ann agrees")
  }
}

test "whoever moves a bird is sent the new board before they wait" {
  var room = room_with()
  notices = room.type_line(ann, each("move A4 7", "swap A4 A2"))
  expect sent_to(ann, notices).cut('\n').1 == sent_to(ann, room.type_line(ann, "look"))
  expect sent_to(ann, notices).ends_with("\nWaiting for bob.")
  expect sent_to(bob, notices).cut('\n').1 == sent_to(bob, room.type_line(bob, "look"))
}

test "a player who waits is sent no board if no bird has moved" {
  var room = room_with()
  notices = room.type_line(ann, each("pass", "swap A5 B6"))
  expect board_count(sent_to(ann, notices)) == 0 and board_count(sent_to(bob, notices)) == 1
}

test "in any game, each player's last board has the spots as they are, and none is sent needlessly" (
  player_count: PlayerCount,
  seed: u32,
) {
  var rng = random.new(seed)
  people = rng.between(1, player_count)
  var room = started(player_count, people), maps = List.filled(people, Text())
  var notices = room.take_notices(), has_moved_on = true
  while room.game() is not none and not room.is_finished() {
    current = copy room.playing()
    awaited = current.awaited()
    for seat in 0..people {
      :here(client) = room.players[seat].presence else {
        maps[seat] = ""
        continue
      }

      map = map_in(board.show(current.view(Seat(seat)), room.names()))
      own = notices.filter(notice => notice.to == client).map(notice => copy notice.text)
      is_due = maps[seat] != map or (has_moved_on and seat == awaited)
      expect own.count(text => board_count(text) > 0) == if is_due { 1 } else { 0 }
      if is_due { expect map_in(own[own.size - 2]) == map }
      maps[seat] = map
    }

    someone = rng.below(people)
    match (rng.below(100), room.players[someone].presence, room.players[awaited].presence) {
      (0, :here(client), _) => room.leave(client)
      (1..=5, :here(_) | :away, _) => room.come_or_go(someone)
      (10.., _, :here(client)) =>
        room.notices = room.type_line(client, random_move(current.view(awaited), edit rng))
      else => if not room.is_deserted() { room.keep_time(room.waiting_since + 2m, 2m) }
    }

    notices = room.take_notices()
    has_moved_on = room.game() != current
  }
}

test "moves lists the spots of a bird with no egg, and gives it no losses" {
  room = room_with([("A4", 0), ("A1", 0)])
  client = each(ann, bob)
  expect room.ask(client, "moves A4") == """
    A4 has no egg, and loses nothing anywhere. It can reach these spots:
      2 3 4 5 6 7 8 9 10 11 12 13 14 15
    To see who else it affects: try A4 SPOT
    """
  expect room.ask(client, "moves A1") == "A1 can't shuffle: it's hemmed in."
  expect room.ask(client, "moves A2").starts_with("A2 loses 3 where it stands. It would lose\n")
}

test "no screen gives a loss for a bird with no egg, and moves has just the spots that it can reach" (
  has_eggs: [Bool; 12],
  seed: u32,
) {
  var rng = random.new(seed), room = room_with()
  room.sitting = Sitting(
    game_for_two(drawn(opening), has_eggs.map(has_egg => Size(if has_egg { 41 } else { 0 })))
  )
  for _ in 0..30 {
    seen = (room.game() else break).view(room.playing().awaited())
    bird = BirdId(rng.below(12))
    (name, asker) = (board.bird_name(seen, bird), [ann, bob][rng.below(2)])
    listing = room.ask(asker, "moves {name}")
    tries = List.filled_by(seen.huddle.rim().size, at => room.ask(asker, "try {name} {at + 1}"))
    reachable =
      List.filled_by(tries.size, at => at + 1).filter(spot => tries[spot - 1].starts_with("If"))
    if not reachable.is_empty() {
      expect gives_loss(listing, name) == seen.birds[bird].has_egg
      if not seen.birds[bird].has_egg {
        expect listing.lines()[1] == "  {reachable.map(spot => "{spot}").join(" ")}"
      }
    }

    played = room.type_line([ann, bob][seen.seat], random_move(seen, edit rng))
    screens = "{tries.join("\n")}\n{sent_to(asker, played)}"
    for other in 0..12 {
      if not seen.birds[other].has_egg {
        expect not gives_loss(screens, board.bird_name(seen, other))
      }
    }
  }
}
