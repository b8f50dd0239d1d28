import random
import ./drawings { block, drawn, marked }

// Three players in a steady west gale. Each has one row of the block: birds 0 to 3, 4 to 7 or 8
// to 11.
fn three_rows(warmth: Size = 50) -> Game {
  Game {
    player_count: 3,
    huddle: drawn(block),
    birds: List.filled_by(bird_count, id => Bird { owner: id / 4, warmth }),
    fish: [10, 10, 10],
    winds: List.filled(round_count, Wind { from: :west, strength: :gale }),
  }
}

// Two players in a steady west breeze, with six birds each, for other modules' tests.
pub fn game_for_two(huddle: Huddle, warmths: [Size]) -> Game {
  Game {
    player_count: 2,
    huddle,
    birds: List.filled_by(bird_count, id => Bird { owner: id / 6, warmth: warmths[id] }),
    fish: [10, 10],
    winds: List.filled(round_count, Wind { from: :west, strength: :breeze }),
  }
}

pub data RoundEnd { game: Game, gust: Gust }

// Makes the move, has any offer agreed to, and has everyone stand still until the wind blows.
pub fn play_out_round(take game: Game, action: Action) -> RoundEnd fails Refusal {
  var outcome = game.play(game.awaited(), action)
  loop {
    if outcome.gust is some(gust) { return RoundEnd { game, gust } }
    outcome = game.play(game.awaited(), game.agreement() else :pass)
  }
}

fn Game.wait_out_turn(edit self) -> Outcome { @play(@awaited(), @default_action()) }

test "everyone is dealt as many birds, and as much warmth" (player_count: PlayerCount, seed: u32) {
  var rng = random.new(seed)
  game = deal(player_count, edit rng)
  for seat in 0..player_count {
    flock = game.birds.filter(bird => bird.owner == seat)
    expect flock.size * player_count == bird_count
    expect flock.sum(bird => bird.warmth) == flock.size * average_warmth
    expect flock.all(bird => 41 <= bird.warmth <= 89 and bird.turns_in_the_wind == 0)
  }
}

test "nobody starts with two more birds in the middle than another" (
  player_count: PlayerCount,
  seed: u32,
) {
  var rng = random.new(seed)
  seen = deal(player_count, edit rng).view(0)
  cells = seen.huddle.cells
  in_the_middle = List.filled_by(player_count, seat => {
    seen.flock(Seat(seat)).count(bird => cells.count(cell => cell.touches(cells[bird])) == 6)
  })

  expect in_the_middle.sum() == 3
  expect in_the_middle.all(one => in_the_middle.all(other => one - other <= 1))
}

test "someone who works out the seed of the huddle and the storm still doesn't know any warmth" {
  games = List.filled_by(10, _ => {
    var rng = random.new(7)
    deal(2, edit rng)
  })

  expect games.all(game => game.huddle == games[0].huddle and game.winds == games[0].winds)
  expect games.all(game => games.count(other => other.birds == game.birds) == 1)
}

test "each round begins one seat further on, and twelve rounds end the game" {
  var game = three_rows(), order = List<Int>()
  while not game.is_over() {
    order.push(game.awaited())
    _ = game.wait_out_turn()
  }

  expect order.size == 36 and order[..10] == [0, 1, 2, 1, 2, 0, 2, 0, 1, 0]
  expect game.play(0, :pass) fails :game_over
}

test "a player moves only their own birds, and only in their turn" {
  var game = three_rows()
  lee = marked(block, '4')
  expect game.play(1, :shuffle(4, lee)) fails :not_your_turn
  expect game.play(0, :shuffle(4, lee)) fails :not_your_bird
  expect game.play(0, :swap(4, 0, 0)) fails :not_your_bird
  expect game.play(0, :swap(0, each(0, 2, 5), 0)) fails :not_neighbors
  expect game.play(0, each(Action.decline, :counter(1, 5, 0))) fails :nothing_to_answer
  expect game.play(0, :shuffle(0, lee)).deed == :shuffled(0, 7)
  expect game.huddle.cells[0] == lee and game.awaited() == 1
}

test "a swap waits for the other owner to name the same two birds" {
  var game = three_rows()
  expect game.play(0, :swap(1, 5, 0)).deed == :asked(Offer { asker: 1, asked: 5 })
  expect game.play(each(0, 2), each(Action.swap(5, 1, 0), :decline)) fails :not_your_turn
  expect game.play(
    1,
    each(Action.swap(5, 2, 0), :swap(4, 1, 0), :swap(1, 5, 0), :pass),
  ) fails :answer_first
  expect game.huddle == drawn(block)

  expect game.play(1, :swap(5, 1, 0)).deed is :swapped(_)
  expect game.huddle.cells[1] == marked(block, 'f') and game.huddle.cells[5] == marked(block, 'b')
  expect game.turn == 1  // Answering didn't use up seat 1's own turn.
}

test "a refused swap uses up the turn" {
  var game = three_rows()
  _ = game.play(0, :swap(1, 5, 0))
  expect game.wait_out_turn().deed is :declined(_)
  expect game.huddle == drawn(block) and game.turn == 1 and game.offer is none
}

test "two birds of one owner swap at once" {
  var game = three_rows()
  expect game.play(0, :swap(0, 1, 0)).deed is :swapped(_)
  expect game.huddle.cells[0] == marked(block, 'b') and game.awaited() == 1
}

test "a price is paid by the side that was named, as the birds swap" {
  var game = three_rows()
  price: Price = each(-10, -1, 3, 10)
  _ = game.play(0, :swap(1, 5, price))
  expect game.play(1, :swap(5, 1, each(0, price, 1 - price, 4))) fails :other_terms
  expect game.fish == [10, 10, 10]

  _ = game.play(1, :swap(5, 1, -price))
  expect game.fish == [10 - price, 10 + price, 10] and game.huddle.cells[1] == marked(block, 'f')
}

test "a price goes up to what its payer has now" {
  var game = Game { ..three_rows(), fish: [2, 0, 28] }
  expect game.play(0, :swap(1, 5, each(3, -1))) fails :too_few_fish
  _ = game.play(0, :swap(1, 5, 2))
  _ = game.play(1, :decline)
  expect game.fish == [2, 0, 28]
  expect game.play(1, :swap(5, 9, -28)).deed is :asked(_)
}

test "a counter replaces the offer, once, and only the first asker's turn is used up" {
  var game = three_rows()
  _ = game.play(0, :swap(1, 5, 0))
  expect game.play(each(0, 2), :counter(5, 1, -4)) fails :not_your_turn
  expect game.play(
    1,
    each(Action.counter(5, 2, -4), :counter(4, 1, -4), :counter(1, 5, 4)),
  ) fails :other_birds
  expect game.play(1, :counter(5, 1, 0)) fails :same_terms
  expect game.play(1, :counter(5, 1, each(11, -11))) fails :too_few_fish

  _ = game.play(1, :counter(5, 1, -4))
  expect game.play(1, :swap(5, 1, 0)) fails :not_your_turn
  expect game.play(0, :swap(1, 5, 0)) fails :other_terms
  expect game.play(0, :counter(1, 5, 2)) fails :already_countered

  is_agreed = each(true, false)
  _ = game.play(0, if is_agreed { :swap(1, 5, 4) } else { :decline })
  expect game.fish == if is_agreed { [6, 14, 10] } else { [10, 10, 10] }
  expect (game.huddle != drawn(block)) == is_agreed
  expect game.offer is none and game.turn == 1
}

test "the wind takes warmth and eggs, and then the huddle creeps downwind" {
  var game = three_rows(warmth: 9)
  expect game.wait_out_turn().gust is none and game.wait_out_turn().gust is none
  expect game.wait_out_turn().gust?.lost_eggs == [0, 8]
  expect game.birds.map(bird => bird.warmth) == [0, 5, 5, 4, 1, 7, 9, 7, 0, 5, 5, 3]
  expect game.birds.map(bird => bird.turns_in_the_wind) == [0, 0, 0, 0, 1, 0, 0, 0, 0, 0, 0, 0]
  expect game.huddle.drift == Cell { column: 1, row: 0 }

  // An egg is only lost once, and its bird can still move.
  _ = game.play(1, :pass)
  _ = game.play(2, :pass)
  expect game.play(0, :shuffle(0, marked(block, '4'))).gust?.lost_eggs == [1, 3, 4, 11]
}

test "a player sees their own warmth, everyone's eggs, and two rounds of wind" {
  var game = three_rows()
  game.birds[0].warmth = 0
  seen = game.view(1)
  expect seen.birds.filter_map(bird => bird.warmth) == [50, 50, 50, 50]
  expect seen.flock(1) == [4, 5, 6, 7] and seen.birds[4].warmth == 50
  expect not seen.birds[0].has_egg and seen.birds[1].has_egg
  expect seen.forecast.size == 2
}

test "no answer to any action gives away another player's warmth" (seed: u32) {
  var rng = random.new(seed), one = three_rows(warmth: 300), other = three_rows(warmth: 300)
  for id in 4..bird_count { other.birds[id].warmth += rng.below(100) }

  for _ in 0..100 {
    seat = one.awaited()
    bird = rng.choice(one.view(seat).flock(seat)) else panic("a player has birds")
    action: Action = match (rng.below(4), one.offer) {
      (0, _) => :shuffle(bird, rng.choice(one.huddle.rim()) else panic("a huddle has a rim"))
      (1, none) => :swap(bird, rng.below(bird_count), rng.between(-2, 2))
      (1, some(offer)) => :swap(offer.asked, offer.asker, -offer.price)
      (2, some(offer)) => :counter(offer.asked, offer.asker, rng.between(-2, 2))
      else => one.default_action()
    }

    expect one.answer_to(seat, action) == other.answer_to(seat, action)
    expect one.view(0) == other.view(0)
  }
}

test "a lost egg doesn't tell how much warmth its bird had left" {
  var one = three_rows(), other = three_rows()
  (one.birds[0].warmth, one.birds[8].warmth) = (12, 9)  // just what the wind is about to take
  (other.birds[0].warmth, other.birds[8].warmth) = (each(1, 5, 11), each(1, 8))
  for _ in 0..3 { expect one.wait_out_turn() == other.wait_out_turn() }

  expect one.view(1) == other.view(1) and not one.view(1).birds[0].has_egg
}
