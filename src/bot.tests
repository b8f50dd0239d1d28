import clock { FakeRandom }
import random
import ./drawings { block, drawn }
import ./game { PlayerCount }
import ./view { SeenBird }
import ./weather { Wind }

// Plays a whole game. The first `idlers` seats do nothing, and the rest are bots. An illegal move
// fails the test.
fn play_out(player_count: PlayerCount, seed: Int, idlers: Int) -> View {
  var rng = random.new(seed)
  var played = with Random = FakeRandom { seed: rng.next() } { game.deal(player_count, edit rng) }
  while not played.is_over() {
    seat = played.awaited()
    _ = played.play(
      seat,
      if seat < idlers { played.default_action() } else { choose(played.view(seat)) },
    )
  }

  played.view(0)
}

test "the colony's bonus takes effort, and is within reach" {
  player_count: PlayerCount = each(2, 3, 4)
  var busy = 0, idle = 0
  for seed in 0..20 {
    if score.is_thriving(play_out(player_count, seed, idlers: 0).birds) { busy += 1 }
    if score.is_thriving(play_out(player_count, seed, idlers: 4).birds) { idle += 1 }
  }

  expect 4 <= busy <= 16 and idle <= 1
}

test "a bot usually beats a player who does nothing" {
  var wins = 0
  for seed in 0..100 {
    if score.winners(play_out(2, seed, idlers: 1)) == [1] { wins += 1 }
  }

  expect wins >= 60  // Over many games, it wins outright about seven times in ten.
}

// Bird 4, at the windward end, asks for bird 5's place in the middle.
fn asked_with(warmth: Size) -> View {
  View {
    seat: 1,
    player_count: 2,
    huddle: drawn(block),
    birds: List.filled_by(12, id => SeenBird {
      owner: id % 2,
      has_egg: true,
      turns_in_the_wind: 0,
      warmth: if id % 2 == 1 { warmth } else { none },
    }),
    fish: [10, 10],
    round: 6,
    forecast: [Wind { from: :west, strength: :gale }],
    offer: Offer { asker: 4, asked: 5 },
  }
}

test "a bot takes a turn in the wind for a warm bird, but not for a cold one" {
  expect choose(asked_with(warmth: 60)) == :swap(5, 4, 0)
  expect choose(asked_with(warmth: 20)) == :decline
}

test "a bot never asks for a swap in two rounds running" (seed: u32) {
  var rng = random.new(seed)
  var played = game.deal(4, edit rng), asked_in = List<Int>()
  while not played.is_over() {
    seen = played.view(played.awaited())
    if played.play(seen.seat, choose(seen)).deed is :asked(_) and seen.seat == 0 {
      expect not asked_in.has(seen.round - 1)
      asked_in.push(seen.round)
    }
  }
}
