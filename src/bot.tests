import clock { FakeRandom }
import random
import ./drawings { block, opening }
import ./game { PlayerCount, play_out_round }
import ./views { view_from }

// Plays a whole game. The first `idlers` seats do nothing, and the rest are bots. An illegal move
// fails the test.
fn play_out(player_count: PlayerCount, seed: Int, idlers: Int) -> View {
  var rng = random.new(seed)
  var played = with Random = FakeRandom { seed: rng.next() } { game.deal(player_count, edit rng) }
  while not played.is_over() {
    seat = played.awaited()
    _ = played.play(
      seat,
      if seat < idlers { played.default_action() } else { choose(played.view(seat)) },
    )
  }

  played.view(0)
}

test "the colony's bonus takes effort, and is within reach" {
  player_count: PlayerCount = each(2, 3, 4)
  var busy = 0, idle = 0
  for seed in 0..20 {
    if score.is_thriving(play_out(player_count, seed, idlers: 0).birds) { busy += 1 }
    if score.is_thriving(play_out(player_count, seed, idlers: 4).birds) { idle += 1 }
  }

  expect 4 <= busy <= 16 and idle <= 1
}

test "a bot usually beats a player who does nothing" {
  var wins = 0
  for seed in 0..100 {
    if score.winners(play_out(2, seed, idlers: 1)) == [1] { wins += 1 }
  }

  expect wins >= 60  // Over many games, it wins outright about seven times in ten.
}

test "three bots trade fish and often earn the bonus, beside a person who does nothing" {
  set_time_limit(120s)
  endings = List.filled_by(60, seed => play_out(4, seed, idlers: 1))
  expect endings.count(seen => seen.fish != [10, 10, 10, 10]) >= 30
  expect endings.count(seen => score.is_thriving(seen.birds)) >= 12
}

// Bird 4, at the windward end, asks for bird 5's place in the middle. They stand to lose 8 and 2.
fn asked_with(warmth: Size, price: Price = 0) -> View {
  seen = view_from(1, block, "ABABABABABAB", [warmth; 12])
  View { ..seen, round: 6, offer: Offer { asker: 4, asked: 5, price } }
}

test "a bot sells a warm bird's shelter, but not a cold one's" {
  expect choose(asked_with(warmth: 60, price: each(-1, 0, 2))) == :counter(5, 4, -3)
  price: Price = each(3, 10)
  expect choose(asked_with(warmth: 60, price: price)) == :swap(5, 4, -price)
  expect choose(asked_with(warmth: 20, price: each(0, 10))) == :decline
}

test "a bot asks for no more than the asker has, and refuses one who has nothing" {
  expect choose(View { ..asked_with(warmth: 60), fish: [1, 19] }) == :counter(5, 4, -1)
  expect choose(View { ..asked_with(warmth: 60), fish: [0, 20] }) == :decline
}

test "a bot's answer tells whether its bird can spare the warmth, and no more" {
  for warmth in 1..=89 {
    expect choose(asked_with(warmth)) == if warmth > 33 { :counter(5, 4, -3) } else { :decline }
  }
}

// The bot's bird 4 is at the windward end, and bird 5 is in the middle. Its other birds are warm.
fn exposed_with(warmth: Size) -> View {
  var warmths = [Size(80); 12]
  warmths[4] = warmth
  View { ..view_from(0, block, "ABABABABABAB", warmths), round: 6 }
}

test "a bot pays to shelter an egg in danger, but not a safe one or a bird with none" {
  offer = Offer { asker: 5, asked: 4, price: -2 }
  expect choose(View { ..exposed_with(warmth: 20), offer }) == :swap(4, 5, 2)
  expect choose(View { ..exposed_with(warmth: each(0, 60)), offer }) == :counter(4, 5, 0)

  // In the last round, a bird is in danger only from the loss that's coming.
  expect choose(View { ..exposed_with(warmth: 8), offer, round: 11 }) == :swap(4, 5, 2)
  expect choose(View { ..exposed_with(warmth: 9), offer, round: 11 }) == :counter(4, 5, 0)
}

test "a bot offers what fish it can for an egg in danger, and takes a counter that's no worse" {
  fish: Size = each(0, 2, 10)
  var seen = View { ..exposed_with(warmth: 20), fish: [fish, 20 - fish] }
  price = min(fish, 3)

  // With nothing to offer, it does better to put a warm bird of its own upwind.
  expect if fish == 0 { choose(seen) is :shuffle(8, _) } else { choose(seen) == :swap(4, 5, price) }

  for countered in -10..=fish {
    seen.offer = Offer { asker: 5, asked: 4, price: -countered, is_counter: true }
    expect choose(seen) == if countered <= price { :swap(4, 5, countered) } else { :decline }
  }
}

// An illegal move by a bot fails the test.
test "bots keep their rules against a person who names any terms" (
  seed: u32,
  player_count: PlayerCount,
) {
  var rng = random.new(seed)
  var played = game.deal(player_count, edit rng)
  while not played.is_over() {
    seen = played.view(played.awaited())
    if seen.seat == 0 {
      _ = played.play(0, random_terms(seen, edit rng)) catch _ { continue }
      continue
    }

    action = choose(seen)
    if action is :swap(mine, other, price) | :counter(mine, other, price)
        and seen.birds[other].owner != seen.seat {
      var after = copy seen
      after.huddle.swap(mine, other)
      is_colder = after.coming_loss(mine) > seen.coming_loss(mine)
      expect if seen.birds[mine].has_egg { price < 0 or not is_colder } else { price <= 0 }
    }

    _ = played.play(seen.seat, action)
  }
}

fn random_terms(seen: View, edit rng: random.Rng) -> Action {
  price = rng.between(-6, 6)
  offer = seen.offer else return :swap(rng.below(12), rng.below(12), price)
  match rng.below(3) {
    0 => :counter(offer.asked, offer.asker, price)
    1 => :swap(offer.asked, offer.asker, -offer.price)
    else => :decline
  }
}

test "a bot never asks for a swap in two rounds running" (seed: u32) {
  var rng = random.new(seed)
  var played = game.deal(4, edit rng), asked_in = List<Int>()
  while not played.is_over() {
    seen = played.view(played.awaited())
    deed = played.play(seen.seat, choose(seen)).deed
    if deed is :asked(offer) and not offer.is_counter and seen.seat == 0 {
      expect not asked_in.has(seen.round - 1)
      asked_in.push(seen.round)
    }
  }
}

// The bot has B1 to B6, which are birds 6 to 11, in the last round's gale from the west.
fn last_round(warmths: [Size]) -> View {
  View { ..view_from(1, opening, "AAAAAABBBBBB", List.filled(6, Size(41)) + warmths), round: 11 }
}

test "a bot doesn't give up an egg that would last, for one that's lost either way" {
  var seen = last_round([8, 0, 0, 0, 0, 2])
  expect seen.coming_loss(6) == 2 and seen.coming_loss(11) == 11
  match choose(seen) {
    :shuffle(bird, to) => _ = seen.huddle.shuffle(bird, to)
    :swap(mine, other, _) => seen.huddle.swap(mine, other)
    else => {}
  }

  expect seen.coming_loss(6) < 8 or seen.coming_loss(11) < 2
}

test "a bot offers no fish for a place where the egg is lost anyway" {
  seen = last_round([4, 4, 4, 10, 4, 6])
  expect seen.coming_loss(4) == 8
  if choose(seen) is :swap(11, 4, price) { expect price == 0 }
}

test "a bot agrees to pay only for a place where the egg lasts the round" {
  (warmth, reply) =
    each((Size(6), Action.counter(11, 4, 0)), (8, :counter(11, 4, 0)), (9, :swap(11, 4, 2)))
  offer = Offer { asker: 4, asked: 11, price: -2 }
  expect choose(View { ..last_round([4, 4, 4, 10, 4, warmth]), offer }) == reply
}

fn own_eggs(seen: View) -> Int {
  seen.flock(seen.seat).count(bird => seen.birds[bird].has_egg)
}

test "once the wind has blown, no bot's move has cost it eggs, and it has paid for no lost one" (
  seed: u32,
  player_count: PlayerCount,
) {
  var rng = random.new(seed)
  var played = game.deal(player_count, edit rng)
  while not played.is_over() {
    seat = played.awaited()
    action = choose(played.view(seat))
    after = play_out_round(played, action).game.view(seat)
    after_standing = play_out_round(played, played.default_action()).game.view(seat)
    expect own_eggs(after) >= own_eggs(after_standing)
    if action is :swap(mine, _, price) | :counter(mine, _, price) and price > 0 {
      expect after.birds[mine].has_egg
    }

    _ = played.play(seat, action)
  }
}
