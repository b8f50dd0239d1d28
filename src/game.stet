// One game: whose turn it is, what a turn may do, and what the wind does after each round.
part secrecy

import random
import ./hex { Cell, are_neighbors }
import ./huddle { BirdId, Blocked, Huddle, bird_count }
import ./view { SeenBird, View }
import ./weather { Wind, heat_loss, round_count }

// Two, three or four players can share both the birds and the first turns equally.
pub const min_players = 2
pub const max_players = 4

// With this much, bots get nine eggs through about two storms in five, and idle players hardly
// ever.
pub const average_warmth = 65
const max_warmth_shift = 12

pub const starting_fish = 10
const most_fish = starting_fish * max_players

pub type PlayerCount = Int where min_players <= it <= max_players
pub type Seat = Int where 0 <= it < max_players

// The fish that whoever names a price would pay. If it's negative, they would get that many.
pub type Price = Int where -most_fish <= it <= most_fish

// A bird has its egg for as long as it has any warmth.
data Bird { owner: Seat, warmth: Size, turns_in_the_wind: Size = 0 }

// The owner of `asker` wants it to change places with `asked`, and has named this price. A counter
// is an offer from the other side, which takes the place of the first.
pub data Offer { asker: BirdId, asked: BirdId, price: Price = 0, is_counter: Bool = false }

// `fish` has what each seat holds. `round` counts from 0, and `turn` is how many players have had
// their turn in it.
pub type Game {
  player_count: PlayerCount,
  huddle: Huddle,
  birds: List<Bird>,
  fish: List<Size>,
  winds: List<Wind>,
  pub readonly round: Size = 0,
  turn: Size = 0,
  offer: Offer? = none,
}
  claim @birds.size == bird_count and @winds.size == round_count
  claim @round <= round_count and @turn < @player_count

  // Fish are never made or lost, and a Size can't be fewer than none.
  claim @fish.size == @player_count and @fish.sum() == 10 * @player_count
  claim every bird in @birds { bird.owner < @player_count }
  claim if @offer is some(offer) {
    are_neighbors(@huddle.cells[offer.asker], @huddle.cells[offer.asked])
      and @birds[offer.asker].owner != @birds[offer.asked].owner
      and -@fish[@birds[offer.asked].owner] <= offer.price <= @fish[@birds[offer.asker].owner]
  }

// To agree to an offer, the other owner names the same deal from their own side.
pub type Action =
  | shuffle(bird: BirdId, to: Cell)
  | swap(mine: BirdId, other: BirdId, price: Price)
  | counter(mine: BirdId, other: BirdId, price: Price)
  | decline
  | pass

pub type Refusal =
  | game_over
  | not_your_turn
  | not_your_bird
  | not_neighbors
  | would_split
  | no_way_through
  | price_on_own_birds
  | too_few_fish
  | answer_first
  | other_terms
  | nothing_to_answer
  | other_birds
  | same_terms
  | already_countered

pub table refusal_for(blocked: Blocked) -> Refusal {
  :would_split    => :would_split
  :no_way_through => :no_way_through
}

// What an action did. Everyone may be told this.
pub type Deed =
  | shuffled(bird: BirdId, steps: Int)
  | asked(Offer)
  | swapped(Offer)
  | declined(Offer)
  | passed

// What the wind did at the end of a round. Everyone may be told this too.
pub data Gust { wind: Wind, losses: List<Int>, lost_eggs: List<BirdId> }

pub data Outcome { deed: Deed, gust: Gust? }

// Seat 0 has the first few birds, seat 1 the next few, and so on. They all have the same warmth in
// total, but it's shared out at random. That mustn't come from `rng`, whose numbers can be
// predicted from others that it gives, and so from the huddle and the storm that everyone sees.
pub fn deal(player_count: PlayerCount, edit rng: random.Rng) -> Game {
  claim result.player_count == player_count
    and result.round == 0
    and result.turn == 0
    and result.offer is none
  claim every held in result.fish { held == 10 }

  flock_size = bird_count / player_count
  var birds = List<Bird>()
  for owner in 0..player_count {
    shifts =
      List.filled_by(flock_size, _ => Random.below(2 * max_warmth_shift + 1) - max_warmth_shift)
    for at, shift in shifts {
      birds.push(Bird { owner, warmth: average_warmth + shift - shifts[(at + 1) % flock_size] })
    }
  }

  if birds.size != bird_count { panic("the birds divide equally") }
  Game {
    player_count,
    huddle: first_huddle(player_count, edit rng),
    birds,
    fish: List.filled(player_count, Size(starting_fish)),
    winds: weather.storm(edit rng),
  }
}

// Three birds start in the middle, with nine around them. The cells go to the players in turn, so
// that nobody has two more in the middle than another.
fn first_huddle(player_count: PlayerCount, edit rng: random.Rng) -> Huddle {
  var middle = [(0, 0), (1, 0), (0, 1)]
  var edge = [(0, -1), (1, -1), (2, -1), (2, 0), (1, 1), (0, 2), (-1, 2), (-1, 1), (-1, 0)]
  rng.shuffle(edit middle)
  rng.shuffle(edit edge)
  places = middle[..] + edge[..]

  first = rng.below(player_count)
  var cells = List<Cell>()
  for owner in 0..player_count {
    for lap in 0..bird_count / player_count {
      (column, row) = places[lap * player_count + (first + owner) % player_count]
      cells.push(Cell { column, row })
    }
  }

  Huddle.of(cells) else panic("the first huddle is in one piece")
}

pub fn Game.is_over(self) -> Bool { @round == round_count }

// Where each bird stands, which is no secret.
pub fn Game.cells(self) -> read List<Cell> { @huddle.cells }

// The player who has to act next. Each round begins one seat further on.
pub fn Game.awaited(self) -> Seat {
  claim is_awaited(self, result)

  if @offer is some(offer) { @birds[offer.asked].owner } else { (@round + @turn) % @player_count }
}

spec fn is_awaited(game: Game, seat: Seat) -> Bool {
  if game.offer is some(offer) {
    game.birds[offer.asked].owner == seat
  } else {
    seat == (game.round + game.turn) % game.player_count
  }
}

// What the awaited player would do to agree, if they have an offer or a counter to answer.
pub fn Game.agreement(self) -> Action? {
  claim every action: Action {
    (result == action) == (@offer is some(offer) and is_agreement(action, offer))
  }

  offer = try @offer
  :swap(offer.asked, offer.asker, -offer.price)
}

// What's done for a player who doesn't act in time. It never moves a bird.
pub fn Game.default_action(self) -> Action {
  claim result is :pass | :decline

  if @offer is none { :pass } else { :decline }
}

// The only way for another module to read any warmth.
pub fn Game.view(self, seat: Seat) -> View {
  claim result.birds.size == bird_count
  claim every id, bird in @birds {
    result.birds[id].warmth == if bird.owner == seat { some(bird.warmth) } else { none }
  }

  // Scores are worked out from these.
  claim result.player_count == @player_count and result.fish == @fish
  claim every id, bird in @birds {
    result.birds[id].owner == bird.owner
      and result.birds[id].has_egg == (bird.warmth > 0)
      and result.birds[id].turns_in_the_wind == bird.turns_in_the_wind
  }

  // The board is drawn from these. A player is shown this round's wind, and at most one more.
  claim result.seat == seat
    and result.huddle == @huddle
    and result.round == @round
    and result.offer == @offer
  claim result.forecast == @winds[@round..min(@round + 2, 12)]

  View {
    seat,
    player_count: @player_count,
    huddle: @huddle,
    birds: @birds.map(bird => bird.seen_by(seat)),
    fish: @fish,
    round: @round,
    forecast: copy @winds[@round..min(@round + 2, round_count)],
    offer: @offer,
  }
}

fn Bird.seen_by(self, seat: Seat) -> SeenBird {
  SeenBird {
    owner: @owner,
    has_egg: @warmth > 0,
    turns_in_the_wind: @turns_in_the_wind,
    warmth: if @owner == seat { @warmth } else { none },
  }
}

// Every change to a game goes through here.
pub fn Game.play(edit self, seat: Seat, action: Action) -> Outcome fails Refusal {
  // An action that's refused changes nothing, and birds never change owners.
  claim if fails { identical(self, old self) }
  claim every bird in 0..bird_count { @birds[bird].owner == (old @birds)[bird].owner }

  // Nobody acts out of turn or after the last round, and only the owner who was asked can answer.
  claim if succeeds { old @round < 12 and is_awaited(old self, seat) }

  // An answer ends the exchange, unless it's the one counter that's allowed. So a turn is three
  // actions at most.
  claim if succeeds and old @offer is some(offer) {
    if @offer is some(next) {
      not offer.is_counter and next.is_counter and is_counter_to(action, offer)
    } else {
      action is :decline or is_agreement(action, offer)
    }
  }

  claim if succeeds and old @offer is none and @offer is some(offer) { not offer.is_counter }

  // What everyone is told is what the player chose, and what happened.
  claim if succeeds { is_true_account(old self, self, seat, action, result.deed) }

  // A bird only changes its place in the huddle by its owner's choice.
  claim every bird in 0..bird_count {
    if @huddle.cells[bird] != (old @huddle).cells[bird] { is_chosen(old self, seat, action, bird) }
  }

  // An offer is only ever what the asker's owner has just asked for, so it can't outlast its
  // answer.
  claim if succeeds and @offer is some(offer) {
    is_proposal(action, offer) and @birds[offer.asker].owner == seat
  }

  // Fish change hands only as the owner who was asked agrees to an offer, and then just its price,
  // between its two owners.
  claim if succeeds and old @offer is some(offer) and is_agreement(action, offer) {
    is_paid(old @fish, @fish, @birds[offer.asker].owner, seat, offer.price)
  } else {
    @fish == old @fish
  }

  // Nobody's fish go down by more than they said they'd pay, in this action or in their offer.
  claim every payer in 0..@player_count {
    (old @fish)[payer] - @fish[payer] <= most_promised(old self, seat, action, payer)
  }

  // A swap is between neighbors. Any neighbor can be asked, at any price that the payer has, and a
  // swap that both owners have named does happen.
  claim if succeeds and action is :swap(mine, other, _) {
    are_neighbors((old @huddle).cells[mine], (old @huddle).cells[other])
  }

  claim if not (old self).is_over()
      and old @offer is none
      and action is :swap(mine, other, price)
      and is_awaited(old self, seat)
      and (old @birds)[mine].owner == seat
      and are_neighbors((old @huddle).cells[mine], (old @huddle).cells[other]) {
    owner = (old @birds)[other].owner
    succeeds == if owner == seat { price == 0 } else { is_payable(old @fish, seat, owner, price) }
  }

  claim if not (old self).is_over()
      and old @offer is some(offer)
      and seat == (old @birds)[offer.asked].owner
      and is_agreement(action, offer) {
    succeeds
      and @huddle.cells[offer.asker] == (old @huddle).cells[offer.asked]
      and @huddle.cells[offer.asked] == (old @huddle).cells[offer.asker]
  }

  // A first offer can be countered with any other price that the payer has.
  claim if not (old self).is_over()
      and old @offer is some(offer)
      and seat == (old @birds)[offer.asked].owner
      and action is :counter(_, _, price) {
    succeeds
      == (not offer.is_counter
        and is_counter_to(action, offer)
        and is_payable(old @fish, seat, (old @birds)[offer.asker].owner, price))
  }

  // A bird that shuffles has a way there with no gap that's too narrow, and the rest stay in one
  // piece while it's on its way.
  claim if succeeds and action is :shuffle(bird, to) {
    @huddle.cells[bird] == to
      and huddle.is_one_piece((old @huddle).cells.without(bird))
      and any route: List<Cell> {
        huddle.is_walk((old @huddle).cells, bird, route)
          and route.last() == to
          and result.deed is :shuffled(_, steps)
          and steps == route.size - 1
      }
  }

  // The player who is awaited can always move the game on without moving a bird.
  claim if not (old self).is_over()
      and seat == (old self).awaited()
      and action == (old self).default_action() {
    succeeds and result.deed is not :asked(_) and @huddle.cells == (old @huddle).cells
  }

  // Every action but asking or countering uses up a turn, and the last turn of a round ends it.
  claim if succeeds and result.deed is not :asked(_) {
    if old @turn + 1 < old @player_count {
      @round == old @round and @turn == old @turn + 1
    } else {
      @round == old @round + 1 and @turn == 0
    }
  }

  claim if succeeds and result.deed is :asked(_) { @round == old @round and @turn == old @turn }
  claim @winds == old @winds and @player_count == old @player_count

  // Warmth is lost only as a round ends, and then by where each bird stood and the round's wind.
  claim if @round == old @round { @birds == old @birds }
  claim every stood: Huddle {
    if @round != old @round
        and stood.cells == @huddle.cells
        and stood.drift == (old @huddle).drift {
      is_chilled(old @birds, @birds, stood, @winds[old @round])
    }
  }

  // A bird earns a turn in the wind by keeping its egg through a round with nobody upwind of it.
  claim if @round != old @round {
    is_credited(old @birds, @birds, @huddle.cells, @winds[old @round])
  }

  // The huddle creeps one cell downwind as each round ends, and at no other time.
  claim if @round == old @round {
    @huddle.drift == (old @huddle).drift
  } else {
    from = @winds[old @round].from
    @huddle.drift.column == (old @huddle).drift.column - from.columns
      and @huddle.drift.row == (old @huddle).drift.row - from.rows
  }

  // A gust is reported as each round ends. It gives each place's whole loss, even where the bird
  // had less than that left, since anything else would give its warmth away.
  claim if succeeds { (result.gust is none) == (@round == old @round) }
  claim every stood: Huddle {
    if succeeds
        and result.gust is some(gust)
        and stood.cells == @huddle.cells
        and stood.drift == (old @huddle).drift {
      is_true_report(gust, old @birds, @birds, stood, @winds[old @round])
    }
  }

  if @is_over() { fail Refusal.game_over }
  if seat != @awaited() { fail Refusal.not_your_turn }
  deed = if @offer is some(offer) { @answer(offer, action) } else { @take_turn(seat, action) }
  Outcome { deed, gust: if deed is :asked(_) { none } else { @end_turn() } }
}

spec fn is_proposal(action: Action, offer: Offer) -> Bool {
  if offer.is_counter {
    action == :counter(offer.asker, offer.asked, offer.price)
  } else {
    action == :swap(offer.asker, offer.asked, offer.price)
  }
}

spec fn is_counter_to(action: Action, offer: Offer) -> Bool {
  action is :counter(mine, other, price)
    and mine == offer.asked
    and other == offer.asker
    and price != -offer.price
}

spec fn is_agreement(action: Action, offer: Offer) -> Bool {
  action is :swap(mine, other, price)
    and mine == offer.asked
    and other == offer.asker
    and price == -offer.price
}

spec fn is_payable(fish: [Size], asker: Int, asked: Int, price: Int) -> Bool {
  0 <= asker < fish.size and 0 <= asked < fish.size and -fish[asked] <= price <= fish[asker]
}

spec fn is_paid(before: [Size], after: [Size], asker: Int, asked: Int, price: Int) -> Bool {
  after.size == before.size and every seat in 0..after.size {
    after[seat] - before[seat]
      == if seat == asker { -price } else if seat == asked { price } else { 0 }
  }
}

spec fn most_promised(game: Game, seat: Seat, action: Action, payer: Int) -> Int {
  if payer == seat and action is :swap(_, _, price) { return max(price, 0) }
  if game.offer is some(offer) and game.birds[offer.asker].owner == payer {
    max(offer.price, 0)
  } else {
    0
  }
}

// The bird's owner names it in this action, or else did so in the offer that this action accepts.
spec fn is_chosen(game: Game, seat: Seat, action: Action, bird: Int) -> Bool {
  is_own = 0 <= bird < game.birds.size and game.birds[bird].owner == seat
  match action {
    :shuffle(moved, _) => is_own and bird == moved
    :swap(mine, other, _) => (is_own and (bird == mine or bird == other))
      or (bird == other and game.offer is some(offer) and is_agreement(action, offer))
    :counter(_, _, _) | :decline | :pass => false
  }
}

spec fn is_true_account(before: Game, after: Game, seat: Seat, action: Action, deed: Deed) -> Bool {
  (was, now) = (before.huddle.cells, after.huddle.cells)
  match deed {
    :shuffled(bird, _) => action is :shuffle(moved, to)
      and moved == bird
      and now == was.with_item_at(bird, to)
      and after.offer is none
    :asked(offer) => is_proposal(action, offer)
      and before.birds[offer.asked].owner != seat
      and now == was
      and after.offer == offer
    :swapped(offer) => (if before.offer is none {
      is_proposal(action, offer) and offer.price == 0
    } else {
      before.offer == offer and is_agreement(action, offer)
    })
      and now == was
        .with_item_at(offer.asker, was[offer.asked])
        .with_item_at(offer.asked, was[offer.asker])
      and after.offer is none
    :declined(offer) => action is :decline and before.offer == offer and now == was
    :passed => action is :pass and now == was and after.offer is none
  }
}

spec fn is_chilled(before: [Bird], after: [Bird], stood: Huddle, wind: Wind) -> Bool {
  before.size == bird_count and after.size == bird_count and every bird in 0..bird_count {
    loss = weather.loss_by_the_rules(stood, stood.cells[bird], wind)
    after[bird].warmth == max(before[bird].warmth - loss, 0)
  }
}

spec fn is_credited(before: [Bird], after: [Bird], cells: [Cell], wind: Wind) -> Bool {
  before.size == bird_count
    and after.size == bird_count
    and cells.size == bird_count
    and every bird in 0..bird_count {
      has_earned = after[bird].warmth > 0 and weather.is_open(cells, cells[bird], wind.from)
      after[bird].turns_in_the_wind
        == before[bird].turns_in_the_wind + if has_earned { 1 } else { 0 }
    }
}

// The lost eggs are in the order of their ids, and not of how cold their birds were.
spec fn is_true_report(
  gust: Gust,
  before: [Bird],
  after: [Bird],
  stood: Huddle,
  wind: Wind,
) -> Bool {
  before.size == bird_count
    and after.size == bird_count
    and gust.wind == wind
    and gust.losses.size == bird_count
    and every bird in 0..bird_count {
      gust.losses[bird] == weather.loss_by_the_rules(stood, stood.cells[bird], wind)
    }
    and every bird in 0..bird_count {
      gust.lost_eggs.has(bird) == (before[bird].warmth > 0 and after[bird].warmth == 0)
    }
    and every at in 1..gust.lost_eggs.size { gust.lost_eggs[at - 1] < gust.lost_eggs[at] }
}

fn Game.take_turn(edit self, seat: Seat, action: Action) -> Deed fails Refusal {
  require @offer is none

  match action {
    :shuffle(bird, to) => {
      if @birds[bird].owner != seat { fail Refusal.not_your_bird }
      route = @huddle.shuffle(bird, to) catch blocked { fail refusal_for(blocked) }
      :shuffled(bird, route.size - 1)
    }
    :swap(mine, other, price) => {
      if @birds[mine].owner != seat { fail Refusal.not_your_bird }
      if not @huddle.cells[mine].touches(@huddle.cells[other]) { fail Refusal.not_neighbors }
      offer = Offer { asker: mine, asked: other, price }
      if @birds[other].owner == seat {
        if price != 0 { fail Refusal.price_on_own_birds }
        @huddle.swap(mine, other)
        return :swapped(offer)
      }

      @ask(offer)
    }
    :counter(_, _, _) | :decline => fail Refusal.nothing_to_answer
    :pass => :passed
  }
}

// Fish stay where they are until the answer, so a price that can be paid now can be paid then.
fn Game.ask(edit self, offer: Offer) -> Deed fails Refusal {
  proved require are_neighbors(@huddle.cells[offer.asker], @huddle.cells[offer.asked])
  proved require @birds[offer.asker].owner != @birds[offer.asked].owner

  payer = if offer.price > 0 { offer.asker } else { offer.asked }
  if offer.price.abs() > @fish[@birds[payer].owner] { fail Refusal.too_few_fish }
  @offer = offer
  :asked(offer)
}

fn Game.answer(edit self, offer: Offer, action: Action) -> Deed fails Refusal {
  require @offer == offer

  match action {
    :swap(mine, other, price) if mine == offer.asked and other == offer.asker => {
      if price != -offer.price { fail Refusal.other_terms }
      @offer = none
      @huddle.swap(offer.asker, offer.asked)
      @fish[@birds[offer.asker].owner] -= offer.price
      @fish[@birds[offer.asked].owner] += offer.price
      :swapped(offer)
    }
    :counter(mine, other, price) => {
      if offer.is_counter { fail Refusal.already_countered }
      if mine != offer.asked or other != offer.asker { fail Refusal.other_birds }
      if price == -offer.price { fail Refusal.same_terms }
      @ask(Offer { asker: mine, asked: other, price, is_counter: true })
    }
    :decline => {
      @offer = none
      :declined(offer)
    }
    else => fail Refusal.answer_first
  }
}

// After a round's last turn, the wind blows, and then the huddle creeps downwind.
fn Game.end_turn(edit self) -> Gust? {
  require not @is_over()

  if @turn + 1 < @player_count {
    @turn += 1
    return none
  }

  wind = @winds[@round]
  gust = blow(edit @birds, @huddle, wind)
  @huddle.creep(wind.from.opposite())
  @turn = 0
  @round += 1
  gust
}

fn blow(edit birds: List<Bird>, stood: Huddle, wind: Wind) -> Gust {
  require birds.size == bird_count
  claim is_chilled(old birds, birds, stood, wind)
  claim is_credited(old birds, birds, stood.cells, wind)
  claim is_true_report(result, old birds, birds, stood, wind)
  claim every id in 0..bird_count { birds[id].owner == (old birds)[id].owner }

  losses = stood.cells.map(cell => heat_loss(stood, cell, wind))
  var lost_eggs = List<BirdId>()
  for id in 0..bird_count {
    edit bird = birds[id]
    if bird.warmth == 0 { continue }
    bird.warmth = max(bird.warmth - losses[id], 0)
    if bird.warmth == 0 {
      lost_eggs.push(id)
    } else if weather.is_in_the_wind(stood, stood.cells[id], wind.from) {
      bird.turns_in_the_wind += 1
    }
  }

  Gust { wind, losses, lost_eggs }
}
