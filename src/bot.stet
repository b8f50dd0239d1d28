// A computer player. It sees only what a person in its seat would, and looks one round ahead.
import ./game { Action, Offer, Price }
import ./hex { Cell }
import ./huddle { BirdId, Huddle, Shuffle, bird_count }
import ./score
import ./view { View }
import ./weather { heat_loss, round_count }

const usual_loss = 5  // about what a bird loses in a round, over a whole storm
const warmth_per_fish = 2

// These weigh one bird's loss against another's, so it's their ratios that matter.
const usual_care = 10      // for its own bird with just the warmth that the rest of the storm needs
const least_care = 2       // so that even its warmest bird isn't left in the wind for nothing
const most_care = 30       // so that a bird that's all but frozen doesn't outweigh the whole flock
const care_for_others = 4  // less than usual, since their eggs earn it only the bonus

// A way to use the turn, and how the birds would stand if it came off.
data Plan { action: Action, after: Huddle }

// Call this only when the bot's seat is awaited.
pub fn choose(seen: View) -> Action {
  require seen.birds.size == bird_count and seen.forecast.size > 0 and seen.round < round_count
  claim is_prudent(seen, result)
  claim minds_its_eggs(seen, result)
  claim if seen.offer is some(offer) { result == answer(seen, offer) }

  if seen.offer is some(offer) { return answer(seen, offer) }

  (worry_now, eggs_now) = (worry(seen, seen.huddle), eggs_set_to_last(seen, seen.huddle))
  var plans = list_plans(seen)
  plans.retain(plan => eggs_set_to_last(seen, plan.after) >= eggs_now)
  plans.min_by(plan => expected_worry(seen, plan, worry_now))?.action
    else panic("passing is always a plan")
}

// Of plans that look equally good, the bot takes the first, so passing comes before the rest.
fn list_plans(seen: View) -> List<Plan> {
  require seen.birds.size == bird_count and seen.forecast.size > 0 and seen.round < round_count
  require seen.offer is none
  claim every plan in result { is_sound(seen, plan) }

  var plans: List<Plan> = [Plan { action: :pass, after: seen.huddle }]
  for bird in seen.flock(seen.seat) {
    for Shuffle { to, after } in take seen.huddle.shuffles(bird) {
      plans.push(Plan { action: :shuffle(bird, to), after })
    }

    for other in 0..bird_count {
      price = price_to_offer(seen, bird, other) else continue
      var after = seen.huddle
      after.swap(bird, other)
      plans.push(Plan { action: :swap(bird, other, price), after })
    }
  }

  plans
}

// Returns none if the bot can't make this swap, or wouldn't ask for it.
fn price_to_offer(seen: View, mine: BirdId, other: BirdId) -> Price? {
  if not seen.huddle.cells[mine].touches(seen.huddle.cells[other]) { return none }
  if is_own(seen, other) { return 0 }
  if would_ask(seen, mine) { price_limit(seen, mine, other) } else { none }
}

fn is_own(seen: View, bird: BirdId) -> Bool { seen.birds[bird].owner == seen.seat }

// The average over all the tries that a plan would take, of which the rest change nothing.
fn expected_worry(seen: View, plan: Plan, worry_now: Int) -> Int {
  tries = tries_per_success(seen, plan.action)
  (worry(seen, plan.after) + (tries - 1) * worry_now) / tries
}

// Another owner may well refuse a swap. The bot counts on one yes in five, or one in two if it
// pays.
fn tries_per_success(seen: View, action: Action) -> Int {
  match action {
    :swap(_, other, price) if not is_own(seen, other) => if price > 0 { 2 } else { 5 }
    else => 1
  }
}

// The plan keeps the two rules below, as long as the bot's eggs would be no fewer after it.
spec fn is_sound(seen: View, plan: Plan) -> Bool {
  is_prudent(seen, plan.action)
    and if count_lasting(seen, plan.after) >= count_lasting(seen, seen.huddle) {
      minds_its_eggs(seen, plan.action)
    }
}

// In a deal with another player, a bot's egg is made colder only if it's paid, and it never pays
// for a bird with no egg.
spec fn is_prudent(seen: View, action: Action) -> Bool {
  (:swap(mine, other, price) | :counter(mine, other, price)) = action else return true
  if seen.birds.size != bird_count or seen.forecast.size == 0 { return false }
  if seen.birds[other].owner == seen.seat and seen.offer is none { return true }
  if not seen.birds[mine].has_egg { return price <= 0 }
  here = weather.loss_by_the_rules(seen.huddle, seen.huddle.cells[mine], seen.forecast[0])
  there = weather.loss_by_the_rules(seen.huddle, seen.huddle.cells[other], seen.forecast[0])
  there <= here or price < 0
}

// A move of its own leaves no fewer of a bot's eggs set to last the round than passing would. A
// deal never costs an egg that would last, and it pays only for a place where the egg does last.
spec fn minds_its_eggs(seen: View, action: Action) -> Bool {
  if seen.birds.size != bird_count { return false }
  cells = seen.huddle.cells
  match action {
    :shuffle(bird, to) => keeps_as_many(seen, cells.with_item_at(bird, to))
    :swap(a, b, 0) if seen.birds[b].owner == seen.seat and seen.offer is none =>
      keeps_as_many(seen, cells.with_item_at(a, cells[b]).with_item_at(b, cells[a]))
    :swap(mine, other, price) | :counter(mine, other, price) => {
      lasts_here = seen.birds[mine].has_egg and lasts_in(seen, seen.huddle, mine, mine)
      lasts_in(seen, seen.huddle, mine, other) or (price <= 0 and not lasts_here)
    }
    :decline | :pass => true
  }
}

spec fn keeps_as_many(seen: View, cells: [Cell]) -> Bool {
  any stood: Huddle {
    stood.cells == cells
      and stood.drift == seen.huddle.drift
      and count_lasting(seen, stood) >= count_lasting(seen, seen.huddle)
  }
}

spec fn count_lasting(seen: View, stood: Huddle) -> Int {
  range_list(0, bird_count).count(bird => lasts_in(seen, stood, bird, bird))
}

// The bird is the bot's, and would have warmth left after this round in the place of `holder`.
spec fn lasts_in(seen: View, stood: Huddle, bird: Int, holder: Int) -> Bool {
  seen.birds.get(bird)?.warmth is some(warmth)
    and stood.cells.get(holder) is some(cell)
    and seen.forecast.first() is some(wind)
    and warmth > weather.loss_by_the_rules(stood, cell, wind)
}

// A bot doesn't remember being refused. So as not to pester, it asks only in every other round, and
// only for a bird that's short of warmth.
fn would_ask(seen: View, bird: BirdId) -> Bool {
  (seen.round + seen.seat) % 2 == 0 and is_short(seen, bird, seen.coming_loss(bird))
}

// It agrees to any price up to its limit, and otherwise names that limit if it may.
fn answer(seen: View, offer: Offer) -> Action {
  limit = price_limit(seen, offer.asked, offer.asker) else return :decline
  if -offer.price <= limit { return :swap(offer.asked, offer.asker, -offer.price) }
  if offer.is_counter { :decline } else { :counter(offer.asked, offer.asker, limit) }
}

// If a bot would accept an offer or a counter, it would accept either at a better price too.
pub proof fn better_prices_are_accepted(seen: View, offer: Offer, better: Offer) {
  require better.asker == offer.asker and better.asked == offer.asked
  require better.price >= offer.price

  claim if answer(View { ..seen, offer }, offer) is :swap(_, _, _) {
    answer(View { ..seen, offer: better }, better)
      == :swap(better.asked, better.asker, -better.price)
  }
}

// The most that the bot would pay for this swap, which is negative if it has to be paid. Returns
// none if no price will do. Its bird's warmth decides whether it deals, but never the amount, which
// everyone hears.
fn price_limit(seen: View, mine: BirdId, other: BirdId) -> Price? {
  if not seen.birds[mine].has_egg { return 0 }
  (here, there) = (seen.coming_loss(mine), seen.coming_loss(other))
  if there <= here {
    return if is_short(seen, mine, here) and own_warmth(seen, mine) > there {
      min(worth(here - there), seen.fish[seen.seat])
    } else {
      0
    }
  }

  their_fish = seen.fish[seen.birds[other].owner]
  if their_fish == 0 or is_short(seen, mine, there) { return none }
  -min(worth(there - here), their_fish)
}

fn worth(warmth: Int) -> Int { warmth.ceil_div(warmth_per_fish) }

// The warmth that the rest of the storm would take, with this loss now and the usual one after.
fn warmth_needed(seen: View, loss: Int) -> Int {
  loss + usual_loss * (round_count - seen.round - 1)
}

// Whether the bird would run out before the storm ends, with this loss now.
fn is_short(seen: View, bird: BirdId, loss: Int) -> Bool {
  own_warmth(seen, bird) <= warmth_needed(seen, loss)
}

fn own_warmth(seen: View, bird: BirdId) -> Int {
  seen.birds[bird].warmth else panic("a player sees their own birds")
}

// How many of the bot's own eggs would last this round, if the birds stood this way.
fn eggs_set_to_last(seen: View, stood: Huddle) -> Int {
  require seen.birds.size == bird_count and seen.forecast.size > 0
  claim result == count_lasting(seen, stood)

  var count = 0
  for bird, cell in stood.cells {
    if seen.birds[bird].warmth is some(warmth)
        and warmth > heat_loss(stood, cell, seen.forecast[0]) {
      count += 1
    }
  }

  count
}

// How much the bot would mind this round's wind, if the birds stood this way.
fn worry(seen: View, stood: Huddle) -> Int {
  var total = 0
  for bird, cell in stood.cells {
    total += care(seen, bird) * heat_loss(stood, cell, seen.forecast[0])
  }

  total
}

// How much each unit of a bird's warmth matters. The less that its own bird has to spare, the more
// the bot cares. Other players' eggs matter only while the bonus is in reach.
fn care(seen: View, bird: Int) -> Int {
  if not seen.birds[bird].has_egg { return 0 }
  warmth = seen.birds[bird].warmth
    else return if score.is_thriving(seen.birds) { care_for_others } else { 0 }
  (usual_care * warmth_needed(seen, usual_loss) / warmth).clamp(least_care, most_care)
}
