// A computer player. It sees only what a person in its seat would, and looks one round ahead.
import ./game { Action, Offer }
import ./huddle { BirdId, Huddle, bird_count }
import ./score
import ./view { View }
import ./weather { heat_loss, round_count }

const usual_loss = 5  // about what a bird loses in a round, over a whole storm

// A way to use the turn, and how much the bot would mind the next wind afterward.
data Plan { action: Action, worry: Int }

// Call this only when the bot's seat is awaited.
pub fn choose(seen: View) -> Action {
  if seen.offer is some(offer) { return answer(seen, offer) }

  worry_now = worry(seen, seen.huddle)
  var plans: List<Plan> = [Plan { action: :pass, worry: worry_now }]
  for bird in seen.flock(seen.seat) {
    for to in seen.huddle.destinations(bird) {
      var after = seen.huddle
      _ = after.shuffle(bird, to) catch _ { panic("a bird can reach its destinations") }
      plans.push(Plan { action: :shuffle(bird, to), worry: worry(seen, after) })
    }

    for other in 0..bird_count {
      if not seen.huddle.cells[bird].touches(seen.huddle.cells[other]) { continue }
      is_sure = seen.birds[other].owner == seen.seat
      if not is_sure and not would_ask(seen, bird) { continue }

      // Another owner may well refuse, so only a fifth of the gain counts.
      swapped = worry_after_swap(seen, bird, other)
      expected = if is_sure { swapped } else { (swapped + 4 * worry_now) / 5 }
      plans.push(Plan { action: :swap(bird, other, 0), worry: expected })
    }
  }

  plans.min_by(plan => plan.worry)?.action else panic("passing is always a plan")
}

// A bot doesn't remember being refused. So as not to pester, it asks only in every other round, and
// only for a bird that's short of warmth.
fn would_ask(seen: View, bird: BirdId) -> Bool {
  (seen.round + seen.seat) % 2 == 0 and spare_warmth(seen, bird) < 0
}

// It supposes that whoever asks is cold, and agrees if its own bird can spare the warmth.
fn answer(seen: View, offer: Offer) -> Action {
  if offer.price < 0 { return :decline }
  asker_cell = seen.huddle.cells[offer.asker]
  is_harmless = worry_after_swap(seen, offer.asked, offer.asker) <= worry(seen, seen.huddle)
  spare = spare_warmth(seen, offer.asked)
  is_affordable = spare >= heat_loss(seen.huddle, asker_cell, seen.forecast[0])
  if is_harmless or (is_affordable and score.is_thriving(seen.birds)) {
    :swap(offer.asked, offer.asker, -offer.price)
  } else {
    :decline
  }
}

fn spare_warmth(seen: View, bird: BirdId) -> Int {
  (seen.birds[bird].warmth else panic("a player sees their own birds")) - warmth_needed(seen)
}

fn warmth_needed(seen: View) -> Int { usual_loss * (round_count - seen.round) }

fn worry_after_swap(seen: View, a: BirdId, b: BirdId) -> Int {
  var after = seen.huddle
  after.swap(a, b)
  worry(seen, after)
}

fn worry(seen: View, stood: Huddle) -> Int {
  var total = 0
  for bird, cell in stood.cells {
    total += care(seen, bird) * heat_loss(stood, cell, seen.forecast[0])
  }

  total
}

// How much each unit of a bird's warmth matters. Other players' eggs matter only for the bonus.
fn care(seen: View, bird: Int) -> Int {
  if not seen.birds[bird].has_egg { return 0 }
  warmth = seen.birds[bird].warmth else return if score.is_thriving(seen.birds) { 4 } else { 0 }
  (10 * warmth_needed(seen) / warmth).clamp(2, 30)
}
