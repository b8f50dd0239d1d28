// Puts what happens in a game into words. `names` has the player in each seat.
import ./board { bird_name, screen_width }
import ./game { Deed, Gust, Offer, Price, Refusal, Seat }
import ./huddle { BirdId, bird_count }
import ./score
import ./trial { Change }
import ./view { View }

// Nothing else that the server sends begins with <, so talk can't pass for a move or a notice. It's
// wrapped here, or a terminal would start a row with whatever the speaker liked. This counts bytes,
// since no character has more columns than bytes.
pub fn speech(name: Str, message: Str) -> Text {
  label = "<{name}> "
  var rows = List<Text>(), rest = message
  while not rest.is_empty() {
    var row = rest.first_bytes(screen_width - label.size)
    if row.size < rest.size and row.find_last(' ') is some(at) { row = row[..at] }
    rows.push(label + row.trim_end())
    rest = rest[row.size..].trim_start()
  }

  rows.join("\n")
}

pub fn deed(seen: View, names: [Text], actor: Seat, done: Deed) -> Text {
  name = names[actor]
  match done {
    :shuffled(bird, steps) => "{name} shuffles {bird_name(seen, bird)} {steps.with_noun("step", "steps")} around the outside."
    :asked(offer) if offer.is_counter and offer.price == 0 =>
      "{name} counters: swap {pair(seen, offer)}, with no fish."
    :asked(offer) if offer.is_counter =>
      "{name} counters: swap {pair(seen, offer)}." + payment(seen, names, offer, "would pay")
    :asked(offer) =>
      "{name} asks {names[seen.birds[offer.asked].owner]} to swap {pair(seen, offer)}."
        + payment(seen, names, offer, "would pay")
    :swapped(offer) if seen.birds[offer.asker].owner == actor => "{name} swaps {pair(seen, offer)}."
    :swapped(offer) =>
      "{name} agrees, and {pair(seen, offer)} change places." + payment(seen, names, offer, "pays")
    :declined(_) => "{name} refuses."
    :passed => "{name} stands still."
  }
}

fn pair(seen: View, offer: Offer) -> Text {
  "{bird_name(seen, offer.asker)} and {bird_name(seen, offer.asked)}"
}

// A row that says who pays whom, if the offer has a price.
fn payment(seen: View, names: [Text], offer: Offer, verb: Str) -> Text {
  if offer.price == 0 { return "" }
  (asker, asked) = (seen.birds[offer.asker].owner, seen.birds[offer.asked].owner)
  (payer, payee) = if offer.price > 0 { (asker, asked) } else { (asked, asker) }
  "\n{names[payer]} {verb} {names[payee]} {offer.price.abs()} fish."
}

pub fn gust(seen: View, names: [Text], blown: Gust) -> Text {
  wind = blown.wind
  var text = "\nThe {wind.strength.name} blows, and the huddle creeps {wind.from.opposite().title}. Warmth lost:\n "
  for bird, loss in blown.losses {
    had_egg = seen.birds[bird].has_egg or blown.lost_eggs.has(BirdId(bird))
    if had_egg { text.add(" {bird_name(seen, BirdId(bird))}-{loss}") }
  }

  for bird in blown.lost_eggs {
    text.add(
      "\n{bird_name(seen, bird)} has no warmth left, and {names[seen.birds[bird].owner]} loses an egg."
    )
  }

  text
}

// Tells the player who is awaited what they can do.
pub fn prompt(seen: View, names: [Text]) -> Text {
  offer = seen.offer
    else return "Your turn: move BIRD SPOT, swap BIRD BIRD, or pass. For ideas: moves BIRD"
  (mine, other) = (bird_name(seen, offer.asked), bird_name(seen, offer.asker))
  var text = if offer.is_counter {
    "The counter is to swap {mine} and {other}"
  } else {
    "{other} asks for {mine}'s place"
  }

  text.add(if offer.price == 0 { ", with no fish." } else { "." })
  text.add(payment(seen, names, offer, "would pay"))
  text.add(
    "\n  {stakes(seen, offer.asked, offer.asker)}\n  {stakes(seen, offer.asker, offer.asked)}"
  )
  if not offer.is_counter {
    text.add("\nFor other terms: counter {mine} {other}, then get N, pay N or nothing")
  }

  text + "\nTo agree: swap {mine} {other}{price_words(-offer.price)}. To refuse: no"
}

// Like the board, this gives each place's whole loss, however little warmth the bird has left.
fn stakes(seen: View, bird: BirdId, other: BirdId) -> Text {
  name = bird_name(seen, bird)
  if not seen.birds[bird].has_egg { return "{name} has no egg, and loses nothing either way." }
  "{name} would lose {seen.coming_loss(other)} this round with the swap, and {seen.coming_loss(bird)} without it."
}

// What a player types after the birds to name this price.
fn price_words(price: Price) -> Text {
  if price > 0 { " pay {price}" } else if price < 0 { " get {-price}" } else { "" }
}

// Answers `try`. Birds are dealt in the order of their names, so that's the order of `changes`.
pub fn trial(seen: View, bird: BirdId, spot: Int, changes: [Change]) -> Text {
  heading = "If {bird_name(seen, bird)} shuffles to spot {spot}:"
  if changes.is_empty() { return "{heading}\n  No loss changes." }
  "{heading}\n{changes.map(change => change_row(seen, change)).join("\n")}"
}

fn change_row(seen: View, change: Change) -> Text {
  row = "  {bird_name(seen, change.bird)} loses {change.loss}, not {change.loss_now}"
  match change.warning {
    none => row
    some(:costs_egg) => "{row}, which costs its egg"
    some(:saves_egg) => "{row}, which saves its egg"
  }
}

pub const price_rule = "A price is pay or get, then a whole number from 1 up to what the payer has."

pub const deal_is_over = "That deal is over. To offer it afresh, type it again."

pub table refusal(reason: Refusal) -> Str {
  :game_over          => "The game is over."
  :not_your_turn      => "It isn't your turn."
  :not_your_bird      => "That isn't your bird. Name your own first."
  :not_neighbors      => "Those two aren't neighbors."
  :would_split        => "That bird can't leave, or the huddle would split."
  :no_way_through     => "That bird has no way there. For the spots that it can reach: moves BIRD"
  :price_on_own_birds => "A swap of your own two birds takes no price."
  :too_few_fish       => "Whoever would pay doesn't have that many fish."
  :other_terms        => "Those aren't the terms on offer. For the line that agrees: look"
  :answer_first       => "You've been asked to swap. Agree to that swap, or say no."
  :nothing_to_answer  => "Nobody is asking you to swap."
  :other_birds        => "A counter names the same two birds as the offer, with your own first."
  :same_terms         => "Those are the terms on offer already. To agree, type swap in place of counter."
  :already_countered  => "You can't counter a counter. Agree to it, or say no."
}

// The points as they would be if the storm ended now.
pub fn standings(seen: View, names: [Text]) -> Text {
  verdict = if score.is_thriving(seen.birds) { "enough" } else { "too few" }
  var text = "The colony has {score.egg_count(seen.birds)} of its {bird_count} eggs: {verdict} for the bonus, which needs {score.eggs_to_thrive}."
  text.add("\n  eggs  turns in the wind  bonus  fish  points")
  for seat, name in names {
    scored = score.of(seen.birds, Seat(seat), seen.fish[seat])
    columns = [
      (scored.eggs, 6),
      (scored.turns_in_the_wind, 19),
      (scored.bonus, 7),
      (scored.fish, 6),
      (scored.points, 8),
    ]
    text.add("\n{columns.map(((number, width)) => "{number}".pad_start(width)).join("")}  {name}")
  }

  text
}

pub fn ending(seen: View, names: [Text]) -> Text {
  verdict = match score.winners(seen).map(seat => copy names[seat]) {
    [] => "Nobody wins."
    [winner] => "{winner} wins."
    several => "{several.join(" and ")} share the win."
  }

  "\nThe storm is over.\n{standings(seen, names)}\n{verdict}"
}
