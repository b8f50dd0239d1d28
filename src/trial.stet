// Works out what a shuffle would do to this round's losses, without making it.
import ./game { Game, Seat }
import ./hex { Cell }
import ./huddle { BirdId, Blocked, Huddle, bird_count }
import ./view { SeenBird, View }
import ./weather

// What a shuffle does to whether an egg lasts this round.
pub type Warning = costs_egg | saves_egg

// The bird's coming loss would be `loss` with the shuffle, and is `loss_now` without it.
pub data Change { bird: BirdId, loss: Int, loss_now: Int, warning: Warning? }

// Returns a change for each bird with an egg whose loss would differ, in the order of their ids.
pub fn changes(seen: View, mover: BirdId, to: Cell) -> List<Change> fails Blocked {
  require seen.birds.size == bird_count and seen.forecast.size > 0
  claim if succeeds {
    any stood: Huddle {
      stood.cells == seen.huddle.cells.with_item_at(mover, to)
        and stood.drift == seen.huddle.drift
        and lists_changes(seen, stood, result, bird_count)
    }
  }

  var after = seen
  _ = after.huddle.shuffle(mover, to)

  var found = List<Change>()
  for bird in 0..bird_count {
    invariant lists_changes(seen, after.huddle, found, bird)

    (loss, loss_now) = (after.coming_loss(bird), seen.coming_loss(bird))
    if not seen.birds[bird].has_egg or loss == loss_now { continue }
    warning = warning_for(seen.birds[bird], loss, loss_now)
    found.push(Change { bird, loss, loss_now, warning })
  }

  found
}

// Another player's bird gets no warning, since that would give its warmth away.
fn warning_for(bird: SeenBird, loss: Int, loss_now: Int) -> Warning? {
  warmth = try bird.warmth
  if loss_now < warmth <= loss { return :costs_egg }
  if loss < warmth <= loss_now { return :saves_egg }
  none
}

// `found` has just the changes that standing this way would make to the first `count` birds.
spec fn lists_changes(seen: View, stood: Huddle, found: [Change], count: Int) -> Bool {
  seen.birds.size == bird_count
    and count <= bird_count
    and every change in found { change.bird < count and is_true_change(seen, stood, change) }
    and every bird in 0..count {
      if seen.birds[bird].has_egg
          and loss_in(seen, stood, bird) != loss_in(seen, seen.huddle, bird) {
        any change in found { change.bird == bird }
      }
    }
    and every at in 1..found.size { found[at - 1].bird < found[at].bird }
}

spec fn is_true_change(seen: View, stood: Huddle, change: Change) -> Bool {
  bird = seen.birds.get(change.bird) else return false
  bird.has_egg
    and change.loss == loss_in(seen, stood, change.bird)
    and change.loss_now == loss_in(seen, seen.huddle, change.bird)
    and change.loss != change.loss_now
    and if bird.warmth is some(warmth) {
      (change.warning == :costs_egg) == (warmth <= change.loss and warmth > change.loss_now)
        and (change.warning == :saves_egg) == (warmth > change.loss and warmth <= change.loss_now)
    } else {
      change.warning is none
    }
}

spec fn loss_in(seen: View, stood: Huddle, bird: BirdId) -> Int {
  wind = seen.forecast.first() else return 0
  weather.loss_by_the_rules(stood, stood.cells[bird], wind)
}

// Once a shuffle is made, each egg's loss is what anyone who tried it was told, or else is as it
// was. That's the loss on the board, or the one that the wind takes if the shuffle ends the round.
// The server doesn't call this.
pub fn a_try_comes_true(
  edit played: Game,
  watcher: Seat,
  mover: BirdId,
  to: Cell,
) -> ProofOnly<Bool> fails nothing {
  proved require not played.is_over()
  claim result

  before = played.view(watcher)
  found = changes(before, mover, to) catch _ { return proof_only(true) }
  outcome = played.play(played.awaited(), :shuffle(mover, to)) catch _ { return proof_only(true) }
  after = played.view(watcher)
  losses_now = List.filled_by(bird_count, bird => before.coming_loss(bird))
  losses = outcome.gust?.losses else List.filled_by(bird_count, bird => after.coming_loss(bird))

  spec are_rows_true = every change in found {
    change.loss == losses[change.bird] and change.loss_now == losses_now[change.bird]
  }

  spec is_none_missing = every bird in 0..bird_count {
    if before.birds[bird].has_egg and losses[bird] != losses_now[bird] {
      any change in found { change.bird == bird }
    }
  }

  // The watcher loses no egg to the shuffle unwarned, nor one that they were told it would save.
  spec are_warnings_true = every change in found {
    if outcome.gust is not none and before.birds[change.bird].warmth is some(warmth) {
      is_lost = not after.birds[change.bird].has_egg
      (change.warning == :costs_egg) == (is_lost and warmth > change.loss_now)
        and (change.warning == :saves_egg) == (not is_lost and warmth <= change.loss_now)
    }
  }

  proof_only(are_rows_true and is_none_missing and are_warnings_true)
}
