// Works out what a shuffle would do to this round's losses, without making it.
import ./hex { Cell }
import ./huddle { BirdId, Blocked, bird_count }
import ./view { SeenBird, View }

// What a shuffle does to whether an egg lasts this round.
pub type Warning = costs_egg | saves_egg

// The bird's coming loss would be `loss` with the shuffle, and is `loss_now` without it.
pub data Change { bird: BirdId, loss: Int, loss_now: Int, warning: Warning? }

// Returns a change for each bird with an egg whose loss would differ, in the order of their ids.
pub fn changes(seen: View, mover: BirdId, to: Cell) -> List<Change> fails Blocked {
  var after = seen
  _ = after.huddle.shuffle(mover, to)

  var found = List<Change>()
  for bird in 0..bird_count {
    (loss, loss_now) = (after.coming_loss(bird), seen.coming_loss(bird))
    if not seen.birds[bird].has_egg or loss == loss_now { continue }
    warning = warning_for(seen.birds[bird], loss, loss_now)
    found.push(Change { bird, loss, loss_now, warning })
  }

  found
}

// Another player's bird gets no warning, since that would give its warmth away.
fn warning_for(bird: SeenBird, loss: Int, loss_now: Int) -> Warning? {
  warmth = try bird.warmth
  if loss_now < warmth <= loss { return :costs_egg }
  if loss < warmth <= loss_now { return :saves_egg }
  none
}
