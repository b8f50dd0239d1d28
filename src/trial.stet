// Works out what a shuffle would do to this round's losses, without making it.
import ./hex { Cell }
import ./huddle { BirdId, Blocked, bird_count }
import ./view { View }

// The bird's coming loss would be `loss` with the shuffle, and is `loss_now` without it.
pub data Change { bird: BirdId, loss: Int, loss_now: Int }

// Returns a change for each bird with an egg whose loss would differ, in the order of their ids.
pub fn changes(seen: View, mover: BirdId, to: Cell) -> List<Change> fails Blocked {
  var after = seen
  _ = after.huddle.shuffle(mover, to)

  var found = List<Change>()
  for bird in 0..bird_count {
    (loss, loss_now) = (after.coming_loss(bird), seen.coming_loss(bird))
    if seen.birds[bird].has_egg and loss != loss_now { found.push(Change { bird, loss, loss_now }) }
  }

  found
}
