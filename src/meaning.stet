// Works out what a typed move means, from the names that a player's board gives birds and spots.
import ./board
import ./command { Move, Refused }
import ./game { Action, Price }
import ./hex { Cell }
import ./huddle { BirdId }
import ./story
import ./view { View }

// Whether the action is allowed is left to the game.
pub fn of(seen: View, move: Move) -> Action fails Refused {
  claim if succeeds { is_meant(seen, move, result) }

  match move {
    :shuffle(name, spot) => {
      (bird, to) = shuffle_named(seen, name, spot)
      :shuffle(bird, to)
    }
    :swap(mine, other, price) =>
      :swap(bird_named(seen, mine), bird_named(seen, other), valid_price(price))
    :counter(mine, other, price) =>
      :counter(bird_named(seen, mine), bird_named(seen, other), valid_price(price))
    :decline => :decline
    :pass => :pass
  }
}

// The action is of the kind that was typed, with the birds, spot and price that were named.
pub spec fn is_meant(seen: View, move: Move, action: Action) -> Bool {
  match move {
    :shuffle(name, spot) => action is :shuffle(bird, to)
      and board.find_bird(seen, name) == bird
      and board.find_spot(seen, spot) == to
    :swap(my_name, other_name, named) => action is :swap(mine, other, price)
      and named == price
      and board.find_bird(seen, my_name) == mine
      and board.find_bird(seen, other_name) == other
    :counter(my_name, other_name, named) => action is :counter(mine, other, price)
      and named == price
      and board.find_bird(seen, my_name) == mine
      and board.find_bird(seen, other_name) == other
    :decline => action is :decline
    :pass => action is :pass
  }
}

pub fn bird_named(seen: View, name: Str) -> BirdId fails command.Refused {
  board.find_bird(seen, name)
    else fail command.Refused { reason: "There's no such bird. Type: look" }
}

pub fn shuffle_named(seen: View, name: Str, spot: Int) -> (BirdId, Cell) fails command.Refused {
  to = board.find_spot(seen, spot)
    else fail command.Refused { reason: "There's no such spot. Type: look" }
  (bird_named(seen, name), to)
}

fn valid_price(price: Price?) -> Price fails command.Refused {
  price else fail command.Refused { reason: story.price_rule }
}
