import ./drawings { block }
import ./views { view_from }

// Two players with six birds each, of which the first few have their eggs. Each bird of seat 1 has
// taken two turns in the wind.
fn ending(first_eggs: Int, second_eggs: Int) -> View {
  var seen = view_from(0, block, "AAAAAABBBBBB", warmths_for([first_eggs, second_eggs]))
  for id in 6..12 { seen.birds[id].turns_in_the_wind = 2 }

  View { ..seen, round: 12, forecast: [] }
}

// Leaves this many eggs at the start of each flock.
fn warmths_for(eggs: [Int]) -> List<Size> {
  flock_size = 12 / eggs.size
  List.filled_by(12, id => Size(if id % flock_size < eggs[id / flock_size] { 1 } else { 0 }))
}

test "with nine eggs the colony thrives, and turns in the wind can win the game" {
  expect of(ending(5, 4).birds, 0, fish: 10)
    == Score { eggs: 5, turns_in_the_wind: 0, bonus: 0, fish: 10, points: 60 }
  expect of(ending(5, 4).birds, 1, fish: 10)
    == Score { eggs: 4, turns_in_the_wind: 12, bonus: 12, fish: 10, points: 62 }
  expect winners(ending(5, 4)) == [1]
}

test "with eight eggs, there's no bonus" {
  expect of(ending(5, 3).birds, 1, fish: 10).points == 40
  expect winners(ending(5, 3)) == [0]
}

test "a tie is shared, unless every egg is lost" {
  expect winners(ending(4, 4)) == [0, 1]
  expect winners(ending(0, 0)).is_empty()
}

test "fish count without the bonus, but only for a player who has an egg" {
  var seen = view_from(0, block, "AAABBBCCCDDD", warmths_for([2, 3, 3, 0]))
  for edit bird in seen.birds { bird.turns_in_the_wind = 1 }

  seen = View { ..seen, fish: [14, 3, 1, 22], round: 12, forecast: [] }
  expect List.filled_by(4, seat => of(seen.birds, seat, seen.fish[seat]).points) == [34, 33, 31, 0]
  expect winners(seen) == [0]
}
