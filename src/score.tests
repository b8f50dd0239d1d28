import ./drawings { block, drawn }

// Two players with six birds each, of which the first few have their eggs. Each bird of seat 1 has
// taken two turns in the wind.
fn ending(first_eggs: Int, second_eggs: Int) -> View {
  birds = List.filled_by(12, id => SeenBird {
    owner: id / 6,
    has_egg: id % 6 < if id < 6 { first_eggs } else { second_eggs },
    turns_in_the_wind: 2 * (id / 6),
    warmth: none,
  })

  View {
    seat: 0,
    player_count: 2,
    huddle: drawn(block),
    birds,
    fish: [10, 10],
    round: 12,
    forecast: [],
    offer: none,
  }
}

test "with nine eggs the colony thrives, and turns in the wind can win the game" {
  expect of(ending(5, 4).birds, 0, fish: 10)
    == Score { eggs: 5, turns_in_the_wind: 0, bonus: 0, fish: 10, points: 60 }
  expect of(ending(5, 4).birds, 1, fish: 10)
    == Score { eggs: 4, turns_in_the_wind: 12, bonus: 12, fish: 10, points: 62 }
  expect winners(ending(5, 4)) == [1]
}

test "with eight eggs, there's no bonus" {
  expect of(ending(5, 3).birds, 1, fish: 10).points == 40
  expect winners(ending(5, 3)) == [0]
}

test "a tie is shared, unless every egg is lost" {
  expect winners(ending(4, 4)) == [0, 1]
  expect winners(ending(0, 0)).is_empty()
}

test "fish count without the bonus, but only for a player who has an egg" {
  eggs = [2, 3, 3, 0]
  seen = View {
    ..ending(0, 0),
    player_count: 4,
    birds: List.filled_by(12, id => SeenBird {
      owner: id / 3,
      has_egg: id % 3 < eggs[id / 3],
      turns_in_the_wind: 1,
      warmth: none,
    }),
    fish: [14, 3, 1, 22],
  }

  expect List.filled_by(4, seat => of(seen.birds, seat, seen.fish[seat]).points) == [34, 33, 31, 0]
  expect winners(seen) == [0]
}
