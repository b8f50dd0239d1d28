import random
import ./drawings { block, drawn }

fn losses(huddle: Huddle, wind: Wind) -> List<Int> {
  huddle.cells.map(cell => heat_loss(huddle, cell, wind))
}

test "a west gale bites the west end, and spares the middle" {
  huddle = drawn(block)
  expect huddle.cells.map(cell => exposure(huddle, cell, :west))
    == [4, 1, 1, 1, 3, 0, 0, 0, 3, 1, 1, 1]
  expect huddle.cells.map(cell => is_bare_ice(huddle, cell)).count(is_bare => is_bare) == 1
  expect is_bare_ice(huddle, huddle.cells[5])
  expect losses(huddle, Wind { from: :west, strength: :gale })
    == [12, 4, 4, 5, 8, 2, 0, 2, 9, 4, 4, 6]
}

test "creeping takes one bird off the bare ice, and puts another on it" {
  var huddle = drawn(block)
  huddle.creep(:east)
  expect not is_bare_ice(huddle, huddle.cells[5]) and is_bare_ice(huddle, huddle.cells[4])
}

test "a bird that leaves the windward edge exposes the one behind it" {
  var huddle = drawn(block)
  wind = Wind { from: :west, strength: :blizzard }
  expect not is_in_the_wind(huddle, huddle.cells[1], :west) and losses(huddle, wind)[1] == 5
  _ = huddle.shuffle(0, huddle.cells[7].step(:east))
  expect is_in_the_wind(huddle, huddle.cells[1], :west) and losses(huddle, wind)[1] == 12
}

test "the wind never swings by more than a sixth of a circle" (seed: u32) {
  var rng = random.new(seed)
  winds = storm(edit rng)
  for round in 1..round_count {
    last = winds[round - 1].from
    expect [last.turned(-1), last, last.turned(1)].has(winds[round].from)
  }
}

// The claims take each direction's offset from its table, so this is what ties it to its name.
test "each wind hits the side that it's named for" {
  (from, windward) = each(
    (Direction.northwest, 1),
    (:northeast, 2),
    (:west, 4),
    (:east, 6),
    (:southwest, 8),
    (:southeast, 9),
  )

  cells = drawn(block).cells
  expect cells[5].step(from) == cells[windward]
  expect from.title.replace("-", "") == from.name
}

test "every storm builds in the same way" (seed: u32) {
  var rng = random.new(seed)
  expect storm(edit rng).map(wind => wind.strength.bite) == [1, 1, 2, 2, 1, 2, 2, 3, 2, 3, 3, 2]
}
