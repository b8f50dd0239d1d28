// The wind and the ice, and the warmth that they take. Nothing here knows who owns a bird.
import random
import ./hex { Cell, Direction, are_neighbors }
import ./huddle { BirdId, Huddle }

pub const round_count = 12
pub const bare_ice_loss = 2

pub table Strength | bite: u8 {
  breeze           | 1
  gale             | 2
  blizzard         | 3
}

pub data Wind { from: Direction, strength: Strength }

// Every storm builds in the same way, so that only its direction is a matter of luck.
const strengths: [Strength; round_count] = [
  :breeze,
  :breeze,
  :gale,
  :gale,
  :breeze,
  :gale,
  :gale,
  :blizzard,
  :gale,
  :blizzard,
  :blizzard,
  :gale,
]

// Returns the wind for each round. From one to the next, it holds or veers by one sixth of a
// circle.
pub fn storm(edit rng: random.Rng) -> List<Wind> {
  claim result.size == round_count

  var winds = List<Wind>(), from = Direction.all[rng.below(6)]
  for strength in strengths {
    winds.push(Wind { from, strength })
    from = from.turned(i8(rng.below(3) - 1))
  }

  winds
}

// Most of the ice has snow on it, but one cell in seven is bare. No two of those touch.
pub fn is_bare_ice(huddle: Huddle, cell: Cell) -> Bool {
  claim result == is_bare(cell, huddle.drift)

  ground = cell.plus(huddle.drift)
  (ground.column + 3 * ground.row).floor_mod(7) == 0
}

spec fn is_bare(cell: Cell, drift: Cell) -> Bool {
  (cell.column + drift.column + 3 * (cell.row + drift.row)) % 7 == 0
}

// How much of the wind reaches a cell, from 0 to 4. A bird straight upwind of it blocks 2, and one
// on either side of that blocks 1.
pub fn exposure(huddle: Huddle, cell: Cell, from: Direction) -> Int {
  claim 0 <= result <= 4

  2 * gap(huddle, cell, from)
    + gap(huddle, cell, from.turned(-1))
    + gap(huddle, cell, from.turned(1))
}

// Returns 1 if the cell has no neighbor on that side, and 0 if it has.
fn gap(huddle: Huddle, cell: Cell, side: Direction) -> Int {
  if huddle.cells.has(cell.step(side)) { 0 } else { 1 }
}

// A bird takes a turn in the wind when nobody stands straight upwind of it.
pub fn is_in_the_wind(huddle: Huddle, cell: Cell, from: Direction) -> Bool {
  claim result == is_open(huddle.cells, cell, from)

  not huddle.cells.has(cell.step(from))
}

// No bird stands next to the cell on that side.
pub spec fn is_open(cells: [Cell], cell: Cell, side: Direction) -> Bool {
  every other in cells {
    other.column != cell.column + side.columns or other.row != cell.row + side.rows
  }
}

// The warmth that a bird in this cell loses in one round. Each neighbor shares its heat, which
// saves 1 on that side.
pub fn heat_loss(huddle: Huddle, cell: Cell, wind: Wind) -> Int {
  claim result == loss_by_the_rules(huddle, cell, wind)

  // Nobody gains warmth, and nobody loses more than 20 at once.
  claim 0 <= result <= 20

  open_sides = Direction.all.count(side => not huddle.cells.has(cell.step(side)))
  underfoot = if is_bare_ice(huddle, cell) { bare_ice_loss } else { 0 }
  wind.strength.bite * exposure(huddle, cell, wind.from) + open_sides + underfoot
}

// What the `rules` command tells players, one side of the bird at a time. It has its own numbers
// and calls none of the code above, so that one slip can't change both.
pub spec fn loss_by_the_rules(huddle: Huddle, cell: Cell, wind: Wind) -> Int {
  through_sides = Direction.all.sum(side => {
    if is_open(huddle.cells, cell, side) { 1 + wind_through(side, wind) } else { 0 }
  })

  through_sides + if is_bare(cell, huddle.drift) { 2 } else { 0 }
}

// The wind takes 2 through the side that faces it, and 1 through each side next to that. A gale
// doubles this, and a blizzard triples it.
spec fn wind_through(side: Direction, wind: Wind) -> Int {
  facing = Cell { column: wind.from.columns, row: wind.from.rows }
  is_aslant = are_neighbors(Cell { column: side.columns, row: side.rows }, facing)
  share = if side == wind.from { 2 } else if is_aslant { 1 } else { 0 }
  match wind.strength {
    :breeze => share
    :gale => 2 * share
    :blizzard => 3 * share
  }
}

// It makes no difference which bird stands where, as long as the same cells are taken.
pub proof fn only_places_matter(a: Huddle, b: Huddle, cell: Cell, wind: Wind) {
  require a.drift == b.drift, every place: Cell { a.cells.has(place) == b.cells.has(place) }

  claim heat_loss(a, cell, wind) == heat_loss(b, cell, wind)
}

// A bird is never made colder by gaining a neighbor.
pub proof fn neighbors_never_hurt(before: Huddle, after: Huddle, cell: Cell, wind: Wind) {
  require before.drift == after.drift
  require every other in before.cells {
    if are_neighbors(cell, other) { after.cells.has(other) }
  }

  claim heat_loss(after, cell, wind) <= heat_loss(before, cell, wind)
}
