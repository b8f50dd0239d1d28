// Where the birds stand, and how they may move. Nothing here knows who owns a bird.
import ./hex { Cell, Direction, are_neighbors }

pub const bird_count = 12

pub type BirdId = Int where 0 <= it < bird_count

// `cells` has each bird's cell, on a grid that travels with the huddle. `drift` is how far that
// grid has crept across the ice.
pub type Huddle { pub readonly cells: List<Cell>, pub readonly drift: Cell }
  claim @cells.size == bird_count
  claim are_apart(@cells)
  claim is_one_piece(@cells)

// No two birds share a cell.
pub spec fn are_apart(cells: [Cell]) -> Bool {
  every i in 0..cells.size {
    every j in 0..i { cells[i] != cells[j] }
  }
}

// Wherever a fence is put up on the ice, it either comes between two birds that touch, or leaves
// all of the birds on one side.
pub spec fn is_one_piece(cells: [Cell]) -> Bool {
  every fenced: List<Cell> {
    if parts_no_neighbors(cells, fenced) { is_on_one_side(cells, fenced) }
  }
}

spec fn parts_no_neighbors(cells: [Cell], fenced: [Cell]) -> Bool {
  every a in cells {
    every b in cells {
      if are_neighbors(a, b) { fenced.has(a) == fenced.has(b) }
    }
  }
}

spec fn is_on_one_side(cells: [Cell], fenced: [Cell]) -> Bool {
  every a in cells {
    every b in cells { fenced.has(a) == fenced.has(b) }
  }
}

// Returns none unless there's a different cell for each bird, and they're in one piece.
pub fn Huddle.of(cells: [Cell]) -> Huddle? {
  if cells.size != bird_count or has_repeats(cells) or not holds_together(cells) { return none }
  Huddle { cells: copy cells, drift: Cell { column: 0, row: 0 } }
}

fn has_repeats(cells: [Cell]) -> Bool {
  claim result == not are_apart(cells)

  for i, cell in cells {
    if cells[..i].has(cell) { return true }
  }

  false
}

fn holds_together(cells: [Cell]) -> Bool {
  claim result == is_one_piece(cells)

  first = cells.first() else return true
  var reached: List<Cell> = [first]
  while next_to_reach(cells, reached) is some(cell) {
    invariant reached.has(first) and every each in reached { cells.has(each) }
    invariant every fenced: List<Cell> {
      if parts_no_neighbors(cells, fenced) { is_on_one_side(reached, fenced) }
    }

    reached.push(cell)
  }

  cells.all(cell => reached.has(cell))
}

fn next_to_reach(cells: [Cell], reached: [Cell]) -> Cell? {
  cells.first_where(cell => not reached.has(cell) and reached.any(other => other.touches(cell)))
}

// Returns the empty cells around the outside, clockwise from the top. It follows the huddle's edge,
// so it leaves out any hollow that the birds enclose.
pub fn Huddle.rim(self) -> List<Cell> {
  top = @cells.min_by(cell => (cell.row, cell.column)) else panic("a huddle has birds")
  var rim = List<Cell>(), bird = top, facing = Direction.northwest
  loop {
    rim.push_unique(bird.step(facing))
    ahead = bird.step(facing.turned(1))
    if @cells.has(ahead) {
      bird = ahead
      facing = facing.turned(-1)
    } else {
      facing = facing.turned(1)
    }

    if bird == top and facing == :northwest { return rim }
  }
}

pub fn Huddle.swap(edit self, a: BirdId, b: BirdId) {
  claim @cells == (old @cells).with_item_at(a, old @cells[b]).with_item_at(b, old @cells[a])
  claim @drift == old @drift

  @cells.swap(a, b)
}

pub fn Huddle.creep(edit self, toward: Direction) {
  claim @cells == old @cells and @drift == (old @drift).step(toward)

  @drift = @drift.step(toward)
}
