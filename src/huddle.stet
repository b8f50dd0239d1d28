// Where the birds stand, and how they may move. Nothing here knows who owns a bird.
import ./hex { Cell, Direction, are_neighbors }

pub const bird_count = 12

pub type BirdId = Int where 0 <= it < bird_count

// `cells` has each bird's cell, on a grid that travels with the huddle. `drift` is how far that
// grid has crept across the ice.
pub type Huddle { pub readonly cells: List<Cell>, pub readonly drift: Cell }
  claim @cells.size == bird_count
  claim are_apart(@cells)
  claim is_one_piece(@cells)

// No two birds share a cell.
pub spec fn are_apart(cells: [Cell]) -> Bool {
  every i in 0..cells.size {
    every j in 0..i { cells[i] != cells[j] }
  }
}

// Wherever a fence is put up on the ice, it either comes between two birds that touch, or leaves
// all of the birds on one side.
pub spec fn is_one_piece(cells: [Cell]) -> Bool {
  every fenced: List<Cell> {
    if parts_no_neighbors(cells, fenced) { is_on_one_side(cells, fenced) }
  }
}

spec fn parts_no_neighbors(cells: [Cell], fenced: [Cell]) -> Bool {
  every a in cells {
    every b in cells {
      if are_neighbors(a, b) { fenced.has(a) == fenced.has(b) }
    }
  }
}

spec fn is_on_one_side(cells: [Cell], fenced: [Cell]) -> Bool {
  every a in cells {
    every b in cells { fenced.has(a) == fenced.has(b) }
  }
}

// Returns none unless there's a different cell for each bird, and they're in one piece.
pub fn Huddle.of(cells: [Cell]) -> Huddle? {
  if cells.size != bird_count or has_repeats(cells) or not holds_together(cells) { return none }
  Huddle { cells: copy cells, drift: Cell { column: 0, row: 0 } }
}

fn has_repeats(cells: [Cell]) -> Bool {
  claim result == not are_apart(cells)

  for i, cell in cells {
    if cells[..i].has(cell) { return true }
  }

  false
}

fn holds_together(cells: [Cell]) -> Bool {
  claim result == is_one_piece(cells)

  first = cells.first() else return true
  var reached: List<Cell> = [first]
  while next_to_reach(cells, reached) is some(cell) {
    invariant reached.has(first) and every each in reached { cells.has(each) }
    invariant every fenced: List<Cell> {
      if parts_no_neighbors(cells, fenced) { is_on_one_side(reached, fenced) }
    }

    reached.push(cell)
  }

  cells.all(cell => reached.has(cell))
}

fn next_to_reach(cells: [Cell], reached: [Cell]) -> Cell? {
  cells.first_where(cell => not reached.has(cell) and reached.any(other => other.touches(cell)))
}

// Returns the empty cells around the outside, clockwise from the top. It follows the huddle's edge,
// so it leaves out any hollow that the birds enclose.
pub fn Huddle.rim(self) -> List<Cell> {
  top = @cells.min_by(cell => (cell.row, cell.column)) else panic("a huddle has birds")
  var rim = List<Cell>(), bird = top, facing = Direction.northwest
  loop {
    rim.push_unique(bird.step(facing))
    ahead = bird.step(facing.turned(1))
    if @cells.has(ahead) {
      bird = ahead
      facing = facing.turned(-1)
    } else {
      facing = facing.turned(1)
    }

    if bird == top and facing == :northwest { return rim }
  }
}

pub fn Huddle.swap(edit self, a: BirdId, b: BirdId) {
  claim @cells == (old @cells).with_item_at(a, old @cells[b]).with_item_at(b, old @cells[a])
  claim @drift == old @drift

  @cells.swap(a, b)
}

pub fn Huddle.creep(edit self, toward: Direction) {
  claim @cells == old @cells and @drift == (old @drift).step(toward)

  @drift = @drift.step(toward)
}

// The cells that a bird passes through, from where it stands to where it stops.
pub type Route = List<Cell> where it.size > 0

pub type Blocked = would_split | no_way_through

// A bird steps to an empty cell next to it, with exactly one of the `others` beside the way. With
// two, the gap is too narrow, and with none it would lose touch with the huddle.
spec fn is_slide(others: [Cell], from: Cell, to: Cell) -> Bool {
  are_neighbors(from, to)
    and not others.has(to)
    and not is_too_narrow(others, from, to)
    and any other in others { is_beside(other, from, to) }
}

spec fn is_too_narrow(others: [Cell], from: Cell, to: Cell) -> Bool {
  any left in others {
    any right in others {
      left != right and is_beside(left, from, to) and is_beside(right, from, to)
    }
  }
}

spec fn is_beside(cell: Cell, from: Cell, to: Cell) -> Bool {
  are_neighbors(cell, from) and are_neighbors(cell, to)
}

// The route starts at the bird, and each of its steps is a slide past the other birds.
pub spec fn is_walk(cells: [Cell], bird: BirdId, route: [Cell]) -> Bool {
  bird < cells.size
    and route.size > 0
    and route[0] == cells[bird]
    and every i in 1..route.size { is_slide(cells.without(bird), route[i - 1], route[i]) }
}

fn can_slide(others: [Cell], from: Cell, direction: Direction) -> Bool {
  claim result == is_slide(others, from, from.step(direction))

  has_left = others.has(from.step(direction.turned(-1)))
  has_right = others.has(from.step(direction.turned(1)))
  has_left != has_right and not others.has(from.step(direction))
}

fn Huddle.others(self, bird: BirdId) -> List<Cell> {
  claim result == @cells.without(bird)

  @cells[..bird] + @cells[bird + 1..]
}

// Returns a shortest route to each cell that the bird can slide to, including its own.
fn Huddle.explore(self, bird: BirdId) -> List<Route> {
  claim every route in result { is_walk(@cells, bird, route) }

  others = @others(bird)
  var routes: List<Route> = [[@cells[bird]]], explored = 0
  while explored < routes.size {
    route = copy routes[explored]
    for direction in Direction.all {
      next = end_of(route).step(direction)
      if can_slide(others, end_of(route), direction)
          and routes.all(known => end_of(known) != next) {
        routes.push(route + [next])
      }
    }

    explored += 1
  }

  routes
}

fn end_of(route: Route) -> Cell { route[route.size - 1] }

// The others have to stay in one piece while the bird is on its way, and not just afterward.
pub fn Huddle.can_spare(self, bird: BirdId) -> Bool {
  claim result == is_one_piece(@cells.without(bird))

  holds_together(@others(bird))
}

// Returns the cells that the bird can shuffle to, in the rim's order.
pub fn Huddle.destinations(self, bird: BirdId) -> List<Cell> {
  if not @can_spare(bird) { return [] }
  routes = @explore(bird)
  @rim().filter(cell => routes.any(route => end_of(route) == cell))
}

// A cell that a bird can shuffle to, and the huddle with it standing there.
pub data Shuffle { to: Cell, after: Huddle }

// Returns each shuffle that the bird could make, in the rim's order.
pub fn Huddle.shuffles(self, bird: BirdId) -> List<Shuffle> {
  claim every each in result {
    each.after.cells == @cells.with_item_at(bird, each.to) and each.after.drift == @drift
  }

  @destinations(bird).map(to => {
    var after = self
    _ = after.shuffle(bird, to) catch _ { panic("a bird can reach its destinations") }
    Shuffle { to, after }
  })
}

// Walks a bird any distance around the outside, and returns the way that it went.
pub fn Huddle.shuffle(edit self, bird: BirdId, to: Cell) -> Route fails Blocked {
  claim if fails { identical(self, old self) }
  claim if succeeds {
    @cells == (old @cells).with_item_at(bird, to) and @drift == old @drift
  }

  claim if succeeds {
    is_walk(old @cells, bird, result) and result[result.size - 1] == to
  }

  claim if succeeds { is_one_piece((old @cells).without(bird)) }

  if not @can_spare(bird) { fail Blocked.would_split }
  if @cells.has(to) or not @rim().has(to) { fail Blocked.no_way_through }
  routes = @explore(bird)
  route = routes.first_where(each => end_of(each) == to) else fail Blocked.no_way_through
  @cells[bird] = to
  route
}
