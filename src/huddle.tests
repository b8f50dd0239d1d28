import random
import ./drawings { block, cells_of, drawn, marked }

const ring = """
      a b c
     d * + e
      f g h i j k l
    """

test "a huddle is twelve birds in one piece, each in its own cell" {
  cells = cells_of(block)
  expect Huddle.of(cells) is not none
  expect Huddle.of(cells[1..]) is none
  expect Huddle.of(cells[1..] + [cells[5]]) is none
  expect Huddle.of(cells_of("a b c d e f   g h i j k l")) is none
}

test "the rim starts at the top and goes clockwise" {
  rim = drawn(block).rim()
  expect rim.size == 16
  expect rim[..2] == [marked(block, '1'), marked(block, '2')]
  expect rim[7] == marked(block, '4') and rim[14] == marked(block, '3')
}

test "an enclosed hollow isn't on the rim" {
  expect not drawn(ring).rim().has(marked(ring, each('*', '+')))
}

test "a swap trades two cells, and a creep moves every bird alike" {
  var huddle = drawn(block)
  huddle.swap(0, 1)
  huddle.creep(:southwest)
  expect huddle.cells == [marked(block, 'b'), marked(block, 'a')] + cells_of(block)[2..]
  expect huddle.drift == Cell { column: -1, row: 1 }
}

test "a bird on the edge walks the short way round to the far side" {
  var huddle = drawn(block)
  expect huddle.shuffle(0, marked(block, '4')).size == 8  // its own cell, and seven steps
  expect huddle.cells[0] == marked(block, '4')
}

test "a bird inside can't get out, and nor can one whose only gap is between two birds" {
  notch = """
       a b
      c d *
       e f g h i j k l
    """
  expect drawn(block).destinations(5).is_empty()
  expect drawn(notch).can_spare(3) and drawn(notch).destinations(3).is_empty()
}

test "a bird can't squeeze into a bay with a narrow mouth" {
  bay = """
       a b
      c * +
       d e f g h i j k l
    """
  var huddle = drawn(bay)
  expect huddle.rim().has(marked(bay, '*'))
  expect huddle.shuffle(11, marked(bay, '*')) fails :no_way_through
  expect huddle.destinations(11).has(marked(bay, '+'))
}

test "a bird that joins two parts stays, even if it would join them again where it stops" {
  hook = """
       a * e f g h i j k l
      b c d
    """
  var huddle = drawn(hook)
  expect huddle.shuffle(3, marked(hook, '*')) fails :would_split
}

test "a bird can't move into an enclosed hollow" {
  hollow = """
       a b c
      d l * e
       f + g
        h i j k
    """
  var huddle = drawn(hollow)
  expect huddle.shuffle(11, marked(hollow, '*')) fails :no_way_through
}

// A plain model, which uses a drawing's geometry and none of the code's directions.
fn are_adjacent(a: Cell, b: Cell) -> Bool {
  across = 2 * (a.column - b.column) + a.row - b.row
  across * across + 3 * (a.row - b.row).pow(2) == 4
}

fn flood(area: [Cell], from: Cell, can_step: fn(Cell, Cell) -> Bool) -> List<Cell> {
  var wet: List<Cell> = [from], at = 0
  while at < wet.size {
    for cell in area {
      if are_adjacent(wet[at], cell) and not wet.has(cell) and can_step(wet[at], cell) {
        wet.push(cell)
      }
    }

    at += 1
  }

  wet
}

fn model_destinations(cells: [Cell], bird: BirdId) -> Set<Cell> {
  others = cells.filter(cell => cell != cells[bird])
  if flood(others, others[0], (_, _) => true).size < others.size { return Set() }

  columns = cells.map(cell => cell.column).sorted()
  rows = cells.map(cell => cell.row).sorted()
  var ice = List<Cell>()
  for row in rows[0] - 1..=rows[11] + 1 {
    for column in columns[0] - 1..=columns[11] + 1 {
      if not cells.has(Cell { column, row }) { ice.push(Cell { column, row }) }
    }
  }

  outside = flood(ice, ice[0], (_, _) => true)
  walked = flood(ice, cells[bird], (from, to) => {
    others.count(other => are_adjacent(other, from) and are_adjacent(other, to)) == 1
  })

  Set.of(walked.filter(cell => outside.has(cell)))
}

test "shuffles agree with a plain model as the huddle wanders" (seed: u32) {
  var huddle = drawn(if seed % 2 == 0 { block } else { ring }), rng = random.new(seed)
  for _ in 0..30 {
    bird = BirdId(rng.below(bird_count))
    allowed = model_destinations(huddle.cells, bird)
    expect Set.of(huddle.destinations(bird)) == allowed

    to = rng.choice(huddle.rim()) else panic("a huddle has a rim")
    has_moved = {
      _ = huddle.shuffle(bird, to)
      true
    } catch _ {
      false
    }

    expect has_moved == allowed.has(to)
  }
}
