import ./drawings { block, cells_of, drawn, marked }

const ring = """
      a b c
     d * + e
      f g h i j k l
    """

test "a huddle is twelve birds in one piece, each in its own cell" {
  cells = cells_of(block)
  expect Huddle.of(cells) is not none
  expect Huddle.of(cells[1..]) is none
  expect Huddle.of(cells[1..] + [cells[5]]) is none
  expect Huddle.of(cells_of("a b c d e f   g h i j k l")) is none
}

test "the rim starts at the top and goes clockwise" {
  rim = drawn(block).rim()
  expect rim.size == 16
  expect rim[..2] == [marked(block, '1'), marked(block, '2')]
  expect rim[7] == marked(block, '4') and rim[14] == marked(block, '3')
}

test "an enclosed hollow isn't on the rim" {
  expect not drawn(ring).rim().has(marked(ring, each('*', '+')))
}

test "a swap trades two cells, and a creep moves every bird alike" {
  var huddle = drawn(block)
  huddle.swap(0, 1)
  huddle.creep(:southwest)
  expect huddle.cells == [marked(block, 'b'), marked(block, 'a')] + cells_of(block)[2..]
  expect huddle.drift == Cell { column: -1, row: 1 }
}
