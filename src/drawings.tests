// Lets a test draw a huddle. Birds 0 to 11 are the letters a to l, and neighbors in a row are two
// characters apart. Any other mark names an empty cell.
import ./hex { Cell }
import ./huddle { Huddle }

pub fn marked(drawing: Str, mark: u8) -> Cell {
  for row, line in drawing.lines() {
    if line.find(mark) is some(at) { return Cell { column: (at - row).floor_div(2), row } }
  }

  panic("the drawing lacks a mark")
}

pub fn cells_of(drawing: Str) -> List<Cell> {
  "abcdefghijkl".bytes.map(bird => marked(drawing, bird))
}

pub fn drawn(drawing: Str) -> Huddle {
  Huddle.of(cells_of(drawing)) else panic("the drawing isn't a huddle")
}

pub const block = """
    1 2
     a b c d
    3 e f g h
       i j k l 4
    """

// For two players, A1 to A6 are a to f, and B1 to B6 are g to l. The margin puts B1 on bare ice.
pub const opening = """
          d b k
         l g h i
          e a c
           f j
  """
