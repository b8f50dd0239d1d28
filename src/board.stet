// Draws the huddle for one player, with the names that they use in commands.
import ./game { Seat }
import ./hex { Cell, Direction }
import ./huddle { BirdId, Shuffle, bird_count }
import ./view { View }
import ./weather { Wind, heat_loss, round_count }

pub const screen_width = 80
const half_cell_width = 3

pub fn letter(seat: Seat) -> Str { ["A", "B", "C", "D"][seat] }

// A bird is named by its owner's letter and its number in their flock, as in B2.
pub fn bird_name(seen: View, bird: BirdId) -> Text {
  owner = seen.birds[bird].owner
  "{letter(owner)}{seen.birds[..bird + 1].count(each => each.owner == owner)}"
}

pub fn find_bird(seen: View, name: Str) -> BirdId? {
  for bird in 0..bird_count {
    if bird_name(seen, bird).equals_no_case_ascii(name) { return bird }
  }

  none
}

// The spots around the outside are numbered from 1.
pub fn find_spot(seen: View, number: Int) -> Cell? {
  if number < 1 { none } else { seen.huddle.rim().get(number - 1) }
}

fn spot_number(rim: [Cell], cell: Cell) -> Int {
  1 + (rim.find(cell) else panic("it's on the rim"))
}

pub fn wind_name(wind: Wind) -> Text { "a {wind.strength.name} from the {wind.from.title}" }

// Shows a game that isn't over. `names` has the player in each seat.
pub fn show(seen: View, names: [Text]) -> Text {
  wind = seen.forecast[0]
  outlook = if seen.forecast.get(1) is some(next) { wind_name(next) } else { "calm" }
  var lines: List<Text> = [
    "",
    "Round {seen.round + 1} of {round_count}: {wind_name(wind)}. Next: {outlook}.",
    "",
  ]
  lines += map_lines(seen, wind)
  lines += ["", "  Warmth, and the loss that's coming:"]
  for seat, name in names { lines.push(flock_line(seen, Seat(seat), name)) }

  lines.push(fish_lines(seen, names))
  lines.join("\n")
}

// Four long names take two rows.
fn fish_lines(seen: View, names: [Text]) -> Text {
  entries = List.filled_by(names.size, seat => "{names[seat]} {seen.fish[seat]}")
  row = "  Fish: {entries.join(", ")}"
  if row.size <= screen_width { return row }
  "  Fish: {entries[..2].join(", ")},\n        {entries[2..].join(", ")}"
}

// One thing to draw, and where.
data Mark { cell: Cell, text: Text }

// In half cells from the west.
fn across(cell: Cell) -> Int { 2 * cell.column + cell.row }

fn map_lines(seen: View, wind: Wind) -> List<Text> {
  var marks = List<Mark>()
  for bird, cell in seen.huddle.cells {
    name = bird_name(seen, BirdId(bird))
    body = if seen.birds[bird].has_egg { "[{name}]" } else { "({name.lower_ascii()})" }
    marks.push(Mark { cell, text: body + ice_mark(seen, cell) })
  }

  rim = seen.huddle.rim()
  for at, cell in rim {
    marks.push(Mark { cell, text: "{at + 1}".pad_start(3) + ice_mark(seen, cell) })
  }

  // Where there's room, an arrow points through a spot at the bird that the wind is hitting.
  for cell in rim {
    upwind = cell.step(wind.from)
    is_free = marks.all(mark => mark.cell != upwind)
    if is_free and seen.huddle.cells.has(cell.step(wind.from.opposite())) {
      marks.push(Mark { cell: upwind, text: arrow(wind.from) })
    }
  }

  lay_out(marks)
}

table arrow(from: Direction) -> Str {
  :east      => " <--"
  :southeast => " ^\\"
  :southwest => " /^"
  :west      => " -->"
  :northwest => " \\v"
  :northeast => " v/"
}

fn ice_mark(seen: View, cell: Cell) -> Str {
  if weather.is_bare_ice(seen.huddle, cell) { "~" } else { "" }
}

fn lay_out(marks: [Mark]) -> List<Text> {
  west_edge = marks.map(mark => across(mark.cell)).min() else panic("a huddle has birds")
  in_order = marks.sorted_by(mark => (mark.cell.row, mark.cell.column))
  var lines = List<Text>()
  for row in in_order.chunks_by(mark => mark.cell.row) {
    var line = ""
    for mark in row {
      line = line.pad_end(1 + half_cell_width * (across(mark.cell) - west_edge)) + mark.text
    }

    lines.push(line)
  }

  lines
}

fn flock_line(seen: View, seat: Seat, name: Str) -> Text {
  entries = seen.flock(seat).map(bird => bird_entry(seen, bird).pad_end(10))
  "  {entries.join("")} {name}{if seat == seen.seat { " (you)" } else { "" }}"
}

fn bird_entry(seen: View, bird: BirdId) -> Text {
  name = bird_name(seen, bird)
  if not seen.birds[bird].has_egg { return "{name} no egg" }
  warmth = seen.birds[bird].warmth.map(amount => "{amount}") else "??"
  "{name} {warmth.pad_start(2)}-{seen.coming_loss(bird)}"
}

// Lists where a bird could shuffle to.
pub fn moves(seen: View, bird: BirdId) -> Text {
  name = bird_name(seen, bird)
  if not seen.huddle.can_spare(bird) { return "{name} can't shuffle: the huddle would split." }
  shuffles = seen.huddle.shuffles(bird)
  if shuffles.is_empty() { return "{name} can't shuffle: it's hemmed in." }

  listing = if seen.birds[bird].has_egg {
    "{name} loses {seen.coming_loss(bird)} where it stands. It would lose{rows_by_loss(seen, shuffles)}"
  } else {
    rim = seen.huddle.rim()
    numbers = shuffles.map(shuffle => "{spot_number(rim, shuffle.to)}").join(" ")
    "{name} has no egg, and loses nothing anywhere. It can reach these spots:\n  {numbers}"
  }

  listing + "\nTo see who else it affects: try {name} SPOT"
}

// A spot's number, and what a bird would lose there.
data Spot { number: Int, loss: Int }

// The rows go from the warmest down.
fn rows_by_loss(seen: View, shuffles: [Shuffle]) -> Text {
  rim = seen.huddle.rim()
  spots = shuffles.map(shuffle => Spot {
    number: spot_number(rim, shuffle.to),
    loss: heat_loss(shuffle.after, shuffle.to, seen.forecast[0]),
  })

  var text = ""
  for equals in spots.sorted_by(spot => spot.loss).chunks_by(spot => spot.loss) {
    loss = "{equals[0].loss}".pad_start(4)
    text.add("\n{loss} at spot {equals.map(spot => "{spot.number}").join(" or ")}")
  }

  text
}
