// Reads what a connection was sent, as a player would.

// Returns the letter of each flock whose warmth is given, once for each time that it's drawn. It
// goes by the birds' letters, and not by the "(you)" label, which follows whatever view was drawn.
pub fn flocks_revealed(screen: Str) -> Text {
  var letters = ""
  for line in screen.lines() {
    words = line.words().list()
    for at in 1..words.size {
      if is_bird(words[at - 1]) and words[at][0].is_digit() and words[at].has('-') {
        letters.add(words[at - 1][..1])
        break
      }
    }
  }

  letters
}

fn is_bird(word: Str) -> Bool {
  word.size == 2 and word[0] is 'A'..='D' and word[1].is_digit()
}

test "warmth is noticed on any line, even after a lost egg" {
  expect flocks_revealed("A1 ??-8 ann (you)\nB1 no egg B2  7-4   B3 20-0 bob\n A1-8 B2-4") == "B"
}

pub fn board_count(screen: Str) -> Int { screen.count("Warmth, and the loss that's coming:") }

// The part of a board that has the round, the birds and the spots.
pub fn map_in(screen: Str) -> Text { screen.cut_text("Warmth, and").0 }

// Returns where a board has this bird.
pub fn place_of(bird: Str, screen: Str) -> Int {
  screen.cut_text("Round").1?.find_bytes("[{bird}]") else panic("it's drawn")
}

// Returns the row of a board that ends with this name, and lists that player's birds.
pub fn flock_line(screen: Str, name: Str) -> Text {
  screen.lines().first_where(line => line.ends_with(name)) else panic("no such line")
}

// Reads an entry such as "60-8".
pub fn warmth_and_loss(entry: Str) -> (Int, Int) {
  numbers = entry.split('-').map(part => part.to_int() else panic("it's a number"))
  (numbers[0], numbers[1])
}

// Reads the bird's coming loss from an entry on the board, such as "A1 ??-8".
pub fn loss_of(bird: Str, screen: Str) -> Int {
  entry = screen.cut_text("Warmth, and").1?.cut_text("{bird} ").1?.words().first()
    else panic("it's listed")
  entry.cut('-').1?.to_int() else panic("it has its egg")
}

// Whether the screen has a figure for this bird's loss, as in "A1 loses 4", "A1 would lose 4",
// "A1 60-4" or "A1-4".
pub fn gives_loss(screen: Str, name: Str) -> Bool {
  screen.split_text(name).list()[1..].any(rest => {
    match rest.words().list() {
      ["loses", figure, ..] | ["would", "lose", figure, ..] => figure[0].is_digit()
      [entry, ..] => entry.has('-') and entry[entry.size - 1].is_digit()
      [] => false
    }
  })
}

// Returns the line that a board gives for the fish.
pub fn fish_in(screen: Str) -> Text {
  screen.lines().first_where(line => line.starts_with("  Fish: "))?.trim() else panic("it's drawn")
}

// Returns the warmest spot in an answer to `moves`, if it gives any losses.
pub fn first_spot(listing: Str) -> Text? {
  rest = try listing.cut_text("at spot ").1
  try rest.words().first()
}

// Returns the line that would agree to the offer or counter that the screen ends with.
pub fn agreeing_line(screen: Str) -> Text {
  last_line = screen.lines().last() else panic("something was sent")
  last_line.strip_prefix("To agree: ")?.strip_suffix(". To refuse: no") else panic("it's a prompt")
}

// Returns the letter that a player is told is theirs, if a game begins on this screen.
pub fn own_letter(screen: Str) -> u8? { screen.cut_text("Your birds have the letter ").1?.get(0) }

// Returns the line that a player is told to come back with as a game begins.
pub fn rejoin_line(opening: Str) -> Text {
  rest = opening.cut_text("come back and type: ").1 else panic("a code is given")
  rest.cut('\n').0
}

// Returns each word that could be a rejoin code.
pub fn codes_in(screen: Str) -> List<Text> {
  screen.words()
    .filter(word => word.size == 32 and word.bytes.all(byte => byte.to_digit(16) is not none))
    .map(word => copy word)
}
