// Reads what a connection was sent, as a player would. It goes by the birds' letters, and not by
// the "(you)" label, which follows whatever view was drawn.

// Returns the letter of each flock whose warmth is given, once for each time that it's drawn.
pub fn flocks_revealed(screen: Str) -> Text {
  var letters = ""
  for line in screen.lines() {
    words = line.words().list()
    for at in 1..words.size {
      if is_bird(words[at - 1]) and words[at][0].is_digit() and words[at].has('-') {
        letters.add(words[at - 1][..1])
        break
      }
    }
  }

  letters
}

fn is_bird(word: Str) -> Bool {
  word.size == 2 and word[0] is 'A'..='D' and word[1].is_digit()
}

// Returns each word that could be a rejoin code.
pub fn codes_in(screen: Str) -> List<Text> {
  screen.words()
    .filter(word => word.size == 32 and word.bytes.all(byte => byte.to_digit(16) is not none))
    .map(word => copy word)
}

test "warmth is noticed on any line, even after a lost egg" {
  expect flocks_revealed("A1 ??-8 ann (you)\nB1 no egg B2  7-4   B3 20-0 bob\n A1-8 B2-4") == "B"
}
