import ./views { bobs_view, names }
import ./weather { Wind }

test "a swap is told from the asking to the answer" {
  offer = Offer { asker: 0, asked: 4 }
  seen = View { ..bobs_view(), offer }
  expect deed(seen, names, 0, :asked(offer)) == "ann asks bob to swap A1 and B1."
  expect prompt(seen, names) == """
    A1 asks for B1's place, with no fish.
      B1 would lose 12 this round with the swap, and 8 without it.
      A1 would lose 8 this round with the swap, and 12 without it.
    For other terms: counter B1 A1, then get N, pay N or nothing
    To agree: swap B1 A1. To refuse: no
    """
  expect deed(seen, names, 1, :swapped(offer)) == "bob agrees, and A1 and B1 change places."
  expect deed(seen, names, 1, :swapped(Offer { asker: 4, asked: 5 })) == "bob swaps B1 and B2."
}

test "an offer and its payment say who pays whom" {
  (paying, getting) =
    (Offer { asker: 0, asked: 4, price: 3 }, Offer { asker: 0, asked: 4, price: -1 })
  seen = bobs_view()
  expect deed(seen, names, 0, :asked(paying)).ends_with("B1.\nann would pay bob 3 fish.")
  expect deed(seen, names, 0, :asked(getting)).ends_with("B1.\nbob would pay ann 1 fish.")
  expect deed(seen, names, 1, :swapped(paying)).ends_with("places.\nann pays bob 3 fish.")
  expect deed(seen, names, 1, :swapped(getting)).ends_with("places.\nbob pays ann 1 fish.")
}

test "whoever must answer a counter is shown its terms, and isn't invited to counter back" {
  offer = Offer { asker: 1, asked: 5, price: -5, is_counter: true }
  expect prompt(View { ..bobs_view(), offer }, names) == """
    The counter is to swap B2 and A2.
    bob would pay ann 5 fish.
      B2 would lose 4 this round with the swap, and 2 without it.
      A2 has no egg, and loses nothing either way.
    To agree: swap B2 A2 pay 5. To refuse: no
    """
}

test "all that's said of a deal fits 80 columns, with the longest names and any price" {
  long_names = ["a", "b", "c"].map(letter => letter.repeat(16))
  offer = Offer {
    asker: each(0, 1),
    asked: 4,
    price: each(-40, 0, 40),
    is_counter: each(true, false),
  }

  seen = View { ..bobs_view(), offer, fish: [40, 40, 40] }
  screens: List<Text> = [
    prompt(seen, long_names),
    deed(seen, long_names, 0, :asked(offer)),
    deed(seen, long_names, 1, :swapped(offer)),
    standings(seen, long_names),
    price_rule,
  ]

  for screen in screens { expect screen.lines().all(line => line.size <= 80) }
  for reason in Refusal.all { expect refusal(reason).size <= 80 }
}

test "a gust lists the losses of the birds that had eggs" {
  wind = Wind { from: :west, strength: :gale }
  blown = Gust { wind, losses: List.filled_by(12, bird => bird), lost_eggs: [1] }
  expect gust(bobs_view(), names, blown) == """

    The gale blows, and the huddle creeps east. Warmth lost:
      A1-0 A2-1 A3-2 A4-3 B1-4 B2-5 B3-6 B4-7 C1-8 C2-9 C3-10 C4-11
    A2 has no warmth left, and ann loses an egg.
    """
  expect not gust(bobs_view(), names, Gust { ..blown, lost_eggs: [] }).contains("A2")
}

test "the ending gives the points and the winners" {
  expect ending(bobs_view(), names) == """

    The storm is over.
    The colony has 11 of its 12 eggs: enough for the bonus, which needs 9.
      eggs  turns in the wind  bonus  fish  points
         3                  2      2     7      39  ann
         4                  2      2    13      55  bob
         4                  2      2    10      52  cy
    bob wins.
    """
  expect ending(View { ..bobs_view(), fish: [10, 10, 10] }, names)
    .ends_with("\nbob and cy share the win.")
}

test "the ending says so when there's no bonus, and when one player wins or none does" {
  var seen = bobs_view()
  for id in [2, 3, 8] { seen.birds[id].has_egg = false }

  expect ending(seen, names) == """

    The storm is over.
    The colony has 8 of its 12 eggs: too few for the bonus, which needs 9.
      eggs  turns in the wind  bonus  fish  points
         1                  2      0     7      17  ann
         4                  2      0    13      53  bob
         3                  2      0    10      40  cy
    bob wins.
    """

  for edit bird in seen.birds { bird.has_egg = false }

  expect ending(seen, names).ends_with("\nNobody wins.")
}
