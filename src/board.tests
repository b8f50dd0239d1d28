import random
import ./drawings { block, marked, opening }
import ./game { PlayerCount }
import ./views { bobs_view, names, view_from }

test "the board shows the wind, the birds, the spots, and only the player's own warmth" {
  expect show(bobs_view(), names) == """

    Round 3 of 12: a gale from the west. Next: a blizzard from the north-west.

                1~    2     3     4     5
      -->   16   [A1]  (a2)  [A3]  [A4]    6~
         -->   15   [B1]  [B2]~ [B3]  [B4]    7
            -->   14   [C1]  [C2]  [C3]  [C4]    8
                     13    12    11    10~    9

      Warmth, and the loss that's coming:
      A1 ??-12  A2 no egg A3 ??-4   A4 ??-5    ann
      B1 44-8   B2 45-2   B3 46-0   B4 47-2    bob (you)
      C1 ??-9   C2 ??-4   C3 ??-4   C4 ??-6    cy
      Fish: ann 7, bob 13, cy 10
    """
}

test "the last round's board forecasts calm, and draws a wind from below" {
  seen = View {
    ..view_from(0, opening, "AAAAAABBBBBB", [41; 12]),
    round: 11,
    forecast: [Wind { from: :southwest, strength: :gale }],
  }

  expect show(seen, names[..2]).starts_with("""

    Round 12 of 12: a gale from the south-west. Next: calm.

             1     2     3     4
         15   [A4]  [A2]  [B5]    5~
      14   [B6]  [B1]~ [B2]  [B3]    6
         13   [A5]  [A1]  [A3]    7
      /^    12   [A6]  [B4]    8~
         /^    11~   10     9
            /^    /^

    """)
}

test "the fish of four players with long names fit the screen" {
  var rng = random.new(1)
  long_names = ["a", "b", "c", "d"].map(letter => letter.repeat(16))
  expect show(game.deal(4, edit rng).view(0), long_names).lines().last_items(2) == [
    "  Fish: aaaaaaaaaaaaaaaa 10, bbbbbbbbbbbbbbbb 10,",
    "        cccccccccccccccc 10, dddddddddddddddd 10",
  ]
}

test "birds and spots are found by the names on the board" {
  seen = bobs_view()
  expect find_bird(seen, each("B2", "b2")) == 5
  expect find_bird(seen, each("b5", "d1", "b", "")) is none
  expect find_spot(seen, 8) == marked(block, '4')
  expect find_spot(seen, each(0, 17, Int.min_value(), Int.max_value())) is none
}

test "with any number of players, each bird has a name of its own, with its owner's letter" {
  var rng = random.new(1)
  player_count: PlayerCount = each(2, 3, 4)
  seen = game.deal(player_count, edit rng).view(0)
  for seat in 0..player_count {
    for at, bird in seen.flock(seat) {
      name = "{Char("ABCD"[seat])}{at + 1}"
      expect bird_name(seen, bird) == name and find_bird(seen, name) == bird
    }
  }
}

test "a bird's moves are listed from the warmest spot down" {
  expect moves(bobs_view(), 5) == "B2 can't shuffle: it's hemmed in."
  expect moves(bobs_view(), 0) == """
    A1 loses 12 where it stands. It would lose
       6 at spot 7
       8 at spot 6
       9 at spot 8
      10 at spot 3 or 4 or 11 or 12
      11 at spot 5 or 9
      12 at spot 10 or 14
      13 at spot 2 or 13 or 15
    To see who else it affects: try A1 SPOT
    """
}
