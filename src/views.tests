// A position for the tests of what players are shown.
import ./drawings { block, drawn }
import ./view { SeenBird, View }
import ./weather { Wind }

pub const names: List<Text> = ["ann", "bob", "cy"]

// What bob sees in round 3. Each player has one row of the block, and bird A2 has lost its egg.
pub fn bobs_view() -> View {
  View {
    seat: 1,
    player_count: 3,
    huddle: drawn(block),
    birds: List.filled_by(12, id => SeenBird {
      owner: id / 4,
      has_egg: id != 1,
      turns_in_the_wind: if id % 4 == 0 { 2 } else { 0 },
      warmth: if id / 4 == 1 { 40 + id } else { none },
    }),
    fish: [7, 13, 10],
    round: 2,
    forecast: [
      Wind { from: :west, strength: :gale },
      Wind { from: :northwest, strength: :blizzard },
    ],
    offer: none,
  }
}
