// Positions for the tests that work from one player's view.
import ./drawings { block, drawn }
import ./game { Seat }
import ./view { SeenBird, View }
import ./weather { Wind }

// What `seat` sees of a drawing in round 1, with a gale from the west and ten fish each. `owners`
// has the letter of each bird's owner. A bird with no warmth has lost its egg.
pub fn view_from(seat: Seat, drawing: Str, owners: Str, warmths: [Size]) -> View {
  player_count = Set.of(owners.bytes).size
  View {
    seat,
    player_count,
    huddle: drawn(drawing),
    birds: List.filled_by(12, id => {
      owner = Seat(owners[id] - 'A')
      SeenBird {
        owner,
        has_egg: warmths[id] > 0,
        turns_in_the_wind: 0,
        warmth: if owner == seat { warmths[id] } else { none },
      }
    }),
    fish: List.filled(player_count, Size(10)),
    round: 0,
    forecast: [Wind { from: :west, strength: :gale }],
    offer: none,
  }
}

pub const names: List<Text> = ["ann", "bob", "cy"]

// What bob sees in round 3. Each player has one row of the block, and bird A2 has lost its egg.
pub fn bobs_view() -> View {
  var seen = view_from(1, block, "AAAABBBBCCCC", [40, 0, 42, 43, 44, 45, 46, 47, 48, 49, 50, 51])
  for id in [0, 4, 8] { seen.birds[id].turns_in_the_wind = 2 }

  seen.forecast.push(Wind { from: :northwest, strength: :blizzard })
  View { ..seen, fish: [7, 13, 10], round: 2 }
}
