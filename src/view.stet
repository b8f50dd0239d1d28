// What one player may know of a game. Screens, scores and bots work from this, and not from a Game.
import ./game { Offer, PlayerCount, Seat }
import ./huddle { BirdId, Huddle, bird_count }
import ./weather { Wind, heat_loss }

// `warmth` is none for another player's bird.
pub data SeenBird { owner: Seat, has_egg: Bool, turns_in_the_wind: Size, warmth: Size? }

// `fish` has what each seat holds. `forecast` has this round's wind and the next one's, as far as
// the storm lasts.
pub data View {
  seat: Seat,
  player_count: PlayerCount,
  huddle: Huddle,
  birds: List<SeenBird>,
  fish: List<Size>,
  round: Size,
  forecast: List<Wind>,
  offer: Offer?,
}

pub fn View.flock(self, owner: Seat) -> List<BirdId> {
  List.filled_by(bird_count, id => BirdId(id)).filter(id => @birds[id].owner == owner)
}

// What this round takes in the bird's place if nobody moves. Any bird that swapped into that place
// would lose the same.
pub fn View.coming_loss(self, bird: BirdId) -> Int {
  heat_loss(@huddle, @huddle.cells[bird], @forecast[0])
}
