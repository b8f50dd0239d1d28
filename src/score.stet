// Scores a game, from what everyone can see.
import ./game { Seat, max_players }
import ./view { SeenBird, View }

pub const points_per_egg = 10
pub const eggs_to_thrive = 9

pub data Score { eggs: Int, turns_in_the_wind: Int, bonus: Int, fish: Int, points: Int }

pub fn egg_count(birds: [SeenBird]) -> Int { birds.count(bird => bird.has_egg) }

pub fn is_thriving(birds: [SeenBird]) -> Bool { egg_count(birds) >= eggs_to_thrive }

pub fn of(birds: [SeenBird], seat: Seat, fish: Size) -> Score {
  // Whatever becomes of the colony, each surviving egg is worth 10, and each fish is worth 1 to a
  // player who has an egg.
  claim result.points
    == 10 * birds.count(bird => bird.owner == seat and bird.has_egg)
      + result.bonus
      + if birds.any(bird => bird.owner == seat and bird.has_egg) { fish } else { 0 }

  // There's no bonus unless nine eggs survive, and then each turn in the wind is worth 1.
  claim result.bonus
    == if birds.count(bird => bird.has_egg) < 9 {
      0
    } else {
      birds.sum(bird => if bird.owner == seat { bird.turns_in_the_wind } else { 0 })
    }

  // The other columns of the standings.
  claim result.fish == fish
  claim result.eggs == birds.count(bird => bird.owner == seat and bird.has_egg)
  claim result.turns_in_the_wind
    == birds.sum(bird => if bird.owner == seat { bird.turns_in_the_wind } else { 0 })

  // Helping the colony never costs points.
  claim result.bonus >= 0

  eggs = birds.count(bird => bird.owner == seat and bird.has_egg)
  turns_in_the_wind = birds.sum(bird => if bird.owner == seat { bird.turns_in_the_wind } else { 0 })
  bonus = if is_thriving(birds) { turns_in_the_wind } else { 0 }
  points = points_per_egg * eggs + bonus + if eggs > 0 { fish } else { 0 }
  Score { eggs, turns_in_the_wind, bonus, fish, points }
}

// Returns the seats with the most points. Nobody wins with none.
pub fn winners(seen: View) -> List<Seat> {
  claim every seat in 0..max_players {
    result.has(seat)
      == (seat < seen.player_count
        and of(seen.birds, seat, seen.fish[seat]).points > 0
        and every rival in 0..seen.player_count {
          of(seen.birds, rival, seen.fish[rival]).points
            <= of(seen.birds, seat, seen.fish[seat]).points
        })
  }

  points = List.filled_by(seen.player_count, seat => of(seen.birds, seat, seen.fish[seat]).points)
  List
    .filled_by(seen.player_count, seat => Seat(seat))
    .filter(seat => points[seat] > 0 and points[seat] == points.max())
}
