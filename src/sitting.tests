// Puts a known game in place of one that was dealt, and keeps what's remembered.
pub fn with_game(dealt: Sitting, known: Game) -> Sitting { Sitting { ..dealt, game: known } }
