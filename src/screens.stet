// The screens that are drawn for each player from their own view of the game.
import ./board
import ./command { Refused }
import ./game { Deed, Gust, Seat }
import ./meaning { bird_named, shuffle_named }
import ./story
import ./trial
import ./view { View }

pub type Screen =
  | board
  | prompt
  | standings
  | moves(bird: Text)
  | trial(bird: Text, spot: Int)
  | deed(actor: Seat, done: Deed)
  | gust(read Gust)
  | ending

// `names` has the player in each seat.
pub fn draw(seen: View, names: [Text], screen: Screen) -> Text {
  match screen {
    :board => board.show(seen, names)
    :prompt => story.prompt(seen, names)
    :standings => story.standings(seen, names)
    :moves(name) =>
      board.moves(seen, bird_named(seen, name) catch refused { return refused.reason })
    :trial(name, spot) => draw_trial(seen, name, spot) catch refused { refused.reason }
    :deed(actor, done) => story.deed(seen, names, actor, done)
    :gust(blown) => story.gust(seen, names, blown)
    :ending => story.ending(seen, names)
  }
}

fn draw_trial(seen: View, name: Str, spot: Int) -> Text fails command.Refused {
  (bird, to) = shuffle_named(seen, name, spot)
  changes = trial.changes(seen, bird, to) catch blocked {
    fail command.Refused { reason: story.refusal(game.refusal_for(blocked)) }
  }

  story.trial(seen, bird, spot, changes)
}
