// Proves that a game gives nobody's warmth away. The server calls nothing here.
part of game

// If two games differ only in how warm other players' birds are, a player can't tell them apart.
pub proof fn warmth_is_hidden(a: Game, b: Game, seat: Seat) {
  require differ_only_in_secrets(a, b, seat)

  claim a.view(seat) == b.view(seat) and a.awaited() == b.awaited()
}

type Answer = done(Outcome) | refused(Refusal)

fn Game.answer_to(edit self, seat: Seat, action: Action) -> Answer {
  Answer.done(@play(seat, action) catch refusal { return :refused(refusal) })
}

// Nor can any action tell them apart, whoever takes it, until an egg is lost in just one of them.
// They have the same refusal or outcome, and afterward they still differ only in secrets.
pub fn no_action_reveals_warmth(
  edit a: Game,
  edit b: Game,
  watcher: Seat,
  actor: Seat,
  action: Action,
) -> ProofOnly<Bool> fails nothing {
  proved require differ_only_in_secrets(a, b, watcher)
  claim result

  one = a.answer_to(actor, action)
  other = b.answer_to(actor, action)

  // The two answers agree one part at a time. Only the list of lost eggs depends on any warmth.
  prove (one is :refused(_)) == (other is :refused(_))
  prove if one is :refused(_) { one == other }
  prove if one is :done(x) and other is :done(y) { x.deed == y.deed }
  prove a.huddle == b.huddle and a.round == b.round and a.turn == b.turn and a.offer == b.offer
  prove a.fish == b.fish
  prove if one is :done(x) and other is :done(y) { (x.gust is none) == (y.gust is none) }
  prove if one is :done(x) and other is :done(y) and x.gust is some(p) and y.gust is some(q) {
    p.losses == q.losses and p.wind == q.wind
  }

  prove if every id in 0..bird_count { (a.birds[id].warmth > 0) == (b.birds[id].warmth > 0) } {
    differ_only_in_secrets(a, b, watcher)
  }

  spec has_same_eggs = every id in 0..bird_count {
    (a.birds[id].warmth > 0) == (b.birds[id].warmth > 0)
  }

  prove if has_same_eggs { eggs_lost(one) == eggs_lost(other) } by {
    prove every id in 0..bird_count { eggs_lost(one).has(id) == eggs_lost(other).has(id) }
    same_members_sorted(eggs_lost(one), eggs_lost(other), (first, second) => first < second)
  }

  proof_only(not has_same_eggs or (one == other and differ_only_in_secrets(a, b, watcher)))
}

spec fn eggs_lost(answer: Answer) -> [BirdId] {
  if answer is :done(outcome) and outcome.gust is some(gust) { gust.lost_eggs } else { [] }
}

// Whether a bird still has its egg is no secret.
spec fn differ_only_in_secrets(a: Game, b: Game, seat: Seat) -> Bool {
  a.player_count == b.player_count
    and a.huddle == b.huddle
    and a.fish == b.fish
    and a.winds == b.winds
    and a.round == b.round
    and a.turn == b.turn
    and a.offer == b.offer
    and every id in 0..bird_count {
      (one, other) = (a.birds[id], b.birds[id])
      one.owner == other.owner
        and one.turns_in_the_wind == other.turns_in_the_wind
        and (one.warmth > 0) == (other.warmth > 0)
        and (one.owner != seat or one.warmth == other.warmth)
    }
}
