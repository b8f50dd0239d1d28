# Notes

## Open questions about the spec
SPEC.md is a short brief, so each of these was decided here.
- **What becomes of a bird that runs out of warmth?** If it left, the huddle could fall in two. So it
  loses its egg and stays, and its owner still moves it.
- **Does a refused swap cost the turn?** Yes, since the brief says that a turn *asks*. A player may
  also pass, since some positions have no useful move.
- **What is the creep for?** The whole huddle moves one cell downwind after each round. Some of the
  ice is bare and colder to stand on, so the creep changes who is comfortable. That counts as
  "position": the pattern of the ice is the same in every game.
- **Who gets the colony's bonus?** An equal bonus could never change the winner. So each player's
  share is the turns that their birds took in the wind, and it's paid only if the colony does well.
- **Are reserves shown when the game ends?** No. Only the owner ever sees them.

## Rules that must always hold
1. Nobody but me is told how much warmth my birds have.
2. The huddle is always in one piece, with one bird to a cell.
3. No bird squeezes through a gap that's too narrow for it.
4. My bird loses just what anyone's bird would lose in that place and that wind.
5. Nobody moves my bird but me, and it's swapped only if I agreed to that very swap.
6. Every surviving egg scores, and there's a bonus only if the whole colony does well.
7. A player who is silent, slow or gone can't hold up my game for long.
