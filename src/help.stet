// What the server tells a player who asks how to play.
import ./game { average_warmth, starting_fish }
import ./huddle { bird_count }
import ./score { eggs_to_thrive, points_per_egg }
import ./weather { bare_ice_loss, round_count }

pub const commands = """
    rooms         list the rooms
    join ROOM     join a room, or make it
    bot           add a computer player
    start         begin a game, for 2 to 4 players
    say WORDS     plead, promise or bluff

    move A1 7     shuffle your bird A1 around the outside, to spot 7
    swap A1 B2    ask B2's owner to swap with your A1, or agree if they asked you
    swap A1 B2 pay 3      the same, and you pay them 3 fish
    swap A1 B2 get 3      the same, and they pay you 3 fish
    counter A1 B2 get 5   answer an offer with other terms: pay, get or no price
    no            refuse a swap or a counter
    pass          stand still

    look          show the board
    moves A1      list the spots that A1 can reach, and how cold they are
    try A1 7      show whose loss would change if A1 shuffled to spot 7, and
                  which of your own eggs that would cost or save this round
    score         show the points so far
    rules         explain the game
    leave, quit   give up your seat; quit also disconnects
    rejoin ROOM CODE   get your seat back after being cut off
  """

pub const rules: Text = """
  A huddle of {bird_count} penguins, each with an egg, has to last {round_count} rounds of storm.
  Your birds have {average_warmth} warmth on average, but only you know how it's shared out.
  A bird that runs out loses its egg, but stays in the huddle for you to move.

  ON YOUR TURN, do one of these, or pass.
  - Shuffle a bird any distance around the outside. It can't squeeze between two
    birds, or leave if that would split the huddle.
  - Ask a neighbor to swap. Its owner has to agree, and a refusal ends your turn
    too. Two of your own birds swap at once.

  FISH put a price on a swap with another player. Everyone starts with {starting_fish}.
  - "swap A1 B2 pay 3" offers three of yours, and "get 3" asks for three of
    theirs. A price is a whole number, from 1 up to what the payer has.
  - They agree by typing the same deal from their side: "swap B2 A1 get 3"
    agrees to "swap A1 B2 pay 3". The birds and the fish change over together.
  - Or they name other terms for the same two birds: "counter B2 A1 get 5", or
    "counter B2 A1" for no fish. You agree in the same way or say no, and can't
    counter back. However it ends, it uses up your turn and nobody else's.

  AFTER EACH ROUND, every bird loses warmth, whoever owns it:
  - 2 if no bird is straight upwind of it, and 1 for a gap on each side of that.
    This part is doubled in a gale, and tripled in a blizzard.
  - 1 for each of its six sides that has no neighbor to share heat with.
  - {bare_ice_loss} if it stands on bare ice.
  Then the whole huddle creeps one cell downwind, onto different ice.

  AT THE END, each of your eggs is worth {points_per_egg} points. If the colony has {eggs_to_thrive} or more,
  you also get a point for each turn in the wind: each time that a bird of yours
  kept its egg through a round with nobody straight upwind of it.
  Each of your fish is worth a point if you have an egg, even with no bonus.

  ON THE BOARD, [A1] has its egg, (a1) has lost it, and ~ is bare ice. Numbers
  are spots to shuffle to, and arrows are the wind. "A1 60-8" has 60 warmth, and
  will lose 8 if nobody moves.
  """
