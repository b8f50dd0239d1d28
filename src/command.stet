// Reads the lines that players type.
import ./game { Price }

pub const max_name_size = 16

// Everyone sees a name, so it mustn't be able to pass for anything that the server says.
pub type Name = Text
  where 1 <= it.size <= max_name_size, it.bytes.all(byte => byte is 'a'..='z' | '0'..='9')

pub type Command =
  | help
  | rules
  | rooms
  | join(room: Name)
  | rejoin(room: Name, code: Text)
  | in_room(RoomCommand)
  | leave
  | quit

pub type RoomCommand =
  | say(message: Text)
  | add_bot
  | start
  | look
  | score
  | moves(bird: Text)
  | trial(bird: Text, spot: Int)
  | play(Move)

// An action as a player words it, with the board's names for birds and spots. `price` is none
// if the words after the birds aren't one.
pub type Move =
  | shuffle(bird: Text, spot: Int)
  | swap(mine: Text, other: Text, price: Price?)
  | counter(mine: Text, other: Text, price: Price?)
  | decline
  | pass

// Why a command wasn't carried out, in words for the player who sent it.
pub data Refused { reason: Text }

pub fn parse_name(word: Str) -> Name? { Name.of(word.lower_ascii()) }

pub fn parse(line: Str) -> Command? {
  // With a control character, a message could redraw another player's screen.
  if line.chars.any(char => char.is_unsafe_to_print()) { return none }

  (verb, rest) = line.trim().cut(' ')
  if verb.equals_no_case_ascii("say") { return :in_room(:say((try rest).trim())) }

  lowered = line.lower_ascii()
  words = lowered.words().list()
  match words {
    ["help"] | ["?"] => :help
    ["rules"] => :rules
    ["rooms"] => :rooms
    ["join", room] => :join(try parse_name(room))
    ["rejoin", room, code] => :rejoin(try parse_name(room), code)
    ["bot"] => :in_room(:add_bot)
    ["start"] => :in_room(:start)
    ["look"] => :in_room(:look)
    ["score"] => :in_room(:score)
    ["moves", bird] => :in_room(:moves(bird))
    ["try", bird, spot] => :in_room(:trial(bird, try spot.to_int()))
    ["move", bird, spot] => :in_room(:play(:shuffle(bird, try spot.to_int())))
    ["swap", mine, other, ..] => :in_room(:play(:swap(mine, other, parse_price(words[3..]))))
    ["counter", mine, other, ..] => :in_room(:play(:counter(mine, other, parse_price(words[3..]))))
    ["no"] => :in_room(:play(:decline))
    ["pass"] => :in_room(:play(:pass))
    ["leave"] => :leave
    ["quit"] => :quit
    else => none
  }
}

fn parse_price(words: [Str]) -> Price? {
  match words {
    [] => 0
    ["pay", amount] => Price.of(try parse_amount(amount))
    ["get", amount] => Price.of(-(try parse_amount(amount)))
    else => none
  }
}

fn parse_amount(word: Str) -> Int? {
  amount = try word.parse_digits(10)
  if amount >= 1 { amount } else { none }
}
