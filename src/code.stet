// The secret that gets a player's seat back. Its digits are private to this module, so that a code
// can't be printed by accident.
import codec
import sha256

pub type Code { digits: Text }

pub fn Code.new() -> Code {
  claim last Random.bytes(count) returned drawn
    and count == 16
    and result.digits == codec.hex(drawn)

  Code { digits: codec.hex(Random.bytes(16)) }
}

pub fn Code.matches(self, guess: Str) -> Bool {
  claim result == (@digits == guess)

  sha256.constant_time_eq(@digits, guess)
}

// main.stet says who may call this.
pub fn Code.expose(self) -> Str { @digits }
