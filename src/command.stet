// Reads the lines that players type.

pub const max_name_size = 16

// Everyone sees a name, so it mustn't be able to pass for anything that the server says.
pub type Name = Text
  where 1 <= it.size <= max_name_size, it.bytes.all(byte => byte is 'a'..='z' | '0'..='9')

pub type Command = quit

pub fn parse_name(word: Str) -> Name? { Name.of(word.lower_ascii()) }

pub fn parse(line: Str) -> Command? {
  match line.lower_ascii().words().list() {
    ["quit"] => :quit
    else => none
  }
}
