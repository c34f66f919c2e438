// The characters that can't be in one of our answers or in an interface's name. They don't show, so
// a name that has one passes for another, and a terminal may act on them.
import ./lines { Line }

fn is_hidden(character: Char) -> Bool {
  Int(character) is 0x01..=0x1f | 0x7f..=0xa0 | 0x1680 | 0x2000..=0x200b | 0x2028 | 0x2029 | 0x202f
    | 0x205f | 0x2060 | 0x3000 | 0xfeff
}

// No such character starts at any byte. The name needn't be UTF-8.
pub spec fn is_visible(name: [u8]) -> Bool {
  every at in 0..name.size {
    if name.decode_char(at) is some((character, _)) { not is_hidden(character) }
  }
}

// Refuses the line at the name's first such character.
pub fn check(name: [u8], line: Line) {
  claim succeeds == is_visible(name)

  for at in 0..name.size {
    if name.decode_char(at) is some((character, _)) and is_hidden(character) {
      fail line.bad(:hidden_character(character))
    }
  }
}
