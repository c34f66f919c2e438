// The checks for damaged text: zero bytes, stray byte-order marks, lone CRs and characters that
// don't show. What other hosts sent is checked only for zeros, so that it can't spoil a log.
import ./problem { Problem }

// A file may begin with one. A later one is a sign of files that were joined, and an editor doesn't
// show it.
pub const byte_order_mark: [u8] = [0xef, 0xbb, 0xbf]

// Returns the file up to its first zero byte, and whether it has one. A zero is a sign of UTF-16,
// or of lines that a crash wiped out.
pub fn cut_at_zero(file: [u8]) -> ([u8], Bool) {
  (text, after_zero) = file.cut(0)
  (text, after_zero is not none)
}

// After a CR or a mark, a comment would hide what was meant to be the next line.
pub fn in_comment(text: [u8]) -> Problem? {
  if text.has('\r') { return :lone_cr }
  if text.contains(byte_order_mark) { :stray_mark } else { none }
}

// `text` is a trimmed line of the services file, and `answer` is its first word.
pub fn in_services_line(text: [u8], answer: [u8]) -> Problem? {
  // A mark is also a character that doesn't show. The answer is checked first, so that a mark in it
  // gets that message, which gives the character.
  if in_name(answer) is some(problem) { return problem }
  if text.contains(byte_order_mark) { return :stray_mark }

  // A CR would pass for a space, and join what an editor may show as two lines. The user is told
  // that an answer is one word, as for anything else that follows one.
  if text.has('\r') { :bad_answer } else { none }
}

// Finds the first character that doesn't show in one of our answers or in an interface's name. A
// name that has one passes for another, and a terminal may act on it.
pub fn in_name(name: [u8]) -> Problem? {
  claim (result is none) == is_visible(name)

  for at in 0..name.size {
    if name.decode_char(at) is some((character, _)) and is_hidden(character) {
      return :hidden_character(character)
    }
  }

  none
}

fn is_hidden(character: Char) -> Bool {
  Int(character) is 0x01..=0x1f | 0x7f..=0xa0 | 0x1680 | 0x2000..=0x200b | 0x2028 | 0x2029 | 0x202f
    | 0x205f | 0x2060 | 0x3000 | 0xfeff
}

// No hidden character starts at any byte. The name needn't be UTF-8.
pub spec fn is_visible(name: [u8]) -> Bool {
  every at in 0..name.size {
    if name.decode_char(at) is some((character, _)) { not is_hidden(character) }
  }
}
