// What the services file and the log have in common: lines of words, and how a bad one is reported.
import ./damage { byte_order_mark }
import ./problem { Problem }

pub data BadLine { number: Int, problem: Problem }

BadLine is Shown {
  fn text(self) -> LogLine { "line {@number}: {@problem.message()}" }
}

pub data Line { number: Int, text: [u8] }

pub fn Line.bad(self, problem: Problem) -> BadLine { BadLine { number: @number, problem } }

// Goes through the lines, trimmed, apart from blank ones and those that begin with #.
//
// If the file has a zero byte, `rest` ends just before it, and `stops_at_zero` is set. The last
// line of `rest` is then the one with the zero, and it's refused when its turn comes. So a mistake
// on an earlier line is still reported first, and no line has to be searched for zeros.
pub type Lines { rest: [u8]?, stops_at_zero: Bool, number: Int = 0 }
  claim if @stops_at_zero { @rest is not none }

pub fn of(input: [u8]) -> Lines {
  (text, stops_at_zero) = damage.cut_at_zero(input)
  Lines { rest: text.strip_prefix(byte_order_mark) else text, stops_at_zero }
}

pub Lines is Iterator {
  fn next(edit self) -> Line? fails BadLine {
    loop {
      (whole, rest) = (try @rest).cut('\n')
      @number += 1
      line = Line { number: @number, text: whole.trim() }
      if rest is none and @stops_at_zero { fail line.bad(:zero_byte) }
      @rest = rest
      if line.text.is_empty() { continue }
      if line.text[0] != '#' { return line }
      if damage.in_comment(line.text) is some(problem) { fail line.bad(problem) }
    }
  }
}

// Returns the last line's number if it has no line end. An empty file has no last line.
pub fn unended_line(input: [u8]) -> Int? {
  if (try input.last()) == '\n' { return none }
  input.count(byte => byte == '\n') + 1
}
