// What the services file and the log have in common: lines of words, and how a bad one is reported.

pub type Problem =
  | bad_fields
  | bad_time
  | out_of_order
  | bad_query
  | bad_up
  | bad_answer
  | bad_delay
  | other_delay
  | lone_cr
  | hidden_bytes
  | hidden_character(Char)

fn Problem.message(self) -> LogLine {
  match self {
    :bad_fields => "expected TIME INTERFACE query SERVICE, TIME INTERFACE answer SERVICE=DETAILS, or TIME INTERFACE up"
    :bad_time => "the time must be a whole number of milliseconds, from 0 to 2^63 - 1"
    :out_of_order => "the time is earlier than the one before it"
    :bad_query => "a query names just a service, with no ="
    :bad_up => "expected TIME INTERFACE up, with nothing after it"
    :bad_answer => "an answer is one word, SERVICE=DETAILS"
    :bad_delay => "expected SERVICE=DETAILS delay N, where N is from 0 to 2^63 - 1 milliseconds"
    :other_delay => "a repeated answer needs the same delay on both lines, or none on either"
    :lone_cr => "lines must end in LF or CR LF, and not in CR alone"
    :hidden_bytes => "there's a zero byte or a stray byte-order mark"
    :hidden_character(character) =>
      "there's a character that doesn't show, U+{Int(character).hex(4).upper_ascii()}"
  }
}

pub data BadLine { number: Int, problem: Problem }

BadLine is Shown {
  fn text(self) -> LogLine { "line {@number}: {@problem.message()}" }
}

const byte_order_mark: [u8] = [0xef, 0xbb, 0xbf]

pub data Line { number: Int, text: [u8] }

pub fn Line.bad(self, problem: Problem) -> BadLine { BadLine { number: @number, problem } }

// An editor doesn't show the mark. It's a sign of files that were joined.
pub fn Line.refuse_stray_mark(self) {
  if @text.contains(byte_order_mark) { fail @bad(:hidden_bytes) }
}

// Goes through the lines, trimmed, apart from blank ones and those that begin with #. It fails at
// the first line with a zero byte, which is a sign of UTF-16, or of lines that a crash wiped out.
pub type Lines { rest: [u8]?, stops_at_zero: Bool, number: Int = 0 }
  claim if @stops_at_zero { @rest is not none }

pub fn of(input: [u8]) -> Lines {
  (text, after_zero) = input.cut(0)
  Lines {
    rest: text.strip_prefix(byte_order_mark) else text,
    stops_at_zero: after_zero is not none,
  }
}

pub Lines is Iterator {
  fn next(edit self) -> Line? fails BadLine {
    loop {
      (whole, rest) = (try @rest).cut('\n')
      @number += 1
      line = Line { number: @number, text: whole.trim() }
      if rest is none and @stops_at_zero { fail line.bad(:hidden_bytes) }
      @rest = rest
      if line.text.is_empty() { continue }
      if line.text[0] != '#' { return line }

      // The comment would hide the lines that were meant to come after it.
      if line.text.has('\r') { fail line.bad(:lone_cr) }
      line.refuse_stray_mark()
    }
  }
}

// Returns the last line's number if it has no line end. An empty file has no last line.
pub fn unended_line(input: [u8]) -> Int? {
  if (try input.last()) == '\n' { return none }
  input.count(byte => byte == '\n') + 1
}
