// What the services file and the log have in common: lines of words, and how a bad one is reported.

pub table Problem | message: LogLine {
  bad_fields      | "expected TIME INTERFACE query SERVICE, or TIME INTERFACE answer SERVICE=DETAILS"
  bad_time        | "the time must be a whole number of milliseconds, from 0 to 2^63 - 1"
  out_of_order    | "the time is earlier than the one before it"
  bad_query       | "a query names just a service, with no ="
  bad_answer      | "an answer is one word, SERVICE=DETAILS"
}

pub data BadLine { number: Int, problem: Problem }

BadLine is Shown {
  fn text(self) -> LogLine { "line {@number}: {@problem.message}" }
}

const byte_order_mark: [u8] = [0xef, 0xbb, 0xbf]

// Passes each line to `handle`, trimmed, apart from blank lines and those that begin with #.
pub inline fn each(input: [u8], handle: fn([u8]) fails Problem) {
  var number = 0
  for whole in (input.strip_prefix(byte_order_mark) else input).split('\n') {
    number += 1
    line = whole.trim()
    if line.is_empty() or line[0] == '#' { continue }
    handle(line) catch problem { fail BadLine { number, problem } }
  }
}
