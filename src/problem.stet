// What can be wrong with a line of either file, and what the user is told.

pub type Problem =
  | bad_fields
  | bad_time
  | out_of_order
  | bad_query
  | bad_up
  | bad_answer
  | bad_delay
  | other_delay
  | lone_cr
  | zero_byte
  | stray_mark
  | hidden_character(Char)

pub fn Problem.message(self) -> LogLine {
  match self {
    :bad_fields => "expected TIME INTERFACE query SERVICE, TIME INTERFACE answer SERVICE=DETAILS, or TIME INTERFACE up"
    :bad_time => "the time must be a whole number of milliseconds, from 0 to 2^63 - 1"
    :out_of_order => "the time is earlier than the one before it"
    :bad_query => "a query names just a service, with no ="
    :bad_up => "expected TIME INTERFACE up, with nothing after it"
    :bad_answer => "an answer is one word, SERVICE=DETAILS"
    :bad_delay => "expected SERVICE=DETAILS delay N, where N is from 0 to 2^63 - 1 milliseconds"
    :other_delay => "a repeated answer needs the same delay on both lines, or none on either"
    :lone_cr => "lines must end in LF or CR LF, and not in CR alone"
    :zero_byte | :stray_mark => "there's a zero byte or a stray byte-order mark"
    :hidden_character(character) =>
      "there's a character that doesn't show, U+{Int(character).hex(4).upper_ascii()}"
  }
}
