// Both readers refuse a name exactly when it has one of the listed characters.
import ./lines { BadLine }
import ./log { Log }
import ./services { Services }

// The list in README.md, as ranges of code points.
const listed_ranges: List<(Int, Int)> = [
  (0x0001, 0x001f),
  (0x007f, 0x00a0),
  (0x1680, 0x1680),
  (0x2000, 0x200b),
  (0x2028, 0x2029),
  (0x202f, 0x202f),
  (0x205f, 0x2060),
  (0x3000, 0x3000),
  (0xfeff, 0xfeff),
]

const separators = " \t\n\r\u{c}"

fn utf8_of(code: Int) -> List<u8> {
  character = Char.of(u32(code)) else panic("not a character: {code}")
  "{character}".into_bytes()
}

// The listed characters that can be inside a word.
fn listed_codes() -> List<Int> {
  var codes = List<Int>()
  for (first, last) in listed_ranges {
    for code in first..=last { codes.push(code) }
  }

  codes.filter(code => not separators.bytes.contains(utf8_of(code)))
}

fn refusal(code: Int) -> Text {
  "line 2: there's a character that doesn't show, U+{code.hex(4).upper_ascii()}"
}

// Puts the bytes in each kind of name, and returns what each reader says of them.
fn verdicts(bytes: [u8]) -> List<Text> {
  services = [
    concat(["z=1\n", bytes, "a=1"]),
    concat(["z=1\na=", bytes, "1 delay 5"]),
    concat(["z=1\na=1", bytes]),
  ]

  logs = [
    concat(["0 z up\n0 ", bytes, "e up"]),
    concat(["0 z up\n0 e", bytes, "0 query a"]),
    concat(["0 z up\n0 e", bytes, " answer a=1"]),
  ]

  services.map(services_verdict) + logs.map(log_verdict)
}

fn services_verdict(file: [u8]) -> Text {
  _ = Services.parse(file) catch e { return "{e}" }
  "accepted"
}

fn log_verdict(file: [u8]) -> Text {
  offered = Services.parse("a=1")
  _ = Log.parse(file, offered) catch e { return "{e}" }
  "accepted"
}

test "each listed character is refused, and the message gives it" {
  for code in listed_codes() {
    expect verdicts(utf8_of(code)) == List.filled(6, refusal(code))
  }
}

test "every other character is accepted" {
  listed = Set.of(listed_codes())
  var others = ""
  for code in 0x21..=0x10ffff {
    if not listed.has(code) and Char.of(u32(code)) is some(other) { others.push_char(other) }
  }

  expect verdicts(others).all(verdict => verdict == "accepted")
}

// These make up listed characters, their neighbors, and sequences that are cut off or overlong.
const pieces: [u8] = [
  0x1b, 0x41, 0x80, 0x81, 0x8b, 0x8c, 0xa0, 0xa1, 0xbb, 0xbf, 0xc0, 0xc2, 0xe2, 0xef,
]

test "bytes that aren't UTF-8 are accepted, and hide no listed character" {
  listed = listed_codes().map(code => (code, utf8_of(code)))
  for a in pieces {
    for b in pieces {
      for c in pieces {
        bytes = [a, b, c]
        found = listed.filter_map(((code, utf8)) => bytes.find_bytes(utf8).map(at => (at, code)))
        expected: Text = if found.min() is some((_, code)) { refusal(code) } else { "accepted" }
        expect verdicts(bytes) == List.filled(6, expected)
      }
    }
  }
}

test "a comment, a query or another host's answer may have a listed character" {
  for code in listed_codes() {
    bytes = utf8_of(code)
    expect log_verdict(concat(["0 e query ", bytes, "\n0 e answer a=", bytes])) == "accepted"

    // A byte-order mark there is a sign of files that were joined.
    comment = concat(["# a", bytes, "note"])
    expect (services_verdict(comment) == "accepted") == (code != 0xfeff)
    expect log_verdict(comment) == services_verdict(comment)
  }
}

test "a tab, a form feed or a CR still separates words" {
  gap = each("\t", "\u{c}", "\r")
  expect log_verdict("{gap}0{gap}e{gap}up{gap}") == "accepted"
  expect services_verdict("{gap}a=1{gap}") == "accepted"

  // An editor may show that CR as a line end.
  expect (services_verdict("a=1{gap}delay{gap}5") == "accepted") == (gap != "\r")
}

test "a line that's damaged in two ways is refused for the first that's looked for" {
  (line, problem) = each(
    ("# a\rb\u{0}", Problem.zero_byte),
    ("# a\u{feff}b\rc", Problem.lone_cr),
    ("a=\u{1}1 \u{0}", Problem.zero_byte),
    ("a=\u{feff}1", Problem.hidden_character('\u{feff}')),
    ("a=\u{1}1\r\u{feff}b=1", Problem.hidden_character('\u{1}')),
    ("a=1\r\u{feff}b=1", Problem.stray_mark),
    ("a=1 delay x\rb=1", Problem.bad_answer),
  )
  expect Services.parse(line) fails BadLine { number: 1, problem }
}
