import ./lines { BadLine }
import ./problem { Problem }

// Describes each event. A query or an `up` is shown with the number of answers that we have for it.
fn events(input: [u8]) -> List<Text> {
  offered = Services.parse("print=a\nprint=b")
  log = Log.parse(input, offered)
  log.events.map(event => {
    message = match event.message {
      :query(ours) => "{ours.size} of ours"
      :answer(heard) => heard.utf8_lossy()
      :up(ours) => "up with {ours.size}"
    }

    "{event.time} {log.interfaces[event.interface].utf8_lossy()}#{event.interface} {message}"
  })
}

test "queries and answers on two interfaces" {
  expect events("# start\n0 wlan0 query print\r\n0\teth0  answer print=c\n\n7 wlan0 query scan")
    == ["0 wlan0#0 2 of ours", "0 eth0#1 print=c", "7 wlan0#0 0 of ours"]
  expect events("").is_empty()
}

test "an up names its interface, and has all of our answers" {
  expect events("0 wlan0 up\r\n0\tup  up \n7 wlan0 query up")
    == ["0 wlan0#0 up with 2", "0 up#1 up with 2", "7 wlan0#0 0 of ours"]
}

test "another host's answer needn't be UTF-8" {
  expect events(concat(["1 eth0 answer print=", [0xff]])).size == 1
}

test "another host's odd bytes don't spoil the log" {
  expect events("1 eth0 answer print=\u{1}\u{feff}\n2 eth0 query \u{1}\u{feff}").size == 2
}

test "a comment can't hide the first line of a log that was joined on" {
  expect events("# no line end\u{feff}0 eth0 query print") fails BadLine {
    number: 1,
    problem: :stray_mark,
  }
}

test "the latest time" {
  expect events("9223372036854775807 e answer a=b") == ["9223372036854775807 e#0 a=b"]
}

test "a bad line is refused, with its number" {
  (line, problem) = each(
    ("5 eth0 query", Problem.bad_fields),
    ("5 eth0 answer print=a b", Problem.bad_fields),
    ("5 eth0 reply print=a", Problem.bad_fields),
    ("-5 eth0 query print", Problem.bad_time),
    ("5.5 eth0 query print", Problem.bad_time),
    ("9223372036854775808 eth0 query print", Problem.bad_time),
    ("4 wlan0 query print", Problem.out_of_order),
    ("5 eth0 query print=a", Problem.bad_query),
    ("5 eth0 answer print", Problem.bad_answer),
    ("5 up", Problem.bad_fields),
    ("5 eth0 UP", Problem.bad_fields),
    ("5 eth0 up print", Problem.bad_up),
    ("5 eth0 up # at last", Problem.bad_up),
    ("5 eth0 up\r6 eth0 up", Problem.bad_up),
    ("5.5 eth0 up", Problem.bad_time),
    ("4 eth0 up", Problem.out_of_order),
  )
  expect events("5 eth0 query scan\n\n{line}") fails BadLine { number: 3, problem }
}

// Each line also has a mistake that comes later in the order above `Log.parse`.
test "a line with several mistakes is refused for the first that's looked for" {
  (line, problem) = each(
    ("5 \u{1}e up\u{0}", Problem.zero_byte),
    ("5 \u{1}e", Problem.hidden_character('\u{1}')),
    ("x \u{1}e up a", Problem.hidden_character('\u{1}')),
    ("x e up a", Problem.bad_up),
    ("x e query", Problem.bad_fields),
    ("4 e reply a b", Problem.bad_fields),
    ("up a b c", Problem.bad_time),
    ("x e query a=1", Problem.bad_time),
    ("4 e reply a", Problem.out_of_order),
    ("4 e query a=1", Problem.out_of_order),
    ("4 e answer a", Problem.out_of_order),
  )
  expect events("5 e up\n{line}") fails BadLine { number: 2, problem }
}

const readme: Str = embed "../README.md"

test "a line of no known kind is told of every form that the README gives" {
  forms = readme.lines().filter(line => line.starts_with("    TIME ")).map(line => line.trim())
  expect forms.size >= 3

  var mistyped: List<Text> = ["up", "up a", "up a=1"]
  for start in ["0", "0 up", "e up", "0 e UP", "0 e upp", "0 e Query", "0 e reply"] {
    for rest in ["", " a", " a=1", " a b c"] { mistyped.push(start + rest) }
  }

  for line in mistyped {
    expect events(line) fails BadLine { number: 1, problem: :bad_fields }
  }

  message = "{BadLine { number: 1, problem: :bad_fields }}"
  for form in forms { expect message.contains(form) }
}
