import ./lines { BadLine }

fn answers(file: Str, service: Str) -> List<Text> {
  services = Services.parse(file)
  services.answers_for(service).map(id => services.answers[id].utf8_lossy())
}

test "a service has all of its answers, in order and once each" {
  file = "print=b\nscan=a\nprint=a=1\nprint=b"
  expect answers(file, "print") == ["print=b", "print=a=1"]
  expect answers(file, "scan") == ["scan=a"]
  expect answers(file, "Print").is_empty()
  expect answers("", "print").is_empty()
}

test "an answer is ours only if it's identical to one of ours" {
  services = Services.parse("print=b\nscan=a\nprint=b")
  expect services.id_of("print=b") == services.answers_for("print")[0]
  expect services.id_of("scan=a") == services.answers_for("scan")[0]
  expect services.id_of(each("scan=A", "scan=aa", "scan=", "print=a")) is none
}

test "comments, blank lines, CR LF and a byte-order mark are passed over" {
  expect answers("\u{feff}print=a\r\n\r\n# print=b\r\n\tprint=c \r\n", "print")
    == ["print=a", "print=c"]
}

test "a line that isn't one answer is refused" {
  line = each("print", "print=", "=a", "print=a b", "print = a")
  expect answers("# ours\n\n{line}", "print") fails BadLine { number: 3, problem: :bad_answer }
}

test "an answer may have a delay, which isn't part of it" {
  file = "a=1 delay 0\na=2\na=3\tdelay  007 \r\na=4 delay {Int.max_value()}\na=3 delay 7"
  expect answers(file, "a") == ["a=1", "a=2", "a=3", "a=4"]
  expect Services.parse(file).delays == [0, none, 7, Int.max_value()]
}

test "a delay that isn't written like a time is refused" {
  rest = each("", "-1", "+1", "1.5", "5ms", "9223372036854775808", "5 6", "5 delay 5", "5 # slow")
  expect answers("a=1\na=2 delay {rest}", "a") fails BadLine { number: 2, problem: :bad_delay }
}

test "nothing else may follow an answer, and a delay needs one on its own line" {
  line = each("a=1 Delay 5", "a=1 5", "a=1 delay=5", "a delay 5", "delay 5", "a=1\rdelay 5")
  expect answers(line, "a") fails BadLine { number: 1, problem: :bad_answer }
}

test "an answer that's listed twice has to have the same delay, or none" {
  (first, second) = each(("", " delay 0"), (" delay 0", ""), (" delay 1", " delay 2"))
  expect answers("a=1{first}\nb=1\na=1{second}", "a") fails BadLine {
    number: 3,
    problem: :other_delay,
  }
}
