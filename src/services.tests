import ./lines { BadLine }

fn answers(file: Str, service: Str) -> List<Text> {
  services = Services.parse(file)
  services.answers_for(service).map(id => services.answers[id].utf8_lossy())
}

test "a service has all of its answers, in order and once each" {
  file = "print=b\nscan=a\nprint=a=1\nprint=b"
  expect answers(file, "print") == ["print=b", "print=a=1"]
  expect answers(file, "scan") == ["scan=a"]
  expect answers(file, "Print").is_empty()
  expect answers("", "print").is_empty()
}

test "an answer is ours only if it's identical to one of ours" {
  services = Services.parse("print=b\nscan=a\nprint=b")
  expect services.id_of("print=b") == services.answers_for("print")[0]
  expect services.id_of("scan=a") == services.answers_for("scan")[0]
  expect services.id_of(each("scan=A", "scan=aa", "scan=", "print=a")) is none
}

test "comments, blank lines, CR LF and a byte-order mark are passed over" {
  expect answers("\u{feff}print=a\r\n\r\n# print=b\r\n\tprint=c \r\n", "print")
    == ["print=a", "print=c"]
}

test "a line that isn't one answer is refused" {
  line = each("print", "print=", "=a", "print=a b", "print = a")
  expect answers("# ours\n\n{line}", "print") fails BadLine { number: 3, problem: :bad_answer }
}
