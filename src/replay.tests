import ./report

const our_answers = ["print=a", "print=b", "scan=a"]

// Returns the report's lines, which have to be the same with either design.
fn replayed(input: Str, settings: Settings) -> List<Text> {
  offered = Services.parse(our_answers.join("\n"))
  log = Log.parse(input, offered)
  schedule = run(log, offered, settings, :hash, [7; 16])
  expect run(log, offered, settings, :sorted, [7; 16]) == schedule

  var lines = List<Text>()
  report.each_line(schedule, log, offered, line => lines.push(line.trim_end().utf8_lossy()))
  lines
}

const slow = Settings { rate: Rate { capacity: 1, refill_ms: 100 }, window_ms: 50, delay_ms: 0 }

test "the latest time can be used, but not passed" {
  end = Int.max_value()
  expect replayed("{end} e query scan", slow) == ["{end} e sent scan=a asked {end}"]
  expect replayed("{end} e query print", slow) fails OutOfTime {}
  expect replayed("0 e answer scan=a\n{end} e query scan", Settings { ..slow, window_ms: end })
    == ["{end} e canceled scan=a asked {end} heard 0"]
}

test "copies that no token is left for get the replay refused, unless each is canceled" {
  never_refills = Settings { ..slow, rate: Rate { capacity: 1, refill_ms: Int.max_value() } }
  log = "1 e query print\n2 e query scan\n500 e answer scan=a"
  expect replayed(log, never_refills) fails OutOfTime {}
  expect replayed("{log}\n900 e answer print=b", never_refills) == [
    "1 e sent print=a asked 1",
    "500 e canceled scan=a asked 2 heard 500",
    "900 e canceled print=b asked 1 heard 900",
  ]
}

test "a copy may become ready at the latest time, but not after it unless it's canceled" {
  end = Int.max_value()
  waits = Settings { ..slow, delay_ms: end - 5 }
  expect replayed("5 e query scan", waits) == ["{end} e sent scan=a asked 5"]
  expect replayed("6 e query scan", waits) fails OutOfTime {}
  expect replayed("6 e query scan\n{end} e answer scan=a", waits)
    == ["{end} e canceled scan=a asked 6 heard {end}"]
}

test "an up ends a delay that would pass the latest time, but brings no token" {
  end = Int.max_value()
  expect replayed("6 e query scan\n{end - 200} e up", Settings { ..slow, delay_ms: end }) == [
    "{end - 200} e sent scan=a asked 6",
    "{end - 100} e sent print=a asked {end - 200}",
    "{end} e sent print=b asked {end - 200}",
  ]

  expect replayed("{end - 199} e up", slow) fails OutOfTime {}
}
