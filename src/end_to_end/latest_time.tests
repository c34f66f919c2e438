// A replay is refused only if it would have to send a copy after the latest time.
import server/scenarios { run_command }
import /src/main { file_of, replayed, run_on, slow, three_answers, too_late, with_tool }

const end = Int.max_value()

test "the latest time can be used, but not passed" with scenarios {
  expect replayed(three_answers, slow, ["{end} e query scan"])
    == ["{end} e sent scan=a asked {end}"]
  expect run_on("replay {slow}", file_of(three_answers), "{end} e query print\n") == too_late

  widest = "--capacity 1 --refill-ms 100 --window-ms {end}"
  expect replayed(three_answers, widest, ["0 e answer scan=a", "{end} e query scan"])
    == ["{end} e canceled scan=a asked {end} heard 0"]
}

test "a copy that's canceled at the latest time doesn't get the replay refused" with scenarios {
  schedule = replayed(ours: ["s=1", "s=2"], options: "--capacity 1", log: [
    "9223372036854775800 eth0 query s",
    "9223372036854775807 eth0 answer s=2",
  ])

  expect schedule == [
    "9223372036854775800 eth0 sent s=1 asked 9223372036854775800",
    "9223372036854775807 eth0 canceled s=2 asked 9223372036854775800 heard 9223372036854775807",
  ]
}

test "copies that no token is left for get the replay refused, unless each is canceled"
    with scenarios {
  never_refills = "--capacity 1 --refill-ms {end} --window-ms 50"
  log: List<Text> = ["1 e query print", "2 e query scan", "500 e answer scan=a"]
  expect run_on("replay {never_refills}", file_of(three_answers), file_of(log)) == too_late
  expect replayed(three_answers, never_refills, log + ["900 e answer print=b"]) == [
    "1 e sent print=a asked 1",
    "500 e canceled scan=a asked 2 heard 500",
    "900 e canceled print=b asked 1 heard 900",
  ]
}

test "a copy may become ready at the latest time, but not after it unless it's canceled"
    with scenarios {
  waits = "{slow} --delay-ms {end - 5}"
  expect replayed(three_answers, waits, ["5 e query scan"]) == ["{end} e sent scan=a asked 5"]
  expect run_on("replay {waits}", file_of(three_answers), "6 e query scan\n") == too_late
  expect replayed(three_answers, waits, ["6 e query scan", "{end} e answer scan=a"])
    == ["{end} e canceled scan=a asked 6 heard {end}"]
}

test "a copy that wouldn't be ready by the latest time gets the replay refused" with scenarios {
  command = each("replay", "summary", "compare")
  with_tool(() => {
    input = "9223372036854775800 eth0 query scan\n"
    expect run_command("{command} ours - --delay-ms 8", input: input) == too_late
  })
}

test "an up ends a delay that would pass the latest time, but brings no token" with scenarios {
  expect replayed(three_answers, "{slow} --delay-ms {end}", ["6 e query scan", "{end - 200} e up"])
    == [
      "{end - 200} e sent scan=a asked 6",
      "{end - 100} e sent print=a asked {end - 200}",
      "{end} e sent print=b asked {end - 200}",
    ]

  expect run_on("replay {slow}", file_of(three_answers), "{end - 199} e up\n") == too_late
}
