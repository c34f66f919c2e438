// Which queries make a copy, and the order in which copies get tokens and are listed.
import server/scenarios
import /src/main { replayed, slow, three_answers }

test "an empty log, or one with nothing for us, sends nothing" with scenarios {
  expect replayed(three_answers, slow, []).is_empty()
  expect replayed(three_answers, slow, ["0 e query fax", "1 e answer print=a"]).is_empty()
}

test "each interface has a bucket of its own" with scenarios {
  expect replayed(three_answers, slow, ["0 w query print", "0 e query print"]) == [
    "0 w sent print=a asked 0",
    "0 e sent print=a asked 0",
    "100 w sent print=b asked 0",
    "100 e sent print=b asked 0",
  ]
}

test "a long silence fills the bucket only to its capacity" with scenarios {
  log: List<Text> = ["0 e query s", "150 e query s", "90000 e query s"]
  expect replayed(["s=1", "s=2", "s=3"], "--capacity 2 --refill-ms 100", log) == [
    "0 e sent s=1 asked 0",
    "0 e sent s=2 asked 0",
    "100 e sent s=3 asked 0",
    "200 e sent s=1 asked 150",
    "300 e sent s=2 asked 150",
    "400 e sent s=3 asked 150",
    "90000 e sent s=1 asked 90000",
    "90000 e sent s=2 asked 90000",
    "90100 e sent s=3 asked 90000",
  ]
}

test "a repeated query adds no copy" with scenarios {
  expect replayed(three_answers, slow, ["0 e query print", "0 e query print"])
    == ["0 e sent print=a asked 0", "100 e sent print=b asked 0"]
}

test "a query joins a copy that's about to be canceled, whichever line comes first" with scenarios {
  (first, second) =
    each(("9 e answer print=b", "9 e query print"), ("9 e query print", "9 e answer print=b"))
  expect replayed(three_answers, slow, ["0 e query print", first, second]) == [
    "0 e sent print=a asked 0",
    "9 e canceled print=b asked 0 heard 9",
    "100 e sent print=a asked 9",
  ]
}

test "a query joins a copy that's canceled in its millisecond, and interfaces keep their order"
    with scenarios {
  schedule = replayed(
    ours: ["a=1", "b=1", "c=1"],
    options: "--capacity 1 --refill-ms 100 --window-ms 0",
    log: [
      "0 wlan0 query a",
      "0 wlan0 query b",
      "0 wlan0 query c",
      "0 eth0 query a",
      "0 eth0 query b",
      "0 eth0 query c",
      "30 eth0 answer b=1",
      "30 eth0 query b",
      "30 wlan0 answer c=1",
      "30 wlan0 answer b=10",
    ],
  )

  expect schedule == [
    "0 wlan0 sent a=1 asked 0",
    "0 eth0 sent a=1 asked 0",
    "30 wlan0 canceled c=1 asked 0 heard 30",
    "30 eth0 canceled b=1 asked 0 heard 30",
    "100 wlan0 sent b=1 asked 0",
    "100 eth0 sent c=1 asked 0",
  ]
}

test "a query after a cancellation makes a new copy, at the back of the queue" with scenarios {
  schedule = replayed(
    ours: ["a=1", "b=1", "c=1"],
    options: "--capacity 1 --refill-ms 500 --window-ms 100",
    log: [
      "0 eth0 query a",
      "0 eth0 query b",
      "0 eth0 query c",
      "10 eth0 answer b=1",
      "50 eth0 query b",
      "200 eth0 query b",
      "300 eth0 query b",
    ],
  )

  expect schedule == [
    "0 eth0 sent a=1 asked 0",
    "10 eth0 canceled b=1 asked 0 heard 10",
    "50 eth0 canceled b=1 asked 50 heard 10",
    "500 eth0 sent c=1 asked 0",
    "1000 eth0 sent b=1 asked 200",
  ]
}

test "sent and canceled copies are listed together, in the order that they were queued"
    with scenarios {
  schedule = replayed(
    ours: ["s=1", "s=2", "s=3", "s=4", "s=5", "s=6"],
    options: "--capacity 1 --refill-ms 100",
    log: ["0 eth0 query s", "100 eth0 answer s=6", "100 eth0 answer s=2", "100 eth0 answer s=5"],
  )

  expect schedule == [
    "0 eth0 sent s=1 asked 0",
    "100 eth0 canceled s=2 asked 0 heard 100",
    "100 eth0 sent s=3 asked 0",
    "100 eth0 canceled s=5 asked 0 heard 100",
    "100 eth0 canceled s=6 asked 0 heard 100",
    "200 eth0 sent s=4 asked 0",
  ]
}
