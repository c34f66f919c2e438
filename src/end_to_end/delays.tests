// When a copy is ready, and what can happen to it until then.
import server/scenarios
import /src/main { replayed }

test "an answer's own delay is used, even if it's 0" with scenarios {
  schedule = replayed(
    ours: ["s=1", "s=2 delay 0", "s=3 delay 50", "s=4 delay 300", "s=3 delay 50"],
    options: "--delay-ms 100",
    log: ["10 eth0 query s"],
  )

  expect schedule == [
    "10 eth0 sent s=2 asked 10",
    "60 eth0 sent s=3 asked 10",
    "110 eth0 sent s=1 asked 10",
    "310 eth0 sent s=4 asked 10",
  ]
}

test "a copy is canceled during its delay, even in the millisecond in which it's ready"
    with scenarios {
  schedule = replayed(
    ours: ["s=1", "s=2", "s=3", "s=4"],
    options: "--delay-ms 120 --window-ms 0",
    log: [
      "0 eth0 query s",
      "80 eth0 answer s=4",
      "90 wlan0 answer s=1",
      "120 eth0 answer s=2",
      "121 eth0 answer s=3",
    ],
  )

  expect schedule == [
    "80 eth0 canceled s=4 asked 0 heard 80",
    "120 eth0 sent s=1 asked 0",
    "120 eth0 canceled s=2 asked 0 heard 120",
    "120 eth0 sent s=3 asked 0",
  ]
}

test "later queries join a copy that isn't ready, and don't move its times" with scenarios {
  schedule = replayed(ours: ["a=1", "b=1"], options: "--delay-ms 100 --window-ms 200", log: [
    "0 eth0 query a",
    "0 eth0 answer b=1",
    "60 eth0 query a",
    "100 eth0 query a",
    "101 eth0 query a",
    "200 eth0 query b",
    "201 eth0 query b",
    "210 eth0 query a",
    "220 eth0 answer a=1",
    "430 eth0 query a",
  ])

  expect schedule == [
    "100 eth0 sent a=1 asked 0",
    "200 eth0 canceled b=1 asked 200 heard 0",
    "201 eth0 sent a=1 asked 101",
    "220 eth0 canceled a=1 asked 210 heard 220",
    "301 eth0 sent b=1 asked 201",
    "530 eth0 sent a=1 asked 430",
  ]
}

test "a token goes to the ready copy that was queued first, whichever was ready first"
    with scenarios {
  schedule = replayed(
    ours: ["a=1 delay 350", "b=1 delay 80", "c=1", "d=1", "e=1"],
    options: "--capacity 1 --refill-ms 100",
    log: [
      "0 eth0 query a",
      "0 eth0 query b",
      "0 eth0 query c",
      "0 eth0 query d",
      "290 eth0 query e",
    ],
  )

  expect schedule == [
    "0 eth0 sent c=1 asked 0",
    "100 eth0 sent b=1 asked 0",
    "200 eth0 sent d=1 asked 0",
    "300 eth0 sent e=1 asked 290",
    "400 eth0 sent a=1 asked 0",
  ]
}

test "a copy that will never be ready holds up no other, and can be canceled" with scenarios {
  schedule = replayed(
    ours: ["s=1 delay 9223372036854775807", "s=2", "s=3", "s=4", "s=5"],
    options: "--delay-ms 1000 --capacity 2 --refill-ms 10",
    log: ["5 eth0 query s", "2000 eth0 answer s=1"],
  )

  expect schedule == [
    "1005 eth0 sent s=2 asked 5",
    "1005 eth0 sent s=3 asked 5",
    "1015 eth0 sent s=4 asked 5",
    "1025 eth0 sent s=5 asked 5",
    "2000 eth0 canceled s=1 asked 5 heard 2000",
  ]
}
