// What's announced when an interface comes up.
import server/scenarios
import /src/main { replayed, slow, three_answers }

test "an up sends every answer once, in the file's order and with no delay" with scenarios {
  schedule = replayed(
    ours: ["print=a", "scan=b delay 500", "print=c", "print=a"],
    options: "--delay-ms 120",
    log: ["40 eth0 up"],
  )

  expect schedule == [
    "40 eth0 sent print=a asked 40",
    "40 eth0 sent scan=b asked 40",
    "40 eth0 sent print=c asked 40",
  ]
}

test "an up ends the delay of a waiting copy, on its own interface alone" with scenarios {
  schedule = replayed(ours: ["print=a", "scan=b"], options: "--delay-ms 120", log: [
    "0 eth0 query scan",
    "10 wlan0 query scan",
    "50 eth0 up",
  ])

  expect schedule == [
    "50 eth0 sent scan=b asked 0",
    "50 eth0 sent print=a asked 50",
    "130 wlan0 sent scan=b asked 10",
  ]
}

test "a query or an up in an up's millisecond adds no send, and a later query waits"
    with scenarios {
  schedule = replayed(ours: ["print=a", "scan=b"], options: "--delay-ms 100", log: [
    "7 eth0 query scan",
    "7 eth0 up",
    "7 eth0 query print",
    "7 eth0 up",
    "8 eth0 query print",
  ])

  expect schedule == [
    "7 eth0 sent scan=b asked 7",
    "7 eth0 sent print=a asked 7",
    "108 eth0 sent print=a asked 8",
  ]
}

test "interfaces may come up again, and keep their order" with scenarios {
  schedule = replayed(ours: ["print=a", "scan=b"], options: "", log: [
    "0 wlan0 up",
    "0 eth0 up",
    "5000 eth0 up",
    "5000 wlan0 up",
  ])

  expect schedule == [
    "0 wlan0 sent print=a asked 0",
    "0 wlan0 sent scan=b asked 0",
    "0 eth0 sent print=a asked 0",
    "0 eth0 sent scan=b asked 0",
    "5000 wlan0 sent print=a asked 5000",
    "5000 wlan0 sent scan=b asked 5000",
    "5000 eth0 sent print=a asked 5000",
    "5000 eth0 sent scan=b asked 5000",
  ]
}

test "an up's answers each need a token, and later lines join those that wait for one"
    with scenarios {
  later = each("up", "query print")
  expect replayed(three_answers, "{slow} --delay-ms 240", ["0 e up", "50 e {later}"]) == [
    "0 e sent print=a asked 0",
    "100 e sent print=b asked 0",
    "200 e sent scan=a asked 0",
    "300 e sent print=a asked 50",
  ]
}

test "an up's answer is canceled if it was heard within the window, or while it waits"
    with scenarios {
  expect replayed(three_answers, slow, [
    "0 e answer print=b", "1 e answer print=a", "51 e up", "60 e answer scan=a",
  ])
    == [
      "51 e canceled print=a asked 51 heard 1",
      "51 e sent print=b asked 51",
      "60 e canceled scan=a asked 51 heard 60",
    ]
}

test "an answer heard in an up's millisecond cancels the copy, whichever line comes first"
    with scenarios {
  (first, second) = each(("9 e answer scan=a", "9 e up"), ("9 e up", "9 e answer scan=a"))
  expect replayed(three_answers, "{slow} --delay-ms 500", ["0 e query scan", first, second]) == [
    "9 e canceled scan=a asked 0 heard 9",
    "9 e sent print=a asked 9",
    "109 e sent print=b asked 9",
  ]
}

test "a second up joins the copy that still waits, and makes new ones of the rest" with scenarios {
  options = "--capacity 2 --refill-ms 100 --delay-ms 500"
  expect replayed(["a=1", "b=1", "c=1", "d=1"], options, ["0 e answer b=1", "900 e up", "950 e up"])
    == [
      "900 e sent a=1 asked 900",
      "900 e canceled b=1 asked 900 heard 0",
      "900 e sent c=1 asked 900",
      "950 e canceled b=1 asked 950 heard 0",
      "1000 e sent d=1 asked 900",
      "1100 e sent a=1 asked 950",
      "1200 e sent c=1 asked 950",
    ]
}
