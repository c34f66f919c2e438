// Which hearings cancel a copy, and when.
import server/scenarios
import /src/main { replayed, slow, three_answers }

test "an answer heard before the query cancels ours only within the window" with scenarios {
  expect replayed(three_answers, slow, ["0 e answer scan=a", "50 e query scan", "51 e query scan"])
    == ["50 e canceled scan=a asked 50 heard 0", "51 e sent scan=a asked 51"]
}

test "a wider window reaches further back from the query" with scenarios {
  schedule = replayed(ours: ["a=1"], options: "--window-ms 5000", log: [
    "0 eth0 answer a=1", "3000 eth0 query a",
  ])

  expect schedule == ["3000 eth0 canceled a=1 asked 3000 heard 0"]
}

test "a copy that was heard before its query is canceled at the query, with no token"
    with scenarios {
  schedule = replayed(
    ours: ["a=1", "b=1", "c=1"],
    options: "--capacity 1 --refill-ms 500 --window-ms 100",
    log: [
      "0 eth0 query a",
      "0 eth0 answer b=1",
      "0 eth0 answer c=1",
      "100 eth0 query b",
      "101 eth0 query c",
    ],
  )

  expect schedule == [
    "0 eth0 sent a=1 asked 0",
    "100 eth0 canceled b=1 asked 100 heard 0",
    "500 eth0 sent c=1 asked 101",
  ]
}

test "an answer heard while ours waits cancels it then, however long it had left to wait"
    with scenarios {
  time = each(1, 49, 50, 100)
  options = "--capacity 1 --refill-ms 100 --window-ms {each(0, 50)}"
  expect replayed(three_answers, options, ["0 e query print", "{time} e answer print=b"])
    == ["0 e sent print=a asked 0", "{time} e canceled print=b asked 0 heard {time}"]
}

test "a copy at the back of a long queue is canceled when its answer is heard" with scenarios {
  schedule = replayed(
    ours: ["s=1", "s=2", "s=3", "s=4", "s=5", "s=6", "s=7", "s=8", "s=9", "s=10", "s=11", "s=12"],
    options: "",
    log: ["0 eth0 query s", "10 eth0 answer s=12"],
  )

  expect schedule == [
    "0 eth0 sent s=1 asked 0",
    "0 eth0 sent s=2 asked 0",
    "0 eth0 sent s=3 asked 0",
    "0 eth0 sent s=4 asked 0",
    "0 eth0 sent s=5 asked 0",
    "10 eth0 canceled s=12 asked 0 heard 10",
    "200 eth0 sent s=6 asked 0",
    "400 eth0 sent s=7 asked 0",
    "600 eth0 sent s=8 asked 0",
    "800 eth0 sent s=9 asked 0",
    "1000 eth0 sent s=10 asked 0",
    "1200 eth0 sent s=11 asked 0",
  ]
}

test "an answer heard in the same millisecond cancels ours, and one heard later is too late"
    with scenarios {
  expect replayed(three_answers, slow, ["7 e query scan", "7 e answer scan=a"])
    == ["7 e canceled scan=a asked 7 heard 7"]
  expect replayed(three_answers, slow, ["7 e query scan", "8 e answer scan=a"])
    == ["7 e sent scan=a asked 7"]
}

test "a copy that's heard again in its millisecond is canceled once, with the latest hearing"
    with scenarios {
  expect replayed(three_answers, slow, [
    "0 e answer scan=a", "9 e query scan", "9 e answer scan=a", "9 e answer scan=a",
  ]) == ["9 e canceled scan=a asked 9 heard 9"]
}

test "a similar answer, or one on another interface, cancels nothing" with scenarios {
  heard = each(
    "w answer scan=a",
    "E answer scan=a",
    "e answer scan=A",
    "e answer scan=aa",
    "e answer print=a",
  )
  expect replayed(three_answers, slow, ["0 {heard}", "0 e query scan"])
    == ["0 e sent scan=a asked 0"]
}

test "our own reply in a log counts as another host's, and cancels our next copy" with scenarios {
  schedule = replayed(ours: ["a=1"], options: "", log: [
    "0 e query a",
    "3 e answer a=1",
    "500 e query a",
  ])

  expect schedule == ["0 e sent a=1 asked 0", "500 e canceled a=1 asked 500 heard 3"]
}
