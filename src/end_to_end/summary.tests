// What `summary` prints. Its counts have finer tests in src/summary.tests.
import server/scenarios { CommandResult }
import /src/main { run_on }

test "summary has a line for each interface, in the order that the log names them" with scenarios {
  set = each("", " --set hash", " --set sorted")
  input = """
    0 wlan0 answer x=1
    0 eth1 query a
    0 eth1 query b
    0 eth1 query c
    10 eth1 answer c=1
    20 eth1 answer c=1
    30 eth0 query a
    30 eth0 query c
    60 eth0 answer a=1
    100 eth1 answer b=1
    151 eth1 answer a=1

    """
  ours = "a=1\nb=1 delay 0\nc=1 delay 5\n"
  expect run_on("summary --delay-ms 50 --window-ms 100{set}", ours, input) == CommandResult {
    stdout: """
      wlan0 sent 0 canceled 0 repeated 0 longest-wait 0
      eth1 sent 3 canceled 0 repeated 2 longest-wait 50
      eth0 sent 1 canceled 1 repeated 0 longest-wait 5

      """,
    stderr: "4 sent, 1 canceled\n",
  }
}

test "an up names its interface even if we have no answers" with scenarios {
  expect run_on("summary", "# nothing yet\n", "3 wlan0 up\n") == CommandResult {
    stdout: "wlan0 sent 0 canceled 0 repeated 0 longest-wait 0\n",
    stderr: "0 sent, 0 canceled\n",
  }
}

test "summary and compare count an up's sends like any others" with scenarios {
  ours = "print=a delay 300\nscan=b\n"
  input = "0 eth0 query print\n90 eth0 up\n100 wlan0 up\n400 eth0 answer scan=b\n"
  expect run_on("summary", ours, input) == CommandResult {
    stdout: """
      eth0 sent 2 canceled 0 repeated 1 longest-wait 90
      wlan0 sent 2 canceled 0 repeated 0 longest-wait 0

      """,
    stderr: "4 sent, 0 canceled\n",
  }

  result = run_on("compare", ours, input)
  expect result.exit_code == 0
  expect result.stdout.starts_with("4 events, and both designs agree: 4 sent, 0 canceled\n")
}

test "summary counts each repeated send once, within the user's window" with scenarios {
  log = "0 e query a\n20 e query a\n30 e query a\n70 e answer a=1\n71 e answer a=1\n"
  expect run_on("summary --window-ms 50 --set sorted", "a=1\n", log) == CommandResult {
    stdout: "e sent 3 canceled 0 repeated 2 longest-wait 0\n",
    stderr: "3 sent, 0 canceled\n",
  }
}
