// These tests run the real main on a simulated machine.
import server/scenarios { CommandResult, run_command, start_command }

const example_services: [u8] = embed "../examples/services.txt"
const example_log: [u8] = embed "../examples/office.txt"

fn with_tool(scene: fn()) {
  files = [("ours", example_services), ("office", example_log)]
  scenarios.run(main, autostart: false, files: files, scene)
}

test "the README's example" with scenarios {
  set = each("", " --set hash", " --set sorted")
  with_tool(() => {
    expect run_command("replay ours office --capacity 1{set}") == CommandResult {
      stdout: """
        0 eth0 sent print=desk-7:631 asked 0
        60 wlan0 sent print=desk-7:631 asked 60
        200 eth0 canceled print=desk-7:9100 asked 0 heard 40
        200 eth0 sent scan=desk-7:6566 asked 5
        260 wlan0 sent print=desk-7:9100 asked 60
        2000 eth0 sent print=desk-7:631 asked 2000
        2200 eth0 sent print=desk-7:9100 asked 2000

        """,
      stderr: "6 sent, 1 canceled\n",
    }
  })
}

test "bad input exits with 1, names its file and line, and prints no schedule" with scenarios {
  with_tool(() => {
    expect run_command("replay ours -", input: "5 e query scan\n4 e query scan") == CommandResult {
      exit_code: 1,
      stderr: "suppressor: -: line 2: the time is earlier than the one before it\n",
    }

    expect run_command("replay office office") == CommandResult {
      exit_code: 1,
      stderr: "suppressor: office: line 2: an answer is one word, SERVICE=DETAILS\n",
    }

    late = "{Int.max_value()} e query print"
    expect run_command("replay ours - --capacity 1", input: late) == CommandResult {
      exit_code: 1,
      stderr: "suppressor: an answer would have to wait past the latest time, 2^63 - 1\n",
    }
  })
}

test "a missing file exits with 2" with scenarios {
  with_tool(() => {
    expect run_command("replay ours x")
      == CommandResult { exit_code: 2, stderr: "suppressor: \"x\": no such file or folder\n" }
  })
}

test "a setting that's out of range exits with 2" with scenarios {
  option = each("--capacity", "--refill-ms", "--window-ms")
  value = if option == "--window-ms" { -1 } else { 0 }
  with_tool(() => {
    result = run_command("replay ours office {option}={value}")
    expect result.exit_code == 2 and result.stdout == "" and result.stderr.contains(option)
  })
}

test "a reader that goes away ends the tool with 141" with scenarios {
  with_tool(() => {
    process = start_command("replay ours office")
    process.close_output()
    expect process.wait_for_exit(1m) == 141
  })
}
