// The ways to run the real main on a simulated machine, and the tests of its command line. The
// other tests that run it are in src/end_to_end/, which has a file for each subject.
import server/scenarios { CommandResult, run_command, start_command }

const example_services: [u8] = embed "../examples/services.txt"
pub const example_log: [u8] = embed "../examples/office.txt"

// With these two, a query for print has to wait 100 ms for its second token.
pub const three_answers: List<Text> = ["print=a", "print=b", "scan=a"]
pub const slow = "--capacity 1 --refill-ms 100 --window-ms 50"

// How every command refuses a replay that would pass the latest time.
pub const too_late = CommandResult {
  exit_code: 1,
  stderr: "suppressor: an answer would have to wait past the latest time, 2^63 - 1\n",
}

// The machine has the README's example files, as `ours` and `office`.
pub fn with_tool(scene: fn()) {
  files = [("ours", example_services), ("office", example_log)]
  scenarios.run(main, autostart: false, files: files, scene)
}

// Runs one command, with a services file that's named `ours` and the log on standard input.
pub fn run_on(command: Str, ours: [u8], log: [u8]) -> CommandResult {
  var result = CommandResult {}
  scenarios.run(main, autostart: false, files: [("ours", ours)], () => {
    result = run_command("{command} ours -", input: log)
  })

  result
}

pub fn file_of(lines: [Text]) -> Text { lines.map(line => "{line}\n").join("") }

// Returns the lines of the schedule. Both designs have to list the same, with the right totals.
pub fn replayed(ours: [Text], options: Str, log: [Text]) -> List<Text> {
  result = run_on("replay {options} --set hash", file_of(ours), file_of(log))
  expect run_on("replay {options} --set sorted", file_of(ours), file_of(log)) == result

  lines = result.stdout.lines().map(line => "{line}")
  sent = lines.count(line => line.contains(" sent "))
  canceled = lines.count(line => line.contains(" canceled "))
  expect result
    == CommandResult { stdout: file_of(lines), stderr: "{sent} sent, {canceled} canceled\n" }
  lines
}

test "the README's example" with scenarios {
  set = each("", " --set hash", " --set sorted")
  with_tool(() => {
    expect run_command("replay ours office --capacity 1{set}") == CommandResult {
      stdout: """
        0 eth0 sent print=desk-7:631 asked 0
        40 eth0 canceled print=desk-7:9100 asked 0 heard 40
        60 wlan0 sent print=desk-7:631 asked 60
        200 eth0 sent scan=desk-7:6566 asked 5
        260 wlan0 sent print=desk-7:9100 asked 60
        2000 eth0 sent print=desk-7:631 asked 2000
        2200 eth0 sent print=desk-7:9100 asked 2000

        """,
      stderr: "6 sent, 1 canceled\n",
    }
  })
}

test "by default a bucket holds 5 tokens, and earns one in 200 ms" with scenarios {
  ours = "print=a\nscan=a\nprint=ab\nprint=b\n"
  result = run_on("replay", ours, "0 e query print\n1 e query print\n2 e query scan")
  expect result.stdout.lines().map(line => line.cut(' ').0)
    == ["0", "0", "0", "1", "1", "200", "400"]
}

test "by default the window is 1000 ms, and the set is the hash table" with scenarios {
  log = "0 e answer scan=a\n1000 e query scan\n1001 e query scan"
  expect run_on("replay", "scan=a\n", log).stdout
    == "1000 e canceled scan=a asked 1000 heard 0\n1001 e sent scan=a asked 1001\n"
  with_tool(() => {
    expect run_command("replay --help").stdout.contains("(hash by default)")
  })
}

test "a missing file exits with 2" with scenarios {
  with_tool(() => {
    expect run_command("replay ours x")
      == CommandResult { exit_code: 2, stderr: "suppressor: \"x\": no such file or folder\n" }
  })
}

test "a setting that's out of range exits with 2" with scenarios {
  option = each("--capacity", "--refill-ms", "--window-ms", "--delay-ms")
  value = if option is "--window-ms" | "--delay-ms" { -1 } else { 0 }
  with_tool(() => {
    result = run_command("replay ours office {option}={value}")
    expect result.exit_code == 2 and result.stdout == "" and result.stderr.contains(option)
  })
}

test "a reader that goes away ends the tool with 141" with scenarios {
  command = each("replay", "summary")
  with_tool(() => {
    process = start_command("{command} ours office")
    process.close_output()
    expect process.wait_for_exit(1m) == 141
  })
}
