// What `compare` prints, and the settings that it times with.
import server/scenarios { run_command }
import /src/main { with_tool }

test "compare checks that the designs agree, and has a row for each" with scenarios {
  with_tool(() => {
    result = run_command("compare ours office --capacity 1")
    expect result.exit_code == 0 and result.stderr == ""

    lines = result.stdout.lines()
    expect lines[0] == "5 events, and both designs agree: 6 sent, 1 canceled"
    expect lines[1].ends_with(" against sorted")
    expect lines[2].starts_with("hash ") and lines[3].starts_with("sorted ")

    // The simulated clock stands still, so the timings come with a warning.
    expect lines[4].starts_with("Too close to the measurement overhead")
    expect lines.size == 5 and result.stdout.ends_with("\n")
  })
}

// With the default window, both answers would need a token, and the replay would be refused.
test "the replays that compare times have the user's window" with scenarios {
  end = Int.max_value()
  with_tool(() => {
    input = "{end - 3000} e answer print=desk-7:631\n{end} e query print"
    result = run_command("compare ours - --capacity 1 --window-ms 5000", input: input)
    expect result.exit_code == 0
    expect result.stdout.starts_with("2 events, and both designs agree: 1 sent, 1 canceled\n")
  })
}
