// The warning for a file that has no last line end.
import server/scenarios { CommandResult, run_command, write_file }
import /src/main { run_on, too_late, with_tool }

fn cut_warning(file: Str, line_number: Int) -> Text {
  "suppressor: {file}: line {line_number}: no line end, so the file may be cut off\n"
}

test "a log that's cut off in its last word gets a warning" with scenarios {
  expect run_on("replay", "print=1\n", "0 eth0 query print\n# later\n900 eth0 query pri")
    == CommandResult {
      stdout: "0 eth0 sent print=1 asked 0\n",
      stderr: cut_warning("-", 3) + "1 sent, 0 canceled\n",
    }
}

test "a services file that's cut off in a delay gets a warning" with scenarios {
  expect run_on("summary", "b=1\r\na=1 delay 1", "0 eth0 query a\n50 eth0 answer a=1\n")
    == CommandResult {
      stdout: "eth0 sent 1 canceled 0 repeated 1 longest-wait 1\n",
      stderr: cut_warning("ours", 2) + "1 sent, 0 canceled\n",
    }
}

// A file gives what it would with an LF added. If it's accepted and needed one, it gets a warning.
test "wherever a file is cut, there's a warning unless it's empty or ends in LF" with scenarios {
  command = each("replay", "summary", "compare")
  (name, whole) = each(
    ("services.txt", "\u{feff}a=1 delay 12\r\n\n# é\n b=2 \n"),
    ("log.txt", "\u{feff}0 e query ab\r\n\n# é\n 1 e up \n"),
  )
  with_tool(() => {
    write_file("services.txt", "a=1\n")
    write_file("log.txt", "0 e up\n")
    for size in 0..=whole.size {
      cut = whole.bytes[..size]
      write_file(name, concat([cut, "\n"]))
      ended = run_command("{command} services.txt log.txt")
      expect not ended.stderr.contains("no line end")

      write_file(name, cut)
      is_warned = ended.exit_code == 0 and size > 0 and cut[size - 1] != '\n'
      warning: Text = if is_warned { cut_warning(name, cut.lines().size) } else { "" }
      expect run_command("{command} services.txt log.txt")
        == CommandResult { ..ended, stderr: warning + ended.stderr }
    }
  })
}

test "each accepted file gets its own warning, even if the run then fails" with scenarios {
  with_tool(() => {
    write_file("my file", "a=1 delay 1")
    services_warning = cut_warning("my file", 1)
    expect run_command("replay 'my file' -", input: "\n0 e up").stderr
      == services_warning + cut_warning("-", 2) + "1 sent, 0 canceled\n"
    expect run_command("replay 'my file' -", input: "{Int.max_value()} e query a")
      == CommandResult {
        ..too_late,
        stderr: services_warning + cut_warning("-", 1) + too_late.stderr,
      }

    expect run_command("replay 'my file' -", input: "1 e up\n0 e up") == CommandResult {
      exit_code: 1,
      stderr: services_warning
        + "suppressor: -: line 2: the time is earlier than the one before it\n",
    }
  })
}
