// Zeros, stray byte-order marks, lone CRs and characters that don't show.
import server/scenarios { CommandResult, run_command, write_file }
import /src/main { example_log, run_on, with_tool }

test "a file whose lines end in CR alone isn't taken for one long comment" with scenarios {
  command = each("replay", "compare")
  expect run_on(command, "a=1\n", "# a capture\r0 e query a\r") == CommandResult {
    exit_code: 1,
    stderr: "suppressor: -: line 1: lines must end in LF or CR LF, and not in CR alone\n",
  }
}

test "an answer of ours isn't lost to bytes that an editor doesn't show" with scenarios {
  // Two files that were joined, in two ways, and UTF-16.
  (file, line_number, bytes) = each(
    ("\u{feff}print=a\n\u{feff}scan=a\n", 2, "a character that doesn't show, U+FEFF"),
    ("print=a delay 5\u{feff}scan=a\n", 1, "a zero byte or a stray byte-order mark"),
    ("a=1 delay 5\u{feff}b=1\n", 1, "a zero byte or a stray byte-order mark"),
    ("s\u{0}c\u{0}a\u{0}n\u{0}=\u{0}a\u{0}", 1, "a zero byte or a stray byte-order mark"),
  )
  with_tool(() => {
    write_file("odd", file)
    expect run_command("replay odd office") == CommandResult {
      exit_code: 1,
      stderr: "suppressor: odd: line {line_number}: there's {bytes}\n",
    }
  })
}

test "a log with zeros in what another host sent is refused" with scenarios {
  zeros = "\u{0}".repeat(29)
  (command, ours, input, line_number) = each(
    ("replay", "a=1\n", "# a capture\n0 e answer b=1{zeros}2\n10 e query a\n", 2),
    ("summary", "print=1\n", "0 eth0 up\n\n5 eth0 query print\u{0}\n4 eth0 up\n", 3),
  )
  expect run_on(command, ours, input) == CommandResult {
    exit_code: 1,
    stderr: "suppressor: -: line {line_number}: there's a zero byte or a stray byte-order mark\n",
  }
}

test "a character that doesn't show is refused in our answer or an interface's name"
    with scenarios {
  (command, ours, input, place, character) = each(
    ("replay", "a=1\u{a0}\n", "0 e answer a=1\n0 e query a\n", "ours: line 1", "U+00A0"),
    ("replay", "b=1\na=1\u{a0}delay\u{a0}50\n", "0 eth0 query a\n", "ours: line 2", "U+00A0"),
    ("summary", "a=1\n", "0 eth0 query a\n0 \u{feff}eth0 query a\n", "-: line 2", "U+FEFF"),
    ("compare", "a=1\n", "0 \u{1b}[2Jeth0 up\n", "-: line 1", "U+001B"),
  )
  expect run_on(command, ours, input) == CommandResult {
    exit_code: 1,
    stderr: "suppressor: {place}: there's a character that doesn't show, {character}\n",
  }
}

test "a comment or another host may have such characters, and a name may have others"
    with scenarios {
  input = "0 réseau answer a=voilà\u{a0}\n0 réseau answer b=1\u{200c}2\n"
    + "1 réseau query \u{1b}\u{feff}a\n2 réseau up\n"
  expect run_on("replay", "# pasted\u{a0}here\na=voilà\nb=1\u{200c}2\n", input) == CommandResult {
    stdout: "2 réseau sent a=voilà asked 2\n2 réseau canceled b=1\u{200c}2 asked 2 heard 0\n",
    stderr: "1 sent, 1 canceled\n",
  }
}

test "a mark at the start, CR LF, tabs, form feeds and padded numbers aren't damage"
    with scenarios {
  ours = "\u{feff}# ours\r\na=1\tdelay 05 \r\n\r\na=2\r\na=1 delay 5\r\n"
  expect run_on("replay", ours, "\u{feff}007\te  query\u{c}a\r\n") == CommandResult {
    stdout: "7 e sent a=2 asked 7\n12 e sent a=1 asked 7\n",
    stderr: "2 sent, 0 canceled\n",
  }
}

test "a damaged log is replayed or refused, and never crashes the tool" (
  position: u16,
  new_byte: u8?,
) with scenarios {
  var input = copy example_log
  index = Int(position) % input.size
  if new_byte is some(byte) { input[index] = byte } else { input.truncate(index) }
  with_tool(() => {
    result = run_command("replay ours -", input: input)
    expect result.exit_code == 0
      or (result.exit_code == 1 and result.stderr.starts_with("suppressor: -: line "))
  })
}
