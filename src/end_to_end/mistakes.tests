// A mistake in either file is refused, with the file's name and the line's number.
import server/scenarios { CommandResult, run_command }
import /src/main { run_on, too_late, with_tool }

test "bad input exits with 1, names its file and line, and prints no schedule" with scenarios {
  with_tool(() => {
    expect run_command("replay ours -", input: "5 e query scan\n4 e query scan") == CommandResult {
      exit_code: 1,
      stderr: "suppressor: -: line 2: the time is earlier than the one before it\n",
    }

    expect run_command("replay office office") == CommandResult {
      exit_code: 1,
      stderr: "suppressor: office: line 2: an answer is one word, SERVICE=DETAILS\n",
    }

    late = "{Int.max_value()} e query print\n"
    expect run_command("replay ours - --capacity 1", input: late) == too_late
  })
}

test "summary refuses the files that replay does, in the same words" with scenarios {
  files = each("office office", "ours ours", "ours x", "x office")
  with_tool(() => {
    refusal = run_command("replay {files}")
    expect refusal.exit_code != 0 and run_command("summary {files}") == refusal
  })
}

test "a word after up is a mistake in the input" with scenarios {
  expect run_on("replay", "print=a\n", "0 eth0 up\n5 eth0 up print\n") == CommandResult {
    exit_code: 1,
    stderr: "suppressor: -: line 2: expected TIME INTERFACE up, with nothing after it\n",
  }
}

test "a mistyped up is told of all three kinds of line" with scenarios {
  expect run_on("replay", "print=a\n", each("0 eth0 UP\n", "0 up\n")) == CommandResult {
    exit_code: 1,
    stderr: "suppressor: -: line 1: expected TIME INTERFACE query SERVICE,"
      + " TIME INTERFACE answer SERVICE=DETAILS, or TIME INTERFACE up\n",
  }
}

test "an answer that's listed with and without a delay is a mistake in the input" with scenarios {
  expect run_on("replay", "a=1\nb=1 delay 20\na=1 delay 0\n", "0 eth0 query a\n") == CommandResult {
    exit_code: 1,
    stderr: "suppressor: ours: line 3: a repeated answer needs the same delay on both"
      + " lines, or none on either\n",
  }
}

test "a line with two mistakes gets one message" with scenarios {
  (log, message) = each(
    ("5 e up\n4 e reply a\n", "line 2: the time is earlier than the one before it"),
    ("x e up a\n", "line 1: expected TIME INTERFACE up, with nothing after it"),
  )
  expect run_on("replay", "a=1\n", log)
    == CommandResult { exit_code: 1, stderr: "suppressor: -: {message}\n" }
}
