// However a file was saved, it's read in full or refused, and never quietly read as something else.
import ./log { Log }
import ./services { Services }

type Kind = content | comment | blank

// At a `join`, another file begins, with a byte-order mark of its own.
table Ending | characters: Str {
  lf         | "\n"
  cr_lf      | "\r\n"
  cr         | "\r"
  join       | "\n\u{feff}"
}

type Encoding = utf8 | utf16_le | utf16_be

data SavedLine { kind: Kind, ending: Ending }
data Layout { lines: List<SavedLine>, encoding: Encoding, has_mark: Bool, has_last_ending: Bool }

// `content` gives the text for a line's position.
fn Layout.saved(self, content: fn(Int) -> Text) -> List<u8> {
  var file: Text = if @has_mark { "\u{feff}" } else { "" }
  for at, line in @lines {
    match line.kind {
      :content => file.add(content(at))
      :comment => file.add("# a note")
      :blank => {}
    }

    if at < @lines.size - 1 or @has_last_ending { file.add(line.ending.characters) }
  }

  match @encoding {
    :utf8 => file.into_bytes()
    :utf16_le => file.to_utf16().flat_map(unit => copy unit.le_bytes()[..])
    :utf16_be => file.to_utf16().flat_map(unit => copy unit.be_bytes()[..])
  }
}

fn Layout.content_positions(self) -> List<Int> {
  var positions = List<Int>()
  for at, line in @lines {
    if line.kind is :content { positions.push(at) }
  }

  positions
}

fn Layout.may_be_refused(self) -> Bool {
  @encoding is not :utf8 or @lines.any(line => line.ending is :cr | :join)
}

test "no answer of ours is lost to the way that its file was saved" (layout: Layout) {
  offered = Services.parse(layout.saved(at => "scan={at}")) catch _ {
    expect layout.may_be_refused()
    return
  }

  expect offered.answers_for("scan").map(id => offered.answers[id].utf8_lossy())
    == layout.content_positions().map(at => "scan={at}")
}

test "no query is lost to the way that its log was saved" (layout: Layout) {
  offered = Services.parse("scan=a")
  file = layout.saved(at => "{at} e query scan")
  log = Log.parse(file, offered) catch _ {
    expect layout.may_be_refused()
    return
  }

  expect log.events.map(event => Int(event.time)) == layout.content_positions()
  expect log.events.all(event => event.message == :query(offered.answers_for("scan")))
}

// Between them, these have every part of both formats.
const sample_services = "\u{feff}# ours\r\na=1\n\n\tb=2 delay 50 \r\nc=3"

const sample_log =
  "\u{feff}# a capture\r\n0 e answer b=1\n\n5 e up \r\n 9\tf query a\n9 e answer a=1"

// Returns the file with a block zeroed, and the line on which that block starts.
fn zeroed(file: [u8], start: Int, size: Int) -> (List<u8>, Int) {
  var damaged = copy file
  damaged[start..min(start + size, file.size)].fill(0)
  (damaged, file[..start].count(byte => byte == '\n') + 1)
}

test "a services file is refused at its first zero, wherever a block of them falls" {
  expect Services.parse(sample_services).answers.size == 3
  for start in 0..sample_services.size {
    for size in 1..=sample_services.size {
      (file, number) = zeroed(sample_services, start, size)
      expect Services.parse(file) fails BadLine { number, problem: :zero_byte }
    }
  }
}

test "a log is refused at its first zero, wherever a block of them falls" {
  offered = Services.parse(sample_services)
  expect Log.parse(sample_log, offered).events.size == 4
  for start in 0..sample_log.size {
    for size in 1..=sample_log.size {
      (file, number) = zeroed(sample_log, start, size)
      expect Log.parse(file, offered) fails BadLine { number, problem: :zero_byte }
    }
  }
}

test "a mistake before the first zero is the one that's reported" {
  expect Services.parse("a=1\nb\nc=\u{0}\n") fails BadLine { number: 2, problem: :bad_answer }
  expect Log.parse("5 e up\n4 e up\n\u{0}", Services.parse("")) fails BadLine {
    number: 2,
    problem: :out_of_order,
  }
}
