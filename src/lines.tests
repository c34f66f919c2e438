// However a file was saved, it's read in full or refused, and never quietly read as something else.
import ./log { Log }
import ./services { Services }

type Kind = content | comment | blank

// At a `join`, another file begins, with a byte-order mark of its own.
table Ending | characters: Str {
  lf         | "\n"
  cr_lf      | "\r\n"
  cr         | "\r"
  join       | "\n\u{feff}"
}

type Encoding = utf8 | utf16_le | utf16_be

data SavedLine { kind: Kind, ending: Ending }
data Layout { lines: List<SavedLine>, encoding: Encoding, has_mark: Bool, has_last_ending: Bool }

// `content` gives the text for a line's position.
fn Layout.saved(self, content: fn(Int) -> Text) -> List<u8> {
  var file: Text = if @has_mark { "\u{feff}" } else { "" }
  for at, line in @lines {
    match line.kind {
      :content => file.add(content(at))
      :comment => file.add("# a note")
      :blank => {}
    }

    if at < @lines.size - 1 or @has_last_ending { file.add(line.ending.characters) }
  }

  match @encoding {
    :utf8 => file.into_bytes()
    :utf16_le => file.to_utf16().flat_map(unit => copy unit.le_bytes()[..])
    :utf16_be => file.to_utf16().flat_map(unit => copy unit.be_bytes()[..])
  }
}

fn Layout.content_positions(self) -> List<Int> {
  var positions = List<Int>()
  for at, line in @lines {
    if line.kind is :content { positions.push(at) }
  }

  positions
}

fn Layout.may_be_refused(self) -> Bool {
  @encoding is not :utf8 or @lines.any(line => line.ending is :cr | :join)
}

test "no answer of ours is lost to the way that its file was saved" (layout: Layout) {
  offered = Services.parse(layout.saved(at => "scan={at}")) catch _ {
    expect layout.may_be_refused()
    return
  }

  expect offered.answers_for("scan").map(id => offered.answers[id].utf8_lossy())
    == layout.content_positions().map(at => "scan={at}")
}

test "no query is lost to the way that its log was saved" (layout: Layout) {
  offered = Services.parse("scan=a")
  file = layout.saved(at => "{at} e query scan")
  log = Log.parse(file, offered) catch _ {
    expect layout.may_be_refused()
    return
  }

  expect log.events.map(event => Int(event.time)) == layout.content_positions()
  expect log.events.all(event => event.message == :query(offered.answers_for("scan")))
}
