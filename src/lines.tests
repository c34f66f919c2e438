// However a file was saved, it's read in full or refused, and never quietly read as something else.
import ./log { Log }
import ./services { Services }

type Kind = content | comment | blank

table Ending | characters: Str {
  lf         | "\n"
  cr_lf      | "\r\n"
  cr         | "\r"
}

data SavedLine { kind: Kind, ending: Ending }

// `content` gives the text for a line's position.
fn saved(layout: [SavedLine], content: fn(Int) -> Text) -> Text {
  var file = ""
  for at, line in layout {
    match line.kind {
      :content => file.add(content(at))
      :comment => file.add("# a note")
      :blank => {}
    }

    file.add(line.ending.characters)
  }

  file
}

fn content_positions(layout: [SavedLine]) -> List<Int> {
  var positions = List<Int>()
  for at, line in layout {
    if line.kind is :content { positions.push(at) }
  }

  positions
}

fn may_be_refused(layout: [SavedLine]) -> Bool { layout.any(line => line.ending is :cr) }

test "no answer of ours is lost to the way that its file was saved" (layout: List<SavedLine>) {
  offered = Services.parse(saved(layout, at => "scan={at}")) catch _ {
    expect may_be_refused(layout)
    return
  }

  expect offered.answers_for("scan").map(id => offered.answers[id].utf8_lossy())
    == content_positions(layout).map(at => "scan={at}")
}

test "no query is lost to the way that its log was saved" (layout: List<SavedLine>) {
  offered = Services.parse("scan=a")
  file = saved(layout, at => "{at} e query scan")
  log = Log.parse(file, offered) catch _ {
    expect may_be_refused(layout)
    return
  }

  expect log.events.map(event => Int(event.time)) == content_positions(layout)
  expect log.events.all(event => event.message == :query(offered.answers_for("scan")))
}
