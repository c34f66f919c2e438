// Times the two designs of suppression set on one log.
import extra/timing
import ./hash_table { SecretKey }
import ./log { Log }
import ./replay { Design, Settings }
import ./report
import ./schedule { Schedule }
import ./services { Services }

// Returns a report for the user. Reading the log and writing the schedule aren't timed.
pub fn run(log: Log, offered: Services, settings: Settings, key: SecretKey) -> Text {
  claim if succeeds { agreed_schedule returned _ }
  claim before agreed_schedule(_, _, given, _) { given == settings }

  // Every replay has the user's settings, including those that are timed.
  claim before timing.inputs_with_size<Settings>(values, _, _) { values == [settings] }
  claim before replay.run(_, _, given, _, _) { given == settings }

  schedule = agreed_schedule(log, offered, settings, key)

  // The settings are the timed input, so that the compiler can't reuse one call's result.
  inputs = timing.inputs_with_size([settings], "events", _ => log.events.size)
  times = timing.run((edit bench) => {
    for design in Design.all { time_design(edit bench, design, inputs, log, offered, key) }
  })

  """
    {log.events.size.with_noun("event", "events")}, and both designs agree: {report.totals(schedule)}
    {times.comparison_text(Design.sorted.name)}

    """
}

// Replays the log with each design, and returns the schedule that both of them gave.
fn agreed_schedule(log: Log, offered: Services, settings: Settings, key: SecretKey) -> Schedule {
  claim if succeeds {
    any replay.run(_, _, _, design, _) returned schedule { design is :hash and schedule == result }
  }

  claim if succeeds {
    any replay.run(_, _, _, design, _) returned schedule {
      design is :sorted and schedule == result
    }
  }

  schedule = replay.run(log, offered, settings, :hash, key)
  if replay.run(log, offered, settings, :sorted, key) != schedule {
    panic("the sorted list and the hash table made different decisions")
  }

  schedule
}

fn time_design(
  edit bench: timing.Bench,
  design: Design,
  inputs: timing.Inputs<Settings>,
  log: Log,
  offered: Services,
  key: SecretKey,
) {
  // A row of the report has the name of the design that was timed for it.
  claim before timing.Bench.time(_, name, _, _) { name == design.name }
  claim before replay.run(_, _, _, timed, _) { timed == design }

  bench.time(design.name, inputs, given => replay.run(log, offered, given, design, key))
}
