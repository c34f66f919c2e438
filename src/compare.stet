// Times the two designs of suppression set on one log.
import extra/timing
import ./hash_table { SecretKey }
import ./log { Log }
import ./replay { Design, Settings }
import ./report
import ./services { Services }

// Returns a report for the user. Reading the log and writing the schedule aren't timed.
pub fn run(log: Log, offered: Services, settings: Settings, key: SecretKey) -> Text {
  schedule = replay.run(log, offered, settings, :hash, key)
  if replay.run(log, offered, settings, :sorted, key) != schedule {
    panic("the sorted list and the hash table made different decisions")
  }

  // The settings are the timed input, so that the compiler can't reuse one call's result.
  inputs = timing.inputs_with_size([settings], "events", _ => log.events.size)
  times = timing.run((edit bench) => {
    for design in Design.all {
      bench.time(design.name, inputs, given => replay.run(log, offered, given, design, key))
    }
  })

  """
    {log.events.size.with_noun("event", "events")}, and both designs agree: {report.totals(schedule)}
    {times.comparison_text(Design.sorted.name)}

    """
}
