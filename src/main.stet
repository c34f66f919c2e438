// suppressor replay SERVICES LOG
// suppressor summary SERVICES LOG
// suppressor compare SERVICES LOG
//
// Reads the arguments and the two files, and prints what the other modules work out.
import cli
import io
import system
import ./bucket { Millis, Positive, Rate }
import ./compare
import ./hash_table
import ./lines
import ./log { Log }
import ./outbox { OutOfTime }
import ./replay { Design, Settings }
import ./report
import ./services { Services }
import ./summary

// Every hash table gets a key that was drawn at random in this run.
claim before hash_table.HashTable.new(_, key) {
  any hash_table.random_key() returned drawn { key == drawn }
}

// Replays a log of queries and answers, and reports what we would have announced.
data Options {
  capacity: Positive = 5,     // the most tokens that an interface's bucket holds
  refill_ms: Positive = 200,  // how long a bucket takes to earn a token
  window_ms: Millis = 1000,   // how long an answer that's heard suppresses ours
  delay_ms: Millis = 0,       // how long an answer waits, unless it has a delay of its own
  command: Command,
}

type Command =
  | replay(services: cli.File, log: cli.FileOrDash, Replay)   // list what's sent or canceled
  | summary(services: cli.File, log: cli.FileOrDash, Replay)  // sum that up for each interface
  | compare(services: cli.File, log: cli.FileOrDash)          // time both suppression sets

data Replay {
  set: Design = :hash,  // the suppression set's design
}

Options is cli.Cli { command as "COMMAND" }
Replay is cli.Cli { set as "--set" }

// Each holds the message for the user.
type Failure = bad_input(LogLine) | read_failed(LogLine) | write_failed(LogLine)

fn run(options: Options) {
  settings = Settings {
    rate: Rate { capacity: options.capacity, refill_ms: options.refill_ms },
    window_ms: options.window_ms,
    delay_ms: options.delay_ms,
  }

  (services_file, log_file) = match options.command {
    :replay(services, log, _) | :summary(services, log, _) | :compare(services, log) =>
      (services, log)
  }

  services_bytes = read_all(services_file.path())
  offered = Services.parse(services_bytes) catch e {
    fail Failure.bad_input("{services_file}: {e}")
  }

  warn_if_cut_off("{services_file}", services_bytes)

  log_bytes = read_all(log_file.path())
  log = Log.parse(log_bytes, offered) catch e { fail Failure.bad_input("{log_file}: {e}") }
  warn_if_cut_off("{log_file}", log_bytes)

  print_result(options.command, log, offered, settings) catch e {
    match e {
      OutOfTime(late) => fail Failure.bad_input("{late}")
      io.Error(lost) => fail Failure.write_failed("the output is incomplete: {lost}")
    }
  }
}

// Reads standard input if there's no path.
fn read_all(path: Path?) -> List<u8> {
  io.reader_or_stdin(path).read_all() catch e { fail Failure.read_failed("{e}") }
}

// It's only a warning, since some editors leave out the last line end.
fn warn_if_cut_off(file: LogLine, input: [u8]) {
  if lines.unended_line(input) is some(number) {
    system.Log.line("suppressor: {file}: line {number}: no line end, so the file may be cut off")
  }
}

fn print_result(command: Command, log: Log, offered: Services, settings: Settings) {
  claim before replay.run(_, _, _, design, _) {
    if command is :replay(_, _, chosen) | :summary(_, _, chosen) { design == chosen.set }
  }

  claim before replay.run(_, _, given, _, _) { given == settings }
  claim before compare.run(_, _, given, _) { given == settings }

  // The listing and the summary are both of the schedule that the replay gave.
  claim before report.each_line(listed, _, _, _) {
    any replay.run(_, _, _, _, _) returned schedule { listed == schedule }
  }

  claim before summary.tallies(summed, _, _, window_ms) {
    window_ms == settings.window_ms
      and any replay.run(_, _, _, _, _) returned schedule { summed == schedule }
  }

  claim before report.each_tally(printed, _, _) {
    any summary.tallies(_, _, _, _) returned tallies { printed == tallies }
  }

  key = hash_table.random_key()
  match command {
    :replay(_, _, chosen) => {
      schedule = replay.run(log, offered, settings, chosen.set, key)
      io.with_stdout(write => report.each_line(schedule, log, offered, write))
      io.print_error(report.totals(schedule))
    }
    :summary(_, _, chosen) => {
      schedule = replay.run(log, offered, settings, chosen.set, key)
      tallies = summary.tallies(schedule, log, offered, settings.window_ms)
      io.with_stdout(write => report.each_tally(tallies, log, write))
      io.print_error(report.totals(schedule))
    }
    :compare(_, _) => io.write_stdout(compare.run(log, offered, settings, key))
  }
}

fn main() -> u8 {
  options = cli.read<Options>("suppressor") catch e { return cli.report(e) }
  run(options) catch failure {
    return match failure {
      :bad_input(message) => io.report(1, "suppressor: {message}")
      :read_failed(message) => io.report(2, "suppressor: {message}")
      :write_failed(message) => io.report(3, "suppressor: {message}")
    }
  }

  0
}
