// suppressor replay SERVICES LOG
// suppressor summary SERVICES LOG
// suppressor compare SERVICES LOG
//
// Reads the arguments and the two files, and prints what the other modules work out.
import cli
import io
import system
import ./bucket { Millis, Positive, Rate }
import ./compare
import ./hash_table
import ./lines { BadLine }
import ./log { Log }
import ./outbox { OutOfTime }
import ./replay { Design, Settings }
import ./report
import ./rules { is_listed_in_order }
import ./schedule { Schedule }
import ./services { Services }
import ./summary

// Every hash table gets a key that was drawn at random in this run.
claim before hash_table.HashTable.new(_, key) {
  any hash_table.random_key() returned drawn { key == drawn }
}

// Replays a log of queries and answers, and reports what we would have announced.
data Options {
  capacity: Positive = 5,     // the most tokens that an interface's bucket holds
  refill_ms: Positive = 200,  // how long a bucket takes to earn a token
  window_ms: Millis = 1000,   // how long an answer that's heard suppresses ours
  delay_ms: Millis = 0,       // how long an answer waits, unless it has a delay of its own
  command: Command,
}

type Command =
  | replay(services: cli.File, log: cli.FileOrDash, SetOption)   // list what's sent or canceled
  | summary(services: cli.File, log: cli.FileOrDash, SetOption)  // sum that up for each interface
  | compare(services: cli.File, log: cli.FileOrDash)             // time both suppression sets

data SetOption {
  set: Design = :hash,  // the suppression set's design
}

Options is cli.Cli { command as "COMMAND" }
SetOption is cli.Cli { set as "--set" }

// Each holds the message for the user.
type Failure = bad_input(LogLine) | read_failed(LogLine) | write_failed(LogLine)

fn run(options: Options) {
  settings = Settings {
    rate: Rate { capacity: options.capacity, refill_ms: options.refill_ms },
    window_ms: options.window_ms,
    delay_ms: options.delay_ms,
  }

  (services_file, log_file) = match options.command {
    :replay(services, log, _) | :summary(services, log, _) | :compare(services, log) =>
      (services, log)
  }

  services_input = Input.read("{services_file}", services_file.path())
  offered = services_input.parse(bytes => Services.parse(bytes))
  log_input = Input.read("{log_file}", log_file.path())
  log = log_input.parse(bytes => Log.parse(bytes, offered))

  run_subcommand(options.command, log, offered, settings) catch e {
    match e {
      OutOfTime(late) => fail Failure.bad_input("{late}")
      io.Error(lost) => fail Failure.write_failed("the output is incomplete: {lost}")
    }
  }
}

// One of the two files, and what messages call it.
type Input { name: LogLine, bytes: List<u8> }

// Reads standard input if there's no path.
fn Input.read(take name: LogLine, path: Path?) -> Input {
  bytes = io.reader_or_stdin(path).read_all() catch e { fail Failure.read_failed("{e}") }
  Input { name, bytes }
}

// Returns what `parser` makes of the file. A missing last line end only gets a warning, since some
// editors leave it out.
fn Input.parse<T>(self, parser: fn([u8]) -> T fails BadLine) -> T {
  parsed = parser(@bytes) catch e { fail Failure.bad_input("{@name}: {e}") }
  if lines.unended_line(@bytes) is some(number) {
    system.Log.line("suppressor: {@name}: line {number}: no line end, so the file may be cut off")
  }

  parsed
}

fn run_subcommand(command: Command, log: Log, offered: Services, settings: Settings) {
  claim before replay.run(_, _, _, design, _) {
    if command is :replay(_, _, chosen) | :summary(_, _, chosen) { design == chosen.set }
  }

  claim before replay.run(_, _, given, _, _) { given == settings }
  claim before compare.run(_, _, given, _) { given == settings }

  // The listing and the summary are both of the schedule that the replay gave.
  claim before report.each_line(listed, _, _, _) {
    any replay.run(_, _, _, _, _) returned schedule { listed == schedule }
  }

  claim before summary.tallies(summed, _, _, window_ms) {
    window_ms == settings.window_ms
      and any replay.run(_, _, _, _, _) returned schedule { summed == schedule }
  }

  claim before report.each_tally(printed, _, _) {
    any summary.tallies(_, _, _, _) returned tallies { printed == tallies }
  }

  key = hash_table.random_key()
  match command {
    :replay(_, _, chosen) | :summary(_, _, chosen) => {
      schedule = replay.run(log, offered, settings, chosen.set, key)
      print_schedule(command, schedule, log, offered, settings.window_ms)
    }
    :compare(_, _) => io.write_stdout(compare.run(log, offered, settings, key))
  }
}

// `summary` prints a line for each interface, and `replay` one for each decision.
fn print_schedule(
  command: Command,
  schedule: Schedule,
  log: Log,
  offered: Services,
  window_ms: Millis,
) {
  proved require is_listed_in_order(schedule)

  if command is :summary(_, _, _) {
    tallies = summary.tallies(schedule, log, offered, window_ms)
    io.with_stdout(write => report.each_tally(tallies, log, write))
  } else {
    io.with_stdout(write => report.each_line(schedule, log, offered, write))
  }

  io.print_error(report.totals(schedule))
}

fn main() -> u8 {
  options = cli.read<Options>("suppressor") catch e { return cli.report(e) }
  run(options) catch failure {
    return match failure {
      :bad_input(message) => io.report(1, "suppressor: {message}")
      :read_failed(message) => io.report(2, "suppressor: {message}")
      :write_failed(message) => io.report(3, "suppressor: {message}")
    }
  }

  0
}
