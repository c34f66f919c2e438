# Announcement Bucket Suppressor

On a busy local network, devices announce the services that they offer, and answer queries for them.
If every device repeats every answer, the network floods. A device can help by limiting how fast it
sends, and by keeping quiet when another host has just given the same answer.

`suppressor` shows what that would do on your network. It reads our device's answers and a recorded
log of the network, and reports which of our answers would have been sent, and when. It sends
nothing itself. It can also time two ways to remember what was heard recently: a sorted list, and a
hash table with a random secret key.

## How it decides
A query puts a *copy* of each of our answers for that service in its interface's queue, unless a
copy of that answer is already waiting there. Each copy is later sent or canceled.

- **Sending is limited by a *token bucket*.** Each interface has a small store of tokens, and earns
  new ones at a steady rate, up to the bucket's capacity. Each send uses one, so a short burst goes
  out at once and a long one is spread out.
- **A copy is canceled if another host gives the identical answer** on that interface. That answer
  counts if it's heard while the copy waits, or within a set time before its query, the *window*.
- **A copy may have a *delay*,** which gives another host time to answer first. The copy is *ready*
  once its delay has passed. Whenever the bucket holds a token, the ready copy that was queued first
  is sent.
- **When an interface comes up,** which the log shows with an `up` line, all of our answers are
  queued there with no delay, and the copies that were already waiting become ready. Each still
  needs a token, and is still canceled if another host gave it. So with more answers than the bucket
  has tokens, the rest follow at the refill rate.

NOTES.md has the finer rules.

## Running it
The main command is `replay`, which lists every decision. In this example, examples/services.txt has
two answers for `print` and one for `scan`, and examples/office.txt is a log of five events. Run it
from the project's folder:

    $ stet build -o tmp/suppressor
    $ tmp/suppressor replay examples/services.txt examples/office.txt --capacity 1
    0 eth0 sent print=desk-7:631 asked 0
    40 eth0 canceled print=desk-7:9100 asked 0 heard 40
    60 wlan0 sent print=desk-7:631 asked 60
    200 eth0 sent scan=desk-7:6566 asked 5
    260 wlan0 sent print=desk-7:9100 asked 60
    2000 eth0 sent print=desk-7:631 asked 2000
    2200 eth0 sent print=desk-7:9100 asked 2000
    6 sent, 1 canceled

Each line begins with a time in milliseconds, and `asked` is the time of the copy's query or `up`.
Here the bucket holds one token, so the second answer for `print` has to wait. Another host gives it
at 40, which cancels our copy. The totals go to standard error.

That list is the *schedule*. `summary` sums it up for each interface that the log names, to show
what a delay saves and costs:

    $ tmp/suppressor summary examples/services.txt examples/office.txt
    eth0 sent 5 canceled 0 repeated 1 longest-wait 0
    wlan0 sent 2 canceled 0 repeated 0 longest-wait 0
    7 sent, 0 canceled
    $ tmp/suppressor summary examples/services.txt examples/office.txt --delay-ms 50
    eth0 sent 4 canceled 1 repeated 0 longest-wait 50
    wlan0 sent 2 canceled 0 repeated 0 longest-wait 50
    6 sent, 1 canceled

`repeated` counts the sends after which the identical answer was heard on that interface, at most
one window later. `longest-wait` is the longest time from a copy's query or `up` to its send.

The answers that were heard recently are kept in a *suppression set*. `compare` times whole replays
with each design of that set, without the reading and printing. Your times will differ from these:

    $ examples/busy_log.sh 1000000 2000 | tmp/suppressor compare examples/services.txt -
    1,000,000 events, and both designs agree: 424 sent, 36518 canceled
             a call     best  spread  rounds            rate  against sorted
    hash    88.6 ms  52.0 ms   31.4%      14  11.3 Mevents/s  3.22x faster
    sorted   301 ms   275 ms    5.7%       6  3.32 Mevents/s

These options change the settings:

| Option | Default | Meaning |
|-|-|-|
| `--capacity N` | 5 | The most tokens that an interface's bucket holds |
| `--refill-ms N` | 200 | How long a bucket takes to earn a token |
| `--window-ms N` | 1000 | How long an answer that's heard suppresses ours |
| `--delay-ms N` | 0 | How long an answer waits, unless it has a delay of its own |
| `--set hash`, `--set sorted` | hash | The design that `replay` or `summary` uses |

The program exits with 1 for a mistake in the input, 2 for a wrong option or a file that can't be
read, and 3 if output was lost. If its reader goes away, as with `| head`, `replay` or `summary`
ends quietly with 141.

## Time and memory
- The log is held in memory. Ten million lines (370 MB) take about 3 seconds and 800 MB with the
  hash table.
- Memory also follows the decisions, even for `summary`. A log of 5 MB that leads to 25 million of
  them takes about 1 GB.
- It also follows the copies that wait. 5,000 interfaces that come up together, with 1,000 answers,
  take about 700 MB. Even with no copy waiting, each interface takes a byte for each of our answers.
- `compare` prints no report until it ends, which takes about 30 seconds on ten million lines. It
  runs each design at least eight times, and the sorted list slows down as the window holds more
  different answers.
- Delays cost little time, unless very many copies become ready in another order than they were
  queued in. With a million answers that each have a different delay, a decision takes about five
  times as long.
- A query takes time for all of its service's answers, even those that are waiting, and an `up` for
  all of ours.

## The files
The services file has one of our answers on each line, with or without a delay of its own:

    SERVICE=DETAILS
    SERVICE=DETAILS delay N

The log, which is `-` for standard input, has three kinds of line, in order of time:

    TIME INTERFACE query SERVICE
    TIME INTERFACE answer SERVICE=DETAILS
    TIME INTERFACE up

**Leave our own replies out of the log.** It can't say who spoke, so every answer in it counts as
another host's. One of ours that's left in cancels our copies within the window, with no warning,
and `summary` may count it as `repeated`. In `0 e query a`, `3 e answer a=1`, `500 e query a`, the
second query's copy is canceled, even if that answer was our reply to the first.

TIME and N are whole milliseconds. Names and answers are compared byte for byte. Both files may have
blank lines, and comment lines that begin with `#`. Lines end in LF or CR LF.

A zero byte anywhere in either file is a mistake, even in what another host sent, since a crash can
leave zeros in place of whole lines.

These characters don't show, so in UTF-8 they're a mistake in one of our answers or in an
interface's name: U+0001 to U+001F, U+007F to U+00A0, U+1680, U+2000 to U+200B, U+2028, U+2029,
U+202F, U+205F, U+2060, U+3000 and U+FEFF. The message gives the character. Tabs and form feeds
separate words, as spaces do, and so do CRs in the log. **Other lookalikes aren't noticed,** such as
a Cyrillic letter in place of a Latin one, or U+200C. They make a different name, and so do bytes
that aren't UTF-8.

The last line needs no line end. But a file that's cut off in its last word has none either, and
that word is taken for a different one. So if an accepted file isn't empty and doesn't end in LF,
every command writes this to standard error, before any totals, and goes on:

    suppressor: FILE: line N: no line end, so the file may be cut off

**A cut just after a line end can't be noticed.**

## What's checked
What's proved holds for every input, and `stet prove` checks that. What's only tested has been tried
on some inputs, by `stet test --scripts`. The proofs of the schedule begin after the files and
options have been read, and stop before it's printed. No proof covers a run that panics or runs out
of memory.

**These are proved of the whole schedule,** for every log and setting and with either design. The
claims are on `run` in src/replay.stet, and those that compare two replays are in
src/replay_proofs.stet.
- A copy is never sent if its answer was heard on that interface while it waited, or within the
  window before its query or `up`. Nothing else cancels a copy.
- A copy is canceled as early as it can be, and its `heard` time is the last time that its answer
  was heard up to then.
- No copy is sent before it's ready. That's when its delay has passed (its answer's own, or else
  `--delay-ms`), or sooner if its interface comes up while it waits.
- A ready copy is left waiting only while its interface's bucket is empty.
- Over any stretch of time, an interface sends at most one bucketful, plus one answer for each
  refill time.
- Each of the answers to a query or an `up` is sent or canceled, no earlier than that line, and
  nothing else is announced.
- Two copies of one answer never wait on an interface together, or leave it in one millisecond.
- Changing the `up`s or other lines of one interface changes no decision on another, unless the log
  is then refused. If the change alters the order in which the log first names its interfaces, this
  is only tested.
- Whenever the bucket holds a token, the ready copy that was queued first is sent, unless it's
  canceled. Each interface makes exactly the decisions that src/plan.stet describes.
- Decisions are listed by time, then by interface, and then in the order of the queue.
- The sorted list and the hash table give the same schedule, whatever the key.
- A replay always ends. Once a log has been read, it's refused only if a copy that no other
  host's answer cancels would have to wait past the latest time, 2^63 - 1, and then both designs
  refuse it.

**These are proved of the parts:**
- An answer is sent only when the bucket holds a token, and it uses exactly one. A canceled answer
  uses none. A bucket never holds more than its capacity.
- A log that's accepted is in order of time.
- Reading either file fails if it has a zero byte.
- Once the files are read, none of our answers and no interface's name has a character from the
  program's list of those that don't show.
- Looking up a service gives all of our answers for it, and no others. An `up` asks for each of our
  answers once.
- `summary` makes the replay that `replay` would, with the settings that were read. Its four numbers
  for each interface are exactly those of that schedule and log.
- `--set` runs the design that it names. `compare` checks one design against the other, and puts
  each one's name on its own time. All of its replays, timed or not, have the settings that were
  read.
- Every hash table is keyed with random bytes that were drawn in that run.

**These are only tested:**
- The files and their delays are read correctly, the options and their defaults become the settings,
  and the schedule or the summary is printed as it was worked out. `replay` and `summary` are
  compared with a slow model on generated logs, and each decision on a log of a million lines is
  checked separately.
- A `query` line asks for the answers of the service that it names, and a query or an `up` queues
  its answers in the order of the services file.
- A file is read in full or refused, whether it has other line ends, is in UTF-16 or has byte-order
  marks.
- The program's list of characters is the one above, names without them are accepted, a report
  prints names as they were read, and a message gives the right line, mistake and character.
- A file gets the warning exactly when it's accepted, isn't empty and doesn't end in LF.
- No input makes the program panic.
- Both sets drop old answers, so that their size follows the window and not the log.
- Canceling from a long queue is quick, and so are sending past copies that aren't ready and ending
  their delays.
- The rest of `compare`'s table is right, such as its baseline and its rates.

**Two things are checked at run time.** `compare` first replays its log with both designs, and stops
with a panic if any decision differs. Either set panics if it has to hold more than 2^32 answers.
