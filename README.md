# Announcement Bucket Suppressor

`suppressor` replays a recorded log of service queries and answers, and reports which of our own
answers would have been sent, and when. It can also time two designs for the set of answers that
were heard recently: a sorted list, and a hash table with a random secret key.

A query queues each of our answers for that service on its interface, unless a copy is already
waiting there. A copy is canceled as soon as another host has given the identical answer on that
interface: while the copy waits, or within the window before its query. A copy is ready once its
delay has passed, which gives another host time to answer first. Whenever the interface's token
bucket holds a token, the ready copy that was queued first is sent, and uses it.

When an interface comes up, all of our answers are queued there with no delay, and the copies that
were already waiting stop waiting for theirs. **Each still needs a token, and is still canceled if
another host gave it.** So with more answers than the bucket has tokens, the rest follow at the
refill rate. NOTES.md has the finer rules.

## Running it

    $ stet build -o tmp/suppressor
    $ tmp/suppressor replay examples/services.txt examples/office.txt --capacity 1
    0 eth0 sent print=desk-7:631 asked 0
    40 eth0 canceled print=desk-7:9100 asked 0 heard 40
    60 wlan0 sent print=desk-7:631 asked 60
    200 eth0 sent scan=desk-7:6566 asked 5
    260 wlan0 sent print=desk-7:9100 asked 60
    2000 eth0 sent print=desk-7:631 asked 2000
    2200 eth0 sent print=desk-7:9100 asked 2000
    6 sent, 1 canceled

The totals go to standard error. `summary` sums up the same schedule for each interface that the log
names, to show what a delay saves and costs:

    $ tmp/suppressor summary examples/services.txt examples/office.txt
    eth0 sent 5 canceled 0 repeated 1 longest-wait 0
    wlan0 sent 2 canceled 0 repeated 0 longest-wait 0
    7 sent, 0 canceled
    $ tmp/suppressor summary examples/services.txt examples/office.txt --delay-ms 50
    eth0 sent 4 canceled 1 repeated 0 longest-wait 50
    wlan0 sent 2 canceled 0 repeated 0 longest-wait 50
    6 sent, 1 canceled

`repeated` counts the sends after which the identical answer was heard on that interface, at most
one window later. `longest-wait` is the longest time from a copy's query or `up` to its send.

`compare` times whole replays, without the reading and printing:

    $ examples/busy_log.sh 1000000 2000 | tmp/suppressor compare examples/services.txt -
    1,000,000 events, and both designs agree: 424 sent, 36518 canceled
             a call     best  spread  rounds            rate  against sorted
    hash    88.6 ms  52.0 ms   31.4%      14  11.3 Mevents/s  3.22x faster
    sorted   301 ms   275 ms    5.7%       6  3.32 Mevents/s

| Option | Default | Meaning |
|-|-|-|
| `--capacity N` | 5 | The most tokens that an interface's bucket holds |
| `--refill-ms N` | 200 | How long a bucket takes to earn a token |
| `--window-ms N` | 1000 | How long an answer that's heard suppresses ours |
| `--delay-ms N` | 0 | How long an answer waits, unless it has a delay of its own |
| `--set hash`, `--set sorted` | hash | The design that `replay` or `summary` uses |

It exits with 1 for a mistake in the input, 2 for a wrong option or a file that can't be read, and 3
if output was lost. If its reader goes away, as with `| head`, `replay` or `summary` ends quietly
with 141.

The log is held in memory. Ten million lines (370 MB) take about 3 seconds and 800 MB with the hash
table. The sorted list slows down as the window holds more different answers, and `compare` runs
each design at least eight times. Delays cost little time, unless very many copies become ready in
another order than they were queued in. With a million answers that each have a different delay, a
decision takes about five times as long.

## The files
The services file has one of our answers on each line, with or without a delay of its own:

    SERVICE=DETAILS
    SERVICE=DETAILS delay N

The log, which is `-` for standard input, has three kinds of line, in order of time:

    TIME INTERFACE query SERVICE
    TIME INTERFACE answer SERVICE=DETAILS
    TIME INTERFACE up

**Leave our own replies out of the log.** It can't say who spoke, so every answer in it counts as
another host's. One of ours that's left in cancels our copies within the window, with no warning,
and `summary` may count it as `repeated`. In `0 e query a`, `3 e answer a=1`, `500 e query a`, the
second query's copy is canceled, even if that answer was our reply to the first.

TIME and N are whole milliseconds. Names and answers are compared byte for byte. Both files may have
blank lines, and comment lines that begin with `#`. Lines end in LF or CR LF.

A zero byte anywhere in either file is a mistake, even in what another host sent, since a crash can
leave zeros in place of whole lines.

These characters don't show, so in UTF-8 they're a mistake in one of our answers or in an
interface's name: U+0001 to U+001F, U+007F to U+00A0, U+1680, U+2000 to U+200B, U+2028, U+2029,
U+202F, U+205F, U+2060, U+3000 and U+FEFF. The message gives the character. Tabs and form feeds
separate words, as spaces do, and so do CRs in the log. **Other lookalikes aren't noticed,** such as
a Cyrillic letter in place of a Latin one, or U+200C. They make a different name, and so do bytes
that aren't UTF-8.

The last line needs no line end. But a file that's cut off in its last word has none either, and
that word is taken for a different one. So if an accepted file isn't empty and doesn't end in LF,
every command writes this to standard error, before any totals, and goes on:

    suppressor: FILE: line N: no line end, so the file may be cut off

**A cut just after a line end can't be noticed.**

## What's checked
The proofs of the schedule begin after the files and options have been read, and stop before it's
printed. No proof covers a run that panics or runs out of memory.

**Proved,** of the whole schedule, for every log and setting and with either design (`run` in
src/replay.stet):
- A copy is never sent if its answer was heard on that interface while it waited, or within the
  window before its query or `up`. Nothing else cancels a copy.
- A copy is canceled as early as it can be, and its `heard` time is the latest hearing up to then.
- No copy is sent before it's ready. That's when its delay has passed (its answer's own, or else
  `--delay-ms`), or sooner if its interface comes up while it waits.
- A ready copy is left waiting only while its interface's bucket is empty.
- Over any stretch of time, an interface sends at most one bucketful, plus one answer for each
  refill time.
- Each of the answers to a query or an `up` is sent or canceled, no earlier than that line, and
  nothing else is announced.
- Two copies of one answer never wait on an interface together, or leave it in one millisecond.
- Changing the `up`s or other lines of one interface changes no decision on another, unless the log
  is then refused. If the change alters the order in which the log first names its interfaces, this
  is only tested.
- Whenever the bucket holds a token, the ready copy that was queued first is sent, unless it's
  canceled. Each interface makes exactly the decisions that src/plan.stet describes.
- Decisions are listed by time, then by interface, and then in the order of the queue.
- The sorted list and the hash table give the same schedule, whatever the key.
- A replay always ends. Once a log has been read, it's refused only if a copy that no hearing
  cancels would have to wait past the latest time, and then both designs refuse it.

**Proved,** of the parts:
- An answer is sent only when the bucket holds a token, and it uses exactly one. A canceled answer
  uses none. A bucket never holds more than its capacity.
- A log that's accepted is in order of time.
- Reading either file fails if it has a zero byte.
- Once the files are read, none of our answers and no interface's name has a character from the
  program's list of those that don't show.
- Looking up a service gives all of our answers for it, and no others. An `up` asks for each of our
  answers once.
- `summary` makes the replay that `replay` would, with the settings that were read. Its four numbers
  for each interface are exactly those of that schedule and log.
- `--set` runs the design that it names. `compare` checks one design against the other, and puts
  each one's name on its own time. All of its replays, timed or not, have the settings that were
  read.
- Every hash table is keyed with random bytes that were drawn in that run.

**Only tested:**
- Reading the files, their delays and the options, the defaults, and printing the report or the
  summary. Both commands are compared with a slow model on generated logs, and each decision on a
  log of a million lines is checked separately.
- That a `query` line asks for the answers of the service that it names, and that a query or an `up`
  queues its answers in the order of the services file.
- That a file is read in full or refused, whether it has other line ends, is in UTF-16 or has
  byte-order marks.
- That the program's list of characters is the one above, that names without them are accepted, that
  a report prints names as they were read, and that a message gives the right line and character.
- That a file gets the warning exactly when it's accepted, isn't empty and doesn't end in LF.
- That no input makes it panic.
- That both sets drop old answers, so that their size follows the window and not the log.
- That canceling from a long queue is quick, and so are sending past copies that aren't ready and
  ending their delays.
- The rest of `compare`'s table, such as its baseline and its rates.

**Checked at run time:** `compare` still replays its log with both designs first, and stops with a
panic if any decision differs. Either set panics if it has to hold more than 2^32 answers.
