# Reviews

## 2027-01-07, after `up` was added (fdbda9d)
**No bug was found.**

### What was tried
- 10,000 random logs against a new model that steps one millisecond at a time, with `replay` and
  `summary` and both designs. They had ups, delays, ties, windows of 0 and 2^63 - 1, times that end
  at 2^63 - 1, repeated answers, and names such as `up`, `delay` and `#`. Every result matched.
- Bad lines, numbers and options; CR, UTF-16, zero bytes and byte-order marks; files that were cut,
  joined or swapped; links, pipes and folders; closed and full output; `compare` on an empty log.
- Ten million lines (1.4 s, 750 MB), a million interfaces, a million ups over 1,000 answers, and a
  line of 50 MB.

### For the owner to decide
README.md or NOTES.md names each of these gaps, or one like it. Each could still hurt a user.
1. **An `up` doesn't always send everything straight away,** as its ticket says, since SPEC.md's
   bucket and suppression still apply. With seven answers and `0 e up`, the last two go at 200 and
   400. With `0 e answer a=1` and then `900 e up`, `a=1` is canceled and never announced, though the
   link may now lead to another network. Should an `up` be let off either rule?
2. **A recording that has our own answers gives a wrong schedule, with no warning.** In
   `0 e query a`, `3 e answer a=1`, `500 e query a`, where the answer is our own reply, the second
   query's copy is canceled. Only NOTES.md says to leave our answers out. Should README.md say it
   too, or should the log name each answer's sender?
3. **A file that's cut off inside its last word is accepted, with exit code 0.** `0 e query print`
   sends nothing if it's cut to `0 e query pri`, or has zero bytes after it, as a crash can leave.
   README.md warns of the cut log, but not of the services file. If `a=1 delay 120` is cut to
   `a=1 delay 1`, a copy that would have been canceled at 50 is sent at 1. Joining `a=1`, with no
   line end, to `b=1` gives the one answer `a=1b=1`. Should a missing last line end get a warning?
4. **Ups on many interfaces take far more memory than the pages suggest.** NOTES.md gives a byte for
   each answer on each interface, and README.md counts only the log. With 1,000 answers, a log of
   418 KB in which 20,000 interfaces each come up once takes 2.7 GB, even for `summary`. That's about
   135 bytes for each answer on each interface. Do real logs name that many?
5. **`compare` can be silent for minutes.** On a million different answers in 20 seconds of log, with
   `--window-ms 60000`, it took 4 min 18 s. One replay takes 31 s with the sorted list, and 0.1 s
   with the hash table. Should it show progress, or run fewer rounds?
6. **A mistyped `up` gets a message that doesn't mention `up`.** For `0 e UP` or `0 up`, it says that
   it expected a `query` or an `answer`, so a user may think that `up` isn't supported.

## 2027-01-07, a second look at the same code (4e16f4e)
**No bug was found.** This review looked where the one above didn't, and its six gaps still stand.

### What was tried
- 6,000 random logs against the build from before `up` (398d80f), half of them with damaged bytes.
  Output, messages and exit codes matched, unless the damage had made `up` a line's third word.
- 500 logs of up to 3,000 lines, 12 interfaces and 300 answers. Doubling every line, keeping only one
  interface's lines, or moving to today's epoch time changed no decision. Each of the 256 bytes was
  also tried inside an answer and at its end.
- Signals while reading, timing and printing; input or a reader that stalls for two minutes;
  nonblocking pipes, a terminal, a reset socket and closed input; a limit on the output's size; piping
  the report back in; options that are repeated, or come before the command.
- `compare`'s figures. Its gap between the designs (0.23 s) matches that of separate runs, and on a
  log of queries alone it puts them within 11% of each other.
- A log of 4.4 GB, from a file and from a pipe; 100,000 interfaces with long delays; answers that share
  their first 400 bytes; a burst of a million answers, and then a quiet network.

### For the owner to decide
1. **A block of zeros in the middle of a log can lose lines, with exit code 0.** A crash can leave one.
   NOTES.md allows zeros in what other hosts sent, but README.md warns only of a log's cut end.
   - `0 e answer b=1`, `5 e answer a=1`, `9 e answer b=2`, `10 e query a` cancels our `a=1`. If the
     bytes between `b=1` and the `2` of `b=2` are zeroed, line ends included, `a=1` is sent.
   - Each of 162 inner blocks of 4 KB in `examples/busy_log.sh 20000 2000` was zeroed in turn. 31 of
     those logs were accepted, and 26 gave a different summary. 7 listed an interface that doesn't
     exist, with the zeros in its name.

   Should a zero byte in an interface's name, or a long run of them anywhere, be refused?
2. **A no-break space in the services file silently becomes part of the answer.** Text that's pasted
   from a web page can have one (U+00A0). With one after `a=1`, hearing `a=1` never cancels our copy.
   With two in place of the spaces in `a=1 delay 50`, the whole line is the answer, and it has no
   delay. Both follow from comparing byte for byte. Should it be refused, as a stray byte-order mark is?
3. **The whole schedule is held in memory, even for `summary`,** though README.md mentions only the log.
   It takes about 40 bytes for each decision. With 100 answers for one service, a million queries that
   are 20 seconds apart (21 MB) take 4 GB. Do real logs lead to that many decisions?
4. **A query or an `up` takes time for answers that are already waiting,** as NOTES.md says. With
   10,000 answers for one service, a million queries in 1,000 seconds take 12 s, and as many ups take
   37 s, for just 15,004 sends. Does any device offer that many?
