# Reviews

## 2027-01-07, after `up` was added (fdbda9d)
**No bug was found.**

### What was tried
- 10,000 random logs against a new model that steps one millisecond at a time, with `replay` and
  `summary` and both designs. They had ups, delays, ties, windows of 0 and 2^63 - 1, times that end
  at 2^63 - 1, repeated answers, and names such as `up`, `delay` and `#`. Every result matched.
- Bad lines, numbers and options; CR, UTF-16, zero bytes and byte-order marks; files that were cut,
  joined or swapped; links, pipes and folders; closed and full output; `compare` on an empty log.
- Ten million lines (1.4 s, 750 MB), a million interfaces, a million ups over 1,000 answers, and a
  line of 50 MB.

### For the owner to decide
README.md or NOTES.md names each of these gaps, or one like it. Each could still hurt a user.
1. **An `up` doesn't always send everything straight away,** as its ticket says, since SPEC.md's
   bucket and suppression still apply. With seven answers and `0 e up`, the last two go at 200 and
   400. With `0 e answer a=1` and then `900 e up`, `a=1` is canceled and never announced, though the
   link may now lead to another network. Should an `up` be let off either rule?
2. **A recording that has our own answers gives a wrong schedule, with no warning.** In
   `0 e query a`, `3 e answer a=1`, `500 e query a`, where the answer is our own reply, the second
   query's copy is canceled. Only NOTES.md says to leave our answers out. Should README.md say it
   too, or should the log name each answer's sender?
3. **A file that's cut off inside its last word is accepted, with exit code 0.** `0 e query print`
   sends nothing if it's cut to `0 e query pri`, or has zero bytes after it, as a crash can leave.
   README.md warns of the cut log, but not of the services file. If `a=1 delay 120` is cut to
   `a=1 delay 1`, a copy that would have been canceled at 50 is sent at 1. Joining `a=1`, with no
   line end, to `b=1` gives the one answer `a=1b=1`. Should a missing last line end get a warning?
4. **Ups on many interfaces take far more memory than the pages suggest.** NOTES.md gives a byte for
   each answer on each interface, and README.md counts only the log. With 1,000 answers, a log of
   418 KB in which 20,000 interfaces each come up once takes 2.7 GB, even for `summary`. That's about
   135 bytes for each answer on each interface. Do real logs name that many?
5. **`compare` can be silent for minutes.** On a million different answers in 20 seconds of log, with
   `--window-ms 60000`, it took 4 min 18 s. One replay takes 31 s with the sorted list, and 0.1 s
   with the hash table. Should it show progress, or run fewer rounds?
6. **A mistyped `up` gets a message that doesn't mention `up`.** For `0 e UP` or `0 up`, it says that
   it expected a `query` or an `answer`, so a user may think that `up` isn't supported.
