# Notes

## Open questions about the spec
- **Where is the suppression window measured from?** It looks back from the moment when our copy
  would be sent, and includes both ends. So an answer that's heard while a copy waits doesn't cancel
  it if the copy then waits for longer than the window. That happens with the default settings: if
  12 answers are asked for at 0 ms and another host gives the last one at 10 ms, we still send it,
  at 1400 ms. The alternative is to cancel a waiting copy as soon as its answer is heard.
- **What's the log's format?** The spec gives none, so README.md defines one. Every answer in a log
  counts as another host's, so a recording has to leave out our own.
- **Do we announce without being asked?** No. The log has only queries and answers, so each
  announcement is the reply to a query. To model an unprompted one, add a query to the log.
- **May a log's times go backward,** as when captures of several interfaces are joined? No. Such a
  log is refused, since sorting it quietly could hide a clock that was reset.
- **Should a last line with no line end be refused?** It's accepted, since files that are written by
  hand often end so. But a log that's cut off within its last word then goes unnoticed, and that
  query or answer is taken for a different one.
- **How many interfaces and answers must it handle?** It's built for the spec's "several"
  interfaces. Each one takes a byte for each of our answers, so 50,000 of both take 2.4 GB. A query
  also goes through all of its service's answers, even those that are already waiting.

## Rules that must always hold
1. Nothing is sent on an interface unless its bucket holds a token, and each send uses one.
2. A bucket never holds more than its capacity, so a long silence never buys a flood.
3. We never send an answer that was heard on the same interface within the window.
4. We never hold an answer back for any other reason: not for one that was heard outside the window
   or on another interface, or that's only similar.
5. No query for a service of ours is forgotten. Each of its answers is either sent or canceled, as
   soon as the bucket allows.
6. The sorted list and the hash table make the same decision for every answer in every log.

## Other rules
- Every bucket starts full. A full bucket earns nothing, so its next token comes one whole refill
  time after it's first drawn on.
- All the lines of one millisecond are taken in before anything is sent in that millisecond.
- Decisions in the same millisecond are listed by interface, in the order that the log first names
  them. One query's answers are queued in the order of the services file.
- A copy that will be canceled still waits for its turn, but delays nothing behind it.
- What we send doesn't count as heard, so a repeated query gets a repeated answer.
- An answer that's listed twice in the services file is offered once.
- A file may begin with a UTF-8 byte-order mark. One of our answers or a comment is refused if it
  has a later mark, a zero byte or a CR inside it. What other hosts sent may have marks and zeros.
- The replay goes on past the log's last line, until nothing is pending.
- Times are whole milliseconds from 0 to 2^63 - 1. A replay that would need a later one is refused.
