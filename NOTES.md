# Notes

## Open questions about the spec
None.

## Rules that must always hold
1. Nothing is sent on an interface unless its bucket holds a token, and each send uses one.
2. A bucket never holds more than its capacity, so a long silence never buys a flood.
3. We never send an answer that was heard on the same interface within the window. Once another host
   gives an answer, no copy of it that was waiting there is ever sent, however long the queue is.
4. We never cancel an answer for any other reason: not for one that was heard outside the window or
   on another interface, or that's only similar.
5. No `up`, and no query for a service of ours, is forgotten. Each of its answers is either canceled
   or sent.
6. No copy is sent before its delay has passed or an `up` has ended it, and no ready copy is left
   waiting while its interface's bucket holds a token. Of the ready copies, the one that was queued
   first goes first.
7. The sorted list and the hash table make the same decision for every answer in every log.
8. `compare` times replays with the user's settings.
9. `summary` describes exactly the schedule that `replay` lists for the same input and options.
10. An `up` changes nothing on any other interface.
11. Two copies of one answer never wait on the same interface.
12. No file with a zero byte is accepted.
13. No answer or interface name in a report has one of the characters that README.md lists.
14. An accepted file gets the warning that it may be cut off exactly when it isn't empty and doesn't
    end in LF. The warning changes neither the output nor the exit code.

## Other rules
The schedule:
- Every bucket starts full. A full bucket earns nothing, so its next token comes one whole refill
  time after it's first drawn on.
- The window includes both of its ends. Even with `--window-ms 0`, a copy is canceled if its answer
  is heard in the millisecond of its query, or while it waits.
- What we send doesn't count as heard, so a repeated query gets a repeated answer.
- A copy keeps its asked time and its place in the queue until it's sent or canceled, whether or not
  it's ready. A later query or `up` joins it, and only an `up` changes when it's ready. Once it has
  left, the next query or `up` makes a new copy, at the back of the queue.
- All the lines of one millisecond are taken in before anything is decided in it. So a query joins a
  copy that's about to be canceled in the same millisecond, whichever line comes first.
- Decisions in the same millisecond list the interfaces in the order that the log first names them.
- The replay goes on past the log's last line, until no copy is waiting.

The files:
- Times are from 0 to 2^63 - 1. A log whose times go backward is refused, since sorting it could
  hide a clock that was reset.
- A mistyped line, such as `0 eth0 UP` or `0 up`, is refused with a message that gives all three
  forms. A line with several mistakes is refused for just one, in the order that src/log.stet and
  src/damage.stet give.
- An answer that's listed twice in the services file is offered once. The later line is refused if
  the two give different delays, or only one gives a delay. `delay 5` and `delay 05` are the same.
- A file may begin with a UTF-8 byte-order mark. A comment, or any line of the services file, is
  refused if it has a later mark or a CR inside it. What other hosts sent may have marks.
- A file's warning comes as soon as that file is accepted, even if the run then fails. So the
  services file's comes first. A last line counts even if it's a comment, or only spaces or a mark.
