# Notes

## Open questions about the spec
None.

## Rules that must always hold
1. Nothing is sent on an interface unless its bucket holds a token, and each send uses one.
2. A bucket never holds more than its capacity, so a long silence never buys a flood.
3. We never send an answer that was heard on the same interface within the window. Once another host
   gives an answer, no copy of it that was waiting there is ever sent, however long the queue is.
4. We never cancel an answer for any other reason: not for one that was heard outside the window or
   on another interface, or that's only similar.
5. No `up`, and no query for a service of ours, is forgotten. Each of its answers is either canceled
   or sent.
6. No copy is sent before its delay has passed or an `up` has ended it, and no ready copy is left
   waiting while its interface's bucket holds a token. Of the ready copies, the one that was queued
   first goes first.
7. The sorted list and the hash table make the same decision for every answer in every log.
8. `compare` times replays with the user's settings.
9. `summary` describes exactly the schedule that `replay` lists for the same input and options.
10. An `up` changes nothing on any other interface.
11. Two copies of one answer never wait on the same interface.
12. No file with a zero byte is accepted.
13. No answer or interface name in a report has one of the characters that README.md lists.
14. An accepted file gets the warning that it may be cut off exactly when it isn't empty and doesn't
    end in LF. The warning changes neither the output nor the exit code.

## Other rules
- A copy is canceled in the first millisecond in which it's waiting and its answer has been heard
  within the window, both ends included. That's the time of its query or of the hearing, even with
  `--window-ms 0`. Its delay, its place in the queue and the bucket's tokens make no difference.
- A copy is ready from its asked time plus its delay, or from an `up` if that's sooner. Until then
  it keeps its place in the queue, neither uses nor reserves a token, and holds up no other copy.
  Later queries join it, and move neither its asked time nor its ready time.
- A canceled copy uses no token, and leaves the queue. Its line gives the latest hearing. A query in
  a later millisecond makes a new copy, at the back of the queue and with its own asked time.
- All the lines of one millisecond are taken in before anything is decided in it. So a query joins a
  copy that's about to be canceled in the same millisecond, whichever line comes first.
- Decisions in the same millisecond are listed by interface, in the order that the log first names
  them. Within an interface, sent and canceled copies are listed together, in the order in which
  they were queued. One query's answers are queued in the order of the services file.
- Every bucket starts full. A full bucket earns nothing, so its next token comes one whole refill
  time after it's first drawn on.
- We announce only for a query or an `up`. An `up` counts as a query for all of our answers, in the
  order of the services file, and then makes every copy that's waiting on its interface ready. A
  copy that was there already keeps its asked time and its place, ahead of the new ones.
- An `up` is let off neither the token bucket nor suppression. It neither refills the bucket nor
  forgets what was heard. A query or another `up` joins the copies that are still waiting for a
  token, and a query after a copy has gone has its usual delay.
- What we send doesn't count as heard, so a repeated query gets a repeated answer.
- A mistyped line, such as `0 eth0 UP` or `0 up`, is refused with a message that gives all three
  forms.
- A log whose times go backward is refused, since sorting it could hide a clock that was reset.
- A file's warning comes as soon as that file is accepted, even if the run then fails. So the
  services file's comes first. A last line counts even if it's a comment, or only spaces or a mark.
- An answer's own delay, even 0, is used in place of `--delay-ms`.
- An answer that's listed twice in the services file is offered once. The later line is refused if
  the two give different delays, or only one gives a delay. `delay 5` and `delay 05` are the same.
- In `summary`, a send counts as repeated once at most, but one hearing can repeat several sends.
- A file may begin with a UTF-8 byte-order mark. A comment, or any line of the services file, is
  refused if it has a later mark or a CR inside it. What other hosts sent may have marks.
- The replay goes on past the log's last line, until nothing is pending.
- Times are whole milliseconds from 0 to 2^63 - 1. A replay that would have to send a copy later is
  refused, whether for its delay or for a token. A copy that's canceled by then doesn't count,
  however late its turn would have been.
- It's sized for several interfaces. Each one takes a byte for each of our answers, so 50,000 of
  both take 2.4 GB. A query goes through all of its service's answers, even those that are waiting,
  and an `up` through all of ours.
