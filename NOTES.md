# Notes

## Rules that must always hold
1. What I was promised stands, whoever books after me, and even if the server restarts or crashes. My start never moves unless I move it, and a confirmed extension is never lost.
2. No machine is ever booked for more processors or memory than it has.
3. I'm never shown an offer when another finishes sooner and uses fewer processor hours.
4. Every offer gives my job its whole running time. It's divided only if it can pause, and then each piece has my restart time too.
5. When I accept, I get exactly the offer that I was shown, or nothing. An offer that has lapsed, or that I've abandoned, refined or already accepted, books nothing.
6. Nobody else can cancel, move or extend my booking.
7. My booking is replaced only when I accept an offer for moving that very booking, and never by a move that began before I extended it. A move leaves me exactly one of the two bookings and changes no other, even if I race myself or the server crashes.
8. When I extend my booking, it grows by exactly the time that I asked for, or not at all.
9. Once BOOKINGS has answered, no request of mine that reached the server before it ever turns out differently from what it showed, even after a restart. This leaves out the two cases in README.md's limits: a connection that the server has yet to let in, and a tie between two connections.

## Other rules

### Offers
- Time goes in whole minutes, and replies give it in UTC. A booking may start in the minute that another ends.
- Each piece runs on one machine, though the next may be on another. Every piece of a divided job gets the restart time, the first included, and a job in one piece gets none.
- Each size is offered whole at its earliest start, and in each number of pieces that finishes sooner than fewer would. Offers that tie on finish or on processor hours are all shown. Restart time counts toward processor hours.
- If several machines could start a whole run at the same time, it gets the one with the fewest processors, and then the least memory.
- The earliest start offered is one lapse period away, rounded up to a minute, so that it's still ahead when the caller answers. A GAP starts at least two lapse periods away, so that it hasn't shrunk by the time the caller asks for it. It keeps to `after` and `by`.
- Offers hold no room, so whoever accepts first gets it.
- Offers belong to their connection, and end with it. Their numbers are never reused there. SOONER and a mistyped request leave them open.
- A silence begins once the last reply has been sent, so time that a caller spends not reading a long one doesn't count. Any line on that connection ends a silence, but doesn't move an offer's start. After a lapse the job is remembered, and REFINE gets new offers. After 15 more minutes of silence the connection is closed.

### Bookings
- A booking has begun from the minute that its first piece starts, and can still be canceled. One that has ended, by the server's clock, isn't listed and can't be canceled.
- A researcher may have 1,000 bookings that haven't ended, and the server 10,000. Those that have ended stay saved until a quota needs their place, and then the earliest to finish goes first. A move or an extension needs no free place, so no ended booking makes way for it.
- An ACCEPT of an open offer is refused in this order: `late`, `quota` for the researcher's quota, `full` for the server's, `taken`.
- The cluster file is read at startup. If it lacks room for a piece that hasn't ended, the server exits with code 2.

### Moving and extending
- Until a move's offer is accepted, every other request finds the booking's room taken.
- REFINE goes on with a move, even after a lapse. JOB, ABANDON or another MOVE ends it, unless that's refused.
- MOVE's refusals come in this order: `number`, a mistyped term, `missing`, `begun`, `incomplete`.
- If a booking goes, ends, begins or is extended during its move, a well-formed REFINE or an ACCEPT of an open offer gets the first of `ERR missing`, `ERR begun` and `ERR changed` that applies, ahead of `ERR late` and `ERR taken`. The job and its offers are then dropped.
- SOONER chooses among the bookings that have terms and haven't begun, and the lower number wins a tie on start. It goes by the calendar and the clock as they were when it began to run, and takes as long as a MOVE for each booking that it checks.
- An extension needs room on the last piece's machine, and the owner's other bookings count against that.
- EXTEND's refusals come in this order: `number`, `length` for a time that `sizes` wouldn't take, `missing`, `length` for an end after 9999-12-31T23:59Z, `room`.

### Connections
- A researcher may have 64 connections at once, and the next gets `ERR busy`. One whose network has gone counts until it's closed for silence.
- A first line that isn't a good LOGIN closes the connection, as does a line of over 4,096 bytes, one that takes over a minute to arrive, or any change that gets `ERR down`. A request without its newline is never run, and nor is one behind a QUIT.
- A researcher's requests run one at a time, across all their connections. One that has waited 30 seconds for its turn gets `ERR busy`, and does nothing.
- A connection that has stopped reading its replies holds up its researcher's listings if it has a change waiting, or more lines than the server has read.
- After anyone connects, the next BOOKINGS waits about 5 ms for the connections behind that one to sign in, and up to 250 ms if they keep coming.
- While a change may or may not have been saved, its researcher's BOOKINGS is refused at once. Their MOVE and SOONER go by the bookings without that change.
