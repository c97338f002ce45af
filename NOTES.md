# Notes

## Open questions
1. **When has a line "reached the server"?** The server only learns of a line by reading it, so rule 12 can't cover two cases:
   - The line's connection is still in line to be let in, after BOOKINGS has waited 250 ms for a crowd or because the server is overloaded.
   - Two connections each have a BOOKINGS with a change behind it, and the server can't tell which came first. That takes lines that arrive between two of its reads, usually well under a millisecond apart, or over 64 KB of unanswered lines on one connection. The connection that it began reading first then goes first. Should one get `ERR busy` instead? That would be safe, but would refuse callers who only send several requests at once.

## Rules that must always hold
1. The start that I was promised never moves unless I move it, whoever books after me, and even if the server restarts.
2. No machine is ever booked for more processors or memory than it has.
3. I'm never shown an offer when another finishes sooner and uses fewer processor hours.
4. Every offer gives my job its whole running time. It's divided only if it can pause, and then each piece has my restart time too.
5. When I accept, I get exactly the offer that I was shown, or nothing. An offer that has lapsed, or that I've abandoned, refined or already accepted, books nothing.
6. Nobody else can cancel, move or extend my booking.
7. A move leaves me exactly one of the two bookings, never both or neither, even if I race myself or the server crashes.
8. My booking is replaced only when I accept an offer for moving that very booking, and no other booking changes.
9. Every rule for offers and bookings holds for moves too.
10. When I extend my booking, it grows by exactly the time that I asked for, or not at all.
11. A confirmed extension survives a restart or a crash.
12. Once BOOKINGS has answered, no request of mine that reached the server before it ever turns out differently from what it showed, even after a restart.
13. A move that began before my extension never replaces the extended booking, even if I race myself.

## Other rules
- Time goes in whole minutes, and replies give it in UTC. A booking may start in the minute that another ends.
- Each piece runs on one machine, though the next may be on another. Every piece of a divided job gets the restart time, the first included, and a job in one piece gets none.
- Offers hold no room. Whoever accepts first gets it, and the other gets new offers.
- The earliest start offered is one lapse period away, rounded up to a minute, so that it's still ahead when the caller answers.
- A silence begins once the last reply has been sent, so time that a caller spends not reading a long one doesn't count. Any line ends a silence, but doesn't move an offer's start. After a lapse the job is remembered, and REFINE gets new offers. After 15 more minutes of silence the connection is closed.
- Offers belong to their connection, and end with it. Their numbers are never reused there. A mistyped request leaves them open.
- Each size is offered whole at its earliest start, and in each number of pieces that finishes sooner than fewer would. Offers that tie on finish or on processor hours are all shown. Restart time counts toward processor hours.
- If several machines could start a whole run at the same time, it gets the one with the fewest processors, and then the least memory.
- A GAP starts at least two lapse periods away, so that it hasn't shrunk by the time the caller asks for it.
- Canceling a booking moves no other. A booking that's running can be canceled too.
- A booking keeps the terms that its offer was made for. They change only when it's extended, or when a move is accepted, which makes a new booking. Those saved before terms were kept have none, even once they're extended.
- A move's offers are what JOB would get if the booking were canceled, so they may be later than it. Until one is accepted, every other request finds the booking's room taken.
- REFINE goes on with a move, even after a lapse. JOB, ABANDON or another MOVE ends it, unless that's refused.
- MOVE's refusals come in this order: `number`, a mistyped term, `missing`, `begun`, `incomplete`. A booking has begun from the minute that its first piece starts.
- If a booking goes, ends, begins or is extended during its move, a well-formed REFINE or an ACCEPT of an open offer gets the first of `ERR missing`, `ERR begun` and `ERR changed` that applies, ahead of `ERR late` and `ERR taken`. The job and its offers are then dropped.
- An extension needs room on the last piece's machine for every minute that it adds. The owner's other bookings count against that, and open offers don't.
- EXTEND's refusals come in this order: `number`, `length` for a time that `sizes` wouldn't take, `missing`, `length` for an end after 9999-12-31T23:59Z, `room`.
- EXTEND leaves all offers open but those for moving the booking that it extends. A refused one ends nothing, unless it gets `ERR down`, which closes the connection as it does for any change.
- A move or an extension needs no free place under either quota, so no ended booking makes way for it.
- SOONER checks the 100 of my bookings that start first, among those that have terms and haven't begun, and the lower number wins a tie. Each is judged alone, by the calendar and the clock as they were when the request began to run.
- SOONER takes as long as a MOVE for each booking that it checks, and its caller's other requests wait for it.
- A researcher may have 1,000 bookings that haven't ended, and the server 10,000. Those that have ended, by the server's clock, aren't listed and can't be canceled. They stay saved until a quota needs their place, and then the earliest to finish goes first.
- A researcher may have 64 connections at once, and the next gets `ERR busy`. One whose network has gone counts until it's closed for silence.
- A researcher's requests run one at a time, across all their connections. One that has waited 30 seconds for its turn gets `ERR busy`, and does nothing.
- BOOKINGS also waits, within those 30 seconds, for each ACCEPT, EXTEND and CANCEL that came before it on its researcher's other connections. So a connection that has stopped reading its replies holds up their listings if it has a change waiting, or more lines than the server has read.
- While a change of mine may or may not have been saved, my BOOKINGS gets `ERR busy` at once, until the store has recovered or the server restarts. My other requests are answered as usual, so MOVE and SOONER go by the bookings without that change.
- After anyone connects, the next BOOKINGS waits about 5 ms for the connections behind that one to sign in, and up to 250 ms if they keep coming.
- The cluster file is read at startup. If it lacks room for a piece that hasn't ended, the server exits with code 2.
- A first line that isn't a good LOGIN closes the connection, as does a line of over 4,096 bytes, or one that takes over a minute to arrive.
