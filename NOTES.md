# Notes

## Open questions
- **May a job use several machines at once?** The spec gives a job one figure for its memory, and no cost for crossing machines. So each piece runs on one machine, though the next piece may be on another.
- **Is "a shorter run" one that does less work?** As an offer, that would finish sooner and cost less than the whole job, and so would hide it. So every offer does the whole job, and an earlier gap that a trimmed run would fit is shown beside the offers, for the caller to refine toward.
- **Does the first piece get restart time?** The spec says "each one", so it does. A job in one piece gets none.
- **Do offers hold their room?** They don't, or one caller's alternatives would push back everyone else's. Whoever accepts first gets the room, and the other gets new offers.
- **Who may call, and can a booking be undone?** The spec doesn't say. Each researcher has a token, and can list and cancel their own bookings, since otherwise a mistake would block a machine until it ended.
- **How much may one researcher book, and who can undo it?** Only the number of bookings is limited. One ACCEPT can take a whole machine until the year 9999, and it stays after its owner's token is withdrawn. The operator can cancel it only by signing in with a token under that name. The alternatives are a limit on length or on processor hours, and an operator who can cancel anything, which would change rule 6.
- **Is the network trusted?** Tokens travel unencrypted, so whoever can read the traffic can cancel another's bookings. The alternative is TLS, which plain `nc` can't speak.
- **Can the server's clock be trusted?** It's believed, but bookings that only seem to have ended come back when it's put right. One case is left. If it's ahead while a quota is full of bookings that haven't really ended, an ACCEPT that should be refused removes the one that finishes first. Ruling that out would mean that only the operator ever removes ended bookings.

## Rules that must always hold
1. The start that I was promised never moves, whoever books after me, and even if the server restarts.
2. No machine is ever booked for more processors or memory than it has.
3. I'm never shown an offer when another finishes sooner and uses fewer processor hours.
4. Every offer gives my job its whole running time. It's divided only if it can pause, and then each piece has my restart time too.
5. When I accept, I get exactly the offer that I was shown, or nothing. An offer that has lapsed, or that I've abandoned, refined or already accepted, books nothing.
6. Nobody else can cancel my booking.

## Other rules
- Time goes in whole minutes, and replies give it in UTC. A booking may start in the minute that another ends.
- The earliest start offered is one lapse period away, rounded up to a minute, so that it's still ahead when the caller answers.
- A silence begins once the last reply has been sent, so time that a caller spends not reading a long one doesn't count. Any line ends a silence, but doesn't move an offer's start. After a lapse the job is remembered, and REFINE gets new offers. After 15 more minutes of silence the connection is closed.
- Offers belong to their connection, and end with it. Their numbers are never reused there. A mistyped request leaves them open.
- Each size is offered whole at its earliest start, and in each number of pieces that finishes sooner than fewer would. Offers that tie on finish or on processor hours are all shown. Restart time counts toward processor hours.
- If several machines could start a whole run at the same time, it gets the one with the fewest processors, and then the least memory.
- A GAP starts at least two lapse periods away, so that it hasn't shrunk by the time the caller asks for it.
- Canceling a booking moves no other. A booking that's running can be canceled too.
- A researcher may have 1,000 bookings that haven't ended, and the server 10,000. Those that have ended, by the server's clock, aren't listed and can't be canceled. They stay saved until a quota needs their place, and then the earliest to finish goes first.
- A researcher may have 64 connections at once, and the next gets `ERR busy`. One whose network has gone counts until it's closed for silence.
- A researcher's requests run one at a time, across all their connections. One that has waited 30 seconds for its turn gets `ERR busy`, and does nothing.
- The cluster file is read at startup. If it lacks room for a piece that hasn't ended, the server exits with code 2.
- A first line that isn't a good LOGIN closes the connection, as does a line of over 4,096 bytes, or one that takes over a minute to arrive.
