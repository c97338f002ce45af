# Notes

## Open questions
- **May a job use several machines at once?** The spec gives a job one figure for its memory, and no cost for crossing machines. So each piece runs on one machine, though the next piece may be on another.
- **Is "a shorter run" one that does less work?** As an offer, that would finish sooner and cost less than the whole job, and so would hide it. So every offer does the whole job, and an earlier gap that a trimmed run would fit is shown beside the offers, for the caller to refine toward.
- **Does the first piece get restart time?** The spec says "each one", so it does. A job in one piece gets none.
- **Do offers hold their room?** They don't, or one caller's alternatives would push back everyone else's. Whoever accepts first gets the room, and the other gets new offers.
- **Who may call, and can a booking be undone?** The spec doesn't say. Each researcher has a token, and can list and cancel their own bookings, since otherwise a mistake would block a machine until it ended.

## Rules that must always hold
1. The start that I was promised never moves, whoever books after me, and even if the server restarts.
2. No machine is ever booked for more processors or memory than it has.
3. I'm never shown an offer when another finishes sooner and uses fewer processor hours.
4. Every offer gives my job its whole running time. It's divided only if it can pause, and then each piece has my restart time too.
5. When I accept, I get exactly the offer that I was shown, or nothing. An offer that has lapsed, or that I've abandoned, refined or already accepted, books nothing.
6. Nobody else can cancel my booking.
