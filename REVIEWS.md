# Reviews

## 2027-01-08, at 0bed396 (with EXTEND)
**No bug found.**

### What was tried, on the built server
- About 200,000 random requests from three researchers, with 2,000 kills and restarts, against a separate model that searches every minute. The offers, their order, SOONER, and each ACCEPT, MOVE, EXTEND and CANCEL all agreed with it.
- Odd numbers, lengths, times and bytes, lines of 4,096 and 4,097 bytes, a line cut off by a disconnect, the last minute of the year 9999, strangers, and names that are nearly another's.
- By the real clock: a lapse, a booking that begins during its move, and an EXTEND in a booking's last second and just after it.
- 200 races of EXTEND against another's ACCEPT, and 25 kills while four connections extended one booking. No confirmed minute was lost.
- Failed writes, two servers on one folder, a linked folder, data without terms, a shrunken cluster, and each data file cut short, damaged or removed. Files and the folder were also replaced while in use.
- test/crowd.py at 10,000 bookings. Among 6,500 bookings of about 15 pieces and 16 sizes each, EXTEND and MOVE took under 0.1 s. SOONER took 4 s, or 16 s with nine at once.
- Not tried: a wrong clock, or a real power cut.

### For the owner to decide
README.md or NOTES.md names the first four.
1. **A move that's under way drops a confirmed extension.** Book `sizes=64:4h`, and send `MOVE 1`, `EXTEND 1 2h` (on any connection) and ACCEPT. The six-hour booking becomes a four-hour one, which is remembered as `64:4h`, and the reply is a plain `OK booking=2 replaces=1`. Fresh offers from a REFINE after the EXTEND are for four hours too, though CURRENT shows six. Should that move be refused, or take up the extra time? (NOTES.md, question 2.)
2. **A running job can't always get more time.** If anyone has booked the minute after it, and the machine can't hold both, even `EXTEND n 1m` gets `ERR room`. Offers start as early as they can, so that will be common on a busy cluster. Granting it would break SPEC.md. (NOTES.md, question 1.)
3. **An EXTEND that's sent again after a lost reply adds its time twice.** Only a MOVE can give time back without a CANCEL, and not once the booking has begun.
4. **One EXTEND can take a machine for good, with no offer to look over first.** After `EXTEND 2 2900000d`, the next researcher was offered oak in the year 9970. README.md lists this among its limits.
5. **Damage to the data folder from outside can lose a confirmed change.** The store caught most such damage, but not these two cases:
   - If the server was killed and its journal is then cut short, it starts without the lost changes. It logs only that it removed an incomplete line. After a clean stop, it refuses to start.
   - If the folder is renamed and a copy put in its place while the server runs, an EXTEND sent just afterward gets `OK`, and is missing after a restart. One sent 65 s later got `ERR down`, with the reason in the log.

### What's called proved
The claims don't say that a request's change is made just once, or that a saved EXTEND is then confirmed. In a scratch copy, EXTEND was made to add its time twice, ACCEPT to book a JOB's offer twice, and one saved EXTEND to answer `ERR room`. All 145 claims were still proved. The committed program does none of these.
