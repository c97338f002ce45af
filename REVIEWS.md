# Reviews

## 2027-01-08, at 0bed396 (with EXTEND)
**No bug found.**

### What was tried, on the built server
- About 200,000 random requests from three researchers, with 2,000 kills and restarts, against a separate model that searches every minute. The offers, their order, SOONER, and each ACCEPT, MOVE, EXTEND and CANCEL all agreed with it.
- Odd numbers, lengths, times and bytes, lines of 4,096 and 4,097 bytes, a line cut off by a disconnect, the last minute of the year 9999, strangers, and names that are nearly another's.
- By the real clock: a lapse, a booking that begins during its move, and an EXTEND in a booking's last second and just after it.
- 200 races of EXTEND against another's ACCEPT, and 25 kills while four connections extended one booking. No confirmed minute was lost.
- Failed writes, two servers on one folder, a linked folder, data without terms, a shrunken cluster, and each data file cut short, damaged or removed. Files and the folder were also replaced while in use.
- test/crowd.py at 10,000 bookings. Among 6,500 bookings of about 15 pieces and 16 sizes each, EXTEND and MOVE took under 0.1 s. SOONER took 4 s, or 16 s with nine at once.
- Not tried: a wrong clock, or a real power cut.

### For the owner to decide
README.md or NOTES.md names the first four.
1. **A move that's under way drops a confirmed extension.** Book `sizes=64:4h`, and send `MOVE 1`, `EXTEND 1 2h` (on any connection) and ACCEPT. The six-hour booking becomes a four-hour one, which is remembered as `64:4h`, and the reply is a plain `OK booking=2 replaces=1`. Fresh offers from a REFINE after the EXTEND are for four hours too, though CURRENT shows six. Should that move be refused, or take up the extra time? (NOTES.md, question 2.)
2. **A running job can't always get more time.** If anyone has booked the minute after it, and the machine can't hold both, even `EXTEND n 1m` gets `ERR room`. Offers start as early as they can, so that will be common on a busy cluster. Granting it would break SPEC.md. (NOTES.md, question 1.)
3. **An EXTEND that's sent again after a lost reply adds its time twice.** Only a MOVE can give time back without a CANCEL, and not once the booking has begun.
4. **One EXTEND can take a machine for good, with no offer to look over first.** After `EXTEND 2 2900000d`, the next researcher was offered oak in the year 9970. README.md lists this among its limits.
5. **Damage to the data folder from outside can lose a confirmed change.** The store caught most such damage, but not these two cases:
   - If the server was killed and its journal is then cut short, it starts without the lost changes. It logs only that it removed an incomplete line. After a clean stop, it refuses to start.
   - If the folder is renamed and a copy put in its place while the server runs, an EXTEND sent just afterward gets `OK`, and is missing after a restart. One sent 65 s later got `ERR down`, with the reason in the log.

### What's called proved
The claims don't say that a request's change is made just once, or that a saved EXTEND is then confirmed. In a scratch copy, EXTEND was made to add its time twice, ACCEPT to book a JOB's offer twice, and one saved EXTEND to answer `ERR room`. All 145 claims were still proved. The committed program does none of these.

## 2027-01-08, at 017af0e (the same code, where the review above didn't look)
**One bug found.**

### Bug: BOOKINGS misses an unanswered change that's then made, so the retry makes it twice
This needs a caller who sends a request before the reply to the one before it, as a script or a paste does, and then loses the connection.

**Input.** Use the project's cluster.json. Every JOB has `memory=100G after=2030-03-01T00:00Z`. Make each save slow, so that there's time to do it by hand: run the server under `strace -f -o /dev/null -e inject=fdatasync:delay_enter=3000000`.
1. ann books `sizes=64:4h` (1, oak 00:00 to 04:00) and `sizes=16:1h` (2, elm 00:00 to 01:00).
2. She sends `EXTEND 2 30m` and `EXTEND 1 30m` together, gets no reply in a second, and closes the connection.
3. As README.md says, she connects again and sends `BOOKINGS`.
4. It shows that booking 2 was extended and booking 1 wasn't, so she sends `EXTEND 1 30m` again.

**The right answer.** Either step 3 shows booking 1 ending at 04:30, or the unanswered EXTEND is never made. Both leave it ending at 04:30. README.md gives BOOKINGS as the way to learn whether an unanswered change was saved, and src/main.tests calls that listing "the last word on it".

**What it did.** Step 3 showed 04:00, and the closed connection's EXTEND was made after that. Step 4 answered `finish=2030-03-01T05:00Z`. Once a booking has begun, that extra time can't be given back without canceling it.
- ACCEPT and CANCEL do the same. After an unanswered `CANCEL 2` and `ACCEPT 1`, BOOKINGS showed no new booking. Booking the job again left her with two of it.
- It needs no slow disk. With 1,000 bookings, send `SOONER` and `EXTEND 1 30m` together, close, and send `BOOKINGS` on another connection while the SOONER runs. The listing missed the extension, and the retry doubled it, 20 times in 20.
- An unanswered change that was sent by itself was always listed, even when it waited behind requests on other connections.

### What was tried, on the built server
- With its clock shifted: 17,500 random steps as time passed, against a separate model that searches every minute. That included 3,100 GAP lines, 700 refinements to a GAP one lapse later, TOO-BIG, TERMS, `ERR late`, and 350 restarts on a changed cluster. All agreed with it.
- A clock that jumps years ahead or back, during a move, at a full server and at startup. Also both quotas, once thousands of bookings have ended.
- Failed syncs, both passing and lasting, and 12 handovers by `STET_TAKE_OVER` while four researchers extended. No confirmed minute was lost. A trace showed an ACCEPT, a move, an EXTEND and a CANCEL each synced before its `OK`.
- By the real clock: the close after 15 minutes of silence, a REFINE just before it, a line that drips in, and a caller who never signs in.
- Odd TOKENS, cluster files, `--lapse` and `--data`. The largest job took 0.03 s on 20,000 nearly idle machines. Twenty SOONERs at once, among 9,800 bookings, held up another's booking by 0.1 s at most.
- Not tried: a real power cut, or backups. README.md's proved section wasn't checked again.

### For the owner to decide
The five points above still stand.
1. **While the disk stays broken, BOOKINGS can't settle an `ERR down`.** With syncs and truncation both failing, `EXTEND 1 30m` got `ERR down`, and BOOKINGS went on showing 04:00. After a restart on a sound disk it showed 04:30, so a retry on the strength of the first listing would add the time twice. Should BOOKINGS refuse or warn until the store has recovered? When only the sync failed, the listing was right.
2. **A fast clock at a full server can remove another researcher's booking.** With 10,000 bookings and the clock six months ahead, one researcher's ACCEPT removed another's future booking for good, and its owner wasn't told. README.md lists this among its limits.
3. **A fast clock at startup lets a shrunken cluster through.** With the clock two years ahead, the server started with oak cut to 32 processors. Once the clock was put right, it listed 64-processor bookings on oak as promised, with no warning about them. Only the next start refused the cluster. README.md says that the clock is believed, but doesn't give this result.
