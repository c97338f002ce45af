# Bargaining for Cluster Time
This is a TCP server for researchers who share a lab's cluster. A large job may have to wait for days when a slightly different one could start now, so the server answers each request for time with counteroffers. You say how much memory a job needs, how long it takes at several sizes and whether it can pause. It shows what would finish when, and saves the offer that you accept as a promise. It keeps the calendar, and doesn't launch jobs.

## Trying it
Run these commands at the top of the project. They build the server, and start it in an empty folder with the project's cluster.json. That lists two machines: oak has 64 processors, and elm has 16.

    stet build
    project=$PWD
    cd "$(mktemp -d)"
    export TOKENS=ann:ann-0123456789abcdef
    "$project/tmp/main" --listen 127.0.0.1:7000 --cluster "$project/cluster.json" --lapse 1h

It notes that it has no data or backup yet, and prints `listening on 127.0.0.1:7000`. In another terminal, connect with any line-based client, such as `nc 127.0.0.1 7000`. Type the lines that are marked `>`, without that mark. The jobs here ask to start in March 2040, so you'll get these very replies on any day before then. Without `after=`, a job starts as soon as it can.

### Booking a job
Sign in within a minute of connecting, and book all of oak for three days from noon.

    > LOGIN ann-0123456789abcdef
    OK hello ann
    > JOB memory=100G sizes=64:3d after=2040-03-01T12:00Z
    OFFER 1 finish=2040-03-04T12:00Z processors=64 memory=100G processor-hours=4608.00
      PIECE machine=oak start=2040-03-01T12:00Z end=2040-03-04T12:00Z
    OK offers=1
    > ACCEPT 1
    BOOKING 1 finish=2040-03-04T12:00Z processors=64 memory=100G processor-hours=4608.00
      PIECE machine=oak start=2040-03-01T12:00Z end=2040-03-04T12:00Z
    OK booking=1

Now describe a job that's ready at 09:00 that day, and takes 4 hours on 64 processors or 18 hours on 16. It would wait three days for 64, but it can start at once on 16. The `GAP` line says that a run of three hours on 64 would start at once too.

    > JOB memory=100G sizes=64:4h,16:18h after=2040-03-01T09:00Z
    OFFER 2 finish=2040-03-02T03:00Z processors=16 memory=100G processor-hours=288.00
      PIECE machine=elm start=2040-03-01T09:00Z end=2040-03-02T03:00Z
    OFFER 3 finish=2040-03-04T16:00Z processors=64 memory=100G processor-hours=256.00
      PIECE machine=oak start=2040-03-04T12:00Z end=2040-03-04T16:00Z
    GAP processors=64 length=3h machine=oak start=2040-03-01T09:00Z end=2040-03-01T12:00Z
    OK offers=2

Suppose that the job can pause, and takes ten minutes to get going each time. It can then do most of its work in that gap. Say so, and accept the offer that divides it.

    > REFINE restart=10m
    OFFER 4 finish=2040-03-02T03:00Z processors=16 memory=100G processor-hours=288.00
      PIECE machine=elm start=2040-03-01T09:00Z end=2040-03-02T03:00Z
    OFFER 5 finish=2040-03-04T13:20Z processors=64 memory=100G processor-hours=277.33
      PIECE machine=oak start=2040-03-01T09:00Z end=2040-03-01T12:00Z
      PIECE machine=oak start=2040-03-04T12:00Z end=2040-03-04T13:20Z
    OFFER 6 finish=2040-03-04T16:00Z processors=64 memory=100G processor-hours=256.00
      PIECE machine=oak start=2040-03-04T12:00Z end=2040-03-04T16:00Z
    GAP processors=64 length=3h machine=oak start=2040-03-01T09:00Z end=2040-03-01T12:00Z
    OK offers=3
    > ACCEPT 5
    BOOKING 2 finish=2040-03-04T13:20Z processors=64 memory=100G processor-hours=277.33
      PIECE machine=oak start=2040-03-01T09:00Z end=2040-03-01T12:00Z
      PIECE machine=oak start=2040-03-04T12:00Z end=2040-03-04T13:20Z
    OK booking=2

### Moving a booking
Canceling a booking moves no other. `SOONER` tells you which of yours could now finish sooner, and `MOVE` bargains over one again while you keep it. Cancel the three days, and move the divided job into their room.

    > CANCEL 1
    OK canceled
    > SOONER
    SOONER 2 finish=2040-03-01T13:00Z processors=64 memory=100G processor-hours=256.00
    OK sooner=1 checked=1
    > MOVE 2
    CURRENT 2 finish=2040-03-04T13:20Z processors=64 memory=100G processor-hours=277.33
      PIECE machine=oak start=2040-03-01T09:00Z end=2040-03-01T12:00Z
      PIECE machine=oak start=2040-03-04T12:00Z end=2040-03-04T13:20Z
    TERMS memory=100G sizes=64:4h,16:18h restart=10m pieces=16 after=2040-03-01T09:00Z by=any
    OFFER 7 finish=2040-03-01T13:00Z processors=64 memory=100G processor-hours=256.00
      PIECE machine=oak start=2040-03-01T09:00Z end=2040-03-01T13:00Z
    OK offers=1
    > ACCEPT 7
    BOOKING 3 finish=2040-03-01T13:00Z processors=64 memory=100G processor-hours=256.00
      PIECE machine=oak start=2040-03-01T09:00Z end=2040-03-01T13:00Z
    OK booking=3 replaces=2

### Extending a booking
`EXTEND` adds time to the end of a booking. Give the job that you moved another half hour, and leave. Ctrl-C in the first terminal then stops the server.

    > EXTEND 3 30m
    BOOKING 3 finish=2040-03-01T13:30Z processors=64 memory=100G processor-hours=288.00
      PIECE machine=oak start=2040-03-01T09:00Z end=2040-03-01T13:30Z
    OK extended=3
    > QUIT
    OK bye

## The protocol
A request is one line, in either case. You may send several at once, and they're answered in order, even if you then close your sending side. A reply ends with a line that begins `OK`, or `ERR` and a word for the reason (src/refusal.stet lists them).

| Request | What it does |
|-|-|
| `LOGIN token` | Has to come first. |
| `JOB terms` | Describes a job, and gets offers, soonest finish first. |
| `MOVE n terms` | Gets offers to replace your booking n. Any terms that you give replace those that it was booked with. |
| `REFINE terms` | Changes just those terms, if any, and gets new offers in place of the old. |
| `ACCEPT n` | Books offer n, in place of the booking that's being moved, if any. If its room has gone (`ERR taken`) or its start has passed (`ERR late`), the reply has new offers instead. |
| `ABANDON` | Drops the job and its offers. |
| `BOOKINGS`, `CANCEL n` | Lists your bookings, or gives one up. |
| `EXTEND n time` | Adds that much time, written as in `sizes`, to the end of your booking n. |
| `SOONER` | Checks up to 100 of your bookings, those that start next, and lists each whose MOVE would finish sooner. It changes nothing. |
| `QUIT` | Closes the connection. |

| Term | Meaning |
|-|-|
| `memory=64G` | The whole job's memory, in M, G or T. Required. |
| `sizes=16:1d4h,64:7h30m` | Up to 16 processor counts, each with its running time. Required. |
| `restart=10m` | The job can pause, and each piece takes this long to get going. The default is `never`. |
| `pieces=3` | The most pieces to divide it into, up to the default of 16. |
| `after=2027-03-01T12:00Z`, `by=2027-03-02T09:00+01:00` | The earliest start and the latest finish. The default is `any`. |

A `GAP` line isn't an offer. It's the longest earlier gap for that size, which you can ask for by refining the running time to its length. A `TOO-BIG` line names a size that no machine could ever hold.

### Moves and extensions
A move's offers are those that JOB would get if the booking were canceled, so they may be later than it. Accepting one makes a new booking, with the terms that the offer was made for. A booking that has begun can't be moved (`ERR begun`). One that was saved before terms were kept needs `memory=` and `sizes=`, even once it's extended, and SOONER skips it. SOONER judges each booking alone, so two of its lines may count on the same room.

You can extend a booking whether or not it has begun. Its last piece ends that much later, on the same machine, with no restart time added. There's no bargaining, and nobody is moved to make way. If the machine lacks room for any of the extra time, you get `ERR room` and nothing changes, though a shorter time may fit. The booking's remembered sizes become just the one that's booked, with the time added. Its other terms stay, and `by` doesn't limit an extension.

Extending a booking ends every move of it that's under way, on any connection, since that move's offers lack the extra time. Its REFINE, or an ACCEPT of one of its open offers, gets `ERR changed`, books nothing, and drops the job and its offers. Send `MOVE` again. All your other offers stay open, and a refused EXTEND ends nothing.

### When you get no reply
After `ERR down`, or no reply, an ACCEPT, an EXTEND or a CANCEL may or may not have been saved. An EXTEND that's sent twice adds its time twice, so connect again and check BOOKINGS first.

**BOOKINGS is the last word** on every request that reached the server before it, on any of your connections: the change either shows, or is never made. A line that's still on its way through the network can't be counted, and the [limits](#limits) give two more cases that it can miss.

BOOKINGS gets `ERR busy`, and the connection stays open, in two cases. Ask again later, and don't repeat the change until you have a listing.
- It has waited 30 seconds for your earlier requests.
- The disk has failed, and the server can't tell whether a change of yours was saved. It lists again once the disk has recovered or the server has restarted.

## Running it for a lab
List your machines in a file like cluster.json, and give each researcher a random token. TOKENS holds them all, as `name:token,name:token`.

    export TOKENS="ann:$(openssl rand -hex 16)"; echo "$TOKENS"
    tmp/main --listen 127.0.0.1:7000 --cluster cluster.json

`--data DIR` is where bookings are saved (data by default). `--lapse TIME` is how long a silence ends a caller's offers, from 1s to 24h (2m by default). Once there are bookings, set `DATA_THERE=1`, or a wrong folder starts an empty calendar and their room is promised again. Data from before bookings kept their terms opens as it is, but once a booking has terms, those older builds refuse it.

### Limits
- **A booking's length isn't limited.** One ACCEPT or EXTEND can take a whole machine until the year 9999.
- **No operator can cancel a booking.** Only its owner can, and it stays after their token is withdrawn.
- **Tokens aren't encrypted.** Whoever can read the traffic can act as any researcher, so use a trusted network or an SSH tunnel.
- **The server's clock is believed.** While it's ahead, bookings seem to have begun or ended, and they come back when it's put right. But if a quota is full at the time, each new booking removes for good the one that finishes first, if that seems to have ended.
- **A fast clock lets a shrunken cluster through.** At startup, only bookings that haven't ended by the clock are checked against cluster.json. So with the clock years ahead, the server starts even with oak cut to 32 processors under a 64-processor booking. Once the clock is put right, it lists that booking as promised, with no warning. **Restart the server once the clock is right.** It then refuses a cluster that's too small for its bookings.
- **Damage to the data folder can lose confirmed changes,** and the server may then start as usual. That happens if the saved data is cut short after a kill, a crash or a power cut, or if the folder is swapped for a copy while the server runs.
- **BOOKINGS can miss an earlier change in two cases,** because the server only learns of a line by reading it. The change may then be made after a listing that lacks it.
  - The change's connection is still in line to be let in. That happens if the server is overloaded, or once BOOKINGS has waited 250 ms for a crowd.
  - Two of a researcher's connections each have a BOOKINGS with a change behind it, and the server can't tell which came first. That takes lines that arrive between two of its reads, usually well under a millisecond apart, or over 64 KB of unanswered lines on one connection. In such a tie, the connection that was read first goes first, and nobody gets `ERR busy` for it.

To copy or move the data safely:
1. Stop the server with SIGTERM, and wait for it to exit with code 0. If it was killed or ended any other way, start it on the same folder and stop it again. After a clean stop, data that's been cut short is refused.
2. Copy or move the whole folder, as with `cp -a`, and check a copy with `diff -r`. Never move, replace or write to the folder while the server runs.
3. Start the server with `DATA_THERE=1`, and `--data` naming the folder that it should use. A copy lacks whatever is confirmed after it was made, so don't go back to an older one unless you mean to lose that.

To free a departed researcher's bookings, put a new token in TOKENS under exactly their name, and restart the server. Sign in with it, send `BOOKINGS`, and `CANCEL` each one. Then take the token out, and restart again.

## What's proved
The proofs assume that the store, which saves the bookings, and the server's other libraries work as documented. They don't rule out a panic, which closes that caller's connection. "Begun" and "ended" are by the server's clock.

These are proved of **every saved change,** whichever code makes it:
- It takes no machine over its processors or memory. A new booking is the caller's own, in the future, and on a listed machine.
- It removes a booking only if its owner cancels or moves it, or if it has ended and finishes first in a full quota.
- It alters a booking or its terms only when the owner extends it. This assumes that no saved booking has a number that's still to be given out, which is proved of data that this server writes from an empty start, but isn't checked when data is loaded.

These are proved of **offers,** given the bookings as they stood when the offers were made:
- Every offer is in free room, keeps to `after` and `by`, and gives the job its memory and its whole running time. It's divided only if the job can pause, and each piece then has the restart time too.
- None finishes sooner than another while using fewer processor hours.
- Wherever a size could run in one piece, some offer finishes no later and uses no more processor hours.

These are proved of **requests,** once they're parsed and have their turn:
- Only ACCEPT, EXTEND and CANCEL change what's saved. They act for whoever signed in, and touch no other booking that hasn't ended.
- ACCEPT books only the offer that's open under that number. An offer books nothing once it's been replaced, abandoned, booked or found to have lapsed.
- A move swaps the old booking for the new one or changes nothing, and never replaces a booking that was extended after the move began.
- An extension adds exactly the time that you give, or changes nothing.
- An ACCEPT or an EXTEND is confirmed only once it's saved. Unless it can't be saved, the store refuses it only for a reason that's true, such as a lack of room.

## What's only tested
**Each request's change is proved right, but not that it's made just once,** or that you're told the store's answer. Those are only tested, and so are these:
- Bookings survive crashes and disk faults, and older data opens.
- A token signs in the right person, and the store knows them by the same name.
- A researcher's requests take turns, and callers who race get the right answers. BOOKINGS is the last word on earlier changes, apart from the two cases in the limits, and is refused while one is in doubt.
- Lines are read, terms are merged, silences are timed and replies are written correctly.
- Divided offers are found, and finish as soon as they could. The order of offers, the choice of GAP and what SOONER reports are right.
- An owner's CANCEL goes through, an ended booking makes way at a quota, and a move is dropped once its booking has gone or begun.
- The server reads its cluster file and starts, and keeps to its limits on connections.

Take anything that isn't listed as proved to be only tested. `stet prove --list-claims` gives every claim in full, and `stet test --scripts` runs the tests.

## The code
- **talk**, **inbox**, **protocol**, **replies** and **notation** handle a connection's text. **commands** carries out each request, and **negotiation** keeps a caller's open offers.
- **turns** says when a request may run, and explains how a BOOKINGS waits. It relies on **intake**, **backlog**, **connections**, **newcomers** and **doubts**.
- **timeline** finds each machine's gaps, **placement** and **routes** fit a run into them, and **offers** chooses what to show.
- **state** holds the saved bookings and their terms, and checks each new one for itself. Its parts in src/state/ have the rules that every saved change keeps, the quotas and the spec functions on load.
- The tests in src/scenes/ run the whole server in a simulation, with a file for each subject. The scripts in test/ run the built program.
