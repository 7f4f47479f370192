# Reviews

## 2027-01-07, at 3e41606
**One bug found.** This review looked where the one below didn't.

### Bug: in an outage, collectors' backlogs leave shutdown scripts unanswered on a healthy disk
**Input.** Start a new server with `--nameplate-wh 10000000 --rated-watts 1000000`, installed today,
and send a sample and `MAINS lost`. Then 10,000 collectors connect, as after a network failure. Each
sends a backlog of 900 samples of 100 W, one for each second of the last quarter of an hour, without
waiting between them, and reads its replies. Meanwhile ten scripts send `RUNTIME`, and staff send
`CHARGE 100`, each a second after its last reply.

**Right answer.** Every `RUNTIME` promptly gets about `OK seconds=36000 … mains=lost charge=99`, and
the samples are taken, however slowly. That many collectors are allowed, and NOTES.md expects
backlogs. README.md gives `unavailable` only for a full or slow disk, and the ticket wants scripts
answered even then. A script needs its answer most in an outage.

**What it did,** in each of three runs, one of them with the data in memory. The disk took 0.3 ms
for a sync.
- For most of 47 seconds, a script waited five seconds for each reply. Of about 87 `RUNTIME`
  requests, from 16 to 34 got `ERR unavailable`, and so did two or three of staff's nine readings.
- About half of the nine million samples got `ERR unavailable`, and the log didn't say why.

The sizes depend on the machine. Here, 5,000 collectors with 1,000 samples each were enough to fail
a script, and 10,000 with 120 each had 40% of their samples refused. With 3,000 collectors, or on
mains, nothing was refused, but scripts waited three or four seconds. Queries can do it too, with no
token: 2,000 `COLLECTORS` at once, of 10,000 long names, got a `RUNTIME` refused.

### What else was tried
On the built server:
- SIGTERM, SIGINT and a kill while busy in an outage, and writes that twice stopped fitting while it
  was busy. Every confirmed sample was kept, and scripts were answered while writes were refused.
- A data folder that's reached through a link, or removed or replaced while in use. It stops taking
  writes, though one that came just after the folder was swapped went into the old folder.
- A paused process, a log that nobody reads, small memory limits, and lists that nobody reads.
- Clients that half close, or send `STAFF` and `MAINS lost` and hang up. None of 200 was missed.
- The ends of each flag's range, odd `STAFF_TOKENS`, leap seconds, and control characters in the log.

In scenario tests: a clock that's ahead at a start, and a full, failing or slow disk in an outage.

### For the owner to decide
README.md or NOTES.md allows each of these, but they could hurt a user. Each was seen with new
batteries of 10,000 Wh, rated at 1,000 W.

1. **A test below the rated load overstates the capacity.** By Peukert's law at 1.2, batteries with
   6,000 Wh left carry 250 W for about 114,000 seconds. `TEST 250 114000` gives `capacity_wh=7916`,
   and `RUNTIME 1000` gives 28,500 seconds, where they'd last 21,600. Should such a test be scaled
   down, or README.md say to test at the rated load or above?
2. **A start under a clock that's ahead fills flat batteries.** An outage empties them, and just
   after `MAINS back` the server restarts with its clock eight hours fast, as when local time is
   taken for UTC. Even once the clock is right, `RUNTIME` at 1,000 W gives
   `seconds=0 … silent=0 unheld=36000`, and scripts are told to use `unheld`. Only `CHARGE` mends it.
3. **One start with a wrong figure costs capacity until the next test, even if that start fails.**
   With `--nameplate-wh 1000` and a port that's in use, the server exits with `couldn't listen`. A
   start with the right flags then has `capacity_wh=1000`. A mistyped `--installed 2007-01-07`
   leaves 1994, and a clock that's ten years fast leaves 6000.
4. **A test under a date that's too late stops the aging, with no sign of it.** After one that was
   recorded ten years ahead, and five real years, `STATUS` gives `capacity_wh=10000` and not 8000.
5. **A slow disk leaves scripts unanswered even when no collector is sending,** which adds to item 3
   below. In an outage, with 20 seconds for each sync, `RUNTIME` got `ERR unavailable` three times
   in a row when the batteries were due to be aged, which is every ten minutes.

## 2027-01-07, at 99763ba
**No bug found.**

### What was tried
On the built server:
- The six cases of the `CHARGE` ticket, staff's commands from a stranger, odd numbers and times,
  lines at the size limit, and a line that's cut off.
- About 8,000 random samples, outages, readings, tests and restarts, against a separate model that
  was written for this review. The charge agreed to within 0.1%, and `seconds` never rose in a step.
- 10,000 connected collectors sending a million samples, with ten dashboards, staff and a script,
  and then a kill. Every confirmed sample was kept, and the script's longest wait was 1.1 seconds.
- A full disk in an outage and at a start, two servers on one folder, and data from four earlier
  builds, after a stop and after a kill.
- Data files that were cut, changed, emptied or removed. It refused to start or lost nothing, except
  that a log that's cut short after a kill loses its last commands, with a line in the server's log.

In scenario tests: a slow disk, a failing one, a wrong clock at a start, and years of aging.

### For the owner to decide
README.md or NOTES.md allows each of these, so they aren't counted as bugs, but they could hurt a
user. Each was seen with new batteries of 10,000 Wh, rated at 1,000 W and carrying 1,000 W.

1. **A start under a clock that's behind can promise hours that aren't there.** Ten seconds into an
   outage, the server's machine loses power for five hours, and starts with its clock where it
   stopped. `RUNTIME` gives `seconds=35989 … charge=99`, where about 18,000 is right. Putting the
   clock right doesn't mend it, and nor does the monitor's `MAINS lost N`, which changes nothing in
   an outage. Only `CHARGE` does. Should a repeat with a longer N count?
2. **In an outage, a charge that's too low can't be put right,** so scripts would shut down early.
   This is the open question in NOTES.md. After `MAINS lost` and a mistyped `CHARGE 8`, `CHARGE 80`
   gets `OK charge=7`, and `seconds` is 2879 and not 28,800. Ten seconds of a wrong 1,000,000 W
   sample, which needs no token, empties the batteries, and so does a mistyped `TEST 1000 0`.
   `CHARGE 99` then gets `OK charge=0`. The way round is `MAINS back`, `CHARGE` and `MAINS lost`,
   which splits the outage's row in two.
3. **On a slow disk, scripts go unanswered while collectors are sending.** The ticket says to go on
   answering them, but a query waits behind every sample. With samples arriving in an outage, and
   six seconds for each sync, `RUNTIME` got `ERR unavailable` every time. With three seconds it did
   some of the time, and with two it never did. Should it be answered from what was last saved?
4. **An outage that's reported before any sample is drawn at one watt.** On a new server,
   `MAINS lost 18000` and then a sample of 1,000 W give `seconds=35981 … silent=0 … charge=99`. In
   the other order, half of the charge is gone.
5. **Anyone can hide a unit's load.** A stranger sends `SAMPLE a time 0`, dated 290 seconds ahead.
   The real collector's samples then get `OK ignored`, and `RUNTIME` gives
   `seconds=36000000 load=0 fitted_load=0 silent=0`.

These were seen too, and the owner has already accepted them:
- On a full disk, `MAINS lost 18000` is refused, and `RUNTIME` goes on giving `seconds=36000`.
- After five minutes of an outage on a full disk, a restart under a clock that's been set back took
  `seconds` from 35699 up to 35997. NOTES.md gives that limit with rule 12, but it applies to rule 1
  as well.
- At loads of 1000, 801, 800 and 799 W, the last watt takes `seconds` from 36000 to 45056.
