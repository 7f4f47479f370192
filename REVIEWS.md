# Reviews

## 2027-01-07, at 99763ba
**No bug found.**

### What was tried
On the built server:
- The six cases of the `CHARGE` ticket, staff's commands from a stranger, odd numbers and times,
  lines at the size limit, and a line that's cut off.
- About 8,000 random samples, outages, readings, tests and restarts, against a separate model that
  was written for this review. The charge agreed to within 0.1%, and `seconds` never rose in a step.
- 10,000 connected collectors sending a million samples, with ten dashboards, staff and a script,
  and then a kill. Every confirmed sample was kept, and the script's longest wait was 1.1 seconds.
- A full disk in an outage and at a start, two servers on one folder, and data from four earlier
  builds, after a stop and after a kill.
- Data files that were cut, changed, emptied or removed. It refused to start or lost nothing, except
  that a log that's cut short after a kill loses its last commands, with a line in the server's log.

In scenario tests: a slow disk, a failing one, a wrong clock at a start, and years of aging.

### For the owner to decide
README.md or NOTES.md allows each of these, so they aren't counted as bugs, but they could hurt a
user. Each was seen with new batteries of 10,000 Wh, rated at 1,000 W and carrying 1,000 W.

1. **A start under a clock that's behind can promise hours that aren't there.** Ten seconds into an
   outage, the server's machine loses power for five hours, and starts with its clock where it
   stopped. `RUNTIME` gives `seconds=35989 … charge=99`, where about 18,000 is right. Putting the
   clock right doesn't mend it, and nor does the monitor's `MAINS lost N`, which changes nothing in
   an outage. Only `CHARGE` does. Should a repeat with a longer N count?
2. **In an outage, a charge that's too low can't be put right,** so scripts would shut down early.
   This is the open question in NOTES.md. After `MAINS lost` and a mistyped `CHARGE 8`, `CHARGE 80`
   gets `OK charge=7`, and `seconds` is 2879 and not 28,800. Ten seconds of a wrong 1,000,000 W
   sample, which needs no token, empties the batteries, and so does a mistyped `TEST 1000 0`.
   `CHARGE 99` then gets `OK charge=0`. The way round is `MAINS back`, `CHARGE` and `MAINS lost`,
   which splits the outage's row in two.
3. **On a slow disk, scripts go unanswered while collectors are sending.** The ticket says to go on
   answering them, but a query waits behind every sample. With samples arriving in an outage, and
   six seconds for each sync, `RUNTIME` got `ERR unavailable` every time. With three seconds it did
   some of the time, and with two it never did. Should it be answered from what was last saved?
4. **An outage that's reported before any sample is drawn at one watt.** On a new server,
   `MAINS lost 18000` and then a sample of 1,000 W give `seconds=35981 … silent=0 … charge=99`. In
   the other order, half of the charge is gone.
5. **Anyone can hide a unit's load.** A stranger sends `SAMPLE a time 0`, dated 290 seconds ahead.
   The real collector's samples then get `OK ignored`, and `RUNTIME` gives
   `seconds=36000000 load=0 fitted_load=0 silent=0`.

These were seen too, and the owner has already accepted them:
- On a full disk, `MAINS lost 18000` is refused, and `RUNTIME` goes on giving `seconds=36000`.
- After five minutes of an outage on a full disk, a restart under a clock that's been set back took
  `seconds` from 35699 up to 35997. NOTES.md gives that limit with rule 12, but it applies to rule 1
  as well.
- At loads of 1000, 801, 800 and 799 W, the last watt takes `seconds` from 36000 to 45056.
