# Notes

## Rules that must always hold
1. While my load stays within the tolerance, the `seconds` of `RUNTIME` never rises, even after a
   test, and through any outages and recharging. That's plus or minus the tolerance around any one
   level, since the step began. It has the same limit as rule 9.
2. The derated capacity is never over the nameplate, and at any one load, only a recorded capacity
   test raises it.
3. A sample that's older than its collector's last one is counted, and changes nothing else.
4. At any one moment, I'm never told that a higher hypothetical load would run for longer than a
   lower one.
5. I'm never promised more time than the charge that's left would carry the load, by `seconds` or by
   `unheld`, which is there just when it's the longer.
6. What the server has confirmed is still there after a restart, a kill or a power failure.
7. `STATUS`, `COLLECTORS` and `HISTORY` show what the server was sent, and only the oldest history is
   dropped. The rows of `COLLECTORS` add up to the `load`, `collectors` and `silent` of `STATUS` at
   that moment.
8. If `silent` is 0, every collector's load is in the total, and arrived within two minutes of the
   server's time. So one whose samples have all been refused as `future` is silent until it's
   retired, if there was room for it.
9. During an outage the charge never rises, whatever is sent, even a reading, and even through a
   restart. The one limit is a draw that was never saved, which a restart under a clock that's been
   set back can undo. That's under a second's draw, unless the disk was full or slow.
10. Only staff can give a reading of the charge. It never changes the capacity, the state of the
    mains, or the row of an outage that has ended.
11. No test, at any load, makes the server promise more at the rated load than Peukert's law gives
    from that test.
12. On a healthy disk, nothing that collectors or dashboards send within the limits gets a script
    `unavailable`. Scripts are answered on a full disk too, but on a slow one they can get
    `unavailable` whenever a write is waiting.
13. A start that can't listen changes no later answer.

## Other rules
**Samples and collectors**
- A name is 1 to 64 letters, digits, `-`, `_` or `.`, and case matters, so a misspelled one counts
  twice until it's retired. A load is up to 10 MW. A retired collector that sends again starts afresh.
- A sample with the same time as its collector's last isn't older, so it replaces it.
- A collector whose samples have all been refused as `future` counts in `collectors` and towards the
  limit, and adds nothing to the history. `RUNTIME` is `ERR no_samples` while none has a sample.
- After the server's clock is set back, a collector is also silent while its latest sample seems to
  have arrived over two minutes from now. If its samples are being ignored, `RETIRE` it.
- History has the total load after each accepted sample, filed under the time that it arrived. So a
  network failure leaves a gap, and the backlog's peak shows up in a later row. The mean is over
  samples, and one that's sent twice counts twice. A quarter of an hour with none has no row.
- Times in replies have three decimals, and anything finer is dropped.

**Runtime**
- No load counts as one watt, for a runtime and for an outage's draw, as when every collector has
  been retired.
- A slow fall raises the runtime at the sample that takes the load over twice the tolerance below
  the step's peak: at 1000, 801, 800 and 799 W, that's the last. When load moves between units, the
  total can dip between their two samples, and the runtime rises for that moment.
- A hypothetical load's runtime isn't held down. After a fall from 1000 to 850 W, `RUNTIME 900` is
  longer than `RUNTIME`.

**Outages and readings**
- An outage draws the charge at the `load`, and not at the `fitted_load`. If the batteries have no
  capacity at that load, they're empty at once, and stay so if the load falls or a test is put right.
- The charge is a share of full, which tests, aging and new battery figures don't change.
- A new `--recharge-seconds` counts from the start that brings it. `MAINS lost N` goes back through
  each that has applied since the last outage or reading. Before the first outage, it can reach back
  to before the server was first started.
- An outage that's going on is listed with `ended=0` and its figures so far. One that's lengthened
  is dated afresh by the server's clock.
- A `MAINS` message that would change nothing gets `OK`, even on a full disk or with no sample.
- A reading needs no sample. It's saved even if it agrees with the charge, so a full disk refuses
  every reading.
- A reading that was taken on mains stands, even if it raised the charge and `MAINS lost N` then
  dates an outage before it. Rule 9 counts from when the server takes that message.
- Until the batteries are full and on mains, the time is saved every second, and a restart never goes
  back before that. If the clock is behind it, an outage is taken to have gone on two seconds more.
- Data from before outages were followed starts full and on mains.

**Capacity**
- A test under the rated load gets the exact figure of Peukert's law. Any other is converted by the
  curve's share, which is rounded to millionths, as `TEST 2000 9000` is at a rated 1,000 W. It gets
  the law's figure only where the share's would break rule 11, as for `TEST 2000 9109`.
- Just after a test, the runtime at its load is at most a second shorter than it lasted, unless the
  capacity is the nameplate or the law's figure. A test of 0 seconds leaves no capacity.
- A test is dated when it's recorded, and refused if that's before `--installed`. Batteries under a
  year old are taken as a year old when the yearly loss is worked out.
- Aging follows the date in UTC, and is brought up to date at each start and every ten minutes.
- `STATUS` gives the capacity at the rated load. After a restart with a higher `--rated-watts`,
  that's the earlier rated load until the next test.

**Connections**
- Tests, readings, retirements and `MAINS` messages are logged with the staff member's name.
- On a full disk, samples are refused, aging waits, and queries are answered from what was saved.
- A query waits five seconds for a slow disk once it has its turn, and only 2 lists and 512 other
  queries have a turn at once. Its figures are for when the turn came.
- No reply waits for a later request, though samples that arrive together are answered together.
- The port is taken before the data is opened, so a client that connects during a start waits.
- A connection is closed after ten idle minutes, or 30 seconds of silence inside a line. A client
  that leaves a long reply unread is cut off after a minute, or sooner if memory is short.
