# Notes

## Rules that must always hold
1. While my load stays within the tolerance, the `seconds` of `RUNTIME` never rises, even after a
   test, and through any outages and recharging. That's plus or minus the tolerance around any one
   level, since the step began. It has the same limit as rule 9.
2. The derated capacity is never over the nameplate, and at any one load, only a recorded capacity
   test raises it.
3. A sample that's older than its collector's last one is counted, and changes nothing else.
4. At any one moment, I'm never told that a higher hypothetical load would run for longer than a
   lower one.
5. I'm never promised more time than the charge that's left would carry the load, by `seconds` or by
   `unheld`, which is there just when it's the longer.
6. What the server has confirmed is still there after a restart, a kill or a power failure.
7. `STATUS`, `COLLECTORS` and `HISTORY` show what the server was sent, and only the oldest history is
   dropped. The rows of `COLLECTORS` add up to the `load`, `collectors` and `silent` of `STATUS` at
   that moment.
8. If `silent` is 0, every collector's load is in the total, and arrived within two minutes of the
   server's time. So one whose samples have all been refused as `future` is silent until it's
   retired, if there was room for it.
9. During an outage the charge never rises, whatever is sent, even a reading, and even through a
   restart. The one limit is a draw that was never saved, which a restart under a clock that's been
   set back can undo. That's under a second's draw, unless the disk was full or slow.
10. Only staff can give a reading of the charge. It never changes the capacity, the state of the
    mains, or the row of an outage that has ended.
11. No test, at any load, makes the server promise more at the rated load than Peukert's law gives
    from that test.
12. On a healthy disk, nothing that collectors or dashboards send within the limits gets a script
    `unavailable`. Scripts are answered on a full disk too, but on a slow one they can get
    `unavailable` whenever a write is waiting.
13. A start that can't listen changes no later answer.

## Other rules
- A sample with the same time as its collector's last isn't older, so it replaces it.
- A sample over five minutes ahead of the server's clock is refused, since it would make the
  collector's later samples look old. If its name is new and there's room, it becomes a collector
  with no sample. That counts in `collectors` and towards the limit, and adds nothing to the load or
  the history. `RUNTIME` is `ERR no_samples` while no collector has a sample.
- After the server's clock is set back, a collector is also silent while its latest sample seems to
  have arrived over two minutes from now. If its samples are being ignored, `RETIRE` it.
- A name is 1 to 64 letters, digits, `-`, `_` or `.`, and case matters. There can be 10,000
  collectors of up to 10 MW each. A retired one that sends again starts afresh.
- Anyone who can connect may send any name, so a misspelled one counts twice until it's retired. A
  stranger's sample that's dated ahead can also hide a unit's load for up to five minutes.
- `COLLECTORS` needs no token, and lists every collector in byte order of name, with no paging. Its
  times always have three decimals, as those of `HISTORY` do, so anything finer is dropped.
- The runtime at no load is that at one watt. So an outage draws one watt while there's no load, or
  once every collector has been retired.
- An outage draws the charge at the `load`, and not at the `fitted_load`. If the batteries have no
  capacity at that load, they're empty at once, and stay so if the load falls or a test is put right.
- Tests, aging and new battery figures leave the charge's share of full as it is.
- `MAINS lost N` goes back through each `--recharge-seconds` that has applied since the last outage
  or reading. Before the first outage, it can reach back to before the server was first started.
- A reading that was taken on mains stands, even if it raised the charge and `MAINS lost N` then
  dates an outage before it. Rule 9 counts from when the server takes that message.
- A `MAINS` message that would change nothing gets `OK`, even on a full disk or with no sample. A
  repeat that would lengthen the outage has to be saved, like any other change.
- A reading is saved even if it agrees with the charge, since `MAINS lost N` draws only from then.
  So a full disk refuses every reading.
- Setting the server's clock, either way, changes neither the charge nor an outage's length while
  the server is running. The clock only dates each outage, and measures how long the server was down.
- `RUNTIME` ends in `unheld` whenever `RUNTIME watts` at the `fitted_load` would give more than
  `seconds`, and it's that longer figure.
- A slow fall raises the runtime at the sample that takes the load over twice the tolerance below
  the step's peak: at 1000, 801, 800 and 799 W, that's the last. When load moves between units, the
  total can dip between their two samples, and the runtime rises for that moment.
- A hypothetical load's runtime isn't held down. After a fall from 1000 to 850 W, `RUNTIME 900` is
  longer than `RUNTIME`.
- `STATUS` gives the capacity at the rated load. After a restart with a higher `--rated-watts`,
  that's the earlier rated load until the next test.
- History has the total load after each accepted sample, filed under the time that it arrived. Its
  mean is over those samples, and not over time. A quarter of an hour with no samples has no row,
  and the latest 400 days' worth of rows are kept. A sample that's sent twice counts twice.
- A network failure leaves a gap in the history, and the backlog's peak shows up in a later row.
- A test under the rated load gets the exact figure of Peukert's law. Any other is converted by the
  curve's share, which is rounded to millionths, as `TEST 2000 9000` is at a rated 1,000 W. It gets
  the law's figure only where the share's would break rule 11, as for `TEST 2000 9109`.
- A test is dated when it's recorded, and refused if that's before `--installed`. One that shows
  more than the nameplate counts as the nameplate, and one of 0 seconds leaves no capacity.
  Batteries under a year old are taken as a year old when the yearly loss is worked out.
- Aging follows the date in UTC, and is brought up to date at each start and every ten minutes.
- The server's date is trusted, and aging is never undone, so a date that was too late costs
  capacity until the next test. A test that's recorded under that date stops the aging until the
  date really comes, so record it again once the clock is right.
- Tests, readings, retirements and `MAINS` messages are logged with the staff member's name. Without
  `STAFF_TOKENS`, nobody is staff.
- On a full disk, samples are refused, aging waits, and queries are answered from what was saved. A
  query waits five seconds for a slow disk, once it has its turn. No reply waits for a later
  request, though samples that arrive together are answered together.
- A client that leaves a long reply unread is cut off after a minute, or sooner if memory is short.
- The port is taken before the data is opened, so a client that connects during a start waits.
- A line can have 256 bytes. A connection is closed after ten idle minutes, or 30 seconds of silence
  inside a line.
