# Notes

## Open questions about the spec
1. **Does a good capacity test raise the runtime while the load is steady?** The spec lets a test
   raise the capacity, but gives the runtime rule no such exception. So the runtime at the present
   load stays held until the load next leaves the tolerance, which on a very even load may be a long
   time. A hypothetical load gets the new capacity at once, and a bad test lowers both at once. So
   after dead batteries are replaced and tested, or a mistyped test is put right, `RUNTIME` can go on
   saying 0 seconds. The alternative is for a test to start a new step.
2. **Within the tolerance of what?** It's read as plus or minus the tolerance around any one level,
   counted from the sample that began the steady stretch. So a slow fall does raise the runtime in
   the end, at the sample that takes it over twice the tolerance below the stretch's peak. Comparing
   each query only with the one before would keep a polled runtime too short forever. The price is
   that a load can settle at that edge: with loads of 1000, 801, 800 and 799 W, the last watt raises
   the runtime by a quarter. And when load moves from one unit to another, the total can dip between
   their two samples, and the runtime rises for that moment.
3. **Can derated capacity rise when the load falls?** By Peukert's law it has to, so the rule is read
   as holding at each load. `STATUS` reports the capacity at the rated load, which never rises.
   After a restart with a higher `--rated-watts`, that's the earlier rated load until the next test.
4. **Should a hypothetical load be held down as the present one is?** It isn't, since the spec only
   compares hypothetical loads. So after a fall from 1000 to 850 W, `RUNTIME 900` is longer than
   `RUNTIME`. Capping it would make the answer for a given load depend on the present load.
5. **What if the server's date is wrong?** It's trusted. Aging is never undone, so a date that was
   too late costs capacity until the next test. A test that's recorded under that date stops the
   aging until the date really comes, so record it again once the clock is right. Moving the test
   back automatically would cost capacity whenever the machine started with too early a date.
6. **Should the server be told which collectors there are?** Now anyone who can connect may send
   any name. A misspelled name counts twice until it's retired, and no request lists the names or
   says which are silent.
7. **Should a backlog go into the history at its own times?** It's filed under the time that it
   arrives, since the total at an earlier time isn't kept. So a network failure leaves a gap, and
   that gap's peak shows up in a later row.

## Rules that must always hold
1. While my load stays within the tolerance, as question 2 reads that, its runtime never rises.
2. The derated capacity is never over the nameplate, and only a recorded capacity test raises it.
3. A sample that's older than its collector's last one is counted, and changes nothing else.
4. I'm never told that a higher hypothetical load would run for longer than a lower one.
5. I'm never promised more time than the batteries have energy for at the present load.
6. What the server has confirmed is still there after a restart or a power failure.
7. `STATUS` and `HISTORY` show what the server was sent, and only the oldest history is dropped.
8. If `silent` is 0, every load in the total arrived within two minutes of the server's time.
9. A collector whose samples have all been refused as `future` is counted as silent, if there was
   room for it, until it's retired.

## Other rules
- A sample with the same time as its collector's last isn't older, so it replaces it.
- A sample over five minutes ahead of the server's clock is refused, since it would make the
  collector's later samples look old. If its name is new and there's room, it becomes a collector
  with no sample. That counts in `collectors` and towards the limit, and adds nothing to the load or
  the history. `RUNTIME` is `ERR no_samples` while no collector has a sample.
- After the server's clock is set back, a collector is also silent while its latest sample seems to
  have arrived over two minutes from now. If its samples are being ignored, `RETIRE` it.
- A name is 1 to 64 letters, digits, `-`, `_` or `.`, and case matters. There can be 10,000
  collectors of up to 10 MW each. A retired one that sends again starts afresh.
- The runtime at no load is that at one watt.
- History has the total load after each accepted sample, filed under the time that it arrived. Its
  mean is over those samples, and not over time. A quarter of an hour with no samples has no row,
  and the latest 400 days' worth of rows are kept. A sample that's sent twice counts twice.
- A test is dated when it's recorded, and refused if that's before `--installed`. One that shows
  more than the nameplate counts as the nameplate, and one of 0 seconds leaves no capacity.
  Batteries under a year old are taken as a year old when the yearly loss is worked out.
- Aging follows the date in UTC, and is brought up to date at each start and every ten minutes.
- Tests and retirements are logged with the staff member's name. Without `STAFF_TOKENS`, nobody is
  staff.
- On a full disk, samples are refused, aging waits, and queries are answered from what was saved. A
  query waits five seconds for a slow disk. No reply waits for a later request, though samples that
  arrive together are answered together.
- A line can have 256 bytes. A connection is closed after ten idle minutes, or 30 seconds of silence
  inside a line.
