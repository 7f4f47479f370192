# Notes

## Open questions about the spec
1. **Does a good capacity test raise the runtime while the load is steady?** The spec lets a test
   raise the capacity, but gives the runtime rule no such exception. So the runtime at the present
   load stays held until the load next leaves the tolerance, which on a very even load may be a long
   time. A hypothetical load gets the new capacity at once, and a bad test lowers both at once.
2. **Within the tolerance of what?** It's read as plus or minus the tolerance around any one level,
   counted from the sample that began the steady stretch. So a slow fall does raise the runtime in
   the end, at the sample that takes it over twice the tolerance below the stretch's peak. Comparing
   each query only with the one before would keep a polled runtime too short forever.
3. **Can derated capacity rise when the load falls?** By Peukert's law it has to, so the rule is read
   as holding at each load. `STATUS` reports the capacity at the rated load, which never rises.
   After a restart with a higher `--rated-watts`, that's the earlier rated load until the next test.

## Rules that must always hold
1. While my load stays within the tolerance, the runtime that I'm told never rises.
2. The derated capacity is never over the nameplate, and only a recorded capacity test raises it.
3. A sample that's older than its collector's last one is counted, and changes nothing else.
4. I'm never told that a higher load would run for longer than a lower one.
5. I'm never promised more time than the batteries have energy for at the present load.
6. What the server has confirmed is still there after a restart or a power failure.
7. `STATUS` and `HISTORY` show what the server was sent, and only the oldest history is dropped.

## Other rules
- A sample with the same time as its collector's last isn't older, so it replaces it.
- A sample over five minutes ahead of the server's clock is refused, since it would make the
  collector's later samples look old.
- After the server's clock is set back, a collector is also silent while its latest sample seems to
  have arrived over two minutes from now. If its samples are being ignored, `RETIRE` it.
- A name is 1 to 64 letters, digits, `-`, `_` or `.`, and case matters. There can be 10,000
  collectors of up to 10 MW each. A retired one that sends again starts afresh.
- The runtime at no load is that at one watt.
- History has the total load after each accepted sample, filed under the time that it arrived. Its
  mean is over those samples, and not over time. A quarter of an hour with no samples has no row,
  and the latest 400 days' worth of rows are kept.
- A test is dated when it's recorded, and refused if that's before `--installed`. One that shows
  more than the nameplate counts as the nameplate, and one of 0 seconds leaves no capacity.
  Batteries under a year old are taken as a year old when the yearly loss is worked out.
- Aging follows the date in UTC, and is brought up to date at each start and every ten minutes. It's
  never undone, so a clock that was wrongly set ahead costs capacity until the next test.
- Tests and retirements are logged with the staff member's name. Without `STAFF_TOKENS`, nobody is
  staff.
- On a full disk, samples are refused, and queries are answered from the last that were saved. A
  query waits five seconds for a slow disk.
- A line can have 256 bytes. A connection is closed after ten idle minutes, or 30 seconds of silence
  inside a line.
