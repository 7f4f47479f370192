# Notes

## Open questions about the spec
1. **Does a good capacity test raise the runtime while the load is steady?** The spec lets a test
   raise the capacity, but gives the runtime rule no such exception. So the runtime at the present
   load stays held until the load next leaves the tolerance, which on a very even load may be a long
   time. A hypothetical load gets the new capacity at once, and a bad test lowers both at once.
2. **Within the tolerance of what?** It's read as plus or minus the tolerance around any one level,
   counted from the sample that began the steady stretch. So a slow fall does raise the runtime in
   the end, at the sample that takes it over twice the tolerance below the stretch's peak. Comparing
   each query only with the one before would keep a polled runtime too short forever.

## Rules that must always hold
1. While my load stays within the tolerance, the runtime that I'm told never rises.
2. The derated capacity is never over the nameplate, and only a recorded capacity test raises it.
3. A sample that's older than its collector's last one is counted, and changes nothing else.
4. I'm never told that a higher load would run for longer than a lower one.
5. I'm never promised more time than the batteries have energy for at the present load.
6. What the server has confirmed is still there after a restart or a power failure.
