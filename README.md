# Battery backup runtime oracle

A TCP server that says how long the backup batteries would carry the load if mains power failed.
Collectors stream load samples to it, and dashboards and shutdown scripts ask for the runtime. The
UPS monitor tells it of outages, so that it counts down during one and recharges afterwards. Staff
can correct the charge from the UPS's own gauge.

    stet build
    STAFF_TOKENS=ann:use-a-long-random-token tmp/main --listen 127.0.0.1:7000 --data data \
        --nameplate-wh 10000 --rated-watts 1000 --installed 2026-03-01

`--rated-watts` is the load at which the nameplate was measured. `--help` describes `--peukert`
(1.2), `--yearly-fade` (4%), `--tolerance` (100 W) and `--recharge-seconds` (28,800). Then, in bash:

    exec 3<>/dev/tcp/127.0.0.1/7000
    printf 'SAMPLE pdu-1 %s 2000\nRUNTIME\nRUNTIME 4000\n' "$(date -u +%FT%TZ)" >&3
    head -n 3 <&3

To upgrade, stop the old build with SIGTERM. If it was killed, the new one won't open its data until
the old one has been started and stopped again, or `DATA_NEW_RULES=1` is set for one start. That
setting measures any test from the last minutes before the kill afresh, by the new rules. Data from
before outages were followed starts full and on mains. An earlier build can't always read
the data once this one has run.

## The protocol
A request is one line, and each gets a reply, in order. Collectors have to read theirs too. Numbers
are whole, and times are RFC 3339.

| Request | Reply |
|-|-|
| `SAMPLE name time watts` | `OK`, or `OK ignored` if it's older than that collector's last |
| `RUNTIME` | `OK seconds=15043 load=1950 fitted_load=2000 silent=0`, which may end in ` unheld=30325` |
| `RUNTIME watts` | `OK seconds=6547 load=4000`, for a hypothetical total load |
| `STATUS` | `OK load=1950 collectors=1 silent=0 ignored=0 capacity_wh=9600 nameplate_wh=10000` |
| `COLLECTORS` | `OK rows=2`, and then a line for every collector in byte order of name, with its latest sample, such as `a watts=800 taken=2027-03-01T09:00:00.000Z silent=0`, or `b watts=0 taken=never silent=1` if it has none |
| `HISTORY from to` | `OK rows=1`, and then a line for each quarter of an hour that starts at or after `from` and before `to`, such as `2027-03-01T09:00:00.000Z low=1950 mean=1975 peak=2000 samples=2`. After 1,000 rows, the first line also has `next=time`, to ask from |
| `OUTAGES` | `OK rows=1`, and then a line for each of the latest 1,000, oldest first, such as `2027-03-01T09:00:00.000Z seconds=8820 charge=75 ended=1`. That's when it began, its length and the charge at its end. One that's still going on has `ended=0`, and the figures so far |
| `STAFF token` | `OK`, which allows the rest of these on this connection |
| `TEST watts seconds` | `OK capacity_wh=9000`. It records that the full batteries carried that load for that long |
| `RETIRE name` | `OK`. It forgets a collector and its load |
| `MAINS lost`, `MAINS lost N` | `OK`. An outage starts now, or began N seconds ago (up to 10,000,000), though never before the last one ended. In an outage, it changes nothing unless it makes the outage over 60 seconds longer. While no collector has a sample, one that would start or lengthen an outage gets `ERR no_samples` |
| `MAINS back` | `OK`. It ends the outage, if there is one |
| `CHARGE percent` | `OK charge=60`, with the charge that the server then has. It passes on a reading of the UPS's own gauge, from 0 to 100. In an outage, it can only lower the charge |

Unless the batteries are full and on mains, `RUNTIME` (with no watts) and `STATUS` end in
` mains=lost charge=75` or ` mains=back charge=75`, after any `unheld`. That's in whole percent,
rounded down.

`silent` counts the collectors whose latest sample was taken, or arrived, over two minutes ago. Their
last load still counts. It also counts those that have no sample yet, because all of theirs were
over five minutes ahead and got `ERR future`. Their load is missing. So a script should distrust a
runtime whose `silent` isn't 0. `COLLECTORS` says which ones to mend or retire.

The server isn't told its collectors in advance, so a unit that has never sent a sample is unknown
to it, and isn't counted as silent. The same goes for one that there was no room for, or that has
only ever got errors other than `future`. So check the list against the room.

`seconds` never rises while the load is steady, even as the batteries recharge, or after a higher
reading or a good capacity test, as when they've been replaced or a mistyped test put right.
`RUNTIME` then has `unheld`, which is the longer time that they would now carry the `fitted_load`.
**Dashboards and shutdown scripts should use `unheld` when it's there,** and otherwise `seconds`.
After an outage that emptied the batteries, `seconds` stays at 0 even once they're full again.
`unheld` goes away when the load moves enough to start a new step, since `seconds` then catches up.
It also goes once it's no longer more than `seconds`, through an outage, aging, a poorer test, a lower
reading, lower battery figures or a higher `fitted_load`.

A failure is `ERR word`, with `bad_argument`, `denied` or a word from src/refusal.stet. After
`unavailable` (the disk is full or slow) a write may have been saved, and is safe to send again.
`unknown_request`, `too_long`, `busy` and a wrong token close the connection.

Samples, lists (`COLLECTORS`, `HISTORY` and `OUTAGES`), `RUNTIME` and `STATUS`, and staff's commands
wait their turns in separate lines. So on a healthy disk, scripts and staff are answered within
two seconds even as 10,000 collectors catch up, and every sample and list is served, however long
that takes. Give those no short timeout. A script does share its line with dashboards' `RUNTIME` and
`STATUS`, and 10,000 of them at once take most of the two seconds. On a slow disk, a query can get
`unavailable` whenever a write is waiting. That's five seconds after its turn came, and only 2 lists
and 512 other queries have a turn at once.

Nothing is encrypted, and samples and queries need no token, so listen only on a trusted network.

## An outage
New batteries of 10 kWh are carrying 1,000 W. Mains fails at 09:00, and the monitor, which has sent
`STAFF`, gets through a minute later.

    09:01  MAINS lost 60  OK
    09:01  RUNTIME        OK seconds=35940 load=1000 fitted_load=1000 silent=0 mains=lost charge=99
    11:30  RUNTIME        OK seconds=27000 load=1000 fitted_load=1000 silent=0 mains=lost charge=75
    11:30  RUNTIME 500    OK seconds=54000 load=500
    11:30  MAINS back     OK
    12:30  RUNTIME        OK seconds=27000 load=1000 fitted_load=1000 silent=0 unheld=31500 mains=back charge=87
    13:30  RUNTIME        OK seconds=27000 load=1000 fitted_load=1000 silent=0 unheld=36000
    13:30  OUTAGES        OK rows=1
                          2027-03-01T09:00:00.000Z seconds=9000 charge=75 ended=1

Between readings the charge is worked out, and not measured, so it has these limits.
- **The server knows only of outages that it's told about.** One that starts and ends while the
  server is down is missed, and a missed `MAINS back` leaves it counting down. So have the monitor
  repeat the present state, with N.
- A `MAINS` message that can't be saved, as on a full disk, gets `ERR unavailable`, and nothing
  counts down from it. **Replies then take no account of that outage until a repeat is saved.**
- While no collector has a sample, `MAINS lost` gets `ERR no_samples` and changes nothing, so **the
  monitor has to repeat it.** The N seconds are then drawn for only the units that have been heard
  from by that time, and too little is drawn if others report later.
- While no samples come, the disk is full or the server is down, it draws at the last known load.
  `MAINS lost N` draws all N seconds at the present load, whatever the load was then.
- A reply has the figures for when its turn came, and a slow disk can delay it five seconds more.
- **A wrong clock** gives an outage a wrong date. While the server runs, it changes neither the
  charge nor an outage's length, since those go by a timer. That timer may stop if the machine sleeps.
- The time that the server was down comes from the clock as it starts, so get that right first. If
  it has jumped ahead, too much is drawn in an outage, and on mains **too much is recharged**. If it
  has been set back, too little time is counted, and in an outage **too little is drawn**.
- Until the batteries are full and on mains, the time is saved every second, and a restart never
  goes back before that. If the clock is behind it, an outage is taken to have gone on two seconds
  more. So a restart under a clock that's been set back can undo only what wasn't saved: under a
  second's draw if the clock went back about as long as the server was down, or the draw since a
  full or slow disk last took a write.

## Correcting an outage's length
The monitor's repeats make up for time that the server missed, as when its clock stood still while it
was down. In an outage, N is cut short at the last outage's end. If it's then over 60 seconds more
than the length so far, it becomes the length, and the row is dated that long ago. The extra seconds
are drawn at the present `load`.
- Until that repeat is saved, replies promise too much. A length that's up to a minute short stays so.
- An outage is never shortened. So an N that's too large draws too much, and that stands until
  `MAINS back`.
- The extra seconds are drawn **even if a reading has already allowed for them,** and then count
  twice. Any recharging that the server had counted in them isn't taken back, and nor is it known
  what the load was then, so the charge may also be left too high.
- The time since the last outage is as the server counted it, without any that it missed. So if that
  one ended an hour before this one began, **at most an hour is made up.** Give a reading for the rest.

## Correcting the charge
After a false alarm, or an outage that the server never heard of, staff can pass on what the gauge on
the UPS's panel says. The server takes that exact share of full, and draws or recharges from there.
It needs no sample. With the same batteries and load:

    09:00  CHARGE 60        OK charge=60
    09:00  RUNTIME          OK seconds=21600 load=1000 fitted_load=1000 silent=0 mains=back charge=60
    09:01  MAINS lost 9000  OK
    09:01  RUNTIME          OK seconds=21540 load=1000 fitted_load=1000 silent=0 mains=lost charge=59
    09:01  CHARGE 80        OK charge=59
    09:01  CHARGE 25        OK charge=25

- **In an outage the charge never rises,** so a reading that's over the server's charge leaves it as
  it is. Check the reply. After a false alarm, send `MAINS back` first, and then the reading.
- To raise a charge that's too low in a real outage, send `MAINS back`, the reading and `MAINS lost`.
  That splits the outage's row in two. The monitor's repeats then go back no further than the split.
- `MAINS lost N` dates the outage as usual. But if there's been a reading since that date, the charge
  becomes the latest one, less what the present load would have drawn since it.
- A higher reading lengthens `RUNTIME watts` at once. While the load is steady it shows in `unheld`,
  and `seconds` stays where it was.

## The model
- **Load** is the sum of each collector's latest sample. Its curve is fitted with flat steps: a step
  lasts while its loads are within the tolerance of one level, and `fitted_load` is its peak.
- **Capacity** falls from the nameplate in a straight line, day by day. A test sets it to what was
  measured, and the yearly loss to the average since installation, if that's over `--yearly-fade`.
- **A test** measures watts × seconds × (watts / rated load) ^ (exponent − 1), up to the nameplate.
  Runtimes gain nothing under the rated load, so after a test there, the runtime at its own load may
  be well short of what it lasted: `TEST 250 114000` leaves 86,395 seconds at 250 W.
- **Charge** is a share of full. In an outage, each second draws 1/R, where R is the unrounded
  runtime of full batteries at the `load`. On mains it goes evenly from empty to full in
  `--recharge-seconds`, and a new value counts from the start that brings it. `capacity_wh` is that
  of full batteries.
- **Runtime** is charge × capacity × min(1, (rated load / load) ^ (exponent − 1)) / load, rounded
  down. For the present load, it's the shortest that there has been in the step.

After replacing the batteries, restart with their figures, and then record a test. Until then, new
figures can only lower the capacity. `seconds` rises only when the next step starts, and until then
the new runtime is in `unheld`. So check the flags: a mistyped figure costs capacity until the next
test, unless that start exits with `couldn't listen`, which leaves the data as it was.

## What's proved
These hold for the model's commands and queries, in src/model.stet and what it imports, from a new
model and through any number of commands. src/promises.stet states the main ones for a client.

Those that compare two replies take it that the model's time doesn't go back between them. It can go
back at a restart under a clock that's been set back. Any draw that wasn't saved is then undone, so
both the charge and `seconds` can rise (see "An outage").

**Runtime**
- A step starts at the first sample, and at each load that's too far from the step's to be within
  the tolerance of one level with them. It starts with just that load, and that load's runtime.
- The runtime at the present load (`seconds`) rises only when a step starts. It then never rises
  while the load stays within the tolerance of one level, through any outages, recharging, readings,
  tests and changes of battery figures. But a load that settles partway through a step can still
  start a new one, by as little as a watt, and so can a new `--tolerance`. Its runtime may rise that
  once.
- No runtime takes more energy than the charge's share of the derated capacity at its load.
- `unheld` is there just when the hypothetical runtime at the fitted load is longer than `seconds`,
  and is that runtime. It never takes more energy than the charge has at the present load.
- At any one moment, a higher hypothetical load never gets a longer runtime than a lower one.
  It can get a longer one than the present load, whose runtime is held down.

**Charge**
- Once the server has been told of an outage, the charge never rises until it ends, whatever is sent.
  From then on it falls by at least the energy that the load uses, until it's empty. The draw for
  the N seconds before `MAINS lost N`, or for those that a repeat adds, is only tested.
- In an outage at a constant load, the charge lasts for the `seconds` or `unheld` that was promised.
  What's proved is that time alone doesn't empty it sooner. That samples, other commands and the
  save each second take nothing extra is only tested.
- The charge rises only on mains, by recharging or by a reading. `MAINS lost N` never raises it.
  While mains stays on, only a reading lowers it.
- Only `MAINS` changes the state of the mains.
- A reading makes the charge exactly that share of full, unless that would raise it in an outage,
  when it stays as it is. The answer is the charge that it leaves, rounded down.
- A reading never changes the capacity, the state of the mains or the row of an outage that has ended.
- `RUNTIME` and `STATUS` give the state of the mains and the charge, rounded down, just when the
  batteries aren't full and on mains.

**Capacity**
- Derated capacity is never over the nameplate. At any one load, only a capacity test raises it.
- `RUNTIME watts` gets longer only through a test, recharging or a reading on mains. A change of
  battery figures never lengthens it.
- Just after a test, full batteries' runtime at its load is no longer than it lasted, and at most a
  second shorter unless the capacity is the whole nameplate or just what Peukert's law gives,
  rounded down. A test of 0 seconds leaves no capacity.
- Just after a test at any load, the runtime at the rated load is no longer than the law gives from
  that test, in exact arithmetic.
- Aging takes off at least the yearly fade, counting from the last test's date or from new. That's
  nothing while the date is still to come, as after a test that was recorded under a wrong clock.

**Samples, collectors, `STATUS` and history**
- A sample that's older than its collector's last is counted, and changes nothing else. Any other is
  taken, unless it's over five minutes ahead or from a 10,001st collector, and isn't counted.
- A name that has sent a sample, even one that was refused as `future`, is a collector until it's
  retired, if there was room for it. A refusal changes nothing else.
- `STATUS` gives the sum of the latest samples, the numbers of collectors, silent ones and ignored
  samples, the model's capacity and the nameplate. Only a test raises the capacity that it gives.
- A collector is silent unless its latest sample arrived within two minutes of the server's time, and
  was taken at most two minutes ago, so one with no sample is always silent. `RUNTIME` gives the
  same count as `STATUS`.
- `COLLECTORS` has one true row for each collector, in byte order of name. The rows add up to the
  `load`, `collectors` and `silent` of `STATUS` at that moment.
- The reply lines of `RUNTIME`, `STATUS`, `TEST` and `CHARGE` have the model's figures under the
  right names.
- Each sample that's taken adds the total load to its quarter of an hour, and nothing else changes
  the history. Only the oldest row is ever dropped, when there would be more than 38,400.
- A page of history has a true row for each recorded quarter of an hour that starts in its range, in
  order, and no others. If it stops short, it has 1,000 rows, and `next` is the first that it left out.
- Every request that changes anything, apart from `SAMPLE`, is marked as needing staff. That others
  are then denied it is only tested.

The proofs are about calls that return, and so leave out running out of memory. These are only
tested:
- That the share of the capacity at each load follows Peukert's law. The proofs take the curve as
  it's computed, and show only that it never rises with the load.
- That the batteries age no faster than the line, and how a poor test steepens it.
- That the charge falls no faster than it should, recharges at the right rate, and goes back to the
  right figure for `MAINS lost N`, with or without a reading, and which repeats lengthen an outage.
  These and `OUTAGES` are compared with a plain version.
- That the model's time runs forward when the clock is set, and goes on after a restart.
- Reading a request's words and numbers, the text of `COLLECTORS`, `HISTORY`, `OUTAGES` and errors,
  checking staff's tokens, denying their commands to others, and passing requests to the model and
  its replies back.
- That scripts and staff are answered promptly in a flood, and that every sample and list is served.
- That `main` passes on the flags, ages the batteries every ten minutes, and changes nothing if it
  can't listen.
- That the model is read back as it was saved, and that what was confirmed outlasts a crash or a
  power failure. So the rules above rely on tests to hold across a restart.

The scripts in test/ run the built server with 10,000 collectors, with 1,000 outages, with every
reading and with 400 days of history, through a kill. Those days are made by running the model, since
the server uses its own clock. Two scripts connect all 10,000 at once, so they need a limit of about
14,000 open files. slow/floods.stet floods the server with every kind of request that needs no token.
It takes about seven minutes, so run it by hand:

    stet build && stet build slow/floods.stet -o tmp/floods
    (cd "$(mktemp -d)" && PROGRAM="$OLDPWD/tmp/main" PORT=7000 "$OLDPWD/tmp/floods")
