# Battery backup runtime oracle

A TCP server that says how long the backup batteries would carry the load if mains power failed.
Collectors stream load samples to it, and dashboards and shutdown scripts ask for the runtime. It
assumes that the batteries are full, so it doesn't count down during an outage.

    stet build
    STAFF_TOKENS=ann:use-a-long-random-token tmp/main --listen 127.0.0.1:7000 --data data \
        --nameplate-wh 10000 --rated-watts 1000 --installed 2026-03-01

`--rated-watts` is the load at which the nameplate was measured. `--help` describes `--peukert`
(1.2), `--yearly-fade` (4%) and `--tolerance` (100 W). Then, in bash:

    exec 3<>/dev/tcp/127.0.0.1/7000
    printf 'SAMPLE pdu-1 %s 2000\nRUNTIME\nRUNTIME 4000\n' "$(date -u +%FT%TZ)" >&3
    head -n 3 <&3

To upgrade, stop the old build with SIGTERM. If it was killed, the new one won't open its data until
the old one has been started and stopped again, or `DATA_NEW_RULES=1` is set for one start.

## The protocol
A request is one line, and each gets a reply, in order. Collectors have to read theirs too. Numbers
are whole, and times are RFC 3339.

| Request | Reply |
|-|-|
| `SAMPLE name time watts` | `OK`, or `OK ignored` if it's older than that collector's last |
| `RUNTIME` | `OK seconds=15043 load=1950 fitted_load=2000 silent=0`, which may end in ` unheld=30325` |
| `RUNTIME watts` | `OK seconds=6547 load=4000`, for a hypothetical total load |
| `STATUS` | `OK load=1950 collectors=1 silent=0 ignored=0 capacity_wh=9600 nameplate_wh=10000` |
| `COLLECTORS` | `OK rows=2`, and then a line for every collector in byte order of name, with its latest sample, such as `a watts=800 taken=2027-03-01T09:00:00.000Z silent=0`, or `b watts=0 taken=never silent=1` if it has none |
| `HISTORY from to` | `OK rows=1`, and then a line for each quarter of an hour that starts at or after `from` and before `to`, such as `2027-03-01T09:00:00.000Z low=1950 mean=1975 peak=2000 samples=2`. After 1,000 rows, the first line also has `next=time`, to ask from |
| `STAFF token` | `OK`, which allows the next two on this connection |
| `TEST watts seconds` | `OK capacity_wh=9000`. It records that the full batteries carried that load for that long |
| `RETIRE name` | `OK`. It forgets a collector and its load |

`silent` counts the collectors whose latest sample was taken, or arrived, over two minutes ago. Their
last load still counts. It also counts those that have no sample yet, because all of theirs were
over five minutes ahead and got `ERR future`. Their load is missing. So a script should distrust a
runtime whose `silent` isn't 0. `COLLECTORS` says which ones to mend or retire.

The server isn't told its collectors in advance, so a unit that has never sent a sample is unknown
to it, and isn't counted as silent. The same goes for one that there was no room for, or that has
only ever got errors other than `future`. So check the list against the room.

`seconds` never rises while the load is steady, even after a good capacity test, as when batteries
have been replaced or a mistyped test put right. `RUNTIME` then ends in `unheld`, which is the longer
time that the batteries would now carry the `fitted_load`. **A shutdown script should use `unheld`
when it's there,** and otherwise `seconds`. It goes away when the load moves enough to start a new
step, since `seconds` then catches up. It also goes once it's no longer more than `seconds`, through
aging, a poorer test, lower battery figures or a higher `fitted_load`.

A failure is `ERR word`, with `bad_argument`, `denied` or a word from src/refusal.stet. After
`unavailable` (the disk is full or slow) a write may have been saved, and is safe to send again.
`unknown_request`, `too_long`, `busy` and a wrong token close the connection.

Nothing is encrypted, and samples and queries need no token, so listen only on a trusted network.

## The model
- **Load** is the sum of each collector's latest sample. Its curve is fitted with flat steps: a step
  lasts while its loads are within the tolerance of one level, and `fitted_load` is its peak.
- **Capacity** falls from the nameplate in a straight line, day by day. A test sets it to what was
  measured, and the yearly loss to the average since installation, if that's over `--yearly-fade`.
- **Runtime** is capacity × min(1, (rated load / load) ^ (exponent − 1)) / load, rounded down. For
  the present load, it's the shortest that there has been in the step.

After replacing the batteries, restart with their figures, and then record a test. Until then, new
figures can only lower the capacity. `seconds` rises only when the next step starts, and until then
the new runtime is in `unheld`.

## What's proved
These hold for the model's commands and queries, in src/model.stet and what it imports, from a new
model and through any number of commands. src/promises.stet states the main ones for a client.

**Runtime**
- A step starts at the first sample, and at each load that's too far from the step's to be within
  the tolerance of one level with them. It starts with just that load, and that load's runtime.
- The runtime at the present load (`seconds`) rises only when a step starts. It then never rises
  while the load stays within the tolerance of one level, even after a test or a change of battery
  figures. But a load that settles partway through a step can still start a new one, by as little as
  a watt, and so can a new `--tolerance`. Its runtime may rise that once.
- The runtime at the present load never takes more energy than the derated capacity at that load.
- `unheld` is there just when the hypothetical runtime at the fitted load is longer than `seconds`,
  and is that runtime. It never takes more energy than the derated capacity at the present load.
- With the batteries in the same state, a higher hypothetical load never gets a longer runtime than
  a lower one. It can get a longer one than the present load, whose runtime is held down.

**Capacity**
- Derated capacity is never over the nameplate. At any one load, only a capacity test raises it, or
  lengthens that load's hypothetical runtime. A change of battery figures doesn't.
- Just after a test, the hypothetical runtime at its load is no longer than it lasted, and at most a
  second shorter unless the capacity is the whole nameplate. A test of 0 seconds leaves no capacity.
- Aging takes off at least the yearly fade, counting from the last test's date or from new. That's
  nothing while the date is still to come, as after a test that was recorded under a wrong clock.

**Samples, collectors, `STATUS` and history**
- A sample that's older than its collector's last is counted, and changes nothing else. Any other is
  taken, unless it's over five minutes ahead or from a 10,001st collector, and isn't counted.
- A name that has sent a sample, even one that was refused as `future`, is a collector until it's
  retired, if there was room for it. A refusal changes nothing else.
- `STATUS` gives the sum of the latest samples, the numbers of collectors, silent ones and ignored
  samples, the model's capacity and the nameplate. Only a test raises the capacity that it gives.
- A collector is silent unless its latest sample arrived within two minutes of the server's time, and
  was taken at most two minutes ago, so one with no sample is always silent. `RUNTIME` gives the
  same count as `STATUS`.
- `COLLECTORS` has one true row for each collector, in byte order of name. The rows add up to the
  `load`, `collectors` and `silent` of `STATUS` at that moment.
- The reply lines of `RUNTIME`, `STATUS` and `TEST` have the model's figures under the right names.
- Each sample that's taken adds the total load to its quarter of an hour, and nothing else changes
  the history. Only the oldest row is ever dropped, when there would be more than 38,400.
- A page of history has a true row for each recorded quarter of an hour that starts in its range, in
  order, and no others. If it stops short, it has 1,000 rows, and `next` is the first that it left out.
- `SAMPLE` is the only command that isn't marked as needing staff.

The proofs are about calls that return, and so leave out running out of memory. These are only
tested:
- That the share of the capacity at each load follows Peukert's law. The proofs take the curve as
  it's computed, and show only that it never rises with the load.
- That the batteries age no faster than the line, and how a poor test steepens it.
- Reading a request's words and numbers, the text of `COLLECTORS`, `HISTORY` and errors, checking
  staff's tokens, and passing requests to the model and its replies back.
- That `main` passes on the flags, and ages the batteries every ten minutes.
- That the model is read back as it was saved, and that what was confirmed outlasts a crash or a
  power failure. So the rules above rely on tests to hold across a restart.

The scripts in test/ run the built server with 10,000 collectors and with 400 days of history,
through a kill. Those days are made by running the model, since the server uses its own clock. One
script connects all 10,000 at once, so it needs a limit of about 14,000 open files.
