# Battery backup runtime oracle

A TCP server that says how long the backup batteries would carry the load if mains power failed.
Collectors stream load samples to it, and dashboards and shutdown scripts ask for the runtime. It
assumes that the batteries are full, so it doesn't count down during an outage.

    stet build
    STAFF_TOKENS=ann:use-a-long-random-token tmp/main --listen 127.0.0.1:7000 --data data \
        --nameplate-wh 10000 --rated-watts 1000 --installed 2026-03-01

`--rated-watts` is the load at which the nameplate was measured. `--help` describes `--peukert`
(1.2), `--yearly-fade` (4%) and `--tolerance` (100 W). Then, in bash:

    exec 3<>/dev/tcp/127.0.0.1/7000
    printf 'SAMPLE pdu-1 %s 2000\nRUNTIME\nRUNTIME 4000\n' "$(date -u +%FT%TZ)" >&3
    head -n 3 <&3

## The protocol
A request is one line, and each gets a reply, in order. Collectors have to read theirs too. Numbers
are whole, and times are RFC 3339.

| Request | Reply |
|-|-|
| `SAMPLE name time watts` | `OK`, or `OK ignored` if it's older than that collector's last |
| `RUNTIME` | `OK seconds=15043 load=1950 fitted_load=2000 silent=0` |
| `RUNTIME watts` | `OK seconds=6547 load=4000`, for a hypothetical total load |
| `STATUS` | `OK load=1950 collectors=1 silent=0 ignored=0 capacity_wh=9600 nameplate_wh=10000` |
| `HISTORY from to` | `OK rows=1`, and then a line for each quarter of an hour, such as `2027-03-01T09:00:00.000Z low=1950 mean=1975 peak=2000 samples=2`. After 1,000 rows, the first line also has `next=time`, to ask from |
| `STAFF token` | `OK`, which allows the next two on this connection |
| `TEST watts seconds` | `OK capacity_wh=9000`. It records that the full batteries carried that load for that long |
| `RETIRE name` | `OK`. It forgets a collector and its load |

`silent` counts the collectors with no sample from the last two minutes. Their last load still
counts, so a script should distrust a runtime whose `silent` isn't 0.

A failure is `ERR word`, with `bad_argument`, `denied` or a word from src/refusal.stet. After
`unavailable` (the disk is full or slow) a write may have been saved, and is safe to send again.
`unknown_request`, `too_long`, `busy` and a wrong token close the connection.

Nothing is encrypted, and samples and queries need no token, so listen only on a trusted network.

## The model
- **Load** is the sum of each collector's latest sample. Its curve is fitted with flat steps: a step
  lasts while its loads are within the tolerance of one level, and `fitted_load` is its peak.
- **Capacity** falls from the nameplate in a straight line, day by day. A test sets it to what was
  measured, and the yearly loss to the average since installation, if that's over `--yearly-fade`.
- **Runtime** is capacity × min(1, (rated load / load) ^ (exponent − 1)) / load, rounded down. For
  the present load, it's the shortest that there has been in the step.

After replacing the batteries, restart with their figures, and then record a test. Until then, new
figures can only lower the capacity.

## What's proved
These hold for the model's commands and queries, in src/model.stet and what it imports.
- While the load stays within the tolerance of one level, counting from the start of its step, the
  runtime doesn't rise. A test or a change of battery figures is no exception.
- The runtime at the present load never takes more energy than the model's capacity.
- Derated capacity is never over the nameplate. At any one load, only a capacity test raises it.
- Just after a test, the runtime at the test's load is no longer than the test lasted.
- A sample that's older than its collector's last is counted, and changes nothing else.
- With the batteries in the same state, a higher hypothetical load never gets a longer runtime.

The rest is only tested: that the figures follow Peukert's law and the aging line, the history, the
protocol and who may use it, and that what was confirmed outlasts a crash or a power failure.
