# Battery backup runtime oracle

This TCP server tells facilities staff how long their backup batteries would carry the load if mains
power failed. A collector on each power distribution unit sends it load samples, and dashboards and
shutdown scripts ask it for the runtime. It allows for the batteries' age and for how fast they're
drained. When the UPS monitor reports an outage, it counts down, and afterwards it follows the
recharge.

## Running it
Run this in bash. It starts a server for new batteries that deliver 10 kWh at 1,000 W, reports a
load of 2,000 W, and asks for the runtime at that load and at twice as much.

    stet build
    tmp/main --listen 127.0.0.1:7000 --data "$(mktemp -d)" \
        --nameplate-wh 10000 --rated-watts 1000 --installed "$(date -u +%F)" &
    sleep 2
    exec 3<>/dev/tcp/127.0.0.1/7000
    printf 'SAMPLE pdu-1 %s 2000\nRUNTIME\nRUNTIME 4000\n' "$(date -u +%FT%TZ)" >&3
    head -n 3 <&3
    kill $!

The replies say that the batteries would last over four hours, or under two at 4,000 W.

    OK
    OK seconds=15669 load=2000 fitted_load=2000 silent=0
    OK seconds=6820 load=4000

For real use, give a lasting `--data` folder and the day on which your batteries were installed. Set
`STAFF_TOKENS=ann:a-long-random-token` in the environment, or nobody can send staff's commands.
`--help` describes the other flags, whose defaults are a Peukert exponent of 1.2, a yearly fade of
4%, a tolerance of 100 W and eight hours to recharge.

**Listen only on a trusted network.** Nothing is encrypted, and samples and queries need no token. A
stranger's sample can hide a unit's load for five minutes, or run the charge down in an outage.

## The protocol
A request is one line of up to 256 bytes. Each gets a reply, in order, which even a collector has to
read. Numbers are whole, and times are in RFC 3339.

| Request | What it does | A reply |
|-|-|-|
| `SAMPLE name time watts` | Reports one unit's load. | `OK`, or `OK ignored` if it's older than that unit's last |
| `RUNTIME` | Gives the runtime at the present load. | `OK seconds=15669 load=1950 fitted_load=2000 silent=0` |
| `RUNTIME watts` | Gives the runtime at a hypothetical total load. | `OK seconds=6820 load=4000` |
| `STATUS` | Sums up the collectors and the full batteries' capacity. | `OK load=1950 collectors=1 silent=0 ignored=0 capacity_wh=9600 nameplate_wh=10000` |
| `COLLECTORS` | Lists each collector's latest sample, in byte order of name. | `a watts=800 taken=2027-03-01T09:00:00.000Z silent=0`, or `b watts=0 taken=never silent=1` |
| `HISTORY from to` | Lists the load in each quarter of an hour that starts at or after `from` and before `to`. It keeps 400 days. | `2027-03-01T09:00:00.000Z low=1950 mean=1975 peak=2000 samples=2` |
| `OUTAGES` | Lists the latest 1,000 outages, oldest first, with the start, the length and the last charge of each. | `2027-03-01T09:00:00.000Z seconds=8820 charge=75 ended=1` |
| `STAFF token` | Allows the commands below on this connection. | `OK` |
| `TEST watts seconds` | Records that the full batteries carried that load for that long. | `OK capacity_wh=9000` |
| `RETIRE name` | Forgets a collector and its load. | `OK` |
| `MAINS lost`, `MAINS lost N` | Reports an outage that starts now, or began up to 10,000,000 seconds ago. | `OK` |
| `MAINS back` | Ends the outage, if there is one. | `OK` |
| `CHARGE percent` | Passes on what the UPS's own gauge says, from 0 to 100. | `OK charge=60` |

A list starts with a line such as `OK rows=2`, and the table shows one of the rows that follow.
`HISTORY` stops at 1,000 rows, and its first line then ends in `next=time`, to ask from.

A failure is `ERR word`, with `bad_argument`, `denied` or a word from src/refusal.stet. After
`unavailable`, which means that the disk is full or slow, a write may have been saved and is safe to
send again. `unknown_request`, `too_long`, `busy` and a wrong token close the connection.

On a healthy disk, scripts and staff are answered within two seconds, even as 10,000 collectors catch
up. Samples and lists are all served too, however long that takes, so give them no short timeout.
Scripts do wait in line with dashboards' `RUNTIME` and `STATUS`, and 10,000 of those at once take
most of the two seconds. On a slow disk, a reply can be five seconds out of date, and a query can get
`unavailable` whenever a write is waiting.

## Reading a runtime
`load` is the sum of each collector's latest sample. The server fits it with flat steps. A step lasts
while the load stays within the tolerance of one level, and `fitted_load` is its peak. `seconds` is
the shortest runtime that there has been in the step, so it never rises while the load is steady.

After a recharge, a higher reading or a good test, the batteries may do better than that. `RUNTIME`
then adds `unheld`, which is how long they would now carry the `fitted_load`. **Use `unheld` when
it's there,** and otherwise `seconds`. That catches up only when the next step starts, so it can stay
at 0 even though the batteries are full again.

**Distrust a runtime whose `silent` isn't 0.** It counts the collectors whose latest sample was taken,
or arrived, over two minutes ago, and whose last load still counts. It also counts those whose load
is missing, because all their samples were over five minutes ahead and got `ERR future`.
`COLLECTORS` shows which ones to mend or retire. Check that list against the room too, since the
server knows nothing of a unit that has sent nothing, has only got other errors or came after the
first 10,000.

Unless the batteries are full and on mains, `RUNTIME` (with no watts) and `STATUS` end in
`mains=lost charge=75` or `mains=back charge=75`. The charge is in whole percent, rounded down.

## Outages
Here the same batteries carry 1,000 W. Mains fails at 09:00, and the monitor, which has sent `STAFF`,
gets through a minute later.

    09:01  MAINS lost 60  OK
    09:01  RUNTIME        OK seconds=35940 load=1000 fitted_load=1000 silent=0 mains=lost charge=99
    11:30  RUNTIME        OK seconds=27000 load=1000 fitted_load=1000 silent=0 mains=lost charge=75
    11:30  RUNTIME 500    OK seconds=54000 load=500
    11:30  MAINS back     OK
    12:30  RUNTIME        OK seconds=27000 load=1000 fitted_load=1000 silent=0 unheld=31500 mains=back charge=87
    13:30  RUNTIME        OK seconds=27000 load=1000 fitted_load=1000 silent=0 unheld=36000

The charge is worked out, and not measured. In an outage it's drawn at the last known load, even
while the server is down, and on mains it rises evenly.

**Have the monitor keep repeating the state of the mains, with N.** The server knows only what it's
told, and takes no account of a message that's refused, as on a full disk. `MAINS lost` is also
refused, with `ERR no_samples`, while no collector has a sample. A repeat lengthens the outage if it
makes it over 60 seconds longer, and until then replies promise too much. N has these limits.
- Its seconds are drawn at the present load, whatever the load was then, so too little is drawn if
  some units haven't reported yet.
- It never shortens an outage, so an N that's too large stands until `MAINS back`.
- It reaches back only to the last outage's end, as the server counted it. If that was an hour before
  this one began, at most an hour is made up, so give a reading for the rest.
- A new outage is drawn only from the latest reading. But the seconds that a repeat adds are drawn
  even if a reading has allowed for them, and any recharging in them isn't taken back.

**Correct the charge with `CHARGE`,** after a false alarm or an outage that the server missed. In an
outage the charge never rises, so check the reply. If a wrong reading, sample or test has left it too
low, send `MAINS back`, the reading and `MAINS lost`, which splits the outage's row in two.

**Get the clock right before a start,** since it says how long the server was down. If it's ahead,
too much is drawn in an outage, and too much is recharged on mains. If it's behind, too little time
is counted, and a draw that wasn't saved can be undone, so that the charge and `seconds` rise. That's
under a second's draw, unless the disk was full or slow. While the server runs, the charge and an
outage's length go by a timer, and the clock only dates the outage. That timer may stop if the
machine sleeps.

## The batteries
The runtime is charge × capacity × min(1, (rated load / load) ^ (exponent − 1)) / load, rounded down.
The capacity falls from the nameplate in a straight line, day by day.

A test sets the capacity to watts × seconds × (watts / rated load) ^ (exponent − 1), up to the
nameplate. It sets the yearly loss to the average since installation, if that's over the yearly fade.
Runtimes gain nothing under the rated load, so they can be well short of a test there:
`TEST 250 114000` leaves 86,395 seconds at 250 W.

**Only a test can raise the capacity.** After replacing the batteries, restart with their figures and
then record one. A mistyped flag costs capacity until the next test, unless that start exits with
`couldn't listen`. So does a clock that's ahead. A test that's recorded under such a clock stops the
aging until its date really comes, so record it again once the clock is right.

## Upgrades and the data folder
Stop the old build with SIGTERM before you start a new one. After a kill, the new build won't open
the data until the old one has been started and stopped again. Setting `DATA_NEW_RULES=1` for one
start overrides that, and measures any test from the last minutes by the new build's rules. An
earlier build can't read the data once this one has run.

Leave the folder alone. If it's removed or replaced while in use, the server stops taking writes, and
a log that's cut short after a kill loses its last commands.

## What's proved
These are proved of the model, through any number of commands, for calls that return. Those that
compare two replies assume that time doesn't go back between them, as it can at a restart under a
clock that's been set back. src/promises.stet has the main claims.
- **A steady load's runtime never rises.** `seconds` rises only when a step starts, and never while
  the load then stays within the tolerance of one level. A load that settles partway through a step
  can still start a new one, by as little as a watt, and so can a new tolerance.
- **No runtime takes more energy than the charge has.** `unheld` is there just when the runtime at
  the fitted load is longer than `seconds`. At any one moment, a higher hypothetical load never gets
  a longer runtime than a lower one.
- **The charge never rises in an outage.** Once the server has been told of one, the charge falls by
  at least what the load uses, until it's empty, and time alone doesn't empty it sooner than was
  promised. Only `MAINS` changes the state of the mains. While mains stays on, only a reading lowers
  the charge.
- **A reading sets the charge exactly,** unless that would raise it in an outage. It never changes
  the capacity or the row of an outage that has ended.
- **The capacity is never over the nameplate,** and at any one load, only a test raises it. Aging
  takes off at least the yearly fade, counting from the last test's date or from installation.
- **Just after a test,** the runtime at its load is no longer than it lasted, and the runtime at the
  rated load is no longer than Peukert's law gives from it.
- **A sample that's older than its collector's last is counted, and changes nothing else.** Any other
  is taken, unless it's over five minutes ahead or from a 10,001st collector.
- **`STATUS`, `COLLECTORS` and `HISTORY` agree with the samples that were taken,** and `silent` counts
  the collectors that are described above. Only the oldest history is dropped, past 400 days' worth.
- **The replies** to `RUNTIME`, `STATUS`, `TEST` and `CHARGE` give the model's figures under the right
  names. Every command but `SAMPLE` is marked as needing staff.

## What's only tested
- The share of the capacity at each load follows Peukert's law. The proofs show only that it never
  rises with the load.
- The batteries age no faster than they should, and a poor test speeds that up.
- The charge falls no faster than it should, recharges at the right rate, and is right after
  `MAINS lost N` and its repeats. These and `OUTAGES` are compared with a plain version.
- The server's time runs forward when the clock is set, and goes on after a restart.
- Requests are read and passed on correctly, lists and errors are written correctly, and staff's
  commands are denied to others.
- Scripts and staff are answered promptly in a flood, and every sample and list is served.
- The flags take effect, the batteries are aged every ten minutes, and a start that can't listen
  changes nothing.
- What was confirmed outlasts a crash or a power failure, and an earlier build's data is read as it
  was saved. So the proved rules rely on tests to hold across a restart.

AGENTS.md says how to run the proofs and the tests. NOTES.md has the finer rules.
