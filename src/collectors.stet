// The latest sample from each collector, and the load that they add up to.
import bytes { Bytes }
import ./refusal { Refusal }
import ./units { CollectorWatts, Watts, max_collector_watts, max_collectors }

// One sample from far in the future would make all of its collector's later ones look old.
const max_clock_lead = 5m

// A collector is silent once its latest sample was taken, or arrived, longer ago than this.
const max_sample_age = 2m

const name_bytes = ascii_set_where(c => c.is_letter() or c.is_digit() or c is '-' | '_' | '.')

pub type Name = Text where 1 <= it.size <= 64 and it.bytes.all(c => name_bytes.has(c))

pub data Sample is Bytes { taken: Moment, watts: CollectorWatts }

// A collector's latest sample. It was `taken` by the collector's clock, and `arrived` by the
// server's.
pub data Latest { taken: Moment, watts: CollectorWatts, arrived: Moment }

pub Latest is Bytes {
  version = 2

  // The first layout had only the collector's time.
  fn upgrade(take old: Sample) -> Latest { Latest.new(old, arrived: old.taken) }
}

pub fn Latest.new(sample: Sample, arrived: Moment) -> Latest {
  claim result.taken == sample.taken and result.watts == sample.watts and result.arrived == arrived

  Latest { taken: sample.taken, watts: sample.watts, arrived }
}

pub type Collectors {
  pub readonly latest: Map<Text, Latest> = Map(),
  pub readonly load: Watts = 0,
  pub readonly ignored: Int = 0,  // how many samples have come out of order

  // The collectors that have no sample yet, since all of theirs were too far in the future.
  pub readonly unsampled: Set<Text> = Set(),
}
  claim @latest.size + @unsampled.size <= max_collectors
  claim every name in @unsampled { not @latest.has(name) }
  claim @load == @latest.values().sum(sample => sample.watts)

pub Collectors is Bytes

pub fn Collectors.new() -> Collectors { Collectors {} }

pub fn Collectors.count(self) -> Size { @latest.size + @unsampled.size }

pub spec fn Collectors.knows(self, name: Text) -> Bool { @latest.has(name) or @unsampled.has(name) }

pub spec fn Collectors.has_room_for(self, name: Text) -> Bool {
  @knows(name) or @latest.size + @unsampled.size < 10_000
}

pub type Outcome = accepted | ignored

pub fn Collectors.add(edit self, name: Name, sample: Sample, now: Moment) -> Outcome {
  spec is_older = (old @latest).get(name) is some(last) and sample.taken < last.taken
  spec has_room = (old self).has_room_for(name)

  // An older sample is counted, and changes nothing else.
  claim if is_older {
    succeeds
      and result == :ignored
      and identical(self, Collectors { ..old self, ignored: @ignored })
  }

  claim @ignored == old @ignored + if is_older { 1 } else { 0 }

  // Any other replaces its own collector's, unless it's refused.
  claim fails == (not is_older and (sample.taken > now + 5m or not has_room))
  claim if succeeds and not is_older {
    result == :accepted and @latest.get(name) == Latest.new(sample, now)
  }

  // Even a refused sample makes its sender a collector, if there's room. It changes nothing else.
  claim @knows(name) == has_room
  claim if fails {
    identical(self, Collectors { ..old self, unsampled: @unsampled })
  }

  claim if fails and ((old self).knows(name) or not has_room) { identical(self, old self) }

  claim every other: Text {
    other == name
      or (@latest.get(other) == (old @latest).get(other)
        and @knows(other) == (old self).knows(other))
  }

  previous = @latest.get(name)
  if previous is some(last) and sample.taken < last.taken {
    @ignored += 1
    return :ignored
  }

  is_new = previous is none and not @unsampled.has(name)
  is_full = @count() >= max_collectors
  if sample.taken > now + max_clock_lead {
    // The engine logs a refused command too, so this outlasts a restart.
    if is_new and not is_full { @unsampled.add(name) }
    fail Refusal.future
  }

  if is_new and is_full { fail Refusal.too_many_collectors }
  if previous is none { @unsampled.swap_remove(name) }
  load = @load - (previous?.watts else 0) + sample.watts
  @latest[name] = Latest.new(sample, now)
  prove @latest.values().sum(each => each.watts) <= @latest.size * units.max_collector_watts
  @load = load
  :accepted
}

// Forgets a collector, and takes its load off the total.
pub fn Collectors.retire(edit self, name: Name) {
  claim succeeds == (old self).knows(name)
  claim not @knows(name) and @ignored == old @ignored
  claim every other: Text {
    other == name
      or (@latest.get(other) == (old @latest).get(other)
        and @knows(other) == (old self).knows(other))
  }

  claim if fails { identical(self, old self) }

  if @unsampled.has(name) {
    @unsampled.swap_remove(name)
    return
  }

  watts = @latest.get(name)?.watts else fail Refusal.unknown_collector
  @latest.swap_remove(name)
  @load -= watts
}

// A silent collector's last sample stays in the load, since its equipment may still be running.
// One with no sample is always silent, since its load is missing.
pub fn Collectors.count_silent(self, now: Moment) -> Int {
  claim result
    == @unsampled.size + @latest.values().count(sample => {
      now - sample.taken > 2m or not (now - 2m <= sample.arrived <= now + 2m)
    })

  @unsampled.size + @latest.count((_, sample) => sample.is_stale(now))
}

// If it arrived well after `now`, the server's clock has been set back, and its age isn't known.
fn Latest.is_stale(self, now: Moment) -> Bool {
  now - min(@taken, @arrived) > max_sample_age or @arrived - now > max_sample_age
}

// ## The list of collectors

// A collector that has no sample has no time, and 0 watts.
pub data Row { name: Text, watts: CollectorWatts, taken: Moment?, is_silent: Bool }

spec fn Collectors.agrees_with(self, row: Row, now: Moment) -> Bool {
  if @latest.get(row.name) is some(sample) {
    row.watts == sample.watts
      and row.taken == sample.taken
      and row.is_silent == sample.is_stale(now)
  } else {
    @unsampled.has(row.name) and row.watts == 0 and row.taken is none and row.is_silent
  }
}

// There's one true row for each collector, in byte order of name, and they add up to the totals.
pub spec fn Collectors.is_listed_by(self, rows: [Row], now: Moment) -> Bool {
  rows.size == @count()
    and (every row in rows { @agrees_with(row, now) })
    and (every i in 1..rows.size { rows[i - 1].name < rows[i].name })
    and rows.sum(row => row.watts) == @load
    and rows.count(row => row.is_silent) == @count_silent(now)
}

pub fn Collectors.rows(self, now: Moment) -> List<Row> {
  claim @is_listed_by(result, now)

  var rows = @latest.map((name, sample) => {
    Row { name, watts: sample.watts, taken: sample.taken, is_silent: sample.is_stale(now) }
  })

  prove rows.count(row => row.is_silent) == @latest.values().count(sample => sample.is_stale(now))
  rows.append(@unsampled.map(name => Row { name, watts: 0, taken: none, is_silent: true }))
  prove rows.count(row => row.is_silent) == @count_silent(now)
  rows.sort_by(row => row.name[..])
  rows
}
