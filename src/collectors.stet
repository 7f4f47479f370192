// The latest sample from each collector, and the load that they add up to.
import bytes { Bytes }
import ./refusal { Refusal }
import ./units { CollectorWatts, Watts, max_collector_watts, max_collectors }

// One sample from far in the future would make all of its collector's later ones look old.
const max_clock_lead = 5m

// A collector is silent once its latest sample was taken, or arrived, longer ago than this.
const max_sample_age = 2m

const name_bytes = ascii_set_where(c => c.is_letter() or c.is_digit() or c is '-' | '_' | '.')

pub type Name = Text where 1 <= it.size <= 64 and it.bytes.all(c => name_bytes.has(c))

pub data Sample is Bytes { taken: Moment, watts: CollectorWatts }

// A collector's latest sample. It was `taken` by the collector's clock, and `arrived` by the
// server's.
pub data Latest { taken: Moment, watts: CollectorWatts, arrived: Moment }

pub Latest is Bytes {
  version = 2

  // The first layout had only the collector's time.
  fn upgrade(take old: Sample) -> Latest { Latest.new(old, arrived: old.taken) }
}

pub fn Latest.new(sample: Sample, arrived: Moment) -> Latest {
  claim result.taken == sample.taken and result.watts == sample.watts and result.arrived == arrived

  Latest { taken: sample.taken, watts: sample.watts, arrived }
}

pub type Collectors {
  pub readonly latest: Map<Text, Latest> = Map(),
  pub readonly load: Watts = 0,
  pub readonly ignored: Int = 0,  // how many samples have come out of order
}
  claim @latest.size <= max_collectors
  claim @load == @latest.values().sum(sample => sample.watts)

pub Collectors is Bytes

pub fn Collectors.new() -> Collectors { Collectors {} }

pub spec fn Collectors.has_room_for(self, name: Text) -> Bool {
  @latest.has(name) or @latest.size < 10_000
}

pub type Outcome = accepted | ignored

pub fn Collectors.add(edit self, name: Name, sample: Sample, now: Moment) -> Outcome {
  spec is_older = (old @latest).get(name) is some(last) and sample.taken < last.taken
  spec has_room = (old self).has_room_for(name)

  // An older sample is counted, and changes nothing else.
  claim if is_older {
    succeeds
      and result == :ignored
      and identical(self, Collectors { ..old self, ignored: @ignored })
  }

  claim @ignored == old @ignored + if is_older { 1 } else { 0 }

  // Any other replaces its own collector's, unless it's refused.
  claim fails == (not is_older and (sample.taken > now + 5m or not has_room))
  claim if fails { identical(self, old self) }
  claim if succeeds and not is_older {
    result == :accepted and @latest.get(name) == Latest.new(sample, now)
  }

  claim every other: Text {
    other == name or @latest.get(other) == (old @latest).get(other)
  }

  previous = @latest.get(name)
  if previous is some(last) and sample.taken < last.taken {
    @ignored += 1
    return :ignored
  }

  if sample.taken > now + max_clock_lead { fail Refusal.future }
  if previous is none and @latest.size >= max_collectors { fail Refusal.too_many_collectors }
  load = @load - (previous?.watts else 0) + sample.watts
  @latest[name] = Latest.new(sample, now)
  prove @latest.values().sum(each => each.watts) <= @latest.size * units.max_collector_watts
  @load = load
  :accepted
}

// Forgets a collector, and takes its load off the total.
pub fn Collectors.retire(edit self, name: Name) {
  claim succeeds == (old @latest).has(name)
  claim not @latest.has(name) and @ignored == old @ignored
  claim every other: Text {
    other == name or @latest.get(other) == (old @latest).get(other)
  }

  claim if fails { identical(self, old self) }

  watts = @latest.get(name)?.watts else fail Refusal.unknown_collector
  @latest.swap_remove(name)
  @load -= watts
}

// A silent collector's last sample stays in the load, since its equipment may still be running.
pub fn Collectors.count_silent(self, now: Moment) -> Int {
  claim result == @latest.values().count(sample => {
    now - sample.taken > 2m or not (now - 2m <= sample.arrived <= now + 2m)
  })

  @latest.count((_, sample) => sample.is_stale(now))
}

// If it arrived well after `now`, the server's clock has been set back, and its age isn't known.
fn Latest.is_stale(self, now: Moment) -> Bool {
  now - min(@taken, @arrived) > max_sample_age or @arrived - now > max_sample_age
}
