import ./fixtures { eight_am }

fn at(offset: Duration, watts: CollectorWatts) -> Sample {
  Sample { taken: eight_am + offset, watts }
}

test "the load is the sum of each collector's latest sample" {
  var collectors = Collectors {}
  expect collectors.add("a", at(0s, 100), eight_am) == :accepted
  expect collectors.add("b", at(-1h, 20), eight_am) == :accepted
  expect collectors.add("a", at(1s, 300), eight_am) == :accepted
  expect collectors.load == 320
}

test "an older sample is counted and ignored, and a tie is accepted" {
  var collectors = Collectors {}
  _ = collectors.add("a", at(0s, 100), eight_am)
  expect collectors.add("a", at(-1us, 999), eight_am) == :ignored
  expect collectors.load == 100 and collectors.ignored == 1
  expect collectors.add("a", at(0s, 200), eight_am) == :accepted
  expect collectors.load == 200 and collectors.ignored == 1
}

test "a sample from the future doesn't shut its collector out" {
  var collectors = Collectors {}
  expect collectors.add("a", at(5m + 1us, 999), eight_am) fails :future
  expect collectors.add("a", at(0s, 100), eight_am) == :accepted
  expect collectors.add("a", at(5m, 200), eight_am) == :accepted
}

test "a full table refuses only new names" {
  var collectors = Collectors {}
  for i in 0..max_collectors {
    _ = collectors.add("pdu-{i}", at(0s, max_collector_watts), eight_am)
  }

  expect collectors.load == units.max_watts
  expect collectors.add("new", at(0s, 1), eight_am) fails :too_many_collectors
  expect collectors.add("pdu-0", at(1s, 1), eight_am) == :accepted
}

test "a collector with no sample takes a place, and keeps it for its first sample" {
  var collectors = Collectors {}
  for i in 1..max_collectors { _ = collectors.add("pdu-{i}", at(0s, 1), eight_am) }

  for name in ["y", "y", "z", "pdu-1"] {
    expect collectors.add(name, at(1h, 5), eight_am) fails :future
  }

  expect collectors.count() == 10_000 and collectors.count_silent(eight_am) == 1
  expect collectors.add("z", at(0s, 5), eight_am) fails :too_many_collectors
  expect collectors.retire("z") fails :unknown_collector

  expect collectors.add("y", at(-24h, 5), eight_am) == :accepted
  expect collectors.count() == 10_000 and collectors.load == 10_004
}

test "a collector is silent after two minutes" {
  var collectors = Collectors {}
  _ = collectors.add("a", at(0s, 100), eight_am)
  expect collectors.count_silent(eight_am + 2m) == 0
  expect collectors.count_silent(eight_am + 2m + 1us) == 1
}
