import ./fixtures { ideal_battery }
import ./units { full }

// Returns the runtime after each load, for a battery of a million joules.
fn runtimes(loads: [Watts], tolerance: Watts) -> List<Int> {
  var step: Step? = none, found = List<Int>()
  for load in loads {
    next = next_step(step, load, tolerance, ideal_battery(1_000_000), full)
    found.push(next.runtime)
    step = next
  }

  found
}

test "a load that swings from one edge of the tolerance to the other is one step" {
  expect runtimes([1000, 950, 1050, 950, 1000], 50) == [1000, 1000, 952, 952, 952]
}

test "a rise counts at once, however small" {
  expect runtimes([1000, 1001, 2000], 50) == [1000, 999, 500]
}

test "a fall counts once it's beyond the tolerance, however slowly it came" {
  expect runtimes([1000, 960, 930, 900, 899, 850], 50) == [1000, 1000, 1000, 1000, 1112, 1112]
}

test "with no tolerance, the runtime follows every change" {
  expect runtimes([1000, 999, 1000, 0], 0) == [1000, 1001, 1000, 1_000_000]
}
