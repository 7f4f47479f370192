type Calls = Int where 1 <= it <= 257

// The calls that hold a turn.
shared type Tally { calls: Int = 0 }
shared port Held = Tally { add }

fn Tally.add(edit self, calls: Int) -> Int {
  @calls += calls
  @calls
}

test "every batch gets a turn, and together they never have more than the lane's room" (
  batches: List<Calls>,
) with Held = Tally {} {
  _ = tasks.map(batches + List.filled(8, Calls(257)), calls => {
    held = take_turn(:samples, calls, () => {
      total = Held.add(calls)
      _ = tasks.sleep(10s)
      _ = Held.add(-calls)
      total
    })

    expect held is some(total) and total <= Lane.samples.room
  })
}

test "a lane that's full holds up no other" {
  (busy, other) = (each(Lane.all), each(Lane.all))
  started = Clock.monotonic()
  (_, waited) = tasks.all(
    () => tasks.map_index(2, _ => take_turn(busy, busy.room, () => tasks.sleep(1m))),
    () => {
      _ = tasks.sleep(1s)
      take_turn(other, 1, () => Clock.monotonic() - started - 1s)
    },
  )
  expect waited is some(time) and (time < 10ms) == (other != busy)
}
