import ./fixtures { eight_am }

const year = 24h * 365

test "loads are summed up for each quarter of an hour" {
  var history = History.new()
  history.record(eight_am + 45m, 7)
  history.record(eight_am, 200)
  history.record(eight_am + 1m, 100)
  history.record(eight_am + 15m - 1us, 602)
  history.record(eight_am + 15m, 50)

  expect history.page(eight_am, eight_am + 45m).rows == [
    Row { start: eight_am, low: 100, mean: 300, peak: 602, samples: 3 },
    Row { start: eight_am + 15m, low: 50, mean: 50, peak: 50, samples: 1 },
  ]
  expect history.page(eight_am + 1us, eight_am + 1h).rows.map(row => row.peak) == [50, 7]
  expect history.page(eight_am + 1h, eight_am).rows.is_empty()
}

test "the latest 400 days are kept, and paging returns each period once" {
  var history = History.new()
  for i in 0..401 * 96 { history.record(eight_am + 15m * i, i) }

  var peaks = List<Int>(), next: Moment? = eight_am
  while next is some(from) {
    page = history.page(from, eight_am + year * 2)
    expect page.rows.size <= 1000
    for row in page.rows { peaks.push(row.peak) }

    next = page.next
  }

  expect peaks == List.filled_by(400 * 96, i => i + 96)
}

test "a clock that jumps ahead erases nothing" {
  var history = History.new()
  history.record(eight_am, 1)
  history.record(eight_am + year * 50, 2)
  history.record(eight_am + 15m, 3)
  expect history.page(eight_am, eight_am + year).rows.map(row => row.peak) == [1, 3]
}

test "a page of exactly 1,000 rows has no next" {
  var history = History.new()
  for i in 0..1001 { history.record(eight_am + 15m * i, i) }

  last = eight_am + 15m * 1000
  expect history.page(eight_am, last).rows.size == 1000
    and history.page(eight_am, last).next is none
  expect history.page(eight_am, last + 1us).next == last
}
