// The total load over time, summed up for each quarter of an hour.
import bytes { Bytes }
import sorted { Entry, SortedMap }
import ./units { Watts }

const period_length = 15m

// That's 400 days. The limit is a count and not an age, so that a clock that jumps ahead can't
// erase the history.
const max_periods = 400 * 96

const max_page_size = 1000

data Period is Bytes { low: Watts, peak: Watts, sum: i128, samples: Int } where samples > 0

pub type History { periods: SortedMap<Moment, Period> = SortedMap.new() }
pub History is Bytes

// A new history is sound, and recording keeps it so. This can't be a claim on the type, since the
// reader of saved data would have to test it, and it can't test `is_valid`.
pub spec fn History.is_sound(self) -> Bool {
  @periods.is_valid() and @periods.size <= 400 * 96 and every entry in @periods.entries() {
    period = entry.value
    period.low * period.samples <= period.sum <= period.peak * period.samples
  }
}

pub fn History.new() -> History {
  claim result.is_sound() and result.periods.size == 0

  History {}
}

// The period sums up one more load than it did, or just that load if it's new.
spec fn Period.adds(self, load: Int, earlier: Period?) -> Bool {
  @low == min(earlier?.low else load, load)
    and @peak == max(earlier?.peak else load, load)
    and @sum == (earlier?.sum else 0) + load
    and @samples == (earlier?.samples else 0) + 1
}

// The load is added to the quarter of an hour that `now` is in, and the others are as they were.
// Only the oldest can be lost, and only when there would be more than 400 days' worth.
pub spec fn records(before: History, after: History, now: Moment, load: Int) -> Bool {
  quarter = now.round_down(15m)
  size = before.periods.size + if before.periods.has(quarter) { 0 } else { 1 }
  after.periods.size == min(size, 400 * 96) and every start: Moment {
    earlier = before.periods.get(start)
    match after.periods.get(start) {
      some(period) => if start == quarter { period.adds(load, earlier) } else { earlier == period }
      none => (earlier is none and start != quarter)
        or (size > 400 * 96 and every kept in after.periods.entries() { start < kept.key })
    }
  }
}

pub fn History.record(edit self, now: Moment, load: Watts) {
  claim if (old self).is_sound() { @is_sound() and records(old self, self, now, load) }

  start = now.round_down(period_length)
  if edit @periods.get(start) is some(period) {
    period.low = min(period.low, load)
    period.peak = max(period.peak, load)
    period.sum += load
    period.samples += 1
    return
  }

  _ = @periods.put(start, Period { low: load, peak: load, sum: load, samples: 1 })
  if @periods.size > max_periods { _ = @periods.pop_first() }
}

pub data Row { start: Moment, low: Watts, mean: Watts, peak: Watts, samples: Int }

// If there are more rows, `next` is where they start.
pub data Page { rows: List<Row>, next: Moment? }

spec fn Row.shows(self, period: Period) -> Bool {
  @low == period.low
    and @peak == period.peak
    and @samples == period.samples
    and @mean == period.sum / period.samples
    and @low <= @mean <= @peak
}

// The page has a true row for each period in the range, in order, and no others. If it stops short,
// it has 1,000 rows, and `next` is the first period that it left out.
pub spec fn History.is_page(self, page: Page, from: Moment, to: Moment) -> Bool {
  rows = page.rows
  end = page.next else to
  rows.size <= 1000
    and (if page.next is some(start) { rows.size == 1000 and @periods.has(start) and start < to })
    and (every i in 1..rows.size { rows[i - 1].start < rows[i].start })
    and (every row in rows {
      from <= row.start < end and @periods.get(row.start) is some(period) and row.shows(period)
    })
    and every entry in @periods.entries() {
      if from <= entry.key < end {
        any row in rows { row.start == entry.key }
      }
    }
}

// Returns the periods that start at or after `from`, and before `to`, oldest first.
pub fn History.page(self, from: Moment, to: Moment) -> Page {
  claim if @is_sound() { @is_page(result, from, to) }

  range = @periods.iter().at_least(from).less_than(to)
  spec wanted = range.entries()
  prove if @is_sound() { @is_range(wanted, from, to) } by { range.is_ascending_when_valid() }

  var rows = List<Row>(), next: Moment? = none
  for (start, period) in range.pairs() {
    invariant rows.size <= 1000
    invariant if @is_sound() {
      _rest.is_valid()
        and rows.size <= wanted.size
        and identical(_rest.remaining(), wanted[rows.size..].map(entry => (entry.key, entry.value)))
    }

    invariant if @is_sound() {
      every i, row in rows { row.start == wanted[i].key and row.shows(wanted[i].value) }
    }

    if rows.size == max_page_size {
      next = start
      break
    }

    mean = Watts.of(period.sum / period.samples) else panic("a mean of loads is a load")
    rows.push(Row { start, low: period.low, mean, peak: period.peak, samples: period.samples })
  }

  page = Page { rows, next }
  prove if @is_sound() { @is_page(page, from, to) } by {
    first_rows_make_a_page(self, wanted, page, from, to)
  }

  page
}

// These are the periods from `from` until `to`, in order.
spec fn History.is_range(self, wanted: [Entry<Moment, Period>], from: Moment, to: Moment) -> Bool {
  (every j in 0..wanted.size {
    every i in 0..j { wanted[i].key < wanted[j].key }
  })
    and (every entry in wanted {
      from <= entry.key < to and @periods.get(entry.key) == entry.value
    })
    and every entry in @periods.entries() {
      if from <= entry.key < to {
        any i in 0..wanted.size { wanted[i].key == entry.key }
      }
    }
}

proof fn first_rows_make_a_page(
  history: History,
  wanted: [Entry<Moment, Period>],
  page: Page,
  from: Moment,
  to: Moment,
) {
  require history.is_range(wanted, from, to), page.rows.size == min(wanted.size, 1000)
  require page.next == wanted.get(1000)?.key
  require every i, row in page.rows { row.start == wanted[i].key and row.shows(wanted[i].value) }
  claim history.is_page(page, from, to)
}
