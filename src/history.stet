// The total load over time, summed up for each quarter of an hour.
import bytes { Bytes }
import sorted { SortedMap }
import ./units { Watts }

const period_length = 15m

// That's 400 days. The limit is a count and not an age, so that a clock that jumps ahead can't
// erase the history.
const max_periods = 400 * 96

const max_page_size = 1000

data Period is Bytes { low: Watts, peak: Watts, sum: i128, samples: Int } where samples > 0

pub type History { periods: SortedMap<Moment, Period> = SortedMap.new() }
pub History is Bytes

pub fn History.new() -> History { History {} }

pub fn History.record(edit self, now: Moment, load: Watts) {
  start = now.round_down(period_length)
  if edit @periods.get(start) is some(period) {
    period.low = min(period.low, load)
    period.peak = max(period.peak, load)
    period.sum += load
    period.samples += 1
    return
  }

  _ = @periods.put(start, Period { low: load, peak: load, sum: load, samples: 1 })
  if @periods.size > max_periods { _ = @periods.pop_first() }
}

pub data Row { start: Moment, low: Watts, mean: Watts, peak: Watts, samples: Int }

// If there are more rows, `next` is where they start.
pub data Page { rows: List<Row>, next: Moment? }

// Returns the periods that start at or after `from`, and before `to`, oldest first.
pub fn History.page(self, from: Moment, to: Moment) -> Page {
  var rows = List<Row>()
  for (start, period) in @periods.iter().at_least(from).less_than(to).pairs() {
    if rows.size == max_page_size { return Page { rows, next: start } }
    mean = Watts.of(period.sum / period.samples) else panic("a mean of loads is a load")
    rows.push(Row { start, low: period.low, mean, peak: period.peak, samples: period.samples })
  }

  Page { rows, next: none }
}
