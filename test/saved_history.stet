// Saves a full 400 days of history and every collector, where the built server will find them. The
// server files samples by its own clock, so this makes the days by running the model itself.
import time { Date }
import server/state_machine
import /src/battery { Datasheet }
import /src/collectors { Name, Sample }
import /src/model { Model, Oracle, Settings }
import /src/peukert { Curve }
import /src/units { max_joules, max_watts }
import ./built_server { long_name }

pub const quarters = 400 * 96

// All the collectors but one stay at their highest load, so that the rows are as long as can be.
const other_collectors = 9999
pub const other_watts = other_collectors * 10_000_000

fn add_sample(edit model: Model, collector: Int, now: Moment, watts: Int) {
  name = Name.of(long_name(collector)) else panic("a long name is a name")
  _ = model.execute(:sample(name, Sample { taken: now, watts }, now)) catch refusal {
    panic("a sample was refused as {refusal.name}")
  }
}

// The other collectors report a day before `first`, and so their row has been dropped by the end.
fn model_after_400_days(first: Moment) -> Model {
  datasheet = Datasheet {
    nameplate: max_joules,
    curve: Curve { rated_watts: max_watts, exponent: 1.2 },
    installed: Date { year: 2020, month: 1, day: 1 },
    yearly_fade: 0,
  }

  var model = Model.new(Settings { datasheet, tolerance: 100 })
  for collector in 1..=other_collectors {
    add_sample(edit model, collector, first - 24h, 10_000_000)
  }

  for i in 0..quarters {
    add_sample(edit model, 0, first + 15m * i, i)
    add_sample(edit model, 0, first + 15m * i + 14m, i + 21)
  }

  model
}

pub fn save_400_days(first: Moment) {
  with Oracle = state_machine.new() {
    state_machine.run(
      Oracle,
      "data",
      () => model_after_400_days(first),
      execute: Model.handle,
      look_up: Model.find,
      serve: () => {},
    )
  }
}
