// The rules as a client sees them: what its queries are told, over any number of commands. They're
// only proved, and none of this file is run.
part of model

// Returns the model after a command, whether or not that was refused. To a proof, the result is
// none if the command ends the process, as by running out of memory.
fn Model.after(self, event: Event) -> Model? {
  var next = copy self
  _ = next.handle(event) catch _ {}
  next
}

// ## A steady load

spec fn Model.is_at_start_of_step(self) -> Bool {
  @step is some(step) and step.starts_at(@collectors.load, @battery, @charge())
}

// A step starts at the first sample, whenever the load jumps, and whenever the runtime rises.
pub proof fn where_steps_start(before: Model, event: Event, after: Model) {
  require before.is_fitted(), identical(before.after(event), some(after))

  spec now = event.at
  claim if before.step is none and after.collectors.latest.size > 0 { after.is_at_start_of_step() }
  claim if (after.collectors.load - before.collectors.load).abs() > 2 * after.tolerance {
    after.is_at_start_of_step()
  }

  claim if before.look_up(:runtime, now) is :runtime(earlier)
      and after.look_up(:runtime, now) is :runtime(later)
      and later.seconds > earlier.seconds {
    after.is_at_start_of_step()
  }
}

// A run is a model, followed by the model after each of some commands.
spec fn is_run(models: [Model], events: [Event]) -> Bool {
  models.size == events.size + 1
    and every i, event in events { identical(models[i].after(event), some(models[i + 1])) }
}

// Each query is the number of commands that it comes after, and its time. The first has to come
// before the second, and be timed no later than what follows it.
spec fn is_in_order(events: [Event], earlier: (Size, Stamp), later: (Size, Stamp)) -> Bool {
  earlier.0 <= later.0 <= events.size
    and earlier.1.steady
      <= (if earlier.0 == later.0 { later.1 } else { events[earlier.0].at }).steady
}

// A step has just started, and the load then stays within the tolerance of a level.
spec fn is_steady(models: [Model], level: Int) -> Bool {
  models.size > 0 and models[0].is_at_start_of_step() and every model in models {
    model.tolerance == models[0].tolerance
      and (model.collectors.load - level).abs() <= model.tolerance
  }
}

// In a steady run, no query is told a longer runtime than an earlier one was.
pub proof fn steady_runtime_never_rises(
  models: [Model],
  events: [Event],
  level: Int,
  earlier: (Size, Stamp),
  later: (Size, Stamp),
) {
  require is_run(models, events), is_steady(models, level), is_in_order(events, earlier, later)
  claim if models[earlier.0].look_up(:runtime, earlier.1) is :runtime(first)
      and models[later.0].look_up(:runtime, later.1) is :runtime(second) {
    second.seconds <= first.seconds
  }

  step_goes_on(models, events, level, earlier.0, later.0)
  if earlier.0 == later.0 {
    seconds_fall_between_commands(models[earlier.0], earlier.1, later.1)
  } else {
    seconds_fall_between_commands(models[earlier.0], earlier.1, events[earlier.0].at)
    step_keeps_the_countdown(models[earlier.0], events[earlier.0], models[earlier.0 + 1], level)
    step_goes_on(models, events, level, earlier.0 + 1, later.0)
  }
}

spec fn Model.seconds_at(self, now: Stamp) -> Int {
  step = @step else return 0
  min(step.runtime, @battery.runtime(step.peak, @charge_at(now)))
}

proof fn seconds_fall_between_commands(model: Model, earlier: Stamp, later: Stamp) {
  require model.is_fitted(), earlier.steady <= later.steady
  claim model.seconds_at(later) <= model.seconds_at(earlier)

  load = model.collectors.load
  supply.charge_moves_one_way(model.supply, earlier.steady, later.steady, load, model.battery)

  // On mains, the step's runtime is already the shorter.
  if model.step is some(step) and not model.supply.is_lost() {
    charge = model.charge_at(earlier)
    battery.less_charge_runs_no_longer(model.battery, step.peak, model.charge(), charge)
  }
}

proof fn step_keeps_the_countdown(before: Model, event: Event, after: Model, level: Int) {
  require before.is_fitted(), identical(before.after(event), some(after))
  require before.step is some(step) and step.is_around(level, before.tolerance)
  require after.tolerance == before.tolerance
  require (after.collectors.load - level).abs() <= after.tolerance
  claim after.step is some(next) and next.runtime <= before.seconds_at(event.at)
}

proof fn step_goes_on(models: [Model], events: [Event], level: Int, earlier: Size, later: Size) {
  require is_run(models, events), is_steady(models, level), earlier <= later < models.size
  claim models[earlier].step is some(first)
    and models[later].step is some(second)
    and second.is_around(level, models[0].tolerance)
    and first.is_around(level, models[0].tolerance)
    and second.runtime <= first.runtime
  claim models[earlier].is_fitted() and models[later].is_fitted()
  decreases later

  if later > 0 {
    step_goes_on(models, events, level, min(earlier, later - 1), later - 1)

    // This is `handle`'s claim, for the last of the commands.
    prove holds_runtime(models[later - 1], models[later])
  }
}

// ## The charge

// For as long as an outage lasts, no query finds more charge than an earlier one did.
pub proof fn charge_never_rises_in_an_outage(
  models: [Model],
  events: [Event],
  earlier: (Size, Stamp),
  later: (Size, Stamp),
) {
  require is_run(models, events), is_in_order(events, earlier, later)
  require every model in models { model.supply.is_lost() }
  claim models[later.0].charge_at(later.1) <= models[earlier.0].charge_at(earlier.1)
  decreases later.0 - earlier.0

  model = models[earlier.0]
  next_time = if earlier.0 == later.0 { later.1 } else { events[earlier.0].at }
  supply.charge_moves_one_way(
    model.supply, earlier.1.steady, next_time.steady, model.collectors.load, model.battery,
  )
  if earlier.0 < later.0 {
    next = models[earlier.0 + 1]
    only_a_reading_adds_charge(model, events[earlier.0], next)
    at = earlier.0 + 1
    soonest = Stamp {
      ..next_time,
      steady: min(next_time.steady, min(later.1.steady, (events.get(at)?.at else later.1).steady)),
    }

    charge_never_rises_in_an_outage(models, events, (at, soonest), later)
  }
}

// In an outage, the charge falls by at least the energy that the load has used since the last
// command, until it's empty. `only_a_reading_adds_charge` then carries that past the next one.
pub proof fn outage_draws_what_the_load_uses(model: Model, now: Stamp) {
  require model.supply.is_lost()

  spec load = model.collectors.load
  spec microjoules = (now.steady - model.supply.updated.steady).micros() * load
  spec drawn = model.charge() - model.charge_at(now)
  claim model.charge_at(now) == 0
    or drawn * model.battery.derated_capacity(load) * 1_000_000 >= microjoules * full
}

// A script that's promised some seconds in an outage has charge for all of them, if nothing
// changes.
pub proof fn charge_outlasts_the_promise(model: Model, now: Stamp, later: Stamp) {
  require model.is_fitted(), model.supply.is_lost(), now.steady <= later.steady
  claim if model.look_up(:runtime, now) is :runtime(runtime)
      and (later.steady - now.steady).micros() < (runtime.unheld else runtime.seconds) * 1_000_000 {
    model.charge_at(later) > 0
  }

  (load, charge) = (model.collectors.load, model.charge_at(now))
  micros = (later.steady - now.steady).micros()
  seconds = model.battery.runtime(load, charge)
  if model.step is some(step) {
    battery.higher_load_runs_no_longer(model.battery, load, step.peak, charge)
  }

  prove if micros < seconds * 1_000_000 {
    (micros + 1) * max(load, 1) * full <= model.battery.derated_capacity(load) * charge * 1_000_000
  }

  supply.charge_lasts(model.supply, now.steady, later.steady, load, model.battery)
}

// Unless it's a reading on mains, no command adds to the charge, or takes from it on mains.
pub proof fn only_a_reading_adds_charge(before: Model, event: Event, after: Model) {
  require identical(before.after(event), some(after))
  claim after.supply.updated.steady >= event.at.steady
  claim if not is_reading_on_mains(before, event) {
    after.charge() <= before.charge_at(event.at)
      and (after.supply.is_lost() or after.charge() == before.charge_at(event.at))
  }
}

// ## Readings

spec fn is_reading_on_mains(before: Model, event: Event) -> Bool {
  event.command is :take_reading(_) and not before.supply.is_lost()
}

// The charge becomes exactly the reading's share of full, unless that would raise it in an outage.
pub proof fn reading_sets_the_charge(before: Model, event: Event, after: Model) {
  require identical(before.after(event), some(after))

  spec earlier = before.charge_at(event.at)
  claim if event.command is :take_reading(percent) {
    if before.supply.is_lost() and percent * full > earlier * 100 {
      after.charge() == earlier
    } else {
      after.charge() * 100 == percent * full
    }
  }
}

// A reading changes neither the capacity, the state of the mains nor an ended outage's row.
pub proof fn reading_changes_nothing_else(before: Model, event: Event, after: Model, now: Stamp) {
  require identical(before.after(event), some(after)), event.command is :take_reading(_)
  claim identical(after.battery, before.battery)
  claim after.supply.is_lost() == before.supply.is_lost()
  claim if before.look_up(:outages, now) returns first
      and after.look_up(:outages, now) returns second {
    first is :outages(earlier)
      and second is :outages(later)
      and later.size == earlier.size
      and every i, row in earlier {
        if row.has_ended { later[i] == row } else { not later[i].has_ended }
      }
  }
}

// ## Capacity

// Only a capacity test raises the capacity at any load. Unless it's a test or a reading on mains,
// no command lengthens the runtime at any hypothetical load at the moment that it's run.
pub proof fn what_raises_a_runtime(before: Model, event: Event, after: Model, load: Watts) {
  require identical(before.after(event), some(after)), event.command is not :record_test(_)

  spec now = event.at
  claim after.battery.derated_capacity(load) <= before.battery.derated_capacity(load)
  claim before.look_up(:runtime_at(load), now) is :runtime_at(earlier, _)
    and after.look_up(:runtime_at(load), now) is :runtime_at(later, _)
    and (later <= earlier or is_reading_on_mains(before, event))

  only_a_reading_adds_charge(before, event, after)
  if not is_reading_on_mains(before, event) {
    battery.less_charge_runs_no_longer(after.battery, load, after.charge(), before.charge_at(now))
  }
}

pub proof fn higher_load_is_told_no_longer(model: Model, lower: Watts, higher: Watts, now: Stamp) {
  require lower <= higher
  claim model.look_up(:runtime_at(lower), now) is :runtime_at(longer, _)
    and model.look_up(:runtime_at(higher), now) is :runtime_at(shorter, _)
    and shorter <= longer

  battery.higher_load_runs_no_longer(model.battery, lower, higher, model.charge_at(now))
}

// The runtime at the present load takes no more energy than the charge would deliver at it.
pub proof fn runtime_has_the_energy(model: Model, now: Stamp) {
  require model.is_fitted()

  spec load = model.collectors.load
  claim if model.look_up(:runtime, now) is :runtime(runtime) {
    runtime.seconds * load * full <= model.battery.derated_capacity(load) * model.charge_at(now)
  }

  if model.step is some(step) {
    battery.higher_load_runs_no_longer(model.battery, load, step.peak, model.charge_at(now))
  }
}

// `unheld` is the hypothetical runtime at the fitted load, and is there just when that's the
// longer. It takes no more energy than the charge would deliver at the present load.
pub proof fn unheld_is_longer_and_has_the_energy(model: Model, now: Stamp) {
  require model.is_fitted()

  spec load = model.collectors.load
  claim if model.look_up(:runtime, now) is :runtime(runtime) {
    model.look_up(:runtime_at(runtime.fitted_load), now) is :runtime_at(at_peak, _)
      and match runtime.unheld {
        some(longer) => longer == at_peak
          and longer > runtime.seconds
          and longer * load * full <= model.battery.derated_capacity(load) * model.charge_at(now)
        none => at_peak == runtime.seconds
      }
  }

  if model.step is some(step) {
    battery.higher_load_runs_no_longer(model.battery, load, step.peak, model.charge_at(now))
  }
}

// STATUS never shows more than the nameplate, or less than is delivered at any load. Only a
// capacity test raises what it shows.
pub proof fn status_shows_the_capacity(
  before: Model,
  event: Event,
  after: Model,
  now: Stamp,
  load: Watts,
) {
  require identical(before.after(event), some(after))
  claim before.look_up(:status, now) is :status(earlier)
    and after.look_up(:status, now) is :status(later)
    and after.battery.derated_capacity(load) <= later.capacity <= later.nameplate
    and (event.command is :record_test(_) or later.capacity <= earlier.capacity)
}

// ## Collectors

// Once a unit has sent a sample that there was room for, and until it's retired, it has a load in
// the total or else is counted as silent. That's so whatever its samples were answered.
pub proof fn no_sender_is_left_out(models: [Model], events: [Event], name: Text, now: Stamp) {
  require is_run(models, events), is_kept(name, models, events)

  spec last = models[events.size]
  claim last.look_up(:status, now) is :status(status)
    and (last.collectors.latest.has(name)
      or (last.collectors.unsampled.has(name) and status.silent > 0))

  sender_stays_known(models, events, name, events.size)
}

// The run starts with a sample from this name that there's room for, and doesn't retire it.
spec fn is_kept(name: Text, models: [Model], events: [Event]) -> Bool {
  events.first() is some(Event { command: :sample(sender, _, _), .. })
    and sender == name
    and models.first() is some(first)
    and first.collectors.has_room_for(name)
    and every event in events { not (event.command is :retire(retired) and retired == name) }
}

proof fn sender_stays_known(models: [Model], events: [Event], name: Text, at: Int) {
  require is_run(models, events), is_kept(name, models, events), 1 <= at < models.size
  claim models[at].collectors.knows(name)
  decreases at

  if at > 1 { sender_stays_known(models, events, name, at - 1) }

  // This is `execute`'s claim, for the last of the commands.
  prove changes_names(events[at - 1].command, models[at - 1].collectors, models[at].collectors)
}

pub proof fn rows_add_up_to_the_status(model: Model, now: Stamp) {
  claim model.look_up(:collectors, now) is :collectors(rows)
    and model.look_up(:status, now) is :status(status)
    and rows.sum(row => row.watts) == status.load
    and rows.size == status.collectors
    and rows.count(row => row.is_silent) == status.silent
}
