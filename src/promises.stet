// The rules as a client sees them: what its queries are told, over any number of commands. They're
// only proved, and none of this file is run.
part of model

// Returns the model after a command, whether or not that was refused. To a proof, the result is
// none if the command ends the process, as by running out of memory.
fn Model.after(self, command: Command) -> Model? {
  var next = copy self
  _ = next.execute(command) catch _ {}
  next
}

// ## A steady load

spec fn Model.is_at_start_of_step(self) -> Bool {
  @step is some(step) and step.starts_at(@collectors.load, @battery, @charge())
}

// A step starts at the first sample, whenever the load jumps, and whenever the runtime rises.
pub proof fn where_steps_start(before: Model, command: Command, after: Model, now: Stamp) {
  require before.is_fitted(), identical(before.after(command), some(after))

  claim if before.step is none and after.collectors.latest.size > 0 { after.is_at_start_of_step() }
  claim if (after.collectors.load - before.collectors.load).abs() > 2 * after.tolerance {
    after.is_at_start_of_step()
  }

  claim if before.look_up(:runtime(now)) is :runtime(earlier)
      and after.look_up(:runtime(now)) is :runtime(later)
      and later.seconds > earlier.seconds {
    after.is_at_start_of_step()
  }
}

// A run is a model, followed by the model after each of some commands.
spec fn is_run(models: [Model], commands: [Command]) -> Bool {
  models.size == commands.size + 1
    and every i, command in commands { identical(models[i].after(command), some(models[i + 1])) }
}

// A step has just started, and the load then stays within the tolerance of a level.
spec fn is_steady(models: [Model], level: Int) -> Bool {
  models.size > 0 and models[0].is_at_start_of_step() and every model in models {
    model.tolerance == models[0].tolerance
      and (model.collectors.load - level).abs() <= model.tolerance
  }
}

// In a steady run, no query is told a longer runtime than an earlier one was.
pub proof fn steady_runtime_never_rises(
  models: [Model],
  commands: [Command],
  level: Int,
  earlier: (Size, Stamp),
  later: (Size, Stamp),
) {
  require is_run(models, commands), is_steady(models, level), earlier.0 <= later.0 < models.size
  claim if models[earlier.0].look_up(:runtime(earlier.1)) is :runtime(first)
      and models[later.0].look_up(:runtime(later.1)) is :runtime(second) {
    second.seconds <= first.seconds
  }

  step_goes_on(models, commands, level, earlier.0, later.0)
}

proof fn step_goes_on(
  models: [Model],
  commands: [Command],
  level: Int,
  earlier: Size,
  later: Size,
) {
  require is_run(models, commands), is_steady(models, level), earlier <= later < models.size
  claim models[earlier].step is some(first)
    and models[later].step is some(second)
    and second.is_around(level, models[0].tolerance)
    and second.runtime <= first.runtime
  decreases later

  if later > 0 {
    step_goes_on(models, commands, level, min(earlier, later - 1), later - 1)

    // This is `execute`'s claim, for the last of the commands.
    prove holds_runtime(models[later - 1], models[later])
  }
}

// ## Capacity

// Unless it's a capacity test, no command lengthens the runtime at any hypothetical load.
pub proof fn only_a_test_raises_a_runtime(
  before: Model,
  command: Command,
  after: Model,
  now: Stamp,
  load: Watts,
) {
  require identical(before.after(command), some(after)), command is not :record_test(_)
  claim after.battery.derated_capacity(load) <= before.battery.derated_capacity(load)
  claim before.look_up(:runtime_at(load, now)) is :runtime_at(earlier, _)
    and after.look_up(:runtime_at(load, now)) is :runtime_at(later, _)
    and later <= earlier
}

pub proof fn higher_load_is_told_no_longer(model: Model, lower: Watts, higher: Watts, now: Stamp) {
  require lower <= higher
  claim model.look_up(:runtime_at(lower, now)) is :runtime_at(longer, _)
    and model.look_up(:runtime_at(higher, now)) is :runtime_at(shorter, _)
    and shorter <= longer

  battery.higher_load_runs_no_longer(model.battery, lower, higher, model.charge_at(now))
}

// The runtime at the present load takes no more energy than the batteries would deliver at it.
pub proof fn runtime_has_the_energy(model: Model, now: Stamp) {
  require model.is_fitted()

  spec load = model.collectors.load
  claim if model.look_up(:runtime(now)) is :runtime(runtime) {
    runtime.seconds * load <= model.battery.derated_capacity(load)
  }
}

// `unheld` is the hypothetical runtime at the fitted load, and is there just when that's the
// longer. It takes no more energy than the batteries would deliver at the present load.
pub proof fn unheld_is_longer_and_has_the_energy(model: Model, now: Stamp) {
  require model.is_fitted()

  spec load = model.collectors.load
  claim if model.look_up(:runtime(now)) is :runtime(runtime) {
    model.look_up(:runtime_at(runtime.fitted_load, now)) is :runtime_at(at_peak, _)
      and match runtime.unheld {
        some(longer) => longer == at_peak
          and longer > runtime.seconds
          and longer * load <= model.battery.derated_capacity(load)
        none => at_peak == runtime.seconds
      }
  }

  if model.step is some(step) {
    battery.higher_load_runs_no_longer(model.battery, load, step.peak, model.charge_at(now))
  }
}

// STATUS never shows more than the nameplate, or less than is delivered at any load. Only a
// capacity test raises what it shows.
pub proof fn status_shows_the_capacity(
  before: Model,
  command: Command,
  after: Model,
  now: Stamp,
  load: Watts,
) {
  require identical(before.after(command), some(after))
  claim before.look_up(:status(now)) is :status(earlier)
    and after.look_up(:status(now)) is :status(later)
    and after.battery.derated_capacity(load) <= later.capacity <= later.nameplate
    and (command is :record_test(_) or later.capacity <= earlier.capacity)
}

// ## Collectors

// Once a unit has sent a sample that there was room for, and until it's retired, it has a load in
// the total or else is counted as silent. That's so whatever its samples were answered.
pub proof fn no_sender_is_left_out(models: [Model], commands: [Command], name: Text, now: Stamp) {
  require is_run(models, commands), is_kept(name, models, commands)

  spec last = models[commands.size]
  claim last.look_up(:status(now)) is :status(status)
    and (last.collectors.latest.has(name)
      or (last.collectors.unsampled.has(name) and status.silent > 0))

  sender_stays_known(models, commands, name, commands.size)
}

// The run starts with a sample from this name that there's room for, and doesn't retire it.
spec fn is_kept(name: Text, models: [Model], commands: [Command]) -> Bool {
  commands.first() is some(:sample(sender, _, _))
    and sender == name
    and models.first() is some(first)
    and first.collectors.has_room_for(name)
    and every command in commands { not (command is :retire(retired) and retired == name) }
}

proof fn sender_stays_known(models: [Model], commands: [Command], name: Text, at: Int) {
  require is_run(models, commands), is_kept(name, models, commands), 1 <= at < models.size
  claim models[at].collectors.knows(name)
  decreases at

  if at > 1 { sender_stays_known(models, commands, name, at - 1) }

  // This is `execute`'s claim, for the last of the commands.
  prove changes_names(commands[at - 1], models[at - 1].collectors, models[at].collectors)
}

pub proof fn rows_add_up_to_the_status(model: Model, now: Stamp) {
  claim model.look_up(:collectors(now.wall)) is :collectors(rows)
    and model.look_up(:status(now)) is :status(status)
    and rows.sum(row => row.watts) == status.load
    and rows.size == status.collectors
    and rows.count(row => row.is_silent) == status.silent
}
