// What a command does to the model, rule by rule. `Model.execute` claims each of these, and none of
// this file is run. An `answer` is none if the command was refused.
part of model

// ## Runtime

// If the new load and those of the step so far are all within the tolerance of a level, the step
// goes on and its runtime doesn't rise. So the same holds for any number of commands in a row.
spec fn holds_runtime(before: Model, after: Model) -> Bool {
  step = before.step else return true
  next = after.step else return false
  tolerance = after.tolerance
  every level: Int {
    if step.is_around(level, tolerance) and (after.collectors.load - level).abs() <= tolerance {
      next.is_around(level, tolerance) and next.runtime <= step.runtime
    }
  }
}

// The first step starts at the first sample, and from then on the steps follow the load.
spec fn follows_load(before: Model, after: Model) -> Bool {
  if before.step is none and after.collectors.latest.size == 0 { return after.step is none }
  after.step is some(next)
    and fit.follows(
      before.step,
      next,
      after.collectors.load,
      after.tolerance,
      after.battery,
      after.charge(),
    )
}

// ## Settings and capacity

spec fn keeps_settings(command: Command, before: Model, after: Model) -> Bool {
  if command is :configure(settings) {
    after.tolerance == settings.tolerance and after.battery.datasheet == settings.datasheet
  } else {
    after.tolerance == before.tolerance and after.battery.datasheet == before.battery.datasheet
  }
}

// Only a test raises the capacity. Samples, retirements and readings leave the batteries alone.
spec fn keeps_capacity(command: Command, before: Battery, after: Battery) -> Bool {
  (command is :record_test(_) or battery.has_not_risen(before, after))
    and if command is :sample(_, _, _) | :retire(_) | :take_reading(_) { identical(after, before) }
}

spec fn ages_batteries(command: Command, answer: Answer?, after: Battery) -> Bool {
  if command is :age(today) { answer is not none and after.has_aged_to(today) }
}

// A test is always taken, once the batteries are installed.
spec fn takes_test(command: Command, answer: Answer?, before: Battery, after: Battery) -> Bool {
  :record_test(test) = command else return true
  if test.date < before.datasheet.installed { return answer is none }
  answer == Answer.tested(after.capacity) and after.agrees_with(test)
}

// ## Mains and the charge

// Only the monitor changes the state of the mains.
spec fn follows_mains(command: Command, before: Supply, after: Supply) -> Bool {
  after.is_lost() == match command {
    :lose_mains(_) => true
    :restore_mains => false
    else => before.is_lost()
  }
}

// A reading is always answered with the charge that it leaves, in whole percent, rounded down.
spec fn answers_reading(command: Command, answer: Answer?, charge: Charge) -> Bool {
  if command is :take_reading(_) {
    answer is some(:charge(told)) and told * full <= charge * 100 < (told + 1) * full
  }
}

// ## Samples and collectors

spec fn Command.is_older_sample(self, before: Collectors) -> Bool {
  self is :sample(name, sample, _)
    and before.latest.get(name) is some(last)
    and sample.taken < last.taken
}

// A sample that's older than its collector's last one changes only the count, and nothing else is
// counted or answered as ignored.
spec fn ignores_older_sample(
  command: Command,
  answer: Answer?,
  before: Model,
  after: Model,
) -> Bool {
  is_older = command.is_older_sample(before.collectors)
  is_older == (answer == Answer.ignored)
    and after.collectors.ignored == before.collectors.ignored + (if is_older { 1 } else { 0 })
    and if is_older { changes_only_names_and_count(before, after) }
}

// Any other is taken, if its clock is near enough and there's room for its collector.
spec fn takes_other_sample(command: Command, answer: Answer?, before: Collectors) -> Bool {
  if command is :sample(name, sample, now) and not command.is_older_sample(before) {
    (answer is none) == (sample.taken > now + 5m or not before.has_room_for(name))
  }
}

// A sample replaces its own collector's and a retirement removes it. The others' stay as they were.
spec fn changes_latest(command: Command, before: Collectors, after: Collectors) -> Bool {
  every name: Text {
    match command {
      :sample(sender, sample, now) if sender == name => {
        after.latest.get(name) == Latest.new(sample, now)
      }
      :retire(retired) if retired == name => not after.latest.has(name)
      else => after.latest.get(name) == before.latest.get(name)
    }
  }
}

// A sample makes its sender a collector if there's room, whatever it's answered. Only a retirement
// ends that.
spec fn changes_names(command: Command, before: Collectors, after: Collectors) -> Bool {
  every name: Text {
    match command {
      :sample(sender, _, _) if sender == name => after.knows(name) == before.has_room_for(name)
      :retire(retired) if retired == name => not after.knows(name)
      else => after.knows(name) == before.knows(name)
    }
  }
}

// The history gets the new total load for each sample that's taken, and nothing else changes it.
spec fn keeps_history(command: Command, is_taken: Bool, before: Model, after: Model) -> Bool {
  after.history.is_sound()
    and if is_taken and command is :sample(_, _, now) {
      history.records(before.history, after.history, now, after.collectors.load)
    } else {
      identical(after.history, before.history)
    }
}

// ## Refusals

// A refusal changes nothing, except that it may add a collector that has no sample.
spec fn is_harmless_refusal(command: Command, before: Model, after: Model) -> Bool {
  is_newcomer = command is :sample(name, _, _)
    and not before.collectors.knows(name)
    and before.collectors.has_room_for(name)
  if is_newcomer { changes_only_names_and_count(before, after) } else { identical(after, before) }
}

// Nothing outside the collectors has changed, and nor has any of their samples.
spec fn changes_only_names_and_count(before: Model, after: Model) -> Bool {
  identical(after.collectors.latest, before.collectors.latest)
    and identical(after, Model { ..before, collectors: after.collectors })
}
