// All that the server knows, and the commands that change it. One task owns the Model, and logs
// each command before it's answered. Commands are run again after a crash, so each carries its own
// time.
part command_rules, promises

import bytes { Bytes }
import time { Date }
import server/state_machine
import ./battery { Battery, Datasheet, Test }
import ./clock { Stamp }
import ./collectors { Collectors, Latest, Name, Row, Sample }
import ./fit { Step }
import ./history { History, Page }
import ./refusal { Refusal }
import ./supply {
  PowerStatus, Outage, RechargeSeconds, SecondsAgo, Supply, WholePercent, default_recharge_seconds,
}
import ./units { Charge, Joules, Seconds, Watts, full }

pub shared port Oracle = state_machine.Machine<Model, Event, Lookup, Answer, Refusal, Finding>

pub data Settings is Bytes {
  datasheet: Datasheet,
  tolerance: Watts,
  recharge_seconds: RechargeSeconds = default_recharge_seconds,
}

pub type Model {
  tolerance: Watts,
  battery: Battery,
  collectors: Collectors = Collectors.new(),
  step: Step? = none,  // There's none until the first sample.
  history: History = History.new(),
  supply: Supply = Supply.new(default_recharge_seconds),
}

// `is_saved` writes the versions of the records inside it, so that older ones can be upgraded.
pub Model is Bytes { is_saved = true }

pub fn Model.new(settings: Settings) -> Model {
  claim result.is_fitted() and result.step is none and result.collectors.ignored == 0
  claim result.history.is_sound() and not result.supply.is_lost() and result.charge() == full
  claim result.tolerance == settings.tolerance and result.battery.datasheet == settings.datasheet

  Model {
    tolerance: settings.tolerance,
    battery: Battery.new(settings.datasheet),
    supply: Supply.new(settings.recharge_seconds),
  }
}

fn Model.charge_at(self, now: Stamp) -> Charge {
  @supply.charge_at(now.steady, @collectors.load, @battery)
}

// Returns the charge as of the latest command.
fn Model.charge(self) -> Charge { @charge_at(@supply.updated) }

// The step covers the present load, is no wider than the tolerance allows, and has a runtime that's
// no longer than that load's or its peak's. A new model is fitted, and every command keeps it so.
spec fn Model.is_fitted(self) -> Bool {
  step = @step else return @collectors.latest.size == 0
  step.low <= @collectors.load <= step.peak <= step.low + 2 * @tolerance
    and step.runtime <= @battery.runtime(@collectors.load, @charge())
    and step.runtime <= @battery.runtime(step.peak, @charge())
}

// ## Commands

pub type Command =
  | sample(name: Name, sample: Sample, now: Moment)
  | retire(Name)
  | age(today: Date)
  | record_test(Test)
  | configure(Settings)
  | lose_mains(SecondsAgo)
  | restore_mains
  | save_time  // It only logs its time, for a restart to go on from.
  | take_reading(WholePercent)

pub Command is Bytes

// A command and its time, which is what the log holds.
pub data Event { command: Command, at: Stamp }

pub Event is Bytes {
  version = 2
  is_saved = true

  // The log used to hold bare commands. The batteries were always full then, so any time will do.
  fn upgrade(take old: Command) -> Event {
    Event { command: old, at: Stamp { steady: Moment.epoch(), wall: Moment.epoch() } }
  }
}

pub type Answer = done | ignored | tested(capacity: Joules) | charge(WholePercent) | time_saved

// A query waits for the disk behind every command but `save_time`, which changes no answer. So a
// slow disk doesn't keep a shutdown script waiting just because there's an outage.
pub const keys = state_machine.Keys<Lookup, Answer> { changed_by, read_by }

fn changed_by(answer: Answer) -> List<Text> {
  if answer is :time_saved { [] } else { ["model"] }
}

fn read_by(_lookup: Lookup) -> Text? { "model" }

// A command that's refused here isn't written, so a restart on a full disk can still answer
// queries, and the monitor can repeat itself at no cost.
pub fn Model.precheck(self, event: Event) {
  claim fails == match event.command {
    :configure(settings) => settings.datasheet == @battery.datasheet
      and settings.tolerance == @tolerance
      and settings.recharge_seconds == @supply.recharge_seconds
    :lose_mains(ago) => @collectors.latest.size == 0
      or (@supply.is_lost() and not @supply.would_lengthen_outage(ago, event.at.steady))
    :restore_mains => not @supply.is_lost()
    :save_time => not @supply.is_lost() and @charge() == full
    else => false
  }

  is_unchanged = match event.command {
    :configure(settings) => settings == @settings()
    :lose_mains(ago) =>
      @supply.is_lost() and not @supply.would_lengthen_outage(ago, event.at.steady)
    :restore_mains => not @supply.is_lost()
    :save_time => @supply.power_status(@charge()) is none
    :sample(_, _, _) | :retire(_) | :age(_) | :record_test(_) | :take_reading(_) => false
  }

  if is_unchanged { fail Refusal.unchanged }

  // There's no load yet to draw the outage at. This isn't left to `execute`, which has to accept
  // the outages in an earlier build's log.
  if event.command is :lose_mains(_) and @collectors.latest.is_empty() { fail Refusal.no_samples }
}

fn Model.settings(self) -> Settings {
  Settings {
    datasheet: @battery.datasheet,
    tolerance: @tolerance,
    recharge_seconds: @supply.recharge_seconds,
  }
}

// Lets the time pass until a command, and then runs it.
pub fn Model.handle(edit self, event: Event) -> Answer {
  claim if (old self).is_fitted() { @is_fitted() and holds_runtime(old self, self) }

  @advance(event.at)
  @execute(event.command)
}

fn Model.advance(edit self, now: Stamp) {
  claim identical(self, Model { ..old self, supply: @supply, step: @step })
  claim @supply.is_lost() == (old @supply).is_lost() and @charge() == (old self).charge_at(now)
  claim if (old self).is_fitted() { @is_fitted() and follows_load(old self, self) }
  claim if (old self).is_fitted() and old @step is some(step) {
    @step is some(next)
      and next.low == step.low
      and next.peak == step.peak
      and next.runtime <= step.runtime
  }

  @supply.advance(now, @collectors.load, @battery)

  // The step keeps what the countdown has reached, since the command may lengthen the runtime.
  if @supply.is_lost() { @refit() }
}

// src/command_rules.stet spells out the rules that this claims.
pub fn Model.execute(edit self, command: Command) -> Answer {
  spec answer = if succeeds { some(result) } else { none }
  spec is_taken = succeeds and not command.is_older_sample(old @collectors)

  // Runtime
  claim holds_runtime(old self, self)
  claim if (old self).is_fitted() { @is_fitted() and follows_load(old self, self) }

  // Settings and capacity
  claim keeps_settings(command, old self, self)
  claim keeps_capacity(command, old @battery, @battery)
  claim ages_batteries(command, answer, @battery)
  claim takes_test(command, answer, old @battery, @battery)

  // Mains and the charge
  claim follows_mains(command, old @supply, @supply)
  claim answers_reading(command, answer, @charge())

  // Samples and collectors
  claim ignores_older_sample(command, answer, old self, self)
  claim takes_other_sample(command, answer, old @collectors)
  claim if is_taken { changes_latest(command, old @collectors, @collectors) }
  claim changes_names(command, old @collectors, @collectors)
  claim if (old @history).is_sound() { keeps_history(command, is_taken, old self, self) }

  // Refusals
  claim if fails { is_harmless_refusal(command, old self, self) }

  var reply = Answer.done
  match command {
    :sample(name, sample, now) => {
      if @collectors.add(name, sample, now) is :ignored { return :ignored }
      @history.record(now, @collectors.load)
    }
    :retire(name) => @collectors.retire(name)
    :age(today) => @battery.age(today)
    :record_test(test) => {
      @battery.record_test(test)
      reply = :tested(@battery.capacity)
    }
    :configure(settings) => {
      @battery.set_datasheet(settings.datasheet)
      @tolerance = settings.tolerance
      @supply.set_recharge_seconds(settings.recharge_seconds)
    }
    :lose_mains(ago) => @supply.lose(ago, @collectors.load, @battery)
    :restore_mains => @supply.restore()
    :save_time => return :time_saved
    :take_reading(percent) => {
      @supply.take_reading(percent)
      reply = :charge(supply.percent_of(@charge()))
    }
  }

  @refit()
  reply
}

fn Model.refit(edit self) {
  if @collectors.latest.is_empty() and @step is none { return }
  charge = @charge()
  step = fit.next_step(@step, @collectors.load, @tolerance, @battery, charge)
  proof battery.higher_load_runs_no_longer(@battery, @collectors.load, step.peak, charge)
  @step = step
}

// ## Queries

// What the engine is asked: a client's query, or at a start, where steady time goes on from.
pub type Lookup = query(query: Query, now: Stamp) | steady_time(wall: Moment)
pub type Finding = report(Report) | steady_time(Moment)

pub fn Model.find(self, lookup: Lookup) -> Finding {
  claim if lookup is :query(query, now) {
    result is :report(report) and identical(report, @look_up(query, now))
  }

  match lookup {
    :query(query, now) => :report(@look_up(query, now))
    :steady_time(wall) => :steady_time(@supply.resumes_at(wall))
  }
}

// What a client can ask. Its time is added when it gets its turn (src/talk.stet).
pub type Query =
  | runtime
  | runtime_at(load: Watts)
  | status
  | collectors
  | history(from: Moment, to: Moment)
  | outages

pub type Report =
  | runtime(Runtime)
  | runtime_at(seconds: Seconds, load: Watts)
  | status(Status)
  | collectors(List<Row>)
  | history(Page)
  | outages(List<Outage>)
  | refused(Refusal)

pub data Runtime {
  seconds: Seconds,
  load: Watts,
  fitted_load: Watts,
  silent: Int,
  unheld: Seconds?,  // the runtime at the fitted load, if that has become the longer
  power: PowerStatus?,
}

pub data Status {
  load: Watts,
  collectors: Size,
  silent: Int,
  ignored: Int,
  capacity: Joules,
  nameplate: Joules,
  power: PowerStatus?,
}

pub fn Model.look_up(self, query: Query, now: Stamp) -> Report {
  claim if query is :runtime {
    if @collectors.latest.size > 0 and @step is some(step) {
      result is :runtime(runtime)
        and runtime.seconds == min(step.runtime, @battery.runtime(step.peak, @charge_at(now)))
        and runtime.fitted_load == step.peak
        and runtime.load == @collectors.load
        and runtime.power == @supply.power_status(@charge_at(now))
        and runtime.silent == @collectors.count_silent(now.wall)
    } else {
      result is :refused(:no_samples)
    }
  }

  claim if query is :runtime_at(load) {
    result == :runtime_at(@battery.runtime(load, @charge_at(now)), load)
  }

  claim if query is :status {
    result is :status(status)
      and status.load == @collectors.latest.values().sum(sample => sample.watts)
      and status.collectors == @collectors.latest.size + @collectors.unsampled.size
      and status.silent == @collectors.count_silent(now.wall)
      and status.power == @supply.power_status(@charge_at(now))
      and status.ignored == @collectors.ignored
      and status.capacity == @battery.capacity
      and status.nameplate == @battery.datasheet.nameplate
  }

  claim if query is :collectors {
    result is :collectors(rows) and @collectors.is_listed_by(rows, now.wall)
  }

  claim if query is :history(from, to) and @history.is_sound() {
    result is :history(page) and @history.is_page(page, from, to)
  }

  match query {
    :runtime => :runtime(@runtime(now) else return :refused(:no_samples))
    :runtime_at(load) => :runtime_at(@battery.runtime(load, @charge_at(now)), load)
    :status => :status(@status(now))
    :collectors => :collectors(@collectors.rows(now.wall))
    :history(from, to) => :history(@history.page(from, to))
    :outages => :outages(@supply.outages(now.steady, @collectors.load, @battery))
  }
}

fn Model.runtime(self, now: Stamp) -> Runtime? {
  if @collectors.latest.is_empty() { return none }
  step = try @step
  charge = @charge_at(now)
  at_peak = @battery.runtime(step.peak, charge)
  Runtime {
    seconds: min(step.runtime, at_peak),
    load: @collectors.load,
    fitted_load: step.peak,
    silent: @collectors.count_silent(now.wall),
    unheld: if at_peak > step.runtime { at_peak } else { none },
    power: @supply.power_status(charge),
  }
}

fn Model.status(self, now: Stamp) -> Status {
  Status {
    load: @collectors.load,
    collectors: @collectors.count(),
    silent: @collectors.count_silent(now.wall),
    ignored: @collectors.ignored,
    capacity: @battery.capacity,
    nameplate: @battery.datasheet.nameplate,
    power: @supply.power_status(@charge_at(now)),
  }
}
