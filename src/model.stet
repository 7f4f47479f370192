// All that the server knows, and the commands that change it. One task owns the Model, and logs
// each command before it's answered. Commands are run again after a crash, so each carries its own
// time.
import bytes { Bytes }
import time { Date }
import server/state_machine
import ./battery { Battery, Datasheet }
import ./collectors { Collectors, Name, Sample }
import ./refusal { Refusal }
import ./units { Joules, Seconds, Watts }

pub shared port Oracle = state_machine.Machine<Model, Command, Query, Answer, Refusal, Report>

pub type Model { battery: Battery, collectors: Collectors = Collectors.new() }
pub Model is Bytes

pub fn Model.new(datasheet: Datasheet) -> Model { Model { battery: Battery.new(datasheet) } }

pub type Command = sample(name: Name, sample: Sample, now: Moment) | age(today: Date)
pub Command is Bytes

pub type Answer = done | ignored

pub fn Model.execute(edit self, command: Command) -> Answer {
  match command {
    :sample(name, sample, now) => match @collectors.add(name, sample, now) {
      :accepted => :done
      :ignored => :ignored
    }
    :age(today) => {
      @battery.age(today)
      :done
    }
  }
}

pub type Query = runtime_at(Watts) | status(now: Moment)

pub type Report = runtime_at(seconds: Seconds, load: Watts) | status(Status)

pub data Status {
  load: Watts,
  collectors: Size,
  silent: Int,
  ignored: Int,
  capacity: Joules,
  nameplate: Joules,
}

pub fn Model.look_up(self, query: Query) -> Report {
  match query {
    :runtime_at(load) => :runtime_at(@battery.runtime(load), load)
    :status(now) => :status(@status(now))
  }
}

fn Model.status(self, now: Moment) -> Status {
  Status {
    load: @collectors.load,
    collectors: @collectors.latest.size,
    silent: @collectors.count_silent(now),
    ignored: @collectors.ignored,
    capacity: @battery.capacity,
    nameplate: @battery.datasheet.nameplate,
  }
}
