// All that the server knows, and the commands that change it. One task owns the Model, and logs
// each command before it's answered. Commands are run again after a crash, so each carries its own
// time.
import bytes { Bytes }
import server/state_machine
import ./collectors { Collectors, Name, Sample }
import ./refusal { Refusal }
import ./units { Watts }

pub shared port Oracle = state_machine.Machine<Model, Command, Query, Answer, Refusal, Report>

pub type Model { collectors: Collectors = Collectors.new() }
pub Model is Bytes

pub fn Model.new() -> Model { Model {} }

pub type Command = sample(name: Name, sample: Sample, now: Moment)
pub Command is Bytes

pub type Answer = done | ignored

pub fn Model.execute(edit self, command: Command) -> Answer {
  match command {
    :sample(name, sample, now) => match @collectors.add(name, sample, now) {
      :accepted => :done
      :ignored => :ignored
    }
  }
}

pub type Query = status(now: Moment)

pub type Report = status(Status)

pub data Status { load: Watts, collectors: Size, silent: Int, ignored: Int }

pub fn Model.look_up(self, query: Query) -> Report {
  match query {
    :status(now) => :status(@status(now))
  }
}

fn Model.status(self, now: Moment) -> Status {
  Status {
    load: @collectors.load,
    collectors: @collectors.latest.size,
    silent: @collectors.count_silent(now),
    ignored: @collectors.ignored,
  }
}
