// Starts the model from its saved data, and serves collectors and clients on one port.

// A panic in the model would end the process, so its guards are proved.
must only panic explicitly

import cli
import error
import net
import settings
import system
import tasks
import time
import server/config
import server/listener
import server/state_machine
import ./battery { Datasheet, Percent }
import ./clock { SteadyClock }
import ./model { Event, Model, Oracle, Settings }
import ./peukert { Curve, Exponent, RatedWatts }
import ./refusal { Refusal }
import ./supply { RechargeSeconds, default_recharge_seconds, save_interval }
import ./talk
import ./units { Watts, joules_per_watt_hour, max_watt_hours }

const aging_interval = 10m

type WattHours = Int where 1 <= it <= max_watt_hours

// Says how long the backup batteries would carry the load.
data Options is cli.Cli {
  listen: net.Address,       // where collectors and clients connect
  data: cli.File?,           // the folder for saved data (data by default)
  nameplate_wh: WattHours,   // the batteries' capacity when they were new
  rated_watts: RatedWatts,   // the load at which they deliver that capacity
  installed: time.Date,      // the day on which they were new
  peukert: Exponent = 1.2,   // their Peukert exponent
  yearly_fade: Percent = 4,  // the percentage of the nameplate that they lose each year
  tolerance: Watts = 100,    // how many watts a steady load may vary by, either way

  // how long the batteries take to charge from empty to full
  recharge_seconds: RechargeSeconds = default_recharge_seconds,
}

fn Options.model_settings(self) -> Settings {
  datasheet = Datasheet {
    nameplate: @nameplate_wh * joules_per_watt_hour,
    curve: Curve { rated_watts: @rated_watts, exponent: @peukert },
    installed: @installed,
    yearly_fade: @yearly_fade,
  }

  Settings { datasheet, tolerance: @tolerance, recharge_seconds: @recharge_seconds }
}

// Steady time goes on from where the saved model left off.
fn resume_clock() -> SteadyClock {
  started = Clock.monotonic()
  :steady_time(origin) = state_machine.look_up(Oracle, :steady_time(Clock.now()))
    else panic("each lookup has its own kind of finding")
  SteadyClock { origin, started }
}

// The saved model has the settings of the previous start.
fn configure(model_settings: Settings, steady_clock: SteadyClock) {
  event = Event { command: :configure(model_settings), at: steady_clock.now() }
  _ = state_machine.execute(Oracle, event) catch Refusal(_) { return }
  Log.line("the settings have changed, but only a capacity test can raise the capacity")
}

// If this fails, the next call makes up for it.
fn age_batteries(steady_clock: SteadyClock) {
  now = steady_clock.now()
  _ = state_machine.execute(Oracle, Event { command: :age(time.date(now.wall)), at: now }) catch e {
    Log.line("couldn't age the batteries: {e}")
  }
}

fn keep_aging_batteries(steady_clock: SteadyClock) {
  while tasks.sleep(aging_interval) is :woke { age_batteries(steady_clock) }
}

// A restart then finds the charge as clients last saw it, even if the clock has been set back. If a
// call fails, the next makes up for it.
fn keep_saving_time(steady_clock: SteadyClock) {
  while tasks.sleep(save_interval) is :woke {
    _ = state_machine.execute(Oracle, Event {
      command: :save_time,
      at: steady_clock.now(),
    }) catch _ {}
  }
}

// Without any tokens, nobody is staff.
fn read_staff_tokens() -> config.Tokens {
  if settings.has("STAFF_TOKENS") {
    config.tokens_from_env("STAFF_TOKENS")
  } else {
    config.empty_tokens()
  }
}

// Opening the data saves this start's figures, so a start that can't listen has to end before that.
fn reserve(address: net.Address) {
  {
    config.reserve_port(address.host, address.port)

    // Port 0 can't be reserved, but its host may still be wrong.
    if address.port == 0 { _ = net.listen(address.host, address.port) }
  } catch e {
    Log.line("{e}")
    fail error.other("couldn't listen")
  }
}

fn serve(address: net.Address, staff_tokens: config.Tokens, steady_clock: SteadyClock) {
  has_listened = listener.serve(
    address.host,
    address.port,
    talk.options,
    port => Console.line("listening on {address.line_with_port(port)}"),
    connection => talk.handle_connection(edit connection, staff_tokens, steady_clock),
    talk.send_goodbye,
    background: () => {
      _ = tasks.all(() => keep_aging_batteries(steady_clock), () => keep_saving_time(steady_clock))
    },
  )
  if not has_listened { fail error.other("couldn't listen") }
}

fn main() {
  system.private_file_modes()
  options = cli.read<Options>("oracle")
  staff_tokens = read_staff_tokens()
  reserve(options.listen)
  folder: Path = options.data?.path() else "data"
  with Oracle = state_machine.new() {
    state_machine.run(
      Oracle,
      folder,
      () => Model.new(options.model_settings()),
      execute: Model.handle,
      look_up: Model.find,
      precheck: Model.precheck,
      keys: model.keys,
      serve: () => {
        steady_clock = resume_clock()
        configure(options.model_settings(), steady_clock)
        age_batteries(steady_clock)
        serve(options.listen, staff_tokens, steady_clock)
      },
    )
  }
}
