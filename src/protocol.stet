// Reads request lines and writes replies. README.md describes the protocol.
import time
import ./battery { Test, TestSeconds, TestWatts }
import ./collectors { Name, Row, Sample }
import ./history { Page }
import ./model { Answer, Command, Query, Report, Runtime, Status }
import ./supply { PowerStatus, Outage, SecondsAgo, WholePercent }
import ./units { CollectorWatts, Watts, joules_per_watt_hour }

pub type Request =
  | command(Command)
  | staff_command(Command)
  | query(Query)
  | sign_in(token: Text)
  | bad_argument  // It begins as a request does, and the rest is wrong.
  | unknown       // The client may be speaking some other protocol.

// `now` is when the line arrived, by the server's clock. It dates a sample or a capacity test.
pub fn parse(line: [u8], now: Moment) -> Request {
  // A sample is the only command that doesn't need staff, and it's judged by the server's clock.
  claim if result is :command(command) { command is :sample(_, _, received) and received == now }

  claim if result is :staff_command(:record_test(test)) { test.date == time.date(now) }

  text = line.utf8() else return :unknown
  words = text.words().list()
  request: Request? = match words {
    ["SAMPLE", ..] => parse_sample(words[1..], now)
    ["RUNTIME"] => :query(:runtime)
    ["RUNTIME", ..] => parse_runtime_at(words[1..])
    ["STATUS"] => :query(:status)
    ["COLLECTORS"] => :query(:collectors)
    ["HISTORY", ..] => parse_history(words[1..])
    ["OUTAGES"] => :query(:outages)
    ["STAFF", token] => :sign_in(token)
    ["TEST", ..] => parse_test(words[1..], now)
    ["MAINS", ..] => parse_mains(words[1..])
    ["CHARGE", ..] => parse_charge(words[1..])
    ["RETIRE", name] => Name.of(name).map(valid => Request.staff_command(:retire(valid)))
    ["STATUS", ..] | ["COLLECTORS", ..] | ["OUTAGES", ..] | ["STAFF", ..] | ["RETIRE", ..] => none
    else => :unknown
  }

  request else :bad_argument
}

fn parse_sample(arguments: [Str], now: Moment) -> Request? {
  [name, taken, watts] = arguments else return none
  sample = Sample {
    taken: try time.parse(taken),
    watts: try CollectorWatts.of(try watts.parse_digits(10)),
  }

  :command(:sample(try Name.of(name), sample, now))
}

fn parse_runtime_at(arguments: [Str]) -> Request? {
  [watts] = arguments else return none
  :query(:runtime_at(try Watts.of(try watts.parse_digits(10))))
}

fn parse_history(arguments: [Str]) -> Request? {
  [from, to] = arguments else return none
  :query(:history(try time.parse(from), try time.parse(to)))
}

fn parse_test(arguments: [Str], now: Moment) -> Request? {
  [watts, seconds] = arguments else return none
  test = Test {
    date: time.date(now),
    watts: try TestWatts.of(try watts.parse_digits(10)),
    seconds: try TestSeconds.of(try seconds.parse_digits(10)),
  }

  :staff_command(:record_test(test))
}

fn parse_mains(arguments: [Str]) -> Request? {
  match arguments {
    ["lost"] => :staff_command(:lose_mains(0))
    ["lost", ago] => :staff_command(:lose_mains(try SecondsAgo.of(try ago.parse_digits(10))))
    ["back"] => :staff_command(:restore_mains)
    else => none
  }
}

fn parse_charge(arguments: [Str]) -> Request? {
  [percent] = arguments else return none
  :staff_command(:take_reading(try WholePercent.of(try percent.parse_digits(10))))
}

pub fn format_answer(answer: Answer) -> Text {
  claim (result == "OK ignored\n") == (answer is :ignored)
  claim if answer is :tested(joules) { result == "OK capacity_wh={joules / 3600}\n" }
  claim if answer is :charge(percent) { result == "OK charge={percent}\n" }

  match answer {
    :done | :time_saved => "OK\n"
    :ignored => "OK ignored\n"
    :tested(capacity) => "OK capacity_wh={capacity / joules_per_watt_hour}\n"
    :charge(percent) => "OK charge={percent}\n"
  }
}

pub fn format_report(report: Report) -> Text {
  // Each of the model's figures is sent under its own name, as README.md shows.
  claim if report is :runtime(runtime) {
    result
      == "OK seconds={runtime.seconds} load={runtime.load}"
        + " fitted_load={runtime.fitted_load} silent={runtime.silent}"
        + (if runtime.unheld is some(longer) { " unheld={longer}" } else { "" })
        + "{format_power(runtime.power)}\n"
  }

  claim if report is :runtime_at(seconds, load) { result == "OK seconds={seconds} load={load}\n" }
  claim if report is :status(status) {
    result
      == "OK load={status.load} collectors={status.collectors} silent={status.silent}"
        + " ignored={status.ignored} capacity_wh={status.capacity / 3600}"
        + " nameplate_wh={status.nameplate / 3600}{format_power(status.power)}\n"
  }

  match report {
    :runtime(runtime) => format_runtime(runtime)
    :runtime_at(seconds, load) => "OK seconds={seconds} load={load}\n"
    :status(status) => format_status(status)
    :collectors(rows) => format_collectors(rows)
    :history(page) => format_history(page)
    :outages(outages) => format_outages(outages)
    :refused(refusal) => format_error(refusal.name)
  }
}

fn format_runtime(runtime: Runtime) -> Text {
  var reply = "OK seconds={runtime.seconds} load={runtime.load}"
  reply.add(" fitted_load={runtime.fitted_load} silent={runtime.silent}")
  if runtime.unheld is some(longer) { reply.add(" unheld={longer}") }
  reply.add("{format_power(runtime.power)}\n")
  reply
}

fn format_status(status: Status) -> Text {
  var reply = "OK load={status.load} collectors={status.collectors}"
  reply.add(" silent={status.silent} ignored={status.ignored}")
  reply.add(" capacity_wh={status.capacity / joules_per_watt_hour}")
  reply.add(" nameplate_wh={status.nameplate / joules_per_watt_hour}")
  reply.add("{format_power(status.power)}\n")
  reply
}

fn format_power(power: PowerStatus?) -> Text {
  claim result == match power {
    some(PowerStatus { is_lost: true, percent }) => " mains=lost charge={percent}"
    some(PowerStatus { is_lost: false, percent }) => " mains=back charge={percent}"
    none => ""
  }

  shown = power else return ""
  " mains={if shown.is_lost { "lost" } else { "back" }} charge={shown.percent}"
}

fn format_collectors(rows: [Row]) -> Text {
  var reply = "OK rows={rows.size}\n"
  for row in rows {
    taken = row.taken.map(moment => time.format_ms(moment)) else "never"
    reply.add("{row.name} watts={row.watts} taken={taken} silent={Int(row.is_silent)}\n")
  }

  reply
}

fn format_history(page: Page) -> Text {
  var reply = "OK rows={page.rows.size}"
  if page.next is some(start) { reply.add(" next={start}") }
  reply.add("\n")
  for row in page.rows {
    reply.add("{row.start} low={row.low} mean={row.mean} peak={row.peak} samples={row.samples}\n")
  }

  reply
}

fn format_outages(outages: [Outage]) -> Text {
  var reply = "OK rows={outages.size}\n"
  for outage in outages {
    figures = "seconds={outage.length.seconds()} charge={outage.percent}"
    reply.add("{time.format_ms(outage.began)} {figures} ended={Int(outage.has_ended)}\n")
  }

  reply
}

pub fn format_error(word: Str) -> Text { "ERR {word}\n" }
