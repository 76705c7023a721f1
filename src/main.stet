// The command line: reads the files that it names, and prints what was asked for.
import cli
import io
import system
import time
import ./bridges { Bridge }
import ./closures { Closure, Fault, History }
import ./comparison
import ./description
import ./gauge { Readings }
import ./listing
import ./logs { BridgeLog }
import ./report { Study }
import ./spans { Instant, Span }

// Rebuilds drawbridge openings from controller logs, and finds the movements that are slowing down.
type Command =
  | report(Input, Judging, Columns)  // name the movements that are slowing down
  | closures(Input, Columns)  // list each road closure, with what its time went on
  | steps(Input)  // chart the movements of each closure
  | check(Input)  // list missing log lines, stuck gauges, and movements that didn't wait

data Input {
  description: cli.File,        // the bridges' parts, and which movements wait for which
  logs: LogFiles,               // CSV files of events and weather, or - for standard input
  bridge: Text?,                // only this bridge
  from: time.Date?,             // only from this day on, in UTC
  to: time.Date?,               // only up to and including this day
  lost_after: Patience = 5m,    // a movement that goes on for longer has lost its end
  silent_after: Patience = 2h,  // a closure with no event for longer is in doubt
}

data Judging {
  threshold: Percent = 3.0,  // the least slowing that matters, in percent
  rough_wind: Bool,          // only name what twice the allowance for wind can't explain
}

data Columns {
  by_kind: Bool,  // split machinery into delays, barriers, locks and decks; overlaps count once
}

type Percent = F64 where it > 0.0, "must be more than zero"
type LogFiles = List<cli.FileOrDash> where it.size > 0
type Patience = Duration where it >= 1ms, "must be more than zero"

Command is cli.Cli
Columns is cli.Cli
Judging is cli.Cli { threshold as "--threshold PERCENT" }

Input is cli.Cli {
  description as "DESCRIPTION"
  logs as "LOG"
  bridge as "--bridge NAME"
  from as "--from DATE"
  to as "--to DATE"
}

// A bridge, with as much of its history as the command line asks for.
data Subject { bridge: Bridge, history: History, wind: Readings, temperature: Readings }

data Output { text: Text, exit_code: u8 = 0 }

type BadInput { message: Text }

fn read_description(file: cli.File) -> List<Bridge> {
  text = io.read_text(file.path()) catch e { fail BadInput { message: e.unquoted() } }
  description.parse(text) catch e {
    fail BadInput { message: "{file.text()}:{e.line}: {e.message}" }
  }
}

fn read_logs(files: [cli.FileOrDash], city: [Bridge]) -> List<BridgeLog> {
  var by_bridge = city.map(_ => List<BridgeLog>())
  for file in files {
    var reader = logs.FileReader.new(), city_logs = city.map(bridge => BridgeLog.new(bridge))
    io.reader_or_stdin(file.path())
        .each_line(line => reader.add_line(line, city, edit city_logs)) catch e {
      fail match e {
        logs.BadRow(row) => BadInput { message: "{file.text()}:{row.line}: {row.message}" }
        io.Error(reason) => BadInput { message: reason.unquoted() }
      }
    }

    for index, log in take city_logs { by_bridge[index].push(log) }
  }

  var joined = List<BridgeLog>()
  for index, of_bridge in take by_bridge { joined.push(logs.join(city[index], of_bridge)) }
  joined
}

fn Input.touches(self, span: Span) -> Bool {
  if @from is some(first) and Moment.from_ms(span.end) < first.start_of_day() { return false }
  @to is not some(last) or Moment.from_ms(span.start) < last.start_of_day() + 24h
}

fn Input.includes(self, instant: Instant) -> Bool {
  @touches(Span { start: instant, end: instant })
}

// Whether the fault lies among these closures, which are in order.
fn concerns(fault: Fault, chosen: [Closure]) -> Bool {
  first = chosen.first() else return false
  last = chosen[chosen.size - 1]
  fault.span.touches(Span { start: first.span.start, end: last.span.end })
}

// Dates select from the finished closures, so that one which spans midnight stays whole.
fn load(input: Input) -> List<Subject> {
  if input.from is some(first) and input.to is some(last) and first > last {
    fail BadInput { message: "--from is after --to" }
  }

  city = read_description(input.description)
  if input.bridge is some(name) and not city.any(bridge => bridge.name == name) {
    fail BadInput { message: "the description has no bridge named `{name}`" }
  }

  var subjects = List<Subject>()
  for index, log in read_logs(input.logs, city) {
    bridge = city[index]
    if input.bridge is some(name) and name != bridge.name { continue }

    var history = closures.rebuild(bridge, log, input.lost_after.ms(), input.silent_after.ms())
    history.closures.retain(closure => input.includes(closure.began()))
    history.in_traffic.retain(movement => input.includes(movement.span.start))
    history.faults.retain(fault => input.includes(fault.time) or concerns(fault, history.closures))

    // A stuck gauge is listed among the faults, but belongs to no closure.
    (wind, temperature) = (gauge.pool(log.wind, :wind), gauge.pool(log.temperature, :temperature))
    history.faults.extend(
      (wind.stuck + temperature.stuck).filter(fault => input.touches(fault.span))
    )
    history.faults.sort_by_int(fault => fault.time)
    subjects.push(Subject { bridge, history, wind, temperature })
  }

  subjects
}

fn study(subject: Subject, judging: Judging) -> Study {
  threshold = judging.threshold / 100.0
  var comparisons = comparison.compare(
    subject.bridge, subject.history, subject.wind, subject.temperature, threshold,
  )
  if judging.rough_wind {
    for edit compared in comparisons { compared.trend.judgement.take_wind_as_rough() }
  }

  Study {
    bridge: subject.bridge,
    history: subject.history,
    comparisons,
    has_thermometer: subject.temperature.has_any(),
  }
}

fn run(command: Command) -> Output {
  match command {
    :report(input, judging, columns) => {
      Output { text: report.text(load(input).map(it => study(it, judging)), columns.by_kind) }
    }
    :closures(input, columns) => {
      sections = load(input)
        .map(it => listing.closure_table(it.bridge, it.history.closures, columns.by_kind))
      Output { text: sections.join("\n") }
    }
    :steps(input) => {
      sections = load(input).map(it => listing.closure_charts(it.bridge, it.history.closures))
      Output { text: sections.join("\n") }
    }
    :check(input) => {
      subjects = load(input)
      Output {
        text: subjects.map(it => listing.fault_table(it.bridge, it.history.faults)).join("\n"),
        exit_code: if subjects.all(it => it.history.faults.is_empty()) { 0 } else { 1 },
      }
    }
  }
}

fn report_error(exit_code: u8, message: Str) -> u8 {
  io.report(exit_code, "drawbridge: {system.unquoted_line(message)}")
}

fn main() -> u8 {
  command = cli.read<Command>("drawbridge") catch e { return cli.report(e) }
  output = run(command) catch e { return report_error(2, e.message) }
  io.with_stdout(add => add(output.text)) catch e {
    return report_error(3, "the output is incomplete: {e}")
  }

  output.exit_code
}
