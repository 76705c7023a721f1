// Reads controller logs, which are CSV files. README.md gives the format.
import csv
import time
import ./bridges { Bridge, End, Kind }
import ./spans { Instant }

// Lights have no travel, so they `switch` where the other parts `start` and later `arrive`.
pub type Signal = start(End) | arrive(End) | stop | switch(End)

pub data Event { time: Instant, signal: Signal }

// A wind speed in metres a second, or a temperature in degrees Celsius.
pub data Reading { time: Instant, value: F64 }

// A bridge's `own` readings are from the files that have a `part` column, and a `station`'s are
// from all the others.
pub data Sources { own: List<Reading> = [], station: List<Reading> = [] }

// What was logged at one bridge. `events` has a list for each of its parts.
pub data BridgeLog {
  events: List<List<Event>>,
  wind: Sources = Sources {},
  temperature: Sources = Sources {},
}

pub data BadRow { line: Int, message: Text }

// Each is read from the column of its name. No weather on record comes near these limits, so a
// reading beyond them is an instrument's error code.
pub table Measure | least: F64 | most: F64 | noun: Str     | unit: Str | instrument: Str | stem: Str {
  wind            | 0.0        | 150.0     | "wind speed"  | "m/s"     | "wind gauge"    | "wind"
  temperature     | -90.0      | 120.0     | "temperature" | "°C"      | "thermometer"   | "temp"
}

table parse_signal(kind: Kind, word: Str) -> Signal? {
  :lights                    | "on"        => :switch(:river)
  :lights                    | "off"       => :switch(:road)
  :barrier                   | "lowering"  => :start(:river)
  :barrier                   | "down"      => :arrive(:river)
  :barrier                   | "raising"   => :start(:road)
  :barrier                   | "up"        => :arrive(:road)
  :lock                      | "unlocking" => :start(:river)
  :lock                      | "unlocked"  => :arrive(:river)
  :lock                      | "locking"   => :start(:road)
  :lock                      | "locked"    => :arrive(:road)
  :deck                      | "raising"   => :start(:river)
  :deck                      | "up"        => :arrive(:river)
  :deck                      | "lowering"  => :start(:road)
  :deck                      | "down"      => :arrive(:road)
  :barrier or :lock or :deck | "stopped"   => :stop
  _                          | _           => none
}

pub fn BridgeLog.new(bridge: Bridge) -> BridgeLog {
  BridgeLog { events: bridge.parts.map(_ => List<Event>()) }
}

// The times of its first and last events.
fn BridgeLog.period(self) -> (Instant, Instant) {
  times = @events.flat_map(events => events.map(event => event.time))
  (times.min() else 0, times.max() else 0)
}

// Joins what each file has for one bridge, in order of time. Rows that the files share count once.
pub fn join(bridge: Bridge, take files: List<BridgeLog>) -> BridgeLog {
  // If an instant is split between files, the one that began earlier has its first events.
  files.sort_by(file => file.period())

  var log = BridgeLog {
    events: [],
    wind: join_sources(files.map(file => file.wind)),
    temperature: join_sources(files.map(file => file.temperature)),
  }

  for part in 0..bridge.parts.size {
    var rows = List<Row>()
    for file, it in files {
      rows.append(it.events[part].map(event => Row { file, event }))
    }

    log.events.push(in_order(rows))
  }

  log
}

fn join_sources(files: [Sources]) -> Sources {
  Sources {
    own: in_series(files.flat_map(file => file.own)),
    station: in_series(files.flat_map(file => file.station)),
  }
}

// Readings of one time go by value, so that the order of the files doesn't choose between them.
pub fn in_series(take readings: List<Reading>) -> List<Reading> {
  readings.sort_by(reading => (reading.time, reading.value))
  readings
}

data Row { file: Size, event: Event }

// A coarse clock gives several events one time, and then only their place in a file orders them.
fn in_order(take rows: List<Row>) -> List<Event> {
  rows.sort_by_int(row => row.event.time)

  var events = List<Event>()
  for instant in rows.chunks_by(row => row.event.time) {
    var known = List<Event>()
    for of_file in instant.chunks_by(row => row.file) {
      known = interleave(known, without_copies(of_file.map(row => row.event)))
    }

    events.append(known)
  }

  events
}

// One file may be several exports joined together. But an event that comes again after another, as
// in `stopped`, `raising`, `stopped`, happened twice.
fn without_copies(take events: List<Event>) -> List<Event> {
  for size in 1..=events.size / 2 {
    if events.size % size == 0 and events[size..] == events[..events.size - size] {
      events.truncate(size)
      break
    }
  }

  events.dedup()
  events
}

// Keeps the order of both, and has what they share once. Otherwise `earlier` goes first.
fn interleave(earlier: [Event], later: [Event]) -> List<Event> {
  var joined = List<Event>(), earlier_done = 0, later_done = 0
  for at, event in later {
    shared = earlier_done + (earlier[earlier_done..].find(event) else continue)
    joined.extend(earlier[earlier_done..shared])
    joined.extend(later[later_done..at + 1])
    (earlier_done, later_done) = (shared + 1, at + 1)
  }

  joined.extend(earlier[earlier_done..])
  joined.extend(later[later_done..])
  joined
}

// Reads one file, a line at a time, into `logs`, which has an entry for each bridge of `city`.
pub type FileReader { rows: csv.LineReader }

pub fn FileReader.new() -> FileReader { FileReader { rows: csv.named_line_reader(',') } }

pub fn FileReader.add_line(edit self, line: [u8], city: [Bridge], edit logs: [BridgeLog]) {
  var status = @rows.add_line(concat([line, "\n"]))

  // No cell has a line break, so an open quote mustn't swallow the rows after it.
  if @rows.is_mid_row() { status = @rows.end() }
  match status {
    :row => @add_row(city, edit logs)
    :need_input => if not @rows.names.is_empty() { @check_header() }
    :invalid(reason) => fail @bad_row("{reason.message()}")
  }
}

fn FileReader.check_header(self) {
  @require_columns(["time", "bridge"])

  // If a misspelt column were ignored, the weather in it could pass for wear.
  for measure in Measure.all {
    if @rows.names.has(measure.name) { continue }
    for column in @rows.names {
      if column.trim_start().lower_ascii().starts_with(measure.stem) {
        fail @bad_row("the column `{column}` has to be named `{measure.name}`")
      }
    }
  }
}

fn FileReader.add_row(self, city: [Bridge], edit logs: [BridgeLog]) {
  moment =
    time.parse(@cell("time")) else fail @bad_row("expected a time such as 2026-03-01T08:15:00Z")
  name = @cell("bridge")
  index = city.find_where(bridge => bridge.name == name)
    else fail @bad_row("the description has no bridge named `{name}`")
  edit log = logs[index]

  @add_reading(:wind, moment.ms(), edit log.wind)
  @add_reading(:temperature, moment.ms(), edit log.temperature)
  if @is_weather_row(city[index]) { return }

  @require_columns(["part", "event"])
  (part_name, word) = (@cell("part"), @cell("event"))
  part =
    city[index].find_part(part_name) else fail @bad_row("{name} has no part named `{part_name}`")
  kind = city[index].parts[part].kind
  signal =
    parse_signal(kind, word) else fail @bad_row("{part_name} ({kind.name}) has no event `{word}`")
  log.events[part].push(Event { time: moment.ms(), signal })
}

fn FileReader.add_reading(self, measure: Measure, time: Instant, edit sources: Sources) {
  written = @cell(measure.name)
  if written.is_empty() { return }

  reading = Reading { time, value: @parse_value(measure, written) }
  if @rows.names.has("part") { sources.own.push(reading) } else { sources.station.push(reading) }
}

fn FileReader.is_weather_row(self, bridge: Bridge) -> Bool {
  has_weather = @rows.names.has("wind") or @rows.names.has("temperature")
  if not (has_weather and @cell("part").is_empty() and @cell("event").is_empty()) { return false }

  // If another column names a part, this is an event under the wrong header.
  @rows.names.has("part") or @rows.names.all(column => {
    column is "bridge" | "wind" | "temperature" or bridge.find_part(@cell(column)) is none
  })
}

fn FileReader.parse_value(self, measure: Measure, written: Str) -> F64 {
  if written.to_float() is some(value) and measure.least <= value <= measure.most { return value }
  fail @bad_row("expected a {measure.noun} from {measure.least} to {measure.most} {measure.unit}")
}

// A column that the file doesn't have is empty.
fn FileReader.cell(self, column: Str) -> Str { (@rows.get(column) else "").trim() }

fn FileReader.require_columns(self, columns: [Str]) {
  for column in columns {
    if not @rows.names.has(column) { fail @bad_row("the header has no column named `{column}`") }
  }
}

fn FileReader.bad_row(self, take message: Text) -> BadRow { BadRow { line: @rows.line, message } }
