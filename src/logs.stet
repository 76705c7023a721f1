// Reads controller logs, which are CSV files. README.md gives the format.
import csv
import time
import ./bridges { Bridge, End, Kind }
import ./spans { Instant }

// Lights have no travel, so they `switch` where the other parts `start` and later `arrive`.
pub type Signal = start(End) | arrive(End) | stop | switch(End)

pub data Event { time: Instant, signal: Signal }

// `speed` is in metres a second.
pub data WindReading { time: Instant, speed: F64 }

// What was logged at one bridge. `events` has a list for each of its parts.
pub data BridgeLog { events: List<List<Event>>, wind: List<WindReading> = [] }

pub data BadRow { line: Int, message: Text }

// No wind on record comes near this, so a higher reading is an instrument's error code.
const max_wind_speed = 150.0

table parse_signal(kind: Kind, word: Str) -> Signal? {
  :lights                    | "on"        => :switch(:river)
  :lights                    | "off"       => :switch(:road)
  :barrier                   | "lowering"  => :start(:river)
  :barrier                   | "down"      => :arrive(:river)
  :barrier                   | "raising"   => :start(:road)
  :barrier                   | "up"        => :arrive(:road)
  :lock                      | "unlocking" => :start(:river)
  :lock                      | "unlocked"  => :arrive(:river)
  :lock                      | "locking"   => :start(:road)
  :lock                      | "locked"    => :arrive(:road)
  :deck                      | "raising"   => :start(:river)
  :deck                      | "up"        => :arrive(:river)
  :deck                      | "lowering"  => :start(:road)
  :deck                      | "down"      => :arrive(:road)
  :barrier or :lock or :deck | "stopped"   => :stop
  _                          | _           => none
}

pub fn BridgeLog.new(bridge: Bridge) -> BridgeLog {
  BridgeLog { events: bridge.parts.map(_ => List<Event>()) }
}

// Puts everything in order of time, and drops the rows that overlapping files repeat. Events of the
// same instant stay in the order in which they were read.
pub fn BridgeLog.tidy(edit self) {
  for edit events in @events {
    events.sort_by_int(event => event.time)
    events = without_repeats(events)
  }

  @wind.sort_by_int(reading => reading.time)
}

fn without_repeats(events: [Event]) -> List<Event> {
  var kept = List<Event>(), instant_start = 0
  for event in events {
    if kept.last() is some(last) and last.time != event.time { instant_start = kept.size }
    if not kept[instant_start..].has(event) { kept.push(event) }
  }

  kept
}

// Reads one file, a line at a time, into `logs`, which has an entry for each bridge of `city`.
pub type FileReader { rows: csv.LineReader }

pub fn FileReader.new() -> FileReader { FileReader { rows: csv.named_line_reader(',') } }

pub fn FileReader.add_line(edit self, line: [u8], city: [Bridge], edit logs: [BridgeLog]) {
  var status = @rows.add_line(concat([line, "\n"]))

  // No cell has a line break, so an open quote mustn't swallow the rows after it.
  if @rows.is_mid_row() { status = @rows.end() }
  match status {
    :row => @add_row(city, edit logs)
    :need_input => {}
    :invalid(reason) => fail @bad_row("{reason.message()}")
  }
}

fn FileReader.add_row(self, city: [Bridge], edit logs: [BridgeLog]) {
  moment = time.parse(@required_cell("time"))
    else fail @bad_row("expected a time such as 2026-03-01T08:15:00Z")
  name = @required_cell("bridge")
  index = city.find_where(bridge => bridge.name == name)
    else fail @bad_row("the description has no bridge named `{name}`")
  edit log = logs[index]

  wind = @cell("wind")
  if not wind.is_empty() {
    log.wind.push(WindReading { time: moment.ms(), speed: @parse_wind(wind) })
  }

  is_weather_row =
    @rows.names.has("wind") and @cell("part").is_empty() and @cell("event").is_empty()
  if is_weather_row { return }

  (part_name, word) = (@required_cell("part"), @required_cell("event"))
  part =
    city[index].find_part(part_name) else fail @bad_row("{name} has no part named `{part_name}`")
  kind = city[index].parts[part].kind
  signal =
    parse_signal(kind, word) else fail @bad_row("{part_name} ({kind.name}) has no event `{word}`")
  log.events[part].push(Event { time: moment.ms(), signal })
}

fn FileReader.parse_wind(self, written: Str) -> F64 {
  if written.to_float() is some(speed) and 0.0 <= speed <= max_wind_speed { return speed }
  fail @bad_row("expected a wind speed from 0 to {max_wind_speed} m/s")
}

// A column that the file doesn't have is empty.
fn FileReader.cell(self, column: Str) -> Str { (@rows.get(column) else "").trim() }

fn FileReader.required_cell(self, column: Str) -> Str {
  (@rows.get(column) else fail @bad_row("the header has no column named `{column}`")).trim()
}

fn FileReader.bad_row(self, take message: Text) -> BadRow { BadRow { line: @rows.line, message } }
