// Small bridges and logs that several modules' tests share.
import ./bridges { Bridge }
import ./closures { History }
import ./description
import ./logs { BridgeLog }
import ./spans

pub const parts = "bridge b\nlights lights\nbarrier gate\nlock bolt\ndeck leaf other\n"

pub const interlocked = """
  bridge b
  lights lights
  barrier gate
  lock bolt
  deck leaf other
  gate lower after lights on + 10s
  bolt unlock after gate lower
  leaf raise after bolt unlock
  other raise after bolt unlock
  bolt lock after leaf lower, other lower
  gate raise after bolt lock
  lights off after gate raise
  """

pub const day_ms = 86_400_000

// Five minutes.
const lost_after_ms = 300_000

// Two hours.
pub const silent_after_ms = 7_200_000

pub fn bridge(text: Str) -> Bridge {
  city = description.parse(text) catch e { panic("line {e.line}: {e.message}") }
  city[0]
}

// Reads a script such as "0 lights on, 10 gate lowering", whose times are in seconds.
pub fn log(bridge: Bridge, script: Str) -> BridgeLog {
  var lines: List<Text> = ["time,bridge,part,event"]
  for entry in script.split(',') {
    [time, part, event] = entry.words().list() else continue
    seconds = time.to_int() else panic("not a time")
    lines.push("{spans.timestamp(seconds * 1000)},b,{part},{event}")
  }

  var reader = logs.FileReader.new(), city_logs = [BridgeLog.new(bridge)]
  for line in lines {
    reader.add_line(line, [bridge], edit city_logs) catch e { panic("{e.message}") }
  }

  logs.join(bridge, city_logs)
}

pub fn history(bridge: Bridge, script: Str) -> History {
  closures.rebuild(bridge, log(bridge, script), lost_after_ms, silent_after_ms)
}

// One whole closure of 200 seconds, which begins at `start`.
pub fn plain_closure(start: Int) -> List<Text> {
  events: List<(Int, Text)> = [
    (0, "lights on"),
    (10, "gate lowering"),
    (20, "gate down"),
    (22, "bolt unlocking"),
    (30, "bolt unlocked"),
    (30, "leaf raising"),
    (80, "leaf up"),
    (120, "leaf lowering"),
    (170, "leaf down"),
    (175, "bolt locking"),
    (183, "bolt locked"),
    (185, "gate raising"),
    (198, "gate up"),
    (200, "lights off"),
  ]
  events.map(((after, event)) => "{start + after} {event}")
}
