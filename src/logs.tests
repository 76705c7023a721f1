import ./description

const header = "time,bridge,part,event,wind\n"

fn read_files(files: [Str]) -> BridgeLog {
  city = description.parse("bridge b\nlights lights\ndeck leaf") catch _ { panic("it's valid") }
  var all = List<BridgeLog>()
  for file in files {
    var reader = FileReader.new(), logs = [BridgeLog.new(city[0])]
    for line in file.lines() { reader.add_line(line, city, edit logs) }
    all.push(logs[0])
  }

  join(city[0], all)
}

test "files may overlap, come in any order and use any offset" {
  early = "1970-01-01T00:00:01.5Z,b,leaf,raising,\n1970-01-01T00:00:01.5Z,b,leaf,stopped,\n"
  late = "1970-01-01T01:00:09+01:00,b,leaf,lowering,\n"
  expect read_files([header + late + early, header + early]).events[1] == [
    Event { time: 1500, signal: :start(:river) },
    Event { time: 1500, signal: :stop },
    Event { time: 9000, signal: :start(:road) },
  ]
}

test "wind comes beside an event, or in a file of its own" {
  log = read_files([
    "{header}1970-01-01T00:00:02Z,b,lights,on,3.5",
    "wind,bridge,time\n7,b,1970-01-01T00:00:01Z\n,b,1970-01-01T00:00:03Z",
  ])
  expect log.wind == Sources {
    own: [Reading { time: 2000, value: 3.5 }],
    station: [Reading { time: 1000, value: 7.0 }],
  }

  expect log.events[0] == [Event { time: 2000, signal: :switch(:river) }]
}

test "temperature comes beside an event or in a file of its own, with or without wind" {
  log = read_files([
    "time,bridge,part,event,temperature\n1970-01-01T00:00:02Z,b,lights,on,-3.5",
    "time,bridge,part,event,temperature\n1970-01-01T00:00:01Z,b,,,0",
    "time,bridge,temperature\n1970-01-01T00:00:04Z,b,120\n1970-01-01T00:00:05Z,b,",
    "time,bridge,wind,temperature\n1970-01-01T00:00:03Z,b,7,-90",
  ])
  expect log.temperature.own.map(it => (it.time, it.value)) == [(1000, 0.0), (2000, -3.5)]
  expect log.temperature.station.map(it => (it.time, it.value)) == [(3000, -90.0), (4000, 120.0)]
  expect log.wind == Sources { station: [Reading { time: 3000, value: 7.0 }] }
}

fn refusal(file: Str) -> Text {
  _ = read_files([file]) catch e { return "{e.line}: {e.message}" }
  "accepted"
}

const row = "time,bridge,part,event,wind\n2026-03-01T08:00:00Z"

test refusal {
  "{row},c,leaf,up,"                    => "2: the description has no bridge named `c`"
  "{row},b,gate,up,"                    => "2: b has no part named `gate`"
  "{row},b,,up,"                        => "2: b has no part named ``"
  "{row},b,lights,stopped,"             => "2: lights (lights) has no event `stopped`"
  "{row},b,leaf,up,-1"                  => "2: expected a wind speed from 0 to 150 m/s"
  "{row},b,leaf,up,999"                 => "2: expected a wind speed from 0 to 150 m/s"
  "{row},b,leaf,up,NaN"                 => "2: expected a wind speed from 0 to 150 m/s"
  "{row},b,\"leaf,up,\n"                => "2: a quote isn't closed"
  "time,bridge\n2026-03-01T08:00:00Z,b" => "2: the header has no column named `part`"
}

test "a temperature has to be a number from -90 to 120" {
  written = each("-90.1", "120.1", "NaN", "inf", "4 C")
  expect refusal("time,bridge,temperature\n2026-03-01T08:00:00Z,b,{written}")
    == "2: expected a temperature from -90 to 120 °C"
}

// Rows for the leaf, from a script such as "1 raising, 1 stopped", whose times are in seconds.
fn leaf_file(script: Str) -> Text {
  header
    + script.split(',')
      .filter_map(entry => {
        [time, word] = entry.words().list() else return none
        "1970-01-01T00:00:{time.pad_start(2, '0')}Z,b,leaf,{word},\n"
      })
      .join("")
}

fn leaf_signals(scripts: [Str]) -> List<Signal> {
  files = scripts.map(script => leaf_file(script))
  read_files(files.map(file => file[..])).events[1].map(event => event.signal)
}

test "a part that's nudged within one second keeps both its stops" {
  expect leaf_signals(["0 raising, 30 stopped, 30 raising, 30 stopped"])
    == [:start(:river), :stop, :start(:river), :stop]
}

test "a second that's split between two files is put together, if the later file comes first" {
  expect leaf_signals(["30 lowering, 59 down", "0 raising, 30 stopped"])
    == [:start(:river), :stop, :start(:road), :arrive(:road)]
}

test "the order of files doesn't choose between two wind readings of one time" {
  (calm, windy) = ("{header}1970-01-01T00:00:00Z,b,,,2", "{header}1970-01-01T00:00:00Z,b,,,9")
  expect read_files([calm, windy]).wind == read_files([windy, calm]).wind
}

type Choice = Int where 0 <= it <= 2

table next_word(last: Str, choice: Choice) -> Str {
  "raising"               | 0 => "up"
  "raising"               | 1 => "lowering"
  "lowering"              | 0 => "down"
  "lowering"              | 1 => "raising"
  "raising" or "lowering" | _ => "stopped"
  "up"                    | _ => "lowering"
  "stopped"               | 0 => "lowering"
  _                       | _ => "raising"
}

// What a sound leaf might log. A second has up to three rows, since four could be two written
// twice.
fn leaf_rows(moves: [(Bool, Choice)]) -> List<(Int, Text)> {
  var rows: List<(Int, Text)> = [(0, "raising")]
  for (is_later, choice) in moves.first_items(50) + [(true, 0)] {
    (time, last) = rows[rows.size - 1]
    is_full = time == 0 or rows.count(it => it.0 == time) == 3
    rows.push((if is_later or is_full { time + 1 } else { time }, next_word(last, choice)))
  }

  rows
}

fn script_of(rows: [(Int, Text)]) -> Text { rows.map(((time, word)) => "{time} {word}").join(",") }

fn signals_of(rows: [(Int, Text)]) -> List<Signal> {
  rows.map(((_, word)) => parse_signal(:deck, word) else panic("not an event"))
}

test "a log is read as it was written, even if it's given twice" (moves: List<(Bool, Choice)>) {
  rows = leaf_rows(moves)
  script = script_of(rows)
  expect leaf_signals([script]) == signals_of(rows)
  expect leaf_signals([script, script]) == signals_of(rows)
  expect leaf_signals(["{script},{script}"]) == signals_of(rows)
}

test "a log is read as it was written, however it's cut into overlapping files" (
  moves: List<(Bool, Choice)>,
  picks: [u8; 4],
) {
  rows = leaf_rows(moves)

  // Nothing could tell an overlap from an event that happened again in the second of the cut.
  cuts = List.filled_by(rows.size - 1, at => at + 1).filter(at => {
    second = rows.filter(it => it.0 == rows[at].0)
    rows[at - 1].0 != rows[at].0 or Set.of(second).size == second.size
  })

  places = picks.map(pick => cuts[Int(pick) % cuts.size])
  (halves, extract) = (places[..2].sorted(), places[2..].sorted())
  files = [
    script_of(rows[..halves[1]]),
    script_of(rows[halves[0]..]),
    script_of(rows[extract[0]..extract[1]]),
  ]
  for first in 0..3 {
    for step in [1, 2] {
      given = List.filled_by(3, at => files[(first + at * step) % 3][..])
      expect leaf_signals(given) == signals_of(rows)
    }
  }
}

test "whatever its header, a file's event is either read or refused" {
  names = [
    each("time", "when"),
    each("bridge", "site"),
    each("part", "Part", " part", "device"),
    each("event", "state"),
    each("wind", "temperature", "gust"),
  ]
  top = each("{names.join(",")}\n", "")
  log = read_files(["{top}1970-01-01T00:00:00Z,b,leaf,up,{each("", "3")}"]) catch _ { return }
  expect log.events[1] == [Event { time: 0, signal: :arrive(:river) }]
}

test "however a column of readings is headed, they're either read or refused" {
  measure = each(Measure.all)
  word = each(measure.name, measure.name[..4])
  spelling = each(word.upper_ascii(), word[..1].upper_ascii() + word[1..], word.lower_ascii())
  column = "{each("", " ", "  ")}{spelling}{each("", " ", "_1", " (roof)")}"
  other = if measure is :wind { "temperature" } else { "wind" }
  (columns, cells) = each(("part,event", "leaf,up"), (other, "5"), ("part,event,{other}", ",,5"))
  file = "time,bridge,{columns},{column}\n1970-01-01T00:00:00Z,b,{cells},7"

  if column == measure.name {
    log = read_files([file])
    sources = if measure is :wind { log.wind } else { log.temperature }
    expect sources.own + sources.station == [Reading { time: 0, value: 7.0 }]
  } else {
    expect refusal(file) == "1: the column `{column}` has to be named `{measure.name}`"
  }
}

test "a column whose name only has `wind` or `temp` further on is ignored" {
  column = each("attempt", "headwind", "air temperature", "tem", "win")
  expect refusal("time,bridge,part,event,{column}\n1970-01-01T00:00:00Z,b,leaf,up,7") == "accepted"
}

test "a weather file may have other columns, and a bridge may share its name with a part" {
  city = description.parse("bridge b\ndeck b") catch _ { panic("it's valid") }
  var reader = FileReader.new(), logs = [BridgeLog.new(city[0])]
  for line in ["time,bridge,wind,direction", "1970-01-01T00:00:00Z,b,7,NW"] {
    reader.add_line(line, city, edit logs)
  }

  expect logs[0].wind.station == [Reading { time: 0, value: 7.0 }]
}
