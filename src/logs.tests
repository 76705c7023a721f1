import ./description

const header = "time,bridge,part,event,wind\n"

fn read_files(files: [Str]) -> BridgeLog {
  city = description.parse("bridge b\nlights lights\ndeck leaf") catch _ { panic("it's valid") }
  var logs = [BridgeLog.new(city[0])]
  for file in files {
    var reader = FileReader.new()
    for line in file.lines() { reader.add_line(line, city, edit logs) }
  }

  logs[0].tidy()
  logs[0]
}

test "files may overlap, come in any order and use any offset" {
  early = "1970-01-01T00:00:01.5Z,b,leaf,raising,\n1970-01-01T00:00:01.5Z,b,leaf,stopped,\n"
  late = "1970-01-01T01:00:09+01:00,b,leaf,lowering,\n"
  expect read_files([header + late + early, header + early]).events[1] == [
    Event { time: 1500, signal: :start(:river) },
    Event { time: 1500, signal: :stop },
    Event { time: 9000, signal: :start(:road) },
  ]
}

test "wind comes beside an event, or in a file of its own" {
  log = read_files([
    "{header}1970-01-01T00:00:02Z,b,lights,on,3.5",
    "wind,bridge,time\n7,b,1970-01-01T00:00:01Z\n,b,1970-01-01T00:00:03Z",
  ])
  expect log.wind.map(reading => (reading.time, reading.speed)) == [(1000, 7.0), (2000, 3.5)]
  expect log.events[0] == [Event { time: 2000, signal: :switch(:river) }]
}

fn refusal(file: Str) -> Text {
  _ = read_files([file]) catch e { return "{e.line}: {e.message}" }
  "accepted"
}

const row = "time,bridge,part,event,wind\n2026-03-01T08:00:00Z"

test refusal {
  "{row},c,leaf,up,"                    => "2: the description has no bridge named `c`"
  "{row},b,gate,up,"                    => "2: b has no part named `gate`"
  "{row},b,,up,"                        => "2: b has no part named ``"
  "{row},b,lights,stopped,"             => "2: lights (lights) has no event `stopped`"
  "{row},b,leaf,up,-1"                  => "2: expected a wind speed from 0 to 150 m/s"
  "{row},b,leaf,up,999"                 => "2: expected a wind speed from 0 to 150 m/s"
  "{row},b,leaf,up,NaN"                 => "2: expected a wind speed from 0 to 150 m/s"
  "{row},b,\"leaf,up,\n"                => "2: a quote isn't closed"
  "time,bridge\n2026-03-01T08:00:00Z,b" => "2: the header has no column named `part`"
}

// Rows for the leaf, from a script such as "1 raising, 1 stopped", whose times are in seconds.
fn leaf_file(script: Str) -> Text {
  header
    + script.split(',')
      .filter_map(entry => {
        [time, word] = entry.words().list() else return none
        "1970-01-01T00:00:{time.pad_start(2, '0')}Z,b,leaf,{word},\n"
      })
      .join("")
}

fn leaf_signals(scripts: [Str]) -> List<Signal> {
  files = scripts.map(script => leaf_file(script))
  read_files(files.map(file => file[..])).events[1].map(event => event.signal)
}

test "a part that's nudged within one second keeps both its stops" {
  expect leaf_signals(["0 raising, 30 stopped, 30 raising, 30 stopped"])
    == [:start(:river), :stop, :start(:river), :stop]
}

test "a second that's split between two files is put together, if the later file comes first" {
  expect leaf_signals(["30 lowering, 59 down", "0 raising, 30 stopped"])
    == [:start(:river), :stop, :start(:road), :arrive(:road)]
}

test "the order of files doesn't choose between two wind readings of one time" {
  (calm, windy) = ("{header}1970-01-01T00:00:00Z,b,,,2", "{header}1970-01-01T00:00:00Z,b,,,9")
  expect read_files([calm, windy]).wind == read_files([windy, calm]).wind
}
