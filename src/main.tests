// These tests run the real main on a simulated machine.
import server/scenarios { CommandResult, run_command, write_file }
import ./mill { Lift }
import ./tool { found_faults, morning, printed, refused, with_tool }

const quay = "bridge quay\nlights lights\ndeck north south\n"

test "closures lists a plain lift, a partial lift and a reopening" with scenarios {
  with_tool(() => {
    expect run_command("closures harbour.txt morning.csv") == printed("""
      harbour: 3 closures
        began (UTC)          closed  machinery  operator  boat  lifts
        2026-03-02 07:30:00    4:46       2:59      0:13  1:34  full
        2026-03-02 09:00:00    2:51       1:52      0:14  0:45  partial
        2026-03-02 11:15:00    6:56       3:53      0:13  2:50  full + full
      """)
  })
}

test "a closure with a missing line has no times, and check says why" with scenarios {
  with_tool(() => {
    expect run_command("check harbour.txt morning.csv") == printed("harbour: 0 faults")

    write_file("lost.csv", morning.replace("2026-03-02T09:00:40Z,harbour,north-deck,raising,", ""))
    why = "north-deck finished a movement whose start isn't logged"
    expect run_command("closures harbour.txt lost.csv").stdout
      .contains("09:00:00       ?          ?         ?     ?  in doubt: {why}\n")

    checked = run_command("check harbour.txt lost.csv")
    expect checked.exit_code == 1
    expect checked.stdout.starts_with("harbour: 2 faults\n  2026-03-02 09:01:10  {why}\n")
  })
}

test "a bridge and days can be chosen, and a closure belongs to the day it began" with scenarios {
  with_tool(() => {
    write_file("city.txt", "bridge a\nlights l\nbridge b\nlights l\n")
    write_file(
      "log.csv",
      "time,bridge,part,event\n2026-03-01T23:59:59Z,a,l,on\n2026-03-02T00:01:00Z,a,l,off",
    )
    expect run_command("closures city.txt log.csv --from 2026-03-01 --to 2026-03-01") == printed("""
      a: 1 closure
        began (UTC)          closed  machinery  operator  boat  lifts
        2026-03-01 23:59:59    1:01       0:00      1:01  0:00  none

      b: 0 closures
      """)
    expect run_command("closures city.txt log.csv --bridge a --from 2026-03-02")
      == printed("a: 0 closures")
    expect run_command("closures city.txt log.csv --bridge a --to 2026-02-28")
      == printed("a: 0 closures")
  })
}

test "a chosen day's closures keep their faults, even if those showed on another day"
    with scenarios {
  with_tool(() => {
    write_file("city.txt", "bridge a\nlights l\n")
    rows = ["01T23:00:00Z,a,l,on", "02T08:00:00Z,a,l,on", "02T08:05:00Z,a,l,off"]
    write_file("log.csv", "time,bridge,part,event\n" + rows.map(row => "2026-03-{row}\n").join(""))
    expect run_command("closures city.txt log.csv --to 2026-03-01").stdout.contains("in doubt")
    expect run_command("check city.txt log.csv --to 2026-03-01").exit_code == 1
    expect run_command("check city.txt log.csv --to 2026-02-28") == printed("a: 0 faults")
  })
}

test "bad input is refused, with its file and line" with scenarios {
  with_tool(() => {
    expect run_command("check x morning.csv") == refused("x: no such file or folder")
    expect run_command("check harbour.txt x") == refused("x: no such file or folder")

    write_file("bad.txt", "bridge b\ndeck a a\n")
    expect run_command("check bad.txt morning.csv")
      == refused("bad.txt:2: there are two parts named a")
    expect run_command("check harbour.txt -", input: "time,bridge\n\nnoon,harbour\n")
      == refused("-:3: expected a time such as 2026-03-01T08:15:00Z")

    check = "check harbour.txt morning.csv"
    expect run_command("{check} --bridge x") == refused("the description has no bridge named `x`")
    expect run_command("{check} --from 2026-03-02 --to 2026-03-01")
      == refused("--from is after --to")
    expect run_command("{check} --lost-after 0s").exit_code == 2
  })
}

test "steps charts each closure, and marks what held the road" with scenarios {
  with_tool(() => {
    charts = run_command("steps harbour.txt morning.csv").stdout.split_text("\n\n").list()
    expect charts.size == 3
    expect charts[1] == """
      harbour, 2026-03-02 09:00:00 UTC: closed 2:51 = machinery 1:52 + operator 0:14 + boat 0:45
        start  movement               took  # held the road
         0:00  lights on                    |.......................................
         0:10  north-barrier lower  12.0 s  ..====..................................  full travel
         0:10  south-barrier lower  14.0 s  ..####..................................  full travel
         0:30  centre-lock unlock    8.0 s  .......##...............................  full travel
         0:40  north-deck raise     30.0 s  .........########.......................  stopped
         1:55  north-deck lower     31.0 s  ..........................#########.....  completed from partway
         2:30  centre-lock lock      8.0 s  ...................................##...  full travel
         2:40  north-barrier raise  10.0 s  .....................................===  full travel
         2:40  south-barrier raise  11.0 s  .....................................###  full travel
         2:51  lights off                   .......................................|
      """
  })
}

// About 5 m/s. The very same speed each day would be a stuck gauge's.
fn steady_wind(day: Int) -> F64 { [5.0, 5.1][day % 2] }

// Ten in the morning on 1 January 2026.
const new_year = Moment.from_seconds(1_767_261_600)

// The deck is lifted daily from January to April. Raising it takes 0.12 s longer each day, and
// lowering it takes 10 s longer from March on.
fn worn_deck(wind_on: fn(Int) -> F64?) -> Text {
  mill.wind_log(List.filled_by(120, day => Lift {
    start: new_year + 24h * day,
    out_ms: 50_000 + 120 * day,
    rest_ms: 50_000 - 120 * day,
    back_ms: if day < 59 { 50_000 } else { 60_000 },
    wind: wind_on(day),
  }))
}

test "the report names what's slowing, and shows the months" with scenarios {
  with_tool(() => {
    write_file("log.csv", worn_deck(day => steady_wind(day)))
    expect run_command("report mill.txt log.csv") == printed("""
      Slowing down
        mill  span raise  +22.9%  51.3 s in 2026-01  63.0 s in 2026-04

      To watch
        mill  span lower  +20.0%  50.0 s in 2026-01  60.0 s in 2026-04  suddenly slower

      == mill ==
      120 closures from 2026-01-01 to 2026-04-30: 0 with a second lift, 0 with a partial lift.
      The longest took 2:40, from 2026-03-01 10:00:00 UTC.

      The average closure
        month    closures  closed  machinery  operator  boat
        2026-01        31    2:30       1:42      0:00  0:48
        2026-02        28    2:30       1:45      0:00  0:45
        2026-03        31    2:40       1:59      0:00  0:41
        2026-04        30    2:40       2:03      0:00  0:37
        all           120    2:35       1:52      0:00  0:43

      Movements
                    full  interrupted  held the road  strong wind adds  verdict
        span raise   120            0           100%   +0.0 s at 5 m/s  SLOWING
        span lower   120            0           100%   +0.0 s at 5 m/s  suddenly slower

      Seconds of full travel, in the usual wind (* without allowing for wind)
                    2026-01  2026-02  2026-03  2026-04
        span raise     51.8     55.3     58.9     62.5
        span lower     50.0     50.0     60.0     60.0
      """)

    expect run_command("report mill.txt log.csv --threshold 25").stdout
      .starts_with("No movement was found to be gradually slowing down.\n\n== mill ==")
    expect run_command("report mill.txt log.csv --threshold 0").exit_code == 2
  })
}

test "the report says what it lacks" with scenarios {
  with_tool(() => {
    write_file("log.csv", worn_deck(_ => none))
    windless = run_command("report mill.txt log.csv").stdout
    expect windless.starts_with("No movement was found")
    expect windless.contains("63.0 s in 2026-04  slower, but the wind isn't known\n")
    expect windless.contains("span raise *")

    write_file("cut.csv", morning.replace("2026-03-02T11:21:56Z,harbour,lights,off,", ""))
    short = run_command("report harbour.txt cut.csv").stdout
    expect short.starts_with("Too few travels to tell")
    expect short.contains(
      "Left out: 1 closure in doubt.\nThe check command lists 1 fault in the log.\n"
    )
    expect run_command("report harbour.txt -").stdout.ends_with("No closures to measure.\n")
  })
}

test "check doesn't pass a file whose events it never read" with scenarios {
  with_tool(() => {
    (file, message) = each(
      (morning.replace("part,event", "Part,Event"), "2: the header has no column named `part`"),
      ("2026-03-02T07:30:00Z,harbour,lights,on,4.2\n", "1: the header has no column named `time`"),
    )
    expect run_command("check harbour.txt -", input: file) == refused("-:{message}")
  })
}

// One lift, with the same further cells on each row.
fn one_lift(columns: Str, cells: Str) -> Text {
  """
    time,bridge,part,event,{columns}
    2026-03-02T07:30:00Z,mill,span,raising,{cells}
    2026-03-02T07:31:00Z,mill,span,up,{cells}
    2026-03-02T07:33:00Z,mill,span,lowering,{cells}
    2026-03-02T07:34:00Z,mill,span,down,{cells}
    """
}

test "a column headed Temperature is refused, and not ignored" with scenarios {
  with_tool(() => {
    write_file("log.csv", one_lift("wind,Temperature", "4.2,-1.5"))
    expect run_command("report mill.txt log.csv")
      == refused("log.csv:1: the column `Temperature` has to be named `temperature`")
  })
}

test "beside the right names, other columns are ignored" with scenarios {
  with_tool(() => {
    columns = "wind_direction,wind,temp_sensor,temperature,attempt"
    write_file("log.csv", one_lift(columns, "NW,4.2,ok,-1.5,1"))
    expect run_command("closures mill.txt log.csv") == printed("""
      mill: 1 closure
        began (UTC)          closed  machinery  operator  boat  lifts
        2026-03-02 07:30:00    4:00       2:00      0:00  2:00  full
      """)
  })
}

test "a worn lock is named, even if it only engages once the road has reopened" with scenarios {
  with_tool(() => {
    var log = "time,bridge,part,event,wind\n"
    for day in 0..120 {
      start = new_year + 24h * day
      events = [
        (start, "gate,lowering"),
        (start + 10s, "gate,down"),
        (start + 11s, "bolt,unlocking"),
        (start + 19s, "bolt,unlocked"),
        (start + 90s, "gate,raising"),
        (start + 100s, "gate,up"),
        (start + 101s, "bolt,locking"),
        (start + 109s + 30ms * day, "bolt,locked"),
      ]
      for (at, event) in events { log.add("{at},b,{event},{steady_wind(day)}\n") }
    }

    write_file("b.txt", "bridge b\nbarrier gate\nlock bolt\n")
    write_file("b.csv", log)
    expect run_command("report b.txt b.csv").stdout.starts_with("Slowing down\n  b  bolt lock  +")
    expect run_command("report b.txt b.csv --to 2026-01-31").stdout.starts_with("Too few travels")
  })
}

test "with --rough-wind, a deck isn't named for what rough readings can explain" with scenarios {
  with_tool(() => {
    write_file("log.csv", mill.wind_log(mill.rough_autumn()))
    expect run_command("report mill.txt log.csv --rough-wind") == printed("""
      Slowing down
        mill  span lower  +10.9%  50.9 s in 2026-09  56.5 s in 2026-11

      To watch
        mill  span raise  +5.9%  66.5 s in 2026-09  70.4 s in 2026-11  can't be told apart from the wind

      == mill ==
      78 closures from 2026-09-07 to 2026-12-05: 0 with a second lift, 0 with a partial lift.
      The longest took 4:16, from 2026-11-30 09:00:00 UTC.

      The average closure
        month    closures  closed  machinery  operator  boat
        2026-09        21    3:54       1:54      0:00  2:00
        2026-10        27    4:00       2:00      0:00  2:00
        2026-11        25    4:10       2:10      0:00  2:00
        2026-12         5    4:12       2:12      0:00  2:00
        all            78    4:02       2:02      0:00  2:00

      Movements
                    full  interrupted  held the road  strong wind adds  verdict
        span raise    78            0           100%  +6.2 s at 16 m/s  can't be told apart from the wind
        span lower    78            0           100%  +0.1 s at 16 m/s  SLOWING

      Seconds of full travel, in the usual wind (* without allowing for wind)
                    2026-09  2026-10  2026-11  2026-12
        span raise     66.6     67.7     70.6     71.9
        span lower     50.8     53.2     55.6     57.0
      """)
  })
}

test "without it, the report says which naming needs good readings" with scenarios {
  with_tool(() => {
    write_file("log.csv", mill.wind_log(mill.rough_autumn()))
    expect run_command("report mill.txt log.csv") == printed("""
      Slowing down
        mill  span lower  +10.9%  50.9 s in 2026-09  56.5 s in 2026-11
        mill  span raise   +5.9%  66.5 s in 2026-09  70.4 s in 2026-11  only if the wind readings are good

      == mill ==
      78 closures from 2026-09-07 to 2026-12-05: 0 with a second lift, 0 with a partial lift.
      The longest took 4:16, from 2026-11-30 09:00:00 UTC.

      The average closure
        month    closures  closed  machinery  operator  boat
        2026-09        21    3:54       1:54      0:00  2:00
        2026-10        27    4:00       2:00      0:00  2:00
        2026-11        25    4:10       2:10      0:00  2:00
        2026-12         5    4:12       2:12      0:00  2:00
        all            78    4:02       2:02      0:00  2:00

      Movements
                    full  interrupted  held the road  strong wind adds  verdict
        span raise    78            0           100%  +6.2 s at 16 m/s  SLOWING
        span lower    78            0           100%  +0.1 s at 16 m/s  SLOWING

      Seconds of full travel, in the usual wind (* without allowing for wind)
                    2026-09  2026-10  2026-11  2026-12
        span raise     66.6     67.7     70.6     71.9
        span lower     50.8     53.2     55.6     57.0
      """)
  })
}

test "a stuck wind gauge doesn't get a sound deck named" with scenarios {
  with_tool(() => {
    write_file("log.csv", mill.wind_log(mill.stuck_autumn()))
    expect run_command("report mill.txt log.csv") == printed("""
      No movement was found to be gradually slowing down.

      To watch
        mill  span raise  +10.8%  60.0 s in 2026-09  66.5 s in 2026-11  slower, but the wind isn't known

      == mill ==
      39 closures from 2026-09-07 to 2026-12-04: 0 with a second lift, 0 with a partial lift.
      The longest took 3:59, from 2026-12-02 09:00:00 UTC.
      The check command lists 1 fault in the log.

      The average closure
        month    closures  closed  machinery  operator  boat
        2026-09        11    3:50       1:50      0:00  2:00
        2026-10        13    3:51       1:51      0:00  2:00
        2026-11        13    3:56       1:56      0:00  2:00
        2026-12         2    3:59       1:59      0:00  2:00
        all            39    3:53       1:53      0:00  2:00

      Movements
                    full  interrupted  held the road  strong wind adds  verdict
        span raise    39            0           100%                 -  slower, but the wind isn't known
        span lower    39            0           100%                 -  not slowing

      Seconds of full travel, in the usual wind (* without allowing for wind)
                      2026-09  2026-10  2026-11  2026-12
        span raise *     60.0     61.3     65.7     68.5
        span lower *     50.0     50.0     50.0     50.0
      """)
  })
}

// Rows of a weather file, at these hours from the start of 2026.
fn weather_rows(hours: [Int], value: Str) -> Text {
  hours.map(hour => "{Moment.from_seconds(1_767_225_600) + 1h * hour},mill,{value}\n").join("")
}

test "check lists each run of one speed at ten times, over seven days" with scenarios {
  with_tool(() => {
    rows = [
      weather_rows([0, 1, 2, 3, 4, 5, 6, 7, 8, 168], "4.5"),
      weather_rows([192, 240, 288, 336, 384, 432, 480, 528, 576, 576], "0"),  // only nine times
      weather_rows([720, 721, 722, 723, 724, 725, 726, 727, 728, 887], "6"),  // an hour short
      weather_rows([960, 1008, 1056, 1104, 1152, 1200], "0.0"),
      weather_rows([984, 1032, 1080, 1128, 1176, 1224], "0"),
      weather_rows([1248], "3"),
    ]
    write_file("wind.csv", "time,bridge,wind\n" + rows.join(""))
    expect run_command("check mill.txt wind.csv") == found_faults("""
      mill: 2 faults
        2026-01-01 00:00:00  the wind gauge is stuck at 4.5 m/s until 2026-01-08 00:00:00
        2026-02-10 00:00:00  the wind gauge is stuck at 0.0 m/s until 2026-02-21 00:00:00
      """)
  })
}

test "a station's file doesn't hide a stuck gauge, and a source may span several files"
    with scenarios {
  with_tool(() => {
    hours = List.filled_by(10, day => day * 24)
    for name, part in [hours[..5], hours[5..]] {
      write_file("{name}.csv", "time,bridge,wind,part,event\n" + weather_rows(part, "0,,"))
    }

    write_file("station.csv", "time,bridge,wind\n" + weather_rows([12, 108, 204], "4"))
    expect run_command("check mill.txt 1.csv station.csv 0.csv") == found_faults("""
      mill: 1 fault
        2026-01-01 00:00:00  the wind gauge is stuck at 0.0 m/s until 2026-01-10 00:00:00
      """)
  })
}

test "check lists a stuck thermometer too, and its readings don't break a silence" with scenarios {
  with_tool(() => {
    write_file(
      "log.csv",
      """
        time,bridge,part,event,wind,temperature
        2026-01-05T08:00:00Z,mill,,,0,0
        2026-01-06T08:00:00Z,mill,,,0,1
        2026-01-07T08:00:00Z,mill,,,0,-3.5
        2026-01-08T08:00:00Z,mill,,,0,-3.5
        2026-01-09T08:00:00Z,mill,,,0,-3.5
        2026-01-10T08:00:00Z,mill,,,0,-3.5
        2026-01-11T08:00:00Z,mill,,,0,-3.5
        2026-01-12T08:00:00Z,mill,,,0,-3.5
        2026-01-13T08:00:00Z,mill,,,0,-3.5
        2026-01-14T08:00:00Z,mill,,,0,-3.5
        2026-01-15T08:00:00Z,mill,,,13,-3.5
        2026-01-16T08:00:00Z,mill,,,14,-3.5
        2026-01-20T08:00:00Z,mill,span,raising,,
        2026-01-20T08:01:00Z,mill,span,up,,
        2026-01-20T09:31:00Z,mill,,,,2
        2026-01-20T11:01:00Z,mill,span,lowering,,
        2026-01-20T11:01:50Z,mill,span,down,,
        """,
    )
    write_file(
      "station.csv",
      """
        time,bridge,wind,temperature
        2026-01-05T20:00:00Z,mill,4,-1
        2026-01-06T20:00:00Z,mill,5,-2
        2026-01-07T20:00:00Z,mill,6,-3
        2026-01-08T20:00:00Z,mill,4,-4
        2026-01-09T20:00:00Z,mill,5,-1
        2026-01-10T20:00:00Z,mill,6,-2
        2026-01-11T20:00:00Z,mill,4,-3
        2026-01-12T20:00:00Z,mill,5,-4
        2026-01-13T20:00:00Z,mill,6,-1
        2026-01-14T20:00:00Z,mill,4,-2
        2026-01-15T20:00:00Z,mill,5,-3
        2026-01-16T20:00:00Z,mill,6,-4
        """,
    )
    expect run_command("check mill.txt log.csv station.csv") == found_faults("""
      mill: 3 faults
        2026-01-05 08:00:00  the wind gauge is stuck at 0.0 m/s until 2026-01-14 08:00:00
        2026-01-07 08:00:00  the thermometer is stuck at -3.5 °C until 2026-01-16 08:00:00
        2026-01-20 08:01:00  nothing was logged for 3:00:00
      """)
  })
}

test "a thermometer that's stuck at zero shows no minus sign" with scenarios {
  with_tool(() => {
    rows = weather_rows(List.filled_by(10, day => day * 24), each("0", "-0.0", "-0.04"))
    expect run_command("check mill.txt -", input: "time,bridge,temperature\n{rows}").stdout
      .ends_with("the thermometer is stuck at 0.0 °C until 2026-01-10 00:00:00\n")
  })
}

test "a thermometer's error code stops the run" with scenarios {
  with_tool(() => {
    rows = weather_rows([104], "-90") + weather_rows([105], "") + weather_rows([106], "120")
    write_file("air.csv", "time,bridge,temperature\n{rows}")
    expect run_command("check mill.txt air.csv") == printed("mill: 0 faults")

    write_file("air.csv", "time,bridge,temperature\n{rows}{weather_rows([107], "-127")}")
    expect run_command("check mill.txt air.csv")
      == refused("air.csv:5: expected a temperature from -90 to 120 °C")
  })
}

// The mill's rough autumn, in which the lifts from `first` up to `end` have this wind reading.
fn autumn_with(wind: F64?, first: Int, end: Int) -> Text {
  var lifts = mill.rough_autumn()
  for edit lift in lifts[first..end] { lift.wind = wind }
  mill.wind_log(lifts)
}

test "wherever a gauge sticks, and at any speed, it's as if those readings were empty"
    with scenarios {
  with_tool(() => {
    (first, length) = (each(0, 25, 48), each(10, 30))
    write_file("stuck.csv", autumn_with(each(0.0, 30.0), first, first + length))
    write_file("empty.csv", autumn_with(none, first, first + length))

    // The chosen days may have too little of the run to show that it's stuck.
    for command in [
      "report",
      "report --rough-wind",
      "report --from 2026-09-14",
      "closures",
      "steps",
    ] {
      stuck = run_command("{command} mill.txt stuck.csv")
      expect printed_without(stuck, "The check command lists 1 fault in the log.\n")
        == run_command("{command} mill.txt empty.csv")
    }
  })
}

fn printed_without(ran: CommandResult, line: Str) -> CommandResult {
  CommandResult { ..ran, stdout: ran.stdout.replace(line, "") }
}

test "a stuck gauge is a fault on just the days that its run touches" with scenarios {
  with_tool(() => {
    // The run is from midnight on 2 January to midnight on the 11th, and a closure reaches into it.
    write_file(
      "wind.csv",
      "time,bridge,wind\n" + weather_rows(List.filled_by(10, day => 24 + day * 24), "2"),
    )
    write_file(
      "log.csv",
      """
        time,bridge,part,event
        2026-01-01T23:59:00Z,mill,span,raising
        2026-01-02T00:01:00Z,mill,span,lowering
        2026-01-02T00:03:00Z,mill,span,down
        """,
    )
    (from, to) = (each(1, 2, 5, 11, 12), each(1, 2, 5, 11, 12))
    if from > to { return }

    days = "--from 2026-01-{from.zero_pad(2)} --to 2026-01-{to.zero_pad(2)}"
    expect run_command("check mill.txt log.csv wind.csv {days}")
      == if from <= 11 and to >= 2 {
        found_faults(
          "mill: 1 fault\n  2026-01-02 00:00:00  the wind gauge is stuck at 2.0 m/s until 2026-01-11 00:00:00"
        )
      } else {
        printed("mill: 0 faults")
      }
  })
}

// The log fails with a leaf up, and comes back three days later. The next closure is silent for
// exactly two hours.
const outage = """
  time,bridge,part,event,wind
  2026-03-02T08:00:00Z,quay,lights,on,
  2026-03-02T08:00:20Z,quay,north,raising,
  2026-03-02T08:01:20Z,quay,north,up,
  2026-03-05T08:01:20Z,quay,north,lowering,
  2026-03-05T08:02:20Z,quay,north,down,
  2026-03-05T08:02:30Z,quay,lights,off,
  2026-03-06T08:00:00Z,quay,lights,on,
  2026-03-06T08:00:20Z,quay,north,raising,
  2026-03-06T08:01:20Z,quay,north,up,
  2026-03-06T10:01:20Z,quay,north,lowering,
  2026-03-06T10:02:20Z,quay,north,down,
  2026-03-06T10:02:30Z,quay,lights,off,
  2026-03-03T08:00:00Z,quay,,,4
  """

test "a closure with an outage in it is in doubt, and check says why" with scenarios {
  with_tool(() => {
    write_file("quay.txt", quay)
    write_file("log.csv", outage)
    expect run_command("closures quay.txt log.csv") == printed("""
      quay: 2 closures
        began (UTC)           closed  machinery  operator     boat  lifts
        2026-03-02 08:00:00        ?          ?         ?        ?  in doubt: nothing was logged for 72:00:00
        2026-03-06 08:00:00  2:02:30       2:00      0:30  2:00:00  full
      """)
    expect run_command("check quay.txt log.csv") == found_faults("""
      quay: 1 fault
        2026-03-02 08:01:20  nothing was logged for 72:00:00
      """)
  })
}

test "--silent-after sets how long a silence may be" with scenarios {
  with_tool(() => {
    write_file("quay.txt", quay)
    write_file("log.csv", outage)
    expect run_command("closures quay.txt log.csv --silent-after 72h") == printed("""
      quay: 2 closures
        began (UTC)            closed  machinery  operator      boat  lifts
        2026-03-02 08:00:00  72:02:30       2:00      0:30  72:00:00  full
        2026-03-06 08:00:00   2:02:30       2:00      0:30   2:00:00  full
      """)

    command = "{each("report", "closures", "steps", "check")} quay.txt log.csv"
    expect run_command("{command} --silent-after 72h") != run_command(command)
    expect run_command("{command} --silent-after 2h") == run_command(command)
    expect run_command("{command} --silent-after 0s")
      == refused("--silent-after: must be more than zero (see --help)")
  })
}

test "the time that one leaf stands open is the boat's" with scenarios {
  with_tool(() => {
    write_file("quay.txt", quay)
    write_file(
      "log.csv",
      """
        time,bridge,part,event,wind
        2026-03-02T08:00:00Z,quay,lights,on,
        2026-03-02T08:00:20Z,quay,north,raising,
        2026-03-02T08:01:20Z,quay,north,up,
        2026-03-02T08:06:20Z,quay,south,raising,
        2026-03-02T08:07:20Z,quay,south,up,
        2026-03-02T08:09:20Z,quay,north,lowering,
        2026-03-02T08:10:20Z,quay,north,down,
        2026-03-02T08:14:20Z,quay,south,lowering,
        2026-03-02T08:15:20Z,quay,south,down,
        2026-03-02T08:15:30Z,quay,lights,off,
        2026-03-02T10:00:00Z,quay,lights,on,
        2026-03-02T10:00:20Z,quay,north,raising,
        2026-03-02T10:01:20Z,quay,north,up,
        2026-03-02T10:03:20Z,quay,north,lowering,
        2026-03-02T10:04:20Z,quay,north,down,
        2026-03-02T10:05:20Z,quay,south,raising,
        2026-03-02T10:05:50Z,quay,south,stopped,
        2026-03-02T10:06:35Z,quay,south,lowering,
        2026-03-02T10:07:05Z,quay,south,down,
        2026-03-02T10:07:15Z,quay,lights,off,
        """,
    )
    expect run_command("closures quay.txt log.csv") == printed("""
      quay: 2 closures
        began (UTC)          closed  machinery  operator   boat  lifts
        2026-03-02 08:00:00   15:30       4:00      0:30  11:00  full
        2026-03-02 10:00:00    7:15       3:00      1:30   2:45  full + partial
      """)
  })
}
