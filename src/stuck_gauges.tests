// Runs the commands on logs whose wind gauge or thermometer sticks.
import server/scenarios { CommandResult, run_command, write_file }
import ./mill { weather_rows }
import ./tool { found_faults, printed, with_tool }

test "a stuck wind gauge doesn't get a sound deck named" with scenarios {
  with_tool(() => {
    write_file("log.csv", mill.wind_log(mill.stuck_autumn()))
    expect run_command("report mill.txt log.csv") == printed("""
      No movement was found to be gradually slowing down.

      To watch
        mill  span raise  +10.8%  60.0 s in 2026-09  66.5 s in 2026-11  slower, but the wind isn't known

      == mill ==
      39 closures from 2026-09-07 to 2026-12-04: 0 with a second lift, 0 with a partial lift.
      The longest took 3:59, from 2026-12-02 09:00:00 UTC.
      The check command lists 1 fault in the log.

      The average closure
        month    closures  closed  machinery  operator  boat
        2026-09        11    3:50       1:50      0:00  2:00
        2026-10        13    3:51       1:51      0:00  2:00
        2026-11        13    3:56       1:56      0:00  2:00
        2026-12         2    3:59       1:59      0:00  2:00
        all            39    3:53       1:53      0:00  2:00

      Movements
                    full  interrupted  held the road  strong wind adds  verdict
        span raise    39            0           100%                 -  slower, but the wind isn't known
        span lower    39            0           100%                 -  not slowing

      Seconds of full travel, in the usual wind (* without allowing for wind)
                      2026-09  2026-10  2026-11  2026-12
        span raise *     60.0     61.3     65.7     68.5
        span lower *     50.0     50.0     50.0     50.0
      """)
  })
}

test "check lists each run of one speed at ten times, over seven days" with scenarios {
  with_tool(() => {
    rows = [
      weather_rows([0, 1, 2, 3, 4, 5, 6, 7, 8, 168], "4.5"),
      weather_rows([192, 240, 288, 336, 384, 432, 480, 528, 576, 576], "0"),  // only nine times
      weather_rows([720, 721, 722, 723, 724, 725, 726, 727, 728, 887], "6"),  // an hour short
      weather_rows([960, 1008, 1056, 1104, 1152, 1200], "0.0"),
      weather_rows([984, 1032, 1080, 1128, 1176, 1224], "0"),
      weather_rows([1248], "3"),
    ]
    write_file("wind.csv", "time,bridge,wind\n" + rows.join(""))
    expect run_command("check mill.txt wind.csv") == found_faults("""
      mill: 2 faults
        2026-01-01 00:00:00  the wind gauge is stuck at 4.5 m/s until 2026-01-08 00:00:00
        2026-02-10 00:00:00  the wind gauge is stuck at 0.0 m/s until 2026-02-21 00:00:00
      """)
  })
}

test "a station's file doesn't hide a stuck gauge, and a source may span several files"
    with scenarios {
  with_tool(() => {
    hours = List.filled_by(10, day => day * 24)
    for name, part in [hours[..5], hours[5..]] {
      write_file("{name}.csv", "time,bridge,wind,part,event\n" + weather_rows(part, "0,,"))
    }

    write_file("station.csv", "time,bridge,wind\n" + weather_rows([12, 108, 204], "4"))
    expect run_command("check mill.txt 1.csv station.csv 0.csv") == found_faults("""
      mill: 1 fault
        2026-01-01 00:00:00  the wind gauge is stuck at 0.0 m/s until 2026-01-10 00:00:00
      """)
  })
}

test "check lists a stuck thermometer, and its readings don't break a silence" with scenarios {
  with_tool(() => {
    write_file(
      "log.csv",
      """
        time,bridge,part,event,wind,temperature
        2026-01-05T08:00:00Z,mill,,,0,0
        2026-01-06T08:00:00Z,mill,,,0,1
        2026-01-07T08:00:00Z,mill,,,0,-3.5
        2026-01-08T08:00:00Z,mill,,,0,-3.5
        2026-01-09T08:00:00Z,mill,,,0,-3.5
        2026-01-10T08:00:00Z,mill,,,0,-3.5
        2026-01-11T08:00:00Z,mill,,,0,-3.5
        2026-01-12T08:00:00Z,mill,,,0,-3.5
        2026-01-13T08:00:00Z,mill,,,0,-3.5
        2026-01-14T08:00:00Z,mill,,,0,-3.5
        2026-01-15T08:00:00Z,mill,,,13,-3.5
        2026-01-16T08:00:00Z,mill,,,14,-3.5
        2026-01-20T08:00:00Z,mill,span,raising,,
        2026-01-20T08:01:00Z,mill,span,up,,
        2026-01-20T09:31:00Z,mill,,,,2
        2026-01-20T11:01:00Z,mill,span,lowering,,
        2026-01-20T11:01:50Z,mill,span,down,,
        """,
    )
    write_file(
      "station.csv",
      """
        time,bridge,wind,temperature
        2026-01-05T20:00:00Z,mill,4,-1
        2026-01-06T20:00:00Z,mill,5,-2
        2026-01-07T20:00:00Z,mill,6,-3
        2026-01-08T20:00:00Z,mill,4,-4
        2026-01-09T20:00:00Z,mill,5,-1
        2026-01-10T20:00:00Z,mill,6,-2
        2026-01-11T20:00:00Z,mill,4,-3
        2026-01-12T20:00:00Z,mill,5,-4
        2026-01-13T20:00:00Z,mill,6,-1
        2026-01-14T20:00:00Z,mill,4,-2
        2026-01-15T20:00:00Z,mill,5,-3
        2026-01-16T20:00:00Z,mill,6,-4
        """,
    )
    expect run_command("check mill.txt log.csv station.csv") == found_faults("""
      mill: 3 faults
        2026-01-05 08:00:00  the wind gauge is stuck at 0.0 m/s until 2026-01-14 08:00:00
        2026-01-07 08:00:00  the thermometer is stuck at -3.5 °C until 2026-01-16 08:00:00
        2026-01-20 08:01:00  nothing was logged for 3:00:00
      """)
  })
}

test "a thermometer that's stuck at zero shows no minus sign" with scenarios {
  with_tool(() => {
    rows = weather_rows(List.filled_by(10, day => day * 24), each("0", "-0.0", "-0.04"))
    expect run_command("check mill.txt -", input: "time,bridge,temperature\n{rows}").stdout
      .ends_with("the thermometer is stuck at 0.0 °C until 2026-01-10 00:00:00\n")
  })
}

// The mill's rough autumn, in which the lifts from `first` up to `end` have this wind reading.
fn autumn_with(wind: F64?, first: Int, end: Int) -> Text {
  var lifts = mill.rough_autumn()
  for edit lift in lifts[first..end] { lift.wind = wind }
  mill.wind_log(lifts)
}

test "wherever a gauge sticks, and at any speed, it's as if those readings were empty"
    with scenarios {
  with_tool(() => {
    (first, length) = (each(0, 25, 48), each(10, 30))
    write_file("stuck.csv", autumn_with(each(0.0, 30.0), first, first + length))
    write_file("empty.csv", autumn_with(none, first, first + length))

    // The chosen days may have too little of the run to show that it's stuck.
    for command in [
      "report",
      "report --rough-wind",
      "report --from 2026-09-14",
      "closures",
      "steps",
    ] {
      stuck = run_command("{command} mill.txt stuck.csv")
      expect printed_without(stuck, "The check command lists 1 fault in the log.\n")
        == run_command("{command} mill.txt empty.csv")
    }
  })
}

fn printed_without(ran: CommandResult, line: Str) -> CommandResult {
  CommandResult { ..ran, stdout: ran.stdout.replace(line, "") }
}

test "a stuck gauge is a fault on just the days that its run touches" with scenarios {
  with_tool(() => {
    // The run is from midnight on 2 January to midnight on the 11th, and a closure reaches into it.
    write_file(
      "wind.csv",
      "time,bridge,wind\n" + weather_rows(List.filled_by(10, day => 24 + day * 24), "2"),
    )
    write_file(
      "log.csv",
      """
        time,bridge,part,event
        2026-01-01T23:59:00Z,mill,span,raising
        2026-01-02T00:01:00Z,mill,span,lowering
        2026-01-02T00:03:00Z,mill,span,down
        """,
    )
    (from, to) = (each(1, 2, 5, 11, 12), each(1, 2, 5, 11, 12))
    if from > to { return }

    days = "--from 2026-01-{from.zero_pad(2)} --to 2026-01-{to.zero_pad(2)}"
    expect run_command("check mill.txt log.csv wind.csv {days}")
      == if from <= 11 and to >= 2 {
        found_faults(
          "mill: 1 fault\n  2026-01-02 00:00:00  the wind gauge is stuck at 2.0 m/s until 2026-01-11 00:00:00"
        )
      } else {
        printed("mill: 0 faults")
      }
  })
}
