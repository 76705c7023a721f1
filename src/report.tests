// Runs `report`, and reads what it prints.
import server/scenarios { run_command, write_file }
import ./mill { Lift }
import ./tool { morning, printed, with_tool }

// About 5 m/s. The very same speed each day would be a stuck gauge's.
fn steady_wind(day: Int) -> F64 { [5.0, 5.1][day % 2] }

// Ten in the morning on 1 January 2026.
const new_year = Moment.from_seconds(1_767_261_600)

// The deck is lifted daily from January to April. Raising it takes 0.12 s longer each day, and
// lowering it takes 10 s longer from March on.
fn worn_deck(wind_on: fn(Int) -> F64?) -> Text {
  mill.wind_log(List.filled_by(120, day => Lift {
    start: new_year + 24h * day,
    out_ms: 50_000 + 120 * day,
    rest_ms: 50_000 - 120 * day,
    back_ms: if day < 59 { 50_000 } else { 60_000 },
    wind: wind_on(day),
  }))
}

test "the report names what's slowing, and shows the months" with scenarios {
  with_tool(() => {
    write_file("log.csv", worn_deck(day => steady_wind(day)))
    expect run_command("report mill.txt log.csv") == printed("""
      Slowing down
        mill  span raise  +22.9%  51.3 s in 2026-01  63.0 s in 2026-04

      To watch
        mill  span lower  +20.0%  50.0 s in 2026-01  60.0 s in 2026-04  suddenly slower

      == mill ==
      120 closures from 2026-01-01 to 2026-04-30: 0 with a second lift, 0 with a partial lift.
      The longest took 2:40, from 2026-03-01 10:00:00 UTC.

      The average closure
        month    closures  closed  machinery  operator  boat
        2026-01        31    2:30       1:42      0:00  0:48
        2026-02        28    2:30       1:45      0:00  0:45
        2026-03        31    2:40       1:59      0:00  0:41
        2026-04        30    2:40       2:03      0:00  0:37
        all           120    2:35       1:52      0:00  0:43

      Movements
                    full  interrupted  held the road  strong wind adds  verdict
        span raise   120            0           100%   +0.0 s at 5 m/s  SLOWING
        span lower   120            0           100%   +0.0 s at 5 m/s  suddenly slower

      Seconds of full travel, in the usual wind (* without allowing for wind)
                    2026-01  2026-02  2026-03  2026-04
        span raise     51.8     55.3     58.9     62.5
        span lower     50.0     50.0     60.0     60.0
      """)

    expect run_command("report mill.txt log.csv --threshold 25").stdout
      .starts_with("No movement was found to be gradually slowing down.\n\n== mill ==")
    expect run_command("report mill.txt log.csv --threshold 0").exit_code == 2
  })
}

test "the report says what it lacks" with scenarios {
  with_tool(() => {
    write_file("log.csv", worn_deck(_ => none))
    windless = run_command("report mill.txt log.csv").stdout
    expect windless.starts_with("No movement was found")
    expect windless.contains("63.0 s in 2026-04  slower, but the wind isn't known\n")
    expect windless.contains("span raise *")

    write_file("cut.csv", morning.replace("2026-03-02T11:21:56Z,harbour,lights,off,", ""))
    short = run_command("report harbour.txt cut.csv").stdout
    expect short.starts_with("Too few travels to tell")
    expect short.contains(
      "Left out: 1 closure in doubt.\nThe check command lists 1 fault in the log.\n"
    )
    expect run_command("report harbour.txt -").stdout.ends_with("No closures to measure.\n")
  })
}

test "a worn lock is named, even if it only engages once the road has reopened" with scenarios {
  with_tool(() => {
    var log = "time,bridge,part,event,wind\n"
    for day in 0..120 {
      start = new_year + 24h * day
      events = [
        (start, "gate,lowering"),
        (start + 10s, "gate,down"),
        (start + 11s, "bolt,unlocking"),
        (start + 19s, "bolt,unlocked"),
        (start + 90s, "gate,raising"),
        (start + 100s, "gate,up"),
        (start + 101s, "bolt,locking"),
        (start + 109s + 30ms * day, "bolt,locked"),
      ]
      for (at, event) in events { log.add("{at},b,{event},{steady_wind(day)}\n") }
    }

    write_file("b.txt", "bridge b\nbarrier gate\nlock bolt\n")
    write_file("b.csv", log)
    expect run_command("report b.txt b.csv").stdout.starts_with("Slowing down\n  b  bolt lock  +")
    expect run_command("report b.txt b.csv --to 2026-01-31").stdout.starts_with("Too few travels")
  })
}
