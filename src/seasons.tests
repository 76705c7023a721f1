// Runs the report on a bridge with one deck, as the temperature changes.
import server/scenarios { run_command, write_file }
import ./mill { Lift, cell, log, september }
import ./tool { output_of, with_tool }

// The wind and the temperature at each lift, for six days a week.
const cooling = """
  7 13, 5 19, 3 10, 3 13, 1 7, 1 16, 3 13, 1 16, 5 10, 1 19, 3 7, 7 13,
  7 13, 5 13, 1 10, 3 7, 3 16, 1 19, 5 13, 3 10, 3 10, 1 7, 7 4, 1 16,
  1 16, 3 13, 7 10, 3 4, 5 7, 1 10, 3 4, 7 7, 1 7, 3 13, 5 1, 1 10,
  1 10, 3 7, 3 1, 1 4, 5 13, 7 7, 7 13, 1 7, 1 4, 3 10, 3 7, 5 1,
  3 10, 5 7, 7 4, 1 4, 3 1, 1 -2, 1 7, 5 1, 1 4, 7 -2, 3 10, 3 4,
  3 4, 3 -2, 1 -2, 5 1, 7 1, 1 7, 1 -2, 3 4, 1 7, 5 1, 7 1, 3 -2,
  1 1, 5 -2, 1 -2, 7 4, 3 1, 3 7
  """

const warming = """
  1 -2, 3 1, 3 1, 1 7, 5 4, 7 -2, 3 4, 1 7, 1 -2, 3 -2, 7 1, 5 1,
  3 4, 5 -2, 3 1, 1 1, 1 7, 7 -2, 1 7, 1 4, 3 1, 5 10, 3 -2, 7 4,
  1 10, 5 7, 7 4, 3 -2, 1 4, 3 1, 1 1, 1 4, 7 10, 3 7, 3 7, 5 13,
  1 4, 3 10, 5 7, 1 13, 3 1, 7 7, 3 7, 1 1, 7 4, 5 7, 3 10, 1 13,
  1 10, 3 13, 5 16, 1 7, 7 10, 3 4, 3 4, 3 7, 7 16, 1 10, 1 13, 5 10,
  1 13, 3 10, 1 13, 7 16, 5 19, 3 7, 1 13, 1 10, 3 7, 5 16, 7 19, 3 13,
  1 13, 1 7, 5 10, 7 13, 3 19, 3 16
  """

const cooling_and_windier = """
  1 19, 3 13, 7 13, 1 10, 5 16, 3 7, 3 16, 5 7, 1 13, 3 19, 1 13, 7 10,
  5 13, 3 10, 1 16, 3 19, 1 13, 7 7, 1 4, 5 13, 3 10, 3 7, 1 16, 7 10,
  7 4, 5 10, 3 13, 9 10, 5 7, 3 16, 5 13, 7 10, 9 4, 3 1, 5 7, 3 7,
  9 13, 7 4, 5 7, 5 7, 3 10, 3 1, 11 10, 5 1, 7 4, 9 13, 7 7, 5 7,
  11 7, 5 4, 7 -2, 9 4, 5 10, 7 1, 7 4, 7 4, 11 10, 5 -2, 5 7, 9 1,
  9 4, 11 1, 7 -2, 5 7, 7 1, 5 -2, 11 -2, 5 -2, 9 4, 7 1, 5 1, 7 7,
  5 -2, 7 7, 5 4, 7 1, 11 -2, 9 1
  """

// Nine in the morning on 2 March 2026.
const march = Moment.from_seconds(1_772_442_000)

// `lengths` gives the milliseconds to raise and to lower, from the day, the wind and the
// temperature.
fn lifts(first: Moment, season: Str, lengths: fn(Int, Int, Int) -> (Int, Int)) -> List<Lift> {
  var made = List<Lift>()
  for index, pair in season.split(',').list() {
    [wind, degrees] = pair.words().filter_map(word => word.to_int()) else panic("not a pair")
    day = index + index / 6
    (out_ms, back_ms) = lengths(day, wind, degrees)
    made.push(Lift {
      start: first + 24h * day,
      out_ms,
      back_ms,
      wind: F64(wind),
      temperature: F64(degrees),
    })
  }

  made
}

// `air` has the rows of a station's file of temperatures.
fn report(made: [Lift], options: Str = "", air: Str = "") -> Text {
  write_file("log.csv", log(made))
  write_file("air.csv", "time,bridge,temperature\n{air}")
  output_of("report mill.txt log.csv air.csv {options}")
}

// Raising is sound and lowering is worn. Cold slows both.
fn autumn() -> List<Lift> {
  lifts(
    september,
    cooling,
    (day, wind, degrees) => (62_800 + 400 * (wind - degrees), 51_400 + 62 * day - 200 * degrees),
  )
}

test "autumn doesn't pass for wear" with scenarios {
  with_tool(() => {
    expect report(autumn()) == """
      Slowing down
        mill  span lower  +7.7%  50.8 s in 2026-09  54.7 s in 2026-11

      == mill ==
      78 closures from 2026-09-07 to 2026-12-05: 0 with a second lift, 0 with a partial lift.
      The longest took 4:03, from 2026-12-01 09:00:00 UTC.

      The average closure
        month    closures  closed  machinery  operator  boat
        2026-09        21    3:49       1:49      0:00  2:00
        2026-10        27    3:53       1:53      0:00  2:00
        2026-11        25    3:58       1:58      0:00  2:00
        2026-12         5    4:00       2:00      0:00  2:00
        all            78    3:54       1:54      0:00  2:00

      Movements
                    full  interrupted  held the road  strong wind adds        cold adds  verdict
        span raise    78            0           100%   +1.6 s at 7 m/s  +3.6 s at -2 °C  not slowing
        span lower    78            0           100%   +0.0 s at 7 m/s  +1.8 s at -2 °C  SLOWING

      Seconds of full travel, in the usual weather (* without allowing for wind, + without allowing for temperature)
                    2026-09  2026-10  2026-11  2026-12
        span raise     61.2     61.2     61.2     61.2
        span lower     50.7     52.4     54.3     55.4
      """
  })
}

test "spring doesn't hide wear, and a station may give the temperatures" with scenarios {
  with_tool(() => {
    var spring = lifts(
      march,
      warming,
      (day, wind, degrees) => (62_800 + 63 * day + 400 * (wind - degrees), 49_300 + 100 * degrees),
    )
    air = spring.map(it => "{it.start - 20m},mill,{cell(it.temperature)}\n").join("")
    for edit lift in spring { lift.temperature = none }
    expect report(spring, air: air) == """
      Slowing down
        mill  span raise  +6.4%  62.0 s in 2026-03  66.0 s in 2026-05

      == mill ==
      78 closures from 2026-03-02 to 2026-05-30: 0 with a second lift, 0 with a partial lift.
      The longest took 3:57, from 2026-04-22 09:00:00 UTC.

      The average closure
        month    closures  closed  machinery  operator  boat
        2026-03        26    3:54       1:54      0:00  2:00
        2026-04        26    3:54       1:54      0:00  2:00
        2026-05        26    3:55       1:55      0:00  2:00
        all            78    3:54       1:54      0:00  2:00

      Movements
                    full  interrupted  held the road  strong wind adds        cold adds  verdict
        span raise    78            0           100%   +1.6 s at 7 m/s  +3.6 s at -2 °C  SLOWING
        span lower    78            0           100%   +0.0 s at 7 m/s  -0.9 s at -2 °C  not slowing

      Seconds of full travel, in the usual weather (* without allowing for wind, + without allowing for temperature)
                    2026-03  2026-04  2026-05
        span raise     62.1     64.0     65.9
        span lower     50.0     50.0     50.0
      """
  })
}

test "--rough-wind doubles only the allowance for wind" with scenarios {
  with_tool(() => {
    stormy = lifts(
      september,
      cooling_and_windier,
      (day, wind, degrees) => (
        61_400 + 62 * day + 800 * wind - 200 * degrees,
        52_800 + 53 * day - 400 * degrees,
      ),
    )
    expect report(stormy, "--rough-wind") == """
      Slowing down
        mill  span lower  +6.6%  50.7 s in 2026-09  54.0 s in 2026-11

      To watch
        mill  span raise  +6.0%  64.8 s in 2026-09  68.7 s in 2026-11  can't be told apart from the weather

      == mill ==
      78 closures from 2026-09-07 to 2026-12-05: 0 with a second lift, 0 with a partial lift.
      The longest took 4:14, from 2026-12-04 09:00:00 UTC.

      The average closure
        month    closures  closed  machinery  operator  boat
        2026-09        21    3:51       1:51      0:00  2:00
        2026-10        27    3:58       1:58      0:00  2:00
        2026-11        25    4:06       2:06      0:00  2:00
        2026-12         5    4:09       2:09      0:00  2:00
        all            78    4:00       2:00      0:00  2:00

      Movements
                    full  interrupted  held the road  strong wind adds        cold adds  verdict
        span raise    78            0           100%  +4.8 s at 11 m/s  +1.8 s at -2 °C  can't be told apart from the weather
        span lower    78            0           100%  +0.0 s at 11 m/s  +3.6 s at -2 °C  SLOWING

      Seconds of full travel, in the usual weather (* without allowing for wind, + without allowing for temperature)
                    2026-09  2026-10  2026-11  2026-12
        span raise     64.7     66.4     68.3     69.4
        span lower     50.6     52.1     53.7     54.6
      """

    expect report(stormy).lines()[1..3] == [
      "  mill  span lower  +6.6%  50.7 s in 2026-09  54.0 s in 2026-11",
      "  mill  span raise  +6.0%  64.8 s in 2026-09  68.7 s in 2026-11  only if the wind readings are good",
    ]
  })
}

test "with a stuck thermometer, what's slower is only listed" with scenarios {
  with_tool(() => {
    var made = autumn()
    for edit lift in made[21..] { lift.temperature = 12.5 }
    expect report(made) == """
      No movement was found to be gradually slowing down.

      To watch
        mill  span lower  +12.7%  49.6 s in 2026-09  55.9 s in 2026-11  slower, but the temperature isn't known
        mill  span raise   +8.0%  58.9 s in 2026-09  63.6 s in 2026-11  slower, but the temperature isn't known

      == mill ==
      78 closures from 2026-09-07 to 2026-12-05: 0 with a second lift, 0 with a partial lift.
      The longest took 4:03, from 2026-12-01 09:00:00 UTC.
      The check command lists 1 fault in the log.

      The average closure
        month    closures  closed  machinery  operator  boat
        2026-09        21    3:49       1:49      0:00  2:00
        2026-10        27    3:53       1:53      0:00  2:00
        2026-11        25    3:58       1:58      0:00  2:00
        2026-12         5    4:00       2:00      0:00  2:00
        all            78    3:54       1:54      0:00  2:00

      Movements
                    full  interrupted  held the road  strong wind adds  cold adds  verdict
        span raise    78            0           100%   +1.6 s at 7 m/s          -  slower, but the temperature isn't known
        span lower    78            0           100%   +0.0 s at 7 m/s          -  slower, but the temperature isn't known

      Seconds of full travel, in the usual weather (* without allowing for wind, + without allowing for temperature)
                      2026-09  2026-10  2026-11  2026-12
        span raise +     59.0     61.1     63.1     63.5
        span lower +     49.6     52.3     55.3     56.5
      """
  })
}

test "with no wind readings, the times are still corrected for temperature" with scenarios {
  with_tool(() => {
    var made = lifts(
      september,
      cooling,
      (day, _, degrees) => (62_800 - 400 * degrees, 51_400 + 62 * day - 200 * degrees),
    )
    for edit lift in made { lift.wind = none }
    expect report(made) == """
      No movement was found to be gradually slowing down.

      To watch
        mill  span lower  +7.7%  50.8 s in 2026-09  54.7 s in 2026-11  slower, but the wind isn't known

      == mill ==
      78 closures from 2026-09-07 to 2026-12-05: 0 with a second lift, 0 with a partial lift.
      The longest took 4:01, from 2026-12-02 09:00:00 UTC.

      The average closure
        month    closures  closed  machinery  operator  boat
        2026-09        21    3:47       1:47      0:00  2:00
        2026-10        27    3:52       1:52      0:00  2:00
        2026-11        25    3:57       1:57      0:00  2:00
        2026-12         5    3:59       1:59      0:00  2:00
        all            78    3:53       1:53      0:00  2:00

      Movements
                    full  interrupted  held the road  strong wind adds        cold adds  verdict
        span raise    78            0           100%                 -  +3.6 s at -2 °C  not slowing
        span lower    78            0           100%                 -  +1.8 s at -2 °C  slower, but the wind isn't known

      Seconds of full travel, in the usual weather (* without allowing for wind, + without allowing for temperature)
                      2026-09  2026-10  2026-11  2026-12
        span raise *     60.0     60.0     60.0     60.0
        span lower *     50.7     52.4     54.3     55.4
      """
  })
}

test "wherever a thermometer sticks, and at any value, it's as if those readings were empty"
    with scenarios {
  with_tool(() => {
    (first, length, degrees) = (each(0, 25, 48), each(10, 30), each(-20.0, 30.0))
    var stuck = autumn(), empty = autumn()
    for at in first..first + length {
      stuck[at].temperature = degrees
      empty[at].temperature = none
    }

    for options in ["", "--rough-wind", "--from 2026-09-14"] {
      expect report(stuck, options).replace("The check command lists 1 fault in the log.\n", "")
        == report(empty, options)
    }
  })
}

test "any temperature reading counts, even if it's stuck, or outside the chosen days"
    with scenarios {
  with_tool(() => {
    var made = autumn()
    for edit lift in made { lift.temperature = none }
    expect report(made).starts_with("Slowing down") and not report(made).contains("cold adds")

    air = List.filled_by(each(1, 10), day => "{march + 24h * day},mill,4\n").join("")
    text = report(made, "--from 2026-09-01", air)
    expect text.starts_with("No movement was found") and text.contains("cold adds")
    expect text.contains("-  slower, but the temperature isn't known\n")
      and text.contains("span raise + ")

    for edit lift in made { lift.wind = none }
    expect report(made, "", air).contains("span raise *+ ")
  })
}

test "a cold that rounds to zero shows no minus sign" with scenarios {
  with_tool(() => {
    var made = autumn()
    for edit lift in made { lift.temperature = lift.temperature.map(it => it + 1.7) }

    expect report(made).contains("+3.6 s at 0 °C")
  })
}

test "if the temperature only follows the calendar, neither it nor wear is blamed" with scenarios {
  with_tool(() => {
    // The readings are rounded to whole degrees, or else to tenths.
    (per_degree, degrees_a_day) = (each(1.0, 10.0), each(-0.22, 0.22))
    var made = lifts(september, cooling, (day, wind, _) => (60_000 + 62 * day + 400 * wind, 50_000))
    for edit lift in made {
      degrees = 10.0 + degrees_a_day * (lift.start - september).float_seconds() / 86_400.0
      lift.temperature = (degrees * per_degree).round() / per_degree
    }

    expect report(made, each("", "--rough-wind")).starts_with("""
      No movement was found to be gradually slowing down.

      To watch
        mill  span raise  +6.3%  62.0 s in 2026-09  65.9 s in 2026-11  can't be told apart from the weather
        mill  span lower  +0.0%  50.0 s in 2026-09  50.0 s in 2026-11  can't be told apart from the weather
      """)
  })
}

test "each bridge goes by its own readings, and a lack of temperatures ranks below one of winds"
    with scenarios {
  with_tool(() => {
    var no_temperatures = autumn(), neither = autumn()
    for edit lift in no_temperatures { lift.temperature = none }
    for edit lift in neither { (lift.wind, lift.temperature) = (none, none) }
    write_file("city.txt", "bridge mill\ndeck span\nbridge quay\ndeck span\n")
    write_file("mill.csv", log(no_temperatures) + "{march},mill,,,,4\n")
    write_file("quay.csv", log(neither).replace("mill", "quay"))

    text = run_command("report city.txt mill.csv quay.csv").stdout
    expect text.lines()[3..7].map(line => "{line[2..6]} {line.cut_last(',').1 else ""}") == [
      "quay  but the wind isn't known",
      "quay  but the wind isn't known",
      "mill  but the temperature isn't known",
      "mill  but the temperature isn't known",
    ]
    expect text.count("cold adds") == 1 and text.count("in the usual wind (") == 1
  })
}
