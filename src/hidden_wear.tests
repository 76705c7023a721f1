// Runs the report on records whose wear is easy to miss, or to see where there's none.
import server/scenarios { write_file }
import ./mill { Lift, Part }
import ./tool { output_of, with_tool }

// Noon on 5 January 2026, and the days from then to the first Monday of each month.
const first_monday = Moment.from_seconds(1_767_614_400)
const mondays = [0, 28, 56, 91, 119, 147, 182, 210, 245, 273, 301, 336, 364]

fn monday(month: Int, week: Int) -> Moment { first_monday + 24h * (mondays[month] + 7 * week) }

// The part starts back this long after it set out, however long that travel took.
table starts_back_ms(part: Part) -> Int {
  :span => 180_000
  :gate => 120_000
}

// The log has four weeks of each month. `lifts` gives a week's, from the month and the week in it.
fn report(part: Part, months: Int, lifts: fn(Int, Int) -> List<Lift>, options: Str = "") -> Text {
  var made = List<Lift>()
  for week in 0..4 * months { made.append(lifts(week / 4, week % 4)) }
  for edit lift in made { lift.rest_ms = starts_back_ms(part) - lift.out_ms }

  write_file("mill.txt", "bridge mill\n{part.kind} {part.name}\n")
  write_file("log.csv", mill.log(made, part))
  output_of("report mill.txt log.csv {options}")
}

// One of ten whole seconds that average so many tenths.
fn rounded_ms(tenths: Int, turn: Int) -> Int {
  (seconds, fraction) = (tenths / 10, tenths % 10)
  is_longer = if fraction >= 8 { turn >= 10 - fraction } else { turn < fraction }
  1000 * (if is_longer { seconds + 1 } else { seconds })
}

test "on a whole-second clock, short times agree with the averages, and ignore a jam"
    with scenarios {
  with_tool(() => {
    text = report(:gate, 5, (month, week) => List.filled_by(10, at => {
      turn = (at + [0, 3, 5, 8][week]) % 10
      Lift {
        start: monday(month, week) + 6h * at,
        out_ms: if (month, week, at) == (2, 1, 4) { 34_000 } else { rounded_ms(38 + month, turn) },
        back_ms: rounded_ms([84, 84, 85, 86, 86][month], turn),
        wind: F64(4 + at % 2 * 2),
      }
    }))

    expect text == """
      Slowing down
        mill  gate lower  +10.5%  3.8 s in 2026-01  4.2 s in 2026-05

      == mill ==
      200 closures from 2026-01-05 to 2026-05-27: 0 with a second lift, 0 with a partial lift.
      The longest took 2:09, from 2026-01-05 12:00:00 UTC.

      The average closure
        month    closures  closed  machinery  operator  boat
        2026-01        40    2:08       0:12      1:56  0:00
        2026-02        40    2:08       0:12      1:56  0:00
        2026-03        40    2:09       0:13      1:56  0:00
        2026-04        40    2:09       0:13      1:56  0:00
        2026-05        40    2:09       0:13      1:56  0:00
        all           200    2:09       0:13      1:56  0:00

      Movements
                    full  interrupted  held the road  strong wind adds  verdict
        gate lower   200            0           100%   +0.0 s at 6 m/s  SLOWING
        gate raise   200            0           100%   +0.0 s at 6 m/s  not slowing

      Seconds of full travel, in the usual wind (* without allowing for wind)
                    2026-01  2026-02  2026-03  2026-04  2026-05
        gate lower      3.8      3.9      4.0      4.1      4.2
        gate raise      8.4      8.4      8.5      8.6      8.6
      """
  })
}

// The winds of each month's weeks, as the season calms.
const calming = [
  [7, 9, 11, 12, 14],
  [6, 7, 9, 10, 12],
  [4, 6, 7, 8, 10],
  [4, 6, 6, 7, 8],
  [3, 3, 4, 4, 6],
  [2, 3, 3, 4, 4],
]

// The deck takes 20 s longer to raise above 5 m/s.
fn two_speed_lifts(first: Moment, winds: [Int], wear_ms: Int) -> List<Lift> {
  List.filled_by(winds.size, at => Lift {
    start: first + 12h * at,
    out_ms: wear_ms + (if winds[at] > 5 { 80_000 } else { 60_000 }),
    back_ms: 60_000,
    wind: F64(winds[at]),
  })
}

test "an abrupt effect of a moderate wind doesn't hide wear" with scenarios {
  with_tool(() => {
    text = report(
      :span,
      6,
      (month, week) => two_speed_lifts(monday(month, week), calming[month], 1200 * month),
    )
    expect text == """
      Slowing down
        mill  span raise  +7.5%  80.0 s in 2026-01  86.0 s in 2026-06

      == mill ==
      120 closures from 2026-01-05 to 2026-06-24: 0 with a second lift, 0 with a partial lift.
      The longest took 4:00, from 2026-01-05 12:00:00 UTC.

      The average closure
        month    closures  closed  machinery  operator  boat
        2026-01        20    4:00       2:20      0:00  1:40
        2026-02        20    4:00       2:21      0:00  1:39
        2026-03        20    4:00       2:18      0:00  1:42
        2026-04        20    4:00       2:20      0:00  1:40
        2026-05        20    4:00       2:09      0:00  1:51
        2026-06        20    4:00       2:06      0:00  1:54
        all           120    4:00       2:16      0:00  1:44

      Movements
                    full  interrupted  held the road  strong wind adds  verdict
        span raise   120            0           100%  +0.0 s at 12 m/s  SLOWING
        span lower   120            0           100%  +0.0 s at 12 m/s  not slowing

      Seconds of full travel, in the usual wind (* without allowing for wind)
                    2026-01  2026-02  2026-03  2026-04  2026-05  2026-06
        span raise     80.0     81.2     82.4     83.6     84.8     86.0
        span lower     60.0     60.0     60.0     60.0     60.0     60.0
      """
  })
}

test "an abrupt effect of a moderate wind doesn't pass for wear" with scenarios {
  with_tool(() => {
    text =
      report(:span, 6, (month, week) => two_speed_lifts(monday(month, week), calming[5 - month], 0))
    expect text == """
      No movement was found to be gradually slowing down.

      == mill ==
      120 closures from 2026-01-05 to 2026-06-24: 0 with a second lift, 0 with a partial lift.
      The longest took 4:00, from 2026-01-05 12:00:00 UTC.

      The average closure
        month    closures  closed  machinery  operator  boat
        2026-01        20    4:00       2:00      0:00  2:00
        2026-02        20    4:00       2:04      0:00  1:56
        2026-03        20    4:00       2:16      0:00  1:44
        2026-04        20    4:00       2:16      0:00  1:44
        2026-05        20    4:00       2:20      0:00  1:40
        2026-06        20    4:00       2:20      0:00  1:40
        all           120    4:00       2:13      0:00  1:47

      Movements
                    full  interrupted  held the road  strong wind adds  verdict
        span raise   120            0           100%  +0.0 s at 12 m/s  not slowing
        span lower   120            0           100%  +0.0 s at 12 m/s  not slowing

      Seconds of full travel, in the usual wind (* without allowing for wind)
                    2026-01  2026-02  2026-03  2026-04  2026-05  2026-06
        span raise     80.0     80.0     80.0     80.0     80.0     80.0
        span lower     60.0     60.0     60.0     60.0     60.0     60.0
      """
  })
}

// The deck wears by a second a month, which calmer weather makes up for. From June on, the gauge
// gives `dead_reading`.
fn dying_gauge_report(dead_reading: F64?) -> Text {
  report(:span, 7, (month, week) => List.filled_by(3, day => Lift {
    start: monday(month, week) + 24h * day,
    out_ms: 68_000 + 2000 * day,
    back_ms: 60_000,
    wind: if month < 5 { F64(8 - month + 2 * day) } else { dead_reading },
  }))
}

// Here it's the spring that makes up for it.
fn dying_thermometer_report(dead_reading: F64?) -> Text {
  report(:span, 7, (month, week) => List.filled_by(4, day => Lift {
    start: monday(month, week) + 24h * day,
    out_ms: 70_500 - 3000 * (day / 2),
    back_ms: 60_000,
    wind: F64(3 + day % 2 * 3),
    temperature: if month < 5 { F64(2 * month - 1 + day / 2 * 6) } else { dead_reading },
  }))
}

test "a wind gauge that dies doesn't clear a worn part" with scenarios {
  with_tool(() => {
    expect dying_gauge_report(none) == """
      No movement was found to be gradually slowing down.

      To watch
        mill  span raise  +5.9%  68.0 s in 2026-01  72.0 s in 2026-05  slower, but the wind isn't known

      == mill ==
      84 closures from 2026-01-05 to 2026-07-29: 0 with a second lift, 0 with a partial lift.
      The longest took 4:00, from 2026-01-05 12:00:00 UTC.

      The average closure
        month    closures  closed  machinery  operator  boat
        2026-01        12    4:00       2:10      0:00  1:50
        2026-02        12    4:00       2:10      0:00  1:50
        2026-03        12    4:00       2:10      0:00  1:50
        2026-04        12    4:00       2:10      0:00  1:50
        2026-05        12    4:00       2:10      0:00  1:50
        2026-06        12    4:00       2:10      0:00  1:50
        2026-07        12    4:00       2:10      0:00  1:50
        all            84    4:00       2:10      0:00  1:50

      Movements
                    full  interrupted  held the road  strong wind adds  verdict
        span raise    84            0           100%                 -  slower, but the wind isn't known
        span lower    84            0           100%                 -  not slowing

      Seconds of full travel, in the usual wind (* without allowing for wind)
                      2026-01  2026-02  2026-03  2026-04  2026-05  2026-06  2026-07
        span raise *     70.0     70.0     70.0     70.0     70.0     70.0     70.0
        span lower *     60.0     60.0     60.0     60.0     60.0     60.0     60.0
      """
  })
}

test "a thermometer that dies doesn't clear a worn part" with scenarios {
  with_tool(() => {
    expect dying_thermometer_report(none) == """
      No movement was found to be gradually slowing down.

      To watch
        mill  span raise  +5.9%  67.5 s in 2026-01  71.5 s in 2026-05  slower, but the temperature isn't known

      == mill ==
      112 closures from 2026-01-05 to 2026-07-30: 0 with a second lift, 0 with a partial lift.
      The longest took 4:00, from 2026-01-05 12:00:00 UTC.

      The average closure
        month    closures  closed  machinery  operator  boat
        2026-01        16    4:00       2:09      0:00  1:51
        2026-02        16    4:00       2:09      0:00  1:51
        2026-03        16    4:00       2:09      0:00  1:51
        2026-04        16    4:00       2:09      0:00  1:51
        2026-05        16    4:00       2:09      0:00  1:51
        2026-06        16    4:00       2:09      0:00  1:51
        2026-07        16    4:00       2:09      0:00  1:51
        all           112    4:00       2:09      0:00  1:51

      Movements
                    full  interrupted  held the road  strong wind adds  cold adds  verdict
        span raise   112            0           100%   +0.0 s at 6 m/s          -  slower, but the temperature isn't known
        span lower   112            0           100%   +0.0 s at 6 m/s          -  not slowing

      Seconds of full travel, in the usual weather (* without allowing for wind, + without allowing for temperature)
                      2026-01  2026-02  2026-03  2026-04  2026-05  2026-06  2026-07
        span raise +     69.0     69.0     69.0     69.0     69.0     69.0     69.0
        span lower +     60.0     60.0     60.0     60.0     60.0     60.0     60.0
      """
  })
}

test "a wind gauge or a thermometer that sticks doesn't clear a worn part" with scenarios {
  with_tool(() => {
    fault = "The check command lists 1 fault in the log.\n"
    expect dying_gauge_report(0.0).replace(fault, "") == dying_gauge_report(none)
    expect dying_thermometer_report(0.0).replace(fault, "") == dying_thermometer_report(none)
  })
}

// Lifts from Monday to Wednesday, in winds that have no effect.
fn three_lifts(first: Moment, out_ms: Int, back_ms: Int) -> List<Lift> {
  List.filled_by(3, day => Lift {
    start: first + 24h * day,
    out_ms,
    back_ms,
    wind: F64(3 + 2 * day),
  })
}

// Both movements get faster in June. Raising then wears, and lowering stays level.
test "wear after a repair is named, and measured from there" with scenarios {
  with_tool(() => {
    text = report(
      :span,
      10,
      (month, week) => three_lifts(
        monday(month, week),
        out_ms: if month < 5 { 70_000 } else { 60_000 + 600 * (month - 5) },
        back_ms: if month < 5 { 66_000 } else { 60_000 },
      ),
    )

    expect text == """
      Slowing down
        mill  span raise  +4.0%  60.0 s in 2026-06  62.4 s in 2026-10

      == mill ==
      120 closures from 2026-01-05 to 2026-10-28: 0 with a second lift, 0 with a partial lift.
      The longest took 4:06, from 2026-01-05 12:00:00 UTC.

      The average closure
        month    closures  closed  machinery  operator  boat
        2026-01        12    4:06       2:16      0:00  1:50
        2026-02        12    4:06       2:16      0:00  1:50
        2026-03        12    4:06       2:16      0:00  1:50
        2026-04        12    4:06       2:16      0:00  1:50
        2026-05        12    4:06       2:16      0:00  1:50
        2026-06        12    4:00       2:00      0:00  2:00
        2026-07        12    4:00       2:01      0:00  1:59
        2026-08        12    4:00       2:01      0:00  1:59
        2026-09        12    4:00       2:02      0:00  1:58
        2026-10        12    4:00       2:02      0:00  1:58
        all           120    4:03       2:09      0:00  1:54

      Movements
                    full  interrupted  held the road  strong wind adds  verdict
        span raise   120            0           100%   +0.0 s at 7 m/s  SLOWING
        span lower   120            0           100%   +0.0 s at 7 m/s  not slowing

      Seconds of full travel, in the usual wind (* without allowing for wind)
                    2026-01  2026-02  2026-03  2026-04  2026-05  2026-06  2026-07  2026-08  2026-09  2026-10
        span raise     70.0     70.0     70.0     70.0     70.0     60.0     60.6     61.2     61.8     62.4
        span lower     66.0     66.0     66.0     66.0     66.0     60.0     60.0     60.0     60.0     60.0
      """
  })
}

// Raising wears until a repair in November, which only undoes part of it. Lowering jumps in July.
test "a part that's level since a partial repair is slower, but not steadily" with scenarios {
  with_tool(() => {
    text = report(
      :span,
      13,
      (month, week) => three_lifts(
        monday(month, week),
        out_ms: if month < 10 { 60_000 + 1000 * month } else { 66_000 },
        back_ms: if month < 6 { 50_000 } else { 54_000 },
      ),
    )

    expect text == """
      No movement was found to be gradually slowing down.

      To watch
        mill  span lower   +8.0%  50.0 s in 2026-01  54.0 s in 2027-01  suddenly slower
        mill  span raise  +10.0%  60.0 s in 2026-01  66.0 s in 2027-01  slower, but not steadily

      == mill ==
      156 closures from 2026-01-05 to 2027-01-27: 0 with a second lift, 0 with a partial lift.
      The longest took 3:54, from 2026-07-06 12:00:00 UTC.

      The average closure
        month    closures  closed  machinery  operator  boat
        2026-01        12    3:50       1:50      0:00  2:00
        2026-02        12    3:50       1:51      0:00  1:59
        2026-03        12    3:50       1:52      0:00  1:58
        2026-04        12    3:50       1:53      0:00  1:57
        2026-05        12    3:50       1:54      0:00  1:56
        2026-06        12    3:50       1:55      0:00  1:55
        2026-07        12    3:54       2:00      0:00  1:54
        2026-08        12    3:54       2:01      0:00  1:53
        2026-09        12    3:54       2:02      0:00  1:52
        2026-10        12    3:54       2:03      0:00  1:51
        2026-11        12    3:54       2:00      0:00  1:54
        2026-12        12    3:54       2:00      0:00  1:54
        2027-01        12    3:54       2:00      0:00  1:54
        all           156    3:52       1:57      0:00  1:55

      Movements
                    full  interrupted  held the road  strong wind adds  verdict
        span raise   156            0           100%   +0.0 s at 7 m/s  slower, but not steadily
        span lower   156            0           100%   +0.0 s at 7 m/s  suddenly slower

      Seconds of full travel, in the usual wind (* without allowing for wind)
                    2026-02  2026-03  2026-04  2026-05  2026-06  2026-07  2026-08  2026-09  2026-10  2026-11  2026-12  2027-01
        span raise     61.0     62.0     63.0     64.0     65.0     66.0     67.0     68.0     69.0     66.0     66.0     66.0
        span lower     50.0     50.0     50.0     50.0     50.0     54.0     54.0     54.0     54.0     54.0     54.0     54.0
      """
  })
}

test "a lower threshold shows slight wear, but not what's slighter still" with scenarios {
  with_tool(() => {
    text = report(
      :span,
      5,
      (month, week) => three_lifts(monday(month, week), 60_000 + 300 * month, 50_000 + 200 * month),
      "--threshold 1.8",
    )
    expect text == """
      Slowing down
        mill  span raise  +2.0%  60.0 s in 2026-01  61.2 s in 2026-05

      == mill ==
      60 closures from 2026-01-05 to 2026-05-27: 0 with a second lift, 0 with a partial lift.
      The longest took 3:51, from 2026-05-04 12:00:00 UTC.

      The average closure
        month    closures  closed  machinery  operator  boat
        2026-01        12    3:50       1:50      0:00  2:00
        2026-02        12    3:50       1:51      0:00  1:59
        2026-03        12    3:50       1:51      0:00  1:59
        2026-04        12    3:51       1:52      0:00  1:59
        2026-05        12    3:51       1:52      0:00  1:59
        all            60    3:50       1:51      0:00  1:59

      Movements
                    full  interrupted  held the road  strong wind adds  verdict
        span raise    60            0           100%   +0.0 s at 7 m/s  SLOWING
        span lower    60            0           100%   +0.0 s at 7 m/s  not slowing

      Seconds of full travel, in the usual wind (* without allowing for wind)
                    2026-01  2026-02  2026-03  2026-04  2026-05
        span raise     60.0     60.3     60.6     60.9     61.2
        span lower     50.0     50.2     50.4     50.6     50.8
      """
  })
}

test "a temperature that follows the calendar gets even a level movement listed" with scenarios {
  with_tool(() => {
    text = report(:span, 5, (month, week) => {
      var lifts = three_lifts(monday(month, week), 60_000 + 1000 * month, 50_000)
      for day, edit lift in lifts {
        lift.temperature = F64(4 + mondays[month] + 7 * week + day) / 10.0
      }

      lifts
    })

    expect text == """
      No movement was found to be gradually slowing down.

      To watch
        mill  span raise  +6.7%  60.0 s in 2026-01  64.0 s in 2026-05  can't be told apart from the weather
        mill  span lower  +0.0%  50.0 s in 2026-01  50.0 s in 2026-05  can't be told apart from the weather

      == mill ==
      60 closures from 2026-01-05 to 2026-05-27: 0 with a second lift, 0 with a partial lift.
      The longest took 3:50, from 2026-01-05 12:00:00 UTC.

      The average closure
        month    closures  closed  machinery  operator  boat
        2026-01        12    3:50       1:50      0:00  2:00
        2026-02        12    3:50       1:51      0:00  1:59
        2026-03        12    3:50       1:52      0:00  1:58
        2026-04        12    3:50       1:53      0:00  1:57
        2026-05        12    3:50       1:54      0:00  1:56
        all            60    3:50       1:52      0:00  1:58

      Movements
                    full  interrupted  held the road  strong wind adds  cold adds  verdict
        span raise    60            0           100%   +0.0 s at 7 m/s          -  can't be told apart from the weather
        span lower    60            0           100%   +0.0 s at 7 m/s          -  can't be told apart from the weather

      Seconds of full travel, in the usual weather (* without allowing for wind, + without allowing for temperature)
                      2026-01  2026-02  2026-03  2026-04  2026-05
        span raise +     60.0     61.0     62.0     63.0     64.0
        span lower +     50.0     50.0     50.0     50.0     50.0
      """
  })
}
