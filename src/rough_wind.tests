// Runs `report` on rough wind readings, with and without --rough-wind.
import server/scenarios { run_command, write_file }
import ./mill
import ./tool { printed, with_tool }

test "with --rough-wind, a deck isn't named for what rough readings can explain" with scenarios {
  with_tool(() => {
    write_file("log.csv", mill.wind_log(mill.rough_autumn()))
    expect run_command("report mill.txt log.csv --rough-wind") == printed("""
      Slowing down
        mill  span lower  +10.9%  50.9 s in 2026-09  56.5 s in 2026-11

      To watch
        mill  span raise  +5.9%  66.5 s in 2026-09  70.4 s in 2026-11  can't be told apart from the wind

      == mill ==
      78 closures from 2026-09-07 to 2026-12-05: 0 with a second lift, 0 with a partial lift.
      The longest took 4:16, from 2026-11-30 09:00:00 UTC.

      The average closure
        month    closures  closed  machinery  operator  boat
        2026-09        21    3:54       1:54      0:00  2:00
        2026-10        27    4:00       2:00      0:00  2:00
        2026-11        25    4:10       2:10      0:00  2:00
        2026-12         5    4:12       2:12      0:00  2:00
        all            78    4:02       2:02      0:00  2:00

      Movements
                    full  interrupted  held the road  strong wind adds  verdict
        span raise    78            0           100%  +6.2 s at 16 m/s  can't be told apart from the wind
        span lower    78            0           100%  +0.1 s at 16 m/s  SLOWING

      Seconds of full travel, in the usual wind (* without allowing for wind)
                    2026-09  2026-10  2026-11  2026-12
        span raise     66.6     67.7     70.6     71.9
        span lower     50.8     53.2     55.6     57.0
      """)
  })
}

test "without --rough-wind, the report says which naming needs good readings" with scenarios {
  with_tool(() => {
    write_file("log.csv", mill.wind_log(mill.rough_autumn()))
    expect run_command("report mill.txt log.csv") == printed("""
      Slowing down
        mill  span lower  +10.9%  50.9 s in 2026-09  56.5 s in 2026-11
        mill  span raise   +5.9%  66.5 s in 2026-09  70.4 s in 2026-11  only if the wind readings are good

      == mill ==
      78 closures from 2026-09-07 to 2026-12-05: 0 with a second lift, 0 with a partial lift.
      The longest took 4:16, from 2026-11-30 09:00:00 UTC.

      The average closure
        month    closures  closed  machinery  operator  boat
        2026-09        21    3:54       1:54      0:00  2:00
        2026-10        27    4:00       2:00      0:00  2:00
        2026-11        25    4:10       2:10      0:00  2:00
        2026-12         5    4:12       2:12      0:00  2:00
        all            78    4:02       2:02      0:00  2:00

      Movements
                    full  interrupted  held the road  strong wind adds  verdict
        span raise    78            0           100%  +6.2 s at 16 m/s  SLOWING
        span lower    78            0           100%  +0.1 s at 16 m/s  SLOWING

      Seconds of full travel, in the usual wind (* without allowing for wind)
                    2026-09  2026-10  2026-11  2026-12
        span raise     66.6     67.7     70.6     71.9
        span lower     50.8     53.2     55.6     57.0
      """)
  })
}
