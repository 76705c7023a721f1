// Runs `closures`, `steps` and `check`, and reads what they print.
import server/scenarios { run_command, write_file }
import ./tool { found_faults, morning, printed, with_tool }

test "closures lists a plain lift, a partial lift and a reopening" with scenarios {
  with_tool(() => {
    expect run_command("closures harbour.txt morning.csv") == printed("""
      harbour: 3 closures
        began (UTC)          closed  machinery  operator  boat  lifts
        2026-03-02 07:30:00    4:46       2:59      0:13  1:34  full
        2026-03-02 09:00:00    2:51       1:52      0:14  0:45  partial
        2026-03-02 11:15:00    6:56       3:53      0:13  2:50  full + full
      """)
  })
}

test "a closure with a missing line has no times, and check says why" with scenarios {
  with_tool(() => {
    expect run_command("check harbour.txt morning.csv") == printed("harbour: 0 faults")

    write_file("lost.csv", morning.replace("2026-03-02T09:00:40Z,harbour,north-deck,raising,", ""))
    why = "north-deck finished a movement whose start isn't logged"
    expect run_command("closures harbour.txt lost.csv").stdout
      .contains("09:00:00       ?          ?         ?     ?  in doubt: {why}\n")

    checked = run_command("check harbour.txt lost.csv")
    expect checked.exit_code == 1
    expect checked.stdout.starts_with("harbour: 2 faults\n  2026-03-02 09:01:10  {why}\n")
  })
}

test "steps charts each closure, and marks what held the road" with scenarios {
  with_tool(() => {
    charts = run_command("steps harbour.txt morning.csv").stdout.split_text("\n\n").list()
    expect charts.size == 3
    expect charts[1] == """
      harbour, 2026-03-02 09:00:00 UTC: closed 2:51 = machinery 1:52 + operator 0:14 + boat 0:45
        start  movement               took  # held the road
         0:00  lights on                    |.......................................
         0:10  north-barrier lower  12.0 s  ..====..................................  full travel
         0:10  south-barrier lower  14.0 s  ..####..................................  full travel
         0:30  centre-lock unlock    8.0 s  .......##...............................  full travel
         0:40  north-deck raise     30.0 s  .........########.......................  stopped
         1:55  north-deck lower     31.0 s  ..........................#########.....  completed from partway
         2:30  centre-lock lock      8.0 s  ...................................##...  full travel
         2:40  north-barrier raise  10.0 s  .....................................===  full travel
         2:40  south-barrier raise  11.0 s  .....................................###  full travel
         2:51  lights off                   .......................................|
      """
  })
}

test "the time that one leaf stands open is the boat's" with scenarios {
  with_tool(() => {
    write_file(
      "log.csv",
      """
        time,bridge,part,event,wind
        2026-03-02T08:00:00Z,quay,lights,on,
        2026-03-02T08:00:20Z,quay,north,raising,
        2026-03-02T08:01:20Z,quay,north,up,
        2026-03-02T08:06:20Z,quay,south,raising,
        2026-03-02T08:07:20Z,quay,south,up,
        2026-03-02T08:09:20Z,quay,north,lowering,
        2026-03-02T08:10:20Z,quay,north,down,
        2026-03-02T08:14:20Z,quay,south,lowering,
        2026-03-02T08:15:20Z,quay,south,down,
        2026-03-02T08:15:30Z,quay,lights,off,
        2026-03-02T10:00:00Z,quay,lights,on,
        2026-03-02T10:00:20Z,quay,north,raising,
        2026-03-02T10:01:20Z,quay,north,up,
        2026-03-02T10:03:20Z,quay,north,lowering,
        2026-03-02T10:04:20Z,quay,north,down,
        2026-03-02T10:05:20Z,quay,south,raising,
        2026-03-02T10:05:50Z,quay,south,stopped,
        2026-03-02T10:06:35Z,quay,south,lowering,
        2026-03-02T10:07:05Z,quay,south,down,
        2026-03-02T10:07:15Z,quay,lights,off,
        """,
    )
    expect run_command("closures quay.txt log.csv") == printed("""
      quay: 2 closures
        began (UTC)          closed  machinery  operator   boat  lifts
        2026-03-02 08:00:00   15:30       4:00      0:30  11:00  full
        2026-03-02 10:00:00    7:15       3:00      1:30   2:45  full + partial
      """)
  })
}

const two_barriers = """
  bridge quay
  lights lamp
  barrier east west
  deck span
  east lower after lamp on + 10s
  west lower after lamp on + 10s
  span raise after east lower, west lower
  east raise after span lower
  west raise after span lower
  """

test "steps charts a reversal, and marks the slower of two barriers" with scenarios {
  with_tool(() => {
    write_file("quay.txt", two_barriers)
    write_file(
      "log.csv",
      """
        time,bridge,part,event
        2026-03-02T07:30:00Z,quay,lamp,on
        2026-03-02T07:30:10Z,quay,east,lowering
        2026-03-02T07:30:10Z,quay,west,lowering
        2026-03-02T07:30:20Z,quay,east,down
        2026-03-02T07:30:30Z,quay,west,down
        2026-03-02T07:30:40Z,quay,span,raising
        2026-03-02T07:31:40Z,quay,span,up
        2026-03-02T07:33:20Z,quay,span,lowering
        2026-03-02T07:33:40Z,quay,span,raising
        2026-03-02T07:34:00Z,quay,span,up
        2026-03-02T07:35:00Z,quay,span,lowering
        2026-03-02T07:36:00Z,quay,span,down
        2026-03-02T07:36:10Z,quay,east,raising
        2026-03-02T07:36:10Z,quay,west,raising
        2026-03-02T07:36:20Z,quay,west,up
        2026-03-02T07:36:30Z,quay,east,up
        2026-03-02T07:36:40Z,quay,lamp,off
        """,
    )
    expect run_command("steps quay.txt log.csv") == printed("""
      quay, 2026-03-02 07:30:00 UTC: closed 6:40 = machinery 3:30 + operator 0:30 + boat 2:40
        start  movement      took  # held the road
         0:00  lamp on             |.......................................
         0:10  east lower  10.0 s  .=......................................  full travel
         0:10  west lower  20.0 s  .##.....................................  full travel
         0:40  span raise  60.0 s  ....######..............................  full travel
         3:20  span lower  20.0 s  ....................##..................  reversed
         3:40  span raise  20.0 s  ......................##................  completed from partway
         5:00  span lower  60.0 s  ..............................######....  full travel
         6:10  west raise  10.0 s  .....................................=..  full travel
         6:10  east raise  20.0 s  .....................................##.  full travel
         6:40  lamp off            .......................................|
      """)
  })
}

test "check lists a short delay, a broken wait, and a closure that's cut off" with scenarios {
  with_tool(() => {
    write_file("quay.txt", two_barriers)
    write_file(
      "log.csv",
      """
        time,bridge,part,event
        2026-03-02T08:00:00Z,quay,lamp,on
        2026-03-02T08:00:07Z,quay,east,lowering
        2026-03-02T08:00:10Z,quay,west,lowering
        2026-03-02T08:00:17Z,quay,east,down
        2026-03-02T08:00:20Z,quay,west,down
        2026-03-02T08:00:30Z,quay,span,raising
        2026-03-02T08:01:30Z,quay,span,up
        2026-03-02T08:03:20Z,quay,span,lowering
        2026-03-02T08:04:20Z,quay,span,down
        2026-03-02T08:04:30Z,quay,east,raising
        2026-03-02T08:04:30Z,quay,west,raising
        2026-03-02T08:04:40Z,quay,east,up
        2026-03-02T08:04:40Z,quay,west,up
        2026-03-02T08:04:40Z,quay,lamp,off
        2026-03-02T09:00:00Z,quay,lamp,on
        2026-03-02T09:00:10Z,quay,east,lowering
        2026-03-02T09:00:10Z,quay,west,lowering
        2026-03-02T09:00:20Z,quay,east,down
        2026-03-02T09:00:25Z,quay,span,raising
        2026-03-02T09:00:30Z,quay,west,down
        2026-03-02T09:01:25Z,quay,span,up
        2026-03-02T09:03:20Z,quay,span,lowering
        2026-03-02T09:04:20Z,quay,span,down
        2026-03-02T09:04:30Z,quay,east,raising
        2026-03-02T09:04:30Z,quay,west,raising
        2026-03-02T09:04:40Z,quay,east,up
        2026-03-02T09:04:40Z,quay,west,up
        2026-03-02T09:04:40Z,quay,lamp,off
        2026-03-02T10:00:00Z,quay,lamp,on
        """,
    )
    expect run_command("check quay.txt log.csv") == found_faults("""
      quay: 3 faults
        2026-03-02 08:00:07  east lower didn't wait 10s after lamp on
        2026-03-02 09:00:25  span raise didn't wait for west lower
        2026-03-02 10:00:00  lamp isn't back when the log ends
      """)
  })
}
