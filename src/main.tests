// Runs the commands on chosen bridges and days, and on input that has to be refused.
import server/scenarios { run_command, write_file }
import ./mill { weather_rows }
import ./tool { morning, printed, refused, with_tool }

test "a bridge and days can be chosen, and a closure belongs to the day it began" with scenarios {
  with_tool(() => {
    write_file("city.txt", "bridge a\nlights l\nbridge b\nlights l\n")
    write_file(
      "log.csv",
      "time,bridge,part,event\n2026-03-01T23:59:59Z,a,l,on\n2026-03-02T00:01:00Z,a,l,off",
    )
    expect run_command("closures city.txt log.csv --from 2026-03-01 --to 2026-03-01") == printed("""
      a: 1 closure
        began (UTC)          closed  machinery  operator  boat  lifts
        2026-03-01 23:59:59    1:01       0:00      1:01  0:00  none

      b: 0 closures
      """)
    expect run_command("closures city.txt log.csv --bridge a --from 2026-03-02")
      == printed("a: 0 closures")
    expect run_command("closures city.txt log.csv --bridge a --to 2026-02-28")
      == printed("a: 0 closures")
  })
}

test "a chosen day's closures keep their faults, even if those showed on another day"
    with scenarios {
  with_tool(() => {
    write_file("city.txt", "bridge a\nlights l\n")
    rows = ["01T23:00:00Z,a,l,on", "02T08:00:00Z,a,l,on", "02T08:05:00Z,a,l,off"]
    write_file("log.csv", "time,bridge,part,event\n" + rows.map(row => "2026-03-{row}\n").join(""))
    expect run_command("closures city.txt log.csv --to 2026-03-01").stdout.contains("in doubt")
    expect run_command("check city.txt log.csv --to 2026-03-01").exit_code == 1
    expect run_command("check city.txt log.csv --to 2026-02-28") == printed("a: 0 faults")
  })
}

test "bad input is refused, with its file and line" with scenarios {
  with_tool(() => {
    expect run_command("check x morning.csv") == refused("x: no such file or folder")
    expect run_command("check harbour.txt x") == refused("x: no such file or folder")

    write_file("bad.txt", "bridge b\ndeck a a\n")
    expect run_command("check bad.txt morning.csv")
      == refused("bad.txt:2: there are two parts named a")
    expect run_command("check harbour.txt -", input: "time,bridge\n\nnoon,harbour\n")
      == refused("-:3: expected a time such as 2026-03-01T08:15:00Z")

    check = "check harbour.txt morning.csv"
    expect run_command("{check} --bridge x") == refused("the description has no bridge named `x`")
    expect run_command("{check} --from 2026-03-02 --to 2026-03-01")
      == refused("--from is after --to")
    expect run_command("{check} --lost-after 0s").exit_code == 2
  })
}

test "check doesn't pass a file whose events it never read" with scenarios {
  with_tool(() => {
    (file, message) = each(
      (morning.replace("part,event", "Part,Event"), "2: the header has no column named `part`"),
      ("2026-03-02T07:30:00Z,harbour,lights,on,4.2\n", "1: the header has no column named `time`"),
    )
    expect run_command("check harbour.txt -", input: file) == refused("-:{message}")
  })
}

// One lift, with the same further cells on each row.
fn one_lift(columns: Str, cells: Str) -> Text {
  """
    time,bridge,part,event,{columns}
    2026-03-02T07:30:00Z,mill,span,raising,{cells}
    2026-03-02T07:31:00Z,mill,span,up,{cells}
    2026-03-02T07:33:00Z,mill,span,lowering,{cells}
    2026-03-02T07:34:00Z,mill,span,down,{cells}
    """
}

test "a column headed Temperature is refused, and not ignored" with scenarios {
  with_tool(() => {
    write_file("log.csv", one_lift("wind,Temperature", "4.2,-1.5"))
    expect run_command("report mill.txt log.csv")
      == refused("log.csv:1: the column `Temperature` has to be named `temperature`")
  })
}

test "beside the right names, other columns are ignored" with scenarios {
  with_tool(() => {
    columns = "wind_direction,wind,temp_sensor,temperature,attempt"
    write_file("log.csv", one_lift(columns, "NW,4.2,ok,-1.5,1"))
    expect run_command("closures mill.txt log.csv") == printed("""
      mill: 1 closure
        began (UTC)          closed  machinery  operator  boat  lifts
        2026-03-02 07:30:00    4:00       2:00      0:00  2:00  full
      """)
  })
}

test "a thermometer's error code stops the run" with scenarios {
  with_tool(() => {
    rows = weather_rows([104], "-90") + weather_rows([105], "") + weather_rows([106], "120")
    write_file("air.csv", "time,bridge,temperature\n{rows}")
    expect run_command("check mill.txt air.csv") == printed("mill: 0 faults")

    write_file("air.csv", "time,bridge,temperature\n{rows}{weather_rows([107], "-127")}")
    expect run_command("check mill.txt air.csv")
      == refused("air.csv:5: expected a temperature from -90 to 120 °C")
  })
}

test "a closure is put together from a file and standard input, across midnight" with scenarios {
  with_tool(() => {
    write_file("city.txt", "bridge quay\ndeck span\nbridge mill\ndeck span\n")
    write_file(
      "early.csv",
      """
        time,bridge,part,event
        2026-03-02T12:00:00Z,quay,span,raising
        2026-03-02T12:01:00Z,quay,span,up
        2026-03-02T12:02:00Z,quay,span,lowering
        2026-03-02T12:03:00Z,quay,span,down
        2026-03-02T23:58:00Z,mill,span,raising
        2026-03-02T23:59:00Z,mill,span,up
        2026-03-03T00:00:30Z,mill,span,lowering
        """,
    )
    late = """
      time,bridge,part,event
      2026-03-03T00:59:00+01:00,mill,span,up
      2026-03-03T01:00:30+01:00,mill,span,lowering
      2026-03-03T01:01:35+01:00,mill,span,down
      2026-03-03T09:00:00+01:00,mill,span,raising
      2026-03-03T09:01:00+01:00,mill,span,up
      2026-03-03T09:02:00+01:00,mill,span,lowering
      2026-03-03T09:03:00+01:00,mill,span,down
      """
    command = "closures city.txt - early.csv --bridge mill --to 2026-03-02"
    expect run_command(command, input: late) == printed("""
      mill: 1 closure
        began (UTC)          closed  machinery  operator  boat  lifts
        2026-03-02 23:58:00    3:35       2:05      0:00  1:30  full
      """)
  })
}

test "waits that form a circle are refused, with their line" with scenarios {
  with_tool(() => {
    write_file(
      "quay.txt",
      """
        bridge quay
        lock bolt
        deck span
        span raise after bolt unlock
        bolt unlock after span raise
        """,
    )
    write_file("log.csv", "time,bridge,part,event\n")
    expect run_command("check quay.txt log.csv") == refused(
      "quay.txt:5: these wait for each other, so none could start: bolt unlock, span raise"
    )
  })
}
