// Runs the commands on a log that falls silent.
import server/scenarios { run_command, write_file }
import ./tool { found_faults, printed, refused, with_tool }

// The log fails with a leaf up, and comes back three days later. The next closure is silent for
// exactly two hours.
const outage = """
  time,bridge,part,event,wind
  2026-03-02T08:00:00Z,quay,lights,on,
  2026-03-02T08:00:20Z,quay,north,raising,
  2026-03-02T08:01:20Z,quay,north,up,
  2026-03-05T08:01:20Z,quay,north,lowering,
  2026-03-05T08:02:20Z,quay,north,down,
  2026-03-05T08:02:30Z,quay,lights,off,
  2026-03-06T08:00:00Z,quay,lights,on,
  2026-03-06T08:00:20Z,quay,north,raising,
  2026-03-06T08:01:20Z,quay,north,up,
  2026-03-06T10:01:20Z,quay,north,lowering,
  2026-03-06T10:02:20Z,quay,north,down,
  2026-03-06T10:02:30Z,quay,lights,off,
  2026-03-03T08:00:00Z,quay,,,4
  """

test "a closure with an outage in it is in doubt, and check says why" with scenarios {
  with_tool(() => {
    write_file("log.csv", outage)
    expect run_command("closures quay.txt log.csv") == printed("""
      quay: 2 closures
        began (UTC)           closed  machinery  operator     boat  lifts
        2026-03-02 08:00:00        ?          ?         ?        ?  in doubt: nothing was logged for 72:00:00
        2026-03-06 08:00:00  2:02:30       2:00      0:30  2:00:00  full
      """)
    expect run_command("check quay.txt log.csv") == found_faults("""
      quay: 1 fault
        2026-03-02 08:01:20  nothing was logged for 72:00:00
      """)
  })
}

test "--silent-after sets how long a silence may be" with scenarios {
  with_tool(() => {
    write_file("log.csv", outage)
    expect run_command("closures quay.txt log.csv --silent-after 72h") == printed("""
      quay: 2 closures
        began (UTC)            closed  machinery  operator      boat  lifts
        2026-03-02 08:00:00  72:02:30       2:00      0:30  72:00:00  full
        2026-03-06 08:00:00   2:02:30       2:00      0:30   2:00:00  full
      """)

    command = "{each("report", "closures", "steps", "check")} quay.txt log.csv"
    expect run_command("{command} --silent-after 72h") != run_command(command)
    expect run_command("{command} --silent-after 2h") == run_command(command)
    expect run_command("{command} --silent-after 0s")
      == refused("--silent-after: must be more than zero (see --help)")
  })
}
