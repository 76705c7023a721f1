// These tests run the real main with --by-kind.
import server/scenarios { CommandResult, run_command, write_file }
import ./mill
import ./samples
import ./tool { printed, refused, with_tool }
import ./toy

const quay = """
  bridge quay
  lights lamp
  barrier gate
  lock bolt
  deck span

  gate lower after lamp on + 10s
  bolt unlock after gate lower
  span raise after bolt unlock + 2s
  bolt lock after span lower
  gate raise after bolt lock
  lamp off after gate raise
  """

const plain = """
  07:30:00 lamp on, 07:30:10 gate lowering, 07:30:22 gate down, 07:30:25 bolt unlocking,
  07:30:33 bolt unlocked, 07:30:40 span raising, 07:31:40 span up, 07:33:20 span lowering,
  07:34:22 span down, 07:34:25 bolt locking, 07:34:34 bolt locked, 07:34:40 gate raising,
  07:34:51 gate up, 07:34:51 lamp off
  """

const second_lift = """
  09:00:00 lamp on, 09:00:15 gate lowering, 09:00:27 gate down, 09:00:27 bolt unlocking,
  09:00:35 bolt unlocked, 09:00:37 span raising, 09:01:37 span up, 09:03:00 span lowering,
  09:03:25 span raising, 09:03:51 span up, 09:05:30 span lowering, 09:06:30 span down,
  09:06:34 bolt locking, 09:06:42 bolt locked, 09:06:44 gate raising, 09:06:55 gate up,
  09:06:57 lamp off
  """

const partial_lift = """
  11:00:00 lamp on, 11:00:10 gate lowering, 11:00:23 gate down, 11:00:25 bolt unlocking,
  11:00:33 bolt unlocked, 11:00:35 span raising, 11:01:05 span stopped, 11:01:55 span lowering,
  11:02:27 span down, 11:02:30 bolt locking, 11:02:39 bolt locked, 11:02:41 gate raising,
  11:02:53 gate up, 11:02:53 lamp off
  """

const no_lift = """
  13:00:00 lamp on, 13:00:10 gate lowering, 13:00:22 gate down, 13:00:50 gate raising,
  13:01:01 gate up, 13:01:02 lamp off
  """

fn with_lost_lines() -> Text {
  plain.replace("07:31:40 span up,", "").replace("07:33:20 span lowering,", "")
}

// Rows of a log, from events such as "07:30:00 lamp on, 07:30:10 gate lowering".
fn rows(day: Str, events: Str, bridge: Str = "quay") -> Text {
  events.split(',')
    .map(entry => {
      [time, part, event] = entry.words().list() else panic("not an event")
      "2026-{day}T{time}Z,{bridge},{part},{event}\n"
    })
    .join("")
}

fn write_input(description: Str, log: Str) {
  write_file("bridges.txt", description)
  write_file("log.csv", "time,bridge,part,event\n{log}")
}

fn run(command: Str) -> CommandResult { run_command("{command} bridges.txt log.csv") }

test "four columns replace the machinery's, but only with --by-kind" with scenarios {
  with_tool(() => {
    write_input(quay, rows("03-02", plain))
    expect run("closures --by-kind") == printed("""
      quay: 1 closure
        began (UTC)          closed  delays  barriers  locks  decks  operator  boat  lifts
        2026-03-02 07:30:00    4:51    0:12      0:23   0:17   2:02      0:17  1:40  full
      """)
    expect run("closures") == printed("""
      quay: 1 closure
        began (UTC)          closed  machinery  operator  boat  lifts
        2026-03-02 07:30:00    4:51       2:54      0:17  1:40  full
      """)
  })
}

test "--by-kind counts second lifts and interrupted movements" with scenarios {
  with_tool(() => {
    write_input(quay, rows("03-02", "{second_lift},{partial_lift},{no_lift}"))
    expect run("closures --by-kind") == printed("""
      quay: 3 closures
        began (UTC)          closed  delays  barriers  locks  decks  operator  boat  lifts
        2026-03-02 09:00:00    6:57    0:12      0:23   0:16   2:51      0:13  3:02  full + full
        2026-03-02 11:00:00    2:53    0:12      0:25   0:17   1:02      0:07  0:50  partial
        2026-03-02 13:00:00    1:02    0:10      0:23   0:00   0:00      0:29  0:00  none
      """)
  })
}

test "a closure in doubt has a question mark in each column" with scenarios {
  later = """
    15:00:00 lamp on, 15:00:10 gate lowering, 15:00:22 gate down, 15:00:25 bolt unlocking,
    15:00:33 bolt unlocked, 15:00:40 span raising, 15:01:40 span up, 15:03:20 span lowering,
    15:04:22 span down, 15:04:25 bolt locking, 15:04:34 bolt locked, 15:04:40 gate raising,
    15:04:51 gate up, 15:04:51 lamp off
    """
  with_tool(() => {
    write_input(quay, rows("03-02", "{with_lost_lines()},{later}"))
    expect run("closures --by-kind") == printed("""
      quay: 2 closures
        began (UTC)          closed  delays  barriers  locks  decks  operator  boat  lifts
        2026-03-02 07:30:00       ?       ?         ?      ?      ?         ?     ?  in doubt: span finished a movement whose start isn't logged
        2026-03-02 15:00:00    4:51    0:12      0:23   0:17   2:02      0:17  1:40  full
      """)
  })
}

test "a lock only counts while the road is closed" with scenarios {
  events = """
    07:29:57 bolt unlocking, 07:30:00 lamp on, 07:30:05 bolt unlocked, 07:30:10 span raising,
    07:31:10 span up, 07:32:10 span lowering, 07:33:10 span down, 07:33:14 bolt locking,
    07:33:16 lamp off, 07:33:22 bolt locked
    """
  with_tool(() => {
    write_input("bridge quay\nlights lamp\nlock bolt\ndeck span\n", rows("03-02", events))
    expect run("closures --by-kind") == printed("""
      quay: 1 closure
        began (UTC)          closed  delays  barriers  locks  decks  operator  boat  lifts
        2026-03-02 07:30:00    3:16    0:00      0:00   0:07   2:00      0:09  1:00  full
      """)
  })
}

test "time that a barrier and a lock share counts once, and each row still adds up" with scenarios {
  events = """
    08:00:00 gate lowering, 08:00:00 bolt unlocking, 08:00:08 bolt unlocked,
    08:00:12 gate down, 08:00:20 span raising, 08:01:20 span up,
    08:02:20 span lowering, 08:03:20 span down, 08:03:20 bolt locking,
    08:03:25 gate raising, 08:03:32 bolt locked, 08:03:35 gate up,
    09:00:00 gate lowering, 09:00:00 bolt unlocking, 09:00:08.400 gate down,
    09:00:12.400 bolt unlocked, 09:00:12.400 span raising, 09:01:12.800 span up,
    09:02:10 span lowering, 09:03:10 span down, 09:03:10 bolt locking,
    09:03:10 gate raising, 09:03:20.400 bolt locked, 09:03:20.400 gate up
    """
  with_tool(() => {
    write_input("bridge quay\nbarrier gate\nlock bolt\ndeck span\n", rows("03-02", events))
    expect run("closures --by-kind") == printed("""
      quay: 2 closures
        began (UTC)          closed  delays  barriers  locks  decks  operator  boat  lifts
        2026-03-02 08:00:00    3:35    0:00      0:22   0:05   2:00      0:08  1:00  full
        2026-03-02 09:00:00    3:20    0:00      0:10   0:13   2:00      0:00  0:57  full
      """)
  })
}

test "days can be chosen, and a bridge has all four columns whatever its parts" with scenarios {
  lift = "08:00:00 span raising, 08:01:00 span up, 08:02:30 span lowering, 08:03:35 span down"
  log = rows("03-02", plain) + rows("03-03", lift, "mill")
  with_tool(() => {
    write_input("{quay}\n\nbridge mill\ndeck span\n", log)
    expect run("closures --by-kind --from 2026-03-03") == printed("""
      quay: 0 closures

      mill: 1 closure
        began (UTC)          closed  delays  barriers  locks  decks  operator  boat  lifts
        2026-03-03 08:00:00    3:35    0:00      0:00   0:00   2:05      0:00  1:30  full
      """)
  })
}

test "the help explains --by-kind" with scenarios {
  with_tool(() => {
    expect run_command("{each("closures", "report")} --help").stdout
      .contains("--by-kind            split machinery into delays, barriers, locks and decks")
  })
}

test "steps and check refuse --by-kind" with scenarios {
  with_tool(() => {
    write_input(quay, rows("03-02", plain))
    expect run("{each("steps", "check")} --by-kind")
      == refused("unknown option --by-kind (see --help)")
  })
}

test "the report averages each kind, without the closures in doubt" with scenarios {
  partial = """
    07:30:00 lamp on, 07:30:10 gate lowering, 07:30:23 gate down, 07:30:25 bolt unlocking,
    07:30:33 bolt unlocked, 07:30:35 span raising, 07:31:05 span stopped, 07:31:55 span lowering,
    07:32:27 span down, 07:32:30 bolt locking, 07:32:39 bolt locked, 07:32:41 gate raising,
    07:32:53 gate up, 07:32:53 lamp off
    """
  slower = """
    07:30:00 lamp on, 07:30:10 gate lowering, 07:30:22 gate down, 07:30:25 bolt unlocking,
    07:30:33 bolt unlocked, 07:30:40 span raising, 07:31:42 span up, 07:33:25 span lowering,
    07:34:28 span down, 07:34:31 bolt locking, 07:34:43 bolt locked, 07:34:47 gate raising,
    07:34:59 gate up, 07:34:59 lamp off
    """
  log = rows("03-02", plain)
    + rows("03-09", partial)
    + rows("04-01", slower)
    + rows("04-02", with_lost_lines())
  with_tool(() => {
    write_input(quay, log)
    expect run("report --by-kind") == printed("""
      Too few travels to tell what's slowing down: that takes 8 weeks, in 3 months.

      == quay ==
      3 closures from 2026-03-02 to 2026-04-01: 0 with a second lift, 1 with a partial lift.
      The longest took 4:59, from 2026-04-01 07:30:00 UTC.
      Left out: 1 closure in doubt.
      The check command lists 1 fault in the log.

      The average closure
        month    closures  closed  delays  barriers  locks  decks  operator  boat
        2026-03         2    3:52    0:12      0:24   0:17   1:32      0:12  1:15
        2026-04         1    4:59    0:12      0:24   0:20   2:05      0:15  1:43
        all             3    4:14    0:12      0:24   0:18   1:43      0:13  1:24

      Movements
                     full  interrupted  held the road  strong wind adds  verdict
        gate lower      3            0           100%                 -  too few travels to tell
        gate raise      3            0           100%                 -  too few travels to tell
        bolt unlock     3            0           100%                 -  too few travels to tell
        bolt lock       3            0           100%                 -  too few travels to tell
        span raise      2            1           100%                 -  too few travels to tell
        span lower      2            1           100%                 -  too few travels to tell

      Seconds of full travel, in the usual wind (* without allowing for wind)
                       2026-03  2026-04
        gate lower *      12.5     12.0
        gate raise *      11.5     12.0
        bolt unlock *      8.0      8.0
        bolt lock *        9.0     12.0
        span raise *      60.0     62.0
        span lower *      62.0     63.0
      """)
  })
}

fn seconds_in(cell: Str) -> Int {
  (minutes, some(seconds)) = cell.cut(':') else panic("not a time")
  (minutes.to_int() else panic("not minutes")) * 60 + (seconds.to_int() else panic("not seconds"))
}

// The words of each line, with the four columns of every table added up into one.
fn added_up(text: Str) -> List<List<Text>> {
  var is_in_table = false
  text.lines().map(line => {
    words = line.words().map(word => "{word}")
    if words.is_empty() { is_in_table = false }
    if words.has("delays") {
      is_in_table = true
      return words[..3] + ["machinery"] + words[7..]
    }

    if not is_in_table { return words }
    if words[3] == "?" { return words[..4] + words[7..] }
    total = words[3..7].sum(cell => seconds_in(cell))
    words[..3] + ["{total / 60}:{(total % 60).zero_pad(2)}"] + words[7..]
  })
}

fn expect_only_machinery_is_split(command: Str) {
  (split, whole) = (run("{command} --by-kind"), run(command))
  expect split.exit_code == 0 and split.stdout.contains("delays")
  expect added_up(split.stdout) == added_up(whole.stdout)
}

test "whatever the other options, --by-kind changes no verdict and no other figure" with scenarios {
  with_tool(() => {
    write_file("bridges.txt", mill.description)
    write_file("log.csv", mill.wind_log(mill.rough_autumn()))
    expect_only_machinery_is_split(
      each(
        "report",
        "report --rough-wind",
        "report --threshold 8 --bridge mill",
        "report --from 2026-09-14 --to 2026-11-30",
        "{each("report", "closures")} --lost-after 70s --silent-after 3m",
      )
    )
  })
}

test "the four kinds add up to the machinery time, though they overlap and aren't whole seconds"
    with scenarios {
  // `second` is how long one of the toy's seconds lasts.
  (seed, second) = (each(0..5), each(1337ms, 2500ms))
  var log = ""
  for run_number in 0..4 {
    start = Moment.from_seconds(1_767_225_600) + 24h * 20 * run_number
    for line in toy.run(toy.random_orders(seed * 4 + run_number, 60), true).log {
      log.add("{start + second * line.time},b,{line.machine.name},{line.word}\n")
    }
  }

  with_tool(() => {
    write_input(samples.parts + toy.waits, log)
    expect_only_machinery_is_split(each("report", "closures"))
  })
}
