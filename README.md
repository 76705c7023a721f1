# drawbridge

`drawbridge` is a command for engineers who maintain drawbridges. It reads the controllers' logs,
and reports which movements are gradually getting slower, allowing for wind and temperature. It also
rebuilds each road closure, and splits its time between the machinery, the operator and the boats.

## Try it
From this folder, build the command, make up half a year's log, and ask for the report:

    stet build -o drawbridge
    python3 examples/make_log.py > half-year.csv
    ./drawbridge report examples/harbour.txt half-year.csv

The report begins like this, and goes on with tables for each bridge:

    Slowing down
      harbour  centre-lock lock  +17.4%   8.1 s in 2026-01   9.5 s in 2026-06
      harbour  north-deck raise   +8.0%  62.0 s in 2026-01  66.9 s in 2026-06

## The input
Every command takes a description of the bridges, and then their logs.

**The description** lists each bridge's parts by kind, and then what waits for what. `+ 10s` is a
delay that the controller has to keep, and `#` begins a comment. examples/harbour.txt is a whole
one.

    bridge harbour
    lights  lights
    barrier north-barrier south-barrier
    lock    centre-lock
    deck    north-deck south-deck

    north-barrier lower after lights on + 10s
    centre-lock unlock  after north-barrier lower, south-barrier lower

| Kind | Movements | Events in the log |
|-|-|-|
| lights | on, off | on, off |
| barrier | lower, raise | lowering, down, raising, up, stopped |
| lock | unlock, lock | unlocking, unlocked, locking, locked, stopped |
| deck | raise, lower | raising, up, lowering, down, stopped |

`stopped` means that the part halted short of an end. A reversal needs no `stopped` before it.

**The logs** are one or more CSV files, or `-` for standard input. They may overlap and be in any
order. A controller's export has to be converted to this form:

    time,bridge,part,event,wind,temperature
    2026-03-02T07:30:00Z,harbour,lights,on,4.2,-1.5
    2026-03-02T07:30:10Z,harbour,north-barrier,lowering,,

Times are RFC 3339, with any offset. `wind` is in m/s, and `temperature` is in °C, from -90 to 120.
Each may be empty or left out, or come in a file of its own, beside the columns `time,bridge`. Other
columns are ignored, unless they look like a misspelling of those two.

## The verdicts
The report compares each movement's full travels, from one end to the other, after correcting them
to the usual wind. It corrects for temperature too if the bridge has any temperature reading. A
movement is *slower* if its time has grown by 3% or more (`--threshold PERCENT`).

| Verdict | List | What it means |
|-|-|-|
| SLOWING | Slowing down | It has grown steadily slower, even among travels in like weather. |
| suddenly slower | To watch | It passes the same tests, but the change looks like one step. |
| slower, but the wind isn't known | To watch | It's slower, but too many wind readings are missing or stuck. |
| slower, but the temperature isn't known | To watch | It's slower, but too many temperatures are missing or stuck. |
| slower, but not steadily | To watch | It's slower, but the rise is uneven, or it has been level since a repair. |
| can't be told apart from the wind | To watch | Wind could explain the change, or could be hiding one. |
| can't be told apart from the weather | To watch | Wind or temperature could, or the temperature only follows the calendar. |
| not slowing | neither | It hasn't been found to be slower. |
| too few travels to tell | neither | A verdict takes travels in 8 different weeks and 3 months. |

A sudden fall in a movement's times is taken for a repair, and wear after it is measured from there.

In the table of movements, `strong wind adds` and `cold adds` say how much longer than usual a
travel takes in such weather. `held the road` says how often the closure was waiting on that
movement. A row of monthly times is marked `*` if wind couldn't be allowed for, and `+` if
temperature couldn't.

**Use `report --rough-wind`** if the wind readings can be 1.5 m/s or more from the wind at the
bridge, as a distant station's can. A movement then has to be slower even with twice the allowance
for wind, or it can't be SLOWING or "suddenly slower". That can move a worn part to "To watch", so
leave the option off if the readings are good. Without it, each row that it would take off "Slowing
down" says `only if the wind readings are good`.

## The closures
Three more commands take the same files:

    ./drawbridge closures examples/harbour.txt examples/morning.csv   # a line for each closure
    ./drawbridge steps examples/harbour.txt examples/morning.csv      # a chart of its movements
    ./drawbridge check examples/harbour.txt examples/morning.csv      # the faults in the log

A closure lasts until the lights are off, the barriers are up and the decks are down. **Machinery
time** is when anything moves, or a described delay runs before one of the closure's movements.
**Boat time** is any other time in which a deck is off its seat, even one leaf of two. **Operator
time** is the rest.

Add `--by-kind` to `closures` or `report` to split the machinery time into four columns:

    harbour: 3 closures
      began (UTC)          closed  delays  barriers  locks  decks  operator  boat  lifts
      2026-03-02 07:30:00    4:46    0:10      0:25   0:16   2:08      0:13  1:34  full

Time in which different kinds run together counts once, for the one that held the road. So a lock
that moves while a slower barrier does can show `0:00`. And a faster part may save less than its
column, since whatever ran beside it may then hold the road.

A closure is **in doubt,** and left out of the figures, if the log shows that a line is missing, or
a movement was out of order. A movement with no end after 5 minutes (`--lost-after TIME`) counts as
a missing line. A closure is also in doubt if its bridge logs no event during it for over 2 hours
(`--silent-after TIME`). `check` lists these faults, and any wind gauge or thermometer that's stuck.

Narrow any command with `--bridge NAME`, `--from DATE` and `--to DATE`. Times and dates are shown in
UTC. The exit code is 1 if `check` finds a fault, 2 for bad input, and 3 if output was lost.
[NOTES.md](NOTES.md) has the finer rules.

## What's proved, and what's tested
The proofs begin once the files are read, and hold for any log. They say nothing of a run that
crashes. That each part's events are in order of time is checked on every run.

- **A second lift belongs to the same closure.** It's proved that once a line leaves lights on, a
  barrier not up or a deck not down, the closure lasts at least until that part's next line.
  Closures have time between them, and a movement belongs only to the one in which it starts. Unless
  a closure is in doubt, the log has something blocking the road all through it.
- **Interrupted movements aren't compared.** It's proved that a travel is only called full if the
  part left one end and its very next event was to reach the other, and that every such travel that
  starts in a closure is. Each verdict is drawn from just that movement's full travels that aren't
  in doubt, with their logged lengths. That a lock's travels on an open road are each compared once
  is only tested.
- **No time counts twice.** It's proved that machinery, operator and boat time are as defined above,
  and add up to a closure's length, both exactly and when rounded to seconds. Finding the delays, a
  lock that was already moving, and the movements that aren't full travels is only tested.
- **The four times of `--by-kind` add up to the machinery time.** That's proved both exactly and
  when they're rounded, which leaves each time or average within a second. Each kind gets all the
  time in which it ran alone, and no more than the time in which it ran. Which kind gets the shared
  time, and that the option changes nothing else, are only tested.
- **A contradiction is reported.** It's proved that if a part's line contradicts its line before,
  there's a fault at one of the two, and every closure that it touches is in doubt. Such a closure's
  time is never split, and its lifts aren't counted. That a sound log has no faults, apart from the
  known limits, is only tested. So is catching a broken wait, a reversal that took too long, or a
  closure that the log's end cuts off.
- **A closure with too long a silence is in doubt.** That's proved, and so is that the silence
  doesn't split it, as long as some part's last line has it blocking the road. That each silence is
  listed once, and no closure is doubted for one that it doesn't have, is only tested.
- **Stuck readings are set aside, and no others are.** That's proved of each source by itself, and
  so is that a travel never gets a stuck reading, or one from over an hour away. That it gets the
  nearest good one is only tested. So are sorting the readings by bridge, source and time, and that
  `check` lists the stuck ones.
- **`--rough-wind` never makes a verdict more serious.** It's proved that it only changes SLOWING,
  "suddenly slower" or "slower, but the temperature isn't known", and that the movement stays on one
  of the two lists. Which movements it changes, and that the report prints those verdicts, is only
  tested.
- **No movement is SLOWING or "suddenly slower" without an allowance** for wind, and for temperature
  too if its bridge has any temperature reading, stuck or not. What's proved is that a movement
  marked `*` or `+` never gets either verdict. That the others' times really are corrected, and by
  the right amount, is only tested.

Next to a line that contradicts the one before it, the proofs don't promise that a closure stays
whole, that a travel is called full, or that all boat time is counted. A line contradicts the one
before if it can't follow it (`fits`, in src/log_rules.stet), or if it ends a movement that took
longer than `--lost-after`. So a silence in the middle of a movement can split a closure.

**The rest is only tested:** reading the files, choosing bridges and days, what held the road, the
counts of lifts, the verdicts and the printed text. So is finding repairs, and that missing readings
never clear a part that the rest would call SLOWING or "suddenly slower". Closures' times and full
travels are compared with those of a simulated bridge under random orders. [RATES.md](RATES.md) says
how often the verdicts are wrong on made-up records. No real controller's log has been tried. Four
million rows take 3 to 5 seconds and 600 MB.

## Known limits
These can give a wrong verdict:
- **Without temperature readings,** cold can pass for wear, and warming can hide it.
- **Rough readings** let weather pass for wear, or hide it, and having no wind readings can hide it
  too. Temperatures need to be good to about 1 °C. RATES.md has the figures.
- **Wear that begins after the readings stop** can be hidden.
- **A long real calm** looks like a stuck wind gauge, and its readings are set aside.
- **A repair isn't seen** if the fall is lost in the scatter, or if wear makes up for it within
  about two weeks. Use `--from` then.
- **A few false temperatures aren't caught.** Six days of zeros, which are too few to count as
  stuck, or a handful of wild readings, can hide wear, and now and then get a sound part called
  SLOWING or "suddenly slower".
- **A temperature that drifts evenly by under about 5 °C,** and hardly varies otherwise, isn't taken
  to follow the calendar. Its effect can't be learned, so it can pass for wear, or hide it.
- **Gradual wear that levels off** is called "suddenly slower" once it has been level for long.

These can misplace a closure's time:
- **A delay counts as operator time** if the lock that waits for it starts after the road reopens.
- **A delay doesn't hold the road** if its movement then waits for something else, even if it ran
  out last of all that was running. What ran beside it is then said to have held the road, and gets
  that time with `--by-kind`.
- **An outage no longer than `--silent-after`** can join two closures into one, with no fault.

And on a whole-second clock, `check` can find a fault in a sound log:
- **A closure that's called off** in the very second that a barrier starts can get a false "didn't
  wait", which puts it in doubt.
- **Very short times are taken as logged.** A delay of `+ 2.5s` that's logged as 2 s is a fault. A
  reversal of a lock that travels in under a second can have "moved for too long", which puts its
  closure in doubt.

### Lost lines that go unnoticed
The tests drop each line in turn from 300 logs of that bridge, which is interlocked and keeps a
steady speed, with and without its lights. The closure is then in doubt, or else has its true length
and no false full travel. Its split between machinery, operator and boat is right too, unless what's
left is a log that a sound bridge could have written:
- A lost `stopped` or arrival, just before the part sets out the other way, looks like a reversal.
  If the pause was under about a quarter of a full travel, it counts as machinery time. A longer one
  is caught by the time that the way back takes, if the log has full travels of that part both ways.
- A lost start between a stop and a reversal looks like a longer pause and a slow way back.
- A lost start of a reversal, just before a stop, can change the count of lifts.

Several lost lines can hide each other. Without both its `stopped` and the start after it, an
interrupted movement looks like a full travel that jammed. An outage from the middle of one closure
to the middle of another can join the two, and they pass for one sound closure if the silence is no
longer than `--silent-after`.

Lights that are logged are taken to stay on all through a closure. If they only flash while the
barriers move, a barrier's lost line can cut a long closure into pieces that pass for sound. Leave
such lights out of the description and the logs.
