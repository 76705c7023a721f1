# drawbridge

Rebuilds drawbridge openings from controller logs, splits each road closure into machinery, operator
and boat time, and names the movements that are gradually getting slower, allowing for wind and
temperature.

    stet build -o drawbridge
    python3 examples/make_log.py > half-year.csv
    ./drawbridge report examples/harbour.txt half-year.csv

The report begins like this, and goes on with monthly tables for each bridge:

    Slowing down
      harbour  centre-lock lock  +17.4%   8.1 s in 2026-01   9.5 s in 2026-06
      harbour  north-deck raise   +8.0%  62.0 s in 2026-01  66.9 s in 2026-06

Three more commands take the same files:

    ./drawbridge closures examples/harbour.txt examples/morning.csv   # a line for each closure
    ./drawbridge steps examples/harbour.txt examples/morning.csv      # a chart of its movements
    ./drawbridge check examples/harbour.txt examples/morning.csv      # the faults in the log

Narrow any of them with `--bridge NAME`, `--from DATE` and `--to DATE`. Times and dates are shown in
UTC. The exit code is 1 if `check` finds a fault, 2 for bad input, and 3 if output was lost.

Add `--by-kind` to `closures` or `report` to see what the machinery time goes on. In the table of
closures, and in "The average closure", four columns then replace `machinery`:

    harbour: 3 closures
      began (UTC)          closed  delays  barriers  locks  decks  operator  boat  lifts
      2026-03-02 07:30:00    4:46    0:10      0:25   0:16   2:08      0:13  1:34  full

## The description
For each bridge, list its parts by kind, and then what waits for what. `+ 10s` is a delay that the
controller has to keep, and `#` begins a comment. examples/harbour.txt is a whole one.

    bridge harbour
    lights  lights
    barrier north-barrier south-barrier
    lock    centre-lock
    deck    north-deck south-deck

    north-barrier lower after lights on + 10s
    centre-lock unlock  after north-barrier lower, south-barrier lower

| Kind | Movements | Events in the log |
|-|-|-|
| lights | on, off | on, off |
| barrier | lower, raise | lowering, down, raising, up, stopped |
| lock | unlock, lock | unlocking, unlocked, locking, locked, stopped |
| deck | raise, lower | raising, up, lowering, down, stopped |

`stopped` means that the part halted short of an end. A reversal needs no `stopped` before it.

## The logs
Give one or more CSV files, or `-` for standard input. They may overlap and be in any order. Times
are RFC 3339, with any offset. `wind` is in m/s, and `temperature` is in °C, from -90 to 120. Each
may be empty or left out. They can also come in a file of their own, with the columns `time,bridge`
and either or both of them. A travel takes the nearest reading within an hour.

    time,bridge,part,event,wind,temperature
    2026-03-02T07:30:00Z,harbour,lights,on,4.2,-1.5
    2026-03-02T07:30:10Z,harbour,north-barrier,lowering,,

Other columns are ignored. But so that a misspelt one isn't, a file with no `temperature` column is
refused if it has one whose name begins with `temp`, ignoring capitals and leading spaces. So is a
file with no `wind` column, if it has one that begins with `wind`.

**Without temperature readings, cold can still pass for wear,** and warming can hide it.

## Reading the results
- **A closure** lasts until the lights are off, the barriers are up and the decks are down.
- **Machinery time** is when anything moves, or a described delay runs before one of the closure's
  movements. **Boat time** is any other time in which a deck is off its seat, even one leaf of two.
  **Operator time** is the rest.
- **A movement held the road** if it finished last of those running, or if one that held the road
  was waiting for it. Those that tie all count. One that outlasts the closure doesn't.
- **With `--by-kind`,** `delays` is the time that went on the description's delays. `barriers`,
  `locks` and `decks` are the time that went on moving those parts either way, with interrupted
  movements and second lifts. A lock only counts while the road is closed. The four add up to the
  machinery time, so **time in which different kinds run together counts once, for the one that held
  the road.** If both did, or neither, it goes to the first of decks, barriers, locks and delays. A
  lock that moves while a slower barrier does can therefore show `0:00`. And a faster part may save
  less than its column, since whatever ran beside it may then hold the road.
- **A closure is in doubt,** and left out of the figures, if the log shows that a line is missing,
  or a movement was out of order. A movement with no end after 5 minutes (`--lost-after`) counts as
  a missing line. Not every missing line shows: see "Lost lines that go unnoticed".
- **So is a closure that falls silent,** when its bridge logs no event during it for more than 2
  hours (`--silent-after TIME`, on any command). Weather readings and repeated arrivals don't break
  a silence. Each silence is a fault, unless its closure is in doubt for another reason.
- **A movement is slowing** if its full travels, corrected to the usual wind, have steadily grown by
  3% or more (`report --threshold`), and have also grown among travels in like winds. That takes
  travels in 8 different weeks and 3 months. A sudden or unsteady change, or one that wind could
  explain, is listed under "To watch".
- **A repair** is a sudden fall in a movement's times, since the logs have no event for one. What
  follows it is also judged by itself, as with `--from`. Wear that shows there is named, and
  measured from the repair, once it has its own 8 weeks in 3 months. Those figures are in the usual
  weather of that time, so they can differ from the monthly table's. A part that has been level
  since a clear repair isn't named. If it's still slower than it once was, it's "slower, but not
  steadily". A fall that's lost in the scatter, or that wear makes up for within about two weeks,
  isn't seen as a repair: use `--from` then.
- **On a bridge with any temperature reading,** even a stuck one or one outside the chosen days, the
  travels are corrected to the usual wind and temperature together, and have to grow in like
  temperatures too. `cold adds` is how much longer a movement takes than usual, at the temperature
  that a twentieth of its travels are below. If too many temperatures are missing, its row of
  monthly times is marked `+`, and at worst it's "slower, but the temperature isn't known". If the
  temperature only follows the calendar, over about 5 °C or more, it "can't be told apart from the
  weather".
- **If missing readings prevent an allowance,** the travels that do have readings are also judged by
  themselves. If they'd get the movement named, it's listed under "To watch" with their figures, as
  "slower, but the wind isn't known" or "slower, but the temperature isn't known". One that's listed
  anyway keeps its row, and the monthly table has all the travels. Stuck readings count as missing.
  **Wear that begins after the readings stop can still be hidden.**
- **A wind gauge or a thermometer is stuck** if a source's successive readings have the very same
  value at ten or more different times, and the first and last are at least 7 days apart. A bridge
  has two sources: the files with a `part` column, and all the others. Each is judged by itself, on
  the whole log, whatever days are chosen. The run's readings count as empty, and `check` lists it
  if it touches the chosen days. It puts no closure in doubt. A long real calm looks the same, and
  is treated the same.
- **Use `report --rough-wind`** if the wind readings can be 1.5 m/s or more from the wind at the
  bridge, as a distant station's can. A movement is then only called slowing, or suddenly slower, if
  it also grew by the threshold with twice the allowance for wind. Otherwise it "can't be told apart
  from the wind", or from the weather. Temperature is still allowed for once, and the printed
  figures still use the ordinary allowance. Without the option, each row that it would take off
  "Slowing down" says `only if the wind readings are good`. It has a cost: see RATES.md.

NOTES.md has the finer rules.

## Known limits
These can give a wrong verdict:
- **A few false temperatures aren't caught.** Six days of zeros, which are too few to count as
  stuck, or a handful of wild readings, can hide wear, and now and then get a sound part named.
- **A temperature that drifts evenly by under about 5 °C,** and hardly varies otherwise, isn't taken
  to follow the calendar. Its effect can't be learned, so it can pass for wear, or hide it.
- **Gradual wear that levels off** is called "suddenly slower" once it has been level for long.

These can misplace a closure's time:
- **A delay counts as operator time** if the lock that waits for it starts after the road reopens.
- **A delay doesn't hold the road** if its movement then waits for something else, even if it ran
  out last of all that was running. What ran beside it is then said to have held the road, and gets
  that time with `--by-kind`.
- **An outage no longer than `--silent-after`** can join two closures into one, with no fault.

And on a whole-second clock, `check` can find a fault in a sound log:
- **A closure that's called off** in the very second that a barrier starts can get a false "didn't
  wait", which puts it in doubt.
- **Very short times are taken as logged.** A delay of `+ 2.5s` that's logged as 2 s is a fault. A
  reversal of a lock that travels in under a second can have "moved for too long", which puts its
  closure in doubt.

## What's proved, and what's tested
The proofs begin once the files are read, and hold for any log. They say nothing of a run that
crashes. That each part's events are in order of time is checked on every run.

**Proved**
- **A second lift belongs to the same closure.** Once a line leaves lights on, a barrier not up or a
  deck not down, the closure lasts at least until that part's next line. Closures have time between
  them, and a movement belongs only to the one in which it starts. Unless a closure is in doubt, the
  log has something blocking the road all through it.
- **Interrupted movements aren't compared.** A travel is only called full if the part left one end
  and its very next event was to reach the other. Every such travel that starts in a closure is
  called full. Each movement's verdict is drawn from just its full travels that aren't in doubt,
  with their logged lengths. That a lock's travels on an open road are each compared once is only
  tested.
- **No time counts twice.** Machinery, operator and boat time add up to a closure's length exactly,
  and still add up when they're rounded to seconds. Machinery time is when any of the closure's
  movements or delays runs, or a lock that was already moving. Boat time is any other time in which
  a deck's last line has it off its seat. Finding the delays, that lock, and the movements that
  aren't full travels, is only tested.
- **The four times of `--by-kind` add up to the machinery time** exactly. Each kind gets all the
  time in which it ran alone, and no more than the time in which it ran. Rounded to seconds, each
  time or average is within a second of its exact value, and the four still add up. Which kind gets
  the time that's shared, and that the option changes nothing else, are only tested.
- **A contradiction is reported.** If a part's line contradicts its line before, there's a fault at
  one of the two, and every closure that the fault touches is in doubt. Such a closure's time is
  never split, and its lifts aren't counted. That a sound log has no faults, apart from the known
  limits, is only tested, and so is catching a broken wait, a reversal that took too long, or a
  closure that the log's end cuts off.
- **A closure with too long a silence is in doubt,** so it has no figures. The silence doesn't split
  it, as long as some part's last line has it blocking the road. That each silence is listed once,
  and no closure is doubted for one that it doesn't have, is only tested.
- **A stuck gauge's or thermometer's readings are set aside,** and no others are. Each source is
  judged by itself. A travel never gets a stuck reading, or one from over an hour away. That it does
  get the nearest good one is only tested. So are sorting the readings by bridge, source and time,
  and that `check` lists the stuck ones.
- **`--rough-wind` never makes a verdict more serious,** so it names no movement that isn't named
  without it. It only changes SLOWING, suddenly slower or "slower, but the temperature isn't known",
  and that movement stays on one of the two lists. Which ones it changes, and that the report prints
  those verdicts, is only tested.

Next to a line that contradicts the one before it, the proofs don't promise that a closure stays
whole, that a travel is called full, or that all boat time is counted. A line contradicts the one
before if it can't follow it (`fits`, in src/log_rules.stet), or if it ends a movement that took
longer than `--lost-after`. So a silence in the middle of a movement can split a closure.

**Partly proved: no part is called slowing, or suddenly slower, without allowing for wind,** and for
temperature too if its bridge has any temperature reading, stuck or not. What's proved is that a
movement is never named if it's marked as lacking either allowance (`*` or `+` in the monthly
table). That the other movements' times really are corrected, and by the right amount, so that
weather neither passes for wear nor hides it, is only tested.

**Only tested:** reading the files, choosing bridges and days, what held the road, the counts of
lifts, the verdicts and the printed text. So is finding repairs, and that missing readings never
clear a part that the rest would name. Every closure's times and full travels are compared with
those of a simulated bridge that has a lock, waits and delays, under random orders. No real
controller's log has been tried. Four million rows take 3 to 5 seconds and 600 MB.

### Lost lines that go unnoticed
The tests drop each line in turn from 300 logs of that bridge, which is interlocked and keeps a
steady speed, with and without its lights. The closure is then in doubt, or else has its true length
and no false full travel. Its split between machinery, operator and boat is right too, unless what's
left is a log that a sound bridge could have written:
- A lost `stopped` or arrival, just before the part sets out the other way, looks like a reversal.
  If the pause was under about a quarter of a full travel, it counts as machinery time. A longer one
  is caught by the time that the way back takes, if the log has full travels of that part both ways.
- A lost start between a stop and a reversal looks like a longer pause and a slow way back.
- A lost start of a reversal, just before a stop, can change the count of lifts.

Several lost lines can hide each other. Without both its `stopped` and the start after it, an
interrupted movement looks like a full travel that jammed. An outage from the middle of one closure
to the middle of another can join the two, and they pass for one sound closure if the silence is no
longer than `--silent-after`.

Lights that are logged are taken to stay on all through a closure. If they only flash while the
barriers move, a barrier's lost line can cut a long closure into pieces that pass for sound. Leave
such lights out of the description and the logs.

### How often the verdicts are wrong
[RATES.md](RATES.md) has the measured rates.
