# drawbridge

Rebuilds drawbridge openings from controller logs, splits each road closure into machinery, operator
and boat time, and names the movements that are gradually getting slower, allowing for wind.

    stet build -o drawbridge
    python3 examples/make_log.py > half-year.csv
    ./drawbridge report examples/harbour.txt half-year.csv

The report begins like this, and goes on with monthly tables for each bridge:

    Slowing down
      harbour  centre-lock lock  +17.4%   8.1 s in 2026-01   9.5 s in 2026-06
      harbour  north-deck raise   +8.0%  62.0 s in 2026-01  66.9 s in 2026-06

Three more commands take the same files:

    ./drawbridge closures examples/harbour.txt examples/morning.csv   # a line for each closure
    ./drawbridge steps examples/harbour.txt examples/morning.csv      # a chart of its movements
    ./drawbridge check examples/harbour.txt examples/morning.csv      # missing lines, broken waits

Narrow any of them with `--bridge NAME`, `--from DATE` and `--to DATE`. Times and dates are shown in
UTC. The exit code is 1 if `check` finds a fault, 2 for bad input, and 3 if output was lost.

## The description
For each bridge, list its parts by kind, and then what waits for what. `+ 10s` is a delay that the
controller has to keep, and `#` begins a comment. examples/harbour.txt is a whole one.

    bridge harbour
    lights  lights
    barrier north-barrier south-barrier
    lock    centre-lock
    deck    north-deck south-deck

    north-barrier lower after lights on + 10s
    centre-lock unlock  after north-barrier lower, south-barrier lower

| Kind | Movements | Events in the log |
|-|-|-|
| lights | on, off | on, off |
| barrier | lower, raise | lowering, down, raising, up, stopped |
| lock | unlock, lock | unlocking, unlocked, locking, locked, stopped |
| deck | raise, lower | raising, up, lowering, down, stopped |

`stopped` means that the part halted short of an end. A reversal needs no `stopped` before it.

## The logs
Give one or more CSV files, or `-` for standard input. They may overlap and be in any order. Times
are RFC 3339, with any offset. `wind` is in m/s, and may be empty or left out. It can also come in
a file of its own, with the columns `time,bridge,wind`.

    time,bridge,part,event,wind
    2026-03-02T07:30:00Z,harbour,lights,on,4.2
    2026-03-02T07:30:10Z,harbour,north-barrier,lowering,

## Reading the results
- **A closure** lasts until the lights are off, the barriers are up and the decks are down.
- **Machinery time** is when anything moves, or a described delay runs. **Boat time** is when the
  decks stand open. **Operator time** is the rest.
- **A movement held the road** if it finished last of those running, or if one that held the road
  was waiting for it.
- **A closure is in doubt,** and left out of the figures, if a line is missing or a movement was
  out of order. A movement with no end after 5 minutes (`--lost-after`) counts as a missing line.
- **A movement is slowing** if its full travels, corrected to the usual wind, have steadily grown by
  3% or more (`report --threshold`). That takes travels in 8 different weeks and 3 months. A sudden
  or unsteady change, or one that wind could explain, is listed under "To watch".

NOTES.md has the finer rules.

## What's proved, and what's tested
Proved, for any input:
- A movement is only called a full travel if the part left one end and its very next event was to
  reach the other. Of the movements gathered for a comparison, just the full travels of that part
  and direction are picked. That every unbroken travel is called full is only tested.
- A closure's machinery, operator and boat times are never negative, and add up to its length
  exactly. A millisecond counts once as machinery time, however many movements cover it. Finding
  the movements, the delays and the pauses for boats is only tested.
- The times when parts block the road are joined so that closures cover exactly those times, with
  open road between any two. So a second lift can't begin a new closure while anything still blocks
  the road. Finding those times is only tested.

Only tested: reading the files, missing lines, waits, what held the road, the wind allowance, the
verdicts and the printed text. Closures are compared with a simulated bridge under random orders,
and verdicts with made-up records of known wear. No real controller's log has been tried. Four
million rows take about 4 seconds and 400 MB.

### How often the verdicts are wrong
The tests draw 500 records of 240 days for each case below. The usual wind goes from 3 to 11 m/s or
back, readings are good to 0.5 m/s, the clock has whole seconds, and one travel in 100 jams.

A sound part is named as slowing in under 1% of each case's records. That's for one movement, and a
bridge has about ten. A worn part is named at least this often, and in over 97% of records it's
either named or listed under "To watch":

| Part and wear | Wind adds | 14 travels a week | 2 a week | 1 a week |
|-|-|-:|-:|-:|
| 60 s deck, 10% | its square or cube | 99% | 98% | 80% |
| 60 s deck, 10% | 20 s above 10 m/s | 99% | 49% | 21% |
| 8 s lock, 20% | nothing | 99% | 88% | 39% |

"To watch" is much less sure than a naming. With two travels a week, it lists the sound lock, and
the sound deck whose wind effect is abrupt, in about two thirds of records.
