# Notes
No question about the spec is open.

On this page, a movement is *named* if its verdict is SLOWING or "suddenly slower". It's *listed* if
it's under "Slowing down" or "To watch".

## Rules that must always hold
1. A second lift before the road reopens belongs to the same closure.
2. An interrupted movement never enters the comparison of full travel times.
3. Movements that run together are never added twice to the time that the road was closed:
   machinery, operator and boat time add up to exactly that time.
4. The four columns of `--by-kind` add up to exactly the machinery time, and the option changes no
   verdict and no other figure.
5. **A sound part isn't named,** beyond the measured rates: not for one jam, not because the weather
   got windier, colder or warmer, and not for the wear before a repair that its times clearly show.
   Naming a sound part is worse than only listing a worn one.
6. **A part that's clearly getting slower is called SLOWING,** at the measured rates: after a
   repair, on a whole-second clock, and even if calmer weather or the season hides it. Missing
   readings never clear a part that the remaining ones would name.
7. No movement is named unless wind was allowed for, and temperature too if its bridge has any
   temperature reading.
8. `--rough-wind` never names a movement that isn't named without it.
9. No stuck reading, of wind or of temperature, enters a verdict or a figure.
10. Where the log contradicts itself, the user is told, and that closure stays out of the figures.
11. A silence between movements never splits a closure, and a closure with one that's too long never
    enters the figures.

RATES.md has the rates for rules 5 and 6. They take travels enough, good readings with no false
ones, and a temperature that varies from day to day. With rough wind readings, rule 5 needs
`--rough-wind`, and a worn part that windier weather could explain is then only under "To watch".

## Other rules
### Reading the files
- A row that can't be read, or names an unknown bridge, part or event, stops the run. So does a wind
  above 150 m/s, which can only be an error code. So does another column that names a part, in a
  file that has no `part` column, since that's an event under the wrong header.
- A file with no `temperature` column is refused if it has one whose name begins with `temp`,
  ignoring capitals and leading spaces. The same goes for `wind` and names that begin with `wind`.
- Times count to the millisecond. A part's events of one instant keep their order within a file, so
  write its rows oldest first. Between files, the one that begins earlier comes first.
- The same event of one part at the same time counts once if two files have it, if it's written
  twice in a row, or if all that instant's events are written again. Otherwise it happened twice.

### Faults
- Every part is taken to be set for road traffic when the log begins.
- A repeated arrival, such as `up` twice, is ignored. `on` or `off` twice, or `stopped` at rest, is
  a missing line.
- Any part's event breaks a silence, a lock's too. Weather readings and repeated arrivals don't, and
  nor does a part's first line if it only says that it's set for road traffic. Each silence is a
  fault, unless the road is open or its closure is in doubt for another reason.
- A reversal is taken for a lost stop or arrival if it comes after more than 1.5 times the median
  full travel. So it is if the part moved that way for longer than its way back accounts for, at its
  median speeds, by over a quarter of a full travel plus a second for each movement. That can put a
  slow reversal's closure in doubt even in a sound log. Any other reversal is believed.
- A missing line can also put in doubt a neighbouring closure that's within `--lost-after` of it.
  `on` or `off` twice puts every closure between them in doubt. On a bridge with no lights, a
  barrier's or a deck's missing line puts in doubt every closure up to that part's next line. A part
  whose start is missing is taken to have stood where it was until it arrived.
- A wait is met if the other part is at rest at that end, even if it never moved. That goes by where
  the part is once the instant's arrivals and switches are all made. A part can't wait for itself,
  and waits can't form a circle.
- A delay that's cut short is a fault for `check`, but doesn't put its closure in doubt.

### A closure's time
- A lock doesn't close the road. A movement belongs to the closure in which it starts. A lock's
  movement that starts while the road is open is in no chart, and never held the road. But it's
  compared unless a doubt touches it, and is machinery time for as long as it runs into a closure.
- The logs have no events for boats or operators. So a deck that's stuck halfway counts as boat
  time, and waiting for a boat with the decks down counts as operator time.
- A described delay is machinery time only if the movement that waits for it starts in that closure.
- A movement held the road if it finished last of those running, or if one that held the road was
  waiting for it. Those that tie all count. One that outlasts the closure doesn't.
- A delay can only hold the road if it was the last thing that its movement was waiting for. It then
  did if it ran out last of all that was running, or if that movement held the road.
- `--by-kind` replaces `machinery` in the table of closures and in "The average closure". It counts
  travels either way, with interrupted movements and second lifts, and a lock only while the road is
  closed. If both of two kinds that run together held the road, or neither did, the time goes to the
  first of decks, barriers, locks and delays.
- Times are rounded as running totals from left to right, so that each row adds up. So the same time
  can be shown a second longer in one row than in another.
- Raising a deck after one began to lower is a second lift. A lift is partial if no deck got up.
- A closure belongs to the day and month in which it began. `--from` and `--to` keep its faults,
  even those that showed on another day.

### Weather readings
- A bridge has two sources of readings: the files with a `part` column, and all the others. A
  source's readings of wind, or of temperature, make one series, in order of time and then of value.
  `0` and `0.0` are the same value.
- A series is stuck where successive readings have the very same value at ten or more different
  times, and the first and last are at least 7 days apart. That's judged on the whole log, whatever
  days are chosen. The run's readings count as empty, and `check` lists it if it touches the chosen
  days. It puts no closure in doubt. Taking out a run doesn't join its neighbours into another. If
  both sources are stuck, each has its own fault. What's left of the two is pooled.
- A bridge has a thermometer if it has any temperature reading, even a stuck one or one outside the
  chosen days.
- A travel takes the nearest wind reading within an hour, and isn't compared if there's none. But if
  over half have none, or the last four weeks have none, or too few weeks are left, all are compared
  without wind, and the movement can only be listed under "To watch". It's also listed there if it's
  only slower once the weeks with no readings at all are counted, as they were logged.
- Missing temperatures follow the same rules, among the travels that those rules keep. A week that
  lacks one kind of reading is still corrected for the other when it's counted.
- If missing readings prevent an allowance, the travels that have readings are also judged by
  themselves: those with both kinds, if the bridge has a thermometer. If they'd get the movement
  named, it's listed with their figures, as "slower, but the wind isn't known" if wind wasn't
  allowed for, and otherwise as "slower, but the temperature isn't known". One that's listed anyway
  keeps its row, and the monthly table has all the travels. It stays listed, even after a repair,
  until new readings or `--from` say otherwise.
- The effects of wind and temperature are curves, learned together from travels of the same month.
  Each curve may also have up to two steps, where the record clearly shows them: above a whole m/s,
  or below a whole degree. The wind's direction isn't allowed for.
- The usual wind and temperature are the medians of the compared travels. A strong wind is one that
  a twentieth of them exceed, and cold is the temperature that a twentieth are below.
- The temperature only follows the calendar if it varies by over 1.5 °C, but by under 0.75 °C about
  each month's straight line (both are standard deviations). Then no allowance is made for it, and
  even a movement that isn't slower is listed, since the season could be hiding wear.

### Verdicts
- A movement is only named if its logged times also rise among travels whose winds had the same
  whole number of m/s. Otherwise it can't be told apart from the wind. Where temperature is allowed
  for, those times are first corrected for it. The times must then also rise in like temperatures
  (bands of 2 °C), corrected only for wind.
- `--rough-wind` judges each period by itself, and works out both of its ends with twice the
  allowance for wind. A naming that's then under the threshold can't be told apart from the wind, or
  from the weather. So a movement may be shown with another period's verdict and figures.
  Temperature is still allowed for once, and the printed figures use the ordinary allowance.
- A week's or a month's travel time is the mean of the middle half of its travels. But if all were
  logged in whole seconds, and half or more took at most 30 s, it's the mean of all but the jams:
  those that are 1.5 s or more beyond that middle half.
- The last 13, 26, 52… weeks that have travels are judged, and so is the whole record, each by its
  first and last four weeks and by how steadily it rises. The most serious verdict is shown. So a
  repaired part drops off the list in about three weeks, and one that stays slow stays on it.
- A repair is a fall between the two or four weeks on each side that stands out from chance, and is
  over a third of the threshold. What follows the largest is also judged by itself, as with
  `--from`, later repairs and all. That takes its own 8 weeks in 3 months, and its figures are in
  the usual weather of that time, so they can differ from the monthly table's. A naming from there
  takes the place of the whole record's row, and a listing from there is only shown if the whole
  record has none.
- It takes a clearer fall to overrule a naming, and the end of a slow spell of up to four weeks
  never does. After such a fall, a part that isn't named from there keeps its naming only if its
  weeks have risen steadily since the last one. Otherwise it's "slower, but not steadily".
- The report's "interrupted" counts each piece, so a travel that's stopped and resumed adds two.
- The table of monthly travel times shows the last 12 months.
