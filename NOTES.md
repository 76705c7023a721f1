# Notes

## Open questions
- **What should a part be called that's level since a repair, but still slower than it once was?**
  It mustn't be named (rule 14). We list it as "slower, but not steadily", since the repair left it
  slow. The alternative is "not slowing", as with `--from` at the repair.

## Rules that must always hold
1. A second lift before the road reopens belongs to the same closure.
2. An interrupted movement never enters the comparison of full travel times.
3. Movements that run together are never added twice to the time that the road was closed:
   machinery, operator and boat time add up to exactly that time. The four columns of `--by-kind`
   add up to exactly the machinery time.
4. A part isn't named as slowing because it jammed once, or because the weather got windier, beyond
   the rates that README.md gives. Rough readings need `--rough-wind` for that.
5. A part that is clearly getting slower is named: after a repair, on a whole-second clock, and even
   if calmer weather hides it. That takes good readings and travels enough, and README.md gives the
   rates. With `--rough-wind`, one that windier weather could explain is only listed.
6. Where the log contradicts itself, I'm told, and that closure stays out of the figures.
7. `--rough-wind` never names a movement that isn't named without it.
8. No stuck reading, of wind or of temperature, enters a verdict or a figure.
9. A silence between movements never splits a closure, and a closure with one that's too long never
   enters the figures.
10. On a bridge with temperature readings, no movement is named unless both wind and temperature
    were allowed for.
11. A part isn't named because it got colder or warmer, and clear wear is named even if the season
    hides it, at the rates that README.md gives. That takes good readings, with no false ones, and a
    temperature that varies from day to day.
12. `--by-kind` changes no verdict, and no figure outside its four columns.
13. Missing readings never clear a part that the remaining ones would name.
14. A sound part is named no more often than README.md says, whether or not it has been repaired.
    Nor is a part named for the wear before a repair that its times clearly show.

## Other rules
- A row that can't be read, or names an unknown bridge, part or event, stops the run. So does a wind
  above 150 m/s, which can only be an error code. So does another column that names a part, in a
  file that has no `part` column, since that's an event under the wrong header.
- Times count to the millisecond. A part's events of one instant keep their order within a file, so
  write its rows oldest first. Between files, the one that begins earlier comes first.
- The same event of one part at the same time counts once if two files have it, if it's written
  twice in a row, or if all that instant's events are written again. Otherwise it happened twice.
- Every part is taken to be set for road traffic when the log begins.
- A repeated arrival, such as `up` twice, is ignored. `on` or `off` twice, or `stopped` at rest, is
  a missing line.
- Any part's event breaks a silence, a lock's too. A part's first line doesn't if it only says that
  it's set for road traffic. Silence while the road is open is no fault.
- A reversal is taken for a lost stop or arrival if it comes after more than 1.5 times the median
  full travel. So it is if the part moved that way for longer than its way back accounts for, at its
  median speeds, by over a quarter of a full travel plus a second for each movement. Any other
  reversal is believed.
- A missing line can also put in doubt a neighbouring closure that's within `--lost-after` of it.
  `on` or `off` twice puts every closure between them in doubt. On a bridge with no lights, a
  barrier's or a deck's missing line puts in doubt every closure up to that part's next line. A part
  whose start is missing is taken to have stood where it was until it arrived.
- A wait is met if the other part is at rest at that end, even if it never moved. That goes by where
  the part is once the instant's arrivals and switches are all made. A part can't wait for itself,
  and waits can't form a circle.
- A delay that's cut short is a fault for `check`, but doesn't put its closure in doubt.
- A lock doesn't close the road. A movement belongs to the closure in which it starts. A lock's
  movement that starts while the road is open is in no chart, and never held the road. But it's
  compared unless a doubt touches it, and is machinery time for as long as it runs into a closure.
- The logs have no events for boats or operators. So a deck that's stuck halfway counts as boat
  time, and waiting for a boat with the decks down counts as operator time.
- A described delay is machinery time only if the movement that waits for it starts in that closure.
- A delay can only hold the road if it was the last thing that its movement was waiting for. It then
  did if it ran out last of all that was running, or if that movement held the road.
- Times are rounded as running totals from left to right, so that each row adds up. So the same time
  can be shown a second longer in one row than in another.
- Raising a deck after one began to lower is a second lift. A lift is partial if no deck got up.
- A closure belongs to the day and month in which it began. `--from` and `--to` keep its faults,
  even those that showed on another day.
- A source's readings of wind, or of temperature, make one series, in order of time and then of
  value. `0` and `0.0` are the same value. Taking out a stuck run doesn't join its neighbours into
  another. If both sources are stuck, each has its own fault.
- A travel takes the nearest wind reading within an hour, and isn't compared if there's none. But if
  over half have none, or the last four weeks have none, or too few weeks are left, all are compared
  without wind, and the movement can only be listed under "To watch". It's also listed there if it's
  only slower once the weeks with no readings at all are counted, as they were logged.
- Missing temperatures follow the same rules, among the travels that those rules keep. A week that
  lacks one kind of reading is still corrected for the other when it's counted.
- A movement that's listed for what its travels with readings show goes by those that have both
  kinds, if the bridge has a thermometer. If neither could be allowed for, its verdict blames the
  wind. It stays listed, even after a repair, until new readings or `--from` say otherwise.
- The effects of wind and temperature are curves, learned together from travels of the same month.
  The usual wind and temperature are the medians of the compared travels, and a strong wind is one
  that a twentieth of them exceed. Each curve may also have up to two steps, where the record
  clearly shows them: above a whole m/s, or below a whole degree.
- The temperature only follows the calendar if it varies by over 1.5 °C, but by under 0.75 °C about
  each month's straight line (both are standard deviations). Then no allowance is made for it.
- A movement is only called slowing, or suddenly slower, if its logged times also rise among travels
  whose winds had the same whole number of m/s. Otherwise it can't be told apart from the wind.
  Where temperature is allowed for, those times are first corrected for it. The times must then also
  rise in like temperatures (bands of 2 °C), corrected only for wind.
- `--rough-wind` judges each period by itself, and works out both of its ends with twice the
  allowance for wind. So a movement may be shown with another period's verdict and figures.
- A week's or a month's travel time is the mean of the middle half of its travels. But if all were
  logged in whole seconds, and half or more took at most 30 s, it's the mean of all but the jams:
  those that are 1.5 s or more beyond that middle half.
- The last 13, 26, 52… weeks that have travels are judged, and so is the whole record, each by its
  first and last four weeks and by how steadily it rises. The most serious verdict is shown. So a
  repaired part drops off the list in about three weeks, and one that stays slow stays on it.
- A repair is a fall between the two or four weeks on each side that stands out from chance, and is
  over a third of the threshold. What follows the largest is judged by itself, later repairs and
  all. A naming from there takes the place of the whole record's row, and a listing from there is
  only shown if the whole record has none.
- It takes a clearer fall to overrule a naming, and the end of a slow spell of up to four weeks
  never does. After such a fall, a part that isn't named from there keeps its naming only if its
  weeks have risen steadily since the last one.
- The report's "interrupted" counts each piece, so a travel that's stopped and resumed adds two.
- The table of monthly travel times shows the last 12 months.

The owner has settled these:
- The formats are README.md's, so a controller's export has to be converted.
- The least slowing that matters is 3% by default.
- A slow reversal may put its closure in doubt, even in a sound log.
- Naming a sound part is worse than only listing a worn one.
- Lights that only flash while the barriers move stay out of the description.
- The wind's direction isn't allowed for.
- A bridge has two sources of readings: the files with a `part` column, and all the others. Sticking
  is judged in each by itself, and what's left is pooled.
- The rule above for a lock that starts to move while the road is open is right.
- When the temperature only follows the calendar, even a movement that isn't slower is listed as
  "can't be told apart from the weather", since the season could be hiding wear.
- With `--by-kind`, time in which different kinds run together goes to the one that held the road.
- `--silent-after` is 2 hours by default.
- What README.md lists under "Known limits" stays as it is.
