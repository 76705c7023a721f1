# Reviews

## 2027-01-09, at 24af4f4
**Tried:** files that were cut short, repeated, reversed, linked, piped or split into 1,966 pieces;
odd text, dates and options; two million rows; `--by-kind` with overlapping delays, barriers and
locks; and made-up records with known wear, repairs, jams, false readings and dead gauges. Nothing
panicked or was slow. Two bugs were found.

### Bug 1: wear that follows a repair is called "not slowing"
A deck takes 70 s to raise until it's repaired on 1 May. It then wears steadily from 60 s to 69 s in
ten weeks. There's one lift a day, with a good wind reading, and wind has no effect.

    printf 'bridge b\ndeck d\n' > b.txt
    python3 - 190 9 > log.csv <<'END'
    import sys
    from datetime import datetime, timedelta
    days, wear = int(sys.argv[1]), float(sys.argv[2])
    print("time,bridge,part,event,wind")
    for day in range(days):
        took = 70 if day < 120 else 60 + wear * (day - 120) / (days - 121)
        for at, event in (0, "raising"), (took, "up"), (300, "lowering"), (360, "down"):
            time = datetime(2026, 1, 1, 12) + timedelta(day, at)
            print(f"{time.isoformat(timespec='milliseconds')}Z,b,d,{event},{3 + day * 3 % 7}")
    END
    tmp/main report b.txt log.csv

- **Right answer:** `d raise` is named. NOTES.md's rule 5 says that a part that's clearly getting
  slower always is. With `--from 2026-05-01`, the program itself calls it SLOWING, by 10.4%.
- **What it did:** "No movement was found to be gradually slowing down", nothing under "To watch",
  and the verdict "not slowing", above monthly times that end 62.0, 65.9, 68.5.
- Slower wear is still hidden after 48 weeks. With `456 3.6` in place of `190 9`, the twelve monthly
  times rise without a break from 60.2 to 63.6, and the verdict is "not slowing". With that `--from`,
  it's SLOWING, by 5.6%. With noise and an effect of wind, 37 of 40 such records were "not slowing".

### Bug 2 (small): a delay becomes operator time if its lock starts after the road reopens

    printf 'bridge b\nlights w\nlock k\ndeck d\nk lock after d lower + 15s\n' > b.txt
    tmp/main closures b.txt - --by-kind <<'END'
    time,bridge,part,event
    2026-03-02T00:00:00Z,b,w,on
    2026-03-02T00:00:32Z,b,k,unlocking
    2026-03-02T00:00:40Z,b,k,unlocked
    2026-03-02T00:00:40Z,b,d,raising
    2026-03-02T00:01:40Z,b,d,up
    2026-03-02T00:03:20Z,b,d,lowering
    2026-03-02T00:04:20Z,b,d,down
    2026-03-02T00:04:40Z,b,w,off
    2026-03-02T00:04:41Z,b,k,locking
    2026-03-02T00:04:49Z,b,k,locked
    END

- **Right answer:** delays 0:15 and operator 0:37, so machinery 2:23. The delay runs from 4:20 to
  4:35, with the road closed. README.md makes that machinery time, and NOTES.md only asks that the
  movement which waits for it does start.
- **What it did:** delays 0:00 and operator 0:52, or machinery 2:08 without the option, and `check`
  finds no fault. If the lock moves two seconds earlier, the same delay counts as 0:15.

### For the owner to decide
These follow from rules or gaps that README.md or NOTES.md names. The first three can give a wrong
verdict.
1. **Should a gauge that dies undo a naming?** A deck wore by 8% in half a year while the wind fell
   from 11 to 3 m/s, and its last five weeks had no wind readings. It was "not slowing", and on
   neither list, in all 40 records. With every reading, all 40 were named. A thermometer that died in
   spring did the same in 39 of 40. The only signs are a `*` or `+` on the monthly row, and a `-` for
   what the weather adds.
2. **Should a few false temperatures be caught?** A deck that wore by 6% in spring was named in all
   40 records. It was "not slowing" in 34 of them when the thermometer read 0 for six days of the
   last week, which is too short to count as stuck. So it was in 29 when three of the 360 readings
   were 85 °C and three were -40 °C. In autumn, those six got a sound deck named in 2 of 40.
3. **Should a misspelt weather column be refused?** With `Temperature` in the header, the column is
   ignored without a word, and a sound deck was called SLOWING by 5.2% in autumn.
4. **Is 2 hours the right default for `--silent-after`?** An outage of 1:55 between one closure's
   `up` and another's `lowering` gives one sound closure of 1:58:00, with no fault.
5. **Did a delay hold the road if its movement then waited for something else?** NOTES.md says that
   it did if it ran out last of all that was running, but the program disagrees. Take
   `d raise after w on + 30s, k unlock`, with a barrier lowering from 0:05 to 0:17 and the lock
   moving from 0:32 to 0:40. The barrier is said to hold the road, and `delays` is 0:18. Without
   `, k unlock`, the same log has `delays` 0:30.
