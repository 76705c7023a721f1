# Reviews
Bugs 1, 3 and 4 have since been fixed, and questions 1, 3 and 4 settled. README.md gives the other
findings under "Known limits".

## 2027-01-09, at 24af4f4
**Tried:** files that were cut short, repeated, reversed, linked, piped or split into 1,966 pieces;
odd text, dates and options; two million rows; `--by-kind` with overlapping delays, barriers and
locks; and made-up records with known wear, repairs, jams, false readings and dead gauges. Nothing
panicked or was slow. Two bugs were found.

### Bug 1: wear that follows a repair is called "not slowing"
A deck takes 70 s to raise until it's repaired on 1 May. It then wears steadily from 60 s to 69 s in
ten weeks. There's one lift a day, with a good wind reading, and wind has no effect.

    printf 'bridge b\ndeck d\n' > b.txt
    python3 - 190 9 > log.csv <<'END'
    import sys
    from datetime import datetime, timedelta
    days, wear = int(sys.argv[1]), float(sys.argv[2])
    print("time,bridge,part,event,wind")
    for day in range(days):
        took = 70 if day < 120 else 60 + wear * (day - 120) / (days - 121)
        for at, event in (0, "raising"), (took, "up"), (300, "lowering"), (360, "down"):
            time = datetime(2026, 1, 1, 12) + timedelta(day, at)
            print(f"{time.isoformat(timespec='milliseconds')}Z,b,d,{event},{3 + day * 3 % 7}")
    END
    tmp/main report b.txt log.csv

- **Right answer:** `d raise` is named. NOTES.md's rule 5 says that a part that's clearly getting
  slower always is. With `--from 2026-05-01`, the program itself calls it SLOWING, by 10.4%.
- **What it did:** "No movement was found to be gradually slowing down", nothing under "To watch",
  and the verdict "not slowing", above monthly times that end 62.0, 65.9, 68.5.
- Slower wear is still hidden after 48 weeks. With `456 3.6` in place of `190 9`, the twelve monthly
  times rise without a break from 60.2 to 63.6, and the verdict is "not slowing". With that `--from`,
  it's SLOWING, by 5.6%. With noise and an effect of wind, 37 of 40 such records were "not slowing".

### Bug 2 (small): a delay becomes operator time if its lock starts after the road reopens

    printf 'bridge b\nlights w\nlock k\ndeck d\nk lock after d lower + 15s\n' > b.txt
    tmp/main closures b.txt - --by-kind <<'END'
    time,bridge,part,event
    2026-03-02T00:00:00Z,b,w,on
    2026-03-02T00:00:32Z,b,k,unlocking
    2026-03-02T00:00:40Z,b,k,unlocked
    2026-03-02T00:00:40Z,b,d,raising
    2026-03-02T00:01:40Z,b,d,up
    2026-03-02T00:03:20Z,b,d,lowering
    2026-03-02T00:04:20Z,b,d,down
    2026-03-02T00:04:40Z,b,w,off
    2026-03-02T00:04:41Z,b,k,locking
    2026-03-02T00:04:49Z,b,k,locked
    END

- **Right answer:** delays 0:15 and operator 0:37, so machinery 2:23. The delay runs from 4:20 to
  4:35, with the road closed. README.md makes that machinery time, and NOTES.md only asks that the
  movement which waits for it does start.
- **What it did:** delays 0:00 and operator 0:52, or machinery 2:08 without the option, and `check`
  finds no fault. If the lock moves two seconds earlier, the same delay counts as 0:15.

### For the owner to decide
These follow from rules or gaps that README.md or NOTES.md names. The first three can give a wrong
verdict.
1. **Should a gauge that dies undo a naming?** A deck wore by 8% in half a year while the wind fell
   from 11 to 3 m/s, and its last five weeks had no wind readings. It was "not slowing", and on
   neither list, in all 40 records. With every reading, all 40 were named. A thermometer that died in
   spring did the same in 39 of 40. The only signs are a `*` or `+` on the monthly row, and a `-` for
   what the weather adds.
2. **Should a few false temperatures be caught?** A deck that wore by 6% in spring was named in all
   40 records. It was "not slowing" in 34 of them when the thermometer read 0 for six days of the
   last week, which is too short to count as stuck. So it was in 29 when three of the 360 readings
   were 85 °C and three were -40 °C. In autumn, those six got a sound deck named in 2 of 40.
3. **Should a misspelt weather column be refused?** With `Temperature` in the header, the column is
   ignored without a word, and a sound deck was called SLOWING by 5.2% in autumn.
4. **Is 2 hours the right default for `--silent-after`?** An outage of 1:55 between one closure's
   `up` and another's `lowering` gives one sound closure of 1:58:00, with no fault.
5. **Did a delay hold the road if its movement then waited for something else?** NOTES.md says that
   it did if it ran out last of all that was running, but the program disagrees. Take
   `d raise after w on + 30s, k unlock`, with a barrier lowering from 0:05 to 0:17 and the lock
   moving from 0:32 to 0:40. The barrier is said to hold the road, and `delays` is 0:18. Without
   `, k unlock`, the same log has `delays` 0:30.

## 2027-01-09, second review, at a027407
The code hasn't changed since the review above, so its findings stand and aren't repeated.

**Tried:** whole-second clocks, with short movements and with ties; a simulated two-leaf bridge whose
operator changes their mind at random; wind and temperature effects of other shapes than README.md's;
a false wind reading; a jam in a storm; sparse, seasonal and five-year records; wear that stops; other
encodings and line endings; odd headers and delays; and five years of log beside 1,826 weather files.
Nothing panicked or was slow. All the logs were made up. Three bugs were found.

### Bug 3: on a whole-second clock, a short movement's wear is hidden, or exaggerated
A lock slows steadily from 3.8 s to 4.2 s, which is 10%, over 240 days. It moves six times a day,
with a good wind reading, and wind has no effect. The controller logs whole seconds.

    printf 'bridge b\nlock k\ndeck d\n' > b.txt
    python3 - 3.8 4.2 seconds > log.csv <<'END'
    import random, sys
    from datetime import datetime, timedelta
    first, last, clock = float(sys.argv[1]), float(sys.argv[2]), sys.argv[3]
    rng = random.Random(1)
    print("time,bridge,part,event,wind")
    for n in range(1440):
        start, wind = n * 14400 + rng.uniform(0, 3600), rng.uniform(2, 8)
        took = first + (last - first) * n / 1440
        for at, row in ((0, "k,unlocking"), (took, "k,unlocked"), (10, "d,raising"), (70, "d,up"),
                        (200, "d,lowering"), (260, "d,down"), (270, "k,locking"), (274, "k,locked")):
            time = datetime(2026, 1, 1) + timedelta(seconds=start + at)
            print(f"{time.isoformat(timespec=clock)}Z,b,{row},{wind:.1f}")
    END
    tmp/main report b.txt log.csv

- **Right answer:** `k unlock` is named, by rule 5 of NOTES.md. The log shows the wear plainly: the
  monthly means of its times rise without a break from 3.84 s to 4.17 s. README.md measures its error
  rates on such a clock. With `milliseconds` in place of `seconds`, it's SLOWING, by 9.5%.
- **What it did:** "not slowing", on neither list, and 4.0 in every month. With noise added, all 40
  such records were missed, and so were all 40 of an 8 s lock that slows by 6% (`7.8 8.25`).
- It also errs the other way. With `8.4 8.6`, which is 2.4% and so under the threshold, the lock is
  named as SLOWING by 3.8%. With `milliseconds`, it's "not slowing".

### Bug 4: an abrupt effect of a moderate wind hides wear, and can pass for it
A 60 s deck wears by 10% in 240 days, while the usual wind falls from 11 to 3 m/s. It takes 20 s
longer in a wind above 5 m/s. There are two lifts a day, and the readings are exact. README.md has
nearly this case, but with the step at 10 m/s.

    printf 'bridge b\ndeck d\n' > b.txt
    python3 - 11 3 6 0 3 > log.csv <<'END'
    import math, random, sys
    from datetime import datetime, timedelta
    first, last, wear, error, seed = map(float, sys.argv[1:])
    rng = random.Random(int(seed))
    print("time,bridge,part,event,wind")
    for n in range(480):
        wind = round((first + (last - first) * n / 480) * math.exp(rng.gauss(0, 0.35)), 1)
        took = 60 + wear * n / 480 + (20 if wind > 5 else 0) + rng.gauss(0, 0.5)
        reading = max(wind + rng.gauss(0, error), 0)
        for at, event in (0, "raising"), (took, "up"), (300, "lowering"), (360, "down"):
            time = datetime(2026, 1, 1) + timedelta(n / 2, at)
            print(f"{time.isoformat(timespec='milliseconds')}Z,b,d,{event},{reading:.1f}")
    END
    tmp/main report b.txt log.csv

- **Right answer:** `d raise` is named. Rule 5 says so "even if calmer weather hides it", and in like
  winds its times rise by 6 s, with only 0.5 s of noise.
- **What it did:** "not slowing", and on neither list. So it was for 81 of the seeds from 1 to 200,
  and only 82 were named. With the step at 10 m/s, all 200 are named.
- A sound deck is named too, against rule 4. With `3 11 0 0.5 SEED`, the season gets windier and the
  readings are good to 0.5 m/s. Then 6 of 200 were SLOWING, and 4 were "suddenly slower". With the
  step at 10 m/s, none was either.

### Bug 5 (small): a closure that's called off within a second gets a false fault
The operator cancels just as the barrier starts down, and the controller logs whole seconds.

    printf 'bridge b\nlights w\nbarrier g\ng lower after w on + 10s\nw off after g raise\n' > b.txt
    tmp/main check b.txt - <<'END'
    time,bridge,part,event
    2026-03-02T07:30:00Z,b,w,on
    2026-03-02T07:30:10Z,b,g,lowering
    2026-03-02T07:30:10Z,b,g,raising
    2026-03-02T07:30:10Z,b,g,up
    2026-03-02T07:30:10Z,b,w,off
    END

- **Right answer:** no fault. The lights had been on for the full 10 s, and every wait was kept. With
  tenths of a second on the last four rows (.1, .4, .7 and .8), there's none.
- **What it did:** "g lower didn't wait for w on", with exit code 1, and `closures` has it in doubt.
  That accuses a sound interlock.

### More for the owner to decide
The first can give a wrong verdict.

6. **Should a small seasonal change of temperature count as following the calendar?** A sound deck
   took 1% longer for each degree colder, and the temperature fell evenly by 4.8 °C in half a year,
   with readings good to 0.4 °C. It was SLOWING in all 40 records. With the temperature rising, wear
   of 5% was "not slowing" in all 40. A change of 6 °C is over the limit in NOTES.md, and then all of
   them "can't be told apart from the weather". So the smaller change gives the worse answer.
7. **What should gradual wear be called once it levels off?** A deck wore by 10% over 100 days, and
   then stayed slow. After 182 days it was SLOWING in all 40 records. After 400, it was "suddenly
   slower" in all 40, though nothing sudden had happened.
8. **Should `check` allow for a whole-second clock in short times?** A delay of `+ 2.5s` that's kept
   can be logged as 2 s, which is then a fault. And if a lock usually travels in 0.4 s, a reversal
   that's logged as 1 s "moved for too long", which puts its closure in doubt.
