"""Prints a made-up log for harbour.txt: python3 make_log.py [DAYS [CLOSURES_A_DAY [cold]]]

Two movements wear over the whole log: north-deck raise by 10%, and centre-lock lock by 20%.
The weather gets windier too, which slows both decks. Some lifts are partial, some are reversed
for a late boat, and now and then a movement jams. With `cold`, the log has temperatures too, and
every movement takes 6% longer in January than in July.
"""
import math
import random
import sys
from datetime import datetime, timedelta

DAYS = int(sys.argv[1]) if len(sys.argv) > 1 else 181
CLOSURES_A_DAY = int(sys.argv[2]) if len(sys.argv) > 2 else 6
HAS_COLD = sys.argv[3:] == ["cold"]
START = datetime(2026, 1, 1)
BARRIERS = {"north-barrier": 12, "south-barrier": 13}
DECKS = {"north-deck": 60, "south-deck": 63}
LOCKS = {"centre-lock": 8}
WEAR = {("north-deck", "raising"): 0.10, ("centre-lock", "locking"): 0.20}
rng = random.Random(1)


class Closure:
    def __init__(self, now):
        self.now = now
        self.age = now / (DAYS * 86400)
        self.wind = (3 + 5 * self.age) * math.exp(rng.gauss(0, 0.35))
        self.temperature = 10
        if HAS_COLD:
            self.temperature += rng.gauss(0, 3) - 10 * math.cos(2 * math.pi * now / (365.25 * 86400))

    def log(self, time, part, event, wind="", temperature=""):
        stamp = (START + timedelta(seconds=time)).isoformat(timespec="milliseconds")
        print(f"{stamp}Z,harbour,{part},{event},{wind}" + (f",{temperature}" if HAS_COLD else ""))

    def move(self, parts, start, end, share=1.0):
        """Moves the parts together, for a share of their travel. With no end, a reversal follows."""
        longest = 0
        for part, seconds in parts.items():
            seconds *= 1 + WEAR.get((part, start), 0) * self.age + rng.gauss(0, 0.015)
            seconds *= 1 + 0.003 * (10 - self.temperature)
            if part in DECKS:
                seconds += self.wind**2 / 20
            if end and rng.random() < 0.005:
                seconds += 40
            self.log(self.now, part, start)
            if end:
                self.log(self.now + seconds * share, part, end)
            longest = max(longest, seconds * share)
        self.now += longest + (rng.uniform(0.5, 5) if end else 0)

    def run(self):
        self.log(self.now, "lights", "on", f"{self.wind:.1f}", f"{self.temperature:.1f}")
        self.now += rng.uniform(10.1, 14)
        self.move(BARRIERS, "lowering", "down")
        self.move(LOCKS, "unlocking", "unlocked")
        height = 0.5 if rng.random() < 0.1 else 1.0
        self.move(DECKS, "raising", "up" if height == 1 else "stopped", height)
        self.now += rng.uniform(40, 200)
        if height == 1 and rng.random() < 0.08:
            self.move(DECKS, "lowering", None, 0.4)
            self.move(DECKS, "raising", "up", 0.4)
            self.now += rng.uniform(40, 120)
        self.move(DECKS, "lowering", "down", height)
        self.move(LOCKS, "locking", "locked")
        self.move(BARRIERS, "raising", "up")
        self.log(self.now, "lights", "off")


print("time,bridge,part,event,wind" + (",temperature" if HAS_COLD else ""))
for number in range(DAYS * CLOSURES_A_DAY):
    Closure((number + rng.uniform(0, 0.3)) * 86400 / CLOSURES_A_DAY).run()
