# How often the verdicts are wrong
All these rates are measured on made-up records, since no real controller's log has been tried.
[README.md](README.md) says what each verdict means. A movement is *listed* if it's under either
"Slowing down" or "To watch".

## As the wind changes
The tests draw 500 records of 240 days for each case below. The usual wind goes from 3 to 11 m/s or
back, readings are good to 0.5 m/s, the clock has whole seconds, and one travel in 100 jams.
Temperature plays no part in them.

A sound part is called SLOWING in under 1% of each case's records. That's for one movement, and a
bridge has about ten. A worn part is listed in over 97% of records, and is called SLOWING at least
this often:

| Part and wear | Wind adds | 14 travels a week | 2 a week | 1 a week |
|-|-|-:|-:|-:|
| 60 s deck, 10% | its square or cube | 99% | 98% | 80% |
| 60 s deck, 10% | 20 s above 10 m/s | 99% | 98% | 64% |
| 8 s lock, 20% | nothing | 99% | 88% | 39% |

A part that was 15% slower until a repair, and then stays level, is called SLOWING or "suddenly
slower" in under 1% of records. If the deck to which wind adds its square is repaired halfway, and
then wears by 10%, it's called SLOWING in at least 99% of records with 14 travels a week, and in 90%
with two.

On a whole-second clock, a short movement's times are averaged without its jams, so a fraction of a
second shows once there are travels enough. With 42 a week, a 4 s lock that wears by 10% is called
SLOWING in at least 99% of records, and a sound one in under 1%.

"To watch" is much less sure than "Slowing down". With two travels a week, it has the sound lock in
about two thirds of records. A sudden change can also pass for a gradual one: with two travels a
week, a step of 10% is called SLOWING in about a quarter of records.

## With an abrupt effect of a moderate wind
A step at any whole m/s is allowed for if the record clearly shows it. But a reading that's a little
out puts some travels on the wrong side of the step, and with few travels that can't always be
settled. These records are like those above, so the readings are good to 0.5 m/s. The deck takes
60 s, and 20 s longer above the step. The tests keep the figures from getting worse.

"Sound blamed" is how often a sound deck is called SLOWING or "suddenly slower". "Worn missed" is
how often a deck that wears by 10% isn't called SLOWING, and in brackets, how often it isn't even
listed.

| The step is at | Travels a week | Sound blamed | Worn missed |
|-|-:|-:|-:|
| 4 m/s | 14 | 0% | 0% (0%) |
| | 2 | 0.6% | 13% (7%) |
| | 1 | 0.2% | 61% (11%) |
| 5 m/s | 14 | 0% | 0% (0%) |
| | 2 | 0% | 10% (2%) |
| | 1 | 0% | 60% (6%) |
| 7 m/s | 14 | 0% | 0% (0%) |
| | 2 | 0% | 7% (0%) |
| | 1 | 0% | 60% (1%) |

## As the temperature changes
Each figure is from 200 half-year records of a 60 s deck, and is rounded up. The usual temperature
goes from 20 °C to 0 °C in autumn, and back in spring. Spells of a few days are about 3 °C warmer or
colder, and cold brings wind. The deck runs about 6% slower at 0 °C than at 20 °C: in a straight
line, on a curve that steepens with the cold, or all at once below 5 °C. A reading's error is
random, with the standard deviation that's shown. The tests keep these figures from getting worse.

"Sound blamed" and "worn missed" mean the same as above, but here the worn deck slows by 6%.

| Effect | Travels a week | Readings out by | Autumn: sound blamed | Autumn: worn missed | Spring: sound blamed | Spring: worn missed |
|-|-:|-:|-:|-:|-:|-:|
| Straight | 14 | 0.5 °C | 0% | 0% (0%) | 0% | 1% (1%) |
| | 14 | 1 °C | 0% | 0% (0%) | 0% | 4% (4%) |
| | 14 | 2 °C | 10% | 0% (0%) | 0% | 44% (44%) |
| | 14 | 3 °C | 49% | 0% (0%) | 0% | 89% (89%) |
| | 4 | 0.5 °C | 2% | 25% (3%) | 1% | 39% (10%) |
| Curved | 14 | 0.5 °C | 0% | 7% (6%) | 1% | 1% (1%) |
| | 14 | 1 °C | 0% | 3% (3%) | 0% | 1% (1%) |
| | 14 | 2 °C | 7% | 0% (0%) | 0% | 21% (20%) |
| | 14 | 3 °C | 34% | 0% (0%) | 0% | 73% (71%) |
| | 4 | 0.5 °C | 1% | 36% (7%) | 1% | 38% (3%) |
| Abrupt | 14 | 0.5 °C | 0% | 1% (1%) | 0% | 3% (2%) |
| | 14 | 1 °C | 0% | 1% (1%) | 0% | 8% (7%) |
| | 14 | 2 °C | 12% | 0% (0%) | 0% | 47% (47%) |
| | 14 | 3 °C | 49% | 1% (0%) | 0% | 84% (84%) |
| | 4 | 0.5 °C | 3% | 28% (1%) | 0% | 51% (12%) |

So the readings need to be good to about 1 °C, and better where the weather varies less from day to
day. Rougher ones make the effect look smaller than it is, and what's left passes for wear in
autumn, and hides it in spring. `--rough-wind` doesn't allow for that.

## With rough wind readings
Rough readings make wind's effect look smaller than it is, so a sound part seems to slow as the
season gets windier. Each figure is from 200 records of a 60 s deck, to which wind adds its square.
The worn deck slows by 10%. The tests keep the last two columns from getting worse.

| The usual wind goes | Travels a week | Readings good to | Sound deck called SLOWING | The same, with `--rough-wind` | Worn deck only under "To watch", with `--rough-wind` |
|-|-:|-:|-:|-:|-:|
| from 3 to 11 m/s | 14 | 0.5 m/s | 0% | 0% | 100% |
| | 14 | 1 m/s | 0% | 0% | 96% |
| | 14 | 1.5 m/s | 34% | 0% | 49% |
| | 14 | 2 m/s | 88% | 0% | 9% |
| | 14 | 3 m/s | 100% | 10% | 0% |
| | 2 | 1 m/s | 6% | 0% | 70% |
| | 2 | 2 m/s | 35% | 3% | 22% |
| | 2 | 3 m/s | 61% | 29% | 10% |
| from 5 to 8 m/s | 14 | 0.5 m/s | 0% | 0% | 3% |
| | 14 | 2 m/s | 2% | 0% | 0% |
| | 14 | 3 m/s | 23% | 1% | 0% |

So leave the option off if the readings are good: in a season that gets much windier, it moves
nearly every such worn deck to "To watch". Without it, that deck is called SLOWING in over 99% of
each row's records. And readings that are 3 m/s out are too rough even for the option.

Rough readings can also hide wear as the weather calms, and so can having none. The option doesn't
help there. With the wind falling from 11 to 3 m/s and 14 travels a week, the worn deck was called
"not slowing" in 3% of records at 2 m/s, and in 59% at 3 m/s.
