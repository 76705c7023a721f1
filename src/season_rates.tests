// Measures how often the verdicts are wrong as the temperature changes, on made-up half years of a
// 60 s deck. The clock has whole seconds, one travel in 100 jams, and wind adds its square.
import math { pi }
import random
import ./rates { Rates }
import ./samples { day_ms }
import ./travels { Travel }
import ./trends

const days = 182

// What temperature does to a part. Each makes it about 6% slower at 0 °C than at 20 °C.
type Effect = straight | curved | abrupt

fn Effect.share(self, degrees: F64) -> F64 {
  match self {
    :straight => 0.003 * (20.0 - degrees)
    :curved => 0.06 * (-degrees / 7.0).exp()
    :abrupt => if degrees < 5.0 { 0.06 } else { 0.0 }
  }
}

// The usual temperature goes from 20 °C to 0 °C, or back.
table Season | swing: F64 {
  autumn     | 10.0
  spring     | -10.0
}

// `reading_error` is the standard deviation of the temperature readings' errors.
data Trial { effect: Effect, season: Season, per_week: Int, reading_error: F64 }

// Spells of a few days are about 3 °C warmer or colder than usual, and the colder it is, the
// windier. `wear` is the share by which the travel time grows over the whole record.
fn Trial.record(self, wear: F64, edit rng: random.Rng) -> List<Travel> {
  var spell = 3.0 * rng.normal()
  spells = List.filled_by(days, _ => {
    spell = 0.7 * spell + 2.14 * rng.normal()
    spell
  })

  count = days * @per_week / 7
  when_new = 60.0 * (0.9 + 0.2 * rng.float())
  List.filled_by(count, index => {
    time = (index * days * day_ms + rng.below(days * day_ms)) / count
    age = F64(time) / F64(days * day_ms)
    degrees = 10.0 + @season.swing * (pi * age).cos() + spells[time / day_ms] + rng.normal()
    wind = max(8.0 - degrees / 6.0, 1.0) * (0.35 * rng.normal()).exp()
    jam = if rng.chance(0.01) { 40.0 } else { 0.0 }
    share = wear * age + @effect.share(degrees) + 0.015 * rng.normal()
    seconds = when_new * (1.0 + share) + wind * wind / 15.0 + jam
    Travel {
      time,
      seconds: (seconds + rng.float()).floor(),
      wind: max(wind + 0.5 * rng.normal(), 0.0),
      temperature: degrees + @reading_error * rng.normal(),
    }
  })
}

fn Trial.rates(self, wear: F64) -> Rates {
  rates.measure(200, (_, edit rng) => {
    trends.assess(@record(wear, edit rng), 0.03, has_thermometer: true).verdict()
  })
}

// The last columns have three rates, in percent: how often a sound deck is called slowing or
// suddenly slower, how often one that wears by 6% isn't called slowing, and how often that one
// isn't even listed. RATES.md quotes them.
table Case | effect: Effect | per_week: Int | reading_error: F64 | autumn: [Int; 3]
    | spring: [Int; 3] {
  straight_good   | :straight | 14 | 0.5 | [0, 0, 0]  | [0, 1, 1]
  straight_fair   | :straight | 14 | 1.0 | [0, 0, 0]  | [0, 4, 4]
  straight_rough  | :straight | 14 | 2.0 | [10, 0, 0] | [0, 44, 44]
  straight_remote | :straight | 14 | 3.0 | [49, 0, 0] | [0, 89, 89]
  straight_quiet  | :straight | 4  | 0.5 | [2, 25, 3] | [1, 39, 10]
  curved_good     | :curved   | 14 | 0.5 | [0, 7, 6]  | [1, 1, 1]
  curved_fair     | :curved   | 14 | 1.0 | [0, 3, 3]  | [0, 1, 1]
  curved_rough    | :curved   | 14 | 2.0 | [7, 0, 0]  | [0, 21, 20]
  curved_remote   | :curved   | 14 | 3.0 | [34, 0, 0] | [0, 73, 71]
  curved_quiet    | :curved   | 4  | 0.5 | [1, 36, 7] | [1, 38, 3]
  abrupt_good     | :abrupt   | 14 | 0.5 | [0, 1, 1]  | [0, 3, 2]
  abrupt_fair     | :abrupt   | 14 | 1.0 | [0, 1, 1]  | [0, 8, 7]
  abrupt_rough    | :abrupt   | 14 | 2.0 | [12, 0, 0] | [0, 47, 47]
  abrupt_remote   | :abrupt   | 14 | 3.0 | [49, 1, 0] | [0, 84, 84]
  abrupt_quiet    | :abrupt   | 4  | 0.5 | [3, 28, 1] | [0, 51, 12]
}

fn Case.check(self, season: Season, most: [Int; 3]) {
  trial = Trial { effect: @effect, season, per_week: @per_week, reading_error: @reading_error }
  [sound_named, worn_missed, worn_unlisted] = most
  expect trial.rates(wear: 0.0).slowing_or_jumped <= F64(sound_named)

  worn = trial.rates(wear: 0.06)
  expect worn.missed <= F64(worn_missed)
  expect worn.unlisted <= F64(worn_unlisted)
}

test "in autumn, the verdicts are wrong no more often than RATES.md says" {
  set_time_limit(300s)
  case = each(Case.all)
  case.check(:autumn, case.autumn)
}

test "in spring, the verdicts are wrong no more often than RATES.md says" {
  set_time_limit(300s)
  case = each(Case.all)
  case.check(:spring, case.spring)
}
