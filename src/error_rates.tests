// Measures how often the verdicts are wrong, on made-up records that don't suit the fit: the wind
// readings are rough, the clock has whole seconds, and wind needn't add its square.
import random
import ./rates { Rates }
import ./samples { day_ms }
import ./travels { Travel }
import ./trends

const days = 240

// What wind does to a part.
type Law = no_effect | square | cube | step(above: F64)

fn Law.extra_seconds(self, wind: F64) -> F64 {
  match self {
    :no_effect => 0.0
    :square => wind.powi(2) / 15.0
    :cube => wind.powi(3) / 200.0
    :step(above) => if wind > above { 20.0 } else { 0.0 }
  }
}

// The usual wind on the first and last days.
table Season | first: F64 | last: F64 {
  windier    | 3.0        | 11.0
  calmer     | 11.0       | 3.0
  mild       | 5.0        | 8.0
}

// `wear` is the share by which the travel time grows over the whole record, or else since the
// repair. `repair` is the share of the record that comes before it, in which the part is 15%
// slower.
data Trial {
  seconds: F64,
  law: Law,
  per_week: Int,
  wear: F64 = 0.0,
  reading_error: F64 = 0.5,
  repair: F64 = 0.0,
}

fn Trial.record(self, season: Season, edit rng: random.Rng) -> List<Travel> {
  count = days * @per_week / 7
  when_new = @seconds * (0.9 + 0.2 * rng.float())
  List.filled_by(count, index => {
    time = (index * days * day_ms + rng.below(days * day_ms)) / count
    age = F64(time) / F64(days * day_ms)
    wind = (season.first + (season.last - season.first) * age) * (0.35 * rng.normal()).exp()
    jam = if rng.chance(0.01) { 40.0 } else { 0.0 }
    slower = if age < @repair { 0.15 } else { @wear * (age - @repair) / (1.0 - @repair) }
    seconds = when_new * (1.0 + slower + 0.015 * rng.normal()) + @law.extra_seconds(wind) + jam
    Travel {
      time,
      seconds: (seconds + rng.float()).floor(),
      wind: max(wind + @reading_error * rng.normal(), 0.0),
    }
  })
}

// Of 500 records, half getting windier and half calmer.
fn Trial.rates(self) -> Rates {
  rates.measure(500, (seed, edit rng) => {
    trends.assess(@record(if seed % 2 == 0 { :windier } else { :calmer }, edit rng), 0.03).verdict()
  })
}

// RATES.md quotes the limits of this test and the next.
test "a sound part is called slowing in under 1% of records, however wind acts on it" {
  set_time_limit(120s)
  (seconds, law) = each((8.0, Law.no_effect), (60.0, :square), (60.0, :cube), (60.0, :step(10.0)))
  expect Trial { seconds, law, per_week: each(1, 2, 14) }.rates().slowing < 1.0
}

fn worn_deck(law: Law, per_week: Int) -> Trial { Trial { seconds: 60.0, law, per_week, wear: 0.1 } }

fn worn_lock(per_week: Int) -> Trial {
  Trial { seconds: 8.0, law: :no_effect, per_week, wear: 0.2 }
}

test "a worn part is called slowing if it has travels enough, and is nearly always listed" {
  set_time_limit(120s)
  (trial, least_percent) = each(
    (worn_deck(:square, 14), 99.0),
    (worn_deck(:square, 2), 98.0),
    (worn_deck(:square, 1), 80.0),
    (worn_deck(:cube, 14), 99.0),
    (worn_deck(:cube, 2), 98.0),
    (worn_deck(:cube, 1), 80.0),
    (worn_deck(:step(10.0), 14), 99.0),
    (worn_deck(:step(10.0), 2), 98.0),
    (worn_deck(:step(10.0), 1), 64.0),
    (worn_lock(14), 99.0),
    (worn_lock(2), 88.0),
    (worn_lock(1), 39.0),
  )
  worn = trial.rates()
  expect worn.slowing >= least_percent
  expect worn.unlisted < 3.0
}

// A 60 s deck that takes 20 s longer above a moderate wind. The last columns are in percent, and
// RATES.md quotes them.
table Motor | above: F64 | per_week: Int | sound_named: F64 | worn_missed: F64 | not_listed: F64 {
  busy_4    | 4.0        | 14            | 0.0              | 0.0              | 0.0
  quiet_4   | 4.0        | 2             | 0.6              | 13.0             | 7.0
  rare_4    | 4.0        | 1             | 0.2              | 61.0             | 11.0
  busy_5    | 5.0        | 14            | 0.0              | 0.0              | 0.0
  quiet_5   | 5.0        | 2             | 0.0              | 10.0             | 2.0
  rare_5    | 5.0        | 1             | 0.0              | 60.0             | 6.0
  busy_7    | 7.0        | 14            | 0.0              | 0.0              | 0.0
  quiet_7   | 7.0        | 2             | 0.0              | 7.0              | 0.0
  rare_7    | 7.0        | 1             | 0.0              | 60.0             | 1.0
}

test "with a step in a moderate wind, the verdicts are wrong no more often than RATES.md says" {
  set_time_limit(120s)
  motor = each(Motor.all)
  deck = worn_deck(:step(motor.above), motor.per_week)
  expect Trial { ..deck, wear: 0.0 }.rates().slowing_or_jumped <= motor.sound_named

  worn = deck.rates()
  expect worn.missed <= motor.worn_missed
  expect worn.unlisted <= motor.not_listed
}

// RATES.md quotes the limits of these three tests too.
test "a repaired part that stays level is named in under 1% of records" {
  set_time_limit(120s)
  (seconds, law) = each((8.0, Law.no_effect), (60.0, :square), (60.0, :step(10.0)))
  (per_week, repair) = each((1, 0.2), (2, 0.2), (2, 0.6), (14, 0.45))
  expect Trial { seconds, law, per_week, repair }.rates().slowing_or_jumped < 1.0
}

test "a deck that wears by 10% after a repair is called slowing" {
  set_time_limit(120s)
  (per_week, least_percent) = each((14, 99.0), (2, 90.0))
  expect Trial { ..worn_deck(:square, per_week), repair: 0.5 }.rates().slowing >= least_percent
}

test "a busy 4 s lock is called slowing if it wears by 10%, and seldom if it's sound" {
  set_time_limit(120s)
  lock = Trial { seconds: 4.0, law: :no_effect, per_week: 42 }
  expect Trial { ..lock, wear: 0.1 }.rates().slowing >= 99.0
  expect lock.rates().slowing < 1.0
}

test "one jam doesn't get a part named, whenever it comes and however few the travels" {
  var travels = List.filled_by(each(10, 13, 30), week => Travel {
    time: week * 7 * day_ms,
    seconds: 60.0 + F64(week * 5 % 3) / 10.0,
    wind: F64(3 + week * 3 % 5),
  })

  travels[each(0..travels.size)].seconds += each(10.0, 200.0)
  expect trends.assess(travels, 0.03).verdict() is not :slowing | :jumped
}

// A 60 s deck, to which wind adds its square. The last columns are in percent of 200 records, and
// RATES.md quotes them.
table Station | season: Season | per_week: Int | reading_error: F64 | sound_named: F64
    | worn_only_listed: F64 {
  near          | :windier | 14 | 0.5 | 0.0  | 100.0
  fair          | :windier | 14 | 1.0 | 0.0  | 96.0
  rough         | :windier | 14 | 1.5 | 0.0  | 49.0
  distant       | :windier | 14 | 2.0 | 0.0  | 9.0
  remote        | :windier | 14 | 3.0 | 10.0 | 0.0
  quiet_fair    | :windier | 2  | 1.0 | 0.0  | 70.0
  quiet_distant | :windier | 2  | 2.0 | 3.0  | 22.0
  quiet_remote  | :windier | 2  | 3.0 | 29.0 | 10.0
  mild_near     | :mild    | 14 | 0.5 | 0.0  | 3.0
  mild_distant  | :mild    | 14 | 2.0 | 0.0  | 0.0
  mild_remote   | :mild    | 14 | 3.0 | 1.0  | 0.0
}

// Of the verdicts that --rough-wind gives.
fn Station.rates(self, wear: F64) -> Rates {
  trial = Trial {
    seconds: 60.0,
    law: :square,
    per_week: @per_week,
    wear,
    reading_error: @reading_error,
  }

  rates.measure(200, (_, edit rng) => {
    trends.assess(trial.record(@season, edit rng), 0.03).judgement.rough.verdict
  })
}

test "with --rough-wind, a sound deck is seldom called slowing" {
  set_time_limit(120s)
  station = each(Station.all)
  expect station.rates(wear: 0.0).slowing <= station.sound_named
}

test "with --rough-wind, a worn deck is still called slowing, or at least listed" {
  set_time_limit(120s)
  station = each(Station.all)
  worn = station.rates(wear: 0.1)
  expect worn.missed <= station.worn_only_listed
  expect worn.unlisted == 0.0
}
