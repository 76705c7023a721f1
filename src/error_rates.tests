// Measures how often the verdicts are wrong, on made-up records that don't suit the fit: the wind
// readings are rough, the clock has whole seconds, and wind needn't add its square.
import random
import ./trends { Travel, Verdict }

const day_ms = 86_400_000
const days = 240
const reading_error = 0.5

// What wind does to a part.
type Law = no_effect | square | cube | step

fn Law.extra_seconds(self, wind: F64) -> F64 {
  match self {
    :no_effect => 0.0
    :square => wind.powi(2) / 15.0
    :cube => wind.powi(3) / 200.0
    :step => if wind > 10.0 { 20.0 } else { 0.0 }
  }
}

// The usual wind on the first and last days.
table Season | first: F64 | last: F64 {
  windier    | 3.0        | 11.0
  calmer     | 11.0       | 3.0
}

// `wear` is the share by which the travel time grows over the whole record.
data Trial { seconds: F64, law: Law, per_week: Int, wear: F64 = 0.0 }

fn Trial.record(self, season: Season, edit rng: random.Rng) -> List<Travel> {
  count = days * @per_week / 7
  when_new = @seconds * (0.9 + 0.2 * rng.float())
  List.filled_by(count, index => {
    time = (index * days * day_ms + rng.below(days * day_ms)) / count
    age = F64(time) / F64(days * day_ms)
    wind = (season.first + (season.last - season.first) * age) * (0.35 * rng.normal()).exp()
    jam = if rng.chance(0.01) { 40.0 } else { 0.0 }
    seconds = when_new * (1.0 + @wear * age + 0.015 * rng.normal()) + @law.extra_seconds(wind) + jam
    Travel {
      time,
      seconds: (seconds + rng.float()).floor(),
      wind: max(wind + reading_error * rng.normal(), 0.0),
    }
  })
}

// The verdicts on 500 records, half from each season. They're the same on every run.
fn Trial.verdicts(self) -> List<Verdict> {
  List.filled_by(500, seed => {
    var rng = random.new(seed)
    trends.assess(@record(Season.all[seed % 2], edit rng), 0.03).verdict
  })
}

fn percent(verdicts: [Verdict], wanted: Verdict) -> F64 {
  F64(100 * verdicts.count(verdict => verdict == wanted)) / F64(verdicts.size)
}

// README.md quotes the limits of this test and the next.
test "a sound part is named in under 1% of records, however wind acts on it" {
  set_time_limit(120s)
  (seconds, law) = each((8.0, Law.no_effect), (60.0, :square), (60.0, :cube), (60.0, :step))
  verdicts = Trial { seconds, law, per_week: each(1, 2, 14) }.verdicts()
  expect percent(verdicts, :slowing) < 1.0
}

fn worn_deck(law: Law, per_week: Int) -> Trial { Trial { seconds: 60.0, law, per_week, wear: 0.1 } }

fn worn_lock(per_week: Int) -> Trial {
  Trial { seconds: 8.0, law: :no_effect, per_week, wear: 0.2 }
}

test "a worn part is named if it has travels enough, and is nearly always listed" {
  set_time_limit(120s)
  (trial, least_percent_named) = each(
    (worn_deck(:square, 14), 99.0),
    (worn_deck(:square, 2), 98.0),
    (worn_deck(:square, 1), 80.0),
    (worn_deck(:cube, 14), 99.0),
    (worn_deck(:cube, 2), 98.0),
    (worn_deck(:cube, 1), 80.0),
    (worn_deck(:step, 14), 99.0),
    (worn_deck(:step, 2), 49.0),
    (worn_deck(:step, 1), 21.0),
    (worn_lock(14), 99.0),
    (worn_lock(2), 88.0),
    (worn_lock(1), 39.0),
  )
  verdicts = trial.verdicts()
  expect percent(verdicts, :slowing) >= least_percent_named
  expect percent(verdicts, :steady) + percent(verdicts, :too_few) < 3.0
}

test "one jam doesn't get a part named, whenever it comes and however few the travels" {
  var travels = List.filled_by(each(10, 13, 30), week => Travel {
    time: week * 7 * day_ms,
    seconds: 60.0 + F64(week * 5 % 3) / 10.0,
    wind: F64(3 + week * 3 % 5),
  })

  travels[each(0..travels.size)].seconds += each(10.0, 200.0)
  expect trends.assess(travels, 0.03).verdict is not :slowing | :jumped
}
