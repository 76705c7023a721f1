// Writes the logs of the mill, a bridge with one moving part.

pub const description = "bridge mill\ndeck span\n"

// Its events are in the order in which a closure has them.
pub table Part | kind: Str | events: Str {
  span         | "deck"    | "raising up lowering down"
  gate         | "barrier" | "lowering down raising up"
}

// The part travels out, rests and travels back. The readings are logged as it sets out.
pub data Lift {
  start: Moment,
  out_ms: Int,
  rest_ms: Int = 120_000,
  back_ms: Int,
  wind: F64? = none,
  temperature: F64? = none,
}

pub fn cell(reading: F64?) -> Text { reading.map(value => "{value}") else "" }

pub fn log(lifts: [Lift], part: Part = :span, has_temperature_column: Bool = true) -> Text {
  var text = line("time,bridge,part,event,wind", "temperature", has_temperature_column)
  for lift in lifts {
    offsets = [
      0,
      lift.out_ms,
      lift.out_ms + lift.rest_ms,
      lift.out_ms + lift.rest_ms + lift.back_ms,
    ]
    for index, event in part.events.words().list() {
      (wind, temperature) = if index == 0 { (lift.wind, lift.temperature) } else { (none, none) }
      row = "{lift.start + 1ms * offsets[index]},mill,{part.name},{event},{cell(wind)}"
      text.add(line(row, cell(temperature), has_temperature_column))
    }
  }

  text
}

fn line(row: Str, temperature: Str, has_temperature_column: Bool) -> Text {
  if has_temperature_column { "{row},{temperature}\n" } else { "{row}\n" }
}

// The log of a mill that has no thermometer.
pub fn wind_log(lifts: [Lift]) -> Text { log(lifts, has_temperature_column: false) }

// Rows of a weather file, at these hours from the start of 2026.
pub fn weather_rows(hours: [Int], value: Str) -> Text {
  hours.map(hour => "{Moment.from_seconds(1_767_225_600) + 1h * hour},mill,{value}\n").join("")
}

// Nine in the morning on 7 September 2026.
pub const september = Moment.from_seconds(1_788_771_600)

// Each lift is its day from then, its wind reading, and the seconds that it took to raise and to
// lower the deck.
fn autumn(lifts: Str) -> List<Lift> {
  lifts.split(',').map(lift => {
    [day, wind, raise, lower] = lift.words().list() else panic("not a lift")
    Lift {
      start: september + 24h * number(day),
      out_ms: 1000 * number(raise),
      back_ms: 1000 * number(lower),
      wind: wind.to_float() else panic("not a wind"),
    }
  })
}

fn number(word: Str) -> Int { word.to_int() else panic("not a number") }

// Raising is sound and lowering is worn. It gets windier, and the readings are about 2 m/s out.
pub fn rough_autumn() -> List<Lift> { autumn(rough_readings) }

const rough_readings = """
  0 2.0 63 50, 1 0.0 60 50, 2 8.4 64 50, 3 0.0 59 50, 4 3.3 64 50, 5 5.7 67 50,
  7 0.4 63 51, 8 7.3 65 51, 9 2.5 61 51, 10 3.8 58 51, 11 5.3 64 51, 12 5.1 67 51,
  14 5.7 69 51, 15 1.8 60 51, 16 4.0 60 51, 17 3.3 61 51, 18 8.3 68 51, 19 3.2 62 51,
  21 4.4 63 52, 22 6.6 66 52, 23 3.9 63 52, 24 4.3 61 52, 25 5.3 60 52, 26 4.3 66 52,
  28 5.0 63 52, 29 6.5 65 52, 30 3.7 62 52, 31 6.2 63 52, 32 5.9 68 52, 33 6.6 65 52,
  35 8.4 68 53, 36 3.1 63 53, 37 5.1 67 53, 38 7.4 64 53, 39 12.8 72 53, 40 7.6 67 53,
  42 9.6 67 54, 43 4.1 65 54, 44 8.1 69 54, 45 5.3 64 54, 46 8.9 70 54, 47 5.7 68 54,
  49 9.0 70 54, 50 16.6 75 54, 51 11.1 70 54, 52 11.6 73 54, 53 9.0 68 54, 54 11.5 72 54,
  56 10.2 72 55, 57 14.5 74 55, 58 14.3 76 55, 59 10.3 74 55, 60 15.2 75 55, 61 8.2 72 55,
  63 12.5 72 55, 64 10.0 74 55, 65 10.2 69 55, 66 12.2 73 55, 67 11.7 73 55, 68 15.1 77 55,
  70 11.6 69 56, 71 10.5 74 56, 72 14.9 78 56, 73 14.4 78 56, 74 14.1 72 56, 75 7.1 69 56,
  77 12.5 70 57, 78 14.7 77 57, 79 11.8 72 57, 80 15.6 78 57, 81 17.5 77 57, 82 10.1 77 57,
  84 15.6 79 57, 85 15.6 79 57, 86 13.3 77 57, 87 12.8 74 57, 88 9.7 74 57, 89 11.0 72 57
  """

// The deck is sound, and it gets windier. The gauge reads 0 from 12 October on.
pub fn stuck_autumn() -> List<Lift> { autumn(stuck_readings) }

const stuck_readings = """
  0 3 59 50, 2 5 61 50, 4 4 60 50, 7 5 61 50, 9 4 60 50, 11 3 59 50,
  14 4 60 50, 16 3 59 50, 18 5 61 50, 21 3 59 50, 23 5 61 50, 25 4 60 50,
  28 5 61 50, 30 4 60 50, 32 3 59 50, 35 0 61 50, 37 0 60 50, 39 0 62 50,
  42 0 61 50, 44 0 63 50, 46 0 62 50, 49 0 64 50, 51 0 63 50, 53 0 62 50,
  56 0 64 50, 58 0 63 50, 60 0 65 50, 63 0 64 50, 65 0 66 50, 67 0 65 50,
  70 0 67 50, 72 0 66 50, 74 0 65 50, 77 0 67 50, 79 0 66 50, 81 0 68 50,
  84 0 67 50, 86 0 69 50, 88 0 68 50
  """
