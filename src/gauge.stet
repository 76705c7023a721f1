// Sets aside the readings of a wind gauge or a thermometer that's stuck.
import ./closures { Fault }
import ./logs { Measure, Reading, Sources }
import ./spans { Span }
import ./wording

// A gauge is stuck if it gives one value at this many different times, over at least this long.
const least_times = 10
const least_ms = 7 * 86_400_000

// `stuck` has a fault for each run of readings that's missing from `trusted`.
pub data Readings { trusted: List<Reading> = [], stuck: List<Fault> = [] }

// Whether there's any reading at all, stuck or not.
pub fn Readings.has_any(self) -> Bool { not (@trusted.is_empty() and @stuck.is_empty()) }

// Whether readings[first..=last] have one value, and their neighbours have others.
spec fn is_run(readings: [Reading], first: Int, last: Int) -> Bool {
  0 <= first <= last < readings.size
    and (every at in first..last { readings[at].value == readings[at + 1].value })
    and (first == 0 or readings[first - 1].value != readings[first].value)
    and (last == readings.size - 1 or readings[last].value != readings[last + 1].value)
}

spec fn is_stuck_at(readings: [Reading], at: Int) -> Bool {
  any first in 0..at + 1 {
    any last in at..readings.size {
      is_run(readings, first, last)
        and readings[last].time - readings[first].time >= 7 * 24 * 3_600_000
        and readings[first..last + 1].chunks_by(reading => reading.time).size >= 10
    }
  }
}

spec fn is_sound_in(readings: [Reading], reading: Reading) -> Bool {
  any at in 0..readings.size {
    identical(readings[at], reading) and not is_stuck_at(readings, at)
  }
}

spec fn keeps_sound(trusted: [Reading], readings: [Reading]) -> Bool {
  every at in 0..readings.size {
    is_stuck_at(readings, at) or any reading in trusted { identical(readings[at], reading) }
  }
}

// Each source is judged by itself, or a sound one would break up the other's run.
pub fn pool(sources: Sources, measure: Measure) -> Readings {
  // No reading that's stuck in its own source is trusted, and every other is.
  claim every reading in result.trusted {
    is_sound_in(sources.own, reading) or is_sound_in(sources.station, reading)
  }

  claim keeps_sound(result.trusted, sources.own) and keeps_sound(result.trusted, sources.station)

  // A stuck thermometer still counts as one.
  claim result.has_any() == (sources.own.size + sources.station.size > 0)

  (own, station) = (sift(sources.own, measure), sift(sources.station, measure))
  Readings {
    trusted: logs.in_series(own.trusted + station.trusted),
    stuck: own.stuck + station.stuck,
  }
}

// `readings` are all of one source's, in order of time.
fn sift(readings: [Reading], measure: Measure) -> Readings {
  // No stuck reading is trusted, and every other is.
  claim every reading in result.trusted { is_sound_in(readings, reading) }
  claim keeps_sound(result.trusted, readings)
  claim result.has_any() == (readings.size > 0)

  var sifted = Readings {}, first = 0
  for last, reading in readings {
    invariant sifted.has_any() == (first > 0)
    invariant first <= last and (first == last or last < readings.size)
    invariant every at in first..last { readings[at].value == readings[at + 1].value }
    invariant first == 0
      or first == readings.size
      or readings[first - 1].value != readings[first].value
    invariant every kept in sifted.trusted {
      any at in 0..first {
        identical(readings[at], kept) and not is_stuck_at(readings, at)
      }
    }

    invariant every at in 0..first {
      is_stuck_at(readings, at) or any kept in sifted.trusted { identical(readings[at], kept) }
    }

    if readings.get(last + 1) is some(next) and next.value == reading.value { continue }
    run = readings[first..last + 1]
    if is_stuck(run) {
      sifted.stuck.push(fault_of(run, measure))
    } else {
      sifted.trusted.extend(run)
    }

    first = last + 1
  }

  sifted
}

fn is_stuck(run: [Reading]) -> Bool {
  run[run.size - 1].time - run[0].time >= least_ms
    and run.chunks_by(reading => reading.time).size >= least_times
}

fn fault_of(run: [Reading], measure: Measure) -> Fault {
  (first, last) = (run[0], run[run.size - 1])
  value = "{wording.rounded(first.value, 1)} {measure.unit}"
  Fault {
    time: first.time,
    text: "the {measure.instrument} is stuck at {value} until {wording.date_time(last.time)}",
    span: Span { start: first.time, end: last.time },
    casts_doubt: false,
  }
}
