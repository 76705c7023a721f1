// Sets aside the readings of a wind gauge that's stuck.
import ./closures { Fault }
import ./logs { WindReading }
import ./spans { Span }
import ./wording

// A gauge is stuck if it gives one speed at this many different times, over at least this long.
const least_times = 10
const least_ms = 7 * 86_400_000

// `stuck` has a fault for each run of readings that's missing from `trusted`.
pub data Readings { trusted: List<WindReading> = [], stuck: List<Fault> = [] }

// Whether readings[first..=last] have one speed, and their neighbours have others.
spec fn is_run(readings: [WindReading], first: Int, last: Int) -> Bool {
  0 <= first <= last < readings.size
    and (every at in first..last { readings[at].speed == readings[at + 1].speed })
    and (first == 0 or readings[first - 1].speed != readings[first].speed)
    and (last == readings.size - 1 or readings[last].speed != readings[last + 1].speed)
}

spec fn is_stuck_at(readings: [WindReading], at: Int) -> Bool {
  any first in 0..at + 1 {
    any last in at..readings.size {
      is_run(readings, first, last)
        and readings[last].time - readings[first].time >= 7 * 24 * 3_600_000
        and readings[first..last + 1].chunks_by(reading => reading.time).size >= 10
    }
  }
}

// `readings` are all of a bridge's, in order of time.
pub fn sift(readings: [WindReading]) -> Readings {
  // No stuck reading is trusted, and every other is.
  claim every reading in result.trusted {
    any at in 0..readings.size {
      identical(readings[at], reading) and not is_stuck_at(readings, at)
    }
  }

  claim every at in 0..readings.size {
    is_stuck_at(readings, at) or any reading in result.trusted { identical(readings[at], reading) }
  }

  var sifted = Readings {}, first = 0
  for last, reading in readings {
    invariant first <= last and (first == last or last < readings.size)
    invariant every at in first..last { readings[at].speed == readings[at + 1].speed }
    invariant first == 0
      or first == readings.size
      or readings[first - 1].speed != readings[first].speed
    invariant every kept in sifted.trusted {
      any at in 0..first {
        identical(readings[at], kept) and not is_stuck_at(readings, at)
      }
    }

    invariant every at in 0..first {
      is_stuck_at(readings, at) or any kept in sifted.trusted { identical(readings[at], kept) }
    }

    if readings.get(last + 1) is some(next) and next.speed == reading.speed { continue }
    run = readings[first..last + 1]
    if is_stuck(run) { sifted.stuck.push(fault_of(run)) } else { sifted.trusted.extend(run) }
    first = last + 1
  }

  sifted
}

fn is_stuck(run: [WindReading]) -> Bool {
  run[run.size - 1].time - run[0].time >= least_ms
    and run.chunks_by(reading => reading.time).size >= least_times
}

fn fault_of(run: [WindReading]) -> Fault {
  (first, last) = (run[0], run[run.size - 1])
  Fault {
    time: first.time,
    text: "the wind gauge is stuck at {first.speed.to_fixed(1)} m/s until {wording.date_time(last.time)}",
    span: Span { start: first.time, end: last.time },
    casts_doubt: false,
  }
}
