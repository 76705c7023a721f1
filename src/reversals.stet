// When a stop or an arrival is lost, the next movement looks like a reversal, and the pause before
// it looks like travel. Only its length can give it away.
import ./bridges { End }
import ./movements { Movement }
import ./spans { Span }

// Each movement's length can be out by this much, since some controllers log whole seconds.
const clock_error_ms = 1000

// The reversed movements of one part that took too long to be believed.
pub fn overruns(made: [Movement]) -> List<Span> {
  usual_ms = End.all.map(toward => usual_travel_ms(made, toward))
  var found = List<Span>(), first = 0
  for index, movement in made {
    if not movement.outcome.arrives and index < made.size - 1 { continue }
    journey = made[first..index + 1]
    first = index + 1

    for toward in End.all {
      out_ms = usual_ms[Int(toward)] else continue
      reversed = journey.filter(it => it.action.toward == toward and it.outcome is :reversed)
      if reversed.is_empty() { continue }
      if reversed.any(it => it.span.length_ms() > out_ms + out_ms / 2)
          or hides_pause(journey, toward, out_ms, usual_ms[Int(toward.opposite())]) {
        found.push(Span {
          start: reversed[0].span.start,
          end: reversed[reversed.size - 1].span.end,
        })
      }
    }
  }

  found
}

// The median of the full travels.
fn usual_travel_ms(made: [Movement], toward: End) -> Int? {
  travels = made.filter_map(it => {
    if it.action.toward == toward and it.outcome is :full { it.span.length_ms() } else { none }
  })

  travels.sorted().get(travels.size / 2)
}

// A journey is a part's movements from leaving an end until it next reaches one. This says whether
// it spent longer heading `toward` than its way back accounts for, by over a quarter of a travel.
fn hides_pause(journey: [Movement], toward: End, out_ms: Int, back_ms: Int?) -> Bool {
  (first, last) = (journey[0], journey[journey.size - 1])
  usual_back_ms = back_ms else return false
  if usual_back_ms == 0 or last.outcome is not :completed { return false }

  // These are in full travels. A journey that comes back to the end that it left has made none.
  progress = if first.action.toward != last.action.toward {
    0.0
  } else if last.action.toward == toward {
    1.0
  } else {
    -1.0
  }

  undone = F64(time_heading(journey, toward.opposite())) / F64(usual_back_ms)

  believed_ms = F64(out_ms) * (progress + undone + 0.25) + F64(journey.size * clock_error_ms)
  F64(time_heading(journey, toward)) > believed_ms
}

fn time_heading(journey: [Movement], toward: End) -> Int {
  journey.sum(it => if it.action.toward == toward { it.span.length_ms() } else { 0 })
}
