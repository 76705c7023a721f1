// Gathers like movements: those of one part, in one direction, from end to end.
import ./anatomy
import ./bridges { Action, Bridge, End }
import ./closures { Closure, History }
import ./gauge { Readings }
import ./movements { Movement }
import ./travels { Travel }
import ./trends { Trend }
import ./weather

// `held_count` is how many of the full travels held the road.
pub data Comparison {
  action: Action,
  full_count: Int,
  interrupted_count: Int,
  held_count: Int,
  trend: Trend,
}

// One comparison for each movement of each part, apart from the lights.
pub fn compare(
  bridge: Bridge,
  history: History,
  wind: Readings,
  temperature: Readings,
  threshold: F64,
) -> List<Comparison> {
  // Each verdict is drawn from that movement's full travels that aren't in doubt, and from nothing
  // else.
  claim every it in result {
    travels = full_travels(by_start(sound_movements(history)), it.action, wind, temperature)
    it.full_count == travels.size
      and identical(it.trend, trends.assess(travels, threshold, temperature.has_any()))
  }

  // On a bridge with temperature readings, nothing is named unless both were allowed for.
  claim every it in result {
    if temperature.has_any() and it.trend.judgement.ordinary.verdict is :slowing | :jumped {
      it.trend.allowance.is_for_wind() and it.trend.allowance.is_for_temperature()
    }
  }

  // No movement goes unjudged.
  claim every index, part in bridge.parts {
    every toward: End {
      part.kind is :lights
        or any it in result { it.action.part == index and it.action.toward == toward }
    }
  }

  made = by_start(sound_movements(history))
  critical = critical_movements(history.closures)
  var comparisons = List<Comparison>()
  for index, part in bridge.parts {
    if part.kind is :lights { continue }
    for toward in [End.river, :road] {
      action = Action { part: index, toward }
      travels = full_travels(made, action, wind, temperature)
      comparisons.push(Comparison {
        action,
        full_count: travels.size,
        interrupted_count: made.count(movement => movement.action == action) - travels.size,
        held_count: critical.count(
          movement => movement.action == action and movement.outcome is :full
        ),
        trend: trends.assess(travels, threshold, temperature.has_any()),
      })
    }
  }

  comparisons
}

// The movements that aren't in doubt.
fn sound_movements(history: History) -> List<Movement> {
  spec in_closures = history.closures.flat_map(closure => {
    if closure.is_in_doubt() { [] } else { closure.steps.map(step => step.movement) }
  })

  claim result == in_closures + history.in_traffic

  var made = List<Movement>()
  for closure in history.closures {
    if closure.is_in_doubt() { continue }
    made.append(closure.steps.map(step => step.movement))
  }

  made.extend(history.in_traffic)
  made
}

fn by_start(take made: List<Movement>) -> List<Movement> {
  claim every movement: Movement {
    result.count(it => it == movement) == (old made).count(it => it == movement)
  }

  made.sort_by(movement => movement.span.start)
  made
}

// Those of them that held the road.
fn critical_movements(closures: [Closure]) -> List<Movement> {
  var critical = List<Movement>()
  for closure in closures {
    if closure.is_in_doubt() { continue }
    for index, is_critical in anatomy.critical_path(closure).steps {
      if is_critical { critical.push(closure.steps[index].movement) }
    }
  }

  critical
}

fn full_travels(
  made: [Movement],
  action: Action,
  wind: Readings,
  temperature: Readings,
) -> List<Travel> {
  // Only the full travels of this very movement are compared, and none of them is left out.
  spec alike = made.filter(movement => movement.action == action and movement.outcome is :full)
  claim result.map(travel => travel.time) == alike.map(movement => movement.span.start)

  // Each keeps its logged length, and has the weather of its own start, from trusted readings.
  claim every at, movement in alike {
    identical(result[at].seconds, F64(movement.span.end - movement.span.start) / 1000.0)
      and identical(result[at].wind, weather.value_at(wind.trusted, movement.span.start))
      and identical(
        result[at].temperature,
        weather.value_at(temperature.trusted, movement.span.start),
      )
  }

  made
    .filter(movement => movement.action == action and movement.outcome is :full)
    .map(movement => Travel {
      time: movement.span.start,
      seconds: F64(movement.span.length_ms()) / 1000.0,
      wind: weather.value_at(wind.trusted, movement.span.start),
      temperature: weather.value_at(temperature.trusted, movement.span.start),
    })
}
