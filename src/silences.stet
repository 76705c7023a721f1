// Finds where a bridge's log falls silent. An outage can join two closures, and leave no line that
// contradicts another.
import ./log_rules { has_news_at, is_in_order, is_repeat, is_silent }
import ./logs { BridgeLog, Event, Signal }
import ./spans { Instant, Span }

// The stretches of `closed` in which nothing was logged for longer than `limit_ms`.
pub fn within(log: BridgeLog, closed: Span, limit_ms: Size) -> List<Span> {
  proved require is_in_order(log)
  claim every quiet in result {
    closed.contains(quiet) and is_silent(log, quiet) and quiet.end - quiet.start > limit_ms
  }

  claim every quiet: Span {
    if closed.contains(quiet) and is_silent(log, quiet) and quiet.end - quiet.start > limit_ms {
      any found in result { found.contains(quiet) }
    }
  }

  if closed.length_ms() <= limit_ms { return [] }

  var found = List<Span>(), last = closed.start
  times = landmarks(log, closed)
  for at, time in times {
    invariant last == if at == 0 { closed.start } else { times[at - 1] }
    invariant every quiet: Span {
      if closed.start <= quiet.start
          and quiet.end <= last
          and is_silent(log, quiet)
          and quiet.end - quiet.start > limit_ms {
        any gap in found { gap.contains(quiet) }
      }
    }

    if time - last > limit_ms { found.push(Span { start: last, end: time }) }
    last = time
  }

  found
}

// The times that end a silence in `span`: those of its events, and its own end.
fn landmarks(log: BridgeLog, span: Span) -> List<Instant> {
  proved require is_in_order(log)
  claim result.is_sorted() and result.last() == span.end
  claim every time in result {
    time == span.end or (span.start <= time <= span.end and has_news_at(log, time))
  }

  claim every time in span.start..span.end {
    if has_news_at(log, time) { result.has(time) }
  }

  var times = List<Instant>()
  for index, events in log.events {
    invariant every time in times { span.start <= time <= span.end and has_news_at(log, time) }
    invariant every done in log.events[..index] {
      every at in 0..done.size {
        if span.start <= done[at].time <= span.end and not is_repeat(done, at) {
          times.has(done[at].time)
        }
      }
    }

    times.append(times_of_news(events, span))
  }

  times.sorted() + [span.end]
}

// The times of one part's events in `span`, apart from repeated arrivals.
fn times_of_news(events: [Event], span: Span) -> List<Instant> {
  proved require every at in 1..events.size { events[at - 1].time <= events[at].time }
  claim every time: Instant {
    result.has(time)
      == (span.start <= time <= span.end
        and any at in 0..events.size { events[at].time == time and not is_repeat(events, at) })
  }

  first = events.partition_point(event => event.time < span.start)
  end = events.partition_point(event => event.time <= span.end)
  var times = List<Instant>()
  for at in first..end {
    invariant every time: Instant {
      times.has(time)
        == any done in first..at { events[done].time == time and not is_repeat(events, done) }
    }

    before: Signal = events.get(at - 1)?.signal else :arrive(:road)
    if before is :arrive(_) and events[at].signal == before { continue }
    times.push(events[at].time)
  }

  times
}
