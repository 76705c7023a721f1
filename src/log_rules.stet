// What the log's lines say, read directly. The claims are stated in these terms, and
// the program never runs them.
import ./bridges { Bridge, End }
import ./logs { BridgeLog, Event, Signal }
import ./movements { Movement }
import ./spans { Span }

// Whether the part is known to be at rest at `end` after its first `count` events.
pub spec fn has_arrived(events: [Event], count: Int, end: End) -> Bool {
  if count == 0 { return end is :road }
  0 < count <= events.size
    and (events[count - 1].signal == :arrive(end) or events[count - 1].signal == :switch(end))
}

// Whether the part left one end at events[at], and its very next event was to reach the other.
pub spec fn is_unbroken(events: [Event], at: Int) -> Bool {
  0 <= at < events.size - 1
    and events[at].signal is :start(toward)
    and has_arrived(events, at, toward.opposite())
    and events[at + 1].signal == :arrive(toward)
}

// Whether `movement` is the full travel that events[at] begins.
pub spec fn is_travel_at(movement: Movement, events: [Event], at: Int) -> Bool {
  is_unbroken(events, at)
    and movement.outcome is :full
    and events[at].signal == :start(movement.action.toward)
    and movement.span.start == events[at].time
    and movement.span.end == events[at + 1].time
}

// Whether events[at] can come straight after the event before it. If not, the log contradicts
// itself.
pub spec fn fits(events: [Event], at: Int, lost_after_ms: Int) -> Bool {
  if not (0 <= at < events.size) { return false }
  before: Signal = if at == 0 { :arrive(:road) } else { events[at - 1].signal }
  signal = events[at].signal
  match before {
    :start(end) => events[at].time - events[at - 1].time <= lost_after_ms
      and (signal is :stop or signal == :arrive(end) or signal == :start(end.opposite()))
    :arrive(end) | :switch(end) => signal == :arrive(end)
      or signal == :start(end.opposite())
      or signal == :switch(end.opposite())
    :stop => signal is :start(_) | :switch(_)
  }
}

// Whether `span` takes in events[at], or the event before it.
pub spec fn points_to(span: Span, events: [Event], at: Int) -> Bool {
  0 <= at < events.size
    and (span.start <= events[at].time <= span.end
      or (at > 0 and span.start <= events[at - 1].time <= span.end))
}

// Whether the part was away from its road end from events[at] to the next, and both lines fit.
pub spec fn is_surely_away(events: [Event], at: Int, lost_after_ms: Int) -> Bool {
  not has_arrived(events, at + 1, :road)
    and fits(events, at, lost_after_ms)
    and fits(events, at + 1, lost_after_ms)
}

// Whether `span` takes in all the time from events[at] to the next.
pub spec fn bridges_over(span: Span, events: [Event], at: Int) -> Bool {
  0 <= at < events.size - 1 and span.start <= events[at].time and events[at + 1].time <= span.end
}

// Whether events[at] left the part away from its road end, and no event came between then and
// `end`.
pub spec fn stays_away(events: [Event], at: Int, start: Int, end: Int) -> Bool {
  0 <= at < events.size
    and not has_arrived(events, at + 1, :road)
    and events[at].time <= start
    and (at == events.size - 1 or end <= events[at + 1].time)
}

// Whether the log has a part that stops traffic away from its road end, in this millisecond.
pub spec fn is_blocked(bridge: Bridge, log: BridgeLog, instant: Int) -> Bool {
  any part in 0..min(bridge.parts.size, log.events.size) {
    bridge.parts[part].kind.stops_traffic and any at in 0..log.events[part].size {
      stays_away(log.events[part], at, instant, instant + 1)
    }
  }
}

// Whether the log has a deck off its seat, in this millisecond.
pub spec fn is_off_seat(bridge: Bridge, log: BridgeLog, instant: Int) -> Bool {
  any part in 0..min(bridge.parts.size, log.events.size) {
    bridge.parts[part].kind is :deck and any at in 0..log.events[part].size {
      stays_away(log.events[part], at, instant, instant + 1)
    }
  }
}

// Whether the log shows that part making this whole travel without a break.
pub spec fn is_logged_travel(log: BridgeLog, movement: Movement) -> Bool {
  events = log.events.get(movement.action.part) else return false
  any at in 0..events.size { is_travel_at(movement, events, at) }
}

// Whether events[at] is an arrival at the end where the part already was.
pub spec fn is_repeat(events: [Event], at: Int) -> Bool {
  0 <= at < events.size
    and events[at].signal is :arrive(end)
    and if at == 0 { end is :road } else { events[at - 1].signal == :arrive(end) }
}

// Whether any part logged something at that time, other than a repeated arrival.
pub spec fn has_news_at(log: BridgeLog, time: Int) -> Bool {
  any events in log.events {
    any at in 0..events.size { events[at].time == time and not is_repeat(events, at) }
  }
}

pub spec fn is_silent(log: BridgeLog, span: Span) -> Bool {
  every time in span.start + 1..span.end { not has_news_at(log, time) }
}

// Whether no silence within `span` lasts longer than `limit_ms`.
pub spec fn keeps_logging(log: BridgeLog, span: Span, limit_ms: Int) -> Bool {
  every quiet: Span {
    if span.contains(quiet) and is_silent(log, quiet) { quiet.end - quiet.start <= limit_ms }
  }
}

pub spec fn is_in_order(log: BridgeLog) -> Bool {
  every events in log.events {
    every at in 1..events.size { events[at - 1].time <= events[at].time }
  }
}
