// Instants and stretches of time.
import time

// Milliseconds since the start of 1970, in UTC.
pub type Instant = Int

pub fn timestamp(instant: Instant) -> Text { time.format(Moment.from_ms(instant)) }

pub data Span { start: Instant, end: Instant } where start <= end

pub fn Span.length_ms(self) -> Int { @end - @start }
