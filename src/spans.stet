// Instants and stretches of time.
import time

// Milliseconds since the start of 1970, in UTC.
pub type Instant = Int

pub fn timestamp(instant: Instant) -> Text { time.format(Moment.from_ms(instant)) }
