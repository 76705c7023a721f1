// Allows for a controller that only logs whole seconds.
//
// It logs a travel of 3.8 s as 4 s four times in five, and otherwise as 3 s. So the times that look
// odd carry the fraction, and mustn't be passed over as jams are.

// Beyond this many seconds, a fraction of one is too little of a travel to matter.
const longest_short_travel = 30.0

// Times that only differ by the clock's rounding are well within this many seconds of each other.
pub const rounding_reach = 1.5

// Whether these logged times are short, and all in whole seconds.
pub fn is_coarse(logged: [F64]) -> Bool {
  logged.all(seconds => seconds == seconds.floor())
    and 2 * logged.count(seconds => seconds <= longest_short_travel) >= logged.size
}
