// Finds where a movement suddenly got faster. The logs have no event for a repair, so that's its
// only sign.
import ./clock
import ./numbers
import ./spans { Instant }
import ./travels { Travel, Week, starting_at, weeks_of }

// A fall is looked for between this many weeks on each side. Four show a small one through noise,
// and two show it before fast wear has made up for it.
const widths = [2, 4]
const least_width = 2

// It has to stand out from chance by this many standard deviations, or by more to be beyond doubt.
const sure = 3.5
const beyond_doubt = 5.0

// A part that was slow for no more than half of this many weeks only had a bad spell.
const recent_weeks = 8

// A fall of less than this share of the threshold can't hide much wear, and isn't taken for a
// repair.
const least_repair = 1.0 / 3.0

// Between the weeks before `at` and those from it on.
data Fall { at: Int, from: F64, to: F64 }

fn Fall.size(self) -> F64 { @from - @to }
fn Fall.halfway(self) -> F64 { (@from + @to) / 2.0 }

fn Fall.ends_bad_spell(self, weeks: [Week]) -> Bool {
  lower_median(weeks[..@at].last_items(recent_weeks)) < @halfway()
}

// The time of the first travel after the largest fall, which is never in the first week or the
// last. The end of a bad spell only counts if there's no other fall, and is never beyond doubt,
// since a few jams look the same.
pub fn find(weeks: [Week], threshold: F64, only_beyond_doubt: Bool) -> Instant? {
  if weeks.size < 2 * least_width { return none }

  (week_noise, travel_noise) = (noise_of_weeks(weeks), noise_of_travels(weeks))
  sureness = if only_beyond_doubt { beyond_doubt } else { sure }
  least_share = least_repair * threshold
  var falls = List<Fall>()
  for at in least_width..=weeks.size - least_width {
    for width in widths {
      (before, after) = (weeks[..at].last_items(width), weeks[at..].first_items(width))
      fall = Fall { at, from: lower_median(before), to: upper_median(after) }

      // A few weeks can look steadier than their travels allow, and weather can make them less so.
      noise = max(
        week_noise * error_of_difference(before.size, after.size),
        travel_noise * error_of_difference(travel_count(before), travel_count(after)),
      )
      if fall.size() > max(sureness * noise, least_share * fall.from) { falls.push(fall) }
    }
  }

  largest = try falls.max_by(fall => (not fall.ends_bad_spell(weeks), fall.size()))
  if only_beyond_doubt and largest.ends_bad_spell(weeks) { return none }
  first_fast_travel(largest, weeks).time
}

// The weeks that follow the last repair that's beyond doubt, or all of them if there's none.
pub fn weeks_since_last(travels: [Travel], threshold: F64) -> List<Week> {
  weeks = weeks_of(travels)
  repair = find(weeks, threshold, only_beyond_doubt: true) else return weeks
  weeks_since_last(starting_at(travels, repair), threshold)
}

// These take the middle value that makes a fall smaller, so that one odd week can't pass for one.
fn lower_median(weeks: [Week]) -> F64 { weeks.map(it => it.seconds).sorted()[(weeks.size - 1) / 2] }
fn upper_median(weeks: [Week]) -> F64 { weeks.map(it => it.seconds).sorted()[weeks.size / 2] }

fn travel_count(weeks: [Week]) -> Int { weeks.sum(week => week.travels.size) }

// The standard error of the difference between the means of so many values, if each has one of 1.
fn error_of_difference(first: Int, second: Int) -> F64 {
  (1.0 / F64(first) + 1.0 / F64(second)).sqrt()
}

// About a standard deviation. It goes by how far each week is from the median of itself and its
// neighbours, which neither wear nor a repair adds to.
fn noise_of_weeks(weeks: [Week]) -> F64 {
  wobbles = List.filled_by(
    weeks.size - 2,
    at => (weeks[at + 1].seconds - lower_median(weeks[at..at + 3])).abs(),
  )
  numbers.percentile(wobbles, 80)
}

// The same for one travel, from how much each differs from the next.
fn noise_of_travels(weeks: [Week]) -> F64 {
  seconds = weeks.flat_map(week => week.travels.map(travel => travel.in_usual_weather()))
  differences = List.filled_by(seconds.size - 1, at => (seconds[at + 1] - seconds[at]).abs())
  numbers.middle_mean(differences, clock.rounding_reach)
}

// The weeks only show about where it was. This finds the place that best parts the slow travels
// from the fast. A jam counts for no more than any other slow travel.
fn first_fast_travel(fall: Fall, weeks: [Week]) -> Travel {
  (first, end) = (max(fall.at - least_width, 1), min(fall.at + least_width, weeks.size - 1))
  most = max(fall.size() / 2.0, clock.rounding_reach)
  var slow_lead = 0.0, best_lead = 0.0, best_count = 0
  for index, travel in weeks[first..end].flat_map(week => week.travels) {
    slow_lead += (travel.in_usual_weather() - fall.halfway()).clamp(-most, most)
    if slow_lead > best_lead { (best_lead, best_count) = (slow_lead, index + 1) }
  }

  // If all of those were slow, it's the first travel of the next week.
  weeks[first..=end].flat_map(week => week.travels)[best_count]
}
