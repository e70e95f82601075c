// How soon a run would reach its target. The smallest new low makes a run "improving", so this is
// what tells one that's creeping from one that will finish.
import time
import ../../share/figure { Figure }
import ../../share/readings { Reading, best, current_attempt }
import ../../share/verdict { lead_in_position }

// Further off than this, a number of days would only look more exact than it is.
const most_days_foreseen = 60

pub type Pace = days_left(Int) | creeping

// Supposes that the current attempt's lowest error goes on falling by the same factor each day, as
// it has over its last three readings. Returns none if those gained nothing or took under a day, or
// the target is met.
pub fn pace_of(whole_run: [Reading], target: Figure) -> Pace? {
  readings = current_attempt(whole_run)
  latest = try readings.last()
  start = lead_in_position(readings)
  days = time.days_between(readings[start].day, latest.day)
  best_before = (try best(readings[..=start])).error.value
  best_now = (try best(readings)).error.value
  if days <= 0 or best_now >= best_before or best_now < target.value { return none }

  powers_a_day = (best_before / best_now).log10() / F64(days)
  days_left = (best_now / target.value).log10() / powers_a_day
  whole_days = days_left.round().to_int(0, most_days_foreseen) else return :creeping
  :days_left(max(1, whole_days))
}
