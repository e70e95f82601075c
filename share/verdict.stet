// Which label a run's readings earn it.
import time
import ./figure { Figure }
import ./readings {
  Reading, attempt_start, count_since_best, current_attempt, has_converged, is_new_low,
  sets_new_best, sets_new_low,
}

pub table Label | title: Str {
  improving     | "Improving"
  swinging      | "Swinging"
  stalled       | "Stalled"
  unwatched     | "Unwatched"
  converged     | "Converged"
  stopped       | "Stopped"
}

pub fn Label.is_running(self) -> Bool { self is not (:converged | :stopped) }

pub const days_until_unwatched = 3

// How many of the latest readings a trend is judged by.
pub const window = 3

// The position of the reading before the current attempt's last three, or of its first if it has no
// more than three. The pace and the close-up both begin there.
pub fn lead_in_position(readings: [Reading]) -> Size {
  max(attempt_start(readings), readings.size - window - 1)
}

// The label of a run that its owner hasn't stopped.
pub fn label(readings: [Reading], target: Figure, today: time.Date) -> Label {
  spec is_done = readings.size > 0 and readings[readings.size - 1].error.value < target.value
  spec is_fresh =
    readings.size > 0 and time.days_between(readings[readings.size - 1].day, today) <= 2
  claim (result == :converged) == is_done
  claim (result == :unwatched) == (not is_done and not is_fresh)
  claim if is_fresh and not is_done { result == trend(readings) }

  if has_converged(readings, target) { return :converged }
  latest = readings.last() else return :unwatched
  if time.days_between(latest.day, today) >= days_until_unwatched { return :unwatched }
  trend(readings)
}

// What the current attempt's figures say, however old they are.
pub fn trend(readings: [Reading]) -> Label {
  spec count = readings.size
  spec is_stuck = count >= 3 and every i in count - 3..count { not sets_new_low(readings, i) }
  claim (result == :improving) == not is_stuck
  claim (result == :swinging) == (is_stuck and ends_in_zigzag(readings))
  claim (result == :stalled) == (is_stuck and not ends_in_zigzag(readings))

  // Nobody is told to give up on a run that has just had its best reading.
  claim if count > 0 and sets_new_best(readings, count - 1) { result == :improving }

  // A run whose error keeps climbing, or doesn't move, is never passed off as anything better,
  // unless it has really begun afresh.
  claim if count >= 4 and every i in count - 3..count {
    readings[i - 1].error.value <= readings[i].error.value and readings[i].restart != :new_attempt
  } {
    result == :stalled
  }

  if count_since_best(current_attempt(readings)) < window { return :improving }
  first = readings[readings.size - 3].error.value
  middle = readings[readings.size - 2].error.value
  last = readings[readings.size - 1].error.value
  is_peak = middle > first and middle > last
  is_dip = middle < first and middle < last
  if is_peak or is_dip { :swinging } else { :stalled }
}

// The page finds new lows by `is_new_low`, which `trend` doesn't call. Still, a run is improving
// just when the page shows one of its last three readings as a new low.
pub proof fn new_lows_explain_the_trend(readings: [Reading]) {
  require readings.size > 0

  claim (trend(readings) == :improving)
    == any i in max(0, readings.size - 3)..readings.size { is_new_low(readings, i) }
}

// Nothing from before a new attempt counts for it or against it.
pub proof fn earlier_attempts_are_ignored(
  earlier: [Reading],
  attempt: [Reading],
  whole: [Reading],
) {
  require whole == earlier + attempt and attempt.first()?.restart == :new_attempt

  claim trend(whole) == trend(attempt)
}

// This puts the brief's words as plainly as possible, apart from the code that it checks.
spec fn ends_in_zigzag(readings: [Reading]) -> Bool {
  [.., a, b, c] = readings else return false
  (a.error.value < b.error.value and b.error.value > c.error.value)
    or (a.error.value > b.error.value and b.error.value < c.error.value)
}
