// The figures that a researcher jots down, oldest first.
import time
import server/store
import ./figure { Figure }

pub type Step = Int where 0 <= it <= 1_000_000_000_000, "Enter a step count from 0 to a trillion."
pub type Note = Text where it.char_count() <= 200, "Keep the note to 200 characters."

// Why a job's counter began again.
pub table Restart | words: Str    | title: Str {
  continued       | "continued"   | "Continued"
  new_attempt     | "new attempt" | "New attempt"
}

// How a form offers each. As a column above, it would count as a change to what's saved.
pub table Restart.choice(self) -> Str {
  :continued   => "Continued where it left off"
  :new_attempt => @title
}

// Two readings can be alike in all else, so each has an id that no other in its run ever gets.
pub data Reading {
  key id: Text,
  step: Step,  // The job's own count.
  error: Figure,
  day: time.Date,
  note: Note = "",
  restart: Restart? = none,  // This marks the first reading after one.
}

pub Reading is store.Row {
  version = 2

  // Until there were restarts, no two of a run's readings had the same step.
  fn upgrade(take old: ReadingV1) -> Reading {
    Reading { id: "{old.step}", step: old.step, error: old.error, day: old.day, note: old.note }
  }
}

data ReadingV1 { step: Step, error: Figure, day: time.Date, note: Note = "" }

pub ReadingV1 is store.Row

// That's years of daily readings. A run's are saved and sent together, so there has to be a limit.
pub const max_readings = 1_000

pub type Readings = List<Reading>
  where it.size <= max_readings and are_in_order(it) and totals_fit(it)

pub fn are_in_order(readings: [Reading]) -> Bool {
  claim result
    == (readings.first()?.restart is none and every i in 1..readings.size {
      readings[i - 1].day <= readings[i].day
        and if readings[i].restart is none {
          readings[i - 1].step < readings[i].step
        } else {
          readings[i].step >= 1
        }
    })

  if readings.first()?.restart is not none { return false }
  for i in 1..readings.size {
    (earlier, later) = (readings[i - 1], readings[i])
    counted_from = if later.restart is none { earlier.step } else { 0 }
    if later.step <= counted_from or later.day < earlier.day { return false }
  }

  true
}

// ## Totals

const max_total = 1_000_000_000_000

pub fn has_restart(readings: [Reading]) -> Bool { readings.any(it => it.restart is not none) }

// A reading's count, plus the last count before each restart so far. Keep this apart from the code.
pub spec fn total_at(readings: [Reading], at: Int) -> Int {
  readings[at].step + carried_to(readings, at)
}

pub spec fn carried_to(readings: [Reading], at: Int) -> Int {
  claim result >= 0

  if at <= 0 or at >= readings.size { return 0 }
  carried_to(readings, at - 1)
    + if readings[at].restart is none { 0 } else { readings[at - 1].step }
}

pub fn totals(readings: [Reading]) -> List<Int> {
  claim result.size == readings.size
  claim every i in 0..readings.size { result[i] == total_at(readings, i) }

  var found = List<Int>(), carried = 0
  for i, reading in readings {
    if i > 0 and reading.restart is not none { carried += readings[i - 1].step }
    found.push(carried + reading.step)
  }

  found
}

// This stops at the first that's too large, so no sum can overflow.
pub fn totals_fit(readings: [Reading]) -> Bool {
  claim result == every i in 0..readings.size { total_at(readings, i) <= 1_000_000_000_000 }

  var carried = 0
  for i in 1..readings.size {
    invariant carried == carried_to(readings, i - 1)

    if readings[i].restart is not none { carried += readings[i - 1].step }
    if carried + readings[i].step > max_total { return false }
  }

  true
}

pub proof fn totals_rise(readings: Readings) {
  claim every i in 1..readings.size { total_at(readings, i - 1) < total_at(readings, i) }
}

// ## Attempts

pub fn attempt_number(readings: [Reading]) -> Int { 1 + count_new_attempts(readings) }

fn count_new_attempts(readings: [Reading]) -> Int {
  readings.count(it => it.restart == :new_attempt)
}

// The position of the current attempt's first reading.
pub fn attempt_start(readings: [Reading]) -> Size {
  readings.find_last_where(it => it.restart == :new_attempt) else 0
}

pub fn current_attempt(readings: [Reading]) -> [Reading] { readings[attempt_start(readings)..] }

// An attempt that began with the best reading isn't counted.
pub fn attempts_since_best(readings: [Reading]) -> Int {
  count_new_attempts(readings[(best_position(readings) else return 0) + 1..])
}

// ## Lows and bests

// What a new low and a new best are. The labels, the page's new lows and the leader's count are
// each proved against these, so keep them apart from their code.
pub spec fn sets_new_low(readings: [Reading], at: Int) -> Bool {
  0 <= at < readings.size and every i in 0..at {
    readings[at].error.value < readings[i].error.value
      or any later in i + 1..=at { readings[later].restart == :new_attempt }
  }
}

pub spec fn sets_new_best(readings: [Reading], at: Int) -> Bool {
  0 <= at < readings.size
    and every i in 0..at { readings[at].error.value < readings[i].error.value }
}

// The position of the latest reading that set a new best.
pub fn best_position(readings: [Reading]) -> Size? {
  claim (result is none) == readings.is_empty()
  claim if result is some(at) {
    at < readings.size
      and every i in 0..at { readings[at].error.value < readings[i].error.value }
      and every i in at..readings.size { readings[at].error.value <= readings[i].error.value }
  }

  if readings.is_empty() { return none }
  var best: Size = 0
  for position, reading in readings {
    if reading.error.value < readings[best].error.value { best = position }
  }

  best
}

pub fn best(readings: [Reading]) -> Reading? { readings[try best_position(readings)] }

pub fn count_since_best(readings: [Reading]) -> Int {
  claim if readings.is_empty() {
    result == 0
  } else {
    sets_new_best(readings, readings.size - 1 - result)
      and every i in readings.size - result..readings.size { not sets_new_best(readings, i) }
  }

  readings.size - 1 - (best_position(readings) else return 0)
}

pub fn is_new_low(readings: [Reading], position: Size) -> Bool {
  require position < readings.size
  claim result == sets_new_low(readings, position)

  // Going backward, the answer comes as soon as a reading is as low or the attempt is left.
  for i in reverse 0..position {
    if readings[i + 1].restart == :new_attempt { return true }
    if readings[i].error.value <= readings[position].error.value { return false }
  }

  true
}

// A run without restarts is judged as it was before there were any.
pub proof fn unmarked_run_is_one_attempt(readings: [Reading]) {
  require every reading in readings { reading.restart is none }

  claim attempt_number(readings) == 1 and current_attempt(readings) == readings
  claim every i in 0..readings.size { sets_new_low(readings, i) == sets_new_best(readings, i) }
  claim every i in 0..readings.size { total_at(readings, i) == readings[i].step }
}

pub fn has_converged(readings: [Reading], target: Figure) -> Bool {
  readings.last() is some(latest) and latest.error.value < target.value
}
