// What a run's readings become when one is recorded, corrected or removed, and what's refused.

// This has `stet prove` show that no edit here breaks the order that `Readings` demands. A release
// won't take those proofs in a file that the page imports, so the page mustn't import this one.
must only panic explicitly

import calls
import time
import ../share/readings { Reading, Readings, Restart, max_readings, total_at, totals_fit }
import ./run { Run }

pub fn with_reading(run: Run, reading: Reading, today: time.Date) -> Readings {
  // The rules would all hold if every reading were refused, so this says just when one is taken.
  claim succeeds
    == (run.stage() == :running
      and run.readings.size < 1_000
      and run.details.started <= reading.day <= today
      and if run.readings.last() is some(latest) {
        latest.day <= reading.day
          and if reading.restart is none { latest.step < reading.step } else { reading.step >= 1 }
          and (reading.step != latest.step
            or reading.error != latest.error
            or reading.day != latest.day)
          and totals_fit(run.readings + [reading])
      } else {
        reading.restart is none
      })

  claim if succeeds { result == run.readings + [reading] }

  // This comes first, since the reading that's repeated may have converged or filled the run.
  check_not_repeated(reading, run.readings)
  run.check_running()
  if run.readings.size >= max_readings {
    fail calls.invalid("A run can have at most 1,000 readings. Go on with it as a new run.")
  }

  check_day(run, reading.day, today)
  check_follows(reading, run.readings)
  longer = run.readings + [reading]
  check_totals(longer)
  longer
}

pub fn with_correction(run: Run, position: Size, corrected: Reading, today: time.Date) -> Readings {
  require position < run.readings.size

  (earlier, later) = (run.readings[..position], run.readings[position + 1..])
  check_day(run, corrected.day, today)
  check_follows(corrected, earlier)
  if later.first() is some(next) { check_precedes(corrected, next) }
  var changed: List<Reading> = run.readings
  changed[position] = corrected
  check_totals(changed)
  changed
}

pub fn without_reading(readings: Readings, position: Size) -> Readings {
  require position < readings.size

  // All else stays as it was, apart from the next reading's mark.
  claim result.size == readings.size - 1
  claim every i in 0..position { result[i] == readings[i] }
  claim every i in position + 1..result.size { result[i] == readings[i + 1] }
  claim if position < result.size {
    result[position] == Reading { ..readings[position + 1], restart: result[position].restart }
  }

  // Unless it's left first, that has a restart, or a new attempt, just when either of them had one.
  claim if 0 < position < result.size {
    (gone, own, kept) =
      (readings[position].restart, readings[position + 1].restart, result[position].restart)
    (kept is none) == (gone is none and own is none)
      and (kept == :new_attempt) == (gone == :new_attempt or own == :new_attempt)
  }

  var rest: List<Reading> = readings
  removed = rest.remove(position)
  if position < rest.size {
    rest[position].restart = if position == 0 {
      none
    } else {
      merged(removed.restart, rest[position].restart)
    }
  }

  // No total goes up, so they all still fit.
  prove every i in 0..position { total_at(rest, i) == total_at(readings, i) }
  prove every i in position..rest.size { total_at(rest, i) <= total_at(readings, i + 1) }
  rest
}

// The one mark that stands for a removed reading's and the next one's.
table merged(passed_on: Restart?, own: Restart?) -> Restart? {
  none | _                  => own
  _    | some(:new_attempt) => own
  _    | _                  => passed_on
}

// An unmarked repeat is refused by `check_follows`, since its step doesn't rise.
fn check_not_repeated(reading: Reading, earlier: [Reading]) {
  latest = earlier.last() else return
  if reading.restart is not none
      and (reading.step, reading.error, reading.day) == (latest.step, latest.error, latest.day) {
    fail calls.invalid("That reading is already recorded.")
  }
}

fn check_day(run: Run, day: time.Date, today: time.Date) {
  if day > today {
    fail calls.invalid("That day hasn't come yet.", field: "day")
  }

  if day < run.details.started {
    fail calls.invalid("The run only started on {run.details.started}.", field: "day")
  }
}

fn check_follows(reading: Reading, earlier: [Reading]) {
  previous = earlier.last() else {
    if reading.restart is none { return }
    fail calls.invalid("A run's first reading can't be marked as a restart.", field: "restart")
  }

  if reading.restart is not none and reading.step < 1 {
    fail calls.invalid("After a restart, the step count must be at least 1.", field: "step")
  }

  if reading.restart is none and reading.step <= previous.step {
    fail calls.invalid(
      "Steps must rise, unless you mark a restart. The reading before is at step {previous.step}.",
      field: "step",
    )
  }

  if reading.day < previous.day {
    fail calls.invalid(
      "Dates can't go back. The reading before is from {previous.day}.",
      field: "day",
    )
  }
}

fn check_precedes(reading: Reading, next: Reading) {
  if next.restart is none and reading.step >= next.step {
    fail calls.invalid(
      "Steps must rise. The reading after is at step {next.step}, and isn't marked as a restart.",
      field: "step",
    )
  }

  if reading.day > next.day {
    fail calls.invalid("Dates can't go back. The reading after is from {next.day}.", field: "day")
  }
}

fn check_totals(readings: [Reading]) {
  if not totals_fit(readings) {
    fail calls.invalid("That would take the run's total past a trillion steps.", field: "step")
  }
}
