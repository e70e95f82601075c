// What an owner does to a run's readings.

// This has `stet prove` show that no edit here breaks the order that `Readings` demands.
must only panic explicitly

import calls { Edit, Seen }
import time
import server/backend { Tx }
import ../share/figure { Figure }
import ../share/readings {
  Note, Reading, Readings, Restart, Step, max_readings, total_at, totals_fit,
}
import ./access
import ./lab_time
import ./run { Run }
import ./state { State }

// A reading with no `day` is today's.
export mutation record(
  edit db: State,
  edit tx: Tx,
  id: Text,
  step: Step,
  error: Figure,
  day: time.Date? = none,
  note: Note = "",
  restart: Restart? = none,
) {
  claim if succeeds {
    (old db).runs.row(id) is some(earlier)
      and db.runs.row(id) is some(later)
      and later.readings.last() is some(added)
      and later.readings == earlier.readings + [added]
      and added == Reading {
        id: added.id,
        step,
        error,
        day: day else lab_time.day_of(tx.now),
        note,
        restart,
      }
  }

  // No reading answers a request, even if it's a restart.
  claim identical(db.threads, old db.threads)

  var run = access.own_run(db, tx, id)
  today = lab_time.day_of(tx.now)
  reading = Reading { id: tx.new_id(), step, error, day: day else today, note, restart }
  run.readings = with_reading(run, reading, today)
  db.runs.put(id, run)
  if restart is not none { db.add_event(edit tx, id, :restarted(reading)) }
}

export mutation correct(
  edit db: State,
  edit tx: Tx,
  id: Text,
  reading_id: Text,
  change: Edit<Reading>,
) -> Reading {
  // Only a reading with that id is changed.
  claim if succeeds {
    (old db).runs.row(id) is some(earlier)
      and db.runs.row(id) is some(later)
      and later.readings.size == earlier.readings.size
      and every i in 0..earlier.readings.size {
        later.readings[i].id == earlier.readings[i].id
          and (later.readings[i] == earlier.readings[i] or earlier.readings[i].id == reading_id)
      }
  }

  var run = access.own_run(db, tx, id)
  position = position_to_change(run, reading_id)
  saved = copy run.readings[position]
  corrected = Reading { ..change.over(saved), id: saved.id }
  if corrected == saved { return saved }

  (earlier, later) = (run.readings[..position], run.readings[position + 1..])
  check_day(run, corrected.day, lab_time.day_of(tx.now))
  check_follows(corrected, earlier)
  if later.first() is some(next) { check_precedes(corrected, next) }
  var changed: List<Reading> = run.readings
  changed[position] = corrected
  check_totals(changed)
  run.readings = changed
  db.runs.put(id, run)
  db.add_event(edit tx, id, :corrected(saved, corrected))
  corrected
}

export mutation remove(edit db: State, edit tx: Tx, id: Text, seen: Seen<Reading>) {
  // What goes is the very reading that was seen, down to its id.
  claim if succeeds {
    (old db).runs.row(id) is some(before)
      and db.runs.row(id) is some(after)
      and any at in 0..before.readings.size {
        before.readings[at] == seen.value and after.readings == without_reading(before.readings, at)
      }
  }

  var run = access.own_run(db, tx, id)
  position = position_to_change(run, seen.value.id)
  earlier = copy run.readings
  seen.check_unchanged(earlier[position])
  run.readings = without_reading(earlier, position)
  db.runs.put(id, run)
  db.add_event(edit tx, id, :removed(earlier[position]))
  if earlier.get(position + 1) is some(next) and next != run.readings[position] {
    db.add_event(edit tx, id, :corrected(next, run.readings[position]))
  }
}

fn without_reading(readings: Readings, position: Size) -> Readings {
  require position < readings.size

  // All else stays as it was, apart from the next reading's mark.
  claim result.size == readings.size - 1
  claim every i in 0..position { result[i] == readings[i] }
  claim every i in position + 1..result.size { result[i] == readings[i + 1] }
  claim if position < result.size {
    result[position] == Reading { ..readings[position + 1], restart: result[position].restart }
  }

  // Unless it's left first, that has a restart, or a new attempt, just when either of them had one.
  claim if 0 < position < result.size {
    (gone, own, kept) =
      (readings[position].restart, readings[position + 1].restart, result[position].restart)
    (kept is none) == (gone is none and own is none)
      and (kept == :new_attempt) == (gone == :new_attempt or own == :new_attempt)
  }

  var rest: List<Reading> = readings
  removed = rest.remove(position)
  if position < rest.size {
    rest[position].restart = if position == 0 {
      none
    } else {
      merged(removed.restart, rest[position].restart)
    }
  }

  // No total goes up, so they all still fit.
  prove every i in 0..position { total_at(rest, i) == total_at(readings, i) }
  prove every i in position..rest.size { total_at(rest, i) <= total_at(readings, i + 1) }
  rest
}

// The one mark that stands for a removed reading's and the next one's.
table merged(passed_on: Restart?, own: Restart?) -> Restart? {
  none | _                  => own
  _    | some(:new_attempt) => own
  _    | _                  => passed_on
}

// A converged run's readings can still change, since a slip may be why it seems to have converged.
fn position_to_change(run: Run, reading_id: Str) -> Size {
  if run.stopped_at is not none {
    fail calls.invalid("Resume this run to change its readings.")
  }

  run.readings.find_where(reading => reading.id == reading_id)
    else fail calls.invalid("That reading has been changed or removed since you saw it.")
}

fn with_reading(run: Run, reading: Reading, today: time.Date) -> Readings {
  // The rules would all hold if every reading were refused, so this says just when one is taken.
  claim succeeds
    == (run.stage() == :running
      and run.readings.size < 1_000
      and run.details.started <= reading.day <= today
      and if run.readings.last() is some(latest) {
        latest.day <= reading.day
          and if reading.restart is none { latest.step < reading.step } else { reading.step >= 1 }
          and totals_fit(run.readings + [reading])
      } else {
        reading.restart is none
      })

  claim if succeeds { result == run.readings + [reading] }

  check_running(run)
  if run.readings.size >= max_readings {
    fail calls.invalid("A run can have at most 1,000 readings. Go on with it as a new run.")
  }

  check_day(run, reading.day, today)
  check_follows(reading, run.readings)
  longer = run.readings + [reading]
  check_totals(longer)
  longer
}

pub fn check_running(run: Run) {
  match run.stage() {
    :running => {}
    :converged => fail calls.invalid("This run has already converged.")
    :stopped => fail calls.invalid("This run has been stopped.")
  }
}

fn check_day(run: Run, day: time.Date, today: time.Date) {
  if day > today {
    fail calls.invalid("That day hasn't come yet.", field: "day")
  }

  if day < run.details.started {
    fail calls.invalid("The run only started on {run.details.started}.", field: "day")
  }
}

fn check_follows(reading: Reading, earlier: [Reading]) {
  previous = earlier.last() else {
    if reading.restart is none { return }
    fail calls.invalid("A run's first reading can't be marked as a restart.", field: "restart")
  }

  if reading.restart is not none and reading.step < 1 {
    fail calls.invalid("After a restart, the step count must be at least 1.", field: "step")
  }

  if reading.restart is none and reading.step <= previous.step {
    fail calls.invalid(
      "Steps must rise, unless you mark a restart. The reading before is at step {previous.step}.",
      field: "step",
    )
  }

  if reading.day < previous.day {
    fail calls.invalid(
      "Dates can't go back. The reading before is from {previous.day}.",
      field: "day",
    )
  }
}

fn check_precedes(reading: Reading, next: Reading) {
  if next.restart is none and reading.step >= next.step {
    fail calls.invalid(
      "Steps must rise. The reading after is at step {next.step}, and isn't marked as a restart.",
      field: "step",
    )
  }

  if reading.day > next.day {
    fail calls.invalid("Dates can't go back. The reading after is from {next.day}.", field: "day")
  }
}

fn check_totals(readings: [Reading]) {
  if not totals_fit(readings) {
    fail calls.invalid("That would take the run's total past a trillion steps.", field: "step")
  }
}
