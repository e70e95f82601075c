// What an owner does to a run's readings.

// This has `stet prove` show that no edit here breaks the order that `Readings` demands.
must only panic explicitly

import calls { Edit, Seen }
import time
import server/backend { Tx }
import ../share/figure { Figure }
import ../share/readings { Note, Reading, Readings, Step, max_readings }
import ./access
import ./lab_time
import ./run { Run }
import ./state { State }

// A reading with no `day` is today's.
export mutation record(
  edit db: State,
  edit tx: Tx,
  id: Text,
  step: Step,
  error: Figure,
  day: time.Date? = none,
  note: Note = "",
) {
  claim if succeeds {
    (old db).runs.row(id) is some(earlier)
      and db.runs.row(id) is some(later)
      and later.readings.last() is some(added)
      and later.readings == earlier.readings + [added]
      and added
        == Reading { id: added.id, step, error, day: day else lab_time.day_of(tx.now), note }
  }

  var run = access.own_run(db, tx, id)
  today = lab_time.day_of(tx.now)
  reading = Reading { id: tx.new_id(), step, error, day: day else today, note }
  run.readings = with_reading(run, reading, today)
  db.runs.put(id, run)
}

export mutation correct(
  edit db: State,
  edit tx: Tx,
  id: Text,
  reading_id: Text,
  change: Edit<Reading>,
) -> Reading {
  var run = access.own_run(db, tx, id)
  position = position_to_change(run, reading_id)
  saved = copy run.readings[position]
  corrected = Reading { ..change.over(saved), id: saved.id }
  if corrected == saved { return saved }

  (earlier, later) = (run.readings[..position], run.readings[position + 1..])
  check_day(run, corrected.day, lab_time.day_of(tx.now))
  if earlier.last() is some(previous) { check_follows(corrected, previous) }
  if later.first() is some(next) { check_precedes(corrected, next) }
  run.readings[position] = corrected
  db.runs.put(id, run)
  db.add_event(edit tx, id, :corrected(saved, corrected))
  corrected
}

export mutation remove(edit db: State, edit tx: Tx, id: Text, seen: Seen<Reading>) {
  var run = access.own_run(db, tx, id)
  removed = run.readings.remove(position_to_change(run, seen.value.id))
  seen.check_unchanged(removed)
  db.runs.put(id, run)
  db.add_event(edit tx, id, :removed(removed))
}

// A converged run's readings can still change, since a slip may be why it seems to have converged.
fn position_to_change(run: Run, reading_id: Str) -> Size {
  if run.stopped_at is not none {
    fail calls.invalid("Resume this run to change its readings.")
  }

  run.readings.find_where(reading => reading.id == reading_id)
    else fail calls.invalid("That reading has been changed or removed since you saw it.")
}

fn with_reading(run: Run, reading: Reading, today: time.Date) -> Readings {
  // The rules would all hold if every reading were refused, so this says just when one is taken.
  claim succeeds
    == (run.stage() == :running
      and run.readings.size < 1_000
      and run.details.started <= reading.day <= today
      and if run.readings.last() is some(latest) {
        latest.step < reading.step and latest.day <= reading.day
      })

  claim if succeeds { result == run.readings + [reading] }

  check_running(run)
  if run.readings.size >= max_readings {
    fail calls.invalid("A run can have at most 1,000 readings. Go on with it as a new run.")
  }

  check_day(run, reading.day, today)
  if run.readings.last() is some(previous) { check_follows(reading, previous) }
  run.readings + [reading]
}

pub fn check_running(run: Run) {
  match run.stage() {
    :running => {}
    :converged => fail calls.invalid("This run has already converged.")
    :stopped => fail calls.invalid("This run has been stopped.")
  }
}

fn check_day(run: Run, day: time.Date, today: time.Date) {
  if day > today {
    fail calls.invalid("That day hasn't come yet.", field: "day")
  }

  if day < run.details.started {
    fail calls.invalid("The run only started on {run.details.started}.", field: "day")
  }
}

fn check_follows(reading: Reading, previous: Reading) {
  if reading.step <= previous.step {
    fail calls.invalid(
      "Steps must rise. The reading before is at step {previous.step}.",
      field: "step",
    )
  }

  if reading.day < previous.day {
    fail calls.invalid(
      "Dates can't go back. The reading before is from {previous.day}.",
      field: "day",
    )
  }
}

fn check_precedes(reading: Reading, next: Reading) {
  if reading.step >= next.step {
    fail calls.invalid("Steps must rise. The reading after is at step {next.step}.", field: "step")
  }

  if reading.day > next.day {
    fail calls.invalid("Dates can't go back. The reading after is from {next.day}.", field: "day")
  }
}
