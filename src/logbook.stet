// What an owner does to a run's readings.

// The page imports this file, so a release needs short proofs of its guards. Put code whose guards
// rest on longer ones in logbook_rules.stet.
must only panic explicitly

import calls { Edit, Seen }
import time
import server/backend { Tx }
import ../share/figure { Figure }
import ../share/readings { Note, Reading, Restart, Step }
import ./access
import ./lab_time
import ./logbook_rules { with_correction, with_reading, without_reading }
import ./run { Run }
import ./state { State }

// A reading with no `day` is today's.
export mutation record(
  edit db: State,
  edit tx: Tx,
  id: Text,
  step: Step,
  error: Figure,
  day: time.Date? = none,
  note: Note = "",
  restart: Restart? = none,
) {
  claim if succeeds {
    (old db).runs.row(id) is some(earlier)
      and db.runs.row(id) is some(later)
      and later.readings.last() is some(added)
      and later.readings == earlier.readings + [added]
      and added == Reading {
        id: added.id,
        step,
        error,
        day: day else lab_time.day_of(tx.now),
        note,
        restart,
      }
  }

  // No reading answers a request, even if it's a restart.
  claim identical(db.threads, old db.threads)

  var run = access.own_run(db, tx, id)
  today = lab_time.day_of(tx.now)
  reading = Reading { id: tx.new_id(), step, error, day: day else today, note, restart }
  run.readings = with_reading(run, reading, today)
  db.runs.put(id, run)
  if restart is not none { db.add_event(edit tx, id, :restarted(reading)) }
}

export mutation correct(
  edit db: State,
  edit tx: Tx,
  id: Text,
  reading_id: Text,
  change: Edit<Reading>,
) -> Reading {
  // Only a reading with that id is changed.
  claim if succeeds {
    (old db).runs.row(id) is some(earlier)
      and db.runs.row(id) is some(later)
      and later.readings.size == earlier.readings.size
      and every i in 0..earlier.readings.size {
        later.readings[i].id == earlier.readings[i].id
          and (later.readings[i] == earlier.readings[i] or earlier.readings[i].id == reading_id)
      }
  }

  var run = access.own_run(db, tx, id)
  position = position_to_change(run, reading_id)
  saved = copy run.readings[position]
  corrected = Reading { ..change.over(saved), id: saved.id }
  if corrected == saved { return saved }

  run.readings = with_correction(run, position, corrected, lab_time.day_of(tx.now))
  db.runs.put(id, run)
  db.add_event(edit tx, id, :corrected(saved, corrected))
  corrected
}

export mutation remove(edit db: State, edit tx: Tx, id: Text, seen: Seen<Reading>) {
  // What goes is the very reading that was seen, down to its id.
  claim if succeeds {
    (old db).runs.row(id) is some(before)
      and db.runs.row(id) is some(after)
      and any at in 0..before.readings.size {
        before.readings[at] == seen.value and after.readings == without_reading(before.readings, at)
      }
  }

  var run = access.own_run(db, tx, id)
  position = position_to_change(run, seen.value.id)
  earlier = copy run.readings
  seen.check_unchanged(earlier[position])
  run.readings = without_reading(earlier, position)
  db.runs.put(id, run)
  db.add_event(edit tx, id, :removed(earlier[position]))
  if earlier.get(position + 1) is some(next) and next != run.readings[position] {
    db.add_event(edit tx, id, :corrected(next, run.readings[position]))
  }
}

// A converged run's readings can still change, since a slip may be why it seems to have converged.
fn position_to_change(run: Run, reading_id: Str) -> Size {
  claim if succeeds { result < run.readings.size }

  if run.stopped_at is not none {
    fail calls.invalid("Resume this run to change its readings.")
  }

  run.readings.find_where(reading => reading.id == reading_id)
    else fail calls.invalid("That reading has been changed or removed since you saw it.")
}
