// What an owner does to a run as a whole.
import calls { Edit, Seen }
import server/backend { Tx }
import ./access
import ./board { Standing }
import ./lab_time
import ./requests
import ./run { Details, Remark, Run }
import ./state { State }

export mutation start(edit db: State, edit tx: Tx, details: Details) -> Text {
  run = Run { owner_id: tx.user_id, details }
  check_start(run, tx.now)
  id = tx.new_id()
  db.runs.insert(id, run)
  id
}

export mutation update(edit db: State, edit tx: Tx, id: Text, change: Edit<Details>) -> Details {
  var run = access.own_run(db, tx, id)
  saved = copy run.details
  edited = change.over(saved)
  run.details = edited
  check_start(run, tx.now)
  db.runs.put(id, run)
  if edited.target != saved.target {
    db.add_event(edit tx, id, :target_moved(saved.target, edited.target))
  }

  if edited.started != saved.started {
    db.add_event(edit tx, id, :start_moved(saved.started, edited.started))
  }

  edited
}

export mutation stop(edit db: State, edit tx: Tx, seen: Seen<Standing>, remark: Remark = "") {
  // Whatever a leader has asked, the owner can stop a running calculation that they've just seen.
  claim succeeds
    == ((old db).runs.row(seen.value.id) is some(run)
      and run.owner_id == (old tx).user_id
      and run.stage() == :running
      and seen.value.reading_count == run.readings.size
      and seen.value.event_count == (old db).history.count_in(:under(seen.value.id)))
  claim if succeeds {
    db.runs.row(seen.value.id) is some(run) and run.stopped_at == (old tx).now
  }

  id = seen.value.id
  var run = access.own_run(db, tx, id)
  run.check_running()
  seen.check_unchanged(Standing(db, id, run))
  run.stopped_at = tx.now
  db.runs.put(id, run)
  db.add_event(edit tx, id, :stopped(remark))
  requests.answer_by_stopping(edit db, edit tx, id, remark)
}

export mutation resume(edit db: State, edit tx: Tx, seen: Seen<Standing>) {
  id = seen.value.id
  var run = access.own_run(db, tx, id)
  if run.stopped_at is none { fail calls.invalid("This run isn't stopped.") }
  seen.check_unchanged(Standing(db, id, run))
  run.stopped_at = none
  db.runs.put(id, run)
  db.add_event(edit tx, id, :resumed)
}

// This is for a run that was added by mistake. Any other is stopped instead, so its record stays.
export mutation delete(edit db: State, edit tx: Tx, id: Text) {
  // The rule about records would hold if nothing were ever deleted, so this says when a run is.
  claim succeeds
    == ((old db).runs.row(id) is some(run)
      and run.owner_id == tx.user_id
      and run.readings.size == 0
      and (old db).history.count_in(:under(id)) == 0
      and (old db).threads.row(id) is none)
  claim if succeeds {
    db.runs.row(id) is none and db.runs.differs_only_at(old db.runs, id)
  }

  if not db.is_untouched(id, access.own_run(db, tx, id)) {
    fail calls.invalid("This run has a record now, so it can be stopped but not deleted.")
  }

  db.runs.remove(id)
}

fn check_start(run: Run, now: Moment) {
  started = run.details.started
  if started > lab_time.day_of(now) {
    fail calls.invalid("That day hasn't come yet.", field: "started")
  }

  if run.readings.first() is some(first) and started > first.day {
    fail calls.invalid("It already had a reading on {first.day}.", field: "started")
  }
}
