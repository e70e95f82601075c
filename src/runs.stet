// What an owner does to a run as a whole.
import calls { Seen }
import server/backend { Tx }
import ./access
import ./board { Standing }
import ./lab_time
import ./logbook
import ./run { Change, Details, Event, Remark, Run }
import ./state { State }

export mutation start(edit db: State, edit tx: Tx, details: Details) -> Text {
  if details.started > lab_time.day_of(tx.now) {
    fail calls.invalid("That day hasn't come yet.", field: "started")
  }

  id = tx.new_id()
  db.runs.insert(id, Run { owner_id: tx.user_id, details })
  id
}

export mutation stop(edit db: State, edit tx: Tx, seen: Seen<Standing>, remark: Remark = "") {
  id = seen.value.id
  var run = access.own_run(db, tx, id)
  logbook.check_running(run)
  seen.check_unchanged(Standing(db, id, run))
  run.stopped_at = tx.now
  db.runs.put(id, run)
  add_event(edit db, edit tx, id, :stopped(remark))
}

export mutation resume(edit db: State, edit tx: Tx, seen: Seen<Standing>) {
  id = seen.value.id
  var run = access.own_run(db, tx, id)
  if run.stopped_at is none { fail calls.invalid("This run isn't stopped.") }
  seen.check_unchanged(Standing(db, id, run))
  run.stopped_at = none
  db.runs.put(id, run)
  add_event(edit db, edit tx, id, :resumed)
}

pub fn add_event(edit db: State, edit tx: Tx, id: Str, take change: Change) {
  db.history.insert((id, tx.new_id()), Event { at: tx.now, change })
}
