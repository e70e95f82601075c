// What an owner does to a run as a whole.
import calls
import server/backend { Tx }
import ./lab_time
import ./run { Details, Run }
import ./state { State }

export mutation start(edit db: State, edit tx: Tx, details: Details) -> Text {
  if details.started > lab_time.day_of(tx.now) {
    fail calls.invalid("That day hasn't come yet.", field: "started")
  }

  id = tx.new_id()
  db.runs.insert(id, Run { owner_id: tx.user_id, details })
  id
}
